// What a station broadcasts, and when. A schedule has no moving parts: its place is worked out from
// the clock, so a station that nobody listens to needs no work.
part on_air, running_order, schedule_laws, sharing

import ./playlist { Playlist, Spot }
import ./rotation { Rotation }
import ./series { Series }
import ./sound { Sound }
import ./units { ClockTime, Millis, ProgramLength, frame_size, last_millisecond }

// The sound begins at `starts`, counted from the start of the schedule's period, and loops for as
// long as the program lasts. A program may run on past the end of the period, as from 23:00 to
// 1:00.
pub data Program { starts: Duration, lasts: Duration, sound: Sound }

// A program that can have a playlist in place of a sound.
pub data Listing { starts: Duration, lasts: Duration, content: Content }

pub type Content = sound(Sound) | playlist(Playlist)

fn Program.listing(self) -> Listing {
  claim result.starts == @starts and result.lasts == @lasts
  claim identical(result.content, :sound(@sound))

  Listing { starts: @starts, lasts: @lasts, content: :sound(@sound) }
}

// A program whose start and end have been rounded down to whole milliseconds.
data Booking { start: Millis, length: ProgramLength, content: Content }

internal type Source = sound(Sound) | playlist(Series)

spec fn Source.plays(self, content: Content) -> Bool {
  match self {
    :sound(sound) => identical(content, :sound(sound))
    :playlist(series) => identical(content, :playlist(series.playlist()))
  }
}

// A booking whose playlist, if it has one, knows how it carries on from the schedule's others.
internal type Slot {
  internal readonly start: Millis,
  internal readonly length: Millis,
  internal readonly source: Source,
}

pub type Schedule { internal readonly period: Millis, internal readonly slots: List<Slot> }
  where period > 0
  claim are_in_order(@slots)
  claim every slot in @slots { slot.start < @period }
  claim every slot in @slots { slot.start + slot.length <= @slots[0].start + @period }
  claim every slot in @slots {
    if slot.source is :playlist(series) { series.length() == slot.length }
  }

spec fn are_in_order(slots: [Slot]) -> Bool {
  every j in 0..slots.size {
    every i in 0..j { slots[i].start + slots[i].length <= slots[j].start }
  }
}

// A program's start and end, in whole milliseconds from the start of the period.
spec fn Listing.start(self) -> Int { @starts.micros().floor_div(1000) }
spec fn Listing.end(self) -> Int { (@starts.micros() + @lasts.micros()).floor_div(1000) }

spec fn Booking.is_for(self, listing: Listing) -> Bool {
  @start == listing.start()
    and @start + @length == listing.end()
    and identical(@content, listing.content)
}

spec fn Slot.is_for(self, listing: Listing) -> Bool {
  @start == listing.start() and @start + @length == listing.end() and @source.plays(listing.content)
}

// Whether it has a slot for each of the programs that staff listed, and no others.
spec fn Schedule.follows(self, period: Duration, listings: [Listing]) -> Bool {
  @period == period.ms()
    and every listing in listings {
      any slot in @slots { slot.is_for(listing) }
    }
    and every slot in @slots {
      any listing in listings { slot.is_for(listing) }
    }
}

spec fn Listing.fits(self, period: Duration) -> Bool {
  @is_in_range(period) and @end() <= @start() + period.ms()
}

spec fn Listing.is_in_range(self, period: Duration) -> Bool {
  0 <= @start() < period.ms() and 1ms <= @lasts <= period
}

spec fn Listing.is_clear_of(self, other: Listing, period: Duration) -> Bool {
  (@end() <= other.start() and other.end() <= @start() + period.ms())
    or (other.end() <= @start() and @end() <= other.start() + period.ms())
}

spec fn can_follow(period: Duration, listings: [Listing]) -> Bool {
  period >= 1ms
    and every listing in listings { listing.fits(period) }
    and every j in 0..listings.size {
      every i in 0..j { listings[i].is_clear_of(listings[j], period) }
    }
}

// Each Duration is the `starts` of the program at fault.
pub type BadSchedule =
  | period_too_short
  | starts_outside_period(Duration)
  | too_short(Duration)
  | overlaps_next(Duration)

BadSchedule is Shown {
  fn text(self) -> Text {
    match self {
      :period_too_short => "a schedule's period has to be at least a millisecond"
      :starts_outside_period(at) => "the program at {at} starts outside the schedule's period"
      :too_short(at) => "the program at {at} lasts less than a millisecond"
      :overlaps_next(at) => "the program at {at} is still on when the next one starts"
    }
  }
}

// A station that's always on the air. Its sound began when the clock was at zero.
pub fn Schedule.nonstop(sound: Sound) -> Schedule {
  claim every now: Int { result.is_on_air(now) }
  claim every slot in result.slots { identical(slot.source, :sound(sound)) }
  claim every slot in result.slots {
    every now in 0..last_millisecond { result.since_start(slot, now) == now }
  }

  Schedule.endless(:sound(sound))
}

// A station that's always on the air. Its playlist began when the clock was at zero.
pub fn Schedule.nonstop_playlist(playlist: Playlist) -> Schedule {
  claim every now: Int { result.is_on_air(now) }
  claim every slot in result.slots { slot.source.plays(:playlist(playlist)) }
  claim every slot in result.slots {
    every now in 0..last_millisecond {
      result.since_start(slot, now) == now
        and slot.source is :playlist(series)
        and series.player(result.round(now, now), now) == playlist.player(0, now)
    }
  }

  rotation = Frozen.of(Rotation(playlist, [last_millisecond], none))
  Schedule.endless(:playlist(Series { rotation, airing: 0 }))
}

// One airing, which lasts until the clock runs out.
fn Schedule.endless(take source: Source) -> Schedule {
  proved require if source is :playlist(series) { series.length() == last_millisecond }

  Schedule {
    period: last_millisecond,
    slots: [Slot { start: 0, length: last_millisecond, source }],
  }
}

pub fn Schedule.daily(programs: [Program]) -> Schedule fails BadSchedule {
  claim succeeds == can_follow(24h, programs.map(program => program.listing()))
  claim if succeeds {
    result.follows(24h, programs.map(program => program.listing()))
  }

  Schedule.repeating(24h, programs)
}

// The programs can be in any order. Between them, the station is off the air.
pub fn Schedule.repeating(period: Duration, programs: [Program]) -> Schedule fails BadSchedule {
  claim succeeds == can_follow(period, programs.map(program => program.listing()))
  claim if succeeds {
    result.follows(period, programs.map(program => program.listing()))
  }

  Schedule.arrange(period, programs.map(program => program.listing()))
}

// Like `repeating`, for programs of which some have playlists. Those that use the same playlist
// share one place in it, and carry on from each other.
pub fn Schedule.from_listings(period: Duration, listings: [Listing]) -> Schedule
    fails BadSchedule | PlaylistNameClash {
  claim succeeds == (can_follow(period, listings) and names_are_clear(listings))
  claim if succeeds { result.follows(period, listings) }

  check_names(listings)
  Schedule.arrange(period, listings)
}

fn Schedule.arrange(period: Duration, listings: [Listing]) -> Schedule fails BadSchedule {
  proved require names_are_clear(listings)
  claim succeeds == can_follow(period, listings)
  claim if succeeds { result.follows(period, listings) }

  if period < 1ms { fail :period_too_short }

  var bookings = List<Booking>()
  by_start = listings.sorted_by(listing => listing.starts)
  for at, listing in by_start {
    invariant bookings.size == at
    invariant every j in 0..at {
      every i in 0..j { bookings[i].start + bookings[i].length <= bookings[j].start }
    }

    invariant every i in 0..at { bookings[i].is_for(by_start[i]) }
    invariant every i in 0..at { by_start[i].is_in_range(period) }

    booking = listing.book(period)
    if bookings.last() is some(before) and before.start + before.length > booking.start {
      fail :overlaps_next(by_start[at - 1].starts)
    }

    bookings.push(booking)
  }

  if bookings.last() is some(last) and last.start + last.length > bookings[0].start + period.ms() {
    fail :overlaps_next(by_start[bookings.size - 1].starts)
  }

  // Checking neighbors was enough: no two programs overlap, even across the end of the period.
  prove every i in 0..bookings.size { by_start[i].end() <= by_start[0].start() + period.ms() }
  prove every j in 0..bookings.size {
    every i in 0..j { by_start[i].is_clear_of(by_start[j], period) }
  }

  Schedule { period: period.ms(), slots: share_playlists(period.ms(), bookings) }
}

fn Listing.book(self, period: Duration) -> Booking fails BadSchedule {
  claim succeeds == @is_in_range(period)
  claim if succeeds { result.is_for(self) }

  if @starts < 0s or @starts.ms() >= period.ms() { fail :starts_outside_period(@starts) }
  if @lasts < 1ms { fail :too_short(@starts) }
  if @lasts > period { fail :overlaps_next(@starts) }

  // These are added as numbers, since a sum of Durations stops at the largest one.
  (start, end) = (@starts.ms(), (@starts.micros() + @lasts.micros()) / 1000)
  Booking { start, length: end - start, content: @content }
}

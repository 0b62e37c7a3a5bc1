// The programs that staff list for a station, and the checks that a schedule can follow them.
import ./playlist { Playlist }
import ./sound { Sound }
import ./units { ProgramLength }

// The sound begins at `starts`, counted from the start of the schedule's period, and loops for as
// long as the program lasts. A program may run on past the end of the period, as from 23:00 to
// 1:00.
pub data Program { starts: Duration, lasts: Duration, sound: Sound }

// A program that can have a playlist in place of a sound. A Program becomes one of these before
// it's checked.
pub data Listing { starts: Duration, lasts: Duration, content: Content }

pub type Content = sound(Sound) | playlist(Playlist)

internal fn Program.listing(self) -> Listing {
  claim result.starts == @starts and result.lasts == @lasts
  claim identical(result.content, :sound(@sound))

  Listing { starts: @starts, lasts: @lasts, content: :sound(@sound) }
}

// A program's start and end, in whole milliseconds from the start of the period.
internal spec fn Listing.start(self) -> Int { @starts.micros().floor_div(1000) }
internal spec fn Listing.end(self) -> Int { (@starts.micros() + @lasts.micros()).floor_div(1000) }

// In milliseconds, once its start and its end have each been rounded down.
internal fn Listing.length(self) -> ProgramLength {
  proved require @starts >= 0s and @lasts >= 1ms
  claim @start() + result == @end()

  // These are added as numbers, since a sum of Durations stops at the largest one.
  (@starts.micros() + @lasts.micros()) / 1000 - @starts.ms()
}

spec fn Listing.fits(self, period: Duration) -> Bool {
  @is_in_range(period) and @end() <= @start() + period.ms()
}

internal spec fn Listing.is_in_range(self, period: Duration) -> Bool {
  0 <= @start() < period.ms() and 1ms <= @lasts <= period
}

spec fn Listing.is_clear_of(self, other: Listing, period: Duration) -> Bool {
  (@end() <= other.start() and other.end() <= @start() + period.ms())
    or (other.end() <= @start() and @end() <= other.start() + period.ms())
}

internal spec fn can_follow(period: Duration, listings: [Listing]) -> Bool {
  period >= 1ms
    and every listing in listings { listing.fits(period) }
    and every j in 0..listings.size {
      every i in 0..j { listings[i].is_clear_of(listings[j], period) }
    }
}

// Each Duration is the `starts` of the program at fault.
pub type BadSchedule =
  | period_too_short
  | starts_outside_period(Duration)
  | too_short(Duration)
  | overlaps_next(Duration)

BadSchedule is Shown {
  fn text(self) -> Text {
    match self {
      :period_too_short => "a schedule's period has to be at least a millisecond"
      :starts_outside_period(at) => "the program at {at} starts outside the schedule's period"
      :too_short(at) => "the program at {at} lasts less than a millisecond"
      :overlaps_next(at) => "the program at {at} is still on when the next one starts"
    }
  }
}

// The listings in the order that they start, if they fit the period and none overlaps another.
internal fn in_order(period: Duration, listings: [Listing]) -> List<Listing> fails BadSchedule {
  claim succeeds == can_follow(period, listings)
  claim if succeeds {
    is_permutation(result, listings)
      and every listing in result { listing.end() <= result[0].start() + period.ms() }
      and every j in 0..result.size {
        every i in 0..j { result[i].end() <= result[j].start() }
      }
  }

  if period < 1ms { fail :period_too_short }

  by_start = listings.sorted_by(listing => listing.starts)
  for at, listing in by_start {
    invariant every i in 0..at { by_start[i].is_in_range(period) }
    invariant every j in 0..at {
      every i in 0..j { by_start[i].end() <= by_start[j].start() }
    }

    listing.check_range(period)
    if at > 0 { by_start[at - 1].check_ends_by(listing.starts.ms()) }
  }

  if by_start.last() is some(last) { last.check_ends_by(by_start[0].starts.ms() + period.ms()) }

  // Every program ends before the first comes round again.
  prove every i in 0..by_start.size { by_start[i].end() <= by_start[0].start() + period.ms() }

  // So checking neighbors was enough: no two programs overlap, even across the end of the period.
  prove every j in 0..by_start.size {
    every i in 0..j { by_start[i].is_clear_of(by_start[j], period) }
  }

  by_start
}

fn Listing.check_range(self, period: Duration) fails BadSchedule {
  claim succeeds == @is_in_range(period)

  if @starts < 0s or @starts.ms() >= period.ms() { fail :starts_outside_period(@starts) }
  if @lasts < 1ms { fail :too_short(@starts) }
  if @lasts > period { fail :overlaps_next(@starts) }
}

fn Listing.check_ends_by(self, next_start: Int) fails BadSchedule {
  proved require @starts >= 0s and @lasts >= 1ms
  claim succeeds == (@end() <= next_start)

  if @starts.ms() + @length() > next_start { fail :overlaps_next(@starts) }
}

// This isn't a case of BadSchedule, so that a host with no playlists never has to handle it.
pub data PlaylistNameClash { name: Text }

PlaylistNameClash is Shown {
  fn text(self) -> Text { "the schedule has two different playlists named {@name}" }
}

spec fn Content.clashes_with(self, other: Content) -> Bool {
  self is :playlist(a) and other is :playlist(b) and a.name == b.name and not identical(a, b)
}

internal spec fn names_are_clear(listings: [Listing]) -> Bool {
  every a in listings {
    every b in listings { not a.content.clashes_with(b.content) }
  }
}

internal fn check_names(listings: [Listing]) fails PlaylistNameClash {
  claim succeeds == names_are_clear(listings)

  var named = Map<Text, Playlist>()
  for at, listing in listings {
    invariant every i in 0..at {
      if listings[i].content is :playlist(seen) { identical(named.get(seen.name), some(seen)) }
    }

    invariant every name, seen in named {
      seen.name == name and any i in 0..at { identical(listings[i].content, :playlist(seen)) }
    }

    :playlist(playlist) = listing.content else continue
    if named.get_or_insert(playlist.name, playlist) != playlist {
      fail PlaylistNameClash { name: playlist.name }
    }
  }
}

// What a station broadcasts, and when. A schedule has no moving parts: its place is worked out from
// the clock, so a station that nobody listens to needs no work.
//
// Say that the playlist Dance is listed at 9:00 and at 15:00 every day, with the news at noon.
// - The Schedule has three Slots, one for each listing.
// - The Playlist has Dance's recordings in order, and knows nothing of when it's on.
// - One Rotation has the lengths of both of Dance's daily airings, which together make a round. It
//   says which recording opens each airing of any round.
// - Each of Dance's two slots has a Series, which is that rotation and which of its airings the
//   slot is. The news slot has just its Sound.
//
// This file makes a schedule from listings, which listing.stet checks. Of its parts, sharing.stet
// makes the slots, on_air.stet finds what's sent, and running_order.stet answers staff's questions.
part on_air, running_order, schedule_laws, sharing

import ./listing {
  BadSchedule, Content, Listing, PlaylistNameClash, Program, can_follow, check_names, in_order,
  names_are_clear,
}
import ./playlist { Playlist, Spot }
import ./rotation { Rotation }
import ./series { Series }
import ./sound { Sound }
import ./units { ClockTime, Millis, ProgramLength, frame_size, last_millisecond }

// A listing that has been checked and put in its place, with its times in milliseconds.
internal type Slot {
  internal readonly start: Millis,
  internal readonly length: Millis,
  source: Source,
}

// Where a slot's samples come from. A sound starts afresh each time, so it needs nothing more. A
// playlist alone doesn't say what's on, since that depends on the airings before this one.
type Source = sound(Sound) | series(Series)

spec fn Source.plays(self, content: Content) -> Bool {
  match self {
    :sound(sound) => identical(content, :sound(sound))
    :series(series) => identical(content, :playlist(series.playlist()))
  }
}

spec fn Slot.is_for(self, listing: Listing) -> Bool {
  @start == listing.start() and @start + @length == listing.end() and @source.plays(listing.content)
}

pub type Schedule { internal readonly period: Millis, internal readonly slots: List<Slot> }
  where period > 0
  claim are_in_order(@slots)
  claim every slot in @slots { slot.start < @period }
  claim every slot in @slots { slot.start + slot.length <= @slots[0].start + @period }
  claim every slot in @slots {
    if slot.source is :series(series) { series.length() == slot.length }
  }

spec fn are_in_order(slots: [Slot]) -> Bool {
  every j in 0..slots.size {
    every i in 0..j { slots[i].start + slots[i].length <= slots[j].start }
  }
}

// Whether it has a slot for each of the programs that staff listed, and no others.
spec fn Schedule.follows(self, period: Duration, listings: [Listing]) -> Bool {
  @period == period.ms()
    and every listing in listings {
      any slot in @slots { slot.is_for(listing) }
    }
    and every slot in @slots {
      any listing in listings { slot.is_for(listing) }
    }
}

// A station that's always on the air. Its sound began when the clock was at zero.
pub fn Schedule.nonstop(sound: Sound) -> Schedule {
  claim every now: Int { result.is_on_air(now) }
  claim every slot in result.slots { identical(slot.source, :sound(sound)) }
  claim every slot in result.slots {
    every now in 0..last_millisecond { result.since_start(slot, now) == now }
  }

  Schedule.endless(:sound(sound))
}

// A station that's always on the air. Its playlist began when the clock was at zero.
pub fn Schedule.nonstop_playlist(playlist: Playlist) -> Schedule {
  claim every now: Int { result.is_on_air(now) }
  claim every slot in result.slots { slot.source.plays(:playlist(playlist)) }
  claim every slot in result.slots {
    every now in 0..last_millisecond {
      result.since_start(slot, now) == now
        and slot.source is :series(series)
        and series.player(result.round(now, now), now) == playlist.player(0, now)
    }
  }

  rotation = Frozen.of(Rotation(playlist, [last_millisecond], none))
  Schedule.endless(:series(Series { rotation, airing: 0 }))
}

// One airing, which lasts until the clock runs out.
fn Schedule.endless(take source: Source) -> Schedule {
  proved require if source is :series(series) { series.length() == last_millisecond }

  Schedule {
    period: last_millisecond,
    slots: [Slot { start: 0, length: last_millisecond, source }],
  }
}

pub fn Schedule.daily(programs: [Program]) -> Schedule fails BadSchedule {
  claim succeeds == can_follow(24h, programs.map(program => program.listing()))
  claim if succeeds {
    result.follows(24h, programs.map(program => program.listing()))
  }

  Schedule.repeating(24h, programs)
}

// The programs can be in any order. Between them, the station is off the air.
pub fn Schedule.repeating(period: Duration, programs: [Program]) -> Schedule fails BadSchedule {
  claim succeeds == can_follow(period, programs.map(program => program.listing()))
  claim if succeeds {
    result.follows(period, programs.map(program => program.listing()))
  }

  Schedule.arrange(period, programs.map(program => program.listing()))
}

// Like `repeating`, for programs of which some have playlists. Those that use the same playlist
// share one place in it, and carry on from each other.
pub fn Schedule.from_listings(period: Duration, listings: [Listing]) -> Schedule
    fails BadSchedule | PlaylistNameClash {
  claim succeeds == (can_follow(period, listings) and names_are_clear(listings))
  claim if succeeds { result.follows(period, listings) }

  check_names(listings)
  Schedule.arrange(period, listings)
}

fn Schedule.arrange(period: Duration, listings: [Listing]) -> Schedule fails BadSchedule {
  proved require names_are_clear(listings)
  claim succeeds == can_follow(period, listings)
  claim if succeeds { result.follows(period, listings) }

  slots = make_slots(period, in_order(period, listings))
  Schedule { period: period.ms(), slots }
}

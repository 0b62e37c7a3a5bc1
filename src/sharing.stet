// The programs of one schedule that use the same playlist share one place in it.
part of schedule

// This isn't a case of BadSchedule, so that a host with no playlists never has to handle it.
pub data PlaylistNameClash { name: Text }

PlaylistNameClash is Shown {
  fn text(self) -> Text { "the schedule has two different playlists named {@name}" }
}

spec fn Content.clashes_with(self, other: Content) -> Bool {
  self is :playlist(a) and other is :playlist(b) and a.name == b.name and not identical(a, b)
}

spec fn names_are_clear(listings: [Listing]) -> Bool {
  every a in listings {
    every b in listings { not a.content.clashes_with(b.content) }
  }
}

fn check_names(listings: [Listing]) fails PlaylistNameClash {
  claim succeeds == names_are_clear(listings)

  var named = Map<Text, Playlist>()
  for at, listing in listings {
    invariant every i in 0..at {
      if listings[i].content is :playlist(seen) { identical(named.get(seen.name), some(seen)) }
    }

    invariant every name, seen in named {
      seen.name == name and any i in 0..at { identical(listings[i].content, :playlist(seen)) }
    }

    :playlist(playlist) = listing.content else continue
    if named.get_or_insert(playlist.name, playlist) != playlist {
      fail PlaylistNameClash { name: playlist.name }
    }
  }
}

// The lengths of those of the first `count` bookings that have the playlist `name`.
spec fn lengths_for(name: Str, bookings: [Booking], count: Int) -> [ProgramLength] {
  booking = bookings.get(count - 1) else return []
  before = lengths_for(name, bookings, count - 1)
  if booking.content is :playlist(playlist) and playlist.name == name {
    before + [booking.length]
  } else {
    before
  }
}

proof fn lengths_only_grow(name: Str, bookings: [Booking], fewer: Int, more: Int) {
  require 0 <= fewer <= more <= bookings.size
  claim lengths_for(name, bookings, fewer).is_prefix_of(lengths_for(name, bookings, more))

  if fewer < more { lengths_only_grow(name, bookings, fewer, more - 1) }
}

// Whether its airings are those of all of the bookings that have its playlist, and no others.
spec fn is_shared_by(rotation: Rotation, period: Millis, bookings: [Booking]) -> Bool {
  rotation.lengths == lengths_for(rotation.playlist.name, bookings, bookings.size)
    and rotation.lead_in == lead_in(rotation.playlist.name, period, bookings)
}

spec fn Slot.fills(self, at: Size, period: Millis, bookings: [Booking]) -> Bool {
  booking = bookings.get(at) else return false
  @start == booking.start
    and @length == booking.length
    and @source.plays(booking.content)
    and if @source is :playlist(series) {
      series.length() == @length
        and is_shared_by(series.rotation.value, period, bookings)
        and series.airing == lengths_for(series.playlist().name, bookings, at).size
    }
}

// Gives each playlist one rotation, and each of its bookings an airing in that.
fn share_playlists(period: Millis, bookings: [Booking]) -> List<Slot> {
  proved require every a in bookings {
    every b in bookings { not a.content.clashes_with(b.content) }
  }

  claim result.size == bookings.size
  claim every at, slot in result { slot.fills(at, period, bookings) }

  var lengths = Map<Text, List<ProgramLength>>(), airings = List.filled(bookings.size, Size(0))
  for at, booking in bookings {
    invariant airings.size == bookings.size
    invariant every name: Text {
      (lengths.get(name) else []) == lengths_for(name, bookings, at)
    }

    invariant every i in 0..at {
      if bookings[i].content is :playlist(seen) {
        airings[i] == lengths_for(seen.name, bookings, i).size
      }
    }

    :playlist(playlist) = booking.content else continue
    edit so_far = lengths.get_or_insert(playlist.name, [])
    airings[at] = so_far.size
    so_far.push(booking.length)
  }

  var rotations = Map<Text, Frozen<Rotation>>(), slots = List<Slot>()
  for at, booking in bookings {
    invariant slots.size == at and every i in 0..at { slots[i].fills(i, period, bookings) }
    invariant every name, rotation in rotations {
      rotation.playlist.name == name
        and is_shared_by(rotation.value, period, bookings)
        and any i in 0..at { identical(bookings[i].content, :playlist(rotation.playlist)) }
    }

    source: Source = match booking.content {
      :sound(sound) => :sound(sound)
      :playlist(playlist) => {
        name = playlist.name
        proof lengths_only_grow(name, bookings, at + 1, bookings.size)
        rotation = rotations.get_or_insert_by(name, () => {
          Frozen.of(Rotation(playlist, lengths[name], lead_in(name, period, bookings)))
        })

        :playlist(Series { rotation, airing: airings[at] })
      }
    }

    slots.push(Slot { start: booking.start, length: booking.length, source })
  }

  slots
}

// Only the last program can run past the end of the period, and so be on from before zero.
fn lead_in(name: Str, period: Millis, bookings: [Booking]) -> ProgramLength? {
  last = try bookings.last()
  :playlist(playlist) = last.content else return none
  if playlist.name == name and last.start + last.length > period { last.length } else { none }
}

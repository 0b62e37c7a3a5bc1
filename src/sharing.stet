// The programs of one schedule that use the same playlist share one place in it.
part of schedule

// The lengths of those of the first `count` listings that have the playlist `name`.
spec fn lengths_for(name: Str, listings: [Listing], count: Int) -> [Int] {
  listing = listings.get(count - 1) else return []
  before = lengths_for(name, listings, count - 1)
  if listing.content is :playlist(playlist) and playlist.name == name {
    before + [listing.end() - listing.start()]
  } else {
    before
  }
}

proof fn lengths_only_grow(name: Str, listings: [Listing], fewer: Int, more: Int) {
  require 0 <= fewer <= more <= listings.size
  claim lengths_for(name, listings, fewer).is_prefix_of(lengths_for(name, listings, more))

  if fewer < more { lengths_only_grow(name, listings, fewer, more - 1) }
}

// The length of the last listing, if it has the playlist `name` and ends after the period does.
spec fn overrun(name: Str, period: Duration, listings: [Listing]) -> Int? {
  last = listings.last() else return none
  if last.content is :playlist(playlist) and playlist.name == name and last.end() > period.ms() {
    last.end() - last.start()
  } else {
    none
  }
}

// Whether its airings are those of all of the listings that have its playlist, and no others.
spec fn is_shared_by(rotation: Rotation, period: Duration, listings: [Listing]) -> Bool {
  rotation.lengths == lengths_for(rotation.playlist.name, listings, listings.size)
    and rotation.lead_in == overrun(rotation.playlist.name, period, listings)
}

spec fn Slot.fills(self, at: Size, period: Duration, listings: [Listing]) -> Bool {
  listing = listings.get(at) else return false
  @is_for(listing)
    and if @source is :series(series) {
      series.length() == @length
        and is_shared_by(series.rotation.value, period, listings)
        and series.airing == lengths_for(series.playlist().name, listings, at).size
    }
}

// The listings are in order. Each playlist gets one rotation, and each of its listings an airing in
// that.
fn make_slots(period: Duration, listings: [Listing]) -> List<Slot> {
  proved require names_are_clear(listings)
  proved require every listing in listings { listing.is_in_range(period) }
  claim result.size == listings.size
  claim every at, slot in result { slot.fills(at, period, listings) }

  var lengths = Map<Text, List<ProgramLength>>(), airings = List.filled(listings.size, Size(0))
  for at, listing in listings {
    invariant airings.size == listings.size
    invariant every name: Text {
      (lengths.get(name) else []) == lengths_for(name, listings, at)
    }

    invariant every i in 0..at {
      if listings[i].content is :playlist(seen) {
        airings[i] == lengths_for(seen.name, listings, i).size
      }
    }

    :playlist(playlist) = listing.content else continue
    edit so_far = lengths.get_or_insert(playlist.name, [])
    airings[at] = so_far.size
    so_far.push(listing.length())
  }

  var rotations = Map<Text, Frozen<Rotation>>(), slots = List<Slot>()
  for at, listing in listings {
    invariant slots.size == at and every i in 0..at { slots[i].fills(i, period, listings) }
    invariant every name, rotation in rotations {
      rotation.playlist.name == name
        and is_shared_by(rotation.value, period, listings)
        and any i in 0..at { identical(listings[i].content, :playlist(rotation.playlist)) }
    }

    source: Source = match listing.content {
      :sound(sound) => :sound(sound)
      :playlist(playlist) => {
        name = playlist.name
        proof lengths_only_grow(name, listings, at + 1, listings.size)
        rotation = rotations.get_or_insert_by(name, () => {
          Frozen.of(Rotation(playlist, lengths[name], lead_in(name, period, listings)))
        })

        :series(Series { rotation, airing: airings[at] })
      }
    }

    slots.push(Slot { start: listing.starts.ms(), length: listing.length(), source })
  }

  slots
}

// Only the last program can run past the end of the period, and so be on from before zero.
fn lead_in(name: Str, period: Duration, listings: [Listing]) -> ProgramLength? {
  proved require every listing in listings { listing.is_in_range(period) }
  claim result == overrun(name, period, listings)

  last = try listings.last()
  :playlist(playlist) = last.content else return none
  runs_over = last.starts.ms() + last.length() > period.ms()
  if playlist.name == name and runs_over { last.length() } else { none }
}

// The programs of one schedule that use the same playlist share one place in it.
part of schedule

// This isn't a case of BadSchedule, so that a host with no playlists never has to handle it.
pub data PlaylistNameClash { name: Text }

PlaylistNameClash is Shown {
  fn text(self) -> Text { "the schedule has two different playlists named {@name}" }
}

spec fn names_are_clear(listings: [Listing]) -> Bool {
  every a in listings {
    every b in listings {
      if a.content is :playlist(x) and b.content is :playlist(y) and x.name == y.name { x == y }
    }
  }
}

fn check_names(listings: [Listing]) fails PlaylistNameClash {
  claim succeeds == names_are_clear(listings)

  var named = Map<Text, Playlist>()
  for listing in listings {
    :playlist(playlist) = listing.content else continue
    if named.get_or_insert(playlist.name, playlist) != playlist {
      fail PlaylistNameClash { name: playlist.name }
    }
  }
}

// Gives each playlist one rotation, and each of its bookings an airing in that.
fn share_playlists(period: Millis, bookings: [Booking]) -> List<Slot> {
  var lengths = Map<Text, List<Millis>>(), airings = List.filled(bookings.size, Size(0))
  for at, booking in bookings {
    :playlist(playlist) = booking.content else continue
    edit so_far = lengths.get_or_insert(playlist.name, [])
    airings[at] = so_far.size
    so_far.push(booking.length)
  }

  var rotations = Map<Text, Frozen<Rotation>>(), slots = List<Slot>()
  for at, booking in bookings {
    source: Source = match booking.content {
      :sound(sound) => :sound(sound)
      :playlist(playlist) => {
        name = playlist.name
        rotation = rotations.get_or_insert_by(name, () => {
          Frozen.of(Rotation(playlist, lengths[name], lead_in(name, period, bookings)))
        })

        :playlist(Series { rotation, airing: airings[at] })
      }
    }

    slots.push(Slot { start: booking.start, length: booking.length, source })
  }

  slots
}

// Only the last program can run past the end of the period, and so be on from before zero.
fn lead_in(name: Str, period: Millis, bookings: [Booking]) -> Millis? {
  last = try bookings.last()
  :playlist(playlist) = last.content else return none
  if playlist.name == name and last.start + last.length > period { last.length } else { none }
}

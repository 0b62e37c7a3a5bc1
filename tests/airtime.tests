// A program that lasts as long as its playlist plays every recording whole.
import radio_dial { Playing, Playlist, Recording, Schedule, Sound }
import ./helpers/dance { daily, dance, heard_around, is_heard_at, listed }
import ./helpers/listening { amount_of }
import ./helpers/stations { tone }

fn of_size(title: Str, size: Int) -> Recording {
  cycle = tone(1000, 8000.0).samples
  Recording(title, Sound(List.filled_by(size, n => cycle[n % cycle.size])))
}

test "a recording's airtime counts its padding, and its sound's duration doesn't" {
  recordings = [1, 48, 49, 480_000, 480_024].map(size => of_size("{size}", size))
  expect recordings.map(recording => recording.airtime()) == [1ms, 1ms, 2ms, 10_000ms, 10_001ms]
  expect recordings[4].sound.duration() == 10_000_500us

  expect Playlist("All", recordings).airtime() == 20_005ms
  expect Playlist("Twice", [recordings[2], recordings[2]]).airtime() == 4ms
}

// Each is half a millisecond over ten seconds.
fn three_songs() -> Playlist {
  Playlist("Dance", ["A", "B", "C"].map(title => of_size(title, 480_024)))
}

fn openings(schedule: Schedule, days: [Int]) -> Text {
  days.map(day => schedule.playing_at(24h * day + 9h)?.title else "-").join("")
}

test "a program that's as long as its playlist doesn't cut off the last recording" {
  playlist = three_songs()
  expect playlist.airtime() == 30_003ms

  schedule = daily([listed(9h, playlist.airtime(), playlist)])
  days = [0, 1, 2, 1000]
  expect openings(schedule, days) == "AAAA"
  for day in days {
    expect 0.98 < amount_of(1000, heard_around(24h * day + 9h + 29s, schedule)) / 4903.0 < 1.02
  }
}

test "one that leaves no room for the padding does" {
  expect openings(daily([listed(9h, 30_001_500us, three_songs())]), [0, 1, 2, 3]) == "ACBA"
}

// A few milliseconds, with any amount of padding.
type Samples = Int where 1 <= it <= 500
type Sizes = List<Samples> where 1 <= it.size <= 6

// In microseconds since midnight, or before the next, where the program runs over.
type Start = Int where -100_000 <= it < 86_400_000_000
type Day = Int where 0 <= it <= 10_000_000

test "any daily program that's as long as its playlist has every recording whole, every day" (
  sizes: Sizes,
  start: Start,
  day: Day,
) {
  playlist = Playlist("Dance", List.filled_by(sizes.size, i => of_size("{i}", sizes[i])))
  starts = 1us * start.floor_mod(24h.micros())
  schedule = daily([listed(starts, playlist.airtime(), playlist)])

  // Each has a millisecond for every 48 of its samples, and one for any that are left over.
  var time = 24h * day + starts
  for i, size in sizes {
    for sample in 0..size by 48 {
      playing = Playing { playlist: "Dance", title: "{i}", elapsed: 1ms * (sample / 48) }
      expect schedule.playing_at(time) == playing
      time += 1ms
    }
  }

  expect schedule.playing_at(time) is none
}

test "if a shorter program shares the playlist, a pass can open anywhere and is still whole" {
  playlist = dance(amplitude: 8000.0)
  schedule = daily([listed(9h, 10s, playlist), listed(15h, 12s, playlist)])
  for (time, title) in [(15h, "C"), (15h + 5s, "A"), (15h + 8s, "B"), (33h, "C"), (39h, "B")] {
    expect schedule.playing_at(time) == Playing { playlist: "Dance", title, elapsed: 0s }
  }

  expect is_heard_at(4902.0, 15h + 11.5s, schedule)
}

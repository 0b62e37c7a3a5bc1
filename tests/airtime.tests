// A program that lasts as long as its playlist plays every recording whole.
import radio_dial { Playing, Playlist, Recording, Schedule, Sound }
import ./dance { daily, heard_around, listed }
import ./listening { amount_of, tone }

// The only length that staff can work out.
fn length_of(playlist: Playlist) -> Duration {
  1us * playlist.recordings.sum(recording => recording.sound.duration().micros())
}

fn of_size(title: Str, size: Int) -> Recording {
  cycle = tone(1000, 8000.0).samples
  Recording(title, Sound(List.filled_by(size, n => cycle[n % cycle.size])))
}

// Each is half a millisecond over ten seconds.
fn three_songs() -> Playlist {
  Playlist("Dance", ["A", "B", "C"].map(title => of_size(title, 480_024)))
}

fn openings(schedule: Schedule, days: [Int]) -> Text {
  days.map(day => schedule.playing_at(24h * day + 9h)?.title else "-").join("")
}

test "a program that's as long as its playlist doesn't cut off the last recording" {
  playlist = three_songs()
  schedule = daily([listed(9h, length_of(playlist), playlist)])
  days = [0, 1, 2, 1000]
  expect openings(schedule, days) == "AAAA"
  for day in days {
    expect 0.98 < amount_of(1000, heard_around(24h * day + 9h + 29s, schedule)) / 4903.0 < 1.02
  }
}

test "one that leaves no room for the padding does" {
  expect openings(daily([listed(9h, 30_001_500us, three_songs())]), [0, 1, 2, 3]) == "ACBA"
}

// A few milliseconds, with any amount of padding.
type Samples = Int where 1 <= it <= 500
type Sizes = List<Samples> where 1 <= it.size <= 6

// In microseconds since midnight, or before the next, where the program runs over.
type Start = Int where -100_000 <= it < 86_400_000_000
type Day = Int where 0 <= it <= 10_000_000

test "any daily program that's as long as its playlist has every recording whole, every day" (
  sizes: Sizes,
  start: Start,
  day: Day,
) {
  playlist = Playlist("Dance", List.filled_by(sizes.size, i => of_size("{i}", sizes[i])))
  starts = 1us * start.floor_mod(24h.micros())
  schedule = daily([listed(starts, length_of(playlist), playlist)])

  // Each has a millisecond for every 48 of its samples, and one for any that are left over.
  var time = 24h * day + starts
  for i, size in sizes {
    for sample in 0..size by 48 {
      playing = Playing { playlist: "Dance", title: "{i}", elapsed: 1ms * (sample / 48) }
      expect schedule.playing_at(time) == playing
      time += 1ms
    }
  }

  expect schedule.playing_at(time) is none
}

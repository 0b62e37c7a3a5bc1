// A program that lasts as long as its playlist plays every recording whole.
import radio_dial { Playlist, Recording, Schedule, Sound }
import ./dance { daily, heard_around, listed }
import ./listening { amount_of, tone }

// The only length that staff can work out.
fn length_of(playlist: Playlist) -> Duration {
  1us * playlist.recordings.sum(recording => recording.sound.duration().micros())
}

fn of_size(title: Str, size: Int) -> Recording {
  cycle = tone(1000, 8000.0).samples
  Recording(title, Sound(List.filled_by(size, n => cycle[n % cycle.size])))
}

// Each is half a millisecond over ten seconds.
fn three_songs() -> Playlist {
  Playlist("Dance", ["A", "B", "C"].map(title => of_size(title, 480_024)))
}

fn openings(schedule: Schedule, days: [Int]) -> Text {
  days.map(day => schedule.playing_at(24h * day + 9h)?.title else "-").join("")
}

test "a program that's as long as its playlist doesn't cut off the last recording" {
  playlist = three_songs()
  schedule = daily([listed(9h, length_of(playlist), playlist)])
  days = [0, 1, 2, 1000]
  expect openings(schedule, days) == "AAAA"
  for day in days {
    expect 0.98 < amount_of(1000, heard_around(24h * day + 9h + 29s, schedule)) / 4903.0 < 1.02
  }
}

test "one that leaves no room for the padding does" {
  expect openings(daily([listed(9h, 30_001_500us, three_songs())]), [0, 1, 2, 3]) == "ACBA"
}

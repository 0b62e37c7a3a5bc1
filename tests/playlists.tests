// What a listener hears of a playlist.
import radio_dial { Playlist, Radio, Recording, Schedule, Sound, Station }
import ./helpers/dance { daily, dance, heard_around, is_heard_at, listed, silence, song }
import ./helpers/listening { amount_of, listen, no_effects, peak }

test "a playlist evens out its recordings, and a plain sound is left as it is" {
  quiet = song("quiet", 3, amplitude: 2300.0)
  playlist = Playlist("Dance", [song("loud", 3), quiet, song("silent", 3, amplitude: 0.0)])
  schedule = Schedule.nonstop_playlist(playlist)

  pass = 9s * each(0, 1, 100_000_000_000)
  expect is_heard_at(4902.0, pass + 2s, schedule)
  expect is_heard_at(4902.0, pass + 5s, schedule)
  expect peak(heard_around(pass + 8s, schedule)) <= 2
  expect is_heard_at(1947.0, pass + 2s, Schedule.nonstop(quiet.sound))
}

test "a playlist of one evens out a loud sound" {
  loud = song("loud", 10, amplitude: 32_000.0)
  expect is_heard_at(27_077.0, 3.5s, Schedule.nonstop(loud.sound))
  expect is_heard_at(4902.0, 3.5s, Schedule.nonstop_playlist(Playlist("One", [loud])))
}

test "long silence counts toward a recording's loudness, and makes the rest louder" {
  parts = [song("tone", 10, amplitude: 8000.0).sound, Sound(List.filled(90 * 48_000, i16(0)))]
  playlist = Playlist("One", [Recording("mostly silent", Sound.join(parts))])
  expect is_heard_at(15_499.0, 3.5s, Schedule.nonstop_playlist(playlist))
}

// The silent program keeps the transmitter from dying away.
fn dance_lasting(lasts: Duration) -> Schedule {
  daily([listed(9h, lasts, dance()), silence(9h + lasts, 1h)])
}

test "a recording that will be cut off fades in the airing's last two seconds" {
  (time, amplitude) = each((7.5s, 4902.0), (9s, 2451.0), (9.5s, 1226.0))
  expect is_heard_at(amplitude, 9h + time, dance_lasting(10s))
}

test "a recording that finishes isn't faded, and one that starts late starts partway down" {
  expect is_heard_at(4902.0, 9h + 6.9s, dance_lasting(each(7s, 8s)))
  expect is_heard_at(1226.0, 9h + 7.5s, dance_lasting(8s))
}

// With these, the recordings can be told apart by ear.
const pitches = [500, 1000, 1500]

fn title_of(block: [i16]) -> Text {
  ["A", "B", "C"][pitches.find_where(hertz => amount_of(hertz, block) > 500.0) else return "-"]
}

// The recordings that are heard half a second after each of the times.
fn heard(schedule: Schedule, times: [Duration]) -> Text {
  times.map(time => title_of(heard_around(time + 500ms, schedule))).join("")
}

test "a program carries on with the recording that it cut off the day before" {
  schedule = daily([listed(9h, 10s, dance(pitches))])
  expect heard(schedule, [9h, 9h + 3s, 9h + 7s, 9h + 10s]) == "ABC-"
  expect heard(schedule, [33h, 33h + 5s, 33h + 8s]) == "CAB"
  expect heard(schedule, [2, 3, 1_000_000].map(day => 24h * day + 9h)) == "BAC"
}

test "a recording that ended with the airing, or filled it, gives way to the next" {
  (lasts, openings) = each((8s, "ACBCBB"), (7s, "ACACAA"), (4s, "ABCABB"))
  schedule = daily([listed(9h, lasts, dance(pitches))])
  expect heard(schedule, [0, 1, 2, 3, 4, 1_000_000].map(day => 24h * day + 9h)) == openings
}

test "the programs of a schedule share a place, and each schedule keeps its own" {
  playlist = dance(pitches)

  // A playlist that's made again from the same titles and samples is the same one.
  afternoon = listed(15h, 9s, each(playlist, dance(pitches)))
  twice = daily([afternoon, silence(12h, 1h), listed(9h, 10s, playlist)])
  expect heard(twice, [9h, 15h, 33h, 39h, 57h, 63h]) == "ACBACB"

  var radio = Radio(
    [
      Station { name: "twice", frequency: 530_000, schedule: twice },
      Station { name: "once", frequency: 900_000, schedule: daily([listed(9h, 10s, playlist)]) },
    ],
    no_effects,
  )

  for (hertz, title) in [(530_000, "B"), (900_000, "C")] {
    radio.turn_to(hertz)
    radio.set_clock(33h)
    _ = listen(edit radio, 1s)
    expect title_of(listen(edit radio, 10ms)) == title
  }
}

test "a playlist of another name has its own place, even with the same recordings" {
  first = dance(pitches)
  schedule =
    daily([listed(9h, 10s, first), listed(15h, 4s, Playlist("Tea", first.recordings.value))])
  expect heard(schedule, [9h, 15h, 33h, 39h]) == "AACB"
}

test "an airing that follows another at once still opens at the beginning of a recording" {
  playlist = dance(pitches)
  schedule = daily([listed(9h, 10s, playlist), listed(9h + 10s, 10s, playlist)])
  expect heard(schedule, [9h + 10s, 9h + 14s, 9h + 15s]) == "CCA"
}

test "the airing that's on at the clock's zero is the first" {
  expect heard(daily([listed(24h - 5s, 10s, dance(pitches))]), [0s, 2s, 24h - 5s]) == "BCC"

  // One that ends at zero isn't on then.
  expect heard(daily([listed(24h - 10s, 10s, dance(pitches))]), [24h - 10s]) == "A"
}

// The title that the radio shows.
import radio_dial { Playlist, Radio, Recording, Schedule, Sound, Station }
import ./helpers/dance { daily, dance, listed, silence, tuned_in }
import ./helpers/listening { largest_difference, listen, no_effects }
import ./helpers/stations { noise }

test "a listener who turns away and back sees the title, and is where one who stayed is" {
  playlist = Playlist("Dance", [("A", 3), ("B", 4), ("C", 5)].map(((title, seconds)) => {
    Recording(title, noise(48_000 * seconds, amplitude: 9000))
  }))

  var stayer = tuned_in(daily([listed(9h, 10s, playlist)]), 9h + 1s)
  var wanderer = copy stayer
  expect wanderer.title() == "A"

  wanderer.turn_to(900_000)
  _ = listen(edit wanderer, 6.2s)
  expect wanderer.title() is none
  wanderer.turn_to(530_000)
  _ = listen(edit wanderer, 700ms)
  _ = listen(edit stayer, 6.9s)
  expect wanderer.title() == "C" and stayer.title() == "C"

  (stayed, returned) = (listen(edit stayer, 50ms), listen(edit wanderer, 50ms))
  expect largest_difference(stayed, returned) < 50
  expect largest_difference(stayed[1..], returned) > 1000
}

test "the title changes with the first sample of a recording, and not before" {
  var radio = tuned_in(daily([listed(9h, 10s, dance())]), 9h + 3s), sample = [i16(0)]
  expect radio.title() == "A"
  radio.render(edit sample[..0])
  expect radio.title() == "A"
  radio.render(edit sample)
  expect radio.title() == "B"
}

test "setting the clock doesn't change the title until sound is rendered" {
  schedule = Schedule.nonstop_playlist(dance())
  var radio = Radio([Station { name: "Dance Hall", frequency: 530_000, schedule }], no_effects)
  expect radio.title() is none

  _ = listen(edit radio, 1ms)
  radio.set_clock(100s)
  expect radio.title() == "A"
  _ = listen(edit radio, 1ms)
  expect radio.title() == "B"
}

test "there's no title for a plain sound, or once the station has signed off" {
  schedule = daily([listed(9h, 10s, dance()), silence(9h + 10s, 1s)])
  radio = tuned_in(schedule, 9h + 10.5s)
  expect radio.station_name() == "Dance Hall" and radio.title() is none
  expect tuned_in(schedule, 9h + 12s).title() is none
}

test "the title is the named station's, even if another within reach has one" {
  playing = Station {
    name: "playing",
    frequency: 530_000,
    schedule: Schedule.nonstop_playlist(dance()),
  }

  talking = Station { name: "talking", frequency: 550_000, schedule: Schedule.nonstop(Sound([0])) }
  var radio = Radio([talking, playing], no_effects)
  _ = listen(edit radio, 100ms)
  expect radio.station_name() == "playing" and radio.title() == "A"

  radio.turn_to(545_000)
  _ = listen(edit radio, 100ms)
  expect radio.station_name() == "talking" and radio.title() is none
}

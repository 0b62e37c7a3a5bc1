// The help catches a favorite from three times as far.
import radio_dial { Playlist, Preset, Radio, Schedule, Settings, Station }
import ./helpers/dance { song }
import ./helpers/hand { shake, tremor }
import ./helpers/listening { defaults, listen, resting_at }
import ./helpers/stations { nonstop, ordinary, tone }

// A new radio, with Dance Hall at 900 kHz and News at 600 kHz. Only Dance Hall can be a favorite.
fn two_stations(settings: Settings = defaults, is_favorite: Bool = true) -> Radio {
  schedule = Schedule.nonstop_playlist(Playlist("Dance", [song("Blue Tango", 1)]))
  dance_hall = Station { name: "Dance Hall", frequency: 900_000, schedule }
  news = Station { ..nonstop(600_000, tone(400)), name: "News" }
  Radio.from_presets([Preset { station: dance_hall, is_favorite }, ordinary(news)], settings)
}

test "a favorite is caught from beyond its reach, and is named with its title" {
  radio = resting_at(850_000, 3s, two_stations())
  expect radio.needle() == 850_000 and radio.tuned() == 900_000
  expect radio.station_name() == "Dance Hall" and radio.title() == "Blue Tango"
}

test "the same station isn't caught if it isn't a favorite" {
  radio = resting_at(850_000, 3s, two_stations(is_favorite: false))
  expect radio.tuned() == 850_000 and radio.station_name() is none and radio.title() is none
}

test "the pull tapers off over the last third of the range, on both sides" {
  (knob, tuned) =
    each((840_000, 900_000), (830_000, 870_000), (960_000, 900_000), (970_000, 930_000))
  radio = resting_at(knob, 3s, two_stations())
  expect radio.tuned() == tuned and radio.station_name() == "Dance Hall"
}

test "a favorite isn't named if the help leaves the tuning out of its reach" {
  (knob, tuned) = each((820_000, 840_000), (810_000, 810_000))
  radio = resting_at(knob, 3s, two_stations())
  expect radio.tuned() == tuned and radio.station_name() is none and radio.title() is none
}

test "the help is halfway there after three quarters of a second" {
  radio = resting_at(850_000, 750ms, two_stations())
  expect 873_000 <= radio.tuned() <= 875_000
}

test "the name and the title come in the millisecond that the tuning is within reach" {
  var radio = two_stations()
  radio.turn_to(840_000)
  for _ in 0..1000 {
    _ = listen(edit radio, 1ms)
    expect (radio.station_name() == "Dance Hall") == (radio.tuned() > 860_000)
    expect (radio.title() == "Blue Tango") == (radio.tuned() > 860_000)
  }
}

test "a hand that shakes by 45 kHz is held on a favorite" {
  var radio = two_stations()
  for report in 0..1000 {
    radio.turn_to(900_000 + tremor(45_000, report))
    for _ in 0..10 {
      _ = listen(edit radio, 1ms)
      if radio.clock() >= 3 * radio_dial.sample_rate {
        expect radio.tuned() == 900_000 and radio.station_name() == "Dance Hall"
      }
    }
  }
}

test "nothing is softened for that hand" {
  var steady = resting_at(900_000, 3s, two_stations())
  var shaky = copy steady
  expect shake(edit shaky, 45_000, 1s) == listen(edit steady, 1s)
}

test "a favorite's range follows the help's setting" {
  (tuning_help, knob, tuned) = each(
    (50, 860_000, 900_000),
    (50, 850_000, 870_000),
    (100, 820_000, 900_000),
    (0, 890_000, 890_000),
  )

  radio = resting_at(knob, 3s, two_stations(Settings { ..defaults, tuning_help }))
  expect radio.tuned() == tuned
}

test "the listener can turn away from a favorite" {
  var radio = resting_at(850_000, 3s, two_stations())
  radio.turn_to(780_000)
  _ = listen(edit radio, 250ms)
  expect radio.needle() == 780_000 and radio.tuned() == 780_000 and radio.station_name() is none
}

test "a favorite doesn't widen the help for another station" {
  near = resting_at(620_000, 3s, two_stations())
  far = resting_at(650_000, 3s, two_stations())
  expect near.tuned() == 600_000 and near.station_name() == "News"
  expect far.tuned() == 650_000 and far.station_name() is none
}

test "a favorite sounds the same as any other station, and can be heard from no farther" {
  (knob, unhelped) = (each(855_000, 870_000, 900_000), Settings { ..defaults, tuning_help: 0 })
  var loved = two_stations(unhelped), other = two_stations(unhelped, is_favorite: false)
  loved.turn_to(knob)
  other.turn_to(knob)
  expect listen(edit loved, 1s) == listen(edit other, 1s)
  expect loved.glow() == other.glow() and loved.station_name() == other.station_name()
}

import radio_dial { Playlist, Preset, Radio, Schedule, Settings, Station }
import ./helpers/dance { song }
import ./helpers/hand { shake, tremor }
import ./helpers/listening { listen }
import ./helpers/stations { favorite, nonstop, ordinary, tone }

const usual = Settings { volume_limit: 100 }

// A new radio with Dance Hall at 900 kHz and News at 600 kHz, whose knob has just been set.
fn turned_to(kilohertz: Int, settings: Settings = usual, is_favorite: Bool = true) -> Radio {
  schedule = Schedule.nonstop_playlist(Playlist("Dance", [song("Blue Tango", 1)]))
  dance_hall = Station { name: "Dance Hall", frequency: 900_000, schedule }
  news = Station { ..nonstop(600_000, tone(400)), name: "News" }
  presets = [Preset { station: dance_hall, is_favorite }, ordinary(news)]

  var radio = Radio.from_presets(presets, settings)
  radio.turn_to(1000 * kilohertz)
  radio
}

fn settled_at(kilohertz: Int, settings: Settings = usual, is_favorite: Bool = true) -> Radio {
  var radio = turned_to(kilohertz, settings, is_favorite)
  _ = listen(edit radio, 3s)
  radio
}

test "a favorite is caught from beyond its reach, and is named with its title" {
  radio = settled_at(850)
  expect radio.needle() == 850_000 and radio.tuned() == 900_000
  expect radio.station_name() == "Dance Hall" and radio.title() == "Blue Tango"
}

test "the same station isn't caught if it isn't a favorite" {
  radio = settled_at(850, is_favorite: false)
  expect radio.tuned() == 850_000 and radio.station_name() is none and radio.title() is none
}

test "the pull tapers off over the last third of the range, on both sides" {
  (knob, tuned) = each((840, 900_000), (830, 870_000), (960, 900_000), (970, 930_000))
  radio = settled_at(knob)
  expect radio.tuned() == tuned and radio.station_name() == "Dance Hall"
}

test "a favorite isn't named if the help leaves the tuning out of its reach" {
  (knob, tuned) = each((820, 840_000), (810, 810_000))
  radio = settled_at(knob)
  expect radio.tuned() == tuned and radio.station_name() is none and radio.title() is none
}

test "the help is halfway there after three quarters of a second" {
  var radio = turned_to(850)
  _ = listen(edit radio, 750ms)
  expect 873_000 <= radio.tuned() <= 875_000
}

test "the name and the title come in the millisecond that the tuning is within reach" {
  var radio = turned_to(840)
  for _ in 0..1000 {
    _ = listen(edit radio, 1ms)
    expect (radio.station_name() == "Dance Hall") == (radio.tuned() > 860_000)
    expect (radio.title() == "Blue Tango") == (radio.tuned() > 860_000)
  }
}

test "a hand that shakes by 45 kHz is held on a favorite" {
  var radio = turned_to(900)
  for report in 0..1000 {
    radio.turn_to(900_000 + tremor(45_000, report))
    for _ in 0..10 {
      _ = listen(edit radio, 1ms)
      if radio.clock() >= 3 * radio_dial.sample_rate {
        expect radio.tuned() == 900_000 and radio.station_name() == "Dance Hall"
      }
    }
  }
}

test "nothing is softened for that hand" {
  var steady = settled_at(900)
  var shaky = copy steady
  expect shake(edit shaky, 45_000, 1s) == listen(edit steady, 1s)
}

test "a favorite's range follows the help's setting" {
  (tuning_help, knob, tuned) =
    each((50, 860, 900_000), (50, 850, 870_000), (100, 820, 900_000), (0, 890, 890_000))
  expect settled_at(knob, Settings { ..usual, tuning_help }).tuned() == tuned
}

test "the listener can turn away from a favorite" {
  var radio = settled_at(850)
  radio.turn_to(780_000)
  _ = listen(edit radio, 250ms)
  expect radio.needle() == 780_000 and radio.tuned() == 780_000 and radio.station_name() is none
}

test "another station is helped as it was" {
  (near, far) = (settled_at(620), settled_at(650))
  expect near.tuned() == 600_000 and near.station_name() == "News"
  expect far.tuned() == 650_000 and far.station_name() is none
}

test "a favorite sounds the same as any other station, and can be heard from no farther" {
  (knob, unhelped) = (each(855, 870, 900), Settings { ..usual, tuning_help: 0 })
  var loved = turned_to(knob, unhelped), other = turned_to(knob, unhelped, is_favorite: false)
  expect listen(edit loved, 1s) == listen(edit other, 1s)
  expect loved.glow() == other.glow() and loved.station_name() == other.station_name()
}

test "a favorite that's off the dial is refused" {
  expect Radio.from_presets([favorite(nonstop(100, tone(400)))], usual) fails :off_the_dial("100")
}

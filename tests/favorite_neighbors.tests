// How the help treats a favorite that has other stations near it, or isn't always on the air.
import radio_dial { Preset, Radio, Station }
import ./helpers/listening { hushed, listen, resting_at }
import ./helpers/stations { favorite, ordinary, part_time, silent }

fn hushed_radio(presets: [Preset]) -> Radio { Radio.from_presets(presets, hushed) }

test "a favorite has no pull where another station is nearer, even one that's out of reach" {
  (neighbor, tuned, name) =
    each((830_000, 830_000, "830000"), (815_000, 850_000, "815000"), (805_000, 850_000, "none"))
  presets = [favorite(silent(900_000)), ordinary(silent(neighbor))]
  radio = resting_at(850_000, 2s, hushed_radio(presets))
  expect radio.tuned() == tuned and (radio.station_name() else "none") == name
}

test "a tie goes to the lower frequency, whichever is a favorite" {
  (upper, lower) = (silent(900_000), silent(800_000))
  (presets, tuned) = each(
    ([favorite(upper), ordinary(lower)], 850_000),
    ([ordinary(upper), favorite(lower)], 800_000),
    ([favorite(upper), favorite(lower)], 800_000),
  )

  expect resting_at(850_000, 2s, hushed_radio(presets)).tuned() == tuned
}

test "a nearer station only stops the pull once it's on the air, and then at once" {
  nearer = ordinary(part_time(silent(805_000), 2s, lasts: 1h))
  var radio = resting_at(850_000, 2s, hushed_radio([favorite(silent(900_000)), nearer]))
  expect radio.tuned() == 900_000
  _ = listen(edit radio, 1ms)
  expect radio.tuned() == 850_000 and radio.station_name() is none
}

test "a favorite that signs off lets go at once, even if another station stays on its frequency" {
  day = favorite(part_time(silent(900_000), 0s, lasts: 2s))
  other = ordinary(silent(each(900_000, 1_200_000)))
  var radio = resting_at(850_000, 2s, hushed_radio([day, other]))
  expect radio.tuned() == 900_000
  _ = listen(edit radio, 1ms)
  expect radio.tuned() == 850_000 and radio.station_name() is none
}

test "a favorite that shares its frequency is caught, and the first that's listed is named" {
  loved = favorite(Station { ..silent(900_000), name: "loved" })
  pips = ordinary(Station { ..silent(900_000), name: "pips" })
  knob = each(850_000, 900_000, 950_000)
  first = resting_at(knob, 2s, hushed_radio([loved, pips]))
  second = resting_at(knob, 2s, hushed_radio([pips, loved]))
  expect first.tuned() == 900_000 and first.station_name() == "loved"
  expect second.tuned() == 900_000 and second.station_name() == "pips"
}

// Settles on a station, strays for 300 ms, and comes back to 10 kHz from it.
fn pull_after_slip_to(hertz: Int, presets: [Preset]) -> Int {
  var radio = resting_at(710_000, 2s, hushed_radio(presets))
  radio.turn_to(hertz)
  _ = listen(edit radio, 300ms)
  radio.turn_to(710_000)
  _ = listen(edit radio, 200ms)
  radio.needle() - radio.tuned()
}

test "the help forgives a slip three times as far from a favorite, and no farther from another" {
  expect pull_after_slip_to(815_000, [favorite(silent(700_000))]) > 9000
  expect pull_after_slip_to(825_000, [favorite(silent(700_000))]) < 1500
  expect pull_after_slip_to(745_000, [ordinary(silent(700_000)), favorite(silent(840_000))]) < 1500
}

// Close stations shriek, and the README has to tell staff how loudly, and how to avoid it.
import radio_dial { Percent, Radio, Reach, Settings, Station }
import ./helpers/listening { amount_of, heard_at, hushed, listen, no_effects, peak, resting_at }
import ./helpers/stations { silent }

// From three seconds to four, with the knob at 900 kHz.
fn peak_among(stations: [Station], settings: Settings = hushed) -> Int {
  var radio = resting_at(900_000, 3s, Radio(stations, settings))
  peak(listen(edit radio, 1s))
}

test "stations that are one reach apart don't shriek" {
  expect peak_among([silent(900_000, each(100, 10)), silent(940_000)]) == 0
  expect peak_among([silent(900_000), silent(909_000)], Settings { ..hushed, reach: 9000 }) == 0
}

test "stations that are 9 kHz apart do, even with the whistles at 0" {
  expect peak_among([silent(900_000), silent(909_000)]) == 16_224
}

test "two close stations whistle against each other" {
  // They're a ninth of the reach apart, and the whole reach stands for 18 kHz.
  stations = [silent(700_000), silent(704_000)]
  heard = heard_at(700_000, Radio(stations, Settings { ..no_effects, reach: 36_000 }))
  expect amount_of(2000, heard) > 5000.0 and amount_of(1500, heard) < 50.0
}

// How many hertz more than one reach there are to the next station, and that station's strength.
type Neighbors = List<(u8, Percent)> where it.size <= 3

test "a listener on a station hears nothing of any that are a reach or more away" (
  reach: Reach,
  whistles: Percent,
  strength: Percent,
  below: Neighbors,
  above: Neighbors,
) {
  set_time_limit(120s)
  middle = 50_000_000
  var stations: List<Station> = [silent(middle, strength)]
  for (side, neighbors) in [(-1, below), (1, above)] {
    var place = middle
    for (spare, other_strength) in neighbors {
      place += side * (reach + spare)
      stations.push(silent(place, other_strength))
    }
  }

  settings = Settings { ..hushed, reach, whistles, lowest: 0, highest: 2 * middle }
  var radio = resting_at(middle, 3s, Radio(stations, settings))
  expect peak(listen(edit radio, 100ms)) == 0
}

const readme: [u8] = embed "../README.md"

test "where the README shows how to set up stations, it says how loud the shriek is" {
  (setting_up, _) = readme.cut_bytes("\n## Favorites")
  shriek = peak_among([silent(900_000), silent(900_000 + each(9000, 1000))])
  expect setting_up.contains(shriek.with_commas())
  expect setting_up.contains("at least one reach apart")
}

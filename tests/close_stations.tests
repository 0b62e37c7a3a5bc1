// Close stations shriek, and the README has to tell staff how loudly, and how to avoid it.
import radio_dial { Settings, Sound, Station }
import ./hand { hushed, resting_at }
import ./listening { listen, nonstop, peak }

fn silent(frequency: Int, strength: Int = 100) -> Station {
  nonstop(frequency, Sound([0]), strength)
}

// From three seconds to four, with the knob at 900 kHz.
fn peak_among(stations: [Station], settings: Settings = hushed) -> Int {
  var radio = resting_at(900_000, stations, settings)
  peak(listen(edit radio, 1s))
}

test "stations that are one reach apart don't shriek" {
  expect peak_among([silent(900_000, each(100, 10)), silent(940_000)]) == 0
  expect peak_among([silent(900_000), silent(909_000)], Settings { ..hushed, reach: 9000 }) == 0
}

test "stations that are 9 kHz apart do, even with the whistles at 0" {
  expect peak_among([silent(900_000), silent(909_000)]) == 16_224
}

const readme: [u8] = embed "../README.md"

test "where the README shows how to set up stations, it says how loud the shriek is" {
  (setting_up, _) = readme.cut_bytes("\n## Favorites")
  shriek = peak_among([silent(900_000), silent(900_000 + each(9000, 1000))])
  expect setting_up.contains(shriek.with_commas())
  expect setting_up.contains("at least one reach apart")
}

import ./schedule { Program }
import ./sound { Sound }

fn nonstop(name: Str, frequency: Frequency) -> Station {
  Station { name, frequency, schedule: Schedule.nonstop(Sound([0])) }
}

fn mornings(name: Str, frequency: Frequency) -> Station {
  counting = Sound(List.filled_by(1000, i => i16(i)))
  schedule = Schedule.daily([Program { starts: 9h, lasts: 3h, sound: counting }])
  Station { name, frequency, schedule }
}

fn nearest(band: Band, place: Frequency, now: Duration) -> Text? {
  band.stations[try band.nearest_on_air(place, 50, now.ms())].name
}

test "a station that's off the air is passed over" {
  band = Band([nonstop("high", 140), mornings("middle", 120), nonstop("low", 100)])
  expect nearest(band, 121, 10h) == "middle"
  expect nearest(band, 121, 12h) == "high"
  expect nearest(band, 119, 12h) == "low"
}

test "a tie goes to the lower frequency" {
  expect nearest(Band([nonstop("high", 140), nonstop("low", 100)]), 120, 0s) == "low"
}

test "only stations within reach are found" {
  band = Band([nonstop("only", 100)])
  expect nearest(band, each(51, 149), 0s) == "only"
  expect nearest(band, each(0, 50, 150), 0s) is none
  expect nearest(Band([]), 100, 0s) is none
}

test "a station sends its program from wherever the clock has reached" {
  var out = [i16(0); 3]
  station = mornings("counting", 100)
  expect station.broadcast(8h.ms(), edit out) is none
  expect station.broadcast((33h + 21ms).ms(), edit out) is not none
  expect out == [8, 9, 10]
}

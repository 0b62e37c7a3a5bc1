// The knob, the needle, and what's heard near a station with no help.
import radio_dial { Radio, Settings }
import ./helpers/listening { amount_of, heard_at, listen, no_effects, peak }
import ./helpers/stations { nonstop, silent, tone }

test "a station that's tuned in plays its sound cleanly" {
  stations = [nonstop(700_000, tone(1000)), nonstop(900_000, tone(600))]
  heard = heard_at(700_000, Radio(stations, no_effects))
  expect amount_of(1000, heard) > 10_000.0
  expect amount_of(each(600, 2000, 3000), heard) < 10.0
}

test "a station gets weaker as the knob moves away, until it's gone" {
  side = each(-1, 1)

  // It's too weak for the automatic volume to make up what the tuning filter takes away.
  radio = Radio([nonstop(700_000, tone(1000), strength: 10)], no_effects)
  levels = [0, 20_000, 27_000, 33_000].map(off => peak(heard_at(700_000 + side * off, radio)))
  for i in 1..levels.size { expect 0 < levels[i] < levels[i - 1] }
  expect peak(heard_at(700_000 + side * 40_000, radio)) == 0
}

// With this reach, a whistle's pitch is half of the distance to its station.
const whistling = Settings { ..no_effects, reach: 36_000, whistles: 40 }

test "the whistle falls in pitch as the knob nears a station, from either side" {
  distance = each(-8000, -4000, 2000, 6000)
  heard = heard_at(700_000 + distance, Radio([silent(700_000)], whistling))
  whistle = amount_of(distance.abs() / 2, heard)
  expect whistle > 1000.0 and F64(peak(heard)) < 1.1 * whistle
}

fn whistle_at(whistles: Int) -> F64 {
  amount_of(2000, heard_at(704_000, Radio([silent(700_000)], Settings { ..whistling, whistles })))
}

test "the whistle is as loud as staff set it" {
  whistles = each(20, 100)
  expect 0.95 < whistle_at(whistles) / whistle_at(40) * 40.0 / F64(whistles) < 1.05
}

test "there's no whistle on a station, or if staff turn it off" {
  stations = [silent(700_000)]
  expect peak(heard_at(700_000 + each(0, 500), Radio(stations, whistling))) < 30
  expect peak(heard_at(704_000, Radio(stations, Settings { ..whistling, whistles: 0 }))) < 30
}

test "the knob stops at the ends of the dial" {
  var radio = Radio([], no_effects)
  radio.turn_by(10_000)
  expect radio.knob == 540_000
  radio.turn_by(Int.max_value())
  expect radio.knob == 1_600_000
  radio.turn_by(Int.min_value())
  expect radio.knob == 530_000
}

test "the needle trails the knob by about 16 ms, and then arrives" {
  var radio = Radio([], no_effects)
  radio.turn_by(100_000)
  _ = listen(edit radio, 16ms)
  expect 60_000 < radio.needle() - 530_000 < 67_000
  _ = listen(edit radio, 200ms)
  expect radio.needle() == 630_000
}

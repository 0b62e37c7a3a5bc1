// How the help settles a hand on a station that isn't a favorite.
import radio_dial { Program, Radio, Schedule, Settings, Sound, Station }
import ./helpers/listening { hushed, listen, no_effects, peak, resting_at }
import ./helpers/stations { on_and_off, part_time, silent }

test "a steady hand near a station is eased onto it" {
  start = each(680_000, 712_000)
  var radio = resting_at(start, 250ms, Radio([silent(700_000)], hushed))
  for _ in 0..150 {
    before = radio.tuned()
    _ = listen(edit radio, 10ms)
    expect (radio.tuned() - before).abs() <= 140
  }

  expect radio.tuned() == 700_000 and radio.needle() == start
}

test "a shaking hand settles on a station with help, and doesn't without" {
  has_help = each(true, false)
  settings = if has_help { hushed } else { no_effects }
  var radio = resting_at(710_000, 250ms, Radio([silent(700_000)], settings))
  for shake in 0..24 {
    radio.turn_to(if shake % 2 == 0 { 718_000 } else { 702_000 })
    _ = listen(edit radio, 90ms)
    if shake >= 16 {
      expect radio.tuned() == if has_help { 700_000 } else { radio.needle() }
    }
  }
}

test "the listener can always turn away, and staff can turn the help off" {
  var radio = resting_at(705_000, 250ms, Radio([silent(700_000)], hushed))
  _ = listen(edit radio, 1500ms)
  expect radio.tuned() == 700_000

  if each(true, false) { radio.turn_to(730_000) } else { radio.set_tuning_help(0) }
  _ = listen(edit radio, 200ms)
  expect radio.tuned() == radio.knob
}

test "a hand that sweeps past is hardly pulled" {
  var radio = resting_at(650_000, 250ms, Radio([silent(700_000)], hushed))
  for _ in 0..30 {
    radio.turn_by(4000)
    _ = listen(edit radio, 10ms)
    expect (radio.tuned() - radio.needle()).abs() < 2000
  }
}

test "when a station signs off, the help lets go at once and turns to the next nearest" {
  stations = [part_time(silent(700_000), 0s, lasts: 2s), silent(715_000)]
  var radio = resting_at(703_000, 250ms, Radio(stations, hushed))
  _ = listen(edit radio, 1750ms)
  expect radio.tuned() == 700_000 and radio.station_name() == "700000"

  _ = listen(edit radio, 1ms)
  expect 703_000 <= radio.tuned() < 703_100 and radio.station_name() == "715000"
  _ = listen(edit radio, 1500ms)
  expect radio.tuned() == 715_000
}

// Settles on a station, strays just past the help's range, and comes back.
fn pull_after_slip_of(time: Duration) -> Int {
  var radio = resting_at(710_000, 250ms, Radio([silent(700_000)], hushed))
  _ = listen(edit radio, 1500ms)
  radio.turn_to(735_000)
  _ = listen(edit radio, time)
  radio.turn_to(710_000)
  _ = listen(edit radio, 200ms)
  radio.needle() - radio.tuned()
}

test "the help forgives a short slip, and has relaxed after a long one" {
  expect pull_after_slip_of(300ms) > 9000
  expect pull_after_slip_of(1600ms) < 1500
}

test "the help starts again after even a short gap in a station's schedule" {
  schedule = Schedule.repeating(2s, [Program { starts: 0s, lasts: 1999ms, sound: Sound([0]) }])
  stations = [Station { name: "gapped", frequency: 700_000, schedule }]
  var radio = resting_at(710_000, 250ms, Radio(stations, hushed))
  _ = listen(edit radio, 1749ms)
  expect radio.tuned() == 700_000
  _ = listen(edit radio, 11ms)
  expect radio.tuned() > 709_900
}

test "of the stations on one frequency, the one that was listed first is named" {
  stations = List.filled_by(50, i => Station { ..silent(700_000), name: "{i}" })
  expect resting_at(700_000, 250ms, Radio(stations, hushed)).station_name() == "0"
}

test "there's no pull when nothing is on the air" {
  closed = Station { name: "closed", frequency: 700_000, schedule: Schedule.daily([]) }
  radio = resting_at(703_000, 250ms, Radio([closed], hushed))
  expect radio.tuned() == 703_000 and radio.station_name() is none
}

test "the help reaches as far as staff set it to, and no farther" {
  help = each(10, 50, 100)
  range = 400 * help
  settings = Settings { ..no_effects, tuning_help: help }
  var inside = resting_at(700_000 + range * 2 / 3, 250ms, Radio([silent(700_000)], settings))
  var outside = copy inside
  outside.turn_to(700_000 + range)
  _ = (listen(edit inside, 1500ms), listen(edit outside, 1500ms))
  expect inside.tuned() == 700_000 and outside.tuned() == outside.knob
}

test "the help prefers a weak station that's nearer to a strong one" {
  stations = [silent(700_000, strength: 5), silent(720_000)]
  var radio = resting_at(709_000, 250ms, Radio(stations, hushed))
  _ = listen(edit radio, 1500ms)
  expect radio.tuned() == 700_000
}

test "the help holds on when a second station signs on at the same frequency" {
  stations = [part_time(silent(700_000), 2s, lasts: 1s), silent(700_000)]
  var radio = resting_at(715_000, 250ms, Radio(stations, hushed))
  _ = listen(edit radio, 1700ms)
  expect peak(listen(edit radio, 100ms)) < 2000 and radio.tuned() == 700_000
}

// Whether a station is on the air, in each twentieth of a second.
type OnAir = [Bool; 4]
type Services = List<(Bool, OnAir)> where it.size <= 5
type Hand = Int where 670_000 <= it <= 750_000

fn service(is_upper: Bool, on_air: [Bool]) -> Station {
  Station { ..silent(if is_upper { 720_000 } else { 700_000 }), schedule: on_and_off(50ms, on_air) }
}

test "the help goes by which frequencies are on the air, however stations share them" (
  services: Services,
  hand: Hand,
) {
  sharing = services.map(((is_upper, on_air)) => service(is_upper, on_air))
  merged = [false, true].map(is_upper => {
    on_it = services.filter(each => each.0 == is_upper)
    service(is_upper, List.filled_by(4, i => on_it.any(each => each.1[i])))
  })

  var radio = resting_at(hand, 250ms, Radio(sharing, hushed))
  var model = resting_at(hand, 250ms, Radio(merged, hushed))
  for _ in 0..20 {
    _ = (listen(edit radio, 10ms), listen(edit model, 10ms))
    expect radio.tuned() == model.tuned()
  }
}

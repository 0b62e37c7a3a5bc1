// The automatic volume, and the indicator that it lights.
import radio_dial { Radio }
import ./helpers/listening { amount_of, heard_at, hushed, listen, no_effects, peak, resting_at }
import ./helpers/stations { nonstop, tone }

test "weak and strong stations are equally loud" {
  strong = heard_at(700_000, Radio([nonstop(700_000, tone(1000))], no_effects))
  weak = heard_at(700_000, Radio([nonstop(700_000, tone(1000), each(10, 25, 60))], no_effects))
  expect 0.98 < amount_of(1000, weak) / amount_of(1000, strong) < 1.02
}

test "a bass note doesn't make the volume flutter" {
  heard = heard_at(700_000, Radio([nonstop(700_000, tone(100))], no_effects))
  expect amount_of(200, heard) < amount_of(100, heard) / 100.0
}

test "after a strong station, a weak one swells up within a second" {
  var radio = Radio([nonstop(530_000, tone(1000)), nonstop(900_000, tone(1000), 15)], no_effects)
  _ = listen(edit radio, 500ms)
  usual = peak(listen(edit radio, 10ms))

  radio.turn_to(900_000)
  _ = listen(edit radio, 200ms)
  expect peak(listen(edit radio, 10ms)) < usual / 2
  _ = listen(edit radio, 700ms)
  expect peak(listen(edit radio, 10ms)) > usual * 95 / 100
}

test "landing on a strong station doesn't blare" {
  var radio = resting_at(650_000, 300ms, Radio([nonstop(700_000, tone(1000))], no_effects))

  var loudest = 0
  for _ in 0..25 {
    radio.turn_by(2000)
    loudest = max(loudest, peak(listen(edit radio, 10ms)))
  }

  _ = listen(edit radio, 500ms)
  expect loudest < peak(listen(edit radio, 10ms)) * 7 / 4
}

fn glow_at(hertz: Int, strength: Int) -> Int {
  resting_at(hertz, 700ms, Radio([nonstop(700_000, tone(1000), strength)], no_effects)).glow()
}

test "the indicator is brightest on a strong station, and dark between stations" {
  expect glow_at(700_000, 100) >= 99
  expect 100 > glow_at(705_000, 100) > glow_at(715_000, 100) > 0
  expect 60 > glow_at(700_000, 40) > glow_at(700_000, 15) > 0
  expect glow_at(800_000, 100) == 0
}

test "the indicator is dark at a strength of 10, though the station is named and heard in full" {
  (strength, glow) = each((10, 0), (11, 2), (20, 19), (50, 57), (100, 100))
  station = nonstop(700_000, tone(1000, amplitude: 8000.0), strength)
  var radio = resting_at(700_000, 3s, Radio([station], hushed))
  expect radio.glow() == glow and radio.station_name() == "700000"
  expect 0.98 < amount_of(1000, listen(edit radio, 10ms)) / 6770.0 < 1.02
}

test "a distant station fades, which the indicator shows and the automatic volume hides" {
  var radio = Radio([nonstop(530_000, tone(1000), fading: 80)], no_effects)
  var glows = List<Int>(), peaks = List<Int>()
  _ = listen(edit radio, 500ms)
  for _ in 0..150 {
    peaks.push(peak(listen(edit radio, 100ms)))
    glows.push(radio.glow())
  }

  expect glows.any(glow => glow > 95) and glows.any(glow => glow < 60)
  expect peaks.all(each => 11_000 < each < 14_500)
}

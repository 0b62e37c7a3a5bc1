// What softening mustn't cost the listener. bangs.tests has what it's for.
import crc
import radio_dial { Radio, Schedule, Settings, Sound, Station }
import ./helpers/hand { shake, sweep }
import ./helpers/listening { amount_of, hushed, listen, resting_at }
import ./helpers/stations { nonstop, tone }

fn playing(frequency: Int) -> Station { nonstop(frequency, tone(1000, amplitude: 16_000.0)) }

// How large that tone is when it's tuned in.
const in_full = 13_540.0

test "a station is heard in full from a quarter of a second after a jump onto it" {
  settings = Settings { ..hushed, reach: each(1, 1000, 40_000) }
  var radio = resting_at(each(600_000, 1_600_000), 3s, Radio([playing(700_000)], settings))
  radio.turn_to(700_000)
  _ = listen(edit radio, 250ms)
  for _ in 0..20 {
    expect 0.95 < amount_of(1000, listen(edit radio, 10ms)) / in_full < 1.05
  }
}

test "an ordinary sweep gives a snatch of each station" {
  var radio = resting_at(600_000, 3s, Radio([playing(700_000), playing(900_000)], hushed))
  for hertz in [800_000, 1_000_000] {
    heard = sweep(edit radio, hertz, 500ms)
    expect heard.chunks(480).any(snatch => amount_of(1000, snatch) >= in_full / 2.0)
  }
}

test "a hand that shakes too far for the help to hold isn't punished with silence" {
  var radio = resting_at(700_000, 3s, Radio([playing(700_000)], hushed))
  _ = shake(edit radio, 30_000, 3s)
  expect amount_of(1000, shake(edit radio, 30_000, 1s)) >= 8000.0
}

test "static and its crackles are the same however the knob is turned between stations" {
  closed = Station { ..playing(900_000), schedule: Schedule.daily([]) }
  settings = Settings { ..hushed, static: 100 }
  var still = resting_at(900_000, 3s, Radio([playing(1_500_000), closed], settings))
  var turned = copy still
  expect shake(edit turned, 100_000, 2s) == listen(edit still, 2s)
}

test "a loud program is turned down without a click" {
  settings = Settings { ..hushed, reach: 4000 }
  var radio = resting_at(700_000, 3s, Radio([nonstop(700_000, tone(100))], settings))
  for _ in 0..10 {
    var heard = listen(edit radio, 1ms), turned = copy radio
    turned.turn_by(20_000)
    heard.append(listen(edit turned, 100ms))
    for n in 1..heard.size { expect (Int(heard[n]) - Int(heard[n - 1])).abs() < 2000 }
  }
}

// The checksums below were recorded from the radio's circuits with nothing softened.
fn checksum(samples: [i16]) -> u32 { crc.crc32(0, radio_dial.write_wav(samples)) }

fn sawtooth(frequency: Int) -> Station {
  nonstop(frequency, Sound(List.filled_by(256, n => i16.wrap(n * 256))))
}

test "nothing is softened for a listener who stays on a station" {
  stations = [Station { ..sawtooth(700_000), strength: 30, fading: 90 }, sawtooth(735_000)]
  settings = Settings { volume_limit: 100, static: 100 }
  var radio = resting_at(715_000, 250ms, Radio(stations, settings))

  // The help is still pulling for most of this time.
  expect checksum(listen(edit radio, 2s)) == 1_407_027_193
}

test "nothing is softened for a shaking hand that the help holds on a station" {
  var steady = resting_at(700_000, 3s, Radio([playing(700_000)], hushed))
  var shaky = copy steady
  heard = shake(edit shaky, 15_000, 2s)
  expect heard == listen(edit steady, 2s)
  expect checksum(heard) == 3_304_095_131
}

test "nothing is softened in a slow turn, or a small tremor with no help" {
  settings = Settings { ..hushed, tuning_help: 0 }
  var radio = resting_at(650_000, 3s, Radio([sawtooth(700_000)], settings))
  heard = sweep(edit radio, 700_000, 1s)
  expect checksum(heard + shake(edit radio, 10_000, 1s)) == 4_218_537_429
}

test "softening changes nothing on the display, at any millisecond" {
  var radio = resting_at(718_000, 3s, Radio([playing(700_000), playing(740_000)], hushed))
  var display = ""
  for hertz in [721_000, 600_000, 1_600_000, 700_000] {
    radio.turn_to(hertz)
    for _ in 0..200 {
      _ = listen(edit radio, 1ms)
      display.add("{radio.needle()} {radio.tuned()} {radio.station_name() else ""} {radio.glow()};")
    }
  }

  expect crc.crc32(0, display) == 1_642_751_772
}

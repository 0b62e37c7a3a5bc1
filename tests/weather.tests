import radio_dial { Radio, Settings, Sound }
import ./listening { heard_at, listen, loudness, nonstop, peak, plain }

const hissing = Settings { ..plain, static: 25 }

test "static rises between stations, and a stronger station quiets it more" {
  stations = [nonstop(700_000, Sound([0])), nonstop(900_000, Sound([0]), strength: 30)]
  strong = loudness(heard_at(700_000, stations, hissing))
  weak = loudness(heard_at(900_000, stations, hissing))
  between = loudness(heard_at(800_000, stations, hissing))
  expect strong > 0.0 and weak > 3.0 * strong and between > 1.5 * weak
  expect 500.0 < between < 2000.0
}

test "staff can turn the static up, or off" {
  expect peak(heard_at(800_000, [], plain)) == 0
  louder = loudness(heard_at(800_000, [], Settings { ..plain, static: 100 }))
  expect 3.9 < louder / loudness(heard_at(800_000, [], hissing)) < 4.1
}

test "static crackles now and then, and never lights the indicator" {
  var radio = Radio([], Settings { ..plain, static: 100 }), crackles = 0
  for _ in 0..3000 {
    crackles += Int(peak(listen(edit radio, 1ms)) > 20_000)
    expect radio.glow() == 0
  }

  expect 3 <= crackles <= 30
}

import radio_dial { Percent, Program, Radio, Schedule, Settings, Sound, Station }
import ./helpers/listening { heard_at, listen, loudness, no_effects, peak }
import ./helpers/stations { nonstop, silent, tone }

const hissing = Settings { ..no_effects, static: 25 }

test "static rises between stations, and a stronger station quiets it more" {
  stations = [silent(700_000), silent(900_000, strength: 30)]
  strong = loudness(heard_at(700_000, Radio(stations, hissing)))
  weak = loudness(heard_at(900_000, Radio(stations, hissing)))
  between = loudness(heard_at(800_000, Radio(stations, hissing)))
  expect strong > 0.0 and weak > 3.0 * strong and between > 1.5 * weak
  expect 500.0 < between < 2000.0
}

test "staff can turn the static up, or off" {
  expect peak(heard_at(800_000, Radio([], no_effects))) == 0
  louder = loudness(heard_at(800_000, Radio([], Settings { ..no_effects, static: 100 })))
  expect 3.9 < louder / loudness(heard_at(800_000, Radio([], hissing))) < 4.1
}

test "three seconds of full static have some crackles, and don't light the indicator" {
  var radio = Radio([], Settings { ..no_effects, static: 100 }), crackles = 0
  for _ in 0..3000 {
    crackles += Int(peak(listen(edit radio, 1ms)) > 20_000)
    expect radio.glow() == 0
  }

  expect 3 <= crackles <= 30
}

test "a distant station fades, which the indicator shows and the automatic volume hides" {
  var radio = Radio([nonstop(530_000, tone(1000), fading: 80)], no_effects)
  var glows = List<Int>(), peaks = List<Int>()
  _ = listen(edit radio, 500ms)
  for _ in 0..150 {
    peaks.push(peak(listen(edit radio, 100ms)))
    glows.push(radio.glow())
  }

  expect glows.any(glow => glow > 95) and glows.any(glow => glow < 60)
  expect peaks.all(each => 11_000 < each < 14_500)
}

fn on_air_during(programs: [(Duration, Duration)]) -> Station {
  silences = programs.map(((starts, lasts)) => Program { starts, lasts, sound: Sound([0]) })
  Station { name: "silent", frequency: 530_000, schedule: Schedule.daily(silences) }
}

test "a station signs on and off without a thump" {
  var radio = Radio([on_air_during([(200ms, 1s)])], no_effects)
  expect peak(listen(edit radio, 700ms)) < 2000 and radio.glow() >= 99
  expect peak(listen(edit radio, 1500ms)) < 2000 and radio.glow() == 0
}

test "there's no thump if the first and last programs are as short as a time pip" {
  var radio = Radio([on_air_during([(200ms, 100ms), (300ms, 800ms), (1100ms, 100ms)])], no_effects)
  expect peak(listen(edit radio, 700ms)) < 2000 and radio.glow() >= 99
  expect peak(listen(edit radio, 1500ms)) < 2000 and radio.glow() == 0
}

test "the carrier stays up from one program to the next, and over midnight" {
  var radio = Radio([on_air_during([(0s, 500ms), (500ms, 24h - 500ms)])], no_effects)
  radio.set_clock(24h - 1s)
  _ = listen(edit radio, 500ms)
  expect peak(listen(edit radio, 1500ms)) == 0 and radio.glow() >= 99
}

test "there's no thump when the radio is switched back on during a program" {
  var radio = Radio([on_air_during([(9h, 1h)])], no_effects)
  radio.set_clock(8h)
  _ = listen(edit radio, 200ms)
  radio.set_clock(9h + 30m)
  expect peak(listen(edit radio, 200ms)) < 2000 and radio.glow() >= 99
}

type Instant = Int where 0 <= it < 2000
type Offset = Int where -10_000 <= it <= 10_000

// Between the two times, the station can sign on or off or fade, and its carrier changes its phase.
test "a silent station stays quiet, whatever the clock is set from and to" (
  from: Instant,
  to: Instant,
  offset: Offset,
  fading: Percent,
) {
  schedule = Schedule.repeating(2s, [Program { starts: 1s, lasts: 1s, sound: Sound([0]) }])
  station = Station { name: "silent", frequency: 700_000 + offset, schedule, fading }
  var radio = Radio([station], Settings { ..no_effects, lowest: 690_000 })
  radio.turn_to(700_000)
  radio.set_clock(1ms * from)
  _ = listen(edit radio, 200ms)

  radio.set_clock(1ms * to)
  expect peak(listen(edit radio, 150ms)) < 2000
}

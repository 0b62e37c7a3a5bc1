// A station comes up after a gap in its schedule, and dies away before one.
import radio_dial { Program, Radio, Schedule, Sound, Station }
import ./helpers/dance { daily, dance, heard_around, is_heard_at, listed, silence }
import ./helpers/listening { amount_of, hushed, listen, no_effects, peak }
import ./helpers/stations { part_time, silent, tone }

fn on_air_during(programs: [(Duration, Duration)]) -> Station {
  silences = programs.map(((starts, lasts)) => Program { starts, lasts, sound: Sound([0]) })
  Station { name: "silent", frequency: 530_000, schedule: Schedule.daily(silences) }
}

test "a station signs on and off without a thump" {
  var radio = Radio([on_air_during([(200ms, 1s)])], no_effects)
  expect peak(listen(edit radio, 700ms)) < 2000 and radio.glow() >= 99
  expect peak(listen(edit radio, 1500ms)) < 2000 and radio.glow() == 0
}

test "there's no thump if the first and last programs are as short as a time pip" {
  var radio = Radio([on_air_during([(200ms, 100ms), (300ms, 800ms), (1100ms, 100ms)])], no_effects)
  expect peak(listen(edit radio, 700ms)) < 2000 and radio.glow() >= 99
  expect peak(listen(edit radio, 1500ms)) < 2000 and radio.glow() == 0
}

test "the carrier stays up from one program to the next, and over midnight" {
  var radio = Radio([on_air_during([(0s, 500ms), (500ms, 24h - 500ms)])], no_effects)
  radio.set_clock(24h - 1s)
  _ = listen(edit radio, 500ms)
  expect peak(listen(edit radio, 1500ms)) == 0 and radio.glow() >= 99
}

test "before a gap, the transmitter dies away as it does after a plain sound" {
  // The tone is about as loud as B is sent.
  sound = tone(1000, 5793.0)
  usual = Schedule.daily([Program { starts: 9h, lasts: 7s, sound }])
  amplitude = amount_of(1000, heard_around(9h + 6.9s, usual))
  expect amplitude < 4000.0 and is_heard_at(amplitude, 9h + 6.9s, daily([listed(9h, 7s, dance())]))
}

test "a playlist that fits its program dies away with the station, unless silent ones flank it" {
  (program, since) = (listed(9h, 12s, dance(amplitude: 8000.0)), 9h - 2s)
  expect is_heard_at(3367.0, 9h + 11.9s, daily([program]), since)

  flanked = daily([silence(9h - 250ms, 250ms), program, silence(9h + 12s, 250ms)])
  for (time, title) in [(0.1s, "A"), (11.9s, "C"), (11.99s, "C")] {
    expect flanked.playing_at(9h + time)?.title == title
    expect is_heard_at(4902.0, 9h + time, flanked, since)
  }
}

test "the thumps of stations that sign on together add up" {
  (count, expected) = each((1, 1761), (2, 3509), (3, 5246))
  var radio = Radio(List.filled(count, part_time(silent(530_000), 1s, lasts: 1h)), hushed)
  expect 50 * (peak(listen(edit radio, 3s)) - expected).abs() <= expected
}

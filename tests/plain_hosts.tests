// A host that uses no playlists or favorites has to go on compiling, and hearing the same. Only
// the crackles may differ, so a change to them needs new checksums for the cases that have static.
import crc
import radio_dial { BadSchedule, Program, Radio, Schedule, Settings, Sound, Station }
import random
import ./helpers/listening { listen }
import ./helpers/stations { tone }

// A new kind of refusal from `daily`, or a new field in a Program, would break this.
fn program_at_fault(programs: [Program]) -> Sound? {
  _ = Schedule.daily(programs) catch e {
    at = try time_at_fault(e)
    Program { starts: _, lasts: _, sound } = try programs.first_where(each => each.starts == at)
    return sound
  }

  none
}

fn time_at_fault(problem: BadSchedule) -> Duration? {
  match problem {
    :period_too_short => none
    :starts_outside_period(at) | :too_short(at) | :overlaps_next(at) => at
  }
}

test "a host can match on every reason that a schedule of sounds is refused" {
  programs = [Program { starts: 9h, lasts: 0s, sound: Sound([7]) }]
  expect program_at_fault(programs).map(sound => sound.samples[0]) == 7
}

test "plain and joined sounds give the samples that they did before there were playlists" {
  joined = Sound.join([tone(1000, 2300.0), Sound([5, -32_768, 9]), tone(700, 30_000.0)])
  schedule = Schedule.repeating(2s, [
    Program { starts: 300ms, lasts: 701ms, sound: joined },
    Program { starts: 1700ms, lasts: 600ms, sound: tone(400) },
  ])

  (static, expected) = each((0, 1_945_012_788), (25, 3_626_175_581))
  var radio = Radio(
    [
      Station { name: "part time", frequency: 530_000, schedule },
      Station { name: "nonstop", frequency: 555_000, schedule: Schedule.nonstop(joined) },
    ],
    Settings { volume_limit: 80, static },
  )

  var checksum: u32 = 0
  for sample in listen(edit radio, 3s) { checksum = checksum *% 31 +% u32.wrap(sample) }
  expect checksum == expected
}

// A new field in a Station would break this.
test "a host can take a station apart" {
  station = Station { name: "Home", frequency: 900_000, schedule: Schedule.daily([]) }
  Station { name, frequency, schedule: _, strength, fading } = station
  expect "{name} {frequency} {strength} {fading}" == "Home 900000 100 0"
}

test "the samples and the display are what they were before there were favorites" {
  // Some share a frequency, and the gaps between the rest are from one reach to five.
  places = [600_000, 640_000, 640_000, 640_000, 730_000, 930_000]
  stations = List.filled_by(places.size, i => {
    program = Program { starts: 300ms * i, lasts: 2s, sound: tone(400 + 100 * i) }
    Station { name: "{i}", frequency: places[i], schedule: Schedule.repeating(3s, [program]) }
  })

  (static, sound_checksum, display_checksum) =
    each((0, 4_194_322_149, 472_022_548), (25, 861_375_909, 926_741_095))
  var radio = Radio(stations, Settings { volume_limit: 80, static }), rng = random.new(17)
  var heard = List<i16>(), display = ""
  for _ in 0..60 {
    radio.turn_to(10_000 * rng.between(55, 100))
    for _ in 0..40 {
      heard.append(listen(edit radio, 10ms))
      display.add("{radio.needle()} {radio.tuned()} {radio.station_name() else ""} {radio.glow()};")
    }
  }

  expect crc.crc32(0, radio_dial.write_wav(heard)) == sound_checksum
  expect crc.crc32(0, display) == display_checksum
}

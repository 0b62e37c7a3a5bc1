// Checksums of what the radio gives today, so that no sample changes by accident. If a change is
// meant to alter the static, record those with static again, and leave those with none as they are.
import crc
import radio_dial { Program, Radio, Schedule, Settings, Sound, Station }
import random
import ./helpers/listening { listen }
import ./helpers/stations { tone }

test "plain and joined sounds give the samples that were recorded" {
  joined = Sound.join([tone(1000, 2300.0), Sound([5, -32_768, 9]), tone(700, 30_000.0)])
  schedule = Schedule.repeating(2s, [
    Program { starts: 300ms, lasts: 701ms, sound: joined },
    Program { starts: 1700ms, lasts: 600ms, sound: tone(400) },
  ])

  (static, expected) = each((0, 1_945_012_788), (25, 3_626_175_581))
  var radio = Radio(
    [
      Station { name: "part time", frequency: 530_000, schedule },
      Station { name: "nonstop", frequency: 555_000, schedule: Schedule.nonstop(joined) },
    ],
    Settings { volume_limit: 80, static },
  )

  var checksum: u32 = 0
  for sample in listen(edit radio, 3s) { checksum = checksum *% 31 +% u32.wrap(sample) }
  expect checksum == expected
}

test "a tour of the dial gives the samples and the display that were recorded" {
  // Some share a frequency, and the gaps between the rest are from one reach to five.
  places = [600_000, 640_000, 640_000, 640_000, 730_000, 930_000]
  stations = List.filled_by(places.size, i => {
    program = Program { starts: 300ms * i, lasts: 2s, sound: tone(400 + 100 * i) }
    Station { name: "{i}", frequency: places[i], schedule: Schedule.repeating(3s, [program]) }
  })

  (static, sound_checksum, display_checksum) =
    each((0, 4_194_322_149, 472_022_548), (25, 861_375_909, 926_741_095))
  var radio = Radio(stations, Settings { volume_limit: 80, static }), rng = random.new(17)
  var heard = List<i16>(), display = ""
  for _ in 0..60 {
    radio.turn_to(10_000 * rng.between(55, 100))
    for _ in 0..40 {
      heard.append(listen(edit radio, 10ms))
      display.add("{radio.needle()} {radio.tuned()} {radio.station_name() else ""} {radio.glow()};")
    }
  }

  expect crc.crc32(0, radio_dial.write_wav(heard)) == sound_checksum
  expect crc.crc32(0, display) == display_checksum
}

// Times an hour of listening, with more and more stations on the band.
import radio_dial { Program, Radio, Schedule, Settings, Sound, Station }

// Each station has a new program every quarter of an hour.
fn stations(count: Size, spacing: Int) -> List<Station> {
  sound = Sound(List.filled_by(60 * radio_dial.sample_rate, n => i16.wrap(n * 331)))
  schedule = Schedule.daily(List.filled_by(96, i => Program { starts: 15m * i, lasts: 15m, sound }))
  List.filled_by(count, i => Station { name: "{i}", frequency: i * spacing, schedule, fading: 50 })
}

fn time_an_hour(count: Size, spacing: Int) {
  settings = Settings { volume_limit: 80, lowest: 0, highest: count * spacing }
  var radio = Radio(stations(count, spacing), settings), block = [i16(0); 480], checksum = 0

  start = Clock.monotonic()
  for step in 0..1h / 10ms {
    radio.turn_to(count / 2 * spacing + step % 5000)
    radio.render(edit block)
    checksum += block[0]
  }

  time = Clock.monotonic() - start
  band = "{count} stations, {spacing / 1000} kHz apart"
  Console.print("{band}: {time.ms()} ms, or {1h / time} times real time (checksum {checksum})")
}

fn main() {
  time_an_hour(10, spacing: 100_000)
  time_an_hour(100_000, spacing: 100_000)
  time_an_hour(120, spacing: 9000)
}

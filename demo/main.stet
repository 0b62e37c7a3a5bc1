// Plays half a minute of a shaky hand exploring the dial. It draws the dial as it goes, and saves
// the sound.
import io
import math { tau }
import radio_dial { Program, Radio, Schedule, Settings, Sound, Station }
import ./tunes

fn stations(dance_music: Sound) -> List<Station> {
  service = Program { starts: 9h, lasts: 1h, sound: tunes.ode_to_joy() }
  [
    Station { name: "Dance Hall", frequency: 660_000, schedule: Schedule.nonstop(dance_music) },
    Station {
      name: "Radio Faraway",
      frequency: 780_000,
      schedule: Schedule.nonstop(tunes.lullaby()),
      strength: 40,
      fading: 85,
    },
    Station { name: "Morning Service", frequency: 900_000, schedule: Schedule.daily([service]) },
  ]
}

// The hand turns to each place, which is always a little off the station, and stays there.
data Move { to: Int, takes: Duration, stays: Duration }

const moves = [
  Move { to: 668_000, takes: 3s, stays: 4s },
  Move { to: 771_000, takes: 3s, stays: 6s },
  Move { to: 907_000, takes: 3s, stays: 5s },  // This station signs off while we listen.
  Move { to: 655_000, takes: 3s, stays: 4s },
]

const block_time = 10ms

// Five kilohertz each way, five times a second.
fn tremor(time: Duration) -> Int {
  (5000.0 * (tau * 5.0 * time.float_seconds()).sin()).to_int_clamped(-5000, 5000)
}

fn dial_line(radio: Radio, time: Duration) -> Text {
  column = (radio.needle() - radio.settings.lowest) / 15_000
  dial = "-".repeat(column) + "|" + "-".repeat(28 - column)
  glow = "*".repeat((radio.glow() + 5) / 10).pad_end(10)
  kilohertz = "needle {radio.needle() / 1000}, tuned {radio.tuned() / 1000} kHz"
  "{"{time}".pad_start(3)} {dial} [{glow}] {kilohertz}  {radio.station_name() else ""}".trim_end()
}

// Returns the sound, and calls `show` with a picture of the dial once a second.
fn explore(dance_music: Sound, show: fn(Str)) -> List<i16> {
  settings = Settings { volume_limit: 70, lowest: 540_000, highest: 960_000 }
  var radio = Radio(stations(dance_music), settings)
  radio.set_clock(10h - 23s)

  var heard = List<i16>(), block = [i16(0); 480], time = 0s, from = radio.knob
  for move in moves {
    turning_blocks = move.takes / block_time
    for step in 1..=(move.takes + move.stays) / block_time {
      aim = from + (move.to - from) * min(step, turning_blocks) / turning_blocks
      radio.turn_to(aim + tremor(time))
      radio.render(edit block)
      heard.extend(block)

      time += block_time
      if time.ms() % 1000 == 0 { show(dial_line(radio, time)) }
    }

    from = move.to
  }

  heard
}

fn main() -> u8 {
  (output, dance_music) = match Env.args() {
    [path] => (path, tunes.daisy_bell())
    [path, music] => (path, radio_dial.read_wav(io.read("{music}")))
    else => {
      Log.line("usage: demo OUTPUT.wav [MUSIC.wav]")
      return 2
    }
  }

  heard = explore(dance_music, line => Console.print(line))
  io.save("{output}", radio_dial.write_wav(heard))
  0
}

# radio_dial
A make-believe old radio, as a Stet package. You give it sounds and schedules, and tell it where the knob is. It returns blocks of 16-bit mono sound at 48 kHz, with the static, whistles, fading and automatic volume of a valve set, and says how brightly the signal indicator glows. Every station keeps broadcasting while nobody listens, and the radio can ease an unsteady hand onto the nearest one.

The package does no input or output. Your program reads the knob and plays the blocks.

## Using it
Add it with `stet add PATH clinic/radio_dial`. This program needs two WAV files of your own, and `may read songs.wav, news.wav` under its limits in package.stet:

```stet
import clinic/radio_dial { Program, Radio, Schedule, Settings, Station }
import io

fn main() {
  songs = radio_dial.read_wav(io.read("songs.wav"))
  news = radio_dial.read_wav(io.read("news.wav"))
  mornings = Schedule.daily([
    Program { starts: 9h, lasts: 15m, sound: news },
    Program { starts: 9h + 15m, lasts: 2h, sound: songs },
  ])

  stations = [
    Station { name: "Dance Hall", frequency: 660_000, schedule: Schedule.nonstop(songs) },
    Station { name: "Home", frequency: 900_000, schedule: mornings, strength: 50, fading: 60 },
  ]

  var radio = Radio(stations, Settings { volume_limit: 60 })
  radio.set_clock(9h + 5m)  // The time since midnight.

  var block = [i16(0); 480]  // A hundredth of a second. Any size will do.
  for _ in 0..300 {
    radio.turn_to(908_000)  // Read the knob here,
    radio.render(edit block)  // and send the block to the loudspeaker.
  }

  Console.print("{radio.station_name() else "static"} at {radio.tuned()} Hz")  // Home at 900000 Hz
}
```

| For | Call |
|-|-|
| Sounds | `read_wav(bytes)`, `Sound(samples)`, and `Sound.join(sounds)` for a playlist. `write_wav(samples)` saves what was heard |
| Schedules | `Schedule.nonstop(sound)`, `Schedule.daily(programs)`, or `Schedule.repeating(24h * 7, programs)` for a week. A sound loops until its program ends, and a station is off the air between programs |
| The listener | `turn_to(hertz)`, `turn_by(hertz)` and `set_volume(percent)`, which is a share of the limit |
| The staff | `set_volume_limit(percent)`, `set_tuning_help(percent)` and `set_clock(time)` |
| The display | `needle()`, `glow()` from 0 to 100, `station_name()`, and `tuned()`, which includes the help's pull |

| Setting | Default | Meaning |
|-|-|-|
| `volume_limit` | none | The largest sample, as a percentage of full scale |
| `lowest`, `highest` | 530,000 and 1,600,000 | The ends of the dial, in hertz |
| `reach` | 40,000 | How far along the dial a station can be heard. Stations that are closer together than this can interfere |
| `static`, `whistles` | 25 and 40 | From 0, for none, to 100 |
| `tuning_help` | 75 | The percentage of the reach in which the help pulls. 0 turns it off |

Only `render` makes the clock run, so call `set_clock` when the radio is switched back on. Sounds are kept in memory, at 346 MB an hour, and programs that use the same Sound share it.

## The demo
    stet build demo/main.stet -o tmp/demo
    tmp/demo tmp/dial.wav

It draws the dial as a shaky hand explores three stations, and saves the half minute of sound. Name a WAV file as a second argument to put your own music on the first station.

## Speed
Only the stations within reach are processed, with integers, a millisecond at a time. The others cost a binary search. bench/main.stet times an hour of listening, which on one core of a Xeon with AVX-512 took:

| Stations | Within reach | Time |
|-:|-:|-:|
| 10 | 1 | 1.3 s |
| 100,000 | 1 | 1.8 s |
| 120 | 9 | 4.6 s |

## What's proved
- **Stations keep their place.** What a station sends at any time is exactly what a player would have reached by playing one sample after another since the program began. The clock moves on by one for each sample returned, and turning the knob changes neither the clock nor the stations. The trip from there through the circuits to the loudspeaker is only tested.
- **Tuning help pulls only toward the station that's nearest to the needle and on the air,** and never past it. That holds for every millisecond of sound. The pull is never more than `tuning_help` allows, and the needle only ever moves toward the knob. That the help does settle a hand, and gently, is only tested.
- **No sample exceeds the volume limit,** from the first one after it's set.
- A schedule's programs never overlap, and a station is on the air exactly when one of them covers the time. Turning the staff's list into those programs is only tested.
- The search for nearby stations finds exactly those within reach.
- `render` never allocates or frees memory, and never loops forever.
- No WAV file can make the reader overflow or index out of range.

Some of the radio's own arithmetic is checked at run time instead, and is tested with extreme settings.

## What's only tested
- The whole radio is compared, sample by sample, with a plain floating-point one in which every station plays all the time. That covers the tuning filter, the detector and the automatic volume.
- Static, whistles, fading and the indicator are tested by measuring what comes out.
- The size of the blocks makes no difference to the sound, and nor do stations that are out of reach.
- WAV files are decoded and converted correctly.

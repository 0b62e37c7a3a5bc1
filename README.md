# radio_dial
This Stet package is a make-believe old radio, for listeners at a memory clinic. Staff choose its stations' sounds and schedules. Your program tells it where the knob is, and gets back blocks of 16-bit mono sound at 48 kHz, with the static, whistles, fading and automatic volume of a valve set. Every station keeps broadcasting while nobody listens, and the radio can ease an unsteady hand onto the nearest one.

The package does no input or output, so your program reads the knob and plays the blocks.

## Getting started
Make a program and add the package to it, where PATH is this folder:

    stet new player tool empty
    cd player
    stet add PATH clinic/radio_dial

Put this in src/main.stet, and run it with `stet run`:

```stet
import clinic/radio_dial { Program, Radio, Schedule, Settings, Sound, Station }

fn main() {
  // A buzz stands in for music. For a file, use radio_dial.read_wav(io.read("songs.wav")).
  buzz = Sound(List.filled_by(96, n => if n < 48 { i16(4000) } else { -4000 }))
  mornings = Schedule.daily([Program { starts: 9h, lasts: 2h, sound: buzz }])
  stations = [
    Station { name: "Dance Hall", frequency: 660_000, schedule: Schedule.nonstop(buzz) },
    Station { name: "Home", frequency: 900_000, schedule: mornings, strength: 50, fading: 60 },
  ]

  var radio = Radio(stations, Settings { volume_limit: 60 })
  radio.set_clock(9h + 5m)  // The time since midnight.

  var block = [i16(0); 480]  // A hundredth of a second. Any size will do.
  for _ in 0..300 {
    radio.turn_to(908_000)  // Read the knob here,
    radio.render(edit block)  // and send the block to the loudspeaker.
  }

  Console.print("{radio.station_name() else "static"} at {radio.tuned()} Hz")  // Home at 900000 Hz
}
```

The knob is 8 kHz off the station, and tuning help has pulled the radio onto it. You can report the knob however wildly it moves, since the radio softens any turn that would make a bang.

Only `render` makes the clock run, so call `set_clock` when the radio is switched back on. The sound then fades in, so don't call it for every block. A `Percent`, `Frequency`, `Reach` or `ClockTime` that's out of range makes your call panic, so test one that comes from outside first, as in `Percent.of(n)`.

To hear the radio, run the demo from this folder. It draws the dial as a shaky hand explores three stations, and saves the sound. A second argument can name a WAV file for the first station.

    stet build demo/main.stet -o tmp/demo
    tmp/demo tmp/dial.wav

## What staff should know
- **Keep stations at least one reach apart, or narrow the reach.** Closer ones shriek, even with `whistles` at 0. At a limit of 100 and the default reach, the shriek peaks at 16,224 for stations 9 kHz apart, and at 28,442 for 1 kHz, where a playlist's tone peaks at 4,903. For stations 9 kHz apart, as on a real dial, set `reach: 9000`, which narrows the help's range too.
- **A plain sound isn't evened out, but a playlist of one recording is.** A loud plain sound can be over five times as loud as the playlist before it.
- **Long silence counts toward a recording's loudness, and so makes the rest louder.** Ten seconds of sound with 90 of silence play about three times as loud as they would alone.
- **One loud scratch can keep a whole recording quiet,** since evening out never clips. Edit the scratch out.
- **The indicator is dark on a station of strength 10 or less,** even though it can be heard.
- **To switch a station off, give it `strength: 0`.** It still has to be on the dial, and its schedule still gives a running order.
- **More static can be loud.** At the default, hiss and crackles never pass three eighths of the limit, but they grow with the setting.

## Calls and settings
| For | Call |
|-|-|
| Sounds | `read_wav(bytes)`, `Sound(samples)` and `Sound.join(sounds)`. `write_wav(samples)` saves what was heard |
| Schedules | `Schedule.nonstop(sound)`, `Schedule.nonstop_playlist(playlist)`, `Schedule.daily(programs)`, or `Schedule.repeating(24h * 7, programs)` for a week |
| The listener | `turn_to(hertz)`, `turn_by(hertz)` and `set_volume(percent)`, which is a share of the limit |
| The staff | `set_volume_limit(percent)`, `set_tuning_help(percent)` and `set_clock(time)` |
| The display | `needle()`, `glow()` from 0 to 100, `station_name()`, a recording's `title()`, and `tuned()`, which includes the help's pull |

| Setting | Default | Meaning |
|-|-|-|
| `volume_limit` | required | The largest sample, as a percentage of full scale |
| `lowest`, `highest` | 530,000 and 1,600,000 | The ends of the dial, in hertz |
| `reach` | 40,000 | How far along the dial a station can be heard |
| `static`, `whistles` | 25 and 40 | From 0, for none, to 100 |
| `tuning_help` | 75 | The help's range, as a percentage of the reach. 0 turns it off |

A station's `strength` and `fading` are percentages. A weaker one has more static behind it, and `fading` is how much strength it loses in its deepest fades. A sound loops until its program ends, and a station is off the air between programs.

Every schedule counts from the clock's zero, so for a weekly one, count from the start of a week.

## Favorites
The help catches a favorite from three times as far, which by default is 90 kHz. Any number of stations can be favorites, and they sound like any other. This example needs `may read songs.wav` under its limits in package.stet:

```stet
import clinic/radio_dial { Preset, Radio, Schedule, Settings, Station }
import io

fn main() {
  schedule = Schedule.nonstop(radio_dial.read_wav(io.read("songs.wav")))
  station = Station { name: "Dance Hall", frequency: 900_000, schedule }
  presets = [Preset { station, is_favorite: true }]
  var radio = Radio.from_presets(presets, Settings { volume_limit: 60 })
  radio.turn_to(850_000)  // As it renders, the radio settles on 900 kHz.
}
```

**Leave room around a favorite.** The help only pulls toward the nearest station that's on the air, so for the whole 90 kHz, keep others 180 kHz away. If a favorite shares its frequency, list it first to have it named.

## Playlists
A playlist plays its recordings in order, evened out to one loudness, and each airing carries on from the one before. A `Listing` is a program that has either a playlist or a plain sound. This example needs `may read waltz.wav, tango.wav, news.wav`:

```stet
import clinic/radio_dial { ClockTime, Listing, Playlist, Radio, Recording, Schedule, Settings, Station }
import io
import time

fn main() {
  dance = Playlist("Dance", [
    Recording("The Last Waltz", radio_dial.read_wav(io.read("waltz.wav"))),
    Recording("Blue Tango", radio_dial.read_wav(io.read("tango.wav"))),
  ])

  schedule = Schedule.from_listings(24h, [
    Listing { starts: 9h, lasts: 1h, content: :playlist(dance) },
    Listing { starts: 12h, lasts: 15m, content: :sound(radio_dial.read_wav(io.read("news.wav"))) },
    Listing { starts: 15h, lasts: 30m, content: :playlist(dance) },
  ])

  station = Station { name: "Dance Hall", frequency: 660_000, schedule }
  var radio = Radio([station], Settings { volume_limit: 60 })

  // Day 0 began at this midnight, in the clinic's time zone. Never change it.
  first_midnight = time.parse("2027-01-04T00:00:00+01:00") else panic("it's a valid time")
  now = ClockTime.of(Clock.now() - first_midnight) else {
    // A power cut can send the computer's clock back by years.
    Console.print("Warning: the computer's clock is wrong, so the radio starts from day 0.")
    ClockTime(0s)
  }

  radio.set_clock(now)

  // The running order for the next day. A Moment prints in UTC.
  if schedule.playing_at(now) is some(on) { Console.print("{on.title}, {on.elapsed} in") }
  var at = now
  while schedule.next_after(at) is some(next) and next.starts < now + 24h {
    Console.print("{first_midnight + next.starts} {next.playlist}: {next.title}")
    at = next.starts
  }
}
```

- **Set the clock to the time since one fixed midnight in the past.** A playlist's place comes from the clock alone, so a clock that goes back to zero every night plays day 0 for ever. During summer time, add its hour.
- **An airing opens at the beginning of a recording.** One that's cut off fades in the last two seconds, and opens the next airing, unless it filled the whole of its own. Programs in one schedule share one place in a playlist, and changing the playlist or its programs moves that place.
- **To play every recording whole, give the program `lasts: playlist.airtime()`.** Don't add up the sounds' `duration()`, which leaves out their padding to a whole millisecond. Beside a gap, the station still comes up and dies away over a quarter of a second. A silent program of a quarter of a second on each side avoids that.
- **Give long recordings a playlist of their own,** with programs that last at least the longest one's `airtime()`. One that's longer than an airing loses its end, even if another program had room for it.
- **Make each Recording once,** and use it in as many playlists as you like, since they share it. A schedule can't have two different playlists of one name.

## Speed and memory
Only the stations within reach are processed. On one core of a Xeon with AVX-512, bench/main.stet renders an hour in under 2 s with one of 100,000 stations in reach, and in about 5 s with nine in reach. A knob that never stops moving takes up to about 60% longer.

Sounds are kept in memory, at 346 MB an hour, and programs that use the same Sound share it. Reading an hour of WAV takes about 1 s at 48 kHz, and 13 s at 44.1 kHz. A schedule takes at worst 8 bytes for each pair of a recording and a program.

## What's proved
The proofs cover what each station sends, the tuning, and what's done to the sound once it leaves the receiver. The receiver's circuits are only tested, so it isn't proved that what's sent is what's heard.

- **Stations keep their place.** Each one that's on the air and within reach of the tuned frequency sends the samples that it would have reached by playing without a break. No other is mixed in, and the size of the blocks makes no difference.
- **The help pulls only toward the nearest station that's on the air,** never past it, and not at all beyond its range. A station is only named if it's on the air and within reach.
- **No sample exceeds the volume limit,** from the first one after it's set. Neither lowering the limit nor softening makes a sample louder.
- **Every recording gets its turn, in order,** and evening it out never clips it. A program of up to a day that lasts its playlist's `airtime()` sends every recording whole and unfaded. `playing_at` gives the recording that's being sent.
- **The radio has just the stations, favorites and programs that staff chose,** apart from stations of strength 0. A radio, a schedule or a playlist is never refused without cause, and each control changes only its own setting, though moving the clock also starts the fade-in.
- **`render` always ends, and can't panic** until the clock runs out, at least 36,000 years after it's set. The compiler checks that it never allocates or frees memory, except in a JavaScript build.
- **Nothing overflows or indexes out of range,** whatever is in a WAV file, and reading one always ends. Outside `render`, five panics remain, for things that shouldn't be possible, such as a playlist of 73,000 years. Making a sound can also run out of memory.

## What's only tested
- The sound, the help and playlists are each compared with a slow, simple model, on generated turns or schedules. That's what shows that the help settles a hand, that the right station is named, which airing counts as the first, and that `next_after` finds the very next recording.
- Static, whistles, the indicator, a station's rise and fall, and that turning the knob makes no bang are tested by measuring what comes out. slow/day_of_static.stet listens to the hiss's whole cycle, and the loudest default static that's been found is about 11,400, where 12,288 is allowed.
- Titles, the reasons that refusals give, and reading WAV files correctly are tested on examples and generated files.
- Scripts in test/ check that far stations and large playlists don't slow the radio down. Another builds the examples above, and runs the first and the last.

To check all of this, run `stet prove --thorough` and `stet test --thorough --scripts`. `stet prove --list-claims` lists the exact claims, and NOTES.md has the finer rules.

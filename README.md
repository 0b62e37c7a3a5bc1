# radio_dial
A make-believe old radio, as a Stet package. You give it sounds and schedules, and tell it where the knob is. It returns blocks of 16-bit mono sound at 48 kHz, with the static, whistles, fading and automatic volume of a valve set, and says how brightly the signal indicator glows. Every station keeps broadcasting while nobody listens, and the radio can ease an unsteady hand onto the nearest one.

The package does no input or output. Your program reads the knob and plays the blocks.

## Using it
Add it with `stet add PATH clinic/radio_dial`. This program needs two WAV files of your own, and `may read songs.wav, news.wav` under its limits in package.stet:

```stet
import clinic/radio_dial { Program, Radio, Schedule, Settings, Station }
import io

fn main() {
  songs = radio_dial.read_wav(io.read("songs.wav"))
  news = radio_dial.read_wav(io.read("news.wav"))
  mornings = Schedule.daily([
    Program { starts: 9h, lasts: 15m, sound: news },
    Program { starts: 9h + 15m, lasts: 2h, sound: songs },
  ])

  stations = [
    Station { name: "Dance Hall", frequency: 660_000, schedule: Schedule.nonstop(songs) },
    Station { name: "Home", frequency: 900_000, schedule: mornings, strength: 50, fading: 60 },
  ]

  var radio = Radio(stations, Settings { volume_limit: 60 })
  radio.set_clock(9h + 5m)  // The time since midnight.

  var block = [i16(0); 480]  // A hundredth of a second. Any size will do.
  for _ in 0..300 {
    radio.turn_to(908_000)  // Read the knob here,
    radio.render(edit block)  // and send the block to the loudspeaker.
  }

  Console.print("{radio.station_name() else "static"} at {radio.tuned()} Hz")  // Home at 900000 Hz
}
```

**Keep stations at least one reach apart, or narrow the reach.** Closer ones shriek, and the `whistles` setting doesn't stop it, even at 0. With the default reach of 40 kHz and two stations 9 kHz apart, as on a real dial, a listener who's right on one hears a steady whistle at half the volume limit. At a limit of 100 it peaks at 16,224, or 28,442 if they're 1 kHz apart, where a playlist's evened-out tone peaks at 4,903. For stations that are 9 kHz apart, set `reach: 9000`, which narrows the help's range too.

To switch a station off, give it `strength: 0`. It's then off the air whatever its schedule says, even if it's a favorite, and the radio sounds and shows just as if it weren't listed. It still has to be on the dial, and its schedule still gives a running order.

| For | Call |
|-|-|
| Sounds | `read_wav(bytes)`, `Sound(samples)`, and `Sound.join(sounds)` to make one of several. `write_wav(samples)` saves what was heard |
| Schedules | `Schedule.nonstop(sound)`, `Schedule.daily(programs)`, or `Schedule.repeating(24h * 7, programs)` for a week. A sound loops until its program ends, and a station is off the air between programs |
| Playlists | `Recording(title, sound)`, `Playlist(name, recordings)`, and then `Schedule.from_listings(period, listings)` or `Schedule.nonstop_playlist(playlist)` |
| Lengths on the air | `recording.airtime()`, and `playlist.airtime()` for one pass through it |
| The running order | `schedule.playing_at(time)` and `schedule.next_after(time)` |
| Favorites | `Radio.from_presets(presets, settings)`, in place of `Radio(stations, settings)` |
| The listener | `turn_to(hertz)`, `turn_by(hertz)` and `set_volume(percent)`, which is a share of the limit |
| The staff | `set_volume_limit(percent)`, `set_tuning_help(percent)` and `set_clock(time)` |
| The display | `needle()`, `glow()` from 0 to 100, `station_name()`, the `title()` of what that station is playing, and `tuned()`, which includes the help's pull |

| Setting | Default | Meaning |
|-|-|-|
| `volume_limit` | required | The largest sample, as a percentage of full scale |
| `lowest`, `highest` | 530,000 and 1,600,000 | The ends of the dial, in hertz |
| `reach` | 40,000 | How far along the dial a station can be heard. Stations that are closer together than this can shriek, as above |
| `static`, `whistles` | 25 and 40 | From 0, for none, to 100. At the default `static`, hiss and crackles never pass three eighths of the limit. They grow with the setting, so more static can pass that |
| `tuning_help` | 75 | The percentage of the reach in which the help pulls, or of three times the reach for a favorite. 0 turns it off |

Only `render` makes the clock run, so call `set_clock` when the radio is switched back on. The sound then fades in over a tenth of a second, so don't call it for every block. Every schedule counts from the clock's zero, so for a weekly one, count from the start of a week. If you have playlists, always count from the same midnight, as below. Sounds are kept in memory, at 346 MB an hour, and programs that use the same Sound share it.

You can report the knob as it is, however wildly it moves. When a quick turn would make a bang, or the help letting go would, the radio turns its sound down for a moment.

## Favorites
The help catches a favorite from three times as far, which by default is 90 kHz and not 30. To mark one, put each station in a `Preset`. This needs `may read songs.wav, news.wav`:

```stet
import clinic/radio_dial { Preset, Radio, Schedule, Settings, Station }
import io

fn main() {
  songs = Schedule.nonstop(radio_dial.read_wav(io.read("songs.wav")))
  news = Schedule.nonstop(radio_dial.read_wav(io.read("news.wav")))
  dance_hall = Station { name: "Dance Hall", frequency: 900_000, schedule: songs }
  presets = [
    Preset { station: dance_hall, is_favorite: true },
    Preset { station: Station { name: "News", frequency: 600_000, schedule: news } },
  ]

  var radio = Radio.from_presets(presets, Settings { volume_limit: 60 })
  radio.turn_to(850_000)
  var block = [i16(0); 480]
  for _ in 0..300 { radio.render(edit block) }
  Console.print("{radio.station_name() else "static"} at {radio.tuned()} Hz")  // Dance Hall at 900000 Hz
}
```

- **Leave room around a favorite.** The help only pulls toward the nearest station that's on the air, so a favorite's range ends halfway to its neighbor. For the whole 90 kHz, keep other stations 180 kHz away.
- The radio names a favorite, and gives its title, once the help has brought the tuning within its reach. If it shares its frequency, list it first to have it named.
- Any number of stations can be favorites. Their strength, reach and sound stay the same.

## Playlists
A playlist plays its recordings in order, and each airing carries on from the one before. A `Listing` is a program that has either a playlist or a plain sound. This needs `may read waltz.wav, tango.wav, news.wav`:

```stet
import clinic/radio_dial { ClockTime, Listing, Playlist, Radio, Recording, Schedule, Settings, Station }
import io
import time

fn main() {
  dance = Playlist("Dance", [
    Recording("The Last Waltz", radio_dial.read_wav(io.read("waltz.wav"))),
    Recording("Blue Tango", radio_dial.read_wav(io.read("tango.wav"))),
  ])

  schedule = Schedule.from_listings(24h, [
    Listing { starts: 9h, lasts: 1h, content: :playlist(dance) },
    Listing { starts: 12h, lasts: 15m, content: :sound(radio_dial.read_wav(io.read("news.wav"))) },
    Listing { starts: 15h, lasts: 30m, content: :playlist(dance) },
  ])

  station = Station { name: "Dance Hall", frequency: 660_000, schedule }
  var radio = Radio([station], Settings { volume_limit: 60 })

  // Day 0 began at this midnight, in the clinic's time zone. Never change it.
  first_midnight = time.parse("2027-01-04T00:00:00+01:00") else panic("it's a valid time")
  now = ClockTime.of(Clock.now() - first_midnight) else {
    // A power cut can send the computer's clock back by years.
    Console.print("Warning: the computer's clock is wrong, so the radio starts from day 0.")
    ClockTime(0s)
  }

  radio.set_clock(now)

  // The running order for the next day. A Moment prints in UTC.
  if schedule.playing_at(now) is some(on) { Console.print("{on.title}, {on.elapsed} in") }
  var at = now
  while schedule.next_after(at) is some(next) and next.starts < now + 24h {
    Console.print("{first_midnight + next.starts} {next.playlist}: {next.title}")
    at = next.starts
  }
}
```

- **Set the clock to the time since one fixed midnight in the past,** and not since the latest one. A playlist's place comes from the clock alone, so nothing has to be saved, but a clock that goes back to zero every night plays day 0 for ever. For a weekly schedule, use the midnight that starts a week. During summer time, add its hour.
- **An airing opens at the beginning of a recording.** One that was cut off opens the next airing, unless it filled the whole of its own, and then the next one does. Programs in one schedule that use the same playlist share one place in it. Since the place is worked out from zero, changing a playlist or its programs moves it.
- **To play every recording whole, give the program `lasts: playlist.airtime()`.** That's one pass through the playlist, and the sum of each `recording.airtime()`. Don't add up the sounds' `duration()`, which leaves out the padding of each recording to a whole millisecond, and so can cut off the last one. If a gap follows, the station still dies away over its last quarter of a second, as after any program.
- **Give long recordings a playlist of their own,** with programs that last at least the longest one's `airtime()`, or the playlist's to hear them all each time. One that's longer than an airing loses its end, even if another program had room for it.
- **Recordings are sent equally loud,** at a root mean square of 4,096. The gain is at most 16, and never clips a sample, so one loud scratch can keep a whole recording quiet. Edit the scratch out to mend that.
- **A recording that will be cut off fades** in the airing's last two seconds.
- An empty playlist fails with `EmptyPlaylist`, and a schedule that has two different playlists of one name fails with `PlaylistNameClash`.

Make each Recording once, and use it in as many playlists as you like. They share it, at 32 bytes each.

## The demo
    stet build demo/main.stet -o tmp/demo
    tmp/demo tmp/dial.wav

It draws the dial as a shaky hand explores three stations, and saves the half minute of sound. Name a WAV file as a second argument to put your own music on the first station.

## Speed
Only the stations within reach are processed, with integers, a millisecond at a time. The others cost a binary search. bench/main.stet times an hour of listening, which on one core of a Xeon with AVX-512 took:

| Stations | Within reach | Time |
|-:|-:|-:|
| 10 | 1 | 1.3 s |
| 100,000 | 1 | 1.8 s |
| 120 | 9 | 4.6 s |

The help has to rule out the stations that are nearer to the needle than a favorite, even those out of reach. It remembers which are off the air, and only looks again when one signs on, the clock is set back or the needle crosses to another gap between stations. A look at 100,000 takes a few milliseconds.

A knob that never stops moving near stations takes up to about 60% longer.

A playlist of 1,000 short recordings and a week of 50 programs that use it are made in about 0.2 s, nearly all of which is measuring loudness. The schedule keeps a table of what opens each airing, which at worst has 8 bytes for each pair of a recording and a program. With that, listening and asking take as long at 30,000 years as at zero.

Reading an hour of WAV takes about 1 s at 48 kHz, and 13 s at 44.1 kHz, which has to be converted.

## What's proved
The proofs cover what each station sends, and what's done to the sound once it leaves the receiver. The receiver's circuits in between are only tested, so it isn't proved that what's sent is what's heard.

**Stations and playlists**
- **Stations keep their place.** The clock moves on by one sample for each sample returned. Each station that's on the air and within reach of the tuned frequency sends just the samples that it would have reached by playing without a break.
- **Stations that are out of reach aren't mixed in.** Reach counts from the tuned frequency, and not from the needle. That they take next to no time is only tested.
- **Every recording gets its turn.** An airing plays its recordings in order, and the next airing of that playlist carries on as "Playlists" says above. None is skipped or holds up the rest, but one that fills a whole airing can lose its end. Which airing counts as the first is only tested.
- **A program that lasts its playlist's `airtime()` sends every recording whole and unfaded,** in every airing, for programs of up to a day. A recording's airtime is its sound rounded up to a millisecond, and a playlist's is the sum of those. The station's own rise and fall beside a gap come after this, and are only tested.
- **The running order says what's sent.** `playing_at` gives the recording that the station is sending, and the time into it. `next_after` gives a later time than the one that you asked about. That it finds the very next recording, and that the radio's `title()` is right, are only tested.
- **Evening out never clips.** A recording is sent at one steady gain. To within 0.02%, that's the largest that is at most 16, keeps the root mean square at most 4,096 and takes no sample beyond 32,767. It's faded only if it will be cut off, and then evenly over the airing's last two seconds.

**Tuning**
- **The help pulls only toward the station that's nearest to the needle and on the air,** and never past it.
- **You can always turn away.** The needle only ever moves toward the knob, and there's no pull once it's past the help's range. That range is three times as wide only while a favorite is on the air on that frequency.
- **That the help settles a hand is only tested, for favorites too.** What's proved is a single step of the help. If a favorite is the nearest station on the air, and the needle is beside it in the inner two thirds of its range, the step strengthens the pull, and a full pull tunes right onto it. That the radio adds those steps up, and that the pull tapers off farther out, aren't proved.
- **A named station is on the air and within reach of the tuned frequency,** as of the latest millisecond rendered. That the radio names a station when it should, and the right one, is only tested.

**Volume**
- **No sample exceeds the volume limit,** from the first one after it's set. If staff lower the limit and leave the radio playing, no sample is louder than it would have been.
- **Softening only ever turns a sample down.** That it stops a bang, and only acts when the tuning moves quickly, is only tested.

**Setting up and running**
- **The radio has what staff chose.** It has exactly the stations and favorites that it was given, apart from those of strength 0, of which it keeps nothing. So those are never heard, pulled toward or named. A schedule has exactly the listed programs, to the millisecond, and a station that the radio keeps is on the air just when one of them is on. A playlist or a joined sound has its parts in order.
- **Nothing is refused without cause.** A playlist is refused only if it's empty, and a radio only if its dial is backward or a station is off it. A schedule is refused only if its programs overlap or don't fit its period, if a program or the period is under a millisecond, or if two different playlists have one name. The reason that a refusal gives, and which WAV files are refused, are only tested.
- **Each control changes only its own setting,** except that moving the clock also starts the fade-in. Nothing changes a radio's stations, or which are favorites.
- **The size of the blocks makes no difference.** `render` gives the same samples as taking them one at a time would.
- **`render` can't panic** until the clock runs out, which is at least 36,000 years after any time that it's set to. It never loops forever, and the compiler checks that it never allocates or frees memory, except in a JavaScript build.
- **Nothing else in the library can overflow or index out of range,** whatever is in a WAV file, and reading one always ends. The next section lists the panics that remain.

## What's checked at run time
- A number that you pass as a `Percent`, a `Frequency`, a `Reach` or a `ClockTime` has to be in range, or your call panics. Test one that comes from outside first, as in `Percent.of(n)`.
- The WAV reader has three panics for things that shouldn't be possible: an encoding of the wrong width, a filter weight of more than one, and a file of 2^47 samples.
- Making a playlist panics if it would last over 73,000 years, and `next_after` has a panic in case no recording is on at the time that it found, which shouldn't be possible.
- Making a sound can run out of memory.

## What's only tested
- The whole radio is compared, sample by sample, with a plain floating-point one in which every station plays all the time. It starts from any time on the clock, and covers fading, the tuning filter, the detector, the automatic volume and softening. It takes the tuned frequency from the real radio.
- Playlists are compared with a plain station that goes through every airing, in floats, on generated schedules. That covers the samples that are sent, what's on and what's next. What's heard of them, and the title, are tested on examples.
- The tuned frequency and the name are compared, in every millisecond, with a plain help that looks at every station, on generated favorites, schedules and turns. With the static at 0, a radio with no favorites and no station of strength 0 gives the checksums of sound and display that it did before there were any.
- A radio gives the same samples and display with its stations of strength 0 as without them, on generated stations, favorites and turns.
- Static, whistles and the indicator are tested by measuring what comes out.
- A listener on a station hears no shriek from others that are a reach or more away, at generated reaches, strengths and whistles. The figures for closer ones are measured.
- The default static stays within three eighths of the limit. That's tried between stations at any `whistles`, and on lone stations of generated strength, fading and tuning, at generated times. The hiss repeats after about 25 hours, and slow/day_of_static.stet listens to all of it on 15 radios. The loudest sample that's been found is about 11,400, where 12,288 is allowed.
- With silent programs, and no static or whistles, neither turning the knob nor a change in the help's pull takes a sample past an eighth of the limit. That's tried on generated turns, reaches, strengths and reasons to let go, with favorites and without.
- A sweep gives a snatch of each station, a trembling hand still hears its station, and one that's landed on is in full within a quarter of a second. A listener who stays on a station, or whom the help holds there, hears nothing softened.
- Setting the clock makes no thump, and the help treats stations that share a frequency as one.
- A transmitter's power rises and falls with the distance to the nearest gap in its schedule.
- test/far_stations.stet fails if 100,000 far stations make the radio four times as slow as ten do, with favorites or without.
- test/large_playlist.stet fails if that week of programs takes a second to make, or if listening or asking takes twice as long at 30,000 years. Memory was measured by hand: ten playlists over the same 3,600 recordings, an hour in all, added 0.2%.
- test/readme_examples.sh builds the examples above as a host would, and runs the one for playlists with the computer's clock before and after its first midnight. It also has stet prove that none passes a value that's out of range.
- WAV files are decoded correctly, a rate outside 4 to 768 kHz is refused, and a tone of any pitch and rate is converted to that tone and no other.

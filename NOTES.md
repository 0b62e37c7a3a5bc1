# Notes

## Open questions
There are none.

## Rules that must always hold
1. Whenever I tune in, a station is at exactly the sample that it would have reached if I'd never left, in the recording that the running order gives. Softening doesn't change that.
2. A station is on the air exactly when its schedule says so, and plays what the staff chose. One of strength 0 is the exception: it makes no difference to what I hear or see, even if it's a favorite.
3. Stations that are out of reach of the tuned frequency can't be heard, and don't slow the radio down.
4. Tuning help only pulls me toward the nearest station that's on the air, and never past it. It never pulls toward another, even for a moment to soften letting go.
5. I can always turn away, even from a favorite. Once the needle is past a station's range, it has no pull on me.
6. Of the stations that are on the air on one frequency, the first that's listed is named, even if another is a favorite.
7. The sound is never louder than the staff's limit, from the first sample after they set it.
8. Neither turning the knob nor the help letting go makes a bang of its own. With silent programs, and no static or whistles, no turn and no change in the help's pull takes a sample past an eighth of the limit, at any reach or strength. Stations that are within reach together may still whistle against each other more loudly.
9. At the default static, hiss and crackles never pass three eighths of the limit, between stations or on a lone station of any strength. A program, a whistle or a station's thump as it signs on comes on top of that.
10. The sound doesn't depend on the size of the blocks that my player asks for, even while it's softened, and making a block never allocates memory.
11. Every recording in a playlist gets its turn, in order. None is skipped, and none holds up the rest.
12. A daily program that lasts as long as its playlist sends every recording whole and unfaded, every day. The station's own rise and fall beside a gap come on top of that.
13. Evening out a recording never clips it.

## Other rules
### Schedules
- Schedules, `set_clock` and the running order round down to a millisecond. Overlaps are judged after that, so a program that fills a period which isn't whole milliseconds can be refused if it doesn't start on one.
- A schedule is refused if its programs overlap, if one starts outside the period, or if a program or the period is under a millisecond. A program may run past the end of the period. Time zones are left to the host.
- A program with a plain or joined sound starts it from the beginning, and cuts it off when the program ends. A nonstop station's sound or playlist began when the clock was at zero.
- A station's rise and fall beside a gap take their quarter of a second however short the programs there are. Its sound is playing during that time.

### The dial
- A radio is refused if its dial is backward, or a station is beyond its ends.
- The needle trails the knob by about 16 ms, and stops at the ends of the dial. A new radio starts at the bottom of the dial.
- Stations may share a frequency. If both are on the air, both are heard. More than about 40 strong stations on one spot overload the receiver, and 200 silence it.
- The needle, the indicator, the station's name and the title only change as sound is rendered, even after `set_clock`.
- The title is what the named station was playing in the latest millisecond rendered. There's none for a plain sound, or if no station is named.

### Loudness
- How loud the volume limit is in the room depends on the amplifier and the speaker, so staff have to set it by ear.
- The volume comes up over a tenth of a second on a new radio, and whenever `set_clock` moves the clock.
- The automatic volume evens out the stations' strengths, and not the loudness of what they send. But bass that's near full scale turns a station down by up to about 30%.
- A station is heard in full within a quarter of a second of landing on it, though the automatic volume takes up to a second to recover from a stronger one. Rule 1 is about its place in its program, so what's heard also has that recovery and that moment's static.
- A very fast turn near a station is softened, and so is a sudden change in the help's pull. All of the sound is turned down, by more for a larger move. An ordinary sweep still gives a snatch of each station, and a trembling hand isn't punished with silence.
- Nothing is softened for a listener who stays on a station, or whose shaking hand the help holds there, or where no station is on the air within reach. Crackles never set it off, and it never affects the display.
- Stations that sign on together on one frequency each make a soft thump of about a nineteenth of the limit. These add up, so three pass an eighth, and that isn't softened.
- A crackle takes the place of the hiss for a millisecond. Between stations it's about three times as loud as the hiss, and it never lights the indicator.

### Tuning help
- The help takes a second and a half to reach its full pull, and as long to relax once the needle is past its range. The pull tapers off over the last third of the range. All of that is the same for a favorite.
- It lets go at once when the nearest station changes or signs off, unless the new nearest is on the same frequency. It also starts again once the needle has left the station's reach, or three times that for a favorite. A hand that shakes across the midpoint of two close stations gets little help with either.
- If two stations are equally near, the help picks the lower frequency, whatever their strengths and even if the other is a favorite. A favorite has no pull while another station that's on the air is nearer, even one that's too far off to be heard or to pull.
- A frequency has the wider range just while a favorite is on the air on it, whatever else shares it.
- Subject to rule 6, a favorite is named, with its title, whenever it's the nearest to the needle and the tuned frequency is within its reach.

### Playlists
- An empty playlist is refused. Names and titles can be any text, and a recording can be listed more than once.
- Two playlists are the same if their names, titles and samples are all the same, in the same order, even if they were made separately. Each schedule keeps its own place in a playlist.
- A recording is sent at one steady gain, which brings it to a root mean square of 4,096, to within 1%. The gain is at most 16, and never takes a sample beyond 32,767 either way. Silence stays silent.
- A recording's padding is silence. It counts as part of the recording for timing and for its title, but not for its loudness.
- An airing is one run of a program, even if another follows at once. The first airing, which opens with the first recording, is the one that's on at the clock's zero, counted from its own start, or else the first to start after that.
- If an airing ends exactly with a recording, or one recording filled it, the next airing opens with the next one.
- A program that lasts as long as its playlist leaves the place where it found it. If a program of another length shares the playlist, the pass may open with any recording, and still has each one whole.
- A recording that will be cut off is scaled, in the airing's last two seconds, by the time left divided by two seconds, so one that starts within them starts partway down. One that finishes isn't faded, and a nonstop playlist is never cut off.
- In the running order, the next recording is the first to start strictly after the time given, even if it's the same one again. There's none if it would start after the latest time that the clock can be set to, which is about 36,500 years.

### WAV files
- A file can be 8, 16, 24 or 32-bit PCM or 32-bit float, at 4 to 768 kHz, with any number of channels. Any other rate is refused at once, as an impossible format.
- A file that's cut short is refused. Only the size 0xffffffff means "to the end of the file", for a recorder that writes to a pipe, and any other is taken at its word.
- A file that isn't at 48 kHz is converted as a loop. It keeps its pitches up to three eighths of its own rate or the radio's, whichever is lower, and loses those from a half.

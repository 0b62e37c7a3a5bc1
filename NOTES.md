# Notes

## Open questions
- **Should stations that sign on together on one frequency come up more slowly?** Each makes a soft thump of about a nineteenth of the limit, and they add up, so three pass an eighth. It comes from neither the knob nor the help, and softening it would change what a listener who stays there hears, so it's left.

## Rules that must always hold
1. When I come back to a station, it's at exactly the sample that it would have reached if I'd never left.
2. Tuning help only pulls me toward the nearest station that's on the air, and never past it. It never pulls toward another, even for a moment to soften letting go.
3. The sound is never louder than the staff's limit, from the first sample after they set it.
4. A station is on the air exactly when its schedule says so, and plays what the staff chose.
5. Stations that are out of reach of the tuned frequency can't be heard, and don't slow the radio down.
6. The sound doesn't depend on the size of the blocks that my player asks for, and making a block never allocates memory.
7. Neither turning the knob nor the help letting go makes a bang of its own. With silent programs, and no static or whistles, no turn and no change in the help's pull takes a sample past an eighth of the limit, at any reach or strength. Stations that are within reach together may still whistle against each other more loudly.
8. However the sound is softened, every station keeps its place, and the size of the blocks makes no difference.

## Other rules
- Rule 1 is about a station's place in its program. What's heard also has that moment's static, and the automatic volume takes up to a second to recover from a stronger station.
- The volume limit measures the peak sample, as a percentage of full scale. How loud that is in the room depends on the amplifier and the speaker, so staff have to set it by ear.
- Schedules and `set_clock` round down to a millisecond. Overlaps are judged after that, so a program that fills a period which isn't whole milliseconds can be refused if it doesn't start on one. Time zones and summer time are left to the host.
- Each program starts its sound from the beginning, and cuts it off when the program ends. A program may run past the end of its schedule's period.
- A nonstop station's sound began when the clock was at zero. To have it carry on from one day to the next, count the clock from one fixed midnight.
- Programs that overlap are refused, and so is a station beyond the ends of the dial.
- Stations may share a frequency. If both are on the air, both are heard, and the one that staff listed first is named.
- A station takes a quarter of a second to come up after a gap in its schedule, and to die away before one, however short the programs beside the gap are. Its sound is playing during that time.
- The needle trails the knob by about 16 ms, and stops at the ends of the dial. A new radio starts at the bottom of the dial.
- A very fast turn near a station is softened, and so is a sudden change in the help's pull. All of the sound is turned down, by more for a larger move. An ordinary sweep still gives a snatch of each station, and a trembling hand isn't punished with silence.
- A station is heard in full within a quarter of a second of landing on it, apart from the automatic volume's recovery from a stronger one.
- Nothing is softened for a listener who stays on a station, or whose shaking hand the help holds there, or where no station is on the air within reach. Crackles never set it off. It never affects the needle, the tuned frequency, the station's name or the indicator.
- The volume comes up over a tenth of a second on a new radio, and whenever `set_clock` moves the clock.
- With `static` above 40, a crackle can now and then flicker the indicator by a few percent.
- More than about 40 strong stations on one spot overload the receiver, and 200 silence it.
- The needle, the indicator and the station's name only change as sound is rendered, even after `set_clock`.
- Tuning help takes a second and a half to reach its full pull, and as long to relax once the needle is past its range. It lets go at once when the nearest station changes or signs off, unless the new nearest is on the same frequency. So a hand that shakes across the midpoint of two close stations gets little help with either.
- If two stations are equally near, the help picks the lower frequency. A station's strength makes no difference to it.
- The automatic volume evens out the stations' strengths, and not the loudness of their recordings. But bass that's near full scale turns a station down by up to a quarter.
- WAV files can be 8, 16, 24 or 32-bit PCM or 32-bit float, at 4 to 768 kHz, with any number of channels. A file that's cut short is refused.
- Any other rate is refused at once, as an impossible format.
- Only the size 0xffffffff means "to the end of the file", for a recorder that writes to a pipe. Any other size is taken at its word.
- A file that isn't at 48 kHz is converted as a loop. It keeps its pitches up to three eighths of its own rate or the radio's, whichever is lower, and loses those from a half.

# Reviews

## 2027-01-08, after favorites (dd97bc2)
**No bug found.** I tried these, from callers that aren't committed:
- **Bangs:** 30,000 random radios, with reaches from 1 Hz to 10 MHz, favorites, fading, sign-ons and clock changes, and the knob or the help changed as often as every millisecond. The loudest sample was 3,278, where 4,096 is allowed.
- **Playlists:** 4,000 random schedules, with overnight programs, shared playlists and times that aren't whole milliseconds. `playing_at`, `next_after`, the title and the name agreed with a separate model at all of a million times.
- **Coming back:** a listener who turned away and back, in blocks of random sizes, heard what one who stayed did, to within 8 in a sample. That held from the clock's zero to its latest time.
- **WAV files:** a known tone in every encoding at 12 rates, with one WAV file inside another's chunk, and a file cut at every byte. Ten minutes at an odd rate is read in under 2 s.
- **Also:** favorites beside other stations and at the end of the dial, a year of hourly programs, the demo, and README.md's three examples from a separate host.

### For the owner to decide
None of these breaks a written rule, but each could hurt a user. The most serious is first. Samples are at a volume limit of 100, where a playlist's evened-out tone peaks at 4,903.
1. **The default crackles nearly reach the volume limit.** Between stations, with `static` at 25, a minute had 72 milliseconds above 16,384, and a peak of 31,054. That's above a full-scale program (27,724), and over seven times what a turn of the knob may make. On a station of strength 10 they reach 32,766. Staff who set the limit by ear on a playlist won't expect that. Should crackles be held lower?
2. **Close stations whistle loudly, even with `whistles` at 0.** Tuned right onto one of two silent stations, the steady whistle peaks at 16,224 if they're 9 kHz apart, as on a real dial, and at 28,457 if they're 1 kHz apart. From 30 kHz it's gone. README.md only says that they "can interfere". Should it warn staff, or should the radio refuse them?
3. **A neighbor can take away all of a favorite's help.** With a favorite at 900 kHz and a station at 820, the ticket's hand that shakes by 45 kHz never settles. It hears the favorite at a third of its level, much as if it weren't one. With the neighbor at 805 and the knob at 850, nothing is heard or named. Should setup warn of this?
4. **A station of strength 0 still pulls, and is named.** With one at 845 kHz, a favorite at 900 and the knob at 850, the radio settles on 845 and names it, in silence. Staff might use 0 to switch a station off. Should it count as off the air?
5. **A favorite that shares its frequency with a station listed before it isn't named.** The radio pulls onto it and plays both, but names the other. This is the open question in NOTES.md.
6. **The indicator is dark on a station that's plainly heard.** At strength 10 it plays at full volume with `glow()` at 0. It's also 0, with the name shown, for a hand that rests 73 kHz from a favorite, though there next to nothing is heard (a peak of 25).
7. **Two copies of one playlist are slow to schedule.** With 33 minutes of recordings loaded twice, a week of 672 programs took 18 s when the first had one copy and the rest had the other. With one copy it took 6 ms. README.md does say to make each Recording once.

The owner has settled these already, and they behave as NOTES.md says:
- Three stations that sign on together on one frequency thump at 5,246.
- A 30-minute recording after a 3-minute one, in daily programs of 31 and 10 minutes, never reaches its end.
- A WAV file from a pipe is refused as cut short if its size is 0x7ffff000 or 0x80000000, and not 0xffffffff.

# Reviews

## 2027-01-08, after favorites (dd97bc2)
**No bug found.** I tried these, from callers that aren't committed:
- **Bangs:** 30,000 random radios, with reaches from 1 Hz to 10 MHz, favorites, fading, sign-ons and clock changes, and the knob or the help changed as often as every millisecond. The loudest sample was 3,278, where 4,096 is allowed.
- **Playlists:** 4,000 random schedules, with overnight programs, shared playlists and times that aren't whole milliseconds. `playing_at`, `next_after`, the title and the name agreed with a separate model at all of a million times.
- **Coming back:** a listener who turned away and back, in blocks of random sizes, heard what one who stayed did, to within 8 in a sample. That held from the clock's zero to its latest time.
- **WAV files:** a known tone in every encoding at 12 rates, with one WAV file inside another's chunk, and a file cut at every byte. Ten minutes at an odd rate is read in under 2 s.
- **Also:** favorites beside other stations and at the end of the dial, a year of hourly programs, the demo, and README.md's three examples from a separate host.

### For the owner to decide
None of these breaks a written rule, but each could hurt a user. The most serious is first. Samples are at a volume limit of 100, where a playlist's evened-out tone peaks at 4,903.
1. **The default crackles nearly reach the volume limit.** Between stations, with `static` at 25, a minute had 72 milliseconds above 16,384, and a peak of 31,054. That's above a full-scale program (27,724), and over seven times what a turn of the knob may make. On a station of strength 10 they reach 32,766. Staff who set the limit by ear on a playlist won't expect that. Should crackles be held lower?
2. **Close stations whistle loudly, even with `whistles` at 0.** Tuned right onto one of two silent stations, the steady whistle peaks at 16,224 if they're 9 kHz apart, as on a real dial, and at 28,457 if they're 1 kHz apart. From 30 kHz it's gone. README.md only says that they "can interfere". Should it warn staff, or should the radio refuse them?
3. **A neighbor can take away all of a favorite's help.** With a favorite at 900 kHz and a station at 820, the ticket's hand that shakes by 45 kHz never settles. It hears the favorite at a third of its level, much as if it weren't one. With the neighbor at 805 and the knob at 850, nothing is heard or named. Should setup warn of this?
4. **A station of strength 0 still pulls, and is named.** With one at 845 kHz, a favorite at 900 and the knob at 850, the radio settles on 845 and names it, in silence. Staff might use 0 to switch a station off. Should it count as off the air?
5. **A favorite that shares its frequency with a station listed before it isn't named.** The radio pulls onto it and plays both, but names the other. This is the open question in NOTES.md.
6. **The indicator is dark on a station that's plainly heard.** At strength 10 it plays at full volume with `glow()` at 0. It's also 0, with the name shown, for a hand that rests 73 kHz from a favorite, though there next to nothing is heard (a peak of 25).
7. **Two copies of one playlist are slow to schedule.** With 33 minutes of recordings loaded twice, a week of 672 programs took 18 s when the first had one copy and the rest had the other. With one copy it took 6 ms. README.md does say to make each Recording once.

The owner has settled these already, and they behave as NOTES.md says:
- Three stations that sign on together on one frequency thump at 5,246.
- A 30-minute recording after a 3-minute one, in daily programs of 31 and 10 minutes, never reaches its end.
- A WAV file from a pipe is refused as cut short if its size is 0x7ffff000 or 0x80000000, and not 0xffffffff.

## 2027-01-08, a second look (bddf86a)
**No bug found.** I looked where the review above didn't, from callers that aren't committed:
- **No favorites, no change:** 20,000 random radios gave the same samples and display as the code from before favorites (e4c1848), with turns to the largest and smallest Int, and changes of clock, volume and help. The benchmark's times were the same, within this machine's noise.
- **Other builds:** the first 100 of those radios gave the same again in JavaScript, in Wasm, without AVX-512 and in a development build. `stet release` accepts the package.
- **Hosts:** a copied radio carries on as the original does. With the knob, the limit and the player in three tasks, the limit held and the clock lost no sample.
- **The sound, with programs playing:** tones from 10 Hz to 8 kHz on tune, and two off tune, fading up to 100, tremors up to 130 kHz at three reaches, a handover between day and night favorites, and two hours of the indicator at each of five settings of static and whistles. A jump across a medium-wave, short-wave or FM dial is in full within 221 ms. Random turning took a tone to 1.5 times its level at most.
- **Schedules:** 2,000 days of programs placed end to end by `Sound.duration()` were all accepted. 10,007 recordings in 8,760 programs take 0.1 s to schedule, or 6 s and 700 MB if all are equally long, which is README.md's worst case.
- **Odd WAV files:** one sample, 65,535 channels, a million chunks, NaN and infinity, 24 bits in 32, tags after the sound, and the package's own output read back.

### For the owner to decide
These are new, and the most serious is first. As above, samples are at a volume limit of 100, where a playlist's evened-out tone peaks at 4,903.
1. **A program that's exactly as long as its recordings cuts the last one off.** `Sound.duration()` doesn't count the padding to a whole millisecond, and nothing public gives a length that does. Take A, B and C, each of 480,024 samples, in a daily program that lasts the sum of their durations. C fades away over its last two seconds, and the next day's order is C, A, B. At 480,000 samples, C isn't faded and every day has A, B, C. A recording alone in a program of its own duration is faded too, so this can catch staff who follow the advice on long recordings. Should a playlist give its length, or README.md say to leave a second to spare?
2. **The playlist example panics if the computer's clock is before `first_midnight`.** A player with no battery clock may start in 1970 after a power cut, and would then stop at `set_clock`. README.md says elsewhere to test a `ClockTime` that comes from outside, but hosts will copy the example. Should it use `ClockTime.of`?
3. **Some recordings aren't heard equally loud,** though each is sent at the promised root mean square. Silence counts toward it, so a 10 s tone that's followed by 90 s of silence peaks at 15,499, and with 290 s at 26,846. A steady offset counts too, though it can't be heard, so a tone of 400 on an offset of 1,000 peaks at 1,208, and at 4,904 without. Should loudness leave those out?
4. **A plain sound can be over five times as loud as the playlist before it.** One loud tone peaked at 4,903 in a playlist, and at 26,811 as the next program's plain sound. README.md's example puts plain news between two playlists. Should it advise a playlist of one for such a sound?
5. **Some WAV files are read wrongly for a listener, with no warning.** Should any of these be refused?
   - Stereo whose channels are opposite, as from a miswired record player, becomes silence.
   - A float file that goes past full scale is clipped, and not turned down. At four times full scale, seven samples in eight were clipped.
   - If a recorder died and left an early size in the header, the rest is dropped: 10 s of sound with a size of 9,600 gave 0.1 s.
   - With the size 0xffffffff, a tag after the sound is played. A title gave a click of 28,519 in a recording whose peak was 1,000.
6. **A hand that rests just outside the full pull hears a whistle that never stops.** At the default `whistles`, it peaks at 3,454 with the knob 22 kHz from a station, or 62 kHz from a favorite, and is still 1,750 at 25 or 65 kHz. The listener is steady and near, and may not know to turn further. Should it die away?

One figure in NOTES.md is a little low. Bass near full scale turns a station down by 27% at 100 Hz and 29% at 20 Hz, where it says "up to a quarter". I don't count that as a bug, since the difference is under half a decibel.

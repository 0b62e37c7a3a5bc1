// The playlist that the tests of playlists share, and ways to listen to it.
import radio_dial { Listing, Playlist, Radio, Recording, Schedule, Sound, Station }
import ./listening { amount_of, listen, no_effects }
import ./stations { tone }

// A tone of amplitude 23,000 is evened out to 5,793, and heard at 4,902.
pub fn song(title: Str, seconds: Int, hertz: Int = 1000, amplitude: F64 = 23_000.0) -> Recording {
  Recording(title, Sound.join(List.filled(100 * seconds, tone(hertz, amplitude))))
}

// A, B and C last 3, 4 and 5 seconds.
pub fn dance(pitches: [Int; 3] = [1000, 1000, 1000], amplitude: F64 = 23_000.0) -> Playlist {
  Playlist("Dance", [
    song("A", 3, pitches[0], amplitude),
    song("B", 4, pitches[1], amplitude),
    song("C", 5, pitches[2], amplitude),
  ])
}

pub fn listed(starts: Duration, lasts: Duration, playlist: Playlist) -> Listing {
  Listing { starts, lasts, content: :playlist(playlist) }
}

pub fn silence(starts: Duration, lasts: Duration) -> Listing {
  Listing { starts, lasts, content: :sound(Sound([0])) }
}

pub fn daily(listings: [Listing]) -> Schedule { Schedule.from_listings(24h, listings) }

// A radio that's tuned to a lone station, and whose clock shows `time`. It has been playing from
// `since`, or else for just long enough to settle.
pub fn tuned_in(schedule: Schedule, time: Duration, since: Duration? = none) -> Radio {
  start = since else (time - 400ms)
  var radio = Radio([Station { name: "Dance Hall", frequency: 530_000, schedule }], no_effects)
  radio.set_clock(start)
  _ = listen(edit radio, time - start)
  radio
}

// The 10 ms that are centered on `time`.
pub fn heard_around(time: Duration, schedule: Schedule, since: Duration? = none) -> List<i16> {
  var radio = tuned_in(schedule, time - 5ms, since)
  listen(edit radio, 10ms)
}

// Whether a tone of 1 kHz has this amplitude then, to within 2%.
pub fn is_heard_at(
  amplitude: F64,
  time: Duration,
  schedule: Schedule,
  since: Duration? = none,
) -> Bool {
  (amount_of(1000, heard_around(time, schedule, since)) - amplitude).abs() <= 0.02 * amplitude
}

// Checks that a week of programs over a thousand recordings is quick to make, and that a far-off
// time is as quick as a near one. Going through the airings one by one would take hours.
import radio_dial { Listing, Playlist, Radio, Recording, Schedule, Settings, Sound, Station }
import random

const week = 24h * 7

// Each lasts from one to two seconds.
fn sounds() -> List<Sound> {
  var rng = random.new(1)
  List.filled_by(1000, i => {
    Sound(List.filled_by(rng.between(48_000, 96_000), n => i16.wrap(n * (i + 331))))
  })
}

fn weekly(sounds: [Sound]) -> Schedule {
  playlist = Playlist("Dance", List.filled_by(sounds.size, i => Recording("Song {i}", sounds[i])))
  Schedule.from_listings(week, List.filled_by(50, i => {
    Listing { starts: 3h * i, lasts: 2h, content: :playlist(playlist) }
  }))
}

// Listens for two seconds, and lists a thousand lines of the running order.
fn time_using(schedule: Schedule, from: Duration) -> (Duration, Duration) {
  station = Station { name: "Dance Hall", frequency: 530_000, schedule }
  var radio = Radio([station], Settings { volume_limit: 80 }), block = [i16(0); 480]
  radio.set_clock(from)

  start = Clock.monotonic()
  for _ in 0..200 { radio.render(edit block) }
  if radio.title() is none { panic("a program is on") }

  listened = Clock.monotonic()
  var time = from
  for _ in 0..1000 {
    time = schedule.next_after(time)?.starts else panic("there's always more")
  }

  (listened - start, Clock.monotonic() - listened)
}

fn main() -> u8 {
  loaded = sounds()
  schedule = weekly(loaded)

  // The best time of each kind counts, so a busy machine can't fail the test.
  var making = 1h
  for _ in 0..5 {
    start = Clock.monotonic()
    if weekly(loaded).playing_at(0s) is none { panic("a program is on") }
    making = min(making, Clock.monotonic() - start)
  }

  var (near, far) = ((1h, 1h), (1h, 1h))
  for _ in 0..30 {
    (early, late) = (time_using(schedule, 0s), time_using(schedule, week * 52 * 30_100))
    near = (min(near.0, early.0), min(near.1, early.1))
    far = (min(far.0, late.0), min(far.1, late.1))
  }

  Console.print("made in {making}; listening and asking take {near} at zero, {far} at 30,000 years")
  if making < 1s and far.0 < near.0 * 2 and far.1 < near.1 * 2 { 0 } else { 1 }
}

// Sounds, and stations to play them. A station that's made here is named for its frequency.
import math { tau }
import radio_dial { Preset, Program, Schedule, Sound, Station }
import random

// It loops cleanly if `hertz` is a multiple of 100.
pub fn tone(hertz: Int, amplitude: F64 = 16_384.0) -> Sound {
  Sound(List.filled_by(480, n => {
    i16((amplitude * (tau * F64(hertz * n) / 48_000.0).sin()).to_int() else panic("it's finite"))
  }))
}

// Noise sounds quite different if it's out by even one sample. Each size has its own.
pub fn noise(size: Int, amplitude: Int = 30_000) -> Sound {
  var rng = random.new(size)
  Sound(List.filled_by(size, _ => i16(rng.between(-amplitude, amplitude))))
}

pub fn nonstop(frequency: Int, sound: Sound, strength: Int = 100, fading: Int = 0) -> Station {
  Station { name: "{frequency}", frequency, schedule: Schedule.nonstop(sound), strength, fading }
}

// It's always on the air, but all that it sends is its carrier.
pub fn silent(frequency: Int, strength: Int = 100, fading: Int = 0) -> Station {
  nonstop(frequency, Sound([0]), strength, fading)
}

// The same station, on the air for just one silent program a day.
pub fn part_time(station: Station, starts: Duration, lasts: Duration) -> Station {
  Station { ..station, schedule: Schedule.daily([Program { starts, lasts, sound: Sound([0]) }]) }
}

// A schedule that repeats these steps, with a silent program in each that's on.
pub fn on_and_off(step: Duration, is_on: [Bool]) -> Schedule {
  var programs = List<Program>()
  for i in 0..is_on.size {
    if is_on[i] {
      programs.push(Program { starts: step * i, lasts: step, sound: Sound([0]) })
    }
  }

  Schedule.repeating(step * is_on.size, programs)
}

pub fn favorite(station: Station) -> Preset { Preset { station, is_favorite: true } }

pub fn ordinary(station: Station) -> Preset { Preset { station } }

// Four stations, of which one is weak, one is part time and one fades.
pub fn crowded_band() -> List<Station> {
  schedule = Schedule.repeating(700ms, [Program { starts: 0s, lasts: 560ms, sound: noise(4999) }])
  [
    nonstop(540_000, noise(1009)),
    nonstop(565_000, noise(31), strength: 40),
    Station { name: "part time", frequency: 620_000, schedule },
    nonstop(670_000, noise(2003), fading: 80),
  ]
}

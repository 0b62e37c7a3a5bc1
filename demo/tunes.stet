// A tiny synthesizer, so that the demo needs no sound files.
import math { tau }
import radio_dial { Sound, sample_rate }

// How quickly a note dies away, and how strong its second and third harmonics are.
pub table Voice | decay: F64 | second: F64 | third: F64 {
  music_box     | 5.0        | 0.1         | 0.3
  piano         | 2.5        | 0.5         | 0.2
  organ         | 0.2        | 0.6         | 0.5
}

// Each note is its number of semitones above middle C, and its length in beats.
fn play(notes: [(Int, Int)], beat: Duration, voice: Voice) -> Sound {
  var samples = List<i16>()
  for (pitch, beats) in notes {
    hertz = 261.63 * F64(2).pow(F64(pitch) / 12.0)
    size = beats * beat.ms() * sample_rate / 1000
    for n in 0..size {
      time = F64(n) / F64(sample_rate)
      angle = tau * hertz * time
      wave = angle.sin() + voice.second * (2.0 * angle).sin() + voice.third * (3.0 * angle).sin()
      edge = F64(min(min(n, size - n), 400)) / 400.0
      level = 24_000.0 * edge * (-voice.decay * time).exp() / (1.0 + voice.second + voice.third)
      samples.push(i16((wave * level).to_int_clamped(-32_768, 32_767)))
    }
  }

  Sound(samples)
}

pub fn daisy_bell() -> Sound {
  first = [(19, 3), (16, 3), (12, 3), (7, 3), (9, 1), (11, 1), (12, 1), (9, 2), (12, 1), (7, 6)]
  second = [(14, 3), (19, 3), (16, 3), (12, 3), (9, 1), (11, 1), (12, 1), (14, 2), (16, 1), (14, 6)]
  Sound.join([play(first, 280ms, :piano), play(second, 280ms, :piano)])
}

pub fn lullaby() -> Sound {
  first = [(16, 1), (16, 1), (19, 3), (16, 1), (16, 2), (19, 4), (16, 1), (19, 1), (24, 2), (23, 3)]
  second = [
    (21, 1),
    (21, 2),
    (19, 2),
    (14, 1),
    (16, 1),
    (17, 2),
    (14, 2),
    (14, 1),
    (16, 1),
    (17, 4),
  ]
  Sound.join([play(first, 300ms, :music_box), play(second, 300ms, :music_box)])
}

pub fn ode_to_joy() -> Sound {
  first = [(4, 2), (4, 2), (5, 2), (7, 2), (7, 2), (5, 2), (4, 2), (2, 2)]
  second = [(0, 2), (0, 2), (2, 2), (4, 2), (4, 3), (2, 1), (2, 4)]
  Sound.join([play(first, 220ms, :organ), play(second, 220ms, :organ)])
}

// Helpers for tests that listen to the radio, as a user of the package would.
import math { tau }
import radio_dial { Radio, Settings }

// What staff get if they choose nothing but the limit.
pub const defaults = Settings { volume_limit: 100 }

// The same, with a limit that turns every sample down.
pub const limited = Settings { volume_limit: 80 }

// No static or whistles. The help is on, and acts within 30 kHz of a station.
pub const hushed = Settings { ..defaults, static: 0, whistles: 0 }

// No static, whistles or help, so that a test can turn on just the one that it's about.
pub const no_effects = Settings { ..hushed, tuning_help: 0 }

pub fn listen(edit radio: Radio, time: Duration) -> List<i16> {
  var block = List.filled(time.ms() * 48, i16(0))
  radio.render(edit block)
  block
}

// The radio, once its knob has been turned to `hertz` and left there for `time`.
pub fn resting_at(hertz: Int, time: Duration, take radio: Radio) -> Radio {
  radio.turn_to(hertz)
  _ = listen(edit radio, time)
  radio
}

// A tenth of a second of what's heard at `hertz`, once the automatic volume has settled.
pub fn heard_at(hertz: Int, radio: Radio) -> List<i16> {
  var settled = resting_at(hertz, 700ms, radio)
  listen(edit settled, 100ms)
}

pub fn peak(block: [i16]) -> Int { block.map(sample => Int(sample).abs()).max() else 0 }

pub fn largest_difference(a: [i16], b: [i16]) -> Int {
  List.filled_by(a.size, n => (Int(a[n]) - Int(b[n])).abs()).max() else 0
}

pub fn loudness(block: [i16]) -> F64 {
  (F64(block.sum(sample => Int(sample) * Int(sample))) / F64(block.size)).sqrt()
}

// The amplitude of one pitch in the block.
pub fn amount_of(hertz: Int, block: [i16]) -> F64 {
  var (real, imaginary) = (0.0, 0.0)
  for n, sample in block {
    angle = tau * F64(hertz * n) / 48_000.0
    real += F64(sample) * angle.cos()
    imaginary += F64(sample) * angle.sin()
  }

  2.0 * real.hypot(imaginary) / F64(block.size)
}

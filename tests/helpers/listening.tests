// Helpers for tests that listen to the radio, as a user of the package would.
import math { tau }
import radio_dial { Radio, Settings, Station }

// A radio with its effects turned off, so that a test can turn on just the one that it's about.
pub const plain = Settings { volume_limit: 100, static: 0, whistles: 0, tuning_help: 0 }

pub fn listen(edit radio: Radio, time: Duration) -> List<i16> {
  var block = List.filled(time.ms() * 48, i16(0))
  radio.render(edit block)
  block
}

// Tunes a new radio, lets it settle, and returns the next tenth of a second.
pub fn heard_at(hertz: Int, stations: [Station], settings: Settings = plain) -> List<i16> {
  var radio = Radio(stations, settings)
  radio.turn_to(hertz)
  _ = listen(edit radio, 700ms)
  listen(edit radio, 100ms)
}

pub fn peak(block: [i16]) -> Int { block.map(sample => Int(sample).abs()).max() else 0 }

pub fn largest_difference(a: [i16], b: [i16]) -> Int {
  List.filled_by(a.size, n => (Int(a[n]) - Int(b[n])).abs()).max() else 0
}

pub fn loudness(block: [i16]) -> F64 {
  (F64(block.sum(sample => Int(sample) * Int(sample))) / F64(block.size)).sqrt()
}

// The amplitude of one pitch in the block.
pub fn amount_of(hertz: Int, block: [i16]) -> F64 {
  var (real, imaginary) = (0.0, 0.0)
  for n, sample in block {
    angle = tau * F64(hertz * n) / 48_000.0
    real += F64(sample) * angle.cos()
    imaginary += F64(sample) * angle.sin()
  }

  2.0 * real.hypot(imaginary) / F64(block.size)
}

// A slow and obvious radio to compare the real one with. It works in floats, a sample at a time,
// and every station really plays all the time. It has no static or fading.
import math { tau }

// It's on the air for the first `on_air` samples of every `period`.
pub data PlainStation {
  frequency: Int,
  strength: F64,
  tape: List<i16>,
  on_air: Int,
  period: Int,
  playhead: Int = 0,
  time: Int = 0,
  angle: F64 = 0.0,
}

// Returns the size of its modulated carrier for one sample.
fn PlainStation.transmit(edit self) -> F64 {
  quarter_seconds_from_silence = F64(min(@time, @on_air - @time)) / 12_000.0
  power = if @on_air == @period { 1.0 } else { quarter_seconds_from_silence.clamp(0.0, 1.0) }
  sample = F64(@tape[@playhead]) / 32_768.0

  @playhead += 1
  if @playhead == @tape.size { @playhead = 0 }
  @time += 1
  if @time == @period { (@time, @playhead) = (0, 0) }
  power * @strength * (1.0 + 0.875 * sample)
}

const weights = [1.0, 8.0, 28.0, 56.0, 70.0, 56.0, 28.0, 8.0, 1.0]

fn low_pass(edit recent: [F64; 9], sample: F64) -> F64 {
  recent.rotate_left(1)
  recent[8] = sample
  var total = 0.0
  for i in 0..9 { total += weights[i] * recent[i] / 256.0 }
  total
}

pub data PlainRadio {
  stations: List<PlainStation>,
  reach: F64,
  real: [F64; 9] = [0.0; 9],
  imaginary: [F64; 9] = [0.0; 9],
  audio: [F64; 9] = [0.0; 9],
  bias: F64 = 0.0,
  carrier: F64 = 0.0,
  held: F64 = 0.0,
}

fn PlainRadio.envelope(edit self, tuned: Int) -> F64 {
  var (real, imaginary) = (0.0, 0.0)
  for edit station in @stations {
    offset = F64(station.frequency - tuned) / @reach
    size = station.transmit() * (4.0 * (1.0 - offset.abs())).clamp(0.0, 1.0)
    real += size * station.angle.cos()
    imaginary += size * station.angle.sin()
    station.angle += tau * offset * 18_000.0 / 48_000.0
  }

  low_pass(edit @real, real).hypot(low_pass(edit @imaginary, imaginary))
}

// A millisecond of sound, in which 1.0 is full scale.
pub fn PlainRadio.play(edit self, tuned: Int) -> List<F64> {
  var heard = List<F64>(), mean = 0.0
  for _ in 0..48 {
    envelope = @envelope(tuned)
    mean += envelope / 48.0
    heard.push(low_pass(edit @audio, envelope - @bias))
    @bias += (envelope - @bias) / 64.0
  }

  @carrier = max(@carrier + (mean - @carrier) / 16.0, mean * 0.75)
  @held = max(@held * 255.0 / 256.0, @carrier)
  heard.map(sample => (sample / max(@held, 0.1)).clamp(-1.0, 1.0))
}

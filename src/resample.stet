// Converts a sound to the radio's sample rate. Each new sample is a weighted sum of the old ones
// around it. The weights are a low-pass filter, since a pitch that either rate can't hold would
// come back as a lower one, in the middle of what the radio passes.
import math { pi, tau }
import ./sound { EmptySound, Sound }
import ./units { sample_rate }

// A lower rate can't carry speech. It's a damaged header, which would stretch a small file into a
// huge sound.
const lowest_rate = 4000

// No recorder has a higher rate. It's a damaged header too, and would be slow to convert.
const highest_rate = 768_000

internal type Rate = Int where lowest_rate <= it <= highest_rate

// In terms of the lower of the two rates, the filter looks this many samples each way, and halves a
// pitch at `cutoff` of that rate. So it's flat to three eighths, and passes nothing from a half.
const half_width = 24
const cutoff = 0.44

const full_weight = 1 << 24

type Weight = i32 where -full_weight <= it <= full_weight

// A sound is played on a loop, so the samples before its start are those at its end.
internal fn resample(sound: Sound, rate: Rate) -> Sound fails EmptySound {
  if rate == sample_rate { return sound }

  size = sound.samples.size
  ticks = size.checked_mul(sample_rate) else panic("no file in memory has 2^47 samples")
  var out = List.filled(ticks.ceil_div(rate), i16(0))

  half_window = (half_width * max(rate, sample_rate)).ceil_div(sample_rate)
  lead = (1 - half_window).floor_mod(size)
  var window = List.filled(2 * half_window, i16(0))
  total_weight = full_weight * max(rate, sample_rate) / sample_rate

  // New samples that are `period` apart fall at the same place between two old ones, so they share
  // their weights.
  period = sample_rate / sample_rate.gcd(rate)
  for first in 0..min(period, out.size) {
    between = F64(first * rate % sample_rate) / F64(sample_rate)
    weights = List.filled_by(window.size, i => weight(F64(i + 1 - half_window) - between, rate))
    for n in first..out.size by period {
      sound.play(n * rate / sample_rate + lead, edit window)

      // A loud wave can pass full scale between its old samples, and is clipped.
      mean = (weighted_sum(window, weights) + total_weight / 2).floor_div(total_weight)
      out[n] = i16(mean.clamp(-32_768, 32_767))
    }
  }

  Sound(out)
}

// A sinc in a Blackman window, for the old sample that's `distance` of them from the new one.
fn weight(distance: F64, rate: Rate) -> Weight {
  x = distance * F64(min(rate, sample_rate)) / F64(rate)
  if x.abs() >= F64(half_width) { return 0 }

  sinc = if x == 0.0 { 2.0 * cutoff } else { (tau * cutoff * x).sin() / (pi * x) }
  angle = pi * x / F64(half_width)
  window = 0.42 + 0.5 * angle.cos() + 0.08 * (2.0 * angle).cos()
  exact = F64(full_weight) * sinc * window
  Weight(exact.round().to_int(-full_weight, full_weight) else panic("no weight is more than one"))
}

simd fn weighted_sum(samples: [i16], weights: [Weight]) -> Int {
  require samples.size == weights.size < 1 << 23
  claim -(1 << 62) <= result <= 1 << 62

  var total = 0
  for i in 0..samples.size { total += Int(samples[i]) * Int(weights[i]) }

  total
}

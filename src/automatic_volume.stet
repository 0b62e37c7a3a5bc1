// Automatic volume control. It measures the carrier at the detector and divides the sound by it, so
// weak and strong stations are equally loud. As in a valve set, it also lights the indicator.
import ./dsp { Frame, max_voltage }
import ./units { Percent, frame_size }

// What the detector gives for the strongest carrier: `dsp.one` times the gain of `dsp.magnitude`.
internal const full_level = 26_980

// Below this level the gain stops rising, or the static between stations would roar.
const threshold = full_level / 10

// The size of sound that comes out at full scale.
internal type Level = i32 where threshold <= it <= max_voltage

// The levels are kept times this, so that a slow change isn't rounded away.
const fine = 256

internal type AutomaticVolume {
  // The detector's mean over the last 16 ms or so, which is too slow to follow the program.
  carrier: Int = 0,
  // This rises with the carrier, but takes a quarter of a second to follow it down.
  held: Int = 0,
}
  claim -max_voltage * fine <= @carrier <= max_voltage * fine
  claim 0 <= @held <= max_voltage * fine

internal fn AutomaticVolume.new() -> AutomaticVolume { AutomaticVolume {} }

// Takes in a frame of the detector's output.
internal inline fn AutomaticVolume.measure(edit self, envelope: Frame) {
  var total: i32 = 0
  for n, sample in envelope {
    invariant -n * max_voltage <= total <= n * max_voltage

    total += sample
  }

  mean = Int(total) * fine / frame_size

  // Only loud bass can raise a frame's mean by a third. So such a rise is taken for a stronger
  // station, which would blare if we waited.
  @carrier = max(@carrier + (mean - @carrier) / 16, mean * 3 / 4)
  @held = max(@held - @held / 256, @carrier)
}

internal fn AutomaticVolume.level(self) -> Level { Level(max(@held / fine, threshold)) }

// Sound that's as large as its carrier comes out at full scale, and anything larger is clipped.
internal inline fn AutomaticVolume.amplify(self, audio: Frame, edit out: [i16; frame_size]) {
  level = @level()
  gain = (32_767 << 15) / level
  for n in 0..frame_size { out[n] = i16((audio[n].clamp(-level, level) * gain) >> 15) }
}

// The square root lets a weak station show, and still leaves a peak to tune for on a strong one.
internal fn AutomaticVolume.glow(self) -> Percent {
  (dark, bright) = (threshold.isqrt(), full_level.isqrt())
  min((Int(@level()).isqrt() - dark) * 100 / (bright - dark), 100)
}

// A titled sound for a playlist, which is sent at the same loudness as the others.
import ./sound { Sound }
import ./units { frame_size }

// The root mean square that a recording is brought to.
const even_level = 4096

// The gain that leaves a sample as it is.
const unity = 1 << 16
const max_gain = 16 * unity
const max_sample = 32_767

type Gain = i32 where 0 <= it <= max_gain

// Copies share the title and the samples, so many playlists can use one recording.
pub type Recording { shared_title: Frozen<Text>, pub readonly sound: Sound, gain: Gain }
  claim never_clips(@gain, @sound.samples.value)

spec fn never_clips(gain: Int, samples: [i16]) -> Bool {
  every sample in samples { -max_sample * unity <= sample * gain <= max_sample * unity }
}

// Whether the gain is at most 16, clips nothing, and leaves the root mean square at most 4,096.
spec fn is_allowed(gain: Int, samples: [i16]) -> Bool {
  gain <= 16 * unity
    and never_clips(gain, samples)
    and gain * gain * samples.sum(each => each * each) <= 4096 * 4096 * unity * unity * samples.size
}

// Measures the sound's loudness, and doesn't copy it.
pub fn Recording.new(title: Str, sound: Sound) -> Recording {
  claim result.title() == title and identical(result.sound, sound)

  // The gain is the largest that's allowed, in steps that are far finer than 1% of it.
  claim is_allowed(result.gain, sound.samples.value)
  claim not is_allowed(result.gain + 1, sound.samples.value)
  claim result.gain >= 8000

  Recording { shared_title: Frozen.of(copy title), sound, gain: even_gain(sound.samples.value) }
}

pub fn Recording.title(self) -> Str { @shared_title.value }

fn even_gain(samples: [i16]) -> Gain {
  claim is_allowed(result, samples) and not is_allowed(result + 1, samples)
  claim result >= 8000

  var peak = 0, energy: i128 = 0
  for at, sample in samples {
    invariant 0 <= peak <= 32_768 and every i in 0..at { -peak <= samples[i] <= peak }
    invariant peak == 0 or any i in 0..at { samples[i] == peak or samples[i] == -peak }
    invariant energy == samples[..at].sum(each => each * each)
    invariant 0 <= energy <= at * (1 << 30) and (energy == 0) == (peak == 0)

    peak = max(peak, Int(sample).abs())
    energy += Int(sample) * sample
  }

  if peak == 0 { return max_gain }
  (even, highest) = (gain_for_level(energy, samples.size), max_sample * unity / peak)
  prove highest * peak <= max_sample * unity < (highest + 1) * peak
  Gain(min(even, highest))
}

// The gain, up to 16, for `count` samples whose squares add up to `energy`.
fn gain_for_level(energy: i128, count: Size) -> Gain {
  proved require 0 < energy <= count * (1 << 30)
  spec even_energy = 4096 * 4096 * unity * unity * count

  claim every gain in 0..=result { gain * gain * energy <= even_energy }
  claim result == max_gain or (result + 1) * (result + 1) * energy > even_energy
  claim result >= 8000

  squared = i128(even_level * unity) * (even_level * unity) * count / energy
  prove squared * energy <= even_energy < (squared + 1) * energy
  Gain(Int(min(squared, max_gain * max_gain)).isqrt())
}

// In milliseconds, with the silence that pads the last one.
internal fn Recording.length(self) -> Size {
  claim (result - 1) * frame_size < @sound.samples.size <= result * frame_size

  @sound.samples.size.ceil_div(frame_size)
}

// How long it lasts on the air, which is its sound padded to a whole millisecond.
pub fn Recording.airtime(self) -> Duration {
  claim result == 1ms * @sound.samples.size.ceil_div(48)

  1ms * @length()
}

// Its sample number `at`, once it has been evened out and padded.
internal spec fn Recording.sample(self, at: Int) -> Int {
  (@sound.samples.get(at) else 0) * @gain / unity
}

// Fills `out` with what follows the first `elapsed` milliseconds.
internal fn Recording.play(self, elapsed: Size, edit out: [i16]) {
  proved require elapsed < @length()
  claim every i in 0..out.size { out[i] == @sample(elapsed * frame_size + i) }
  claim every sample in out { -32_767 <= sample <= 32_767 }

  samples = @sound.samples[elapsed * frame_size..].first_items(out.size)
  for i, sample in samples { out[i] = i16(Int(sample) * @gain / unity) }
  out[samples.size..].fill(0)
}

// When the tuning moves quickly, the carriers at the detector jump, and that comes out as a thump.
// The softener turns the sound down by enough to hide it. It goes by the tuning and not by what's
// heard, so a loud program or a crackle never sets it off.
import ./automatic_volume { Level }
import ./dsp { max_voltage }
import ./units { frame_size }

// How much one move of the tuning can have changed the detector's output.
internal type Jolt = Int where 0 <= it <= max_voltage

// A damping of this much halves the sound, and one of twice as much leaves a third of it.
const halving = 1 << 14

// There's room for the largest thump at the lowest level.
type Damping = Int where 0 <= it <= 1 << 28

// A jolt takes this many samples to come through the receiver's two filters.
const filter_delay = 8

internal type Softener {
  // What's left of the recent jolts.
  thump: Int = 0,
  damping: Damping = 0,
}
  claim 0 <= @thump <= 2 * max_voltage

internal fn Softener.new() -> Softener { Softener {} }

// Softens a frame that had this jolt, and that the automatic volume amplified from `level`.
internal fn Softener.apply(edit self, jolt: Jolt, level: Level, edit out: [i16; frame_size]) {
  // It only ever turns a sample down.
  claim every n in 0..frame_size { min((old out)[n], 0) <= out[n] <= max((old out)[n], 0) }
  claim never panics

  // Once the jolts stop, the thump dies away, then the damping, and then the sound is left alone.
  claim if jolt == 0 { 2 * @thump <= old @thump }
  claim if 16 * @thump <= level { 8 * @damping <= 7 * old @damping }
  claim if 16 * @thump <= level and old @damping == 0 { out == old out }

  // This share of a thump outlasts a frame of the receiver's high-pass filter.
  @thump = @thump * 15 / 32 + jolt

  // A thump of up to a sixteenth of full scale is left alone, and any other is held to about a
  // tenth. That leaves some room under an eighth for whatever else the radio is doing.
  needed = 10 * halving * (@thump - level / 16) / level

  // The sound swells back over a few hundredths of a second.
  before = @damping
  @damping = max(needed, before * 7 / 8)
  if before == 0 and @damping == 0 { return }

  for n in 0..frame_size {
    // A step would click, so the damping curves to its new size just ahead of the thump.
    progress = min(n + 1, filter_delay)
    damping = before + (@damping - before) * progress * progress / (filter_delay * filter_delay)
    out[n] = i16(Int(out[n]) * halving / (halving + damping))
  }
}

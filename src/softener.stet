// When the tuning moves quickly, the carriers at the detector jump, and that comes out as a thump.
// The softener turns the sound down by enough to hide it. It goes by the tuning and not by what's
// heard, so a loud program or a crackle never sets it off.
import ./automatic_volume { Level, full_level }
import ./band { Band }
import ./dsp { max_voltage, one }
import ./units { Frequency, Millis, Reach, frame_size }
import ./weather

// How much one move of the tuning can have changed the detector's output.
type Jolt = Int where 0 <= it <= max_voltage

// A damping of this much halves the sound, and one of twice as much leaves a third of it.
const halving = 1 << 14

// There's room for the largest thump at the lowest level.
type Damping = Int where 0 <= it <= 1 << 28

// A jolt takes this many samples to come through the receiver's two filters.
const filter_delay = 8

internal type Softener {
  // The tuned frequency of the latest frame.
  last_tuned: Frequency? = none,
  // What's left of the recent jolts.
  thump: Int = 0,
  damping: Damping = 0,
}
  claim 0 <= @thump <= 2 * max_voltage

internal fn Softener.new() -> Softener { Softener {} }

// Softens the frame that was received at `tuned` in the millisecond `now`, and that the automatic
// volume amplified from `level`.
internal fn Softener.apply(
  edit self,
  band: Band,
  tuned: Frequency,
  reach: Reach,
  now: Millis,
  level: Level,
  edit out: [i16; frame_size],
) {
  // It only ever turns a sample down.
  claim every n in 0..frame_size { min((old out)[n], 0) <= out[n] <= max((old out)[n], 0) }
  claim never panics

  jolt = jolt_of_move(band, @last_tuned else tuned, tuned, reach, now)
  @last_tuned = tuned
  @damp(jolt, level, edit out)
}

// Adds up what a move of the tuning does to each carrier, as though none of it canceled out.
fn jolt_of_move(band: Band, from: Frequency, to: Frequency, reach: Reach, now: Millis) -> Jolt {
  claim never panics

  if from == to { return 0 }

  // Only the stations within reach of either end count, since any that it leaps are never heard.
  (lower, upper) = (band.near(min(from, to), reach), band.near(max(from, to), reach))
  var total: Jolt = 0
  for (start, end) in [lower, (max(lower.1, upper.0), upper.1)] {
    for at in start..end {
      station = band.stations[at]
      if station.schedule.cue(now) is none { continue }

      change = swing(to - station.frequency, reach) - swing(from - station.frequency, reach)
      carrier = Int(weather.arriving(station, now)) * full_level / one
      total = min(total + change.abs() * carrier / whole, max_voltage)
    }
  }

  total
}

// Swings are subtracted from each other, so they need a much finer unit than a Fraction's.
const whole = 1 << 24

type Swing = Int where -2 * whole <= it <= 2 * whole

// The share of its size by which a carrier can swing at the detector, as the tuning moves `offset`
// hertz from it. It has the offset's sign, since a carrier that's crossed rises and then falls.
fn swing(offset: Int, reach: Reach) -> Swing {
  claim never panics

  x = offset.clamp(-reach, reach) * whole / reach
  prove -whole <= x <= whole

  // The tuning filter passes close to (1 - x^2)^5 of a carrier.
  factor = whole - x * x / whole
  var passed = whole
  for _ in 0..5 {
    invariant 0 <= passed <= whole

    passed = passed * factor / whole
  }

  // The second term covers the edge's taper, and the click that a sudden change sends through the
  // filter even where it passes little of the carrier.
  x.sign() * (whole - passed) + x / 2
}

// Turns the frame down by enough to hide this jolt, and what's left of those before it.
fn Softener.damp(edit self, jolt: Jolt, level: Level, edit out: [i16; frame_size]) {
  claim every n in 0..frame_size { min((old out)[n], 0) <= out[n] <= max((old out)[n], 0) }
  claim never panics

  // Once the jolts stop, the thump dies away, then the damping, and then the sound is left alone.
  claim if jolt == 0 { 2 * @thump <= old @thump }
  claim if 16 * @thump <= level { 8 * @damping <= 7 * old @damping }
  claim if 16 * @thump <= level and old @damping == 0 { out == old out }

  // This share of a thump outlasts a frame of the receiver's high-pass filter.
  @thump = @thump * 15 / 32 + jolt

  // A thump of up to a sixteenth of full scale is left alone, and any other is held to about a
  // tenth. That leaves some room under an eighth for whatever else the radio is doing.
  needed = 10 * halving * (@thump - level / 16) / level

  // The sound swells back over a few hundredths of a second.
  before = @damping
  @damping = max(needed, before * 7 / 8)
  if before == 0 and @damping == 0 { return }

  for n in 0..frame_size {
    // A step would click, so the damping curves to its new size just ahead of the thump.
    progress = min(n + 1, filter_delay)
    damping = before + (@damping - before) * progress * progress / (filter_delay * filter_delay)
    out[n] = i16(Int(out[n]) * halving / (halving + damping))
  }
}

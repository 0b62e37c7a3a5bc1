// What happens to a signal on its way to the aerial. It's all a function of the clock, so there's
// no state to keep up for a station that nobody is listening to.
import ./band { Station }
import ./dsp { Fraction, Frame, cosine, one, scale, sine }
import ./units { Frequency, Millis, Percent, frame_size }

// Wellons's "lowbias32" hash. Counting through it gives white noise, with no chain from one sample
// to the next.
inline fn scramble(count: u32) -> u32 {
  first = (count ^ (count >> 16)) *% 0x7feb_352d
  second = (first ^ (first >> 15)) *% 0x846c_a68b
  second ^ (second >> 16)
}

// Fills both parts of a signal with a steady hiss, and about three crackles a second.
internal inline fn fill_with_static(
  amount: Percent,
  now: Millis,
  edit real: Frame,
  edit imaginary: Frame,
) {
  luck = scramble(~u32.wrap(now))
  if luck % 320 == 0 {
    fill_with_crackle(amount, luck, edit real, edit imaginary)
    return
  }

  size = i32(amount) * 20
  for n in 0..frame_size {
    noise = i32.wrap(scramble(u32.wrap(now * frame_size) +% u32(n)))
    real[n] = ((noise >> 16) * size) >> 15
    imaginary[n] = (i32(i16.wrap(noise)) * size) >> 15
  }
}

// A crackle takes this many samples, in the middle of its frame.
const crackle_length = 16

// A crackle is one turn at 3 kHz, in one of four sizes. On a weak station the hiss alone comes
// close to three eighths of the limit, so the crackle takes its place for the frame. A whole turn
// is heard at any phase of a carrier, and leaves little in the detector's bias to add to the hiss
// after it.
fn fill_with_crackle(amount: Percent, luck: u32, edit real: Frame, edit imaginary: Frame) {
  size = i32(amount) * (21 + i32(luck >> 30))
  real.fill(0)
  imaginary.fill(0)

  start = (frame_size - crackle_length) / 2
  for n in 0..crackle_length {
    angle = scramble(luck) +% u32((n << 32) / crackle_length)
    real[start + n] = (size * cosine(angle)) >> 14
    imaginary[start + n] = (size * sine(angle)) >> 14
  }
}

// How much of what a station sends arrives at the aerial.
internal fn arriving(station: Station, now: Millis) -> Fraction {
  strength = Fraction(one * station.strength / 100)
  scale(strength, fading(station.fading, station.frequency, now))
}

// How much of a station's signal gets through. Two slow waves, at rates that come from its
// frequency, make a dip every five seconds or so, of between half and all of `depth`.
fn fading(depth: Percent, frequency: Frequency, now: Millis) -> Fraction {
  seed = scramble(u32.wrap(frequency))
  slow = swell(seed, 13_000 + Int(seed & 8191), now)
  quick = swell(scramble(seed), 4000 + Int(seed >> 21), now)
  dip = quick * (one + slow) / (2 * one)
  Fraction(one - dip * depth / 100)
}

// A wave between 0 and `one`, with a period in milliseconds.
fn swell(start: u32, period: Int, now: Millis) -> Int {
  require 0 < period < 1 << 32

  phase = start +% u32.wrap(now) *% (0xffff_ffff / u32(period))
  ((one + Int(cosine(phase))) / 2).clamp(0, one)
}

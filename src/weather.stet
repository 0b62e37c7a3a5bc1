// What happens to a signal on its way to the aerial. It's all a function of the clock, so there's
// no state to keep up for a station that nobody is listening to.
import ./dsp { Frame }
import ./units { Millis, Percent, frame_size }

// Wellons's "lowbias32" hash. Counting through it gives white noise, with no chain from one sample
// to the next.
inline fn scramble(count: u32) -> u32 {
  first = (count ^ (count >> 16)) *% 0x7feb_352d
  second = (first ^ (first >> 15)) *% 0x846c_a68b
  second ^ (second >> 16)
}

// Fills both parts of a signal with a steady hiss, and about three crackles a second.
internal inline fn fill_with_static(
  amount: Percent,
  now: Millis,
  edit real: Frame,
  edit imaginary: Frame,
) {
  luck = scramble(~u32.wrap(now))
  crackle: i32 = if luck % 320 == 0 { i32(luck >> 30) + 2 } else { 1 }

  // A larger crackle would be taken for a station, and light the indicator.
  size = min(i32(amount) * 20 * crackle, 6000)

  for n in 0..frame_size {
    noise = i32.wrap(scramble(u32.wrap(now * frame_size) +% u32(n)))
    real[n] = ((noise >> 16) * size) >> 15
    imaginary[n] = (i32(i16.wrap(noise)) * size) >> 15
  }
}

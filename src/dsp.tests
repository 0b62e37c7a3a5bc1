import math { tau }

test "the oscillator is close to a true sine at every phase" {
  for step in 0..1 << 16 {
    angle = tau * F64(step) / 65_536.0
    expect (F64(cosine(u32(step << 16))) - F64(one) * angle.cos()).abs() <= 4.0
    expect (F64(sine(u32(step << 16))) - F64(one) * angle.sin()).abs() <= 4.0
  }
}

test "a magnitude is right to a part in a thousand, and a little rounding" (
  x: Voltage,
  y: Voltage,
) {
  exact = 1.6467 * F64(x).hypot(F64(y))
  expect (F64(magnitude(x, y)) - exact).abs() <= exact / 1000.0 + 4.0
}

// How much of a tone gets through, in thousandths.
fn response(hertz: Int) -> Int {
  var filter = LowPass(), frame: Frame = [0; frame_size]
  for now in 0..2 {
    for n in 0..frame_size {
      frame[n] = cosine(u32.wrap(((now * frame_size + n) * hertz * (1 << 32)) / 48_000))
    }

    filter.apply(edit frame)
  }

  Int(frame.max() else 0) * 1000 / one
}

test response {
  0      => 1000
  4500   => 703
  12_000 => 62
  18_000 => 0
}

test "the filter carries on from one frame to the next" {
  var filter = LowPass(), first: Frame = [0; frame_size], second: Frame = [0; frame_size]
  first[frame_size - 3] = 256
  filter.apply(edit first)
  filter.apply(edit second)
  expect first[frame_size - 4..] == [0, 1, 8, 28]
  expect second[..7] == [56, 70, 56, 28, 8, 1, 0]
}

import math { tau }
import /tests/helpers/listening { peak }

// It's at 1 kHz.
fn three_second_tone(amplitude: Int) -> List<i16> {
  List.filled_by(144_000, n => {
    sample = F64(amplitude) * (tau * F64(n) / 48.0).sin()
    i16(sample.round().to_int() else panic("it's finite"))
  })
}

fn sent(samples: [i16]) -> List<i16> {
  recording = Recording("any", Sound(samples))
  var all = List<i16>()
  for elapsed in 0..recording.length() {
    var frame = [i16(1); frame_size]
    recording.play(elapsed, edit frame)
    all.extend(frame)
  }

  all
}

test "loud and quiet tones are sent alike, but the gain is at most 16" {
  (amplitude, expected) = each((23_000, 5793), (2300, 5793), (100, 1600), (0, 0))
  expect (peak(sent(three_second_tone(amplitude))) - expected).abs() <= 1
}

test "one loud scratch keeps a recording quiet" {
  var samples = three_second_tone(2300)
  samples[0] = each(16_384, -16_384)
  heard = sent(samples)
  expect 32_700 < peak(heard[..1]) <= 32_767
  expect (peak(heard[1..]) - 4600).abs() <= 1
}

test "the lowest sample is brought within 32,767 too" {
  expect sent([i16(-32_768)] + List.filled(4799, i16(0)))[0] == -32_767
}

test "a recording is padded with silence, which doesn't count toward its loudness" {
  size = each(1, 47, 48, 49, 96)
  padding = List.filled(size.round_up(48) - size, i16(0))
  expect sent(List.filled(size, i16(-1024))) == List.filled(size, i16(-4096)) + padding
}

type Samples = List<i16> where it.size > 0

test "any recording is sent at the gain that floats give" (
  start: Samples,
  filler: i16,
  count: u16,
) {
  samples = start + List.filled(count / 16, filler)
  level = (F64(samples.sum(sample => Int(sample) * sample)) / F64(samples.size)).sqrt()
  gain = min(16.0, min(4096.0 / level, 32_767.0 / F64(peak(samples))))

  heard = sent(samples)
  expect peak(heard) <= 32_767
  for i, sample in samples {
    exact = F64(sample) * gain
    expect (F64(heard[i]) - exact).abs() <= 1.0 + exact.abs() / 5000.0
  }
}

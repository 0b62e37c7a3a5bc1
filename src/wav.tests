import codec
import math { tau }

fn chunk(name: Str, body: [u8]) -> List<u8> {
  concat([name, u32(body.size).le_bytes(), body, List.filled(body.size % 2, u8(0))])
}

fn format(tag: u16, bits: u16, channels: u16 = 1, rate: u32 = 48_000) -> List<u8> {
  var body = List<u8>()
  body.put_le16(tag)
  body.put_le16(channels)
  body.put_le32(rate)
  body.put_le32(rate * channels * bits / 8)
  body.put_le16(channels * bits / 8)
  body.put_le16(bits)
  body
}

// A file with a chunk of odd length that a reader has to skip.
fn file_of(format_chunk: [u8], data: [u8]) -> List<u8> {
  chunks = chunk("fmt ", format_chunk) + chunk("LIST", "odd") + chunk("data", data)
  chunk("RIFF", concat(["WAVE", chunks]))
}

fn samples_in(file: [u8]) -> List<i16> { read(file).samples.value }

test "what's written reads back the same" (rest: List<i16>, last: i16) {
  samples = rest + [last]
  expect samples_in(write(samples)) == samples
}

test "the header, worked by hand" {
  chunks = chunk("fmt ", format(1, 16)) + chunk("data", [0xfe, 0xff])
  expect write([-2]) == chunk("RIFF", concat(["WAVE", chunks]))
}

test "each encoding is read" {
  expect samples_in(file_of(format(1, 8), [0, 128, 255])) == [-32_768, 0, 32_512]
  expect samples_in(file_of(format(1, 24), [9, 1, 2, 9, 0, 0x80])) == [513, -32_768]
  expect samples_in(file_of(format(1, 32), [9, 9, 0xff, 0xff])) == [-1]

  // These are a half, minus two and a NaN.
  floats: List<u8> = [0, 0, 0, 0x3f, 0, 0, 0, 0xc0, 0, 0, 0xc0, 0x7f]
  expect samples_in(file_of(format(3, 32), floats)) == [16_384, -32_768, 0]

  extensible = format(0xfffe, 16) + [22, 0, 16, 0, 4, 0, 0, 0, 1, 0] + List.filled(14, u8(0))
  expect samples_in(file_of(extensible, [7, 0])) == [7]
}

test "stereo is mixed to mono" {
  expect samples_in(file_of(format(1, 16, channels: 2), [10, 0, 30, 0, 0, 0, 8, 0])) == [20, 4]
}

test "any number of channels are averaged" (first: i16, others: List<i16>) {
  channels = [first] + others
  data = channels.flat_map(sample => copy u16.wrap(sample).le_bytes()[..])
  mean = channels.sum(sample => Int(sample)) / channels.size
  expect samples_in(file_of(format(1, 16, u16(channels.size)), data + data))
    == [i16(mean), i16(mean)]
}

test "a file at another rate keeps its length" {
  expect read(file_of(format(1, 8, rate: 44_100), List.filled(4410, u8(0)))).duration() == 100ms
}

// The phase at sample number `n` of a tone that has `cycles` cycles in every `size` samples.
fn angle(cycles: Int, size: Int, n: Int) -> F64 { tau * F64(cycles * n % size) / F64(size) }

// Reads a file of `size` samples, which has a whole number of cycles of a tone at half scale.
fn converted_tone(rate: Rate, cycles: Int, size: Size) -> List<i16> {
  var data = List<u8>()
  for n in 0..size {
    sample = (16_384.0 * angle(cycles, size, n).cos()).round().to_int() else panic("it's finite")
    data.put_le16(u16.wrap(sample))
  }

  samples_in(file_of(format(1, 16, rate: u32(rate)), data))
}

test "a 47 kHz tone that nobody could hear in a studio's file doesn't become a whistle" {
  expect converted_tone(96_000, cycles: 47, size: 96).all(sample => sample.abs() <= 16)
}

test "a 3 kHz tone in a file at a telephone's rate doesn't gain another at 5 kHz" {
  for n, sample in converted_tone(8000, cycles: 3, size: 8) {
    expect (F64(sample) - 16_384.0 * angle(3, 48, n).cos()).abs() <= 16.0
  }
}

// A converted tone is the same tone and nothing else. It may be quieter if it's near the highest
// pitch that both rates can hold, and past that it's gone.
fn expect_only_the_tone(rate: Rate, cycles: Int, size: Size) {
  heard = converted_tone(rate, cycles, size)
  expect heard.size == (size * 48_000).ceil_div(rate)

  // The tone starts at its peak, so the first sample gives its size.
  kept = F64(heard[0])
  for n, sample in heard {
    expect (F64(sample) - kept * angle(cycles * rate, size * 48_000, n).cos()).abs() <= 16.0
  }

  share_of_rate = F64(cycles * rate) / F64(size * min(rate, 48_000))
  expect -16.0 <= kept <= 16_400.0
  if share_of_rate <= 0.375 { expect kept >= 16_368.0 }
  if share_of_rate >= 0.5 { expect kept <= 16.0 }
}

type LikelyRate = Int where 4000 <= it <= 768_000
type ToneSize = Int where 1 <= it <= 200

test "a tone of any pitch, at any rate, is converted to just that tone" (
  rate: LikelyRate,
  size: ToneSize,
  cycles: u8,
) {
  if rate != 48_000 {
    expect_only_the_tone(rate, Int(cycles) % (size / 2 + 1), size)
  }
}

test "tones are converted at the usual rates, and at those next to the radio's" {
  rate = each(4000, 8000, 11_025, 22_050, 32_000, 44_100, 47_999, 48_001, 88_200, 96_000, 192_000)
  for cycles in 0..=25 { expect_only_the_tone(rate, cycles, 50) }
}

test "a file at the highest possible rate is converted" {
  fastest = format(1, 8, rate: 768_000)
  [sample] = samples_in(file_of(fastest, [192, 192, 192])) else panic("it's a single sample long")
  expect (sample - 16_384).abs() <= 16
}

// A silent 16-bit mono file, whose header gives any rate at all.
fn silence_at(rate: u32, size: Size) -> List<u8> {
  var header = format(1, 16)
  header.store_le32(4, rate)
  file_of(header, List.filled(2 * size, u8(0)))
}

test "a second at 768,000 samples a second is read, and a higher rate is refused" {
  set_time_limit(120s)
  expect samples_in(silence_at(768_000, 768_000)).size == 48_000
  expect read(silence_at(768_001, 768_000)) fails :bad_format
  expect read(silence_at(4_000_000_001, 20_000_000)) fails :bad_format
  expect "{BadWav.bad_format}" == "the WAV file's format is missing or impossible"
}

fn expect_only_possible_rates(rate: u32) {
  file = silence_at(rate, 20)
  if 4000 <= rate <= 768_000 {
    expect samples_in(file).size == (20 * 48_000).ceil_div(rate)
  } else {
    expect read(file) fails :bad_format

    // It's refused from the header alone, so the size of the file can't make anyone wait.
    expect read(file[..36]) fails :bad_format
  }
}

test "a file is read if its rate is possible, and otherwise refused at once" (
  rate: u32,
  shift: u8,
) {
  expect_only_possible_rates(rate >> (shift % 24))
}

test "the possible rates end exactly at 4 kHz and 768 kHz" {
  expect_only_possible_rates(each(0, 3999, 4000, 768_000, 768_001, 0xffff_ffff))
}

test "a full-scale square wave is clipped where it overshoots, and doesn't wrap" {
  square = List.filled(40, u8(255)) + List.filled(40, u8(0))
  heard = samples_in(file_of(format(1, 8, rate: 24_000), square))
  expect heard[2..77].all(sample => sample > 28_000) and heard.has(32_767)
  expect heard[82..157].all(sample => sample < -28_000) and heard.has(-32_768)
}

// Python's wave module wrote this. It's 24-bit stereo at 44.1 kHz, with 1000 on the left and 3000
// on the right.
test "a file that another program wrote is read" {
  header =
    "524946463600000057415645666d7420100000000100020044ac000098090400060018006461746112000000"
  file = codec.from_hex(header + "00e80300b80b00e80300b80b00e80300b80b") else panic("it's hex")
  heard = samples_in(file)
  expect heard == [2000, 2000, 2000, 2000]
}

test "a file from a pipe, whose size was never filled in, is read to its end" {
  var file = write([1, 2, 3])
  file.store_le32(40, 0xffff_ffff)
  expect samples_in(file) == [1, 2, 3]
}

test "a file that can't be played says why" {
  expect read("ID3 and then an MP3") fails :not_a_wav
  expect read(file_of(format(2, 4), [1])) fails :unsupported_encoding
  expect read(file_of(format(1, 16, channels: 0), [1, 2])) fails :bad_format
  expect read(file_of(format(1, 16, rate: 1), [1, 2])) fails :bad_format
  expect read(file_of(format(1, 16)[..15], [1, 2])) fails :bad_format
  expect read(file_of(format(0xfffe, 16), [1, 2])) fails :bad_format
  expect read(chunk("RIFF", concat(["WAVE", chunk("data", [1, 2])]))) fails :bad_format
  expect read(write([])) fails :no_samples

  // This says that a 16-bit mono sample takes three bytes.
  var padded = format(1, 16)
  padded.store_le16(12, 3)
  expect read(file_of(padded, [1, 2, 3])) fails :bad_format

  whole = file_of(format(1, 16), [1, 2, 3, 4])
  for size in 12..whole.size { expect read(whole[..size]) fails :truncated }
}

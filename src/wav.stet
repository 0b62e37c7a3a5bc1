// Reads the WAV files that staff supply, and writes what the radio plays as one.
import ./resample { Rate, resample }
import ./sound { Sound }
import ./units { sample_rate }

must only panic explicitly

pub type BadWav = not_a_wav | truncated | bad_format | unsupported_encoding | no_samples

BadWav is Shown {
  fn text(self) -> Text {
    match self {
      :not_a_wav => "it isn't a WAV file"
      :truncated => "the WAV file is cut short"
      :bad_format => "the WAV file's format is missing or impossible"
      :unsupported_encoding => "the WAV file isn't 8, 16, 24 or 32-bit PCM, or 32-bit float"
      :no_samples => "the WAV file has no sound in it"
    }
  }
}

type Encoding = unsigned8 | signed | float32
type Width = Int where 1 <= it <= 4
type Channels = Int where 1 <= it <= 0xffff
data Format { encoding: Encoding, width: Width, channels: Channels, rate: Rate }

// Mixes the file's channels to mono, and converts it to the radio's sample rate.
pub fn read(file: [u8]) -> Sound fails BadWav {
  if not file.starts_with("RIFF") or file.slice(8, 12) != "WAVE".bytes { fail :not_a_wav }

  var format: Format? = none, rest = file[12..]
  loop {
    decreases rest.size

    size = Int(rest.le32(4) else fail :truncated)
    (name, following) = (rest[..4], rest[8..])
    if name == "data".bytes {
      known = format else fail :bad_format

      // A recorder that writes to a pipe can't go back to fill in the size.
      data = if size == 0xffff_ffff {
        following
      } else {
        following.slice(0, size) else fail :truncated
      }

      return resample(Sound(mix_down(data, known)), known.rate) catch _ { fail :no_samples }
    }

    if size + size % 2 > following.size { fail :truncated }
    if name == "fmt ".bytes { format = read_format(following[..size]) }
    rest = following[size + size % 2..]
  }
}

fn read_format(chunk: [u8]) -> Format fails BadWav {
  if chunk.size < 16 { fail :bad_format }

  // The "extensible" format has its real tag further on.
  tag = if chunk.load_le16(0) == 0xfffe {
    chunk.le16(24) else fail :bad_format
  } else {
    chunk.load_le16(0)
  }

  bits = chunk.load_le16(14)
  encoding: Encoding = match (tag, bits) {
    (1, 8) => :unsigned8
    (1, 16) | (1, 24) | (1, 32) => :signed
    (3, 32) => :float32
    else => fail :unsupported_encoding
  }

  channels = Channels.of(chunk.load_le16(2)) else fail :bad_format
  rate = Rate.of(chunk.load_le32(4)) else fail :bad_format
  if chunk.load_le16(12) != channels * (bits / 8) { fail :bad_format }
  Format { encoding, width: bits / 8, channels, rate }
}

fn mix_down(data: [u8], format: Format) -> List<i16> {
  stride = format.channels * format.width
  List.filled_by(data.size / stride, n => {
    var total = 0
    for channel in 0..format.channels {
      at = n * stride + channel * format.width
      total += decode(data[at..at + format.width], format.encoding)
    }

    i16(total / format.channels)
  })
}

// Returns the top 16 bits of a sample. A float can be past full scale, and is clipped.
fn decode(bytes: [u8], encoding: Encoding) -> i16 {
  match (encoding, bytes) {
    (:unsigned8, [byte]) => (i16(byte) - 128) * 256
    (:signed, [.., low, high]) => i16.wrap((u16(high) << 8) | u16(low))
    (:float32, [_, _, _, _]) => {
      level = F64(F32.from_bits(bytes.load_le32(0)))
      if level.is_nan() { 0 } else { i16((level * 32_768.0).to_int_clamped(-32_768, 32_767)) }
    }
    else => panic("read_format pairs each encoding with its width")
  }
}

pub data TooLongForWav {}

TooLongForWav is Shown {
  fn text(self) -> Text {
    "a WAV file can't hold more than 4 GB, which is about 12 hours"
  }
}

// A 16-bit mono file at the radio's sample rate.
pub fn write(samples: [i16]) -> List<u8> fails TooLongForWav {
  riff_size = u32.of(36 + 2 * samples.size) else fail TooLongForWav {}

  var file = concat(["RIFF", riff_size.le_bytes(), "WAVEfmt "])
  file.reserve(28 + 2 * samples.size)
  file.put_le32(16)  // The size of the format.
  file.put_le16(1)   // PCM.
  file.put_le16(1)   // Channels.
  file.put_le32(sample_rate)
  file.put_le32(2 * sample_rate)  // Bytes in a second.
  file.put_le16(2)                // Bytes in a sample.
  file.put_le16(16)               // Bits in a sample.
  file.extend("data")
  file.put_le32(riff_size - 36)
  for sample in samples { file.put_le16(u16.wrap(sample)) }
  file
}

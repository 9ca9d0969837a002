// The WAV format, for one channel of 16-bit samples.

pub const sample_rate = 44_100

// The header keeps the file's size in 32 bits, which is about 13 and a half hours.
pub const most_samples = (0xffff_ffff - 36) / 2

pub type SampleCount = Int where 0 <= it <= most_samples

pub fn header(sample_count: SampleCount) -> List<u8> {
  var bytes = copy "RIFF".bytes
  bytes.put_le32(u32(36 + 2 * sample_count))
  bytes.extend("WAVEfmt ")
  bytes.put_le32(16)  // the size of the fields below
  bytes.put_le16(1)   // plain PCM
  bytes.put_le16(1)   // channels
  bytes.put_le32(sample_rate)
  bytes.put_le32(2 * sample_rate)  // bytes a second
  bytes.put_le16(2)                // bytes a sample
  bytes.put_le16(16)               // bits a sample
  bytes.extend("data")
  bytes.put_le32(u32(2 * sample_count))
  bytes
}

// How many of a file's first bytes it takes to know a WAV.
pub const marks_size = 12

pub fn has_marks(start: [u8]) -> Bool {
  start.starts_with("RIFF") and start.slice(8, marks_size) == "WAVE".bytes
}

// Samples run from -1 to 1, and clip beyond that.
pub fn encode(samples: [F64]) -> List<u8> {
  claim result.size == 2 * samples.size

  var bytes = List<u8>()
  bytes.reserve(2 * samples.size)
  for sample in samples {
    bytes.put_le16(u16.wrap((sample * 32767.0).to_int_clamped(-32767, 32767)))
  }

  bytes
}

expect encode([0.0, 1.0, -1.0]) == [0, 0, 0xff, 0x7f, 0x01, 0x80]
expect header(most_samples).le32(4) == 0xffff_fffe

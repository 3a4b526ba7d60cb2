// This writes samples as a WAV file, in stereo and with sixteen bits.
import ../sound/waves { sample_rate }

const channels = 2
const sample_bytes = 2
const frame_bytes = channels * sample_bytes
const full_scale = 32_767.0
const loudest = 0.98

// A frame is a sample for each ear.
pub fn wav_header(frames: Int) -> List<u8> {
  var header = List<u8>()
  header.extend("RIFF")
  header.put_le32(u32(36 + frames * frame_bytes))
  header.extend("WAVEfmt ")
  header.put_le32(16)

  // Format 1 is plain whole numbers.
  header.put_le16(1)
  header.put_le16(channels)
  header.put_le32(sample_rate)
  header.put_le32(sample_rate * frame_bytes)
  header.put_le16(frame_bytes)
  header.put_le16(8 * sample_bytes)
  header.extend("data")
  header.put_le32(u32(frames * frame_bytes))
  header
}

pub fn peak_of(samples: [F32]) -> F64 {
  var peak = 0.0
  for sample in samples { peak = max(peak, F64(sample).abs()) }
  peak
}

// `peak` is the whole file's. If that would clip, all of it is turned down until it doesn't.
pub fn wav_frames(left: [F32], right: [F32], peak: F64) -> List<u8> {
  require left.size == right.size

  scale = full_scale * min(1.0, loudest / peak)
  var bytes = List<u8>()
  for i, sample in left {
    bytes.put_le16(to_bits(F64(sample) * scale))
    bytes.put_le16(to_bits(F64(right[i]) * scale))
  }

  bytes
}

fn to_bits(level: F64) -> u16 {
  u16.wrap(i16(level.round().to_int() else panic("a sample is a number")))
}

expect wav_frames([0.5, 0.0], [-0.25, 0.0], 0.5) == [0x00, 0x40, 0x00, 0xe0, 0, 0, 0, 0]
expect wav_frames([0.0], [0.0], 0.0) == [0, 0, 0, 0]

// These are 32,112 and −16,056.
expect wav_frames([2.0], [-1.0], peak_of([1.0, -2.0])) == [0x70, 0x7d, 0x48, 0xc1]

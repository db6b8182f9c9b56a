// Writes sound as a WAV file, in 16-bit stereo.

const bytes_per_frame = 4

// The samples run from -1 to 1, and any beyond that are clipped.
pub fn encode(left: [F32], right: [F32], sample_rate: u16) -> List<u8> {
  require left.size == right.size

  data_size = u32(left.size * bytes_per_frame)
  var file = List<u8>()
  file.extend("RIFF")
  file.put_le32(36 + data_size)
  file.extend("WAVEfmt ")
  file.put_le32(16)  // The size of the format's description.
  file.put_le16(1)   // Plain samples, with no compression.
  file.put_le16(2)   // Channels.
  file.put_le32(sample_rate)
  file.put_le32(u32(sample_rate) * bytes_per_frame)
  file.put_le16(bytes_per_frame)
  file.put_le16(16)  // Bits in a sample.
  file.extend("data")
  file.put_le32(data_size)
  for at in 0..left.size {
    file.put_le16(quantize(left[at]))
    file.put_le16(quantize(right[at]))
  }

  file
}

fn quantize(sample: F32) -> u16 {
  u16.wrap((F64(sample) * 32767.0).round().to_int_clamped(-32767, 32767))
}

test "a file has the standard header, and then the two ears in turn" {
  file = encode([1.0, -2.0], [0.0, 0.5], 44100)
  expect file[..4] == "RIFF".bytes and file.le32(4) == 44 and file[8..16] == "WAVEfmt ".bytes
  expect file[16..36] == [16, 0, 0, 0, 1, 0, 2, 0, 68, 172, 0, 0, 16, 177, 2, 0, 4, 0, 16, 0]
  expect file[36..40] == "data".bytes and file.le32(40) == 8
  expect file[44..] == [255, 127, 0, 0, 1, 128, 0, 64]
}

// Writes samples from -1 to 1 as a WAV file, in mono with 16 bits to a sample.

pub const sample_rate = 44_100

pub fn encode(samples: [F32]) -> List<u8> {
  data_size = u32(samples.size * 2)
  var bytes = List<u8>()
  bytes.extend("RIFF")
  bytes.put_le32(36 + data_size)
  bytes.extend("WAVEfmt ")
  bytes.put_le32(16)  // The size of the format's description, which follows.
  bytes.put_le16(1)   // The samples aren't compressed.
  bytes.put_le16(1)   // There's one channel.
  bytes.put_le32(sample_rate)
  bytes.put_le32(sample_rate * 2)  // The bytes in a second.
  bytes.put_le16(2)                // The bytes in a sample.
  bytes.put_le16(16)               // The bits in a sample.
  bytes.extend("data")
  bytes.put_le32(data_size)
  for sample in samples {
    bytes.put_le16(u16.wrap((F64(sample) * 32767.0).round().to_int_clamped(-32767, 32767)))
  }

  bytes
}

// WAV files for the tests, built from their fields.
import ./singers { tone }
import ./wav { Encoding, Format, Rate }

pub fn chunk(name: Str, body: [u8]) -> List<u8> {
  concat([name.bytes, u32(body.size).le_bytes(), body, List.filled(body.size % 2, u8(0))])
}

pub fn format_body(tag: u16, channels: u16, bits: u16, rate: Rate = 8000) -> List<u8> {
  var body = List<u8>()
  body.put_le16(tag)
  body.put_le16(channels)
  body.put_le32(u32(rate))
  body.put_le32(u32(rate) * u32(channels * bits / 8))
  body.put_le16(channels * bits / 8)
  body.put_le16(bits)
  body
}

pub fn riff(chunks: [List<u8>]) -> List<u8> { chunk("RIFF", concat(["WAVE", chunks.join([])])) }

// The fields can be anything, even what no recorder would write.
pub fn file_of(tag: u16, channels: u16, bits: u16, samples: [u8], rate: Rate = 8000) -> List<u8> {
  riff([chunk("fmt ", format_body(tag, channels, bits, rate)), chunk("data", samples)])
}

// A recording in any format, with full scale at 1. The channels of each sample come together.
pub fn recording(format: Format, samples: [F64]) -> List<u8> {
  Format { encoding, channels, rate } = format
  var stored = List<u8>()
  for sample in samples {
    bits = match encoding {
      :unsigned8 => u64(in_steps(sample, 8) + 128)
      :signed16 | :signed24 | :signed32 => u64.wrap(in_steps(sample, 8 * encoding.size))
      :float32 => u64(F32(sample).bits())
      :float64 => sample.bits()
    }

    stored.extend(bits.le_bytes()[..encoding.size])
  }

  file_of(u16(encoding.tag), u16(channels), u16(8 * encoding.size), stored, rate)
}

fn in_steps(sample: F64, bits: Int) -> Int {
  full_scale = 1 << (bits - 1)
  (sample * F64(full_scale)).to_int(-full_scale, full_scale - 1) else panic("it fits")
}

// Half a second of 440 Hz, at 8 kHz.
pub fn float_tone(height: F64, encoding: Encoding) -> List<u8> {
  recording(Format { encoding, channels: 1, rate: 8000 }, tone(440.0, height, 4000, 8000))
}

// A 16-bit recording of just these values, at 1,024 Hz. There a block lasts a second, and a batch
// of blocks is 16,384 samples.
pub fn pcm_file(values: [Int], channels: Int) -> List<u8> {
  format = Format { encoding: :signed16, channels, rate: 1024 }
  recording(format, values.map(value => F64(value) / 32768.0))
}

// An 8-bit mono recording that repeats `cycle`. At 1,024 Hz, a block lasts a second.
pub fn drone(cycle: [u8], length: Int, rate: Rate = 1024) -> List<u8> {
  file_of(1, 1, 8, List.filled_by(length, n => cycle[n % cycle.size]), rate)
}

// A 16-bit mono file, as `play` would write it but for its stamp.
pub fn wav_file(samples: [F32], rate: Rate = singers.rate) -> List<u8> {
  wav.header(rate, samples.size) + wav.encode(samples, 1.0)
}

// Reads back a file from `wav_file`, `play` or `base`.
pub fn samples_of(file: [u8]) -> List<F32> {
  file[44..44 + Int(file.load_le32(data_size_at))].load_le16s(value => {
    F32(i16.wrap(value)) / 32768.0
  })
}

// Where a plain header says how large the file is, and how large its samples are.
pub const riff_size_at = 4
pub const data_size_at = 40

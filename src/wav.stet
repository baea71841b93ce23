// Reads recordings from WAV files, and writes 16-bit mono ones. Samples are floats, with full scale
// at 1.

const header_size = 44
pub const stamp_size = 20

// A WAV file counts its bytes, and its bytes per second, in 32 bits. These are the most that fit in
// the files that we write.
pub const max_length = ((1 << 32) - 1 - (header_size - 8)) / 2
const max_rate = (1 << 31) - 1

pub type Rate = Int where 1 <= it <= max_rate
pub type Length = Int where 1 <= it <= max_length

// Float samples may pass full scale, and some programs even store them as 16-bit values. Anything
// larger than this isn't sound, and its energy could overflow.
const max_sample: F32 = 65536.0

// This is 600 dB below full scale. Anything fainter could round to zero in the transform.
const min_sample = 1e-30

pub table Encoding | tag: Int | size: Int {
  unsigned8        | 1        | 1
  signed16         | 1        | 2
  signed24         | 1        | 3
  signed32         | 1        | 4
  float32          | 3        | 4
  float64          | 3        | 8
}

pub table Problem | message: Str {
  not_wav         | "it isn't a WAV file"
  cut_short       | "the WAV file is cut short"
  undercounted    | "its header counts too few samples"
  bad_format      | "the WAV file's format is missing or impossible"
  unsupported     | "its samples aren't 8, 16, 24 or 32-bit PCM, or 32 or 64-bit floats"
  empty           | "it has no samples"
  too_long        | "it's too long to play back as a WAV file"
  bad_sample      | "it has a sample that isn't a number, or is far beyond full scale"
  channels_cancel | "its channels cancel each other, as they do with a miswired cable"
}

pub data Format { encoding: Encoding, channels: Int, rate: Rate } where 1 <= channels <= 0xffff

// The bytes that hold one sample of every channel.
pub fn Format.stride(self) -> Int { @channels * @encoding.size }

// Where a file's samples are, and how many each channel has.
pub data Contents { format: Format, offset: Size, length: Length }

// A chunk as its header gives it. Its `size` bytes follow the header, from `start` on.
data Chunk { name: List<u8>, start: Int, size: Int }

// A program that writes to a pipe doesn't know a chunk's size, and stores all ones.
const unknown_size = 0xffff_ffff

// Returns none if the file has no room for a chunk's header at this offset.
fn read_chunk<E>(at: Int, file_size: Size, read: fn(Int, Int) -> List<u8> fails E) -> Chunk? {
  if at > file_size - 8 { return none }
  var fields = read(at, 8)
  size = Int(fields.load_le32(4))
  fields.truncate(4)
  Chunk { name: fields, start: at + 8, size }
}

fn Chunk.fits_in(self, file_size: Size) -> Bool { @size <= file_size - @start }

// Where the next chunk begins. One of odd size is followed by a pad byte.
fn Chunk.end(self) -> Int { @start + @size + @size % 2 }

// Finds the samples without reading them. `read` is given an offset and a size inside the file.
pub fn locate<E>(file_size: Size, read: fn(Int, Int) -> List<u8> fails E) -> Contents {
  riff = read(0, min(file_size, 12))
  if riff.size < 12 or not (riff.starts_with("RIFF") and riff.ends_with("WAVE")) {
    fail Problem.not_wav
  }

  var at = 12, found: Format? = none
  loop {
    var chunk = read_chunk(at, file_size, read) else fail Problem.cut_short
    if chunk.size == unknown_size { chunk.size = file_size - chunk.start }
    if not chunk.fits_in(file_size) { fail Problem.cut_short }
    if chunk.name == "fmt ".bytes { found = parse_format(read(chunk.start, min(chunk.size, 40))) }
    if chunk.name == "data".bytes {
      format = found else fail Problem.bad_format
      if has_leftover(chunk.end(), file_size, format.rate * format.stride(), read) {
        fail Problem.undercounted
      }

      if chunk.size < format.stride() { fail Problem.empty }
      length = Length.of(chunk.size / format.stride()) else fail Problem.too_long
      return Contents { format, offset: chunk.start, length }
    }

    at = chunk.end()
  }
}

// Whether `least` bytes or more are left in the file, after the whole chunks that begin at `start`.
// These bytes may be samples, so a chunk only counts if its name is text and its own size fits. All
// ones is no special size here, since samples can look like that.
fn has_leftover<E>(
  start: Int,
  file_size: Size,
  least: Int,
  read: fn(Int, Int) -> List<u8> fails E,
) -> Bool {
  var at = start
  while file_size - at >= least {
    chunk = read_chunk(at, file_size, read) else return true
    if not chunk.fits_in(file_size) or not chunk.name.all(byte => byte is ' '..='~') { return true }
    at = chunk.end()
  }

  false
}

fn parse_format(chunk: [u8]) -> Format {
  if chunk.size < 16 { fail Problem.bad_format }

  // WAVE_FORMAT_EXTENSIBLE has the real tag further on.
  tag = chunk.le16(if chunk.load_le16(0) == 0xfffe { 24 } else { 0 }) else fail Problem.bad_format
  size = Int(chunk.load_le16(14)).ceil_div(8)
  encoding = Encoding.all.first_where(known => known.tag == tag and known.size == size)
    else fail Problem.unsupported
  channels = Int(chunk.load_le16(2))
  rate = Rate.of(chunk.load_le32(4)) else fail Problem.bad_format
  if channels == 0 or chunk.load_le16(12) != channels * size { fail Problem.bad_format }
  Format { encoding, channels, rate }
}

// Fills `samples` with the average of the channels.
pub simd fn Format.decode(self, bytes: [u8], edit samples: [F32]) {
  require bytes.size == samples.size * @stride()

  @encoding.as_constant(encoding => average(bytes, @channels, encoding, edit samples))
  if samples.count(sample => sample.abs() <= max_sample) < samples.size { fail Problem.bad_sample }
}

// Calls `use` with a constant, so that each encoding gets its own copy of a loop.
inline fn Encoding.as_constant<E>(self, use: fn(Encoding) fails E) {
  match self {
    :unsigned8 => use(:unsigned8)
    :signed16 => use(:signed16)
    :signed24 => use(:signed24)
    :signed32 => use(:signed32)
    :float32 => use(:float32)
    :float64 => use(:float64)
  }
}

// The sample at a position, counting those of every channel.
inline fn Encoding.load(self, bytes: [u8], at: Int) -> F64 {
  b = bytes[at * @size..at * @size + @size]
  match self {
    :unsigned8 => (F64(b[0]) - 128.0) / 128.0
    :signed16 => F64(i16.wrap(b.load_le16(0))) / 32768.0
    :signed24 => F64(i32.wrap((u32(b.load_le16(0)) << 8) | (u32(b[2]) << 24))) / 2147483648.0
    :signed32 => F64(i32.wrap(b.load_le32(0))) / 2147483648.0
    :float32 => F64(F32.from_bits(b.load_le32(0)))
    :float64 => F64.from_bits(b.load_le64(0))
  }
}

inline fn average(bytes: [u8], channels: Int, encoding: Encoding, edit samples: [F32]) {
  // Mono and stereo have loops of their own, which can be vectorized.
  if channels == 1 {
    for i in 0..samples.size { samples[i] = F32(above_silence(encoding.load(bytes, i))) }
    return
  }

  if channels == 2 {
    var too_loud = 0
    for i in 0..samples.size {
      (left, right) = (encoding.load(bytes, 2 * i), encoding.load(bytes, 2 * i + 1))
      if left.abs() > F64(max_sample) { too_loud += 1 }
      if right.abs() > F64(max_sample) { too_loud += 1 }

      // The sum starts from 0.0, as the loop below does, so two negative zeros give the same bits.
      samples[i] = F32(above_silence(0.0 + left + right) / 2.0)
    }

    if too_loud > 0 { fail Problem.bad_sample }
    return
  }

  for i in 0..samples.size {
    var total = 0.0
    for at in i * channels..(i + 1) * channels {
      sample = encoding.load(bytes, at)
      if sample.abs() > F64(max_sample) { fail Problem.bad_sample }
      total += sample
    }

    samples[i] = F32(above_silence(total) / F64(channels))
  }
}

// How well two channels agree. Over a whole recording, this adds up to less than zero if their
// average has under a tenth of their mean energy, since for each pair of samples,
//     10 * ((l + r) / 2)^2 - (l^2 + r^2) / 2 == (2l + r) * (l + 2r)
// So no rounding can tip channels that have exactly a tenth all along.
pub simd fn Format.agreement(self, bytes: [u8]) -> F64 {
  require @channels == 2

  var total = 0.0
  @encoding.as_constant(
    encoding => for i in 0..bytes.size / (2 * encoding.size) {
      (left, right) = (encoding.load(bytes, 2 * i), encoding.load(bytes, 2 * i + 1))
      total += above_silence(2.0 * left + right) * above_silence(left + 2.0 * right)
    }
  )

  total
}

// Raises a sample that's too faint to work with, so that it isn't taken for silence.
inline fn above_silence(sample: F64) -> F64 {
  if sample != 0.0 and sample.abs() < min_sample { min_sample.copysign(sample) } else { sample }
}

// The start of a 16-bit mono file, which has `extra` bytes after its samples.
pub fn header(rate: Rate, length: Length, extra: u8 = 0) -> List<u8> {
  // The very longest files can't count the extra bytes, so players never see them.
  riff_size = header_size - 8 + 2 * length
  var output = copy "RIFF".bytes
  output.put_le32(u32.of(riff_size + extra) else u32(riff_size))
  output.extend("WAVEfmt ")
  output.put_le32(16)
  output.put_le16(u16(Encoding.signed16.tag))
  output.put_le16(1)
  output.put_le32(u32(rate))
  output.put_le32(u32(2 * rate))
  output.put_le16(2)
  output.put_le16(16)
  output.extend("data")
  output.put_le32(u32(2 * length))
  output
}

// A chunk that follows the samples in the files that we write, to tell them from recordings.
// Players skip it. It has the length, since an editor may keep a chunk that it doesn't know.
pub fn stamp(length: Length) -> List<u8> {
  var output = copy "chmx".bytes
  output.put_le32(stamp_size - 8)
  output.extend("choirmix")
  output.put_le32(u32(length))
  output
}

pub spec fn has_stamp(file: [u8]) -> Bool {
  file.starts_with("RIFF")
    and file.size > 20
    and file[file.size - 20..file.size - 16] == "chmx".bytes
    and file[file.size - 12..file.size - 4] == "choirmix".bytes
}

// Whether a file is as we write one in all but its samples. `read` is as for `locate`.
pub fn is_stamped<E>(file_size: Size, read: fn(Int, Int) -> List<u8> fails E) -> Bool {
  length = Length.of((file_size - header_size - stamp_size) / 2) else return false
  start = read(0, header_size)
  rate = Rate.of(start.load_le32(24)) else return false
  end = header_size + 2 * length
  start == header(rate, length, stamp_size) and read(end, file_size - end) == stamp(length)
}

// The loudest sample that 16 bits can hold.
pub const max_output: F32 = 32767.0 / 32768.0

// Returns the samples, times `gain`, in 16 bits. The caller chooses a gain at which they fit.
pub simd fn encode(samples: [F32], gain: F32) -> List<u8> {
  var output = List.filled(2 * samples.size, u8(0))
  for i, sample in samples {
    rounded = (sample * gain * 32768.0).round_half_even().to_int_clamped(-32768, 32767)
    output.store_le16(2 * i, u16.wrap(rounded))
  }

  output
}

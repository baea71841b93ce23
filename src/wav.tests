import random
import ./wav_files { chunk, data_size_at, file_of, format_body, riff, riff_size_at }

fn samples_in(file: [u8]) -> List<F32> {
  contents = locate(file.size, (at, size) => copy file[at..at + size])
  var samples = List.filled(contents.length, F32(0))
  end = contents.offset + contents.length * contents.format.stride()
  contents.format.decode(file[contents.offset..end], edit samples)
  samples
}

test "every encoding has full scale at 1" {
  expect samples_in(file_of(1, 1, 8, [0, 192])) == [-1.0, 0.5]
  expect samples_in(file_of(1, 1, 16, [0, 0x80, 0, 0x40])) == [-1.0, 0.5]
  expect samples_in(file_of(1, 1, 24, [0, 0, 0x80, 0, 0x80, 0x40])) == [-1.0, 0.50390625]
  expect samples_in(file_of(1, 1, 32, [0, 0, 0, 0x80, 0, 0, 0, 0x40])) == [-1.0, 0.5]
  expect samples_in(file_of(3, 1, 32, F32(-1.5).bits().le_bytes())) == [-1.5]
  expect samples_in(file_of(3, 1, 64, F64(0.25).bits().le_bytes())) == [0.25]
}

test "channels are averaged" {
  expect samples_in(file_of(1, 2, 8, [192, 128, 0, 64])) == [0.25, -0.75]
}

test "a sample isn't lost, however faint it is or however nearly its channels cancel" {
  expect samples_in(file_of(3, 1, 64, F64(-5e-324).bits().le_bytes())) == [-1e-30]
  expect samples_in(file_of(3, 2, 32, [1, 0, 0, 0, 0, 0, 0, 0])) == [0.5e-30]
  expect samples_in(file_of(1, 2, 32, [1, 0, 0, 0x40, 0, 0, 0, 0xc0])) == [F32(-32).exp2()]
}

test "a sample far beyond full scale is refused, even if another channel cancels it" {
  channels: List<F32> = each([1e30, -1e30], [7e4, -6e4], [6e4, -7e4], [0.0, 1e30, -1e30])
  bytes = channels.flat_map(sample => copy sample.bits().le_bytes()[..])
  expect samples_in(file_of(3, u16(channels.size), 32, bytes)) fails Problem.bad_sample
}

test "an extensible format is read, and other chunks are skipped" {
  extension: List<u8> = [22, 0, 8, 0, 4, 0, 0, 0, 1, 0]
  format = format_body(0xfffe, 1, 8) + extension + List.filled(14, u8(0))
  file =
    riff([chunk("bext", "odd"), chunk("fmt ", format), chunk("data", [192]), chunk("LIST", "x")])
  expect samples_in(file) == [0.5]
}

test "a file that was written to a pipe is read to its end" {
  var file = file_of(1, 1, 8, [192, 64])
  file.store_le32(data_size_at, 0xffff_ffff)
  expect samples_in(file) == [0.5, -0.5]
}

test "each problem is named" {
  expect samples_in("ID3 and then an MP3") fails Problem.not_wav
  expect samples_in(riff([chunk("data", [1, 2])])) fails Problem.bad_format
  expect samples_in(file_of(1, 0, 16, [1, 2])) fails Problem.bad_format
  expect samples_in(file_of(7, 1, 8, [1, 2])) fails Problem.unsupported
  expect samples_in(file_of(1, 1, 16, [])) fails Problem.empty

  sample = each(F32.nan(), F32.infinity(), F32(-1e30))
  expect samples_in(file_of(3, 1, 32, sample.bits().le_bytes())) fails Problem.bad_sample
}

test "a file that's cut short anywhere is refused" {
  file = file_of(1, 1, 16, [1, 2, 3, 4])
  expect samples_in(file[..each(12..file.size)]) fails Problem.cut_short
}

const too_few = "its header counts too few samples"

// The file's bytes are `start`, and then zeros.
fn verdict(start: [u8], file_size: Size) -> Text {
  contents = locate(file_size, (at, size) => {
    expect at + size <= file_size
    List.filled_by(size, n => start.get(at + n) else 0)
  }) catch Problem(problem) {
    return problem.message
  }

  "{contents.length} samples"
}

fn drawn_name(edit rng: random.Rng) -> List<u8> {
  List.filled_by(4, _ => u8([0x20, 0x7e, 0x20 + rng.below(95)][rng.below(3)]))
}

// These bytes only just fail to be a chunk, by their name or by their size.
fn drawn_leftover(edit rng: random.Rng, size: Int) -> List<u8> {
  var name = drawn_name(edit rng), declared = max(size - 8, 0)
  match rng.below(3) {
    0 => name[rng.below(4)] = u8([0, 0x1f, 0x7f, 0x80, 0xff][rng.below(5)])
    1 => declared += 1
    else => declared = 0xffff_ffff
  }

  copy concat([name, u32(declared).le_bytes(), List.filled(size, u8(0))])[..size]
}

test "a drawn file is refused just if what isn't in a chunk could hold a second" (seed: u32) {
  var rng = random.new(seed)
  for _ in 0..20 {
    (channels, width, rate) = (1 + rng.below(3), 1 + rng.below(4), 1 + rng.below(30))
    second = rate * channels * width
    counted = rng.below(3 * second)
    var file = file_of(1, u16(channels), u16(8 * width), List.filled(counted, u8('a')), rate)
    file.store_le32(riff_size_at, u32([0, file.size - 8, 0xffff_ffff][rng.below(3)]))
    for _ in 0..rng.below(4) {
      file += chunk(drawn_name(edit rng).utf8_lossy(), List.filled(rng.below(2 * second), u8(0)))
    }

    leftover = [0, second - 1, second, rng.below(3 * second)][rng.below(4)]
    file += drawn_leftover(edit rng, leftover)
    length = counted / (channels * width)
    expect verdict(file, file.size)
      == if leftover >= second {
        too_few
      } else if length == 0 {
        "it has no samples"
      } else {
        "{length} samples"
      }
  }
}

test "the last chunk needn't have its pad byte" {
  file = file_of(1, 1, 8, [1, 2, 3]) + chunk("id3 ", List.filled(9001, u8(0)))
  expect verdict(file, file.size - 1) == "3 samples" and verdict(file, 47) == "3 samples"
}

test "a recording whose size has wrapped around is refused" {
  start = file_of(1, 2, 32, List.filled(each(0, 8, 80_000), u8(0)))
  expect verdict(start, start.size + (1 << 32)) == too_few
}

test "a recording too long to write back is refused" {
  var start = file_of(1, 1, 8, [])
  start.store_le32(data_size_at, max_length + 1)
  expect verdict(start, 44 + max_length + 1) == Problem.too_long.message
  expect verdict(start, 1 << 32) == too_few
}

test "what's written is a plain 16-bit file" (first: i16, second: i16) {
  samples = [F32(first) / 32768.0, F32(second) / 32768.0]
  body = concat([u16.wrap(first).le_bytes(), u16.wrap(second).le_bytes()])
  expect header(8000, 2) + encode(samples, 1.0) == file_of(1, 1, 16, body)
}

fn is_taken_for_ours(file: [u8]) -> Bool {
  is_stamped(file.size, (at, size) => copy file[at..at + size])
}

fn stamped_file() -> List<u8> {
  header(8000, 2, stamp_size) + encode([0.5, -0.5], 1.0) + stamp(2)
}

test "the stamp is an ordinary chunk, after the samples" {
  chunks = [chunk("fmt ", format_body(1, 1, 16)), chunk("data", [0, 0x40, 0, 0xc0])]
  expect stamped_file() == riff(chunks + [chunk("chmx", concat(["choirmix", u32(2).le_bytes()]))])
  expect is_taken_for_ours(stamped_file()) and not is_taken_for_ours(riff(chunks))
}

test "a change to anything but the samples makes a file someone else's" {
  var file = stamped_file()
  at = each(0..file.size)
  expect not is_taken_for_ours(file[..at]) and not is_taken_for_ours(file + [0])
  file[at] ^= 1
  expect is_taken_for_ours(file) == (44 <= at < 48)
}

test "the longest files are stamped too, and their sizes still fit" {
  (length, riff_size) =
    each((max_length - 10, 0xffff_fffe), (max_length - 9, 0xffff_ffec), (max_length, 0xffff_fffe))
  start = header(8000, length, stamp_size)
  expect start.load_le32(riff_size_at) == riff_size and start.load_le32(data_size_at) == 2 * length
  expect is_stamped(44 + 2 * length + stamp_size, (at, _) => if at == 0 {
    copy start
  } else {
    stamp(length)
  })
}

test "no change to a header makes the reader panic" (position: u8, byte: u8) {
  var file = file_of(3, 2, 32, List.filled(24, u8(0)))
  file[position % file.size] = byte
  _ = samples_in(file) catch Problem(_) { return }
}

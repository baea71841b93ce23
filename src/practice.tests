fn sample() -> Practice {
  block = Block { mix: [1, 2, 3], map: [0] }
  Practice { names: ["alto", "bass"], rate: 8000, length: 100, blocks: [block] }
}

fn with_checksum(body: [u8]) -> List<u8> { concat([body, crc.crc32(0, body).le_bytes()]) }

test "a practice file reads back" { expect Practice.decode(sample().encode()) == sample() }

test "any flipped bit is noticed" {
  var file = sample().encode()
  file[each(magic.size..file.size)] ^= u8(1) << each(0..8)
  expect Practice.decode(file) fails :damaged
}

test "a file that's cut short anywhere is refused" {
  file = sample().encode()
  expect Practice.decode(file[..each(magic.size..file.size)]) fails :damaged
}

test "files of other kinds are refused, even with a good checksum" {
  expect Practice.decode("RIFF") fails :not_practice
  expect Practice.decode(with_checksum("CHOIRMIX and nonsense")) fails :damaged
}

test "a block is added when the last sample needs it" {
  expect block_count(8000, 1) == 1 and block_count(8000, 15 * 512) == 1
  expect block_count(8000, 15 * 512 + 1) == 2
}

test "a practice file with marks reads back" {
  song = Practice {
    ..sample(),
    marks: [Mark { name: "B", sample: 0 }, Mark { name: "A", sample: 99 }],
  }

  expect Practice.decode(song.encode()) == song
}

const first_version: [u8] = embed "../test/first-version.choir"

test "a song with no marks is written just as the first version wrote it" {
  expect Practice.decode(first_version).encode() == first_version
}

// These have no rules, so they can be written with any marks.
data ForgedMark { name: Text, sample: Int }

data Forged is Bytes {
  names: List<Text>,
  rate: Int,
  length: Int,
  blocks: List<Block>,
  marks: List<ForgedMark>,
}

fn forged(marks: [(Str, Int)]) -> List<u8> {
  Practice { names, rate, length, blocks, .. } = sample()
  song = Forged {
    names,
    rate,
    length,
    blocks,
    marks: marks.map(((name, at)) => ForgedMark { name, sample: at }),
  }

  with_checksum(concat([magic, bytes.encode(song)]))
}

test "marks that pack wouldn't write are damage, even with a good checksum" {
  expect Practice.decode(forged([("A", 0), ("B", 99)])).marks.size == 2
  second = each(("A", 6), ("B", 5), ("B", 4), ("B", 100), ("\u{1b}[2J", 6), ("", 6))
  expect Practice.decode(forged([("A", 5), second])) fails :damaged
  expect Practice.decode(forged([("A", -1)])) fails :damaged
}

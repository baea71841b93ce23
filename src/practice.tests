fn sample() -> Practice {
  block = Block { mix: [1, 2, 3], map: [0] }
  Practice { names: ["alto", "bass"], rate: 8000, length: 100, blocks: [block] }
}

fn with_checksum(body: [u8]) -> List<u8> { concat([body, crc.crc32(0, body).le_bytes()]) }

test "a practice file reads back" { expect Practice.decode(sample().encode()) == sample() }

test "any flipped bit is noticed" {
  var file = sample().encode()
  file[each(magic.size..file.size)] ^= u8(1) << each(0..8)
  expect Practice.decode(file) fails :damaged
}

test "a file that's cut short anywhere is refused" {
  file = sample().encode()
  expect Practice.decode(file[..each(magic.size..file.size)]) fails :damaged
}

test "other files are refused, even with a good checksum" {
  expect Practice.decode("RIFF") fails :not_practice
  expect Practice.decode(with_checksum("CHOIRMIX and nonsense")) fails :damaged
}

test "a block is added when the last sample needs it" {
  expect block_count(8000, 1) == 1 and block_count(8000, 15 * 512) == 1
  expect block_count(8000, 15 * 512 + 1) == 2
}

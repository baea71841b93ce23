import cursor/bits

type Field { value: u8, length: Int } where 0 <= length <= 8

test "the bytes are those that cursor/bits writes, and they read back" (fields: List<Field>) {
  var written = List<Bool>(), reference = bits.Writer.new()
  for Field { value, length } in fields {
    put(edit written, value, length)
    reference.put(value, length)
  }

  stored = pack(written)
  expect stored == reference.finish()

  unpacked = unpack(stored)
  var input = Reader(unpacked)
  for Field { value, length } in fields {
    expect input.number(length) == Int(value) % (1 << length)
  }

  expect input.number(8) fails OutOfBits {}
}

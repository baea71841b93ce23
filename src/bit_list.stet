// Stores a list of bits in bytes, from the highest bit of each. cursor/bits has the same format,
// but its writer has no claims, so it can't be used to prove that a map reads back.

// The lowest `length` bits of a number, from the highest down.
pub spec fn digits(value: Int, length: Int) -> [Bool] {
  decreases length
  claim result.size == max(length, 0)

  if length <= 0 { [] } else { digits(value / 2, length - 1) + [value % 2 == 1] }
}

pub inline fn put(edit bits: List<Bool>, value: Int, length: Int) {
  require value >= 0, 0 <= length <= 8

  claim bits == old bits + digits(value, length)

  for place in reverse 0..length {
    invariant bits == old bits + digits(value >> place, length - place)

    bits.push((value >> place) % 2 == 1)
  }
}

pub spec fn bit_at(bytes: [u8], at: Int) -> Bool {
  0 <= at < 8 * bytes.size and (bytes[at / 8] >> (7 - at % 8)) & 1 == 1
}

// The bytes begin with these bits, and have no byte to spare.
pub spec fn stores(bytes: [u8], bits: [Bool]) -> Bool {
  bytes.size == (bits.size + 7) / 8 and every at, bit in bits { bit_at(bytes, at) == bit }
}

// Fills the last byte with zeros.
pub fn pack(bits: [Bool]) -> List<u8> {
  claim stores(result, bits)

  List.filled_by(bits.size.ceil_div(8), index => byte_at(bits, 8 * index))
}

inline fn byte_at(bits: [Bool], start: Int) -> u8 {
  claim every k in 0..8 {
    ((result >> (7 - k)) & 1 == 1) == (bits.get(start + k) else false)
  }

  var byte = u8(0)
  for k in 0..8 { byte |= u8(bits.get(start + k) else false) << (7 - k) }
  byte
}

pub fn unpack(bytes: [u8]) -> List<Bool> {
  claim result.size == 8 * bytes.size and every at, bit in result { bit == bit_at(bytes, at) }

  List.filled_by(8 * bytes.size, at => (bytes[at / 8] >> (7 - at % 8)) & 1 == 1)
}

// `rest` is the bits that haven't been read.
pub type Reader { pub readonly rest: [Bool] }

pub data OutOfBits {}

pub fn Reader.new(bits: [Bool]) -> Reader { Reader { rest: bits } }

pub inline fn Reader.bit(edit self) -> Bool {
  claim succeeds == ((old @rest).size > 0)
  claim if succeeds { old @rest == [result] + @rest }

  bit = @rest.first() else fail OutOfBits {}
  @rest = @rest[1..]
  bit
}

pub inline fn Reader.number(edit self, length: Int) -> Int {
  require 0 <= length <= 8

  claim succeeds == ((old @rest).size >= length)
  claim if succeeds {
    0 <= result < 1 << length and old @rest == digits(result, length) + @rest
  }

  claim every next in 0..1 << length {
    if digits(next, length).is_prefix_of(old @rest) { succeeds and result == next }
  }

  var value = 0
  for done in 0..length {
    invariant 0 <= value < 1 << done and old @rest == digits(value, done) + @rest

    value = 2 * value + Int(@bit())
  }

  value
}

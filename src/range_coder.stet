// An adaptive binary range coder, which stores a predictable bit in much less than a bit.
//
// The output is the digits of a number in base 256. Each bit narrows the range that the number is
// in, and a digit is written whenever the range has become too narrow for it to change, except by a
// carry. Trailing zeros are left out, so any bytes at all can be decoded.

const chance_bits = 15
const certain = 1 << chance_bits
const min_range = 1 << 24

// What's been learned about one kind of bit. It learns quickly at first, since each block starts
// afresh.
pub type Model { chance_of_zero: Chance = certain / 2, seen: Seen = 0 }

type Chance = u16 where 0 < it < certain
type Seen = u8 where it <= 62

pub fn Model.new() -> Model { Model {} }

inline fn Model.learn(edit self, bit: Bool) {
  shift = (@seen + 2).bit_width() - 1
  chance = @chance_of_zero
  @chance_of_zero = if bit {
    chance - (chance >> shift)
  } else {
    chance + ((certain - chance) >> shift)
  }

  @seen = min(@seen + 1, 62)
}

// Where a range divides. A zero takes the part below.
inline fn Model.divide(self, range: u32) -> u32 { (range >> chance_bits) * u32(@chance_of_zero) }

pub type Encoder { output: List<u8>, low: u64 = 0, range: u32 = 0xffff_ffff }

pub fn Encoder.new() -> Encoder { Encoder { output: [] } }

pub inline fn Encoder.put(edit self, edit model: Model, bit: Bool) {
  @narrow(model.divide(@range), bit)
  model.learn(bit)
}

// Stores a bit that's as likely to be 0 as 1.
pub inline fn Encoder.put_even(edit self, bit: Bool) { @narrow(@range / 2, bit) }

inline fn Encoder.narrow(edit self, boundary: u32, bit: Bool) {
  @low += if bit { u64(boundary) } else { 0 }
  @range = if bit { @range - boundary } else { boundary }
  while @range < min_range {
    @write_digit()
    @range <<= 8
  }
}

fn Encoder.write_digit(edit self) {
  if @low >= 1 << 32 {
    for edit digit in reverse @output {
      digit +%= 1
      if digit != 0 { break }
    }
  }

  @output.push(u8.wrap(@low >> 24))
  @low = (@low & 0xff_ffff) << 8
}

pub fn Encoder.finish(take self) -> List<u8> {
  // One more digit, rounded up, is enough to land inside the range.
  @low += min_range - 1
  @write_digit()
  while @output.last() == 0 { _ = @output.pop() }
  take @output
}

// `offset` is how far the number is above the bottom of the range.
pub type Decoder { input: [u8], at: Size = 0, offset: u32 = 0, range: u32 = 0xffff_ffff }

pub fn Decoder.new(input: [u8]) -> Decoder {
  var decoder = Decoder { input }
  for _ in 0..4 { decoder.read_digit() }
  decoder
}

pub inline fn Decoder.get(edit self, edit model: Model) -> Bool {
  bit = @narrow(model.divide(@range))
  model.learn(bit)
  bit
}

pub inline fn Decoder.get_even(edit self) -> Bool { @narrow(@range / 2) }

inline fn Decoder.narrow(edit self, boundary: u32) -> Bool {
  bit = @offset >= boundary
  @offset -= if bit { boundary } else { 0 }
  @range = if bit { @range - boundary } else { boundary }
  while @range < min_range {
    @read_digit()
    @range <<= 8
  }

  bit
}

// The shift only loses bits if the input wasn't made by an Encoder.
inline fn Decoder.read_digit(edit self) {
  @offset = (@offset <<% 8) | u32(@input.get(@at) else 0)
  @at += 1
}

// Compresses one block of the mix, with loss.
//
// A bin is stored as a multiple of its frame's step, from -127 to 127, and stands for
// (multiple × step)², with the multiple's sign. So weak bins are stored more finely than strong
// ones, and a quiet part is still there when it's turned up. A block is a byte for each frame's
// step, and then the range-coded multiples, a row at a time from the lowest bin. A block that's all
// zeros takes no bytes.
import ./mdct { Hop, Row, block_frames, hush_energy }
import ./range_coder { Decoder, Encoder, Model }

pub type Quality = Int where 1 <= it <= 10

const max_multiple = 127

// The steps are an eighth of an octave apart. The finest loses less than a 16-bit sample does.
const steps: List<F32> = List.filled_by(256, code => F32((F64(code) / 8.0 - 8.0).exp2()))

type Multiples = [i8; block_frames]

pub fn encode(rows: [Row], quality: Quality) -> List<u8> {
  var codes = choose_steps(rows, quality), multiples = quantize(rows, steps_of(codes))
  while refine_lost_frames(rows, multiples, edit codes) {
    multiples = quantize(rows, steps_of(codes))
  }

  if multiples.all(row => is_zero(row)) { return [] }
  concat([codes, encode_multiples(multiples)])
}

// Returns none if the block is too short to hold its steps.
pub simd fn decode(stored: [u8], hop: Hop) -> List<Row>? {
  var rows = List.filled(hop, [F32(0); block_frames])
  if stored.is_empty() { return rows }

  step = steps_of(try stored.slice(0, block_frames))
  decode_multiples(stored[block_frames..], hop, (bin, multiples) => {
    for lane in 0..block_frames { rows[bin][lane] = value_of(multiples[lane], step[lane]) }
  })

  rows
}

inline fn value_of(multiple: i8, step: F32) -> F32 {
  root = F32(multiple) * step
  root * root.abs()
}

fn steps_of(codes: [u8]) -> Row {
  var step = [F32(0); block_frames]
  for lane in 0..block_frames { step[lane] = steps[codes[lane]] }
  step
}

// Each frame gets the finest step that keeps within two limits. The first is on its highest
// multiple, which sets how exact a clean tone is. The second is on the sum of its multiples, so
// that hiss doesn't take more bits than singing does.
simd fn choose_steps(rows: [Row], quality: Quality) -> [u8; block_frames] {
  var highest = [F32(0); block_frames], total = [F32(0); block_frames]
  for row in rows {
    for lane in 0..block_frames {
      root = row[lane].abs().sqrt()
      highest[lane] = if root > highest[lane] { root } else { highest[lane] }
      total[lane] += root
    }
  }

  var codes = [u8(0); block_frames]
  for lane in 0..block_frames {
    least = max(highest[lane] / F32(8 * quality), total[lane] / F32(384 * quality))
    codes[lane] = u8(steps.partition_point(step => step < least))
  }

  codes
}

// A noise with every pitch at once, such as a clap, can get a step that's larger than all its bins.
// So this gives a finer step to each frame whose error is over a quarter of its energy, unless it's
// only a hush. Returns whether there were any. The finest step leaves none.
simd fn refine_lost_frames(
  rows: [Row],
  multiples: [Multiples],
  edit codes: [u8; block_frames],
) -> Bool {
  require multiples.size == rows.size

  step = steps_of(codes)
  var energy = [F32(0); block_frames], error = [F32(0); block_frames]
  for bin, row in rows {
    for lane in 0..block_frames {
      miss = row[lane] - value_of(multiples[bin][lane], step[lane])
      energy[lane] += row[lane] * row[lane]
      error[lane] += miss * miss
    }
  }

  hush = F32(hush_energy) * F32(rows.size)
  var found = false
  for lane in 0..block_frames {
    if energy[lane] > hush and 4.0 * error[lane] > energy[lane] {
      codes[lane] -= 1
      found = true
    }
  }

  found
}

simd fn quantize(rows: [Row], step: Row) -> List<Multiples> {
  var multiples = List.filled(rows.size, [i8(0); block_frames])
  for bin, row in rows {
    for lane in 0..block_frames {
      // Rounding down a little more often than up saves more in bits than it adds in error.
      root = (row[lane].abs().sqrt() / step[lane] + 0.4).copysign(row[lane])
      multiples[bin][lane] = i8(root.to_int_clamped(-max_multiple, max_multiple))
    }
  }

  multiples
}

inline fn is_zero(multiples: Multiples) -> Bool { multiples == [i8(0); block_frames] }

// A multiple's size is coded as its number of bits, in unary, and then the bits below the highest.
const max_width = 7
const context_count = 16

type Models {
  row_is_zero: [Model; 3] = [Model.new(); 3],
  is_wider: [[Model; max_width]; context_count] = [[Model.new(); max_width]; context_count],
  second_bit: [[Model; max_width]; context_count] = [[Model.new(); max_width]; context_count],
}

// The sizes of the multiples in the row being coded and the two below it, which predict the next
// one. Each has two spare lanes before its first frame, and one after its last.
type Neighbors { current: Sizes = no_sizes, below: Sizes = no_sizes, far_below: Sizes = no_sizes }
type Sizes = [u8; block_frames + 3]

const no_sizes: Sizes = [u8(0); block_frames + 3]

inline fn Neighbors.row_context(self) -> Int {
  Int(@below == no_sizes) + Int(@far_below == no_sizes)
}

inline fn Neighbors.context(self, lane: Int) -> Int {
  near = 3 * Int(@current[lane + 1]) + 2 * Int(@current[lane]) + 2 * Int(@below[lane + 2])
  far = Int(@below[lane + 1]) + Int(@below[lane + 3]) + Int(@far_below[lane + 2])

  // Squaring gives two contexts for each doubling.
  min(u32((near + far) * (near + far)).bit_width(), context_count - 1)
}

inline fn Neighbors.note(edit self, lane: Int, size: u8) { @current[lane + 2] = size }

inline fn Neighbors.next_row(edit self) {
  @far_below = @below
  @below = @current
  @current = no_sizes
}

fn encode_multiples(rows: [Multiples]) -> List<u8> {
  var encoder = Encoder.new(), models = Models {}, neighbors = Neighbors {}
  for row in rows {
    neighbors.next_row()
    encoder.put(edit models.row_is_zero[neighbors.row_context()], is_zero(row))
    if is_zero(row) { continue }

    for lane, multiple in row {
      size = u8(multiple.abs())
      put_size(edit encoder, edit models, neighbors.context(lane), size)
      if size != 0 { encoder.put_even(multiple < 0) }
      neighbors.note(lane, size)
    }
  }

  encoder.finish()
}

// Calls `visit` with each row that isn't all zeros.
inline fn decode_multiples(stored: [u8], hop: Hop, visit: fn(Int, Multiples)) {
  var decoder = Decoder(stored), models = Models {}, neighbors = Neighbors {}
  for bin in 0..hop {
    neighbors.next_row()
    if decoder.get(edit models.row_is_zero[neighbors.row_context()]) { continue }

    var row = [i8(0); block_frames]
    for lane in 0..block_frames {
      size = get_size(edit decoder, edit models, neighbors.context(lane))
      if size != 0 {
        row[lane] = if decoder.get_even() { -i8(size) } else { i8(size) }
      }

      neighbors.note(lane, size)
    }

    visit(bin, row)
  }
}

inline fn put_size(edit encoder: Encoder, edit models: Models, context: Int, size: u8) {
  width = size.bit_width()
  for known in 0..min(width + 1, max_width) {
    encoder.put(edit models.is_wider[context][known], width > known)
  }

  if width < 2 { return }
  encoder.put(edit models.second_bit[context][width - 2], (size >> (width - 2)) & 1 == 1)
  for place in reverse 0..width - 2 { encoder.put_even((size >> place) & 1 == 1) }
}

inline fn get_size(edit decoder: Decoder, edit models: Models, context: Int) -> u8 {
  var width = 0
  while width < max_width and decoder.get(edit models.is_wider[context][width]) { width += 1 }
  if width < 2 { return u8(width) }

  var size = 2 + u8(decoder.get(edit models.second_bit[context][width - 2]))
  for _ in 2..width { size = 2 * size + u8(decoder.get_even()) }
  size
}

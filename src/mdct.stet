// The modified discrete cosine transform, between samples and frequency bins.
//
// A frame covers two hops of samples, overlaps each neighbor by one, and has as many bins as a hop
// has samples. The transform is orthonormal, so a bin's square is its energy. It works on a block
// of 16 frames at once, with one frame in each vector lane, so that the FFT needs no shuffles.
import math { pi, tau }

pub const block_frames = 16

// One bin, in each frame of a block.
pub type Row = [F32; block_frames]

// A bin's mean energy in a hush, which is sound at 60 dB below full scale.
pub const hush_energy = 1e-6

pub type Hop = Int where 64 <= it <= 8192 and it.is_power_of_two()

// Returns a hop of 42 to 83 ms at the usual rates, which tells apart the harmonics of held notes.
pub fn hop_for(rate: Int) -> Hop {
  var hop: Hop = 64
  while hop < 8192 and hop * 24 < rate { hop *= 2 }
  hop
}

// How many samples a block's frames touch.
pub fn block_span(hop: Hop) -> Int { (block_frames + 1) * hop }

// This rules out an infinity or a NaN, so that silence times a factor is still silence.
type Factor = F32 where -1.0 <= it <= 1.0

// A point on the unit circle, `angle` radians clockwise from 1.
data Turn { re: Factor, im: Factor }

fn Turn.new(angle: F64) -> Turn { Turn { re: F32(angle.cos()), im: F32(-angle.sin()) } }

data ComplexRow { re: Row, im: Row }

const zeros: Row = [F32(0); block_frames]

pub type Transform {
  pub readonly hop: Hop,
  window: List<Factor>,  // the rising half, which includes the transform's scale
  twists: List<Turn>,
  roots: List<Turn>,
  bit_reversed: List<u16>,
}

pub fn Transform.new(hop: Hop) -> Transform {
  size = F64(hop)
  Transform {
    hop,
    window: List.filled_by(hop, n => {
      F32((pi * (F64(n) + 0.5) / (2.0 * size)).sin() * (2.0 / size).sqrt())
    }),
    twists: List.filled_by(hop / 2, n => Turn(pi * (F64(n) + 0.125) / size)),
    roots: List.filled_by(hop / 4, n => Turn(tau * F64(n) / (size / 2.0))),
    bit_reversed: List.filled_by(hop / 2, n => u16(n).reverse_bits() >> (18 - hop.bit_width())),
  }
}

pub spec fn has_no_samples(samples: [F32], frame: Int, hop: Hop) -> Bool {
  every n, sample in samples {
    if frame * hop <= n < (frame + 2) * hop { sample == 0.0 }
  }
}

pub spec fn has_no_bins(rows: [Row], frame: Int) -> Bool {
  0 <= frame < block_frames and every row in rows { row[frame] == 0.0 }
}

spec fn ComplexRow.is_zero(self, frame: Int) -> Bool {
  0 <= frame < block_frames and @re[frame] == 0.0 and @im[frame] == 0.0
}

// Returns a row for each bin.
pub simd fn Transform.forward(self, samples: [F32]) -> List<Row> {
  require samples.size == block_span(@hop)

  claim result.size == @hop

  // A frame whose samples are all zero has nothing in any bin, whatever the other frames hold.
  claim every frame in 0..block_frames {
    if has_no_samples(samples, frame, @hop) { has_no_bins(result, frame) }
  }

  hop = @hop
  half = hop / 2
  var rows = List.filled(hop, zeros)

  // Window each frame and fold it in half. Going 16 rows at a time keeps them in the cache.
  for start in 0..half by 16 {
    invariant rows.size == hop and every frame in 0..block_frames {
      if has_no_samples(samples, frame, hop) { has_no_bins(rows, frame) }
    }

    for lane in 0..block_frames {
      early = samples[lane * hop..(lane + 1) * hop]
      late = samples[(lane + 1) * hop..(lane + 2) * hop]
      for n in start..start + 16 {
        mirror = hop - 1 - n
        rows[half + n][lane] = early[n] * @window[n] - early[mirror] * @window[mirror]
        rows[half - 1 - n][lane] = -late[n] * @window[mirror] - late[mirror] * @window[n]
      }
    }
  }

  @cosine_transform(edit rows)
  rows
}

// Returns the mean square of a block's samples. Its first and last hops are shared with its
// neighbors, by the window. The bins' energy would be up to 4% off, depending on a tone's pitch and
// phase.
pub simd fn Transform.mean_square(self, samples: [F32]) -> F64 {
  require samples.size == block_span(@hop)

  var middle = [0.0; 16], ends = [0.0; 16]
  for start in @hop..block_frames * @hop by 16 {
    for lane, sample in samples[start..start + 16] { middle[lane] += F64(sample).powi(2) }
  }

  for start in 0..@hop by 16 {
    for lane in 0..16 {
      n = start + lane
      (early, late) = (samples[n] * @window[n], samples[samples.size - 1 - n] * @window[n])
      ends[lane] += F64(early).powi(2) + F64(late).powi(2)
    }
  }

  (middle.sum() + ends.sum() * F64(@hop) / 2.0) / F64(block_frames * @hop)
}

// Returns the sum of the block's frames. Its first and last hops are incomplete, until those of the
// neighboring blocks are added to them.
pub simd fn Transform.inverse(self, take rows: List<Row>) -> List<F32> {
  require rows.size == @hop

  hop = @hop
  half = hop / 2
  @cosine_transform(edit rows)
  var samples = List.filled(block_span(hop), F32(0))
  for start in 0..half by 16 {
    for lane in 0..block_frames {
      for n in start..start + 16 {
        mirror = hop - 1 - n
        (early, late) = (rows[half + n][lane], rows[half - 1 - n][lane])
        samples[lane * hop + n] += early * @window[n]
        samples[lane * hop + mirror] -= early * @window[mirror]
        samples[(lane + 1) * hop + n] -= late * @window[mirror]
        samples[(lane + 1) * hop + mirror] -= late * @window[n]
      }
    }
  }

  samples
}

// The DCT-IV, which is its own inverse apart from scale, by a complex FFT of half the size.
simd fn Transform.cosine_transform(self, edit rows: [Row]) {
  require rows.size == @hop

  claim every frame in 0..block_frames {
    if has_no_bins(old rows, frame) { has_no_bins(rows, frame) }
  }

  var points = List.filled(@hop / 2, ComplexRow { re: zeros, im: zeros })
  for n, twist in @twists {
    point = ComplexRow { re: rows[2 * n], im: rows[@hop - 1 - 2 * n] }
    points[@bit_reversed[n]] = point.turned(twist)
  }

  var span = 1
  while span < points.size {
    invariant every frame in 0..block_frames {
      if has_no_bins(old rows, frame) {
        every known in points { known.is_zero(frame) }
      }
    }

    root_step = @roots.size / span
    for start in 0..points.size by 2 * span {
      for n in 0..span {
        even = points[start + n]
        odd = points[start + span + n].turned(@roots[n * root_step])
        points[start + n] = even.plus(odd, 1.0)
        points[start + span + n] = even.plus(odd, -1.0)
      }
    }

    span *= 2
  }

  for n, twist in @twists {
    invariant every frame in 0..block_frames {
      if has_no_bins(old rows, frame) { has_no_bins(rows, frame) }
    }

    point = points[n].turned(twist)
    rows[2 * n] = point.re
    for lane in 0..block_frames { rows[@hop - 1 - 2 * n][lane] = -point.im[lane] }
  }
}

inline fn ComplexRow.turned(self, turn: Turn) -> ComplexRow {
  claim every frame in 0..block_frames {
    if @is_zero(frame) { result.is_zero(frame) }
  }

  var re = zeros, im = zeros
  for lane in 0..block_frames {
    re[lane] = @re[lane] * turn.re - @im[lane] * turn.im
    im[lane] = @re[lane] * turn.im + @im[lane] * turn.re
  }

  ComplexRow { re, im }
}

inline fn ComplexRow.plus(self, other: ComplexRow, sign: Factor) -> ComplexRow {
  claim every frame in 0..block_frames {
    if @is_zero(frame) and other.is_zero(frame) { result.is_zero(frame) }
  }

  var re = zeros, im = zeros
  for lane in 0..block_frames {
    re[lane] = @re[lane] + sign * other.re[lane]
    im[lane] = @im[lane] + sign * other.im[lane]
  }

  ComplexRow { re, im }
}

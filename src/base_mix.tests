import random

type Multiple = i8 where it >= -max_multiple

// Peaks of `height` every 20 bins, over noise that's 40 dB lower.
fn harmonics(height: F64) -> List<Row> {
  var rng = random.new(1), rows = List.filled(256, [F32(0); block_frames])
  for bin in 0..rows.size {
    for edit value in rows[bin] {
      value = F32(rng.normal() * if bin % 20 == 10 { height } else { height / 100.0 })
    }
  }

  rows
}

fn decibels_above_error(rows: [Row], quality: Quality) -> F64 {
  decoded = decode(encode(rows, quality), rows.size) else panic("it was just encoded")
  var signal = 0.0, error = 0.0
  for bin, row in rows {
    for lane, value in row {
      signal += F64(value).powi(2)
      error += F64(value - decoded[bin][lane]).powi(2)
    }
  }

  10.0 * (signal / error).log10()
}

test "the bins' multiples read back exactly" (placed: List<(u8, u8, Multiple)>) {
  var rows = List.filled(64, [i8(0); block_frames])
  for (bin, lane, multiple) in placed { rows[bin % 64][lane % 16] = multiple }

  var decoded = List.filled(64, [i8(0); block_frames])
  decode_multiples(encode_multiples(rows), 64, (bin, row) => decoded[bin] = row)
  expect decoded == rows
}

test "the error is as small at any loudness" {
  expect decibels_above_error(harmonics(each(0.05, 1.0, 1e9)), 5) > 30.0
}

// Noise up to some pitch, of an even or a random size, with a tone that may be lost in it or far
// above it. The noise is from 80 dB below full scale to 20 dB above.
fn drawn_frame(edit rng: random.Rng, hop: Hop) -> List<F64> {
  (height, is_even) = (10.0.pow(5.0 * rng.float() - 4.0), rng.chance(0.3))
  width = hop >> rng.below(4)
  var bins = List.filled(hop, 0.0)
  for edit value in bins[..width] {
    value = height * if is_even { 1.0 } else { rng.normal() }
  }

  bins[rng.below(hop)] += height * 10.0.pow(4.0 * rng.float() - 1.0)
  bins
}

// Silence has an error as large as the sound, so no such frame can be dropped either.
test "every frame that's within 60 dB of full scale is 6 dB above its error" (
  seed: u32,
  quality: Quality,
) {
  var rng = random.new(seed)
  hop: Hop = 64 << rng.below(8)
  frames = List.filled_by(block_frames, _ => drawn_frame(edit rng, hop))
  var rows = List.filled(hop, [F32(0); block_frames])
  for lane, bins in frames {
    for bin, value in bins { rows[bin][lane] = F32(value) }
  }

  decoded = decode(encode(rows, quality), hop) else panic("it was just encoded")
  for lane, bins in frames {
    var signal = 0.0, error = 0.0
    for bin, value in bins {
      signal += value.powi(2)
      error += (value - F64(decoded[bin][lane])).powi(2)
    }

    if signal / F64(hop) > 1.001e-6 { expect error < 0.251 * signal }
  }
}

test "a higher quality is larger and more exact" {
  rows = harmonics(1.0)
  quality = each(1..10)
  expect encode(rows, quality).size < encode(rows, quality + 1).size
  expect decibels_above_error(rows, quality) < decibels_above_error(rows, quality + 1)
}

test "hiss that's only a hush takes no bytes at the lowest quality" {
  var rng = random.new(1), rows = List.filled(2048, [F32(0); block_frames])
  for edit row in rows {
    for edit value in row { value = F32(0.0009 * rng.normal()) }
  }

  expect encode(rows, 1).is_empty()
}

test "silence takes no bytes, and decodes as silence" {
  expect encode(harmonics(0.0), 5).is_empty()
  expect decode([], 256) == harmonics(0.0)
}

test "any bytes decode to finite values, unless they're too few" (stored: List<u8>) {
  match decode(stored, 64) {
    some(rows) => expect rows.all(row => row.all(value => value.is_finite()))
    none => expect 0 < stored.size < block_frames
  }
}

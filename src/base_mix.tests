import random

type Level = i8 where it >= -max_level

// Peaks of `height` every 20 bins, over noise that's 40 dB lower.
fn harmonics(height: F64) -> List<Row> {
  var rng = random.new(1), rows = List.filled(256, [F32(0); block_frames])
  for bin in 0..rows.size {
    for edit value in rows[bin] {
      value = F32(rng.normal() * if bin % 20 == 10 { height } else { height / 100.0 })
    }
  }

  rows
}

fn decibels_above_error(rows: [Row], quality: Quality) -> F64 {
  decoded = decode(encode(rows, quality), rows.size) else panic("it was just encoded")
  var signal = 0.0, error = 0.0
  for bin, row in rows {
    for lane, value in row {
      signal += F64(value).powi(2)
      error += F64(value - decoded[bin][lane]).powi(2)
    }
  }

  10.0 * (signal / error).log10()
}

test "levels read back exactly" (placed: List<(u8, u8, Level)>) {
  var rows = List.filled(64, [i8(0); block_frames])
  for (bin, lane, level) in placed { rows[bin % 64][lane % 16] = level }

  var decoded = List.filled(64, [i8(0); block_frames])
  decode_levels(encode_levels(rows), 64, (bin, row) => decoded[bin] = row)
  expect decoded == rows
}

test "the error is as small at any loudness" {
  expect decibels_above_error(harmonics(each(0.05, 1.0, 1e9)), 5) > 30.0
}

test "a higher quality is larger and more exact" {
  rows = harmonics(1.0)
  quality = each(1..10)
  expect encode(rows, quality).size < encode(rows, quality + 1).size
  expect decibels_above_error(rows, quality) < decibels_above_error(rows, quality + 1)
}

test "silence takes no bytes, and decodes as silence" {
  expect encode(harmonics(0.0), 5).is_empty()
  expect decode([], 256) == harmonics(0.0)
}

test "any bytes decode to finite values, unless they're too few" (stored: List<u8>) {
  match decode(stored, 64) {
    some(rows) => expect rows.all(row => row.all(value => value.is_finite()))
    none => expect 0 < stored.size < block_frames
  }
}

fn energies_with(bin: Int, frame: Int, value: F32) -> Energies {
  var rows = List.filled(2048, [F32(0); block_frames])
  rows[bin][frame] = value
  measure(rows, 2048)
}

// The tiles don't depend on the mean square.
fn measured_with(bin: Int, frame: Int, value: F32) -> Measured {
  Measured { energies: energies_with(bin, frame, value), mean_square: 1.0 }
}

test "the bands cover every bin once" {
  hop = each(64, 512, 2048, 8192)
  edges = List.filled_by(band_count + 1, band => band_edge(band, hop))
  expect edges.is_sorted() and edges[0] == 0 and edges[band_count] == hop
}

test "at 44.1 kHz, no band is empty and the last starts near 10 kHz" {
  expect 9000 < band_edge(band_count - 1, 2048) * 22_050 / 2048 < 11_000
}

// They're part of the file format, and the first version's file only reaches the lower half.
test "the bands are where the first version put them" {
  edges = List.filled_by(band_count, band => band_edge(band, 2048))
  expect [120, 121, 150, 200, 255].map(band => edges[band]) == [120, 122, 180, 378, 894]
  expect edges.sum() == 58_336
}

test "a bin's energy goes to its own tile, and counts for more in the treble" {
  low = energies_with(5, 3, 2.0)
  expect low[5][3] == 4.0 and low.count(row => row.any(energy => energy > 0.0)) == 1
  expect energies_with(48, 0, 2.0)[48][0] == 4.0 and energies_with(96, 0, 2.0)[96][0] == 8.0
  expect energies_with(2047, 0, 2.0)[255][0] == 32.0
}

test "a faint part isn't silent, and a silent one is" {
  tiles =
    Tiles.of([measured_with(5, 3, 1e9), measured_with(5, 3, 1e-9), measured_with(5, 3, 0.0)], 2048)
  expect [0, 1, 2].map(part => Int(tiles.energy(part, whole_block))) == [1 << 36, 1, 0]

  (early, late) = whole_block.halves(:time)
  expect tiles.energy(1, early) == 1 and tiles.energy(1, late) == 0
}

test "a bin whose square is too small for a float isn't silent" {
  faint = measured_with(each(0, 300, 2047), 3, each(1e-25, -1e-45))
  tiles = Tiles.of([measured_with(0, 0, each(0.0, 1e9)), faint], 2048)
  expect tiles.energy(1, whole_block) > 0
}

test "a block can be all silence" {
  expect Tiles.of([measured_with(0, 0, 0.0)], 2048).energy(0, whole_block) == 0
}

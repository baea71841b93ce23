import ./sample_tiles { tiles_where }

// The low bands, and then the high ones.
fn two_cells(precision: Precision) -> Layout {
  Layout.grow(area => if area == grid.whole_block { :split(:pitch) } else { :keep(precision) })
}

// The first part is everywhere, the second is louder but only low, and the third is silent.
fn trio() -> Tiles {
  tiles_where(3, (part, band, _) => [1.0, if band < 64 { 3.0 } else { 0.0 }, 0.0][part])
}

test "each cell has the shares of its own area" {
  cells = ShareMap.measure(two_cells(:fine), trio()).cells
  expect cells.map(cell => (cell.area.band, cell.area.end_band)) == [(0, 64), (64, 128)]
  expect cells[0].shares.of_part == [8, 24, 0] and cells[1].shares.of_part == [32, 0, 0]
}

test "the format, worked by hand" {
  // Split (1) in pitch (1), and keep (0) both halves as coarse (10). The first cell has 1 of 4
  // quarters (01) and 3 of the other 3 (11). The second has all 4 (111).
  expect ShareMap.measure(two_cells(:coarse), trio()).encode() == [0b11_010_010, 0b01_11_111_0]
}

test "a map reads back, but not if it's too short or too long" {
  map = ShareMap.measure(two_cells(each(Precision.all)), trio())
  stored = map.encode()
  expect ShareMap.decode(stored, 3) == map
  expect ShareMap.decode(stored[..stored.size - 1], 3) is none
  expect ShareMap.decode(stored + [0], 3) is none
}

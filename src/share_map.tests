import ./sample_tiles { map_of, tiles_where }

// The low bands, and then the high ones.
fn two_cells(precision: Precision) -> Layout {
  Layout.grow(area => if area == grid.whole_block { :split(:pitch) } else { :keep(precision) })
}

// The first part is everywhere, the second is louder but only low, and the third is silent.
fn trio() -> Tiles {
  tiles_where(3, (part, band, _) => [1.0, if band < 128 { 3.0 } else { 0.0 }, 0.0][part])
}

test "each cell has the shares of its own area" {
  cells = map_of(two_cells(:fine), trio()).cells
  expect cells.map(cell => (cell.area.band, cell.area.end_band)) == [(0, 128), (128, 256)]
  expect cells[0].shares.of_part == [8, 24, 0] and cells[1].shares.of_part == [32, 0, 0]
}

test "a part's sound follows whoever holds the cells that it's in" {
  follows = map_of(two_cells(:fine), trio()).follows
  expect follows.map(shares => shares.of_part) == [[20, 12, 0], [8, 24, 0], [0, 0, 32]]
}

test "the format, worked by hand" {
  // Split (1) in pitch (1), and keep (0) both halves as coarse (10). The first cell has 1 of 4
  // quarters (01) and 3 of the other 3 (11). The second has all 4 (111). Then come the parts'
  // `follows`: 20 of 32 (10100) and 12 of 12 (1111), 8 of 32 (01000) and 24 of 24 (11111), and 0 of
  // 32 twice.
  expect map_of(two_cells(:coarse), trio()).encode()
    == [0b11_010_010, 0b01_11_111_1, 0b0100_1111, 0b01000_111, 0b11_00000_0, 0b0000_0000]
}

test "a map reads back, but not if it's too short or too long" {
  map = map_of(two_cells(each(Precision.all)), trio())
  stored = map.encode()
  expect ShareMap.decode(stored, 3) == map
  expect ShareMap.decode(stored[..stored.size - 1], 3) is none
  expect ShareMap.decode(stored + [0], 3) is none
}

import random
import ./sample_tiles { map_of, tiles_where }
import ./share_map { Cell, ShareMap }

fn maps_of(tiles: Tiles) -> List<ShareMap> { propose(tiles).map(layout => map_of(layout, tiles)) }

fn finest_cells(tiles: Tiles) -> List<Cell> { maps_of(tiles)[price_count - 1].cells }

// Three parts, of random energies in a patch of 4 frames by 4 bands, and silent in the other bands.
fn patchy(seed: Int) -> Tiles {
  var rng = random.new(seed)
  tiles_where(3, (_, band, frame) => if band < 4 and frame < 4 { rng.float().powi(4) } else { 0.0 })
}

// What one cell costs, adding up its error a tile at a time.
fn plain_cell_cost(tiles: Tiles, area: Area, precision: Precision, price: F64) -> F64 {
  energies = List.filled_by(tiles.parts(), part => tiles.energy(part, area))
  of_part = shares.Shares.of(energies, precision).of_part
  counts = of_part.map(share => u8(share * precision.slices / 32))
  bits = step_code(area, :keep(precision)).1 + shares.stored_bits(counts, precision.slices)
  var cost = price * F64(bits)
  for soloist, weight in part_weights(tiles) {
    for part, energy in energies {
      wanted = if part == soloist { 1.0 } else { 0.0 }
      cost += F64(weight) * (F64(of_part[soloist]) / 32.0 - wanted).powi(2) * F64(energy)
    }
  }

  cost
}

// Tries every way to cut the area.
fn plain_best(tiles: Tiles, area: Area, price: F64, edit known: Map<Area, F64>) -> F64 {
  if known.get(area) is some(cost) { return cost }

  var best = F64.infinity()
  for precision in Precision.all {
    best = min(best, plain_cell_cost(tiles, area, precision, price))
  }

  if tiles.energy(0, area) > 0 {
    for axis in Axis.all {
      if not area.can_split(axis) { continue }
      (first, second) = area.halves(axis)
      halves =
        plain_best(tiles, first, price, edit known) + plain_best(tiles, second, price, edit known)
      best = min(best, halves + price * F64(step_code(area, :split(axis)).1))
    }
  }

  known[area] = best
  best
}

test "each layout costs as little as a plain search can find" {
  tiles = patchy(each(1..4))
  layouts = propose(tiles)
  for lane in [0, 5, 10, 15] {
    price = F64(prices[lane])
    var cost = 0.0, known = Map<Area, F64>()
    for (area, step) in layouts[lane].nodes {
      cost += match step {
        :keep(precision) => plain_cell_cost(tiles, area, precision, price)
        :split(_) => price * F64(step_code(area, step).1)
      }
    }

    expect cost.is_near(plain_best(tiles, grid.whole_block, price, edit known), 1e-5)
  }
}

test "shares that barely change are merged into one cell, at any price" {
  var rng = random.new(1)
  tiles = tiles_where(2, (part, _, _) => [1.0, 3.0][part] * (1.0 + 0.05 * rng.float()))
  expect maps_of(tiles).all(map => map.cells.size == 1)
  expect finest_cells(tiles)[0].shares.of_part == [8, 24]
}

test "the bits go where the parts collide" {
  // Below band 64 the parts keep apart, and above it they're tangled.
  var rng = random.new(1)
  tiles = tiles_where(2, (part, band, _) => {
    if band >= 64 { rng.float().powi(4) } else if band / 32 == part { 1.0 } else { 0.0 }
  })

  cells = finest_cells(tiles)
  expect cells.count(cell => cell.area.band < 64) == 2 and cells.size > 500
  expect maps_of(tiles).map(map => map.encode().size).is_sorted()
}

test "a resting part has no share, even in the coarsest map" {
  (parts, resting) = each((2, 0), (2, 1), (3, 1), (3, 2))
  entry = each(1, 7, 15)
  tiles = tiles_where(parts, (part, _, frame) => if part == resting and frame < entry {
    0.0
  } else {
    1.0
  })

  for map in maps_of(tiles) {
    expect map.cells.all(cell => cell.area.frame >= entry or cell.shares.of_part[resting] == 0)
  }
}

// Each part has a bit for each frame, which is set if it rests there.
test "no map merges a rest with singing, whoever rests and whenever" (rests: [u16; 4], seed: u8) {
  var rng = random.new(seed)
  tiles = tiles_where(4, (part, band, frame) => {
    if (rests[part] >> frame) & 1 == 1 or band >= 8 { 0.0 } else { 0.01 + rng.float().powi(4) }
  })

  for map in maps_of(tiles) {
    for Cell { area, shares } in map.cells {
      for frame in area.frame..area.end_frame {
        is_resting = rests.map(frames => (frames >> frame) & 1 == 1)
        if area.band >= 8 or is_resting.all(rests_here => rests_here) { continue }
        expect every part, share in shares.of_part { share == 0 or not is_resting[part] }
      }
    }
  }
}

test "silence, or one part alone, is one cell" {
  energy = each(0.0, 1.0)
  expect finest_cells(tiles_where(each(1, 3), (part, _, _) => if part == 0 {
    energy
  } else {
    0.0
  })).size == 1
}

// One block's map of which part holds what share, at each time and pitch.
import ./bit_list { Reader }
import ./grid { Area, Tiles, band_count, is_silent }
import ./layout { Layout, Step, cells_at }
import ./mdct { block_frames }
import ./shares { Energy, PartCount, Precision, Shares, whole }

pub data Cell { area: Area, shares: Shares }

// There's a cell for each area that the layout keeps, in the same order. `follows` says, for
// each part, how much of its sound in the block answers to each part's volume. If the separation
// were perfect, it would all answer to its own. The cells can't show that, so it's measured while
// the recordings are at hand.
pub type ShareMap {
  layout: Layout,
  pub readonly cells: List<Cell>,
  pub readonly follows: List<Shares>,
}
  claim fills(@cells, @layout.nodes)
  // Every tile is in exactly one cell.
  claim every band in 0..band_count {
    every frame in 0..block_frames { @cells.count(cell => cell.area.holds(band, frame)) == 1 }
  }

// The areas that a layout keeps, each with its precision.
spec fn kept(nodes: [(Area, Step)]) -> [(Area, Precision)] {
  (area, step) = nodes.last() else return []
  kept(nodes[..nodes.size - 1]) + if step is :keep(precision) { [(area, precision)] } else { [] }
}

spec fn fills(cells: [Cell], nodes: [(Area, Step)]) -> Bool {
  cells.size == kept(nodes).size
    and every i, cell in cells { kept(nodes)[i] == (cell.area, cell.shares.precision) }
}

proof fn same_cover(cells: [Cell], nodes: [(Area, Step)], band: Int, frame: Int) {
  require fills(cells, nodes)

  claim cells.count(cell => cell.area.holds(band, frame)) == cells_at(nodes, band, frame)

  if nodes.last() is some((_, step)) {
    fewer = if step is :keep(_) { cells[..cells.size - 1] } else { cells }
    same_cover(fewer, nodes[..nodes.size - 1], band, frame)
  }
}

fn ShareMap.new(
  take layout: Layout,
  take cells: List<Cell>,
  take follows: List<Shares>,
) -> ShareMap {
  proved require fills(cells, layout.nodes)

  claim result.layout == old layout and result.cells == old cells and result.follows == old follows

  prove every band in 0..band_count {
    every frame in 0..block_frames {
      cells.count(cell => cell.area.holds(band, frame)) == cells_at(layout.nodes, band, frame)
    }
  } by {
    same_cover(cells, layout.nodes, band, frame)
  }

  ShareMap { layout, cells, follows }
}

// A part that's silent throughout the cell has no share of it, unless all are silent.
spec fn respects_silence(cell: Cell, tiles: Tiles) -> Bool {
  cell.shares.of_part.size == tiles.of_part.size and every part in 0..tiles.of_part.size {
    if is_silent(tiles, part, cell.area) and cell.shares.of_part[part] != 0 {
      every other in 0..tiles.of_part.size { is_silent(tiles, other, cell.area) }
    }
  }
}

// The shares come from the tiles alone, so they keep the rules whatever layout was proposed.
pub fn ShareMap.measure(take layout: Layout, tiles: Tiles) -> ShareMap {
  claim every cell in result.cells { respects_silence(cell, tiles) }

  var cells = List<Cell>()
  for at, (area, step) in layout.nodes {
    invariant fills(cells, layout.nodes[..at])

    if step is :keep(precision) { cells.push(measure_cell(area, precision, tiles)) }
  }

  faint = faint_energy(tiles)
  follows = List.filled_by(tiles.parts(), part => measure_follows(part, cells, tiles, faint))
  ShareMap(layout, cells, follows)
}

fn measure_cell(area: Area, precision: Precision, tiles: Tiles) -> Cell {
  claim respects_silence(result, tiles)
  claim result.area == area and result.shares.precision == precision

  energies = List.filled_by(tiles.parts(), part => tiles.energy(part, area))
  Cell { area, shares: Shares.of(energies, precision) }
}

// A part with less energy than this is taken to be room noise, with nothing to separate. It's 30 dB
// below the choir, or a hush.
fn faint_energy(tiles: Tiles) -> F64 {
  choir = List.filled_by(tiles.parts(), part => F64(tiles.energy(part, grid.whole_block))).sum()
  max(choir / 1000.0, tiles.hush)
}

fn measure_follows(part: Int, cells: [Cell], tiles: Tiles, faint: F64) -> Shares {
  var followed = List.filled(tiles.parts(), 0)
  if F64(tiles.energy(part, grid.whole_block)) > faint {
    for cell in cells {
      energy = tiles.energy(part, cell.area)
      for other, share in cell.shares.of_part { followed[other] += energy * share }
    }
  } else {
    followed[part] = whole
  }

  Shares.of(followed.map(amount => Energy(amount / whole)), :fine)
}

pub fn ShareMap.encode(self) -> List<u8> {
  var output = List<Bool>()
  @layout.write(edit output)
  for cell in @cells { cell.shares.write(edit output) }
  for shares in @follows { shares.write(edit output) }
  bit_list.pack(output)
}

// Returns none if there are too few bytes, or too many.
pub fn ShareMap.decode(stored: [u8], parts: PartCount) -> ShareMap? {
  bits = bit_list.unpack(stored)
  var input = Reader(bits)
  map = ShareMap.read(edit input, parts) catch _ { return none }
  if input.rest.size < 8 { map } else { none }
}

fn ShareMap.read(edit input: Reader, parts: PartCount) -> ShareMap {
  layout = Layout.read(edit input)
  var cells = List<Cell>()
  for at, (area, step) in layout.nodes {
    invariant fills(cells, layout.nodes[..at])

    if step is :keep(precision) {
      cells.push(Cell { area, shares: Shares.read(edit input, parts, precision) })
    }
  }

  var follows = List<Shares>()
  for _ in 0..parts { follows.push(Shares.read(edit input, parts, :fine)) }
  ShareMap(layout, cells, follows)
}

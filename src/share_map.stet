// One block's map of which part holds what share, at each time and pitch.
part proofs/share_map

import ./bit_list { Reader, stores }
import ./grid { Area, Tiles, band_count, is_silent }
import ./layout { Layout, Step, cells_at }
import ./mdct { block_frames, hush_energy }
import ./shares { Energy, PartCount, Precision, Shares, max_parts, whole }

pub data Cell { area: Area, shares: Shares }

// There's a cell for each area that the layout keeps, in the same order. `follows` says, for
// each part, how much of its sound in the block answers to each part's volume. If the separation
// were perfect, it would all answer to its own. The cells can't show that, so it's measured while
// the recordings are at hand.
pub type ShareMap {
  layout: Layout,
  pub readonly cells: List<Cell>,
  pub readonly follows: List<Shares>,
}
  claim fills(@cells, @layout.nodes) and have_same_parts(@cells, @follows)
  // Every tile is in exactly one cell.
  claim every band in 0..band_count {
    every frame in 0..block_frames { @cells.count(cell => cell.area.holds(band, frame)) == 1 }
  }

// The areas that a layout keeps, each with its precision.
spec fn kept(nodes: [(Area, Step)]) -> [(Area, Precision)] {
  (area, step) = nodes.last() else return []
  kept(nodes[..nodes.size - 1]) + if step is :keep(precision) { [(area, precision)] } else { [] }
}

spec fn fills(cells: [Cell], nodes: [(Area, Step)]) -> Bool {
  cells.size == kept(nodes).size
    and every i, cell in cells { kept(nodes)[i] == (cell.area, cell.shares.precision) }
}

spec fn have_same_parts(cells: [Cell], follows: [Shares]) -> Bool {
  1 <= follows.size <= max_parts
    and every cell in cells { cell.shares.of_part.size == follows.size }
    and are_fine(follows, follows.size)
}

fn ShareMap.new(
  take layout: Layout,
  take cells: List<Cell>,
  take follows: List<Shares>,
) -> ShareMap {
  proved require fills(cells, layout.nodes) and have_same_parts(cells, follows)

  claim result.layout == old layout and result.cells == old cells and result.follows == old follows

  prove every band in 0..band_count {
    every frame in 0..block_frames {
      cells.count(cell => cell.area.holds(band, frame)) == cells_at(layout.nodes, band, frame)
    }
  } by {
    same_cover(cells, layout.nodes, band, frame)
  }

  ShareMap { layout, cells, follows }
}

// A part that's silent throughout the cell has no share of it, unless all are silent.
pub spec fn respects_silence(cell: Cell, tiles: Tiles) -> Bool {
  cell.shares.of_part.size == tiles.of_part.size and every part in 0..tiles.of_part.size {
    if is_silent(tiles, part, cell.area) and cell.shares.of_part[part] != 0 {
      every other in 0..tiles.of_part.size { is_silent(tiles, other, cell.area) }
    }
  }
}

// The shares come from the tiles alone, so they keep the rules whatever layout was proposed.
// `mean_squares` says how loud each part is in the block, with every pitch counting alike.
pub fn ShareMap.measure(take layout: Layout, tiles: Tiles, mean_squares: [F64]) -> ShareMap {
  require mean_squares.size == tiles.of_part.size

  claim result.follows.size == tiles.of_part.size
  claim every cell in result.cells { respects_silence(cell, tiles) }

  var cells = List<Cell>()
  for (area, step) in layout.nodes {
    if step is :keep(precision) { cells.push(measure_cell(area, precision, tiles)) }
  }

  faint = faint_limit(mean_squares)
  follows = List.filled_by(
    tiles.parts(),
    part => measure_follows(part, cells, tiles, mean_squares[part] > faint),
  )
  ShareMap(layout, cells, follows)
}

fn measure_cell(area: Area, precision: Precision, tiles: Tiles) -> Cell {
  claim respects_silence(result, tiles)
  claim result.area == area and result.shares.precision == precision

  energies = List.filled_by(tiles.parts(), part => tiles.energy(part, area))
  Cell { area, shares: Shares.of(energies, precision) }
}

// A part whose mean square is no more than this is taken to be room noise, with nothing to
// separate. It's 30 dB below the choir, or a hush. The tiles can't tell, since they count the
// treble for more.
fn faint_limit(mean_squares: [F64]) -> F64 { max(mean_squares.sum() / 1000.0, hush_energy) }

fn measure_follows(part: Int, cells: [Cell], tiles: Tiles, is_judged: Bool) -> Shares {
  claim result.of_part.size == tiles.of_part.size and result.precision is :fine

  var followed = List.filled(tiles.parts(), 0)
  if is_judged and tiles.energy(part, grid.whole_block) > 0 {
    for cell in cells {
      energy = tiles.energy(part, cell.area)
      for other, share in cell.shares.of_part { followed[other] += energy * share }
    }
  } else {
    followed[part] = whole
  }

  Shares.of(followed.map(amount => Energy(amount / whole)), :fine)
}

// The bits that store a map.
pub spec fn ShareMap.code(self) -> [Bool] {
  @layout.code() + cells_code(@cells) + follows_code(@follows)
}

spec fn cells_code(cells: [Cell]) -> [Bool] { cells.flat_map(cell => cell.shares.code()) }
spec fn follows_code(follows: [Shares]) -> [Bool] { follows.flat_map(shares => shares.code()) }

pub fn ShareMap.encode(self) -> List<u8> {
  claim stores(result, @code())

  var output = List<Bool>()
  @layout.write(edit output)
  for at, cell in @cells {
    invariant output == @layout.code() + cells_code(@cells[..at])

    cell.shares.write(edit output)
  }

  for at, shares in @follows {
    invariant output == @layout.code() + cells_code(@cells) + follows_code(@follows[..at])

    shares.write(edit output)
  }

  bit_list.pack(output)
}

// Returns none if there are too few bytes, or too many.
pub fn ShareMap.decode(stored: [u8], parts: PartCount) -> ShareMap? {
  // A checksum stops accidents, but anyone can give a bad map a good one.
  claim never panics
  claim terminates

  claim if result is some(map) { map.follows.size == parts }
  claim every map: ShareMap {
    if map.follows.size == parts and stores(stored, map.code()) { result == map }
  }

  bits = bit_list.unpack(stored)
  var input = Reader(bits)
  map = ShareMap.read(edit input, parts) catch _ { return none }
  if input.rest.size < 8 { map } else { none }
}

pub proof fn reads_back(map: ShareMap) {
  claim ShareMap.decode(map.encode(), map.follows.size) == map
}

fn ShareMap.read(edit input: Reader, parts: PartCount) -> ShareMap {
  claim if succeeds { result.follows.size == parts }
  claim every map: ShareMap {
    if map.follows.size == parts and map.code().is_prefix_of(old input.rest) {
      succeeds and result == map and old input.rest == map.code() + input.rest
    }
  }

  layout = Layout.read(edit input)
  cells = read_cells(edit input, layout.nodes, parts)
  ShareMap(layout, cells, read_follows(edit input, parts))
}

spec fn are_next(cells: [Cell], bits: [Bool], nodes: [(Area, Step)], parts: Int) -> Bool {
  fills(cells, nodes)
    and every cell in cells { cell.shares.of_part.size == parts }
    and cells_code(cells).is_prefix_of(bits)
}

fn read_cells(edit input: Reader, nodes: [(Area, Step)], parts: PartCount) -> List<Cell> {
  claim if succeeds {
    fills(result, nodes) and every cell in result { cell.shares.of_part.size == parts }
  }

  claim every cells: List<Cell> {
    if are_next(cells, old input.rest, nodes, parts) {
      succeeds and result == cells and old input.rest == cells_code(cells) + input.rest
    }
  }

  var found = List<Cell>()
  for at, (area, step) in nodes {
    invariant fills(found, nodes[..at])
      and every cell in found { cell.shares.of_part.size == parts }
    invariant every cells: List<Cell> {
      if are_next(cells, old input.rest, nodes, parts) {
        found.is_prefix_of(cells) and old input.rest == cells_code(found) + input.rest
      }
    }

    :keep(precision) = step else continue
    prove kept(nodes).get(found.size) == (area, precision) by { kept_goes_on(nodes, at + 1) }
    prove every cells: List<Cell> {
      if are_next(cells, old input.rest, nodes, parts) {
        found.size < cells.size
          and cells[found.size].area == area
          and cells[found.size].shares.is_next(input.rest, parts, precision)
      }
    } by {
      prove cells == found + [cells[found.size]] + cells[found.size + 1..]
    }

    found.push(Cell { area, shares: Shares.read(edit input, parts, precision) })
  }

  found
}

spec fn are_fine(follows: [Shares], parts: Int) -> Bool {
  every shares in follows { shares.of_part.size == parts and shares.precision is :fine }
}

fn read_follows(edit input: Reader, parts: PartCount) -> List<Shares> {
  claim if succeeds { result.size == parts and are_fine(result, parts) }
  claim every follows: List<Shares> {
    if follows.size == parts
        and are_fine(follows, parts)
        and follows_code(follows).is_prefix_of(old input.rest) {
      succeeds and result == follows and old input.rest == follows_code(follows) + input.rest
    }
  }

  var found = List<Shares>()
  for part in 0..parts {
    invariant every follows: List<Shares> {
      if follows.size == parts
          and are_fine(follows, parts)
          and follows_code(follows).is_prefix_of(old input.rest) {
        found == follows[..part] and old input.rest == follows_code(found) + input.rest
      }
    }

    prove every follows: List<Shares> {
      if follows.size == parts
          and are_fine(follows, parts)
          and follows_code(follows).is_prefix_of(old input.rest) {
        follows[part].is_next(input.rest, parts, :fine)
      }
    }

    found.push(Shares.read(edit input, parts, :fine))
  }

  found
}

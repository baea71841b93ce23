// How a block's grid is cut into cells: a tree, in which each area is either kept as one cell or
// halved in time or in pitch.
part proofs/layout

import ./bit_list { Reader, digits }
import ./grid { Area, Axis, band_count }
import ./mdct { block_frames }
import ./shares { Precision }

pub type Step = keep(Precision) | split(Axis)

// The tree's nodes, each before its two halves.
pub type Layout { pub readonly nodes: List<(Area, Step)> }
  claim is_walk(@nodes) and waiting_after(@nodes).is_empty()
  // Every tile is in exactly one cell.
  claim every band in 0..band_count {
    every frame in 0..block_frames { cells_at(@nodes, band, frame) == 1 }
  }

// The areas that are still to be visited after some nodes, with the next one last.
spec fn waiting_after(nodes: [(Area, Step)]) -> [Area] {
  (area, step) = nodes.last() else return [grid.whole_block]
  before = waiting_after(nodes[..nodes.size - 1])
  others = before[..max(before.size - 1, 0)]
  if step is :split(axis) and area.can_split(axis) {
    others + [area.halves(axis).1, area.halves(axis).0]
  } else {
    others
  }
}

// Each node is the area that was next, and is only split where it can be.
spec fn is_walk(nodes: [(Area, Step)]) -> Bool {
  every i in 0..nodes.size {
    waiting_after(nodes[..i]).last() == nodes[i].0 and is_possible(nodes[i].0, nodes[i].1)
  }
}

spec fn is_possible(area: Area, step: Step) -> Bool {
  if step is :split(axis) { area.can_split(axis) } else { true }
}

// How many of the areas that are kept hold a tile.
pub spec fn cells_at(nodes: [(Area, Step)], band: Int, frame: Int) -> Int {
  nodes.count(node => node.1 is :keep(_) and node.0.holds(band, frame))
}

// A layout that's being built, from the whole block down.
type Walk { nodes: List<(Area, Step)> = [], waiting: List<Area> = [grid.whole_block] }
  claim is_walk(@nodes) and @waiting == waiting_after(@nodes)
  claim every band in 0..band_count {
    every frame in 0..block_frames {
      cells_at(@nodes, band, frame) + @waiting.count(area => area.holds(band, frame)) == 1
    }
  }

// Takes a step on the next area.
inline fn Walk.advance(edit self, step: Step) {
  claim (old @waiting).last() is some(area) and @nodes == old @nodes + [(area, step)]

  area = @waiting.pop() else panic("an area is waiting")
  @nodes.push((area, step))
  if step is :split(axis) {
    (first, second) = area.halves(axis)
    @waiting.push(second)
    @waiting.push(first)
  }
}

// Builds a layout, asking `choose` about each area.
pub fn Layout.grow<E>(choose: fn(Area) -> Step fails E) -> Layout {
  var walk = Walk {}
  while walk.waiting.last() is some(area) { walk.advance(choose(area)) }
  Layout { nodes: walk.nodes }
}

// Returns a step's code and its length. A step is a bit for whether to split, and then the axis or
// the precision. A bit is left out if the area leaves no choice about it.
pub inline fn step_code(area: Area, step: Step) -> (Int, Int) {
  ways = ways_to_split(area)
  match step {
    :split(axis) => if ways == 2 { (0b10 + Int(axis is :pitch), 2) } else { (1, 1) }
    :keep(:solo) => (0, 1 + min(ways, 1))
    :keep(:coarse) => (0b10, 2 + min(ways, 1))
    :keep(:fine) => (0b11, 2 + min(ways, 1))
  }
}

fn ways_to_split(area: Area) -> Int { Int(area.can_split(:time)) + Int(area.can_split(:pitch)) }

spec fn node_code(node: (Area, Step)) -> [Bool] {
  (code, length) = step_code(node.0, node.1)
  digits(code, length)
}

// The bits that store a layout.
pub spec fn Layout.code(self) -> [Bool] { @nodes.flat_map(node_code) }

pub fn Layout.write(self, edit output: List<Bool>) {
  claim output == old output + @code()

  for (area, step) in @nodes {
    (code, length) = step_code(area, step)
    bit_list.put(edit output, code, length)
  }
}

pub fn Layout.read(edit input: Reader) -> Layout {
  claim every layout: Layout {
    if layout.code().is_prefix_of(old input.rest) {
      succeeds and result == layout and old input.rest == layout.code() + input.rest
    }
  }

  var walk = Walk {}
  while walk.waiting.last() is some(area) {
    decreases input.rest.size
    invariant old input.rest == walk.nodes.flat_map(node_code) + input.rest
    invariant every layout: Layout {
      if layout.code().is_prefix_of(old input.rest) { walk.nodes.is_prefix_of(layout.nodes) }
    }

    prove every layout: Layout {
      if layout.code().is_prefix_of(old input.rest) {
        layout.nodes.get(walk.nodes.size) is some(node)
          and node.0 == area
          and is_possible(area, node.1)
          and node_code(node).is_prefix_of(input.rest)
      }
    } by {
      next_node(layout, walk.nodes, input.rest)
    }

    walk.advance(read_step(edit input, area))
  }

  prove every layout: Layout {
    if layout.code().is_prefix_of(old input.rest) { walk.nodes == layout.nodes }
  } by {
    next_node(layout, walk.nodes, input.rest)
  }

  Layout { nodes: walk.nodes }
}

inline fn read_step(edit input: Reader, area: Area) -> Step {
  claim if succeeds { old input.rest == node_code((area, result)) + input.rest }
  claim every step: Step {
    if is_possible(area, step) and node_code((area, step)).is_prefix_of(old input.rest) {
      succeeds and result == step
    }
  }

  ways = ways_to_split(area)
  if ways > 0 and input.bit() {
    in_time = if ways == 2 { not input.bit() } else { area.can_split(:time) }
    return :split(if in_time { :time } else { :pitch })
  }

  if not input.bit() { return :keep(:solo) }
  :keep(if input.bit() { :fine } else { :coarse })
}

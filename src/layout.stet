// How a block's grid is cut into cells: a tree, in which each area is either kept as one cell or
// halved in time or in pitch.
import cursor/bits
import ./grid { Area, Axis }
import ./shares { Precision }

pub type Step = keep(Precision) | split(Axis)

// The tree's nodes, each before its two halves.
pub type Layout { pub readonly nodes: List<(Area, Step)> }

// Builds a layout from the whole block down, asking `choose` about each area.
pub fn Layout.grow<E>(choose: fn(Area) -> Step fails E) -> Layout {
  var nodes = List<(Area, Step)>(), waiting: List<Area> = [grid.whole_block]
  while waiting.pop() is some(area) {
    step = choose(area)
    nodes.push((area, step))
    if step is :split(axis) {
      (first, second) = area.halves(axis)
      waiting.push(second)
      waiting.push(first)
    }
  }

  Layout { nodes }
}

// Returns a step's code and its length. A step is a bit for whether to split, and then the axis or
// the precision. A bit is left out if the area leaves no choice about it.
pub inline fn step_code(area: Area, step: Step) -> (Int, Int) {
  ways = ways_to_split(area)
  match step {
    :split(axis) => if ways == 2 { (0b10 + Int(axis is :pitch), 2) } else { (1, 1) }
    :keep(:solo) => (0, 1 + min(ways, 1))
    :keep(:coarse) => (0b10, 2 + min(ways, 1))
    :keep(:fine) => (0b11, 2 + min(ways, 1))
  }
}

fn ways_to_split(area: Area) -> Int { Int(area.can_split(:time)) + Int(area.can_split(:pitch)) }

pub fn Layout.write(self, edit output: bits.Writer) {
  for (area, step) in @nodes {
    (code, length) = step_code(area, step)
    output.put(code, length)
  }
}

pub fn Layout.read(edit input: bits.Reader) -> Layout {
  Layout.grow(area => {
    ways = ways_to_split(area)
    if ways > 0 and input.unsigned(1) == 1 {
      in_time = if ways == 2 { input.unsigned(1) == 0 } else { area.can_split(:time) }
      return :split(if in_time { :time } else { :pitch })
    }

    if input.unsigned(1) == 0 { return :keep(:solo) }
    :keep(if input.unsigned(1) == 0 { :coarse } else { :fine })
  })
}

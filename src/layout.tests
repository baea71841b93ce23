// Takes the steps in order, leaving out splits that are impossible.
fn layout_from(steps: [Step]) -> Layout {
  var next = 0
  Layout.grow(area => {
    step = steps.get(next) else return :keep(:solo)
    next += 1
    if step is :split(axis) and not area.can_split(axis) { :keep(:fine) } else { step }
  })
}

fn finest() -> Layout {
  Layout.grow(area => {
    if area.can_split(:time) { return :split(:time) }
    if area.can_split(:pitch) { :split(:pitch) } else { :keep(:coarse) }
  })
}

fn covers_each_tile_once(layout: Layout) -> Bool {
  var covered = [[0; 16]; 256]
  for (area, step) in layout.nodes {
    if step is :split(_) { continue }
    for band in area.band..area.end_band {
      for frame in area.frame..area.end_frame { covered[band][frame] += 1 }
    }
  }

  covered == [[1; 16]; 256]
}

fn read_back(layout: Layout) -> Layout {
  var output = List<Bool>()
  layout.write(edit output)
  var input = Reader(output)
  Layout.read(edit input)
}

test "every tile is in exactly one cell" (steps: List<Step>) {
  expect covers_each_tile_once(layout_from(steps))
}

test "a layout reads back" (steps: List<Step>) {
  expect read_back(layout_from(steps)) == layout_from(steps)
}

test "the finest layout has a cell for each tile" {
  expect finest().nodes.size == 2 * 16 * 256 - 1
  expect covers_each_tile_once(finest()) and read_back(finest()) == finest()
}

test "any bits that can be read give cells that cover the block" (stored: List<u8>) {
  bits = bit_list.unpack(stored)
  var input = Reader(bits)
  layout = Layout.read(edit input) catch _ { return }
  expect covers_each_tile_once(layout)
}

// The lemmas for share_map.stet.
part of share_map

// A map's cells cover what its layout's kept areas do.
proof fn same_cover(cells: [Cell], nodes: [(Area, Step)], band: Int, frame: Int) {
  require fills(cells, nodes)

  claim cells.count(cell => cell.area.holds(band, frame)) == cells_at(nodes, band, frame)

  if nodes.last() is some((_, step)) {
    fewer = if step is :keep(_) { cells[..cells.size - 1] } else { cells }
    same_cover(fewer, nodes[..nodes.size - 1], band, frame)
  }
}

// Later nodes only add to the areas that are kept.
proof fn kept_goes_on(nodes: [(Area, Step)], end: Int) {
  require 0 <= end <= nodes.size

  claim kept(nodes[..end]).is_prefix_of(kept(nodes))

  if end < nodes.size { kept_goes_on(nodes[..nodes.size - 1], end) }
}

// The lemmas for layout.stet.
part of layout

// Partway through a layout's code, the next bits are those of the area that's waiting.
proof fn next_node(layout: Layout, done: [(Area, Step)], rest: [Bool]) {
  require done.is_prefix_of(layout.nodes)
  require layout.code().is_prefix_of(done.flat_map(node_code) + rest)

  claim match layout.nodes.get(done.size) {
    some(node) => waiting_after(done).last() == node.0
      and is_possible(node.0, node.1)
      and node_code(node).is_prefix_of(rest)
    none => done == layout.nodes and waiting_after(done).is_empty()
  }
}

fn sizes_chosen(sizes: [List<Int>], budget: Int) -> List<Int> {
  blocks = sizes.map(block => Drafts { maps: block.map(size => List.filled(size, u8(0))) })
  choose(blocks, budget).map(map => map.size)
}

test "what a solo doesn't need goes to a collision, before or after it" {
  expect sizes_chosen([[1, 1, 1], [2, 10, 19]], 20) == [1, 19]
  expect sizes_chosen([[2, 10, 19], [1, 1, 1]], 20) == [19, 1]
}

test "no block gets its finest draft while another could be refined more cheaply" {
  expect sizes_chosen([[1, 5, 9], [1, 5, 9]], 10) == [5, 5]
  expect sizes_chosen([[1, 5, 9], [1, 5, 9]], 17) == [9, 5]
}

test "with too small a budget, every block gets its smallest map" {
  expect sizes_chosen([[3, 5], [2, 4]], each(0, 4, 6)) == [3, 2]
  expect sizes_chosen([[9, 4, 6], [9, 7, 5]], each(0, 9, 10)) == [4, 5]
}

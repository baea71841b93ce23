// Shares out the maps' bytes over the whole song.

// A block's map at each price of a bit, from the coarsest to the finest.
pub data Drafts { maps: List<List<u8>> } where maps.size > 0

// This needn't be the coarsest. Saying that many parts follow another can take more bits than
// giving each its own cells.
fn Drafts.smallest(self) -> List<u8> {
  claim @maps.has(result) and every map in @maps { result.size <= map.size }

  @maps.min_by(map => map.size) else panic("there's a draft")
}

// Whether there's a map for each block, which is one of its drafts.
pub spec fn is_choice(maps: [List<u8>], blocks: [Drafts]) -> Bool {
  maps.size == blocks.size and every i in 0..blocks.size { blocks[i].maps.has(maps[i]) }
}

// Picks one draft for each block. All the blocks go down the prices together, so a byte buys about
// as much in each, and what a solo doesn't need is left for the blocks where parts collide.
pub fn choose(blocks: [Drafts], budget: Int) -> List<List<u8>> {
  claim is_choice(result, blocks)

  // It keeps to the budget if any choice does, and otherwise no choice is smaller.
  claim every other: List<List<u8>> {
    if is_choice(other, blocks) {
      result.sum(map => map.size) <= max(budget, other.sum(map => map.size))
    }
  }

  var chosen = blocks.map(drafts => drafts.smallest())
  var spent = chosen.sum(map => map.size)
  rounds = blocks.map(drafts => drafts.maps.size).max() else return chosen
  for round in 1..rounds {
    for i, drafts in blocks {
      invariant chosen.size == blocks.size and spent == chosen.sum(map => map.size)

      finer = drafts.maps.get(round) else continue
      total = spent - chosen[i].size + finer.size
      if total <= budget { (chosen[i], spent) = (finer, total) }
    }
  }

  chosen
}

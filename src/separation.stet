// Finds the passages where the parts can't be told apart at the chosen volumes.
import ./practice { Practice }
import ./shares { Shares, whole }
import ./volumes { Volume }

// A run of blocks in which a part is poorly separated. `percent` of its sound follows a volume that
// isn't its own, and more of that follows `rival`'s than any other part's.
pub data Passage { part: Int, block: Int, end_block: Int, percent: Int, rival: Int }

// Returns them in the order that they start.
pub fn poor_passages(song: Practice, chosen: [Volume]) -> List<Passage> {
  var strays = List.filled(chosen.size, List<List<u8>>())
  for index in 0..song.blocks.size {
    for part, follows in song.map(index).follows { strays[part].push(stray(part, follows, chosen)) }
  }

  var passages = List<Passage>()
  for part, blocks in strays {
    var start = 0
    for run in blocks.chunks_by(block => is_poor(block)) {
      if is_poor(run[0]) { passages.push(summarize(part, start, run)) }
      start += run.size
    }
  }

  passages.sorted_by(passage => passage.block)
}

// Returns how much of a part's sound goes astray to each part. Following a part that has the same
// volume does no harm.
fn stray(part: Int, follows: Shares, chosen: [Volume]) -> List<u8> {
  List.filled_by(chosen.size, other => {
    if chosen[other] == chosen[part] { 0 } else { follows.of_part[other] }
  })
}

// More than a fifth astray means that the part, played alone, is under 7 dB above its error. Two
// equal parts in unison have from a quarter to a half astray, depending on how fine the map is.
fn is_poor(stray: [u8]) -> Bool { 5 * stray.sum(share => Int(share)) > whole }

fn summarize(part: Int, block: Int, run: [List<u8>]) -> Passage {
  totals = List.filled_by(run[0].size, other => run.sum(stray => Int(stray[other])))
  Passage {
    part,
    block,
    end_block: block + run.size,
    percent: 100 * totals.sum() / (whole * run.size),
    rival: totals.find_max_by(total => total) else panic("there's a part"),
  }
}

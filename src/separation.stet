// Finds the runs of blocks in which the parts can't be told apart at the chosen volumes.
import ./practice { Practice, block_end, block_start }
import ./selection { Span }
import ./shares { Shares, whole }
import ./volumes { Volume }

// A run of blocks in which a part is poorly separated. `percent` of its sound follows a volume that
// isn't its own, and more of that follows `rival`'s than any other part's.
pub data PoorRun { part: Int, block: Int, end_block: Int, percent: Int, rival: Int }

// How many 32nds of one part's sound in one block go astray to each part.
type Stray = List<u8>

// A block's time, as the report counts it, has a sample in common with the span.
spec fn overlaps(block: Int, hop: Int, span: Span) -> Bool {
  block_start(block, hop) < span.end and span.start < block_end(block, hop)
}

pub fn poor_runs(song: Practice, chosen: [Volume], span: Span) -> List<PoorRun> {
  require chosen.size == song.names.size, span.end <= song.length

  // Every block that's played is judged by its own map, and is reported just if it's poor. No other
  // block is reported.
  claim if succeeds {
    every index in 0..song.blocks.size {
      if overlaps(index, song.hop(), span) {
        song.map(index) returns map and every part, follows in map.follows {
          is_reported(part, index, result) == is_over_a_fifth(stray(part, follows, chosen))
        }
      } else {
        every part: Int { not is_reported(part, index, result) }
      }
    }
  }

  // Nothing goes astray in the blocks before the span.
  first = practice.block_at(span.start, song.hop())
  var strays = List.filled(chosen.size, List.filled(first, Stray()))
  for index in first..practice.block_at(span.end - 1, song.hop()) + 1 {
    invariant strays.size == chosen.size and every blocks in strays { blocks.size == index }
    invariant every blocks in strays {
      every skipped in 0..first { blocks[skipped].is_empty() }
    }

    invariant every done in first..index {
      song.map(done) returns map and every part, follows in map.follows {
        strays[part][done] == stray(part, follows, chosen)
      }
    }

    for part, follows in song.map(index).follows { strays[part].push(stray(part, follows, chosen)) }
  }

  find_runs(strays)
}

// Following a part that has the same volume does no harm.
fn stray(part: Int, follows: Shares, chosen: [Volume]) -> Stray {
  claim result.size == chosen.size
  claim every other in 0..chosen.size {
    result[other] == if chosen[other] == chosen[part] { 0 } else { follows.of_part[other] }
  }

  List.filled_by(chosen.size, other => {
    if chosen[other] == chosen[part] { 0 } else { follows.of_part[other] }
  })
}

// A fifth of 32 is 6.4.
spec fn is_over_a_fifth(stray: [u8]) -> Bool { stray.sum() >= 7 }

// The run's blocks are all poor, and those on either side aren't.
spec fn is_whole_run(run: PoorRun, blocks: [Stray]) -> Bool {
  0 <= run.block < run.end_block <= blocks.size
    and every block in run.block..run.end_block { is_over_a_fifth(blocks[block]) }
    and (run.block == 0 or not is_over_a_fifth(blocks[run.block - 1]))
    and (run.end_block == blocks.size or not is_over_a_fifth(blocks[run.end_block]))
}

spec fn taken_by(other: Int, blocks: [Stray]) -> Int {
  blocks.sum(stray => stray.get(other) else 0)
}

// Over the whole run, no part takes more than the rival.
spec fn is_worst(rival: Int, blocks: [Stray]) -> Bool {
  blocks.size > 0
    and 0 <= rival < blocks[0].size
    and every other in 0..blocks[0].size { taken_by(other, blocks) <= taken_by(rival, blocks) }
}

spec fn is_right(run: PoorRun, blocks: [Stray]) -> Bool {
  is_whole_run(run, blocks) and is_worst(run.rival, blocks[run.block..run.end_block])
}

spec fn is_reported(part: Int, block: Int, runs: [PoorRun]) -> Bool {
  any run in runs { run.part == part and run.block <= block < run.end_block }
}

// `strays` has a list of blocks for each part.
fn find_runs(strays: [List<Stray>]) -> List<PoorRun> {
  claim every run in result {
    0 <= run.part < strays.size and is_right(run, strays[run.part])
  }

  // No poor block goes unreported.
  claim every part, blocks in strays {
    every block, stray in blocks {
      if is_over_a_fifth(stray) { is_reported(part, block, result) }
    }
  }

  // They're in the order that they start.
  claim every i in 1..result.size { result[i - 1].block <= result[i].block }

  var runs = List<PoorRun>()
  for part, blocks in strays { runs.append(runs_of(part, blocks)) }
  runs.sorted_by(run => run.block)
}

fn runs_of(part: Int, blocks: [Stray]) -> List<PoorRun> {
  claim every run in result { run.part == part and is_right(run, blocks) }
  claim every block, stray in blocks {
    if is_over_a_fifth(stray) { is_reported(part, block, result) }
  }

  var runs = List<PoorRun>(), start = 0
  for block, stray in blocks {
    invariant every k in start..block { is_over_a_fifth(blocks[k]) }
    invariant start == 0 or not is_over_a_fifth(blocks[start - 1])
    invariant every k in 0..start {
      if is_over_a_fifth(blocks[k]) { is_reported(part, k, runs) }
    }

    if is_poor(stray) { continue }
    if start < block { runs.push(summarize(part, start, blocks[start..block])) }
    start = block + 1
  }

  if start < blocks.size { runs.push(summarize(part, start, blocks[start..])) }
  runs
}

// More than a fifth astray means that the part, played alone, is under 7 dB above its error. Two
// equal parts in unison have from a quarter to a half astray, depending on how fine the map is.
fn is_poor(stray: [u8]) -> Bool {
  claim result == is_over_a_fifth(stray)

  5 * stray.sum(share => Int(share)) > whole
}

fn summarize(part: Int, block: Int, blocks: [Stray]) -> PoorRun {
  claim result.part == part and result.block == block and result.end_block == block + blocks.size
  claim is_worst(result.rival, blocks)

  totals = List.filled_by(blocks[0].size, other => blocks.sum(stray => Int(stray[other])))
  PoorRun {
    part,
    block,
    end_block: block + blocks.size,
    percent: 100 * totals.sum() / (whole * blocks.size),
    rival: totals.find_max_by(total => total) else panic("there's a part"),
  }
}

// Turns a practice file back into sound, by decoding its blocks and joining them.
import parallel
import ./base_mix
import ./mdct { Hop, Transform, block_frames }
import ./practice { Practice, Unreadable, block_end, block_start }
import ./scaling
import ./selection { Span }
import ./volumes { Change, Volume, follow_shares }

const batch_blocks = 16

// All that decides what's heard.
pub type Playback { pub readonly song: read Practice, chosen: List<Volume> }

// The mix as it was stored, which doesn't depend on the maps.
pub fn base(song: Practice) -> Playback {
  Playback { song, chosen: List.filled(song.names.size, Volume(volumes.unchanged)) }
}

pub fn at_volumes(song: Practice, chosen: [Volume]) -> Playback {
  require chosen.size == song.names.size

  // Volumes are in percent, so 100 is one that the singer has left alone.
  claim if succeeds and every volume in chosen { volume == 100 } { identical(result, base(song)) }
  claim if succeeds { result.chosen == chosen and identical(result.song, song) }

  // A damaged map is refused now, whatever the volumes are.
  parallel.each_index(song.blocks.size, index => _ = song.map(index))
  Playback { song, chosen }
}

// The cells to change in a block. They're worked out each time, since a long song has millions.
fn Playback.changes(self, index: Int) -> List<Change> {
  claim if succeeds and any volume in @chosen { volume != 100 } {
    @song.map(index) returns map and follow_shares(result, map.cells, @chosen)
  }

  claim if every volume in @chosen { volume == 100 } { succeeds and result.is_empty() }

  if @chosen.all(volume => volume == volumes.unchanged) { return [] }
  volumes.changes(@song.map(index), @chosen)
}

// Returns the whole song's highest sample. It's decoded once for this and again to be written, so
// that it never has to be in memory.
pub fn Playback.peak(self) -> F32 {
  var highest: F32 = 0.0
  @each_stretch(selection.whole(@song), samples => highest = max(highest, peak_of(samples)))
  highest
}

// Whether `joined` is `own`, with `overlap` added to its start.
spec fn is_joined(joined: [F32], own: [F32], overlap: [F32]) -> Bool {
  joined.size == own.size and every n, sample in joined {
    identical(sample, if n < overlap.size { own[n] + overlap[n] } else { own[n] })
  }
}

// A block's last hop, which overlaps the next block's first. A block decodes to 17 hops, since its
// 16 frames start a hop apart and each lasts for two.
spec fn last_hop(samples: [F32]) -> [F32] { samples[samples.size - samples.size / 17..] }

// Whether these are the song's samples from a block's start, which don't depend on what's played.
spec fn Playback.sounds_as(self, transform: Transform, block: Int, samples: [F32]) -> Bool {
  @decode_block(block - 1, transform) returns earlier
    and @decode_block(block, transform) returns own
    and is_joined(samples, own, last_hop(earlier))
}

// The same, for all but the first hop.
spec fn Playback.ends_as(self, transform: Transform, block: Int, samples: [F32]) -> Bool {
  @decode_block(block, transform) returns own
    and samples.size == own.size
    and every n in transform.hop..own.size { identical(samples[n], own[n]) }
}

// The last block whose first hop is over by the span's start, since that hop can't be right without
// the block before. Block 0's is over as the song starts, and each other's 16 hops after the last.
spec fn first_needed(span: Span, hop: Int) -> Int { span.start / (16 * hop) }

// Calls `visit` with all of a span's samples, in order.
pub fn Playback.each_stretch<E>(self, span: Span, visit: fn([F32]) fails E) {
  require span.end <= @song.length

  // The blocks are taken in order, from one that starts by the span's start to the one that holds
  // its end.
  claim before cut(_, block, hop, _) { block == first_needed(span, hop) + cut.calls.size }
  claim if succeeds {
    span.end <= block_start(first_needed(span, @song.hop()) + cut.calls.size, @song.hop())
  }

  // What's cut from each is the song's own sound there. Its first hop is right if the span has it.
  claim before cut(wanted, block, hop, samples) {
    wanted == span
      and hop == @song.hop()
      and any Transform.new(size) returned transform {
        size == hop
          and if span.start < block_start(block, hop) + hop {
            @sounds_as(transform, block, samples)
          } else {
            @ends_as(transform, block, samples)
          }
      }
  }

  hop = @song.hop()
  transform = Transform(hop)
  var overlap = List.filled(hop, F32(0))

  // A block's first hop also needs the block before, so decoding starts a hop before the span.
  first_block = practice.block_at(span.start - hop, hop)
  end_block = practice.block_at(span.end - 1, hop) + 1
  for first in first_block..end_block by batch_blocks {
    invariant overlap.size == hop and cut.calls.size == min(first, end_block) - first_block
    invariant first == first_block
      or (@decode_block(first - 1, transform) returns earlier
        and identical(overlap[..], last_hop(earlier)))

    batch = @decode_batch(first, min(batch_blocks, end_block - first), transform, edit overlap)
    for i, samples in batch {
      invariant cut.calls.size == first + i - first_block

      visit(cut(span, first + i, hop, samples))
    }
  }
}

// Decodes some blocks, and adds the last hop of each to the next one's first. `overlap` carries
// that from one batch to the next.
fn Playback.decode_batch(
  self,
  first: Int,
  count: Int,
  transform: Transform,
  edit overlap: [F32],
) -> List<List<F32>> {
  require 0 <= first < first + count <= @song.blocks.size, overlap.size == transform.hop

  claim if succeeds {
    result.size == count and every i in 1..count { @sounds_as(transform, first + i, result[i]) }
  }

  claim if succeeds {
    @decode_block(first, transform) returns own and is_joined(result[0], own, old overlap)
  }

  claim if succeeds {
    @decode_block(first + count - 1, transform) returns own and identical(overlap, last_hop(own))
  }

  var batch = @decode_blocks(first, count, transform)
  spec own = batch

  for i in 0..count {
    invariant if i == 0 {
      identical(overlap, old overlap)
    } else {
      is_joined(batch[0], own[0], old overlap) and identical(overlap, last_hop(own[i - 1]))
    }

    join(edit batch[i], edit overlap)
  }

  batch
}

// Decodes some blocks on all cores.
fn Playback.decode_blocks(self, first: Int, count: Int, transform: Transform) -> List<List<F32>> {
  require 0 <= first < first + count <= @song.blocks.size
  claim if succeeds {
    result.size == count and every i, samples in result {
      if @decode_block(first + i, transform) returns own { identical(samples, own) }
    }
  }

  claim if succeeds {
    every i in 0..count { @decode_block(first + i, transform) returns _ }
  }

  parallel.filled_by(count, i => @decode_block(first + i, transform))
}

fn join(edit samples: [F32], edit overlap: [F32]) {
  require samples.size == (block_frames + 1) * overlap.size

  claim is_joined(samples, old samples, old overlap)
  claim identical(overlap, last_hop(old samples))

  for n in 0..overlap.size { samples[n] += overlap[n] }
  overlap.copy_from(samples[block_frames * overlap.size..])
}

// Those of the samples in a block's time that are in the span, which may be none.
fn cut(span: Span, block: Int, hop: Hop, samples: [F32]) -> [F32] {
  claim result.size
    == max(min(span.end, block_end(block, hop)) - max(span.start, block_start(block, hop)), 0)
  claim every n, sample in result {
    identical(sample, samples[max(span.start - block_start(block, hop), 0) + n])
  }

  start = practice.frame_start(block * block_frames, hop)
  end = start + block_frames * hop
  samples[span.start.clamp(start, end) - start..span.end.clamp(start, end) - start]
}

fn Playback.decode_block(self, index: Int, transform: Transform) -> List<F32> {
  // With the volumes unchanged, it's the stored mix and nothing else, whatever the map holds.
  claim if every volume in @chosen { volume == 100 } {
    match base_mix.decode(@song.blocks[index].mix, transform.hop) {
      some(stored) => succeeds and identical(result, transform.inverse(stored))
      none => fails
    }
  }

  var rows = base_mix.decode(@song.blocks[index].mix, transform.hop) else fail Unreadable.damaged
  changes = @changes(index)
  if not changes.is_empty() { scaling.apply(changes, transform.hop, edit rows) }
  transform.inverse(rows)
}

simd fn peak_of(samples: [F32]) -> F32 {
  // Floats that aren't negative are in the same order as their bits, and a maximum of integers can
  // be vectorized.
  var highest = u32(0)
  for sample in samples { highest = max(highest, sample.abs().bits()) }
  F32.from_bits(highest)
}

// Turns a practice file back into sound.
import parallel
import ./base_mix
import ./grid { band_count, band_edge }
import ./mdct { Hop, Row, Transform, block_frames }
import ./practice { Practice, Unreadable }
import ./selection { Selection, Span }
import ./volumes { Change, Volume, follow_shares, gain_at }
import ./wav

const batch_blocks = 16

// A gap can last for hours, so it's written this many samples at a time.
const gap_piece = 1 << 16

// All that decides what's heard.
pub type Playback { song: read Practice, chosen: List<Volume> }

// The mix as it was stored, which doesn't depend on the maps.
pub fn base(song: Practice) -> Playback {
  Playback { song, chosen: List.filled(song.names.size, Volume(volumes.unchanged)) }
}

pub fn at_volumes(song: Practice, chosen: [Volume]) -> Playback {
  require chosen.size == song.names.size

  claim if succeeds and every volume in chosen { volume == 100 } { identical(result, base(song)) }
  claim if succeeds { result.chosen == chosen and identical(result.song, song) }

  // A damaged map is refused now, whatever the volumes are.
  parallel.each_index(song.blocks.size, index => _ = song.map(index))
  Playback { song, chosen }
}

// The cells to change in a block. They're worked out each time, since a long song has millions.
fn Playback.changes(self, index: Int) -> List<Change> {
  claim if succeeds and any volume in @chosen { volume != 100 } {
    @song.map(index) returns map and follow_shares(result, map.cells, @chosen)
  }

  claim if every volume in @chosen { volume == 100 } { succeeds and result.is_empty() }

  if @chosen.all(volume => volume == volumes.unchanged) { return [] }
  volumes.changes(@song.map(index), @chosen)
}

// Returns the whole song's highest sample. It's decoded once for this and again to be written, so
// that it never has to be in memory.
pub fn Playback.peak(self) -> F32 {
  var highest: F32 = 0.0
  @each_stretch(selection.whole(@song), samples => highest = max(highest, peak_of(samples)))
  highest
}

// Returns what to multiply the whole song by, so that it doesn't clip.
pub fn gain_to_fit(peak: F32) -> F32 {
  if peak > wav.max_level { wav.max_level / peak } else { 1.0 }
}

pub fn Playback.write_wav<E>(self, selected: Selection, gain: F32, add: fn([u8]) fails E) {
  length = selected.length() else panic("a selection that's too long was refused")
  add(wav.header(@song.rate, length, wav.mark_size))
  for turn in 0..selected.repeat {
    if turn > 0 { write_silence(selected.gap, add) }
    @each_stretch(selected.span, samples => add(wav.encode(samples, gain)))
  }

  add(wav.mark(length))
}

fn write_silence<E>(count: Int, add: fn([u8]) fails E) {
  for done in 0..count by gap_piece {
    add(wav.encode(List.filled(min(gap_piece, count - done), F32(0)), 1.0))
  }
}

// Calls `visit` with all of a span's samples, in order.
fn Playback.each_stretch<E>(self, span: Span, visit: fn([F32]) fails E) {
  require span.end <= @song.length

  hop = @song.hop()
  transform = Transform(hop)
  var overlap = List.filled(hop, F32(0))

  // A block's first hop also needs the block before, so decoding starts a hop before the span.
  end_block = practice.block_at(span.end - 1, hop) + 1
  for first in practice.block_at(span.start - hop, hop)..end_block by batch_blocks {
    count = min(batch_blocks, end_block - first)
    var batch = parallel.filled_by(count, i => @decode_block(first + i, transform))
    for i, edit samples in batch {
      for n in 0..hop { samples[n] += overlap[n] }
      overlap.copy_from(samples[block_frames * hop..])

      start = practice.frame_start((first + i) * block_frames, hop)
      (from, to) = (max(span.start - start, 0), min(span.end - start, block_frames * hop))
      if from < to { visit(samples[from..to]) }
    }
  }
}

fn Playback.decode_block(self, index: Int, transform: Transform) -> List<F32> {
  // With the volumes unchanged, it's the stored mix and nothing else, whatever the map holds.
  claim if every volume in @chosen { volume == 100 } {
    match base_mix.decode(@song.blocks[index].mix, transform.hop) {
      some(stored) => succeeds and identical(result, transform.inverse(stored))
      none => fails
    }
  }

  var rows = base_mix.decode(@song.blocks[index].mix, transform.hop) else fail Unreadable.damaged
  changes = @changes(index)
  if not changes.is_empty() { apply(changes, transform.hop, edit rows) }
  transform.inverse(rows)
}

// Whether each bin of a band has been multiplied by its frame's factor.
spec fn is_scaled(now: [Row], was: [Row], band: Int, hop: Hop, factor: Row) -> Bool {
  every bin in band_edge(band, hop)..band_edge(band + 1, hop) {
    every frame in 0..block_frames { identical(now[bin][frame], was[bin][frame] * factor[frame]) }
  }
}

simd fn apply(changes: [Change], hop: Hop, edit rows: [Row]) {
  require rows.size == hop

  // Every bin of every band is multiplied, once, by its tile's gain.
  claim every band in 0..band_count {
    is_scaled(rows, old rows, band, hop, factors_of(changes)[band])
  }

  factors = factors_of(changes)
  for band, factor in factors {
    invariant every done in 0..band { band_edge(done + 1, hop) <= band_edge(band, hop) }
    invariant every done in 0..band { is_scaled(rows, old rows, done, hop, factors[done]) }
    invariant every bin in band_edge(band, hop)..hop { identical(rows[bin], (old rows)[bin]) }

    scale(edit rows[band_edge(band, hop)..band_edge(band + 1, hop)], factor)
  }
}

inline fn factors_of(changes: [Change]) -> [Row; band_count] {
  claim every band in 0..band_count {
    every frame in 0..block_frames {
      identical(result[band][frame], F32(gain_at(changes, band, frame)) / 3200.0)
    }
  }

  var factors = [[as_factor(volumes.unity); block_frames]; band_count]
  for Change { area, gain } in changes {
    for band in area.band..area.end_band {
      factors[band][area.frame..area.end_frame].fill(as_factor(gain))
    }
  }

  factors
}

inline fn as_factor(gain: Int) -> F32 { F32(gain) / F32(volumes.unity) }

inline fn scale(edit rows: [Row], factor: Row) {
  claim every bin in 0..rows.size {
    every frame in 0..block_frames {
      identical(rows[bin][frame], (old rows)[bin][frame] * factor[frame])
    }
  }

  for edit row in rows {
    for lane in 0..block_frames { row[lane] *= factor[lane] }
  }
}

simd fn peak_of(samples: [F32]) -> F32 {
  // Floats that aren't negative are in the same order as their bits, and a maximum of integers can
  // be vectorized.
  var highest = u32(0)
  for sample in samples { highest = max(highest, sample.abs().bits()) }
  F32.from_bits(highest)
}

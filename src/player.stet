// Turns a practice file back into sound.
import parallel
import ./base_mix
import ./mdct { Transform, block_frames }
import ./practice { Practice, Unreadable }
import ./wav

const batch_blocks = 16

// Returns the highest sample. The song is decoded once for this and again to be written, so that it
// never has to be in memory.
pub fn peak(song: Practice) -> F32 {
  var highest: F32 = 0.0
  each_stretch(song, samples => highest = max(highest, peak_of(samples)))
  highest
}

// Returns what to multiply the whole song by, so that it doesn't clip.
pub fn gain_to_fit(peak: F32) -> F32 {
  if peak > wav.max_level { wav.max_level / peak } else { 1.0 }
}

pub fn write_wav<E>(song: Practice, gain: F32, add: fn([u8]) fails E) {
  add(wav.header(song.rate, song.length))
  each_stretch(song, samples => add(wav.encode(samples, gain)))
}

// Calls `visit` with all of the song's samples, in order.
fn each_stretch<E>(song: Practice, visit: fn([F32]) fails E) {
  hop = song.hop()
  transform = Transform(hop)
  var overlap = List.filled(hop, F32(0))
  for first in 0..song.blocks.size by batch_blocks {
    count = min(batch_blocks, song.blocks.size - first)
    var batch = parallel.filled_by(count, i => decode_block(song, first + i, transform))
    for i, edit samples in batch {
      for n in 0..hop { samples[n] += overlap[n] }
      overlap.copy_from(samples[block_frames * hop..])

      start = practice.frame_start((first + i) * block_frames, hop)
      visit(samples[max(-start, 0)..min(block_frames * hop, song.length - start)])
    }
  }
}

fn decode_block(song: Practice, index: Int, transform: Transform) -> List<F32> {
  rows = base_mix.decode(song.blocks[index].mix, transform.hop) else fail Unreadable.damaged
  transform.inverse(rows)
}

simd fn peak_of(samples: [F32]) -> F32 {
  // Floats that aren't negative are in the same order as their bits, and a maximum of integers can
  // be vectorized.
  var highest = u32(0)
  for sample in samples { highest = max(highest, sample.abs().bits()) }
  F32.from_bits(highest)
}

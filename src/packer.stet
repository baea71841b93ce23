// Turns the parts' recordings into a practice file. It reads them a batch of blocks at a time, so
// they needn't fit in memory, and works on a batch with all cores.
import parallel
import ./base_mix { Quality }
import ./budget { Drafts }
import ./grid { Measured, Tiles }
import ./mdct { Row, Transform, block_frames }
import ./planner
import ./practice { Block, Practice }
import ./share_map { ShareMap }
import ./shares { max_parts }
import ./wav

const batch_blocks = 16

pub data Track { name: Text, contents: wav.Contents }

// `map_rate` is the most bits that the maps may take for each second, on average.
pub data Settings { quality: Quality, map_rate: u32 }

// Each case has the positions of the tracks at fault.
pub type Refusal = same_name(Int, Int) | different_rates(Int, Int) | bad_track(Int, wav.Problem)

// The bytes of a track, from its sample `start` on.
type Excerpt { format: wav.Format, start: Int, bytes: List<u8> }

// `read` is given a track's position, and an offset and a size inside its file.
pub fn pack<E>(
  tracks: [Track],
  settings: Settings,
  read: fn(Int, Int, Int) -> List<u8> fails E,
) -> Practice {
  require 1 <= tracks.size <= max_parts

  check_tracks(tracks)
  rate = tracks[0].contents.format.rate
  length = tracks.map(track => track.contents.length).max() else panic("there's a track")
  transform = Transform(mdct.hop_for(rate))
  count = practice.block_count(rate, length)

  var mixes = List<List<u8>>(), drafts = List<Drafts>()
  for first in 0..count by batch_blocks {
    end = min(first + batch_blocks, count)
    from = practice.frame_start(first * block_frames, transform.hop)
    to = end * block_frames * transform.hop
    var excerpts = List<Excerpt>()
    for part, track in tracks {
      excerpts.push(read_excerpt(track.contents, from, to, (at, size) => read(part, at, size)))
    }

    batch = parallel.filled_by(end - first, i => {
      pack_block(first + i, excerpts, transform, settings.quality)
    })

    for (mix, maps) in take batch {
      mixes.push(mix)
      drafts.push(maps)
    }
  }

  maps = budget.choose(drafts, Int(settings.map_rate) * length / (8 * rate))
  blocks = List.filled_by(count, i => Block { mix: mixes[i], map: maps[i] })
  Practice { names: tracks.map(track => track.name), rate, length, blocks }
}

fn check_tracks(tracks: [Track]) {
  for later, track in tracks {
    if tracks[..later].find_where(other => other.name == track.name) is some(earlier) {
      fail Refusal.same_name(earlier, later)
    }

    if track.contents.format.rate != tracks[0].contents.format.rate {
      fail Refusal.different_rates(0, later)
    }
  }
}

// Reads those of the samples in `from..to` that the track has.
fn read_excerpt<E>(
  contents: wav.Contents,
  from: Int,
  to: Int,
  read: fn(Int, Int) -> List<u8> fails E,
) -> Excerpt {
  start = from.clamp(0, contents.length)
  end = to.clamp(0, contents.length)
  stride = contents.format.stride()
  bytes = read(contents.offset + start * stride, (end - start) * stride)
  Excerpt { format: contents.format, start, bytes }
}

// Returns `count` samples, with silence before the track begins and after it ends.
fn Excerpt.samples(self, from: Int, count: Int) -> List<F32> {
  stride = @format.stride()
  start = max(from, @start)
  end = min(from + count, @start + @bytes.size / stride)
  var samples = List.filled(count, F32(0))
  if start < end {
    bytes = @bytes[(start - @start) * stride..(end - @start) * stride]
    @format.decode(bytes, edit samples[start - from..end - from])
  }

  samples
}

// Returns the block's compressed mix, and the maps to choose from.
fn pack_block(
  index: Int,
  excerpts: [Excerpt],
  transform: Transform,
  quality: Quality,
) -> (List<u8>, Drafts) {
  from = practice.frame_start(index * block_frames, transform.hop)
  var mix = List.filled(transform.hop, [F32(0); block_frames]), measured = List<Measured>()
  for part, excerpt in excerpts {
    samples = excerpt.samples(from, mdct.block_span(transform.hop)) catch problem {
      fail Refusal.bad_track(part, problem)
    }

    rows = transform.forward(samples)
    measured.push(grid.measure(rows, transform.hop))
    add_rows(edit mix, rows)
  }

  tiles = Tiles.of(measured, transform.hop)
  var maps = List<List<u8>>()
  for layout in take planner.propose(tiles) { maps.push(ShareMap.measure(layout, tiles).encode()) }

  (base_mix.encode(mix, quality), Drafts { maps })
}

simd fn add_rows(edit sums: [Row], rows: [Row]) {
  require sums.size == rows.size

  for bin, row in rows {
    for lane in 0..block_frames { sums[bin][lane] += row[lane] }
  }
}

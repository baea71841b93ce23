// Turns the parts' recordings into a practice file. It reads them a batch of blocks at a time, so
// they needn't fit in memory, and works on a batch with all cores.
import parallel
import ./base_mix { Quality }
import ./budget { Drafts, is_choice }
import ./grid { Area, Measured, Tiles, band_count, is_blank, is_silent }
import ./layout { Layout }
import ./marks
import ./mdct { Hop, Row, Transform, block_frames }
import ./meter { Level, Meter }
import ./planner
import ./practice { Block, Practice }
import ./share_map { ShareMap, respects_silence }
import ./shares { max_parts }
import ./wav { Length, Rate }

const batch_blocks = 16

pub data Track { name: Text, contents: wav.Contents }

// `map_rate` is the most bits that the maps may take for each second, on average.
pub data Settings { quality: Quality, map_rate: u32, marks: List<marks.Given> = [] }

// Each case has the positions of the tracks at fault.
pub type Refusal = same_name(Int, Int) | different_rates(Int, Int) | bad_track(Int, wav.Problem)

// The bytes of a track, from its sample `start` on.
type Excerpt { format: wav.Format, start: Int, bytes: List<u8> }

// A part's bins in a block, and its mean square there.
data Analysis { rows: List<Row>, mean_square: F64 }

// A block's compressed mix, and the maps to choose from.
data PackedBlock { mix: List<u8>, drafts: Drafts }

// The practice file, and each part's level, which isn't stored in it.
pub data Packed { song: Practice, levels: List<Level> }

// `read` is given a track's position, and an offset and a size inside its file.
pub fn pack<E>(
  tracks: [Track],
  settings: Settings,
  read: fn(Int, Int, Int) -> List<u8> fails E,
) -> Packed {
  require 1 <= tracks.size <= max_parts

  // Every block is stored in its own place, with its own mix and one of its own maps.
  claim if succeeds {
    every index, block in result.song.blocks {
      any own: Drafts {
        was_packed(index, block.mix, own) and own.maps.has(block.map)
      }
    }
  }

  check_tracks(tracks)
  rate = tracks[0].contents.format.rate
  length = tracks.map(track => track.contents.length).max() else panic("there's a track")
  placed = marks.place(settings.marks, rate, length)
  transform = Transform(mdct.hop_for(rate))
  count = practice.block_count(rate, length)

  var mixes = List<List<u8>>(), drafts = List<Drafts>()
  var meters = tracks.map(track => Meter(track.contents.format))
  for first in 0..count by batch_blocks {
    invariant mixes.size == min(first, count) and drafts.size == mixes.size
    invariant every index in 0..mixes.size { was_packed(index, mixes[index], drafts[index]) }

    end = min(first + batch_blocks, count)
    from = practice.frame_start(first * block_frames, transform.hop)
    to = end * block_frames * transform.hop
    var excerpts = List<Excerpt>()
    for part, track in tracks {
      excerpts.push(read_excerpt(track.contents, from, to, (at, size) => read(part, at, size)))
    }

    batch = pack_batch(first, end, excerpts, transform, settings.quality)
    mixes.append(batch.map(packed => packed.mix))
    drafts.append(batch.map(packed => packed.drafts))

    // An excerpt's first hop was also in the batch before.
    parallel.each_index(tracks.size, part => {
      meters[part].add(excerpts[part].bytes_from(from + transform.hop)) catch problem {
        fail Refusal.bad_track(part, problem)
      }
    })
  }

  if meters.find_where(meter => meter.channels_cancel()) is some(part) {
    fail Refusal.bad_track(part, :channels_cancel)
  }

  maps = choose_maps(drafts, settings.map_rate, rate, length)
  blocks = List.filled_by(count, i => Block { mix: mixes[i], map: maps[i] })
  song = Practice { names: tracks.map(track => track.name), rate, length, blocks, marks: placed }
  Packed { song, levels: meters.map(meter => meter.level()) }
}

// Whether this mix and these drafts were made for the block at this position.
spec fn was_packed(index: Int, mix: [u8], drafts: Drafts) -> Bool {
  any pack_batch(first, _, _, _, _) returned batch {
    first <= index < first + batch.size
      and batch[index - first].mix == mix
      and batch[index - first].drafts == drafts
  }
}

fn choose_maps(drafts: [Drafts], map_rate: u32, rate: Rate, length: Length) -> List<List<u8>> {
  claim is_choice(result, drafts)

  // The maps' bits, over the song's seconds, keep to the rate. Or else no choice is smaller.
  claim every other: List<List<u8>> {
    if is_choice(other, drafts) {
      8 * result.sum(map => map.size) * rate <= map_rate * length
        or result.sum(map => map.size) <= other.sum(map => map.size)
    }
  }

  budget.choose(drafts, Int(map_rate) * length / (8 * rate))
}

fn check_tracks(tracks: [Track]) {
  for later, track in tracks {
    if tracks[..later].find_where(other => other.name == track.name) is some(earlier) {
      fail Refusal.same_name(earlier, later)
    }

    if track.contents.format.rate != tracks[0].contents.format.rate {
      fail Refusal.different_rates(0, later)
    }
  }
}

// Reads those of the samples in `from..to` that the track has.
fn read_excerpt<E>(
  contents: wav.Contents,
  from: Int,
  to: Int,
  read: fn(Int, Int) -> List<u8> fails E,
) -> Excerpt {
  start = from.clamp(0, contents.length)
  end = to.clamp(0, contents.length)
  stride = contents.format.stride()
  bytes = read(contents.offset + start * stride, (end - start) * stride)
  Excerpt { format: contents.format, start, bytes }
}

// The bytes from a sample on, which are none if the track ends before it.
fn Excerpt.bytes_from(self, sample: Int) -> [u8] {
  @bytes[min((sample - @start) * @format.stride(), @bytes.size)..]
}

// Returns `count` samples, with silence before the track begins and after it ends.
fn Excerpt.samples(self, from: Int, count: Int) -> List<F32> {
  stride = @format.stride()
  start = max(from, @start)
  end = min(from + count, @start + @bytes.size / stride)
  var samples = List.filled(count, F32(0))
  if start < end {
    bytes = @bytes[(start - @start) * stride..(end - @start) * stride]
    @format.decode(bytes, edit samples[start - from..end - from])
  }

  samples
}

// A part's samples for all the frames of a block.
fn Excerpt.block_samples(self, index: Int, hop: Hop) -> List<F32> {
  @samples(practice.frame_start(index * block_frames, hop), mdct.block_span(hop))
}

fn Excerpt.analyze(self, index: Int, transform: Transform) -> Analysis {
  claim if succeeds { result.rows.size == transform.hop }

  // A part whose samples are zero for all of an area's time counts as silent there.
  claim if succeeds and @block_samples(index, transform.hop) returns samples {
    every area: Area {
      if every frame in area.frame..area.end_frame {
        mdct.has_no_samples(samples, frame, transform.hop)
      } {
        has_no_sound(result.rows, transform.hop, area)
      }
    }
  }

  samples = @block_samples(index, transform.hop)
  Analysis { rows: transform.forward(samples), mean_square: transform.mean_square(samples) }
}

// Whether a part has nothing in any bin of an area.
spec fn has_no_sound(rows: [Row], hop: Hop, area: Area) -> Bool {
  every band in area.band..area.end_band {
    every frame in area.frame..area.end_frame { is_blank(rows, hop, band, frame) }
  }
}

// A part that's silent throughout a cell has no share of it, unless all are silent.
spec fn gives_silence_nothing(map: ShareMap, spectra: [List<Row>], hop: Hop) -> Bool {
  map.follows.size == spectra.size and every cell in map.cells {
    every part, rows in spectra {
      if has_no_sound(rows, hop, cell.area) and cell.shares.of_part[part] != 0 {
        every other in spectra { has_no_sound(other, hop, cell.area) }
      }
    }
  }
}

// Packs the blocks in `first..end`, on all cores.
fn pack_batch(
  first: Int,
  end: Int,
  excerpts: [Excerpt],
  transform: Transform,
  quality: Quality,
) -> List<PackedBlock> {
  claim if succeeds {
    result.size == end - first and every i, packed in result {
      if pack_block(first + i, excerpts, transform, quality) returns wanted { packed == wanted }
    }
  }

  parallel.filled_by(end - first, i => pack_block(first + i, excerpts, transform, quality))
}

fn pack_block(
  index: Int,
  excerpts: [Excerpt],
  transform: Transform,
  quality: Quality,
) -> PackedBlock {
  // Whichever map is chosen, what the player reads from its bytes keeps the rule about silence.
  claim every spectra: List<List<Row>> {
    if succeeds and spectra.size == excerpts.size and every part, excerpt in excerpts {
      excerpt.analyze(index, transform) returns found and identical(found.rows, spectra[part])
    } {
      every stored in result.drafts.maps {
        ShareMap.decode(stored, excerpts.size) is some(map)
          and gives_silence_nothing(map, spectra, transform.hop)
      }
    }
  }

  var mix = List.filled(transform.hop, [F32(0); block_frames]), measured = List<Measured>()
  for part, excerpt in excerpts {
    Analysis { rows, mean_square } = excerpt.analyze(index, transform) catch problem {
      fail Refusal.bad_track(part, problem)
    }

    measured.push(Measured { energies: grid.measure(rows, transform.hop), mean_square })
    add_rows(edit mix, rows)
  }

  PackedBlock { mix: base_mix.encode(mix, quality), drafts: draft_maps(measured, transform.hop) }
}

// The energies are zero just where the spectra are.
spec fn are_measures(measured: [Measured], spectra: [List<Row>], hop: Hop) -> Bool {
  spectra.size == measured.size
    and every part, rows in spectra { is_measure(measured[part], rows, hop) }
}

spec fn is_measure(measured: Measured, rows: [Row], hop: Hop) -> Bool {
  rows.size == hop and every band in 0..band_count {
    every frame in 0..block_frames {
      (measured.energies[band][frame] == 0.0) == is_blank(rows, hop, band, frame)
    }
  }
}

spec fn are_tiles_of(tiles: Tiles, spectra: [List<Row>], hop: Hop) -> Bool {
  opaque
  spectra.size == tiles.of_part.size and every part, rows in spectra {
    rows.size == hop and every area: Area {
      is_silent(tiles, part, area) == has_no_sound(rows, hop, area)
    }
  }
}

fn draft_maps(measured: [Measured], hop: Hop) -> Drafts {
  claim every spectra: List<List<Row>> {
    if are_measures(measured, spectra, hop) {
      every stored in result.maps {
        ShareMap.decode(stored, spectra.size) is some(map)
          and gives_silence_nothing(map, spectra, hop)
      }
    }
  }

  tiles = Tiles.of(measured, hop)
  prove every spectra: List<List<Row>> {
    if are_measures(measured, spectra, hop) { are_tiles_of(tiles, spectra, hop) }
  }

  mean_squares = measured.map(part => part.mean_square)
  Drafts { maps: planner.propose(tiles).map(layout => draft_map(layout, tiles, mean_squares)) }
}

fn draft_map(layout: Layout, tiles: Tiles, mean_squares: [F64]) -> List<u8> {
  claim ShareMap.decode(result, tiles.of_part.size) is some(map)
    and map.follows.size == tiles.of_part.size
    and every cell in map.cells { respects_silence(cell, tiles) }

  ShareMap.measure(layout, tiles, mean_squares).encode()
}

simd fn add_rows(edit sums: [Row], rows: [Row]) {
  require sums.size == rows.size

  for bin, row in rows {
    for lane in 0..block_frames { sums[bin][lane] += row[lane] }
  }
}

// Practice files with noise for a mix and random maps, for the tests.
import random
import ./base_mix
import ./grid { Axis, Tiles }
import ./layout { Layout }
import ./mdct { block_frames }
import ./practice { Block, Practice }
import ./sample_tiles { map_of, tiles_where }
import ./shares { Precision }

// The song is as long as its blocks can hold.
pub fn drawn_song(seed: Int, rate: Int, parts: Int, block_count: Int) -> Practice {
  var rng = random.new(seed), blocks = List<Block>()
  hop = mdct.hop_for(rate)
  for _ in 0..block_count {
    var rows = List.filled(hop, [F32(0); block_frames])
    for edit row in rows {
      for edit value in row { value = F32(0.02 * rng.normal()) }
    }

    map = map_of(drawn_layout(edit rng), drawn_tiles(edit rng, parts))
    blocks.push(Block { mix: base_mix.encode(rows, 10), map: map.encode() })
  }

  names = List.filled_by(parts, part => "part {part + 1}")
  Practice { names, rate, length: (block_count * block_frames - 1) * hop, blocks }
}

// The larger an area is, the likelier it's split, so there are cells of all sizes.
fn drawn_layout(edit rng: random.Rng) -> Layout {
  Layout.grow(area => {
    tiles = (area.end_frame - area.frame) * (area.end_band - area.band)
    axis = Axis.all[rng.below(2)]
    if area.can_split(axis) and rng.chance(if tiles > 256 { 1.0 } else { 0.55 }) {
      return :split(axis)
    }

    :keep(Precision.all[rng.below(3)])
  })
}

// Each part is spread over the whole block, or keeps to a range of its own, or is silent.
fn drawn_tiles(edit rng: random.Rng, parts: Int) -> Tiles {
  habits = List.filled_by(parts, _ => (rng.below(4), rng.float().powi(2)))
  tiles_where(parts, (part, band, _) => {
    (habit, energy) = habits[part]
    is_singing = habit < 2 or (habit == 2 and band * parts / 256 == part)
    if is_singing { energy * rng.float().powi(4) } else { 0.0 }
  })
}

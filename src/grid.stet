// A block's time-and-pitch grid. It's 16 frames by 256 bands of tiles, and a map's cells are
// rectangles of them.
import ./mdct { Hop, Row, block_frames, hush_energy }
import ./shares { Energy, max_parts }

pub const band_count = 256

// The first bin of each band. A bin is about 11 Hz. Each is a band of its own up to 1.3 kHz, and
// from there to 10 kHz a band is about a quarter of a semitone. The last has all the rest.
const band_starts: List<Int> = list_band_starts()

fn list_band_starts() -> List<Int> {
  var starts: List<Int> = [0]
  for band in 1..band_count {
    starts.push(starts[band - 1] + max(1, starts[band - 1] / 60))
  }

  starts
}

// Returns the bin at which a band starts, and the one below ends. At a low sample rate, the highest
// bands are empty.
pub fn band_edge(band: Int, hop: Hop) -> Int {
  if band == band_count { hop } else { min(band_starts[band], hop) }
}

// The bands go up from the first bin to the last, so every bin is in just one of them.
claim every hop: Hop {
  band_edge(0, hop) == 0
    and band_edge(band_count, hop) == hop
    and every band in 0..band_count { band_edge(band, hop) <= band_edge(band + 1, hop) }
}

pub data Area { frame: Int, end_frame: Int, band: Int, end_band: Int }
  where 0 <= frame < end_frame <= block_frames, 0 <= band < end_band <= band_count

pub const whole_block = Area { frame: 0, end_frame: block_frames, band: 0, end_band: band_count }

pub spec fn Area.holds(self, band: Int, frame: Int) -> Bool {
  @band <= band < @end_band and @frame <= frame < @end_frame
}

pub type Axis = time | pitch

pub fn Area.can_split(self, axis: Axis) -> Bool {
  match axis {
    :time => @end_frame - @frame > 1
    :pitch => @end_band - @band > 1
  }
}

pub fn Area.halves(self, axis: Axis) -> (Area, Area) {
  require @can_split(axis)

  (frame, band) = ((@frame + @end_frame) / 2, (@band + @end_band) / 2)
  match axis {
    :time => (Area { ..self, end_frame: frame }, Area { ..self, frame })
    :pitch => (Area { ..self, end_band: band }, Area { ..self, band })
  }
}

// One part's energy in each tile, with the treble counted for more.
pub type Energies = [Row; band_count]

// What's measured of one part in a block. In its mean square, every pitch counts alike.
pub data Measured { energies: Energies, mean_square: F64 }

// Whether all the bins of a tile are zero.
pub spec fn is_blank(rows: [Row], hop: Hop, band: Int, frame: Int) -> Bool {
  every bin in band_edge(band, hop)..band_edge(band + 1, hop) { rows[bin][frame] == 0.0 }
}

// A voice's upper harmonics are weak, but they carry the words. So energy counts for more from
// about 500 Hz up, by 3 dB an octave for three octaves.
pub simd fn measure(rows: [Row], hop: Hop) -> Energies {
  require rows.size == hop

  claim every band in 0..band_count {
    every frame in 0..block_frames {
      (result[band][frame] == 0.0) == is_blank(rows, hop, band, frame)
    }
  }

  var energies = [[F32(0); block_frames]; band_count]
  for band in 0..band_count {
    lift = (F32(band_starts[band]) / 48.0).clamp(1.0, 8.0)
    energies[band] = measure_band(rows[band_edge(band, hop)..band_edge(band + 1, hop)], lift)
  }

  energies
}

inline fn measure_band(rows: [Row], lift: F32) -> Row {
  claim every frame in 0..block_frames {
    (result[frame] == 0.0) == every row in rows { row[frame] == 0.0 }
  }

  var energy = [F32(0); block_frames], sounding = [u32(0); block_frames]
  for row in rows {
    for lane in 0..block_frames {
      energy[lane] += row[lane] * row[lane] * lift
      sounding[lane] = if row[lane] != 0.0 { 1 } else { sounding[lane] }
    }
  }

  // The square of a faint bin rounds to zero, which would pass for silence.
  for lane in 0..block_frames {
    energy[lane] = if sounding[lane] == 0 { 0.0 } else { max(energy[lane], F32.smallest_normal()) }
  }

  energy
}

const max_tile_energy = 1 << 36

type TileEnergy = Int where 0 <= it <= max_tile_energy

// Every part's energy in each tile, in whole units. `hush` is the energy, in those units, of a
// whole block of sound at 60 dB below full scale.
pub data Tiles { of_part: List<[[TileEnergy; block_frames]; band_count]>, hush: F64 }
  where 1 <= of_part.size <= max_parts

// Energies are rounded up, so that a part that's only faint isn't taken to be silent.
pub fn Tiles.of(parts: [Measured], hop: Hop) -> Tiles {
  claim result.of_part.size == parts.size
  claim every part in 0..parts.size {
    every band in 0..band_count {
      every frame in 0..block_frames {
        (result.of_part[part][band][frame] == 0) == (parts[part].energies[band][frame] == 0.0)
      }
    }
  }

  var loudest = F32.smallest_normal()
  for measured in parts {
    for row in measured.energies {
      for energy in row {
        loudest = if energy > loudest { energy } else { loudest }
      }
    }
  }

  scale = F64(max_tile_energy) / F64(loudest)
  var of_part = List.filled(parts.size, [[TileEnergy(0); block_frames]; band_count])
  for part, measured in parts {
    for band, row in measured.energies {
      for frame, energy in row {
        units = (F64(energy) * scale).ceil().to_int_clamped(1, max_tile_energy)
        of_part[part][band][frame] = if energy == 0.0 { 0 } else { units }
      }
    }
  }

  Tiles { of_part, hush: hush_energy * F64(block_frames * hop) * scale }
}

pub fn Tiles.parts(self) -> Int { @of_part.size }

pub spec fn is_silent(tiles: Tiles, part: Int, area: Area) -> Bool {
  every band in area.band..area.end_band {
    every frame in area.frame..area.end_frame { tiles.of_part[part][band][frame] == 0 }
  }
}

pub fn Tiles.energy(self, part: Int, area: Area) -> Energy {
  require 0 <= part < @parts()

  claim (result == 0) == is_silent(self, part, area)

  var total = 0
  for band in area.band..area.end_band {
    invariant (total == 0) == every b in area.band..band {
      every f in area.frame..area.end_frame { @of_part[part][b][f] == 0 }
    }

    var in_band = 0
    for frame in area.frame..area.end_frame {
      invariant (in_band == 0) == every f in area.frame..frame { @of_part[part][band][f] == 0 }

      in_band += @of_part[part][band][frame]
    }

    total += in_band
  }

  total
}

// Made-up grids for the tests.
import ./grid { Measured, Tiles }
import ./layout { Layout }
import ./share_map { ShareMap }

// `energy` is given a part, a band and a frame.
pub fn tiles_where(parts: Int, energy: fn(Int, Int, Int) -> F64) -> Tiles {
  var measured = List.filled(parts, Measured { energies: [[F32(0); 16]; 256], mean_square: 1.0 })
  for part in 0..parts {
    for band in 0..256 {
      for frame in 0..16 {
        measured[part].energies[band][frame] = F32(energy(part, band, frame))
      }
    }
  }

  Tiles.of(measured, 2048)
}

// A map in which no part is too faint for the report.
pub fn map_of(take layout: Layout, tiles: Tiles) -> ShareMap {
  ShareMap.measure(layout, tiles, List.filled(tiles.parts(), 1.0))
}

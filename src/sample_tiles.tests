// Made-up grids for the tests.
import ./grid { Measured, Tiles }

// `energy` is given a part, a band and a frame.
pub fn tiles_where(parts: Int, energy: fn(Int, Int, Int) -> F64) -> Tiles {
  var measured: List<Measured> = List.filled(parts, [[F32(0); 16]; 256])
  for part in 0..parts {
    for band in 0..256 {
      for frame in 0..16 { measured[part][band][frame] = F32(energy(part, band, frame)) }
    }
  }

  Tiles.of(measured, 2048)
}

// Multiplies a block's bins by the gains that the volumes give its cells.
import ./grid { band_count, band_edge }
import ./mdct { Hop, Row, block_frames }
import ./volumes { Change, gain_at }

// Whether each bin of a band has been multiplied by its frame's factor.
spec fn is_scaled(now: [Row], was: [Row], band: Int, hop: Hop, factor: Row) -> Bool {
  every bin in band_edge(band, hop)..band_edge(band + 1, hop) {
    every frame in 0..block_frames { identical(now[bin][frame], was[bin][frame] * factor[frame]) }
  }
}

pub simd fn apply(changes: [Change], hop: Hop, edit rows: [Row]) {
  require rows.size == hop

  // Every bin of every band is multiplied, once, by its tile's gain.
  claim every band in 0..band_count {
    is_scaled(rows, old rows, band, hop, factors_of(changes)[band])
  }

  factors = factors_of(changes)
  for band, factor in factors {
    invariant every done in 0..band { band_edge(done + 1, hop) <= band_edge(band, hop) }
    invariant every done in 0..band { is_scaled(rows, old rows, done, hop, factors[done]) }
    invariant every bin in band_edge(band, hop)..hop { identical(rows[bin], (old rows)[bin]) }

    scale(edit rows[band_edge(band, hop)..band_edge(band + 1, hop)], factor)
  }
}

// A gain is a sum of shares, in 32nds, times volumes, in percent. So 32 × 100 changes nothing.
spec fn plain_factor(gain: Int) -> F32 { F32(gain) / 3200.0 }

inline fn factors_of(changes: [Change]) -> [Row; band_count] {
  claim every band in 0..band_count {
    every frame in 0..block_frames {
      identical(result[band][frame], plain_factor(gain_at(changes, band, frame)))
    }
  }

  var factors = [[as_factor(volumes.unity); block_frames]; band_count]
  for Change { area, gain } in changes {
    for band in area.band..area.end_band {
      factors[band][area.frame..area.end_frame].fill(as_factor(gain))
    }
  }

  factors
}

inline fn as_factor(gain: Int) -> F32 { F32(gain) / F32(volumes.unity) }

inline fn scale(edit rows: [Row], factor: Row) {
  claim every bin in 0..rows.size {
    every frame in 0..block_frames {
      identical(rows[bin][frame], (old rows)[bin][frame] * factor[frame])
    }
  }

  for edit row in rows {
    for lane in 0..block_frames { row[lane] *= factor[lane] }
  }
}

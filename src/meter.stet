// Listens to a whole recording, a piece at a time, for what would keep its part from being heard.
import ./wav { Format }

// How many samples are decoded at once.
const piece_size = 4096

// 15 dB, as a ratio of energies.
const widest_gap = 31.622776601683793

pub type Meter {
  format: Format,
  agreement: F64 = 0.0,
  loudest: F64 = 0.0,  // the energy of the loudest whole second
  energy: F64 = 0.0,   // that of the current second so far
  filled: Size = 0,    // how many samples the current second has so far
}

pub fn Meter.new(format: Format) -> Meter { Meter { format } }

// Takes the bytes of the recording's next samples.
pub fn Meter.add(edit self, bytes: [u8]) {
  var buffer = List.filled(piece_size, F32(0))
  for piece in bytes.chunks(piece_size * @format.stride()) {
    edit samples = buffer[..piece.size / @format.stride()]
    @format.decode(piece, edit samples)
    @add_energy(samples)
    if @format.channels == 2 { @agreement += @format.agreement(piece) }
  }
}

// The samples are added in order, so that equal seconds tie, however they're cut into pieces.
fn Meter.add_energy(edit self, samples: [F32]) {
  var energy = @energy, filled = @filled
  for sample in samples {
    energy += F64(sample) * F64(sample)
    filled += 1
    if filled == @format.rate { (@loudest, energy, filled) = (max(@loudest, energy), 0.0, 0) }
  }

  (@energy, @filled) = (energy, filled)
}

// Whether there are two channels, whose average has less than a tenth of their mean energy.
pub fn Meter.channels_cancel(self) -> Bool { @agreement < 0.0 }

// The energy of the loudest second. The last is padded with silence.
pub fn Meter.level(self) -> Level { max(@loudest, @energy) }

pub type Level = F64 where it >= 0.0

// A part that won't be heard well. It's `decibels` below the loudest part, or none if it's silent.
pub data Warning { part: Int, loudest: Int, decibels: F64? }

spec fn is_too_soft(level: F64, levels: [Level]) -> Bool {
  level == 0.0 or any other in levels { other > level * 31.622776601683793 }
}

spec fn is_first_loudest(part: Int, levels: [Level]) -> Bool {
  0 <= part < levels.size and every other, level in levels {
    if other < part { level < levels[part] } else { level <= levels[part] }
  }
}

pub fn warnings(levels: [Level]) -> List<Warning> {
  claim every part, level in levels {
    is_too_soft(level, levels) == any warning in result { warning.part == part }
  }

  claim every warning in result {
    0 <= warning.part < levels.size
      and (warning.decibels is none) == (levels[warning.part] == 0.0)
      and is_first_loudest(warning.loudest, levels)
  }

  claim every i in 1..result.size { result[i - 1].part < result[i].part }

  loudest = levels.find_max_by(level => level) else return []
  var found = List<Warning>()
  for part, level in levels {
    if level == 0.0 {
      found.push(Warning { part, loudest, decibels: none })
    } else if levels[loudest] > level * widest_gap {
      found.push(Warning { part, loudest, decibels: 10.0 * (levels[loudest] / level).log10() })
    }
  }

  found
}

// How one whole is divided among the parts.
import cursor/bits

// Shares are counted in 32nds, so that they add up exactly.
pub const whole = 32

pub const max_parts = 255

pub type PartCount = Int where 1 <= it <= max_parts

// How much sound a part has somewhere. Only the ratios matter, and 0 means silence.
pub type Energy = Int where 0 <= it <= 1 << 48

// Finer shares take more bits to store. Every share is a multiple of `whole / slices`.
pub table Precision | slices: Int {
  solo              | 1
  coarse            | 4
  fine              | 32
}

pub type Shares { pub readonly precision: Precision, pub readonly of_part: List<u8> }
  // No code can make shares that add up to anything else, whether it measures or reads them.
  claim @of_part.sum() == whole

// Divides the whole in proportion to the energies.
pub fn Shares.of(energies: [Energy], precision: Precision) -> Shares {
  require 1 <= energies.size <= max_parts

  claim result.of_part.size == energies.size and result.precision == precision
  claim every i in 0..energies.size {
    if energies[i] == 0 and energies.sum() > 0 { result.of_part[i] == 0 }
  }

  // Each share is less than one slice from the part's exact share.
  claim every i in 0..energies.size {
    if energies.sum() > 0 {
      (whole * energies[i] - result.of_part[i] * energies.sum()).abs()
        < whole / precision.slices * energies.sum()
    }
  }

  var counts = List.filled(energies.size, u8(0))
  apportion(energies, precision.slices, edit counts)
  Shares.from_counts(counts, precision)
}

fn Shares.from_counts(take counts: List<u8>, precision: Precision) -> Shares {
  proved require counts.sum() == precision.slices

  claim result.of_part.size == (old counts).size and result.precision == precision
  claim every i in 0..result.of_part.size {
    result.of_part[i] == (old counts)[i] * (whole / precision.slices)
  }

  slice = u8(whole / precision.slices)
  for edit count in counts { count *= slice }
  Shares { precision, of_part: counts }
}

// Hands out the slices by the largest remainder method. If all the parts are silent, there's
// nothing to hear, and the first gets them all because that's the cheapest to store.
pub fn apportion(energies: [Energy], slices: Int, edit counts: [u8]) {
  require 1 <= energies.size <= max_parts, counts.size == energies.size, 1 <= slices <= whole

  claim counts.sum() == slices

  // Each part is less than one slice from its exact share, so a silent part gets nothing.
  claim every i in 0..counts.size {
    if energies.sum() > 0 {
      -energies.sum() < slices * energies[i] - counts[i] * energies.sum() < energies.sum()
    }
  }

  total = energies.sum()
  if total == 0 {
    counts.fill(0)
    counts[0] = u8(slices)
    return
  }

  var left = slices
  for i, energy in energies {
    invariant left == slices - counts[..i].sum()
    invariant counts[..i].sum() * total <= slices * energies[..i].sum()
    invariant every k in 0..i { 0 <= slices * energies[k] - counts[k] * total < total }

    counts[i] = u8(slices * energy / total)
    left -= counts[i]
  }

  while left > 0 {
    invariant left >= 0 and left == slices - counts.sum()
    invariant every k in 0..counts.size {
      -total < slices * energies[k] - counts[k] * total < total
    }

    counts[most_owed(energies, slices, total, counts)] += 1
    left -= 1
  }
}

// Returns the part that's furthest below its exact share.
fn most_owed(energies: [Energy], slices: Int, total: Int, counts: [u8]) -> Int {
  require counts.size == energies.size

  claim if counts.sum() * total < slices * energies.sum() {
    0 <= result < counts.size and slices * energies[result] > counts[result] * total
  }

  var best = 0, most = 0
  for i, energy in energies {
    invariant if most > 0 {
      0 <= best < i and most == slices * energies[best] - counts[best] * total
    } else {
      most == 0 and counts[..i].sum() * total >= slices * energies[..i].sum()
    }

    owed = slices * energy - counts[i] * total
    if owed > most { (best, most) = (i, owed) }
  }

  best
}

// Writes how many slices each part has, until none are left. The last part isn't written, since it
// has the rest.
pub fn Shares.write(self, edit output: bits.Writer) {
  slice = whole / @precision.slices
  var left = @precision.slices
  for share in @of_part[..@of_part.size - 1] {
    (code, length) = count_code(share / slice, left)
    output.put(code, length)
    left -= share / slice
  }
}

// Returns how many bits `write` takes for the counts that `apportion` gave.
pub fn stored_bits(counts: [u8], slices: Int) -> Int {
  var left = slices, total = 0
  for count in counts[..counts.size - 1] {
    total += count_code(count, left).1
    left -= count
  }

  total
}

pub fn Shares.read(edit input: bits.Reader, parts: PartCount, precision: Precision) -> Shares {
  claim if succeeds {
    result.of_part.size == parts and result.precision == precision
  }

  var counts = List<u8>(), left = precision.slices
  for _ in 1..parts {
    count = read_count(edit input, left)
    counts.push(u8(count))
    left -= count
  }

  counts.push(u8(left))
  Shares.from_counts(counts, precision)
}

// A count from 0 to `most` has a truncated binary code, in which the smallest counts are one bit
// shorter than the others. Returns the shorter length, and how many counts have it.
fn short_codes(most: Int) -> (Int, Int) {
  require 0 <= most <= whole

  length = u8(most + 1).bit_width() - 1
  (length, (2 << length) - (most + 1))
}

// Returns the code and its length.
fn count_code(count: Int, most: Int) -> (Int, Int) {
  (length, short) = short_codes(most)
  if count < short { (count, length) } else { (count + short, length + 1) }
}

fn read_count(edit input: bits.Reader, most: Int) -> Int {
  claim if succeeds { 0 <= result <= most }

  (length, short) = short_codes(most)
  start = input.unsigned(length)
  if start < short { start } else { 2 * start + input.unsigned(1) - short }
}

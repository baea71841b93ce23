// How one whole is divided among the parts.
part proofs/shares

import ./bit_list { Reader, digits }

// Shares are counted in 32nds, so that they add up exactly.
pub const whole = 32

pub const max_parts = 255

pub type PartCount = Int where 1 <= it <= max_parts

// How much sound a part has somewhere. Only the ratios matter, and 0 means silence.
pub type Energy = Int where 0 <= it <= 1 << 48

// Finer shares take more bits to store. Every share is a multiple of `whole / slices`.
pub table Precision | slices: Int {
  solo              | 1
  coarse            | 4
  fine              | 32
}

pub type Shares { pub readonly precision: Precision, pub readonly of_part: List<u8> }
  // No code can make shares that add up to anything else, whether it measures or reads them.
  claim @of_part.sum() == whole
  claim every share in @of_part { share % (whole / @precision.slices) == 0 }

// Divides the whole in proportion to the energies.
pub fn Shares.of(energies: [Energy], precision: Precision) -> Shares {
  require 1 <= energies.size <= max_parts

  claim result.of_part.size == energies.size and result.precision == precision
  claim every i in 0..energies.size {
    if energies[i] == 0 and energies.sum() > 0 { result.of_part[i] == 0 }
  }

  // Each share is less than one slice from the part's exact share.
  claim every i in 0..energies.size {
    if energies.sum() > 0 {
      (whole * energies[i] - result.of_part[i] * energies.sum()).abs()
        < whole / precision.slices * energies.sum()
    }
  }

  var counts = List.filled(energies.size, u8(0))
  apportion(energies, precision.slices, edit counts)
  Shares.from_counts(counts, precision)
}

fn Shares.from_counts(take counts: List<u8>, precision: Precision) -> Shares {
  proved require counts.sum() == precision.slices

  claim result.of_part.size == (old counts).size and result.precision == precision
  claim every i in 0..result.of_part.size {
    result.of_part[i] == (old counts)[i] * (whole / precision.slices)
  }

  slice = u8(whole / precision.slices)
  for edit count in counts { count *= slice }
  Shares { precision, of_part: counts }
}

// Hands out the slices by the largest remainder method. If all the parts are silent, there's
// nothing to hear, and the first gets them all because that's the cheapest to store.
pub fn apportion(energies: [Energy], slices: Int, edit counts: [u8]) {
  require 1 <= energies.size <= max_parts, counts.size == energies.size, 1 <= slices <= whole

  claim counts.sum() == slices

  // Each part is less than one slice from its exact share, so a silent part gets nothing.
  claim every i in 0..counts.size {
    if energies.sum() > 0 {
      -energies.sum() < slices * energies[i] - counts[i] * energies.sum() < energies.sum()
    }
  }

  total = energies.sum()
  if total == 0 {
    counts.fill(0)
    counts[0] = u8(slices)
    return
  }

  var left = slices
  for i, energy in energies {
    invariant left == slices - counts[..i].sum()
    invariant counts[..i].sum() * total <= slices * energies[..i].sum()
    invariant every k in 0..i { 0 <= slices * energies[k] - counts[k] * total < total }

    counts[i] = u8(slices * energy / total)
    left -= counts[i]
  }

  while left > 0 {
    invariant left >= 0 and left == slices - counts.sum()
    invariant every k in 0..counts.size {
      -total < slices * energies[k] - counts[k] * total < total
    }

    counts[most_owed(energies, slices, total, counts)] += 1
    left -= 1
  }
}

// Returns the part that's furthest below its exact share.
fn most_owed(energies: [Energy], slices: Int, total: Int, counts: [u8]) -> Int {
  require counts.size == energies.size

  claim if counts.sum() * total < slices * energies.sum() {
    0 <= result < counts.size and slices * energies[result] > counts[result] * total
  }

  var best = 0, most = 0
  for i, energy in energies {
    invariant if most > 0 {
      0 <= best < i and most == slices * energies[best] - counts[best] * total
    } else {
      most == 0 and counts[..i].sum() * total >= slices * energies[..i].sum()
    }

    owed = slices * energy - counts[i] * total
    if owed > most { (best, most) = (i, owed) }
  }

  best
}

// The bits that store how many slices each part has, until none are left. The last part isn't
// stored, since it has the rest.
pub spec fn Shares.code(self) -> [Bool] { @code_before(@of_part.size - 1) }

spec fn Shares.code_before(self, end: Int) -> [Bool] {
  decreases end

  if not (0 < end <= @of_part.size) { return [] }
  @code_before(end - 1) + count_digits(@count(end - 1), @left_at(end - 1))
}

spec fn Shares.count(self, part: Int) -> Int {
  (@of_part.get(part) else 0) / (whole / @precision.slices)
}

// The slices that the parts before this one leave.
spec fn Shares.left_at(self, part: Int) -> Int {
  decreases part

  if part <= 0 { @precision.slices } else { @left_at(part - 1) - @count(part - 1) }
}

pub fn Shares.write(self, edit output: List<Bool>) {
  claim output == old output + @code()

  slice = whole / @precision.slices
  var left = @precision.slices
  for part, share in @of_part[..@of_part.size - 1] {
    invariant left == @left_at(part) and output == old output + @code_before(part)

    proof counts_fit(self, part)
    (code, length) = count_code(share / slice, left)
    bit_list.put(edit output, code, length)
    left -= share / slice
  }
}

// Returns how many bits `write` takes for the counts that `apportion` gave.
pub fn stored_bits(counts: [u8], slices: Int) -> Int {
  var left = slices, total = 0
  for count in counts[..counts.size - 1] {
    total += count_code(count, left).1
    left -= count
  }

  total
}

pub fn Shares.read(edit input: Reader, parts: PartCount, precision: Precision) -> Shares {
  claim if succeeds {
    result.of_part.size == parts and result.precision == precision
  }

  claim every shares: Shares {
    if shares.is_next(old input.rest, parts, precision) {
      succeeds and result == shares and old input.rest == shares.code() + input.rest
    }
  }

  var counts = List<u8>(), left = precision.slices
  for part in 0..parts - 1 {
    invariant counts.size == part and left == precision.slices - counts.sum() and left >= 0
    invariant every shares: Shares {
      if shares.is_next(old input.rest, parts, precision) {
        left == shares.left_at(part)
          and every k in 0..part { counts[k] == shares.count(k) }
          and old input.rest == shares.code_before(part) + input.rest
      }
    }

    prove every shares: Shares {
      if shares.is_next(old input.rest, parts, precision) {
        0 <= shares.count(part) <= left
          and count_digits(shares.count(part), left).is_prefix_of(input.rest)
      }
    } by {
      counts_fit(shares, part)
      code_goes_on(shares, part + 1, parts - 1)
    }

    count = read_count(edit input, left)
    counts.push(u8(count))
    left -= count
  }

  prove every shares: Shares {
    if shares.is_next(old input.rest, parts, precision) { shares.count(parts - 1) == left }
  } by {
    counts_fit(shares, parts - 1)
  }

  counts.push(u8(left))
  Shares.from_counts(counts, precision)
}

pub spec fn Shares.is_next(self, bits: [Bool], parts: Int, precision: Precision) -> Bool {
  @of_part.size == parts and @precision == precision and @code().is_prefix_of(bits)
}

// A count from 0 to `most` has a truncated binary code, in which the smallest counts are one bit
// shorter than the others. Returns the shorter length, and how many counts have it.
fn short_codes(most: Int) -> (Int, Int) {
  require 0 <= most <= whole

  claim 0 <= result.0 <= 5
    and 1 <= result.1 <= 1 << result.0
    and result.1 + most + 1 == 2 << result.0

  length = u8(most + 1).bit_width() - 1
  (length, (2 << length) - (most + 1))
}

// Returns the code and its length.
fn count_code(count: Int, most: Int) -> (Int, Int) {
  (length, short) = short_codes(most)
  if count < short { (count, length) } else { (count + short, length + 1) }
}

spec fn count_digits(count: Int, most: Int) -> [Bool] {
  if not (0 <= count <= most <= whole) { return [] }
  (code, length) = count_code(count, most)
  digits(code, length)
}

fn read_count(edit input: Reader, most: Int) -> Int {
  claim if succeeds { 0 <= result <= most }
  claim every count in 0..=most {
    if count_digits(count, most).is_prefix_of(old input.rest) {
      succeeds and result == count and old input.rest == count_digits(count, most) + input.rest
    }
  }

  (length, short) = short_codes(most)
  start = input.number(length)
  if start < short { start } else { 2 * start + Int(input.bit()) - short }
}

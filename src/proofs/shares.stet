// The lemmas for shares.stet.
part of shares

// No part has more slices than are left, and the last has them all.
proof fn counts_fit(shares: Shares, part: Int) {
  require 0 <= part < shares.of_part.size
  decreases part

  claim shares.left_at(part) * (whole / shares.precision.slices)
    == whole - shares.of_part[..part].sum()
  claim 0 <= shares.count(part) <= shares.left_at(part) <= whole
  claim if part == shares.of_part.size - 1 { shares.count(part) == shares.left_at(part) }

  if part > 0 { counts_fit(shares, part - 1) }
}

// Later parts only add to the code.
proof fn code_goes_on(shares: Shares, part: Int, end: Int) {
  require 0 <= part <= end <= shares.of_part.size
  decreases end

  claim shares.code_before(part).is_prefix_of(shares.code_before(end))

  if part < end { code_goes_on(shares, part, end - 1) }
}

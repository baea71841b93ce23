type Energies = List<Energy> where 1 <= it.size <= max_parts

test "shares follow the energies" {
  expect Shares.of([3, 1], :fine).of_part == [24, 8]
  expect Shares.of([5, 0, 55, 40], :coarse).of_part == [0, 0, 16, 16]
  expect Shares.of([5, 0, 55, 40], :solo).of_part == [0, 0, 32, 0]
}

test "a tie goes to the earlier part, but never to a silent one" {
  expect Shares.of([0, 1, 1, 1], :fine).of_part == [0, 11, 11, 10]
}

test "when all are silent, there's still one whole" {
  expect Shares.of([0, 0, 0], each(Precision.all)).of_part == [32, 0, 0]
}

test "the most parts, at the most energy" {
  of_part = Shares.of(List.filled(max_parts, Energy(1 << 48)), :fine).of_part
  expect of_part[..32].all(share => share == 1) and of_part.sum() == 32
}

test "shares read back, from as many bits as were predicted" (
  energies: Energies,
  precision: Precision,
) {
  shares = Shares.of(energies, precision)
  var output = List<Bool>()
  shares.write(edit output)

  var input = Reader(output)
  expect Shares.read(edit input, energies.size, precision) == shares

  var counts = List.filled(energies.size, u8(0))
  apportion(energies, precision.slices, edit counts)
  expect input.rest.is_empty() and output.size == stored_bits(counts, precision.slices)
}

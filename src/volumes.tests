test "a cell's gain is the average of the volumes, weighted by the shares" {
  expect gain(Shares.of([1, 3], :fine), [300, 100]) == unity * 3 / 2
  expect gain(Shares.of([1, 3], :fine), [0, 100]) == unity * 3 / 4
}

test "a cell is never louder than the loudest volume, or softer than the softest" (
  energies: [shares.Energy; 3],
  volumes: [Volume; 3],
  precision: shares.Precision,
) {
  result = gain(Shares.of(energies, precision), volumes)
  expect volumes.any(volume => whole * Int(volume) <= result)
  expect volumes.any(volume => whole * Int(volume) >= result)
}

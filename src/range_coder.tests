import random

// A bit, and whether it goes through the model.
data Decision { bit: Bool, is_modeled: Bool }

fn encoded(decisions: [Decision]) -> List<u8> {
  var encoder = Encoder.new(), model = Model.new()
  for Decision { bit, is_modeled } in decisions {
    if is_modeled { encoder.put(edit model, bit) } else { encoder.put_even(bit) }
  }

  encoder.finish()
}

fn reads_back(decisions: [Decision]) -> Bool {
  stored = encoded(decisions)
  var decoder = Decoder(stored), model = Model.new()
  for Decision { bit, is_modeled } in decisions {
    if bit != if is_modeled { decoder.get(edit model) } else { decoder.get_even() } { return false }
  }

  true
}

fn biased(chance_of_one: F64) -> List<Decision> {
  var rng = random.new(1)
  List.filled_by(80_000, _ => Decision { bit: rng.chance(chance_of_one), is_modeled: true })
}

test "bits read back" (decisions: List<Decision>) { expect reads_back(decisions) }

// These are long enough to carry through several digits, and to drive the model to its extremes.
test "long runs read back" {
  expect reads_back(biased(each(0.0, 0.001, 0.3, 0.5, 0.999, 1.0)))
}

test "predictable bits take little more than their entropy" {
  // A 1 in 10 chance has 0.469 bits of entropy, so 80,000 of them have 4,690 bytes.
  expect encoded(biased(0.1)).size < 4850
  expect encoded(biased(0.0)).is_empty()
}

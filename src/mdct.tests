import random

fn noise(size: Int, seed: u8) -> List<F32> {
  var rng = random.new(seed)
  List.filled_by(size, _ => F32(2.0 * rng.float() - 1.0))
}

// One bin of one frame, straight from the definition.
fn plain_bin(frame: [F32], bin: Int) -> F64 {
  hop = F64(frame.size / 2)
  var total = 0.0
  for n, sample in frame {
    window = (pi * (F64(n) + 0.5) / (2.0 * hop)).sin()
    total += F64(sample) * window * (pi / hop * (F64(n) + 0.5 + hop / 2.0) * (F64(bin) + 0.5)).cos()
  }

  total * (2.0 / hop).sqrt()
}

test "the transform matches its definition" {
  hop = each(64, 128, 2048, 8192)
  samples = noise(block_span(hop), 1)
  rows = Transform(hop).forward(samples)
  for lane in 0..block_frames {
    for bin in [0, 1, 3 * lane + 2, hop / 2, hop - 1] {
      expected = plain_bin(samples[lane * hop..(lane + 2) * hop], bin)
      expect F64(rows[bin][lane]).is_near(expected, 1e-5)
    }
  }
}

test "the inverse gives back the samples, where two blocks overlap too" (seed: u8) {
  transform = Transform(64)
  samples = noise(33 * 64, seed)
  var restored = List.filled(samples.size, F32(0))
  for start in [0, 16 * 64] {
    block = transform.inverse(transform.forward(samples[start..start + block_span(64)]))
    for n, sample in block { restored[start + n] += sample }
  }

  for n in 64..32 * 64 { expect restored[n].is_near(samples[n], 1e-5) }
}

test "each sample counts once toward the blocks' mean squares" {
  (transform, at) = (Transform(64), each(14 * 64..18 * 64))
  var samples = List.filled(33 * 64, F32(0))
  samples[at] = 32.0
  (first, second) =
    (transform.mean_square(samples[..17 * 64]), transform.mean_square(samples[16 * 64..]))
  expect (first + second).is_near(1.0, 1e-6) and (first > second) == (at < 16 * 64 + 32)
}

test "the hop follows the sample rate" {
  expect [1, 8000, 44_100, 48_000, 96_000, 1_000_000].map(rate => Int(hop_for(rate)))
    == [64, 512, 2048, 2048, 4096, 8192]
}

import random
import ./packed { packed }

// At the tests' rate, a hop is 128 samples.
const hop = 128

fn rests_in(samples: [F32], frame: Int) -> Bool {
  (from, to) = ((frame - 1) * hop, (frame + 1) * hop)
  samples[from.clamp(0, samples.size)..to.clamp(0, samples.size)].all(sample => sample == 0.0)
}

// The song is cut into stretches of five hops, and each part sings noise in some of them. It lasts
// for more than one batch, and any part may be the longest.
test "in a whole song, a part has no share while only others sing" (seed: u8) {
  var rng = random.new(seed)
  parts = List.filled_by(3, _ => {
    sings = List.filled_by(64, _ => rng.chance(0.5))
    List.filled_by(280 * hop + rng.below(40 * hop), n => {
      if sings[n / (5 * hop)] { F32(0.2 * rng.float() + 0.01) } else { 0.0 }
    })
  })

  song = packed(parts, if seed % 2 == 0 { 0 } else { 4000 })
  expect song.length == parts.map(samples => samples.size).max() and song.blocks.size > batch_blocks

  rests =
    List.filled_by(16 * song.blocks.size, frame => parts.map(samples => rests_in(samples, frame)))
  var checked = 0
  for index in 0..song.blocks.size {
    for cell in song.map(index).cells {
      // The bands from here up have no bins at this rate.
      if grid.band_edge(cell.area.band, hop) == hop { continue }

      for frame in 16 * index + cell.area.frame..16 * index + cell.area.end_frame {
        resting = rests[frame]
        if resting.all(is_resting => is_resting) { continue }
        expect every part, share in cell.shares.of_part { share == 0 or not resting[part] }
        checked += resting.count(is_resting => is_resting)
      }
    }
  }

  expect checked > 20
}

test "room noise in a pause doesn't take the maps' bits" {
  var rng = random.new(1)
  song =
    packed(List.filled_by(2, _ => List.filled_by(1920, _ => F32(0.0001 * rng.normal()))), 100_000)
  expect song.map(0).cells.size < 20
}

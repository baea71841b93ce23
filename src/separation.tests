import ./packed { packed }
import ./singers { Note, hold, sing }

// A block lasts 0.68 s. The second part joins the first for blocks 2 and 3, a little out of tune.
fn unison_in_the_middle() -> Practice {
  second = [
    Note { pitch: 523.0, from: 0.0, to: 1.33 },
    Note { pitch: 394.0, from: 1.33, to: 2.69 },
    Note { pitch: 523.0, from: 2.69, to: 4.0 },
  ]
  packed([hold(392.0, 12_000), sing(second, 12_000), hold(131.0, 12_000)], 300)
}

test "a unison is reported for both of its parts, and nothing else is" {
  passages = poor_passages(unison_in_the_middle(), [200, 100, 100])
  expect passages.map(found => (found.part, found.block, found.end_block, found.rival))
    == [(0, 2, 4, 1), (1, 2, 4, 0)]
  expect passages.all(found => 25 <= found.percent <= 55)
}

test "a unison doesn't matter if its parts have one volume" {
  chosen: List<Volume> = each([100, 100, 100], [100, 100, 300], [0, 0, 100])
  expect poor_passages(unison_in_the_middle(), chosen).is_empty()
}

test "a soft part that has no share at all is reported" {
  song = packed([hold(392.0, 1500, 0.03), hold(392.0, 1500, 0.3)])
  expect poor_passages(song, [400, 100])
    == [Passage { part: 0, block: 0, end_block: 1, percent: 100, rival: 1 }]
}

test "a part that's only a murmur isn't reported" {
  (murmur, other) = each((0.0, 0.3), (0.003, 0.3), (0.0005, 0.0005))
  song = packed([hold(392.0, 1500, murmur), hold(392.0, 1500, other)])
  expect poor_passages(song, [400, 100]).is_empty()
}

test "maps too coarse to separate anything are reported as that" {
  parts = [hold(523.0, 3000), hold(330.0, 3000)]
  expect poor_passages(packed(parts, 0), [200, 100]).size == 2
  expect poor_passages(packed(parts), [200, 100]).is_empty()
}

expect is_poor([0, 3, 4]) and not is_poor([0, 3, 3])

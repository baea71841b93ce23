import math { tau }
import random
import ./drawn_songs { drawn_song }
import ./mdct
import ./packed { packed }
import ./singers { Note, hold, sing }
import ./wav_files { samples_of, wav_file }

fn whole_report(song: Practice, chosen: [Volume]) -> List<PoorRun> {
  poor_runs(song, chosen, selection.whole(song))
}

// A block lasts 0.68 s. The second part joins the first for blocks 2 and 3, a little out of tune.
fn unison_in_the_middle() -> Practice {
  second = [
    Note { pitch: 523.0, from: 0.0, to: 1.33 },
    Note { pitch: 394.0, from: 1.33, to: 2.69 },
    Note { pitch: 523.0, from: 2.69, to: 4.0 },
  ]
  packed([hold(392.0, 12_000), sing(second, 12_000), hold(131.0, 12_000)], 300)
}

test "a unison is reported for both of its parts, and nothing else is" {
  runs = whole_report(unison_in_the_middle(), [200, 100, 100])
  expect runs.map(found => (found.part, found.block, found.end_block, found.rival))
    == [(0, 2, 4, 1), (1, 2, 4, 0)]
  expect runs.all(found => 25 <= found.percent <= 55)
}

test "a unison doesn't matter if its parts have one volume" {
  chosen: List<Volume> = each([100, 100, 100], [100, 100, 300], [0, 0, 100])
  expect whole_report(unison_in_the_middle(), chosen).is_empty()
}

test "a soft part that has no share at all is reported" {
  song = packed([hold(392.0, 1500, 0.03), hold(392.0, 1500, 0.3)])
  expect whole_report(song, [400, 100])
    == [PoorRun { part: 0, block: 0, end_block: 1, percent: 100, rival: 1 }]
}

test "a part that's only a murmur isn't reported" {
  (murmur, other) = each((0.0, 0.3), (0.003, 0.3), (0.0005, 0.0005))
  song = packed([hold(392.0, 1500, murmur), hold(392.0, 1500, other)])
  expect whole_report(song, [400, 100]).is_empty()
}

test "maps too coarse to separate anything are reported as that" {
  parts = [hold(523.0, 3000), hold(330.0, 3000)]
  expect whole_report(packed(parts, 0), [200, 100]).size == 2
  expect whole_report(packed(parts), [200, 100]).is_empty()
}

test "a part is judged down to 30 dB below the choir, and 60 dB below full scale" {
  // This note's mean square is 0.625 of its height's square, so 0.00126 is at 60 dB. It fills a
  // block.
  (height, other, is_judged) =
    each((0.0106, 0.3, true), (0.0085, 0.3, false), (0.0015, 0.01, true), (0.0011, 0.01, false))
  song = packed([hold(200.0, 1920, height), hold(200.0, 1920, other)])
  expect whole_report(song, [400, 100]).any(found => found.part == 0) == is_judged
}

// Two blocks of a steady sound with this mean square. It's a hiss, or a tone of any pitch.
fn drawn_sound(edit rng: random.Rng, rate: Int, mean_square: F64) -> List<F32> {
  (is_hiss, phase) = (rng.chance(0.25), tau * rng.float())
  pitch = 60.0 * (0.45 * F64(rate) / 60.0).pow(rng.float())
  List.filled_by(32 * mdct.hop_for(rate), n => {
    unit = if is_hiss {
      if rng.chance(0.5) { 1.0 } else { -1.0 }
    } else {
      F64(2).sqrt() * (phase + tau * pitch * F64(n) / F64(rate)).sin()
    }

    // Without dither, rounding to 16 bits would move a soft hiss by more than the test's margin.
    F32(unit * mean_square.sqrt() + (rng.float() - 0.5) / 32768.0)
  })
}

// The last two parts are the same, so the last is poor whenever it's judged. It's a twentieth of a
// decibel to one side of a limit, and well above the other limit.
test "whether a part is judged depends on how loud the parts are, and never on pitch" (seed: u32) {
  var rng = random.new(seed)
  rate = [8000, 16_000, 44_100][rng.below(3)]
  for (limit, choir) in [(1e-6, 1e-4), (1e-4, 0.1)] {
    for is_judged in [false, true] {
      mean_square = limit * F64(10).pow(if is_judged { 0.005 } else { -0.005 })
      soft = drawn_sound(edit rng, rate, mean_square)
      loud = drawn_sound(edit rng, rate, choir - 2.0 * mean_square)
      stored = samples_of(wav_file(soft))
      expect (stored.sum(sample => F64(sample).powi(2)) / F64(stored.size) > limit) == is_judged

      song = packed([loud, soft, soft], sample_rate: rate)
      second_block = Span { start: 16 * song.hop(), end: 17 * song.hop() }
      expect poor_runs(song, [0, 0, 100], second_block).any(found => found.part == 2) == is_judged
    }
  }
}

// The report as NOTES.md gives it, a block at a time. A tie for the rival goes to the earlier part.
fn plain_report(song: Practice, chosen: [Volume], span: Span) -> List<PoorRun> {
  var is_played = List.filled(song.blocks.size, false), current = 0
  hop = song.hop()
  for sample in span.start..span.end {
    while sample >= (16 * current + 15) * hop { current += 1 }
    is_played[current] = true
  }

  follows = List.filled_by(song.blocks.size, block => song.map(block).follows)
  var report = List<PoorRun>()
  for block in 0..follows.size {
    for part in 0..chosen.size {
      is_bad = List.filled_by(follows.size, at => {
        is_played[at] and plain_astray([follows[at]], part, chosen).sum() >= 7
      })

      if not is_bad[block] or (block > 0 and is_bad[block - 1]) { continue }

      var end_block = block, rival = 0
      while end_block < is_bad.size and is_bad[end_block] { end_block += 1 }
      astray = plain_astray(follows[block..end_block], part, chosen)
      for other, amount in astray {
        if amount > astray[rival] { rival = other }
      }

      percent = 100 * astray.sum() / 32 / (end_block - block)
      report.push(PoorRun { part, block, end_block, percent, rival })
    }
  }

  report
}

fn plain_astray(blocks: [List<Shares>], part: Int, chosen: [Volume]) -> List<Int> {
  var astray = List.filled(chosen.size, 0)
  for follows in blocks {
    for other, share in follows[part].of_part {
      if chosen[other] != chosen[part] { astray[other] += share }
    }
  }

  astray
}

type Setting = soft | plain | loud

test "the report on a drawn song is the plain one" (seed: u32, settings: [Setting; 5]) {
  chosen = settings[..2 + seed % 4].map(setting => Volume(100 * Int(setting)))
  song = drawn_song(seed, 1000, chosen.size, 8)
  expect whole_report(song, chosen) == plain_report(song, chosen, selection.whole(song))
}

test "the report is the plain one on a long song, where runs start at all times and rivals change" {
  song = drawn_song(1, 1000, 4, 60)
  report = whole_report(song, [0, 50, 100, 200])
  expect report == plain_report(song, [0, 50, 100, 200], selection.whole(song)) and report.size > 30
}

// Blocks start at 960, 1,984 and so on, and these spans start and end within a sample of one.
test "the report is the plain one on a span, with percentages and rivals from its own blocks" (
  seed: u32,
) {
  song = drawn_song(seed, 1000, 4, 8)
  var rng = random.new(seed)
  for _ in 0..8 {
    ends = List.filled_by(2, _ => (1024 * rng.below(9) - 65 + rng.below(3)).clamp(0, song.length))
    if ends[0] == ends[1] { continue }
    span = Span { start: min(ends[0], ends[1]), end: max(ends[0], ends[1]) }
    expect poor_runs(song, [0, 50, 100, 200], span) == plain_report(song, [0, 50, 100, 200], span)
  }
}

expect is_poor([0, 3, 4]) and not is_poor([0, 3, 3])

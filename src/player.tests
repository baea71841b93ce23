import math { pi, tau }
import random
import ./arrangement
import ./describe
import ./drawn_songs { drawn_song }
import ./packed { packed }
import ./selection { Selection }
import ./singers { Note, closeness, hold, mixed, rate, noise, sing }
import ./wav
import ./wav_files { samples_of }

fn heard_in(playback: Playback, span: Span, gain: F32) -> List<F32> {
  written(playback, Selection { span, repeat: 1, gap: 0 }, gain)
}

pub fn written(playback: Playback, selected: Selection, gain: F32) -> List<F32> {
  var file = List<u8>()
  arrangement.write_wav(playback, selected, gain, bytes => file.extend(bytes))
  expect wav.is_stamped(file.size, (at, size) => copy file[at..at + size])
  samples_of(file)
}

pub fn heard(playback: Playback) -> List<F32> {
  heard_in(playback, selection.whole(playback.song), arrangement.gain_to_fit(playback.peak()))
}

// Three parts whose harmonics never meet, though the upper two swap notes.
fn trio() -> List<List<F32>> {
  [
    sing(
      [Note { pitch: 523.0, from: 0.0, to: 0.9 }, Note { pitch: 392.0, from: 1.0, to: 2.0 }],
      6000,
    ),
    sing(
      [Note { pitch: 392.0, from: 0.0, to: 0.9 }, Note { pitch: 523.0, from: 1.0, to: 2.0 }],
      6000,
    ),
    hold(131.0, 6000),
  ]
}

test "with the volumes unchanged, playback is the base mix" {
  var rng = random.new(1)
  parts = List.filled_by(each(1, 3), _ => noise(edit rng, 2500))
  song = packed(parts, each(0, 100_000))
  expect heard(at_volumes(song, List.filled(parts.size, u32(100)))) == heard(base(song))
}

// Plays a song by what `cells` prints, with no use of the bands or the gains that the player has.
fn plain_playback(song: Practice, chosen: [Volume]) -> List<F32> {
  hop = song.hop()
  var blocks = song.blocks.map(block => base_mix.decode(block.mix, hop) else panic("it's sound"))
  var listing = List<u8>(), scaled = 0
  describe.cells(song, line => listing.extend(line))
  for line in listing.utf8_lossy().lines()[1..] {
    numbers = line.split('\t').map(word => word.to_float() else panic("it's a number"))
    hops =
      numbers[..2].map(time => (time * F64(song.rate) / F64(hop)).round().to_int_clamped(-1, 99))

    // The hertz are rounded down.
    bins =
      numbers[2..4].map(hertz => (hertz.to_int_clamped(0, song.rate) * 2 * hop).ceil_div(song.rate))
    var gain = 0.0
    for part, share in numbers[4..] { gain += share / 32.0 * F64(chosen[part]) / 100.0 }
    for frame in hops[0] + 1..hops[1] {
      for bin in bins[0]..bins[1] {
        blocks[frame / 16][bin][frame % 16] *= F32(gain)
        scaled += 1
      }
    }
  }

  expect scaled == blocks.size * 16 * hop
  var samples = List.filled((blocks.size * 16 + 1) * hop, F32(0))
  for index, rows in blocks {
    for n, sample in Transform(hop).inverse(rows) { samples[index * 16 * hop + n] += sample }
  }

  copy samples[hop..hop + song.length]
}

fn plays_as_listed(song: Practice, chosen: [Volume]) -> Bool {
  (played, wanted) = (heard(at_volumes(song, chosen)), plain_playback(song, chosen))

  // Rounding to 16 bits accounts for half a step.
  played.size == wanted.size
    and every n, sample in played { sample.is_near(wanted[n], 0.51 / 32768.0) }
}

test "every cell plays at the volume that its listed shares give it, at the usual rates" {
  song = drawn_song(1, each(8000, 22_050, 44_100, 48_000, 96_000, 192_000), 3, 2)
  expect plays_as_listed(song, [200, 50, 0])
}

test "every cell of a drawn song plays at the volume that its listed shares give it" (
  seed: u32,
  percents: [u8; 4],
) {
  chosen = percents[..1 + seed % 4].map(percent => Volume(percent))
  expect plays_as_listed(drawn_song(seed, 44_100, chosen.size, 1), chosen)
}

test "playback is close to a true mix of the recordings" {
  percents: List<Volume> = each([100, 0, 0], [0, 100, 0], [0, 0, 100], [30, 250, 30], [0, 100, 100])
  wanted = mixed(trio(), percents.map(percent => F32(percent) / 100.0))
  song = packed(trio())
  expect closeness(heard(at_volumes(song, percents)), wanted) > 25.0
}

test "a part that's 20 dB softer than the other can still be brought forward" {
  soft = hold(523.0, 3000, 0.03)
  song = packed([soft, hold(392.0, 3000, 0.3)])
  expect closeness(heard(at_volumes(song, [1000, 0])), mixed([soft], [10.0])) > 20.0
}

test "turning up a part changes nothing while it rests" {
  late = sing([Note { pitch: 392.0, from: 1.0, to: 2.0 }], 6000)
  var parts: List<List<F32>> = [hold(392.0, 6000, 0.05)], chosen: List<Volume> = [100]
  position = each(0, 1)
  parts.insert(position, late)
  chosen.insert(position, 200)
  song = packed(parts, each(0, 4000))
  (louder, plain) = (heard(at_volumes(song, chosen)), heard(base(song)))

  // The frames that hold its first note reach up to two hops back.
  rest = rate - 2 * song.hop()
  expect louder[..rest] == plain[..rest] and louder[rate..] != plain[rate..]
}

// A clap or a hiss has every pitch at once.
test "a loud noise is heard, at a low quality or a high sample rate" {
  (sample_rate, quality) = each((44_100, 1), (96_000, 5), (192_000, 5))
  var rng = random.new(1)
  hiss = List.filled_by(40_000, _ => F32(0.1 * rng.normal()))
  song = packed([hiss], quality: quality, sample_rate: sample_rate)
  expect closeness(heard(base(song)), hiss) > 5.0
}

test "the extreme volumes give silence, and a mix that doesn't clip" {
  song = packed(trio())
  expect heard(at_volumes(song, [0, 0, 0])).all(sample => sample == 0.0)

  loudest = heard(at_volumes(song, List.filled(3, u32.max_value())))
  plain = base(song)
  expect peak_of(loudest) == wav.max_output
  expect closeness(loudest, mixed([heard(plain)], [wav.max_output / plain.peak()])) > 60.0
}

test "the loudest moment sets the gain, wherever it is" {
  from = each(0.1, 6.0, 11.5)
  song = packed([sing([Note { pitch: 392.0, from, to: from + 0.3, height: 0.5 }], 12 * rate)])
  plain = heard(base(song))
  expect closeness(
    heard(at_volumes(song, [400])),
    mixed([plain], [wav.max_output / peak_of(plain)]),
  ) > 60.0
}

test "every sample comes back, at the edges of a block and of a batch" {
  length = each(1, 127, 128, 15 * 128, 15 * 128 + 1, 16 * 128, 255 * 128, 256 * 128 + 1)
  samples = List.filled_by(length, n => (F32(n) / 3.0).cos() / 2.0)
  song = packed([samples])
  played = heard(base(song))
  expect played.size == length
  for n, sample in samples { expect played[n].is_near(sample, 0.03) }
}

// A hop is 64 samples here, and blocks start at 960, 1,984 and so on. A batch is 16,384 samples.
test "a span is that stretch of the whole song, at the edges of a hop, a block and a batch" {
  song = drawn_song(1, 1000, 2, 18)
  playback = at_volumes(song, [200, 50])
  all = heard(playback)
  edges = [0, 1, 959, 960, 1023, 1024, 16_319, 16_320, 16_384, 17_344, song.length - 1, song.length]
  for i, end in edges {
    for start in edges[..i] {
      expect heard_in(playback, Span { start, end }, 1.0) == all[start..end]
    }
  }
}

test "a drawn span of a drawn song is that stretch of the whole song" (
  seed: u32,
  percents: [u8; 2],
) {
  song = drawn_song(seed, if seed % 2 == 0 { 1000 } else { 3000 }, 2, 3)
  playback = at_volumes(song, percents.map(percent => Volume(percent)))
  var rng = random.new(seed)
  start = rng.below(song.length)
  end = start + 1 + rng.below(song.length - start)
  expect heard_in(playback, Span { start, end }, 1.0) == heard(playback)[start..end]
}

test "a block that can't be read is refused, even if the file's checksum was good" {
  song = packed([hold(440.0, 100)])
  broken = Practice { ..song, blocks: [practice.Block { mix: [1], map: [] }] }
  expect at_volumes(broken, [100]) fails Unreadable.damaged
  expect base(broken).peak() fails Unreadable.damaged
}

fn small_song() -> Practice {
  map: List<u8> = [0b11_010_010, 0b01_111_101, 0b00_01000_0]
  block = practice.Block { mix: List.filled_by(60, i => u8(4 * i)), map }
  Practice { names: ["alto", "bass"], rate: 1000, length: 500, blocks: [block] }
}

expect at_volumes(small_song(), [200, 100]).changes(0).size == 2

// A checksum stops accidents, but anyone can give a bad file a good one.
test "no change to a block makes the player panic" (in_map: Bool, position: u16, byte: u8) {
  var song = small_song()
  edit stored = if in_map { song.blocks[0].map } else { song.blocks[0].mix }
  stored[position % stored.size] = byte
  playback = at_volumes(song, [u32.max_value(), 0]) catch Unreadable(_) { return }
  expect heard(playback).size == song.length
}

// Singers keep their files, so a change to the bands or the codes mustn't go unnoticed. This one
// has two parts, which swell and fade at 440 Hz and 150 Hz.
const first_version: [u8] = embed "../test/first-version.choir"

test "a file from the first version still plays" {
  song = Practice.decode(first_version)
  alone = List.filled_by(600, n => {
    F32(5000.0 / 32768.0 * (tau * 440.0 * F64(n) / 3000.0).sin() * (pi * F64(n) / 600.0).sin())
  })

  expect closeness(heard(at_volumes(song, [100, 0])), alone) > 25.0
}

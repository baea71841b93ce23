// What `pack` says about soft and silent parts.
import random
import server/scenarios { CommandResult, run_command, write_file }
import ../main { bytes_in, with_tool }
import ../practice { Practice }
import ../wav_files { drone, pcm_file }

test "pack warns of a very soft part" with scenarios {
  with_tool(() => {
    write_file("alto.wav", drone([126, 126, 127, 127], 2048))
    write_file("bass.wav", drone([64, 64, 96, 96], 2048))
    expect run_command("pack alto.wav bass.wav -o song.choir")
      == CommandResult { stderr: "alto is 30 dB softer than bass, and will separate poorly\n" }
    expect Practice.decode(bytes_in("song.choir")).names == ["alto", "bass"]
  })
}

// The warnings as README.md gives them, for mono recordings at 1,024 Hz that are named 0, 1 and so
// on.
fn plain_warnings(parts: [List<Int>]) -> Text {
  var levels = List<Int>(), loudest = 0, warnings = ""
  for part, samples in parts {
    levels.push(
      samples.chunks(1024).map(second => second.sum(sample => sample * sample)).max()
        else panic("there's a sample")
    )
    if levels[part] > levels[loudest] { loudest = part }
  }

  for part, level in levels {
    if level == 0 {
      warnings.add("{part} is silent\n")
      continue
    }

    gap = 10.0 * (F64(levels[loudest]).log10() - F64(level).log10())
    if gap > 15.0 {
      warnings.add(
        "{part} is {gap.to_fixed(0)} dB softer than {loudest}, and will separate poorly\n"
      )
    }
  }

  warnings
}

// With two channels, the left has all the sound, at twice the height.
fn warnings_for(parts: [List<Int>], channels: Int = 1) -> Text {
  for part, samples in parts {
    values = samples.flat_map(sample => [channels * sample] + List.filled(channels - 1, 0))
    write_file("{part}.wav", pcm_file(values, channels))
  }

  result = run_command("pack {List.filled_by(parts.size, part => "{part}.wav").join(" ")} -o out")
  expect result.exit_code == 0 and result.stdout == ""
  result.stderr
}

// Each part has a few bursts of any length and loudness, or none, or copies the part before.
test "the warnings for drawn parts are the plain ones" (seed: u32) with scenarios {
  var rng = random.new(seed), parts = List<List<Int>>()
  for _ in 0..6 {
    var samples = List.filled(1 + rng.below(20_000), 0)
    for _ in 0..rng.below(4) {
      (from, height) = (rng.below(samples.size), 1 + rng.below(1 << (4 + rng.below(10))))
      for n in from..min(from + 1 + rng.below(3000), samples.size) {
        samples[n] = rng.below(2 * height + 1) - height
      }
    }

    parts.push(if parts.last() is some(last) and rng.chance(0.15) { copy last } else { samples })
  }

  with_tool(() => {
    expect warnings_for(parts, 1 + seed % 3) == plain_warnings(parts)
  })
}

// Two equal samples are 3 dB louder in one second than in two.
test "each sample counts once toward a part's level, in its own second" with scenarios {
  (at, decibels) = each((0, 17), (1022, 17), (1023, 20), (16_319, 17), (16_383, 20), (16_384, 17))
  var soft = List.filled(at + 2, 0)
  (soft[at], soft[at + 1]) = (1000, -1000)
  with_tool(() => {
    expect warnings_for([soft, [10_000]])
      == "0 is {decibels} dB softer than 1, and will separate poorly\n"
  })
}

test "the limit for a warning is 15 dB before rounding, and the first loudest is named"
    with scenarios {
  with_tool(() => {
    expect warnings_for([[1779], [10_000]]) == ""
    expect warnings_for([[1778], [0], [10_000], [1670], [6000, 8000]]).lines() == [
      "0 is 15 dB softer than 2, and will separate poorly",
      "1 is silent",
      "3 is 16 dB softer than 2, and will separate poorly",
    ]
    expect warnings_for([[0], [0, 0]]) == "0 is silent\n1 is silent\n"
  })
}

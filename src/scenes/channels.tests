// Recordings whose two channels cancel each other.
import random
import server/scenarios { CommandResult, read_file_bytes, run_command, write_file }
import ../main { refusal, with_tool }
import ../singers { hum }
import ../wav { Encoding, Format }
import ../wav_files { drone, pcm_file, recording }

fn stereo(pairs: [(Int, Int)]) -> List<u8> {
  pcm_file(pairs.flat_map(((left, right)) => [left, right]), 2)
}

fn canceled(name: Str) -> CommandResult {
  refusal(1, "{name}: its channels cancel each other, as they do with a miswired cable")
}

test "a recording with opposite channels is refused" with scenarios {
  with_tool(() => {
    right = each(-16_446, -14_801)
    write_file("alto.wav", stereo(List.filled_by(256, n => if n % 8 < 4 {
      (16_446, right)
    } else {
      (-16_446, -right)
    })))

    write_file("bass.wav", drone(hum, 1024))
    arguments = each("alto.wav bass.wav", "bass.wav alto.wav --force")
    expect run_command("pack {arguments} -o song.choir") == canceled("alto.wav")
    expect read_file_bytes("song.choir") is none
  })
}

// The rule as README.md gives it, in exact numbers. Both energies are multiplied by four.
fn plainly_cancels(pairs: [(Int, Int)]) -> Bool {
  of_average = pairs.sum(((left, right)) => (left + right).pow(2))
  mean = 2 * pairs.sum(((left, right)) => left.pow(2) + right.pow(2))
  10 * of_average < mean
}

fn expect_plain_verdict(pairs: [(Int, Int)]) {
  write_file("take.wav", stereo(pairs))
  expect run_command("pack take.wav -o out")
    == if plainly_cancels(pairs) { canceled("take.wav") } else { CommandResult {} }
}

test "drawn channels are refused just when their average has under a tenth of their energy" (
  seed: u32,
) with scenarios {
  var rng = random.new(seed)
  with_tool(
    () => for _ in 0..12 {
      // About half of these cancel.
      percent = rng.below(110) - 100
      expect_plain_verdict(List.filled_by(1 + rng.below(20), _ => {
        left = rng.below(60_000) - 30_000
        right = left * percent / 100 + rng.below(4000) - 2000
        if rng.chance(0.5) { (left, right) } else { (right, left) }
      }))
    }
  )
}

// With one channel at -0.5 times the other, the average has exactly a tenth. Then one sample tips
// it, and one at the start tips it back only if each is counted once.
test "every sample of a long recording counts once toward canceling" with scenarios {
  with_tool(() => {
    var pairs = List.filled_by(17_400, n => if n < 5000 { (8000, -4000) } else { (-50, 100) })
    pairs[each(1, 1023, 1024, 16_319, 16_320, 16_383, 16_384, 17_399)] = (1000, -1000)
    is_tipped_back = each(false, true)
    if is_tipped_back { (pairs[0], pairs[2]) = ((500, 0), (0, 500)) }
    expect plainly_cancels(pairs) != is_tipped_back
    expect_plain_verdict(pairs)
  })
}

test "silent channels don't cancel, and nor do other numbers of channels" with scenarios {
  with_tool(() => {
    values: List<Int> =
      each([0, 0], [9000, 0], [0, -9000], [9000, -9000, 1], [9000, -9000, 9000, -9000])
    write_file("take.wav", pcm_file(values, values.size))
    expect run_command("pack take.wav -o out").exit_code == 0
  })
}

test "channels cancel in every encoding" with scenarios {
  with_tool(() => {
    encoding = each(Encoding.all)
    for (right, exit_code) in [(-50, 0), (-51, 1), (-127, 1)] {
      format = Format { encoding, channels: 2, rate: 1000 }
      write_file("take.wav", recording(format, [100.0 / 128.0, F64(right) / 128.0]))
      expect run_command("pack take.wav -o out").exit_code == exit_code
    }
  })
}

test "channels cancel however faint they are" with scenarios {
  with_tool(() => {
    (left, (factor, exit_code)) = (each(1e-20, 1e-300), each((-0.1, 0), (-0.9, 1), (-1.0, 1)))
    format = Format { encoding: :float64, channels: 2, rate: 1024 }
    write_file("take.wav", recording(format, [left, factor * left]))
    expect run_command("pack take.wav -o out").exit_code == exit_code
  })
}

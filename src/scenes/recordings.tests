// Which recordings `pack` reads, and which it refuses.
import random
import server/scenarios { CommandResult, read_file_bytes, run_command, write_file }
import ../main { bytes_in, refusal, with_tool }
import ../practice { Practice }
import ../singers { buzz }
import ../wav { Encoding, Format }
import ../wav_files { chunk, drone, file_of, float_tone, recording }

// A recording whose channels all hold these samples.
fn on_every_channel(samples: [F64], encoding: Encoding, channels: Int) -> List<u8> {
  format = Format { encoding, channels, rate: 1000 }
  recording(format, samples.flat_map(sample => List.filled(channels, sample)))
}

// Every encoding can hold 128ths of full scale. At this rate, a batch of blocks is 16,384 samples.
test "a sound packs to the same file in any encoding, over more than one batch" with scenarios {
  var rng = random.new(1)
  samples = List.filled_by(17_000, _ => F64(rng.below(256) - 128) / 128.0)
  with_tool(() => {
    write_file("alto.wav", on_every_channel(samples, :signed16, 1))
    expect run_command("pack alto.wav -o wanted") == CommandResult {}
    write_file("alto.wav", on_every_channel(samples, each(Encoding.all), each(1, 2, 3)))
    expect run_command("pack alto.wav -o out") == CommandResult {}
    expect bytes_in("out") == bytes_in("wanted")
  })
}

test "floats can be as loud as 16-bit values, and no louder" with scenarios {
  with_tool(() => {
    write_file("loud.wav", float_tone(65_536.0, :float32))
    write_file("louder.wav", float_tone(65_600.0, :float32))
    expect run_command("pack loud.wav -o song.choir") == CommandResult {}
    expect run_command("base song.choir -o out").stderr.starts_with("Turned everything down by 96.")
    expect run_command("pack louder.wav -o out").exit_code == 1
  })
}

test "recordings that can't be packed are named" with scenarios {
  with_tool(() => {
    write_file("notes.txt", "breathe at bar 12")
    write_file("fast.wav", wav.header(8000, 1) + [0, 0])
    expect run_command("pack alto.wav tenor.wav -o out")
      == refusal(1, "tenor.wav: no such file or folder")
    expect run_command("pack notes.txt -o out") == refusal(1, "notes.txt: it isn't a WAV file")
    expect run_command("pack alto.wav fast.wav -o out")
      == refusal(1, "alto.wav and fast.wav have different sample rates")
    expect run_command("pack fast.wav alto.wav -o out")
      == refusal(1, "fast.wav and alto.wav have different sample rates")
    expect run_command("pack alto.wav ./alto.wav -o out")
      == refusal(2, "alto.wav and ./alto.wav would have the same part name")

    // This is 32-bit floats, whose one sample is a NaN.
    write_file("nan.wav", file_of(3, 1, 32, [0xff, 0xff, 0xff, 0xff], singers.rate))
    expect run_command("pack alto.wav nan.wav -o out")
      == refusal(1, "nan.wav: it has a sample that isn't a number, or is far beyond full scale")
    expect run_command("pack alto.wav -q 11 -o out").exit_code == 2
    expect read_file_bytes("out") is none
  })
}

test "a recording whose header counts too few samples is refused" with scenarios {
  with_tool(() => {
    second = drone(buzz, 1024)
    uncounted = List.filled_by(each(1, 15) * 1024, n => buzz[n % 8])
    write_file("alto.wav", second + uncounted)
    expect run_command("pack alto.wav -o song.choir")
      == refusal(1, "alto.wav: its header counts too few samples")
    expect read_file_bytes("song.choir") is none

    // A long tag is skipped, and what's left is just short of a second.
    tag = chunk("id3 ", List.filled(2048, u8('x')))
    write_file("alto.wav", second + tag + uncounted[..1023])
    expect run_command("pack alto.wav -o song.choir") == CommandResult {}
    expect Practice.decode(bytes_in("song.choir")).length == 1024
  })
}

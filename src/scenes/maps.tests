// The maps that `pack` stores: who gets a share, and how large they are.
import random
import server/scenarios { CommandResult, run_command, write_file }
import ../main { bytes_in, refusal, with_long_song, with_tool }
import ../practice { Practice }
import ../singers { hold, noise, square_wave }
import ../wav { Encoding, Format }
import ../wav_files { float_tone, recording, wav_file }

test "info and cells show what's stored" with scenarios {
  with_tool(() => {
    write_file("rest.wav", wav_file(List.filled(1500, F32(0))))
    write_file("tacet.wav", wav_file(List.filled(900, F32(0))))
    expect run_command("pack rest.wav tacet.wav -o song.choir")
      == CommandResult { stderr: "rest is silent\ntacet is silent\n" }
    expect run_command("info song.choir").stdout.lines() == [
      "parts   rest, tacet",
      "length  0:00.5 at 3000 Hz",
      "mix     0 bytes, 0.0 kbit/s",
      "maps    2 bytes, 0.0 kbit/s, 1 cell",
    ]
    expect run_command("cells song.choir").stdout.lines() == [
      "from_s\tto_s\tlow_hz\thigh_hz\trest\ttacet",
      "-0.043\t0.683\t0\t1500\t32\t0",
    ]
  })
}

// These used to round to zero: when they were squared, when they were windowed, and when they were
// read.
test "a silent part gets no share, however faint the other part is" with scenarios {
  (height, encoding) =
    each((1e-25, Encoding.float32), (1.5e-45, Encoding.float32), (1e-300, Encoding.float64))
  with_tool(() => {
    write_file("silent.wav", float_tone(0.0, encoding))
    write_file("faint.wav", float_tone(height, encoding))
    expect run_command("pack silent.wav faint.wav -o song.choir")
      == CommandResult { stderr: "silent is silent\n" }
    expect run_command("cells song.choir").stdout.lines()[1..] == ["-0.064\t1.024\t0\t4000\t0\t32"]
  })
}

// The window is at its lowest at the highest rate, and at a frame's two ends.
test "one sample of the faintest sound is enough to take a silent part's share" with scenarios {
  (hop, format) = (8192, Format { encoding: :float32, channels: 1, rate: 192_000 })
  silent = List.filled(3 * hop, 0.0)
  var faint = copy silent
  faint[each(0, hop - 1, hop)] = F64(F32.from_bits(1))
  with_tool(() => {
    write_file("silent.wav", recording(format, silent))
    write_file("faint.wav", recording(format, faint))
    expect run_command("pack silent.wav faint.wav -o song.choir")
      == CommandResult { stderr: "silent is silent\n" }
    expect Practice.decode(bytes_in("song.choir")).map(0).cells.map(cell => cell.shares.of_part)
      == [[0, 32]]
  })
}

test "late in a long song, each block has its own map" with scenarios {
  with_long_song(() => {
    var silent_cells = 0
    for line in run_command("cells song.choir").stdout.lines()[1..] {
      numbers = line.split('\t').map(word => word.to_float() else panic("it's a number"))
      if numbers[0] >= 67_400.0 / 1024.0 {
        expect numbers[4..] == [32.0, 0.0]
        silent_cells += 1
      }
    }

    expect silent_cells >= 5
  })
}

// Returns how many bits a second the maps take.
fn map_bits(recordings: Str, map_rate: Int) -> Int {
  expect run_command("pack {recordings} --map-rate {map_rate} -o out") == CommandResult {}
  song = Practice.decode(bytes_in("out"))
  (8 * song.blocks.sum(block => block.map.size) * song.rate).ceil_div(song.length)
}

test "the maps keep to --map-rate, and only use it all if parts collide" with scenarios {
  with_tool(() => {
    // The step between one block's drafts may go unspent, so this needs several blocks.
    var rng = random.new(1)
    for name in ["sh.wav", "ss.wav"] { write_file(name, wav_file(noise(edit rng, 15_000))) }

    map_rate = each(160, 400, 2000)
    expect map_rate / 2 < map_bits("sh.wav ss.wav", map_rate) <= map_rate
    expect map_bits("alto.wav bass.wav", map_rate) <= min(map_rate, 1000)
  })
}

// A coarse map gives everything to the last part, and it takes more bits to say that all the others
// follow that one than to give each its own cell.
test "the maps keep to --map-rate when the coarsest ones aren't the smallest" with scenarios {
  with_tool(() => {
    names = List.filled_by(12, part => "{part}.wav")
    for part, name in names {
      height = if part == 11 { 0.08 } else { 0.04 }
      write_file(name, wav_file(hold(700.0 + 55.0 * F64(part), 18_000, height)))
    }

    expect map_bits(names.join(" "), 900) <= 900
  })
}

test "by default, the maps have 1,000 bits a second for each part" with scenarios {
  with_tool(() => {
    var rng = random.new(1)
    names = List.filled_by(each(2, 3), part => "{part}.wav")
    for name in names { write_file(name, wav_file(noise(edit rng, 15_000))) }

    expect run_command("pack {names.join(" ")} -o default") == CommandResult {}
    expect map_bits(names.join(" "), 1000 * names.size) > 750 * names.size
    expect bytes_in("default") == bytes_in("out")

    // These parts would use more.
    expect map_bits(names.join(" "), 1300 * names.size) > 1000 * names.size
  })
}

// The alto sings in the first block and the bass in the second. The third is silent.
test "at --map-rate 0, each block is one cell, which goes to the part that sings in it"
    with scenarios {
  with_tool(() => {
    sung = square_wave(4, 0.0625, 512).map(sample => sample + 0.0625)
    rest = List.filled(512, F32(0))
    write_file("alto.wav", wav_file(sung, 1280))
    write_file("bass.wav", wav_file(rest + rest + sung + rest, 1280))
    write_file("song.choir", "CHOIRMIX and then the download stopped")
    expect run_command("info song.choir") == refusal(1, "song.choir: the practice file is damaged")
    expect run_command("pack alto.wav bass.wav --quality 10 --map-rate 0 -o song.choir")
      == CommandResult {}
    expect run_command("cells song.choir").stdout.lines() == [
      "from_s\tto_s\tlow_hz\thigh_hz\talto\tbass",
      "-0.050\t0.800\t0\t640\t32\t0",
      "0.750\t1.600\t0\t640\t0\t32",
      "1.550\t2.400\t0\t640\t32\t0",
    ]
  })
}

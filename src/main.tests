// These tests run the real main on a simulated machine.
import file_details
import random
import server/scenarios {
  CommandResult, check_all_or_nothing, read_file_bytes, run_command, write_file,
}
import ./drawn_songs { drawn_song }
import ./singers { closeness, height_at, hold, hum, mixed, noise, square_wave, tone }
import ./wav { Encoding, Format }
import ./wav_files { drone, float_tone, recording, samples_of, wav_file }

pub fn alto() -> List<F32> { hold(440.0, 3000) }
pub fn bass() -> List<F32> { hold(150.0, 2500) }

pub fn with_tool(scene: fn()) {
  scenarios.run(main, autostart: false, () => {
    write_file("alto.wav", wav_file(alto()))
    write_file("bass.wav", wav_file(bass()))
    scene()
  })
}

// The same, with the two parts already packed into song.choir.
pub fn with_song(scene: fn()) {
  with_tool(() => {
    expect run_command("pack alto.wav bass.wav -o song.choir") == CommandResult {}
    scene()
  })
}

pub fn bytes_in(path: Str) -> List<u8> { read_file_bytes(path) else panic("{path} wasn't written") }

pub fn refusal(exit_code: Int, message: Str) -> CommandResult {
  CommandResult { exit_code, stderr: "choirmix: {message}\n" }
}

test "the base mix is the sum of the parts, and as long as the longest" with scenarios {
  with_song(() => {
    expect run_command("base song.choir -o base.wav") == CommandResult {}
    expect bytes_in("base.wav").starts_with(wav.header(3000, 3000, wav.mark_size))
    expect closeness(samples_of(bytes_in("base.wav")), mixed([alto(), bass()], [1.0, 1.0])) > 30.0
  })
}

test "play brings a part forward, and otherwise writes the base mix" with scenarios {
  with_song(() => {
    expect run_command("play song.choir -v alto=200 --others 50 -o out") == CommandResult {}
    expect closeness(samples_of(bytes_in("out")), mixed([alto(), bass()], [2.0, 0.5])) > 25.0

    expect run_command("base song.choir -o base.wav") == CommandResult {}
    for options in ["", "-v bass=100", "-v bass=100 -v alto=100 --others 0"] {
      expect run_command("play song.choir {options} -o out") == CommandResult {}
      expect bytes_in("out") == bytes_in("base.wav")
    }
  })
}

test "play reports the passages where separation is poor" with scenarios {
  with_tool(() => {
    write_file("tenor.wav", wav_file(alto()))
    expect run_command("pack alto.wav tenor.wav bass.wav -o song.choir") == CommandResult {}
    result = run_command("play song.choir -v tenor=150 -o out")
    expect result.exit_code == 0
      and result.stderr.lines() == [
        "0:00.0-0:01.0  alto is poorly separated from tenor (50% astray)",
        "0:00.0-0:01.0  tenor is poorly separated from alto (50% astray)",
      ]
    expect run_command("play song.choir -v bass=150 -o out") == CommandResult {}
  })
}

fn tone_at_cd_rate(pitch: F64, height: F64, seconds: Int) -> List<F32> {
  tone(pitch, height, 44_100 * seconds, 44_100).map(sample => F32(sample))
}

test "room noise isn't reported" with scenarios {
  // The bass rests too, or else sings 35 dB above the noise.
  (deviation, bass_height) =
    each((height_at(-65.0), 0.0), (height_at(-35.0) / 8.0, F64(2).sqrt() / 8.0))
  with_tool(() => {
    var rng = random.new(1)
    for (name, opening, pitch) in [("alto", 0.0, 440.0), ("bass", bass_height, 110.0)] {
      noisy =
        tone_at_cd_rate(220.0, opening, 4).map(sample => sample + F32(deviation * rng.normal()))
      write_file("{name}.wav", wav_file(noisy + tone_at_cd_rate(pitch, 0.25, 2), 44_100))
    }

    expect run_command("pack alto.wav bass.wav -o song.choir") == CommandResult {}
    expect run_command("play song.choir -v alto=200 -o out") == CommandResult {}
  })
}

test "a soft, low unison is reported, whatever the descant's pitch" with scenarios {
  with_tool(() => {
    write_file("descant.wav", wav_file(tone_at_cd_rate(each(440.0, 2000.0), 0.5, 2), 44_100))
    for name in ["tenor.wav", "bass.wav"] {
      write_file(name, wav_file(tone_at_cd_rate(165.0, 0.5 * height_at(-25.0), 2), 44_100))
    }

    expect run_command("pack descant.wav tenor.wav bass.wav -o song.choir").exit_code == 0
    expect run_command("play song.choir -v tenor=100 --others 0 -o out").stderr.lines() == [
      "0:00.0-0:02.0  tenor is poorly separated from bass (50% astray)",
      "0:00.0-0:02.0  bass is poorly separated from tenor (50% astray)",
    ]
  })
}

// At 4,096 Hz, a block lasts a second.
test "a unison between two stretches of room noise is reported alone" with scenarios {
  with_tool(() => {
    var rng = random.new(1)
    hiss = [0.0007, 0.0007, 0.0057].map(height => {
      List.filled_by(4352, _ => F32(if rng.chance(0.5) { height } else { -height }))
    })

    sung = square_wave(32, 0.25, 12_288)
    write_file("alto.wav", wav_file(hiss[0][..4096] + sung[..7936] + hiss[2], 4096))
    write_file("bass.wav", wav_file(hiss[1][..4096] + sung, 4096))
    expect run_command("pack alto.wav bass.wav -o song.choir") == CommandResult {}
    report = run_command("play song.choir -v alto=50 -o out").stderr
    expect report.starts_with("0:00.9-0:02.9  alto is poorly separated from bass")
    expect report.count("alto is") == 1
  })
}

test "a unison is reported from 28 dB below a high descant" with scenarios {
  with_tool(() => {
    write_file("descant.wav", wav_file(square_wave(4, 0.375, 16_384), 4096))
    for name in ["tenor.wav", "bass.wav"] {
      write_file(name, wav_file(square_wave(32, 0.0157, 16_384), 4096))
    }

    packing = run_command("pack descant.wav tenor.wav bass.wav -o song.choir")
    expect packing.exit_code == 0 and packing.stderr.contains("tenor is 28 dB softer than descant")
    expect run_command("play song.choir -v tenor=100 --others 0 --to 3 -o out").stderr
      .starts_with("0:00.0-0:03.0  tenor is poorly separated from bass")
  })
}

test "play prints every poor passage, in order" with scenarios {
  with_tool(() => {
    song = drawn_song(1, 1000, 3, 20)
    write_file("song.choir", song.encode())
    all = selection.whole(song)
    passages = separation.poor_passages(song, [0, 0, 100], all)
    report = passages.map(poor => describe.passage(song, poor, all))
    result = run_command(`play song.choir -v "part 3=100" --others 0 -o out`)
    expect result.stderr.lines().map(line => "{line}") == report and report.size > 8
  })
}

test "the last volume for a part wins, and --others is only for the rest" with scenarios {
  with_song(() => {
    expect run_command("play song.choir -v alto=200 -v bass=50 -o wanted") == CommandResult {}
    for options in [
      "-v alto=0 -v bass=50 -v alto=200",
      "-v alto=300 -v alto=200 --others 50",
      "--others 200 -v bass=50",
    ] {
      expect run_command("play song.choir {options} -o out") == CommandResult {}
      expect bytes_in("out") == bytes_in("wanted")
    }
  })
}

test "a mistaken volume is refused" with scenarios {
  with_song(() => {
    expect run_command("play song.choir -v tenor=200 -o out")
      == refusal(2, "there's no part named tenor; the parts are alto, bass")
    for volume in ["alto", "alto=", "alto=-5", "alto=1.5", "alto=4294967296"] {
      result = run_command("play song.choir -v {volume} -o out")
      expect result.exit_code == 2 and result.stderr.contains("such as alto=200")
    }

    expect read_file_bytes("out") is none
  })
}

test "info and cells show what's stored" with scenarios {
  with_tool(() => {
    write_file("rest.wav", wav_file(List.filled(1500, F32(0))))
    write_file("tacet.wav", wav_file(List.filled(900, F32(0))))
    expect run_command("pack rest.wav tacet.wav -o song.choir")
      == CommandResult { stderr: "rest is silent\ntacet is silent\n" }
    expect run_command("info song.choir").stdout.lines() == [
      "parts   rest, tacet",
      "length  0:00.5 at 3000 Hz",
      "mix     0 bytes, 0.0 kbit/s",
      "maps    2 bytes, 0.0 kbit/s, 1 cell",
    ]
    expect run_command("cells song.choir").stdout.lines() == [
      "from_s\tto_s\tlow_hz\thigh_hz\trest\ttacet",
      "-0.043\t0.683\t0\t1500\t32\t0",
    ]
  })
}

// These used to round to zero: when they were squared, when they were windowed, and when they were
// read.
test "a silent part gets no share, however faint the other part is" with scenarios {
  (height, encoding) =
    each((1e-25, Encoding.float32), (1.5e-45, Encoding.float32), (1e-300, Encoding.float64))
  with_tool(() => {
    write_file("silent.wav", float_tone(0.0, encoding))
    write_file("faint.wav", float_tone(height, encoding))
    expect run_command("pack silent.wav faint.wav -o song.choir")
      == CommandResult { stderr: "silent is silent\n" }
    expect run_command("cells song.choir").stdout.lines()[1..] == ["-0.064\t1.024\t0\t4000\t0\t32"]
  })
}

// The window is at its lowest at the highest rate, and at a frame's two ends.
test "one sample of the faintest sound is enough to take a silent part's share" with scenarios {
  (hop, format) = (8192, Format { encoding: :float32, channels: 1, rate: 192_000 })
  silent = List.filled(3 * hop, 0.0)
  var faint = copy silent
  faint[each(0, hop - 1, hop)] = F64(F32.from_bits(1))
  with_tool(() => {
    write_file("silent.wav", recording(format, silent))
    write_file("faint.wav", recording(format, faint))
    expect run_command("pack silent.wav faint.wav -o song.choir")
      == CommandResult { stderr: "silent is silent\n" }
    expect Practice.decode(bytes_in("song.choir")).map(0).cells.map(cell => cell.shares.of_part)
      == [[0, 32]]
  })
}

// Returns how many bits a second the maps take.
fn map_bits(recordings: Str, map_rate: Int) -> Int {
  expect run_command("pack {recordings} --map-rate {map_rate} -o out") == CommandResult {}
  song = Practice.decode(bytes_in("out"))
  (8 * song.blocks.sum(block => block.map.size) * song.rate).ceil_div(song.length)
}

test "the maps keep to --map-rate, and only use it all if parts collide" with scenarios {
  with_tool(() => {
    // The step between one block's drafts may go unspent, so this needs several blocks.
    var rng = random.new(1)
    for name in ["sh.wav", "ss.wav"] { write_file(name, wav_file(noise(edit rng, 15_000))) }

    map_rate = each(160, 400, 2000)
    expect map_rate / 2 < map_bits("sh.wav ss.wav", map_rate) <= map_rate
    expect map_bits("alto.wav bass.wav", map_rate) <= min(map_rate, 1000)
  })
}

// A coarse map gives everything to the last part, and it takes more bits to say that all the others
// follow that one than to give each its own cell.
test "the maps keep to --map-rate when the coarsest ones aren't the smallest" with scenarios {
  with_tool(() => {
    names = List.filled_by(12, part => "{part}.wav")
    for part, name in names {
      level = if part == 11 { 0.08 } else { 0.04 }
      write_file(name, wav_file(hold(700.0 + 55.0 * F64(part), 18_000, level)))
    }

    expect map_bits(names.join(" "), 900) <= 900
  })
}

test "by default, the maps have 1,000 bits a second for each part" with scenarios {
  with_tool(() => {
    var rng = random.new(1)
    names = List.filled_by(each(2, 3), part => "{part}.wav")
    for name in names { write_file(name, wav_file(noise(edit rng, 15_000))) }

    expect run_command("pack {names.join(" ")} -o default") == CommandResult {}
    expect map_bits(names.join(" "), 1000 * names.size) > 750 * names.size
    expect bytes_in("default") == bytes_in("out")

    // These parts would use more.
    expect map_bits(names.join(" "), 1300 * names.size) > 1000 * names.size
  })
}

test "a higher --quality gives a larger and more exact mix, and 5 is the default" with scenarios {
  with_song(() => {
    var last_size = 0, last_closeness = 0.0
    for quality in [1, 4, 5, 6, 10] {
      expect run_command("pack alto.wav bass.wav --quality {quality} -o out") == CommandResult {}
      expect (bytes_in("out") == bytes_in("song.choir")) == (quality == 5)
      expect run_command("base out -o base.wav") == CommandResult {}
      close = closeness(samples_of(bytes_in("base.wav")), mixed([alto(), bass()], [1.0, 1.0]))
      expect bytes_in("out").size > last_size and close > last_closeness
      (last_size, last_closeness) = (bytes_in("out").size, close)
    }
  })
}

test "a mix that would clip is turned down" with scenarios {
  with_tool(() => {
    loud = hold(440.0, 1500, 0.77)
    for name in ["a.wav", "b.wav"] { write_file(name, wav_file(loud)) }
    expect run_command("pack a.wav b.wav -o song.choir") == CommandResult {}
    expect run_command("base song.choir -o base.wav")
      == CommandResult { stderr: "Turned everything down by 6.1 dB, so that it doesn't clip.\n" }
    expect closeness(samples_of(bytes_in("base.wav")), loud) > 30.0
  })
}

test "an input is never overwritten, even with --force" with scenarios {
  with_song(() => {
    write_file("take", wav_file(alto()))
    force = each("", "--force")
    expect run_command("pack take -o ./take {force}") == refusal(2, "--out would overwrite take")
    expect run_command("pack bass.wav take -o take {force}")
      == refusal(2, "--out would overwrite take")
    expect run_command("pack -o ALTO.WAV bass.wav {force}").exit_code == 2
    expect run_command("pack -o alto.wav bass.wav {force}")
      == refusal(2, "--out is the practice file, so its name can't end in .wav")
    expect run_command("{each("base", "play")} song.choir -o song.choir {force}")
      == refusal(2, "--out would overwrite song.choir")
    expect bytes_in("take") == wav_file(alto()) and bytes_in("alto.wav") == wav_file(alto())
  })
}

test "play doesn't replace a recording" with scenarios {
  with_song(() => {
    expect run_command("play song.choir -v alto=200 -o alto.wav")
      == refusal(2, "alto.wav isn't a WAV file that play or base wrote; --force replaces it")
    expect bytes_in("alto.wav") == wav_file(alto())
  })
}

test "nor does pack -o *.wave" with scenarios {
  with_tool(() => {
    for name in ["alto.wave", "bass.wave"] { write_file(name, drone(hum, 1024)) }
    expect run_command("pack -o alto.wave bass.wave")
      == refusal(2, "alto.wave isn't a practice file; --force replaces it")
    expect bytes_in("alto.wave") == drone(hum, 1024)
  })
}

// Files that may be in the way, each with the commands that may replace it.
fn files_in_the_way() -> List<(List<u8>, Text)> {
  expect run_command("play song.choir -v alto=0 -o played.wav") == CommandResult {}
  expect run_command("base song.choir -o base.wav") == CommandResult {}
  (song, played) = (bytes_in("song.choir"), bytes_in("played.wav"))
  [
    ([], "pack play base"),
    (song, "pack"),
    (copy song[..8], "pack"),
    (copy song[..7], ""),
    (copy song[1..], ""),
    (played, "play base"),
    (bytes_in("base.wav"), "play base"),
    (wav_file(samples_of(played)), ""),  // as the first version wrote it
    (copy played[..played.size - 1], ""),
    (played + wav_file(alto()), ""),
    (wav_file(alto()) + played, ""),
    (wav.header(3000, played.size / 2) + played, ""),
    (played[..24] + [0, 0, 0, 0] + played[28..], ""),
    (drone(hum, 1024), ""),
    (copy "breathe at bar 12".bytes, ""),
    ([0], ""),
  ]
}

const writers: List<Text> = ["pack alto.wav", "play song.choir -v bass=50", "base song.choir"]

test "a command replaces an empty file or its own kind, and leaves any other" with scenarios {
  with_song(() => {
    command = each(writers)
    expect run_command("{command} -o wanted") == CommandResult {}
    for (contents, owners) in files_in_the_way() {
      write_file("out", contents)
      result = run_command("{command} -o out")
      if owners.contains(command[..4]) {
        expect result == CommandResult {} and bytes_in("out") == bytes_in("wanted")
      } else {
        expect bytes_in("out") == contents and result.exit_code == 2
        expect result.stderr.starts_with("choirmix: out ") and result.stderr.contains("--force")
      }

      write_file("out", contents)
      expect run_command("{command} -o out --force") == CommandResult {}
      expect bytes_in("out") == bytes_in("wanted")
    }
  })
}

test "no command replaces a drawn recording or a drawn file" (contents: List<u8>) with scenarios {
  with_song(() => {
    sound = concat([contents, contents, [1, 2]])
    for file in [concat(["\n", contents]), wav.header(3000, sound.size / 2) + sound] {
      write_file("out", file)
      for command in writers {
        expect run_command("{command} -o out").exit_code == 2 and bytes_in("out") == file
      }
    }
  })
}

test "a file that can't be read isn't replaced" with scenarios {
  with_song(() => {
    write_file("out", bytes_in("song.choir"))
    scenarios.main_host().edit_disk(disk => {
      with Fs, Disk, FileInfo, FileControl = edit disk { file_details.chmod("out", 0o200) }
    })

    expect run_command("pack alto.wav -o out")
      == refusal(2, "out isn't a practice file; --force replaces it")
  })
}

// The tenor doubles the alto for 66 of her 70 seconds.
fn with_long_song(scene: fn()) {
  with_tool(() => {
    write_file("alto.wav", drone(hum, 71_680))
    write_file("tenor.wav", drone(hum, 67_400))
    expect run_command("pack alto.wav tenor.wav -o song.choir") == CommandResult {}
    scene()
  })
}

test "late in a long song, each block has its own map" with scenarios {
  with_long_song(() => {
    var silent_cells = 0
    for line in run_command("cells song.choir").stdout.lines()[1..] {
      numbers = line.split('\t').map(word => word.to_float() else panic("it's a number"))
      if numbers[0] >= 67_400.0 / 1024.0 {
        expect numbers[4..] == [32.0, 0.0]
        silent_cells += 1
      }
    }

    expect silent_cells >= 5
  })
}

test "a long song is reported to its end, and played under one name" with scenarios {
  with_long_song(() => {
    expect run_command("play song.choir -v alto=50 --others 25 -o out.wav").stderr.lines() == [
      "0:00.0-1:05.9  alto is poorly separated from tenor (49% astray)",
      "0:00.0-1:05.9  tenor is poorly separated from alto (50% astray)",
    ]
    expect run_command("base song.choir -o out.wav").exit_code == 0
    expect run_command("play song.choir -v alto=200 -o alto.wav").exit_code == 2
    expect run_command("play song.choir -v alto=200 -o alto.wav --force").exit_code == 0
  })
}

// The tenor doubles the alto for 8 of her 12 seconds.
pub fn with_marked_song(scene: fn()) {
  with_tool(() => {
    write_file("alto.wav", drone(hum, 12_288))
    write_file("tenor.wav", drone(hum, 8192))
    given = "--mark B=4 --mark Coda=0:09 --mark verse-1=1.25"
    expect run_command("pack alto.wav tenor.wav {given} -o song.choir") == CommandResult {}
    scene()
  })
}

// The samples that a command writes, which may replace those of the last one.
pub fn played(command: Str) -> List<F32> {
  expect run_command("{command} -o loop.wav").exit_code == 0
  samples_of(bytes_in("loop.wav"))
}

pub const players: List<Text> = ["base song.choir", "play song.choir -v alto=300 --others 25"]

// The times of the report's lines. The alto's poor blocks end at 7.9375 s, and the tenor's a block
// later, since his last hop is in that one.
pub fn reported_times(options: Str) -> List<Text> {
  result = run_command("play song.choir -v alto=50 --others 25 {options} -o loop.wav")
  expect result.exit_code == 0
  result.stderr.lines().map(line => "{line.cut(' ').0}")
}

test "the report covers what's played, with the lead, in the song's own times" with scenarios {
  with_marked_song(() => {
    expect reported_times("") == ["0:00.0-0:07.9", "0:00.0-0:08.9"]
    expect reported_times("--section B --lead 1") == ["0:03.0-0:07.9", "0:03.0-0:08.9"]
    expect reported_times("--section verse-1") == ["0:01.3-0:04.0", "0:01.3-0:04.0"]
    expect reported_times("--from 7.937") == ["0:07.9-0:07.9", "0:07.9-0:08.9"]
    expect reported_times("--from 7.938") == ["0:07.9-0:08.9"]
    expect reported_times("--section Coda") == []
  })
}

test "a damaged practice file is refused" with scenarios {
  with_song(() => {
    write_file("cut.choir", bytes_in("song.choir")[..200])
    expect run_command(each("base cut.choir -o out", "play cut.choir -o out", "info cut.choir"))
      == refusal(1, "cut.choir: the practice file is damaged")
    expect run_command("base alto.wav -o out") == refusal(1, "alto.wav: it isn't a practice file")
    expect read_file_bytes("out") is none
  })
}

test "a song whose last block can't be read isn't played at all, even with a good checksum"
    with scenarios {
  with_song(() => {
    var song = Practice.decode(bytes_in("song.choir"))
    (part, command) =
      each(("mix", "base"), ("mix", "play"), ("map", "play"), ("map", "play -v alto=0"))
    edit last = song.blocks[song.blocks.size - 1]
    if part == "mix" { last.mix.truncate(3) } else { last.map.push(0) }
    write_file("bad.choir", song.encode())
    write_file("out", "the old file")
    passage = each("", "--to 0.1")
    expect run_command("{command} bad.choir {passage} -o {each("out", "/dev/stdout")}")
      == refusal(1, "bad.choir: the practice file is damaged")
    expect bytes_in("out") == "the old file".bytes
  })
}

test "whatever fails, the output is the old file or the new one" with scenarios {
  with_tool(() => {
    write_file("short.wav", wav_file(hold(440.0, 100)))
    expect run_command("pack short.wav -o song.choir") == CommandResult {}
    command = each(
      "pack short.wav",
      "base song.choir",
      "play song.choir -v short=50",
      "base song.choir --from 0.01 --repeat 2 --gap 0.01",
    )
    if each(true, false) {
      write_file("out", "the old file")
      check_all_or_nothing("{command} -o out --force")
    } else {
      own = if command.starts_with("pack") { "pack bass.wav" } else { "play song.choir --others 0" }
      expect run_command("{own} -o out") == CommandResult {}
      check_all_or_nothing("{command} -o out")
    }
  })
}

expect ["a/b.c/alto 1.wav", "bass", "x.y.wav", ".wav"].map(path => part_name(path))
  == ["alto 1", "bass", "x.y", ".wav"]

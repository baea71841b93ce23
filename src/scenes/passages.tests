// Choosing a passage, and repeating it.
import server/scenarios { CommandResult, read_file_bytes, run_command }
import ../main { bytes_in, played, players, refusal, reported_times, with_marked_song }
import ../wav_files { samples_of }

test "a passage is the stretch that its options name" with scenarios {
  with_marked_song(() => {
    command = each(players)
    all = played(command)
    for (options, start, end) in [
      ("--from 0 --to 12 --lead 0", 0, 12_288),
      ("--from 0:11.999", 12_287, 12_288),
      ("--to 0.001", 0, 1),
      ("--to verse-1", 0, 1280),
      ("--from verse-1 --to Coda", 1280, 9216),
      ("--from Coda --to 1:00", 9216, 12_288),
      ("--from 2.5 --to B --lead 0.25", 2304, 4096),
      ("--from 11 --to 99999999999999999999 --lead 99999999999999999999:00", 0, 12_288),
      ("--from 1.012 --to 2 --lead 0.013", 1036 - 13, 2048),
      ("--section B", 4096, 9216),
      ("--section Coda --lead 1", 8192, 12_288),
      ("--section verse-1 --lead 2", 0, 4096),
    ] {
      expect played("{command} {options}") == all[start..end]
    }
  })
}

test "a passage is turned down as the whole song is, though it wouldn't clip" with scenarios {
  with_marked_song(() => {
    whole = run_command("base song.choir -o whole.wav")
    expect whole.stderr == "Turned everything down by 2.8 dB, so that it doesn't clip.\n"
    expect run_command("base song.choir --from Coda --to 1:00 -o loop.wav") == whole
    samples = samples_of(bytes_in("loop.wav"))
    expect samples == samples_of(bytes_in("whole.wav"))[9216..]
    expect samples.all(sample => sample.abs() < 0.7)
  })
}

test "every repeat is the same stretch, and there's only silence between them" with scenarios {
  with_marked_song(() => {
    command = each(players)
    passage = copy played(command)[3072..5120]
    for (options, repeat, gap) in [
      ("--repeat 2", 2, 1024),
      ("--repeat 3 --gap 0", 3, 0),
      ("--repeat 99 --gap 0.001", 99, 1),
      ("--repeat 2 --gap 1:04", 2, 65_536),
      ("--repeat 2 --gap 1:04.001", 2, 65_537),
      ("--gap 99999999999999999999", 1, 0),
    ] {
      var wanted = copy passage
      for _ in 1..repeat { wanted += List.filled(gap, F32(0)) + passage }
      expect played("{command} --from B --to 5 --lead 1 {options}") == wanted
    }
  })
}

test "three times through letter B last 19 seconds, and are reported once" with scenarios {
  with_marked_song(() => {
    times = reported_times("--section B --lead 1 --repeat 3 --gap 0.5")
    expect times == ["0:03.0-0:07.9", "0:03.0-0:08.9"]
    expect run_command("pack loop.wav -o loop.choir") == CommandResult {}
    expect run_command("info loop.choir").stdout.lines() == [
      "parts   loop",
      "length  0:19.0 at 1024 Hz",
      "mix     2,241 bytes, 0.9 kbit/s",
      "maps    20 bytes, 0.0 kbit/s, 20 cells",
    ]
    expect played("base song.choir --from Coda --to 1:00").size == 3072
  })
}

// `play` and `base` both refuse these options, and write nothing.
fn expect_mistake(options: Str, message: Str) {
  for command in players {
    result = run_command("{command} {options} -o out.wav")
    expect result.exit_code == 2 and result.stdout == "" and result.stderr.contains(message)
    expect read_file_bytes("out.wav") is none
  }
}

test "a mark that the song doesn't have is refused, with those that it has" with scenarios {
  with_marked_song(() => {
    option = each("--from", "--to", "--section")
    expect_mistake("{option} b", "there's no mark named b; the marks are verse-1, B, Coda\n")
    expect run_command("pack alto.wav -o song.choir -q 1") == CommandResult {}
    expect run_command("base song.choir {option} B -o out.wav")
      == refusal(2, "there's no mark named B; the song has no marks")
  })
}

test "a mistaken passage is refused" with scenarios {
  with_marked_song(() => {
    expect_mistake("--from 1:5", "--from 1:5 isn't a mark's name, or a time")
    expect_mistake("--to -1", "--to -1 isn't a mark's name, or a time")
    expect_mistake("--section 4", "there's no mark named 4")
    for option in ["--lead", "--gap"] { expect_mistake("{option} B", "must be a time") }
    for time in ["1:5", "-1", "B"] { expect_mistake("--section B --fade {time}", "--fade") }
    expect_mistake(
      "--section B --repeat 2 --gap 34952:20 --fade 2",
      "and fades, the passage is too",
    )
    for count in ["0", "100", "-1", "1.5", "x"] { expect_mistake("--repeat {count}", "--repeat") }
    for options in ["--repeat 2 --gap 34953:00", "--repeat 99 --gap 99999999999999999999"] {
      expect_mistake(options, "too long for a WAV file")
    }

    for other in ["--from 0", "--to Coda"] {
      expect_mistake("--section B {other}", "--section can't be given with --from or --to")
    }

    for options in [
      "--to 0", "--from B --to 4", "--from Coda --to B", "--from 12", "--from 13 --to 14",
    ] {
      expect_mistake("{options} --lead 5", "the passage is empty")
    }
  })
}

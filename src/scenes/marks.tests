// Rehearsal marks, from `pack` to `info`.
import server/scenarios { CommandResult, read_file_bytes, run_command }
import ../main { bytes_in, refusal, with_marked_song }
import ../practice { Practice }

test "info ends with the marks, in order of time" with scenarios {
  with_marked_song(() => {
    expect run_command("info song.choir") == CommandResult {
      stdout: """
        parts   alto, tenor
        length  0:12.0 at 1024 Hz
        mix     1,275 bytes, 0.8 kbit/s
        maps    43 bytes, 0.0 kbit/s, 44 cells
        mark    verse-1 at 0:01.3
        mark    B at 0:04.0
        mark    Coda at 0:09.0

        """,
    }
  })
}

test "marks change neither the mix nor the maps" with scenarios {
  with_marked_song(() => {
    expect run_command("pack alto.wav tenor.wav -o plain.choir") == CommandResult {}
    expect Practice { ..Practice.decode(bytes_in("song.choir")), marks: [] }.encode()
      == bytes_in("plain.choir")
  })
}

test "a bad mark is named, and nothing is written" with scenarios {
  with_marked_song(() => {
    expect run_command("pack alto.wav tenor.wav --mark A=0 --mark Fine=0:12 -o late.choir")
      == refusal(2, "mark Fine isn't before the song's end")
    for (mark, named) in [
      ("-x=1", "-x"),
      ("2nd=1", "2nd"),
      ("Da=1:5", "Da"),
      ("Segno=0", "Segno"),
    ] {
      result = run_command("pack alto.wav --mark A=0 --mark {mark} -o late.choir")
      expect result.exit_code == 2 and result.stderr.contains(named)
    }

    expect read_file_bytes("late.choir") is none
  })
}

fn many_marks(count: Int) -> Text {
  List
    .filled_by(
      count,
      n => "--mark M{n.zero_pad(31)}={(count - n) / 100}.{((count - n) % 100).zero_pad(2)}",
    )
    .join(" ")
}

test "there can be 1,000 marks, and no more" with scenarios {
  with_marked_song(() => {
    expect run_command("pack alto.wav {many_marks(1000)} -o song.choir") == CommandResult {}
    expect run_command("info song.choir").stdout.lines().size == 1004
    expect run_command("base song.choir --from B -o out").stderr.count(", M") == 999
    result = run_command("pack alto.wav {many_marks(1001)} -o out")
    expect result.exit_code == 2 and result.stderr.contains("at most 1,000 marks")
    expect read_file_bytes("out") is none
  })
}

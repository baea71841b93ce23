// What becomes of a file that `--out` names. The scripts in test/ try links and standard streams.
import file_details
import server/scenarios { CommandResult, check_all_or_nothing, run_command, write_file }
import ../main { alto, bytes_in, refusal, with_song, with_tool }
import ../singers { hold, hum }
import ../wav
import ../wav_files { drone, samples_of, wav_file }

test "an input is never overwritten, even with --force" with scenarios {
  with_song(() => {
    write_file("take", wav_file(alto()))
    (force, song) = (each("", "--force"), bytes_in("song.choir"))
    expect run_command("pack take -o ./take {force}") == refusal(2, "--out would overwrite take")
    expect run_command("pack bass.wav take -o take {force}")
      == refusal(2, "--out would overwrite take")
    expect run_command("pack -o ALTO.WAV bass.wav {force}").exit_code == 2
    expect run_command("pack -o alto.wav bass.wav {force}")
      == refusal(2, "--out is the practice file, so its name can't end in .wav")
    expect run_command("{each("base", "play")} song.choir -o song.choir {force}")
      == refusal(2, "--out would overwrite song.choir")
    expect bytes_in("song.choir") == song
    expect bytes_in("take") == wav_file(alto()) and bytes_in("alto.wav") == wav_file(alto())
  })
}

test "play doesn't replace a recording" with scenarios {
  with_song(() => {
    expect run_command("play song.choir -v alto=200 -o alto.wav")
      == refusal(2, "alto.wav isn't a WAV file that play or base wrote; --force replaces it")
    expect bytes_in("alto.wav") == wav_file(alto())
  })
}

test "pack doesn't replace the first recording when -o is followed by *.wave" with scenarios {
  with_tool(() => {
    for name in ["alto.wave", "bass.wave"] { write_file(name, drone(hum, 1024)) }
    expect run_command("pack -o alto.wave bass.wave")
      == refusal(2, "alto.wave isn't a practice file; --force replaces it")
    expect bytes_in("alto.wave") == drone(hum, 1024)
  })
}

// Files that may be in the way, each with the commands that may replace it.
fn files_in_the_way() -> List<(List<u8>, Text)> {
  expect run_command("play song.choir -v alto=0 -o played.wav") == CommandResult {}
  expect run_command("base song.choir -o base.wav") == CommandResult {}
  (song, played) = (bytes_in("song.choir"), bytes_in("played.wav"))
  [
    ([], "pack play base"),
    (song, "pack"),
    (copy song[..8], "pack"),
    (copy song[..7], ""),
    (copy song[1..], ""),
    (played, "play base"),
    (bytes_in("base.wav"), "play base"),
    (wav_file(samples_of(played)), ""),  // as the first version wrote it
    (copy played[..played.size - 1], ""),
    (played + wav_file(alto()), ""),
    (wav_file(alto()) + played, ""),
    (wav.header(3000, played.size / 2) + played, ""),
    (played[..24] + [0, 0, 0, 0] + played[28..], ""),
    (drone(hum, 1024), ""),
    (copy "breathe at bar 12".bytes, ""),
    ([0], ""),
  ]
}

const writers: List<Text> = ["pack alto.wav", "play song.choir -v bass=50", "base song.choir"]

test "a command replaces an empty file or its own kind, and leaves any other" with scenarios {
  with_song(() => {
    command = each(writers)
    expect run_command("{command} -o wanted") == CommandResult {}
    for (contents, owners) in files_in_the_way() {
      write_file("out", contents)
      result = run_command("{command} -o out")
      if owners.contains(command[..4]) {
        expect result == CommandResult {} and bytes_in("out") == bytes_in("wanted")
      } else {
        expect bytes_in("out") == contents and result.exit_code == 2
        expect result.stderr.starts_with("choirmix: out ") and result.stderr.contains("--force")
      }

      write_file("out", contents)
      expect run_command("{command} -o out --force") == CommandResult {}
      expect bytes_in("out") == bytes_in("wanted")
    }
  })
}

test "no command replaces a drawn recording or a drawn file" (contents: List<u8>) with scenarios {
  with_song(() => {
    sound = concat([contents, contents, [1, 2]])
    for file in [concat(["\n", contents]), wav.header(3000, sound.size / 2) + sound] {
      write_file("out", file)
      for command in writers {
        expect run_command("{command} -o out").exit_code == 2 and bytes_in("out") == file
      }
    }
  })
}

test "a file that can't be read isn't replaced" with scenarios {
  with_song(() => {
    write_file("out", bytes_in("song.choir"))
    scenarios.main_host().edit_disk(disk => {
      with Fs, Disk, FileInfo, FileControl = edit disk { file_details.chmod("out", 0o200) }
    })

    expect run_command("pack alto.wav -o out")
      == refusal(2, "out isn't a practice file; --force replaces it")
  })
}

test "whatever fails, the output is the old file or the new one" with scenarios {
  with_tool(() => {
    write_file("short.wav", wav_file(hold(440.0, 100)))
    expect run_command("pack short.wav -o song.choir") == CommandResult {}
    command = each(
      "pack short.wav",
      "base song.choir",
      "play song.choir -v short=50",
      "base song.choir --from 0.01 --repeat 2 --gap 0.01",
    )
    if each(true, false) {
      write_file("out", "the old file")
      check_all_or_nothing("{command} -o out --force")
    } else {
      own = if command.starts_with("pack") { "pack bass.wav" } else { "play song.choir --others 0" }
      expect run_command("{own} -o out") == CommandResult {}
      check_all_or_nothing("{command} -o out")
    }
  })
}

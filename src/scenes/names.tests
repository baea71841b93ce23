// How parts are named after their files.
import shlex
import server/scenarios { CommandResult, run_command, write_file }
import ../main { bass, with_tool }
import ../wav_files { wav_file }

test "a tab in a name becomes an escape, which --volume takes" with scenarios {
  with_tool(() => {
    write_file("al\tto.wav", wav_file(bass()))
    expect run_command("pack 'al\tto.wav' bass.wav -o song.choir") == CommandResult {}
    expect run_command("info song.choir").stdout.lines()[0] == `parts   al\x09to, bass`
    result = run_command(`play song.choir -v 'al\x09to=50' -o out`)
    expect result.exit_code == 0
      and result.stderr.contains(`al\x09to is poorly separated from bass`)
  })
}

// These are all of Latin-1 that a file's name can hold, and every character that can't be printed,
// which includes those that stand for bytes that aren't UTF-8.
fn odd_characters() -> List<Char> {
  var found = List<Char>()
  for code in 1..=0x10_ffff {
    char = Char.of(u32(code)) else continue
    if char != '/' and (code < 256 or char.is_unsafe_to_print()) { found.push(char) }
  }

  found
}

test "whatever is in a name, --volume takes it as info shows it" with scenarios {
  with_tool(
    () => for char in odd_characters() {
      file = "a{char}z.wav"
      write_file(file, wav_file([0.5]))
      expect run_command(shlex.join(["pack", file, "-o", "song.choir"])) == CommandResult {}
      shown = run_command("info song.choir").stdout.lines()[0].trim_prefix("parts   ")
      expect run_command(shlex.join(["play", "song.choir", "-v", "{shown}=50", "-o", "out"]))
        == CommandResult {}
    }
  )
}

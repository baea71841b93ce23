// Practice files that are damaged.
import server/scenarios { read_file_bytes, run_command, write_file }
import ../main { bytes_in, refusal, with_song }
import ../practice { Practice }

test "a damaged practice file is refused" with scenarios {
  with_song(() => {
    write_file("cut.choir", bytes_in("song.choir")[..200])
    expect run_command(each("base cut.choir -o out", "play cut.choir -o out", "info cut.choir"))
      == refusal(1, "cut.choir: the practice file is damaged")
    expect run_command("base alto.wav -o out") == refusal(1, "alto.wav: it isn't a practice file")
    expect read_file_bytes("out") is none
  })
}

test "a song whose last block can't be read isn't played at all, even with a good checksum"
    with scenarios {
  with_song(() => {
    var song = Practice.decode(bytes_in("song.choir"))
    (part, command) =
      each(("mix", "base"), ("mix", "play"), ("map", "play"), ("map", "play -v alto=0"))
    edit last = song.blocks[song.blocks.size - 1]
    if part == "mix" { last.mix.truncate(3) } else { last.map.push(0) }
    write_file("bad.choir", song.encode())
    write_file("out", "the old file")
    passage = each("", "--to 0.1")
    expect run_command("{command} bad.choir {passage} -o {each("out", "/dev/stdout")}")
      == refusal(1, "bad.choir: the practice file is damaged")
    expect bytes_in("out") == "the old file".bytes
  })
}

// The base mix, and what the volumes do to it.
import server/scenarios { CommandResult, read_file_bytes, run_command, write_file }
import ../main { alto, bass, bytes_in, refusal, with_song, with_tool }
import ../singers { closeness, hold, mixed }
import ../wav
import ../wav_files { samples_of, wav_file }

test "the base mix is the sum of the parts, and as long as the longest" with scenarios {
  with_song(() => {
    expect run_command("base song.choir -o base.wav") == CommandResult {}
    expect bytes_in("base.wav").starts_with(wav.header(3000, 3000, wav.stamp_size))
    expect closeness(samples_of(bytes_in("base.wav")), mixed([alto(), bass()], [1.0, 1.0])) > 30.0
  })
}

test "a higher --quality gives a larger and more exact mix, and 5 is the default" with scenarios {
  with_song(() => {
    var last_size = 0, last_closeness = 0.0
    for quality in [1, 4, 5, 6, 10] {
      expect run_command("pack alto.wav bass.wav --quality {quality} -o out") == CommandResult {}
      expect (bytes_in("out") == bytes_in("song.choir")) == (quality == 5)
      expect run_command("base out -o base.wav") == CommandResult {}
      close = closeness(samples_of(bytes_in("base.wav")), mixed([alto(), bass()], [1.0, 1.0]))
      expect bytes_in("out").size > last_size and close > last_closeness
      (last_size, last_closeness) = (bytes_in("out").size, close)
    }
  })
}

test "a mix that would clip is turned down" with scenarios {
  with_tool(() => {
    loud = hold(440.0, 1500, 0.77)
    for name in ["a.wav", "b.wav"] { write_file(name, wav_file(loud)) }
    expect run_command("pack a.wav b.wav -o song.choir") == CommandResult {}
    expect run_command("base song.choir -o base.wav")
      == CommandResult { stderr: "Turned everything down by 6.1 dB, so that it doesn't clip.\n" }
    expect closeness(samples_of(bytes_in("base.wav")), loud) > 30.0
  })
}

test "play brings a part forward, and otherwise writes the base mix" with scenarios {
  with_song(() => {
    expect run_command("play song.choir -v alto=200 --others 50 -o out") == CommandResult {}
    expect closeness(samples_of(bytes_in("out")), mixed([alto(), bass()], [2.0, 0.5])) > 25.0

    expect run_command("base song.choir -o base.wav") == CommandResult {}
    for options in ["", "-v bass=100", "-v bass=100 -v alto=100 --others 0"] {
      expect run_command("play song.choir {options} -o out") == CommandResult {}
      expect bytes_in("out") == bytes_in("base.wav")
    }
  })
}

test "the last volume for a part wins, and --others is only for the rest" with scenarios {
  with_song(() => {
    expect run_command("play song.choir -v alto=200 -v bass=50 -o wanted") == CommandResult {}
    for options in [
      "-v alto=0 -v bass=50 -v alto=200",
      "-v alto=300 -v alto=200 --others 50",
      "--others 200 -v bass=50",
    ] {
      expect run_command("play song.choir {options} -o out") == CommandResult {}
      expect bytes_in("out") == bytes_in("wanted")
    }
  })
}

test "a mistaken volume is refused" with scenarios {
  with_song(() => {
    expect run_command("play song.choir -v tenor=200 -o out")
      == refusal(2, "there's no part named tenor; the parts are alto, bass")
    for volume in ["alto", "alto=", "alto=-5", "alto=1.5", "alto=4294967296"] {
      result = run_command("play song.choir -v {volume} -o out")
      expect result.exit_code == 2 and result.stderr.contains("such as alto=200")
    }

    expect read_file_bytes("out") is none
  })
}

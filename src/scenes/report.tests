// What `play` says about parts that are poorly separated.
import random
import server/scenarios { CommandResult, run_command, write_file }
import ../describe
import ../drawn_songs { drawn_song }
import ../main { alto, reported_times, with_long_song, with_marked_song, with_tool }
import ../selection
import ../separation
import ../singers { buzz, height_at, square_wave, tone }
import ../wav_files { drone, wav_file }

test "play reports the times at which separation is poor" with scenarios {
  with_tool(() => {
    write_file("tenor.wav", wav_file(alto()))
    expect run_command("pack alto.wav tenor.wav bass.wav -o song.choir") == CommandResult {}
    result = run_command("play song.choir -v tenor=150 -o out")
    expect result.exit_code == 0
      and result.stderr.lines() == [
        "0:00.0-0:01.0  alto is poorly separated from tenor (50% astray)",
        "0:00.0-0:01.0  tenor is poorly separated from alto (50% astray)",
      ]
    expect run_command("play song.choir -v bass=150 -o out") == CommandResult {}
  })
}

test "play prints every poor run, in order" with scenarios {
  with_tool(() => {
    song = drawn_song(1, 1000, 3, 20)
    write_file("song.choir", song.encode())
    all = selection.whole(song)
    runs = separation.poor_runs(song, [0, 0, 100], all)
    report = runs.map(poor => describe.poor_run(song, poor, all))
    result = run_command(`play song.choir -v "part 3=100" --others 0 -o out`)
    expect result.stderr.lines().map(line => "{line}") == report and report.size > 8
  })
}

test "a long song is reported to its end, and played under one name" with scenarios {
  with_long_song(() => {
    expect run_command("play song.choir -v alto=50 --others 25 -o out.wav").stderr.lines() == [
      "0:00.0-1:05.9  alto is poorly separated from tenor (49% astray)",
      "0:00.0-1:05.9  tenor is poorly separated from alto (50% astray)",
    ]
    expect run_command("base song.choir -o out.wav").exit_code == 0
    expect run_command("play song.choir -v alto=200 -o alto.wav").exit_code == 2
    expect run_command("play song.choir -v alto=200 -o alto.wav --force").exit_code == 0
  })
}

test "the report covers what's played, with the lead, in the song's own times" with scenarios {
  with_marked_song(() => {
    expect reported_times("") == ["0:00.0-0:07.9", "0:00.0-0:08.9"]
    expect reported_times("--section B --lead 1") == ["0:03.0-0:07.9", "0:03.0-0:08.9"]
    expect reported_times("--section verse-1") == ["0:01.3-0:04.0", "0:01.3-0:04.0"]
    expect reported_times("--from 7.937") == ["0:07.9-0:07.9", "0:07.9-0:08.9"]
    expect reported_times("--from 7.938") == ["0:07.9-0:08.9"]
    expect reported_times("--section Coda") == []
  })
}

fn tone_at_cd_rate(pitch: F64, height: F64, seconds: Int) -> List<F32> {
  tone(pitch, height, 44_100 * seconds, 44_100).map(sample => F32(sample))
}

test "room noise isn't reported" with scenarios {
  // The bass rests too, or else sings 35 dB above the noise.
  (deviation, bass_height) =
    each((height_at(-65.0), 0.0), (height_at(-35.0) / 8.0, F64(2).sqrt() / 8.0))
  with_tool(() => {
    var rng = random.new(1)
    for (name, opening, pitch) in [("alto", 0.0, 440.0), ("bass", bass_height, 110.0)] {
      noisy =
        tone_at_cd_rate(220.0, opening, 4).map(sample => sample + F32(deviation * rng.normal()))
      write_file("{name}.wav", wav_file(noisy + tone_at_cd_rate(pitch, 0.25, 2), 44_100))
    }

    expect run_command("pack alto.wav bass.wav -o song.choir") == CommandResult {}
    expect run_command("play song.choir -v alto=200 -o out") == CommandResult {}
  })
}

// At 4,096 Hz, a block lasts a second.
test "a unison between two stretches of room noise is reported alone" with scenarios {
  with_tool(() => {
    var rng = random.new(1)
    hiss = [0.0007, 0.0007, 0.0057].map(height => {
      List.filled_by(4352, _ => F32(if rng.chance(0.5) { height } else { -height }))
    })

    sung = square_wave(32, 0.25, 12_288)
    write_file("alto.wav", wav_file(hiss[0][..4096] + sung[..7936] + hiss[2], 4096))
    write_file("bass.wav", wav_file(hiss[1][..4096] + sung, 4096))
    expect run_command("pack alto.wav bass.wav -o song.choir") == CommandResult {}
    report = run_command("play song.choir -v alto=50 -o out").stderr
    expect report.starts_with("0:00.9-0:02.9  alto is poorly separated from bass")
    expect report.count("alto is") == 1
  })
}

test "a soft, low unison is reported, whatever the descant's pitch" with scenarios {
  with_tool(() => {
    write_file("descant.wav", wav_file(tone_at_cd_rate(each(440.0, 2000.0), 0.5, 2), 44_100))
    for name in ["tenor.wav", "bass.wav"] {
      write_file(name, wav_file(tone_at_cd_rate(165.0, 0.5 * height_at(-25.0), 2), 44_100))
    }

    expect run_command("pack descant.wav tenor.wav bass.wav -o song.choir").exit_code == 0
    expect run_command("play song.choir -v tenor=100 --others 0 -o out").stderr.lines() == [
      "0:00.0-0:02.0  tenor is poorly separated from bass (50% astray)",
      "0:00.0-0:02.0  bass is poorly separated from tenor (50% astray)",
    ]
  })
}

test "a unison is reported from 28 dB below a high descant" with scenarios {
  with_tool(() => {
    write_file("descant.wav", wav_file(square_wave(4, 0.375, 16_384), 4096))
    for name in ["tenor.wav", "bass.wav"] {
      write_file(name, wav_file(square_wave(32, 0.0157, 16_384), 4096))
    }

    packing = run_command("pack descant.wav tenor.wav bass.wav -o song.choir")
    expect packing.exit_code == 0 and packing.stderr.contains("tenor is 28 dB softer than descant")
    expect run_command("play song.choir -v tenor=100 --others 0 --to 3 -o out").stderr
      .starts_with("0:00.0-0:03.0  tenor is poorly separated from bass")
  })
}

// The alto is 29 dB below the bass. While the tenor doubles him, she's 32 dB below the two of them.
test "the choir that a soft part is compared with is the sum of the parts, and not the loudest"
    with scenarios {
  with_tool(() => {
    write_file("alto.wav", drone([126, 126, 126, 126, 127, 127, 127, 127], 4096))
    write_file("bass.wav", drone(buzz, 4096))
    write_file("tenor.wav", drone(buzz, 2048))
    expect run_command("pack alto.wav bass.wav tenor.wav -o song.choir")
      == CommandResult { stderr: "alto is 29 dB softer than bass, and will separate poorly\n" }
    result = run_command("play song.choir -v alto=50 -o out.wav")
    expect result.exit_code == 0 and result.stdout == ""
    expect result.stderr.lines() == [
      "Turned everything down by 0.2 dB, so that it doesn't clip.",
      "0:01.9-0:04.0  alto is poorly separated from bass (100% astray)",
    ]
  })
}

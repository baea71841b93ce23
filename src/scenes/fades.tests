// Fading in before a passage, and out after it.
import random
import server/scenarios { run_command, write_file }
import ../drawn_songs { drawn_song }
import ../main { bytes_in, played, players, refusal, reported_times, with_marked_song, with_tool }
import ../wav_files { samples_of }

// A passage of the song `all` with its fades, as README.md gives them, a sample at a time. Where a
// fade would be heard over another repeat, it's shortened until it isn't.
fn plainly_faded(
  all: [F32],
  start: Int,
  end: Int,
  fade: Int,
  repeat: Int = 1,
  gap: Int = 0,
) -> List<F32> {
  (opening, closing) = (min(fade, start), min(fade, all.size - end))
  size = end - start
  var sound = List.filled(opening + repeat * size + (repeat - 1) * gap + closing, F32(0))
  for turn in 0..repeat {
    at = opening + turn * (size + gap)
    var before = opening, after = closing
    while turn > 0 and before - 1 > gap { before -= 1 }
    while turn < repeat - 1 and after - 1 > gap { after -= 1 }
    for k in 1..=before {
      sound[at - k] += all[start - k] * F32(before - k) / F32(before)
    }

    for n in 0..size { sound[at + n] += all[start + n] }
    for k in 1..=after {
      sound[at + size - 1 + k] += all[end - 1 + k] * F32(after - k) / F32(after)
    }
  }

  sound
}

// Both were rounded to 16 bits, which accounts for one step.
fn sounds_like(heard: [F32], wanted: [F32]) -> Bool {
  heard.size == wanted.size
    and every n, sample in heard { sample.is_near(wanted[n], 1.01 / 32768.0) }
}

test "a passage fades in before its lead and out after it, as far as the song goes" with scenarios {
  with_marked_song(() => {
    command = each(players)
    all = played(command)
    for (options, start, end, fade) in [
      ("--section B --lead 1 --fade 0.5", 3072, 9216, 512),
      ("--section B --gap 0 --fade 0.5", 4096, 9216, 512),
      ("--section B --fade 0.001", 4096, 9216, 1),
      ("--section B --fade 0.003", 4096, 9216, 3),
      ("--section verse-1 --fade 2", 1280, 4096, 2048),
      ("--section verse-1 --lead 2 --fade 2", 0, 4096, 2048),
      ("--from Coda --to 11.5 --fade 0:02", 9216, 11_776, 2048),
      ("--from Coda --to 1:00 --fade 1", 9216, 12_288, 1024),
      ("--section B --fade 99999999999999999999", 4096, 9216, 12_288),
    ] {
      expect sounds_like(played("{command} {options}"), plainly_faded(all, start, end, fade))
    }
  })
}

test "three times through letter B last 20.5 seconds with fades, which share the gaps"
    with scenarios {
  with_marked_song(() => {
    all = played("play song.choir -v alto=50 --others 25")
    times = reported_times("--section B --lead 1 --repeat 3 --gap 0.75 --fade 0.5")
    expect times == ["0:03.0-0:07.9", "0:03.0-0:08.9"]
    heard = samples_of(bytes_in("loop.wav"))
    expect heard.size == 20 * 1024 + 512
    expect sounds_like(heard, plainly_faded(all, 3072, 9216, 512, 3, 768))
    expect run_command("pack loop.wav --mark Last=20.499 --mark Beyond=20.5 -o loop.choir")
      == refusal(2, "mark Beyond isn't before the song's end")
  })
}

// Each fade is 10 samples. The two are apart, touch, overlap, just fit, and then don't fit.
test "whatever the gap, the fades fit in it, and each repeat is just the song" with scenarios {
  with_marked_song(() => {
    command = each(players)
    all = played(command)
    for (gap_time, gap) in [
      ("0.021", 22),
      ("0.02", 20),
      ("0.015", 15),
      ("0.01", 10),
      ("0.009", 9),
      ("0.008", 8),
      ("0.001", 1),
      ("0", 0),
    ] {
      heard = played("{command} --from B --to 5 --repeat 3 --gap {gap_time} --fade 0.01")
      expect sounds_like(heard, plainly_faded(all, 4096, 5120, 10, 3, gap))
      for turn in 0..3 {
        expect heard[10 + turn * (1024 + gap)..][..1024] == all[4096..5120]
      }
    }
  })
}

// At this rate a thousandth of a second is one sample. Lengths are drawn at every scale.
test "drawn fades of a drawn song are the plain ones, even if it's turned down" (seed: u32)
    with scenarios {
  with_tool(() => {
    write_file("song.choir", drawn_song(seed, 1000, 2, 2).encode())
    command = `play song.choir -v "part 1=9000" --others `
      + if seed % 2 == 0 { "0" } else { "7000" }
    all = played(command)
    var rng = random.new(seed), options = ""
    start = rng.below(all.size)
    end = start + 1 + rng.below(min(all.size - start, 1 << rng.below(12)))
    (fade, gap) = (rng.below(1 << rng.below(12)), rng.below(1 << rng.below(12)))
    for (name, count) in [("from", start), ("to", end), ("fade", fade), ("gap", gap)] {
      options.add("--{name} {count / 1000}.{(count % 1000).zero_pad(3)} ")
    }

    repeat = 1 + rng.below(4)
    heard = played("{command} {options} --repeat {repeat}")
    expect sounds_like(heard, plainly_faded(all, start, end, fade, repeat, gap))
    for turn in 0..repeat {
      at = min(fade, start) + turn * (end - start + gap)
      expect heard[at..at + end - start] == all[start..end]
    }
  })
}

test "a fade of 0 changes nothing, and nor does one around the whole song" with scenarios {
  with_marked_song(() => {
    command = each(players)
    for (options, fade) in [("--section B --repeat 2", 0), ("", 3), ("--repeat 2 --gap 4", 3)] {
      plain = run_command("{command} {options} -o plain.wav")
      expect run_command("{command} {options} --fade {fade} -o loop.wav") == plain
      expect bytes_in("loop.wav") == bytes_in("plain.wav")
    }

    expect samples_of(bytes_in("loop.wav")).size == 28 * 1024
  })
}

// The tenor still doubles the alto during the fade in.
test "a fade changes neither the report nor the message about clipping" with scenarios {
  with_marked_song(() => {
    command = "{each(players)} --from Coda --to 11.5 -o loop.wav"
    plain = run_command(command)
    expect plain.exit_code == 0 and plain.stderr.starts_with("Turned everything down")
    expect run_command("{command} --fade 0:02") == plain
    expect samples_of(bytes_in("loop.wav")).size == 5 * 1024
  })
}

test "the help shows --fade" with scenarios {
  with_tool(() => {
    expect run_command("{each("play", "base")} --help").stdout.contains("--fade TIME")
  })
}

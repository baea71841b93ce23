// The command line, and everything that touches a file.
import cli
import io
import system
import ./base_mix { Quality }
import ./packer { Track }
import ./player
import ./practice { Practice }
import ./shares { max_parts }
import ./wav

// Stores a choir's parts as one small practice file, and plays it back at any part volumes.
type Command =
  | pack(recordings: Recordings, Pack)  // make a practice file from one WAV file for each part
  | base(file: cli.File, Base)          // write the base mix as a WAV file

type Recordings = List<cli.File> where 1 <= it.size <= max_parts, "give 1 to 255 recordings"

data Pack {
  out: cli.File,         // the practice file to write
  quality: Quality = 5,  // how exact the mix is, from 1 to 10
}

data Base {
  out: cli.File,  // the WAV file to write
}

Command is cli.Cli
Pack is cli.Cli { out as "-o --out FILE", quality as "-q --quality N" }
Base is cli.Cli { out as "-o --out FILE" }

// Why a run stops. A mistake is in the command line.
type Failure = mistake(Text) | bad_input(Text)

fn main() -> u8 {
  command = cli.read<Command>("choirmix") catch e { return cli.report(e) }
  run(command) catch e {
    (code, message) = match e {
      Failure(:mistake(message)) => (2, message)
      Failure(:bad_input(message)) => (1, message)
      io.Error(error) => (1, "{error.unquoted()}")
    }

    return io.report(u8(code), "choirmix: {system.unquoted_line(message)}")
  }

  0
}

fn run(command: Command) {
  match command {
    :pack(recordings, options) => pack(recordings, options.out.path(), options.quality)
    :base(file, options) => write_base(file, options.out.path())
  }
}

fn pack(recordings: Recordings, out: Path, quality: Quality) {
  // Without this, `pack -o *.wav` would replace the first recording.
  if out.display().lower_ascii().ends_with(".wav") {
    fail Failure.mistake("--out is the practice file, so its name can't end in .wav")
  }

  var files = List<io.File>(), tracks = List<Track>()
  for recording in recordings {
    refuse_to_overwrite(recording, out)
    file = io.open(recording.path())
    contents = wav.locate(
      file.size(),
      (at, size) => read_exact(file, at, size),
    ) catch wav.Problem(problem) {
      fail bad_file(recording, problem.message)
    }

    tracks.push(Track { name: part_name("{recording}"), contents })
    files.push(file)
  }

  settings = packer.Settings { quality }
  song = packer.pack(
    tracks,
    settings,
    (part, at, size) => read_exact(files[part], at, size),
  ) catch packer.Refusal(refusal) {
    fail explain(refusal, recordings)
  }

  io.save_or_print(out, add => add(song.encode()))
}

fn explain(refusal: packer.Refusal, recordings: [cli.File]) -> Failure {
  match refusal {
    :same_name(a, b) =>
      :mistake("{recordings[a]} and {recordings[b]} would have the same part name")
    :different_rates(a, b) => {
      :bad_input("{recordings[a]} and {recordings[b]} have different sample rates")
    }
    :bad_track(part, problem) => bad_file(recordings[part], problem.message)
  }
}

// A part is named after its file, without the folder or the extension.
fn part_name(path: Str) -> Text {
  (before, after) = path.cut_last('/')
  name = after else before
  stem = name.cut_last('.').0
  if stem.is_empty() { name } else { stem }
}

fn write_base(file: cli.File, out: Path) {
  refuse_to_overwrite(file, out)
  {
    song = Practice.decode(io.read(file.path()))
    gain = player.gain_to_fit(player.peak(song))
    io.save_or_print(out, add => player.write_wav(song, gain, add))
    if gain < 1.0 {
      io.print_error(
        "Turned everything down by {(-20.0 * gain.log10()).to_fixed(1)} dB, so that it doesn't clip."
      )
    }
  } catch practice.Unreadable(reason) {
    fail bad_file(file, reason.message)
  }
}

fn refuse_to_overwrite(input: cli.File, out: Path) {
  if io.is_same_file(input.path(), out) { fail Failure.mistake("--out would overwrite {input}") }
}

fn read_exact(file: io.File, at: Int, size: Int) -> List<u8> {
  file.read_exact(at, size) else fail file.error(:changed)
}

fn bad_file(file: cli.File, message: Str) -> Failure { :bad_input("{file}: {message}") }

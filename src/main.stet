// The command line, and everything that touches a file.
import cli
import file_details
import io
import sockets
import system
import tasks
import ./base_mix { Quality }
import ./describe
import ./marks { BadMark, max_marks }
import ./meter
import ./packer { Track }
import ./part_names
import ./player
import ./practice { Practice, Unreadable }
import ./selection { BadRequest, Request, Selection }
import ./separation
import ./shares { max_parts }
import ./volumes { NamedVolume, UnknownPart, Volume }
import ./wav

const map_rate_per_part = 1000

// Stores a choir's parts as one small practice file, and plays it back at any part volumes.
type Command =
  // make a practice file from one WAV file for each part
  | pack(recordings: Recordings, Pack)
  // write a WAV file with the parts at the volumes you choose
  | play(file: cli.File, Play, Request)
  // write the base mix as a WAV file
  | base(file: cli.File, Base, Request)
  // show the parts, the length, the sizes and the marks
  | info(file: cli.File)
  // list each cell of the maps, with its shares in 32nds
  | cells(file: cli.File)

type Recordings = List<cli.File> where 1 <= it.size <= max_parts, "give 1 to 255 recordings"

// These are read later, since cli wouldn't say which one is bad.
type Marks = List<cli.AnyText> where it.size <= max_marks, "give at most 1,000 marks"

data Pack {
  out: cli.File,         // the practice file to write
  quality: Quality = 5,  // how exact the mix is
  map_rate: u32?,        // the most bits a second for the maps, by default 1000 for each part
  mark: Marks,           // a rehearsal mark, such as B=1:15
  force: Bool,           // replace --out even if it isn't a practice file
}

data Play {
  out: cli.File,                       // the WAV file to write
  volume: List<NamedVolume>,           // a part's volume, such as alto=200
  others: Volume = volumes.unchanged,  // the volume of the parts that aren't named
  force: Bool,                         // replace --out even if play or base didn't write it
}

data Base {
  out: cli.File,  // the WAV file to write
  force: Bool,    // replace --out even if play or base didn't write it
}

Command is cli.Cli

Pack is cli.Cli {
  out as "-o --out FILE",
  quality as "-q --quality N",
  map_rate as "--map-rate BITS",
  mark as "--mark NAME=TIME"
}

Play is cli.Cli {
  out as "-o --out FILE", volume as "-v --volume PART=PERCENT", others as "--others PERCENT"
}

Base is cli.Cli { out as "-o --out FILE" }

// What a command writes, which is all that it may replace unless it's forced.
table Kind      | description: Str {
  practice_file | "a practice file"
  playback      | "a WAV file that play or base wrote"
}

// Why a run stops. A mistake is in the command line.
type Failure = mistake(Text) | bad_input(Text) | mistake_without_stderr

// Nothing is written until every file that was read has been found to be some other file.
claim never uses files except [
  io.open,
  io.File.size,
  io.File.read_exact,
  io.read,
  io.is_same_file,
  save,
]

claim before save(out, _, _, _) {
  every io.open(input) returned _ { io.is_same_file(input, out) returned false }
    and every io.read(input, _) returned _ { io.is_same_file(input, out) returned false }
}

fn main() -> u8 {
  command = cli.read<Command>("choirmix") catch e { return cli.report(e) }
  run(command) catch e {
    (code, message) = match e {
      Failure(:mistake(message)) => (2, message)
      Failure(:mistake_without_stderr) => return 2
      BadMark(bad) => (2, bad.message)
      BadRequest(bad) => (2, bad.message)
      UnknownPart(unknown) => (2, unknown.message)
      Failure(:bad_input(message)) => (1, message)
      io.Error(error) => (1, "{error.unquoted()}")
    }

    return io.report(u8(code), "choirmix: {system.unquoted_line(message)}")
  }

  0
}

fn run(command: Command) {
  // Each command saves its own kind of file, and is only forced if the user said so.
  claim before save(_, kind, force, _) {
    match command {
      :pack(_, options) => kind is :practice_file and force == options.force
      :play(_, options, _) => kind is :playback and force == options.force
      :base(_, options, _) => kind is :playback and force == options.force
      else => false
    }
  }

  match command {
    :pack(recordings, options) => {
      map_rate = options.map_rate else u32(map_rate_per_part * recordings.size)
      given = options.mark.map(mark => marks.read(mark.text()))
      settings = packer.Settings { quality: options.quality, map_rate, marks: given }
      pack(recordings, options.out.path(), options.force, settings)
    }
    :play(file, options, request) =>
      play(file, options.out.path(), options.force, options.volume, options.others, request)
    :base(file, options, request) => write_base(file, options.out.path(), options.force, request)
    :info(file) =>
      with_practice(file, song => io.with_stdout(add => add("{describe.summary(song)}\n")))
    :cells(file) => with_practice(file, song => io.with_stdout(add => describe.cells(song, add)))
  }
}

fn pack(recordings: Recordings, out: Path, force: Bool, settings: packer.Settings) {
  // Without this, `pack --force -o *.wav` would replace the first recording.
  if out.display().lower_ascii().ends_with(".wav") {
    fail Failure.mistake("--out is the practice file, so its name can't end in .wav")
  }

  var files = List<io.File>(), tracks = List<Track>()
  for recording in recordings {
    refuse_to_overwrite(recording, out)
    file = io.open(recording.path())
    contents = wav.locate(
      file.size(),
      (at, size) => read_exact(file, at, size),
    ) catch wav.Problem(problem) {
      fail bad_file(recording, problem.message)
    }

    tracks.push(Track { name: part_names.from_path(recording.text()), contents })
    files.push(file)
  }

  (song, levels) = packer.pack(
    tracks,
    settings,
    (part, at, size) => read_exact(files[part], at, size),
  ) catch packer.Refusal(refusal) {
    fail explain(refusal, recordings)
  }

  save(out, :practice_file, force, add => add(song.encode()))
  for warning in meter.warnings(levels) { io.print_error(describe.warning(song, warning)) }
}

fn explain(refusal: packer.Refusal, recordings: [cli.File]) -> Failure {
  match refusal {
    :same_name(a, b) =>
      :mistake("{recordings[a]} and {recordings[b]} would have the same part name")
    :different_rates(a, b) => {
      :bad_input("{recordings[a]} and {recordings[b]} have different sample rates")
    }
    :bad_track(part, problem) => bad_file(recordings[part], problem.message)
  }
}

// Reads a practice file for `use`, and names the file if any of it turns out to be damaged.
fn with_practice<E>(file: cli.File, use: fn(Practice) fails E | Unreadable) {
  use(Practice.decode(io.read(file.path()))) catch Unreadable(reason) {
    fail bad_file(file, reason.message)
  }
}

fn play(
  file: cli.File,
  out: Path,
  force: Bool,
  named: [NamedVolume],
  others: Volume,
  request: Request,
) {
  refuse_to_overwrite(file, out)
  with_practice(file, song => {
    chosen = volumes.choose(song.names, named, others)
    selected = request.select(song)
    write_wav(player.at_volumes(song, chosen), selected, out, force)
    for poor in separation.poor_passages(song, chosen, selected.span) {
      io.print_error(describe.passage(song, poor, selected.span))
    }
  })
}

fn write_base(file: cli.File, out: Path, force: Bool, request: Request) {
  refuse_to_overwrite(file, out)
  with_practice(file, song => write_wav(player.base(song), request.select(song), out, force))
}

fn write_wav(playback: player.Playback, selected: Selection, out: Path, force: Bool) {
  gain = player.gain_to_fit(playback.peak())
  save(out, :playback, force, add => playback.write_wav(selected, gain, add))
  if gain < 1.0 {
    decibels = (-20.0 * gain.log10()).to_fixed(1)
    io.print_error("Turned everything down by {decibels} dB, so that it doesn't clip.")
  }
}

fn save<E>(
  out: Path,
  kind: Kind,
  force: Bool,
  fill: fn(fn([u8]) fails io.Error) fails E | io.Error,
) {
  claim never uses files except [io.stat, io.is_same_file, may_replace, io.save_or_print]
  claim before io.save_or_print(path, _) {
    path == out and (force or may_replace(out, kind) returned true)
  }

  if not force and not may_replace(out, kind) { fail refuse_to_replace(out, kind) }

  // A pipe has nothing to clean up, and a write to it may block, so a signal ends the run at once.
  if io.stat(out) is some(found) and found.kind is not :file { return io.save_or_print(out, fill) }

  // Otherwise a signal stops the writing at its next piece, so that the temporary file is removed.
  (_, received) = sockets.until_signal([:int, :term, :hup], 5s, () => {
    io.save_or_print(out, add => fill(piece => {
      if not tasks.yield_now() { fail io.error(out, :canceled) }
      add(piece)
    }))
  })

  if received is some(signal) { Signals.exit_with_signal(signal) }
}

// If a stream has the file open, a message there would be lost, or be written into the file.
fn refuse_to_replace(out: Path, kind: Kind) -> Failure {
  message = "{out.display()} isn't {kind.description}; --force replaces it"
  if not io.is_same_file(out, "/dev/stderr") { return :mistake(message) }
  if not io.is_same_file(out, "/dev/stdout") {
    Console.print("choirmix: {system.unquoted_line(message)}")
  }

  :mistake_without_stderr
}

// It was found to be missing, empty, a standard stream, or not a file at all.
spec fn has_nothing_to_lose(out: Path) -> Bool {
  io.stat(out) returned none
    or is_standard_stream(out) returned true
    or any io.stat(path) returned some(found) {
      path == out and (found.kind is not :file or found.size == 0)
    }
}

// Whether writing to `out` would lose nothing but a file of this kind.
fn may_replace(out: Path, kind: Kind) -> Bool {
  claim never uses files except [files.read]
  claim every contents: List<u8> {
    if succeeds and result and io.holds(out.display(), contents) {
      has_nothing_to_lose(out) or match kind {
        :practice_file => contents.starts_with("CHOIRMIX")
        :playback => wav.has_mark(contents)
      }
    }
  }

  found = io.stat(out) else return true
  if found.kind is not :file or found.size == 0 or is_standard_stream(out) { return true }

  file = io.open(out) catch io.Error { reason: :denied, .. } { return false }
  match kind {
    :practice_file =>
      file.read_exact(0, practice.magic.size) is some(start) and start == practice.magic.bytes
    :playback => wav.is_marked(file.size(), (at, size) => read_exact(file, at, size))
  }
}

const stream_names: List<Text> = [
  "/dev/stdout", "/dev/fd/1", "/proc/self/fd/1", "/dev/stderr", "/dev/fd/2", "/proc/self/fd/2",
]

// After `>> log`, /dev/stdout is a link to that file, but it's printed to and not replaced. This
// goes by name, since a stream may also have a recording open that some other link leads to.
fn is_standard_stream(out: Path) -> Bool {
  if stream_names.has(out.display()) { return true }
  if io.stat_no_follow(out)?.kind is not some(:link) { return false }

  target = file_details.link_target(out) catch io.Error { reason: :denied, .. } { return false }
  stream_names.any(name => name.bytes == target)
}

fn refuse_to_overwrite(input: cli.File, out: Path) {
  if io.is_same_file(input.path(), out) { fail Failure.mistake("--out would overwrite {input}") }
}

fn read_exact(file: io.File, at: Int, size: Int) -> List<u8> {
  file.read_exact(at, size) else fail file.error(:changed)
}

fn bad_file(file: cli.File, message: Str) -> Failure { :bad_input("{file}: {message}") }

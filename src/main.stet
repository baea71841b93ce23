// The command line, and the files that each command reads.
part output

import cli
import file_details
import io
import sockets
import system
import tasks
import ./arrangement
import ./base_mix { Quality }
import ./describe
import ./marks { BadMark, max_marks }
import ./meter
import ./packer { Packed, Track }
import ./part_names
import ./player
import ./practice { Practice, Unreadable }
import ./selection { BadRequest, Request, Selection }
import ./separation
import ./shares { max_parts }
import ./volumes { NamedVolume, UnknownPart, Volume }
import ./wav

const map_rate_per_part = 1000

// Stores a choir's parts as one small practice file, and plays it back at any part volumes.
type Command =
  // make a practice file from one WAV file for each part
  | pack(recordings: Recordings, Pack)
  // write a WAV file with the parts at the volumes you choose
  | play(file: cli.File, Play, Request)
  // write the base mix as a WAV file
  | base(file: cli.File, Base, Request)
  // show the parts, the length, the sizes and the marks
  | info(file: cli.File)
  // list each cell of the maps, with its shares in 32nds
  | cells(file: cli.File)

type Recordings = List<cli.File> where 1 <= it.size <= max_parts, "give 1 to 255 recordings"

// These are read later, since cli wouldn't say which one is bad.
type Marks = List<cli.AnyText> where it.size <= max_marks, "give at most 1,000 marks"

data Pack {
  out: cli.File,         // the practice file to write
  quality: Quality = 5,  // how exact the mix is
  map_rate: u32?,        // the most bits a second for the maps, by default 1000 for each part
  mark: Marks,           // a rehearsal mark, such as B=1:15
  force: Bool,           // replace --out even if it isn't a practice file
}

data Play {
  out: cli.File,                       // the WAV file to write
  volume: List<NamedVolume>,           // a part's volume, such as alto=200
  others: Volume = volumes.unchanged,  // the volume of the parts that aren't named
  force: Bool,                         // replace --out even if play or base didn't write it
}

data Base {
  out: cli.File,  // the WAV file to write
  force: Bool,    // replace --out even if play or base didn't write it
}

Command is cli.Cli

Pack is cli.Cli {
  out as "-o --out FILE",
  quality as "-q --quality N",
  map_rate as "--map-rate BITS",
  mark as "--mark NAME=TIME"
}

Play is cli.Cli {
  out as "-o --out FILE", volume as "-v --volume PART=PERCENT", others as "--others PERCENT"
}

Base is cli.Cli { out as "-o --out FILE" }

// Why a run stops. A mistake is in the command line.
type Failure = mistake(Text) | bad_input(Text)

// Nothing is written until every file that was read has been found to be some other file.
claim never uses files except [
  io.open,
  io.File.size,
  io.File.read_exact,
  io.read,
  io.is_same_file,
  Output.save,
]

claim before Output.save(output, _) {
  every io.open(input) returned _ { io.is_same_file(input, output.path) returned false }
    and every io.read(input, _) returned _ { io.is_same_file(input, output.path) returned false }
}

fn main() -> u8 {
  command = cli.read<Command>("choirmix") catch e { return cli.report(e) }
  run(command) catch e {
    return match e {
      Failure(:mistake(message)) => report(2, message)
      BadMark(bad) => report(2, bad.message)
      BadRequest(bad) => report(2, bad.message)
      UnknownPart(unknown) => report(2, unknown.message)
      FileInTheWay(found) => report(2, found.message, found.stream)
      Failure(:bad_input(message)) => report(1, message)
      io.Error(error) => report(1, "{error.unquoted()}")
    }
  }

  0
}

// Says why the run stopped, and returns its exit code.
fn report(code: u8, message: Str, stream: Stream = :stderr) -> u8 {
  line: LogLine = "choirmix: {system.unquoted_line(message)}"
  match stream {
    :stderr => return io.report(code, line)
    :stdout => Console.print("{line}")
    :neither => {}
  }

  code
}

fn run(command: Command) {
  // Each command saves its own kind of file, and is only forced if the user said so.
  claim before Output.save(output, _) {
    match command {
      :pack(_, options) => output.kind is :practice_file and output.force == options.force
      :play(_, options, _) => output.kind is :playback and output.force == options.force
      :base(_, options, _) => output.kind is :playback and output.force == options.force
      else => false
    }
  }

  match command {
    :pack(recordings, options) => {
      map_rate = options.map_rate else u32(map_rate_per_part * recordings.size)
      given = options.mark.map(mark => marks.read(mark.text()))
      settings = packer.Settings { quality: options.quality, map_rate, marks: given }
      output = Output { path: options.out.path(), kind: :practice_file, force: options.force }
      pack(recordings, settings, output)
    }
    :play(file, options, request) => {
      output = Output { path: options.out.path(), kind: :playback, force: options.force }
      play(file, options.volume, options.others, request, output)
    }
    :base(file, options, request) => {
      output = Output { path: options.out.path(), kind: :playback, force: options.force }
      write_base(file, request, output)
    }
    :info(file) =>
      with_practice(file, song => io.with_stdout(add => add("{describe.summary(song)}\n")))
    :cells(file) => with_practice(file, song => io.with_stdout(add => describe.cells(song, add)))
  }
}

fn pack(recordings: Recordings, settings: packer.Settings, output: Output) {
  output.check_is_not_named_wav()

  var files = List<io.File>(), tracks = List<Track>()
  for recording in recordings {
    output.check_is_not_input(recording)
    file = io.open(recording.path())
    contents = wav.locate(
      file.size(),
      (at, size) => read_exact(file, at, size),
    ) catch wav.Problem(problem) {
      fail bad_file(recording, problem.message)
    }

    tracks.push(Track { name: part_names.from_path(recording.text()), contents })
    files.push(file)
  }

  Packed { song, levels } = packer.pack(
    tracks,
    settings,
    (part, at, size) => read_exact(files[part], at, size),
  ) catch packer.Refusal(refusal) {
    fail explain(refusal, recordings)
  }

  output.save(add => add(song.encode()))
  for warning in meter.warnings(levels) { io.print_error(describe.warning(song, warning)) }
}

fn explain(refusal: packer.Refusal, recordings: [cli.File]) -> Failure {
  match refusal {
    :same_name(a, b) =>
      :mistake("{recordings[a]} and {recordings[b]} would have the same part name")
    :different_rates(a, b) => {
      :bad_input("{recordings[a]} and {recordings[b]} have different sample rates")
    }
    :bad_track(part, problem) => bad_file(recordings[part], problem.message)
  }
}

// Reads a practice file for `use`, and names the file if any of it turns out to be damaged.
fn with_practice<E>(file: cli.File, use: fn(Practice) fails E | Unreadable) {
  use(Practice.decode(io.read(file.path()))) catch Unreadable(reason) {
    fail bad_file(file, reason.message)
  }
}

fn play(file: cli.File, named: [NamedVolume], others: Volume, request: Request, output: Output) {
  output.check_is_not_input(file)
  with_practice(file, song => {
    chosen = volumes.choose(song.names, named, others)
    selected = request.select(song)
    write_wav(player.at_volumes(song, chosen), selected, output)
    for poor in separation.poor_runs(song, chosen, selected.span) {
      io.print_error(describe.poor_run(song, poor, selected.span))
    }
  })
}

fn write_base(file: cli.File, request: Request, output: Output) {
  output.check_is_not_input(file)
  with_practice(file, song => write_wav(player.base(song), request.select(song), output))
}

fn write_wav(playback: player.Playback, selected: Selection, output: Output) {
  gain = arrangement.gain_to_fit(playback.peak())
  output.save(add => arrangement.write_wav(playback, selected, gain, add))
  if gain < 1.0 {
    decibels = (-20.0 * gain.log10()).to_fixed(1)
    io.print_error("Turned everything down by {decibels} dB, so that it doesn't clip.")
  }
}

fn read_exact(file: io.File, at: Int, size: Int) -> List<u8> {
  file.read_exact(at, size) else fail file.error(:changed)
}

fn bad_file(file: cli.File, message: Str) -> Failure { :bad_input("{file}: {message}") }

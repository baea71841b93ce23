// Writes the file that `--out` names, and has the rules that keep that from losing another file.
// It's a part of main, which is the only module that may use files.
part of main

// Where a command writes, what it writes there, and whether the user gave `--force`.
data Output { path: Path, kind: Kind, force: Bool }

// What a command writes, which is all that it may replace unless it's forced.
table Kind      | description: Str {
  practice_file | "a practice file"
  playback      | "a WAV file that play or base wrote"
}

// There's a file of another kind at the output's path. `stream` is where it's safe to say so.
data FileInTheWay { message: Text, stream: Stream }

type Stream = stderr | stdout | neither

// A file that the command reads is never its output, even with `--force`.
fn Output.check_is_not_input(self, input: cli.File) {
  if io.is_same_file(input.path(), @path) { fail Failure.mistake("--out would overwrite {input}") }
}

// Without this, `pack --force -o *.wav` would replace the first recording.
fn Output.check_is_not_named_wav(self) {
  if @path.display().lower_ascii().ends_with(".wav") {
    fail Failure.mistake("--out is the practice file, so its name can't end in .wav")
  }
}

fn Output.save<E>(self, fill: fn(fn([u8]) fails io.Error) fails E | io.Error) {
  claim never uses files except [io.stat, io.is_same_file, may_replace, io.save_or_print]
  claim before io.save_or_print(path, _) {
    path == @path and (@force or may_replace(@path, @kind) returned true)
  }

  if not @force and not may_replace(@path, @kind) {
    fail FileInTheWay {
      message: "{@path.display()} isn't {@kind.description}; --force replaces it",
      stream: stream_apart_from(@path),
    }
  }

  // A pipe has nothing to clean up, and a write to it may block, so a signal ends the run at once.
  if io.stat(@path) is some(found) and found.kind is not :file {
    return io.save_or_print(@path, fill)
  }

  // Otherwise a signal stops the writing at its next piece, so that the temporary file is removed.
  (_, received) = sockets.until_signal([:int, :term, :hup], 5s, () => {
    io.save_or_print(@path, add => fill(piece => {
      if not tasks.yield_now() { fail io.error(@path, :canceled) }
      add(piece)
    }))
  })

  if received is some(signal) { Signals.exit_with_signal(signal) }
}

// If a stream has the file open, a message there would be lost, or be written into the file.
fn stream_apart_from(file: Path) -> Stream {
  if not io.is_same_file(file, "/dev/stderr") { return :stderr }
  if io.is_same_file(file, "/dev/stdout") { :neither } else { :stdout }
}

// It was found to be missing, empty, a standard stream, or not a file at all.
spec fn has_nothing_to_lose(out: Path) -> Bool {
  io.stat(out) returned none
    or is_standard_stream(out) returned true
    or any io.stat(path) returned some(found) {
      path == out and (found.kind is not :file or found.size == 0)
    }
}

// Whether writing to `out` would lose nothing but a file of this kind.
fn may_replace(out: Path, kind: Kind) -> Bool {
  claim never uses files except [files.read]
  claim every contents: List<u8> {
    if succeeds and result and io.holds(out.display(), contents) {
      has_nothing_to_lose(out) or match kind {
        :practice_file => contents.starts_with("CHOIRMIX")
        :playback => wav.has_stamp(contents)
      }
    }
  }

  found = io.stat(out) else return true
  if found.kind is not :file or found.size == 0 or is_standard_stream(out) { return true }

  file = io.open(out) catch io.Error { reason: :denied, .. } { return false }
  match kind {
    :practice_file =>
      file.read_exact(0, practice.magic.size) is some(start) and start == practice.magic.bytes
    :playback => wav.is_stamped(file.size(), (at, size) => read_exact(file, at, size))
  }
}

const stream_names: List<Text> = [
  "/dev/stdout", "/dev/fd/1", "/proc/self/fd/1", "/dev/stderr", "/dev/fd/2", "/proc/self/fd/2",
]

// After `>> log`, /dev/stdout is a link to that file, but it's printed to and not replaced. This
// goes by name, since a stream may also have a recording open that some other link leads to.
fn is_standard_stream(out: Path) -> Bool {
  if stream_names.has(out.display()) { return true }
  if io.stat_no_follow(out)?.kind is not some(:link) { return false }

  target = file_details.link_target(out) catch io.Error { reason: :denied, .. } { return false }
  stream_names.any(name => name.bytes == target)
}

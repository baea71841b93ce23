// What the tests in scenes/ share. They run the real main on a simulated machine, and each file
// there has one subject.
import server/scenarios { CommandResult, read_file_bytes, run_command, write_file }
import ./singers { hold, hum }
import ./wav_files { drone, samples_of, wav_file }

pub fn alto() -> List<F32> { hold(440.0, 3000) }
pub fn bass() -> List<F32> { hold(150.0, 2500) }

pub fn with_tool(scene: fn()) {
  scenarios.run(main, autostart: false, () => {
    write_file("alto.wav", wav_file(alto()))
    write_file("bass.wav", wav_file(bass()))
    scene()
  })
}

// The same, with the two parts already packed into song.choir.
pub fn with_song(scene: fn()) {
  with_tool(() => {
    expect run_command("pack alto.wav bass.wav -o song.choir") == CommandResult {}
    scene()
  })
}

pub fn bytes_in(path: Str) -> List<u8> { read_file_bytes(path) else panic("{path} wasn't written") }

pub fn refusal(exit_code: Int, message: Str) -> CommandResult {
  CommandResult { exit_code, stderr: "choirmix: {message}\n" }
}

// The tenor doubles the alto for 66 of her 70 seconds.
pub fn with_long_song(scene: fn()) {
  with_tool(() => {
    write_file("alto.wav", drone(hum, 71_680))
    write_file("tenor.wav", drone(hum, 67_400))
    expect run_command("pack alto.wav tenor.wav -o song.choir") == CommandResult {}
    scene()
  })
}

// The tenor doubles the alto for 8 of her 12 seconds.
pub fn with_marked_song(scene: fn()) {
  with_tool(() => {
    write_file("alto.wav", drone(hum, 12_288))
    write_file("tenor.wav", drone(hum, 8192))
    given = "--mark B=4 --mark Coda=0:09 --mark verse-1=1.25"
    expect run_command("pack alto.wav tenor.wav {given} -o song.choir") == CommandResult {}
    scene()
  })
}

// The samples that a command writes, which may replace those of the last one.
pub fn played(command: Str) -> List<F32> {
  expect run_command("{command} -o loop.wav").exit_code == 0
  samples_of(bytes_in("loop.wav"))
}

pub const players: List<Text> = ["base song.choir", "play song.choir -v alto=300 --others 25"]

// The times of the report's lines. The alto's poor blocks end at 7.9375 s, and the tenor's a block
// later, since his last hop is in that one.
pub fn reported_times(options: Str) -> List<Text> {
  result = run_command("play song.choir -v alto=50 --others 25 {options} -o loop.wav")
  expect result.exit_code == 0
  result.stderr.lines().map(line => "{line.cut(' ').0}")
}

// Runs the real main on a simulated machine, for the tests in tests/, which has a file for each
// subject.
import server/scenarios { CommandResult, run_command, write_file }
import ./tests/tracks { track_file, track_north }

// Those of README.md's first example.
pub const usual_options =
  "--start 13:00 --sunset 16:45 --margin 30 --pace 12 --climb 10 --descent 2"

// The machine starts with one file, canyon.gpx.
pub fn with_tool(scene: fn()) {
  canyon = track_north([1500, 1300, 1100, 900, 700])
  scenarios.run(main, autostart: false, files: [("canyon.gpx", canyon)], scene)
}

// Adds each of the usual options that isn't in `arguments`.
pub fn run(arguments: Str) -> CommandResult {
  var command = ""
  for pair in usual_options.words().list().chunks(2) {
    if not arguments.words().has(pair[0]) { command.add("{pair.join(" ")} ") }
  }

  run_command(command + arguments)
}

// Refusals name the file as t.gpx.
pub fn run_on_file(file: [u8], arguments: Str = "") -> CommandResult {
  write_file("t.gpx", file)
  run("t.gpx {arguments}")
}

// Each point is given as "latitude longitude elevation".
pub fn run_on(points: [Text], arguments: Str = "") -> CommandResult {
  run_on_file(track_file(points), arguments)
}

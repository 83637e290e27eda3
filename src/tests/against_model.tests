// Compares all that the command prints with the slow model, on drawn tracks.
import random
import server/scenarios { CommandResult, run_command, write_file }
import ../main { with_tool }
import ./drawn { as_gpx, as_options, request_for, sticking_track, wandering_track }
import ./model { Fix, Request }
import ./wording { no_fix, refusal }

fn expected_result(fixes: [Fix], request: Request) -> CommandResult {
  if fixes.find_where(fix => fix.north == 0 and fix.east == 0) is some(at) {
    line = 2 + at + fixes[..at + 1].count(fix => fix.starts_segment)
    return refusal("a.gpx:{line}:1: {no_fix}")
  }

  if model.flaw(fixes, request) is some(reason) { return refusal("a.gpx: {reason}") }
  (exit_code, stdout) = model.answer(fixes, request)
  CommandResult { exit_code, stdout, stderr: model.warnings(fixes, request) }
}

test "all that's printed for a wandering, noisy track matches the model" (seed: u64)
    with scenarios {
  var rng = random.new(seed)
  with_tool(
    () => for _ in 0..5 {
      fixes = wandering_track(edit rng)
      request = request_for(fixes, edit rng)
      write_file("a.gpx", as_gpx(fixes))
      for asked in [request, Request { ..request, miles: true }] {
        expect run_command("a.gpx {as_options(asked)}") == expected_result(fixes, asked)
      }
    }
  )
}

test "all that's printed for a track whose altimeter sticks matches the model" (seed: u64)
    with scenarios {
  var rng = random.new(seed)
  fixes = sticking_track(edit rng)
  request = Request { ..request_for(fixes, edit rng), miles: rng.below(2) == 0 }
  with_tool(() => {
    write_file("a.gpx", as_gpx(fixes))
    for asked in [request, Request { ..request, sunset: request.start }] {
      expect run_command("a.gpx {as_options(asked)}") == expected_result(fixes, asked)
    }
  })
}

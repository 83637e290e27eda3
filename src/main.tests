// These tests run the real main on a simulated machine.
import server/scenarios { CommandResult, run_command, write_file }
import ./encoding { as_latin1 }
import ./tests/tracks { gorge_file, gorge_with, humps, plain, track_file, track_north }
import ./tests/wording { gorge_answer, missing_warning, no_fix, out_of_daylight, refusal }

// Those of README.md's first example.
pub const usual_options =
  "--start 13:00 --sunset 16:45 --margin 30 --pace 12 --climb 10 --descent 2"

// The machine starts with one file, canyon.gpx.
pub fn with_tool(scene: fn()) {
  canyon = track_north([1500, 1300, 1100, 900, 700])
  scenarios.run(main, autostart: false, files: [("canyon.gpx", canyon)], scene)
}

// Adds each of the usual options that isn't in `arguments`.
pub fn run(arguments: Str) -> CommandResult {
  var command = ""
  for pair in usual_options.words().list().chunks(2) {
    if not arguments.words().has(pair[0]) { command.add("{pair.join(" ")} ") }
  }

  run_command(command + arguments)
}

// Refusals name the file as t.gpx.
pub fn run_on_file(file: [u8], arguments: Str = "") -> CommandResult {
  write_file("t.gpx", file)
  run("t.gpx {arguments}")
}

// Each point is given as "latitude longitude elevation".
pub fn run_on(points: [Text], arguments: Str = "") -> CommandResult {
  run_on_file(track_file(points), arguments)
}

test "it prints the point, its distance and the times" with scenarios {
  with_tool(() => {
    stdout = """
      Turn around at  46.53373, 8.00000, elevation 750 m (between track points 4 and 5 of 5)
      Distance        3.751 km along the trail
      Reach it at     14:00, after 0 m up and 750 m down
      Turn back by    14:00 at the latest
      Back at         16:00 without a rest, 30 min before sunset

      """
    expect run("canyon.gpx --sunset 16:30") == CommandResult { stdout }
    expect run("canyon.gpx --sunset 20:00").stdout.contains("(track point 5 of 5, the trail's end)")
  })
}

test "it says so when no point is safe" with scenarios {
  with_tool(() => {
    too_slow = "a start at 13:00 leaves no time to walk, with sunset at 14:00"
    expect run("canyon.gpx --sunset 14:00 --pace 20000") == CommandResult {
      exit_code: 1,
      stdout: "No safe turnaround: {too_slow} and a margin of 30 min.\n",
    }

    too_late = "a start at 17:00 leaves no time to walk, with sunset at 16:30"
    expect run("canyon.gpx --start 17:00 --sunset 16:30") == CommandResult {
      exit_code: 1,
      stdout: "No safe turnaround: {too_late} and a margin of 30 min.\n",
    }
  })
}

test "--min-hill says what's jitter and what's a hill" with scenarios {
  with_tool(() => {
    write_file("bumps.gpx", track_north([100, 109, 100, 110, 100]))
    expect run("bumps.gpx").stdout.contains("after 10 m up and 10 m down")
    expect run("bumps.gpx --min-hill 9").stdout.contains("after 19 m up and 19 m down")
    expect run("bumps.gpx --min-hill 11").stdout.contains("after 0 m up and 0 m down")
    expect run("bumps.gpx --min-hill 0").exit_code == 2
  })
}

test "a bad option is refused" with scenarios {
  with_tool(() => {
    expect run_command("canyon.gpx") == refusal("--start is needed (see --help)")
    expect run("canyon.gpx --sunset 5pm")
      == refusal("--sunset must be a 24-hour time, such as 09:30 or 17:05 (see --help)")
    expect run("canyon.gpx --pace 0") == refusal("--pace: must be more than 0 (see --help)")
    for option in ["--margin", "--climb", "--descent"] {
      expect run("canyon.gpx {option} -1") == refusal("{option}: can't be negative (see --help)")
    }
  })
}

test "a bad file is refused" with scenarios {
  with_tool(() => {
    expect run("lost.gpx") == refusal("lost.gpx: no such file or folder")

    write_file("cut.gpx", track_north([100, 200]).trim_suffix("</gpx>"))
    expect run("cut.gpx") == refusal("cut.gpx:4:16: the file ends before </gpx>")

    write_file("one.gpx", track_north([100]))
    expect run("one.gpx") == refusal("one.gpx: its track never leaves the first point")
  })
}

test "a coordinate that rounds to zero has no minus sign" with scenarios {
  with_tool(() => {
    actual = run_on(["-0.02 0 5", "-0.000001 -0.000004 5"])
    expect actual.stdout.starts_with("Turn around at  0.00000, 0.00000, elevation 5 m")
  })
}

const all_zero = "its elevations are all 0, so the hills can't be timed "
  + "(if it really is level, give --climb 0 --descent 0)"

const beach: List<Text> = ["-0.02 8 0", "-0.01 8 -32768", "-0.000001 8 0"]

test "a track whose elevations are all 0 is refused if hills take time" with scenarios {
  rates = each("", "--climb 0", "--descent 0", "--climb 0.001 --descent 0")
  with_tool(() => { expect run_on(beach, rates) == refusal("t.gpx: {all_zero}") })
}

test "it's accepted if they don't, and a 0 among other heights is real" with scenarios {
  with_tool(() => {
    stdout = """
      Turn around at  0.00000, 8.00000, elevation 0 m (track point 3 of 3, the trail's end)
      Distance        2.223 km along the trail
      Reach it at     13:26, after 0 m up and 0 m down
      Turn back by    15:48 at the latest
      Back at         13:54 without a rest, 171 min before sunset

      """
    stderr = missing_warning(1, 3)
    expect run_on(beach, "--climb 0 --descent 0") == CommandResult { stdout, stderr }
    expect run_on(["46 8 50", "46.01 8 0", "46.02 8 50"]).stdout.contains("50 m up and 50 m down")
    expect run_on(["46 8 0", "46.01 8 0.001"]).exit_code == 0
  })
}

test "the turnaround can be partway along the first leg" with scenarios {
  with_tool(() => {
    place = "46.07307, 8.00000, elevation 1000 m (between track points 1 and 2 of 2)"
    expect run_on(["46 8 1000", "46.15 8 1000"])
      == CommandResult { stdout: out_of_daylight(place, "8.125", "14:37", 0, 0) }
  })
}

test "part of a leg is an even slope, out and home" with scenarios {
  with_tool(() => {
    place = "46.04980, 8.00000, elevation 1183 m (between track points 2 and 3 of 4)"
    expect run_on(["46 8 1500", "46.02 8 1600", "46.07 8 900", "46.08 8 900"])
      == CommandResult { stdout: out_of_daylight(place, "5.538", "14:24", 100, 417) }
  })
}

test "a leg crosses the date line the short way, and may have no elevation" with scenarios {
  with_tool(() => {
    place = "0.00000, -179.96336 (between track points 2 and 3 of 4)"
    expect run_on(["0 179.97 200", "0 179.99 NaN", "0 -179.9 -9999", "0 -179.89 500"])
      == CommandResult {
        stdout: out_of_daylight(place, "7.410", "14:43", 143, 0),
        stderr: missing_warning(2, 4),
      }
  })
}

test "a point less than a meter out is no turnaround" with scenarios {
  with_tool(() => {
    reason = "a start at 16:14 leaves no time to walk, with sunset at 16:45 and a margin of 30 min"
    expect run_on(["46 8 10", "46.000001 8 10", "47 8 10"], "--start 16:14 --pace 600")
      == CommandResult { exit_code: 1, stdout: "No safe turnaround: {reason}.\n" }
  })
}

test "a track under a meter long is refused" with scenarios {
  with_tool(() => {
    expect run_on(["46 8 10", "46.0000089 8 10"])
      == refusal("t.gpx: its track never leaves the first point")
    expect run_on(["46 8 10", "46.00000899 8 10"]).stdout.contains("0.001 km along the trail")
  })
}

test "humps that count are timed as far as the turnaround" with scenarios {
  with_tool(() => {
    place = "46.06077, 8.00000, elevation 1003 m (between track points 31 and 32 of 41)"
    expect run_on(humps, "--min-hill 3")
      == CommandResult { stdout: out_of_daylight(place, "6.757", "14:37", 138, 135) }
  })
}

test "a bad stay is refused" with scenarios {
  with_tool(() => {
    expect run_on(plain, "--stay -1") == refusal("--stay must be 0 to 1440 (see --help)")
    expect run_on(plain, "--stay 1441") == refusal("--stay must be 0 to 1440 (see --help)")
    expect run_on(plain, "--stay 1.5") == refusal("--stay has to be an integer (see --help)")
  })
}

test "bad rests are refused" with scenarios {
  with_tool(() => {
    expect run_on(plain, "--rest 10") == refusal("--rest needs --rest-every (see --help)")
    expect run_on(plain, "--rest-every 50") == refusal("--rest-every needs --rest (see --help)")
    for (other, option) in [("--rest-every 50", "--rest"), ("--rest 10", "--rest-every")] {
      given = "{other} {option}"
      expect run_on(plain, "{given} 0") == refusal("{option} must be 1 to 1440 (see --help)")
      expect run_on(plain, "{given} 1441") == refusal("{option} must be 1 to 1440 (see --help)")
      expect run_on(plain, "{given} 1.5") == refusal("{option} has to be an integer (see --help)")
      expect run_on(plain, "{given} 1440 --stay 0").exit_code == 0
    }
  })
}

test "the timetable's spacing is at least 0.1 km, with up to three places" with scenarios {
  with_tool(() => {
    for km in ["0.099", "0", "-1"] {
      expect run_on(plain, "--timetable {km}")
        == refusal("--timetable: must be at least 0.1 (see --help)")
    }

    expect run_on(plain, "--timetable 0.1001")
      == refusal("--timetable has to be a number with at most 3 decimal places (see --help)")
    expect run_on(plain, "--timetable 0.1").stdout.count("homeward") == 82
    expect run_on(plain, "--timetable 9223372036854775.807").stdout.count("homeward") == 1
  })
}

fn run_with_notes(first: Str, second: Str) -> CommandResult {
  run_on_file(gorge_with((number, line) => match number {
    1 => "{first}\n{line}"
    21 => "{second}\n{line}"
    else => line
  }))
}

test "a comment or an instruction that runs on into the next one is refused" with scenarios {
  with_tool(() => {
    left_out = "<!-- a wrong turn -- left out: <trkpt lat='0' lon='0'/> -->"
    expect run_with_notes(left_out, "<!-- the last descent -->") == gorge_answer()
    expect run_with_notes("<?note a ?>", "<?note b ?>") == gorge_answer()
    expect run_with_notes("<!-- the car park ->", "<!-- the last descent -->")
      == refusal("t.gpx:7:1: this <!-- isn't closed before the next one")
    expect run_with_notes("<?note a >", "<?note b ?>")
      == refusal("t.gpx:7:1: this <? isn't closed before the next one")
  })
}

test "an option that's given twice is refused, even with the same value" with scenarios {
  usual = "t.gpx {usual_options}"
  with_tool(() => {
    write_file("t.gpx", gorge_file)
    expect run_command("{usual} --sunset 20:00") == refusal("--sunset was given twice (see --help)")

    full = "{usual} --min-hill 5 --rest 10 --rest-every 50 --stay 20 --timetable 1"
    expect run_command(full).exit_code == 0
    for pair in full.words().list()[1..].chunks(2) {
      twice = refusal("{pair[0]} was given twice (see --help)")
      expect run_command("{full} {pair.join(" ")}") == twice
      expect run_command("{pair.join("=")} {full}") == twice
    }
  })
}

test "a track point with no fix is refused" with scenarios {
  with_tool(() => {
    lost = "<trkpt lat='0.0' lon='0'><ele>0</ele></trkpt>"
    expect run_on_file(gorge_with((at, line) => if at == 1 { "{lost}\n{line}" } else { line }))
      == refusal("t.gpx:7:1: {no_fix}")
  })
}

test "the equator and the prime meridian are fine, and so is a waypoint with no fix"
    with scenarios {
  with_tool(() => {
    file = """
      <gpx><wpt lat="0" lon="0"/><trk><trkseg>
      <trkpt lat="0" lon="0.01"><ele>20</ele></trkpt>
      <trkpt lat="0.01" lon="0"><ele>80</ele></trkpt>
      <trkpt lat="0.02" lon="0"><ele>45</ele></trkpt>
      </trkseg></trk></gpx>
      """
    stdout = """
      Turn around at  0.02000, 0.00000, elevation 45 m (track point 3 of 3, the trail's end)
      Distance        2.684 km along the trail
      Reach it at     13:38, after 60 m up and 35 m down
      Turn back by    15:38 at the latest
      Back at         14:16 without a rest, 149 min before sunset

      """
    expect run_on_file(file) == CommandResult { stdout }
  })
}

test "blank space between points may be written as any reference" with scenarios {
  blank = each("&#x0D;&#x0A;", "&#9;&#9;", "&#32;&#32;", "&#160;&#xa0;", "&#0013;&#x0020;")
  with_tool(() => {
    expect run_on_file(gorge_with((_, line) => line + blank)) == gorge_answer()
  })
}

test "Latin-1 may have no-break spaces between points, or a little text" with scenarios {
  indent = each("\u{a0}", "é").repeat(3)
  text = gorge_with((_, line) => indent + line.trim()).replace("UTF-8", "ISO-8859-1")
  with_tool(() => { expect run_on_file(as_latin1(text)) == gorge_answer() })
}

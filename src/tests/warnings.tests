// The four warnings, in their order: missing elevations, gaps, a stuck altimeter and low hills.
import server/scenarios { CommandResult, write_file }
import ../main { run, run_on, run_on_file, with_tool }
import ./model { decimal }
import ./tracks { gorge_with, humps, track_north }
import ./wording {
  low_hills_warning, missing_warning, out_of_daylight, segments_warning, stuck_warning,
}

test "it warns of missing elevations and of gaps, and still answers" with scenarios {
  with_tool(() => {
    gappy = track_north([100, 200, 300])
      .replace("<ele>300</ele>", "")
      .replace("<ele>100</ele></trkpt>", "<ele>100</ele></trkpt></trkseg><trkseg>")
    write_file("gappy.gpx", gappy)
    actual = run("gappy.gpx")
    expect actual.exit_code == 0
    expect actual.stdout.starts_with("Turn around at  46.51800, 8.00000 (track point 3 of 3,")
    expect actual.stdout.contains("2.001 km along the trail")
    expect actual.stderr == missing_warning(1, 3) + segments_warning(2)
  })
}

test "a placeholder for an elevation is a missing one" with scenarios {
  placeholder = each("NaN", "-9999", "-32768")
  with_tool(() => {
    actual = run_on(["46 8 200", "46.01 8 {placeholder}", "46.02 8 300"])
    expect actual.exit_code == 0
    expect actual.stdout.contains("after 100 m up and 0 m down")
    expect actual.stderr == missing_warning(1, 3)
  })
}

test "all tracks and segments are walked in order, and an empty one isn't counted" with scenarios {
  with_tool(() => {
    file = """
      <gpx><trk><trkseg>
      <trkpt lat="46" lon="8"><ele>1400</ele></trkpt>
      <trkpt lat="46.01" lon="8.004"><ele>1460</ele></trkpt>
      </trkseg><trkseg/><trkseg>
      <trkpt lat="46.02" lon="8.01"><ele>1330</ele></trkpt>
      <trkpt lat="46.03" lon="8.012"><ele>1210</ele></trkpt>
      </trkseg></trk><trk><trkseg>
      <trkpt lat="46.06" lon="8.02"><ele>900</ele></trkpt>
      <trkpt lat="46.07" lon="8.02"><ele>880</ele></trkpt>
      </trkseg></trk></gpx>
      """
    stdout = """
      Turn around at  46.04877, 8.01700, elevation 1016 m (between track points 4 and 5 of 6)
      Distance        5.604 km along the trail
      Reach it at     14:22, after 60 m up and 444 m down
      Turn back by    14:22 at the latest
      Back at         16:15 without a rest, 30 min before sunset

      """
    expect run_on_file(file) == CommandResult { stdout, stderr: segments_warning(3) }
  })
}

fn with_elevation(line: Str, meters: Str) -> Text {
  "{line.cut_text("<ele>").0}<ele>{meters}</ele></trkpt>"
}

test "a stuck altimeter gets a warning, and the same answer" with scenarios {
  with_tool(() => {
    stdout = """
      Turn around at  46.56000, 7.99674, elevation 1527 m (track point 31 of 31, the trail's end)
      Distance        7.428 km along the trail
      Reach it at     14:34, after 49 m up and 0 m down
      Turn back by    14:44 at the latest
      Back at         16:05 without a rest, 40 min before sunset

      """
    stuck = gorge_with((at, line) => if at < 7 { line } else { with_elevation(line, "1527.1") })
    expect run_on_file(stuck) == CommandResult { stdout, stderr: stuck_warning(7, 31) }

    unknown = gorge_with((_, line) => with_elevation(line, "-1"))
    expect run_on_file(unknown).stderr == stuck_warning(1, 31)

    zeros = gorge_with((at, line) => if at == 31 { line } else { with_elevation(line, "0") })
    expect run_on_file(zeros).stderr == stuck_warning(1, 30)
  })
}

test "nine points aren't a run, and a missing elevation neither counts in one nor ends it"
    with scenarios {
  with_tool(() => {
    heights = "{"300 ".repeat(9)}{"340 ".repeat(5)}NaN {"340.0 ".repeat(5)}400"
    var points = List<Text>()
    for meters in heights.words() {
      points.push("{decimal(460_000_000 + points.size * 13_523, 7)} 8 {meters}")
    }

    missing = missing_warning(1, 21)
    expect run_on(points).stderr == missing + stuck_warning(10, 20)
    points[19] = points[19].replace("340.0", "340.001")
    expect run_on(points).stderr == missing
  })
}

test "a run's ends must be 1 km apart, along the trail" with scenarios {
  with_tool(() => {
    // The trail goes out and back, and 500 m are 0.0044966018 degrees.
    var points: List<Text> = List.filled(10, "0 8 5")
    points[5] = "0.0044966018 8 5"
    expect run_on(points).stderr == stuck_warning(1, 10)
    points[5] = "0.004496595 8 5"
    expect run_on(points).stderr == ""
  })
}

test "humps that were leveled get a warning, unless the hiker chose the smallest hill"
    with scenarios {
  with_tool(() => {
    place = "46.07307, 8.00000, elevation 1005 m (between track points 37 and 38 of 41)"
    stdout = out_of_daylight(place, "8.125", "14:37", 0, 0)
    expect run_on(humps) == CommandResult { stdout, stderr: low_hills_warning(40) }
    expect run_on(humps, "--min-hill 10") == CommandResult { stdout }
  })
}

test "the warning starts at hills of 3 m that add exactly 10 minutes" with scenarios {
  with_tool(() => {
    hump: List<Text> = ["46 8 100", "46.001 8 105", "46.002 8 100"]
    expect run_on(hump, "--climb 60 --descent 39.999").stderr == ""
    expect run_on(hump, "--climb 60 --descent 40").stderr == low_hills_warning(10)
    expect run_on(hump, "--climb 60 --descent 40.001").stderr == low_hills_warning(11)
    expect run_on(["46 8 100", "46.001 8 103"], "--climb 998").stderr == low_hills_warning(30)
    expect run_on(["46 8 100", "46.001 8 102.999"], "--climb 998").stderr == ""
  })
}

test "only the humps before the turnaround count, and the warning comes last" with scenarios {
  with_tool(() => {
    level_at_first: List<Text> = ["46 8 100", "46.1 8 100", "46.101 8 109", "46.102 8 100"]
    expect run_on(level_at_first, "--climb 1000").stderr == ""
    expect run_on(humps, "--start 16:15").stderr == ""

    // Half of this leg's 8 m lies before the turnaround, at 8.125 km.
    missing = missing_warning(1, 3)
    expect run_on(["0 8 100", "0.14614 8 108", "0.2 8 NaN"], "--climb 497").stderr
      == missing + low_hills_warning(20)
  })
}

test "the slowest climber that the options allow gets the warning too" with scenarios {
  with_tool(() => {
    actual = run_on(humps, "--climb 9223372036854775 --descent 9223372036854775")
    expect actual.exit_code == 0
    expect actual.stderr == low_hills_warning(60_655_477_506_445_023)
  })
}

test "the warning of low hills compares walking time alone" with scenarios {
  with_tool(() => {
    stdout = """
      Turn around at  46.05433, 8.00000, elevation 503 m (between track points 55 and 56 of 61)
      Distance        6.041 km along the trail
      Reach it at     14:32, after 0 m up and 0 m down
      Turn back by    14:42 at the latest
      Back at         16:15 with 50 min of rest, 30 min before sunset

      """
    points = List.filled_by(61, at => "{decimal(46_000 + at, 3)} 8 {500 + at % 2 * 9}")
    expect run_on(points, "--rest 10 --rest-every 30")
      == CommandResult { stdout, stderr: low_hills_warning(59) }
  })
}

// Where the command turns the hiker around, and how it says so.
import server/scenarios { CommandResult, write_file }
import ../main { run, run_on, with_tool }
import ./tracks { humps, knoll, track_north }
import ./wording { missing_warning, no_time_to_walk, out_of_daylight }

test "it prints the point, its distance and the times" with scenarios {
  with_tool(() => {
    stdout = """
      Turn around at  46.53373, 8.00000, elevation 750 m (between track points 4 and 5 of 5)
      Distance        3.751 km along the trail
      Reach it at     14:00, after 0 m up and 750 m down
      Turn back by    14:00 at the latest
      Back at         16:00 without a rest, 30 min before sunset

      """
    expect run("canyon.gpx --sunset 16:30") == CommandResult { stdout }
    expect run("canyon.gpx --sunset 20:00").stdout.contains("(track point 5 of 5, the trail's end)")
  })
}

test "the turnaround can be partway along the first leg" with scenarios {
  with_tool(() => {
    place = "46.07307, 8.00000, elevation 1000 m (between track points 1 and 2 of 2)"
    expect run_on(["46 8 1000", "46.15 8 1000"])
      == CommandResult { stdout: out_of_daylight(place, "8.125", "14:37", 0, 0) }
  })
}

test "part of a leg is an even slope, out and home" with scenarios {
  with_tool(() => {
    place = "46.04980, 8.00000, elevation 1183 m (between track points 2 and 3 of 4)"
    expect run_on(["46 8 1500", "46.02 8 1600", "46.07 8 900", "46.08 8 900"])
      == CommandResult { stdout: out_of_daylight(place, "5.538", "14:24", 100, 417) }
  })
}

test "a leg crosses the date line the short way, and may have no elevation" with scenarios {
  with_tool(() => {
    place = "0.00000, -179.96336 (between track points 2 and 3 of 4)"
    expect run_on(["0 179.97 200", "0 179.99 NaN", "0 -179.9 -9999", "0 -179.89 500"])
      == CommandResult {
        stdout: out_of_daylight(place, "7.410", "14:43", 143, 0),
        stderr: missing_warning(2, 4),
      }
  })
}

test "a coordinate that rounds to zero has no minus sign" with scenarios {
  with_tool(() => {
    actual = run_on(["-0.02 0 5", "-0.000001 -0.000004 5"])
    expect actual.stdout.starts_with("Turn around at  0.00000, 0.00000, elevation 5 m")
  })
}

test "--min-hill says what's jitter and what's a hill" with scenarios {
  with_tool(() => {
    write_file("bumps.gpx", track_north([100, 109, 100, 110, 100]))
    expect run("bumps.gpx").stdout.contains("after 10 m up and 10 m down")
    expect run("bumps.gpx --min-hill 9").stdout.contains("after 19 m up and 19 m down")
    expect run("bumps.gpx --min-hill 11").stdout.contains("after 0 m up and 0 m down")
    expect run("bumps.gpx --min-hill 0").exit_code == 2
  })
}

test "a small dip on a longer climb is leveled" with scenarios {
  with_tool(() => {
    stdout = """
      Turn around at  46.01200, 8.00000, elevation 126 m (track point 4 of 4, the trail's end)
      Distance        1.334 km along the trail
      Reach it at     13:18, after 26 m up and 0 m down
      Turn back by    15:58 at the latest
      Back at         13:36 without a rest, 189 min before sunset

      """
    expect run_on(["46 8 100", "46.004 8 120", "46.008 8 111", "46.012 8 126"])
      == CommandResult { stdout }
  })
}

test "humps that count are timed as far as the turnaround" with scenarios {
  with_tool(() => {
    place = "46.06077, 8.00000, elevation 1003 m (between track points 31 and 32 of 41)"
    expect run_on(humps, "--min-hill 3")
      == CommandResult { stdout: out_of_daylight(place, "6.757", "14:37", 138, 135) }
  })
}

test "it says so when no point is safe" with scenarios {
  with_tool(() => {
    expect run("canyon.gpx --sunset 14:00 --pace 20000") == no_time_to_walk("13:00", "14:00")

    expect run("canyon.gpx --start 17:00 --sunset 16:30") == no_time_to_walk("17:00", "16:30")
  })
}

test "a sunset after midnight is taken to be on the start's day" with scenarios {
  with_tool(() => {
    expect run_on(knoll, "--sunset 00:30") == no_time_to_walk("13:00", "00:30")
  })
}

test "a point less than a meter out is no turnaround" with scenarios {
  with_tool(() => {
    expect run_on(["46 8 10", "46.000001 8 10", "47 8 10"], "--start 16:14 --pace 600")
      == no_time_to_walk("16:14", "16:45")
  })
}

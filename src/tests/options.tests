// Which options are refused, and which are accepted.
import server/scenarios { CommandResult, run_command, write_file }
import ../main { run, run_on, usual_options, with_tool }
import ./tracks { gorge_file, knoll, plain }
import ./wording { refusal }

test "a bad option is refused" with scenarios {
  with_tool(() => {
    expect run_command("canyon.gpx") == refusal("--start is needed (see --help)")
    expect run("canyon.gpx --sunset 5pm")
      == refusal("--sunset must be a 24-hour time, such as 09:30 or 17:05 (see --help)")
    expect run("canyon.gpx --pace 0") == refusal("--pace: must be more than 0 (see --help)")
    for option in ["--margin", "--climb", "--descent"] {
      expect run("canyon.gpx {option} -1") == refusal("{option}: can't be negative (see --help)")
    }
  })
}

test "a bad stay is refused" with scenarios {
  with_tool(() => {
    expect run_on(plain, "--stay -1") == refusal("--stay must be 0 to 1440 (see --help)")
    expect run_on(plain, "--stay 1441") == refusal("--stay must be 0 to 1440 (see --help)")
    expect run_on(plain, "--stay 1.5") == refusal("--stay has to be an integer (see --help)")
  })
}

test "bad rests are refused" with scenarios {
  with_tool(() => {
    expect run_on(plain, "--rest 10") == refusal("--rest needs --rest-every (see --help)")
    expect run_on(plain, "--rest-every 50") == refusal("--rest-every needs --rest (see --help)")
    for (other, option) in [("--rest-every 50", "--rest"), ("--rest 10", "--rest-every")] {
      given = "{other} {option}"
      expect run_on(plain, "{given} 0") == refusal("{option} must be 1 to 1440 (see --help)")
      expect run_on(plain, "{given} 1441") == refusal("{option} must be 1 to 1440 (see --help)")
      expect run_on(plain, "{given} 1.5") == refusal("{option} has to be an integer (see --help)")
      expect run_on(plain, "{given} 1440 --stay 0").exit_code == 0
    }
  })
}

test "the timetable's spacing is at least 0.1 km, with up to three places" with scenarios {
  with_tool(() => {
    for km in ["0.099", "0", "-1"] {
      expect run_on(plain, "--timetable {km}")
        == refusal("--timetable: must be at least 0.1 (see --help)")
    }

    expect run_on(plain, "--timetable 0.1001")
      == refusal("--timetable has to be a number with at most 3 decimal places (see --help)")
    expect run_on(plain, "--timetable 0.1").stdout.count("homeward") == 82
    expect run_on(plain, "--timetable 9223372036854775.807").stdout.count("homeward") == 1
  })
}

test "an option that takes a value is refused if it's given twice, even with the same one"
    with scenarios {
  usual = "t.gpx {usual_options}"
  with_tool(() => {
    write_file("t.gpx", gorge_file)
    expect run_command("{usual} --sunset 20:00") == refusal("--sunset was given twice (see --help)")

    full = "{usual} --min-hill 5 --rest 10 --rest-every 50 --stay 20 --timetable 1"
    expect run_command(full).exit_code == 0
    for pair in full.words().list()[1..].chunks(2) {
      twice = refusal("{pair[0]} was given twice (see --help)")
      expect run_command("{full} {pair.join(" ")}") == twice
      expect run_command("{pair.join("=")} {full}") == twice
    }
  })
}

test "--miles may be given twice" with scenarios {
  with_tool(() => {
    stdout = """
      Turn around at  46.02500, 8.00100, elevation 2674 ft (track point 3 of 3, the trail's end)
      Distance        1.74 mi along the trail
      Reach it at     13:50, after 525 ft up and 148 ft down
      Turn back by    15:33 at the latest
      Back at         14:32 without a rest, 133 min before sunset

      """
    expect run_on(knoll, "--miles --miles") == CommandResult { stdout }
  })
}

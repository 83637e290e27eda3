// The answer in miles and feet.
import random
import server/scenarios { CommandResult, run_command, write_file }
import ../main { run_on, with_tool }
import ./drawn { as_gpx, as_options, request_for, wandering_track }
import ./model { decimal }
import ./tracks { plain }
import ./wording { low_hills_warning, missing_warning, no_time_to_walk }

const ridge: List<Text> = ["46.5 8 1480", "46.5179864 8 1560", "46.5809388 8 900"]

const two_passes: List<Text> = [
  "46.5 8 500", "46.5629524 8 800", "46.6079184 8 650", "46.7248301 8 1250",
]

const all_day_in_miles = "--start 09:00 --sunset 17:00 --miles"

test "--miles gives the answer in miles and feet" with scenarios {
  with_tool(() => {
    stdout = """
      Turn around at  46.55679, 8.00000, elevation 3783 ft (between track points 2 and 3 of 3)
      Distance        3.92 mi along the trail
      Reach it at     14:31, after 262 ft up and 1335 ft down
      Turn back by    14:31 at the latest
      Back at         16:30 without a rest, 30 min before sunset

      """
    expect run_on(ridge, "--sunset 17:00 --miles") == CommandResult { stdout }
  })
}

test "the trail's end is given to the nearest hundredth of a mile" with scenarios {
  with_tool(() => {
    stdout = """
      Turn around at  46.52746, 8.00000, elevation 1354 ft (track point 3 of 3, the trail's end)
      Distance        1.90 mi along the trail
      Reach it at     09:57, after 698 ft up and 0 ft down
      Turn back by    15:49 at the latest
      Back at         10:39 without a rest, 381 min before sunset

      """
    expect run_on(["46.5 8 200", "46.5134898 8 290.4", "46.5274607 8 412.7"], all_day_in_miles)
      == CommandResult { stdout }
  })
}

test "--timetable 1.609 has a row at each mile" with scenarios {
  with_tool(() => {
    stdout = """
      Turn around at  46.56171, 8.00000, elevation 2605 ft (between track points 1 and 2 of 4)
      Distance        4.26 mi along the trail
      Reach it at     14:51, after 965 ft up and 0 ft down
      Turn back by    14:51 at the latest
      Back at         16:20 without a rest, 30 min before sunset

      1.00 mi  reach 13:26  turn back by 15:59  homeward 15:59
      2.00 mi  reach 13:52  turn back by 15:38  homeward 15:38
      3.00 mi  reach 14:18  turn back by 15:17  homeward 15:17
      4.00 mi  reach 14:44  turn back by 14:57  homeward 14:57
      4.26 mi  reach 14:51  turn back by 14:51  homeward 14:51

      """
    expect run_on(two_passes, "--sunset 16:50 --timetable 1.609 --miles")
      == CommandResult { stdout }
  })
}

test "rows in miles are right-aligned with the last" with scenarios {
  with_tool(() => {
    stdout = """
      Turn around at  46.66096, 8.00000, elevation 3026 ft (between track points 3 and 4 of 4)
      Distance        11.12 mi along the trail
      Reach it at     13:14, after 1877 ft up and 492 ft down
      Turn back by    13:48 at the latest
      Back at         18:27 with 110 min of rest, 33 min before sunset

       3.00 mi  reach 09:28  turn back by 17:17  homeward 17:14
       6.00 mi  reach 10:47  turn back by 16:00  homeward 15:56
       9.00 mi  reach 12:08  turn back by 14:42  homeward 14:29
      11.12 mi  reach 13:14  turn back by 13:48  homeward 13:44

      """
    day = "--start 08:00 --sunset 19:00 --rest 10 --rest-every 55 --stay 30"
    expect run_on(two_passes, "{day} --timetable 4.828 --miles") == CommandResult { stdout }
  })
}

test "feet can be below sea level" with scenarios {
  with_tool(() => {
    stdout = """
      Turn around at  36.21799, 8.00000, elevation -280 ft (track point 2 of 2, the trail's end)
      Distance        1.24 mi along the trail
      Reach it at     09:25, after 0 ft up and 215 ft down
      Turn back by    15:59 at the latest
      Back at         09:56 without a rest, 424 min before sunset

      """
    expect run_on(["36.2 8 -20", "36.21799 8 -85.4"], all_day_in_miles) == CommandResult { stdout }
  })
}

test "two rows can show the same miles, and a missing elevation is still left out" with scenarios {
  with_tool(() => {
    stdout = """
      Turn around at  46.51801, 8.00000 (track point 3 of 3, the trail's end)
      Distance        1.24 mi along the trail
      Reach it at     09:30, after 197 ft up and 0 ft down
      Turn back by    16:04 at the latest
      Back at         09:56 without a rest, 424 min before sunset

      0.62 mi  reach 09:14  turn back by 16:17  homeward 09:42
      1.24 mi  reach 09:29  turn back by 16:04  homeward 09:30
      1.24 mi  reach 09:30  turn back by 16:04  homeward 09:30

      """
    stderr = missing_warning(1, 3)
    points: List<Text> = ["46.5 8 100", "46.5179909 8 160", "46.518008 8 NaN"]
    expect run_on(points, "{all_day_in_miles} --timetable 1") == CommandResult { stdout, stderr }
  })
}

test "an exact half goes to the higher number" with scenarios {
  with_tool(() => {
    // 0.762 m is 2.5 ft, and 201.168 m is 0.125 mi.
    actual = run_on(["0 8 -15.24", "0.001 8 0.762", "0.001809140 8 -9.906"], "--miles").stdout
    expect actual.contains("elevation -32 ft") and actual.contains("53 ft up and 35 ft down")
    expect actual.contains("0.13 mi along")
    expect run_on(["0 8 5", "0.00180913 8 5"], "--miles").stdout.contains("0.12 mi along")
    expect run_on(["0 8 5", "0.00007 8 5"], "--miles").stdout.contains("0.00 mi along")
  })
}

test "feet between two points are rounded from the exact height" with scenarios {
  with_tool(() => {
    // At 2,500 m of 10,007.558 m, the slope has risen 2,895.81 mm, and 9.5 ft are 2,895.6 mm.
    options = "--sunset 14:30 --climb 0 --descent 0 --miles"
    up = run_on(["0 8 0", "0.09 8 11.592"], options).stdout
    expect up.contains("elevation 10 ft") and up.contains("10 ft up and 0 ft down")
    expect run_on(["0 8 11.592", "0.09 8 0"], options).stdout.contains("0 ft up and 10 ft down")
  })
}

test "miles aren't rounded up to a place that would cost the margin" with scenarios {
  with_tool(() => {
    // 5 km are 3.107 mi. Going on to 3.11 mi would bring a rest each way, and end at 16:00.
    rests = "--sunset 15:45 --rest 30 --rest-every 60 --stay 0 --timetable 5 --miles"
    actual = run_on(plain, rests).stdout
    expect actual.contains("3.10 mi along") and actual.contains("\n3.10 mi  reach 14:00")

    // 8.125 km are 5.049 mi, and leave no second to spare.
    expect run_on(plain, "--miles").stdout.contains("5.04 mi along")

    // There's time for 5,890.7 m, so 3.66 mi, which are 5,890.2 m, are safe.
    expect run_on(ridge, "--miles").stdout.contains("3.66 mi along")
  })
}

test "a row's miles are only rounded up if its time to turn back holds there" with scenarios {
  with_tool(() => {
    // 4 km are 2.485 mi. From 2.49 mi, it's 48.1 minutes home at the first pace, and 47.7 at the
    // other.
    expect run_on(plain, "--timetable 4 --miles").stdout
      .contains("2.48 mi  reach 13:48  turn back by 15:27")
    expect run_on(plain, "--timetable 4 --miles --pace 11.9").stdout
      .contains("2.49 mi  reach 13:47  turn back by 15:27")
  })
}

test "a row isn't rounded up past the turnaround that follows it" with scenarios {
  with_tool(() => {
    // There's time for 4,003 m. From 2.49 mi, the row's time to turn back would still hold.
    stdout = run_on(plain, "--timetable 4 --miles --pace 24.355").stdout
    expect stdout.count("\n2.48 mi  reach") == 2
  })
}

test "the warning of low hills stays in meters" with scenarios {
  with_tool(() => {
    stdout = """
      Turn around at  46.52698, 8.00000, elevation 1014 ft (track point 16 of 16, the trail's end)
      Distance        1.86 mi along the trail
      Reach it at     09:36, after 0 ft up and 0 ft down
      Turn back by    15:53 at the latest
      Back at         10:13 without a rest, 407 min before sunset

      """
    points = List.filled_by(16, at => {
      "{decimal(465_000_000 + (at * 1_798_911 + 45) / 100, 7)} 8 {301 + at % 2 * 8}"
    })

    expect run_on(points, all_day_in_miles)
      == CommandResult { stdout, stderr: low_hills_warning(15) }
  })
}

test "--miles changes no refusal, nor the sentence for no safe turnaround" with scenarios {
  with_tool(() => {
    expect run_on(ridge, "--start 16:20 --miles") == no_time_to_walk("16:20", "16:45")
    expect run_on(["46 8 10", "46.1 8 10001"], "--miles") == run_on(["46 8 10", "46.1 8 10001"])
    expect run_on(ridge, "--timetable 0.099 --miles") == run_on(ridge, "--timetable 0.099")
  })
}

// Leaves out each distance and height with its unit, and the spaces that line them up.
fn without_lengths(text: Str) -> List<Text> {
  var kept = List<Text>()
  for word in text.words() {
    if word is "km" | "m" | "mi" | "ft" { _ = kept.pop() } else { kept.push(word) }
  }

  kept
}

test "--miles changes nothing but the distances and heights" (seed: u64) with scenarios {
  var rng = random.new(seed)
  fixes = wandering_track(edit rng)
  options = as_options(request_for(fixes, edit rng))
  with_tool(() => {
    write_file("a.gpx", as_gpx(fixes))
    (metric, imperial) = (run_command("a.gpx {options}"), run_command("a.gpx {options} --miles"))
    expect without_lengths(imperial.stdout) == without_lengths(metric.stdout)
    expect imperial.exit_code == metric.exit_code and imperial.stderr == metric.stderr
  })
}

test "--help says that --miles changes only what's printed" with scenarios {
  with_tool(() => {
    line = "  --miles               answer in miles and feet (this changes only what's printed)"
    expect run_command("--help").stdout.lines().has(line)
  })
}

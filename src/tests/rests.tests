// Rests on the way, and the stay at the turnaround.
import server/scenarios { CommandResult }
import ../main { run_on, with_tool }
import ./tracks { plain }

const valley: List<Text> = ["46 8 1500", "46.02 8 1200", "46.04 8 900", "46.06 8 950"]

test "a stay at the turnaround brings it nearer" with scenarios {
  with_tool(() => {
    stdout = """
      Turn around at  46.03692, 8.00000, elevation 946 m (between track points 2 and 3 of 4)
      Distance        4.105 km along the trail
      Reach it at     14:00, after 0 m up and 554 m down
      Turn back by    14:30 at the latest
      Back at         16:15 with 30 min of rest, 30 min before sunset

      """
    expect run_on(valley, "--stay 30") == CommandResult { stdout }
    expect run_on(valley, "--stay 0") == run_on(valley)
  })
}

test "the stay is taken even at the trail's end" with scenarios {
  with_tool(() => {
    actual = run_on(["46 8 500", "46.01 8 500"], "--stay 45")
    expect actual.stdout.contains("the trail's end")
    expect actual.stdout.ends_with("14:12 with 45 min of rest, 153 min before sunset\n")
  })
}

test "a stay that leaves no time to walk is named" with scenarios {
  stay = each(195, 1440)
  with_tool(() => {
    limits = "sunset at 16:45, a margin of 30 min and a stay of {stay} min"
    stdout = "No safe turnaround: a start at 13:00 leaves no time to walk, with {limits}.\n"
    expect run_on(plain, "--stay {stay}") == CommandResult { exit_code: 1, stdout }
  })
}

test "rests are taken on both ways, and the stay is one more" with scenarios {
  with_tool(() => {
    stdout = """
      Turn around at  46.03528, 8.00000, elevation 971 m (between track points 2 and 3 of 4)
      Distance        3.923 km along the trail
      Reach it at     14:07, after 0 m up and 529 m down
      Turn back by    14:25 at the latest
      Back at         16:08 with 30 min of rest, 37 min before sunset

      """
    expect run_on(valley, "--rest 10 --rest-every 50") == CommandResult { stdout }
  })
}

test "a day can have rests planned and take none" with scenarios {
  with_tool(() => {
    stdout = """
      Turn around at  46.04497, 8.00000, elevation 500 m (between track points 1 and 2 of 2)
      Distance        5.000 km along the trail
      Reach it at     14:00, after 0 m up and 0 m down
      Turn back by    14:15 at the latest
      Back at         15:00 without a rest, 45 min before sunset

      2.500 km  reach 13:30  turn back by 14:45  homeward 14:30
      5.000 km  reach 14:00  turn back by 14:15  homeward 14:00

      """
    expect run_on(plain, "--sunset 15:45 --rest 10 --rest-every 60 --stay 0 --timetable 2.5")
      == CommandResult { stdout }
  })
}

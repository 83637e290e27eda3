// The timetable's rows, as they're printed.
import server/scenarios { CommandResult }
import ../main { run_on, with_tool }
import ./tracks { plain }

test "the timetable has a row for each multiple, right-aligned, and one for the turnaround"
    with scenarios {
  with_tool(() => {
    stdout = """
      Turn around at  46.10792, 8.00000, elevation 500 m (between track points 1 and 2 of 2)
      Distance        12.000 km along the trail
      Reach it at     12:44, after 0 m up and 0 m down
      Turn back by    13:31 at the latest
      Back at         15:58 with 70 min of rest, 47 min before sunset

       4.000 km  reach 10:48  turn back by 15:27  homeward 15:00
       8.000 km  reach 11:46  turn back by 14:29  homeward 14:02
      12.000 km  reach 12:44  turn back by 13:31  homeward 13:14

      """
    expect run_on(plain, "--start 10:00 --rest 10 --rest-every 48 --stay 30 --timetable 4")
      == CommandResult { stdout }
  })
}

test "the timetable times the hills each way, and needs no rests" with scenarios {
  with_tool(() => {
    stdout = """
      Turn around at  46.02000, 8.00000, elevation 1100 m (track point 3 of 3, the trail's end)
      Distance        2.223 km along the trail
      Reach it at     13:42, after 150 m up and 50 m down
      Turn back by    15:40 at the latest
      Back at         14:18 without a rest, 147 min before sunset

      1.000 km  reach 13:25  turn back by 16:00  homeward 14:02
      2.000 km  reach 13:39  turn back by 15:44  homeward 13:46
      2.223 km  reach 13:42  turn back by 15:40  homeward 13:42

      """
    expect run_on(["46 8 1000", "46.01 8 1150", "46.02 8 1100"], "--timetable 1")
      == CommandResult { stdout }
  })
}

test "with no turnaround there's no timetable" with scenarios {
  with_tool(() => {
    limits = "sunset at 16:45, a margin of 30 min and a stay of 15 min"
    stdout = "No safe turnaround: a start at 16:00 leaves no time to walk, with {limits}.\n"
    expect run_on(plain, "--start 16:00 --rest 15 --rest-every 60 --timetable 1")
      == CommandResult { exit_code: 1, stdout }
  })
}

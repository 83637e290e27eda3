// Compares the command's times with those of a second, simpler model, which tries every meter.
import server/scenarios { run_command, write_file }
import ../main { with_tool }
import ./model
import ./tracks { track_north }

// In meters.
data Waymark { along: F64, height: F64 }

// The model walks the hiker out and then back over the same ground, a leg at a time.
fn minutes_to_walk(way: [Waymark], pace: F64, climb: F64, descent: F64) -> F64 {
  var minutes = 0.0
  for at in 1..way.size {
    hundreds = (way[at].height - way[at - 1].height) / 100.0
    minutes += (way[at].along - way[at - 1].along).abs() / 1000.0 * pace
      + if hundreds > 0.0 { hundreds * climb } else { -hundreds * descent }
  }

  // A whole meter often takes a whole number of minutes, which floats would only just miss.
  minutes.round_to(10)
}

// Takes the minutes of a rest and of the walking before each, if there are rests.
fn with_rests(walking: F64, rests: (Int, Int)?) -> F64 {
  some((length, interval)) = rests else return walking
  var minutes = walking, due = F64(interval)
  while due < walking {
    minutes += F64(length)
    due += F64(interval)
  }

  minutes
}

// The way along `track_north` to this distance.
fn way_north(elevations: [Int], along: F64) -> List<Waymark> {
  var way: List<Waymark> = [Waymark { along: 0.0, height: F64(elevations[0]) }]
  for at in 1..elevations.size {
    (from, to) = (way[at - 1], Waymark { along: meters_north(at), height: F64(elevations[at]) })
    if to.along >= along {
      share = (along - from.along) / (to.along - from.along)
      way.push(Waymark { along, height: from.height + share * (to.height - from.height) })
      break
    }

    way.push(to)
  }

  way
}

// How far a point of `track_north` is from the first, rounded up to a millimeter.
fn meters_north(point: Int) -> F64 { (F64(point) * 1_000_755.722_1).ceil() / 1000.0 }

fn clock_text(minutes: F64) -> Text {
  model.clock(minutes.to_int() else panic("the model's times are small"))
}

// Heights are in steps of 20 m, so each change is a real hill.
type Step = Int where 0 <= it <= 30
type Steps = List<Step> where 2 <= it.size <= 20
type Few = Int where 0 <= it <= 20

test "the answer matches a hiker who walks it" (
  steps: Steps,
  half_hours: Few,
  margin: Few,
  pace: Few,
  climb: Few,
  descent: Few,
  rest: Few,
  interval: Few,
  stay: Few,
) with scenarios {
  rests: (Int, Int)? = if rest == 0 { none } else { (rest, 15 + 3 * interval) }
  elevations = steps.map(step => step * 20)
  start = 8.0 * 60.0
  sunset = start + F64(half_hours * 30)
  deadline = sunset - F64(margin)
  var expected: List<Text> = ["No safe turnaround"], exit_code: u8 = 1
  points = List.filled_by(elevations.size, meters_north)
  whole_meters = List.filled_by(elevations.size * 1001, meter => F64(meter))
  for along in reverse (points + whole_meters).sorted_by(along => along) {
    if along == 0.0 or along > points[points.size - 1] { continue }
    way = way_north(elevations, along)
    out = with_rests(minutes_to_walk(way, F64(pace) + 0.5, F64(climb), F64(descent)), rests)
    back = way.reversed()
    home = with_rests(minutes_to_walk(back, F64(pace) + 0.5, F64(climb), F64(descent)), rests)
    back_at = (start + out + F64(stay) + home).round_to(9)
    if back_at > deadline { continue }
    exit_code = 0
    expected = [
      if points.has(along) { "(track point {way.size} of" } else { " and {way.size} of" },
      "Distance        {(along.floor() / 1000.0).to_fixed(3)} km",
      "Reach it at     {clock_text((start + out).floor())}",
      "Turn back by    {clock_text((deadline - home).floor())}",
      "Back at         {clock_text(back_at.ceil())}",
    ]

    break
  }

  if elevations.all(meters => meters == 0) and climb + descent > 0 {
    exit_code = 2
    expected = []
  }

  with_tool(() => {
    write_file("a.gpx", track_north(elevations))
    var times = "--start 8:00 --sunset {clock_text(sunset)} --margin {margin} --stay {stay}"
    if rests is some((length, walking)) { times += " --rest {length} --rest-every {walking}" }
    actual = run_command("a.gpx {times} --pace {pace}.5 --climb {climb} --descent {descent}")
    expect actual.exit_code == exit_code
    for part in expected { expect actual.stdout.contains(part) }
  })
}

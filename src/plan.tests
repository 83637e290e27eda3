fn at(text: Str) -> ClockTime { ClockTime.read(text) else panic("a test's time is valid") }

// A profile with a station every kilometer, at these elevations in meters.
fn every_kilometer(meters: [Int]) -> List<Station> {
  List.filled_by(meters.size, i => Station { distance: i * 1_000_000, elevation: meters[i] * 1000 })
}

fn hike_until(sunset: Str) -> Hike {
  pace = Pace { level: 15, climb: 10, descent: 2 }
  Hike { start: at("12:00"), sunset: at(sunset), margin: 30, pace }
}

test "a point that leaves exactly the margin is safe, and a minute less isn't" {
  flat = every_kilometer([0, 0, 0, 0, 0])
  expect last_safe_turnaround(hike_until("14:00"), flat)
    == Turnaround { index: 3, reach_at: at("12:45"), turn_by: at("12:45"), back_at: at("13:30") }
  expect last_safe_turnaround(hike_until("13:59"), flat)
    == Turnaround { index: 2, reach_at: at("12:30"), turn_by: at("12:59"), back_at: at("13:00") }
}

test "a descent on the way out is a climb on the way home" {
  // Each kilometer takes 21 minutes down and 45 up. Doubling the way out would allow all three.
  canyon = every_kilometer([900, 600, 300, 0])
  expect last_safe_turnaround(hike_until("14:45"), canyon)
    == Turnaround { index: 2, reach_at: at("12:42"), turn_by: at("12:45"), back_at: at("14:12") }
}

test "parts of a minute are rounded to the safe side" {
  // It takes 15.5 minutes out and 15.1 home.
  expect last_safe_turnaround(hike_until("14:00"), every_kilometer([0, 5]))
    == Turnaround { index: 1, reach_at: at("12:15"), turn_by: at("13:14"), back_at: at("12:31") }
}

test "no point is safe when there's too little daylight, or the sun has already set" {
  sunset = each("12:59", "12:30", "12:00", "11:00", "00:05")
  expect last_safe_turnaround(hike_until(sunset), every_kilometer([0, 0])) is none
}

test "the trailhead is never a turnaround" {
  trailhead = Station { distance: 0, elevation: 0 }
  far = Station { distance: 50_000_000, elevation: 0 }
  expect last_safe_turnaround(hike_until("20:00"), []) is none
  expect last_safe_turnaround(hike_until("20:00"), [trailhead]) is none
  expect last_safe_turnaround(hike_until("20:00"), [trailhead, trailhead, far]) is none
}

test "the largest margin, rates and leg don't overflow" {
  most = walking.Minutes.units(Int.max_value())
  profile = [
    Station { distance: 0, elevation: -1_000_000 },
    Station { distance: Int.max_value(), elevation: 10_000_000 },
  ]
  hike = hike_until("20:00")
  expect last_safe_turnaround(Hike { ..hike, margin: Int.max_value() }, profile) is none
  pace = Pace { level: most, climb: most, descent: most }
  expect last_safe_turnaround(Hike { ..hike, pace }, profile) is none
}

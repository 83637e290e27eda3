fn at(text: Str) -> ClockTime { ClockTime.read(text) else panic("a test's time is valid") }

// A profile with a station every kilometer, at these elevations in meters.
fn every_kilometer(meters: [Int]) -> List<Station> {
  List.filled_by(meters.size, i => Station { distance: i * 1_000_000, elevation: meters[i] * 1000 })
}

fn hike_until(sunset: Str) -> Hike {
  pace = Pace { level: 15, climb: 10, descent: 2 }
  Hike { start: at("12:00"), sunset: at(sunset), margin: 30, pace }
}

fn station(index: Size) -> Place { Place { index, past: 0 } }
fn meters_past(index: Size, meters: Size) -> Place { Place { index, past: meters * 1000 } }

fn turn(place: Place, reach_at: Str, turn_by: Str, back_at: Str, rested: Int = 0) -> Turnaround {
  Turnaround { place, reach_at: at(reach_at), turn_by: at(turn_by), back_at: at(back_at), rested }
}

test "a point that leaves exactly the margin is safe, and a minute less isn't" {
  flat = every_kilometer([0, 0, 0, 0, 0])
  expect last_safe_turnaround(hike_until("14:00"), flat)
    == turn(station(3), "12:45", "12:45", "13:30")
  expect last_safe_turnaround(hike_until("13:59"), flat)
    == turn(meters_past(2, 966), "12:44", "12:44", "13:29")
}

test "a descent on the way out is a climb on the way home" {
  // Each kilometer takes 21 minutes down and 45 up. Doubling the way out would allow all three.
  canyon = every_kilometer([900, 600, 300, 0])
  expect last_safe_turnaround(hike_until("14:45"), canyon)
    == turn(meters_past(2, 45), "12:42", "12:42", "14:15")
}

test "parts of a minute are rounded to the safe side" {
  // It takes 15.5 minutes out and 15.1 home.
  expect last_safe_turnaround(hike_until("14:00"), every_kilometer([0, 5]))
    == turn(station(1), "12:15", "13:14", "12:31")
}

fn resting_until(sunset: Str, length: resting.Span, interval: resting.Span) -> Hike {
  Hike { ..hike_until(sunset), rests: Rests { length, interval } }
}

test "minutes are left to spare where another meter would bring another rest" {
  // Each way takes exactly an hour, at a track point and between two.
  hike = resting_until("14:50", 10, 60)
  expect last_safe_turnaround(hike, every_kilometer([0, 0, 0, 0, 0, 0]))
    == turn(station(4), "13:00", "13:20", "14:00")
  long_leg = [Station { distance: 0, elevation: 0 }, Station { distance: 9_000_000, elevation: 0 }]
  expect last_safe_turnaround(hike, long_leg)
    == turn(meters_past(0, 4000), "13:00", "13:20", "14:00")
}

test "each way counts its own walking, with the time for hills" {
  // It takes 42 minutes down, with one rest, and 90 up, with two. The two together would have four.
  expect last_safe_turnaround(resting_until("18:00", 5, 30), every_kilometer([600, 300, 0]))
    == turn(station(2), "12:47", "15:50", "14:27", rested: 15)
}

test "no point is safe when there's no daylight to spare, or the sun has already set" {
  sunset = each("12:30", "12:00", "11:00", "00:05")
  expect last_safe_turnaround(hike_until(sunset), every_kilometer([0, 0])) is none
}

// Where a hiker turns around, on stations that are each a distance and an elevation in millimeters.
fn place_on(stations: [(walking.Distance, walking.Elevation)], sunset: Str) -> Place? {
  profile = stations.map(((distance, elevation)) => Station { distance, elevation })
  last_safe_turnaround(hike_until(sunset), profile)?.place
}

test "the trailhead is never a turnaround" {
  expect place_on([], "20:00") is none
  expect place_on([(0, 0)], "20:00") is none
  expect place_on([(0, 0), (0, 0), (50_000_000, 0)], "12:30") is none
  expect place_on([(0, 0), (0, 0), (50_000_000, 0)], "20:00") == meters_past(1, 15_000)
}

test "a turnaround is at least a meter out" {
  // The wall stops the hiker at its foot.
  expect place_on([(0, 0), (999, 0), (999, 9_000_000), (5000, 0)], "14:00") is none
  expect place_on([(0, 0), (1000, 0), (1000, 9_000_000), (5000, 0)], "14:00") == station(1)
}

test "whole meters count from the trailhead, and a farther track point beats one" {
  // There's time for 966.67 m.
  expect place_on([(0, 0), (500_250, 0), (1_000_000, 0)], "12:59")
    == Place { index: 1, past: 465_750 }
  expect place_on([(0, 0), (966_500, 0), (1_000_000, 0)], "12:59") == station(1)
  expect place_on([(0, 0), (966_700, 0), (1_000_000, 0)], "12:59") == meters_past(0, 966)
}

test "of several points at one distance, the last that's safe is the turnaround" {
  cliff = 1_000_000
  expect place_on([(0, 0), (cliff, 0), (cliff, 0), (cliff, 900_000), (2 * cliff, 900_000)], "14:00")
    == station(2)
}

test "the largest margin, rates and leg don't overflow" {
  most = walking.Minutes.units(Int.max_value())
  profile = [
    Station { distance: 0, elevation: -1_000_000 },
    Station { distance: Int.max_value(), elevation: 10_000_000 },
  ]
  hike = hike_until("20:00")
  expect last_safe_turnaround(Hike { ..hike, margin: Int.max_value() }, profile) is none
  pace = Pace { level: most, climb: most, descent: most }
  expect last_safe_turnaround(Hike { ..hike, pace }, profile) is none
  rests = Rests { length: 1440, interval: 1 }
  expect last_safe_turnaround(Hike { ..hike, pace, rests }, profile) is none
}

fn timetable_every(meters: Int, hike: Hike, profile: [Station]) -> List<Row> {
  turnaround = last_safe_turnaround(hike, profile) else panic("the test's hike has a turnaround")
  timetable(hike, profile, turnaround.place, meters)
}

fn row(place: Place, reach_at: Str, turn_by: Str, homeward_at: Str) -> Row {
  Row { place, reach_at: at(reach_at), turn_by: at(turn_by), homeward_at: at(homeward_at) }
}

test "a rest that falls due at a row comes after it, on each of the three ways" {
  hike = Hike { ..resting_until("18:00", 10, 30), stay: 20 }
  expect timetable_every(2000, hike, every_kilometer([0, 0, 0, 0, 0, 0, 0])) == [
    row(station(2), "12:30", "17:00", "15:20"),
    row(station(4), "13:10", "16:20", "14:40"),
    row(station(6), "13:50", "15:40", "14:10"),
  ]
}

test "a multiple has to be below the turnaround's whole meters" {
  short_trail = [
    Station { distance: 0, elevation: 0 },
    Station { distance: 2_000_999, elevation: 0 },
  ]
  expect timetable_every(1000, hike_until("18:00"), short_trail).map(each_row => each_row.place)
    == [meters_past(0, 1000), station(1)]
  expect timetable_every(each(2000, Int.max_value()), hike_until("18:00"), short_trail).size == 1
  expect timetable_every(1999, hike_until("18:00"), short_trail).size == 2
}

test "of several points at a multiple, the last one counts" {
  // The cliff takes 6 minutes down and 30 up.
  cliff = [(0, 300), (1000, 300), (1000, 0), (2000, 0)].map(((meters, height)) => {
    Station { distance: meters * 1000, elevation: height * 1000 }
  })

  expect timetable_every(1000, hike_until("18:00"), cliff)
    == [row(station(2), "12:21", "16:45", "12:51"), row(station(3), "12:36", "16:30", "12:36")]
}

test "the way home between two places on one leg is exact" {
  // The leg climbs 1 mm in 3, so a meter of it takes 48,333,333.3 ticks up and 21,666,666.7 down.
  // From 1,000 m to 400 m is exactly 13 minutes, so no rest comes before that row.
  slope = [
    Station { distance: 0, elevation: 0 },
    Station { distance: 3_000_000, elevation: 1_000_000 },
  ]

  rows = timetable(resting_until("18:00", 5, 13), slope, meters_past(0, 1000), 400)
  expect rows[0].homeward_at == at("13:16")
}

fn meters_between(a: (gpx.Latitude, gpx.Longitude), b: (gpx.Latitude, gpx.Longitude)) -> Int {
  from = Position { latitude: a.0, longitude: a.1 }
  millimeters = millimeters_between(from, Position { latitude: b.0, longitude: b.1 })
  (millimeters / 1000.0).floor().to_int() else panic("a distance is finite")
}

// A point on the equator, a number of steps of about 111 m to the east.
fn east(steps: Int, elevation: Elevation?) -> TrackPoint {
  TrackPoint { position: Position { latitude: 0.0, longitude: F64(steps) / 1000.0 }, elevation }
}

// In whole meters, rounded to the nearest.
fn elevations(points: [TrackPoint]) -> List<Int> {
  profile(points, 10_000).map(station => (station.elevation + 500) / 1000)
}

test "distances are right across the date line, over a pole and to the far side of the Earth" {
  expect meters_between((46.0, 8.0), (46.0, 8.0)) == 0
  expect meters_between((46.0, 8.0), (47.0, 8.0)) == 111_195
  expect meters_between((60.0, 8.0), (60.0, 8.01)) == 555
  expect meters_between((0.0, 179.995), (0.0, -179.995)) == 1111
  expect meters_between((89.99, 0.0), (89.99, 180.0)) == 2223
  expect meters_between((30.0, 10.0), (-30.0, -170.0)) == 20_015_114
}

// The point on a sphere of radius 1.
fn in_space(position: Position) -> (F64, F64, F64) {
  (north, east) = (position.latitude.to_radians(), position.longitude.to_radians())
  (north.cos() * east.cos(), north.cos() * east.sin(), north.sin())
}

test "a leg anywhere on the globe spans the chord between its ends" (a: Position, b: Position) {
  (from, to) = (in_space(a), in_space(b))
  chord = ((to.0 - from.0).powi(2) + (to.1 - from.1).powi(2) + (to.2 - from.2).powi(2)).sqrt()
  angle = millimeters_between(a, b) / 6_371_008_800.0
  expect angle <= 3.1416
  expect (2.0 * (angle / 2.0).sin() - chord).abs() < 1e-12
}

type Percent = Int where 0 <= it <= 100

// Only a place on the shortest line is no farther from the two ends than they are from each other.
fn is_on_the_way(a: Position, b: Position, percent: Percent) -> Bool {
  whole = millimeters_between(a, b)
  done = whole * F64(percent) / 100.0
  between = position_toward(a, b, done)

  // The haversine is only good to some decimeters near the far side of the Earth.
  slack = if whole > 2e10 { 500.0 } else { 0.1 }
  (millimeters_between(a, between) - done).abs() < slack
    and (millimeters_between(between, b) - (whole - done)).abs() < slack
}

test "a place between any two points is on the shortest line" (
  a: Position,
  b: Position,
  percent: Percent,
) {
  expect is_on_the_way(a, b, percent)
}

test "that holds at the poles, on the date line and between opposite sides of the Earth" {
  a = Position {
    latitude: each(-90.0, -30.0, 0.0, 89.99, 90.0),
    longitude: each(-180.0, 0.0, 180.0),
  }

  b = Position {
    latitude: each(-90.0, 0.0, 30.0, 89.99, 90.0),
    longitude: each(-179.9, 0.0, 180.0),
  }

  expect is_on_the_way(a, b, each(0, 1, 50, 100))
}

test "distance is measured along the trail, even where it doubles back" {
  stations = profile([east(0, 0), east(2, 0), east(2, 0), east(1, 0)], 10_000)
  expect stations.map(station => station.distance) == [0, 222_391, 222_391, 333_586]
}

test "many short legs are as long as one straight one" {
  points = List.filled_by(1001, step => TrackPoint {
    position: Position { latitude: F64(step) / 1e6, longitude: 0.0 },
    elevation: 0,
  })

  expect distances_along(points).last() == 111_196
}

test "a missing elevation is filled in by distance, and never as sea level" {
  points = [east(0, none), east(1, 900_000), east(2, none), east(5, 500_000), east(6, none)]
  expect elevations(points) == [900, 900, 800, 500, 500]
  expect elevations([east(0, 900_000), east(0, none), east(0, 950_000), east(1, none)])
    == [900, 900, 950, 950]
}

test "the profile has no jitter" {
  expect elevations([east(0, 100_000), east(1, 104_000), east(2, 97_000)]) == [100, 100, 100]
}

test "a track that can't be timed is refused" {
  expect profile([], 10_000) fails :no_points
  expect profile([east(0, 0)], 10_000) fails :no_length
  expect profile([east(0, 0), east(0, 50_000)], 10_000) fails :no_length
  expect profile([east(0, none), east(1, none)], 10_000) fails :no_elevations
}

test "any track's stations are in order, and within its recorded heights" (
  points: List<TrackPoint>,
) {
  stations = profile(points, 10_000) catch _ { return }
  recorded = points.filter_map(point => point.elevation)
  expect stations.size == points.size
  expect stations.map(station => station.distance).is_sorted()
  for station in stations {
    expect recorded.any(low => low <= station.elevation)
    expect recorded.any(high => high >= station.elevation)
  }
}

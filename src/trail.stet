// Turns a track's points into the elevation profile that the walk is timed on.
import ./gpx { Position, TrackPoint }
import ./hills
import ./walking { Distance, Elevation, Station }

const earth_radius_mm = 6_371_008_800.0

type Length = F64 where it >= 0.0  // In millimeters.

pub table TrailError | message: Str {
  no_points          | "it has no track points (waypoints and route points don't count)"
  no_length          | "its track never leaves the first point"
  no_elevations      | "its track has no elevations, so the hills can't be timed"
}

// Returns a station for each point, with missing elevations filled in and the jitter taken out.
pub fn profile(points: [TrackPoint], min_hill: hills.Height) -> List<Station> {
  if points.is_empty() { fail TrailError.no_points }
  distances = distances_along(points)
  if distances.last() == 0 { fail TrailError.no_length }
  levels = hills.without_jitter(filled_elevations(points, distances), min_hill)
  List.filled_by(points.size, at => Station { distance: distances[at], elevation: levels[at] })
}

// The millimeters from the first point to this one, a leg at a time.
spec fn walked(points: [TrackPoint], to: Int) -> F64 {
  if not (0 < to < points.size) { return 0.0 }
  walked(points, to - 1) + millimeters_between(points[to - 1].position, points[to].position)
}

// Only the totals are rounded. Rounding each leg would add up on a track with many short legs.
fn distances_along(points: [TrackPoint]) -> List<Distance> {
  claim result.size == points.size
  claim every at, distance in result { walked(points, at).ceil().to_int() == distance }
  claim if result.first() is some(first) { first == 0 }
  claim result.is_sorted()

  var distances = List<Distance>(), total = 0.0
  for at, point in points {
    invariant distances.size == at and identical(total, walked(points, at - 1)) and total >= 0.0
    invariant every i, distance in distances { walked(points, i).ceil().to_int() == distance }
    invariant if at > 0 {
      total.ceil().to_int() == distances[at - 1] and distances[0] == 0
    }

    invariant distances.is_sorted()

    if at > 0 {
      spec before = total
      leg: Length = millimeters_between(points[at - 1].position, point.position)
      total += leg
      proof rounding_keeps_order(before, total)
    }

    distances.push(total.ceil().to_int() else panic("no track in memory is a light-year long"))
  }

  distances
}

proof fn rounding_keeps_order(short: F64, long: F64) {
  require 0.0 <= short <= long

  claim if short.ceil().to_int() is some(a) and long.ceil().to_int() is some(b) { a <= b }
}

// The great-circle distance, by the haversine formula.
fn millimeters_between(a: Position, b: Position) -> F64 {
  north = ((b.latitude - a.latitude).to_radians() / 2.0).sin()
  east = ((b.longitude - a.longitude).to_radians() / 2.0).sin()
  narrowing = a.latitude.to_radians().cos() * b.latitude.to_radians().cos()

  // Rounding can take this just past 1 for points on opposite sides of the Earth.
  haversine = (north * north + narrowing * east * east).clamp(0.0, 1.0)
  2.0 * earth_radius_mm * haversine.sqrt().asin()
}

// A gap between two known elevations gets an even slope. One at either end of the track is level.
fn filled_elevations(points: [TrackPoint], distances: [Distance]) -> List<Elevation> {
  var elevations = List<Elevation>()
  var last_known: Station? = none
  for at, point in points {
    elevation = point.elevation else continue
    known = Station { distance: distances[at], elevation }
    for distance in distances[elevations.size..at] {
      elevations.push(elevation_between(last_known else known, known, distance))
    }

    elevations.push(elevation)
    last_known = known
  }

  last = last_known else fail TrailError.no_elevations
  elevations.grow_to(points.size, last.elevation)
  elevations
}

fn elevation_between(from: Station, to: Station, distance: Distance) -> Elevation {
  if from.distance == to.distance { return from.elevation }
  rise = i128(to.elevation - from.elevation)
  from.elevation + Int(rise * (distance - from.distance) / (to.distance - from.distance))
}

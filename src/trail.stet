// Turns a track's points into the elevation profile that the walk is timed on.
import ./gpx { Position, TrackPoint }
import ./hills
import ./walking {
  Distance, Elevation, FineHeight, Pace, Place, Station, distances_never_fall, fine_height,
}

const earth_radius_mm = 6_371_008_800.0

type Length = F64 where it >= 0.0  // In millimeters.

pub table TrailError | message: Str {
  no_points          | "it has no track points (waypoints and route points don't count)"
  no_length          | "its track never leaves the first point"
  no_elevations      | "its track has no elevations, so the hills can't be timed"
  all_zero
    | "its elevations are all 0, so the hills can't be timed "
      + "(if it really is level, give --climb 0 --descent 0)"
}

// Returns the profile, unless the track can't be timed at this pace. Some programs write 0 for a
// height that they don't know, so a track with no other height can only be timed if hills add
// nothing.
pub fn timeable_profile(points: [TrackPoint], min_hill: hills.Height, pace: Pace) -> List<Station> {
  stations = profile(points, min_hill)
  if not pace.ignores_hills() and not has_nonzero_height(points) { fail TrailError.all_zero }
  stations
}

fn has_nonzero_height(points: [TrackPoint]) -> Bool {
  points.any(point => point.elevation is some(height) and height != 0)
}

// Returns a station for each point, with missing elevations filled in and the jitter taken out.
pub fn profile(points: [TrackPoint], min_hill: hills.Height) -> List<Station> {
  // A track is refused only if it's under a meter long or has no elevations.
  claim fails
    == ((rounded_distance(points, points.size - 1) is some(length) and length < 1000)
      or are_missing(points, 0, points.size))

  claim if succeeds { has_distances_of(points, result) and result[0].distance == 0 }
  claim if succeeds { distances_never_fall(result) }

  claim if succeeds {
    result.map(station => station.elevation)
      == hills.without_jitter(filled_elevations(points, distances_along(points)), min_hill)
  }

  // Each station stays near the height that was recorded at its own point.
  claim if succeeds {
    every at, point in points {
      if point.elevation is some(recorded) {
        -min_hill < result[at].elevation - recorded < min_hill
      }
    }
  }

  if points.is_empty() { fail TrailError.no_points }
  distances = distances_along(points)
  if distances[points.size - 1] < walking.shortest_hike { fail TrailError.no_length }
  levels = hills.without_jitter(filled_elevations(points, distances), min_hill)
  List.filled_by(points.size, at => Station { distance: distances[at], elevation: levels[at] })
}

// The millimeters from the first point to this one, a leg at a time.
spec fn walked(points: [TrackPoint], to: Int) -> F64 {
  if not (0 < to < points.size) { return 0.0 }
  walked(points, to - 1) + millimeters_between(points[to - 1].position, points[to].position)
}

spec fn rounded_distance(points: [TrackPoint], to: Int) -> Int? {
  walked(points, to).ceil().to_int()
}

pub spec fn has_distances_of(points: [TrackPoint], stations: [Station]) -> Bool {
  stations.size == points.size
    and every at, station in stations { rounded_distance(points, at) == station.distance }
}

// Only the totals are rounded. Rounding each leg would add up on a track with many short legs.
fn distances_along(points: [TrackPoint]) -> List<Distance> {
  claim result.size == points.size
  claim every at, distance in result { rounded_distance(points, at) == distance }
  claim if result.first() is some(first) { first == 0 }
  claim result.is_sorted()

  var distances = List<Distance>(), total = 0.0
  for at, point in points {
    invariant distances.size == at and identical(total, walked(points, at - 1)) and total >= 0.0
    invariant every i, distance in distances { rounded_distance(points, i) == distance }
    invariant if at > 0 {
      total.ceil().to_int() == distances[at - 1] and distances[0] == 0
    }

    invariant distances.is_sorted()

    if at > 0 {
      spec before = total
      leg: Length = millimeters_between(points[at - 1].position, point.position)
      total += leg
      proof rounding_keeps_order(before, total)
    }

    distances.push(total.ceil().to_int() else panic("no track in memory is a light-year long"))
  }

  distances
}

proof fn rounding_keeps_order(short: F64, long: F64) {
  require 0.0 <= short <= long

  claim if short.ceil().to_int() is some(a) and long.ceil().to_int() is some(b) { a <= b }
}

// The great-circle distance, by the haversine formula.
fn millimeters_between(a: Position, b: Position) -> F64 {
  north = ((b.latitude - a.latitude).to_radians() / 2.0).sin()
  east = ((b.longitude - a.longitude).to_radians() / 2.0).sin()
  narrowing = a.latitude.to_radians().cos() * b.latitude.to_radians().cos()

  // Rounding can take this just past 1 for points on opposite sides of the Earth.
  haversine = (north * north + narrowing * east * east).clamp(0.0, 1.0)
  2.0 * earth_radius_mm * haversine.sqrt().asin()
}

// The position of a place, which may be between two track points.
pub fn position_at(points: [TrackPoint], place: Place) -> Position {
  from = points[place.index].position
  if place.past == 0 { return from }
  position_toward(from, points[place.index + 1].position, F64(place.past))
}

// The recorded elevation of a place, on an even slope if it's between two track points.
pub fn elevation_at(points: [TrackPoint], stations: [Station], place: Place) -> FineHeight? {
  first = try points[place.index].elevation
  last = if place.past == 0 { first } else { try points[place.index + 1].elevation }
  fine_height(first) + Int(place.share(stations, fine_height(last - first)))
}

// Goes this far along the great circle. Setting out by the bearing works even for points on
// opposite sides of the Earth, where every way is as short as any other.
fn position_toward(from: Position, to: Position, millimeters: F64) -> Position {
  (start, end) = (from.latitude.to_radians(), to.latitude.to_radians())
  across = (to.longitude - from.longitude).to_radians()
  bearing = (across.sin() * end.cos()).atan2(
    start.cos() * end.sin() - start.sin() * end.cos() * across.cos()
  )
  angle = millimeters / earth_radius_mm

  // On a sphere of radius 1, with z toward the North Pole and x toward the start's meridian.
  northward = angle.sin() * bearing.cos()
  x = angle.cos() * start.cos() - northward * start.sin()
  y = angle.sin() * bearing.sin()
  z = angle.cos() * start.sin() + northward * start.cos()
  var longitude = from.longitude + y.atan2(x).to_degrees()
  if longitude.abs() > 180.0 {
    longitude -= if longitude > 0.0 { 360.0 } else { -360.0 }
  }

  Position { latitude: z.atan2(x.hypot(y)).to_degrees(), longitude }
}

spec fn are_missing(points: [TrackPoint], from: Int, to: Int) -> Bool {
  0 <= from and to <= points.size and every at in from..to { points[at].elevation is none }
}

// Less than a millimeter above or below the straight line between two stations.
spec fn is_on_slope(from: Station, to: Station, distance: Int, elevation: Int) -> Bool {
  run = to.distance - from.distance
  if run == 0 { return elevation == from.elevation }
  on_line = (to.elevation - from.elevation) * (distance - from.distance)
  -run < (elevation - from.elevation) * run - on_line < run
}

spec fn keeps_recorded(points: [TrackPoint], filled: [Elevation]) -> Bool {
  filled.size <= points.size and every at, elevation in filled {
    points[at].elevation is none or points[at].elevation == elevation
  }
}

spec fn has_level_ends(points: [TrackPoint], filled: [Elevation]) -> Bool {
  every at in 1..filled.size {
    if are_missing(points, 0, at) or are_missing(points, at, points.size) {
      filled[at] == filled[at - 1]
    }
  }
}

spec fn has_even_gaps(points: [TrackPoint], distances: [Distance], filled: [Elevation]) -> Bool {
  filled.size <= points.size == distances.size and every to in 0..filled.size {
    every from in 0..to {
      if points[from].elevation is some(first)
          and points[to].elevation is some(last)
          and are_missing(points, from + 1, to) {
        every at in from + 1..to {
          is_on_slope(
            Station { distance: distances[from], elevation: first },
            Station { distance: distances[to], elevation: last },
            distances[at],
            filled[at],
          )
        }
      }
    }
  }
}

// A gap between two known elevations gets an even slope. One at either end of the track is level.
fn filled_elevations(points: [TrackPoint], distances: [Distance]) -> List<Elevation> {
  proved require distances.size == points.size, distances.is_sorted()

  claim fails == are_missing(points, 0, points.size)
  claim if succeeds {
    result.size == points.size and keeps_recorded(points, result)
  }

  claim if succeeds {
    has_level_ends(points, result) and has_even_gaps(points, distances, result)
  }

  var elevations = List<Elevation>()
  var last_known: Station? = none
  for at, point in points {
    invariant elevations.size <= at and are_missing(points, elevations.size, at)
    invariant match last_known {
      none => elevations.is_empty()
      some(known) => not elevations.is_empty()
        and points[elevations.size - 1].elevation == known.elevation
        and distances[elevations.size - 1] == known.distance
    }

    // The claims hold as far as the last known elevation.
    invariant keeps_recorded(points, elevations)
      and has_level_ends(points, elevations)
      and has_even_gaps(points, distances, elevations)

    elevation = point.elevation else continue
    known = Station { distance: distances[at], elevation }
    spec before = elevations
    for done, distance in distances[elevations.size..at] {
      invariant elevations.size == before.size + done and before.is_prefix_of(elevations)
      invariant every i in before.size..elevations.size {
        is_on_slope(last_known else known, known, distances[i], elevations[i])
      }

      elevations.push(elevation_between(last_known else known, known, distance))
    }

    elevations.push(elevation)
    last_known = known
  }

  last = last_known else fail TrailError.no_elevations
  elevations.grow_to(points.size, last.elevation)
  elevations
}

fn elevation_between(from: Station, to: Station, distance: Distance) -> Elevation {
  claim if from.distance <= to.distance { is_on_slope(from, to, distance, result) }

  if from.distance == to.distance { return from.elevation }
  rise = i128(to.elevation - from.elevation)
  from.elevation + Int(rise * (distance - from.distance) / (to.distance - from.distance))
}

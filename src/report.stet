// Words the answer for the hiker.
import ./altimeter { Run }
import ./gpx { Position, Track }
import ./plan { Hike, Row, Turnaround }
import ./trail
import ./walking {
  Distance, FineHeight, Place, Station, climb_to, descent_to, distances_never_fall, fine_height,
  is_on_trail, meters_per_kilometer, millimeters_per_meter, share_down,
}

pub type Units = metric | imperial

pub fn turnaround(
  hike: Hike,
  track: Track,
  profile: [Station],
  turn: Turnaround,
  units: Units,
) -> Text {
  proved require distances_never_fall(profile)
  proved require plan.is_in_reach(hike, profile, turn.place), profile[0].distance == 0

  position = coordinates(trail.position_at(track.points, turn.place))
  elevation = match trail.elevation_at(track.points, profile, turn.place) {
    some(height) => ", elevation {units.height(height)}"
    none => ""
  }

  distance = match units {
    :metric => kilometers(turn.place.distance(profile))
    :imperial => miles(plan.hundredths_of_a_mile(hike, profile, [turn.place])[0])
  }

  daylight_left = hike.sunset.minute - turn.back_at.minute
  (climb, descent) = up_and_down(profile, turn.place)
  rest = if turn.rested == 0 { "without a rest" } else { "with {turn.rested} min of rest" }
  """
    Turn around at  {position}{elevation} ({which_point(turn.place, profile.size)})
    Distance        {distance} along the trail
    Reach it at     {turn.reach_at}, after {units.height(climb)} up and {units.height(descent)} down
    Turn back by    {turn.turn_by} at the latest
    Back at         {turn.back_at} {rest}, {daylight_left} min before sunset

    """
}

// Starts with an empty line, to stand apart from the turnaround's lines.
pub fn timetable(hike: Hike, profile: [Station], rows: [Row], units: Units) -> Text {
  proved require distances_never_fall(profile)
  proved require profile.size > 0, profile[0].distance == 0
  proved require every row in rows { plan.is_in_reach(hike, profile, row.place) }

  match units {
    :metric => lines(rows, at => kilometers(rows[at].place.distance(profile)))
    :imperial => {
      hundredths = plan.hundredths_of_a_mile(hike, profile, rows.map(row => row.place))
      lines(rows, at => miles(hundredths[at]))
    }
  }
}

fn lines(rows: [Row], distance_at: fn(Int) -> Text) -> Text {
  width = distance_at(rows.size - 1).size
  var text = "\n"
  for at, row in rows {
    distance = distance_at(at).pad_start(width)
    text.add("{distance}  reach {row.reach_at}  turn back by {row.turn_by}")
    text.add("  homeward {row.homeward_at}\n")
  }

  text
}

pub fn no_turnaround(hike: Hike) -> Text {
  reason = "a start at {hike.start} leaves no time to walk"
  margin = "a margin of {hike.margin} min"
  needs = if hike.stay == 0 { " and {margin}" } else { ", {margin} and a stay of {hike.stay} min" }
  "No safe turnaround: {reason}, with sunset at {hike.sunset}{needs}.\n"
}

pub fn missing_elevations(missing: Int, points: Int) -> Text {
  "no elevation at {missing} of {points} points, so hills may be missed"
}

pub fn joined_segments(segments: Int) -> Text {
  "the track has {segments} segments, which were joined by straight lines"
}

pub fn stuck_altimeter(run: Run) -> Text {
  "the elevation never changes from track point {run.first + 1} to {run.last + 1}, "
    + "so hills may be missed"
}

pub fn low_hills(min_hill_meters: Int, minutes: i128) -> Text {
  "ups and downs under {min_hill_meters} m would add {minutes} min if they're real: "
    + "lower --min-hill for a clean route, or raise it for a noisy recording"
}

fn which_point(place: Place, points: Size) -> Text {
  number = place.index + 1
  if place.past > 0 {
    return "between track points {number} and {number + 1} of {points}"
  }

  end = if number == points { ", the trail's end" } else { "" }
  "track point {number} of {points}{end}"
}

fn coordinates(position: Position) -> Text {
  "{degrees(position.latitude)}, {degrees(position.longitude)}"
}

fn degrees(coordinate: F64) -> Text {
  text = coordinate.to_fixed(5)
  if text == "-0.00000" { "0.00000" } else { text }
}

// The climb and the descent on the way to a place, in tenths of a millimeter.
fn up_and_down(stations: [Station], place: Place) -> (FineHeight, FineHeight) {
  claim if is_on_trail(stations, place) {
    rise = if place.past == 0 {
      0
    } else {
      stations[place.index + 1].elevation - stations[place.index].elevation
    }

    up = 10 * climb_to(stations, place.index) + share_down(stations, place, 10 * max(rise, 0))
    down = 10 * descent_to(stations, place.index) + share_down(stations, place, 10 * max(-rise, 0))
    result.0 == up and result.1 == down
  }

  var climb = 0, descent = 0
  for at in 0..place.index {
    invariant climb == 10 * climb_to(stations, at) and descent == 10 * descent_to(stations, at)

    rise = fine_height(stations[at + 1].elevation - stations[at].elevation)
    if rise > 0 { climb += rise } else { descent -= rise }
  }

  (from, to) = place.leg(stations)
  part = Int(place.share(stations, fine_height(to.elevation - from.elevation).abs()))
  if to.elevation > from.elevation { climb += part } else { descent += part }
  (climb, descent)
}

fn Units.height(self, height: FineHeight) -> Text {
  match self {
    :metric => "{meters(height)} m"
    :imperial => "{feet(height)} ft"
  }
}

fn meters(height: FineHeight) -> Int {
  claim -5000 < result * 10_000 - height <= 5000

  (height + 5000).floor_div(10_000)
}

fn feet(height: FineHeight) -> Int {
  claim -1524 < result * 3048 - height <= 1524

  (height + 1524).floor_div(3048)
}

fn miles(hundredths: Int) -> Text { "{hundredths / 100}.{(hundredths % 100).zero_pad(2)} mi" }

// Rounded down, so that a hiker who goes by the distance doesn't walk past the point.
fn kilometers(distance: Distance) -> Text {
  whole_meters = distance / millimeters_per_meter
  "{whole_meters / meters_per_kilometer}.{(whole_meters % meters_per_kilometer).zero_pad(3)} km"
}

expect kilometers(12_005_999) == "12.005 km"
expect meters(each(-14_000, -6000)) == -1

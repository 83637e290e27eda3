// A slow model of the whole command, which shares no code with it. Lengths are in millimeters.

// The position is in hundred-thousandths of a degree, and the elevation in tenths of a meter.
pub data Fix { north: Int, east: Int, elevation: Int?, starts_segment: Bool }

// The times are in minutes, the rates in thousandths of a minute, and the hill and the timetable's
// spacing in meters.
pub data Request {
  start: Int,
  sunset: Int,
  margin: Int,
  pace: Int,
  climb: Int,
  descent: Int,
  min_hill: Int?,
  rests: Rests?,
  stay: Int?,
  timetable: Int?,
  miles: Bool,
}

pub data Rests { minutes: Int, after_each: Int }

fn Request.minutes_at_turnaround(self) -> Int { @stay else @rests?.minutes else 0 }

// Walks a stretch at a time, and rests after each if there's still some way to go. `walk` is in
// units of which a minute has `per_minute`.
fn Request.minutes_resting(self, walk: i128, per_minute: i128) -> Int {
  rests = @rests else return 0
  var left = walk - rests.after_each * per_minute, total = 0
  while left > 0 {
    total += rests.minutes
    left -= rests.after_each * per_minute
  }

  total
}

pub data Spot { distance: Int, level: Int }

// Times are worked out exactly, in billionths of a minute.
const minute = 1_000_000_000

const earth_radius = 6_371_008_800.0

pub fn decimal(units: Int, places: Int) -> Text {
  sign = if units < 0 { "-" } else { "" }
  "{sign}{units.abs() / 10.pow(places)}.{(units.abs() % 10.pow(places)).zero_pad(places)}"
}

pub fn clock(minutes: Int) -> Text { "{(minutes / 60).zero_pad(2)}:{(minutes % 60).zero_pad(2)}" }

fn in_space(fix: Fix) -> [F64; 3] {
  (north, east) = ((F64(fix.north) / 1e5).to_radians(), (F64(fix.east) / 1e5).to_radians())
  [north.cos() * east.cos(), north.cos() * east.sin(), north.sin()]
}

// Each leg is the arc over the straight line through the Earth.
fn angle_between(from: Fix, to: Fix) -> F64 {
  (a, b) = (in_space(from), in_space(to))
  chord = ((a[0] - b[0]).powi(2) + (a[1] - b[1]).powi(2) + (a[2] - b[2]).powi(2)).sqrt()
  2.0 * (chord / 2.0).asin()
}

fn distance_to(fixes: [Fix], to: Int) -> Int {
  var angle = 0.0
  for at in 0..to { angle += angle_between(fixes[at], fixes[at + 1]) }
  (angle * earth_radius).ceil().to_int() else panic("the model's tracks are short")
}

fn height_at(fixes: [Fix], distances: [Int], at: Int) -> Int {
  var known = List<(Int, Int)>()
  for i, fix in fixes {
    if fix.elevation is some(tenths) { known.push((i, tenths * 100)) }
  }

  (from, first) = known.last_where(pair => pair.0 <= at) else known[0]
  (to, last) = known.first_where(pair => pair.0 >= at) else known[known.size - 1]
  run = distances[to] - distances[from]
  if run == 0 {
    first
  } else {
    first + (last - first) * (distances[at] - distances[from]) / run
  }
}

// The sign is 1 for a rise, and -1 for a fall.
data Hill { from: Int, to: Int, sign: Int }

// Every stretch that rises or falls by a real hill between its lowest and its highest point, and
// has no hill the other way inside it.
fn real_hills(heights: [Int], min_hill: Int) -> List<Hill> {
  var hills = List<Hill>()
  for from in 0..heights.size {
    for to in from + 1..heights.size {
      (low, high) = (min(heights[from], heights[to]), max(heights[from], heights[to]))
      if high - low >= min_hill and heights[from..to].all(height => low <= height <= high) {
        hills.push(Hill { from, to, sign: (heights[to] - heights[from]).sign() })
      }
    }
  }

  hills.filter(hill => {
    not hills.any(
      inner => inner.sign != hill.sign and hill.from <= inner.from and inner.to <= hill.to
    )
  })
}

// On a hill the level follows the recording, but never backward. Anywhere else it stays as it is.
fn levels(heights: [Int], min_hill: Int) -> List<Int> {
  hills = real_hills(heights, min_hill)
  var level = heights[hills.first()?.from else 0], levels = List<Int>()
  for at, height in heights {
    if hills.first_where(hill => hill.from < at <= hill.to) is some(hill) {
      level = if hill.sign > 0 { max(level, height) } else { min(level, height) }
    }

    levels.push(level)
  }

  levels
}

// Returns why the track can't be timed, or none if it can.
pub fn flaw(fixes: [Fix], request: Request) -> Text? {
  if distance_to(fixes, fixes.size - 1) < 1000 { return "its track never leaves the first point" }
  heights = fixes.filter_map(fix => fix.elevation)
  if heights.is_empty() {
    return "its track has no elevations, so the hills can't be timed"
  }

  if heights.any(height => height != 0) or request.climb + request.descent == 0 { return none }
  "its elevations are all 0, so the hills can't be timed "
    + "(if it really is level, give --climb 0 --descent 0)"
}

pub fn survey(fixes: [Fix], min_hill: Int?) -> List<Spot> {
  distances = List.filled_by(fixes.size, at => distance_to(fixes, at))
  heights = List.filled_by(fixes.size, at => height_at(fixes, distances, at))
  leveled = levels(heights, (min_hill else 10) * 1000)
  List.filled_by(fixes.size, at => Spot { distance: distances[at], level: leveled[at] })
}

fn climb(way: [Spot]) -> Int {
  var total = 0
  for at in 1..way.size { total += max(way[at].level - way[at - 1].level, 0) }
  total
}

fn time_to_walk(way: [Spot], request: Request) -> Int {
  length = (way[way.size - 1].distance - way[0].distance).abs()
  length * request.pace
    + 10 * (climb(way) * request.climb + climb(way.reversed()) * request.descent)
}

pub fn minutes_there_and_back(way: [Spot], request: Request) -> Int {
  Way { spots: way, scale: 1 }.minutes_in_all(request)
}

// A track point, or a place some millimeters past it and short of the next.
data Stop { point: Int, past: Int }

// The way to a stop. It's drawn `scale` times larger, so that part of a leg has a whole height.
data Way { spots: List<Spot>, scale: Int }

fn way_to(spots: [Spot], stop: Stop) -> Way {
  if stop.past == 0 { return Way { spots: spots[..stop.point + 1], scale: 1 } }
  (from, to) = (spots[stop.point], spots[stop.point + 1])
  scale = to.distance - from.distance
  whole_legs = spots[..stop.point + 1].map(spot => Spot {
    distance: spot.distance * scale,
    level: spot.level * scale,
  })

  end = Spot {
    distance: (from.distance + stop.past) * scale,
    level: from.level * (scale - stop.past) + to.level * stop.past,
  }

  Way { spots: whole_legs + [end], scale }
}

fn Way.out(self, request: Request) -> Int { time_to_walk(@spots, request) }
fn Way.home(self, request: Request) -> Int { time_to_walk(@spots.reversed(), request) }

fn Way.rest_out(self, request: Request) -> Int {
  request.minutes_resting(@out(request), minute * @scale)
}

fn Way.rest_home(self, request: Request) -> Int {
  request.minutes_resting(@home(request), minute * @scale)
}

fn Way.rest_in_all(self, request: Request) -> Int {
  @rest_out(request) + request.minutes_at_turnaround() + @rest_home(request)
}

fn Way.minutes_in_all(self, request: Request) -> Int {
  (@out(request) + @home(request)).ceil_div(minute * @scale) + @rest_in_all(request)
}

fn Way.reach_at(self, request: Request) -> Int {
  request.start + @out(request) / (minute * @scale) + @rest_out(request)
}

fn Way.turn_by(self, request: Request) -> Int {
  request.sunset - request.margin - @home(request).ceil_div(minute * @scale) - @rest_home(request)
}

// Lists every track point and whole meter. Going farther is never quicker, so the safe ones are
// first.
fn farthest_safe_stop(spots: [Spot], request: Request) -> Stop? {
  var stops = List<Stop>()
  for point, spot in spots {
    if spot.distance >= 1000 { stops.push(Stop { point, past: 0 }) }
    next = spots.get(point + 1) else break
    for meter in spot.distance / 1000 + 1..next.distance.ceil_div(1000) {
      stops.push(Stop { point, past: meter * 1000 - spot.distance })
    }
  }

  daylight = request.sunset - request.margin - request.start
  safe = stops.partition_point(stop => way_to(spots, stop).minutes_in_all(request) <= daylight)
  stops[..safe].last()
}

fn degrees(radians: F64) -> Text {
  decimal((radians.to_degrees() * 1e5).round().to_int() else panic("an angle is small"), 5)
}

// Mixes the two ends' directions from the Earth's center.
fn position_between(from: Fix, to: Fix, millimeters: Int) -> Text {
  (a, b) = (in_space(from), in_space(to))
  (done, whole) = (F64(millimeters) / earth_radius, angle_between(from, to))
  (p, q) = ((whole - done).sin(), done.sin())
  (x, y, z) = (p * a[0] + q * b[0], p * a[1] + q * b[1], p * a[2] + q * b[2])
  "{degrees(z.atan2(x.hypot(y)))}, {degrees(y.atan2(x))}"
}

// Takes a height that's drawn `scale` times larger.
fn Request.height_text(self, millimeters: Int, scale: Int) -> Text {
  if @miles {
    "{(10 * millimeters + 1524 * scale).floor_div(3048 * scale)} ft"
  } else {
    "{(millimeters + 500 * scale).floor_div(1000 * scale)} m"
  }
}

fn describe(fixes: [Fix], stop: Stop, scale: Int, request: Request) -> Text {
  from = fixes[stop.point]
  if stop.past == 0 {
    var place = "{decimal(from.north, 5)}, {decimal(from.east, 5)}"
    if from.elevation is some(tenths) {
      place += ", elevation {request.height_text(tenths * 100, 1)}"
    }

    end = if stop.point + 1 == fixes.size { ", the trail's end" } else { "" }
    return "{place} (track point {stop.point + 1} of {fixes.size}{end})"
  }

  to = fixes[stop.point + 1]
  var place = position_between(from, to, stop.past)
  if from.elevation is some(first) and to.elevation is some(last) {
    tenths = first * (scale - stop.past) + last * stop.past
    place += ", elevation {request.height_text(tenths * 100, scale)}"
  }

  "{place} (between track points {stop.point + 1} and {stop.point + 2} of {fixes.size})"
}

const mile = 1_609_344

fn distance_text(spots: [Spot], stop: Stop, request: Request) -> Text {
  millimeters = spots[stop.point].distance + stop.past
  if not request.miles { return "{decimal(millimeters / 1000, 3)} km" }
  (below, over) = (millimeters * 100 / mile, millimeters * 100 % mile)
  is_up = 2 * over >= mile and can_walk_on(spots, stop, ((below + 1) * mile).ceil_div(100), request)
  "{decimal(if is_up { below + 1 } else { below }, 2)} mi"
}

// Whether a hiker who walks on to this distance, or to the trail's end, still keeps the margin,
// both by the plan and by the stop's time to turn back.
fn can_walk_on(spots: [Spot], stop: Stop, millimeters: Int, request: Request) -> Bool {
  point = spots.count(spot => spot.distance <= millimeters) - 1
  past = if point == spots.size - 1 { 0 } else { millimeters - spots[point].distance }
  way = way_to(spots, Stop { point, past })
  request.start + way.minutes_in_all(request) + request.margin <= request.sunset
    and way_to(spots, stop).turn_by(request) <= way.turn_by(request)
}

// When the hiker who stayed at the end of `whole` is back at the end of `near`.
fn homeward(whole: Way, near: Way, request: Request) -> Int {
  per_minute = i128(minute) * whole.scale * near.scale
  out = i128(whole.out(request)) * near.scale
  back = i128(whole.home(request)) * near.scale - i128(near.home(request)) * whole.scale
  rested = whole.rest_out(request)
    + request.minutes_at_turnaround()
    + request.minutes_resting(back, per_minute)
  request.start + rested + Int((out + back) / per_minute)
}

fn timetable(spots: [Spot], turnaround: Stop, request: Request) -> Text {
  spacing = request.timetable else return ""
  end = spots[turnaround.point].distance + turnaround.past
  var stops = List<Stop>(), meters = spacing
  while meters < end / 1000 {
    point = spots.count(spot => spot.distance <= meters * 1000) - 1
    stops.push(Stop { point, past: meters * 1000 - spots[point].distance })
    meters += spacing
  }

  whole = way_to(spots, turnaround)
  var text = "\n"
  for stop in stops + [turnaround] {
    way = way_to(spots, stop)
    distance = distance_text(spots, stop, request)
    columns: List<Text> = [
      " ".repeat(distance_text(spots, turnaround, request).size - distance.size) + distance,
      "reach {clock(way.reach_at(request))}",
      "turn back by {clock(way.turn_by(request))}",
      "homeward {clock(homeward(whole, way, request))}",
    ]

    text += columns.join("  ") + "\n"
  }

  text
}

// Returns the exit code, and all that's printed on standard output.
pub fn answer(fixes: [Fix], request: Request) -> (u8, Text) {
  spots = survey(fixes, request.min_hill)
  if farthest_safe_stop(spots, request) is some(stop) {
    way = way_to(spots, stop)
    (reach_at, turn_by) = (way.reach_at(request), way.turn_by(request))
    back_at = request.start + way.minutes_in_all(request)
    rested = way.rest_in_all(request)
    rest = if rested > 0 { "with {rested} min of rest" } else { "without a rest" }
    up = request.height_text(climb(way.spots), way.scale)
    down = request.height_text(climb(way.spots.reversed()), way.scale)
    lines = """
      Turn around at  {describe(fixes, stop, way.scale, request)}
      Distance        {distance_text(spots, stop, request)} along the trail
      Reach it at     {clock(reach_at)}, after {up} up and {down} down
      Turn back by    {clock(turn_by)} at the latest
      Back at         {clock(back_at)} {rest}, {request.sunset - back_at} min before sunset

      """
    return (0, lines + timetable(spots, stop, request))
  }

  reason = "a start at {clock(request.start)} leaves no time to walk"
  var limits: List<Text> = ["sunset at {clock(request.sunset)}", "a margin of {request.margin} min"]
  stay = request.minutes_at_turnaround()
  if stay > 0 { limits.push("a stay of {stay} min") }
  last = limits.size - 1
  (1, "No safe turnaround: {reason}, with {limits[..last].join(", ")} and {limits[last]}.\n")
}

// How much longer the walk to the turnaround and back is with hills from 3 m, if that's worth a
// word.
fn minutes_leveled(fixes: [Fix], request: Request) -> Int? {
  if request.min_hill is not none { return none }
  spots = survey(fixes, none)
  stop = try farthest_safe_stop(spots, request)
  (told, real) = (way_to(spots, stop), way_to(survey(fixes, 3), stop))
  longer = real.out(request) + real.home(request) - told.out(request) - told.home(request)
  if longer >= 10 * minute * told.scale { longer.ceil_div(minute * told.scale) } else { none }
}

// Tries every first point from the start, and with it every last point from the end.
fn unchanging_run(fixes: [Fix]) -> (Int, Int)? {
  for first, fix in fixes {
    height = fix.elevation else continue
    for last in reverse first..fixes.size {
      recorded = fixes[first..last + 1].filter_map(later => later.elevation)
      if fixes[last].elevation is not none
          and recorded.size >= 10
          and recorded.all(other => other == height)
          and distance_to(fixes, last) - distance_to(fixes, first) >= 1_000_000 {
        return (first + 1, last + 1)
      }
    }
  }

  none
}

pub fn warnings(fixes: [Fix], request: Request) -> Text {
  var lines = List<Text>()
  missing = fixes.count(fix => fix.elevation is none)
  if missing > 0 {
    lines.push("no elevation at {missing} of {fixes.size} points, so hills may be missed")
  }

  segments = 1 + fixes[1..].count(fix => fix.starts_segment)
  if segments > 1 {
    lines.push("the track has {segments} segments, which were joined by straight lines")
  }

  if request.climb + request.descent > 0 and unchanging_run(fixes) is some((first, last)) {
    run = "from track point {first} to {last}"
    lines.push("the elevation never changes {run}, so hills may be missed")
  }

  if minutes_leveled(fixes, request) is some(minutes) {
    advice = "lower --min-hill for a clean route, or raise it for a noisy recording"
    lines.push("ups and downs under 10 m would add {minutes} min if they're real: {advice}")
  }

  lines.map(line => "turnaround: warning: {line}\n").join("")
}

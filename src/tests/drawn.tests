// Draws tracks and requests at random, and writes them as the command's file and options.
import random
import ./model { Fix, Request, decimal }

// The Alps, below sea level, across the equator and the meridian, the date line and the far north.
const trailheads = [
  (4_650_000, 800_000, 15_000),
  (3_150_000, 3_550_000, -4000),
  (-300, -200, 20),
  (-1_680_000, 17_999_800, 3000),
  (7_820_000, -1_560_000, 5000),
]

// A track that wanders in uneven steps and sometimes stands still, over jitter and real hills, with
// some elevations missing. Half of its rises are in whole meters, so that heights often tie.
pub fn wandering_track(edit rng: random.Rng, most_points: Int = 16) -> List<Fix> {
  trailhead = trailheads[rng.below(trailheads.size)]
  var north = trailhead.0, east = trailhead.1, height = trailhead.2, fixes = List<Fix>()
  grain = [1, 10][rng.below(2)]
  for _ in 0..1 + rng.below(most_points) {
    elevation: Int? = if rng.below(5) == 0 { none } else { height }
    fixes.push(Fix { north, east, elevation, starts_segment: rng.below(12) == 0 })
    stride = [0, 5, 300, 900][rng.below(4)]
    north += rng.below(2 * stride + 1) - stride
    east =
      (east + rng.below(2 * stride + 1) - stride + 18_000_000).floor_mod(36_000_000) - 18_000_000
    reach = [30, 100, 100, 350][rng.below(4)] / grain
    height += (rng.below(2 * reach + 1) - reach) * grain
  }

  // Some files have 0 in place of all their heights, or all but a few.
  if rng.below(10) == 0 {
    for edit fix in fixes {
      if fix.elevation is not none and rng.below(12) > 0 { fix.elevation = 0 }
    }
  }

  fixes
}

// The altimeter sticks for a few points or for many, and may later stick at the same height again.
pub fn sticking_track(edit rng: random.Rng) -> List<Fix> {
  var fixes = wandering_track(edit rng, most_points: 50), stuck_at = 0, left = 0
  for edit fix in fixes {
    height = fix.elevation else continue
    if left == 0 {
      stuck_at = [height, height, stuck_at + 1, stuck_at - 1, 0, -10][rng.below(6)]
      left = [1, 1, 5, 9, 10, 11, 20][rng.below(7)]
    }

    fix.elevation = stuck_at
    left -= 1
  }

  fixes
}

// The daylight usually runs out partway, and often within a minute of some point's round trip.
pub fn request_for(fixes: [Fix], edit rng: random.Rng) -> Request {
  // A short track's low hills only add up to minutes for a very slow climber.
  slowness = [1, 1, 10][rng.below(3)]
  var request = Request {
    start: rng.below(16 * 60),
    sunset: 0,
    margin: rng.below(60),
    pace: 1 + rng.below(25_000),
    climb: if rng.below(6) == 0 { 0 } else { rng.below(20_000 * slowness) },
    descent: if rng.below(6) == 0 { 0 } else { rng.below(10_000) },
    min_hill: if rng.below(2) == 0 { none } else { [1, 4, 10, 25][rng.below(4)] },
    rests: if rng.below(2) == 0 {
      none
    } else {
      model.Rests { minutes: 1 + rng.below(15), after_each: 1 + rng.below([3, 30][rng.below(2)]) }
    },
    stay: if rng.below(2) == 0 { none } else { [0, 1, rng.below(60)][rng.below(3)] },
    timetable: if rng.below(2) == 0 {
      none
    } else {
      [100, 250, 100 + rng.below(900)][rng.below(3)]
    },
    miles: false,
  }

  // At a round pace, rests often fall due exactly at a row or at the turnaround.
  if rng.below(4) == 0 { request.pace = [10_000, 12_000, 20_000][rng.below(3)] }

  if model.flaw(fixes, request) is not none { return request }
  way = model.survey(fixes, request.min_hill)[..1 + rng.below(fixes.size)]
  spare = [-1, 0, 1, rng.below(60)][rng.below(4)]
  sunset = request.start + model.minutes_there_and_back(way, request) + request.margin + spare
  request.sunset = sunset.clamp(0, 24 * 60 - 1)
  request
}

// The waypoint, the route and the extensions would all change the answer if they were read.
pub fn as_gpx(fixes: [Fix]) -> Text {
  decoy = "lat='1' lon='1'><ele>8000</ele>"
  var text = "<gpx><wpt {decoy}</wpt><rte><rtept {decoy}</rtept></rte><trk><trkseg>\n"
  for fix in fixes {
    if fix.starts_segment { text.add("</trkseg><trkseg>\n") }
    text.add("<trkpt lat='{decimal(fix.north, 5)}' lon='{decimal(fix.east, 5)}'>")
    if fix.elevation is some(tenths) { text.add("<ele>{decimal(tenths, 1)}</ele>") }
    text.add("<extensions><ele>8000</ele><trkpt {decoy}</trkpt></extensions></trkpt>\n")
  }

  text + "</trkseg></trk></gpx>"
}

pub fn as_options(request: Request) -> Text {
  times = "--start {model.clock(request.start)} --sunset {model.clock(request.sunset)}"
  slopes = "--climb {decimal(request.climb, 3)} --descent {decimal(request.descent, 3)}"
  hill = if request.min_hill is some(meters) { " --min-hill {meters}" } else { "" }
  var options = "{times} --margin {request.margin} --pace {decimal(request.pace, 3)} {slopes}{hill}"
  if request.rests is some(rests) {
    options += " --rest {rests.minutes} --rest-every {rests.after_each}"
  }

  if request.stay is some(minutes) { options += " --stay {minutes}" }
  if request.timetable is some(meters) { options += " --timetable {decimal(meters, 3)}" }
  if request.miles { options += " --miles" }
  options
}

// How long walking takes. The arithmetic is in whole numbers and never rounds, so no error builds
// up over a long track.

// Millimeters from the trailhead, as measured on a map.
pub type Distance = Int where it >= 0

// Millimeters above sea level. The range covers all the land on Earth.
pub type Elevation = Int where -1_000_000 <= it <= 10_000_000

// A place on the trail's elevation profile.
pub data Station { distance: Distance, elevation: Elevation }

// The millimeters that a hiker goes up in all, between the trailhead and a station.
pub spec fn climb_to(profile: [Station], index: Int) -> Int {
  range_list(0, index).sum(at => max(profile[at + 1].elevation - profile[at].elevation, 0))
}

pub spec fn descent_to(profile: [Station], index: Int) -> Int {
  range_list(0, index).sum(at => max(profile[at].elevation - profile[at + 1].elevation, 0))
}

pub type Minutes = Decimal(3)
pub type Rate = Minutes where it >= 0, "can't be negative"

// The minutes for each kilometer, and those added for each 100 m of climb and of descent.
pub data Pace { level: Rate, climb: Rate, descent: Rate }

// A tick is the time to walk a millimeter at a thousandth of a minute per kilometer.
pub const ticks_per_minute = 1_000_000_000

// The ticks that it takes to walk between two neighboring stations, in either direction.
pub fn Pace.ticks(self, from: Station, to: Station) -> i128 {
  claim result == leg_ticks(self, from, to)

  length = i128((to.distance - from.distance).abs())
  rise = i128(to.elevation - from.elevation)

  // The rates for height are per 100 m, which is a tenth of the level rate's kilometer.
  extra = if rise > 0 { rise * @climb.units } else { -rise * @descent.units }
  length * @level.units + extra * 10
}

pub spec fn leg_ticks(pace: Pace, from: Station, to: Station) -> Int {
  claim result >= 0

  length = max(to.distance - from.distance, from.distance - to.distance)
  climb = max(to.elevation - from.elevation, 0)
  descent = max(from.elevation - to.elevation, 0)
  length * pace.level.units + 10 * climb * pace.climb.units + 10 * descent * pace.descent.units
}

test "a leg is timed by the direction in which it's walked" {
  pace = Pace { level: 12, climb: 10, descent: 2.5 }
  foot = Station { distance: 500_000, elevation: -100_000 }
  top = Station { distance: 2_500_000, elevation: 300_000 }
  expect pace.ticks(foot, top) == (24 + 40) * ticks_per_minute
  expect pace.ticks(top, foot) == (24 + 10) * ticks_per_minute
}

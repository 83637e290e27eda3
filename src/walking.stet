// How long walking takes. The arithmetic is in whole numbers, and only the last part of a leg is
// ever rounded, so no error builds up over a long track.

// These are for the code alone. Claims spell out their own numbers, so that a slip here shows.
pub const millimeters_per_meter = 1000
pub const meters_per_kilometer = 1000

// Millimeters from the trailhead, as measured on a map.
pub type Distance = Int where it >= 0

// Anything shorter isn't a hike, and would be printed as 0.000 km.
pub const shortest_hike: Distance = 1000

// Millimeters above sea level. The range covers all the land on Earth.
pub type Elevation = Int where -1_000_000 <= it <= 10_000_000

// A height that's about to be printed, in tenths of a millimeter, rounded down. Half a meter and
// half a foot are whole numbers of those, so it rounds to either unit just as the exact height
// does.
pub type FineHeight = Int

const tenths_per_millimeter = 10

pub fn fine_height(millimeters: Int) -> FineHeight { millimeters * tenths_per_millimeter }

// A track point, as it lies on the trail's elevation profile.
pub data Station { distance: Distance, elevation: Elevation }

pub spec fn distances_never_fall(profile: [Station]) -> Bool {
  every at in 1..profile.size { profile[at - 1].distance <= profile[at].distance }
}

// A station, or a place that's `past` millimeters along the leg from it to the next one.
pub data Place { index: Size, past: Distance }

pub spec fn is_on_trail(profile: [Station], place: Place) -> Bool {
  place.index < profile.size and (place.past == 0 or place.past < leg_length(profile, place.index))
}

spec fn leg_length(profile: [Station], index: Int) -> Int {
  if 0 <= index < profile.size - 1 {
    profile[index + 1].distance - profile[index].distance
  } else {
    0
  }
}

pub spec fn distance_to(profile: [Station], place: Place) -> Int {
  profile[place.index].distance + place.past
}

pub fn Place.distance(self, profile: [Station]) -> Distance { profile[@index].distance + @past }

// Of several stations at that distance, it's the last.
pub spec fn is_last_place_at(profile: [Station], place: Place, distance: Int) -> Bool {
  is_on_trail(profile, place)
    and distance_to(profile, place) == distance
    and every later in place.index + 1..profile.size { profile[later].distance > distance }
}

pub fn place_at(distance: Distance, profile: [Station]) -> Place {
  proved require distances_never_fall(profile)
  proved require profile.size > 0,
    profile[0].distance <= distance < profile[profile.size - 1].distance

  claim is_last_place_at(profile, result, distance)

  index = profile.partition_point(station => station.distance <= distance) - 1
  Place { index, past: distance - profile[index].distance }
}

// A leg is an even slope, so its height and its time are spread evenly along it. This is how much
// of such an amount lies before the place, rounded down.
pub spec fn share_down(profile: [Station], place: Place, amount: Int) -> Int {
  length = leg_length(profile, place.index)
  if length > 0 { (amount * place.past).floor_div(length) } else { 0 }
}

pub spec fn share_up(profile: [Station], place: Place, amount: Int) -> Int {
  -share_down(profile, place, -amount)
}

// The stations on either side of a place. For a station, both are that station.
pub fn Place.leg(self, profile: [Station]) -> (Station, Station) {
  (profile[@index], profile[if @past == 0 { @index } else { @index + 1 }])
}

// The part of an amount for the whole leg that lies before this place, rounded down.
pub fn Place.share(self, profile: [Station], amount: i128) -> i128 {
  claim if is_on_trail(profile, self) { result == share_down(profile, self, amount) }

  if @past == 0 { return 0 }
  (from, to) = @leg(profile)
  (amount * @past).floor_div(to.distance - from.distance)
}

pub fn Place.share_rounded_up(self, profile: [Station], amount: i128) -> i128 {
  -@share(profile, -amount)
}

// The millimeters that a hiker goes up in all, between the trailhead and a station.
pub spec fn climb_to(profile: [Station], index: Int) -> Int {
  range_list(0, index).sum(at => max(profile[at + 1].elevation - profile[at].elevation, 0))
}

pub spec fn descent_to(profile: [Station], index: Int) -> Int {
  range_list(0, index).sum(at => max(profile[at].elevation - profile[at + 1].elevation, 0))
}

pub type Minutes = Decimal(3)
pub type Rate = Minutes where it >= 0, "can't be negative"

// The minutes for each kilometer, and those added for each 100 m of climb and of descent.
pub data Pace { level: Rate, climb: Rate, descent: Rate }

pub fn Pace.ignores_hills(self) -> Bool { @climb == 0 and @descent == 0 }

// A tick is the time to walk a millimeter at a thousandth of a minute per kilometer.
pub const ticks_per_minute = 1_000_000_000

// The ticks that it takes to walk between two neighboring stations, in either direction.
pub fn Pace.ticks(self, from: Station, to: Station) -> i128 {
  claim result == leg_ticks(self, from, to)

  length = i128((to.distance - from.distance).abs())
  rise = i128(to.elevation - from.elevation)

  // The rates for height are per 100 m, which is a tenth of the level rate's kilometer.
  extra = if rise > 0 { rise * @climb.units } else { -rise * @descent.units }
  length * @level.units + extra * 10
}

pub spec fn leg_ticks(pace: Pace, from: Station, to: Station) -> Int {
  claim result >= 0

  length = max(to.distance - from.distance, from.distance - to.distance)
  climb = max(to.elevation - from.elevation, 0)
  descent = max(from.elevation - to.elevation, 0)
  length * pace.level.units + 10 * climb * pace.climb.units + 10 * descent * pace.descent.units
}

test "a leg is timed by the direction in which it's walked" {
  pace = Pace { level: 12, climb: 10, descent: 2.5 }
  foot = Station { distance: 500_000, elevation: -100_000 }
  top = Station { distance: 2_500_000, elevation: 300_000 }
  expect pace.ticks(foot, top) == (24 + 40) * ticks_per_minute
  expect pace.ticks(top, foot) == (24 + 10) * ticks_per_minute
}

// Rounds distances to hundredths of a mile, without sending the hiker farther than is safe.
part of plan

const mile = 1_609_344  // In millimeters.

// The hiker can turn around here and keep the margin.
pub spec fn is_in_reach(hike: Hike, profile: [Station], place: Place) -> Bool {
  is_on_trail(profile, place) and keeps_margin(hike, homecoming(hike, profile, place))
}

// Returns each place's distance in hundredths of a mile. It's the nearest, unless walking on to
// that would eat into the margin, where it's rounded down. A few meters can bring a whole rest each
// way.
pub fn hundredths_of_a_mile(hike: Hike, profile: [Station], places: [Place]) -> List<Int> {
  proved require every at in 1..profile.size { profile[at - 1].distance <= profile[at].distance }
  proved require every place in places { is_in_reach(hike, profile, place) }

  trips = safe_trips(hike, profile)
  places.map(place => hundredths_at(place, trips, hike, profile))
}

fn hundredths_at(place: Place, trips: [Trip], hike: Hike, profile: [Station]) -> Int {
  scaled = i128(place.distance(profile)) * 100
  (below, nearest) = (Int(scaled / mile), Int((scaled + mile / 2) / mile))
  if nearest == below { return nearest }

  // The hiker stops at the trail's end, if that comes first.
  shown = Int((i128(nearest) * mile + 99) / 100)
  end = Place { index: profile.size - 1, past: 0 }
  beyond = if shown < end.distance(profile) { place_at(shown, profile) } else { end }
  if is_as_safe(beyond, place, trips, hike, profile) { nearest } else { below }
}

// Whether a hiker who turns at `beyond` keeps the margin, even by the time to turn back from
// `place`.
fn is_as_safe(beyond: Place, place: Place, trips: [Trip], hike: Hike, profile: [Station]) -> Bool {
  trip = trips.get(beyond.index) else return false
  there = times_at(beyond, trip, hike, profile)
  turn_by = minute_down(times_at(place, trips[place.index], hike, profile).last_start_home)
  there.homecoming <= hike.deadline() and turn_by.minute * ticks_per_minute <= there.last_start_home
}

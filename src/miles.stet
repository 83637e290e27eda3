// Rounds distances to hundredths of a mile, without sending the hiker farther than is safe.
part of plan

const mile = 1_609_344  // In millimeters.

// A hiker who was told of `place` can turn at `other` instead, and keeps the margin both by the
// plan and by the last minute to turn back from `place`.
spec fn can_turn_instead(other: Place, place: Place, hike: Hike, profile: [Station]) -> Bool {
  turn_by =
    (ticks(hike.sunset.minute - hike.margin) - time_home(hike, profile, place)).floor_div(ticks(1))
  is_in_reach(hike, profile, other)
    and keeps_margin(hike, ticks(turn_by) + time_home(hike, profile, other))
}

// It's safe to turn anywhere up to this many hundredths of a mile. Where several stations share the
// place's own distance, that leaves out those after it.
spec fn is_safe_up_to(hundredths: Int, place: Place, hike: Hike, profile: [Station]) -> Bool {
  every other: Place {
    if is_on_trail(profile, other)
        and distance_to(profile, other) * 100 <= hundredths * 1_609_344
        and (distance_to(profile, other) != distance_to(profile, place)
          or other.index <= place.index) {
      can_turn_instead(other, place, hike, profile)
    }
  }
}

// It's the nearest hundredth, or the one below if there's an unsafe place within a millimeter of
// the nearest, or before it.
spec fn is_nearest_if_safe(hundredths: Int, place: Place, hike: Hike, profile: [Station]) -> Bool {
  exact = distance_to(profile, place) * 100
  nearest = (2 * exact + 1_609_344).floor_div(2 * 1_609_344)
  hundredths == nearest
    or (hundredths == exact.floor_div(1_609_344) and any other: Place {
      is_on_trail(profile, other)
        and (distance_to(profile, other) - 1) * 100 < nearest * 1_609_344
        and not can_turn_instead(other, place, hike, profile)
    })
}

// Returns each place's distance in hundredths of a mile. It's the nearest, unless walking on to
// that would eat into the margin, where it's rounded down. A few meters can bring a whole rest each
// way.
pub fn hundredths_of_a_mile(hike: Hike, profile: [Station], places: [Place]) -> List<Int> {
  proved require distances_never_fall(profile)
  proved require profile.size > 0, profile[0].distance == 0
  proved require every place in places { is_in_reach(hike, profile, place) }

  claim result.size == places.size
  claim every at, place in places { is_nearest_if_safe(result[at], place, hike, profile) }
  claim every at, place in places { is_safe_up_to(result[at], place, hike, profile) }

  trips = safe_trips(hike, profile)
  places.map(place => hundredths_at(place, trips, hike, profile))
}

fn hundredths_at(place: Place, trips: [Trip], hike: Hike, profile: [Station]) -> Int {
  proved require distances_never_fall(profile)
  proved require is_in_reach(hike, profile, place), profile[0].distance == 0
  proved require are_safe_trips(trips, hike, profile)

  claim is_nearest_if_safe(result, place, hike, profile)
  claim is_safe_up_to(result, place, hike, profile)

  proof nearer_is_safe(hike, profile, place, place)
  scaled = i128(place.distance(profile)) * 100
  (below, nearest) = (Int(scaled / mile), Int((scaled + mile / 2) / mile))
  if nearest == below { return nearest }

  // The hiker stops at the trail's end, if that comes first.
  shown = Int(divide_up(i128(nearest) * mile, 100))
  end = Place { index: profile.size - 1, past: 0 }
  beyond = if shown < end.distance(profile) { place_at(shown, profile) } else { end }
  proof nearer_is_safe(hike, profile, beyond, place)
  if is_as_safe(beyond, place, trips, hike, profile) { nearest } else { below }
}

// Whether a hiker who turns at `beyond` keeps the margin, even by the time to turn back from
// `place`.
fn is_as_safe(beyond: Place, place: Place, trips: [Trip], hike: Hike, profile: [Station]) -> Bool {
  proved require is_on_trail(profile, beyond), is_in_reach(hike, profile, place)
  proved require are_safe_trips(trips, hike, profile)

  claim result == can_turn_instead(beyond, place, hike, profile)

  proof farther_is_later(hike, profile, Place { index: beyond.index, past: 0 }, beyond)
  proof ways_add_up(hike, profile, place)
  trip = trips.get(beyond.index) else return false
  there = times_at(beyond, trip, hike, profile)
  turn_by = minute_down(times_at(place, trips[place.index], hike, profile).last_start_home)
  there.homecoming <= hike.deadline() and turn_by.minute * ticks_per_minute <= there.last_start_home
}

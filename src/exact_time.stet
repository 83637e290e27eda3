// Walking times that aren't rounded at all. Part of a leg can take part of a tick, so these are
// counted in slices of a tick.
part of plan

// There's a slice for each millimeter of the place's leg. At a station, ticks needn't be cut.
spec fn slices_per_tick(profile: [Station], place: Place) -> Int {
  if place.past == 0 {
    1
  } else {
    profile[place.index + 1].distance - profile[place.index].distance
  }
}

spec fn exact_out(pace: Pace, profile: [Station], place: Place) -> Int {
  ticks_out(pace, profile, place.index) * slices_per_tick(profile, place)
    + leg_out(pace, profile, place) * place.past
}

spec fn exact_home(pace: Pace, profile: [Station], place: Place) -> Int {
  ticks_home(pace, profile, place.index) * slices_per_tick(profile, place)
    + leg_home(pace, profile, place) * place.past
}

spec fn exact_round_trip(pace: Pace, profile: [Station], place: Place) -> Int {
  exact_out(pace, profile, place) + exact_home(pace, profile, place)
}

// The walking to a place and home from it, in slices.
data ExactTrip { out: i128, home: i128, slices_per_tick: i128 }

// Takes the trip to the place's station.
fn exact_trip(place: Place, trip: Trip, pace: Pace, profile: [Station]) -> ExactTrip {
  proved require is_on_trail(profile, place), is_trip_to(place.index, trip, pace, profile)

  claim result.out == exact_out(pace, profile, place)
    and result.home == exact_home(pace, profile, place)
  claim result.slices_per_tick == slices_per_tick(profile, place) and result.slices_per_tick >= 1

  (from, to) = place.leg(profile)
  length = i128(if place.past == 0 { 1 } else { to.distance - from.distance })
  ExactTrip {
    out: trip.out * length + pace.ticks(from, to) * place.past,
    home: trip.home * length + pace.ticks(to, from) * place.past,
    slices_per_tick: length,
  }
}

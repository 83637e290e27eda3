// How much time the filter may have hidden by leveling low hills, for the warning of those.
part of plan

const minutes_worth_a_warning = 10

// Returns how much longer the walk to a place and back takes on `finer`, which is the same trail
// with lower hills left in, or none if that's too little to warn of.
pub fn minutes_leveled(pace: Pace, profile: [Station], finer: [Station], place: Place) -> i128? {
  proved require is_on_trail(profile, place), finer.size == profile.size
  proved require every at, station in profile { finer[at].distance == station.distance }

  spec longer = exact_round_trip(pace, finer, place) - exact_round_trip(pace, profile, place)
  spec minute = ticks(1) * slices_per_tick(profile, place)
  claim (result is not none) == (longer >= 10 * minute)
  claim if result is some(minutes) { (minutes - 1) * minute < longer <= minutes * minute }

  var extra: i128 = 0
  for at in 0..place.index {
    invariant extra
      == ticks_out(pace, finer, at)
        + ticks_home(pace, finer, at)
        - ticks_out(pace, profile, at)
        - ticks_home(pace, profile, at)

    extra += both_ways(pace, (finer[at], finer[at + 1]))
      - both_ways(pace, (profile[at], profile[at + 1]))
  }

  last_leg = both_ways(pace, place.leg(finer)) - both_ways(pace, place.leg(profile))
  prove longer == extra * slices_per_tick(profile, place) + last_leg * place.past
  proof rounding_is_exact(profile, place, extra, last_leg)
  if extra + place.share(profile, last_leg) < minutes_worth_a_warning * ticks_per_minute {
    return none
  }

  divide_up(extra + place.share_rounded_up(profile, last_leg), ticks_per_minute)
}

fn both_ways(pace: Pace, leg: (Station, Station)) -> i128 {
  pace.ticks(leg.0, leg.1) + pace.ticks(leg.1, leg.0)
}

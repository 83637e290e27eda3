// The times at even distances along the way to the turnaround, for the hiker to carry.
part of plan

// The times are rounded down.
pub data Row {
  place: Place,
  reach_at: ClockTime,
  turn_by: ClockTime,      // The latest time to start for home from here, freshly rested.
  homeward_at: ClockTime,  // When the hiker is here again, if they keep to the plan.
}

// Returns a row for each multiple of `spacing` meters on the way to `end`, and then one for `end`.
pub fn timetable(hike: Hike, profile: [Station], end: Place, spacing: Int) -> List<Row> {
  proved require distances_never_fall(profile)
  proved require is_safe_turnaround(hike, profile, end), profile[0].distance == 0, spacing >= 1

  // The multiples are all those above 0 and below the turnaround's whole meters.
  claim (result.size - 1) * spacing < distance_to(profile, end) / 1000 <= result.size * spacing
  claim result[result.size - 1].place == end
  claim every at in 0..result.size - 1 {
    is_last_place_at(profile, result[at].place, (at + 1) * spacing * 1000)
  }

  claim every row in result { is_timed(row, end, hike, profile) }

  // A hiker who keeps to the plan never finds that it's past the time to turn back.
  claim every row in result { is_in_order(row, hike) }

  claim every row in result { is_in_reach(hike, profile, row.place) }

  // The way home starts when the stay ends.
  claim result.last() is some(row) and row.homeward_at.minute == row.reach_at.minute + hike.stay

  trips = safe_trips(hike, profile)
  proof farther_is_later(hike, profile, Place { index: end.index, past: 0 }, end)
  multiples = (end.distance(profile) / millimeters_per_meter - 1) / spacing
  var rows = List<Row>()
  for at in 0..multiples {
    invariant rows.size == at
    invariant every i, row in rows {
      is_last_place_at(profile, row.place, (i + 1) * spacing * 1000)
    }

    invariant every row in rows { is_timed(row, end, hike, profile) and is_in_order(row, hike) }
    invariant every row in rows { is_in_reach(hike, profile, row.place) }

    place = place_at((at + 1) * spacing * millimeters_per_meter, profile)
    rows.push(row_at(place, end, trips, hike, profile))
  }

  rows.push(row_at(end, end, trips, hike, profile))
  rows
}

spec fn is_timed(row: Row, end: Place, hike: Hike, profile: [Station]) -> Bool {
  opaque

  home = time_home(hike, profile, row.place)
  0 <= arrival(hike, profile, row.place) - ticks(row.reach_at.minute) < ticks(1)
    and keeps_margin(hike, ticks(row.turn_by.minute) + home)
    and not keeps_margin(hike, ticks(row.turn_by.minute + 1) + home)
    and 0 <= homeward(hike, profile, end, row.place) - ticks(row.homeward_at.minute) < ticks(1)
}

spec fn is_in_order(row: Row, hike: Hike) -> Bool {
  row.reach_at.minute + hike.stay <= row.homeward_at.minute <= row.turn_by.minute
}

// When a hiker who stayed at `end` is back at `place`, rounded down to a tick. The walking is
// counted in ticks that are sliced for both places, so that it's exact.
spec fn homeward(hike: Hike, profile: [Station], end: Place, place: Place) -> Int {
  tick = slices_per_tick(profile, end) * slices_per_tick(profile, place)
  out = exact_out(hike.pace, profile, end) * slices_per_tick(profile, place)
  back = exact_home(hike.pace, profile, end) * slices_per_tick(profile, place)
    - exact_home(hike.pace, profile, place) * slices_per_tick(profile, end)
  rested = minutes_rested(hike.rests, way_out(hike.pace, profile, end))
    + hike.stay
    + minutes_rested(hike.rests, back.ceil_div(tick))
  ticks(hike.start.minute + rested) + (out + back).floor_div(tick)
}

fn row_at(place: Place, end: Place, trips: [Trip], hike: Hike, profile: [Station]) -> Row {
  proved require is_safe_turnaround(hike, profile, end)
  proved require is_on_trail(profile, place), is_no_farther(place, end)
  proved require are_safe_trips(trips, hike, profile), end.index < trips.size

  claim result.place == place and is_timed(result, end, hike, profile)
  claim is_in_order(result, hike) and is_in_reach(hike, profile, place)
  claim if place == end {
    result.homeward_at.minute == result.reach_at.minute + hike.stay
  }

  proof farther_is_later(hike, profile, place, end)
  proof ways_add_up(hike, profile, place)
  proof homeward_is_in_time(hike, profile, end, place)
  proof exact_times_round(hike.pace, profile, end)
  times = times_at(place, trips[place.index], hike, profile)
  here = exact_trip(place, trips[place.index], hike.pace, profile)
  far = exact_trip(end, trips[end.index], hike.pace, profile)

  // Both places can be partway along a leg, and rounding each first could lose a minute or a rest.
  tick = far.slices_per_tick * here.slices_per_tick
  out = far.out * here.slices_per_tick
  back = far.home * here.slices_per_tick - here.home * far.slices_per_tick
  rested = resting.minutes_during(hike.rests, divide_up(far.out, far.slices_per_tick))
    + hike.stay
    + resting.minutes_during(hike.rests, divide_up(back, tick))
  homeward_at = (hike.start.minute + rested) * ticks_per_minute + (out + back).floor_div(tick)
  Row {
    place,
    reach_at: minute_down(times.arrival),
    turn_by: minute_down(times.last_start_home),
    homeward_at: minute_down(homeward_at),
  }
}

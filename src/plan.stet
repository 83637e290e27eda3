// Chooses the turnaround point on an elevation profile.
import ./clock { ClockTime }
import ./walking { Pace, Station, climb_to, descent_to, leg_ticks, ticks_per_minute }

pub type Margin = Int where it >= 0, "can't be negative"  // In minutes.
pub data Hike { start: ClockTime, sunset: ClockTime, margin: Margin, pace: Pace }

// The times are whole minutes, each rounded to the safe side.
pub data Turnaround {
  index: Size,  // The station's position in the profile.
  reach_at: ClockTime,
  turn_by: ClockTime,  // The latest time to start for home.
  back_at: ClockTime,  // For a hiker who turns around without a rest.
}

spec fn ticks_out(pace: Pace, profile: [Station], index: Int) -> Int {
  range_list(0, index).sum(at => leg_ticks(pace, profile[at], profile[at + 1]))
}

spec fn ticks_home(pace: Pace, profile: [Station], index: Int) -> Int {
  range_list(0, index).sum(at => leg_ticks(pace, profile[at + 1], profile[at]))
}

// What the hiker went down is charged as a climb on the way home, and what they climbed as a
// descent.
pub proof fn way_home_is_reversed(pace: Pace, profile: [Station], index: Int) {
  require 0 <= index < profile.size
  require every at in 1..profile.size { profile[at - 1].distance <= profile[at].distance }

  spec level_ticks = (profile[index].distance - profile[0].distance) * pace.level.units
  spec up = climb_to(profile, index)
  spec down = descent_to(profile, index)
  claim ticks_out(pace, profile, index)
    == level_ticks + 10 * up * pace.climb.units + 10 * down * pace.descent.units
  claim ticks_home(pace, profile, index)
    == level_ticks + 10 * down * pace.climb.units + 10 * up * pace.descent.units

  if index > 0 { way_home_is_reversed(pace, profile, index - 1) }
}

spec fn ticks(minutes: Int) -> Int { minutes * ticks_per_minute }

spec fn arrival(hike: Hike, profile: [Station], index: Int) -> Int {
  ticks(hike.start.minute) + ticks_out(hike.pace, profile, index)
}

spec fn homecoming(hike: Hike, profile: [Station], index: Int) -> Int {
  arrival(hike, profile, index) + ticks_home(hike.pace, profile, index)
}

spec fn keeps_margin(hike: Hike, home_at: Int) -> Bool {
  home_at + ticks(hike.margin) <= ticks(hike.sunset.minute)
}

// Standing still at the trailhead isn't a hike, however many points were recorded there.
spec fn is_safe_turnaround(hike: Hike, profile: [Station], index: Int) -> Bool {
  profile[index].distance > 0 and keeps_margin(hike, homecoming(hike, profile, index))
}

// Returns the last station from which the hiker gets back with the margin intact.
pub fn last_safe_turnaround(hike: Hike, profile: [Station]) -> Turnaround? {
  claim if result is some(turn) {
    0 < turn.index < profile.size and is_safe_turnaround(hike, profile, turn.index)
  }

  claim every index in 1..profile.size {
    if is_safe_turnaround(hike, profile, index) { result is some(turn) and index <= turn.index }
  }

  // The arrival is rounded down, and the homecoming up, by less than a minute.
  claim if result is some(turn) {
    0 <= arrival(hike, profile, turn.index) - ticks(turn.reach_at.minute) < ticks(1)
      and 0 <= ticks(turn.back_at.minute) - homecoming(hike, profile, turn.index) < ticks(1)
  }

  // A hiker who goes by the times given, and rests until the last minute, still keeps the margin.
  claim if result is some(turn) {
    hike.start.minute <= turn.reach_at.minute <= turn.turn_by.minute
      and keeps_margin(hike, ticks(turn.back_at.minute))
      and keeps_margin(
        hike,
        ticks(turn.turn_by.minute) + ticks_home(hike.pace, profile, turn.index),
      )
  }

  // It's the last such minute: a hiker who leaves a minute later eats into the margin.
  claim if result is some(turn) {
    not keeps_margin(
      hike,
      ticks(turn.turn_by.minute + 1) + ticks_home(hike.pace, profile, turn.index),
    )
  }

  start = i128(hike.start.minute) * ticks_per_minute
  deadline = (i128(hike.sunset.minute) - hike.margin) * ticks_per_minute
  trips = trips_within(deadline - start, hike.pace, profile)
  index = try profile[..trips.size].find_last_where(station => station.distance > 0)
  if index == 0 { return none }
  trip = trips[index]
  Turnaround {
    index,
    reach_at: minute_down(start + trip.out),
    turn_by: minute_down(deadline - trip.home),
    back_at: minute_up(start + trip.out + trip.home),
  }
}

// The ticks that it takes to reach a station, and to walk home from it.
data Trip { out: i128, home: i128 }

// Returns the trip to each station in turn, for as long as there and back fits in the ticks
// allowed.
fn trips_within(allowed: i128, pace: Pace, profile: [Station]) -> List<Trip> {
  claim result.size <= profile.size
  claim every index, trip in result {
    trip.out == ticks_out(pace, profile, index) and trip.home == ticks_home(pace, profile, index)
  }

  claim every trip in result {
    trip.out >= 0 and trip.home >= 0 and trip.out + trip.home <= allowed
  }

  claim every index in result.size..profile.size {
    ticks_out(pace, profile, index) + ticks_home(pace, profile, index) > allowed
  }

  if profile.is_empty() or allowed < 0 { return [] }
  var trips: List<Trip> = [Trip { out: 0, home: 0 }]
  for index in 1..profile.size {
    so_far = trips[index - 1]
    out = pace.ticks(profile[index - 1], profile[index])
    home = pace.ticks(profile[index], profile[index - 1])

    // Subtracting can't overflow here, as adding could. Every later station is too far as well.
    if out > allowed - so_far.out - so_far.home - home { break }
    trips.push(Trip { out: so_far.out + out, home: so_far.home + home })
  }

  trips
}

fn minute_down(since_midnight: i128) -> ClockTime {
  ClockTime { minute: Int(since_midnight / ticks_per_minute) }
}

fn minute_up(since_midnight: i128) -> ClockTime {
  minute_down(since_midnight + ticks_per_minute - 1)
}

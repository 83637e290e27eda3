// Chooses the turnaround on an elevation profile. Its parts work out the rest of the answer.
part exact_time, timetable, miles, low_hills, proofs/plan

import ./clock { ClockTime }
import ./resting { Rests, minutes_rested }
import ./walking {
  Pace, Place, Station, climb_to, descent_to, distance_to, distances_never_fall, is_last_place_at,
  is_on_trail, leg_ticks, millimeters_per_meter, place_at, share_down, share_up, ticks_per_minute,
}

pub type Margin = Int where it >= 0, "can't be negative"  // In minutes.
pub type Stay = Int where 0 <= it <= 24 * 60              // The minutes spent at the turnaround.

pub data Hike {
  start: ClockTime,
  sunset: ClockTime,
  margin: Margin,
  pace: Pace,
  rests: Rests? = none,
  stay: Stay = 0,
}

// The times are whole minutes, each rounded to the safe side.
pub data Turnaround {
  place: Place,
  reach_at: ClockTime,
  turn_by: ClockTime,  // The latest time to start for home.
  back_at: ClockTime,  // For a hiker who starts for home when the stay ends.
  rested: Int,         // The minutes of all the rests and the stay.
}

spec fn ticks_out(pace: Pace, profile: [Station], index: Int) -> Int {
  range_list(0, index).sum(at => leg_ticks(pace, profile[at], profile[at + 1]))
}

spec fn ticks_home(pace: Pace, profile: [Station], index: Int) -> Int {
  range_list(0, index).sum(at => leg_ticks(pace, profile[at + 1], profile[at]))
}

// What the hiker went down is charged as a climb on the way home, and what they climbed as a
// descent.
pub proof fn way_home_is_reversed(pace: Pace, profile: [Station], index: Int) {
  require 0 <= index < profile.size
  require distances_never_fall(profile)

  spec level_ticks = (profile[index].distance - profile[0].distance) * pace.level.units
  spec up = climb_to(profile, index)
  spec down = descent_to(profile, index)
  claim ticks_out(pace, profile, index)
    == level_ticks + 10 * up * pace.climb.units + 10 * down * pace.descent.units
  claim ticks_home(pace, profile, index)
    == level_ticks + 10 * down * pace.climb.units + 10 * up * pace.descent.units

  if index > 0 { way_home_is_reversed(pace, profile, index - 1) }
}

spec fn ticks(minutes: Int) -> Int { minutes * ticks_per_minute }

// The whole of the leg that a place is on, walked out, and walked home.
spec fn leg_out(pace: Pace, profile: [Station], place: Place) -> Int {
  if place.past == 0 {
    0
  } else {
    leg_ticks(pace, profile[place.index], profile[place.index + 1])
  }
}

spec fn leg_home(pace: Pace, profile: [Station], place: Place) -> Int {
  if place.past == 0 {
    0
  } else {
    leg_ticks(pace, profile[place.index + 1], profile[place.index])
  }
}

// The walking alone, rounded up to a tick.
spec fn way_out(pace: Pace, profile: [Station], place: Place) -> Int {
  ticks_out(pace, profile, place.index) + share_up(profile, place, leg_out(pace, profile, place))
}

spec fn way_home(pace: Pace, profile: [Station], place: Place) -> Int {
  ticks_home(pace, profile, place.index) + share_up(profile, place, leg_home(pace, profile, place))
}

// In minutes. Each way counts its walking from 0.
spec fn rests_and_stay(hike: Hike, profile: [Station], place: Place) -> Int {
  minutes_rested(hike.rests, way_out(hike.pace, profile, place))
    + hike.stay
    + minutes_rested(hike.rests, way_home(hike.pace, profile, place))
}

// Part of a leg can take part of a tick. These three round it the way that their minutes are
// rounded, so they compare with a whole minute just as the exact times do.
spec fn arrival(hike: Hike, profile: [Station], place: Place) -> Int {
  ticks(hike.start.minute + minutes_rested(hike.rests, way_out(hike.pace, profile, place)))
    + ticks_out(hike.pace, profile, place.index)
    + share_down(profile, place, leg_out(hike.pace, profile, place))
}

spec fn time_home(hike: Hike, profile: [Station], place: Place) -> Int {
  walked = way_home(hike.pace, profile, place)
  walked + ticks(minutes_rested(hike.rests, walked))
}

spec fn homecoming(hike: Hike, profile: [Station], place: Place) -> Int {
  leg = leg_out(hike.pace, profile, place) + leg_home(hike.pace, profile, place)
  ticks(hike.start.minute + rests_and_stay(hike, profile, place))
    + ticks_out(hike.pace, profile, place.index)
    + ticks_home(hike.pace, profile, place.index)
    + share_up(profile, place, leg)
}

spec fn keeps_margin(hike: Hike, home_at: Int) -> Bool {
  home_at + ticks(hike.margin) <= ticks(hike.sunset.minute)
}

// The hiker can turn around here and keep the margin.
pub spec fn is_in_reach(hike: Hike, profile: [Station], place: Place) -> Bool {
  is_on_trail(profile, place) and keeps_margin(hike, homecoming(hike, profile, place))
}

spec fn is_station_or_whole_meter(profile: [Station], place: Place) -> Bool {
  is_on_trail(profile, place) and (place.past == 0 or distance_to(profile, place) % 1000 == 0)
}

// Less than a meter isn't a hike, however many points were recorded there.
pub spec fn is_safe_turnaround(hike: Hike, profile: [Station], place: Place) -> Bool {
  is_station_or_whole_meter(profile, place)
    and distance_to(profile, place) >= 1000
    and keeps_margin(hike, homecoming(hike, profile, place))
}

// Returns the last station or whole meter from which the hiker gets back with the margin intact.
pub fn last_safe_turnaround(hike: Hike, profile: [Station]) -> Turnaround? {
  proved require distances_never_fall(profile)

  claim if result is some(turn) { is_safe_turnaround(hike, profile, turn.place) }

  claim every place: Place {
    if is_safe_turnaround(hike, profile, place) {
      result is some(turn)
        and place.index <= turn.place.index
        and distance_to(profile, place) <= distance_to(profile, turn.place)
    }
  }

  // The arrival is rounded down, and the homecoming up, by less than a minute.
  claim if result is some(turn) {
    0 <= arrival(hike, profile, turn.place) - ticks(turn.reach_at.minute) < ticks(1)
      and 0 <= ticks(turn.back_at.minute) - homecoming(hike, profile, turn.place) < ticks(1)
  }

  // A hiker who goes by the times given, and stays until the last minute, still keeps the margin.
  claim if result is some(turn) {
    hike.start.minute <= turn.reach_at.minute <= turn.turn_by.minute - hike.stay
      and keeps_margin(hike, ticks(turn.back_at.minute))
      and keeps_margin(hike, ticks(turn.turn_by.minute) + time_home(hike, profile, turn.place))
  }

  // It's the last such minute: a hiker who leaves a minute later eats into the margin.
  claim if result is some(turn) {
    not keeps_margin(hike, ticks(turn.turn_by.minute + 1) + time_home(hike, profile, turn.place))
  }

  claim if result is some(turn) { turn.rested == rests_and_stay(hike, profile, turn.place) }

  trips = safe_trips(hike, profile)
  prove every other: Place {
    if is_safe_turnaround(hike, profile, other) { other.index < trips.size }
  } by {
    if is_on_trail(profile, other) {
      farther_is_later(hike, profile, Place { index: other.index, past: 0 }, other)
    }
  }

  trip = try trips.last()
  place = farthest_from(trips.size - 1, trip, hike, profile)
  if place.distance(profile) < walking.shortest_hike { return none }
  times = times_at(place, trip, hike, profile)
  proof ways_add_up(hike, profile, place)
  Turnaround {
    place,
    reach_at: minute_down(times.arrival),
    turn_by: minute_down(times.last_start_home),
    back_at: minute_up(times.homecoming),
    rested: Int(times.minutes_rested),
  }
}

fn Hike.deadline(self) -> i128 { (i128(@sunset.minute) - @margin) * ticks_per_minute }

// The day of a hiker who turns around at some place. The first three are ticks since midnight.
data Times { arrival: i128, last_start_home: i128, homecoming: i128, minutes_rested: i128 }

// Takes the trip to the place's station.
fn times_at(place: Place, trip: Trip, hike: Hike, profile: [Station]) -> Times {
  proved require is_on_trail(profile, place), is_trip_to(place.index, trip, hike.pace, profile)

  claim result.arrival == arrival(hike, profile, place)
  claim result.last_start_home == hike.deadline() - time_home(hike, profile, place)
  claim result.homecoming == homecoming(hike, profile, place)
  claim result.minutes_rested == rests_and_stay(hike, profile, place)

  (from, to) = place.leg(profile)
  (out, home) = (hike.pace.ticks(from, to), hike.pace.ticks(to, from))
  walk_home = trip.home + place.share_rounded_up(profile, home)
  rest_out = resting.minutes_during(hike.rests, trip.out + place.share_rounded_up(profile, out))
  rest_home = resting.minutes_during(hike.rests, walk_home)
  rested = rest_out + hike.stay + rest_home
  round_trip = trip.out + trip.home + place.share_rounded_up(profile, out + home)
  Times {
    arrival: (hike.start.minute + rest_out) * ticks_per_minute
      + trip.out
      + place.share(profile, out),
    last_start_home: hike.deadline() - walk_home - rest_home * ticks_per_minute,
    homecoming: (hike.start.minute + rested) * ticks_per_minute + round_trip,
    minutes_rested: rested,
  }
}

// Goes on from the last station that's safe to the last whole meter of its leg that's safe. If
// there isn't one, it stays at the station.
fn farthest_from(index: Size, trip: Trip, hike: Hike, profile: [Station]) -> Place {
  proved require index < profile.size, is_trip_to(index, trip, hike.pace, profile)

  claim result.index == index and is_station_or_whole_meter(profile, result)
  claim result.past == 0 or keeps_margin(hike, homecoming(hike, profile, result))
  claim every other: Place {
    if other.index == index
        and is_station_or_whole_meter(profile, other)
        and keeps_margin(hike, homecoming(hike, profile, other)) {
      other.past <= result.past
    }
  }

  var farthest = Place { index, past: 0 }
  from = profile[index]
  to = profile.get(index + 1) else return farthest

  // There's no time for even a millimeter. Past this test, adding the two ways can't overflow.
  (out, home) = (hike.pace.ticks(from, to), hike.pace.ticks(to, from))
  if out > hike.deadline() * (to.distance - from.distance) - home {
    prove every other: Place {
      if other.index == index and is_on_trail(profile, other) and other.past > 0 {
        not keeps_margin(hike, homecoming(hike, profile, other))
      }
    } by {
      too_slow_to_start(hike, profile, other, hike.deadline())
    }

    return farthest
  }

  // Each rest makes the time jump, but going farther never gets the hiker back sooner.
  var low = from.distance / millimeters_per_meter + 1
  var high = to.distance.ceil_div(millimeters_per_meter)
  while low < high {
    invariant from.distance < low * 1000 and (high - 1) * 1000 < to.distance
    invariant (low - 1) * 1000 <= distance_to(profile, farthest)
    invariant every other: Place {
      if other.index == index
          and is_on_trail(profile, other)
          and other.past > 0
          and keeps_margin(hike, homecoming(hike, profile, other)) {
        distance_to(profile, other) < high * 1000
      }
    }

    meter = low + (high - low) / 2
    place = Place { index, past: meter * millimeters_per_meter - from.distance }
    if times_at(place, trip, hike, profile).homecoming <= hike.deadline() {
      farthest = place
      low = meter + 1
    } else {
      prove every other: Place {
        if other.index == index and is_on_trail(profile, other) and other.past >= place.past {
          homecoming(hike, profile, place) <= homecoming(hike, profile, other)
        }
      } by {
        farther_is_later(hike, profile, place, other)
      }

      high = meter
    }
  }

  farthest
}

// The ticks of walking that it takes to reach a station, and to get home from it.
data Trip { out: i128, home: i128 }

spec fn is_trip_to(index: Int, trip: Trip, pace: Pace, profile: [Station]) -> Bool {
  trip.out == ticks_out(pace, profile, index) and trip.home == ticks_home(pace, profile, index)
}

// They're the trips to just those stations that are in reach, which come first.
spec fn are_safe_trips(trips: [Trip], hike: Hike, profile: [Station]) -> Bool {
  trips.size <= profile.size
    and (every index, trip in trips { is_trip_to(index, trip, hike.pace, profile) })
    and every index in 0..profile.size {
      (index < trips.size) == is_in_reach(hike, profile, Place { index, past: 0 })
    }
}

// Returns the trip to each station in turn, for as long as it's safe to turn around there.
fn safe_trips(hike: Hike, profile: [Station]) -> List<Trip> {
  claim are_safe_trips(result, hike, profile)

  allowed = hike.deadline() - i128(hike.start.minute + hike.stay) * ticks_per_minute
  prove every far in 0..profile.size {
    every near in 0..=far {
      homecoming(hike, profile, Place { index: near, past: 0 })
        <= homecoming(hike, profile, Place { index: far, past: 0 })
    }
  } by {
    farther_is_later(hike, profile, Place { index: near, past: 0 }, Place { index: far, past: 0 })
  }

  if profile.is_empty() or allowed < 0 { return [] }
  var trips: List<Trip> = [Trip { out: 0, home: 0 }]
  for index in 1..profile.size {
    so_far = trips[index - 1]
    out = hike.pace.ticks(profile[index - 1], profile[index])
    home = hike.pace.ticks(profile[index], profile[index - 1])

    // Subtracting can't overflow here, as adding could. Every later station is too far as well.
    if out > allowed - so_far.out - so_far.home - home { break }
    trip = Trip { out: so_far.out + out, home: so_far.home + home }
    rested =
      resting.minutes_during(hike.rests, trip.out) + resting.minutes_during(hike.rests, trip.home)
    if trip.out + trip.home + rested * ticks_per_minute > allowed { break }
    trips.push(trip)
  }

  trips
}

fn minute_down(since_midnight: i128) -> ClockTime {
  ClockTime { minute: Int(since_midnight / ticks_per_minute) }
}

fn minute_up(since_midnight: i128) -> ClockTime {
  ClockTime { minute: Int(divide_up(since_midnight, ticks_per_minute)) }
}

// Rounds up, as `ceil_div` does for an Int. An i128 doesn't have that.
fn divide_up(amount: i128, divisor: i128) -> i128 {
  claim if divisor > 0 { (result - 1) * divisor < amount <= result * divisor }

  -(-amount).floor_div(divisor)
}

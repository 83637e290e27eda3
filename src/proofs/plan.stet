// The lemmas behind the claims of plan.stet and its parts.
part of plan

spec fn is_no_farther(near: Place, far: Place) -> Bool {
  near.index < far.index or (near.index == far.index and near.past <= far.past)
}

// Going farther never makes any of the times shorter, even though each rest makes them jump.
proof fn farther_is_later(hike: Hike, profile: [Station], near: Place, far: Place) {
  require is_on_trail(profile, near), is_on_trail(profile, far), is_no_farther(near, far)

  claim way_home(hike.pace, profile, near) <= way_home(hike.pace, profile, far)
  claim arrival(hike, profile, near) <= arrival(hike, profile, far)
  claim homecoming(hike, profile, near) <= homecoming(hike, profile, far)

  spec pace = hike.pace
  spec (near_out, near_home) = (leg_out(pace, profile, near), leg_home(pace, profile, near))
  spec (far_out, far_home) = (leg_out(pace, profile, far), leg_home(pace, profile, far))

  // Each place's times lie between those of the stations on either side of it.
  share_is_within(profile, far, far_out)
  share_is_within(profile, far, far_home)
  share_is_within(profile, far, far_out + far_home)
  share_is_within(profile, near, near_out)
  share_is_within(profile, near, near_home)
  if near.index < far.index {
    // The way to the far place has the whole of the near one's leg.
    legs_add_up(pace, profile, near.index, far.index)
  } else if near.past > 0 {
    share_grows(profile, near, far, far_out)
    share_grows(profile, near, far, far_home)

    // The round trip is rounded as one, so it needs its own step.
    share_grows(profile, near, far, far_out + far_home)
  }

  resting.longer_rests_more(hike.rests, way_out(pace, profile, near), way_out(pace, profile, far))
  resting.longer_rests_more(hike.rests, way_home(pace, profile, near), way_home(pace, profile, far))
}

proof fn share_is_within(profile: [Station], place: Place, amount: Int) {
  require is_on_trail(profile, place), amount >= 0

  claim 0 <= share_down(profile, place, amount) <= share_up(profile, place, amount) <= amount
  claim if place.past == 0 { share_up(profile, place, amount) == 0 }
}

proof fn share_grows(profile: [Station], near: Place, far: Place, amount: Int) {
  require near.index == far.index, near.past <= far.past, amount >= 0

  claim share_down(profile, near, amount) <= share_down(profile, far, amount)
  claim share_up(profile, near, amount) <= share_up(profile, far, amount)
}

proof fn legs_add_up(pace: Pace, profile: [Station], near: Int, far: Int) {
  require 0 <= near < far < profile.size

  claim ticks_out(pace, profile, near) + leg_ticks(pace, profile[near], profile[near + 1])
    <= ticks_out(pace, profile, far)
  claim ticks_home(pace, profile, near) + leg_ticks(pace, profile[near + 1], profile[near])
    <= ticks_home(pace, profile, far)

  if far > near + 1 { legs_add_up(pace, profile, near, far - 1) }
}

// Rounding the two ways apart never puts the time to turn back before the end of the stay.
proof fn ways_add_up(hike: Hike, profile: [Station], place: Place) {
  require is_on_trail(profile, place)

  claim ticks(hike.start.minute) <= arrival(hike, profile, place)
  claim arrival(hike, profile, place) + ticks(hike.stay) + time_home(hike, profile, place)
    <= homecoming(hike, profile, place)

  spec (out, home) = (leg_out(hike.pace, profile, place), leg_home(hike.pace, profile, place))
  prove share_down(profile, place, out) + share_up(profile, place, home)
    <= share_up(profile, place, out + home)
}

// A hiker who keeps to the plan is back at a place in time to start afresh from it.
proof fn homeward_is_in_time(hike: Hike, profile: [Station], end: Place, place: Place) {
  require is_on_trail(profile, place), is_on_trail(profile, end), is_no_farther(place, end)

  spec there = homeward(hike, profile, end, place)
  claim arrival(hike, profile, end) + ticks(hike.stay) <= there
  claim there + time_home(hike, profile, place) <= homecoming(hike, profile, end)
  claim if place == end { there == arrival(hike, profile, end) + ticks(hike.stay) }

  spec pace = hike.pace
  spec (p, q) = (slices_per_tick(profile, end), slices_per_tick(profile, place))
  spec (out, home) = (exact_out(pace, profile, end), exact_home(pace, profile, end))
  spec left = exact_home(pace, profile, place)
  exact_times_round(pace, profile, end)
  exact_times_round(pace, profile, place)
  nearer_is_shorter(pace, profile, place, end)
  fractions_round(out, home, p, left, q)
  resting.a_break_saves_rests(
    hike.rests,
    (home * q - left * p).ceil_div(p * q),
    left.ceil_div(q),
    home.ceil_div(p),
  )
}

// The times that the other specs use are the exact ones, rounded to a tick.
proof fn exact_times_round(pace: Pace, profile: [Station], place: Place) {
  require is_on_trail(profile, place)

  spec tick = slices_per_tick(profile, place)
  spec (out, home) = (exact_out(pace, profile, place), exact_home(pace, profile, place))
  spec (last_out, last_home) = (leg_out(pace, profile, place), leg_home(pace, profile, place))
  claim tick >= 1 and out >= 0 and home >= 0
  claim out.ceil_div(tick) == way_out(pace, profile, place)
  claim home.ceil_div(tick) == way_home(pace, profile, place)
  claim out.floor_div(tick)
    == ticks_out(pace, profile, place.index) + share_down(profile, place, last_out)
  claim (out + home).ceil_div(tick)
    == ticks_out(pace, profile, place.index)
      + ticks_home(pace, profile, place.index)
      + share_up(profile, place, last_out + last_home)

  whole_ticks_stay(ticks_out(pace, profile, place.index), last_out * place.past, tick)
  whole_ticks_stay(ticks_home(pace, profile, place.index), last_home * place.past, tick)
  whole_ticks_stay(
    ticks_out(pace, profile, place.index) + ticks_home(pace, profile, place.index),
    (last_out + last_home) * place.past,
    tick,
  )
}

proof fn whole_ticks_stay(whole: Int, extra: Int, tick: Int) {
  require tick >= 1

  claim (whole * tick + extra).floor_div(tick) == whole + extra.floor_div(tick)
  claim (whole * tick + extra).ceil_div(tick) == whole - (-extra).floor_div(tick)
}

proof fn nearer_is_shorter(pace: Pace, profile: [Station], near: Place, far: Place) {
  require is_on_trail(profile, near), is_on_trail(profile, far), is_no_farther(near, far)

  claim exact_home(pace, profile, near) * slices_per_tick(profile, far)
    <= exact_home(pace, profile, far) * slices_per_tick(profile, near)

  if near.index < far.index or near.past == 0 {
    if near.index < far.index { legs_add_up(pace, profile, near.index, far.index) }
    spec between = ticks_home(pace, profile, far.index)
    prove exact_home(pace, profile, near) <= between * slices_per_tick(profile, near)
    prove between * slices_per_tick(profile, far) <= exact_home(pace, profile, far)
  }
}

// The way out takes out / p, the way home takes home / p, and left / q of that is still to come.
proof fn fractions_round(out: Int, home: Int, p: Int, left: Int, q: Int) {
  require p >= 1, q >= 1, left * p <= home * q

  spec back = home * q - left * p
  spec walked = (out * q + back).floor_div(p * q)
  claim out.floor_div(p) <= walked
  claim if back == 0 { walked == out.floor_div(p) and back.ceil_div(p * q) == 0 }
  claim walked + left.ceil_div(q) <= (out + home).ceil_div(p)
  claim back.ceil_div(p * q) + left.ceil_div(q) <= home.ceil_div(p) + 1
  claim left.ceil_div(q) <= home.ceil_div(p)
  claim if left >= 0 { back.ceil_div(p * q) <= home.ceil_div(p) }

  difference_rounds(out + home, p, left, q)
  difference_rounds(home, p, left, q)
}

proof fn difference_rounds(whole: Int, p: Int, left: Int, q: Int) {
  require p >= 1, q >= 1

  spec exact = whole * q - left * p
  spec rounded = whole.ceil_div(p) - left.ceil_div(q)
  claim exact.floor_div(p * q) <= rounded and exact.ceil_div(p * q) <= rounded + 1

  prove whole * q <= whole.ceil_div(p) * p * q
  prove left * p > (left.ceil_div(q) - 1) * q * p
}

// If one millimeter of a leg takes until past the deadline, no place along it is safe.
proof fn too_slow_to_start(hike: Hike, profile: [Station], place: Place, deadline: Int) {
  require is_on_trail(profile, place), place.past > 0

  spec leg = leg_out(hike.pace, profile, place) + leg_home(hike.pace, profile, place)
  claim if leg > deadline * slices_per_tick(profile, place) {
    homecoming(hike, profile, place) > deadline
  }

  prove share_up(profile, place, leg) * slices_per_tick(profile, place) >= leg * place.past
}

// If a hiker who was told of `place` can turn at `far`, they can turn anywhere before it.
proof fn nearer_is_safe(hike: Hike, profile: [Station], far: Place, place: Place) {
  require distances_never_fall(profile)
  require is_on_trail(profile, far), is_on_trail(profile, place)

  claim every near: Place {
    if is_on_trail(profile, near)
        and (distance_to(profile, near) < distance_to(profile, far) or is_no_farther(near, far))
        and can_turn_instead(far, place, hike, profile) {
      can_turn_instead(near, place, hike, profile)
    }
  } by {
    if is_on_trail(profile, near) and is_no_farther(near, far) {
      farther_is_later(hike, profile, near, far)
      resting.longer_rests_more(
        hike.rests,
        way_home(hike.pace, profile, near),
        way_home(hike.pace, profile, far),
      )
    }
  }
}

// A rounded share compares with a whole number of minutes just as the exact one does.
proof fn rounding_is_exact(profile: [Station], place: Place, whole: Int, leg: Int) {
  require is_on_trail(profile, place)

  spec exact = whole * slices_per_tick(profile, place) + leg * place.past
  spec minute = ticks(1) * slices_per_tick(profile, place)
  spec minutes = (whole + share_up(profile, place, leg)).ceil_div(ticks(1))
  claim (whole + share_down(profile, place, leg) >= ticks(10)) == (exact >= 10 * minute)
  claim (minutes - 1) * minute < exact <= minutes * minute
}

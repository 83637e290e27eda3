// How long a hiker rests on one way, which is either the way out or the way home.
import ./walking { ticks_per_minute }

pub type Span = Int where 1 <= it <= 24 * 60  // In minutes.

// A rest of `length` after each `interval` of walking.
pub data Rests { length: Span, interval: Span }

// The minutes of rest before the end of a walk of so many ticks. A rest that falls due just at its
// end isn't one of them, so a walk that has part of a tick can be rounded up.
pub spec fn minutes_rested(rests: Rests?, walked: Int) -> Int {
  claim result >= 0

  some(Rests { length, interval }) = rests else return 0
  stretches = walked.ceil_div(interval * ticks_per_minute)
  max(stretches - 1, 0) * length
}

// A way has its nth rest exactly when there's more walking to do after n intervals.
pub proof fn rests_fall_due(rests: Rests, walked: Int, nth: Int) {
  require nth >= 1

  claim (minutes_rested(rests, walked) >= nth * rests.length)
    == (walked > nth * rests.interval * ticks_per_minute)
}

pub proof fn longer_rests_more(rests: Rests?, shorter: Int, longer: Int) {
  require shorter <= longer

  claim minutes_rested(rests, shorter) <= minutes_rested(rests, longer)
}

// Counting from 0 again partway never adds a rest, even if both parts are rounded up.
pub proof fn a_break_saves_rests(rests: Rests?, first: Int, second: Int, whole: Int) {
  require first <= whole, second <= whole, first + second <= whole + 1

  claim minutes_rested(rests, first) + minutes_rested(rests, second) <= minutes_rested(rests, whole)
}

pub fn minutes_during(rests: Rests?, walked: i128) -> i128 {
  claim result == minutes_rested(rests, walked)

  some(Rests { length, interval }) = rests else return 0
  if walked <= 0 { return 0 }
  (walked - 1) / (interval * ticks_per_minute) * length
}

test "a rest that falls due at the end of a way isn't taken" {
  hourly = Rests { length: 10, interval: 60 }
  expect minutes_during(hourly, 0) == 0
  expect minutes_during(hourly, 60 * ticks_per_minute) == 0
  expect minutes_during(hourly, 120 * ticks_per_minute) == 10
  expect minutes_during(hourly, 120 * ticks_per_minute + 1) == 20
  expect minutes_during(none, 120 * ticks_per_minute + 1) == 0
}

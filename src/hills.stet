// Takes the jitter out of recorded elevations, and leaves the hills at their full height.
//
// The trail is taken to keep rising until it has dropped `min_hill` below its highest point so far,
// and to keep falling until it has risen that much. Smaller reversals are leveled. An average would
// shave the top off every real hill, and how much would depend on how often the points were
// recorded.
import ./walking { Elevation }

part proofs/hills

pub type Height = Int where it >= 1  // In millimeters.

type Direction = up | down

// How far `to` lies beyond `from` in this direction, which is negative if it lies behind.
fn Direction.progress(self, from: Elevation, to: Elevation) -> Int {
  match self {
    :up => to - from
    :down => from - to
  }
}

table Direction.opposite(self) -> Direction {
  :up   => :down
  :down => :up
}

spec fn are_close(a: Int, b: Int, min_hill: Int) -> Bool { -min_hill < a - b < min_hill }

spec fn is_all_jitter(recorded: [Elevation], min_hill: Int) -> Bool {
  every a in recorded {
    every b in recorded { are_close(a, b, min_hill) }
  }
}

// The height gained in this direction. The claims don't use `progress`, so a slip there shows.
spec fn gain(direction: Direction, from: Int, to: Int) -> Int {
  if direction is :up { to - from } else { from - to }
}

spec fn never_reverses(levels: [Elevation], direction: Direction, from: Int, to: Int) -> Bool {
  0 <= from <= to < levels.size
    and every at in from + 1..=to { gain(direction, levels[at - 1], levels[at]) >= 0 }
}

// The levels run from one recorded height to another, a real hill away, with no ups and downs.
spec fn is_real_slope(
  recorded: [Elevation],
  min_hill: Int,
  levels: [Elevation],
  direction: Direction,
  from: Int,
  to: Int,
) -> Bool {
  never_reverses(levels, direction, from, to)
    and to < recorded.size
    and levels[from] == recorded[from]
    and levels[to] == recorded[to]
    and gain(direction, recorded[from], recorded[to]) >= min_hill
}

// The step to `at` from the point before it is part of a real slope.
spec fn is_real_step(recorded: [Elevation], min_hill: Int, levels: [Elevation], at: Int) -> Bool {
  any direction: Direction {
    any from in 0..at {
      any to in at..levels.size {
        is_real_slope(recorded, min_hill, levels, direction, from, to)
      }
    }
  }
}

// The recording gains a real hill between two points, and stays between their heights on the way.
spec fn is_hill(
  recorded: [Elevation],
  min_hill: Int,
  direction: Direction,
  from: Int,
  to: Int,
) -> Bool {
  0 <= from < to < recorded.size
    and gain(direction, recorded[from], recorded[to]) >= min_hill
    and every at in from..to {
      gain(direction, recorded[from], recorded[at]) >= 0
        and gain(direction, recorded[at], recorded[to]) >= 0
    }
}

// The levels count from this point's recorded height. If it's partway along a longer slope, they
// may do so from an earlier point that's further back.
spec fn counts_from(
  recorded: [Elevation],
  levels: [Elevation],
  direction: Direction,
  from: Int,
) -> Bool {
  from < recorded.size and any foot in 0..=from {
    never_reverses(levels, direction, foot, from)
      and gain(direction, levels[foot], recorded[from]) >= 0
  }
}

pub fn without_jitter(recorded: [Elevation], min_hill: Height) -> List<Elevation> {
  claim result.size == recorded.size

  // No point moves by as much as the smallest hill, so the error never builds up along the trail.
  claim every at in 0..recorded.size { are_close(result[at], recorded[at], min_hill) }

  // A recording that's all jitter comes out level.
  claim if every a in recorded {
    every b in recorded { are_close(a, b, min_hill) }
  } {
    every level in result { level == recorded[0] }
  }

  // Jitter adds nothing on a hilly track either: each step up or down is part of a real slope.
  claim every at in 1..result.size {
    result[at] == result[at - 1] or is_real_step(recorded, min_hill, result, at)
  }

  // Nothing is shaved off either end of a real hill, whether it's walked up or down.
  claim every direction: Direction {
    every to in 0..recorded.size {
      every from in 0..to {
        if is_hill(recorded, min_hill, direction, from, to) {
          counts_from(recorded, result, direction, from) and result[to] == recorded[to]
        }
      }
    }
  }

  if recorded.is_empty() { return [] }
  slope = first_slope(recorded, min_hill) else return List.filled(recorded.size, recorded[0])
  var direction = slope.direction, level = recorded[slope.start]
  var levels: List<Elevation> = List.filled(slope.start + 1, level)
  spec var foot = slope.start  // Where the current slope began.
  for at in slope.start + 1..recorded.size {
    invariant levels.size <= at
    invariant every i in 0..levels.size { are_close(levels[i], recorded[i], min_hill) }
    invariant every i in levels.size..at { -min_hill < direction.progress(level, recorded[i]) < 0 }

    // The current slope runs one way between two recorded heights, and is real or soon will be.
    invariant never_reverses(levels, direction, foot, levels.size - 1)
    invariant levels[foot] == recorded[foot]
    invariant level == levels[levels.size - 1] and level == recorded[levels.size - 1]
    invariant if at <= slope.end {
      foot == slope.start and direction == slope.direction
    } else {
      gain(direction, recorded[foot], level) >= min_hill
    }

    invariant every i in foot..levels.size {
      gain(direction, recorded[foot], recorded[i]) >= 0
        and gain(direction, recorded[i], levels[i]) >= 0
        and gain(direction, recorded[i], level) >= 0
    }

    // The claims hold for the slopes that are finished.
    invariant are_real_steps(recorded, min_hill, levels, foot)
      and keeps_feet(recorded, min_hill, levels, foot)
    invariant keeps_tops(recorded, min_hill, levels, at)

    progress = direction.progress(level, recorded[at])

    // It's too soon to tell whether a small reversal is jitter or the start of the next slope.
    if -min_hill < progress < 0 { continue }
    if progress < 0 {
      proof slope_is_done(recorded, min_hill, levels, direction, foot)
      proof feet_are_done(recorded, min_hill, levels, direction, foot, levels.size)
      spec foot = levels.size - 1
      direction = direction.opposite()
    }

    spec before = levels

    // Either way, the points that were waiting belong to the slope that this point is on.
    for next in levels.size..at + 1 {
      invariant every i in next..=at { direction.progress(level, recorded[i]) > -min_hill }
      invariant levels.size == next and before.is_prefix_of(levels)
      invariant never_reverses(levels, direction, foot, next - 1) and level == levels[next - 1]
      invariant gain(direction, level, recorded[at]) >= 0
      invariant if next > at { level == recorded[at] }

      if direction.progress(level, recorded[next]) > 0 { level = recorded[next] }
      levels.push(level)
    }

    proof steps_stay_real(recorded, min_hill, before, levels, foot)
    proof feet_stay_kept(recorded, min_hill, before, levels, foot)
  }

  proof slope_is_done(recorded, min_hill, levels, direction, foot)
  levels.grow_to(recorded.size, level)
  proof feet_are_done(recorded, min_hill, levels, direction, foot, levels.size)
  levels
}

// All that's climbed, or all that's descended, between the first point and this one.
spec fn total_gain(levels: [Elevation], direction: Direction, to: Int) -> Int {
  range_list(0, to).sum(at => max(gain(direction, levels[at], levels[at + 1]), 0))
}

// A hiker who turns around anywhere is charged in full for any real rise or fall that lies behind,
// whatever its shape.
pub proof fn no_hill_is_undercharged(
  recorded: [Elevation],
  min_hill: Height,
  direction: Direction,
  from: Int,
  to: Int,
) {
  require 0 <= from < to < recorded.size
  require gain(direction, recorded[from], recorded[to]) >= min_hill

  claim total_gain(without_jitter(recorded, min_hill), direction, to)
    >= gain(direction, recorded[from], recorded[to])

  levels = without_jitter(recorded, min_hill)
  kept_hills_are_charged(recorded, min_hill, levels, direction, from, to)
}

// On ground that only rises, readings that are off by less than half a hill never invent a descent,
// and likewise on ground that only falls.
pub proof fn noise_invents_no_hill(
  ground: [Elevation],
  recorded: [Elevation],
  min_hill: Height,
  direction: Direction,
) {
  require recorded.size == ground.size, never_reverses(ground, direction, 0, ground.size - 1)
  require every at in 0..ground.size { are_close(2 * recorded[at], 2 * ground[at], min_hill) }

  claim never_reverses(without_jitter(recorded, min_hill), direction, 0, ground.size - 1)

  prove every to in 0..ground.size {
    every from in 0..to { gain(direction, ground[from], ground[to]) >= 0 }
  }
}

// By the point `end`, the slope is high enough to be real.
data Slope { start: Size, end: Size, direction: Direction }

// Returns where the first real rise or fall begins, or none if there isn't one.
fn first_slope(recorded: [Elevation], min_hill: Height) -> Slope? {
  require not recorded.is_empty()

  claim if result is some(slope) {
    slope.start < slope.end < recorded.size
      and gain(slope.direction, recorded[slope.start], recorded[slope.end]) >= min_hill
      and every at in 0..slope.end {
        0 <= gain(slope.direction, recorded[slope.start], recorded[at]) < min_hill
      }
  }

  claim (result is none) == is_all_jitter(recorded, min_hill)

  var lowest = 0, highest = 0
  for at, elevation in recorded {
    invariant every i in 0..at { recorded[lowest] <= recorded[i] <= recorded[highest] }

    if elevation - recorded[lowest] >= min_hill {
      return Slope { start: lowest, end: at, direction: :up }
    }

    if recorded[highest] - elevation >= min_hill {
      return Slope { start: highest, end: at, direction: :down }
    }

    if elevation < recorded[lowest] { lowest = at }
    if elevation > recorded[highest] { highest = at }
  }

  none
}

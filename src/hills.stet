// Takes the jitter out of recorded elevations, and leaves the hills at their full height.
//
// The trail is taken to keep rising until it has dropped `min_hill` below its highest point so far,
// and to keep falling until it has risen that much. Smaller reversals are leveled. An average would
// shave the top off every real hill, and how much would depend on how often the points were
// recorded.
import ./walking { Elevation }

pub type Height = Int where it >= 1  // In millimeters.

type Direction = up | down

// How far `to` lies beyond `from` in this direction, which is negative if it lies behind.
fn Direction.progress(self, from: Elevation, to: Elevation) -> Int {
  match self {
    :up => to - from
    :down => from - to
  }
}

table Direction.opposite(self) -> Direction {
  :up   => :down
  :down => :up
}

spec fn are_close(a: Int, b: Int, min_hill: Int) -> Bool { -min_hill < a - b < min_hill }

spec fn is_all_jitter(recorded: [Elevation], min_hill: Int) -> Bool {
  every a in recorded {
    every b in recorded { are_close(a, b, min_hill) }
  }
}

pub fn without_jitter(recorded: [Elevation], min_hill: Height) -> List<Elevation> {
  claim result.size == recorded.size

  // No point moves by as much as the smallest hill, so the error never builds up along the trail.
  claim every at in 0..recorded.size { are_close(result[at], recorded[at], min_hill) }

  // A recording that's all jitter comes out level.
  claim if every a in recorded {
    every b in recorded { are_close(a, b, min_hill) }
  } {
    every level in result { level == recorded[0] }
  }

  if recorded.is_empty() { return [] }
  slope = first_slope(recorded, min_hill) else return List.filled(recorded.size, recorded[0])
  var direction = slope.direction, level = recorded[slope.start]
  var levels: List<Elevation> = List.filled(slope.start + 1, level)
  for at in slope.start + 1..recorded.size {
    invariant levels.size <= at
    invariant every i in 0..levels.size { are_close(levels[i], recorded[i], min_hill) }
    invariant every i in levels.size..at { -min_hill < direction.progress(level, recorded[i]) < 0 }

    progress = direction.progress(level, recorded[at])

    // It's too soon to tell whether a small reversal is jitter or the start of the next slope.
    if -min_hill < progress < 0 { continue }
    if progress < 0 { direction = direction.opposite() }

    // Either way, the points that were waiting belong to the slope that this point is on.
    for next in levels.size..at + 1 {
      invariant every i in next..=at { direction.progress(level, recorded[i]) > -min_hill }

      if direction.progress(level, recorded[next]) > 0 { level = recorded[next] }
      levels.push(level)
    }
  }

  levels.grow_to(recorded.size, level)
  levels
}

data Slope { start: Size, direction: Direction }

// Returns where the first real rise or fall begins, or none if there isn't one.
fn first_slope(recorded: [Elevation], min_hill: Height) -> Slope? {
  require not recorded.is_empty()

  claim if result is some(slope) {
    slope.start < recorded.size
      and every at in 0..slope.start { are_close(recorded[slope.start], recorded[at], min_hill) }
  }

  claim (result is none) == is_all_jitter(recorded, min_hill)

  var lowest = 0, highest = 0
  for at, elevation in recorded {
    invariant every i in 0..at { recorded[lowest] <= recorded[i] <= recorded[highest] }

    if elevation - recorded[lowest] >= min_hill { return Slope { start: lowest, direction: :up } }
    if recorded[highest] - elevation >= min_hill {
      return Slope { start: highest, direction: :down }
    }

    if elevation < recorded[lowest] { lowest = at }
    if elevation > recorded[highest] { highest = at }
  }

  none
}

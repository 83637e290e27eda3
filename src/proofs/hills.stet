// The lemmas behind the filter's claims.
part of hills

spec fn are_real_steps(recorded: [Elevation], min_hill: Int, levels: [Elevation], to: Int) -> Bool {
  to < levels.size and every at in 1..=to {
    levels[at] == levels[at - 1] or is_real_step(recorded, min_hill, levels, at)
  }
}

proof fn slope_is_done(
  recorded: [Elevation],
  min_hill: Int,
  levels: [Elevation],
  direction: Direction,
  foot: Int,
) {
  require are_real_steps(recorded, min_hill, levels, foot)
  require is_real_slope(recorded, min_hill, levels, direction, foot, levels.size - 1)

  claim are_real_steps(recorded, min_hill, levels, levels.size - 1)
}

proof fn steps_stay_real(
  recorded: [Elevation],
  min_hill: Int,
  before: [Elevation],
  levels: [Elevation],
  end: Int,
) {
  require before.is_prefix_of(levels), are_real_steps(recorded, min_hill, before, end)

  claim are_real_steps(recorded, min_hill, levels, end)
}

// Each hill that ends before `end` has kept the height at which it ends.
spec fn keeps_tops(recorded: [Elevation], min_hill: Int, levels: [Elevation], end: Int) -> Bool {
  every direction: Direction {
    every to in 0..end {
      every from in 0..to {
        if is_hill(recorded, min_hill, direction, from, to) {
          to < levels.size and levels[to] == recorded[to]
        }
      }
    }
  }
}

// Each hill that begins before `end` is counted from its foot.
spec fn keeps_feet(recorded: [Elevation], min_hill: Int, levels: [Elevation], end: Int) -> Bool {
  every direction: Direction {
    every from in 0..end {
      every to in from..recorded.size {
        if is_hill(recorded, min_hill, direction, from, to) {
          counts_from(recorded, levels, direction, from)
        }
      }
    }
  }
}

proof fn feet_are_done(
  recorded: [Elevation],
  min_hill: Int,
  levels: [Elevation],
  direction: Direction,
  foot: Int,
  end: Int,
) {
  require keeps_feet(recorded, min_hill, levels, foot)
  require end <= recorded.size, never_reverses(levels, direction, foot, end - 1)
  require every at in foot..end {
    gain(direction, levels[foot], recorded[at]) >= 0
      and gain(direction, recorded[at], levels[at]) >= 0
  }

  claim keeps_feet(recorded, min_hill, levels, end)
}

proof fn feet_stay_kept(
  recorded: [Elevation],
  min_hill: Int,
  before: [Elevation],
  levels: [Elevation],
  end: Int,
) {
  require before.is_prefix_of(levels), keeps_feet(recorded, min_hill, before, end)

  claim keeps_feet(recorded, min_hill, levels, end)
}

proof fn gain_is_in_total(levels: [Elevation], direction: Direction, from: Int, to: Int) {
  require 0 <= from <= to < levels.size

  claim total_gain(levels, direction, to) - total_gain(levels, direction, from)
    >= max(gain(direction, levels[from], levels[to]), 0)

  if from < to { gain_is_in_total(levels, direction, from, to - 1) }
}

// A rise that isn't itself a hill has a higher one inside it.
proof fn kept_hills_are_charged(
  recorded: [Elevation],
  min_hill: Height,
  levels: [Elevation],
  direction: Direction,
  from: Int,
  to: Int,
) {
  require 0 <= from < to < recorded.size, levels.size == recorded.size
  require keeps_tops(recorded, min_hill, levels, recorded.size)
  require keeps_feet(recorded, min_hill, levels, recorded.size)
  require gain(direction, recorded[from], recorded[to]) >= min_hill
  decreases to - from

  claim total_gain(levels, direction, to) >= gain(direction, recorded[from], recorded[to])

  between = recorded[from..to]
  if between.find_where(height => gain(direction, recorded[from], height) < 0) is some(lower) {
    kept_hills_are_charged(recorded, min_hill, levels, direction, from + lower, to)
  } else if between.find_where(height => gain(direction, height, recorded[to]) < 0)
      is some(higher) {
    kept_hills_are_charged(recorded, min_hill, levels, direction, from, from + higher)
  } else {
    prove every foot in 0..=from {
      total_gain(levels, direction, to) >= gain(direction, levels[foot], levels[to])
    } by {
      gain_is_in_total(levels, direction, foot, to)
    }
  }
}

// The lemmas behind the filter's claims.
part of hills

spec fn are_real_steps(recorded: [Elevation], min_hill: Int, levels: [Elevation], to: Int) -> Bool {
  to < levels.size and every at in 1..=to {
    levels[at] == levels[at - 1] or is_real_step(recorded, min_hill, levels, at)
  }
}

proof fn slope_is_done(
  recorded: [Elevation],
  min_hill: Int,
  levels: [Elevation],
  direction: Direction,
  foot: Int,
) {
  require are_real_steps(recorded, min_hill, levels, foot)
  require is_real_slope(recorded, min_hill, levels, direction, foot, levels.size - 1)

  claim are_real_steps(recorded, min_hill, levels, levels.size - 1)
}

proof fn steps_stay_real(
  recorded: [Elevation],
  min_hill: Int,
  before: [Elevation],
  levels: [Elevation],
  end: Int,
) {
  require before.is_prefix_of(levels), are_real_steps(recorded, min_hill, before, end)

  claim are_real_steps(recorded, min_hill, levels, end)
}

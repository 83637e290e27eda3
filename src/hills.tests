import random

fn climb(elevations: [Elevation]) -> Int {
  var total = 0
  for at in 1..elevations.size { total += max(elevations[at] - elevations[at - 1], 0) }
  total
}

fn descent(elevations: [Elevation]) -> Int { climb(elevations.reversed()) }

expect without_jitter([], 10) == []
expect without_jitter([3, -4, 5, -4, 5], 10) == [3, 3, 3, 3, 3]

test "a hill of exactly the smallest height counts, and a lower one doesn't" {
  expect without_jitter([0, 10, 0, 10, 0], 10) == [0, 10, 0, 10, 0]
  expect without_jitter([0, 9, 0, 9, 0], 10) == [0, 0, 0, 0, 0]
}

test "a gentle slope is kept from its first step, however small its steps are" {
  hill: List<Elevation> = List.filled_by(61, at => 30 - (at - 30).abs())
  expect without_jitter(hill, 10) == hill
}

test "dips on the way up and bumps on the way down are leveled" {
  expect without_jitter([2, 0, 6, 3, 12, 9, 20, 16, 18, 5, 8, 1, 4], 10)
    == [0, 0, 6, 6, 12, 12, 20, 16, 16, 5, 5, 1, 1]
}

test "hills are found when the trail starts halfway up one" {
  expect without_jitter([0, -6, 6, -6, 6], 10) == [-6, -6, 6, -6, 6]
}

test "a noisy recording of ten hills has the climb of ten hills" {
  var rng = random.new(1)
  recorded: List<Elevation> = List.filled_by(10_001, at => {
    hill = 50_000 - (at % 1000 - 500).abs() * 100
    hill + rng.below(8001) - 4000
  })

  expect climb(recorded) > 10_000_000

  // Each hill is 50 m high, and the noise can add up to 4 m at its foot and at its top.
  expect 500_000 <= climb(without_jitter(recorded, 10_000)) <= 580_000
}

// The model tries every way of choosing turning points that are each a real hill apart, going up
// and down by turns, and returns the most height that any of them gains and loses in all.
fn most_height_between_turns(recorded: [Elevation], min_hill: Height) -> Int {
  var ending_up = List.filled(recorded.size, 0), ending_down = List.filled(recorded.size, 0)
  for to in 0..recorded.size {
    for from in 0..to {
      rise = recorded[to] - recorded[from]
      if rise >= min_hill { ending_up[to] = max(ending_up[to], ending_down[from] + rise) }
      if -rise >= min_hill {
        ending_down[to] = max(ending_down[to], ending_up[from] - rise)
      }
    }
  }

  max(ending_up.max() else 0, ending_down.max() else 0)
}

fn expect_every_hill_and_nothing_else(recorded: [Elevation], min_hill: Height) {
  levels = without_jitter(recorded, min_hill)
  expect climb(levels) + descent(levels) == most_height_between_turns(recorded, min_hill)

  // A hiker who turns around partway is charged in full for any real hill that lies behind.
  for to in 0..recorded.size {
    for from in 0..to {
      rise = recorded[to] - recorded[from]
      if rise >= min_hill { expect climb(levels[..to + 1]) >= rise }
      if -rise >= min_hill { expect descent(levels[..to + 1]) >= -rise }
    }
  }
}

type Low = Int where 0 <= it <= 25

test "every real hill counts in full, and nothing else does" (recorded: List<Low>) {
  expect_every_hill_and_nothing_else(recorded.map(low => Elevation(low)), each(1, 4, 10))
}

test "the same holds for every recording of six points at five heights" {
  for digits in 0..5.pow(6) {
    expect_every_hill_and_nothing_else(
      List.filled_by(6, at => Elevation(digits / 5.pow(at) % 5)),
      3,
    )
  }
}

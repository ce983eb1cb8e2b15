import ./helpers { SmallBudget, describes, small_series, summary_of }

test "an empty series, or one that stays on one side, has no crossings" {
  expect summary_of(2, []).crossings(0) == []
  expect summary_of(2, [1, 4, 2, 3]).crossings(5) == []
  expect summary_of(2, [1, 4, 2, 3]).crossings(Int.min_value()) == []
}

test "a step across the level is given exactly, with its direction" {
  expect summary_of(3, [0, 1, 0, 20, 21, 1, 0]).crossings(10) == [:rise(3), :fall(5)]
}

test "a reading that equals the level is above it" {
  expect summary_of(3, [4, 5, 4]).crossings(5) == [:rise(1), :fall(2)]
  expect summary_of(3, [6, 5, 6]).crossings(5) == []
}

test "a segment on both sides of the level may have crossed it at its edges too" {
  // These two have the same segments, and the first crosses 10 at 1, 2 and 3.
  expect summary_of(3, [0, 11, 9, 20]).crossings(10) == [:within(1, 3)]
  expect summary_of(3, [0, 9, 11, 20]).crossings(10) == [:within(1, 3)]
}

test "there's no crossing at the first reading, or after the last" {
  expect summary_of(1, [9, 11, 9]).crossings(10) == [:within(1, 2)]
}

test "an edge between two segments that are on both sides is reported once" {
  expect summary_of(2, [-9, 5, -9, 1]).crossings(0) == [:within(1, 2), :within(3, 3)]
}

// Checks the answer against the readings themselves.
fn expect_true_crossings(budget: Budget, readings: [Int], level: Int) {
  var actual = List<Int>()
  for at in 1..readings.size {
    if (readings[at - 1] < level) != (readings[at] < level) { actual.push(at) }
  }

  var reported = 0, previous_last = 0
  for crossing in summary_of(budget, readings).crossings(level) {
    (first, last) = match crossing {
      :rise(at) | :fall(at) => (at, at)
      :within(from, to) => (from, to)
    }

    expect crossing.first() == first and crossing.last() == last
    if crossing is :rise(_) { expect readings[first] >= level }
    if crossing is :fall(_) { expect readings[first] < level }
    expect previous_last < first <= last < readings.size
    inside = actual.count(at => first <= at <= last)
    expect inside >= 1
    reported += inside
    previous_last = last
  }

  expect reported == actual.size
}

test "crossings match the readings of any series" (
  budget: SmallBudget,
  readings: List<Int>,
  level: Int,
) {
  expect_true_crossings(budget, readings, level)
}

test "crossings match the readings of every series of five small numbers" {
  for readings in small_series() {
    for budget in 1..=5 {
      for level in 0..=4 { expect_true_crossings(budget, readings, level) }
    }
  }
}

// What a series does at one position, relative to a level.
type Move = stays | rises | falls

fn move_at(readings: [Int], at: Int, level: Int) -> Move {
  (before, after) = (readings[at - 1], readings[at])
  if before < level <= after { :rises } else if after < level <= before { :falls } else { :stays }
}

test "a position is in a `within` only if series that fit the same segments disagree about it" {
  all_series = small_series()
  var summaries = Set<(Int, List<Segment>)>()
  for readings in all_series {
    for budget in 1..=5 {
      summaries.add((budget, summary_of(budget, readings).segments))
    }
  }

  for (budget, segments) in summaries {
    summary = Summary { budget, segments }
    candidates = all_series.filter(readings => describes(summary, readings))
    for level in 0..=4 {
      found = summary.crossings(level)
      for at in 1..5 {
        place = found.first_where(crossing => crossing.first() <= at <= crossing.last())
        match Set.of(candidates.map(readings => move_at(readings, at, level))).keys() {
          [:stays] => expect place is none
          [:rises] => expect place == :rise(at)
          [:falls] => expect place == :fall(at)
          else => expect place is some(:within(_, _))
        }
      }
    }
  }
}

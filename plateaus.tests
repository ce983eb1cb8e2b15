// Adding readings and merging segments. Each other subject has its own file of tests, and what they
// share is in helpers.tests and samples.tests.
import random
import ./helpers { SmallBudget, SmallReading, spans, summary_of }

// The summary as an earlier version would have saved it. This can't be in helpers.tests, since only
// this module can build a summary from its fields.
pub fn without_totals(summary: Summary) -> Summary {
  segments = summary.segments.map(each => Segment { ..each, recorded_total: none })
  Summary { budget: summary.budget, segments }
}

fn shown(budget: Budget, readings: [Int]) -> Text { spans(summary_of(budget, readings)) }

test "a new summary is empty" {
  expect Summary.new(3).segments.is_empty() and Summary.new(3).count() == 0
}

test "a budget is at least 1" {
  expect Budget.of(0) is none and Budget.of(-1) is none and Budget.of(1) == 1
}

test "nothing is merged while there's room, even equal readings" {
  expect shown(3, [5, 5, 5]) == "0..1:5/5 1..2:5/5 2..3:5/5"
  expect shown(Int.max_value(), [5, 5]) == "0..1:5/5 1..2:5/5"
}

test "the closest neighbors are merged, wherever they are" {
  expect shown(3, [0, 1, 50, 90]) == "0..2:0/1 2..3:50/50 3..4:90/90"
  expect shown(3, [0, 50, 49, 90]) == "0..1:0/0 1..3:49/50 3..4:90/90"
  expect shown(3, [0, 50, 90, 91]) == "0..1:0/0 1..2:50/50 2..4:90/91"
}

test "a tie goes to the oldest pair" {
  expect shown(3, [0, 10, 20, 30]) == "0..2:0/10 2..3:20/20 3..4:30/30"
  expect shown(3, [99, 10, 20, 30]) == "0..1:99/99 1..3:10/20 3..4:30/30"
}

test "what counts is the combined spread, and not how much it grows" {
  // Taking in the 14 would only widen 0/10 by 4, but 5/14 is narrower than 0/14.
  expect shown(2, [10, 0, 14, 5]) == "0..2:0/10 2..4:5/14"
}

test "a budget of 1 keeps the least and greatest readings" {
  expect shown(1, [3, -8, 20, 4]) == "0..4:-8/20"
}

test "spreads that are too large for an Int are compared exactly" {
  (least, greatest) = (Int.min_value(), Int.max_value())
  expect summary_of(2, [least, greatest, least + 1]).segments[1].start == 1
  expect summary_of(2, [least, greatest, least]).segments[1].start == 2
}

test "a summary with no position left refuses a reading, and stays as it was" {
  almost_full = Segment { start: 0, end: Int.max_value() - 1, low: 0, high: 0, recorded_total: 0 }
  var summary = Summary { budget: 1, segments: [almost_full] }
  summary.add(1)
  expect summary.add(2) fails Full {}
  expect summary.segments
    == [Segment { start: 0, end: Int.max_value(), low: 0, high: 1, recorded_total: 1 }]
}

test "a one-reading spike survives long quiet stretches on both sides" {
  var rng = random.new(1)
  readings = List.filled_by(20_000, at => rng.below(5) + if at == 7_777 { 9 } else { 0 })
  expect summary_of(3, readings).segments.map(each => each.start) == [0, 7_777, 7_778]
}

test "a step is lost if another plateau's noise is larger, even with a segment for each plateau" {
  // The plateaus are 100, 100 and 110, 110 and 0, 40.
  expect shown(3, [100, 100, 110, 110, 0, 40]) == "0..4:100/110 4..5:0/0 5..6:40/40"
}

test "a step has to be larger than the noise, and not just equal to it" {
  expect shown(3, [100, 100, 140, 140, 0, 40]) == "0..4:100/140 4..5:0/0 5..6:40/40"
  expect shown(3, [100, 100, 141, 141, 0, 40]) == "0..2:100/100 2..4:141/141 4..6:0/40"
}

test "one step that's within the noise can cost a larger step its position" {
  // The plateaus are 21 and 50, 30 and 20, 0, so the noise is 20. The step of 10 is merged first,
  // and then the step of 29 is the tightest pair.
  expect shown(3, [21, 50, 30, 20, 0]) == "0..2:21/50 2..4:20/30 4..5:0/0"
}

test "with one segment less than the spare room needs, a segment can be wider than the noise" {
  // The three plateaus are 0, 20 and 30, 50, 30 and 20, 0, so the noise is 20.
  readings = [0, 20, 30, 50, 30, 20, 0]
  expect summary_of(4, readings).segments.max_by(each => each.spread())?.spread() == 30
  expect summary_of(5, readings).segments.all(each => each.spread() <= 20)
}

// A slow model, written from SPEC.md, that keeps every reading in its group.
fn model_groups(budget: Int, readings: [Int]) -> List<List<Int>> {
  var groups = List<List<Int>>()
  for reading in readings {
    groups.push([reading])
    if groups.size <= budget { continue }

    var choices = List<(i128, Int)>()
    for at in 0..groups.size - 1 {
      both = (groups[at] + groups[at + 1]).sorted()
      choices.push((i128(both[both.size - 1]) - i128(both[0]), at))
    }

    (_, chosen) = choices.sorted()[0]
    newer = groups.remove(chosen + 1)
    groups[chosen].append(newer)
  }

  groups
}

fn expect_same_as_model(budget: Budget, readings: [Int]) {
  var expected = List<Segment>(), start = 0
  for group in model_groups(budget, readings) {
    ordered = group.sorted()
    end = start + group.size
    total = group.sum(reading => i128(reading))
    expected.push(Segment {
      start,
      end,
      low: ordered[0],
      high: ordered[group.size - 1],
      recorded_total: total,
    })

    start = end
  }

  summary = summary_of(budget, readings)
  expect summary.segments == expected and summary.count() == readings.size
}

test "it agrees with the model on any readings" (budget: SmallBudget, readings: List<Int>) {
  expect_same_as_model(budget, readings)
}

test "it agrees with the model when ties are common" (
  budget: SmallBudget,
  readings: List<SmallReading>,
) {
  expect_same_as_model(budget, readings.map(reading => Int(reading)))
}

test "it agrees with the model on a long random walk, with a budget of 50" {
  var rng = random.new(1), readings: List<Int> = [0]
  for i in 0..1000 { readings.push(readings[i] + rng.below(21) - 10) }
  expect_same_as_model(50, readings)
}

import random
import sim
import ./helpers {
  SmallBudget, SmallReading, describes, means, small_series, spans, summary_of, three_plateaus,
  totals,
}
import ./samples { Form, read_back }

// The summary as an earlier version would have saved it. This can't be in helpers.tests, since only
// this module can build a summary from its fields.
pub fn without_totals(summary: Summary) -> Summary {
  segments = summary.segments.map(each => Segment { ..each, recorded_total: none })
  Summary { budget: summary.budget, segments }
}

fn shown(budget: Budget, readings: [Int]) -> Text { spans(summary_of(budget, readings)) }

test "a new summary is empty" {
  expect Summary.new(3).segments.is_empty() and Summary.new(3).count() == 0
}

test "a budget is at least 1" {
  expect Budget.of(0) is none and Budget.of(-1) is none and Budget.of(1) == 1
}

test "nothing is merged while there's room, even equal readings" {
  expect shown(3, [5, 5, 5]) == "0..1:5/5 1..2:5/5 2..3:5/5"
  expect shown(Int.max_value(), [5, 5]) == "0..1:5/5 1..2:5/5"
}

test "the closest neighbors are merged, wherever they are" {
  expect shown(3, [0, 1, 50, 90]) == "0..2:0/1 2..3:50/50 3..4:90/90"
  expect shown(3, [0, 50, 49, 90]) == "0..1:0/0 1..3:49/50 3..4:90/90"
  expect shown(3, [0, 50, 90, 91]) == "0..1:0/0 1..2:50/50 2..4:90/91"
}

test "a tie goes to the oldest pair" {
  expect shown(3, [0, 10, 20, 30]) == "0..2:0/10 2..3:20/20 3..4:30/30"
  expect shown(3, [99, 10, 20, 30]) == "0..1:99/99 1..3:10/20 3..4:30/30"
}

test "what counts is the combined spread, and not how much it grows" {
  // Taking in the 14 would only widen 0/10 by 4, but 5/14 is narrower than 0/14.
  expect shown(2, [10, 0, 14, 5]) == "0..2:0/10 2..4:5/14"
}

test "a budget of 1 keeps the least and greatest readings" {
  expect shown(1, [3, -8, 20, 4]) == "0..4:-8/20"
}

test "spreads that are too large for an Int are compared exactly" {
  (least, greatest) = (Int.min_value(), Int.max_value())
  expect summary_of(2, [least, greatest, least + 1]).segments[1].start == 1
  expect summary_of(2, [least, greatest, least]).segments[1].start == 2
}

test "a summary with no position left refuses a reading, and stays as it was" {
  almost_full = Segment { start: 0, end: Int.max_value() - 1, low: 0, high: 0, recorded_total: 0 }
  var summary = Summary { budget: 1, segments: [almost_full] }
  summary.add(1)
  expect summary.add(2) fails Full {}
  expect summary.segments
    == [Segment { start: 0, end: Int.max_value(), low: 0, high: 1, recorded_total: 1 }]
}

test "a one-reading spike survives long quiet stretches on both sides" {
  var rng = random.new(1)
  readings = List.filled_by(20_000, at => rng.below(5) + if at == 7_777 { 9 } else { 0 })
  expect summary_of(3, readings).segments.map(each => each.start) == [0, 7_777, 7_778]
}

test "a step is lost if another plateau's noise is larger, even with a segment for each plateau" {
  // The plateaus are 100, 100 and 110, 110 and 0, 40.
  expect shown(3, [100, 100, 110, 110, 0, 40]) == "0..4:100/110 4..5:0/0 5..6:40/40"
}

test "a step has to be larger than the noise, and not just equal to it" {
  expect shown(3, [100, 100, 140, 140, 0, 40]) == "0..4:100/140 4..5:0/0 5..6:40/40"
  expect shown(3, [100, 100, 141, 141, 0, 40]) == "0..2:100/100 2..4:141/141 4..6:0/40"
}

test "one step that's within the noise can cost a larger step its position" {
  // The plateaus are 21 and 50, 30 and 20, 0, so the noise is 20. The step of 10 is merged first,
  // and then the step of 29 is the tightest pair.
  expect shown(3, [21, 50, 30, 20, 0]) == "0..2:21/50 2..4:20/30 4..5:0/0"
}

test "with one segment less than the spare room needs, a segment can be wider than the noise" {
  // The three plateaus are 0, 20 and 30, 50, 30 and 20, 0, so the noise is 20.
  readings = [0, 20, 30, 50, 30, 20, 0]
  expect summary_of(4, readings).segments.max_by(each => each.spread())?.spread() == 30
  expect summary_of(5, readings).segments.all(each => each.spread() <= 20)
}

test "each segment keeps the total of its readings" {
  expect shown(3, three_plateaus) == "0..4:20/22 4..7:80/82 7..9:19/21"
  expect totals(summary_of(3, three_plateaus)) == [83, 243, 40]
  expect totals(summary_of(1, [0, 0, 0, 100, 0, 0, 0, 0, 0, 20])) == [120]
  expect totals(summary_of(1, [-3, -2])) == [-5]
}

test "a segment's mean comes from its total, and may be far from its level" {
  expect means(summary_of(3, three_plateaus)) == [21, 81, 20]
  spiky = summary_of(1, [0, 0, 0, 100, 0, 0, 0, 0, 0, 20]).segments[0]
  expect spiky.mean() == 12 and spiky.level() == 50
  pair = summary_of(1, [-3, -2]).segments[0]
  expect pair.mean() == -2 and pair.level() == -3
}

test "a total that's too large for an Int is exact, and is saved" {
  var summary = summary_of(1, List.filled(3, Int.max_value()))
  expect totals(summary) == [27670116110564327421] and means(summary) == [9223372036854775807]
  summary.add(Int.min_value())
  expect totals(summary) == [18446744073709551613] and means(summary) == [4611686018427387903]
  expect read_back(summary, each(Form.all)) == summary
}

// A slow model, written from SPEC.md, that keeps every reading in its group.
fn model_groups(budget: Int, readings: [Int]) -> List<List<Int>> {
  var groups = List<List<Int>>()
  for reading in readings {
    groups.push([reading])
    if groups.size <= budget { continue }

    var choices = List<(i128, Int)>()
    for at in 0..groups.size - 1 {
      both = (groups[at] + groups[at + 1]).sorted()
      choices.push((i128(both[both.size - 1]) - i128(both[0]), at))
    }

    (_, chosen) = choices.sorted()[0]
    newer = groups.remove(chosen + 1)
    groups[chosen].append(newer)
  }

  groups
}

fn expect_same_as_model(budget: Budget, readings: [Int]) {
  var expected = List<Segment>(), start = 0
  for group in model_groups(budget, readings) {
    ordered = group.sorted()
    end = start + group.size
    total = group.sum(reading => i128(reading))
    expected.push(Segment {
      start,
      end,
      low: ordered[0],
      high: ordered[group.size - 1],
      recorded_total: total,
    })

    start = end
  }

  summary = summary_of(budget, readings)
  expect summary.segments == expected and summary.count() == readings.size
}

test "it agrees with the model on any readings" (budget: SmallBudget, readings: List<Int>) {
  expect_same_as_model(budget, readings)
}

test "it agrees with the model when ties are common" (
  budget: SmallBudget,
  readings: List<SmallReading>,
) {
  expect_same_as_model(budget, readings.map(reading => Int(reading)))
}

test "it agrees with the model on a long random walk, with a budget of 50" {
  var rng = random.new(1), readings: List<Int> = [0]
  for i in 0..1000 { readings.push(readings[i] + rng.below(21) - 10) }
  expect_same_as_model(50, readings)
}

test "an empty series, or one that stays on one side, has no crossings" {
  expect summary_of(2, []).crossings(0) == []
  expect summary_of(2, [1, 4, 2, 3]).crossings(5) == []
  expect summary_of(2, [1, 4, 2, 3]).crossings(Int.min_value()) == []
}

test "a step across the level is given exactly, with its direction" {
  expect summary_of(3, [0, 1, 0, 20, 21, 1, 0]).crossings(10) == [:rise(3), :fall(5)]
}

test "a reading that equals the level is above it" {
  expect summary_of(3, [4, 5, 4]).crossings(5) == [:rise(1), :fall(2)]
  expect summary_of(3, [6, 5, 6]).crossings(5) == []
}

test "a segment on both sides of the level may have crossed it at its edges too" {
  // These two have the same segments, and the first crosses 10 at 1, 2 and 3.
  expect summary_of(3, [0, 11, 9, 20]).crossings(10) == [:within(1, 3)]
  expect summary_of(3, [0, 9, 11, 20]).crossings(10) == [:within(1, 3)]
}

test "there's no crossing at the first reading, or after the last" {
  expect summary_of(1, [9, 11, 9]).crossings(10) == [:within(1, 2)]
}

test "an edge between two segments that are on both sides is reported once" {
  expect summary_of(2, [-9, 5, -9, 1]).crossings(0) == [:within(1, 2), :within(3, 3)]
}

// Checks the answer against the readings themselves.
fn expect_true_crossings(budget: Budget, readings: [Int], level: Int) {
  var actual = List<Int>()
  for at in 1..readings.size {
    if (readings[at - 1] < level) != (readings[at] < level) { actual.push(at) }
  }

  var reported = 0, previous_last = 0
  for crossing in summary_of(budget, readings).crossings(level) {
    (first, last) = match crossing {
      :rise(at) | :fall(at) => (at, at)
      :within(from, to) => (from, to)
    }

    expect crossing.first() == first and crossing.last() == last
    if crossing is :rise(_) { expect readings[first] >= level }
    if crossing is :fall(_) { expect readings[first] < level }
    expect previous_last < first <= last < readings.size
    inside = actual.count(at => first <= at <= last)
    expect inside >= 1
    reported += inside
    previous_last = last
  }

  expect reported == actual.size
}

test "crossings match the readings of any series" (
  budget: SmallBudget,
  readings: List<Int>,
  level: Int,
) {
  expect_true_crossings(budget, readings, level)
}

test "crossings match the readings of every series of five small numbers" {
  for readings in small_series() {
    for budget in 1..=5 {
      for level in 0..=4 { expect_true_crossings(budget, readings, level) }
    }
  }
}

// What a series does at one position, relative to a level.
type Move = stays | rises | falls

fn move_at(readings: [Int], at: Int, level: Int) -> Move {
  (before, after) = (readings[at - 1], readings[at])
  if before < level <= after { :rises } else if after < level <= before { :falls } else { :stays }
}

test "a position is in a `within` only if series that fit the same segments disagree about it" {
  all_series = small_series()
  var summaries = Set<(Int, List<Segment>)>()
  for readings in all_series {
    for budget in 1..=5 {
      summaries.add((budget, summary_of(budget, readings).segments))
    }
  }

  for (budget, segments) in summaries {
    summary = Summary { budget, segments }
    candidates = all_series.filter(readings => describes(summary, readings))
    for level in 0..=4 {
      found = summary.crossings(level)
      for at in 1..5 {
        place = found.first_where(crossing => crossing.first() <= at <= crossing.last())
        match Set.of(candidates.map(readings => move_at(readings, at, level))).keys() {
          [:stays] => expect place is none
          [:rises] => expect place == :rise(at)
          [:falls] => expect place == :fall(at)
          else => expect place is some(:within(_, _))
        }
      }
    }
  }
}

test "a full summary of fifty segments takes no more memory after a restart" {
  var restored = read_back(summary_of(50, List.filled_by(1000, at => at)), :as_bytes)
  expect sim.bytes_allocated(() => restored.add(0)) == 0
}

// Four Ints, and an optional i128.
const segment_bytes = 4 * 8 + 24

// A list that has any room may be given room for this many items.
const least_room = 4

// Where a summary came from, which decides how much spare room it has.
type Origin = built | copied | read_from_bytes | read_from_json

fn summary_from(origin: Origin, budget: Budget, readings: [Int]) -> Summary {
  built = summary_of(budget, readings)
  match origin {
    :built => built
    :copied => copy built
    :read_from_bytes => read_back(built, :as_bytes)
    :read_from_json => read_back(built, :as_json)
  }
}

fn bytes_to_add(edit summary: Summary, readings: [Int]) -> Int {
  sim.bytes_allocated(() => {
    for reading in readings { summary.add(reading) }
  })
}

test "a summary that has reached its budget never asks for more memory" (later: List<Int>) {
  for origin in Origin.all {
    for budget in 1..=70 {
      var summary = summary_from(origin, budget, List.filled_by(budget, at => at))
      expect bytes_to_add(edit summary, later) == 0
    }
  }
}

test "a summary only asks for the memory of the segments that its budget still has room for" {
  origin = each(Origin.all)
  for budget in 1..=70 {
    readings = List.filled_by(budget + 2, at => at)
    for held in 0..budget {
      var summary = summary_from(origin, budget, readings[..held])
      room = max(budget, least_room) - held
      expect bytes_to_add(edit summary, readings[held..]) <= room * segment_bytes
    }
  }
}

test "a huge budget only takes memory as the readings arrive" {
  var summary = Summary.new(Int.max_value())
  taken = bytes_to_add(edit summary, List.filled(1000, 0))
  expect 1000 * segment_bytes <= taken <= 2000 * segment_bytes
}

// Each request may copy every segment, so one for each reading would make filling it quadratic.
test "a summary that's filling only asks for memory each time that it doubles" {
  var summary = Summary.new(1000), requests = 0
  for reading in 0..1000 {
    if bytes_to_add(edit summary, [reading]) > 0 { requests += 1 }
  }

  expect requests <= 1 + summary.budget.bit_width()
}

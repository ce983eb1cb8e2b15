import sim
import ./helpers {
  SmallBudget, between, describes, exactly, small_series, summary_of, three_plateaus,
}
import ./samples { Form, old_three_plateaus, read_back }

test "a stretch of whole segments has an exact least, greatest and total" {
  summary = summary_of(3, three_plateaus)
  all = summary.stretch(0, 9)
  expect all.least() == exactly(19) and all.greatest() == exactly(82)
  expect all.total() == exactly(366) and all.mean() == between(40, 41)
  expect all.count_above(50) == exactly(3)
}

test "a stretch that's empty, backward or outside the readings is refused, and not trimmed" {
  summary = summary_of(3, three_plateaus)
  (start, end) = each((3, 3), (5, 2), (-1, 4), (0, 10), (9, 9), (Int.min_value(), Int.max_value()))
  expect summary.stretch(start, end) fails refusal
    and refusal == InvalidStretch { start, end, count: 9 }
}

test "an empty summary has no stretches" {
  summary = Summary.new(3)
  expect summary.stretch(0, 1) fails refusal
    and "{refusal}" == "0..1 isn't a stretch of one or more readings in 0..0"
}

test "a stretch may begin and end inside segments, before or after saving" {
  built = summary_of(3, three_plateaus)
  for summary in [copy built, read_back(built, :as_bytes), read_back(built, :as_json)] {
    step = summary.stretch(2, 6)
    expect step.least() == between(20, 21) and step.greatest() == between(81, 82)
    expect step.total() == between(201, 206) and step.mean() == between(50, 52)
    expect step.count_above(50) == exactly(2) and step.count_above(81) == between(1, 2)

    one = summary.stretch(5, 6)
    expect one.least() == between(80, 82) and one.greatest() == between(80, 82)
    expect one.total() == between(80, 82) and one.mean() == between(80, 82)
    expect one.count_above(81) == between(0, 1)
  }
}

test "a small total limits how many readings were high" {
  summary = summary_of(1, [0, 0, 0, 100, 0, 0, 0, 0, 0, 20])
  (all, half) = (summary.stretch(0, 10), summary.stretch(0, 5))
  expect all.count_above(50) == exactly(1) and all.count_above(10) == between(1, 3)
  expect half.least() == between(0, 5) and half.greatest() == between(0, 100)
  expect half.total() == between(0, 120) and half.mean() == between(0, 24)
  expect half.count_above(50) == between(0, 1)
}

test "a large total limits how many readings were low" {
  summary = summary_of(1, [10, 10, 0, 10, 9])
  middle = summary.stretch(1, 4)
  expect middle.least() == between(0, 10) and middle.greatest() == exactly(10)
  expect middle.total() == between(19, 30) and middle.mean() == between(6, 10)
  expect middle.count_above(10) == between(1, 3) and middle.count_above(5) == between(2, 3)
}

test "readings and levels may be at the ends of Int's range" {
  (least, greatest) = (Int.min_value(), Int.max_value())
  summary = summary_of(1, [greatest, greatest, greatest, least])
  (all, half) = (summary.stretch(0, 4), summary.stretch(0, 2))
  expect all.count_above(0) == exactly(3)
  expect all.count_above(least) == exactly(4) and all.count_above(greatest) == exactly(3)
  expect half.total() == between(-1, 18446744073709551614) and half.count_above(0) == between(1, 2)
}

test "the longest and widest stretch is answered exactly, without visiting its readings" {
  (least, greatest, size) = (Int.min_value(), Int.max_value(), Int.max_value())
  summary = Summary {
    budget: 1,
    segments: [Segment { start: 0, end: size, low: least, high: greatest }],
  }

  (all, others) = (summary.stretch(0, size), i128(size - 1))
  expect all.least() == exactly(least) and all.greatest() == exactly(greatest)
  expect all.total() == between(greatest + others * least, least + others * greatest)
  expect all.mean() == between(least + 2, greatest - 2)
  expect all.count_above(0) == between(1, size - 1)
}

test "where an old save left a total unknown, any total fits" {
  var summary = old_three_plateaus(each(Form.all))
  before = summary.stretch(0, 9)
  expect before.least() == exactly(19) and before.greatest() == exactly(82)
  expect before.total() == between(364, 370) and before.mean() == between(40, 42)

  summary.add(20)
  summary.add(500)
  restored = read_back(summary, each(Form.all))
  after = restored.stretch(0, 11)
  expect after.total() == between(762, 1072) and after.mean() == between(69, 98)
  expect after.count_above(50) == between(2, 7)
}

// The total, the least, the greatest, the mean and the count above each level.
fn answers(asked: Stretch, levels: [Int]) -> List<(i128, i128)> {
  others =
    [asked.least(), asked.greatest(), asked.mean()] + levels.map(level => asked.count_above(level))
  [(asked.total().at_least, asked.total().at_most)]
    + others.map(each => (i128(each.at_least), i128(each.at_most)))
}

// A slow model of `answers`, for someone who has the readings.
fn true_answers(readings: [Int], levels: [Int]) -> List<(i128, i128)> {
  ordered = readings.sorted().map(reading => i128(reading))
  (least, greatest, total) = (ordered[0], ordered[readings.size - 1], ordered.sum())
  mean = (total.floor_div(readings.size), -(-total).floor_div(readings.size))
  counts = levels.map(level => i128(readings.count(reading => reading >= level)))
  [(total, total), (least, least), (greatest, greatest), mean] + counts.map(count => (count, count))
}

test "the true answers are within the bounds, for any readings before and after an old save" (
  budget: SmallBudget,
  before: List<Int>,
  after: List<Int>,
  level: Int,
) {
  var summary = without_totals(summary_of(budget, before))
  for reading in after { summary.add(reading) }

  readings = before + after
  for end in 1..=readings.size {
    start = Sim.below(end)
    levels = [level, readings[start]]
    given = answers(summary.stretch(start, end), levels)
    for i, truth in true_answers(readings[start..end], levels) {
      expect given[i].0 <= truth.0 and truth.1 <= given[i].1
    }
  }
}

fn has_totals_of(summary: Summary, readings: [Int]) -> Bool {
  summary.segments.all(
    each => each.total() is none or each.total() == i128(readings[each.start..each.end].sum())
  )
}

// The smallest and the largest of each answer, over all of these series.
fn extreme_answers(series: [List<Int>], start: Int, end: Int, levels: [Int]) -> List<(i128, i128)> {
  var extremes = true_answers(series[0][start..end], levels)
  for readings in series {
    for i, truth in true_answers(readings[start..end], levels) {
      extremes[i] = (min(extremes[i].0, truth.0), max(extremes[i].1, truth.1))
    }
  }

  extremes
}

test "the bounds are the extremes over all series that fit, for five readings from -2 to 1" {
  (budget, levels) = (each(1..4), [-2, -1, 0, 1, 2])
  all_series = small_series().map(readings => readings.map(reading => reading - 2))
  var summaries = Set<List<Segment>>()
  for readings in all_series {
    for saved_at in 0..=5 {
      var summary = without_totals(summary_of(budget, readings[..saved_at]))
      for reading in readings[saved_at..] { summary.add(reading) }
      summaries.add(summary.segments)
    }
  }

  for segments in summaries {
    summary = Summary { budget, segments }
    fitting = all_series.filter(
      readings => describes(summary, readings) and has_totals_of(summary, readings)
    )
    for end in 1..=5 {
      for start in 0..end {
        expect answers(summary.stretch(start, end), levels)
          == extreme_answers(fitting, start, end, levels)
      }
    }
  }
}

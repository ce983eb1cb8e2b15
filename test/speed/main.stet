// Times held readings. test/speed.sh builds and runs it.
import plateaus { Bounds, Budget, Summary }

data Unmet { expectation: Text }

fn check(is_met: Bool, expectation: Str) {
  if not is_met { fail Unmet { expectation } }
}

// Holds each reading for `length`. That has to take a few seconds at most, and less time than
// adding them singly.
fn timed_summary(budget: Budget, readings: [Int], length: Int) -> Summary {
  start = Clock.monotonic()
  var summary = Summary.new(budget)
  for reading in readings {
    summary.add_held(reading, length)
    check(Clock.monotonic() - start < 5s, "under 5 s at a budget of {budget}")
  }

  time = Clock.monotonic() - start
  check(is_slower_singly(budget, readings, length, time), "faster than add at a budget of {budget}")
  summary
}

// It stops as soon as it knows, since adding them all could take minutes.
fn is_slower_singly(budget: Budget, readings: [Int], length: Int, time: Duration) -> Bool {
  start = Clock.monotonic()
  var summary = Summary.new(budget)
  for reading in readings {
    for at in 0..length {
      summary.add(reading)
      if at % 1000 == 0 and Clock.monotonic() - start > time { return true }
    }
  }

  false
}

// The first segments have these sizes, and singles fill the rest of the budget.
fn check_sizes(summary: Summary, first: List<Int>) {
  expected = first + List.filled(summary.budget - first.size, 1)
  sizes = summary.segments.map(segment => segment.size())
  check(sizes == expected, "the right segments at a budget of {summary.budget}")
}

fn hourly_reports_for_a_year() {
  summary = timed_summary(10_000, List.filled_by(8760, hour => -180 + hour % 2), length: 3600)
  check_sizes(summary, List.filled(8759, 3600) + [2360])
  check(summary.segments[8759].total() == -422_440, "the last hour's total")

  year: Bounds<i128> = Bounds { at_least: -5_660_712_000, at_most: -5_660_712_000 }
  check(summary.stretch(0, 31_536_000).total() == year, "the year's total")
}

fn three_days_in_a_large_budget() {
  summary = timed_summary(100_000, [-180, 40, -180], length: 86_400)
  check_sizes(summary, [86_400, 159_202 - 86_400])
  check(summary.segments[1].total() == 2_912_080, "the second day's total")
  check(summary.crossings(0) == [:rise(86_400), :fall(172_800)], "a crossing at each midnight")
}

fn a_sensor_that_repeats_its_value() {
  hourly = timed_summary(1000, List.filled(8760, 5), length: 3600)
  check_sizes(hourly, [31_535_001])
  check(hourly.segments[0].total() == 157_675_005, "the total of a report each hour")

  each_minute = timed_summary(50, List.filled(525_600, 5), length: 60)
  check_sizes(each_minute, [31_535_951])
  check(each_minute.segments[0].total() == 157_679_755, "the total of a report each minute")
}

fn main() {
  hourly_reports_for_a_year()
  three_days_in_a_large_budget()
  a_sensor_that_repeats_its_value()
}

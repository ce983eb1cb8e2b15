// What the tests of several subjects share.
import ./plateaus { Bounds, Budget, Summary }

pub type SmallBudget = Int where 1 <= it <= 6
pub type SmallReading = Int where -3 <= it <= 3

pub const trillion = 1_000_000_000_000
pub const three_plateaus: List<Int> = [20, 22, 21, 20, 80, 82, 81, 19, 21]

// Every series of five readings from 0 to 3.
pub fn small_series() -> List<List<Int>> {
  List.filled_by(4.pow(5), code => List.filled_by(5, at => code / 4.pow(at) % 4))
}

pub fn summary_of(budget: Budget, readings: [Int]) -> Summary {
  var summary = Summary.new(budget)
  for reading in readings { summary.add(reading) }
  summary
}

// Shows each segment as "start..end:low/high".
pub fn spans(summary: Summary) -> Text {
  summary.segments.map(each => "{each.start}..{each.end}:{each.low}/{each.high}").join(" ")
}

pub fn totals(summary: Summary) -> List<i128?> { summary.segments.map(each => each.total()) }

pub fn means(summary: Summary) -> List<Int?> { summary.segments.map(each => each.mean()) }

pub fn between<T: Plain>(at_least: T, at_most: T) -> Bounds<T> { Bounds { at_least, at_most } }

pub fn exactly<T: Plain>(answer: T) -> Bounds<T> { between(answer, answer) }

// Each segment's low and high are the least and the greatest of its readings.
pub fn describes(summary: Summary, readings: [Int]) -> Bool {
  summary.segments.all(each => {
    span = readings[each.start..each.end]
    span.min() == each.low and span.max() == each.high
  })
}

// How far some of a segment's readings can be from one of its extremes. Measuring up from the low
// gives a stretch's upper bounds, and measuring down from the high gives its lower ones.
import ./segment { Segment }

part proofs/distances

// There are `size` distances. The least is 0, the greatest is `spread`, and they add up to `total`.
pub data Distances { size: Int, spread: u64, total: i128 }
  where size >= 1 and spread <= total <= (size - 1) * spread

// How far each reading is above the low. If the total is unknown, they're as far as they can be.
pub fn Distances.above_low(segment: Segment) -> Distances {
  (size, spread) = (segment.size(), segment.spread())
  total = if segment.total() is some(sum) {
    sum - i128(size) * segment.low
  } else {
    i128(size - 1) * spread
  }

  Distances { size, spread, total }
}

// How far each reading is below the high. If the total is unknown, they're as far as they can be.
pub fn Distances.below_high(segment: Segment) -> Distances {
  (size, spread) = (segment.size(), segment.spread())
  total = if segment.total() is some(sum) {
    i128(size) * segment.high - sum
  } else {
    i128(size - 1) * spread
  }

  Distances { size, spread, total }
}

// The most that `taken` of the distances can add up to.
pub fn Distances.largest_total(self, taken: Int) -> i128 {
  require 1 <= taken <= @size

  min(i128(taken) * @spread, @total)
}

// The most that the least of `taken` distances can be.
pub fn Distances.largest_least(self, taken: Int) -> i128 {
  require 1 <= taken <= @size

  if taken == @size { return 0 }
  if taken == 1 { return @spread }

  // One of them is the whole spread, and the others share the rest evenly.
  min(i128(@spread), (@total - @spread) / (taken - 1))
}

// The most of `taken` distances that can be at least `distance`.
pub fn Distances.most_reaching(self, taken: Int, distance: i128) -> i128 {
  require 1 <= taken <= @size

  if distance <= 0 { return taken }
  if distance > @spread { return 0 }

  // One is 0 and one is the whole spread. Each other that reaches uses up `distance` of the rest.
  min(i128(min(taken, @size - 1)), 1 + (@total - @spread) / distance)
}

// These could be the distances. Their sum may be less than `total`, as an unknown one may be.
pub spec fn Distances.allow(self, distances: [Int]) -> Bool {
  distances.size == @size
    and (every each in distances { 0 <= each <= @spread })
    and (any each in distances { each == 0 })
    and (any each in distances { each == @spread })
    and distances.sum() <= @total
}

pub spec fn count_reaching(values: [Int], level: Int) -> Int {
  values.count(value => value >= level)
}

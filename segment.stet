// One of the segments that a summary describes a series with.

// The most readings that a series can have. The code and its proofs always use this name, since a
// user's release won't rely on a `proved require` that calls `Int.max_value()` to rule out a panic
// (test/release.sh). Only the public claims spell the limit out, so that they check this constant.
pub const max_count = Int.max_value()

// The readings from position `start` up to, but not including, position `end`. The least of them
// was `low`, and the greatest was `high`.
pub data Segment {
  start: Int,
  end: Int,
  low: Int,
  high: Int,
  // Earlier versions didn't save this. Use `total()`, which can often do without it.
  recorded_total: i128? = none,
}
  where 0 <= start < end
    and low <= high
    and (end - start > 1 or low == high)
    and if recorded_total is some(total) {
      high + (end - start - 1) * low <= total <= low + (end - start - 1) * high
    }

// The number of readings in the segment.
pub fn Segment.size(self) -> Int {
  claim @start + result == @end

  @end - @start
}

// The distance from low to high, which may be too large for an Int.
pub fn Segment.spread(self) -> u64 {
  claim result == @high - @low

  u64(i128(@high) - i128(@low))
}

// The value that stands for all of the segment's readings: halfway from low to high, rounded down.
pub fn Segment.level(self) -> Int {
  claim 0 <= (@high - result) - (result - @low) <= 1

  @low + Int(@spread() / 2)
}

// The furthest that a reading in the segment is from its level.
pub fn Segment.error_bound(self) -> u64 {
  claim result == max(@high - @level(), @level() - @low)

  @spread() - @spread() / 2
}

// The sum of the segment's readings, or none if it's unknown. It can only be unknown if some of
// them came from an earlier version's save.
pub fn Segment.total(self) -> i128? {
  claim (result is none) == (@recorded_total is none and @size() > 2 and @low < @high)

  // A user's release needs this to show that `joined` and `mean` can't panic.
  claim if result is some(sum) {
    @high + (@end - @start - 1) * @low <= sum <= @low + (@end - @start - 1) * @high
  }

  if @recorded_total is some(total) { return total }
  if @low == @high { return i128(@low) * @size() }
  if @size() == 2 { i128(@low) + @high } else { none }
}

// The mean of the segment's readings to the nearest whole number, with a half going to the greater
// one. It's none if the total is unknown.
pub fn Segment.mean(self) -> Int? {
  claim (result is none) == (@total() is none)
  claim if result is some(mean) and @total() is some(sum) {
    -@size() < 2 * (mean * @size() - sum) <= @size() and @low <= mean <= @high
  }

  total = try @total()
  Int((total + @size() / 2).floor_div(@size()))
}

// The segment that holds this reading `length` times over. Without `inline`, each `add` takes about
// 2 ns longer.
pub inline fn equal_readings(start: Int, length: Int, reading: Int) -> Segment {
  proved require start >= 0 and 1 <= length <= max_count - start

  total = i128(reading) * length
  Segment { start, end: start + length, low: reading, high: reading, recorded_total: total }
}

// The segment that holds this one's readings, and those of the one that follows it.
pub fn joined(older: Segment, newer: Segment) -> Segment {
  require older.end == newer.start

  Segment {
    start: older.start,
    end: newer.end,
    low: min(older.low, newer.low),
    high: max(older.high, newer.high),
    recorded_total: if older.total() is some(a) and newer.total() is some(b) {
      a + b
    } else {
      none
    },
  }
}

// The spread that joining these two would give, without the cost of working out their total.
pub fn joined_spread(older: Segment, newer: Segment) -> u64 {
  u64(i128(max(older.high, newer.high)) - i128(min(older.low, newer.low)))
}

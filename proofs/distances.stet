// Why no distances go past the limits in distances.stet, and why some reach each one.
part of distances

// The distances that reach some value each add at least that much to the total.
proof fn reaching_uses_up_total(distances: [Int], distance: Int) {
  require distance >= 0, every each in distances { each >= 0 }

  claim count_reaching(distances, distance) * distance <= distances.sum()

  if distances.size > 0 {
    reaching_uses_up_total(distances[..distances.size - 1], distance)
  }
}

internal proof fn none_reach_more(
  limits: Distances,
  distances: [Int],
  from: Int,
  to: Int,
  distance: i128,
) {
  require limits.allow(distances), 0 <= from < to <= limits.size

  claim count_reaching(distances[from..to], distance) <= limits.most_reaching(to - from, distance)

  // Set aside one that's the whole spread, and the others have only the rest of the total.
  if 0 < distance <= limits.spread
      and distances.find_where(each => each == limits.spread) is some(furthest) {
    reaching_uses_up_total(distances.without(furthest), distance)
  }
}

internal proof fn none_total_more(limits: Distances, distances: [Int], from: Int, to: Int) {
  require limits.allow(distances), 0 <= from < to <= limits.size

  claim distances[from..to].sum() <= limits.largest_total(to - from)
}

// The least of some distances reaches a value only if all of them do.
internal proof fn least_is_what_all_reach(limits: Distances, taken: Int, distance: i128) {
  require 1 <= taken <= limits.size

  claim (distance <= limits.largest_least(taken))
    == (limits.most_reaching(taken, distance) == taken)

  if distance > 0 and taken > 1 {
    quotient_bound(limits.total - limits.spread, distance, taken - 1)
  }
}

// Some numbers from `low` to `high` that have this total.
spec fn shared_out(total: Int, count: Int, low: Int, high: Int) -> [Int] {
  opaque

  require count >= 0, low <= high, count * low <= total <= count * high

  claim result.size == count and result.sum() == total
  claim every each in result { low <= each <= high }

  if count == 0 { return [] }
  last = min(high, total - (count - 1) * low)
  shared_out(total - last, count - 1, low, high) + [last]
}

// The first is the whole spread. The first `count` all reach `distance`, and add up to all they
// can.
spec fn far_ones_first(limits: Distances, count: Int, distance: Int) -> [Int] {
  opaque

  require 1 <= count < limits.size, 0 <= distance <= limits.spread
  require (count - 1) * distance <= limits.total - limits.spread

  claim limits.allow(result) and result.sum() == limits.total and result[0] == limits.spread
  claim result.size == limits.size and every i in 0..count { result[i] >= distance }
  claim result.size == limits.size
    and result[..count].sum() == min(count * limits.spread, limits.total)

  spread: Int = limits.spread
  far_total = min(count * spread, limits.total)
  far = [spread] + shared_out(far_total - spread, count - 1, distance, spread)
  near = shared_out(limits.total - far_total, limits.size - count - 1, 0, spread) + [0]
  far + near
}

// The same distances, with the first ones moved to `from..to`.
spec fn moved(limits: Distances, distances: [Int], from: Int, to: Int) -> [Int] {
  opaque

  require limits.allow(distances), 0 <= from < to <= limits.size

  claim limits.allow(result) and result.sum() == distances.sum()
  claim result.size == limits.size and result[from..to] == distances[..to - from]

  distances[to - from..to] + distances[..to - from] + distances[to..]
}

// Distances of which as many as possible in `from..to` reach `distance`. If that's 0, those have
// the largest total.
internal spec fn furthest_example(limits: Distances, from: Int, to: Int, distance: i128) -> [Int] {
  opaque

  require 0 <= from < to <= limits.size, 0 <= distance <= limits.spread

  claim limits.allow(result) and result.sum() == limits.total and result[from] == limits.spread
  claim result.size == limits.size
    and count_reaching(result[from..to], distance) >= limits.most_reaching(to - from, distance)
  claim result.size == limits.size
    and if distance == 0 { result[from..to].sum() >= limits.largest_total(to - from) }

  if limits.size == 1 { return [0] }
  count = min(limits.most_reaching(to - from, distance), limits.size - 1)
  distances = far_ones_first(limits, count, distance)
  prove count_reaching(distances[..count], distance) == count
  prove count_reaching(distances[..to - from], distance) >= count
  prove distances[..to - from].sum() >= distances[..count].sum()
  moved(limits, distances, from, to)
}

// Why no distances go past the limits in distances.stet, and why some reach each one.
part of distances

// The distances that reach some value each add at least that much to the total.
proof fn reaching_uses_up_total(distances: [Int], distance: Int) {
  require distance >= 0, every each in distances { each >= 0 }

  claim count_reaching(distances, distance) * distance <= distances.sum()

  if distances.size > 0 {
    reaching_uses_up_total(distances[..distances.size - 1], distance)
  }
}

internal proof fn none_reach_more(
  limits: Distances,
  distances: [Int],
  from: Int,
  to: Int,
  distance: i128,
) {
  require limits.allow(distances), 0 <= from < to <= limits.size

  claim count_reaching(distances[from..to], distance) <= limits.most_reaching(to - from, distance)

  if 0 < distance <= limits.spread
      and distances.find_where(each => each == limits.spread) is some(furthest) {
    reaching = count_reaching(distances, distance)
    prove count_reaching(distances[from..to], distance) <= reaching
    prove reaching < limits.size
    reaching_uses_up_total(distances.without(furthest), distance)
    prove (reaching - 1) * distance <= limits.total - limits.spread
    quotient_bound(limits.total - limits.spread, distance, reaching - 1)
  }
}

internal proof fn none_total_more(limits: Distances, distances: [Int], from: Int, to: Int) {
  require limits.allow(distances), 0 <= from < to <= limits.size

  claim distances[from..to].sum() <= limits.largest_total(to - from)

  sum_bounds(distances[from..to], each => each, 0, limits.spread)
}

// The least of some distances reaches a value only if all of them do.
internal proof fn least_is_what_all_reach(limits: Distances, taken: Int, distance: i128) {
  require 1 <= taken <= limits.size

  claim (distance <= limits.largest_least(taken))
    == (limits.most_reaching(taken, distance) == taken)

  if distance > 0 and taken > 1 {
    quotient_bound(limits.total - limits.spread, distance, taken - 1)
    quotient_bound(limits.total - limits.spread, taken - 1, distance)
  }
}

# plateaus
A Stet package that describes an endless series of readings as a fixed number of flat segments. Each reading starts a new segment. When that exceeds the budget, the two neighbors with the smallest combined spread are merged, and a tie goes to the oldest pair. Quiet years shrink to one entry, and steps that stand out from the noise keep their positions, if the budget has room for them. You can ask for the least, the greatest, the total and the mean of any stretch of the series, and how much of it was above a level.

Add it to your program with `stet add DIR local/plateaus`, where DIR is this folder.

```stet
import local/plateaus { Summary }

fn main() {
  var summary = Summary.new(3)
  for reading in [20, 22, 21, 20, 80, 82, 81, 19, 21] { summary.add(reading) }

  for segment in summary.segments {
    Console.print("{segment.start}..{segment.end}: {segment.level()} ± {segment.error_bound()}")
  }

  for crossing in summary.crossings(50) {
    Console.print(match crossing {
      :rise(at) => "rose at {at}"
      :fall(at) => "fell at {at}"
      :within(first, last) => "crossed somewhere from {first} to {last}"
    })
  }

  stretch = summary.stretch(2, 6)  // Positions 2, 3, 4 and 5
  (mean, warm) = (stretch.mean(), stretch.count_above(81))
  Console.print("2..6 averaged {mean.at_least} to {mean.at_most}")
  Console.print("{warm.at_least} to {warm.at_most} of its readings were 81 or more")
}
```
```text
0..4: 21 ± 1
4..7: 81 ± 1
7..9: 20 ± 1
rose at 4
fell at 7
2..6 averaged 50 to 52
1 to 2 of its readings were 81 or more
```
demo/main.stet is a longer example, which keeps ten years of a freezer's temperatures in eight segments.

If a sensor only reports when its value changes, record each reading with how long it held. With a position for each second, positions are times, and a mean is a mean over time.

```stet
import local/plateaus { Summary }

fn main() {
  var freezer = Summary.new(3)
  for reading in [-180, -178, -181] { freezer.add(reading) }
  freezer.add_held(40, length: 600)  // Ten minutes
  freezer.add_held(-180, length: 86_400)  // A day

  all = freezer.stretch(0, freezer.count())
  Console.print("{freezer.count()} seconds averaged {all.mean().at_least} to {all.mean().at_most}")
  Console.print("it was thawing for {all.count_above(0).at_least} of them")
}
```
```text
87003 seconds averaged -179 to -178
it was thawing for 600 of them
```

## Using it
A reading is any Int, so that spreads and ties are exact. Give fractions in a small unit, such as hundredths of a degree. A position counts readings from 0.

| Call | What it does |
|-|-|
| `Summary.new(budget)` | Starts an empty summary. A budget below 1 panics, so check one from outside with `Budget.of(n)`. |
| `summary.add(reading)` | Records the next reading. It fails with `Full` only after 2^63 - 1 readings. |
| `summary.add_held(reading, length)` | Records a reading that held for `length` positions, which may be 0. It fails with `NegativeLength`, or with `Full` if the count would pass 2^63 - 1, and then records nothing. |
| `summary.count()` | The number of readings so far. |
| `summary.segments` | The segments, oldest first. |
| `summary.crossings(level)` | Every place where the series may have crossed the level, oldest first. |
| `summary.stretch(start, end)` | The stretch from `start` up to, but not including, `end`. It fails with `InvalidStretch` if that's empty, runs backward, starts below 0 or ends past the count. |
| `stretch.least()`, `.greatest()` | Bounds on its least and greatest readings. |
| `stretch.total()`, `.mean()` | Bounds on its total, as i128s, and on its mean. |
| `stretch.count_above(level)` | Bounds on how many of its readings were above the level, or equal to it. |
| `segment.start`, `.end`, `.size()` | Its span, which includes `start` but not `end`, and the number of readings in it. |
| `segment.low`, `.high`, `.spread()` | Its least and greatest readings, and the distance between them, as a u64. |
| `segment.level()`, `.error_bound()` | The middle of low and high, rounded down, and the furthest that a reading is from that, as a u64. |
| `segment.total()`, `.mean()` | The exact sum of its readings, as an i128, and their mean to the nearest whole number, with a half going to the greater one. Both are none if the total is unknown (see "Earlier saves"). |

A level isn't an average. Nine readings of 0 and one of 100 have a level of 50, and a mean of 10.

**Held readings.** `add_held` leaves a summary exactly as `length` calls of `add` would, so all that's said here about readings goes for held ones too, and you can mix the two. Nothing is merged while there's room, so a held reading may be spread over several flat segments, and a long one fills the budget at once. That loses nothing, since equal neighbors are the first to be merged. But choose a budget that you have the memory for, and not a huge one that's meant as no limit.

**Stretches.** A stretch may begin or end inside a segment. Each answer is a `Bounds`, with `at_least` and `at_most`, which are equal where the answer is known. They're the narrowest that are true of every series that *fits* the segments, which means that each segment's readings, in any order, have its low as their least, its high as their greatest, and its total. The mean's bounds are the total's, divided by the stretch's length, with the lower rounded down and the upper rounded up. A `Stretch` borrows its summary, so ask your questions before you add more readings.

**Crossings.** The series crosses a level at a position if that reading and the one before it are on different sides. A reading that equals the level counts as above it. `:rise(at)` and `:fall(at)` are exact. `:within(first, last)` comes from a segment with readings on both sides, and means one or more crossings at positions from `first` to `last`, including both. Every kind has `first()` and `last()`.

**Saving.** To outlast a restart, write a summary with `bytes.encode(summary)`, and read it with `bytes.try_decode<Summary>(saved)`. The json module works too. Neither form has a checksum, so add your own if the storage could damage it.

**Earlier saves.** The same calls read what earlier versions saved. That has no totals, so a segment from it has one only if it holds two readings, or its low equals its high. Otherwise its total is unknown, and so is that of any segment that it's merged into. Stretches are still answered, and there any total fits. The field `recorded_total` is what's saved, and is none in all of such a save's segments, so call `total()`. Earlier versions refuse bytes that have totals, and drop the totals from JSON.

**Choosing a budget.** The budget is fixed when the summary is made. Allow a segment for each plateau. A spike in the middle of one makes it three. That keeps every step's exact position if *every* step is larger than the noise, which is the spread of the noisiest plateau anywhere in the series. A step is measured between the two readings where the plateaus meet.

A step that's no larger than that noise may be lost, even between two quiet plateaus. With a budget of 3, the series 100, 100, 110, 110, 0, 40 loses its step at position 2, since merging 100 with 110 costs less than merging 0 with 40. Such a step can also cost a larger one its position, and so can having more plateaus than the budget. Either way, the error bounds grow to show it. Lengths and totals play no part in choosing a merge, so with a budget of 50, a lasting step of 100 survives 24 one-reading spikes to 1,000, and is lost at the 25th.

If some steps may be that small, allow two segments for each plateau, less one. Then no segment is wider than the noise, and each step that's larger than the noise keeps its position, whatever the others are.

**Cost.** A segment is 56 bytes: four Ints and an optional i128. `add` and `add_held` take memory as readings arrive, for no more segments than the budget (or four, if that's more), and take none once the budget is reached. Reading a summary from JSON can leave it with room for up to twice its segments, so save it as bytes where memory is tight.

`add` looks at every pair. On our machine it took about 55 ns with a budget of 50, over 100 million readings, and 1 µs with a budget of 1,000. A question about a stretch looks at each segment once, however many readings there are.

`add_held` makes a few passes over the segments at most, whatever the length and whatever the summary holds, so its time grows no faster than the budget. With a budget of 50, a length of a trillion usually took under 100 ns. It's slowest when all the neighbors are equal: about 0.4 µs at 50, 7 µs at 1,000, 80 µs at 10,000 and 1 ms at 100,000. A year of hourly reports, with a position for each second, took 0.4 s at a budget of 10,000.

## What's proved
These hold for every budget and every series.

**Segments**
- Each reading is in exactly one segment, and the segments are in order.
- After each call there are no more segments than the budget, and nothing is merged while there's room.
- A segment's low and high are the least and greatest of its readings, and each reading is within the error bound of the level.
- A segment's total, where it's known, is exactly the sum of its readings, and its mean is the nearest whole number.
- A total is unknown only if an earlier version's save left it so (see "Earlier saves"), or if its segment was merged with one whose total was unknown. Such a merge always gives an unknown total.
- Every merge joins the pair with the smallest combined spread, or the oldest such pair, and changes no other segment.

**Steps.** The *noise* is one number for the whole series: the spread of its noisiest plateau.
- If the budget has a segment for each plateau, and every step is larger than the noise, then every step starts a segment.
- If the budget has two segments for each plateau, less one, then each step that's larger than the noise starts a segment, however small the others are.
- In both cases, no segment's spread is more than the noise.

**Crossings**
- `crossings` leaves no crossing out. Each place that it gives has at least one, each rise and fall has the right direction, and the places are in order and don't overlap.
- Where one segment is wholly below the level and the next is wholly above it, or the other way around, `crossings` gives an exact `:rise` or `:fall`. Each `:within` comes from one segment that has readings on both sides, and reaches no further than that segment's edges.
- If the budget has a segment for each plateau, and every step is larger than the noise, then a step between plateaus that are wholly on opposite sides of the level is an exact `:rise` or `:fall`. A `:within` then covers at most one plateau and its edges, and only a plateau that has readings on both sides.

**Stretches**
- A stretch is refused exactly when it's empty, backward or outside the readings, and is never trimmed.
- The true least, greatest, total, mean and count above a level are within the bounds that are given, even where totals are unknown.
- Each bound on the least, the greatest, the total and the count is the true answer for some series that fits the segments, so no narrower bounds would do. The mean's are the total's, divided and rounded outward.

**Held readings**
- On any summary, a held reading gives exactly the summary that adding it that many times would. So it counts in full, in the count, in totals, in crossings and in stretches.
- A held reading is refused exactly when its length is negative, or would take the count past 2^63 - 1.
- Whatever the length, `add_held` calls `add` no more times than the budget, and at most one of those calls has to search for a pair to merge. The time that it takes is only tested.

**Saving and failing**
- Any summary that's written as bytes or JSON reads back equal, so it carries on as before.
- A refused `add` or `add_held` leaves the summary as it was.
- No call panics, given a valid budget, and `add`, `add_held`, `crossings` and the questions about a stretch always finish.

The laws about a whole series are in proved.stet.

**Where the proofs stop.** Outside the conditions under "Steps", nothing is promised about which steps survive, and "Choosing a budget" has an example. The rules about your readings don't cover a summary whose saved form was edited or damaged. The proofs assume that Stet's own bytes and json modules keep their claims, and that memory doesn't run out, which one long held reading can make it do if the budget is huge. No running time is proved: those under "Cost" were measured.

## What's only tested or checked at run time
- A program that says `must not panic`, and gives a valid budget, can be released with no claims of its own. Its first release proves some of the package again. test/release.sh tries that from a separate project, with a program that makes every call on any input.
- The time that `add_held` takes is tested in a built program, by test/speed.sh. At a budget of 100,000, on summaries of many shapes and with lengths up to 2^62, no call may take longer than 200 calls of `add`. A year of reports has to take under five seconds, and less time than adding its readings singly, at budgets of 50, 1,000 and 10,000.
- The limits on the memory that `add` and `add_held` take are tested in native code, for budgets up to 70, on summaries that were built, copied or read back.
- The round trip is proved within one version. That an earlier save reads back as the same segments, with no recorded totals, is tested against fixed bytes and JSON that the first version wrote. This version's form has fixed samples too. It's also tested that those are refused if they're cut short, and that the bytes are refused if anything follows them.
- It's tested, on every series of five readings from 0 to 3, that no narrower answer than `crossings` gives would be true of every series that fits the segments.
- A summary that's read is checked, and refused if it's over budget, has merged segments while its budget has room, or has a gap, an overlap or an impossible segment, such as one with a total that no readings could give. So you can't raise a budget by editing a save once anything has been merged. A refusal needn't say which rule was broken. There's no checksum, so damage that leaves a possible summary isn't detected.
- A budget below 1, or an impossible `Segment` that you build yourself, is caught at run time, by a panic.

# plateaus
This Stet package describes an endless series of readings as a fixed number of flat segments, for a device that has no room to keep them all. Each reading starts a new segment. When that exceeds your budget, the two neighbors with the smallest combined spread are merged, so quiet years shrink to one entry while clear steps survive. You can then ask where the series crossed a level, and what any stretch of it was like.

## Getting started
In your program's folder, run `stet add DIR local/plateaus`, where DIR is this folder. Put this in src/main.stet, and run it with `stet run src/main.stet`.

```stet
import local/plateaus { Summary }

fn main() {
  var summary = Summary.new(3)
  for reading in [20, 22, 21, 20, 80, 82, 81, 19, 21] { summary.add(reading) }

  for segment in summary.segments {
    Console.print("{segment.start}..{segment.end}: {segment.level()} ± {segment.error_bound()}")
  }

  for crossing in summary.crossings(50) {
    Console.print(match crossing {
      :rise(at) => "rose at {at}"
      :fall(at) => "fell at {at}"
      :within(first, last) => "crossed somewhere from {first} to {last}"
    })
  }

  stretch = summary.stretch(2, 6)  // Positions 2, 3, 4 and 5
  (mean, warm) = (stretch.mean(), stretch.count_above(81))
  Console.print("2..6 averaged {mean.at_least} to {mean.at_most}")
  Console.print("{warm.at_least} to {warm.at_most} of its readings were 81 or more")
}
```
```text
0..4: 21 ± 1
4..7: 81 ± 1
7..9: 20 ± 1
rose at 4
fell at 7
2..6 averaged 50 to 52
1 to 2 of its readings were 81 or more
```
A reading is any Int, so give fractions in a small unit, such as hundredths of a degree. Positions count readings from 0. demo/main.stet is a longer example, which keeps ten years of a freezer's temperatures in eight segments.

## Choosing a budget
The budget is the most segments that a summary may keep, and it can't be changed later. Each segment takes 56 bytes. Choose a budget that you have the memory for, and not a huge one that's meant as no limit, since even equal readings fill it.

Count the plateaus in your series, where a spike in the middle of one makes it three. A *step* is the distance between the two readings where plateaus meet. The *noise* is the spread of the noisiest plateau anywhere in the series, from its least reading to its greatest.

- **If every step is larger than the noise, allow one segment for each plateau.** Every step then keeps its exact position.
- **If some may not be, allow two for each plateau, less one.** Each step that's larger than the noise then keeps its position, however small the others are.

In both cases, no segment's spread is more than the noise. Otherwise any step may be lost, and the error bounds grow to show it. With a budget of 3, the series 100, 100, 110, 110, 0, 40 loses its step at position 2, since merging 100 with 110 costs less than merging 0 with 40. Lengths and totals play no part in that choice, so with a budget of 50, a lasting step of 100 survives 24 one-reading spikes to 1,000, and is lost at the 25th.

## The calls
| Call | What it does |
|-|-|
| `Summary.new(budget)` | It starts an empty summary. A budget below 1 panics, so check one from outside with `Budget.of(n)`. |
| `summary.add(reading)` | It records the next reading, and fails with `Full` only after 2^63 - 1 of them. |
| `summary.add_held(reading, length)` | It records a reading that held for `length` positions, which may be 0. It fails with `NegativeLength`, or with `Full` if they don't all fit. |
| `summary.count()`, `.segments` | These are the number of readings so far, and the segments, oldest first. |
| `segment.start`, `.end`, `.size()` | These are its span, which includes `start` but not `end`, and the number of readings in it. |
| `segment.low`, `.high`, `.spread()` | These are its least and greatest readings, and the distance between them, as a u64. |
| `segment.level()`, `.error_bound()` | These are the middle of low and high, rounded down, and the furthest that a reading is from that, as a u64. |
| `segment.total()`, `.mean()` | These are the exact sum of its readings, as an i128, and their mean to the nearest whole number, with a half going to the greater one. Both are none if the total is unknown (see "Saving"). |
| `summary.crossings(level)` | It lists every place where the series may have crossed the level, oldest first. |
| `summary.stretch(start, end)` | It picks out the readings from `start` up to, but not including, `end`. It fails with `InvalidStretch` if that's empty, runs backward, starts below 0 or ends past the count. |
| `stretch.least()`, `.greatest()`, `.total()`, `.mean()` | Each gives bounds on that answer. The total's are i128s. |
| `stretch.count_above(level)` | It gives bounds on how many readings were above the level, or equal to it. |

A segment's level isn't an average. Nine readings of 0 and one of 100 have a level of 50, and a mean of 10.

### Crossings
The series crosses a level at a position if that reading and the one before it are on different sides. A reading that equals the level counts as above it. `:rise(at)` and `:fall(at)` are exact, while `:within(first, last)` means one or more crossings from `first` to `last`, including both. Every kind has `first()` and `last()`.

### Stretches
A stretch may begin or end inside a segment, so each answer is a `Bounds`, with `at_least` and `at_most`. Those are equal where the answer is known. The mean's bounds are the total's, divided by the length and rounded outward. A `Stretch` borrows its summary, so ask your questions before you add more readings.

### Held readings
If a sensor only reports when its value changes, record each reading with how long it held. With a position for each second, a mean is then a mean over time. You can mix held readings with single ones. A held reading may be spread over several segments, and a long one fills the budget at once. That loses nothing, since equal neighbors are the first to be merged.

```stet
import local/plateaus { Summary }

fn main() {
  var freezer = Summary.new(3)
  for reading in [-180, -178, -181] { freezer.add(reading) }
  freezer.add_held(40, length: 600)  // Ten minutes
  freezer.add_held(-180, length: 86_400)  // A day

  all = freezer.stretch(0, freezer.count())
  Console.print("{freezer.count()} seconds averaged {all.mean().at_least} to {all.mean().at_most}")
  Console.print("it was thawing for {all.count_above(0).at_least} of them")
}
```
```text
87003 seconds averaged -179 to -178
it was thawing for 600 of them
```

### Saving
To outlast a restart, write a summary with `bytes.encode(summary)`, and read it with `bytes.try_decode<Summary>(saved)`. The json module works too. Neither form has a checksum, so damage that leaves a possible summary isn't detected. Add your own if your storage needs one.

The same calls read what earlier versions saved. They saved no totals, so such a segment has one only if it holds two readings, or its low equals its high. Otherwise its total is unknown, and so is that of any segment that it's merged into. Stretches are still answered, with bounds that allow for any total. Call `total()` and don't read the field `recorded_total`, which is none throughout such a save. If you go back to an earlier version, it refuses bytes that have totals, and drops the totals from JSON.

### Memory and time
A summary takes memory as readings arrive, for no more segments than the budget (or four, if that's more), and takes none once the budget is reached. One that's read from JSON can have room for up to twice its segments, so use bytes where memory is tight.

Each call's time grows no faster than the budget, however many readings it covers. On our machine, `add` took about 55 ns with a budget of 50, and 1 µs with 1,000. At 50, `add_held` usually took under 100 ns for a length of a trillion. It's slowest if all the neighbors are equal, and then took about 0.4 µs at 50, 7 µs at 1,000 and 1 ms at 100,000.

## What's proved
These hold for every budget and every series. The top of proved.stet says where to find the proofs.

- **Segments.** Each reading is in exactly one segment, and the segments are in order. After each call there are no more of them than the budget, and nothing is merged while there's room. A segment's low and high are the least and greatest of its readings, and each reading is within the error bound of the level.
- **Merges.** Every merge joins the pair with the smallest combined spread, or the oldest such pair, and changes no other segment.
- **Totals.** A total that's known is exact, and its mean is the nearest whole number. A total is unknown only as "Saving" says.
- **Steps.** Both budgets under "Choosing a budget" keep the steps and limit the spreads as it says.
- **Crossings.** None is left out, each place has at least one, and the places are in order and don't overlap. Neighboring segments that are wholly on opposite sides of the level give a `:rise` or a `:fall`, in the right direction. A `:within` comes from one segment that has readings on both sides, and reaches no further than its edges. In the first case under "Choosing a budget", what's said here of segments is true of your plateaus too.
- **Stretches.** The true answer is always within the bounds, even where totals are unknown. No narrower bounds would do, since each one on the least, the greatest, the total or the count is the true answer for some series that *fits* the segments. A series fits if each segment's readings, in any order, have its low as their least, its high as their greatest, and its total if that's known.
- **Held readings.** On any summary, `add_held` gives exactly what `length` calls of `add` would, so a held reading counts in full in every answer. It calls `add` no more times than the budget, and at most one of those calls searches for a pair to merge.
- **Saving.** A summary that this version writes, as bytes or as JSON, reads back equal.
- **Failing.** `add`, `add_held` and `stretch` fail exactly when the table says, and then leave the summary as it was. No call panics, given a valid budget. Adding readings, finding crossings and asking about a stretch always finish.

What's proved about your readings doesn't cover a save that was edited or damaged. The proofs assume that memory doesn't run out, and that Stet's own bytes and json modules keep their claims.

## What's only tested or checked at run time
- **Releases.** A program that says `must not panic`, and gives a valid budget, can be released with no claims of its own. Its first release proves some of the package again. test/release.sh tests that with a program that makes every call on any input, and test/claims.sh releases one whose own claims rest on the package's.
- **Time.** No running time is proved. test/speed.sh tests that at a budget of 100,000, `add_held` takes no longer than 200 calls of `add`, for lengths up to 2^62. At budgets up to 10,000, a year of reports has to take under five seconds, and less than adding them singly.
- **Memory.** The limits on what adding readings takes are tested in native code, for budgets up to 70, on summaries that were built, copied or read back.
- **Saves.** Reading an earlier version's save is tested against fixed bytes and JSON that the first version wrote, and this version has fixed samples too. They're refused if they're cut short, and the bytes are refused if anything follows them.
- **Crossings.** That no narrower places would be true of every series with the same spans, lows and highs is tested on every series of five readings from 0 to 3.
- **Impossible values.** A save is checked as it's read. It's refused if it's over budget, or has a gap, an overlap or an impossible segment, such as one with a total that no readings could give. It's also refused if it has merged segments while its budget has room, as it would if you edited it to raise the budget. The refusal needn't say why. An impossible `Segment` that you build yourself panics.

To check all of this, run `stet prove --thorough` and then `stet test --thorough --scripts` in this folder.

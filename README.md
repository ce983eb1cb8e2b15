# plateaus
A Stet package that describes an endless series of readings as a fixed number of flat segments. Each reading starts a new segment. When that exceeds the budget, the two neighbors with the smallest combined spread are merged, and a tie goes to the oldest pair. Quiet years shrink to one entry, and steps that stand out from the noise keep their positions, if the budget has room for them.

Add it to your program with `stet add DIR local/plateaus`, where DIR is this folder.

```stet
import local/plateaus { Summary }

fn main() {
  var summary = Summary.new(3)
  for reading in [20, 22, 21, 20, 80, 82, 81, 19, 21] { summary.add(reading) }

  for segment in summary.segments {
    Console.print("{segment.start}..{segment.end}: {segment.level()} ± {segment.error_bound()}")
  }

  for crossing in summary.crossings(50) {
    Console.print(match crossing {
      :rise(at) => "rose at {at}"
      :fall(at) => "fell at {at}"
      :within(first, last) => "crossed somewhere from {first} to {last}"
    })
  }
}
```
```text
0..4: 21 ± 1
4..7: 81 ± 1
7..9: 20 ± 1
rose at 4
fell at 7
```
demo/main.stet is a longer example, which keeps ten years of a freezer's temperatures in eight segments.

## Using it
A reading is any Int, so that spreads and ties are exact. Give fractions in a small unit, such as hundredths of a degree. A position counts readings from 0.

| Call | What it does |
|-|-|
| `Summary.new(budget)` | Starts an empty summary. A budget below 1 panics, so check one from outside with `Budget.of(n)`. |
| `summary.add(reading)` | Records the next reading. It fails with `Full` only after 2^63 - 1 readings. |
| `summary.count()` | The number of readings so far. |
| `summary.segments` | The segments, oldest first. |
| `summary.crossings(level)` | Every place where the series may have crossed the level, oldest first. |
| `segment.start`, `.end`, `.size()` | Its span, which includes `start` but not `end`, and the number of readings in it. |
| `segment.low`, `.high`, `.spread()` | Its least and greatest readings, and the distance between them, as a u64. |
| `segment.level()`, `.error_bound()` | The middle of low and high, rounded down, and the furthest that a reading is from that, as a u64. |

**Crossings.** The series crosses a level at a position if that reading and the one before it are on different sides. A reading that equals the level counts as above it. `:rise(at)` and `:fall(at)` are exact. `:within(first, last)` comes from a segment with readings on both sides, and means one or more crossings at positions from `first` to `last`, including both. Every kind has `first()` and `last()`.

**Saving.** To outlast a restart, write a summary with `bytes.encode(summary)`, and read it with `bytes.try_decode<Summary>(saved)`. The json module works too. Neither form has a checksum, so add your own if the storage could damage it.

**Choosing a budget.** Allow a segment for each plateau. A spike in the middle of one makes it three. That keeps every step's exact position if *every* step is larger than the noise, which is the spread of the noisiest plateau anywhere in the series. A step is measured between the two readings where the plateaus meet.

A step that's no larger than that noise may be lost, even between two quiet plateaus. With a budget of 3, the series 100, 100, 110, 110, 0, 40 loses its step at position 2, since merging 100 with 110 costs less than merging 0 with 40. Such a step can also cost a larger one its position, and so can having more plateaus than the budget. Either way, the error bounds grow to show it.

If some steps may be that small, allow two segments for each plateau, less one. Then no segment is wider than the noise, and each step that's larger than the noise keeps its position, whatever the others are.

**Cost.** A segment is four Ints. `add` takes memory as readings arrive, for no more segments than the budget (or four, if that's more), and takes none once the budget is reached. Reading a summary from JSON can leave it with room for up to twice its segments, so save it as bytes where memory is tight.

`add` looks at every pair. On our machine it took about 55 ns with a budget of 50, over 100 million readings, and 1 µs with a budget of 1,000.

## What's proved
For every budget and every series:
- Each reading is in exactly one segment, and the segments are in order.
- After each call there are no more segments than the budget, and nothing is merged while there's room.
- A segment's low and high are the least and greatest of its readings, and each reading is within the error bound of the level.
- Every merge joins the pair with the smallest combined spread, or the oldest such pair, and changes no other segment.
- Suppose that the series has no more plateaus than the budget, that readings on one plateau differ by at most some noise, and that each step between plateaus is larger than that noise. Then every step starts a segment, and no segment's spread is more than the noise.
- If the budget is at least twice the number of plateaus, less one, then the steps may be any size. No segment's spread is more than the noise, and each step that's larger than the noise starts a segment.
- `crossings` leaves no crossing out. Each place that it gives has at least one, each rise and fall has the right direction, and the places are in order and don't overlap.
- Where one segment is wholly below the level and the next is wholly above it, or the other way around, `crossings` gives an exact `:rise` or `:fall`. Each `:within` comes from one segment that has readings on both sides, and reaches no further than that segment's edges.
- Suppose again that every step is larger than the noise, and that the budget has a segment for each plateau. Then a step from a plateau that's wholly on one side of the level to one that's wholly on the other is an exact `:rise` or `:fall`. A `:within` covers at most one plateau and its edges, and only one that has readings on both sides.
- Any summary that's written as bytes or JSON reads back equal, so it carries on as before.
- No call panics, given a valid budget, and `add` and `crossings` always finish.

The laws about a whole series are in proved.stet. In them, the noise is one number for the whole series, so it's at least the spread of the noisiest plateau.

**Where the proofs stop.** Outside the conditions above, nothing is promised about which steps survive, and "Choosing a budget" has an example. The laws about readings are for a summary that was built from those readings, and not for one whose saved form was changed. The proofs assume that memory doesn't run out, and that Stet's own bytes and json modules keep their claims. The times under "Cost" were measured, and nothing checks them.

## What's only tested or checked at run time
- The limits on the memory that `add` takes are tested in native code, for budgets up to 70, on summaries that were built, copied or read back.
- The round trip is proved within one version. That the saved form stays the same between versions is tested, against fixed bytes and JSON that the first version wrote. It's also tested that those are refused if they're cut short, and that the bytes are refused if anything follows them.
- It's tested, on every series of five readings from 0 to 3, that no narrower answer than `crossings` gives would be true of every series that fits the segments.
- A summary that's read is checked, and refused if it's over budget, has merged segments while its budget has room, or has a gap, an overlap or an impossible segment. There's no checksum, so other damage, such as a changed high, isn't detected.
- A budget below 1, or an impossible `Segment` that you build yourself, is caught at run time, by a panic.

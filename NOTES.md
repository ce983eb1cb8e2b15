# Notes

## Open questions
SPEC.md leaves these open. Each has the answer that the package gives today.

- **Are readings whole numbers?** Yes, any Int. With floats, rounding would decide the ties: 0.3 - 0.2 is less than 0.2 - 0.1. A caller scales a fraction to a unit such as a hundredth of a degree.
- **What is a segment's level?** The middle of its low and high, rounded down, since that gives the smallest error bound. It isn't the mean.
- **Is a span a time?** No. It counts readings, from 0.
- **Does touching a level cross it?** A reading that equals the level counts as above it. So 4, 5, 4 crosses 5 twice, and 6, 5, 6 never does.
- **May spikes or noise cost a real step its position?** Yes, since SPEC.md's merge rule only looks at spread. With a budget of 50, a lasting step of 100 survives 24 one-reading spikes to 1,000, and is lost at the 25th. Rule 5 says when a step is safe. The alternative is a merge rule that also weighs how long a segment is.
- **Should a saved summary have a checksum?** It has none, so a flipped bit can change a low or a high, and with it the crossings, and still be read. In one summary of three segments, 25 of the 240 possible flips were read. The alternative is a new saved form with a checksum, which earlier versions couldn't read.
- **Should the budget be changeable later?** It isn't, so a device that gets more room has to start a new summary. The alternative is a call that resizes one, and rule 2 would then have to allow merged segments beside spare room.
- **Should a refused JSON summary say which rule it broke?** It does, by the messages on Summary's claims. But Stet can't compare saved types that have such messages. So after a change to Segment's or Summary's rules, this package and programs that save a summary may have to vouch for all their saved types, with `stet accept saved:same`. The alternative is to drop the messages, which takes that same step once, and is best done along with such a change.

## Rules that must always hold
1. Every reading is in exactly one segment, and the segments are in order.
2. There are never more segments than the budget, and nothing is merged while there's room.
3. Every reading is between its segment's low and high, and within the error bound of its level.
4. Every merge joins the neighbors with the smallest combined spread, and the oldest such pair if there's a tie.
5. Every step keeps its exact position, as long as the budget has a segment for each plateau, and every step is larger than the noise of the noisiest plateau. A step is the distance between the two readings where plateaus meet, and a plateau's noise is the distance from its least reading to its greatest. With two segments for each plateau, less one, each step that's larger than that noise keeps its position, however small the others are.
6. When I ask where the series crossed a level, no crossing is left out, and each place that I'm given has one.
7. Where the segments show a crossing's position and direction, I'm given both. Otherwise the place is no wider than one segment and its edges.
8. A summary that this version or an earlier one saved reads back as it was.
9. Adding readings never takes memory for more segments than the budget, or four if that's more, and takes none once the budget is reached, even after a restart.

## Other rules
- A reading that repeats the last one still starts a new segment.
- A saved summary's budget can't be raised by editing it once anything has been merged. It's refused, since it would break rule 2.
- The newest segment can be merged as soon as it arrives.
- Where two neighboring segments each reach both sides of a level, a crossing at their shared edge belongs to the older one's `within`.

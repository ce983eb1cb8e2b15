# Reviews

## 2027-01-08, at 5184f21
One bug, which is slowness. No wrong answer, lost data or panic was found.

### What was tried
All of it went through a separate program that added the package, as a user would.
- 4,000 random runs against a model that keeps every reading, with budgets from 1 to 50, many ties, the ends of Int's range, held and single readings mixed, and restarts in both forms. Half began from a save that an earlier version really wrote (ab7b24b or a784c33). Segments, totals, means, crossings and stretches all agreed.
- A stretch's bounds against every series that fits, for segments of up to six readings and spreads up to 4, with and without totals.
- 200,000 damaged byte saves, odd JSON (wrong types, repeated names, huge totals, deep nesting), and a round trip of two million segments.
- README.md's two examples, a release of a user's program, and changing or building a `Summary` from outside, which doesn't compile.
- The time and memory of `add_held`, as the budget and the length change.

### Bugs
**1. With a large budget, a year of hourly reports takes 14 minutes, which is longer than adding every second singly.**
- Input: `Summary.new(10_000)`, and then `add_held(-180 + i % 2, length: 3600)` for each `i` in `0..8760`. That's a freezer that reports a change each hour, with a budget that can keep every report, in 560 KB.
- Right answer: the same summary, in seconds at most. It's only 8,760 calls, and the ticket added `add_held` to spare this user 31 million calls of `add` a year.
- What it did: the summary was right, but took 858 s in a `stet build` program. The 31,536,000 calls of `add` gave the same segments in 552 s. The first 100 reports show it sooner: 14.6 s, against 10.8 s singly. The whole year takes 4 ms at a budget of 50, 2.5 s at 1,000 and 18 s at 2,000. At 100,000, the second and third of three readings that each held for 86,400 took about 50 s each.
- The ticket lets a call's time depend on the budget, and README.md gives the time of one slow call, so rule 15 isn't broken. It counts as minutes of work where seconds would do. README.md doesn't say that the cost comes back at report after report, or that it can be more than that of `add`.

### For the owner to decide
README.md or NOTES.md names each of these gaps. Each was tried, and could hurt a user.
1. **A huge budget and a long held reading take memory for every position.** With `Summary.new(Int.max_value())`, one `add_held(-180, length: 31_536_000)` made 31,536,000 segments, in 1.7 GB and 1.5 s. A tenth of the length took a tenth of the time. A trillion would need 56 TB, and wasn't run. The ticket says that one segment is enough. This is NOTES.md's open question.
2. **An earlier version's save can cost all later readings their total.** Read README.md's first summary as the first version saved it, and add 20 held for 31,536,000, then 500 for 10, and 20 for 10. The year's mean, over 9..31536009, is "19 to 82". Without the old save it's "19 to 21". The ticket on totals asked for unknown totals to spread, but a segment never recovers, however few of its readings are old.
3. **Short spikes can erase a step that lasted for months.** With a budget of 50, add -180 and then -120, each held for 15,768,000. Then repeat a single 0, followed by -120 held for 3,600. After 24 spikes, `crossings(-150)` is a rise at 15768000. After 25, it's "somewhere from 1 to 31536000". SPEC.md's merge rule requires this, and the owner has accepted it, but it was accepted before positions could be seconds.
4. **A damaged save can be read without warning.** Of the 304 one-bit changes to the bytes of README.md's first summary, 4 were accepted. In JSON, a damaged name such as `recorded_totel` is taken for an earlier version's save, and the total becomes unknown. The owner has already declined a checksum.

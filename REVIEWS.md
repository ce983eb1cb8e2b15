# Reviews

## 2027-01-08, at 5184f21
One bug, which is slowness. No wrong answer, lost data or panic was found.

### What was tried
All of it went through a separate program that added the package, as a user would.
- 4,000 random runs against a model that keeps every reading, with budgets from 1 to 50, many ties, the ends of Int's range, held and single readings mixed, and restarts in both forms. Half began from a save that an earlier version really wrote (ab7b24b or a784c33). Segments, totals, means, crossings and stretches all agreed.
- A stretch's bounds against every series that fits, for segments of up to six readings and spreads up to 4, with and without totals.
- 200,000 damaged byte saves, odd JSON (wrong types, repeated names, huge totals, deep nesting), and a round trip of two million segments.
- README.md's two examples, a release of a user's program, and changing or building a `Summary` from outside, which doesn't compile.
- The time and memory of `add_held`, as the budget and the length change.

### Bugs
**1. With a large budget, a year of hourly reports takes 14 minutes, which is longer than adding every second singly.**
- Input: `Summary.new(10_000)`, and then `add_held(-180 + i % 2, length: 3600)` for each `i` in `0..8760`. That's a freezer that reports a change each hour, with a budget that can keep every report, in 560 KB.
- Right answer: the same summary, in seconds at most. It's only 8,760 calls, and the ticket added `add_held` to spare this user 31 million calls of `add` a year.
- What it did: the summary was right, but took 858 s in a `stet build` program. The 31,536,000 calls of `add` gave the same segments in 552 s. The first 100 reports show it sooner: 14.6 s, against 10.8 s singly. The whole year takes 4 ms at a budget of 50, 2.5 s at 1,000 and 18 s at 2,000. At 100,000, the second and third of three readings that each held for 86,400 took about 50 s each.
- The ticket lets a call's time depend on the budget, and README.md gives the time of one slow call, so rule 15 isn't broken. It counts as minutes of work where seconds would do. README.md doesn't say that the cost comes back at report after report, or that it can be more than that of `add`.

### For the owner to decide
README.md or NOTES.md names each of these gaps. Each was tried, and could hurt a user.
1. **A huge budget and a long held reading take memory for every position.** With `Summary.new(Int.max_value())`, one `add_held(-180, length: 31_536_000)` made 31,536,000 segments, in 1.7 GB and 1.5 s. A tenth of the length took a tenth of the time. A trillion would need 56 TB, and wasn't run. The ticket says that one segment is enough. This is NOTES.md's open question.
2. **An earlier version's save can cost all later readings their total.** Read README.md's first summary as the first version saved it, and add 20 held for 31,536,000, then 500 for 10, and 20 for 10. The year's mean, over 9..31536009, is "19 to 82". Without the old save it's "19 to 21". The ticket on totals asked for unknown totals to spread, but a segment never recovers, however few of its readings are old.
3. **Short spikes can erase a step that lasted for months.** With a budget of 50, add -180 and then -120, each held for 15,768,000. Then repeat a single 0, followed by -120 held for 3,600. After 24 spikes, `crossings(-150)` is a rise at 15768000. After 25, it's "somewhere from 1 to 31536000". SPEC.md's merge rule requires this, and the owner has accepted it, but it was accepted before positions could be seconds.
4. **A damaged save can be read without warning.** Of the 304 one-bit changes to the bytes of README.md's first summary, 4 were accepted. In JSON, a damaged name such as `recorded_totel` is taken for an earlier version's save, and the total becomes unknown. The owner has already declined a checksum.

## 2027-01-08, second review, at 661e0a8
One new bug, which stops some callers' releases. No wrong answer, lost data or panic was found. The code hasn't changed since the review above, so its bug and its four gaps stand.

### What was tried
This looked where the review above didn't, again from programs that added the package.
- Summaries inside a caller's own record, list, map, optional and variant, saved in both forms by ab7b24b, a784c33 and 8d5c3d9. After an upgrade in place, `stet accept` passed, and all of them read back and took more readings.
- Summaries in a server's store, with four callers at once, three kills and restarts, and an upgrade from a784c33. They agreed with a model.
- 3,000 random runs in JavaScript, Wasm and Python builds, with readings and lengths around 2^31, 2^53 and 2^63. All three gave the same answers and saves.
- The time of `add` in four versions, at budgets of 1, 8, 50 and 1,000, on five shapes of series. At 50 it's about what it was. The peak memory for five million segments was within the budget.
- Six ways to change a summary's fields from outside, and using a stretch after an `add`, none of which compiles. Also reordered or doubled JSON.
- `stet publish`, `stet prove deps`, and releases of callers that have claims or `must` lines of their own.

### Bugs
**1. A program that says `must not panic` can't be released if it adds a reading. It could before totals were added.**
- Input: add the package as `local/plateaus`, and run `stet release` with this as src/main.stet.
  ```stet
  must not panic

  import local/plateaus { Summary }

  fn main() {
    var summary = Summary.new(50)
    summary.add(20)
  }
  ```
- Right answer: a release. README.md says that it's proved that "No call panics, given a valid budget", and this line is how a device's program asks for that. The same program is released with the package at ab7b24b, a784c33 and 7e909f8.
- What it did: exit 1 and no release, with "`add` may panic, and `must not panic` covers everything that this code calls. It reaches an unproved guard at deps/local.plateaus/segment.stet:74." It first fails at 02ca468, so an upgrade breaks a release that worked. With `summary.add_held(20, length: 60)` in place of `add`, it names held.stet:41 "and 8 other places that may panic".
- Nothing was seen to panic, and the package's own proofs and release pass. A caller that only asks about segments, crossings and stretches passes `stet prove` under the same line.
- Ways around it, which README.md doesn't give: adding `claim never panics` to `main` gets `add` released. That isn't enough for `add_held`, which was released only when the `must` line was dropped too. Running `stet prove deps` first doesn't help.

**More input for the earlier review's bug.** A sensor that repeats its value never leaves the slow case, even at a budget of 50. There, 525,600 calls of `add_held(5, length: 60)` took 3.7 s, against 2.8 s singly. At 1,000, 8,760 calls of `add_held(5, length: 3600)` took 23 s, and the second half was as slow as the first.

### For the owner to decide
1. **Going back to an earlier version loses a JSON save's totals, without warning.** With a784c33, reading and saving a segment of ten readings, with low 0, high 100 and total 100, dropped its total. Back on this version its mean is "10 to 90", where it was 10. README.md names this gap. A byte save is refused instead.
2. **If the package is published, its users can't assume its claims.** `stet publish` passes, but warns 13 times (`not-assumed`) about proved.stet and proofs/held.stet, and says that programs will have to prove the claims that they rely on. Proving all 102 in a caller took 29 s.

// Laws about a whole series. A summary forgets its readings, so each law is a function that keeps
// them at hand as it adds them. Users of the package can't import this file.
//
// This is where to find each rule in NOTES.md. One that's about a single call is a claim on that
// call, beside the code.
//
//   Rule    Subject            Law or claim                                File
//   1       Coverage           covered_once                                laws/segments.stet
//   2, 3    Budget and bounds  summarize, level_is_close                   laws/segments.stet
//   4       Merging            Summary.add                                 plateaus.stet
//   5       Steps              summarize_steps, summarize_with_spare_room  laws/steps.stet
//   6       True crossings     find_crossings                              laws/crossings.stet
//   7       Exact crossings    Summary.crossings                           crossing.stet
//                              find_step_crossings                         laws/crossings.stet
//   8       Saves              reads_back, resume                          laws/saves.stet
//   10      Totals             summarize                                   laws/segments.stet
//                              settled_total_is_exact, resume              laws/saves.stet
//   11      True bounds        truth_is_within_bounds                      laws/stretches.stet
//   12      Narrowest bounds   Each method of Stretch                      stretch.stet
//   13      Held readings      Summary.add_held                            held.stet
//                              resume_held                                 laws/held.stet
//   14      Refusals           Summary.add                                 plateaus.stet
//                              Summary.add_held                            held.stet
//
// The rest are only tested: reading an earlier version's save (8) in saving.tests, memory (9) in
// memory.tests, time (15) by test/speed.sh, and a user's release (16) by test/release.sh.
//
// A law says nothing if no series meets its conditions, and a test's call isn't checked against a
// `proved require`. So each law that has one is followed by an example that meets it.
import bytes
import json
import ./plateaus {
  Bounds, Budget, Crossing, NegativeLength, Segment, Series, Summary, are_readings_ignoring_total,
  are_readings_of, combined_spread, crossing_at, is_merge, is_tightest, is_unbroken, series_fits,
  span_fits, with_arrival,
}

part laws/segments, laws/steps, laws/crossings, laws/saves, laws/held, laws/stretches

// Its caller has to prove the fact. Unlike a `prove` step, the call isn't pruned.
fn holds(fact: ProofOnly<Bool>) {
  proved require fact
}

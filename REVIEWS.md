# Reviews

## 2027-01-09, of f2a1c95
Options are the defaults, merges finish at once and nothing is overwritten, unless a case says otherwise.

### What was tried
- 1,344 steady workloads against every fixed limit from 1 to 8, at fanouts from 2 to 64, with and without overwrites. The tuner cost at most 19% more than the best, and 8% at the default fanout.
- About 1,300 stores that are short of space, with even, uneven and bursty flushes, and quick and slow merges, each with and without scans.
- 60,000 random calls of every kind, with sizes, counts and times from zero to the largest. None panicked, every forecast was finite, and the slowest took 60 ms.
- A backlog of 20,000 runs, runs that expire, a bulk load, a cold cache, new sizes during a merge, the README's example and the demo.

Nothing broke the rules on adjacent runs, overlapping merges or the spare space.

### Bugs, worst first
1. **A store that drops its oldest run for each new one never moves toward its target.**
   - Input: `flush_bytes: 4_000_000, spare_bytes: 1_000_000_000`. Add 7 runs of 4,000,000, each after 40,000 writes. Then, 10,000 times: report 40,000 writes and 1,000,000 scans, remove the oldest run, add one of 4,000,000, and call `start_merge`.
   - Right answer: fewer runs than with no scans, by rule 7. The writes go on and the level keeps getting runs, so neither exception in NOTES.md (reads alone, hot keys) applies.
   - It did: no merge at all. It ended at 7 runs and a limit of 7, as with no scans, though the target was 1. It forecast 450 µs a scan `now` and 144 µs `tuned`. A store opened with 100 runs under a fixed limit of 2 likewise still had 100 after 10,000 such flushes. Asking for catch-up merges gets around it.
2. **A level is reported as blocked for lack of room when space is ample.**
   - Input: `flush_bytes: 1000, spare_bytes: 1_000_000_000`, and a fixed limit of 1. With runs of 1,000: add two and start their merge, add two more and start theirs, finish the first merge with 2,000, add one more, and call `levels()`.
   - Right answer: not blocked. The README says that `is_blocked` is "for lack of room", and "tells you that you need more space". Just 2,000 bytes are reserved. (The field's comment also allows for waiting on other merges, so one of the two is wrong.)
   - It did: `is_blocked` was true, and still was with 2^56 bytes to spare. The toy store, with 1,000 scans a flush and `merge_pace: 10_000`, was blocked after 232 of 1,000 flushes, with 10 MB of data and 1 GB to spare.
3. **In a store that has outgrown its spare space, more reads can mean more runs, and more rewriting too.**
   - Input: `flush_bytes: 1000, spare_bytes: 15_000, half_life: 1000`. Add 3,000 runs of 1,500 and 500 in turn, each after 10 writes and 100 scans, and do every merge. Repeat with no scans.
   - Right answer: fewer runs with the scans. Rule 7 says so, "also in a level that has outgrown the spare space".
   - It did: 375 runs and 4.6 rewrites a byte with the scans, against 336 and 1.0 without. With flushes of 1.9 MB and 1 KB in turn, a usual flush of 1 MB and 17 MB to spare, it was 151 runs against 116. The toy store with 150,000 to spare had 354 against 338 after 3,000 even flushes, for 4.5 times the merging.

### For the owner to decide
These follow the rules as they're written, but could hurt a user.

- **One slow report can stop catch-up merges for good.** Add 7 runs of 4 MB, each followed by 100 scans of 100 µs plus 50 µs a run, but make the first 100 scans 1 ms slower each, as a cold cache would. Runs are then believed to cost nothing, and a billion more timed scans earned no merge. Without the slow report, all 7 runs earned one.
- **So can runs that shrink during their merge.** Open with 10 runs of 4 MB, start a catch-up merge of two, resize both to 400 bytes, and finish in 80 ms. Merging is then believed to be 10,000 times slower than it is, and a million scans earned no merge. Without the new sizes, they earned one of every run.
- **A bulk load is charged to the next writes.** Add a run of 100 GB with no writes, and then flushes of 4 MB, each after 40,000 writes and 10,000 scans. A write was forecast at 25,001 µs, against 22 µs if the store is opened with that run. The targets were 7 and not 1, and still 3 after 50 flushes.
- **A true size can be refused** (open question 1). One more byte in a merge that fills the spare space leaves the tuner with the old size. Unless the caller cancels the merge, the real one outgrows the space.
- **A catch-up merge can cost far more than reads paid** (open question 2). One that 10 lookups earned, at 2,000 bytes, was allowed to grow to 900 MB under an offer of 1 GB.
- **A steady store on too little space grows without end.** With 10 MB of live data, flushes of 1 MB and 17 MB to spare, it held 460 MB after 1,500 flushes.
- **A run that overwrites keep just short of the spare space is rewritten for every flush.** With room for 63 flushes, two stuck runs, a fanout of 64 and heavy scans, merges read 62 bytes for each one flushed.
- **A removal can start a rewrite of the whole store.** With a usual flush of 1,000, open with 20 runs of 7,000 and a newer one of 100,000, and remove that one. The next merge takes all 20.
- **Hot keys leave older runs unmerged.** The toy store, loaded with 303 flushes and then given 10 hot keys and heavy scans, had twice the avoidable cost of a fixed limit of 1.

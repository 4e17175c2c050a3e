# Reviews

## 2027-01-09, of f2a1c95
Options are the defaults, merges finish at once and nothing is overwritten, unless a case says otherwise.

### What was tried
- 1,344 steady workloads against every fixed limit from 1 to 8, at fanouts from 2 to 64, with and without overwrites. The tuner cost at most 19% more than the best, and 8% at the default fanout.
- About 1,300 stores that are short of space, with even, uneven and bursty flushes, and quick and slow merges, each with and without scans.
- 60,000 random calls of every kind, with sizes, counts and times from zero to the largest. None panicked, every forecast was finite, and the slowest took 60 ms.
- A backlog of 20,000 runs, runs that expire, a bulk load, a cold cache, new sizes during a merge, the README's example and the demo.

Nothing broke the rules on adjacent runs, overlapping merges or the spare space.

### Bugs, worst first
1. **A store that drops its oldest run for each new one never moves toward its target.**
   - Input: `flush_bytes: 4_000_000, spare_bytes: 1_000_000_000`. Add 7 runs of 4,000,000, each after 40,000 writes. Then, 10,000 times: report 40,000 writes and 1,000,000 scans, remove the oldest run, add one of 4,000,000, and call `start_merge`.
   - Right answer: fewer runs than with no scans, by rule 7. The writes go on and the level keeps getting runs, so neither exception in NOTES.md (reads alone, hot keys) applies.
   - It did: no merge at all. It ended at 7 runs and a limit of 7, as with no scans, though the target was 1. It forecast 450 µs a scan `now` and 144 µs `tuned`. A store opened with 100 runs under a fixed limit of 2 likewise still had 100 after 10,000 such flushes. Asking for catch-up merges gets around it.
2. **A level is reported as blocked for lack of room when space is ample.**
   - Input: `flush_bytes: 1000, spare_bytes: 1_000_000_000`, and a fixed limit of 1. With runs of 1,000: add two and start their merge, add two more and start theirs, finish the first merge with 2,000, add one more, and call `levels()`.
   - Right answer: not blocked. The README says that `is_blocked` is "for lack of room", and "tells you that you need more space". Just 2,000 bytes are reserved. (The field's comment also allows for waiting on other merges, so one of the two is wrong.)
   - It did: `is_blocked` was true, and still was with 2^56 bytes to spare. The toy store, with 1,000 scans a flush and `merge_pace: 10_000`, was blocked after 232 of 1,000 flushes, with 10 MB of data and 1 GB to spare.
3. **In a store that has outgrown its spare space, more reads can mean more runs, and more rewriting too.**
   - Input: `flush_bytes: 1000, spare_bytes: 15_000, half_life: 1000`. Add 3,000 runs of 1,500 and 500 in turn, each after 10 writes and 100 scans, and do every merge. Repeat with no scans.
   - Right answer: fewer runs with the scans. Rule 7 says so, "also in a level that has outgrown the spare space".
   - It did: 375 runs and 4.6 rewrites a byte with the scans, against 336 and 1.0 without. With flushes of 1.9 MB and 1 KB in turn, a usual flush of 1 MB and 17 MB to spare, it was 151 runs against 116. The toy store with 150,000 to spare had 354 against 338 after 3,000 even flushes, for 4.5 times the merging.

### For the owner to decide
These follow the rules as they're written, but could hurt a user.

- **One slow report can stop catch-up merges for good.** Add 7 runs of 4 MB, each followed by 100 scans of 100 µs plus 50 µs a run, but make the first 100 scans 1 ms slower each, as a cold cache would. Runs are then believed to cost nothing, and a billion more timed scans earned no merge. Without the slow report, all 7 runs earned one.
- **So can runs that shrink during their merge.** Open with 10 runs of 4 MB, start a catch-up merge of two, resize both to 400 bytes, and finish in 80 ms. Merging is then believed to be 10,000 times slower than it is, and a million scans earned no merge. Without the new sizes, they earned one of every run.
- **A bulk load is charged to the next writes.** Add a run of 100 GB with no writes, and then flushes of 4 MB, each after 40,000 writes and 10,000 scans. A write was forecast at 25,001 µs, against 22 µs if the store is opened with that run. The targets were 7 and not 1, and still 3 after 50 flushes.
- **A true size can be refused** (open question 1). One more byte in a merge that fills the spare space leaves the tuner with the old size. Unless the caller cancels the merge, the real one outgrows the space.
- **A catch-up merge can cost far more than reads paid** (open question 2). One that 10 lookups earned, at 2,000 bytes, was allowed to grow to 900 MB under an offer of 1 GB.
- **A steady store on too little space grows without end.** With 10 MB of live data, flushes of 1 MB and 17 MB to spare, it held 460 MB after 1,500 flushes.
- **A run that overwrites keep just short of the spare space is rewritten for every flush.** With room for 63 flushes, two stuck runs, a fanout of 64 and heavy scans, merges read 62 bytes for each one flushed.
- **A removal can start a rewrite of the whole store.** With a usual flush of 1,000, open with 20 runs of 7,000 and a newer one of 100,000, and remove that one. The next merge takes all 20.
- **Hot keys leave older runs unmerged.** The toy store, loaded with 303 flushes and then given 10 hot keys and heavy scans, had twice the avoidable cost of a fixed limit of 1.

## 2027-01-09, second review, of ec6534c
The code hasn't changed since the first review, whose findings aren't repeated. Unless a case says otherwise, `flush_bytes` and each flush are 4 MB, a flush follows 40,000 writes, space and offers are ample, the other options are the defaults, merges finish at once, nothing is overwritten and no times are reported.

### What was tried
All of it was through a separate project that added the package with `stet add`.

- Stores with one merge thread, two, or as many as they like, at flush rates from easy to too fast, with and without scans and overwrites.
- Reopening every 1, 2, 3 or 10 flushes and during a merge, a merge that always fails, merges that leave nothing, and a cut in the spare space that's refused.
- Timed reads with a known cost, before and after a catch-up merge.
- The README's figure for the cost of asking, at flushes from 100 bytes to 4 MB.
- These found nothing: the forecasts on 105 steady toy stores, ten rates of scans at three rates of overwrites, `highest_limit` from 8 to 64 at three fanouts, the time of `add_run` up to the largest options (under 5 ms), and a backlog of 100,000 runs (9 s for its 12,502 merges).

### Bugs, worst first
1. **With one merge thread, heavy reads can stop every merge above level 0, and the store grows without end.**
   - Input: a flush every 120 ms, each after 10,000 scans. One thread calls `start_merge` whenever it's free, merges at 100 MB/s, and reports the time. There's 1 GB of live data, so runs of a and b bytes merge into a + b − ab/10^9. Run 20,000 flushes, and repeat with no scans.
   - Right answer: fewer runs with the scans (rule 7), and a merge for level 1, which is over its limit and has room (rule 6). The thread is fast enough: with the same scans and `lowest_limit: 2`, the store ends under 3 GB, with a mean of 91 runs.
   - It did: all 10,108 merges were in level 0, and level 1 ended with 2,139 runs under a limit of 1. The store held 79 GB and had a mean of 1,072 runs, both still rising. With no scans it held 3.5 GB and had a mean of 112. No level was blocked, the `tuned` forecast was 1.8 runs, and asking for catch-up merges changed nothing.
   - Flushes every 80, 100 or 110 ms do the same. With two threads, or with `lowest_limit: 2` and a flush every 100 ms, it's level 2 that's never merged.
2. **After an opened store's first merge, the forecast of a read can be ten times too low or 17 times too high.**
   - Input: open with 20 runs of 4 MB, where a scan takes 400 µs plus 20 µs a run. Report 1,000,000 scans at 800 µs each, and do the catch-up merge, which leaves one run. Report 100,000 scans at 420 µs each, and call `forecast()`.
   - Right answer: about 420 µs for `now.scan`. That's what every scan of this one run took, and the two sets of times give the exact cost of a run. The README says that a guess is only used "until it has a measurement".
   - It did: 43 µs, and 230 µs after a million such scans. Where a scan takes 100 µs plus 5 ms a run, it gave 87 ms against 5.1 ms. One more flush and one more timed scan make the first case exact, but a store that's only read has no more flushes.
3. **Asking for catch-up merges can cost four times the README's bound.**
   - Input: `flush_bytes: 150_000`. Add 1,500 runs of that size, each after 1,500 writes and 10 scans, and do every merge, with and without asking for catch-up merges. Count the cost as tests/catch_up_costs.tests does.
   - Right answer: the README says that "in a growing store with up to 10 lookups or scans a flush, asking after every flush costs at most 5% more than never asking", and names no size of flush.
   - It did: 20% more (16.5 s against 13.7 s). It was still 10% more after 30,000 flushes, and over 5% after 25,336 of them. Flushes of 15,000 bytes with one scan, or 4 MB with 267, cost 20% more too.
4. **Merges that leave nothing are forecast as if they had dropped nothing.**
   - Input: open with one run of 100 GB. Add 3,000 flushes, and finish every merge with no output, as a queue whose entries are soon deleted would. Repeat with outputs of 0 bytes, and of 1 byte.
   - Right answer: about 1 for `rewrites` each time, since each flushed byte is merged once. The README says that the model learns how much each level loses.
   - It did: 5, both `now` and `tuned`, with no output or with 0 bytes. With 1 byte it gave 1.06.

### For the owner to decide
These follow the rules as they're written, but could hurt a user.

- **One unreadable run can stop all merging.** Of 1,000 flushes, make the 501st a run whose merges always fail, and cancel each of those. All 1,491 later merges included it, and the store ended with 517 runs.
- **A late report from before `open` can end the wrong merge,** since each tuner numbers its merges from 0. Under a fixed limit of 1, start a merge of runs 1 and 2, open the store again, add run 3, and start the merge of all three. The first merge's report was accepted, and run 3 was gone from `runs()`, though nothing had merged it.
- **A refused cut in the spare space is forgotten.** With 2,000 bytes being merged, a cut from 1,000,000 to 1,500 is refused. If the caller lets that merge finish and doesn't report again, new merges use the old budget: the next took 3,000.
- **A small store keeps a limit of 1 that it doesn't need,** as NOTES.md allows. With 20 MB of live data, and 10,000 timed scans a flush of 400 µs plus 1 µs a run, its avoidable cost over 3,000 flushes was 2.4 times that of a fixed limit of 8.
- **A very large new run is rewritten at once.** After 15 flushes, add a run of 100 GB. The next merge rewrites it to take in the other 60 MB, which is the whole store.
- **A store that's opened for each flush never lowers level 0's limit in time.** With 1,000,000 scans a flush, it merged that level only every eighth flush, as with no scans, and had a mean of 6.1 runs against 3.5 if it stays open.
- **Merges that are timed at zero, as by a coarse clock, give a store with no reads a limit of 1.** With flushes of 4,000 bytes, each byte was rewritten 15.3 times, against 2.8 when each merge is timed at 1 µs.

# mergetuner
This Stet package tells a log-structured store or a search index when to merge its data.

Such a store writes its data in sorted *runs*, and each *flush* adds a new one. A read has to look in every run, so more runs make reads slower. A *merge* rewrites several runs as one, which speeds up reads but takes time and disk space. How eagerly to merge depends on the mix of writes, *lookups* of one key and *scans* of a range, and that mix shifts.

Your store reports what it does to a `Tuner`. The tuner learns what reads and merges cost, says which merge to perform next, and forecasts the cost of reads and writes. It does no input or output, so your store performs the merges.

## An example
Make a program, and add this package to it:

```sh
stet new example tool empty
cd example
stet add PATH/TO/THIS/FOLDER local/mergetuner
```

The code below plays the part of a store. It makes 20 flushes, and does each merge that the tuner asks for. Then the writes stop, and it uses its idle time to merge some more. Save it as src/main.stet:

```stet
import local/mergetuner { Operations, Options, Run, Tuner }

fn main() {
  var tuner = Tuner.new(Options { flush_bytes: 4_000_000, spare_bytes: 1_000_000_000 })
  var next_file = 0
  for _ in 0..20 {
    // Say what has happened since the last report, and then that there's a new run.
    scan_time = 150ms + 10ms * tuner.runs().size  // Your store measures this.
    tuner.observe(Operations { writes: 40_000, scans: 500, scan_time })
    tuner.add_run(Run { id: next_file, bytes: 4_000_000 })
    next_file += 1

    while tuner.start_merge() is some(merge) {
      // Your store merges merge.runs here, and reports the size of the result and the time taken.
      output = Run { id: next_file, bytes: merge.runs.sum(run => run.bytes) }
      next_file += 1
      tuner.finish_merge(merge.id, output, 40ms * merge.runs.size)
    }
  }

  // The writes have stopped, but the reads go on. Offer idle time for up to 100 MB of merging.
  tuner.observe(Operations { scans: 100_000 })
  if tuner.start_catch_up(100_000_000) is some(merge) {
    tuner.finish_merge(merge.id, Run { id: next_file, bytes: merge.runs.sum(run => run.bytes) })
  }

  costs = tuner.forecast().now
  Console.print("{costs.runs} runs, {costs.scan.round()} us a scan, {costs.write.round()} us a write")
}
```

Then `stet run` prints the number of runs that are left, the forecast for a scan, and the time that merging will add to a write:

```text
1 runs, 320 us a scan, 5 us a write
```

## How it decides
**Levels and limits.** Runs are grouped into *levels* by size, with the smallest in level 0. A run that's older than a larger one counts as being in the larger one's level. A run is *free* when it's in no unfinished merge. Each level has a *limit*, and when it has more free runs than that, an *ordinary* merge of some of them comes due. Levels that are due take turns.

**Targets.** A level's *target* is the limit with the lowest predicted cost for the recent mix. Reads favor a low one, and writes a high one. A limit rises to its target at the next flush, finished merge or removal. But it never falls below the number of runs that its level holds, so it comes down as merges leave fewer, and a new target doesn't set off a rewrite of your store.

**Space.** You say how much *spare space* merges may use. Each merge is taken to need as much as its inputs hold, until it's finished or canceled. A run is *stuck* when it has a neighbor in its level, and wouldn't fit in the whole spare space with any such neighbor. The other runs are *loose*. Stuck runs would keep a level over its limit for good, so that *first limit* has a *second limit* beside it, which only counts loose runs. A merge is due when the level is over both. A level is *blocked* when it's over its first limit, and lacks only the space for a merge.

**Catch-up merges.** Reads bring no ordinary merge due. So when your store has idle time, it can make an *offer* of how many bytes it's willing to merge, and may get a *catch-up* merge. Each run has a *toll*, which is the time that reads have lost to it. The *saving* of a merge is the tolls of all its runs but the oldest, and its *price* is the time that it's expected to take. Reads have *earned* a merge if its saving is above zero, and at least its price. Of the earned merges that fit the offer and the space, you get the one whose saving exceeds its price by the most. It may take runs from several levels, or the whole store, whatever the limits are. You get none while there's an ordinary merge to start.

**Costs.** The tuner learns the time that a run adds to a lookup and to a scan, the speed of merges, the bytes in a write, and how much of each level is overwritten. Until it has a measurement, it uses a guess for a solid-state disk.

## Options and calls
| Option | Default | What it is |
|-|-|-|
| `flush_bytes` | | The usual size of a new run. |
| `spare_bytes` | | The spare space. If your merges need twice what their inputs hold, give half of your space. |
| `fanout` | 8 | How much larger each level's runs are, from 2 to 64. Level 0 is for runs of less than `flush_bytes` × `fanout`. |
| `lowest_limit`, `highest_limit` | 1, 8 | The range of the targets, up to 64. Make them equal for a fixed limit. |
| `half_life` | 1,000,000 | The number of operations after which an earlier one counts half as much. |

| Call | What it does |
|-|-|
| `Tuner.new(options)`, `Tuner.open(options, runs)` | Starts on an empty store, or on one that has these runs, oldest first. |
| `observe(operations)` | Reports counts of writes, lookups and scans, and optionally the total time of the reads. Call it before your runs change, since the times are put down to the runs that you have now. |
| `add_run(run)`, `remove_run(id)` | Reports a new run, or one that was dropped without a merge. |
| `resize_run(id, bytes)` | Reports a run's new size, even while it's being merged. |
| `start_merge()` | Returns the next ordinary merge, or none. Call it again to run several at once. |
| `start_catch_up(offer)` | Returns a catch-up merge, or none. You can ask again while it's in progress. |
| `preview_catch_up(offer)` | Returns that merge's runs, `saving` and `price`, without starting it. |
| `finish_merge(id, output, time)`, `cancel_merge(id)` | Ends a merge of either kind. The output is none if nothing was left, and the time is optional. |
| `set_spare_bytes(bytes)` | Changes the spare space. |
| `forecast()` | Predicts the cost of a write's merging, a lookup and a scan, both `now` and once the limits are `tuned` to their targets. |
| `levels()` | Returns each level's number of runs, its first limit, its target and whether it's blocked. |
| `runs()`, `spare_bytes()`, `reserved_bytes()` | Return the runs, the spare space, and how much of it merges are using. |

Savings, prices and forecasts are in microseconds. A report that the tuner can't accept fails with a `Refusal`, which says why.

`observe` takes 30 to 60 ns, however many runs there are. A flush, a finished merge or a removal takes about 15 µs with the default options, up to a millisecond with flushes far below `flush_bytes`, and a few milliseconds at the largest fanout and limit. With 20,000 runs, those calls take up to 0.3 ms, and asking for a catch-up merge takes about a millisecond.

## The demo
demo/store.stet is a toy store with real keys and a simulated disk, and is a good start for your own. The demo takes four of them through a shifting workload, whose last phase is of reads alone. Two have fixed limits, one is tuned, and one is tuned and asks for catch-up merges too. In this folder, `stet run demo/main.stet` prints the time that each spends on reads and merges:

```text
phase       limit 1  limit 7    tuned catch-up   targets, from level 0
loading      2.53 s   0.59 s   0.51 s   0.51 s   [8, 7, 7, 7]
serving      6.83 s   5.29 s   5.16 s   5.20 s   [4, 4, 3, 4]
reporting   32.88 s  42.39 s  33.47 s  33.63 s   [1, 1, 1, 1]
reloading    4.35 s   0.85 s   0.82 s   0.79 s   [7, 7, 7, 7]
reading     28.51 s  45.75 s  39.55 s  28.75 s   [1, 1, 1, 1]
total       75.10 s  94.87 s  79.51 s  68.87 s

Predicted: 70.4 us of merging for a write, 91.9 us for a lookup, 474.5 us for a scan.
```

## Known limits
**Reads don't always lead to fewer runs.**
- When merge threads can't keep up, heavy reads can leave more runs than no reads do. One store with two threads had a mean of 75 runs with scans, and 36 without. Raise `lowest_limit`, which at 3 brought it down to 32.
- Uneven flushes can do the same in a store that has outgrown its spare space. One ended with 375 runs with scans, and 336 without. Give it more space.
- A store that's only read gets no ordinary merges, and nor do older runs while all writes go to a few hot keys. Ask for catch-up merges.
- A store that flushes, and drops an expired run before it asks for a merge, is back within its limit and gets none. Drop the run first, or call `start_merge` in between, or ask for catch-up merges.

**Too little spare space can let a store grow without end.**
- Overwritten data in stuck runs is never dropped. With 1.2 times its live data to spare, one store swelled to 20 times that data. Give more space when `levels()` shows a blocked level.
- A level that needs nearly all of the spare space can stay blocked, and grow without end, while other merges use some of it. Give more space, or run one merge at a time.
- A run that overwrites keep just short of the spare space can be rewritten for every flush or two. Give more space. A `lowest_limit` of 6 halves the worst of it.

**Some reports need care.**
- Each tuner numbers its merges from 0, so a report for a merge from before `open` can end the wrong merge. Finish or cancel them all first.
- A cut in the spare space is refused if the merges in progress need more, and the tuner doesn't remember it. Report it again once enough of them have ended.
- A new size is refused if the run's merge would outgrow its offer or the spare space, and your real merge may then do just that. Cancel the merge, or give more space if that's what it lacks, and report the size again.
- A canceled merge is proposed again, so a run whose merges always fail can stop all merging. Repair the run, or drop it and call `remove_run`.

**Some merges cost more than you'd expect.**
- A very large new run can be rewritten at once, to take in older, smaller ones. To put that off, call `open` with it instead of `add_run`.
- When a large run is dropped or shrinks, the older, smaller ones move down a level, and may all be merged at once. You can wait for a quiet time before you call `start_merge`.
- In a growing store, asking for catch-up merges after every flush can cost 20% more than never asking. Keep them for idle time.
- A catch-up merge isn't priced again if its runs grow. Keep the offer to what you can afford.

**The tuner can be misled about costs.**
- Merges that are timed at zero, as by a coarse clock, make merging seem to cost nothing. Runs that shrink during a timed merge make it seem slow. In both cases, leave the time out.
- A bulk load that's added as a flush is charged to the next writes, which raises the targets. Call `open` with it instead.
- Misleading read times, as from a cold cache, can put a catch-up merge off until reads have lost a hundred times its price. Leave those times out.
- A store that always has one run never shows what a second would cost, and may keep a limit of 1 that it doesn't need. Raise `lowest_limit`.
- What the tuner has learned is lost at `open`, so keep one tuner for as long as you can.
- Targets and forecasts assume that merges have room and keep up, that they leave something, and that writes are spread evenly over the keys. A few hot keys on top of older data cost up to about 4 times as much as the best fixed limit, which catch-up merges help with. Forecasts are rough with few timed reads or tiny flushes, and nothing has been measured on a real disk.

## What's proved
`stet prove` shows that these hold for any options and any reports. The tuner can't see your store, so they're about the reports that it has accepted and the costs that it believes. The ranges of options, sizes and times are checked when you build those values.

**Your data and your space**
- A merge takes two or more free runs that are adjacent in age, and keeps them until it's finished or canceled. Its output takes their place. One tuner never gives two merges the same id.
- The inputs of the merges in progress never add up to more than the spare space, which only you can change. That a merge needs no more than its inputs hold is assumed.
- Adding, removing, resizing or merging runs changes no other run, and no two runs share an id. A resized run keeps its id, its place in age, its toll and its merge.
- A report is refused exactly when it would give two runs one id, names an unknown run or merge, removes a run that's being merged, cuts the spare space below what's in use, or grows a merge past the spare space or its offer. A refused report changes nothing.

**Ordinary merges**
- Each run is in the level of the largest among itself and the newer runs. A merge takes runs from one level, and only if that level is over both of its limits.
- There's a merge to start whenever a level has more free loose runs than its first limit, and two of them are adjacent and fit in the space that's left.
- Of the levels that have a merge to start, the one whose last ordinary merge started longest ago goes first. So between two of its own merges, such a level waits for each other level at most once.
- A level is blocked exactly when it's over its first limit, has no merge to start, and would have one with enough space. The proof covers cases where 2^56 bytes would be enough.
- A merge takes enough runs to bring its level's free loose runs down to a target, unless the next older run is being merged, doesn't fit or is in another level. That may be an earlier target, and which one is only partly proved.
- In a level with stuck runs, a merge doesn't strand a small run behind it. If the next older run is at most half the spare space, and could be merged with its newer neighbor, it would also fit with the whole merge.

**Limits**
- Targets are between `lowest_limit` and `highest_limit`.
- Limits only change in `add_run`, `finish_merge` and `remove_run`. In the levels that `levels()` lists, each is then at its target, or is above it and no higher than the number of runs that it counts. No limit ever falls below that number.
- Changing a limit brings no merge due in the same call, though a lower one can lead to a merge later. Reporting operations doesn't change the next ordinary merge.
- A store that has just been opened has no ordinary merge due.

**Catch-up merges and costs**
- Given the tolls and the time to merge a byte, you get exactly the catch-up merge that's described above, and a preview names the same runs. There's none only if nothing that fits is earned, or an ordinary merge could be started.
- A catch-up merge's runs never add up to more than you offered, and its price when it starts is at most its saving.
- A toll starts at zero, and only changes in `observe`, which raises every run's by the same amount. No toll pays for two finished merges.
- The tuner only learns from operations in `observe`, from flushes in `add_run`, and from merges in `finish_merge`.

## What's only tested
`stet test --thorough --scripts` runs the tests. Nothing about how good the tuner's choices are is proved, and the known limits say where they're poor.

- **The rules, end to end.** One slow model holds real values, runs several merges at once, and checks the runs, the space and the limits after every report. Another adds each read to each run's toll and tries every catch-up merge, and checks that their prices never add up to more than reads have lost.
- **What the tuner learns.** Exact times at two numbers of runs give a run's exact cost, and no run is believed to cost nothing while reads take measurable time. Tolls and forecasts use the same belief.
- **The targets.** On the toy store, more reads mean fewer runs, and more writes mean less rewriting. Leaving out the part of a read that no merge can save, the tuner costs at most 15% more than the best fixed limit from 1 to 8. That's tested with even and uneven flushes, slow merges and tight space. The margin is 25% at fanouts of 2, 4 and 16 or with tiny flushes, and 35% with space for just two runs of level 1. Other combinations can be further off.
- **The limits.** A limit reaches its target in a level that goes on gaining runs. Where some are stuck, only the second limit does.
- **Stuck runs.** With even flushes and no overwrites, a level that has outgrown the spare space rewrites each byte at most half a time more than one with no stuck runs.
- **Turns.** A store with 1 GB of live data, heavy scans, ample space and one or two merge threads ends 5,000 flushes under 6 GB.
- **What catch-up merges save.** A store of 16 runs that's scanned 1,000 times ends with one run. It loses under 20 ms to runs and merges, where never asking loses 750 ms.
- **The forecasts.** On a toy store of steady size, with even flushes, ample space and merges that finish at once, they're within 5% for reads and 20% for writes at the moment that's tested. With tiny flushes, the forecast of rewriting is between 0.4 and 2 times the truth.
- **The rest.** Tests also check which other runs an ordinary merge takes, a merge's `level`, the reason that a refusal gives, the conversion of times, and that asking for a catch-up merge or reporting a new size takes under 50 ms with 20,000 runs.

NOTES.md has the finer rules.

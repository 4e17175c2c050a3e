# mergetuner
A Stet package that decides when a log-structured store or a search index should merge its sorted runs. You report operations, new runs and finished merges. It learns what they cost, picks how many runs each level may collect, and returns the next merge and the predicted cost of reads and writes. It does no input or output of its own.

Add it with `stet add PATH/TO/THIS/FOLDER local/mergetuner`.

```stet
import local/mergetuner { Operations, Options, Run, Tuner }

fn main() {
  var tuner = Tuner.new(Options { flush_bytes: 4_000_000, spare_bytes: 1_000_000_000 })
  var next_file = 0
  for _ in 0..20 {
    // Say what has happened since the last report, and then that there's a new run.
    scan_time = 150ms + 10ms * tuner.runs().size  // Your store measures this.
    tuner.observe(Operations { writes: 40_000, scans: 500, scan_time })
    tuner.add_run(Run { id: next_file, bytes: 4_000_000 })
    next_file += 1

    while tuner.start_merge() is some(merge) {
      // Your store merges merge.runs here, and reports the size of the result and the time taken.
      output = Run { id: next_file, bytes: merge.runs.sum(run => run.bytes) }
      next_file += 1
      tuner.finish_merge(merge.id, output, 40ms * merge.runs.size)
    }
  }

  // The writes have stopped, but the reads go on. Offer idle time for up to 100 MB of merging.
  tuner.observe(Operations { scans: 100_000 })
  if tuner.start_catch_up(100_000_000) is some(merge) {
    tuner.finish_merge(merge.id, Run { id: next_file, bytes: merge.runs.sum(run => run.bytes) })
  }

  costs = tuner.forecast().now
  Console.print("{costs.runs} runs, {costs.scan.round()} us a scan, {costs.write.round()} us a write")
}
```

It prints:

```text
1 runs, 320 us a scan, 5 us a write
```

| Call | What it does |
|-|-|
| `Tuner.new(options)`, `Tuner.open(options, runs)` | Starts on an empty store, or on one that has these runs, oldest first. |
| `observe(operations)` | Reports counts of writes, lookups and scans, and optionally the total time of the reads. Call it before your runs change, since the times are put down to the runs that you have now. |
| `add_run(run)`, `remove_run(id)` | Reports a new run, or one that was dropped without a merge. |
| `resize_run(id, bytes)` | Reports a run's new size, even while it's being merged. It's refused if that merge would outgrow the spare space or its offer. |
| `start_merge()` | Returns the next *ordinary* merge, which a level's limit has brought due, or none. Call it again to run several at once. Levels that are due take turns, so one merge thread serves them all. |
| `start_catch_up(offer)` | Returns a *catch-up* merge that reads have paid for, and that reads at most `offer` bytes, or none. You can ask again while it's in progress. |
| `preview_catch_up(offer)` | Gives the runs that asking would take, with their `saving` and `price` in microseconds, or none. It changes nothing. |
| `finish_merge(id, output, time)`, `cancel_merge(id)` | Ends a merge of either kind. The output is none if nothing was left, and the time is optional. |
| `set_spare_bytes(bytes)` | Changes the space that merges may use. It's refused if those in progress need more. |
| `forecast()` | Predicts microseconds for a write's merging, a lookup and a scan, both `now` and once `tuned`. Both count stuck runs, and predict ordinary merges only. |
| `levels()` | Gives each level's runs, limit and target, and whether it's blocked for lack of room. |
| `runs()`, `spare_bytes()`, `reserved_bytes()` | Say what the tuner has been told, and what merges are using. |

| Option | Default | What it is |
|-|-|-|
| `flush_bytes` | | The usual size of a new run. |
| `spare_bytes` | | The space for unfinished merges. Each is taken to need as much as its inputs hold, so if yours need twice that, give half your space. |
| `fanout` | 8 | How much larger each level's runs are, from 2 to 64. |
| `lowest_limit`, `highest_limit` | 1, 8 | The limits to pick from, up to 64. Make them equal for a fixed policy. |
| `half_life` | 1,000,000 | The operations after which an earlier one counts half as much. |

## How it decides
A run's size gives its level, and an ordinary merge comes due when a level has more runs than its limit. Each level's *target* is the limit with the lowest predicted cost for the recent mix, allowing for the merging that it leaves to the levels above. A limit moves toward its target when the next run, finished merge or removal is reported, but it never falls below the number of runs that the level holds. So unless you ask for catch-up merges, it only comes down through merges that new runs bring on, and each of those takes enough runs to reach the target, if they're free and fit.

If your runs expire, **drop the old run before you flush, or call `start_merge` between the flush and the drop.** A store that flushes, and then drops a run before it asks for a merge, is back within its limit and gets none, however heavy its reads. If you can't change that order, ask for catch-up merges.

A store that keeps growing outgrows its spare space. A run is *stuck* when it has a neighbor in its level, and wouldn't fit in the whole spare space with any such neighbor. The level's other runs, the *loose* ones, then collect under a second limit that follows the target, and are merged from the oldest on, so that each output is about as large as the space allows. `levels()` gives the limit that counts every run, which stuck ones can keep above the target. A level that's over it and has no merge to start is *blocked* if more spare space would give it one. Space that other merges are using counts as lacking. Stuck runs count again as soon as they fit.

**On too little spare space, even a store of steady size can grow without end,** because the overwritten data in stuck runs is never dropped. With 1.2 times its live data to spare, one store swelled to 20 times that data. With twice its live data to spare, it ended under 5 times.

The model learns the time that each run adds to a lookup and to a scan, the speed of merges, the bytes in a write, and how much each level loses to overwrites, though not from a merge that leaves nothing. Until it has a measurement, it uses a guess for a solid-state disk. For a kind of read, that's until you've timed it at two numbers of runs.

A run is never believed to add less than a hundredth of that guess, which is 0.02 µs for a lookup and 0.5 µs for a scan, unless the runs together would then account for more than all of a read's time. **Misleading times, as from a cold cache, can still put a merge off until reads have lost far more than its price.** If a run really adds 50 µs to a scan and is believed to add 0.5, they lose a hundred times the price first.

### Runs that change size
Call `resize_run` when a run grows or shrinks, even to zero. It keeps its id, its place in age and its toll, and every later answer uses the new size. It may change level and take older runs with it, which can bring an ordinary merge due. The model learns nothing from the call, and no limit changes.

A run that's being merged stays in its merge, and the reserved space follows its size. But the merge can't outgrow what it was given, so two kinds of growth are refused, and leave the tuner with the old size:

| Refusal | Why | Before you report the size again |
|-|-|-|
| `:over_offer(merge_id)` | This catch-up merge would read more than you offered for it. | Cancel that merge. |
| `:spare_in_use(bytes)` | The merges in progress would need this much, which is more than the spare space. | Cancel a merge, or give more space. |

### Catch-up merges
Only new runs bring ordinary merges due, so a store that's only read is never merged, and nor are older runs while all writes go to a few hot keys. For those, call `start_catch_up` when you have idle time. If you never do, nothing else changes.

Each run has a *toll*, the time that reads have lost to it. It starts at zero when the run is added, comes out of a merge or is in a store that you open, and it doesn't fade. Each lookup or scan that you report adds, to every run, the time that one run is believed to add to it. For two or more free runs that are adjacent in age, in any levels:

- Their *saving* is the sum of their tolls, leaving out the oldest run's.
- Their *price* is their bytes times the time that merging a byte is now believed to take.
- They've *earned* a merge if the saving is above zero, and at least the price.

Among the earned merges that fit your offer and the spare space that's left, you get the one whose saving exceeds its price by the most. Ties go to the one that starts at the older run, and then to the longer. You get none while `start_merge` has a merge to give, but a blocked level doesn't hold it up. Limits and targets don't restrict it, even under a fixed policy, and it may take the whole store. Its level is that of its oldest run. From then on it's like any other merge, and its output may bring an ordinary one due.

### The demo
demo/store.stet is a toy store to start from, and demo/main.stet takes it through a shifting workload. The last phase is of reads alone, and the `catch-up` store is a tuned one that also asks for catch-up merges whenever no other is due. The times are simulated:

    phase       limit 1  limit 7    tuned catch-up   targets, from level 0
    loading      2.53 s   0.59 s   0.51 s   0.51 s   [8, 7, 7, 7]
    serving      6.83 s   5.29 s   5.16 s   5.20 s   [4, 4, 3, 4]
    reporting   32.88 s  42.39 s  33.47 s  33.63 s   [1, 1, 1, 1]
    reloading    4.35 s   0.85 s   0.82 s   0.79 s   [7, 7, 7, 7]
    reading     28.51 s  45.75 s  39.55 s  28.75 s   [1, 1, 1, 1]
    total       75.10 s  94.87 s  79.51 s  68.87 s

With the default options and six levels, `add_run` and `finish_merge` took about 15 µs, and `observe` about 30 ns. The first two took up to a millisecond with flushes far below `flush_bytes`, and a few milliseconds at the largest fanout and limit. Their time also grows with the number of runs, to about 0.3 ms for 20,000 stuck ones. That of `observe` doesn't. Asking for a catch-up merge, or previewing one, took about a millisecond with 20,000 runs, and `resize_run` and `remove_run` about 0.1 ms. A removal moves the limits, so in a small store it takes about as long as `add_run`.

## What's proved
These hold for any options and any reports. The tuner can't see your store, so they're about the reports that it has accepted, and the times that it believes. If it refuses a run's new size and you don't cancel that run's merge, your real merge can outgrow the spare space or its offer. A run is *free* when it's in no unfinished merge.

**Merges and space**
- A merge takes two or more free runs that are adjacent in age, and keeps them until it's finished or canceled. Its output takes their place.
- A tuner never gives two merges the same id.
- The inputs of the merges in progress never add up to more than the spare space, which only `set_spare_bytes` changes. That a merge needs no more than its inputs hold is assumed.

**Reports**
- Adding, removing, resizing and merging runs changes no other run, and no two runs share an id.
- A report is refused exactly when it would give two runs one id, names an unknown run or merge, removes a run that's being merged, cuts the spare space below what's in use, or grows a merge past the spare space or its offer. A refused report changes nothing.
- A new size replaces that run's size, and changes no run's id, place in age, toll or merge. Reporting the size that a run already has changes nothing. A run can always shrink, and a free one can have any size.
- What's been learned from operations only changes in `observe`, from flushes in `add_run`, and from merges in `finish_merge`. What each of those learns is only tested.

**Ordinary merges**
- Each run is in the level of the largest among itself and the newer runs.
- An ordinary merge takes runs from just one level. It only starts if that level has more free runs than its limit, and more free loose runs than its second limit.
- There's a merge to start whenever a level has more free loose runs than the limit in `levels()`, and two of them are adjacent and fit in the space that's left.
- Of the levels that have a merge to start, the one whose last ordinary merge started longest ago goes first. So between two of its own merges, a level that has one to start waits for each other level at most once. That doesn't make your threads fast enough, or keep space for it.
- A level is blocked exactly when it has more free runs than its limit, stuck ones included, has no merge to start, and would have one with enough spare space. That's proved as long as any two adjacent runs and the merges in progress add up to at most 2^56 bytes.
- A merge takes enough runs to bring its level's free loose runs down to a target, unless the next older run is being merged, doesn't fit or is in another level. That may not be the target that `levels()` gives now: it's the one from the last `add_run`, `finish_merge` or `remove_run` before the level went over its limit (with stuck runs, over both), or else `highest_limit`. Which target it uses is only partly proved.
- In a level with stuck runs, a merge doesn't strand a small run behind it. If the next older run is at most half the spare space, and could have been merged with the merge's oldest run, it would also fit with all of them. That it takes the newer runs that fit is only tested. A level with no stuck runs can strand one.

**Limits**
- Limits only change in `add_run`, `finish_merge` and `remove_run`. They never fall below the number of runs in their level, or for the second limit, of loose runs.
- Changing a limit brings no merge due in the same call, and reporting operations doesn't change the next ordinary merge. But a lower limit can bring one on later, even of the whole store, when its level gains a run or some of its stuck runs come loose. A flush, a merge, a new size, a removal or more space can lead to that.
- A store that has just been opened has no ordinary merge due. Its limits are only above `highest_limit` as far as their levels' runs need.
- After `add_run`, `finish_merge` or `remove_run`, each limit in `levels()` is at its target, or is above it and no higher than its level's number of runs. The same goes for the second limit and the loose runs. So a limit can stay above its target for as long as its level keeps that many runs.
- Targets are within `lowest_limit` and `highest_limit`. Whether they're good targets is only tested.

**Catch-up merges**
- A catch-up merge's runs never add up to more than you offered, since a size that would take them past it is refused.
- Given the tolls and the time to merge a byte, the merge is exactly the one that's described above, ties included. There's none only if nothing that fits is earned, or an ordinary merge could be started. Getting none changes nothing, and a preview names the same runs.
- A toll starts at zero, stays with its run, and only changes in `observe`, which raises every run's by the same amount. That this is the time that a run is believed to add is only tested, as is converting times from and to microseconds.
- When a catch-up merge starts, its price is at most its saving. It isn't priced again, so one whose runs then grow can cost far more.
- No toll is spent twice: the savings of all finished merges, and the tolls of the runs beyond the first, never add up to more than reads have lost to the runs beyond the first. That the same goes for the prices, over a store's life, is only tested.

## What's only tested
- The rules above about runs, space and limits, end to end, against a store of real values with several merges going at once, and runs that change size. It works out from its own records how low and how high each limit can be, and checks the next merge against that after every report.
- That taking turns keeps a store small. With 1 GB of live data, heavy scans, a flush of 4 MB every 120 ms and one or two threads that merge 100 MB a second, it ends 5,000 flushes under 6 GB, with a mean of at most 150 runs.
- Catch-up merges, end to end, against a slow model that adds each read to each run's toll and tries every merge. It checks that the prices of those that weren't canceled never add up to more than reads have lost.
- What catch-up merges save, counting what reads lose to runs beyond the first and the price of every merge. A loaded store of 16 runs that's scanned 1,000 times ends with one run, for under 20 ms where never asking costs 750 ms. Under hot keys it ends with at most 3 runs and not 11, at under a fifth of the cost. In a growing store with flushes of 1,000 bytes, and 0, 1 or 10 lookups or scans a flush, asking after every flush costs at most 5% more than never asking. With larger flushes it can cost 20% more.
- That no run is believed to be free while reads take measurable time, whatever times are reported, and that tolls and forecasts use the same belief. Exact times at any two numbers of runs give a run's exact cost at once.
- That asking, previewing or reporting a new size takes under 50 ms with 20,000 runs.
- Which of a level's runs an ordinary merge takes, beyond the rules above, a merge's `level`, and the reason that a refusal gives.
- That a limit then reaches its target. Without catch-up merges, it only does in a level that goes on gaining runs, and where some are stuck, only the second limit does.
- What a level that has outgrown the spare space costs. With room for 2 to 63 even flushes, a limit from 1 to 8 and no overwrites, each byte is rewritten at most half a time more than in a level with no stuck runs, and all but the newest few runs are over half the spare space. Heavy scans leave fewer runs than writes alone, and cost more rewriting. With overwrites, a run that stays just short of the spare space can still be rewritten for every flush under a limit of up to 5, and for every second flush under a limit of 6 to 8.
- The choice of limits. On the toy store, more reads mean fewer runs and more writes mean less rewriting, and the tuner beats every fixed limit over the demo's phases with writes. With catch-up merges, it does over the whole demo. For steady workloads of writes, lookups and scans, its avoidable cost is this close to that of the best fixed limit from 1 to 8:

  | Conditions | Within |
  |-|-|
  | Even flushes of the configured size, ample space, and merges that finish at once | 15% |
  | Flushes that are uneven, come in bursts, or are a tenth or four times the configured size | 15% |
  | Merges that last for many flushes, or too little space to merge level 2, or both of those with uneven flushes | 15% |
  | A fanout of 2, 4 or 16, with even, uneven or large flushes | 25% |
  | Flushes down to 1/500 of the configured size, counting level 0 alone | 25% |
  | Space for just two runs of level 1 | 35% |

  The planner assumes that merges have room and keep up, and plans for the mean flush. It also takes writes to be spread evenly over the keys. Other combinations can be further off: bursts at a fanout of 2 or 3 were up to 22% over, and a few hot keys on top of older data cost up to about 4 times as much as the best fixed limit.
- The forecasts. On a toy store of steady size, with even flushes, ample space and merges that finish at once, they're within 5% for reads and 20% for writes at the moment that's tested. With only a few noisy reads a flush, they're often further off. With flushes down to 1/500 of the configured size, the forecast of rewriting is between 0.4 and 2 times the truth, and with no overwrites it still is at 50,000 flushes to a level. The `tuned` forecast has each run that's stuck now on top of what ample space would lead to, but its cost of a write still assumes that merges have room. Nothing has been measured on a real disk.

## What's checked at run time
The ranges of options, sizes and times, where you build the values.

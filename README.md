# mergetuner
A Stet package that decides when a log-structured store or a search index should merge its sorted runs. You report operations, new runs and finished merges. It learns what they cost, picks how many runs each level may collect, and returns the next merge and the predicted cost of reads and writes. It does no input or output of its own.

Add it with `stet add PATH/TO/THIS/FOLDER local/mergetuner`.

```stet
import local/mergetuner { Operations, Options, Run, Tuner }

fn main() {
  var tuner = Tuner.new(Options { flush_bytes: 4_000_000, spare_bytes: 1_000_000_000 })
  var next_file = 0
  for _ in 0..20 {
    // Say what has happened since the last report, and then that there's a new run.
    tuner.observe(Operations { writes: 40_000, scans: 500, scan_time: 150ms })
    tuner.add_run(Run { id: next_file, bytes: 4_000_000 })
    next_file += 1

    while tuner.start_merge() is some(merge) {
      // Your store merges merge.runs here, and reports the size of the result and the time taken.
      output = Run { id: next_file, bytes: merge.runs.sum(run => run.bytes) }
      next_file += 1
      tuner.finish_merge(merge.id, output, 40ms * merge.runs.size)
    }
  }

  costs = tuner.forecast().now
  Console.print("{costs.runs} runs, {costs.scan.round()} us a scan, {costs.write.round()} us a write")
}
```

| Call | What it does |
|-|-|
| `Tuner.new(options)`, `Tuner.open(options, runs)` | Starts on an empty store, or on one that has these runs, oldest first. |
| `observe(operations)` | Reports counts of writes, lookups and scans, and optionally the total time of the reads. Call it before your runs change, since the times are put down to the runs that you have now. |
| `add_run(run)`, `remove_run(id)` | Reports a new run, or one that was dropped without a merge. |
| `start_merge()` | Returns the next merge, or none. Call it again to run several at once. |
| `finish_merge(id, output, time)`, `cancel_merge(id)` | Ends a merge. The output is none if nothing was left, and the time is optional. |
| `set_spare_bytes(bytes)` | Changes the space that merges may use. It's refused if those in progress need more. |
| `forecast()` | Predicts microseconds for a write's merging, a lookup and a scan, both `now` and once `tuned`. |
| `levels()` | Gives each level's runs, limit and target, and whether it's blocked for lack of room. |
| `runs()`, `spare_bytes()`, `reserved_bytes()` | Say what the tuner has been told, and what merges are using. |

| Option | Default | What it is |
|-|-|-|
| `flush_bytes` | | The usual size of a new run. |
| `spare_bytes` | | The space for unfinished merges. Each is taken to need as much as its inputs hold, so if yours need twice that, give half your space. |
| `fanout` | 8 | How much larger each level's runs are, from 2 to 64. |
| `lowest_limit`, `highest_limit` | 1, 8 | The limits to pick from, up to 64. Make them equal for a fixed policy. |
| `half_life` | 1,000,000 | The operations after which an earlier one counts half as much. |

## How it decides
A run's size gives its level, and a merge comes due when a level has more runs than its limit. Each level's *target* is the limit with the lowest predicted cost for the recent mix. A limit rises to its target when the next run or finished merge is reported, but it never falls below the number of runs that the level holds. So it only comes down through merges that new runs bring on.

The model learns the time that each run adds to a lookup and to a scan, the speed of merges, the bytes in a write, and how much each level loses to overwrites. Until it has a measurement, it uses a guess for a solid-state disk.

demo/store.stet is a toy store to start from, and demo/main.stet takes it through a shifting workload. Its times are simulated:

    phase       limit 1  limit 7    tuned   targets, from level 0
    loading      2.53 s   0.59 s   0.51 s   [8, 7, 7, 7]
    serving      6.83 s   5.29 s   5.16 s   [4, 4, 3, 4]
    reporting   32.88 s  42.39 s  33.50 s   [1, 1, 1, 1]
    reloading    4.35 s   0.85 s   0.81 s   [7, 7, 7, 7]
    total       46.59 s  49.12 s  39.98 s

With the default options and six levels, `add_run` and `finish_merge` took about 15 µs, and `observe` about 30 ns. At the largest fanout and limit, the first two took up to a few milliseconds.

## What's proved
- A merge takes two or more runs that are adjacent in age, and its output takes their place.
- A merge only takes runs that are in no other merge, and keeps them until it's finished or canceled.
- The inputs of the merges in progress never add up to more than the spare space.
- A change of limits never makes a merge due, or adds a run to one that was due. Reporting operations doesn't change the next merge, and a store that has just been opened has none due.
- Adding, removing and merging runs changes no other run. No two runs share an id, and a refused report changes nothing.
- If a level is over its limit, and two of its adjacent runs are free and fit in the space that's left, there's a merge to start. Which level a run is in, and the count against the limit, are only tested.

## What's only tested
- The rules above, end to end, against a store of real values with several merges going at once.
- The choice of limits. On the toy store, its avoidable cost is within 15% of the best fixed limit's for each of six steady workloads, and it beats every fixed limit on the demo's.
- The forecasts. On a toy store of steady size, they're within 5% for reads and 20% for writes. Nothing has been measured on a real disk.

The ranges of options, sizes and times are checked at run time, where you build the values.

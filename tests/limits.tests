// Checks that limits end up where they should, whatever the sizes of the runs. The policy is fixed,
// so that each target is known without asking the tuner.
import mergetuner { Options, Run, Tuner }

type FixedLimit = Size where 1 <= it <= 4

// A merge's output is its largest input, and this many 255ths of the others.
data Flush { bytes: u8, surviving: u8 }

fn opened(limit: FixedLimit, sizes: [u8]) -> Tuner {
  options = Options {
    flush_bytes: 4,
    spare_bytes: 1_000_000,
    fanout: 16,
    lowest_limit: limit,
    highest_limit: limit,
  }

  Tuner.open(options, List.filled_by(sizes.size, id => Run { id, bytes: sizes[id] }))
}

fn merged(runs: [Run], surviving: u8) -> Run {
  largest = runs.map(run => run.bytes).max() else panic("a merge has runs")
  others = runs.sum(run => run.bytes) - largest
  Run { id: runs[0].id, bytes: largest + others * Int(surviving) / 255 }
}

test "a level that has had a merge with ample room is at its target" (
  limit: FixedLimit,
  existing: List<u8>,
  flushes: List<Flush>,
) {
  var tuner = opened(limit, existing)
  for at, flush in flushes {
    tuner.add_run(Run { id: existing.size + at, bytes: flush.bytes })
    while tuner.start_merge() is some(merge) {
      tuner.finish_merge(merge.id, merged(merge.runs, flush.surviving))
      expect tuner.levels()[merge.level].limit == limit
    }
  }
}

// Checks that limits end up where they should, whatever the sizes of the runs. The policy is fixed,
// so that each target is known without asking the tuner.
import mergetuner { Options, Run }
import ./helpers { bytes_of, finish, fixed, flush, opened, sizes_of }

const small_levels = Options { flush_bytes: 4, spare_bytes: 1_000_000, fanout: 16 }

type FixedLimit = Size where 1 <= it <= 4

// A merge's output is its largest input, and this many 255ths of the others.
data Flush { bytes: u8, surviving: u8 }

fn merged_bytes(runs: [Run], surviving: u8) -> Size {
  largest = sizes_of(runs).max() else panic("a merge has runs")
  largest + (bytes_of(runs) - largest) * Int(surviving) / 255
}

test "a level that has had a merge with ample room is at its target" (
  limit: FixedLimit,
  existing: List<u8>,
  flushes: List<Flush>,
) {
  var tuner = opened(existing.map(bytes => Size(bytes)), fixed(limit, small_levels))
  for Flush { bytes, surviving } in flushes {
    flush(edit tuner, bytes)

    // The limit is checked after each merge, since the next one may put another run in its level.
    while tuner.start_merge() is some(merge) {
      finish(edit tuner, merge, runs => merged_bytes(runs, surviving))
      expect tuner.levels()[merge.level].limit == limit
    }
  }
}

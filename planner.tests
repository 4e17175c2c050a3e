import ./levels { ladder }
import ./schedule { Store }

const only_writes = Prices { per_rewrite: 1.0, per_run: 0.0 }
const only_reads = Prices { per_rewrite: 0.0, per_run: 1.0 }

// Levels for flushes of 1,000 bytes and a fanout of 8, with one overlap for each.
fn levels_with(overlaps: [F64]) -> List<Choices> {
  levels = ladder(1000, 8)
  List.filled_by(overlaps.size, at => {
    Choices { level: levels[at], fanout: 8, overlap: overlaps[at], lowest: 1, highest: 8 }
  })
}

test "with only writes, each byte is rewritten once for each level" {
  expect plan(levels_with([0.0, 0.0]), 1000, only_writes)
    == Plan { targets: [7, 7], rewrites: 2.0, runs: 7.0 }
}

test "with only reads, each level has one run" {
  // A level's merges read 2 + 3 + … + 8 = 35 units, and it's empty for one arrival in 8.
  expect plan(levels_with([0.0, 0.0]), 1000, only_reads)
    == Plan { targets: [1, 1], rewrites: 2.0 * 35.0 / 8.0, runs: 2.0 * 7.0 / 8.0 }
}

test "the more that a run costs, the lower the limit" {
  targets = [0.0, 0.1, 0.5, 1.0, 3.0, 100.0].map(per_run => {
    plan(levels_with([0.0]), 1000, Prices { per_rewrite: 1.0, per_run }).targets[0]
  })

  expect targets == [7, 7, 4, 3, 2, 1]
}

test "a level that little data reaches gets a lower limit" {
  prices = Prices { per_rewrite: 1.0, per_run: 0.3 }
  expect plan(levels_with([0.0, 0.0]), 1000, prices).targets[1] == 7
  expect plan(levels_with([1.0 / 4000.0, 0.0]), 1000, prices).targets[1] == 1
}

test "under writes, runs that would fill a level in twos or threes are still merged in eights" {
  expect plan(levels_with([0.0, 0.0]), each(2000, 3000, 4000, 7999), only_writes).targets == [7, 7]
}

test "a flush that's too large for a level costs nothing there, and its limit suits the others" {
  expect plan(levels_with([0.0]), 9000, only_writes) == Plan { targets: [7] }
  expect plan(levels_with([0.0]), 9000, only_reads) == Plan { targets: [1] }
}

test "under writes, a limit goes above the fanout if it's allowed to" {
  choices = Choices { level: ladder(1000, 2)[0], fanout: 2, overlap: 0.0, lowest: 1, highest: 8 }
  expect plan([choices], 1000, only_writes).targets == [7]
}

test "a level that never fills up gains nothing from being allowed higher limits" {
  level = ladder(1000, 2)[0]
  choices = Choices { level, fanout: 2, overlap: 1.0 / 1500.0, lowest: 1, highest: each(8, 64) }
  targets = [0.3, 1.0, 3.0].map(
    per_run => plan([choices], 1000, Prices { per_rewrite: 1.0, per_run }).targets[0]
  )
  expect targets == [4, 2, 1]
}

test "the overlap of a merge of two runs predicts that merge" {
  inputs = [imagined(4096), imagined(1024)]
  output: Size = each(4096, 4608, 5120)
  sample = overlap_sample(inputs, output)
  expect merged_size(inputs, sample.dropped / sample.products) == output
}

test "an output that's larger than its inputs has no overlap" {
  expect overlap_sample([imagined(10), imagined(10)], 25).dropped == 0.0
}

test "a plan is finite for runs of any size" (flush: Size, at: u8, overlap: u8) {
  all_levels = ladder(1, 8)
  level = all_levels[Int(at) % all_levels.size]
  choices = Choices {
    level,
    fanout: 8,
    overlap: F64(overlap) / F64(level.ceiling),
    lowest: 1,
    highest: 3,
  }

  best = plan([choices], flush, only_writes)
  expect 0.0 <= best.rewrites < F64.infinity() and 0.0 <= best.runs < F64.infinity()
}

test "a limit that's far above the fanout doesn't make merging look free" {
  // A store that's opened with many runs has a limit as high as their number.
  (lowest, highest) = each((1, 64), (64, 64), (100_000, 100_000))
  choices = Choices { level: ladder(1000, 2)[0], fanout: 2, overlap: 0.0, lowest, highest }
  expect plan([choices], 1000, only_writes).rewrites == 1.0
}

// How many flushes of 1,000 bytes it takes to fill level 0.
type FlushesPerFill = Size where 16 <= it <= 4000

// Level 0's ceiling, divided by the bytes that all the keys would take.
table Keys | crowding: F64 {
  unique   | 0.0
  many     | 0.5
  few      | 10.0
}

// Works out what a limit really leads to, by putting every flush through a Schedule.
fn scheduled(choices: Choices, limit: Limit) -> Plan {
  var store = Store.new(ladder(choices.level.ceiling / 8, 8), limit, largest_size)
  var flushes = 0, rewritten = 0, runs = 0
  while store.schedule.top_level_of(store.ledger.slots) == 0
      and flushes < 8 * choices.level.ceiling / 1000 {
    runs += store.ledger.slots.size
    store.ledger.add(Run { id: flushes, bytes: 1000 })
    flushes += 1
    while store.start() is some(merge) {
      rewritten += merge.runs.sum(run => run.bytes)
      bytes = merged_size(merge.runs.map(run => Slot { run }), choices.overlap)
      store.ledger.finish(merge.id, Run { id: merge.runs[0].id, bytes })
    }
  }

  Plan { rewrites: F64(rewritten) / F64(flushes * 1000), runs: F64(runs) / F64(flushes) }
}

test "however small the flushes, the plan is near what the schedule does" (
  flushes: FlushesPerFill,
  keys: Keys,
) {
  set_time_limit(120s)
  level = ladder(flushes * 1000 / 8, 8)[0]
  overlap = keys.crowding / F64(level.ceiling)
  choices = Choices { level, fanout: 8, overlap, lowest: 1, highest: 8 }
  real = List.filled_by(8, at => scheduled(choices, at + 1))
  for step in 0..20 {
    per_run = 0.01 * 2.0.powi(step)
    picked = plan([choices], 1000, Prices { per_rewrite: 1.0, per_run })
    costs = real.map(outcome => outcome.rewrites + outcome.runs * per_run)
    expect costs.all(cost => costs[picked.targets[0] - 1] <= 1.25 * cost)
    expect 0.4 <= picked.rewrites / real[picked.targets[0] - 1].rewrites <= 2.0
  }
}

// A replay of these runs out of steps before the level fills, and has to estimate the rest.
test "with up to 50,000 flushes to a level, the forecast of rewriting is near it at every limit" {
  set_time_limit(120s)
  flushes: Size = each(12_000, 50_000)
  limit: Limit = each(1..=8)
  level = ladder(flushes * 1000 / 8, 8)[0]
  choices = Choices { level, fanout: 8, overlap: 0.0, lowest: limit, highest: limit }
  real = scheduled(choices, limit).rewrites
  expect 0.4 <= plan([choices], 1000, only_writes).rewrites / real <= 2.0
  if (flushes, limit) == (50_000, 7) { expect real.to_fixed(1) == "40.4" }
}

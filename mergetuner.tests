const small = Options { flush_bytes: 1000, spare_bytes: 1_000_000, half_life: 100 }
const writing = Operations { writes: 10 }
const scanning = Operations { writes: 10, scans: 10_000 }

// Reports the operations and then a flush, for each id, and returns the merges that came due. They
// finish at once, with nothing overwritten, and an output keeps its oldest input's id.
fn Tuner.work(edit self, done: Operations, first_id: Int, flushes: Int) -> List<Merge> {
  var merges = List<Merge>()
  for id in first_id..first_id + flushes {
    @observe(done)
    @add_run(Run { id, bytes: 1000 })
    while @start_merge() is some(merge) {
      @finish_merge(merge.id, Run { id: merge.runs[0].id, bytes: merge.runs.sum(run => run.bytes) })
      merges.push(merge)
    }
  }

  merges
}

fn Tuner.sizes(self) -> List<Size> { @runs().map(run => run.bytes) }

test "under writes, a level collects runs until it can make one for the next level" {
  var tuner = Tuner.new(small)
  expect tuner.work(writing, 0, 19).map(merge => merge.runs.size) == [8, 8]
  expect tuner.sizes() == [8000, 8000, 1000, 1000, 1000]
}

test "under scans, each level is kept to one run" {
  var tuner = Tuner.new(small)
  _ = tuner.work(scanning, 0, 19)
  expect tuner.sizes() == [16_000, 3000]
}

test "when scans begin, each level waits for a run of its own size before it's merged" {
  var tuner = Tuner.new(small)
  _ = tuner.work(writing, 0, 27)
  tuner.observe(scanning)
  expect tuner.start_merge() is none
  expect tuner.work(scanning, 27, 4).all(merge => merge.level == 0)
  expect tuner.sizes() == [8000, 8000, 8000, 7000]
  _ = tuner.work(scanning, 31, 1)
  expect tuner.sizes() == [32_000]
}

test "a store that's waiting for lower limits isn't merged, whatever else it reports" {
  var tuner = Tuner.new(small)
  _ = tuner.work(writing, 0, 27)
  _ = tuner.work(scanning, 27, 1)
  for id in [0, 25] {
    each(tuner.observe(scanning), tuner.set_spare_bytes(2_000_000), tuner.remove_run(id))
    expect tuner.start_merge() is none
  }
}

test "when the scans end, the merging eases off at once" {
  var tuner = Tuner.new(small)
  _ = tuner.work(scanning, 0, 16)
  expect tuner.work(Operations { writes: 10_000 }, 16, 7).is_empty()
}

test "the tuner keeps to the limits that it's allowed" {
  var tuner = Tuner.new(Options { ..small, lowest_limit: 3, highest_limit: 3 })
  expect tuner.work(each(writing, scanning), 0, 4).map(merge => merge.runs.size) == [4]
}

test "a level's target moves with the mix, and its limit follows" {
  var tuner = Tuner.new(small)
  _ = tuner.work(writing, 0, 27)
  tuner.observe(scanning)
  waiting = LevelStatus { runs: 3, limit: 7, target: 1, is_blocked: false }
  expect tuner.levels() == [waiting, waiting]
  _ = tuner.work(scanning, 27, 2)
  expect tuner.levels()
    == [LevelStatus { ..waiting, runs: 1, limit: 1 }, LevelStatus { ..waiting, limit: 3 }]
}

test "a level says when there's no room to merge it" {
  var tuner = Tuner.new(Options { ..small, spare_bytes: 1999 })
  expect tuner.work(scanning, 0, 2).is_empty() and tuner.levels()[0].is_blocked
  tuner.set_spare_bytes(2000)
  expect not tuner.levels()[0].is_blocked and tuner.start_merge() is not none
}

test "a level is blocked even while another has a merge to start" {
  var tuner = Tuner.new(Options { ..small, spare_bytes: 2000, highest_limit: 1 })
  for id, bytes in [8000, 8000, 1000, 1000] { tuner.add_run(Run { id, bytes }) }
  expect tuner.levels().map(level => level.is_blocked) == [false, true]
}

fn Tuner.flush(edit self, ids: [Int]) {
  for id in ids { @add_run(Run { id, bytes: 1000 }) }
}

test "a level isn't blocked when only a merge in progress keeps its free runs apart" {
  var tuner = Tuner.new(Options { ..small, highest_limit: 1 })
  tuner.flush([0, 1])
  first = tuner.start_merge() else panic("no merge was due")
  tuner.flush([2, 3])
  expect tuner.start_merge() is not none
  tuner.finish_merge(first.id, Run { id: 0, bytes: 2000 })
  tuner.flush([4])
  expect tuner.start_merge() is none and not tuner.levels()[0].is_blocked
}

test "a level is blocked when another merge is using the space that it needs" {
  var tuner = Tuner.new(Options { ..small, spare_bytes: 3000, highest_limit: 1 })
  tuner.flush([0, 1])
  expect tuner.start_merge() is not none
  tuner.flush([2, 3])
  expect tuner.start_merge() is none and tuner.levels()[0].is_blocked
  tuner.set_spare_bytes(4000)
  expect not tuner.levels()[0].is_blocked
  expect tuner.start_merge()?.runs == tuner.runs()[2..]
}

test "a run is in the level that its size and the fanout give it" {
  fanout: Fanout = each(2, 8, 64)
  (bytes, level) = each((1000 * fanout - 1, 0), (1000 * fanout, 1), (1000 * fanout * fanout, 2))
  expect Tuner.open(Options { ..small, fanout }, [Run { id: 0, bytes }]).levels().size == level + 1
}

test "under writes, large flushes are collected up to the highest limit" {
  var tuner = Tuner.new(Options { ..small, highest_limit: 3 })
  tuner.add_run(Run { id: 0, bytes: 4000 })
  expect tuner.levels()[0].target == 3
}

test "the mix is measured with the half-life that was asked for" {
  half_life: HalfLife = each(10, 1_000_000)
  var tuner = Tuner.new(Options { ..small, half_life })
  tuner.observe(Operations { writes: 100 * half_life })
  tuner.observe(Operations { scans: half_life })
  expect (tuner.forecast().mix.scans - 0.5).abs() < 0.000_001
}

test "a merge shows how much its own level overwrites, unless it leaves nothing" {
  var tuner = Tuner.new(Options { ..small, highest_limit: 1 })
  for id in 0..3 { tuner.add_run(Run { id, bytes: 8192 }) }
  merge = tuner.start_merge() else panic("no merge was due")
  for id in 3..5 { tuner.add_run(Run { id, bytes: 8192 }) }
  emptied = tuner.start_merge() else panic("no merge was due")
  tuner.finish_merge(merge.id, Run { id: 0, bytes: 8192 })
  tuner.finish_merge(emptied.id, none)
  expect tuner.choices().map(level => level.overlap) == [0.0, 1.0 / 8192.0]
}

test "a large run that arrives during a merge isn't taken to have that merge's overwrites" {
  var tuner = Tuner.new(small)
  for id in 0..8 { tuner.add_run(Run { id, bytes: 1000 }) }
  merge = tuner.start_merge() else panic("no merge was due")
  var finished_first = copy tuner
  finished_first.finish_merge(merge.id, Run { id: 0, bytes: 2000 })
  finished_first.add_run(Run { id: 8, bytes: 100_000 })
  tuner.add_run(Run { id: 8, bytes: 100_000 })
  tuner.finish_merge(merge.id, Run { id: 0, bytes: 2000 })
  expect tuner.forecast().tuned == finished_first.forecast().tuned
}

test "what a merge teaches doesn't depend on the runs that are newer than it" (
  inputs: [u16; 2],
  output: u16,
  newer: List<u32>,
) {
  var alone = Tuner.new(Options { ..small, flush_bytes: 10, highest_limit: 1 })

  // The larger goes last, so that both are in one level.
  for id, bytes in inputs.sorted() { alone.add_run(Run { id, bytes }) }
  merge = alone.start_merge() else panic("no merge was due")
  var followed = copy alone
  for at, bytes in newer { followed.add_run(Run { id: 2 + at, bytes }) }
  alone.finish_merge(merge.id, Run { id: 0, bytes: output }, 1ms)
  followed.finish_merge(merge.id, Run { id: 0, bytes: output }, 1ms)
  for level in 0..alone.schedule.levels.size {
    expect followed.model.overlap(level) == alone.model.overlap(level)
  }
}

test "reads still pay for the runs that are being merged" {
  var tuner = Tuner.new(Options { ..small, highest_limit: 1 })
  for id in 0..2 { tuner.add_run(Run { id, bytes: 1000 }) }
  expect tuner.start_merge() is not none and tuner.forecast().now.runs == 2.0
}

test "the forecast shows what the new limits will cost and save" {
  var tuner = Tuner.new(small)
  _ = tuner.work(writing, 0, 27)
  tuner.observe(scanning)
  Forecast { mix, now, tuned } = tuner.forecast()
  expect mix.scans > 0.99
  expect (now.runs, now.rewrites, now.scan) == (6.0, 2.0, 400.0)
  expect (tuned.runs, tuned.rewrites, tuned.scan) == (1.75, 8.75, 187.5)
  expect tuned.write > now.write and tuned.lookup < now.lookup
}

test "the cost of a write now is for the limit in force, and not for its target" {
  var tuner = Tuner.new(Options { ..small, half_life: 1000 })
  _ = tuner.work(Operations {}, 0, 6)
  _ = tuner.work(scanning, 6, 1)
  expect tuner.levels().map(level => (level.limit, level.target)) == [(7, 1)]
  expect (tuner.forecast().now.rewrites, tuner.forecast().tuned.rewrites) == (1.0, 4.375)
}

test "whatever the limit has come down to, a write now costs what it would with that limit fixed" {
  limit: AllowedLimit = each(1..=7)
  var tuner = Tuner.new(small)
  _ = tuner.work(writing, 0, limit - 1)
  _ = tuner.work(scanning, limit - 1, 1)
  expect tuner.levels().map(level => (level.limit, level.target)) == [(limit, 1)]

  // This is measured up to the merge that makes a run for level 1.
  var fixed = Tuner.new(Options { ..small, lowest_limit: limit, highest_limit: limit })
  var flushes = 0, rewritten = 0
  while fixed.levels().size == 1 {
    rewritten += fixed.work(writing, flushes, 1).sum(merge => merge.runs.sum(run => run.bytes))
    flushes += 1
  }

  expect tuner.forecast().now.rewrites == F64(rewritten) / F64(flushes * 1000)
}

test "what's been learned outlasts the reports that teach nothing" {
  var tuner = Tuner.new(small)
  _ = tuner.work(Operations { ..scanning, lookups: 10, lookup_time: 9ms }, 0, 19)
  tuner.add_run(Run { id: 19, bytes: 1000 })
  learned = tuner.forecast().tuned
  expect learned != Tuner.open(small, tuner.runs()).forecast().tuned

  tuner.cancel_merge((tuner.start_merge() else panic("no merge was due")).id)
  tuner.remove_run(19)
  tuner.set_spare_bytes(2_000_000)
  tuner.observe(Operations {})
  expect tuner.forecast().tuned == learned
  expect tuner.levels().map(level => level.target) == [1, 1]
}

test "an empty store has a forecast" {
  tuner = Tuner.new(small)
  expect tuner.forecast().now.runs == 0.0 and tuner.forecast().tuned.rewrites == 1.0
  expect tuner.levels() == [LevelStatus { runs: 0, limit: 8, target: 7, is_blocked: false }]
}

test "reopening a store with lower limits doesn't rewrite it" {
  existing = List.filled_by(20, id => Run { id, bytes: if id < 18 { 9000 } else { 1000 } })
  var tuner = Tuner.open(Options { ..small, highest_limit: 1 }, existing)
  expect tuner.runs() == existing and tuner.start_merge() is none
  expect tuner.levels().map(level => level.limit) == [2, 18]
  expect tuner.work(writing, 20, 1).map(merge => merge.runs.size) == [3]
}

test "a level that was empty when the store was opened keeps to the highest limit" {
  existing = List.filled_by(20, id => Run { id, bytes: 1000 })
  var tuner = Tuner.open(Options { ..small, lowest_limit: 3, highest_limit: 3 }, existing)
  _ = tuner.work(writing, 20, 7)
  tuner.add_run(Run { id: 27, bytes: 100_000 })
  expect tuner.levels()[2] == LevelStatus { runs: 5, limit: 3, target: 3, is_blocked: false }
  expect tuner.start_merge()?.level == 2
}

test "dropping a large run moves the older, smaller ones down, where they count as arrivals" {
  (smaller, merged) = each((7, none), (8, some(8)))
  sizes: List<Size> = List.filled(smaller, Size(1000)) + [9000]
  var tuner = Tuner.open(small, List.filled_by(sizes.size, id => Run { id, bytes: sizes[id] }))
  expect tuner.levels()[0].limit == 7 and tuner.start_merge() is none
  tuner.remove_run(smaller)
  expect tuner.levels()[0].limit == 7 and tuner.start_merge()?.runs.size == merged
}

test "a store can't be opened with the same run twice" {
  run = Run { id: 4, bytes: 1000 }
  expect Tuner.open(small, [run, Run { id: 5, bytes: 1 }, run]) fails :duplicate_run(4)
}

fn Tuner.toll_micros(self) -> List<F64> { @tolls.by_run().map(toll => tolls.to_micros(toll)) }

test "each run's toll follows it through merges, cancellations and removals" {
  var tuner = Tuner.open(Options { ..small, highest_limit: 1 }, [Run { id: 0, bytes: 9000 }])
  tuner.observe(Operations { writes: 7, lookups: 1, scans: 1 })
  for id in 1..3 { tuner.add_run(Run { id, bytes: 1000 }) }
  canceled = tuner.start_merge() else panic("no merge was due")
  tuner.observe(Operations { lookups: 2 })
  tuner.cancel_merge(canceled.id)
  expect tuner.toll_micros() == [56.0, 4.0, 4.0]

  merge = tuner.start_merge() else panic("no merge was due")
  tuner.add_run(Run { id: 3, bytes: 1000 })
  tuner.observe(Operations { lookups: 1 })
  tuner.finish_merge(merge.id, Run { id: 1, bytes: 2000 })
  expect tuner.toll_micros() == [58.0, 0.0, 2.0]
  tuner.remove_run(1)
  expect tuner.toll_micros() == [58.0, 2.0]
}

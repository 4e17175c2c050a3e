import ./tests/helpers {
  added, bytes_read, finish, fixed, flush, must_start, opened, sizes_of, usual, work,
}

const small = Options { flush_bytes: 1000, spare_bytes: 1_000_000, half_life: 100 }
const writing = Operations { writes: 10 }
const scanning = Operations { writes: 10, scans: 10_000 }

test "under writes, a level collects runs until it can make one for the next level" {
  var tuner = Tuner.new(small)
  expect work(edit tuner, writing, 19).map(merge => merge.runs.size) == [8, 8]
  expect sizes_of(tuner.runs()) == [8000, 8000, 1000, 1000, 1000]
}

test "an output may skip levels" {
  var tuner = Tuner.new(Options { ..usual, fanout: 2 })
  expect work(edit tuner, writing, 7).is_empty() and work(edit tuner, writing, 1).size == 1
  expect tuner.levels().map(level => level.runs) == [0, 0, 0, 1]
}

test "under scans, each level is kept to one run" {
  var tuner = Tuner.new(small)
  work(edit tuner, scanning, 19)
  expect sizes_of(tuner.runs()) == [16_000, 3000]
}

test "when scans begin, each level waits for a run of its own size before it's merged" {
  var tuner = Tuner.new(small)
  work(edit tuner, writing, 27)
  tuner.observe(scanning)
  expect tuner.start_merge() is none
  expect work(edit tuner, scanning, 4).all(merge => merge.level == 0)
  expect sizes_of(tuner.runs()) == [8000, 8000, 8000, 7000]
  work(edit tuner, scanning, 1)
  expect sizes_of(tuner.runs()) == [32_000]
}

test "a store that's waiting for lower limits isn't merged, whatever else it reports" {
  var tuner = Tuner.new(small)
  work(edit tuner, writing, 27)
  work(edit tuner, scanning, 1)
  for id in [8, 26] {
    each(tuner.observe(scanning), tuner.set_spare_bytes(2_000_000), tuner.remove_run(id))
    expect tuner.start_merge() is none
  }
}

test "when the scans end, the merging eases off at once" {
  var tuner = Tuner.new(small)
  work(edit tuner, scanning, 16)
  expect work(edit tuner, Operations { writes: 10_000 }, 7).is_empty()
}

test "the tuner keeps to the limits that it's allowed" {
  var tuner = Tuner.new(fixed(3, small))
  expect work(edit tuner, each(writing, scanning), 4).map(merge => merge.runs.size) == [4]
}

test "a level's target moves with the mix, and its limit follows" {
  var tuner = Tuner.new(small)
  work(edit tuner, writing, 27)
  tuner.observe(scanning)
  waiting = LevelStatus { runs: 3, limit: 7, target: 1, is_blocked: false }
  expect tuner.levels() == [waiting, waiting]
  work(edit tuner, scanning, 2)
  expect tuner.levels()
    == [LevelStatus { ..waiting, runs: 1, limit: 1 }, LevelStatus { ..waiting, limit: 3 }]
}

test "a level says when there's no room to merge it" {
  var tuner = Tuner.new(Options { ..small, spare_bytes: 1999 })
  expect work(edit tuner, scanning, 2).is_empty() and tuner.levels()[0].is_blocked
  tuner.set_spare_bytes(2000)
  expect not tuner.levels()[0].is_blocked and tuner.start_merge() is not none
}

test "a level is blocked even while another has a merge to start" {
  tuner = added([8000, 8000, 1000, 1000], Options { ..fixed(1, small), spare_bytes: 2000 })
  expect tuner.levels().map(level => level.is_blocked) == [false, true]
}

test "a level isn't blocked when only a merge in progress keeps its free runs apart" {
  var tuner = added([1000, 1000], fixed(1, small))
  first = must_start(edit tuner)
  for _ in 0..2 { flush(edit tuner) }
  expect tuner.start_merge() is not none
  finish(edit tuner, first)
  flush(edit tuner)
  expect tuner.start_merge() is none and not tuner.levels()[0].is_blocked
}

test "a level is blocked when another merge is using the space that it needs" {
  var tuner = added([1000, 1000], Options { ..fixed(1, small), spare_bytes: 3000 })
  expect tuner.start_merge() is not none
  for _ in 0..2 { flush(edit tuner) }
  expect tuner.start_merge() is none and tuner.levels()[0].is_blocked
  tuner.set_spare_bytes(4000)
  expect not tuner.levels()[0].is_blocked
  expect tuner.start_merge()?.runs == tuner.runs()[2..]
}

test "a refused cut in the spare space is forgotten, unless it's reported again" {
  var tuner = added([1000, 1000], Options { ..fixed(1), spare_bytes: 1_000_000 })
  merge = must_start(edit tuner)
  expect tuner.set_spare_bytes(1500) fails :spare_in_use(2000)
  finish(edit tuner, merge)
  var told_again = copy tuner
  flush(edit tuner)
  expect sizes_of(must_start(edit tuner).runs) == [2000, 1000]

  told_again.set_spare_bytes(1500)
  flush(edit told_again)
  expect told_again.start_merge() is none and told_again.levels()[0].is_blocked
}

test "a run is in the level that its size and the fanout give it" {
  fanout: Fanout = each(2, 8, 64)
  (bytes, level) = each((1000 * fanout - 1, 0), (1000 * fanout, 1), (1000 * fanout * fanout, 2))
  expect opened([bytes], Options { ..small, fanout }).levels().size == level + 1
}

test "under writes, large flushes are collected up to the highest limit" {
  var tuner = Tuner.new(Options { ..small, highest_limit: 3 })
  tuner.add_run(Run { id: 0, bytes: 4000 })
  expect tuner.levels()[0].target == 3
}

test "the mix is measured with the half-life that was asked for" {
  half_life: HalfLife = each(10, 1_000_000)
  var tuner = Tuner.new(Options { ..small, half_life })
  tuner.observe(Operations { writes: 100 * half_life })
  tuner.observe(Operations { scans: half_life })
  expect (tuner.forecast().mix.scans - 0.5).abs() < 0.000_001
}

test "a merge shows how much its own level overwrites, unless it leaves nothing" {
  var tuner = Tuner.new(fixed(1, small))
  for id in 0..3 { tuner.add_run(Run { id, bytes: 8192 }) }
  merge = must_start(edit tuner)
  for id in 3..5 { tuner.add_run(Run { id, bytes: 8192 }) }
  emptied = must_start(edit tuner)
  tuner.finish_merge(merge.id, Run { id: 0, bytes: 8192 })
  tuner.finish_merge(emptied.id, none)
  expect tuner.choices().map(level => level.overlap) == [0.0, 1.0 / 8192.0]
}

test "a large run that arrives during a merge isn't taken to have that merge's overwrites" {
  var tuner = Tuner.new(small)
  for id in 0..8 { tuner.add_run(Run { id, bytes: 1000 }) }
  merge = must_start(edit tuner)
  var finished_first = copy tuner
  finished_first.finish_merge(merge.id, Run { id: 0, bytes: 2000 })
  finished_first.add_run(Run { id: 8, bytes: 100_000 })
  tuner.add_run(Run { id: 8, bytes: 100_000 })
  tuner.finish_merge(merge.id, Run { id: 0, bytes: 2000 })
  expect tuner.forecast().tuned == finished_first.forecast().tuned
}

test "what a merge teaches doesn't depend on the runs that are newer than it" (
  inputs: [u16; 2],
  output: u16,
  newer: List<u32>,
) {
  var alone = Tuner.new(Options { ..small, flush_bytes: 10, highest_limit: 1 })

  // The larger goes last, so that both are in one level.
  for id, bytes in inputs.sorted() { alone.add_run(Run { id, bytes }) }
  merge = must_start(edit alone)
  var followed = copy alone
  for at, bytes in newer { followed.add_run(Run { id: 2 + at, bytes }) }
  alone.finish_merge(merge.id, Run { id: 0, bytes: output }, 1ms)
  followed.finish_merge(merge.id, Run { id: 0, bytes: output }, 1ms)
  for level in 0..alone.schedule.levels.size {
    expect followed.model.overlap(level) == alone.model.overlap(level)
  }
}

test "reads still pay for the runs that are being merged" {
  var tuner = added([1000, 1000], fixed(1, small))
  expect tuner.start_merge() is not none and tuner.forecast().now.runs == 2.0
}

test "the forecast shows what the new limits will cost and save" {
  var tuner = Tuner.new(small)
  work(edit tuner, writing, 27)
  tuner.observe(scanning)
  Forecast { mix, now, tuned } = tuner.forecast()
  expect mix.scans > 0.99
  expect (now.runs, now.rewrites, now.scan) == (6.0, 2.0, 400.0)
  expect (tuned.runs, tuned.rewrites, tuned.scan) == (1.75, 8.75, 187.5)
  expect tuned.write > now.write and tuned.lookup < now.lookup
}

test "the cost of a write now is for the limit in force, and not for its target" {
  var tuner = Tuner.new(Options { ..small, half_life: 1000 })
  work(edit tuner, Operations {}, 6)
  work(edit tuner, scanning, 1)
  expect tuner.levels().map(level => (level.limit, level.target)) == [(7, 1)]
  expect (tuner.forecast().now.rewrites, tuner.forecast().tuned.rewrites) == (1.0, 4.375)
}

test "whatever the limit has come down to, a write now costs what it would with that limit fixed" {
  limit: AllowedLimit = each(1..=7)
  var tuner = Tuner.new(small)
  work(edit tuner, writing, limit - 1)
  work(edit tuner, scanning, 1)
  expect tuner.levels().map(level => (level.limit, level.target)) == [(limit, 1)]

  // This is measured up to the merge that makes a run for level 1.
  var steady = Tuner.new(fixed(limit, small))
  var flushes = 0, rewritten = 0
  while steady.levels().size == 1 {
    rewritten += bytes_read(work(edit steady, writing, 1))
    flushes += 1
  }

  expect tuner.forecast().now.rewrites == F64(rewritten) / F64(flushes * 1000)
}

test "what's been learned outlasts the reports that teach nothing" {
  var tuner = Tuner.new(small)
  work(edit tuner, Operations { ..scanning, lookups: 10, lookup_time: 9ms }, 19)
  flush(edit tuner)
  learned = tuner.forecast().tuned
  expect learned != Tuner.open(small, tuner.runs()).forecast().tuned

  tuner.cancel_merge(must_start(edit tuner).id)
  tuner.remove_run(20)
  tuner.set_spare_bytes(2_000_000)
  tuner.observe(Operations {})
  expect tuner.forecast().tuned == learned
  expect tuner.levels().map(level => level.target) == [1, 1]
}

test "an empty store has a forecast" {
  tuner = Tuner.new(small)
  expect tuner.forecast().now.runs == 0.0 and tuner.forecast().tuned.rewrites == 1.0
  expect tuner.levels() == [LevelStatus { runs: 0, limit: 8, target: 7, is_blocked: false }]
}

test "reopening a store with lower limits doesn't rewrite it" {
  existing = List.filled_by(20, id => Run { id, bytes: if id < 18 { 9000 } else { 1000 } })
  var tuner = Tuner.open(fixed(1, small), existing)
  expect tuner.runs() == existing and tuner.start_merge() is none
  expect tuner.levels().map(level => level.limit) == [2, 18]
  expect work(edit tuner, writing, 1).map(merge => merge.runs.size) == [3]
}

test "a level that was empty when the store was opened keeps to the highest limit" {
  var tuner = opened(List.filled(20, Size(1000)), fixed(3, small))
  work(edit tuner, writing, 7)
  flush(edit tuner, 100_000)
  expect tuner.levels()[2] == LevelStatus { runs: 5, limit: 3, target: 3, is_blocked: false }
  expect tuner.start_merge()?.level == 2
}

test "dropping a large run moves the older, smaller ones down, where they count as arrivals" {
  (smaller, merged) = each((7, none), (8, some(8)))
  var tuner = opened(List.filled(smaller, Size(1000)) + [9000], small)
  expect tuner.levels()[0].limit == 7 and tuner.start_merge() is none
  tuner.remove_run(smaller + 1)
  expect tuner.levels()[0].limit == 7 and tuner.start_merge()?.runs.size == merged
}

test "a store can't be opened with the same run twice" {
  run = Run { id: 4, bytes: 1000 }
  expect Tuner.open(small, [run, Run { id: 5, bytes: 1 }, run]) fails :duplicate_run(4)
}

fn Tuner.toll_micros(self) -> List<F64> { @tolls.by_run().map(toll => tolls.to_micros(toll)) }

test "each run's toll follows it through merges, cancellations and removals" {
  var tuner = Tuner.open(fixed(1, small), [Run { id: 0, bytes: 9000 }])
  tuner.observe(Operations { writes: 7, lookups: 1, scans: 1 })
  for id in 1..3 { tuner.add_run(Run { id, bytes: 1000 }) }
  canceled = must_start(edit tuner)
  tuner.observe(Operations { lookups: 2 })
  tuner.cancel_merge(canceled.id)
  expect tuner.toll_micros() == [56.0, 4.0, 4.0]

  merge = must_start(edit tuner)
  tuner.add_run(Run { id: 3, bytes: 1000 })
  tuner.observe(Operations { lookups: 1 })
  tuner.finish_merge(merge.id, Run { id: 1, bytes: 2000 })
  expect tuner.toll_micros() == [58.0, 0.0, 2.0]
  tuner.remove_run(1)
  expect tuner.toll_micros() == [58.0, 2.0]
}

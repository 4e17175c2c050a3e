// Checks what catch-up merges save. A store's cost is what its reads lose to the runs beyond the
// first, and the price of every merge. No times are reported, so both go by the tuner's guesses.
import mergetuner { Merge, Operations, Options, Run, Tuner }

const ample = 1_000_000_000

// Its merges finish at once. The hot runs all hold the same 1,000 bytes of keys, and other keys are
// never overwritten.
type Store {
  tuner: Tuner = Tuner.new(Options { flush_bytes: 1000, spare_bytes: ample, half_life: 1000 }),
  asks: Bool = false,
  hot_runs: Set<Int> = Set(),
  next_id: Int = 0,
  cost: F64 = 0.0,
  catch_ups: Int = 0,
}

fn Store.runs(self) -> Int { @tuner.runs().size }

fn Store.new_run(edit self, bytes: Size, is_hot: Bool) -> Run {
  @next_id += 1
  if is_hot { @hot_runs.add(@next_id) }
  Run { id: @next_id, bytes }
}

fn Store.observe(edit self, done: Operations) {
  @cost += F64((2 * done.lookups + 50 * done.scans) * max(@runs() - 1, 0))
  @tuner.observe(done)
}

fn Store.perform(edit self, merge: Merge) {
  bytes = merge.runs.sum(run => run.bytes)
  hot = merge.runs.count(run => @hot_runs.has(run.id))
  @cost += F64(bytes) / 100.0
  @tuner.finish_merge(merge.id, @new_run(bytes - 1000 * max(hot - 1, 0), is_hot: hot > 0))
}

fn Store.do_every_merge(edit self) {
  loop {
    while @tuner.start_merge() is some(merge) { @perform(merge) }
    if not @asks { return }
    @perform(@tuner.start_catch_up(ample) else return)
    @catch_ups += 1
  }
}

fn Store.work(edit self, done: Operations, flushes: Int, is_hot: Bool = false) {
  for _ in 0..flushes {
    @observe(done)
    @tuner.add_run(@new_run(1000, is_hot))
    @do_every_merge()
  }
}

fn loaded(asks: Bool) -> Store {
  var store = Store {}
  store.work(Operations { writes: 10 }, 303)
  expect store.runs() == 16
  Store { ..store, asks, cost: 0.0 }
}

test "a store that's loaded and then only read is merged down to one run" {
  var asking = loaded(asks: true), silent = loaded(asks: false)
  for _ in 0..1000 {
    asking.observe(Operations { scans: 1 })
    asking.do_every_merge()
    silent.observe(Operations { scans: 1 })
    silent.do_every_merge()
  }

  expect asking.runs() == 1 and asking.cost < 20_000.0
  expect silent.runs() == 16 and silent.cost == 750_000.0
}

test "older runs are merged while all writes go to a few hot keys" {
  var asking = loaded(asks: true), silent = loaded(asks: false)
  asking.work(Operations { writes: 10, scans: 10 }, 1500, is_hot: true)
  silent.work(Operations { writes: 10, scans: 10 }, 1500, is_hot: true)
  expect asking.runs() <= 3 and silent.runs() == 11
  expect asking.cost < silent.cost / 5.0
}

test "in a growing store, asking costs at most 5% more, and gets nothing without reads" {
  (lookups, scans) = each((0, 0), (1, 0), (10, 0), (0, 1), (0, 10))
  var asking = Store { asks: true }, silent = Store {}
  asking.work(Operations { writes: 10, lookups, scans }, 1500)
  silent.work(Operations { writes: 10, lookups, scans }, 1500)
  expect asking.cost <= 1.05 * silent.cost
  if lookups + scans == 0 { expect asking.catch_ups == 0 }
}

// Checks what catch-up merges save. A store's cost is what its reads lose to the runs beyond the
// first, and the price of every merge. No times are reported, so both go by the tuner's guesses.
import mergetuner { Merge, Operations, Options, Run, Tuner }
import ./helpers { ample, bytes_of, bytes_read, do_merges, finish, usual, work }

type Store {
  tuner: Tuner = Tuner.new(Options { ..usual, half_life: 1000 }),
  asks: Bool = false,
  // The runs from this id on all hold the same 1,000 bytes of keys. No other key is overwritten.
  first_hot_id: Int = Int.max_value(),
  cost: F64 = 0.0,
  catch_ups: Int = 0,
}

fn merged_bytes(runs: [Run], first_hot_id: Int) -> Size {
  bytes_of(runs) - 1000 * max(runs.count(run => run.id >= first_hot_id) - 1, 0)
}

fn Store.runs(self) -> Int { @tuner.runs().size }

fn Store.pay_for_reads(edit self, done: Operations) {
  @cost += F64((2 * done.lookups + 50 * done.scans) * max(@runs() - 1, 0))
}

fn Store.pay_for_merges(edit self, merges: [Merge]) { @cost += F64(bytes_read(merges)) / 100.0 }

// If the store asks, this does every catch-up merge, and the ordinary ones that each brings due.
fn Store.catch_up(edit self) {
  merged = merged_bytes(_, @first_hot_id)
  while @asks and @tuner.start_catch_up(ample) is some(merge) {
    finish(edit @tuner, merge, merged)
    @pay_for_merges([merge] + do_merges(edit @tuner, merged))
    @catch_ups += 1
  }
}

fn Store.scan_once(edit self) {
  @pay_for_reads(Operations { scans: 1 })
  @tuner.observe(Operations { scans: 1 })
  expect do_merges(edit @tuner).is_empty()
  @catch_up()
}

fn Store.work(edit self, done: Operations, flushes: Int) {
  merged = merged_bytes(_, @first_hot_id)
  for _ in 0..flushes {
    @pay_for_reads(done)
    @pay_for_merges(work(edit @tuner, done, 1, merged_bytes: merged))
    @catch_up()
  }
}

// Any later flush is of the hot keys.
fn loaded(asks: Bool) -> Store {
  var store = Store {}
  store.work(Operations { writes: 10 }, 303)
  expect store.runs() == 16
  Store { ..store, asks, first_hot_id: 304, cost: 0.0 }
}

test "a store that's loaded and then only read is merged down to one run" {
  var asking = loaded(asks: true), silent = loaded(asks: false)
  for _ in 0..1000 {
    asking.scan_once()
    silent.scan_once()
  }

  expect asking.runs() == 1 and asking.cost < 20_000.0
  expect silent.runs() == 16 and silent.cost == 750_000.0
}

test "older runs are merged while all writes go to a few hot keys" {
  var asking = loaded(asks: true), silent = loaded(asks: false)
  asking.work(Operations { writes: 10, scans: 10 }, 1500)
  silent.work(Operations { writes: 10, scans: 10 }, 1500)
  expect asking.runs() <= 3 and silent.runs() == 11
  expect asking.cost < silent.cost / 5.0
}

test "in a growing store, asking costs at most 5% more, and gets nothing without reads" {
  (lookups, scans) = each((0, 0), (1, 0), (10, 0), (0, 1), (0, 10))
  var asking = Store { asks: true }, silent = Store {}
  asking.work(Operations { writes: 10, lookups, scans }, 1500)
  silent.work(Operations { writes: 10, lookups, scans }, 1500)
  expect asking.cost <= 1.05 * silent.cost
  if lookups + scans == 0 { expect asking.catch_ups == 0 }
}

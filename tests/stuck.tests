// Checks levels that have outgrown the spare space. A run is stuck if it has a neighbor in its
// level, and wouldn't fit in the whole spare space together with any such neighbor.
import mergetuner { AllowedLimit, Merge, Operations, Options, Run, Tuner }

const writing = Operations { writes: 10 }
const scanning = Operations { writes: 10, scans: 100 }

fn with_spare(spare_bytes: Size) -> Options {
  Options { flush_bytes: 1000, spare_bytes, half_life: 1000 }
}

fn fixed(limit: AllowedLimit, spare_bytes: Size) -> Options {
  Options { ..with_spare(spare_bytes), lowest_limit: limit, highest_limit: limit }
}

// Its merges finish at once. Nothing is overwritten until a run has every key.
type Store { tuner: Tuner, next_id: Int, bytes_of_all_keys: Size = 1_000_000_000 }

fn Store.open(options: Options, sizes: [Size] = []) -> Store {
  existing = List.filled_by(sizes.size, id => Run { id, bytes: sizes[id] })
  Store { tuner: Tuner.open(options, existing), next_id: sizes.size }
}

fn Store.new_run(edit self, bytes: Size) -> Run {
  @next_id += 1
  Run { id: @next_id - 1, bytes }
}

// Reports the operations and then a flush, and returns the merges that it led to.
fn Store.flush(edit self, done: Operations = Operations {}) -> List<Merge> {
  var merges = List<Merge>()
  @tuner.observe(done)
  @tuner.add_run(@new_run(1000))
  while @tuner.start_merge() is some(merge) {
    bytes = min(merge.runs.sum(run => run.bytes), @bytes_of_all_keys)
    @tuner.finish_merge(merge.id, @new_run(bytes))
    merges.push(merge)
  }

  merges
}

// Makes these flushes, and returns the bytes that merges read for each byte that was flushed.
fn Store.work(edit self, done: Operations, flushes: Int) -> F64 {
  var rewritten = 0
  for _ in 0..flushes {
    rewritten += @flush(done).sum(merge => merge.runs.sum(run => run.bytes))
  }

  F64(rewritten) / F64(flushes * 1000)
}

fn Store.sizes(self) -> List<Size> { @tuner.runs().map(run => run.bytes) }
fn ids(merge: Merge) -> List<Int> { merge.runs.map(run => run.id) }

test "stuck runs block their level, but don't bring on a merge of the others" {
  var store = Store.open(fixed(3, 5000), [5000, 5000, 5000])
  for _ in 0..3 {
    expect store.flush().is_empty() and store.tuner.levels()[0].is_blocked
  }

  expect store.flush().map(merge => ids(merge)) == [[3, 4, 5, 6]]
}

test "stuck runs count again as soon as there's room for them" {
  var store = Store.open(fixed(3, 5000), [5000, 5000, 5000])
  _ = store.work(Operations {}, 2)
  store.tuner.set_spare_bytes(100_000)
  expect store.tuner.start_merge().map(merge => ids(merge)) == [0, 1, 2, 3, 4]
}

test "a level that has outgrown the spare space follows the workload in both directions" {
  var store = Store.open(with_spare(7000))
  expect store.work(writing, 700) <= 1.2
  expect store.sizes().size <= 115

  _ = store.work(scanning, 70)
  for _ in 0..70 {
    _ = store.flush(scanning)
    expect store.sizes().last_items(2).sum() > 7000
  }

  // Each of these reports is a half-life, so the scans are soon forgotten.
  var busy = copy store
  expect busy.work(Operations { writes: 1000 }, 700) <= 1.3

  // At ten writes a flush, it takes 700 flushes for the target itself to come back.
  _ = store.work(writing, 300)
  expect store.tuner.levels()[0].target == 1
  _ = store.work(writing, 400)
  expect store.tuner.levels()[0].target == 7 and store.work(writing, 700) <= 1.3
}

test "the tuned forecast includes the stuck runs" {
  var store = Store.open(with_spare(7000))
  _ = store.work(writing, 700)
  tuned = store.tuner.forecast().tuned
  expect 90.0 <= tuned.runs <= 115.0
  expect (tuned.lookup, tuned.scan) == (50.0 + 2.0 * tuned.runs, 100.0 + 50.0 * tuned.runs)
}

test "the cost of a write now follows the loose runs' limit, when stuck runs hold the other up" {
  var store = Store.open(with_spare(7000), List.filled(7, Size(7000)))
  _ = store.work(writing, 6)
  _ = store.flush(scanning)
  expect store.tuner.levels()[0].target == 1 and store.tuner.forecast().now.rewrites == 1.0
  _ = store.work(scanning, 70)
  expect store.tuner.levels()[0].limit == 7 and store.tuner.forecast().now.rewrites == 4.375
}

test "rewriting stays low with room for many flushes, in a higher level or at a large fanout" {
  (options, most) =
    each((with_spare(60_000), 2.2), (Options { ..with_spare(63_000), fanout: 64 }, 4.0))
  var store = Store.open(options)
  expect store.work(writing, 1400) <= most
  expect store.sizes().size <= 38
}

test "more space doesn't start a merge of a store that was opened with stuck runs" {
  var store = Store.open(fixed(3, 0), List.filled(10, Size(1000)))
  store.tuner.set_spare_bytes(1_000_000)
  expect store.tuner.start_merge() is none
}

// The spare space, in flushes. At a fanout of 64, level 0 outgrows any of these.
type Room = Size where 2 <= it <= 63
type FixedLimit = Size where 1 <= it <= 8

// Returns the rewriting in a level that has ample space, up to when it passes on a run of that
// size.
fn rewriting_with_none_stuck(limit: FixedLimit, room: Room) -> F64 {
  var store = Store.open(Options { ..fixed(limit, 1_000_000), fanout: room })
  var flushes = 0, rewritten = 0.0
  while store.tuner.levels().size == 1 {
    rewritten += store.work(writing, 1)
    flushes += 1
  }

  rewritten / F64(flushes)
}

test "with any space and any limit, the other runs are merged about as if none were stuck" (
  limit: FixedLimit,
  room: Room,
) {
  set_time_limit(120s)
  stuck: List<Size> = [room * 1000, room * 1000]
  var store = Store.open(Options { ..fixed(limit, room * 1000), fanout: 64 }, stuck)
  expect store.work(writing, 4 * room + limit) <= rewriting_with_none_stuck(limit, room) + 0.5

  // Only as many of the newest runs as the limit allows can be small, and one that waits for them.
  sizes = store.sizes()
  expect sizes[..max(sizes.size - limit - 1, 0)].all(bytes => 2 * bytes > room * 1000)
}

test "with any space, more reads mean fewer runs and more writes mean less rewriting" (room: Room) {
  set_time_limit(120s)
  stuck: List<Size> = List.filled(8, room * 1000)
  var written = Store.open(Options { ..with_spare(room * 1000), fanout: 64 }, stuck)
  var scanned = copy written
  var more_runs = 0, less_rewriting = 0.0
  for _ in 0..2 * room + 8 {
    less_rewriting += scanned.work(Operations { writes: 10, scans: 1000 }, 1)
      - written.work(writing, 1)
    more_runs += written.sizes().size - scanned.sizes().size
  }

  expect more_runs > 2 * room and less_rewriting > 0.0
}

test "a run that overwrites keep from becoming stuck isn't rewritten for every flush" {
  room: Room = each(4, 7, 20, 63)
  var store =
    Store.open(Options { ..with_spare(room * 1000), fanout: 64 }, [room * 1000, room * 1000])
  store.bytes_of_all_keys = room * 1000 - 1000
  expect store.work(writing, 5 * room + 20) <= 3.0
}

// Checks levels that have outgrown the spare space. A run is stuck if it has a neighbor in its
// level, and wouldn't fit in the whole spare space together with any such neighbor.
import mergetuner { Operations, Options, Tuner }
import ./helpers { bytes_of, bytes_read, fixed, ids, opened, sizes_of, usual, work }

const writing = Operations { writes: 10 }
const scanning = Operations { writes: 10, scans: 100 }

fn with_spare(spare_bytes: Size) -> Options { Options { ..usual, spare_bytes, half_life: 1000 } }

// Makes these flushes, and returns the bytes that merges read for each byte that was flushed.
fn Tuner.rewriting(edit self, done: Operations, flushes: Int) -> F64 {
  F64(bytes_read(work(edit self, done, flushes))) / F64(flushes * 1000)
}

fn Tuner.sizes(self) -> List<Size> { sizes_of(@runs()) }

test "stuck runs block their level, but don't bring on a merge of the others" {
  var tuner = opened([5000, 5000, 5000], fixed(3, with_spare(5000)))
  for _ in 0..3 {
    expect work(edit tuner, Operations {}, 1).is_empty() and tuner.levels()[0].is_blocked
  }

  expect work(edit tuner, Operations {}, 1).map(merge => ids(merge.runs)) == [[4, 5, 6, 7]]
}

test "stuck runs count again as soon as there's room for them" {
  var tuner = opened([5000, 5000, 5000], fixed(3, with_spare(5000)))
  work(edit tuner, Operations {}, 2)
  tuner.set_spare_bytes(100_000)
  expect tuner.start_merge().map(merge => ids(merge.runs)) == [1, 2, 3, 4, 5]
}

test "a level that has outgrown the spare space follows the workload in both directions" {
  var tuner = opened([], with_spare(7000))
  expect tuner.rewriting(writing, 700) <= 1.2
  expect tuner.sizes().size <= 115

  work(edit tuner, scanning, 70)
  for _ in 0..70 {
    work(edit tuner, scanning, 1)
    expect tuner.sizes().last_items(2).sum() > 7000
  }

  // Each of these reports is a half-life, so the scans are soon forgotten.
  var busy = copy tuner
  expect busy.rewriting(Operations { writes: 1000 }, 700) <= 1.3

  // At ten writes a flush, it takes 700 flushes for the target itself to come back.
  work(edit tuner, writing, 300)
  expect tuner.levels()[0].target == 1
  work(edit tuner, writing, 400)
  expect tuner.levels()[0].target == 7 and tuner.rewriting(writing, 700) <= 1.3
}

test "the tuned forecast includes the stuck runs" {
  var tuner = opened([], with_spare(7000))
  work(edit tuner, writing, 700)
  tuned = tuner.forecast().tuned
  expect 90.0 <= tuned.runs <= 115.0
  expect (tuned.lookup, tuned.scan) == (50.0 + 2.0 * tuned.runs, 100.0 + 50.0 * tuned.runs)
}

test "the cost of a write now follows the second limit, when stuck runs hold the first up" {
  var tuner = opened(List.filled(7, Size(7000)), with_spare(7000))
  work(edit tuner, writing, 6)
  work(edit tuner, scanning, 1)
  expect tuner.levels()[0].target == 1 and tuner.forecast().now.rewrites == 1.0
  work(edit tuner, scanning, 70)
  expect tuner.levels()[0].limit == 7 and tuner.forecast().now.rewrites == 4.375
}

test "rewriting stays low with room for many flushes, in a higher level or at a large fanout" {
  (options, most) =
    each((with_spare(60_000), 2.2), (Options { ..with_spare(63_000), fanout: 64 }, 4.0))
  var tuner = opened([], options)
  expect tuner.rewriting(writing, 1400) <= most
  expect tuner.sizes().size <= 38
}

test "more space doesn't start a merge of a store that was opened with stuck runs" {
  var tuner = opened(List.filled(10, Size(1000)), fixed(3, with_spare(0)))
  tuner.set_spare_bytes(1_000_000)
  expect tuner.start_merge() is none
}

// The spare space, in flushes. At a fanout of 64, level 0 outgrows any of these.
type Room = Size where 2 <= it <= 63
type FixedLimit = Size where 1 <= it <= 8

// Returns the rewriting in a level that has ample space, up to when it passes on a run of that
// size.
fn rewriting_with_none_stuck(limit: FixedLimit, room: Room) -> F64 {
  var tuner = opened([], Options { ..fixed(limit, with_spare(1_000_000)), fanout: room })
  var flushes = 0, rewritten = 0.0
  while tuner.levels().size == 1 {
    rewritten += tuner.rewriting(writing, 1)
    flushes += 1
  }

  rewritten / F64(flushes)
}

test "with any space and any limit, the other runs are merged about as if none were stuck" (
  limit: FixedLimit,
  room: Room,
) {
  set_time_limit(120s)
  stuck: List<Size> = [room * 1000, room * 1000]
  var tuner = opened(stuck, Options { ..fixed(limit, with_spare(room * 1000)), fanout: 64 })
  expect tuner.rewriting(writing, 4 * room + limit) <= rewriting_with_none_stuck(limit, room) + 0.5

  // Only as many of the newest runs as the limit allows can be small, and one that waits for them.
  sizes = tuner.sizes()
  expect sizes[..max(sizes.size - limit - 1, 0)].all(bytes => 2 * bytes > room * 1000)
}

test "with any space, more reads mean fewer runs and more writes mean less rewriting" (room: Room) {
  set_time_limit(120s)
  stuck: List<Size> = List.filled(8, room * 1000)
  var written = opened(stuck, Options { ..with_spare(room * 1000), fanout: 64 })
  var scanned = copy written
  var more_runs = 0, less_rewriting = 0.0
  for _ in 0..2 * room + 8 {
    less_rewriting += scanned.rewriting(Operations { writes: 10, scans: 1000 }, 1)
      - written.rewriting(writing, 1)
    more_runs += written.sizes().size - scanned.sizes().size
  }

  expect more_runs > 2 * room and less_rewriting > 0.0
}

// README.md lists this among the known limits.
test "with uneven flushes, scans can leave more runs than writes alone" {
  (done, runs) = each((scanning, 375), (writing, 336))
  var tuner = Tuner.new(with_spare(15_000))
  for _ in 0..1500 {
    for bytes in [1500, 500] { work(edit tuner, done, 1, bytes) }
  }

  expect tuner.runs().size == runs
}

test "a run that overwrites keep from becoming stuck isn't rewritten for every flush" {
  room: Room = each(4, 7, 20, 63)
  var tuner = opened([room * 1000, room * 1000], Options { ..with_spare(room * 1000), fanout: 64 })

  // Nothing is overwritten until a run has every key.
  all_keys = room * 1000 - 1000
  flushes = 5 * room + 20
  merges = work(edit tuner, writing, flushes, merged_bytes: runs => min(bytes_of(runs), all_keys))
  expect bytes_read(merges) <= 3 * flushes * 1000
}

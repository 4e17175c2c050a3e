// Checks catch-up merges as a store sees them. Unless times are reported, a run adds 2 us to a
// lookup and 50 us to a scan, and merging a byte takes 0.01 us.
import mergetuner { CatchUp, Operations, Options, Run, Tuner }
import ./helpers { ample, finish, fixed, flush, ids, must_catch_up, must_start, opened, usual }

fn Tuner.scan(edit self, scans: Size) { @observe(Operations { scans }) }

// Returns the ids of the runs, the saving and the price.
fn Tuner.previewed(self, offer: Size = ample) -> (List<Int>, F64, F64)? {
  CatchUp { runs, saving, price } = try @preview_catch_up(offer)
  (ids(runs), saving, price)
}

test "a merge is earned once reads have lost as much as it costs, and has to fit the offer" {
  var tuner = opened([5000, 5000])
  tuner.observe(Operations { writes: 1_000_000 })
  expect tuner.previewed() is none
  tuner.observe(Operations { lookups: 49 })
  expect tuner.previewed() is none
  tuner.observe(Operations { lookups: 1 })
  expect tuner.previewed() == ([1, 2], 100.0, 100.0)
  tuner.observe(Operations { lookups: 1 })
  expect tuner.previewed(9999) is none
  for _ in 0..2 { expect tuner.previewed(10_000) == ([1, 2], 102.0, 100.0) }
  expect tuner.start_catch_up(9999) is none and tuner.reserved_bytes() == 0
  expect ids(must_catch_up(edit tuner, 10_000).runs) == [1, 2] and tuner.reserved_bytes() == 10_000
}

test "a read's toll is what a run is believed to add, once its own report has been learned from" {
  var tuner = opened([5000, 5000])
  tuner.observe(Operations { scans: 10, scan_time: 100us })
  expect tuner.previewed() is none
  tuner.observe(Operations { scans: 11, scan_time: 110us })
  expect tuner.previewed() == ([1, 2], 105.0, 100.0)
}

test "tolls don't fade" {
  var tuner = opened([5000, 5000], Options { ..usual, half_life: 1000 })
  tuner.scan(2)
  tuner.observe(Operations { writes: 1_000_000 })
  expect tuner.previewed() == ([1, 2], 100.0, 100.0)
}

test "a run that gains just what it costs is taken, whatever the sizes" {
  for bytes in 1..200 {
    var tuner = opened([100, 100], Options { ..usual, lowest_limit: 8 })
    tuner.scan(1)
    for id in 3..6 { tuner.add_run(Run { id, bytes: 200 * bytes }) }
    tuner.observe(Operations { lookups: bytes })
    expect tuner.preview_catch_up(ample)?.runs == tuner.runs()
  }
}

test "a blocked level doesn't hold up a catch-up merge" {
  var tuner = opened([9000, 9000, 9000], Options { ..fixed(3), spare_bytes: 5000 })
  for id, bytes in [9000, 1000, 1000] { tuner.add_run(Run { id: 4 + id, bytes }) }
  tuner.scan(1)
  expect tuner.levels()[1].is_blocked and tuner.previewed() == ([5, 6], 50.0, 20.0)
}

test "a store of fewer than two runs has no catch-up merge" {
  var tuner = opened(List.filled(each(0, 1), Size(0)))
  tuner.observe(Operations { scans: 1000, scan_time: 1s })
  expect tuner.previewed() is none
}

test "small runs are caught up first, and a large one once it has been paid for" {
  var tuner = opened([100_000, 1000, 1000, 1000])
  tuner.scan(1)
  expect tuner.previewed() == ([2, 3, 4], 100.0, 30.0)
  small = must_catch_up(edit tuner)
  expect (ids(small.runs), small.level) == ([2, 3, 4], 0)
  finish(edit tuner, small)
  tuner.scan(20)
  expect tuner.start_catch_up(ample) is none
  tuner.scan(1)
  expect tuner.previewed() == ([1, 4], 1050.0, 1030.0)
  whole = must_catch_up(edit tuner)
  expect (ids(whole.runs), whole.level) == ([1, 4], 2)
}

test "catch-up merges share the spare space, and a canceled one's runs keep their tolls" {
  var tuner = opened(List.filled(6, Size(1000)), Options { ..usual, spare_bytes: 5000 })
  tuner.scan(10)
  first = must_catch_up(edit tuner, 3000)
  second = must_catch_up(edit tuner, 3000)
  expect (ids(first.runs), ids(second.runs)) == ([1, 2, 3], [4, 5])
  expect tuner.start_catch_up(3000) is none
  tuner.scan(1)
  tuner.cancel_merge(first.id)
  expect tuner.previewed(3000) == ([1, 2, 3], 1100.0, 30.0)
}

test "an ordinary merge goes first, and its output has no toll" {
  var tuner = opened([1000, 1000, 1000], fixed(3))
  tuner.scan(10)
  tuner.add_run(Run { id: 4, bytes: 1000 })
  expect tuner.previewed() is none and tuner.start_catch_up(ample) is none
  ordinary = must_start(edit tuner)
  expect ids(ordinary.runs) == [1, 2, 3, 4]
  finish(edit tuner, ordinary)
  tuner.add_run(Run { id: 5, bytes: 1000 })
  expect tuner.start_catch_up(ample) is none
  tuner.scan(2)
  expect tuner.previewed() == ([4, 5], 100.0, 50.0)
  expect Int(must_catch_up(edit tuner).id) == Int(ordinary.id) + 1
}

test "a catch-up merge teaches the speed of merges, which sets the next price" {
  var tuner = opened([5000, 5000])
  tuner.observe(Operations { writes: 1_000_000 })
  tuner.observe(Operations { lookups: 51 })
  finish(edit tuner, must_catch_up(edit tuner, 10_000), time: 1ms)
  tuner.add_run(Run { id: 3, bytes: 1000 })
  tuner.scan(21)
  expect tuner.previewed() is none
  tuner.scan(2)
  expect tuner.previewed() == ([2, 3], 1150.0, 1100.0)
}

test "a catch-up merge is in its oldest run's level, even if a larger run put that one there" {
  var tuner = opened([1000, 1000, 100_000])
  tuner.scan(1)
  merge = must_catch_up(edit tuner)
  expect (ids(merge.runs), merge.level) == ([1, 2], 2)
}

test "a catch-up merge's output may bring an ordinary merge due" {
  var tuner = opened([9000, 9000, 9000, 4000, 4000], fixed(3))
  tuner.scan(2)
  merge = must_catch_up(edit tuner, 8000)
  expect tuner.start_merge() is none
  finish(edit tuner, merge)
  expect tuner.start_merge().map(next => ids(next.runs)) == [1, 2, 3, 5]
}

test "a catch-up merge uses no turn" {
  var tuner = opened([9000, 9000, 1000, 1000], fixed(2))
  tuner.scan(1)
  canceled = must_catch_up(edit tuner, 2000)
  expect (ids(canceled.runs), canceled.level) == ([3, 4], 0)
  tuner.cancel_merge(canceled.id)
  for bytes in [9000, 1000, 1000, 1000] { flush(edit tuner, bytes) }
  first = must_start(edit tuner)
  second = must_start(edit tuner)
  expect (ids(first.runs), first.level) == ([6, 7, 8], 0)
  expect (ids(second.runs), second.level) == ([1, 2, 3, 4, 5], 1)
}

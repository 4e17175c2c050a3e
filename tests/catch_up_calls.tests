// Checks catch-up merges as a store sees them. Unless times are reported, a run adds 2 us to a
// lookup and 50 us to a scan, and merging a byte takes 0.01 us.
import mergetuner { CatchUp, Merge, Operations, Options, Run, Tuner }

const ample = 1_000_000_000
const usual = Options { flush_bytes: 1000, spare_bytes: ample, half_life: 1000 }
const fixed_at_3 = Options { ..usual, lowest_limit: 3, highest_limit: 3 }

// The runs get the ids 1, 2, 3 and so on.
fn opened(sizes: [Size], options: Options = usual) -> Tuner {
  Tuner.open(options, List.filled_by(sizes.size, at => Run { id: at + 1, bytes: sizes[at] }))
}

fn Tuner.scan(edit self, scans: Size) { @observe(Operations { scans }) }

fn ids(runs: [Run]) -> List<Int> { runs.map(run => run.id) }

// Returns the ids of the runs, the saving and the price.
fn Tuner.previewed(self, offer: Size = ample) -> (List<Int>, F64, F64)? {
  CatchUp { runs, saving, price } = try @preview_catch_up(offer)
  (ids(runs), saving, price)
}

fn Tuner.must_catch_up(edit self, offer: Size = ample) -> Merge {
  @start_catch_up(offer) else panic("no merge was earned")
}

// The output is as large as the inputs, and keeps the oldest one's id.
fn Tuner.finish(edit self, merge: Merge, time: mergetuner.Elapsed? = none) {
  output = Run { id: merge.runs[0].id, bytes: merge.runs.sum(run => run.bytes) }
  @finish_merge(merge.id, output, time)
}

test "a merge is earned once reads have lost as much as it costs, and has to fit the offer" {
  var tuner = opened([5000, 5000])
  tuner.observe(Operations { writes: 1_000_000 })
  expect tuner.previewed() is none
  tuner.observe(Operations { lookups: 49 })
  expect tuner.previewed() is none
  tuner.observe(Operations { lookups: 1 })
  expect tuner.previewed() == ([1, 2], 100.0, 100.0)
  tuner.observe(Operations { lookups: 1 })
  expect tuner.previewed(9999) is none
  for _ in 0..2 { expect tuner.previewed(10_000) == ([1, 2], 102.0, 100.0) }
  expect tuner.start_catch_up(9999) is none and tuner.reserved_bytes() == 0
  expect ids(tuner.must_catch_up(10_000).runs) == [1, 2] and tuner.reserved_bytes() == 10_000
}

test "a read's toll is what a run is believed to add, once its own report has been learned from" {
  var tuner = opened([5000, 5000])
  tuner.observe(Operations { scans: 10, scan_time: 100us })
  expect tuner.previewed() is none
  tuner.observe(Operations { scans: 11, scan_time: 110us })
  expect tuner.previewed() == ([1, 2], 105.0, 100.0)
}

test "tolls don't fade" {
  var tuner = opened([5000, 5000])
  tuner.scan(2)
  tuner.observe(Operations { writes: 1_000_000 })
  expect tuner.previewed() == ([1, 2], 100.0, 100.0)
}

test "a run that gains just what it costs is taken, whatever the sizes" {
  for bytes in 1..200 {
    var tuner = opened([100, 100], Options { ..usual, lowest_limit: 8 })
    tuner.scan(1)
    for id in 3..6 { tuner.add_run(Run { id, bytes: 200 * bytes }) }
    tuner.observe(Operations { lookups: bytes })
    expect tuner.preview_catch_up(ample)?.runs == tuner.runs()
  }
}

test "a blocked level doesn't hold up a catch-up merge" {
  var tuner = opened([9000, 9000, 9000], Options { ..fixed_at_3, spare_bytes: 5000 })
  for id, bytes in [9000, 1000, 1000] { tuner.add_run(Run { id: 4 + id, bytes }) }
  tuner.scan(1)
  expect tuner.levels()[1].is_blocked and tuner.previewed() == ([5, 6], 50.0, 20.0)
}

test "a store of fewer than two runs has no catch-up merge" {
  var tuner = opened(List.filled(each(0, 1), Size(0)))
  tuner.observe(Operations { scans: 1000, scan_time: 1s })
  expect tuner.previewed() is none
}

test "small runs are caught up first, and a large one once it has been paid for" {
  var tuner = opened([100_000, 1000, 1000, 1000])
  tuner.scan(1)
  expect tuner.previewed() == ([2, 3, 4], 100.0, 30.0)
  small = tuner.must_catch_up()
  expect (ids(small.runs), small.level) == ([2, 3, 4], 0)
  tuner.finish(small)
  tuner.scan(20)
  expect tuner.start_catch_up(ample) is none
  tuner.scan(1)
  expect tuner.previewed() == ([1, 2], 1050.0, 1030.0)
  whole = tuner.must_catch_up()
  expect (ids(whole.runs), whole.level) == ([1, 2], 2)
}

test "catch-up merges share the spare space, and a canceled one's runs keep their tolls" {
  var tuner = opened(List.filled(6, Size(1000)), Options { ..usual, spare_bytes: 5000 })
  tuner.scan(10)
  first = tuner.must_catch_up(3000)
  second = tuner.must_catch_up(3000)
  expect (ids(first.runs), ids(second.runs)) == ([1, 2, 3], [4, 5])
  expect tuner.start_catch_up(3000) is none
  tuner.scan(1)
  tuner.cancel_merge(first.id)
  expect tuner.previewed(3000) == ([1, 2, 3], 1100.0, 30.0)
}

test "an ordinary merge goes first, and its output has no toll" {
  var tuner = opened([1000, 1000, 1000], fixed_at_3)
  tuner.scan(10)
  tuner.add_run(Run { id: 4, bytes: 1000 })
  expect tuner.previewed() is none and tuner.start_catch_up(ample) is none
  ordinary = tuner.start_merge() else panic("no merge was due")
  expect ids(ordinary.runs) == [1, 2, 3, 4]
  tuner.finish(ordinary)
  tuner.add_run(Run { id: 5, bytes: 1000 })
  expect tuner.start_catch_up(ample) is none
  tuner.scan(2)
  expect tuner.previewed() == ([1, 5], 100.0, 50.0)
  expect Int(tuner.must_catch_up().id) == Int(ordinary.id) + 1
}

test "a catch-up merge teaches the speed of merges, which sets the next price" {
  var tuner = opened([5000, 5000])
  tuner.observe(Operations { writes: 1_000_000 })
  tuner.observe(Operations { lookups: 51 })
  tuner.finish(tuner.must_catch_up(10_000), 1ms)
  tuner.add_run(Run { id: 3, bytes: 1000 })
  tuner.scan(21)
  expect tuner.previewed() is none
  tuner.scan(2)
  expect tuner.previewed() == ([1, 3], 1150.0, 1100.0)
}

test "a catch-up merge is in its oldest run's level, even if a larger run put that one there" {
  var tuner = opened([1000, 1000, 100_000])
  tuner.scan(1)
  merge = tuner.must_catch_up()
  expect (ids(merge.runs), merge.level) == ([1, 2], 2)
}

test "a catch-up merge's output may bring an ordinary merge due" {
  var tuner = opened([9000, 9000, 9000, 4000, 4000], fixed_at_3)
  tuner.scan(2)
  merge = tuner.must_catch_up(8000)
  expect tuner.start_merge() is none
  tuner.finish(merge)
  expect tuner.start_merge().map(next => ids(next.runs)) == [1, 2, 3, 4]
}

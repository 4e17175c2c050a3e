// Checks catch-up merges as a store sees them. Unless times are reported, a run adds 2 us to a
// lookup and 50 us to a scan, and merging a byte takes 0.01 us.
import mergetuner { CatchUp, Operations, Options, Run, Tuner }

const ample = 1_000_000_000
const usual = Options { flush_bytes: 1000, spare_bytes: ample, half_life: 1000 }
const fixed_at_3 = Options { ..usual, lowest_limit: 3, highest_limit: 3 }

// The runs get the ids 1, 2, 3 and so on.
fn opened(sizes: [Size], options: Options = usual) -> Tuner {
  Tuner.open(options, List.filled_by(sizes.size, at => Run { id: at + 1, bytes: sizes[at] }))
}

fn Tuner.scan(edit self, scans: Size) { @observe(Operations { scans }) }

fn ids(runs: [Run]) -> List<Int> { runs.map(run => run.id) }

// Returns the ids of the runs, the saving and the price.
fn Tuner.previewed(self, offer: Size = ample) -> (List<Int>, F64, F64)? {
  CatchUp { runs, saving, price } = try @preview_catch_up(offer)
  (ids(runs), saving, price)
}

test "a merge is earned once reads have lost as much as it costs, and has to fit the offer" {
  var tuner = opened([5000, 5000])
  tuner.observe(Operations { writes: 1_000_000 })
  expect tuner.previewed() is none
  tuner.observe(Operations { lookups: 49 })
  expect tuner.previewed() is none
  tuner.observe(Operations { lookups: 1 })
  expect tuner.previewed() == ([1, 2], 100.0, 100.0)
  tuner.observe(Operations { lookups: 1 })
  expect tuner.previewed(9999) is none
  for _ in 0..2 { expect tuner.previewed(10_000) == ([1, 2], 102.0, 100.0) }
}

test "a read's toll is what a run is believed to add, once its own report has been learned from" {
  var tuner = opened([5000, 5000])
  tuner.observe(Operations { scans: 10, scan_time: 100us })
  expect tuner.previewed() is none
  tuner.observe(Operations { scans: 11, scan_time: 110us })
  expect tuner.previewed() == ([1, 2], 105.0, 100.0)
}

test "tolls don't fade" {
  var tuner = opened([5000, 5000])
  tuner.scan(2)
  tuner.observe(Operations { writes: 1_000_000 })
  expect tuner.previewed() == ([1, 2], 100.0, 100.0)
}

test "a run that gains just what it costs is taken, whatever the sizes" {
  for bytes in 1..200 {
    var tuner = opened([100, 100], Options { ..usual, lowest_limit: 8 })
    tuner.scan(1)
    for id in 3..6 { tuner.add_run(Run { id, bytes: 200 * bytes }) }
    tuner.observe(Operations { lookups: bytes })
    expect tuner.preview_catch_up(ample)?.runs == tuner.runs()
  }
}

test "a blocked level doesn't hold up a catch-up merge" {
  var tuner = opened([9000, 9000, 9000], Options { ..fixed_at_3, spare_bytes: 5000 })
  for id, bytes in [9000, 1000, 1000] { tuner.add_run(Run { id: 4 + id, bytes }) }
  tuner.scan(1)
  expect tuner.levels()[1].is_blocked and tuner.previewed() == ([5, 6], 50.0, 20.0)
}

test "a store of fewer than two runs has no catch-up merge" {
  var tuner = opened(List.filled(each(0, 1), Size(0)))
  tuner.observe(Operations { scans: 1000, scan_time: 1s })
  expect tuner.previewed() is none
}

// Checks that limits follow their targets in a store that drops its runs, as when they expire.
import mergetuner { Operations, Options, Tuner }
import ./helpers { ample, fixed, flush, opened }

const flush_bytes: Size = 4_000_000
const large_flushes = Options { flush_bytes, spare_bytes: ample }
const writing = Operations { writes: 40_000 }

fn Tuner.limit(self) -> Size { @levels()[0].limit }

// The runs have the ids 1 to 7.
fn after_seven_flushes(scans: Size) -> Tuner {
  var tuner = Tuner.new(large_flushes)
  for _ in 0..7 {
    tuner.observe(writing)
    flush(edit tuner, flush_bytes)
  }

  tuner.observe(Operations { ..writing, scans })
  tuner
}

test "a store that drops its oldest run before each flush moves toward its target" {
  var tuner = after_seven_flushes(scans: 1_000_000)
  expect tuner.limit() == 7 and tuner.levels()[0].target == 1
  expect tuner.remove_run(99) fails :unknown_run(99)
  expect tuner.limit() == 7
  tuner.remove_run(1)
  expect tuner.limit() == 6 and tuner.start_merge() is none
  flush(edit tuner, flush_bytes)
  expect tuner.start_merge()?.runs == tuner.runs() and tuner.runs().size == 7
}

test "with no scans, it keeps its limit and has no merge" {
  var tuner = after_seven_flushes(scans: 0)
  for id in 1..=100 {
    tuner.observe(writing)
    tuner.remove_run(id)
    expect tuner.limit() == 7 and tuner.start_merge() is none
    flush(edit tuner, flush_bytes)
    expect tuner.limit() == 7 and tuner.start_merge() is none
  }
}

test "an opened store's limit falls with a removal, but it takes a flush to start the merge" {
  var tuner = opened(List.filled(100, flush_bytes), fixed(2, large_flushes))
  tuner.remove_run(1)
  expect tuner.limit() == 99 and tuner.start_merge() is none
  flush(edit tuner, flush_bytes)
  expect tuner.start_merge()?.runs == tuner.runs() and tuner.runs().size == 100
}

test "a store that flushes and then drops a run is back within its limit, unless it asks between" {
  var tuner = after_seven_flushes(scans: 1_000_000)
  for id in 1..=20 {
    flush(edit tuner, flush_bytes)
    var asking = copy tuner
    expect asking.start_merge() is not none
    tuner.remove_run(id)
    expect tuner.limit() == 7 and tuner.start_merge() is none
  }
}

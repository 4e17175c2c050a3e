// Checks that limits follow their targets in a store that drops its runs, as when they expire.
import mergetuner { Operations, Options, Run, Tuner }

const flush_bytes = 4_000_000
const usual = Options { flush_bytes, spare_bytes: 1_000_000_000_000 }
const writing = Operations { writes: 40_000 }

fn Tuner.flush(edit self, id: Int) { @add_run(Run { id, bytes: flush_bytes }) }
fn Tuner.limit(self) -> Size { @levels()[0].limit }

// The runs have the ids 0 to 6.
fn after_seven_flushes(scans: Size) -> Tuner {
  var tuner = Tuner.new(usual)
  for id in 0..7 {
    tuner.observe(writing)
    tuner.flush(id)
  }

  tuner.observe(Operations { ..writing, scans })
  tuner
}

test "a store that drops its oldest run before each flush moves toward its target" {
  var tuner = after_seven_flushes(scans: 1_000_000)
  expect tuner.limit() == 7 and tuner.levels()[0].target == 1
  expect tuner.remove_run(99) fails :unknown_run(99)
  expect tuner.limit() == 7
  tuner.remove_run(0)
  expect tuner.limit() == 6 and tuner.start_merge() is none
  tuner.flush(7)
  expect tuner.start_merge()?.runs == tuner.runs() and tuner.runs().size == 7
}

test "with no scans, it keeps its limit and has no merge" {
  var tuner = after_seven_flushes(scans: 0)
  for id in 0..100 {
    tuner.observe(writing)
    tuner.remove_run(id)
    expect tuner.limit() == 7 and tuner.start_merge() is none
    tuner.flush(id + 7)
    expect tuner.limit() == 7 and tuner.start_merge() is none
  }
}

test "an opened store's limit falls with a removal, but it takes a flush to start the merge" {
  existing = List.filled_by(100, id => Run { id, bytes: flush_bytes })
  var tuner = Tuner.open(Options { ..usual, lowest_limit: 2, highest_limit: 2 }, existing)
  tuner.remove_run(0)
  expect tuner.limit() == 99 and tuner.start_merge() is none
  tuner.flush(100)
  expect tuner.start_merge()?.runs == tuner.runs() and tuner.runs().size == 100
}

test "a store that flushes and then drops a run is back within its limit, unless it asks between" {
  var tuner = after_seven_flushes(scans: 1_000_000)
  for id in 0..20 {
    tuner.flush(id + 7)
    var asking = copy tuner
    expect asking.start_merge() is not none
    tuner.remove_run(id)
    expect tuner.limit() == 7 and tuner.start_merge() is none
  }
}

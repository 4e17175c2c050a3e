import system { FakeLog, FakeStdout }

test "over the demo's phases, tuned limits beat every fixed one" {
  set_time_limit(120s)
  var tuned = Store.new(default_options), fixed = with_fixed_limit(each(1..=8))
  var saved = 0.0
  for phase in Phase.all {
    saved += fixed.work(phase.workload, flushes_per_phase).total()
    saved -= tuned.work(phase.workload, flushes_per_phase).total()
  }

  expect saved > 0.0
}

test "the demo prints the totals that README.md shows" {
  var stdout = FakeStdout.new()
  code = with Console = edit stdout, Log = FakeLog.new() { main() }
  expect code == 0
  expect stdout.out.utf8_lossy().lines().has("total       46.59 s  49.12 s  39.96 s")
}

import system { FakeLog, FakeStdout }

test "over the demo's phases with writes, tuned limits beat every fixed one" {
  set_time_limit(120s)
  var tuned = Store.new(default_options), fixed = with_fixed_limit(each(1..=8))
  var saved = 0.0
  for phase in [Phase.loading, :serving, :reporting, :reloading] {
    saved += fixed.work(phase.workload, flushes_per_phase).total()
    saved -= tuned.work(phase.workload, flushes_per_phase).total()
  }

  expect saved > 0.0
}

test "with the phase of reads alone too, tuned limits and catch-up merges beat every fixed limit" {
  set_time_limit(120s)
  var asking = with_catch_up(), fixed = with_fixed_limit(each(1..=8))
  var saved = 0.0
  for phase in Phase.all {
    saved += fixed.work(phase.workload, flushes_per_phase).total()
    saved -= asking.work(phase.workload, flushes_per_phase).total()
  }

  expect saved > 0.0 and asking.tuner.runs().size == 1
}

test "the demo prints the totals that README.md shows" {
  var stdout = FakeStdout.new()
  code = with Console = edit stdout, Log = FakeLog.new() { main() }
  expect code == 0
  printed = stdout.out.utf8_lossy()
  expect printed.lines().has("reading     28.51 s  45.75 s  39.55 s  28.75 s   [1, 1, 1, 1]")
  expect printed.lines().has("total       75.10 s  94.87 s  79.51 s  68.87 s")
}

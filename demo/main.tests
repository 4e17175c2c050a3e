test "over the demo's phases, tuned limits beat every fixed one" {
  set_time_limit(120s)
  var tuned = Store.new(default_options), fixed = with_fixed_limit(each(1..=8))
  var saved = 0.0
  for phase in Phase.all {
    saved += fixed.work(phase.workload, flushes_per_phase).total()
    saved -= tuned.work(phase.workload, flushes_per_phase).total()
  }

  expect saved > 0.0
}

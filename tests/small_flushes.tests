// A store that flushes on a timer makes far smaller runs than usual once its writes ease off.
import mergetuner { Operations, Options, Run, Tuner }
import ./helpers { bytes_read, fixed, work }

const usual_flush = Options { flush_bytes: 64_000_000, spare_bytes: 1 << 40 }

// Returns the microseconds that merges and runs cost, at the rates that the tuner guesses, over
// almost enough flushes to fill level 0.
fn avoidable_time(options: Options) -> F64 {
  var tuner = Tuner.new(options), time = 0.0
  for _ in 0..3999 {
    time += 5000.0 * 50.0 * F64(tuner.runs().size)
    merges = work(edit tuner, Operations { writes: 1280, scans: 5000 }, 1, bytes: 128_000)
    time += 0.01 * F64(bytes_read(merges))
  }

  time
}

test "the tuner is within 15% of the best fixed limit with flushes of 1/500 of the usual size" {
  set_time_limit(120s)
  tuned = avoidable_time(usual_flush)
  for limit in 1..=8 {
    expect tuned <= 1.15 * avoidable_time(fixed(limit, usual_flush))
  }
}

// planner.tests measures the 40.4, by putting the 50,000 flushes through a schedule.
test "the forecast of rewriting is near the truth with 50,000 flushes to a level" {
  var tuner = Tuner.new(fixed(7, Options { ..usual_flush, flush_bytes: 625_000 }))
  tuner.add_run(Run { id: 0, bytes: 100 })
  expect 0.4 * 40.4 <= tuner.forecast().tuned.rewrites <= 2.0 * 40.4
}

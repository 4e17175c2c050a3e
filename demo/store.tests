// Checks the tuner's choices and forecasts against what the toy store really spends.

// Enough for three levels, before anything is measured.
const warm_up = 300
const measured = 1200

fn warmed_up(options: Options, workload: Workload) -> Store {
  var store = Store.new(options)
  _ = store.work(workload, warm_up)
  store
}

// Leaves out the fixed part of each read, which no policy can save, and which would hide a bad one.
fn avoidable_time(options: Options, workload: Workload) -> F64 {
  var store = warmed_up(options, workload)
  fixed = F64(measured * (workload.lookups * 80 + workload.scans * 400))
  store.work(workload, measured).total() - fixed
}

fn is_within(predicted: F64, actual: F64, share: F64) -> Bool {
  (predicted - actual).abs() <= share * actual
}

test "the tuner is within 15% of the best fixed limit, whatever the mix" {
  set_time_limit(120s)
  (lookups, scans) = each((0, 0), (40, 0), (10, 60))
  workload = Workload { lookups, scans, keys: each(2000, 1_000_000_000) }
  tuned = avoidable_time(default_options, workload)
  for limit in 1..=8 {
    fixed = Options { ..default_options, lowest_limit: limit, highest_limit: limit }
    expect tuned <= 1.15 * avoidable_time(fixed, workload)
  }
}

test "the forecast is near what a store of steady size goes on to spend" {
  workload = Workload { lookups: each(10, 150), scans: each(1, 60), keys: each(2000, 8000) }
  var store = warmed_up(default_options, workload)
  predicted = store.tuner.forecast().tuned
  spent = store.work(workload, measured)
  expect is_within(predicted.write, spent.merging / F64(spent.writes), 0.2)
  expect is_within(predicted.lookup, spent.lookups / F64(measured * workload.lookups), 0.05)
  expect is_within(predicted.scan, spent.scans / F64(measured * workload.scans), 0.05)
}

test "the cost of a read now is learned through the noise" {
  now = warmed_up(default_options, Workload { lookups: 10, scans: 10 }).tuner.forecast().now
  expect is_within(now.lookup, 80.0 + 3.0 * now.runs, 0.05)
  expect is_within(now.scan, 400.0 + 20.0 * now.runs, 0.05)
}

// Checks the tuner's choices and forecasts against what the toy store really spends.
import ../tests/helpers { fixed }

// Enough for three levels, before anything is measured.
const warm_up = 300
const measured = 1200

fn warmed_up(options: Options, workload: Workload) -> Store {
  var store = Store.new(options)
  _ = store.work(workload, warm_up)
  store
}

// Leaves out the fixed part of each read, which no policy can save, and which would hide a bad one.
fn avoidable_time(options: Options, workload: Workload) -> F64 {
  var store = warmed_up(options, workload)
  unavoidable = F64(measured * (workload.lookups * 80 + workload.scans * 400))
  store.work(workload, measured).total() - unavoidable
}

fn is_within(predicted: F64, actual: F64, share: F64) -> Bool {
  (predicted - actual).abs() <= share * actual
}

test "the tuner is within 15% of the best fixed limit, whatever the mix" {
  set_time_limit(120s)
  (lookups, scans) = each((0, 0), (40, 0), (10, 60))
  workload = Workload { lookups, scans, keys: each(2000, 1_000_000_000) }
  tuned = avoidable_time(default_options, workload)
  for limit in 1..=8 {
    expect tuned <= 1.15 * avoidable_time(fixed(limit, default_options), workload)
  }
}

test "the forecast is near what a store of steady size goes on to spend" {
  workload = Workload { lookups: each(10, 150), scans: each(1, 60), keys: each(2000, 8000) }
  var store = warmed_up(default_options, workload)
  predicted = store.tuner.forecast().tuned
  spent = store.work(workload, measured)
  expect is_within(predicted.write, spent.merging / F64(spent.writes), 0.2)
  expect is_within(predicted.lookup, spent.lookups / F64(measured * workload.lookups), 0.05)
  expect is_within(predicted.scan, spent.scans / F64(measured * workload.scans), 0.05)
}

test "the cost of a read now is learned through the noise" {
  now = warmed_up(default_options, Workload { lookups: 10, scans: 10 }).tuner.forecast().now
  expect is_within(now.lookup, 80.0 + 3.0 * now.runs, 0.05)
  expect is_within(now.scan, 400.0 + 20.0 * now.runs, 0.05)
}

// Ways in which a store can differ from the one that the planner imagines, and how much more than
// the best fixed limit the tuner may then cost. Tight space is too little to merge level 2. Scarce
// space holds just two runs of level 1, so a limit whose runs are a little larger happens to escape
// that level's merges altogether. The planner assumes that merges have room, and doesn't see that.
table Condition  | flushes: Flushes | merge_pace: Pace? | spare_bytes: Size | margin: F64 {
  uneven_flushes | :uneven          | none              | 1_000_000_000     | 0.15
  bursty_flushes | :bursty          | none              | 1_000_000_000     | 0.15
  small_flushes  | :small           | none              | 1_000_000_000     | 0.15
  large_flushes  | :large           | none              | 1_000_000_000     | 0.15
  slow_merges    | :even            | 20_000            | 1_000_000_000     | 0.15
  tight_space    | :even            | none              | 1_000_000         | 0.15
  scarce_space   | :even            | none              | 200_000           | 0.35
  all_at_once    | :uneven          | 20_000            | 1_000_000         | 0.15
}

fn Condition.options(self) -> Options { Options { ..default_options, spare_bytes: @spare_bytes } }

fn Condition.workload(self, lookups: Size, scans: Size) -> Workload {
  Workload { lookups, scans, flushes: @flushes, merge_pace: @merge_pace }
}

// The avoidable time so far, added up after every hundred flushes. A single total would turn on
// whether one merge of the top level fell just before the end or just after.
fn running_avoidable_time(options: Options, workload: Workload) -> F64 {
  var store = warmed_up(options, workload), so_far = 0.0, total = 0.0
  unavoidable = F64(100 * (workload.lookups * 80 + workload.scans * 400))
  for _ in 0..measured / 100 {
    so_far += store.work(workload, 100).total() - unavoidable
    total += so_far
  }

  total
}

fn against_best_fixed_limit(options: Options, workload: Workload) -> F64 {
  var best = F64.infinity()
  for limit in 1..=8 {
    best = min(best, running_avoidable_time(fixed(limit, options), workload))
  }

  running_avoidable_time(options, workload) / best
}

// Returns the mean number of runs, and the time spent merging for each write.
fn runs_and_merging(options: Options, workload: Workload) -> (F64, F64) {
  var store = warmed_up(options, workload), runs = 0, merging = 0.0, writes = 0
  for _ in 0..measured {
    spent = store.work(workload, 1)
    runs += store.tuner.runs().size
    merging += spent.merging
    writes += spent.writes
  }

  (F64(runs) / F64(measured), merging / F64(writes))
}

test "the tuner is near the best fixed limit, whatever the flushes, the space and the merges" {
  set_time_limit(120s)
  condition = each(Condition.all)
  (lookups, scans) = each((0, 0), (40, 0), (10, 60))
  workload = Workload { ..condition.workload(lookups, scans), keys: each(8000, 1_000_000_000) }
  expect against_best_fixed_limit(condition.options(), workload) <= 1.0 + condition.margin
}

test "in each condition, more reads mean fewer runs and more writes mean less rewriting" {
  set_time_limit(120s)
  condition = each(Condition.all)
  (writing_runs, writing_cost) = runs_and_merging(condition.options(), condition.workload(0, 0))
  (reading_runs, reading_cost) = runs_and_merging(condition.options(), condition.workload(10, 60))
  expect reading_runs < writing_runs and writing_cost < 0.6 * reading_cost
}

test "in each condition, the targets follow the workload down and up again" {
  condition = each(Condition.all)
  var store = warmed_up(condition.options(), condition.workload(0, 0))
  _ = store.work(condition.workload(0, 1000), warm_up)
  expect store.tuner.levels().all(level => level.target == 1)
  _ = store.work(condition.workload(0, 0), measured)
  expect store.tuner.levels().all(level => level.target >= 7 and level.limit >= 7)
}

test "slow merges overlap, and tight space blocks a level" {
  var slow = Store.new(default_options), most_at_once = 0
  for _ in 0..measured {
    _ = slow.work(Condition.slow_merges.workload(0, 0), 1)
    most_at_once = max(most_at_once, slow.running.size)
  }

  expect most_at_once >= 3
  var tight = Store.new(Condition.tight_space.options())
  _ = tight.work(Condition.tight_space.workload(0, 0), measured)
  expect tight.tuner.levels().map(level => level.is_blocked) == [false, false, true]
}

test "the tuner is within 25% of the best fixed limit at other fanouts" {
  set_time_limit(120s)
  options = Options { ..default_options, fanout: each(2, 4, 16) }
  (lookups, scans) = each((0, 0), (40, 0), (10, 60))
  workload = Workload { lookups, scans, flushes: each(:even, :uneven, :large) }
  expect against_best_fixed_limit(options, workload) <= 1.25
}

test "a limit comes down even if every write goes to a few hot keys" {
  var store = Store.new(default_options)
  _ = store.work(Workload { lookups: 0, scans: 0 }, each(1..8))
  _ = store.work(Workload { lookups: 0, scans: 0, keys: 10 }, 20)
  _ = store.work(Workload { lookups: 0, scans: 1000, keys: 10 }, 20)
  expect store.tuner.levels().map(level => (level.runs, level.limit, level.target)) == [(1, 1, 1)]
}

test "a limit comes down under hot keys even if a flush arrives during every merge" {
  var store = Store.new(default_options)
  _ = store.work(Workload { lookups: 0, scans: 0 }, 5)
  _ = store.work(Workload { lookups: 0, scans: 0, keys: 10, merge_pace: 4000 }, 20)
  _ = store.work(Workload { lookups: 0, scans: 1000, keys: 10, merge_pace: 4000 }, 100)
  expect store.tuner.runs().count(run => run.bytes > 2000) == 1
}

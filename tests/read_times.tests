// Checks what a store's timed reads make the tuner believe that a run costs.
import mergetuner { CatchUp, Costs, Operations, Options, Run, Tuner }
import ./helpers { ample, finish, fixed, flush, is_about, must_catch_up, must_start, opened }

const flush_bytes: Size = 4_000_000
const large_flushes = Options { flush_bytes, spare_bytes: ample }

// The least that a run may be believed to add, in microseconds.
table Kind | least: F64 {
  lookup   | 0.02
  scan     | 0.5
}

fn Kind.reads(self, count: Size, time: mergetuner.Elapsed? = none) -> Operations {
  match self {
    :lookup => Operations { lookups: count, lookup_time: time }
    :scan => Operations { scans: count, scan_time: time }
  }
}

fn Kind.cost_in(self, costs: Costs) -> F64 {
  match self {
    :lookup => costs.lookup
    :scan => costs.scan
  }
}

fn Tuner.time_reads(edit self, kind: Kind, reads: Size, micros_each: Size) {
  @observe(kind.reads(reads, 1us * (reads * micros_each)))
}

fn Tuner.must_preview(self) -> CatchUp {
  @preview_catch_up(ample) else panic("no merge was earned")
}

test "one slow report doesn't stop catch-up merges for good" {
  var tuner = Tuner.new(large_flushes)
  for id in 1..=7 {
    tuner.observe(Operations { writes: 40_000 })
    tuner.add_run(Run { id, bytes: flush_bytes })
    tuner.time_reads(:scan, 100, 100 + 50 * id + if id == 1 { 1000 } else { 0 })
  }

  expect tuner.preview_catch_up(ample) is none
  tuner.time_reads(:scan, 1_000_000, 450)
  expect tuner.preview_catch_up(ample)?.runs == tuner.runs()
  CatchUp { saving, price, .. } = tuner.must_preview()
  expect price == 280_000.0 and 3_000_000.0 <= saving <= 3_010_000.0
  expect tuner.levels()[0].target < 7
}

test "the runs together never account for more than all of a read's time" {
  var tuner = opened(List.filled(10, Size(1000)))
  tuner.time_reads(:scan, 1000, 1)
  expect tuner.must_preview() == CatchUp { runs: tuner.runs(), saving: 900.0, price: 100.0 }
}

// No ordinary merge comes due in a store of up to eight runs.
const fixed_at_8 = fixed(8)

type FewRuns = Size where 1 <= it <= 6
type Reads = Size where 1 <= it <= 1_000_000_000

data Timed { runs: FewRuns, reads: Reads, micros_each: u16 }

fn Tuner.set_runs(edit self, runs: FewRuns) {
  for id in @runs().size..runs { @add_run(Run { id, bytes: 1000 }) }
  for id in runs..@runs().size { @remove_run(id) }
}

// Finds what a run is believed to add from the toll of one read, and checks that the forecast
// agrees. Only the two empty runs fit in an offer of nothing.
fn Tuner.belief(self, kind: Kind) -> F64 {
  var probe = copy self
  for id in [-1, -2] { probe.add_run(Run { id, bytes: 0 }) }
  probe.observe(kind.reads(1))
  toll = probe.preview_catch_up(0)?.saving else 0.0
  added = kind.cost_in(probe.forecast().now) - kind.cost_in(@forecast().now)
  expect is_about(added, 2.0 * toll)
  toll
}

type History = List<Timed> where it.size <= 12

test "whatever the times, a run is never believed to be free, or to cost more than its share" (
  kind: Kind,
  history: History,
) {
  var tuner = Tuner.new(fixed_at_8), least = kind.least, most = 0.0
  for timed in history {
    tuner.set_runs(timed.runs)
    tuner.time_reads(kind, timed.reads, timed.micros_each)
    share = F64(timed.micros_each) / F64(timed.runs)
    least = min(least, share)
    most = max(most, share)
    expect least - 0.000_001 < tuner.belief(kind) < most + 0.000_001
  }
}

test "reads that get faster with more runs leave each run at a hundredth of the guess" {
  kind = each(Kind.all)
  var tuner = Tuner.new(fixed_at_8)
  for runs in 1..=3 {
    tuner.set_runs(runs)
    tuner.time_reads(kind, 100, 500 - 100 * runs)
  }

  expect tuner.belief(kind) == kind.least
}

test "the latest reads only count at once past twenty times the weight" {
  (scans, per_run) = each((146, "10.00"), (147, "19.51"))
  var tuner = Tuner.new(fixed_at_8)
  for (runs, reads, micros_each) in [(1, 100, 110), (2, 100, 120), (6, scans, 200)] {
    while tuner.runs().size < runs { flush(edit tuner) }
    tuner.time_reads(:scan, reads, micros_each)
  }

  before = tuner.forecast().now.scan
  flush(edit tuner)
  expect (tuner.forecast().now.scan - before).to_fixed(2) == per_run
}

fn Tuner.catch_up_to_one_run(edit self) {
  finish(edit self, must_catch_up(edit self))
  expect @runs().size == 1
}

fn Tuner.forecasts(self, kind: Kind, micros: Int, share: F64 = 0.01) -> Bool {
  (kind.cost_in(@forecast().now) / F64(micros) - 1.0).abs() <= share
}

test "after an opened store's first merge, a read is forecast at what it has been taking" {
  kind = each(Kind.all)
  (before, after) = each((800, 420), (100_100, 5100))
  var tuner = opened(List.filled(20, flush_bytes), large_flushes)
  tuner.time_reads(kind, 1_000_000, before)
  tuner.catch_up_to_one_run()
  tuner.time_reads(kind, 100_000, after)
  expect tuner.forecasts(kind, after)
}

test "a few misleading reads before a merge don't spoil the forecast after it" {
  kind = each(Kind.all)
  var tuner = opened(List.filled(19, flush_bytes), fixed(20, large_flushes))
  tuner.time_reads(kind, 10, each(700, 900))
  tuner.add_run(Run { id: 20, bytes: flush_bytes })
  tuner.time_reads(kind, 1_000_000, 800)
  tuner.observe(kind.reads(100_000_000))  // These earn the merge, however little a run costs.
  tuner.catch_up_to_one_run()
  for _ in 0..100 { tuner.time_reads(kind, 1000, 420) }
  expect tuner.forecasts(kind, 420)
}

data Batch { runs: FewRuns, reads: Reads }

type Batches = List<Batch> where it.size <= 12

test "reads that are timed exactly at any two numbers of runs give a run's exact cost" (
  kind: Kind,
  fixed_micros: u8,
  extra_per_run: u8,
  batches: Batches,
) {
  per_run = 1 + Int(extra_per_run)
  var tuner = Tuner.new(fixed_at_8)
  for at, batch in batches {
    micros = Int(fixed_micros) + per_run * batch.runs
    tuner.set_runs(batch.runs)
    tuner.time_reads(kind, batch.reads, micros)
    if batches[..at].any(earlier => earlier.runs != batch.runs) {
      expect is_about(tuner.belief(kind), F64(per_run)) and tuner.forecasts(kind, micros)
    }
  }
}

test "a few misleading reads during an ordinary merge don't spoil the forecast after it" {
  var tuner = opened(List.filled(20, flush_bytes), large_flushes)
  tuner.time_reads(:scan, 1_000_000, 800)
  tuner.add_run(Run { id: 21, bytes: flush_bytes })
  merge = must_start(edit tuner)
  tuner.time_reads(:scan, 10, each(780, 860))
  finish(edit tuner, merge)
  tuner.time_reads(:scan, 1_000_000, 420)
  expect tuner.runs().size == 1 and tuner.forecasts(:scan, 420, share: 0.05)
}

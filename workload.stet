// Measures what the store is being asked to do, and what its reads cost. Times are in microseconds.

// The number of operations after which an earlier one counts half as much.
pub type HalfLife = Size where it >= 1

// The share of recent operations that was of each kind. The shares add up to 1.
pub data Mix { writes: F64, lookups: F64, scans: F64 }

// A measured amount for each unit of something, in which older samples count for less.
pub type Rate { amount: F64 = 0.0, units: F64 = 0.0 }

pub fn Rate.new() -> Rate { Rate {} }

// Adds a sample, and leaves the earlier ones with the share `kept` of their weight. A sample of no
// units says nothing about the rate.
pub fn Rate.add(edit self, amount: F64, units: F64, kept: F64) {
  if units <= 0.0 { return }
  @amount = @amount * kept + amount
  @units = @units * kept + units
}

// How much the samples count for, in all.
fn Rate.weight(self) -> F64 { @units }

pub fn Rate.value(self) -> F64? {
  if @units > 0.0 { @amount / @units } else { none }
}

// Adds a value that held for this many operations. The result is the same however those operations
// are split into reports.
pub fn Rate.add_steady(edit self, value: F64, operations: Int, half_life: HalfLife) {
  // This is 1 - 2^-x, in a form that doesn't round to 0 when x is tiny.
  weight = -(F64(operations) / F64(half_life) * 0.5.ln()).expm1()
  @add(value * weight, weight, 1.0 - weight)
}

pub type MixMeter { half_life: HalfLife, writes: Rate, lookups: Rate, scans: Rate }

pub fn MixMeter.new(half_life: HalfLife) -> MixMeter {
  MixMeter { half_life, writes: Rate(), lookups: Rate(), scans: Rate() }
}

pub fn MixMeter.add(edit self, writes: Size, lookups: Size, scans: Size) {
  total = writes + lookups + scans
  if total == 0 { return }
  @writes.add_steady(F64(writes) / F64(total), total, @half_life)
  @lookups.add_steady(F64(lookups) / F64(total), total, @half_life)
  @scans.add_steady(F64(scans) / F64(total), total, @half_life)
}

// Until something is reported, the store is taken to be only written to. That's the safer guess,
// since a merge that was put off can still be done, and one that was wasted can't be undone.
pub fn MixMeter.mix(self) -> Mix {
  Mix {
    writes: @writes.value() else 1.0,
    lookups: @lookups.value() else 0.0,
    scans: @scans.value() else 0.0,
  }
}

// What one read costs. Only the part for each run can be saved by merging, so a long scan or a slow
// disk behind good filters is no reason to merge more.
pub data ReadCost { fixed: F64, per_run: F64 }

pub fn ReadCost.with_runs(self, runs: F64) -> F64 { @fixed + @per_run * runs }

// The reads that were timed while the store had one number of runs.
data Stint { runs: Size, reads: F64, time: F64 }

// Measures the time that one run adds to a read. Each stint is compared with the one before it, and
// the change in time is fitted to the change in runs by least squares. Only neighbors are compared,
// so that reads that slow down for some other reason aren't blamed on the runs.
type RunFit {
  // The comparisons between stints that have both ended.
  settled: Rate = Rate(),
  // The comparison between these two is still open, since the current stint can gain more reads.
  previous: Stint? = none,
  current: Stint? = none,
}

// About the last fifty comparisons decide the fit.
const kept_per_comparison = 0.98

fn RunFit.add(edit self, reads: Size, time: F64, runs: Size) {
  if edit @current is some(stint) and stint.runs == runs {
    stint.reads += F64(reads)
    stint.time += time
    return
  }

  @settled = @with_open_comparison()
  @previous = @current
  @current = Stint { runs, reads: F64(reads), time }
}

// Returns what would be settled if the current stint ended now.
fn RunFit.with_open_comparison(self) -> Rate {
  before = @previous else return @settled
  after = @current else return @settled
  more_runs = F64(after.runs - before.runs)
  more_time = after.time / after.reads - before.time / before.reads

  // A difference is only as certain as the side with fewer reads.
  reads = before.reads * after.reads / (before.reads + after.reads)
  var all = @settled
  all.add(reads * more_runs * more_time, reads * more_runs * more_runs, kept_per_comparison)
  all
}

// The open comparison usually waits until it's settled. A stint can last for as long as a store is
// quiet, and any drift in its times, as when a cache warms, would be blamed on the last change in
// the runs. But a store that's only read may never end its stint, and would be left with whatever a
// few early reads had said. So the open comparison counts at once if it multiplies the fit's weight
// by more than this.
//
// The number is a judgment. A fit's random error shrinks with the square root of its weight, so at
// 20, waiting never leaves that error more than about 4.5 times what it could have been.
const decisive_factor = 20.0

// Returns none until reads have been timed at two numbers of runs.
fn RunFit.time_per_run(self) -> F64? {
  all = @with_open_comparison()
  is_decisive = all.weight() > decisive_factor * @settled.weight()
  if is_decisive { all.value() } else { @settled.value() }
}

// A run that was believed to cost nothing would never earn a merge, and without one a store that's
// only read has no new measurement to put that right.
const least_share_of_guess = 0.01

// Learns the cost of one kind of read. The fit gives the part for each run, and the fixed part is
// what that leaves of the mean time.
pub type ReadMeter {
  guess: ReadCost,
  half_life: HalfLife,
  mean_time: Rate = Rate(),
  mean_runs: Rate = Rate(),
  fit: RunFit = RunFit {},
}

pub fn ReadMeter.new(guess: ReadCost, half_life: HalfLife) -> ReadMeter {
  ReadMeter { guess, half_life }
}

// Adds some reads, which took this time in all while the store had this many runs.
pub fn ReadMeter.add(edit self, reads: Size, time: F64, runs: Size) {
  if reads == 0 { return }
  @mean_time.add_steady(time / F64(reads), reads, @half_life)
  @mean_runs.add_steady(F64(runs), reads, @half_life)
  @fit.add(reads, time, runs)
}

pub fn ReadMeter.cost(self) -> ReadCost {
  time = @mean_time.value() else return @guess
  runs = @mean_runs.value() else return @guess

  // Whatever noise says, a run costs something, but the runs can't take more than a read's time.
  per_run = max(@fit.time_per_run() else @guess.per_run, least_share_of_guess * @guess.per_run)
  if per_run * runs > time { return ReadCost { fixed: 0.0, per_run: time / runs } }
  ReadCost { fixed: time - per_run * runs, per_run }
}

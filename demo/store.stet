// A toy store that's driven by the tuner. Its runs hold real keys, but its disk is imaginary, so it
// works out how long things would have taken. The tuner is told none of these constants.
import mergetuner { Merge, Operations, Options, Run, Tuner }
import random

const writes_per_flush = 50  // This is what the tuner is told to expect.
const bytes_per_key = 200
const merge_micros_per_byte = 0.02

pub const default_options = Options {
  flush_bytes: writes_per_flush * bytes_per_key,
  spare_bytes: 1_000_000_000,
  half_life: 1000,
}

// How many writes the flushes really hold. An empty one makes no run, so the store is only read.
pub type Flushes = even | uneven | bursty | small | large | empty

// The bytes that a merge gets through between two flushes.
pub type Pace = Size where it >= 1

pub data Workload {
  // The reads that come with each flush.
  lookups: Size,
  scans: Size,
  // The number of keys that writes are spread over.
  keys: Int = 1_000_000_000,
  flushes: Flushes = :even,
  // With none, merges finish at once.
  merge_pace: Pace? = none,
}

// The time that a stretch of work took, in microseconds.
pub data Spent { writes: Int = 0, merging: F64 = 0.0, lookups: F64 = 0.0, scans: F64 = 0.0 }

pub fn Spent.total(self) -> F64 { @merging + @lookups + @scans }

data Running { merge: Merge, flushes_left: Int }

pub type Store {
  pub readonly tuner: Tuner,
  // The bytes that it offers for a catch-up merge when none is due. With none, it never asks.
  offer: Size?,
  keys_by_run: Map<Int, List<Int>> = Map(),
  running: List<Running> = [],
  next_id: Int = 0,
  rng: random.Rng = random.new(1),
}

pub fn Store.new(options: Options, offer: Size? = none) -> Store {
  Store { tuner: Tuner.new(options), offer }
}

pub fn Store.work(edit self, workload: Workload, flushes: Int) -> Spent {
  var spent = Spent {}
  for _ in 0..flushes {
    writes = @next_flush_size(workload.flushes)
    runs = F64(@keys_by_run.size)
    lookup_time = @jitter(F64(workload.lookups) * (80.0 + 3.0 * runs))
    scan_time = @jitter(F64(workload.scans) * (400.0 + 20.0 * runs))
    @tuner.observe(Operations {
      writes,
      lookups: workload.lookups,
      scans: workload.scans,
      lookup_time: duration(lookup_time),
      scan_time: duration(scan_time),
    })

    keys = List.filled_by(writes, _ => @rng.below(workload.keys))
    if writes > 0 { @tuner.add_run(@write_run(keys)) }
    spent.merging += @advance_merges(workload.merge_pace)

    spent.writes += writes
    spent.lookups += lookup_time
    spent.scans += scan_time
  }

  spent
}

fn Store.next_flush_size(edit self, flushes: Flushes) -> Size {
  match flushes {
    :even => @rng.between(45, 55)
    :uneven => @rng.between(1, 99)
    :bursty => if @rng.below(10) == 0 { 410 } else { 10 }  // A burst is too large for level 0.
    :small => @rng.between(4, 6)
    :large => @rng.between(180, 220)
    :empty => 0
  }
}

// Starts every merge that it's given, and returns the time taken by those that finish before the
// next flush.
fn Store.advance_merges(edit self, pace: Pace?) -> F64 {
  var time = 0.0
  for edit running in @running { running.flushes_left -= 1 }
  loop {
    if @running.find_where(running => running.flushes_left == 0) is some(at) {
      time += @perform(@running.remove(at).merge)
      continue
    }

    merge = @next_merge() else return time
    flushes_left = pace.map(bytes => merge.runs.sum(run => run.bytes) / bytes) else 0
    @running.push(Running { merge, flushes_left })
  }
}

fn Store.next_merge(edit self) -> Merge? {
  @tuner.start_merge() else @tuner.start_catch_up(try @offer)
}

// Returns the time that the merge took.
fn Store.perform(edit self, merge: Merge) -> F64 {
  var keys = List<Int>()
  for run in merge.runs {
    keys.append(@keys_by_run.swap_remove(run.id) else panic("a merge only takes the store's runs"))
  }

  time = @jitter(F64(keys.size * bytes_per_key) * merge_micros_per_byte)
  @tuner.finish_merge(merge.id, @write_run(keys), duration(time))
  time
}

fn Store.write_run(edit self, take keys: List<Int>) -> Run {
  keys.sort()
  keys.dedup()
  run = Run { id: @next_id, bytes: keys.size * bytes_per_key }
  @next_id += 1
  @keys_by_run[run.id] = keys
  run
}

// Real measurements are noisy, so these are off by up to 5% either way.
fn Store.jitter(edit self, micros: F64) -> F64 { micros * (0.95 + 0.1 * @rng.float()) }

fn duration(micros: F64) -> Duration {
  Duration.from_float_seconds(micros / 1_000_000.0) else panic("a time is finite")
}

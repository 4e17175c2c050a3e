// The cost model: what has been learned from the store's reports, and what it predicts. Times are
// in microseconds.
import ./planner { Prices, overlap_sample }
import ./runs { Slot, total_bytes }
import ./workload { HalfLife, Mix, MixMeter, Rate, ReadCost, ReadMeter }

// These guesses are for a store on a solid-state disk, with a filter for each run. Each is only
// used until there's a measurement to replace it, except to set the least that a run can cost.
const guessed_lookup = ReadCost { fixed: 50.0, per_run: 2.0 }
const guessed_scan = ReadCost { fixed: 100.0, per_run: 50.0 }
const guessed_merge_time_per_byte = 0.01
const guessed_bytes_per_write = 100.0

// About the last ten flushes or merges decide what's learned from them.
const kept_per_report = 0.9

pub type Elapsed = Duration where it >= 0s

// The operations since the last report. A time is the total for all of those lookups or scans, and
// can be left out if they weren't timed.
pub data Operations {
  writes: Size = 0,
  lookups: Size = 0,
  scans: Size = 0,
  lookup_time: Elapsed? = none,
  scan_time: Elapsed? = none,
}

// Predicted costs, in microseconds for each operation.
pub data Costs {
  // The merging that one write leads to, sooner or later. The write itself isn't counted.
  write: F64,
  lookup: F64,
  scan: F64,
  // How many times each flushed byte is read by a merge.
  rewrites: F64,
  // The number of runs that the reads are predicted for.
  runs: F64,
}

pub type Model {
  mix: MixMeter,
  lookups: ReadMeter,
  scans: ReadMeter,
  flush_bytes: Rate = Rate(),
  bytes_per_write: Rate = Rate(),
  merge_time_per_byte: Rate = Rate(),
  overlap_by_level: Map<Int, Rate> = Map(),
  // These are kept until there are both writes and flushes to divide, since a store may report its
  // writes less often than it flushes.
  unmatched_writes: F64 = 0.0,
  unmatched_bytes: F64 = 0.0,
}

// These three say that two models have learned the same from one kind of report.
pub spec fn Model.agrees_on_operations(self, other: Model) -> Bool {
  identical(@mix, other.mix)
    and identical(@lookups, other.lookups)
    and identical(@scans, other.scans)
}

pub spec fn Model.agrees_on_flushes(self, other: Model) -> Bool {
  identical(@flush_bytes, other.flush_bytes)
    and identical(@bytes_per_write, other.bytes_per_write)
    and identical(@unmatched_bytes, other.unmatched_bytes)
}

pub spec fn Model.agrees_on_merges(self, other: Model) -> Bool {
  identical(@merge_time_per_byte, other.merge_time_per_byte)
    and identical(@overlap_by_level, other.overlap_by_level)
}

pub fn Model.new(half_life: HalfLife) -> Model {
  Model {
    mix: MixMeter.new(half_life),
    lookups: ReadMeter.new(guessed_lookup, half_life),
    scans: ReadMeter.new(guessed_scan, half_life),
  }
}

pub fn Model.learn_operations(edit self, done: Operations, runs: Size) {
  // Reads that weren't timed say nothing about what reads cost.
  claim if done.lookup_time is none { identical(@lookups, old @lookups) }
  claim if done.scan_time is none { identical(@scans, old @scans) }

  @mix.add(done.writes, done.lookups, done.scans)
  @unmatched_writes += F64(done.writes)
  if done.lookup_time is some(time) { @lookups.add(done.lookups, F64(time.micros()), runs) }
  if done.scan_time is some(time) { @scans.add(done.scans, F64(time.micros()), runs) }
}

pub fn Model.learn_flush(edit self, bytes: Size) {
  @flush_bytes.add(F64(bytes), 1.0, kept_per_report)
  @unmatched_bytes += F64(bytes)
  if @unmatched_writes == 0.0 { return }
  @bytes_per_write.add(@unmatched_bytes, @unmatched_writes, kept_per_report)
  @unmatched_writes = 0.0
  @unmatched_bytes = 0.0
}

pub fn Model.learn_merge(
  edit self,
  level: Int,
  inputs: [Slot],
  output_bytes: Size,
  time: Elapsed?,
) {
  claim identical(@unmatched_writes, old @unmatched_writes)
  claim if time is none { identical(@merge_time_per_byte, old @merge_time_per_byte) }
  claim if output_bytes == 0 { identical(@overlap_by_level, old @overlap_by_level) }
  claim every other: Int {
    other == level or identical(@overlap_by_level.get(other), (old @overlap_by_level).get(other))
  }

  // Overwrites always leave something, so a merge that leaves nothing doesn't show how many there
  // are. Its data was deleted, or expired.
  if output_bytes > 0 {
    sample = overlap_sample(inputs, output_bytes)
    edit overlap = @overlap_by_level.get_or_insert(level, Rate())
    overlap.add(sample.dropped, sample.products, kept_per_report)
  }

  if time is some(taken) {
    @merge_time_per_byte.add(F64(taken.micros()), F64(total_bytes(inputs)), kept_per_report)
  }
}

pub fn Model.measured_mix(self) -> Mix { @mix.mix() }

pub fn Model.typical_flush(self) -> F64? { @flush_bytes.value() }

// A level that hasn't been merged yet is taken to have no overwrites.
pub fn Model.overlap(self, level: Int) -> F64 { @overlap_by_level.get(level)?.value() else 0.0 }

// The time that one run is believed to add to a lookup, and to a scan.
pub fn Model.lookup_time_per_run(self) -> F64 { @lookups.cost().per_run }
pub fn Model.scan_time_per_run(self) -> F64 { @scans.cost().per_run }

pub fn Model.time_to_merge_a_byte(self) -> F64 {
  @merge_time_per_byte.value() else guessed_merge_time_per_byte
}

pub fn Model.prices(self) -> Prices {
  mix = @mix.mix()
  Prices {
    per_rewrite: mix.writes * @time_to_rewrite_a_write(),
    per_run: mix.lookups * @lookup_time_per_run() + mix.scans * @scan_time_per_run(),
  }
}

pub fn Model.costs(self, rewrites: F64, runs: F64) -> Costs {
  Costs {
    write: rewrites * @time_to_rewrite_a_write(),
    lookup: @lookups.cost().with_runs(runs),
    scan: @scans.cost().with_runs(runs),
    rewrites,
    runs,
  }
}

fn Model.time_to_rewrite_a_write(self) -> F64 {
  bytes = @bytes_per_write.value() else guessed_bytes_per_write
  bytes * @time_to_merge_a_byte()
}

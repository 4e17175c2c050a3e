import ./tests/helpers { is_about }

const guess = ReadCost { fixed: 20.0, per_run: 2.0 }

// Reports a hundred reads at each of these numbers of runs.
fn ReadMeter.time_reads(edit self, cost: ReadCost, run_counts: [Size]) {
  for runs in run_counts { @add(100, 100.0 * cost.with_runs(F64(runs)), runs) }
}

test "the first report gives the mix, and an empty one doesn't change it" {
  var meter = MixMeter.new(1000)
  expect meter.mix() == Mix { writes: 1.0, lookups: 0.0, scans: 0.0 }
  meter.add(2, 1, 1)
  meter.add(0, 0, 0)
  expect meter.mix() == Mix { writes: 0.5, lookups: 0.25, scans: 0.25 }
}

test "half of the old mix is left after a half-life, however it's reported" {
  var meter = MixMeter.new(1000)
  meter.add(1_000_000, 0, 0)
  batch: Size = each(1, 10, 1000)
  for _ in 0..1000 / batch { meter.add(0, batch, 0) }
  expect is_about(meter.mix().writes, 0.5) and is_about(meter.mix().lookups, 0.5)
}

test "one report gives the mix, however long the half-life" {
  var meter = MixMeter.new(1 << 56)
  meter.add(0, 1, 0)
  expect meter.mix().lookups == 1.0
}

test "the shares add up to 1" (half_life: HalfLife, reports: List<(Size, Size, Size)>) {
  var meter = MixMeter.new(half_life)
  for (writes, lookups, scans) in reports { meter.add(writes, lookups, scans) }
  mix = meter.mix()
  expect is_about(mix.writes + mix.lookups + mix.scans, 1.0)
}

test "a read's fixed cost is told apart from its cost for each run" {
  var meter = ReadMeter.new(guess, 1000)
  expect meter.cost() == guess
  meter.time_reads(ReadCost { fixed: 500.0, per_run: 7.0 }, [3, 4, 5, 2, 3])
  expect is_about(meter.cost().fixed, 500.0) and is_about(meter.cost().per_run, 7.0)
}

test "the cost of a run is remembered while the runs don't change" {
  var meter = ReadMeter.new(guess, 1000)
  meter.time_reads(ReadCost { fixed: 500.0, per_run: 7.0 }, [3, 4, 5, 2])
  meter.time_reads(ReadCost { fixed: 90.0, per_run: 7.0 }, List.filled(1000, Size(2)))
  expect is_about(meter.cost().fixed, 90.0) and is_about(meter.cost().per_run, 7.0)
}

test "a cold cache just after the runs change is outweighed by the reads that follow" {
  var meter = ReadMeter.new(guess, 1000)
  cost = ReadCost { fixed: 500.0, per_run: 7.0 }
  for runs in each(3, 5)..=5 { meter.time_reads(cost, [runs]) }
  meter.time_reads(ReadCost { ..cost, fixed: 1500.0 }, [1])
  meter.time_reads(cost, List.filled(10_000, Size(1)))
  expect (meter.cost().per_run - 7.0).abs() < 0.05
}

test "one slow read doesn't outweigh hundreds" {
  var meter = ReadMeter.new(guess, 1000)
  cost = ReadCost { fixed: 500.0, per_run: 7.0 }
  meter.time_reads(cost, [3, 4, 5, 2, 3])
  meter.add(1, cost.with_runs(4.0) + 100.0, 4)
  meter.time_reads(cost, [3, 4])

  // It's compared with both of its neighbors, so its 100 us has a weight of 2 in about 570.
  expect 7.3 < meter.cost().per_run < 7.4
}

test "the cost of a run is the same however the reads are split into reports" {
  var meter = ReadMeter.new(guess, 1000)
  for runs in [3, 4, 5, 2] {
    for noise in [-40.0, 10.0, 30.0] { meter.add(10, 5000.0 + F64(runs) * (70.0 + noise), runs) }
  }

  expect is_about(meter.cost().per_run, 7.0)
}

test "a new cost for each run replaces the old one" {
  var meter = ReadMeter.new(guess, 1000)
  run_counts: List<Size> = [2, 3, 4]
  meter.time_reads(ReadCost { fixed: 50.0, per_run: 7.0 }, run_counts.repeat(100))
  meter.time_reads(ReadCost { fixed: 50.0, per_run: 1.0 }, run_counts.repeat(100))
  expect (meter.cost().per_run - 1.0).abs() < 0.05
}

test "no part of a read's cost is negative" (reports: List<(Size, Size, u8)>) {
  var meter = ReadMeter.new(guess, 1000)
  for (reads, time, runs) in reports { meter.add(reads, F64(time), runs) }
  cost = meter.cost()
  expect 0.0 <= cost.fixed < F64.infinity() and 0.0 <= cost.per_run < F64.infinity()
}

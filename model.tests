import ./runs { Run }

fn slots(sizes: [Size]) -> List<Slot> { sizes.map(bytes => Slot { run: Run { id: 0, bytes } }) }

test "with no reports, the costs are the guesses" {
  expect Model.new(1000).costs(3.0, 5.0)
    == Costs { write: 3.0, lookup: 60.0, scan: 350.0, rewrites: 3.0, runs: 5.0 }
}

test "a write's cost comes from the sizes of flushes and the times of merges" {
  var model = Model.new(1000)
  model.learn_operations(Operations { writes: 10 }, 0)
  model.learn_flush(400)
  model.learn_merge(0, slots([400, 400]), 800, 400us)
  expect model.costs(3.0, 0.0).write == 3.0 * 40.0 * 0.5
}

test "writes that are reported late are matched with all of their flushes" {
  var model = Model.new(1000)
  model.learn_flush(400)
  model.learn_flush(400)
  model.learn_operations(Operations { writes: 30 }, 2)
  model.learn_flush(400)
  expect model.bytes_per_write.value() == 40.0
}

test "what isn't timed isn't taken to be free" {
  var model = Model.new(1000)
  model.learn_operations(Operations { lookups: 10, scans: 10, scan_time: 9ms }, 5)
  model.learn_merge(0, slots([400, 400]), 800, none)
  expect model.costs(3.0, 5.0)
    == Costs { write: 3.0, lookup: 60.0, scan: 900.0, rewrites: 3.0, runs: 5.0 }
}

test "each level has its own overlap" {
  var model = Model.new(1000)
  model.learn_merge(1, slots([512, 512]), 512, none)
  expect model.overlap(0) == 0.0 and model.overlap(1) == 1.0 / 512.0
}

test "each kind of operation is priced by its share of the mix" {
  var model = Model.new(1000)
  model.learn_operations(Operations { writes: 2, lookups: 1, scans: 1 }, 0)
  expect model.prices() == Prices { per_rewrite: 0.5, per_run: 0.25 * 2.0 + 0.25 * 50.0 }
}

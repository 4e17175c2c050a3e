import ./runs { free_slots }

test "with no reports, the costs are the guesses" {
  expect Model.new(1000).costs(3.0, 5.0)
    == Costs { write: 3.0, lookup: 60.0, scan: 350.0, rewrites: 3.0, runs: 5.0 }
}

test "a write's cost comes from the sizes of flushes and the times of merges" {
  var model = Model.new(1000)
  model.learn_operations(Operations { writes: 10 }, 0)
  model.learn_flush(400)
  model.learn_merge(0, free_slots([400, 400]), 800, 400us)
  expect model.costs(3.0, 0.0).write == 3.0 * 40.0 * 0.5
}

test "writes that are reported late are matched with all of their flushes" {
  var model = Model.new(1000)
  model.learn_flush(400)
  model.learn_flush(400)
  model.learn_operations(Operations { writes: 30 }, 2)
  model.learn_flush(400)
  expect model.bytes_per_write.value() == 40.0
}

test "writes that are reported in pieces are added up" {
  var model = Model.new(1000)
  for _ in 0..4 { model.learn_operations(Operations { writes: 5 }, 0) }
  model.learn_flush(400)
  expect model.bytes_per_write.value() == 20.0
}

// Each thing that's learned from flushes and merges is twice as large when `scale` is 2.
fn Model.learn_rounds(edit self, scale: u8, rounds: Int) {
  for _ in 0..rounds {
    @learn_operations(Operations { writes: 10 }, 0)
    @learn_flush(400 * Int(scale))
    @learn_merge(0, free_slots([1000, 1000]), 2000 - 100 * Int(scale), 400us * Int(scale))
  }
}

test "one odd flush or merge moves the model a tenth of the way, and many move it all the way" {
  var model = Model.new(1000)
  model.learn_rounds(1, 200)
  (rounds, expected) = each((1, 1.1), (100, 2.0))
  model.learn_rounds(2, rounds)
  learned = [
    (model.typical_flush() else 0.0) / 400.0,
    (model.bytes_per_write.value() else 0.0) / 40.0,
    (model.merge_time_per_byte.value() else 0.0) / 0.2,
    model.overlap(0) / 0.0001,
  ]

  expect learned.all(scale => (scale - expected).abs() < 0.001)
}

test "what isn't timed isn't taken to be free" {
  var model = Model.new(1000)
  model.learn_operations(Operations { lookups: 10, scans: 10, scan_time: 9ms }, 5)
  model.learn_merge(0, free_slots([400, 400]), 800, none)
  expect model.costs(3.0, 5.0)
    == Costs { write: 3.0, lookup: 60.0, scan: 900.0, rewrites: 3.0, runs: 5.0 }
}

test "each level has its own overlap" {
  var model = Model.new(1000)
  model.learn_merge(1, free_slots([512, 512]), 512, none)
  expect model.overlap(0) == 0.0 and model.overlap(1) == 1.0 / 512.0
}

test "each kind of operation is priced by its share of the mix" {
  var model = Model.new(1000)
  model.learn_operations(Operations { writes: 2, lookups: 1, scans: 1 }, 0)
  expect model.prices() == Prices { per_rewrite: 0.5, per_run: 0.25 * 2.0 + 0.25 * 50.0 }
}

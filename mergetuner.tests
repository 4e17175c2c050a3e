const small = Options { flush_bytes: 1000, spare_bytes: 1_000_000, half_life: 100 }
const writing = Operations { writes: 10 }
const scanning = Operations { writes: 10, scans: 10_000 }

// Reports the operations and then a flush, for each id, and returns the merges that came due. They
// finish at once, with nothing overwritten, and an output keeps its oldest input's id.
fn Tuner.work(edit self, done: Operations, first_id: Int, flushes: Int) -> List<Merge> {
  var merges = List<Merge>()
  for id in first_id..first_id + flushes {
    @observe(done)
    @add_run(Run { id, bytes: 1000 })
    while @start_merge() is some(merge) {
      @finish_merge(merge.id, Run { id: merge.runs[0].id, bytes: merge.runs.sum(run => run.bytes) })
      merges.push(merge)
    }
  }

  merges
}

fn Tuner.sizes(self) -> List<Size> { @runs().map(run => run.bytes) }

test "under writes, a level collects runs until it can make one for the next level" {
  var tuner = Tuner.new(small)
  expect tuner.work(writing, 0, 19).map(merge => merge.runs.size) == [8, 8]
  expect tuner.sizes() == [8000, 8000, 1000, 1000, 1000]
}

test "under scans, each level is kept to one run" {
  var tuner = Tuner.new(small)
  _ = tuner.work(scanning, 0, 19)
  expect tuner.sizes() == [16_000, 3000]
}

test "when scans begin, each level waits for a run of its own size before it's merged" {
  var tuner = Tuner.new(small)
  _ = tuner.work(writing, 0, 27)
  tuner.observe(scanning)
  expect tuner.start_merge() is none
  expect tuner.work(scanning, 27, 4).all(merge => merge.level == 0)
  expect tuner.sizes() == [8000, 8000, 8000, 7000]
  _ = tuner.work(scanning, 31, 1)
  expect tuner.sizes() == [32_000]
}

test "when the scans end, the merging eases off at once" {
  var tuner = Tuner.new(small)
  _ = tuner.work(scanning, 0, 16)
  expect tuner.work(Operations { writes: 10_000 }, 16, 7).is_empty()
}

test "the tuner keeps to the limits that it's allowed" {
  var tuner = Tuner.new(Options { ..small, lowest_limit: 3, highest_limit: 3 })
  expect tuner.work(each(writing, scanning), 0, 4).map(merge => merge.runs.size) == [4]
}

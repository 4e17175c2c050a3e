// Checks stores that have only a few merge threads, so that levels have to wait for one.
import mergetuner { Merge, Operations, Options, Run, Tuner }
import ./helpers { ample, bytes_of }

const flush_bytes = 4_000_000
const gigabyte = 1_000_000_000
const large_flushes = Options { flush_bytes, spare_bytes: ample }

data Running { merge: Merge, time: mergetuner.Elapsed, ends: Duration }

// Each thread asks for an ordinary merge whenever it's free, and merges 100 bytes a microsecond.
// The store has a gigabyte of live data.
type Store {
  threads: Int,
  tuner: Tuner = Tuner.new(large_flushes),
  now: Duration = 0s,
  running: List<Running> = [],
  next_id: Int = 0,
  merged_levels: Set<Int> = Set(),
}

fn Store.bytes(self) -> Int { bytes_of(@tuner.runs()) }

fn Store.new_run(edit self, bytes: Size) -> Run {
  @next_id += 1
  Run { id: @next_id, bytes }
}

fn Store.start_merges(edit self) {
  while @running.size < @threads and @tuner.start_merge() is some(merge) {
    time = 1us * (bytes_of(merge.runs) / 100)
    @merged_levels.add(merge.level)
    @running.push(Running { merge, time, ends: @now + time })
  }
}

fn Store.merge_until(edit self, until: Duration) {
  while @running.find_min_by(running => running.ends) is some(at) and @running[at].ends <= until {
    Running { merge, time, ends } = @running.remove(at)
    var bytes = 0
    for run in merge.runs { bytes += run.bytes - bytes * run.bytes / gigabyte }
    @now = ends
    @tuner.finish_merge(merge.id, @new_run(bytes), time)
    @start_merges()
  }

  @now = until
}

// Returns the mean number of runs just before a flush.
fn Store.work(edit self, flushes: Int, interval: Duration, scans: Size) -> Int {
  var runs = 0
  for _ in 0..flushes {
    @merge_until(@now + interval)
    runs += @tuner.runs().size
    @tuner.observe(Operations { writes: 40_000, scans })
    @tuner.add_run(@new_run(flush_bytes))
    @start_merges()
  }

  runs.ceil_div(flushes)
}

test "under heavy scans, one or two threads still merge the higher levels" {
  set_time_limit(120s)
  (threads, interval) = each((1, 120ms), (1, 100ms), (2, 120ms))
  var store = Store { threads }
  mean_runs = store.work(5000, interval, scans: 10_000)
  expect store.bytes() < 6 * gigabyte and store.merged_levels.has_all(Set.of([0, 1, 2]))
  if interval == 120ms { expect mean_runs <= 150 }
}

// README.md lists this among the known limits.
test "when threads can't keep up, scans leave more runs, and a higher lowest limit helps" {
  set_time_limit(120s)
  (scans, lowest_limit, mean_runs) = each((10_000, 1, 75), (0, 1, 36), (10_000, 3, 32))
  var store = Store { threads: 2, tuner: Tuner.new(Options { ..large_flushes, lowest_limit }) }
  expect store.work(5000, 80ms, scans) == mean_runs
}

// What the tests share. The slow models, in rules.tests and catch_up_model.tests, keep their own
// records of a store.
import mergetuner { AllowedLimit, Merge, Operations, Options, Run, Tuner }

// More spare space, or a larger offer, than any test's merges need.
pub const ample = 1_000_000_000_000

pub const usual = Options { flush_bytes: 1000, spare_bytes: ample }

// Returns the options with every target fixed at this limit.
pub fn fixed(limit: AllowedLimit, options: Options = usual) -> Options {
  Options { ..options, lowest_limit: limit, highest_limit: limit }
}

// The runs get the ids 1, 2, 3 and so on.
pub fn numbered(sizes: [Size]) -> List<Run> {
  List.filled_by(sizes.size, at => Run { id: at + 1, bytes: sizes[at] })
}

pub fn ids(runs: [Run]) -> List<Int> { runs.map(run => run.id) }
pub fn sizes_of(runs: [Run]) -> List<Size> { runs.map(run => run.bytes) }
pub fn bytes_of(runs: [Run]) -> Size { runs.sum(run => run.bytes) }

// Opening a store raises its limits to suit its runs, so no merge is due.
pub fn opened(sizes: [Size], options: Options = usual) -> Tuner {
  Tuner.open(options, numbered(sizes))
}

// Adding the runs one by one doesn't, so a merge may be due. None has been asked for.
pub fn added(sizes: [Size], options: Options = usual) -> Tuner {
  var tuner = Tuner.new(options)
  for bytes in sizes { flush(edit tuner, bytes) }
  tuner
}

// Adds a run, whose id is the next after the newest run's.
pub fn flush(edit tuner: Tuner, bytes: Size = 1000) {
  tuner.add_run(Run { id: (tuner.runs().last()?.id else 0) + 1, bytes })
}

pub fn must_start(edit tuner: Tuner) -> Merge { tuner.start_merge() else panic("no merge was due") }

pub fn must_catch_up(edit tuner: Tuner, offer: Size = ample) -> Merge {
  tuner.start_catch_up(offer) else panic("no merge was earned")
}

// The output's size is merged_bytes of the inputs, so by default nothing is overwritten. It keeps
// the newest input's id, so ids go on rising with age, and flush never uses one twice.
pub fn finish(
  edit tuner: Tuner,
  merge: Merge,
  merged_bytes: fn([Run]) -> Size = bytes_of,
  time: mergetuner.Elapsed? = none,
) {
  newest = merge.runs[merge.runs.size - 1]
  tuner.finish_merge(merge.id, Run { id: newest.id, bytes: merged_bytes(merge.runs) }, time)
}

// Does ordinary merges until none is due, and returns them. Each finishes at once, and isn't timed.
pub fn do_merges(edit tuner: Tuner, merged_bytes: fn([Run]) -> Size = bytes_of) -> List<Merge> {
  var merges = List<Merge>()
  while tuner.start_merge() is some(merge) {
    finish(edit tuner, merge, merged_bytes)
    merges.push(merge)
  }

  merges
}

// For each flush, reports the operations, adds a run and does the merges. Returns all of those.
pub fn work(
  edit tuner: Tuner,
  done: Operations,
  flushes: Int,
  bytes: Size = 1000,
  merged_bytes: fn([Run]) -> Size = bytes_of,
) -> ignorable List<Merge> {
  var merges = List<Merge>()
  for _ in 0..flushes {
    tuner.observe(done)
    flush(edit tuner, bytes)
    merges += do_merges(edit tuner, merged_bytes)
  }

  merges
}

pub fn bytes_read(merges: [Merge]) -> Int { merges.sum(merge => bytes_of(merge.runs)) }

pub fn is_about(a: F64, b: F64) -> Bool { (a - b).abs() < 0.000_001 }

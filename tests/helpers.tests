// What the tests share. The slow models, in rules.tests and catch_up_model.tests, keep their own
// records of a store.
import mergetuner { AllowedLimit, Merge, Options, Run, Tuner }

// More spare space, or a larger offer, than any test's merges need.
pub const ample = 1_000_000_000_000

pub const usual = Options { flush_bytes: 1000, spare_bytes: ample }

// Returns the options with every target fixed at this limit.
pub fn fixed(limit: AllowedLimit, options: Options = usual) -> Options {
  Options { ..options, lowest_limit: limit, highest_limit: limit }
}

// The runs get the ids 1, 2, 3 and so on.
pub fn numbered(sizes: [Size]) -> List<Run> {
  List.filled_by(sizes.size, at => Run { id: at + 1, bytes: sizes[at] })
}

pub fn ids(runs: [Run]) -> List<Int> { runs.map(run => run.id) }
pub fn sizes_of(runs: [Run]) -> List<Size> { runs.map(run => run.bytes) }
pub fn bytes_of(runs: [Run]) -> Size { runs.sum(run => run.bytes) }

// Opening a store raises its limits to suit its runs, so no merge is due.
pub fn opened(sizes: [Size], options: Options = usual) -> Tuner {
  Tuner.open(options, numbered(sizes))
}

// Adding the runs one by one doesn't, so a merge may be due. None has been asked for.
pub fn added(sizes: [Size], options: Options = usual) -> Tuner {
  var tuner = Tuner.new(options)
  for bytes in sizes { flush(edit tuner, bytes) }
  tuner
}

// Adds a run, whose id is the next after the newest run's.
pub fn flush(edit tuner: Tuner, bytes: Size = 1000) {
  tuner.add_run(Run { id: (tuner.runs().last()?.id else 0) + 1, bytes })
}

pub fn must_start(edit tuner: Tuner) -> Merge { tuner.start_merge() else panic("no merge was due") }

pub fn must_catch_up(edit tuner: Tuner, offer: Size = ample) -> Merge {
  tuner.start_catch_up(offer) else panic("no merge was earned")
}

// The output is as large as the inputs, unless its size is given. It keeps the newest input's id,
// so ids go on rising with age, and flush never uses one twice.
pub fn finish(
  edit tuner: Tuner,
  merge: Merge,
  bytes: Size? = none,
  time: mergetuner.Elapsed? = none,
) {
  newest = merge.runs[merge.runs.size - 1]
  tuner.finish_merge(merge.id, Run { id: newest.id, bytes: bytes else bytes_of(merge.runs) }, time)
}

pub fn is_about(a: F64, b: F64) -> Bool { (a - b).abs() < 0.000_001 }

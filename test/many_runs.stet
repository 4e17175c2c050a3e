// Times catch-up merges and new sizes in a store of 20,000 runs. Each time is the best of a few, so
// that a busy machine doesn't fail it.
import mergetuner { Operations, Options, Run, Tuner }

const most_runs = 20_000
const ample = 1_000_000_000_000

// The oldest run's size, and how much larger each next one is.
table Shape | base: Size | step: Int {
  even      | 1000       | 0
  growing   | 1          | 1
  shrinking | 20_000     | -1
}

fn Shape.store(self, runs: Size) -> Tuner {
  options = Options { flush_bytes: 1000, spare_bytes: ample, fanout: 2 }
  Tuner.open(options, List.filled_by(runs, id => Run { id, bytes: @base + @step * id }))
}

fn best_time(work: fn()) -> Duration {
  var best = 1h
  for _ in 0..5 {
    started = Clock.monotonic()
    work()
    best = min(best, Clock.monotonic() - started)
  }

  best
}

fn time_to_report(runs: Size) -> Duration {
  var tuner = Shape.even.store(runs)
  best_time(() => {
    for _ in 0..20_000 { tuner.observe(Operations { lookups: 1, scans: 1 }) }
  })
}

// The slowest run to resize is the newest, in a catch-up merge of the whole store.
fn time_to_resize() -> Duration {
  var tuner = Shape.even.store(most_runs)
  tuner.observe(Operations { scans: 1000 })
  if tuner.start_catch_up(ample)?.runs.size != most_runs { panic("the merge left runs out") }
  best_time(() => {
    tuner.resize_run(most_runs - 1, 2000) catch e { panic("the size was refused: {e}") }
  })
}

fn main() -> u8 {
  var slowest = 0s, took_every_run = false
  for shape in Shape.all {
    var tuner = shape.store(most_runs)
    for scans in [0, 1, 1000] {
      tuner.observe(Operations { scans })
      for offer in [0, 10_000_000, ample] {
        slowest = max(slowest, best_time(() => {
          var asked = copy tuner
          previewed = asked.preview_catch_up(offer)
          if asked.start_catch_up(offer)?.runs != previewed?.runs { panic("the preview was wrong") }
          if previewed?.runs.size == most_runs { took_every_run = true }
        }))
      }
    }
  }

  few = time_to_report(2)
  many = time_to_report(most_runs)
  Console.print("a preview and an ask: {slowest}; reports: {few} with 2 runs, {many} with 20,000")
  resizing = time_to_resize()
  Console.print("a new size: {resizing}")
  if took_every_run and max(slowest, resizing) < 50ms and many < few * 10 { 0 } else { 1 }
}

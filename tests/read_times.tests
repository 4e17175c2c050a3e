// Checks what a store's timed reads make the tuner believe that a run costs.
import mergetuner { CatchUp, Operations, Options, Run, Tuner }

const ample = 1_000_000_000_000
const flush_bytes = 4_000_000
const usual = Options { flush_bytes, spare_bytes: ample }

type Kind = lookup | scan

fn opened(runs: Size, options: Options = usual) -> Tuner {
  Tuner.open(options, List.filled_by(runs, id => Run { id, bytes: options.flush_bytes }))
}

fn Tuner.time_reads(edit self, kind: Kind, reads: Size, micros_each: Size) {
  time = 1us * (reads * micros_each)
  @observe(match kind {
    :lookup => Operations { lookups: reads, lookup_time: time }
    :scan => Operations { scans: reads, scan_time: time }
  })
}

fn Tuner.must_preview(self) -> CatchUp {
  @preview_catch_up(ample) else panic("no merge was earned")
}

test "one slow report doesn't stop catch-up merges for good" {
  var tuner = Tuner.new(usual)
  for id in 1..=7 {
    tuner.observe(Operations { writes: 40_000 })
    tuner.add_run(Run { id, bytes: flush_bytes })
    tuner.time_reads(:scan, 100, 100 + 50 * id + if id == 1 { 1000 } else { 0 })
  }

  expect tuner.preview_catch_up(ample) is none
  tuner.time_reads(:scan, 1_000_000, 450)
  expect tuner.preview_catch_up(ample)?.runs == tuner.runs()
  CatchUp { saving, price, .. } = tuner.must_preview()
  expect price == 280_000.0 and 3_000_000.0 <= saving <= 3_010_000.0
}

test "the runs together never account for more than all of a read's time" {
  var tuner = opened(10, Options { ..usual, flush_bytes: 1000 })
  tuner.time_reads(:scan, 1000, 1)
  expect tuner.must_preview() == CatchUp { runs: tuner.runs(), saving: 900.0, price: 100.0 }
}

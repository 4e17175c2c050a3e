// Puts four stores through the same shifting workload. Two have fixed limits, and two have tuned
// ones, of which the last also asks for catch-up merges. store.stet shows how a store calls the
// tuner.
import mergetuner { Options }
import ./store { Store, Workload, default_options }

const flushes_per_phase = 1000

table Phase | workload: Workload {
  loading   | Workload { lookups: 0, scans: 0 }
  serving   | Workload { lookups: 40, scans: 0 }
  reporting | Workload { lookups: 10, scans: 60 }
  reloading | Workload { lookups: 2, scans: 0 }
  reading   | Workload { lookups: 10, scans: 60, flushes: :empty }
}

fn with_fixed_limit(limit: mergetuner.AllowedLimit) -> Store {
  Store.new(Options { ..default_options, lowest_limit: limit, highest_limit: limit })
}

fn with_catch_up() -> Store {
  Store.new(default_options, offer: default_options.spare_bytes)
}

fn print_row(title: Str, cells: [Text], note: Str = "") {
  line = title.pad_end(10) + cells.map(cell => cell.pad_start(9)).join("") + "   " + note
  Console.print(line.trim_end())
}

fn seconds(micros: F64) -> Text { "{(micros / 1_000_000.0).to_fixed(2)} s" }

fn main() {
  var stores = [
    with_fixed_limit(1),
    with_fixed_limit(7),
    Store.new(default_options),
    with_catch_up(),
  ]
  var totals = [0.0, 0.0, 0.0, 0.0]
  print_row("phase", ["limit 1", "limit 7", "tuned", "catch-up"], "targets, from level 0")
  for phase in Phase.all {
    var cells = List<Text>()
    for at in 0..stores.size {
      time = stores[at].work(phase.workload, flushes_per_phase).total()
      totals[at] += time
      cells.push(seconds(time))
    }

    print_row(phase.name, cells, "{stores[2].tuner.levels().map(level => level.target)}")
  }

  print_row("total", totals.map(time => seconds(time)))
  costs = stores[2].tuner.forecast().tuned
  Console.print(
    "\nPredicted: {costs.write.to_fixed(1)} us of merging for a write, "
      + "{costs.lookup.to_fixed(1)} us for a lookup, {costs.scan.to_fixed(1)} us for a scan."
  )
}

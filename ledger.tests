import ./tests/helpers { ids, numbered }

const newest_two = Span { start: 1, end: 3 }

// The runs have the ids 1, 2 and 3.
fn three_runs() -> Ledger { Ledger.open(numbered([100, 10, 10]), 10_000) }

fn Ledger.ids(self) -> List<Int> { ids(@slots.map(slot => slot.run)) }

test "an output takes its runs' place, even if newer runs have arrived" {
  var ledger = three_runs()
  merge = ledger.start(newest_two)
  ledger.add(Run { id: 4, bytes: 10 })
  ledger.finish(merge, Run { id: 9, bytes: 15 })
  expect ledger.ids() == [1, 9, 4] and ledger.reserved() == 0
}

test "an output may be missing, be larger than its inputs or reuse an input's id" {
  var ledger = three_runs()
  output = each(none, some(Run { id: 2, bytes: 25 }))
  ledger.finish(ledger.start(newest_two), output)
  expect ledger.ids() == if output is none { [1] } else { [1, 2] }
}

test "a run's id can't be used twice, and a merge can't be finished twice" {
  var ledger = three_runs()
  expect ledger.add(Run { id: 2, bytes: 5 }) fails :duplicate_run(2)
  merge = ledger.start(newest_two)
  expect ledger.finish(merge, Run { id: 1, bytes: 20 }) fails :duplicate_run(1)
  ledger.finish(merge, Run { id: 9, bytes: 20 })
  expect ledger.finish(merge, none) fails :unknown_merge(_)
  expect ledger.ids() == [1, 9]
}

test "a run can be dropped, unless it's being merged" {
  var ledger = three_runs()
  _ = ledger.start(newest_two)
  expect ledger.remove(2) fails :run_is_merging(2)
  ledger.remove(1)
  expect ledger.remove(1) fails :unknown_run(1)
  expect ledger.ids() == [2, 3]
}

test "a merge's offer is forgotten when it ends" {
  var ledger = three_runs()
  merge = ledger.start(newest_two, 20)
  expect ledger.offers.size == 1
  each(
    ledger.cancel(merge),
    ledger.finish(merge, none),
    ledger.finish(merge, Run { id: 2, bytes: 20 }),
  )

  expect ledger.offers.is_empty()
}

test "a refusal says what was wrong" {
  expect "{Refusal.duplicate_run(7)}" == "there's already a run with the id 7"
  expect "{Refusal.unknown_run(7)}" == "there's no run with the id 7"
  expect "{Refusal.run_is_merging(7)}" == "run 7 is in an unfinished merge"
  expect "{Refusal.unknown_merge(MergeId(7))}" == "merge 7 isn't in progress"
  expect "{Refusal.spare_in_use(7)}" == "the merges in progress need 7 bytes of spare space"
  expect "{Refusal.over_offer(MergeId(7))}" == "merge 7 would read more than was offered for it"
}

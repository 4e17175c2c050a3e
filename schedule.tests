import ./levels { ladder }

// Level 0 is for runs of under 80 bytes. The runs get the ids 0, 1, 2 and so on.
fn holding(sizes: [Size], limit: Limit, spare: Size = 10_000) -> Schedule {
  var schedule = Schedule.new(ladder(10, 8), limit, spare)
  for id, bytes in sizes { schedule.add(Run { id, bytes }) }
  schedule
}

fn Schedule.ids(self) -> List<Int> { @slots.map(slot => slot.run.id) }
fn Schedule.must_start(edit self) -> Merge { @start() else panic("no merge was due") }
fn Merge.ids(self) -> List<Int> { @runs.map(run => run.id) }

test "a merge comes due when a level has more runs than its limit" {
  var schedule = holding([100, 10, 10, 10], 3)
  expect schedule.start() is none
  schedule.add(Run { id: 4, bytes: 10 })
  expect schedule.must_start().ids() == [1, 2, 3, 4]
  expect schedule.reserved() == 40 and schedule.start() is none
}

test "an output takes its runs' place, even if newer runs have arrived" {
  var schedule = holding([100, 10, 10], 1)
  merge = schedule.must_start()
  schedule.add(Run { id: 3, bytes: 10 })
  schedule.finish(merge.id, Run { id: 9, bytes: 15 })
  expect schedule.ids() == [0, 9, 3] and schedule.reserved() == 0
}

test "an output may be missing, be larger than its inputs or reuse an input's id" {
  var schedule = holding([100, 10, 10], 1)
  output = each(none, some(Run { id: 1, bytes: 25 }))
  schedule.finish(schedule.must_start().id, output)
  expect schedule.ids() == if output is none { [0] } else { [0, 1] }
}

test "at first the lowest level goes first, and another waits until there's room for it" {
  var schedule = holding([100, 100, 10, 10], 1, spare: 219)
  small = schedule.must_start()
  expect small.level == 0 and schedule.start() is none
  schedule.finish(small.id, Run { id: 9, bytes: 20 })
  expect schedule.must_start().ids() == [0, 1]
}

test "a level that has had a turn goes behind the others, even if its merge was canceled" {
  var schedule = holding([1000, 1000, 100, 100, 10, 10], 1)
  for level in [0, 1, 2, 0, 1, 2] {
    merge = schedule.must_start()
    expect merge.level == level
    schedule.cancel(merge.id)
  }
}

test "a level that's passed over for lack of room keeps its place in the line" {
  var schedule = holding([1000, 1000, 100, 100, 10, 10], 1, spare: 200)
  for _ in 0..3 { schedule.cancel(schedule.must_start().id) }
  schedule.set_spare(2000)
  expect schedule.must_start().level == 2
}

test "merges can finish in any order" {
  var schedule = holding([100, 100, 10, 10], 1, spare: 220)
  small = schedule.must_start()
  large = schedule.must_start()
  schedule.finish(large.id, Run { id: 8, bytes: 200 })
  schedule.finish(small.id, Run { id: 9, bytes: 20 })
  expect schedule.ids() == [8, 9]
}

test "a run's id can't be used twice, and a merge can't be finished twice" {
  var schedule = holding([100, 10, 10], 1)
  expect schedule.add(Run { id: 1, bytes: 5 }) fails :duplicate_run(1)
  merge = schedule.must_start()
  expect schedule.finish(merge.id, Run { id: 0, bytes: 20 }) fails :duplicate_run(0)
  schedule.finish(merge.id, Run { id: 9, bytes: 20 })
  expect schedule.finish(merge.id, none) fails :unknown_merge(_)
  expect schedule.ids() == [0, 9]
}

test "a canceled merge is proposed again, under a new id" {
  var schedule = holding([10, 10], 1)
  first = schedule.must_start()
  schedule.cancel(first.id)
  expect schedule.reserved() == 0
  second = schedule.must_start()
  expect second.runs == first.runs and second.id != first.id
  expect schedule.cancel(first.id) fails :unknown_merge(_)
  expect schedule.finish(first.id, none) fails :unknown_merge(_)
}

test "a run can be dropped, unless it's being merged" {
  var schedule = holding([100, 10, 10], 1)
  _ = schedule.must_start()
  expect schedule.remove(1) fails :run_is_merging(1)
  schedule.remove(0)
  expect schedule.remove(0) fails :unknown_run(0)
  expect schedule.ids() == [1, 2]
}

test "the spare space can't be cut below what's in use" {
  var schedule = holding([10, 10, 10], 1, spare: 19)
  expect schedule.start() is none
  schedule.set_spare(25)
  expect schedule.must_start().ids() == [1, 2]
  expect schedule.set_spare(19) fails :spare_in_use(20)
  schedule.set_spare(20)
}

test "a refusal says what was wrong" {
  expect "{Refusal.duplicate_run(7)}" == "there's already a run with the id 7"
  expect "{Refusal.unknown_run(7)}" == "there's no run with the id 7"
  expect "{Refusal.run_is_merging(7)}" == "run 7 is in an unfinished merge"
  expect "{Refusal.unknown_merge(MergeId(7))}" == "merge 7 isn't in progress"
  expect "{Refusal.spare_in_use(7)}" == "the merges in progress need 7 bytes of spare space"
  expect "{Refusal.over_offer(MergeId(7))}" == "merge 7 would read more than was offered for it"
}

test "lowering every limit to 1 makes no merge due" {
  var schedule = holding([100, 100, 100, 10, 10], 8)
  schedule.move_limits([1, 1])
  expect schedule.limits[..3].map(limit => limit.first.in_force) == [2, 3, 8]
    and schedule.start() is none
}

test "a lower limit is reached through the merge that the next run brings on" {
  var schedule = holding([100, 100, 10, 10], 8)
  schedule.move_limits([1, 1])
  schedule.add(Run { id: 4, bytes: 10 })
  merge = schedule.must_start()
  expect merge.ids() == [2, 3, 4]
  schedule.finish(merge.id, Run { id: 9, bytes: 30 })
  schedule.move_limits([1, 1])
  expect schedule.limits[..2].map(limit => limit.first.in_force) == [1, 2]
    and schedule.start() is none
}

test "a lower target leaves a merge that's due as it is, and makes the next one go all the way" {
  var schedule = holding([50, 10, 10, 1, 1], 4)
  schedule.move_limits([1])
  merge = schedule.must_start()
  expect merge.ids() == [3, 4]
  schedule.finish(merge.id, Run { id: 5, bytes: 1 })
  schedule.move_limits([2])
  schedule.add(Run { id: 6, bytes: 1 })
  expect schedule.must_start().ids() == [1, 2, 5, 6]
}

test "a higher limit applies at once, even to a merge that was due" {
  var schedule = holding([10, 10, 10], 2)
  schedule.move_limits([3])
  expect schedule.start() is none
}

test "a limit doesn't fall on the strength of a merge that may be canceled" {
  var schedule = holding([30, 10, 10], 2)
  merge = schedule.must_start()
  schedule.move_limits([3])
  schedule.move_limits([1])
  schedule.cancel(merge.id)
  expect schedule.start() is none
}

test "a target that fell while every run was stuck doesn't make more space start a merge" {
  var schedule = holding([10, 10, 10], 3, spare: 0)
  schedule.move_limits([1])
  schedule.set_spare(10_000)
  expect schedule.start() is none
}

test "a target that fell while a level was blocked doesn't make more space merge all of it" {
  var schedule = holding([40, 10, 1, 1], 3, spare: 0)
  schedule.move_limits([1])
  schedule.set_spare(10_000)
  expect schedule.must_start().ids() == [2, 3]
}

test "among stuck runs too, a lower target leaves a merge as it is, and the next goes all the way" {
  var schedule = holding([70, 70, 20, 5, 1, 1], 3, spare: 70)
  schedule.move_limits([1])
  merge = schedule.must_start()
  expect merge.ids() == [4, 5]
  schedule.finish(merge.id, Run { id: 6, bytes: 1 })
  schedule.move_limits([1])
  expect schedule.start() is none
  schedule.add(Run { id: 7, bytes: 1 })
  expect schedule.must_start().ids() == [2, 3, 6, 7]
}

test "among stuck runs, a merge can start beside one that's in progress" {
  var schedule = holding([70, 70, 20, 20], 1, spare: 70)
  expect schedule.must_start().ids() == [2, 3]
  for id in 4..8 { schedule.add(Run { id, bytes: 10 }) }
  expect schedule.must_start().ids() == [4, 5, 6] and schedule.reserved() == 70
}

test "a merge's offer is forgotten when it ends" {
  var schedule = holding([10, 10], 2)
  merge = schedule.start_span(Span { start: 0, end: 2 }, 20)
  expect schedule.offers.size == 1
  each(
    schedule.cancel(merge.id),
    schedule.finish(merge.id, none),
    schedule.finish(merge.id, Run { id: 0, bytes: 20 }),
  )

  expect schedule.offers.is_empty()
}

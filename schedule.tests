import ./levels { ladder }
import ./runs { MergeId, Run }
import ./tests/helpers { ids }

// A schedule, and the ledger that it reads.
pub data Store { ledger: Ledger, schedule: Schedule }
pub data Started { id: MergeId, level: Size, runs: List<Run> }

pub fn Store.new(levels: List<Level>, limit: Limit, spare: Size) -> Store {
  ledger = Ledger.new(spare)
  Store { schedule: Schedule.new(levels, limit, ledger), ledger }
}

pub fn Store.start(edit self) -> Started? {
  Due { level, span } = try @schedule.take_turn(@ledger)
  runs = @ledger.slots[span.start..span.end].map(slot => slot.run)
  Started { id: @ledger.start(span), level, runs }
}

// Level 0 is for runs of under 80 bytes. The runs get the ids 0, 1, 2 and so on.
fn holding(sizes: [Size], limit: Limit, spare: Size = 10_000) -> Store {
  var store = Store.new(ladder(10, 8), limit, spare)
  for id, bytes in sizes { store.ledger.add(Run { id, bytes }) }
  store
}

fn Store.next(edit self) -> Started { @start() else panic("no merge was due") }
fn Store.move_limits(edit self, targets: [Limit]) { @schedule.move_limits(@ledger, targets) }
fn Store.first_limits(self) -> List<Limit> { @schedule.limits.map(limits => limits.first.in_force) }

test "a merge comes due when a level has more runs than its limit" {
  var store = holding([100, 10, 10, 10], 3)
  expect store.start() is none
  store.ledger.add(Run { id: 4, bytes: 10 })
  expect ids(store.next().runs) == [1, 2, 3, 4]
  expect store.ledger.reserved() == 40 and store.start() is none
}

test "at first the lowest level goes first, and another waits until there's room for it" {
  var store = holding([100, 100, 10, 10], 1, spare: 219)
  small = store.next()
  expect small.level == 0 and store.start() is none
  store.ledger.finish(small.id, Run { id: 9, bytes: 20 })
  expect ids(store.next().runs) == [0, 1]
}

test "a level that has had a turn goes behind the others, even if its merge was canceled" {
  var store = holding([1000, 1000, 100, 100, 10, 10], 1)
  for level in [0, 1, 2, 0, 1, 2] {
    merge = store.next()
    expect merge.level == level
    store.ledger.cancel(merge.id)
  }
}

test "a level that's passed over for lack of room keeps its place in the line" {
  var store = holding([1000, 1000, 100, 100, 10, 10], 1, spare: 200)
  for _ in 0..3 { store.ledger.cancel(store.next().id) }
  store.ledger.set_spare(2000)
  expect store.next().level == 2
}

test "merges can finish in any order" {
  var store = holding([100, 100, 10, 10], 1, spare: 220)
  small = store.next()
  large = store.next()
  store.ledger.finish(large.id, Run { id: 8, bytes: 200 })
  store.ledger.finish(small.id, Run { id: 9, bytes: 20 })
  expect store.ledger.slots.map(slot => slot.run.id) == [8, 9]
}

test "a canceled merge is proposed again, under a new id" {
  var store = holding([10, 10], 1)
  first = store.next()
  store.ledger.cancel(first.id)
  expect store.ledger.reserved() == 0
  second = store.next()
  expect second.runs == first.runs and second.id != first.id
  expect store.ledger.cancel(first.id) fails :unknown_merge(_)
  expect store.ledger.finish(first.id, none) fails :unknown_merge(_)
}

test "the spare space can't be cut below what's in use" {
  var store = holding([10, 10, 10], 1, spare: 19)
  expect store.start() is none
  store.ledger.set_spare(25)
  expect ids(store.next().runs) == [1, 2]
  expect store.ledger.set_spare(19) fails :spare_in_use(20)
  store.ledger.set_spare(20)
}

test "lowering every limit to 1 makes no merge due" {
  var store = holding([100, 100, 100, 10, 10], 8)
  store.move_limits([1, 1])
  expect store.first_limits()[..3] == [2, 3, 8] and store.start() is none
}

test "a lower limit is reached through the merge that the next run brings on" {
  var store = holding([100, 100, 10, 10], 8)
  store.move_limits([1, 1])
  store.ledger.add(Run { id: 4, bytes: 10 })
  merge = store.next()
  expect ids(merge.runs) == [2, 3, 4]
  store.ledger.finish(merge.id, Run { id: 9, bytes: 30 })
  store.move_limits([1, 1])
  expect store.first_limits()[..2] == [1, 2] and store.start() is none
}

test "a lower target leaves a merge that's due as it is, and makes the next one go all the way" {
  var store = holding([50, 10, 10, 1, 1], 4)
  store.move_limits([1])
  merge = store.next()
  expect ids(merge.runs) == [3, 4]
  store.ledger.finish(merge.id, Run { id: 5, bytes: 1 })
  store.move_limits([2])
  store.ledger.add(Run { id: 6, bytes: 1 })
  expect ids(store.next().runs) == [1, 2, 5, 6]
}

test "a higher limit applies at once, even to a merge that was due" {
  var store = holding([10, 10, 10], 2)
  store.move_limits([3])
  expect store.start() is none
}

test "a limit doesn't fall on the strength of a merge that may be canceled" {
  var store = holding([30, 10, 10], 2)
  merge = store.next()
  store.move_limits([3])
  store.move_limits([1])
  store.ledger.cancel(merge.id)
  expect store.start() is none
}

test "a target that fell while every run was stuck doesn't make more space start a merge" {
  var store = holding([10, 10, 10], 3, spare: 0)
  store.move_limits([1])
  store.ledger.set_spare(10_000)
  expect store.start() is none
}

test "a target that fell while a level was blocked doesn't make more space merge all of it" {
  var store = holding([40, 10, 1, 1], 3, spare: 0)
  store.move_limits([1])
  store.ledger.set_spare(10_000)
  expect ids(store.next().runs) == [2, 3]
}

test "among stuck runs too, a lower target leaves a merge as it is, and the next goes all the way" {
  var store = holding([70, 70, 20, 5, 1, 1], 3, spare: 70)
  store.move_limits([1])
  merge = store.next()
  expect ids(merge.runs) == [4, 5]
  store.ledger.finish(merge.id, Run { id: 6, bytes: 1 })
  store.move_limits([1])
  expect store.start() is none
  store.ledger.add(Run { id: 7, bytes: 1 })
  expect ids(store.next().runs) == [2, 3, 6, 7]
}

test "among stuck runs, a merge can start beside one that's in progress" {
  var store = holding([70, 70, 20, 20], 1, spare: 70)
  expect ids(store.next().runs) == [2, 3]
  for id in 4..8 { store.ledger.add(Run { id, bytes: 10 }) }
  expect ids(store.next().runs) == [4, 5, 6] and store.ledger.reserved() == 70
}

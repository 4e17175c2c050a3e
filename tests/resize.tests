// Checks runs whose sizes change, as a store sees them.
import mergetuner { Operations, Options, Run, Tuner }
import ./helpers { added, ample, fixed, must_catch_up, must_start, numbered, opened, usual }

fn Tuner.runs_by_level(self) -> List<Size> { @levels().map(level => level.runs) }

test "a run keeps its id and its place, and takes older runs to the level of its new size" {
  var tuner = opened([20_000, 1000, 1000])
  tuner.resize_run(2, 1500)
  expect tuner.runs() == numbered([20_000, 1500, 1000]) and tuner.runs_by_level() == [2, 1]
  tuner.resize_run(3, 9000)
  expect tuner.runs_by_level() == [0, 3]
  tuner.resize_run(3, 0)
  expect tuner.runs_by_level() == [2, 1]
  expect tuner.resize_run(4, 1000) fails :unknown_run(4)
  expect tuner.runs() == numbered([20_000, 1500, 0]) and tuner.runs_by_level() == [2, 1]
}

test "a run that grows into the next level is an arrival there" {
  var tuner = opened([20_000, 20_000, 1000, 1000], fixed(2))
  tuner.resize_run(3, 7999)
  expect tuner.start_merge() is none
  tuner.resize_run(3, 8000)
  merge = must_start(edit tuner)
  expect merge.runs == numbered([20_000, 20_000, 8000]) and merge.level == 1
}

test "a run that shrinks moves older ones down, where they're arrivals" {
  var tuner = opened([1000, 20_000, 1000], fixed(2))
  tuner.resize_run(2, 8000)
  expect tuner.start_merge() is none
  tuner.resize_run(2, 7999)
  merge = must_start(edit tuner)
  expect merge.runs == numbered([1000, 7999, 1000]) and merge.level == 0
}

test "a new size sets a catch-up merge's price, and leaves its saving" {
  var tuner = opened([5000, 5000])
  tuner.observe(Operations { lookups: 30 })
  expect tuner.preview_catch_up(ample) is none
  tuner.resize_run(1, 1000)
  preview = tuner.preview_catch_up(ample) else panic("no merge was earned")
  expect (preview.runs, preview.saving, preview.price) == (numbered([1000, 5000]), 60.0, 60.0)
  tuner.resize_run(2, 5001)
  expect tuner.preview_catch_up(ample) is none
}

test "stuck runs are merged once one has shrunk enough" {
  var tuner = added([3000, 3000], Options { ..fixed(1), spare_bytes: 5000 })
  expect tuner.levels()[0].is_blocked
  tuner.resize_run(2, 2000)
  expect not tuner.levels()[0].is_blocked
  expect must_start(edit tuner).runs == numbered([3000, 2000]) and tuner.reserved_bytes() == 5000
}

test "a merge keeps its id and its runs, and its space follows their sizes" {
  var tuner = added([1000, 1000], fixed(1))
  merge = must_start(edit tuner)
  tuner.resize_run(1, 1200)
  expect tuner.reserved_bytes() == 2200
  tuner.resize_run(2, 500)
  expect tuner.reserved_bytes() == 1700

  var canceled = copy tuner
  canceled.cancel_merge(merge.id)
  expect canceled.reserved_bytes() == 0 and canceled.runs() == numbered([1200, 500])

  output = Run { id: 3, bytes: 1700 }
  tuner.finish_merge(merge.id, output)
  expect tuner.reserved_bytes() == 0 and tuner.runs() == [output]
}

test "a new size teaches nothing, and changes no limit" {
  var tuner = Tuner.new(usual)
  for run in numbered([1000, 1000, 1000]) {
    tuner.observe(Operations { writes: 10 })
    tuner.add_run(run)
  }

  tuner.observe(Operations { scans: 1000 })
  forecast = tuner.forecast()
  levels = tuner.levels()
  tuner.resize_run(1, 5000)
  expect tuner.forecast() == forecast and tuner.levels() == levels
  expect levels[0].target == 1 and levels[0].limit > 1 and tuner.start_merge() is none
}

test "a merge's speed is learned from its inputs' latest sizes" {
  var tuner = added([1000, 1000, 1000], fixed(2))
  merge = must_start(edit tuner)
  tuner.resize_run(1, 2000)
  tuner.finish_merge(merge.id, Run { id: 1, bytes: 4000 }, 4ms)
  tuner.add_run(Run { id: 2, bytes: 1000 })
  tuner.observe(Operations { scans: 1000 })
  expect tuner.preview_catch_up(ample)?.price == 5000.0
}

test "a run can't outgrow the space that all the merges share, until room is made" {
  var tuner = added([9000, 9000, 1000, 1000], Options { ..fixed(1), spare_bytes: 21_000 })
  small = must_start(edit tuner)
  large = must_start(edit tuner)
  tuner.resize_run(4, 2000)
  expect tuner.resize_run(4, 2001) fails :spare_in_use(21_001)
  expect tuner.runs() == numbered([9000, 9000, 1000, 2000]) and tuner.reserved_bytes() == 21_000
  each(
    tuner.set_spare_bytes(21_001),
    tuner.cancel_merge(small.id),
    tuner.cancel_merge(large.id),
    tuner.resize_run(1, 8999),
  )

  tuner.resize_run(4, 2001)
  expect tuner.runs()[3].bytes == 2001
}

test "a run of the largest size is refused in a merge, and accepted outside one" {
  largest = 1 << 56
  var tuner = added([1000, 1000], Options { ..fixed(1), spare_bytes: largest })
  merge = must_start(edit tuner)
  expect tuner.resize_run(2, largest) fails :spare_in_use(_)
  tuner.cancel_merge(merge.id)
  for id in 1..=2 { tuner.resize_run(id, largest) }
  expect tuner.runs_by_level().last() == 2 and tuner.forecast().now.runs == 2.0
  expect tuner.start_merge() is none
}

test "a catch-up merge can grow up to its own offer, and no further" {
  var tuner = opened([1000, 1000, 1000, 1000])
  tuner.observe(Operations { scans: 10 })
  first = must_catch_up(edit tuner, 2500)
  second = must_catch_up(edit tuner, 3000)
  tuner.resize_run(1, 1500)
  expect tuner.resize_run(2, 1001) fails :over_offer(refused) and refused == first.id
  tuner.resize_run(4, 2000)
  expect tuner.resize_run(4, 2001) fails :over_offer(refused) and refused == second.id
  expect tuner.runs() == numbered([1500, 1000, 1000, 2000]) and tuner.reserved_bytes() == 5500
  each(tuner.resize_run(1, 1499), tuner.cancel_merge(first.id))
  tuner.resize_run(2, 1001)
  expect tuner.runs()[1].bytes == 1001
}

test "a catch-up merge is held to the spare space too, but its offer is the first reason given" {
  var tuner = opened([1000, 1000], Options { ..usual, spare_bytes: 2200 })
  tuner.observe(Operations { scans: 10 })
  _ = must_catch_up(edit tuner, 2500)
  expect tuner.resize_run(1, 1501) fails :over_offer(_)
  expect tuner.resize_run(1, 1500) fails :spare_in_use(2500)
  tuner.set_spare_bytes(2500)
  tuner.resize_run(1, 1500)
  expect tuner.reserved_bytes() == 2500
}

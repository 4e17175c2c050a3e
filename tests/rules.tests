// Drives the package with a store that holds real values, and has several merges going at once. It
// checks the rules of NOTES.md from the store's own records, and not from the tuner's.
import mergetuner { Merge, Operations, Options, Run, Tuner }
import random

type Key = Int where 0 <= it < 40
type Spare = Size where it <= 60

// A step's u8 picks one of the merges or the runs.
type Step =
  | flush(Key, u8)
  | write_heavily
  | scan_heavily
  | start
  | finish(u8)
  | cancel(u8)
  | set_spare(Spare)
  | drop_oldest
  | reopen

// Each key takes one byte.
data Table { id: Int, values: Map<Int, Int> }

fn Table.run(self) -> Run { Run { id: @id, bytes: @values.size } }

type Store {
  tuner: Tuner,
  spare: Size = 30,
  tables: List<Table> = [],
  merges: List<Merge> = [],
  latest: Map<Int, Int> = Map(),
  next_id: Int = 0,
}

fn options(spare_bytes: Size) -> Options {
  Options { flush_bytes: 2, spare_bytes, fanout: 3, highest_limit: 4, half_life: 10 }
}

fn Store.new() -> Store { Store { tuner: Tuner.new(options(30)) } }

fn Store.new_table(edit self) -> Table {
  @next_id += 1
  Table { id: @next_id, values: Map() }
}

fn Store.needed(self) -> Int { @merges.sum(merge => merge.runs.sum(run => run.bytes)) }
fn Store.is_merging(self, run: Run) -> Bool { @merges.any(merge => merge.runs.has(run)) }

fn Store.lookup(self, key: Int) -> Int? {
  (try @tables.last_where(table => table.values.has(key))).values.get(key)
}

// Returns the position of a merge's oldest run, having checked that the others follow it.
fn Store.position(self, merge: Merge) -> Int {
  start = @tables.find_where(table => table.run() == merge.runs[0]) else panic("no such run")
  expect @tables[start..].first_items(merge.runs.size).map(table => table.run()) == merge.runs
  start
}

fn Store.flush(edit self, first_key: Int, keys: Int) {
  var table = @new_table()
  for key in first_key..first_key + keys {
    table.values[key] = table.id
    @latest[key] = table.id
  }

  @tuner.add_run(table.run())
  @tables.push(table)
}

fn Store.shift_mix(edit self, done: Operations) {
  var before = copy @tuner
  @tuner.observe(done)
  var after = copy @tuner
  expect after.start_merge() == before.start_merge()
}

fn Store.start(edit self) {
  merge = @tuner.start_merge() else return @expect_nothing_to_merge()
  _ = @position(merge)
  expect merge.runs.size >= 2 and not merge.runs.any(run => @is_merging(run))
  expect @merges.all(other => other.id != merge.id)
  @merges.push(merge)
}

// A run is in level 0, 1 or 2 by whether it, or a newer one, has 6 or 18 bytes. None reaches 54.
fn Store.level_of(self, at: Int) -> Int {
  [6, 18].count(floor => @tables[at..].any(table => table.values.size >= floor))
}

fn Store.expect_nothing_to_merge(self) {
  for level, status in @tuner.levels() {
    held = List.filled_by(@tables.size, at => at).filter(at => @level_of(at) == level)
    idle = held.filter(at => not @is_merging(@tables[at].run()))
    expect status.runs == held.size and status.is_blocked == (idle.size > status.limit)
    for at in idle {
      if status.is_blocked and idle.has(at + 1) {
        expect @tables[at].values.size + @tables[at + 1].values.size > @spare - @needed()
      }
    }
  }
}

fn Store.finish(edit self, merge: Merge) {
  start = @position(merge)
  var output = @new_table()
  for table in @tables[start..start + merge.runs.size] {
    for key, value in table.values { output.values[key] = value }
  }

  is_empty = output.values.is_empty()
  @tuner.finish_merge(merge.id, if is_empty { none } else { output.run() })
  @tables.replace_range(start, start + merge.runs.size, if is_empty { [] } else { [output] })
  expect @tuner.finish_merge(merge.id, none) fails :unknown_merge(_)
}

fn Store.set_spare(edit self, bytes: Size) {
  if bytes < @needed() {
    expect @tuner.set_spare_bytes(bytes) fails :spare_in_use(_)
    return
  }

  @tuner.set_spare_bytes(bytes)
  @spare = bytes
}

fn Store.drop_oldest(edit self) {
  oldest = (@tables.first() else return).run()
  if @is_merging(oldest) {
    expect @tuner.remove_run(oldest.id) fails :run_is_merging(_)
    return
  }

  @tuner.remove_run(oldest.id)
  dropped = @tables.remove(0)
  @latest.retain((key, value) => dropped.values.get(key) != value)
}

fn Store.take_merge(edit self, pick: u8) -> Merge? {
  if @merges.is_empty() { none } else { @merges.remove(Int(pick) % @merges.size) }
}

fn Store.apply(edit self, step: Step) {
  match step {
    :flush(key, keys) => @flush(key, Int(keys) % 8)
    :write_heavily => @shift_mix(Operations { writes: 1000 })
    :scan_heavily => @shift_mix(Operations { scans: 1000, scan_time: 1s })
    :start => @start()
    :finish(pick) => if @take_merge(pick) is some(merge) { @finish(merge) }
    :cancel(pick) => if @take_merge(pick) is some(merge) { @tuner.cancel_merge(merge.id) }
    :set_spare(bytes) => @set_spare(bytes)
    :drop_oldest => @drop_oldest()
    :reopen => {
      @merges.clear()
      @tuner = Tuner.open(options(@spare), @tables.map(table => table.run()))
      expect @tuner.start_merge() is none
    }
  }

  expect @tuner.runs() == @tables.map(table => table.run())
  expect @tuner.reserved_bytes() == @needed() and @needed() <= @spare
  expect @latest.all((key, value) => @lookup(key) == value)
}

// Each generated step comes after a flush and a call for a merge, or few lists would reach one.
test "the rules hold whatever the store reports" (steps: List<Step>) {
  var store = Store.new()
  for at, step in steps {
    for each_step in [:flush(at * 7 % 40, 2), :start, step] { store.apply(each_step) }
  }
}

test "the rules hold through a long life, with merges that overlap in time" {
  var store = Store.new(), rng = random.new(each(0..4)), most_at_once = 0
  for _ in 0..3000 {
    pick = u8(rng.below(256))
    store.apply(match rng.below(100) {
      0..=29 => :flush(rng.below(40), pick)
      30..=64 => :start
      65..=84 => :finish(pick)
      85..=88 => :cancel(pick)
      89..=91 => :write_heavily
      92..=94 => :scan_heavily
      95..=97 => :set_spare(rng.below(61))
      98 => :drop_oldest
      else => :reopen
    })

    most_at_once = max(most_at_once, store.merges.size)
  }

  expect most_at_once >= 3
}

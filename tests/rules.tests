// Drives the package with a store that holds real values, and has several merges going at once. It
// checks the rules of NOTES.md from the store's own records, and not from the tuner's.
import mergetuner { AllowedLimit, Merge, MergeId, Operations, Options, Run, Tuner }
import random

type Key = Int where 0 <= it < 40
type KeyCount = Size where it <= 40
type Spare = Size where it <= 60

// A step's u8 picks one of the merges or the runs.
type Step =
  | flush(Key, u8)
  | write_heavily
  | scan_heavily
  | start
  | catch_up(Spare)
  | finish(u8)
  | cancel(u8)
  | set_spare(Spare)
  | drop(u8)
  | resize(u8, KeyCount)
  | reopen

// Each key takes one byte.
data Table { id: Int, values: Map<Int, Int> }

fn Table.run(self) -> Run { Run { id: @id, bytes: @values.size } }

// The limits that the tuner may pick from.
table Policy | lowest: AllowedLimit | highest: AllowedLimit {
  tuned      | 1                    | 4
  fixed      | 3                    | 3
}

// What the store knows of a level's limit without asking for it. Under a fixed policy, it knows the
// limit exactly.
data Bounds { least: Int, most: Int }

const level_count = 3

type Store {
  tuner: Tuner,
  policy: Policy,
  bounds: List<Bounds>,
  // The same for the second limit, which doesn't count stuck runs, and so can fall further.
  second_bounds: List<Bounds>,
  // The levels, from the one that has gone longest without starting an ordinary merge.
  line: List<Int> = [0, 1, 2],
  // For each level, the others that were merged while it could have been, since its own last merge.
  overtaken_by: List<Set<Int>> = List.filled(level_count, Set<Int>()),
  spare: Size = 30,
  tables: List<Table> = [],
  merges: List<Merge> = [],
  offers: Map<MergeId, Size> = Map(),
  latest: Map<Int, Int> = Map(),
  next_id: Int = 0,
}

fn options(policy: Policy, spare_bytes: Size) -> Options {
  Options {
    flush_bytes: 2,
    spare_bytes,
    fanout: 3,
    lowest_limit: policy.lowest,
    highest_limit: policy.highest,
    half_life: 10,
  }
}

fn exactly(limit: Int) -> Bounds { Bounds { least: limit, most: limit } }

fn Store.new(policy: Policy) -> Store {
  Store {
    tuner: Tuner.new(options(policy, 30)),
    policy,
    bounds: List.filled(level_count, exactly(policy.highest)),
    second_bounds: List.filled(level_count, exactly(policy.highest)),
  }
}

fn Store.new_table(edit self) -> Table {
  @next_id += 1
  Table { id: @next_id, values: Map() }
}

fn Store.needed(self) -> Int { @merges.sum(merge => merge.runs.sum(run => run.bytes)) }
fn Store.is_merging(self, run: Run) -> Bool { @merges.any(merge => merge.runs.has(run)) }

fn Store.lookup(self, key: Int) -> Int? {
  (try @tables.last_where(table => table.values.has(key))).values.get(key)
}

// Returns the position of a merge's oldest run, having checked that the others follow it.
fn Store.position(self, merge: Merge) -> Int {
  start = @tables.find_where(table => table.run() == merge.runs[0]) else panic("no such run")
  expect @tables[start..].first_items(merge.runs.size).map(table => table.run()) == merge.runs
  start
}

fn Store.flush(edit self, first_key: Int, keys: Int) {
  var table = @new_table()
  for key in first_key..first_key + keys {
    table.values[key] = table.id
    @latest[key] = table.id
  }

  @tuner.add_run(table.run())
  @tables.push(table)
  @allow_retuning()
}

fn Store.shift_mix(edit self, done: Operations) {
  var before = copy @tuner
  @tuner.observe(done)
  var after = copy @tuner
  expect after.start_merge() == before.start_merge()
}

fn Store.start(edit self) {
  merge = @tuner.start_merge() else return @expect_nothing_to_merge()
  @check_no_level_starves(merge)
  @line = @line.filter(level => level != merge.level) + [merge.level]
  @begin(merge)
}

// However seldom the store asks, and whatever it reports in between, a level that has a merge to
// start never waits for the same other level twice.
fn Store.check_no_level_starves(edit self, started: Merge) {
  for level, status in @tuner.levels() {
    if level == started.level {
      @overtaken_by[level].clear()
    } else if @count_free_loose(level) > status.limit and @has_room_to_merge(level) {
      expect not @overtaken_by[level].has(started.level)
      @overtaken_by[level].add(started.level)
    }
  }
}

// Which merge has been earned is checked in catch_up_model.tests.
fn Store.catch_up(edit self, offer: Size) {
  merge = @tuner.start_catch_up(offer) else return
  expect merge.runs.sum(run => run.bytes) <= offer and merge.level == @level_of(@position(merge))
  @offers[merge.id] = offer
  @begin(merge)
}

fn Store.begin(edit self, merge: Merge) {
  _ = @position(merge)
  expect merge.runs.size >= 2 and not merge.runs.any(run => @is_merging(run))
  expect @merges.all(other => other.id != merge.id)
  @merges.push(merge)
}

// A run is in level 0, 1 or 2 by whether it, or a newer one, has 6 or 18 bytes. None reaches 54.
fn Store.level_of(self, at: Int) -> Int {
  [6, 18].count(floor => @tables[at..].any(table => table.values.size >= floor))
}

fn Store.held(self, level: Int) -> List<Int> {
  List.filled_by(@tables.size, at => at).filter(at => @level_of(at) == level)
}

fn Store.free(self, level: Int) -> List<Int> {
  @held(level).filter(at => not @is_merging(@tables[at].run()))
}

// Returns the runs of a level that aren't stuck.
fn Store.loose(self, level: Int) -> List<Int> {
  held = @held(level)
  held.filter(at => {
    neighbors = [at - 1, at + 1].filter(other => held.has(other))
    neighbors.is_empty()
      or neighbors.any(other => @tables[at].values.size + @tables[other].values.size <= @spare)
  })
}

fn Store.count_free_loose(self, level: Int) -> Int {
  @loose(level).count(at => not @is_merging(@tables[at].run()))
}

fn Store.has_room_to_merge(self, level: Int) -> Bool {
  free = @free(level)
  free.any(
    at => free.has(at + 1)
      and @tables[at].values.size + @tables[at + 1].values.size <= @spare - @needed()
  )
}

fn Store.expect_nothing_to_merge(self) {
  for level, status in @tuner.levels() {
    expect status.runs == @held(level).size
    free = @free(level)
    expect status.is_blocked == (free.size > status.limit and free.any(at => free.has(at + 1)))
    expect not (@count_free_loose(level) > status.limit and @has_room_to_merge(level))
  }
}

// The limits of the levels that are in use may now move, but not to below the runs that they hold.
fn Store.allow_retuning(edit self) {
  for level in 0..=@level_of(0) {
    @bounds[level] = @bounds[level].retuned(@policy, @held(level).size)
    @second_bounds[level] = @second_bounds[level].retuned(@policy, @loose(level).size)
  }
}

fn Bounds.retuned(self, policy: Policy, runs: Int) -> Bounds {
  Bounds {
    least: max(policy.lowest, min(@least, runs)),
    most: max(policy.highest, min(@most, runs)),
  }
}

// Rules 4 and 6. Once the tuner has left some runs of a level alone though there was room to merge
// them, it can't ask for that level to be merged until it has more. Stuck runs neither bring a
// merge on, nor keep the others from theirs.
fn Store.check_next_merge(edit self) {
  var probe = copy @tuner
  next = probe.start_merge()
  if next is some(merge) {
    start = @position(merge)
    expect @level_of(start) == merge.level and @level_of(start + merge.runs.size - 1) == merge.level
    expect @free(merge.level).size > @bounds[merge.level].least
    expect @count_free_loose(merge.level) > @second_bounds[merge.level].least
  }

  for passed_over in @line {
    if passed_over == next?.level { break }
    if not @has_room_to_merge(passed_over) { continue }
    free = @free(passed_over).size
    loose = @count_free_loose(passed_over)
    expect free <= @bounds[passed_over].most or loose <= @second_bounds[passed_over].most

    // Whichever of the two limits held the merge back, the reported one is at least this.
    edit bounds = @bounds[passed_over]
    bounds.least = max(bounds.least, loose)
  }
}

fn Store.check_reported_limits(self) {
  for level, status in @tuner.levels() {
    expect @bounds[level].least <= status.limit <= @bounds[level].most
  }
}

// A level is blocked just when more space would give it the merge that it lacks.
fn Store.check_blocked(self) {
  var ample = copy @tuner
  ample.set_spare_bytes(1_000_000)
  now = levels_with_a_merge(@tuner)
  with_space = levels_with_a_merge(ample)
  for level, status in @tuner.levels() {
    expect status.is_blocked
      == (@free(level).size > status.limit and not now.has(level) and with_space.has(level))
  }
}

// Levels take turns, so each one's merge comes up if those before it are canceled.
fn levels_with_a_merge(take tuner: Tuner) -> Set<Int> {
  var levels = Set<Int>()
  while tuner.start_merge() is some(merge) and not levels.has(merge.level) {
    levels.add(merge.level)
    tuner.cancel_merge(merge.id)
  }

  levels
}

// No limit gets rid of a stuck run, so each one is on top of what ample space would lead to.
fn Store.check_forecast(self) {
  var ample = copy @tuner
  ample.set_spare_bytes(1_000_000)
  stuck = @tables.size - [0, 1, 2].sum(level => @loose(level).size)
  expect @tuner.forecast().tuned.runs == ample.forecast().tuned.runs + F64(stuck)
}

fn Store.finish(edit self, merge: Merge) {
  start = @position(merge)
  var output = @new_table()
  for table in @tables[start..start + merge.runs.size] {
    for key, value in table.values { output.values[key] = value }
  }

  is_empty = output.values.is_empty()
  @tuner.finish_merge(merge.id, if is_empty { none } else { output.run() })
  @tables.replace_range(start, start + merge.runs.size, if is_empty { [] } else { [output] })
  @allow_retuning()
  expect @tuner.finish_merge(merge.id, none) fails :unknown_merge(_)
}

fn Store.set_spare(edit self, bytes: Size) {
  if bytes < @needed() {
    expect @tuner.set_spare_bytes(bytes) fails :spare_in_use(_)
    return
  }

  @tuner.set_spare_bytes(bytes)
  @spare = bytes
}

fn Store.drop(edit self, pick: u8) {
  if @tables.is_empty() { return }
  at = Int(pick) % @tables.size
  run = @tables[at].run()
  if @is_merging(run) {
    expect @tuner.remove_run(run.id) fails :run_is_merging(_)
    return
  }

  @tuner.remove_run(run.id)
  dropped = @tables.remove(at)
  @latest.retain((key, value) => dropped.values.get(key) != value)
  @allow_retuning()
}

// Cuts keys out of a table, or attaches others to it. The limits aren't allowed to move for this.
fn Store.resize(edit self, pick: u8, keys: KeyCount) {
  if @tables.is_empty() { return }
  at = Int(pick) % @tables.size
  run = @tables[at].run()
  var merges = @merges
  for edit merge in merges {
    if merge.runs.find(run) is some(input) { merge.runs[input].bytes = keys }
  }

  if merges.first_where(merge => @is_over_offer(merge)) is some(merge) {
    expect @tuner.resize_run(run.id, keys) fails :over_offer(id) and id == merge.id
    return
  }

  needed = merges.sum(merge => merge.runs.sum(input => input.bytes))
  if needed > @spare {
    expect @tuner.resize_run(run.id, keys) fails :spare_in_use(bytes) and bytes == needed
    return
  }

  @tuner.resize_run(run.id, keys)
  @merges = merges
  for key in 0..50 {
    size = @tables[at].values.size
    if size > keys and @tables[at].values.swap_remove(key) is some(value) {
      if @latest.get(key) == value { _ = @latest.swap_remove(key) }
    } else if size < keys and not @tables[at].values.has(key) {
      @tables[at].values[key] = run.id
      if not @tables[at + 1..].any(newer => newer.values.has(key)) { @latest[key] = run.id }
    }
  }
}

fn Store.is_over_offer(self, merge: Merge) -> Bool {
  @offers.get(merge.id) is some(offer) and merge.runs.sum(run => run.bytes) > offer
}

fn Store.take_merge(edit self, pick: u8) -> Merge? {
  if @merges.is_empty() { none } else { @merges.remove(Int(pick) % @merges.size) }
}

fn Store.apply(edit self, step: Step) {
  match step {
    :flush(key, keys) => @flush(key, Int(keys) % 8)
    :write_heavily => @shift_mix(Operations { writes: 1000 })
    :scan_heavily => @shift_mix(Operations { scans: 1000, scan_time: 1s })
    :start => @start()
    :catch_up(offer) => @catch_up(offer)
    :finish(pick) => if @take_merge(pick) is some(merge) { @finish(merge) }
    :cancel(pick) => if @take_merge(pick) is some(merge) { @tuner.cancel_merge(merge.id) }
    :set_spare(bytes) => @set_spare(bytes)
    :drop(pick) => @drop(pick)
    :resize(pick, keys) => @resize(pick, keys)
    :reopen => {
      @merges.clear()
      @offers.clear()
      @line.sort()
      for edit others in @overtaken_by { others.clear() }
      @tuner = Tuner.open(options(@policy, @spare), @tables.map(table => table.run()))
      @bounds =
        List.filled_by(level_count, level => exactly(max(@policy.highest, @held(level).size)))
      @second_bounds = @bounds
      @allow_retuning()
      expect @tuner.start_merge() is none
    }
  }

  expect @tuner.runs() == @tables.map(table => table.run())
  expect @tuner.reserved_bytes() == @needed() and @needed() <= @spare
  expect @latest.all((key, value) => @lookup(key) == value)
  @check_next_merge()
  @check_reported_limits()
  @check_blocked()
}

// Each generated step comes after a flush and a call for a merge, or few lists would reach one.
test "the rules hold whatever the store reports" (policy: Policy, steps: List<Step>) {
  set_time_limit(120s)
  var store = Store.new(policy)
  for at, step in steps {
    for each_step in [:flush(at * 7 % 40, 2), :start, step] { store.apply(each_step) }
  }

  store.check_forecast()
}

test "the rules hold through a long life, with merges that overlap in time" {
  var store = Store.new(each(Policy.all)), rng = random.new(each(0..4)), most_at_once = 0
  (asks, resizes) = each((false, false), (true, false), (true, true))
  for _ in 0..3000 {
    pick = u8(rng.below(256))
    store.apply(match rng.below(100) {
      0..=29 => :flush(rng.below(40), pick)
      30..=64 => :start
      65..=84 => :finish(pick)
      85..=88 => :cancel(pick)
      89..=91 => :write_heavily
      92..=94 => :scan_heavily
      95..=97 => :set_spare(rng.below(61))
      98 => :drop(pick)
      else => :reopen
    })

    if asks and pick % 4 == 0 { store.apply(:catch_up(rng.below(61))) }
    if resizes and pick % 3 == 0 {
      store.apply(:resize(u8(rng.below(256)), rng.below(if pick < 224 { 8 } else { 41 })))
    }

    if pick < 32 { store.check_forecast() }
    most_at_once = max(most_at_once, store.merges.size)
  }

  expect most_at_once >= 3
}

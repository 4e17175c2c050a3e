// Checks every catch-up merge against a slow model, which adds each read to each run's toll and
// tries every merge. Sizes are in hundreds of bytes, so that all times are whole microseconds.
import mergetuner { CatchUp, Merge, Operations, Options, Run, Tuner }
import random
import ./helpers { bytes_of }

type Hundreds = Size where it <= 120

// A step's u8 picks one of the merges or the runs.
type Step =
  | flush(Hundreds)
  | report(Hundreds, Bool)
  | start
  | ask(Hundreds)
  | finish(u8, Hundreds?, Bool)
  | cancel(u8)
  | set_spare(Hundreds)
  | drop(u8)
  | resize(u8, Hundreds)
  | reopen

data Held { run: Run, toll: Int = 0 }

// An ordinary merge has no price to pay, and no offer to keep within.
data Running { merge: Merge, price: Int = 0, offer: Size? = none }

type Store {
  tuner: Tuner = Tuner.new(options(20_000)),
  spare: Size = 20_000,
  held: List<Held> = [],
  running: List<Running> = [],
  next_id: Int = 0,
  // Merges that are timed all take twice the guess.
  price_of_100_bytes: Int = 1,
  lost: Int = 0,
  paid: Int = 0,
  catch_ups: Int = 0,
}

fn options(spare_bytes: Size) -> Options {
  Options { flush_bytes: 1000, spare_bytes, fanout: 3, lowest_limit: 3, half_life: 100 }
}

fn Store.needed(self) -> Int { @running.sum(running => bytes_of(running.merge.runs)) }
fn Store.is_merging(self, run: Run) -> Bool { @running.any(running => running.merge.runs.has(run)) }

fn Store.new_run(edit self, size: Hundreds) -> Run {
  @next_id += 1
  Run { id: @next_id, bytes: 100 * size }
}

fn Store.expected(self, offer: Size) -> CatchUp? {
  var probe = copy @tuner
  if probe.start_merge() is not none { return none }
  var best: CatchUp? = none, best_gain = -1
  for start in 0..@held.size {
    for end in reverse start + 2..@held.size + 1 {
      runs = @held[start..end].map(held => held.run)
      if bytes_of(runs) > min(offer, @spare - @needed()) { continue }
      if runs.any(run => @is_merging(run)) { continue }
      saving = @held[start + 1..end].sum(held => held.toll)
      price = bytes_of(runs) / 100 * @price_of_100_bytes
      if saving > 0 and saving - price > best_gain {
        best = CatchUp { runs, saving: F64(saving), price: F64(price) }
        best_gain = saving - price
      }
    }
  }

  best
}

fn Store.report(edit self, operations: Size, has_scan: Bool) {
  lookups = operations % 8
  @tuner.observe(Operations { writes: operations, lookups, scans: if has_scan { 1 } else { 0 } })
  toll = 2 * lookups + if has_scan { 50 } else { 0 }
  for at in 0..@held.size {
    @held[at].toll += toll
    if at > 0 { @lost += toll }
  }
}

fn Store.ask(edit self, offer: Size) {
  expected = @expected(offer)
  expect @tuner.preview_catch_up(offer) == expected
  started = @tuner.start_catch_up(offer)
  expect started?.runs == expected?.runs
  merge = started else return
  price = bytes_of(merge.runs) / 100 * @price_of_100_bytes
  @running.push(Running { merge, price, offer })
  @paid += price
  @catch_ups += 1
  expect bytes_of(merge.runs) <= offer and @paid <= @lost
}

fn Store.take_merge(edit self, pick: u8) -> Running? {
  if @running.is_empty() { none } else { @running.remove(Int(pick) % @running.size) }
}

fn Store.finish(edit self, merge: Merge, size: Hundreds?, is_timed: Bool) {
  output = size.map(hundreds => @new_run(hundreds))
  bytes = bytes_of(merge.runs)
  @tuner.finish_merge(merge.id, output, if is_timed { 2us * (bytes / 100) } else { none })
  if is_timed and bytes > 0 { @price_of_100_bytes = 2 }
  start = @held.find_where(held => held.run == merge.runs[0]) else panic("no such run")
  @held.remove_range(start, start + merge.runs.size)
  if output is some(run) { @held.insert(start, Held { run }) }
}

fn Store.resize(edit self, at: Int, bytes: Size) {
  run = @held[at].run
  if @running.find_where(running => running.merge.runs.has(run)) is some(taken_by) {
    Running { merge, offer, .. } = @running[taken_by]
    inputs = merge.runs.map(input => if input == run { Run { id: run.id, bytes } } else { input })
    if (offer is some(most) and bytes_of(inputs) > most) or @needed() + bytes - run.bytes > @spare {
      expect @tuner.resize_run(run.id, bytes) fails :over_offer(_) | :spare_in_use(_)
      return
    }

    @running[taken_by].merge.runs = inputs
  }

  @tuner.resize_run(run.id, bytes)
  @held[at].run.bytes = bytes
}

fn Store.apply(edit self, step: Step) {
  match step {
    :flush(size) => {
      run = @new_run(size % 30)
      @tuner.add_run(run)
      @held.push(Held { run })
    }
    :report(operations, has_scan) => @report(operations, has_scan)
    :start => if @tuner.start_merge() is some(merge) { @running.push(Running { merge }) }
    :ask(offer) => @ask(100 * offer)
    :finish(pick, size, is_timed) => if @take_merge(pick) is some(running) {
      @finish(running.merge, size, is_timed)
    }
    :cancel(pick) => if @take_merge(pick) is some(running) {
      @tuner.cancel_merge(running.merge.id)
      @paid -= running.price
    }
    :set_spare(more) => {
      @spare = @needed() + 200 * more
      @tuner.set_spare_bytes(@spare)
    }
    :drop(pick) => if not @held.is_empty() {
      at = Int(pick) % @held.size
      if not @is_merging(@held[at].run) { @tuner.remove_run(@held.remove(at).run.id) }
    }
    :resize(pick, size) => if not @held.is_empty() { @resize(Int(pick) % @held.size, 100 * size) }
    :reopen => {
      runs = @held.map(held => held.run)
      self = Store {
        tuner: Tuner.open(options(@spare), runs),
        spare: @spare,
        held: runs.map(run => Held { run }),
        next_id: @next_id,
        catch_ups: @catch_ups,
      }
    }
  }

  expect @tuner.preview_catch_up(1_000_000) == @expected(1_000_000)
}

type Steps = List<Step> where it.size <= 40

// Each generated step comes after a flush and a few reads, or few lists would earn a merge.
test "catch-up merges match the model, whatever the store reports" (steps: Steps) {
  var store = Store {}
  for at, step in steps {
    for each_step in [:flush(at % 5), :report(at % 3, false), :start, step] {
      store.apply(each_step)
    }
  }
}

test "catch-up merges match the model through a long life, with merges that overlap in time" {
  var store = Store {}, rng = random.new(each(0..4)), most_at_once = 0
  resizes = each(false, true)
  for _ in 0..3000 {
    pick = u8(rng.below(256))
    size = rng.below(121)
    store.apply(match rng.below(100) {
      0..=21 => :flush(size)
      22..=39 => :report(size, pick < 128)
      40..=51 => :start
      52..=71 => :ask(size)
      72..=88 => :finish(pick, if size < 10 { none } else { size / 2 }, rng.below(20) == 0)
      89..=92 => :cancel(pick)
      93..=95 => :set_spare(size)
      96..=98 => :drop(pick)
      else => :reopen
    })

    if resizes and pick % 3 == 0 { store.apply(:resize(u8(rng.below(256)), rng.below(40))) }
    most_at_once = max(most_at_once, store.running.size)
  }

  expect store.catch_ups >= 50 and most_at_once >= 3
}

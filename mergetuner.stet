// Decides when a log-structured store or a search index should merge its sorted runs.
//
// The store reports its operations, its new runs and its finished merges. The tuner learns what
// those cost, picks how many runs each level may collect, and says which merge to perform next. It
// does no input or output, and a report that it refuses changes nothing.

pub module

must only panic explicitly

import ./catch_up { Earned, Terms }
import ./ledger { Ledger, has_repeated_id, space_needed }
import ./level_view { LevelView }
import ./levels { divides_by, ladder }
import ./model { Model }
import ./planner { Choices, Plan }
import ./runs { Slot, Span, largest_size }
import ./schedule { Schedule }
import ./tolls { Tolls, to_attos, to_micros }
import ./workload

pub type Run = runs.Run
pub type MergeId = runs.MergeId
pub type Refusal = ledger.Refusal
pub type Operations = model.Operations
pub type Costs = model.Costs
pub type Mix = workload.Mix
pub type Elapsed = model.Elapsed
pub type FlushBytes = levels.FlushBytes
pub type Fanout = levels.Fanout
pub type HalfLife = workload.HalfLife

// The tuner tries every limit that it's allowed, which is why they're bounded.
pub type AllowedLimit = Size where 1 <= it <= 64

pub data Options {
  // The usual size of a new run. Level 0 is for runs of less than fanout times this.
  flush_bytes: FlushBytes,
  // The space that unfinished merges may use between them.
  spare_bytes: Size,
  fanout: Fanout = 8,
  // The limits that the tuner picks from. Make them equal for a fixed policy.
  lowest_limit: AllowedLimit = 1,
  highest_limit: AllowedLimit = 8,
  half_life: HalfLife = 1_000_000,
} where lowest_limit <= highest_limit

// A merge to perform. Its runs are adjacent in age, and are listed oldest first. Its level is that
// of the oldest.
pub data Merge { id: MergeId, level: Size, runs: List<Run> }

pub data Forecast {
  // The measured mix that the limits are picked for.
  mix: Mix,
  // Reads with the runs that the store has now, and writes under the limits that are in force.
  now: Costs,
  // The long-run averages once every level has reached its target, if merges have room and keep up.
  // The runs that are stuck now, for lack of spare space, are added to those.
  tuned: Costs,
}

pub data LevelStatus {
  runs: Size,
  // The first limit, and the target that it's moving toward. Stuck runs can keep it above the
  // target, but the loose runs have a second limit, which still follows the target.
  limit: Size,
  target: Size,
  // The level has more free runs than its limit, counting stuck ones, and has no merge to start,
  // but would have one with enough spare space. What other merges are using counts as lacking.
  is_blocked: Bool,
}

// A catch-up merge that reads have earned. Times are in microseconds.
pub data CatchUp {
  // These are adjacent in age, and are listed oldest first.
  runs: List<Run>,
  // The time that reads have lost to those runs, leaving out the oldest.
  saving: F64,
  // The time that merging them is believed to take.
  price: F64,
}

pub type Tuner { options: Options, ledger: Ledger, schedule: Schedule, model: Model, tolls: Tolls }
  // Options and levels
  //
  // Levels are divided by the sizes that the options give.
  claim divides_by(@schedule.levels, @options.flush_bytes, @options.fanout)

  // Neither ever changes. Limits, turns and overlaps are kept by a level's number, which would
  // otherwise come to mean runs of another size.
  claim every method {
    @schedule.levels == old @schedule.levels and @options == old @options
  }

  // Merges and space
  //
  // Only start_merge and start_catch_up take runs for a merge. That resize_run moves no run into or
  // out of one is among its own claims.
  claim every pub method except [start_merge, start_catch_up, resize_run] {
    every slot in @ledger.slots { slot.merge is none or (old @ledger.slots).has(slot) }
  }

  // The count that numbers merges never goes back, so this tuner gives out no id twice.
  claim every method { @ledger.merges_started >= old @ledger.merges_started }

  // A merge keeps its runs until it's finished or canceled. Only resize_run changes their sizes.
  claim every pub method except [finish_merge, cancel_merge, resize_run] {
    every slot in old @ledger.slots { slot.merge is none or @ledger.slots.has(slot) }
  }

  // A merge keeps its offer too, and the ledger holds its runs to that.
  claim every pub method except [start_catch_up, finish_merge, cancel_merge] {
    identical(@ledger.offers, old @ledger.offers)
  }

  // The spare space is always what the store last said that it was.
  claim every method except [set_spare_bytes] { @spare_bytes() == (old self).spare_bytes() }

  // Limits and turns
  //
  // Limits only change when a new run, a finished merge or a removal is reported.
  claim every pub method except [add_run, finish_merge, remove_run] {
    @schedule.limits == old @schedule.limits
  }

  // Even then, none falls below the number of runs in its level.
  claim every method { @schedule.keeps_room_of(@ledger, old @schedule.limits) }

  // So whatever merge is due after a call would also have been due if no limit had changed.
  claim every method {
    if @schedule.due(@ledger) is some(due) {
      (old @schedule).view(@ledger, due.level).due() == due.span
    }
  }

  // But a call that changes the number of runs leaves no limit further from its target than it has
  // to be.
  claim every pub method {
    @ledger.slots.size == old @ledger.slots.size or @is_retuned()
  }

  // The order in which levels get their ordinary merges only changes when one of them does.
  claim every pub method except [start_merge] { @schedule.last_turns == old @schedule.last_turns }

  // What's been learned
  //
  // Only three calls teach the model, and what each has taught outlasts every other call.
  claim every method except [observe, add_run, finish_merge] { identical(@model, old @model) }
  claim every method except [observe] { @model.agrees_on_operations(old @model) }
  claim every method except [add_run] { @model.agrees_on_flushes(old @model) }
  claim every method except [finish_merge] { @model.agrees_on_merges(old @model) }

  // Tolls
  //
  // Each run has a toll. Tolls only change with reads, or when a run comes or goes.
  claim @tolls.by_run().size == @ledger.slots.size
  claim every method except [observe, add_run, finish_merge, remove_run] { @tolls == old @tolls }

  // Only reads add to what catch-up merges can spend, and what's been spent never comes back.
  claim every method except [observe] { @tolls.lost == old @tolls.lost }
  claim every method { @tolls.spent() >= (old @tolls).spent() }

// Makes a tuner for an empty store.
pub fn Tuner.new(options: Options) -> Tuner {
  claim result.runs().is_empty() and result.spare_bytes() == options.spare_bytes

  Tuner.over(options, Ledger.new(options.spare_bytes))
}

// Makes a tuner for a store that already has these runs, oldest first. However many there are, and
// whatever limits they were written under, none is merged until its level gains a run. End any
// earlier tuner's merges first, since this one gives out the same ids again.
pub fn Tuner.open(options: Options, existing: [Run]) -> Tuner fails Refusal {
  claim fails == has_repeated_id(existing)
  claim if succeeds {
    result.runs() == existing and result.spare_bytes() == options.spare_bytes
  }

  claim if succeeds { result.schedule.due(result.ledger) is none }
  claim if succeeds {
    result.tolls.lost == 0 and result.tolls.by_run().all(toll => toll == 0)
  }

  // No limit is raised further than its own level's runs need, even in a level that's not in use.
  claim if succeeds {
    every at, limit in result.schedule.limits {
      limit.first.in_force <= max(options.highest_limit, result.view(at).count_runs())
    }
  }

  var tuner = Tuner.over(options, Ledger.open(existing, options.spare_bytes))
  tuner.retune()
  tuner
}

fn Tuner.over(options: Options, take ledger: Ledger) -> Tuner {
  all_levels = ladder(options.flush_bytes, options.fanout)
  schedule = Schedule.new(all_levels, options.highest_limit, ledger)
  tolls = Tolls.new(ledger.slots.size)
  Tuner { options, ledger, schedule, model: Model.new(options.half_life), tolls }
}

// Reports operations. This is cheap, and never makes an ordinary merge due. Read times are put down
// to the runs that the store has now, so report them before each call that changes its runs.
pub fn Tuner.observe(edit self, done: Operations) {
  claim identical(@ledger, old @ledger) and identical(@schedule, old @schedule)

  // Every toll rises by as much, which is what reads have lost to each run beyond the first.
  spec before = (old @tolls).by_run()
  claim every at, toll in before {
    added = @tolls.by_run()[at] - toll
    added >= 0
      and added == @tolls.by_run()[0] - before[0]
      and @tolls.lost == old @tolls.lost + added * (before.size - 1)
  }

  claim if before.is_empty() { @tolls.lost == old @tolls.lost }
  claim if done.lookups + done.scans == 0 { @tolls == old @tolls }

  @model.learn_operations(done, @ledger.slots.size)
  if done.lookups > 0 { @tolls.charge(done.lookups, @model.lookup_time_per_run()) }
  if done.scans > 0 { @tolls.charge(done.scans, @model.scan_time_per_run()) }
}

// Reports a run that's newer than all the others.
pub fn Tuner.add_run(edit self, run: Run) fails Refusal {
  claim fails == (old self).runs().any(other => other.id == run.id)
  claim if fails { identical(self, old self) } else { @runs() == (old self).runs() + [run] }
  claim if succeeds {
    @is_retuned() and @tolls.by_run() == (old @tolls).by_run() + [0]
  }

  @ledger.add(run)
  @tolls.add()
  @model.learn_flush(run.bytes)
  @retune()
}

// Returns the next ordinary merge to perform, if one is due and there's room for it. It's in
// progress from now until it's finished or canceled. Call this again to run several merges at once.
// If several levels have one, it's from the level whose last ordinary merge started longest ago.
pub fn Tuner.start_merge(edit self) -> Merge? {
  claim @has_started(old self, (old @schedule).due(old @ledger)?.span, result)

  // No level starves. It only waits for one that was ahead of it, which is then behind it, and no
  // other level gets ahead of it meanwhile.
  spec before = old @schedule
  claim every waiting in 0..before.levels.size {
    if before.due(old @ledger) is some(due) and due.level != waiting {
      (before.view(old @ledger, waiting).due() is none or before.goes_before(due.level, waiting))
        and every other in 0..before.levels.size {
          @schedule.goes_before(other, waiting)
            == (before.goes_before(other, waiting) and other != due.level)
        }
    }
  }

  due = try @schedule.take_turn(@ledger)
  @start(due.span, none)
}

// Offers idle time for a merge that reads at most this many bytes. Of those that reads have earned,
// it returns the one that gains the most, unless start_merge has one to start. It's in progress
// from now until it's finished or canceled, like any other merge.
pub fn Tuner.start_catch_up(edit self, offer: Size) -> Merge? {
  claim @has_started(old self, (old self).catch_up_for(offer)?.span, result)

  // It reads no more than was offered, and its runs are held to that from now on.
  claim if result is some(merge) {
    merge.runs.sum(run => run.bytes) <= offer
      and @ledger.offers.get(merge.id) == offer
      and @ledger.keeps_offers_of(old @ledger, merge.id)
  }

  // Whichever merge is chosen, reads have lost its price, in tolls that no finished merge spent.
  claim if result is some(merge) {
    to_attos(@model.time_to_merge_a_byte()) * merge.runs.sum(run => run.bytes)
      <= @tolls.lost - @tolls.spent()
  }

  chosen = try @catch_up_for(offer)

  // The saving is a part of the tolls beyond the first run's, and the price is within the saving.
  spec held = @tolls.by_run()
  spec inputs = @ledger.slots[chosen.span.start..chosen.span.end]
  prove chosen.saving <= held[1..].sum()
  prove chosen.price == to_attos(@model.time_to_merge_a_byte()) * inputs.sum(slot => slot.run.bytes)
  @start(chosen.span, offer)
}

// Describes the merge that start_catch_up would return.
pub fn Tuner.preview_catch_up(self, offer: Size) -> CatchUp? {
  claim (result is none) == (@catch_up_for(offer) is none)
  claim if result is some(preview) and @catch_up_for(offer) is some(earned) {
    preview.runs == @runs()[earned.span.start..earned.span.end]
      and identical(preview.saving, to_micros(earned.saving))
      and identical(preview.price, to_micros(earned.price))
  }

  Earned { span, saving, price } = try @catch_up_for(offer)
  CatchUp {
    runs: @ledger.slots[span.start..span.end].map(slot => slot.run),
    saving: to_micros(saving),
    price: to_micros(price),
  }
}

// Reports that a merge's runs have been replaced by its output, which is none if nothing was left.
// The time is how long the merge took, if that was measured.
pub fn Tuner.finish_merge(edit self, id: MergeId, output: Run?, time: Elapsed? = none)
    fails Refusal {
  claim succeeds
    == ((old @ledger.slots).any(slot => slot.merge == id)
      and (old @ledger.slots).all(slot => slot.merge == id or slot.run.id != output?.id))

  claim if fails { identical(self, old self) }
  claim if succeeds {
    @ledger.slots.all(slot => slot.merge != id) and @is_retuned()
  }

  claim keeps_other_merges(old @ledger.slots, @ledger.slots, id)
  claim @ledger.keeps_offers_of(old @ledger, id)
  claim if succeeds and (old @ledger).span_of(id) is some(span) {
    @runs()
      == (old self).runs()[..span.start]
        + (if output is some(run) { [run] } else { [] })
        + (old self).runs()[span.end..]
  }

  // The output's toll starts at zero, and the tolls that made up the merge's saving are spent.
  spec before = (old @tolls).by_run()
  claim if succeeds and (old @ledger).span_of(id) is some(span) {
    @tolls.by_run()
        == before[..span.start] + (if output is none { [] } else { [0] }) + before[span.end..]
      and @tolls.spent() >= (old @tolls).spent() + before[span.start + 1..span.end].sum()
  }

  span = @ledger.span_of(id) else fail :unknown_merge(id)
  inputs = copy @ledger.slots[span.start..span.end]
  @ledger.finish(id, output)
  @tolls.replace(span, has_output: output is not none)

  // The inputs' own sizes give the level, since a larger run may have arrived during the merge.
  @model.learn_merge(@schedule.top_level_of(inputs), inputs, output?.bytes else 0, time)
  @retune()
}

// Reports that a merge was given up, and that its partial output has been deleted.
pub fn Tuner.cancel_merge(edit self, id: MergeId) fails Refusal {
  claim succeeds == (old @ledger.slots).any(slot => slot.merge == id)
  claim if succeeds { @ledger.slots.all(slot => slot.merge != id) }
  claim @runs() == (old self).runs()
  claim if fails { identical(self, old self) }
  claim keeps_other_merges(old @ledger.slots, @ledger.slots, id)
  claim @ledger.keeps_offers_of(old @ledger, id)

  @ledger.cancel(id)
}

// Reports that a run was dropped without a merge, as when all of its data has expired. Smaller
// runs that were in its level only for being older move down, and can put a level over its limit.
// Limits then move toward their targets, which brings no merge due by itself.
pub fn Tuner.remove_run(edit self, id: Int) fails Refusal {
  claim succeeds == (old @ledger.slots).any(slot => slot.run.id == id and slot.merge is none)
  claim if fails { identical(self, old self) }
  claim every at, run in (old self).runs() {
    if succeeds and run.id == id {
      @runs() == (old self).runs().without(at)
        and @tolls.by_run() == (old @tolls).by_run().without(at)
    }
  }

  at = @ledger.remove(id)
  @tolls.replace(Span { start: at, end: at + 1 }, has_output: false)
  @retune()
}

// Reports that a run has grown or shrunk. It may change level and take older runs with it, which
// can put a level over its limit. If it's being merged, it's refused a size that wouldn't fit in
// the spare space, or in a catch-up merge's offer. Once that merge is canceled, any size will do.
pub fn Tuner.resize_run(edit self, id: Int, bytes: Size) fails Refusal {
  spec before = old @ledger.slots
  claim succeeds == any slot in before {
    slot.run.id == id and (old @ledger).has_room_for(slot, bytes - slot.run.bytes)
  }

  // A run is never refused a size for being smaller, or while it's in no merge.
  claim every slot in before {
    if slot.run.id == id and (bytes <= slot.run.bytes or slot.merge is none) { succeeds }
  }

  claim if fails or (old self).runs().has(Run { id, bytes }) { identical(self, old self) }

  // Every run keeps its id, its place and its merge, and every other run keeps its size.
  claim @ledger.slots.size == before.size
  claim every at, slot in before {
    @ledger.slots[at].merge == slot.merge
      and @runs()[at] == if succeeds and slot.run.id == id { Run { id, bytes } } else { slot.run }
  }

  @ledger.resize(id, bytes)
}

// Changes the space that merges may use. If those in progress need more, it's refused, and has to
// be reported again once some have ended.
pub fn Tuner.set_spare_bytes(edit self, bytes: Size) fails Refusal {
  claim fails == (bytes < (old self).reserved_bytes())
  claim if fails { identical(self, old self) } else { @spare_bytes() == bytes }
  claim @runs() == (old self).runs()

  @ledger.set_spare(bytes)
}

// Predicts what reads and writes cost.
pub fn Tuner.forecast(self) -> Forecast {
  var choices = @choices()
  tuned = @plan(choices)
  var stuck_runs = 0.0
  for at in 0..choices.size {
    counted = @view(at).census()
    stuck_runs += F64(counted.stuck)
    limit = @schedule.limits[at].governing(counted).in_force
    choices[at] = Choices { ..choices[at], lowest: limit, highest: limit }
  }

  Forecast {
    mix: @model.measured_mix(),
    now: @model.costs(@plan(choices).rewrites, F64(@ledger.slots.size)),
    tuned: @model.costs(tuned.rewrites, tuned.runs + stuck_runs),
  }
}

// Describes each level, from level 0 up to that of the oldest run.
pub fn Tuner.levels(self) -> List<LevelStatus> {
  claim result.size == @schedule.top_level_of(@ledger.slots) + 1
  claim every at, status in result {
    status.limit == @schedule.limits[at].first.in_force
      and status.runs == @view(at).count_runs()
      and status.is_blocked == @view(at).is_blocked()
      and @options.lowest_limit <= status.target <= @options.highest_limit
  }

  targets = @plan(@choices()).targets
  List.filled_by(targets.size, at => LevelStatus {
    runs: @view(at).count_runs(),
    limit: @schedule.limits[at].first.in_force,
    target: targets[at],
    is_blocked: @view(at).is_blocked(),
  })
}

// Returns the store's runs, oldest first, including those that are being merged.
pub fn Tuner.runs(self) -> List<Run> { @ledger.slots.map(slot => slot.run) }

pub fn Tuner.spare_bytes(self) -> Size { @ledger.spare }

// Returns the space that the merges in progress need.
pub fn Tuner.reserved_bytes(self) -> Size {
  claim result == space_needed(@ledger.slots) and result <= @spare_bytes()

  @ledger.reserved()
}

fn Tuner.start(edit self, span: Span, offer: Size?) -> Merge {
  proved require @ledger.can_merge(span)
  proved require if offer is some(most) {
    @ledger.slots[span.start..span.end].sum(slot => slot.run.bytes) <= most
  }

  // The oldest run is in the level of the largest among itself and the newer ones.
  level = @schedule.top_level_of(@ledger.slots[span.start..])
  runs = @ledger.slots[span.start..span.end].map(slot => slot.run)
  Merge { id: @ledger.start(span, offer), level, runs }
}

fn Tuner.view(self, level: Size) -> LevelView {
  require level < @schedule.levels.size
  claim result.level == @schedule.levels[level] and result.limits == @schedule.limits[level]
  claim identical(result.ledger, @ledger)

  @schedule.view(@ledger, level)
}

// An ordinary merge goes first, so that a catch-up merge can't take its runs or its space.
fn Tuner.catch_up_for(self, offer: Size) -> Earned? {
  claim if @schedule.due(@ledger) is none {
    Terms {
      slots: @ledger.slots,
      tolls: @tolls.by_run(),
      per_byte: to_attos(@model.time_to_merge_a_byte()),
      room: min(offer, @ledger.spare - space_needed(@ledger.slots)),
    }.is_best(result)
  } else {
    result is none
  }

  claim if result is some(earned) { @ledger.can_merge(earned.span) }

  if @schedule.due(@ledger) is not none { return none }
  terms = Terms {
    slots: @ledger.slots,
    tolls: @tolls.by_run(),
    per_byte: to_attos(@model.time_to_merge_a_byte()),
    room: min(offer, @spare_bytes() - @reserved_bytes()),
  }

  terms.best_earned()
}

// Moves the limits toward their targets. Once a tuner has been made, nothing else changes one.
fn Tuner.retune(edit self) {
  claim identical(@ledger, old @ledger)
  claim if @schedule.due(@ledger) is some(due) {
    (old @schedule).view(@ledger, due.level).due() == due.span
  }

  claim @is_retuned()
  claim every at, limit in @schedule.limits {
    limit.first.in_force <= max(@options.highest_limit, (old @schedule.limits)[at].first.in_force)
  }

  @schedule.move_limits(@ledger, @plan(@choices()).targets)
}

// Returns what the planner needs to know of each level, from 0 up to that of the oldest run.
fn Tuner.choices(self) -> List<Choices> {
  claim result.size <= @schedule.levels.size

  List.filled_by(@schedule.top_level_of(@ledger.slots) + 1, at => {
    Choices {
      level: @schedule.levels[at],
      fanout: @options.fanout,
      overlap: @model.overlap(at),
      lowest: @options.lowest_limit,
      highest: @options.highest_limit,
    }
  })
}

fn Tuner.plan(self, choices: [Choices]) -> Plan {
  claim result.targets.size == choices.size

  flush_bytes = @model.typical_flush() else F64(@options.flush_bytes)
  planner.plan(choices, flush_bytes.round().to_int_clamped(0, largest_size), @model.prices())
}

// Whether a call started a merge of just the runs that were chosen, and returned it. If none were,
// it has to have returned none and changed nothing.
spec fn Tuner.has_started(self, before: Tuner, chosen: Span?, answer: Merge?) -> Bool {
  span = chosen else return answer is none and identical(self, before)
  merge = answer else return false
  has_new_id =
    Int(merge.id) == before.ledger.merges_started and @ledger.merges_started == Int(merge.id) + 1
  takes_adjacent_runs = span.end <= @runs().size
    and merge.runs.size >= 2
    and merge.runs == @runs()[span.start..span.end]
  holds_runs_that_were_free = every run in merge.runs {
    before.ledger.slots.has(Slot { run }) and @ledger.slots.has(Slot { run, merge: merge.id })
  }

  sets_aside_their_size =
    @reserved_bytes() == before.reserved_bytes() + merge.runs.sum(run => run.bytes)
  @runs() == before.runs()
    and has_new_id
    and takes_adjacent_runs
    and holds_runs_that_were_free
    and sets_aside_their_size
}

// Whether each limit has reached its target, or has fallen as far as its level's runs let it.
spec fn Tuner.is_retuned(self) -> Bool {
  every at, status in @levels() {
    second = @schedule.limits[at].second.in_force
    (status.limit == status.target or status.target < status.limit <= status.runs)
      and (second == status.target or status.target < second <= @view(at).count_loose())
  }
}

spec fn keeps_other_merges(before: [Slot], after: [Slot], ended: MergeId) -> Bool {
  every slot in before { slot.merge is none or slot.merge == ended or after.has(slot) }
}

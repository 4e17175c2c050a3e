// Keeps track of the runs and the unfinished merges, and says which merge is due. The rules that
// keep a store safe are all here, and hold whichever limits the cost model picks.
import ./levels { Census, Level, census, covers_every_size, has_free_pair, is_stuck, rises_after }
import ./limits { LevelLimits, Limit, MovingLimit }
import ./runs { MergeId, Run, Slot, Span, total_bytes }

// A merge to perform. Its runs are adjacent in age, and are listed oldest first. Its level is that
// of the oldest.
pub data Merge { id: MergeId, level: Size, runs: List<Run> }

// Why a report was refused. A refused report changes nothing.
pub type Refusal =
  | duplicate_run(Int)
  | unknown_run(Int)
  | run_is_merging(Int)
  | unknown_merge(MergeId)
  | spare_in_use(Int)
  | over_offer(MergeId)

Refusal is Shown {
  fn text(self) -> Text {
    match self {
      :duplicate_run(id) => "there's already a run with the id {id}"
      :unknown_run(id) => "there's no run with the id {id}"
      :run_is_merging(id) => "run {id} is in an unfinished merge"
      :unknown_merge(id) => "merge {Int(id)} isn't in progress"
      :spare_in_use(bytes) => "the merges in progress need {bytes} bytes of spare space"
      :over_offer(id) => "merge {Int(id)} would read more than was offered for it"
    }
  }
}

pub data Due { level: Size, span: Span }

pub type Schedule {
  pub readonly levels: List<Level>,
  pub readonly limits: List<LevelLimits>,
  pub readonly slots: List<Slot>,
  pub readonly spare: Size,
  pub readonly merges_started: Int,
  // The most that each unfinished catch-up merge may read.
  pub readonly offers: Map<MergeId, Size>,
  // For each level, what merges_started was just after its latest ordinary merge started, or 0.
  pub readonly last_turns: List<Int>,
} where limits.size == levels.size and last_turns.size == levels.size
  claim covers_every_size(@levels)

  // The merges in progress never need more than the spare space.
  claim space_needed(@slots) <= @spare

  // No merge's runs hold more than was offered for it.
  claim every id, offer in @offers { Int(id) < @merges_started and bytes_in(@slots, id) <= offer }
  claim every method except [start_span, finish, cancel] { identical(@offers, old @offers) }

  // No two runs have the same id.
  claim every i in 0..@slots.size {
    every j in 0..i { @slots[i].run.id != @slots[j].run.id }
  }

  // The runs of an unfinished merge stay adjacent.
  claim every i in 0..@slots.size {
    every j in 0..i {
      if @slots[j].merge is not none and @slots[j].merge == @slots[i].merge {
        @slots[j + 1].merge == @slots[j].merge
      }
    }
  }

  // The next merge's id is one that no run has.
  claim every slot in @slots {
    if slot.merge is some(id) { Int(id) < @merges_started }
  }

  // Merges are numbered in the order that they start, so a late report can't end the wrong one.
  claim every method except [start, start_span] { @merges_started == old @merges_started }

  // A level only loses its place in the line by being given an ordinary merge.
  claim @merges_started >= 0 and every turn in @last_turns { turn <= @merges_started }
  claim every method except [start] { @last_turns == old @last_turns }

  // Nothing else changes a limit, since one that fell could start a rewrite of the whole store.
  claim every method except [restore, move_limits] { @limits == old @limits }
  claim every method { @levels == old @levels }

  // A limit never falls below the number of runs in its level.
  claim every method { @keeps_room_of(old @limits) }

// A merge needs as much space as its inputs hold, since it writes its output before they're freed.
pub spec fn space_needed(slots: [Slot]) -> Int {
  slots.sum(slot => if slot.merge is none { 0 } else { slot.run.bytes })
}

// The bytes that an unfinished merge reads.
pub spec fn bytes_in(slots: [Slot], id: MergeId) -> Int {
  slots.sum(slot => if slot.merge == id { slot.run.bytes } else { 0 })
}

fn input_bytes(slots: [Slot], id: MergeId) -> i128 {
  claim result == bytes_in(slots, id)

  total_bytes(slots.filter(slot => slot.merge == id))
}

pub spec fn Schedule.with_limits(self, limits: [LevelLimits]) -> Schedule {
  Schedule { ..self, limits }
}

// Whether each limit is at least what it was, or else high enough for all the runs that it counts.
pub spec fn Schedule.keeps_room_of(self, before: [LevelLimits]) -> Bool {
  before.size == @limits.size and every level, limit in @limits {
    limit.first.in_force >= min(before[level].first.in_force, @levels[level].span(@slots).size())
      and limit.second.in_force >= min(before[level].second.in_force, @count_loose(level))
  }
}

// Whether every merge but this one has the offer that it had.
pub spec fn Schedule.keeps_offers_of(self, before: Schedule, skipped: MergeId) -> Bool {
  every id: MergeId { id == skipped or @offers.get(id) == before.offers.get(id) }
}

pub fn Schedule.new(take levels: List<Level>, limit: Limit, spare: Size) -> Schedule {
  proved require covers_every_size(levels)
  claim result.slots.is_empty() and result.spare == spare

  limits = List.filled(levels.size, LevelLimits.new(limit, limit))
  last_turns = List.filled(levels.size, 0)
  Schedule { levels, limits, slots: [], spare, merges_started: 0, offers: Map(), last_turns }
}

pub fn Schedule.reserved(self) -> Size {
  claim result == space_needed(@slots)

  var total = 0
  for at, slot in @slots {
    invariant total == space_needed(@slots[..at])

    if not slot.is_free() { total += slot.run.bytes }
  }

  total
}

// Adds a run that's newer than all the others.
pub fn Schedule.add(edit self, run: Run) fails Refusal {
  claim fails == (old @slots).any(slot => slot.run.id == run.id)
  claim if fails { identical(self, old self) } else { @slots == old @slots + [Slot { run }] }
  claim @spare == old @spare

  if @slots.any(slot => slot.run.id == run.id) { fail :duplicate_run(run.id) }
  @slots.push(Slot { run })
}

pub spec fn has_repeated_id(runs: [Run]) -> Bool {
  any i in 0..runs.size {
    any j in 0..i { runs[i].id == runs[j].id }
  }
}

// Adds the runs that a store already had, and raises the limits enough that none is due a merge.
pub fn Schedule.restore(edit self, existing: [Run]) fails Refusal {
  require @slots.is_empty()
  claim fails == has_repeated_id(existing)
  claim @spare == old @spare
  claim if succeeds { @slots == existing.map(run => Slot { run }) }
  claim if succeeds {
    every level in 0..@levels.size { @due_in(level) is none }
  }

  claim every level, limit in @limits {
    limit.first.in_force
      <= max((old @limits)[level].first.in_force, @levels[level].span(@slots).size())
  }

  var ids = Set<Int>()
  for at, run in existing {
    invariant every i in 0..at { ids.has(existing[i].id) }
    invariant every id in ids {
      any i in 0..at { existing[i].id == id }
    }

    if ids.has(run.id) { fail :duplicate_run(run.id) }
    ids.add(run.id)
  }

  @slots = existing.map(run => Slot { run })
  @limits = List.filled_by(@limits.size, level => {
    MovingLimit { in_force, goal } = @limits[level].first
    LevelLimits.new(max(in_force, @levels[level].span(@slots).size()), goal)
  })
}

// Returns the level of the largest of these runs, or 0 if there are none.
pub fn Schedule.top_level_of(self, slots: [Slot]) -> Size {
  claim never panics
  claim result < @levels.size
  claim if not slots.is_empty() { @levels[result].holds(slots, 0) }

  level = @levels.find_where(level => level.span(slots).start == 0)
  level else panic("the last level takes runs of any size, so it starts at 0")
}

pub spec fn Schedule.free_runs_in(self, level: Size) -> Int {
  require level < @levels.size

  range_list(0, @slots.size)
    .count(at => @levels[level].holds(@slots, at) and @slots[at].merge is none)
}

// Says whether a level has more runs than its limit, apart from those that are being merged.
pub fn Schedule.is_over_limit(self, level: Size) -> Bool {
  require level < @levels.size
  claim result == (@free_runs_in(level) > @limits[level].first.in_force)

  @count_free(level) > @limits[level].first.in_force
}

fn Schedule.count_free(self, level: Size) -> Size {
  require level < @levels.size
  claim result == @free_runs_in(level)

  span = @levels[level].span(@slots)
  proof counts_free_in_span(@levels[level], @slots, span, @slots.size)
  @slots[span.start..span.end].count(slot => slot.is_free())
}

proof fn counts_free_in_span(level: Level, slots: [Slot], span: Span, end: Int) {
  require 0 <= end <= slots.size and span.end <= slots.size
  require every at in 0..slots.size { (span.start <= at < span.end) == level.holds(slots, at) }
  claim range_list(0, end).count(at => level.holds(slots, at) and slots[at].merge is none)
    == slots[min(span.start, end)..min(span.end, end)].count(slot => slot.is_free())

  if end > 0 { counts_free_in_span(level, slots, span, end - 1) }
}

// Being stuck goes by the whole spare space, and not by what other merges have left of it.
pub fn Schedule.census_of(self, level: Size) -> Census {
  require level < @levels.size
  spec held = @levels[level].span(@slots)
  claim result == census(@slots[held.start..held.end], @spare)
  claim @free_runs_in(level) - result.stuck <= result.free_loose <= @free_runs_in(level)
  claim result.free_loose + result.stuck <= held.size()

  span = @levels[level].span(@slots)
  proof counts_free_in_span(@levels[level], @slots, span, @slots.size)
  census(@slots[span.start..span.end], @spare)
}

// Counts a level's runs that aren't stuck, including those that are being merged.
pub fn Schedule.count_loose(self, level: Size) -> Size {
  require level < @levels.size
  claim result + @census_of(level).stuck == @levels[level].span(@slots).size()

  @levels[level].span(@slots).size() - @census_of(level).stuck
}

// Says whether a level is over its limit, and its loose runs are over theirs.
pub fn Schedule.needs_merge(self, level: Size) -> Bool {
  require level < @levels.size
  claim if @census_of(level).free_loose > @limits[level].first.in_force { result }
  claim if @census_of(level).stuck == 0 { result == @is_over_limit(level) }

  @is_over_limit(level) and @census_of(level).free_loose > @limits[level].second.in_force
}

// Returns the runs that a level is due to merge, if there's room to merge any.
pub fn Schedule.due_in(self, level: Size) -> Span? {
  require level < @levels.size
  claim if result is some(span) { @can_merge(span) }

  // Only a level that's over its limit is merged, and only its own runs are taken.
  claim if result is some(span) {
    @is_over_limit(level) and every at in span.start..span.end { @levels[level].holds(@slots, at) }
  }

  // Stuck runs don't bring on a merge of the others.
  spec counted = @census_of(level)
  claim if result is not none { counted.free_loose > @limits[level].second.in_force }

  // A level that's over its limit, not counting its stuck runs, only goes without a merge if no two
  // of its runs can be merged.
  spec held = @levels[level].span(@slots)
  claim if result is none
      and (counted.free_loose > @limits[level].first.in_force or @needs_merge(level)) {
    every at in held.start..held.end - 1 { not @can_merge(Span { start: at, end: at + 2 }) }
  }

  // A merge only leaves its level above its goal if it can't take the next older run as well.
  spec goal = if counted.stuck == 0 {
    @limits[level].first.goal
  } else {
    @limits[level].second.goal
  }

  claim if result is some(span) and span.start > held.start {
    counted.free_loose - span.size() + 1 <= goal
      or not @can_merge(Span { start: span.start - 1, end: span.end })
  }

  // Among stuck runs, a merge doesn't strand a small run behind it. If that one could have been
  // merged with the merge's oldest run, there's room to merge it with all of them.
  claim if result is some(span) and span.start > held.start and counted.stuck > 0 {
    2 * @slots[span.start - 1].run.bytes > @spare
      or @can_merge(Span { start: span.start - 1, end: span.end })
      or not @can_merge(Span { start: span.start - 1, end: span.start + 1 })
  }

  if not @needs_merge(level) { return none }
  span = @levels[level].span(@slots)
  runs = @slots[span.start..span.end]
  room: Size = @spare - @reserved()
  tally = @census_of(level)
  wanted = tally.free_loose - @limits[level].governing(tally).goal + 1
  chosen = try if tally.stuck == 0 {
    @levels[level].choose(runs, room, wanted)
  } else {
    @levels[level].choose_among_stuck(runs, @spare, room, wanted)
  }

  Span { start: span.start + chosen.start, end: span.start + chosen.end }
}

// Says whether a level is over its limit, and lacks only the space for a merge.
pub fn Schedule.is_blocked(self, level: Size) -> Bool {
  require level < @levels.size
  claim if result { @is_over_limit(level) and @due_in(level) is none }
  claim every spare: Size {
    if @is_ample(spare) and @is_over_limit(level) and @due_in(level) is none {
      result == (@with_spare(spare).due_in(level) is not none)
    }
  } by {
    merges_any_pair(self, level, spare)
  }

  span = @levels[level].span(@slots)
  @is_over_limit(level) and @due_in(level) is none and has_free_pair(@slots[span.start..span.end])
}

// Whether this much spare space has room for any two adjacent runs, beside the merges in progress.
pub spec fn Schedule.is_ample(self, spare: Size) -> Bool {
  spare >= @spare and every at in 1..@slots.size {
    space_needed(@slots) + @slots[at - 1].run.bytes + @slots[at].run.bytes <= spare
  }
}

// With ample space no run is stuck, so a level that's over its limit can merge any two free runs.
proof fn merges_any_pair(schedule: Schedule, level: Size, spare: Size) {
  require level < schedule.levels.size

  spec held = schedule.levels[level].span(schedule.slots)
  spec runs = schedule.slots[held.start..held.end]
  claim if schedule.is_ample(spare) and schedule.is_over_limit(level) and has_free_pair(runs) {
    schedule.with_spare(spare).due_in(level) is not none
  }

  if schedule.is_ample(spare) and schedule.is_over_limit(level) and has_free_pair(runs) {
    ample = schedule.with_spare(spare)
    prove space_needed(schedule.slots) >= 0
    prove every at in 0..runs.size { not is_stuck(runs, at, spare) }
    prove ample.census_of(level).stuck == 0
    prove ample.needs_merge(level)
    prove every at in 1..runs.size {
      if runs[at - 1].is_free() and runs[at].is_free() {
        ample.can_merge(Span { start: held.start + at - 1, end: held.start + at + 1 })
      }
    }
  }
}

pub spec fn Schedule.with_spare(self, spare: Size) -> Schedule {
  require spare >= @spare

  Schedule { ..self, spare }
}

// Levels take turns, since one that's due again by the time each of its merges ends could otherwise
// keep a store's only thread. Of those that have never had a turn, the lowest goes first.
pub fn Schedule.goes_before(self, level: Size, other: Size) -> Bool {
  require level < @levels.size and other < @levels.size

  (@last_turns[level], level) < (@last_turns[other], other)
}

// Returns the merge of the first level in line that has one to start.
pub fn Schedule.due(self) -> Due? {
  claim if result is some(due) { due.level < @levels.size and @due_in(due.level) == due.span }
  claim every level in 0..@levels.size {
    @due_in(level) is none or (result is some(due) and not @goes_before(level, due.level))
  }

  // It would take a pass over every run to find that each level above this one is empty.
  top = @top_level_of(@slots)
  proof rises_after(@levels, top, @levels.size)
  prove every level in top + 1..@levels.size { @due_in(level) is none }

  var first: Due? = none
  for level in 0..top + 1 {
    invariant every done in 0..level {
      @due_in(done) is none or (first is some(due) and not @goes_before(done, due.level))
    }

    if first is some(due) and @goes_before(due.level, level) { continue }
    if @due_in(level) is some(span) { first = Due { level, span } }
  }

  first
}

// Whether these are two or more runs that no merge has taken, and that fit in the space that's
// left.
pub spec fn Schedule.can_merge(self, span: Span) -> Bool {
  span.start + 2 <= span.end <= @slots.size
    and (every at in span.start..span.end { @slots[at].merge is none })
    and space_needed(@slots) + @slots[span.start..span.end].sum(slot => slot.run.bytes) <= @spare
}

// Returns the merge that's due, and holds its runs and its space until it's finished or canceled.
pub fn Schedule.start(edit self) -> Merge? {
  spec before = old @slots

  claim (result is none) == ((old self).due() is none)
  claim if result is none { identical(self, old self) }
  claim @spare == old @spare
  claim if result is some(merge) {
    Int(merge.id) == old @merges_started and @merges_started == old @merges_started + 1
  }

  claim if result is some(merge) and (old self).due() is some(Due { span, .. }) {
    (old self).can_merge(span)
      and merge.runs == before[span.start..span.end].map(slot => slot.run)
      and before.all(slot => slot.merge != merge.id)
      and @slots
        == before[..span.start]
          + merge.runs.map(run => Slot { run, merge: merge.id })
          + before[span.end..]
  }

  claim if result is some(merge) {
    space_needed(@slots) == space_needed(before) + merge.runs.sum(run => run.bytes)
  }

  claim if (old self).due() is some(due) {
    @last_turns == (old @last_turns).with_item_at(due.level, @merges_started)
  }

  due = try @due()
  merge = @start_span(due.span)
  @last_turns[due.level] = @merges_started
  merge
}

// Starts a merge of these runs, whether or not it's due. They can't grow past an offer.
pub fn Schedule.start_span(edit self, span: Span, offer: Size? = none) -> Merge {
  proved require @can_merge(span)
  proved require if offer is some(most) {
    @slots[span.start..span.end].sum(slot => slot.run.bytes) <= most
  }

  spec before = old @slots

  claim @spare == old @spare
  claim Int(result.id) == old @merges_started and @merges_started == old @merges_started + 1
  claim result.runs == before[span.start..span.end].map(slot => slot.run)
    and before.all(slot => slot.merge != result.id)
    and @slots
      == before[..span.start]
        + result.runs.map(run => Slot { run, merge: result.id })
        + before[span.end..]

  claim space_needed(@slots) == space_needed(before) + result.runs.sum(run => run.bytes)
  claim @offers.get(result.id) == offer and @keeps_offers_of(old self, result.id)
  claim if offer is none { identical(@offers, old @offers) }

  // The oldest run is in the level of the largest among itself and the newer ones.
  level = @top_level_of(@slots[span.start..])
  id = MergeId(@merges_started)
  runs = @slots[span.start..span.end].map(slot => slot.run)
  @merges_started += 1

  // Only the merge's own runs need any more space.
  spec others = space_needed(before[..span.start]) + space_needed(before[span.end..])
  prove space_needed(before[span.start..span.end]) == 0
  prove space_needed(before) == others
  prove space_needed(runs.map(run => Slot { run, merge: id })) == runs.sum(run => run.bytes)
  @slots.replace_range(span.start, span.end, runs.map(run => Slot { run, merge: id }))

  // This merge reads just its own runs, and every other reads what it did.
  prove bytes_in(before[..span.start], id) == 0 and bytes_in(before[span.end..], id) == 0
  prove bytes_in(runs.map(run => Slot { run, merge: id }), id) == runs.sum(run => run.bytes)
  prove bytes_in(@slots, id) == before[span.start..span.end].sum(slot => slot.run.bytes)
  prove every other: MergeId {
    other == id or bytes_in(@slots, other) <= bytes_in(before, other)
  } by {
    prove other == id or bytes_in(runs.map(run => Slot { run, merge: id }), other) == 0
  }

  if offer is some(most) { @offers[id] = most }
  Merge { id, level, runs }
}

// Finds the runs of an unfinished merge.
pub fn Schedule.span_of(self, id: MergeId) -> Span? {
  claim (result is none) == @slots.all(slot => slot.merge != id)
  claim if result is some(span) {
    span.start < span.end <= @slots.size
      and every at, slot in @slots { (slot.merge == id) == (span.start <= at < span.end) }
  }

  start = try @slots.find_where(slot => slot.merge == id)
  var end = start + 1
  while end < @slots.size and @slots[end].merge == id {
    decreases @slots.size - end

    end += 1
  }

  Span { start, end }
}

// Puts a merge's output, if anything was left, in place of its runs.
pub fn Schedule.finish(edit self, id: MergeId, output: Run?) fails Refusal {
  spec before = old @slots

  claim succeeds
    == (before.any(slot => slot.merge == id)
      and before.all(slot => slot.merge == id or slot.run.id != output?.id))

  claim if fails { identical(self, old self) }
  claim @spare == old @spare and @keeps_offers_of(old self, id)
  claim if succeeds and (old self).span_of(id) is some(span) {
    if output is some(run) {
      @slots == before[..span.start] + [Slot { run }] + before[span.end..]
    } else {
      @slots == before[..span.start] + before[span.end..]
    }
  }

  span = @span_of(id) else fail :unknown_merge(id)
  if output is some(run) {
    if @slots.any(slot => slot.run.id == run.id and slot.merge != id) {
      fail :duplicate_run(run.id)
    }

    @slots.replace_range(span.start, span.end, [Slot { run }])
  } else {
    @slots.remove_range(span.start, span.end)
  }

  _ = @offers.swap_remove(id)
}

// Gives back a merge's runs and its space.
pub fn Schedule.cancel(edit self, id: MergeId) fails Refusal {
  claim succeeds == (old @slots).any(slot => slot.merge == id)
  claim if fails { identical(self, old self) }
  claim @spare == old @spare and @slots.size == old @slots.size
  claim @keeps_offers_of(old self, id)
  claim every at, slot in old @slots {
    @slots[at] == if slot.merge == id { Slot { run: slot.run } } else { slot }
  }

  span = @span_of(id) else fail :unknown_merge(id)
  released = @slots[span.start..span.end].map(slot => Slot { run: slot.run })
  @slots.replace_range(span.start, span.end, released)
  _ = @offers.swap_remove(id)
}

// Forgets a run that the store has dropped without merging it, and returns where it was.
pub fn Schedule.remove(edit self, id: Int) -> ignorable Size fails Refusal {
  claim succeeds == (old @slots).any(slot => slot.run.id == id and slot.merge is none)
  claim if fails { identical(self, old self) }
  claim @spare == old @spare
  claim every at, slot in old @slots {
    if succeeds and slot.run.id == id { result == at and @slots == (old @slots).without(at) }
  }

  at = @slots.find_where(slot => slot.run.id == id) else fail :unknown_run(id)
  if not @slots[at].is_free() { fail :run_is_merging(id) }
  @slots.remove(at)
  at
}

// Whether the merges in progress would still fit in the spare space, and in their offers, if this
// run grew by this much.
pub spec fn Schedule.has_room_for(self, slot: Slot, growth: Int) -> Bool {
  merge = slot.merge else return true
  space_needed(@slots) + growth <= @spare
    and if @offers.get(merge) is some(offer) { bytes_in(@slots, merge) + growth <= offer }
}

// Gives a run a new size. If it's being merged, the merge still has to fit in the spare space, and
// in any offer that it was started for.
pub fn Schedule.resize(edit self, id: Int, bytes: Size) fails Refusal {
  claim succeeds == any slot in old @slots {
    slot.run.id == id and (old self).has_room_for(slot, bytes - slot.run.bytes)
  }

  claim if fails { identical(self, old self) }
  claim identical(self, Schedule { ..old self, slots: @slots })
  claim every at, slot in old @slots {
    if succeeds and slot.run.id == id {
      @slots == (old @slots).with_item_at(at, Slot { ..slot, run: Run { id, bytes } })
    }
  }

  at = @slots.find_where(slot => slot.run.id == id) else fail :unknown_run(id)
  if @slots[at].merge is some(merge) {
    growth = bytes - @slots[at].run.bytes
    if @offers.get(merge) is some(offer) and input_bytes(@slots, merge) + growth > offer {
      fail :over_offer(merge)
    }

    needed = @reserved() + growth
    if needed > @spare { fail :spare_in_use(needed) }
  }

  @slots[at].run.bytes = bytes
}

pub fn Schedule.set_spare(edit self, bytes: Size) fails Refusal {
  claim succeeds == (space_needed(old @slots) <= bytes)
  claim if fails { identical(self, old self) } else { @spare == bytes and @slots == old @slots }

  if @reserved() > bytes { fail :spare_in_use(@reserved()) }
  @spare = bytes
}

// Moves each level's limit as far toward its target as it can go without making a merge due. The
// first target is level 0's, and levels that have none keep their limits.
pub fn Schedule.move_limits(edit self, targets: [Limit]) {
  require targets.size <= @levels.size
  claim identical(self, Schedule { ..old self, limits: @limits })

  // No merge comes due, and none that was due grows.
  claim every level in 0..@levels.size {
    if @due_in(level) is some(span) { (old self).due_in(level) == span }
  }

  // A limit reaches its target, or else stops on the way there, where its level has no room left.
  claim every level, target in targets {
    @limits[level].first.in_force == target
      or target
        < @limits[level].first.in_force
        <= min((old @limits)[level].first.in_force, @levels[level].span(@slots).size())
  }

  // So does the limit on its loose runs, however many others are stuck.
  claim every level, target in targets {
    @limits[level].second.in_force == target
      or target < @limits[level].second.in_force <= @count_loose(level)
  }

  // The target becomes the goal, except where that would change a merge that's already due.
  claim every level, target in targets {
    (@limits[level].first.goal == target or (old self).is_over_limit(level))
      and (@limits[level].second.goal == target or (old self).needs_merge(level))
  }

  @limits = List.filled_by(@limits.size, level => {
    target = targets.get(level) else return @limits[level]
    LevelLimits { first, second } = @limits[level]
    LevelLimits {
      first: first.toward(target, @levels[level].span(@slots).size(), @is_over_limit(level)),
      second: second.toward(target, @count_loose(level), @needs_merge(level)),
    }
  })
}

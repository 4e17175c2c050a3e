// Says which ordinary merge is due, from the levels' limits and whose turn it is. It only reads the
// ledger.
import ./ledger { Ledger, space_needed }
import ./levels { Census, Level, census, covers_every_size, has_free_pair, is_stuck, rises_after }
import ./limits { LevelLimits, Limit }
import ./runs { Slot, Span }

pub data Due { level: Size, span: Span }

pub type Schedule {
  pub readonly levels: List<Level>,
  pub readonly limits: List<LevelLimits>,
  pub readonly turns_taken: Int,
  // For each level, what turns_taken was just after its latest turn, or 0.
  pub readonly last_turns: List<Int>,
} where limits.size == levels.size and last_turns.size == levels.size
  claim covers_every_size(@levels)

  // A level only loses its place in the line by being given an ordinary merge.
  claim @turns_taken >= 0 and every turn in @last_turns { turn <= @turns_taken }
  claim every method except [take_turn] { @last_turns == old @last_turns }

  // Nothing else changes a limit, since one that fell could start a rewrite of the whole store.
  claim every method except [move_limits] { @limits == old @limits }
  claim every method { @levels == old @levels }

// Whether each limit is at least what it was, or else high enough for all the runs that it counts.
pub spec fn Schedule.keeps_room_of(self, ledger: Ledger, before: [LevelLimits]) -> Bool {
  before.size == @limits.size and every level, limit in @limits {
    limit.first.in_force
        >= min(before[level].first.in_force, @levels[level].span(ledger.slots).size())
      and limit.second.in_force >= min(before[level].second.in_force, @count_loose(ledger, level))
  }
}

// Each limit starts at the one that's given, or as much higher as it takes for no merge to be due.
pub fn Schedule.new(take levels: List<Level>, limit: Limit, ledger: Ledger) -> Schedule {
  proved require covers_every_size(levels)
  claim result.levels == levels
  claim every level in 0..levels.size { result.due_in(ledger, level) is none }
  claim every level, held in result.limits {
    held.first.in_force <= max(limit, levels[level].span(ledger.slots).size())
  }

  limits = levels.map(level => LevelLimits.new(max(limit, level.span(ledger.slots).size()), limit))
  last_turns = List.filled(levels.size, 0)
  Schedule { levels, limits, turns_taken: 0, last_turns }
}

// Returns the level of the largest of these runs, or 0 if there are none.
pub fn Schedule.top_level_of(self, slots: [Slot]) -> Size {
  claim never panics
  claim result < @levels.size
  claim if not slots.is_empty() { @levels[result].holds(slots, 0) }

  level = @levels.find_where(level => level.span(slots).start == 0)
  level else panic("the last level takes runs of any size, so it starts at 0")
}

pub spec fn Schedule.free_runs_in(self, ledger: Ledger, level: Size) -> Int {
  require level < @levels.size

  range_list(0, ledger.slots.size)
    .count(at => @levels[level].holds(ledger.slots, at) and ledger.slots[at].merge is none)
}

// Says whether a level has more runs than its limit, apart from those that are being merged.
pub fn Schedule.is_over_limit(self, ledger: Ledger, level: Size) -> Bool {
  require level < @levels.size
  claim result == (@free_runs_in(ledger, level) > @limits[level].first.in_force)

  @count_free(ledger, level) > @limits[level].first.in_force
}

fn Schedule.count_free(self, ledger: Ledger, level: Size) -> Size {
  require level < @levels.size
  claim result == @free_runs_in(ledger, level)

  span = @levels[level].span(ledger.slots)
  proof counts_free_in_span(@levels[level], ledger.slots, span, ledger.slots.size)
  ledger.slots[span.start..span.end].count(slot => slot.is_free())
}

proof fn counts_free_in_span(level: Level, slots: [Slot], span: Span, end: Int) {
  require 0 <= end <= slots.size and span.end <= slots.size
  require every at in 0..slots.size { (span.start <= at < span.end) == level.holds(slots, at) }
  claim range_list(0, end).count(at => level.holds(slots, at) and slots[at].merge is none)
    == slots[min(span.start, end)..min(span.end, end)].count(slot => slot.is_free())

  if end > 0 { counts_free_in_span(level, slots, span, end - 1) }
}

// Being stuck goes by the whole spare space, and not by what other merges have left of it.
pub fn Schedule.census_of(self, ledger: Ledger, level: Size) -> Census {
  require level < @levels.size
  spec held = @levels[level].span(ledger.slots)
  claim result == census(ledger.slots[held.start..held.end], ledger.spare)
  claim @free_runs_in(ledger, level) - result.stuck
    <= result.free_loose
    <= @free_runs_in(ledger, level)
  claim result.free_loose + result.stuck <= held.size()

  span = @levels[level].span(ledger.slots)
  proof counts_free_in_span(@levels[level], ledger.slots, span, ledger.slots.size)
  census(ledger.slots[span.start..span.end], ledger.spare)
}

// Counts a level's runs that aren't stuck, including those that are being merged.
pub fn Schedule.count_loose(self, ledger: Ledger, level: Size) -> Size {
  require level < @levels.size
  claim result + @census_of(ledger, level).stuck == @levels[level].span(ledger.slots).size()

  @levels[level].span(ledger.slots).size() - @census_of(ledger, level).stuck
}

// Says whether a level is over its limit, and its loose runs are over theirs.
pub fn Schedule.needs_merge(self, ledger: Ledger, level: Size) -> Bool {
  require level < @levels.size
  claim if @census_of(ledger, level).free_loose > @limits[level].first.in_force { result }
  claim if @census_of(ledger, level).stuck == 0 { result == @is_over_limit(ledger, level) }

  @is_over_limit(ledger, level)
    and @census_of(ledger, level).free_loose > @limits[level].second.in_force
}

// Returns the runs that a level is due to merge, if there's room to merge any.
pub fn Schedule.due_in(self, ledger: Ledger, level: Size) -> Span? {
  require level < @levels.size
  claim if result is some(span) { ledger.can_merge(span) }

  // Only a level that's over its limit is merged, and only its own runs are taken.
  claim if result is some(span) {
    @is_over_limit(ledger, level)
      and every at in span.start..span.end { @levels[level].holds(ledger.slots, at) }
  }

  // Stuck runs don't bring on a merge of the others.
  spec counted = @census_of(ledger, level)
  claim if result is not none { counted.free_loose > @limits[level].second.in_force }

  // A level that's over its limit, not counting its stuck runs, only goes without a merge if no two
  // of its runs can be merged.
  spec held = @levels[level].span(ledger.slots)
  claim if result is none
      and (counted.free_loose > @limits[level].first.in_force or @needs_merge(ledger, level)) {
    every at in held.start..held.end - 1 { not ledger.can_merge(Span { start: at, end: at + 2 }) }
  }

  // A merge only leaves its level above its goal if it can't take the next older run as well.
  spec goal = if counted.stuck == 0 {
    @limits[level].first.goal
  } else {
    @limits[level].second.goal
  }

  claim if result is some(span) and span.start > held.start {
    counted.free_loose - span.size() + 1 <= goal
      or not ledger.can_merge(Span { start: span.start - 1, end: span.end })
  }

  // Among stuck runs, a merge doesn't strand a small run behind it. If that one could have been
  // merged with the merge's oldest run, there's room to merge it with all of them.
  claim if result is some(span) and span.start > held.start and counted.stuck > 0 {
    2 * ledger.slots[span.start - 1].run.bytes > ledger.spare
      or ledger.can_merge(Span { start: span.start - 1, end: span.end })
      or not ledger.can_merge(Span { start: span.start - 1, end: span.start + 1 })
  }

  if not @needs_merge(ledger, level) { return none }
  span = @levels[level].span(ledger.slots)
  runs = ledger.slots[span.start..span.end]
  room: Size = ledger.spare - ledger.reserved()
  tally = @census_of(ledger, level)
  wanted = tally.free_loose - @limits[level].governing(tally).goal + 1
  chosen = try if tally.stuck == 0 {
    @levels[level].choose(runs, room, wanted)
  } else {
    @levels[level].choose_among_stuck(runs, ledger.spare, room, wanted)
  }

  Span { start: span.start + chosen.start, end: span.start + chosen.end }
}

// Says whether a level is over its limit, and lacks only the space for a merge.
pub fn Schedule.is_blocked(self, ledger: Ledger, level: Size) -> Bool {
  require level < @levels.size
  claim if result {
    @is_over_limit(ledger, level) and @due_in(ledger, level) is none
  }

  claim every spare: Size {
    if ledger.is_ample(spare) and @is_over_limit(ledger, level) and @due_in(ledger, level) is none {
      result == (@due_in(ledger.with_spare(spare), level) is not none)
    }
  } by {
    merges_any_pair(self, ledger, level, spare)
  }

  span = @levels[level].span(ledger.slots)
  @is_over_limit(ledger, level)
    and @due_in(ledger, level) is none
    and has_free_pair(ledger.slots[span.start..span.end])
}

// With ample space no run is stuck, so a level that's over its limit can merge any two free runs.
proof fn merges_any_pair(schedule: Schedule, ledger: Ledger, level: Size, spare: Size) {
  require level < schedule.levels.size

  spec held = schedule.levels[level].span(ledger.slots)
  spec runs = ledger.slots[held.start..held.end]
  claim if ledger.is_ample(spare)
      and schedule.is_over_limit(ledger, level)
      and has_free_pair(runs) {
    schedule.due_in(ledger.with_spare(spare), level) is not none
  }

  if ledger.is_ample(spare) and schedule.is_over_limit(ledger, level) and has_free_pair(runs) {
    ample = ledger.with_spare(spare)
    prove space_needed(ledger.slots) >= 0
    prove every at in 0..runs.size { not is_stuck(runs, at, spare) }
    prove schedule.census_of(ample, level).stuck == 0
    prove schedule.needs_merge(ample, level)
    prove every at in 1..runs.size {
      if runs[at - 1].is_free() and runs[at].is_free() {
        ample.can_merge(Span { start: held.start + at - 1, end: held.start + at + 1 })
      }
    }
  }
}

// Levels take turns, since one that's due again by the time each of its merges ends could otherwise
// keep a store's only thread. Of those that have never had a turn, the lowest goes first.
pub fn Schedule.goes_before(self, level: Size, other: Size) -> Bool {
  require level < @levels.size and other < @levels.size

  (@last_turns[level], level) < (@last_turns[other], other)
}

// Returns the merge of the first level in line that has one to start.
pub fn Schedule.due(self, ledger: Ledger) -> Due? {
  claim if result is some(due) {
    due.level < @levels.size and @due_in(ledger, due.level) == due.span
  }

  claim every level in 0..@levels.size {
    @due_in(ledger, level) is none or (result is some(due) and not @goes_before(level, due.level))
  }

  // It would take a pass over every run to find that each level above this one is empty.
  top = @top_level_of(ledger.slots)
  proof rises_after(@levels, top, @levels.size)
  prove every level in top + 1..@levels.size { @due_in(ledger, level) is none }

  var first: Due? = none
  for level in 0..top + 1 {
    invariant every done in 0..level {
      @due_in(ledger, done) is none or (first is some(due) and not @goes_before(done, due.level))
    }

    if first is some(due) and @goes_before(due.level, level) { continue }
    if @due_in(ledger, level) is some(span) { first = Due { level, span } }
  }

  first
}

// Returns the merge that's due, and sends its level to the back of the line.
pub fn Schedule.take_turn(edit self, ledger: Ledger) -> Due? {
  claim result == (old self).due(ledger)
  claim if result is none { identical(self, old self) }
  claim if result is some(due) {
    @turns_taken == old @turns_taken + 1
      and @last_turns == (old @last_turns).with_item_at(due.level, @turns_taken)
  }

  due = try @due(ledger)
  @turns_taken += 1
  @last_turns[due.level] = @turns_taken
  due
}

// Moves each level's limit as far toward its target as it can go without making a merge due. The
// first target is level 0's, and levels that have none keep their limits.
pub fn Schedule.move_limits(edit self, ledger: Ledger, targets: [Limit]) {
  require targets.size <= @levels.size
  claim identical(self, Schedule { ..old self, limits: @limits })

  // A limit never falls below the number of runs in its level.
  claim @keeps_room_of(ledger, old @limits)

  // No merge comes due, and none that was due grows.
  claim every level in 0..@levels.size {
    if @due_in(ledger, level) is some(span) { (old self).due_in(ledger, level) == span }
  }

  // A limit reaches its target, or else stops on the way there, where its level has no room left.
  claim every level, target in targets {
    @limits[level].first.in_force == target
      or target
        < @limits[level].first.in_force
        <= min((old @limits)[level].first.in_force, @levels[level].span(ledger.slots).size())
  }

  // So does the limit on its loose runs, however many others are stuck.
  claim every level, target in targets {
    @limits[level].second.in_force == target
      or target < @limits[level].second.in_force <= @count_loose(ledger, level)
  }

  // The target becomes the goal, except where that would change a merge that's already due.
  claim every level, target in targets {
    (@limits[level].first.goal == target or (old self).is_over_limit(ledger, level))
      and (@limits[level].second.goal == target or (old self).needs_merge(ledger, level))
  }

  @limits = List.filled_by(@limits.size, level => {
    target = targets.get(level) else return @limits[level]
    LevelLimits { first, second } = @limits[level]
    LevelLimits {
      first: first.toward(
        target,
        @levels[level].span(ledger.slots).size(),
        @is_over_limit(ledger, level),
      ),
      second: second.toward(target, @count_loose(ledger, level), @needs_merge(ledger, level)),
    }
  })
}

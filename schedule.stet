// Keeps each level's limits and its place in the line, and says which ordinary merge is next. It
// only reads the ledger.
import ./ledger { Ledger }
import ./level_view { LevelView }
import ./levels { Level, covers_every_size, rises_after }
import ./limits { LevelLimits, Limit }
import ./runs { Slot, Span }

pub data Due { level: Size, span: Span }

pub type Schedule {
  pub readonly levels: List<Level>,
  pub readonly limits: List<LevelLimits>,
  pub readonly turns_taken: Int,
  // For each level, what turns_taken was just after its latest turn, or 0.
  pub readonly last_turns: List<Int>,
} where limits.size == levels.size and last_turns.size == levels.size
  claim covers_every_size(@levels)

  // A level only loses its place in the line by being given an ordinary merge.
  claim @turns_taken >= 0 and every turn in @last_turns { turn <= @turns_taken }
  claim every method except [take_turn] { @last_turns == old @last_turns }

  // Nothing else changes a limit, since one that fell could start a rewrite of the whole store.
  claim every method except [move_limits] { @limits == old @limits }
  claim every method { @levels == old @levels }

// Whether each limit is at least what it was, or else high enough for all the runs that it counts.
pub spec fn Schedule.keeps_room_of(self, ledger: Ledger, before: [LevelLimits]) -> Bool {
  before.size == @limits.size and every level, limits in @limits {
    view = @view(ledger, level)
    limits.first.in_force >= min(before[level].first.in_force, view.count_runs())
      and limits.second.in_force >= min(before[level].second.in_force, view.count_loose())
  }
}

// Each limit starts at the one that's given, or as much higher as it takes for no merge to be due.
pub fn Schedule.new(take levels: List<Level>, limit: Limit, ledger: Ledger) -> Schedule {
  proved require covers_every_size(levels)
  claim result.levels == levels
  claim every level in 0..levels.size { result.view(ledger, level).due() is none }
  claim every level, limits in result.limits {
    limits.first.in_force <= max(limit, result.view(ledger, level).count_runs())
  }

  raised = levels.map(level => LevelLimits.new(max(limit, level.span(ledger.slots).size()), limit))
  last_turns = List.filled(levels.size, 0)
  Schedule { levels, limits: raised, turns_taken: 0, last_turns }
}

// Returns the level of the largest of these runs, or 0 if there are none.
pub fn Schedule.top_level_of(self, slots: [Slot]) -> Size {
  claim never panics
  claim result < @levels.size
  claim if not slots.is_empty() { @levels[result].holds(slots, 0) }

  level = @levels.find_where(level => level.span(slots).start == 0)
  level else panic("the last level takes runs of any size, so it starts at 0")
}

pub fn Schedule.view(self, ledger: Ledger, level: Size) -> LevelView {
  from ledger
  require level < @levels.size

  // The other claims look at a level through this, so they'd share any slip in it.
  claim result.level == @levels[level] and result.limits == @limits[level]
  claim identical(result.ledger, ledger)

  LevelView.new(@levels[level], @limits[level], ledger)
}

// Levels take turns, since one that's due again by the time each of its merges ends could otherwise
// keep a store's only thread. Of those that have never had a turn, the lowest goes first.
pub fn Schedule.goes_before(self, level: Size, other: Size) -> Bool {
  require level < @levels.size and other < @levels.size

  (@last_turns[level], level) < (@last_turns[other], other)
}

// Returns the merge of the first level in line that has one to start.
pub fn Schedule.due(self, ledger: Ledger) -> Due? {
  claim if result is some(due) {
    due.level < @levels.size and @view(ledger, due.level).due() == due.span
  }

  claim every level in 0..@levels.size {
    @view(ledger, level).due() is none
      or (result is some(due) and not @goes_before(level, due.level))
  }

  // It would take a pass over every run to find that each level above this one is empty.
  top = @top_level_of(ledger.slots)
  proof rises_after(@levels, top, @levels.size)
  prove every level in top + 1..@levels.size { @view(ledger, level).due() is none }

  var first: Due? = none
  for level in 0..top + 1 {
    invariant every done in 0..level {
      @view(ledger, done).due() is none
        or (first is some(due) and not @goes_before(done, due.level))
    }

    if first is some(due) and @goes_before(due.level, level) { continue }
    if @view(ledger, level).due() is some(span) { first = Due { level, span } }
  }

  first
}

// Returns the merge that's due, and sends its level to the back of the line.
pub fn Schedule.take_turn(edit self, ledger: Ledger) -> Due? {
  claim result == (old self).due(ledger)
  claim if result is none { identical(self, old self) }
  claim if result is some(due) {
    @turns_taken == old @turns_taken + 1
      and @last_turns == (old @last_turns).with_item_at(due.level, @turns_taken)
  }

  due = try @due(ledger)
  @turns_taken += 1
  @last_turns[due.level] = @turns_taken
  due
}

// Moves each level's limit as far toward its target as it can go without making a merge due. The
// first target is level 0's, and levels that have none keep their limits.
pub fn Schedule.move_limits(edit self, ledger: Ledger, targets: [Limit]) {
  require targets.size <= @levels.size
  claim identical(self, Schedule { ..old self, limits: @limits })

  // A limit never falls below the number of runs in its level.
  claim @keeps_room_of(ledger, old @limits)

  // No merge comes due, and none that was due grows.
  claim every level in 0..@levels.size {
    if @view(ledger, level).due() is some(span) { (old self).view(ledger, level).due() == span }
  }

  // A limit reaches its target, or else stops on the way there, where its level has no room left.
  claim every level, target in targets {
    @limits[level].first.in_force == target
      or target
        < @limits[level].first.in_force
        <= min((old @limits)[level].first.in_force, @view(ledger, level).count_runs())
  }

  // So does the second limit, however many runs are stuck.
  claim every level, target in targets {
    @limits[level].second.in_force == target
      or target < @limits[level].second.in_force <= @view(ledger, level).count_loose()
  }

  // The target becomes the goal, except where that would change a merge that's already due.
  claim every level, target in targets {
    (@limits[level].first.goal == target or (old self).view(ledger, level).is_over_limit())
      and (@limits[level].second.goal == target or (old self).view(ledger, level).needs_merge())
  }

  @limits = List.filled_by(@limits.size, level => {
    target = targets.get(level) else return @limits[level]
    @view(ledger, level).limits_toward(target)
  })
}

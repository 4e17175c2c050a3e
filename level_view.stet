// What one level's limits make of the runs that it has now: the merge that it's due, whether it's
// blocked, and how far those limits can move.
import ./ledger { Ledger, space_needed }
import ./levels { Census, Level, census, is_stuck }
import ./limits { LevelLimits, Limit }
import ./ordinary { choose, choose_among_stuck, has_free_pair }
import ./runs { Slot, Span }

pub type LevelView {
  pub readonly level: Level,
  pub readonly limits: LevelLimits,
  pub readonly ledger: read Ledger,
  // Where the level's runs are among the ledger's.
  span: Span,
}
  claim @span == @level.span(@ledger.slots) and @span.end <= @ledger.slots.size

pub fn LevelView.new(level: Level, limits: LevelLimits, ledger: Ledger) -> LevelView {
  from ledger

  LevelView { level, limits, ledger, span: level.span(ledger.slots) }
}

pub fn LevelView.count_runs(self) -> Size {
  claim result == @level.span(@ledger.slots).size()

  @span.size()
}

fn LevelView.slots(self) -> [Slot] { @ledger.slots[@span.start..@span.end] }

pub spec fn LevelView.free_runs(self) -> Int {
  range_list(0, @ledger.slots.size)
    .count(at => @level.holds(@ledger.slots, at) and @ledger.slots[at].merge is none)
}

// Being stuck goes by the whole spare space, and not by what other merges have left of it.
pub fn LevelView.census(self) -> Census {
  claim result == census(@ledger.slots[@span.start..@span.end], @ledger.spare)
  claim @free_runs() - result.stuck <= result.free_loose <= @free_runs()
  claim result.free_loose + result.stuck <= @span.size()

  proof counts_free_in_span(@level, @ledger.slots, @span, @ledger.slots.size)
  census(@slots(), @ledger.spare)
}

// Counts the runs that aren't stuck, including those that are being merged.
pub fn LevelView.count_loose(self) -> Size {
  claim result + @census().stuck == @count_runs()

  @count_runs() - @census().stuck
}

// Says whether the level has more free runs than its first limit.
pub fn LevelView.is_over_limit(self) -> Bool {
  claim result == (@free_runs() > @limits.first.in_force)

  proof counts_free_in_span(@level, @ledger.slots, @span, @ledger.slots.size)
  limit = @limits.first.in_force
  @count_runs() > limit and @slots().count(slot => slot.is_free()) > limit
}

// Says whether the level is over both of its limits.
pub fn LevelView.needs_merge(self) -> Bool {
  claim if @census().free_loose > @limits.first.in_force { result }
  claim if @census().stuck == 0 { result == @is_over_limit() }

  @is_over_limit() and @census().free_loose > @limits.second.in_force
}

// Returns the runs that the level is due to merge, if there's room to merge any.
pub fn LevelView.due(self) -> Span? {
  spec counted = @census()
  claim if result is some(taken) { @ledger.can_merge(taken) }

  // Only a level that's over its limit is merged, and only its own runs are taken.
  claim if result is some(taken) {
    @is_over_limit() and every at in taken.start..taken.end { @level.holds(@ledger.slots, at) }
  }

  // Stuck runs don't bring on a merge of the others.
  claim if result is not none { counted.free_loose > @limits.second.in_force }

  // A level that's over its limit, not counting its stuck runs, only goes without a merge if no two
  // of its runs can be merged.
  claim if result is none and (counted.free_loose > @limits.first.in_force or @needs_merge()) {
    every at in @span.start..@span.end - 1 {
      not @ledger.can_merge(Span { start: at, end: at + 2 })
    }
  }

  // A merge only leaves its level above its goal if it can't take the next older run as well.
  spec goal = if counted.stuck == 0 { @limits.first.goal } else { @limits.second.goal }
  claim if result is some(taken) and taken.start > @span.start {
    counted.free_loose - taken.size() + 1 <= goal
      or not @ledger.can_merge(Span { start: taken.start - 1, end: taken.end })
  }

  // Among stuck runs, a merge doesn't strand a small run behind it. If that one could have been
  // merged with the merge's oldest run, there's room to merge it with all of them.
  claim if result is some(taken) and taken.start > @span.start and counted.stuck > 0 {
    2 * @ledger.slots[taken.start - 1].run.bytes > @ledger.spare
      or @ledger.can_merge(Span { start: taken.start - 1, end: taken.end })
      or not @ledger.can_merge(Span { start: taken.start - 1, end: taken.start + 1 })
  }

  if not @needs_merge() { return none }
  room: Size = @ledger.spare - @ledger.reserved()
  tally = @census()
  wanted = tally.free_loose - @limits.governing(tally).goal + 1
  chosen = try if tally.stuck == 0 {
    choose(@level, @slots(), room, wanted)
  } else {
    choose_among_stuck(@level, @slots(), @ledger.spare, room, wanted)
  }

  Span { start: @span.start + chosen.start, end: @span.start + chosen.end }
}

// Says whether the level is over its limit, and lacks only the space for a merge.
pub fn LevelView.is_blocked(self) -> Bool {
  claim if result { @is_over_limit() and @due() is none }
  claim every spare: Size {
    if @ledger.is_ample(spare) and @is_over_limit() and @due() is none {
      result == (@with_spare(spare).due() is not none)
    }
  } by {
    merges_any_pair(self, spare)
    needs_a_pair(self, spare)
  }

  @is_over_limit() and @due() is none and has_free_pair(@slots())
}

spec fn LevelView.with_spare(self, spare: Size) -> LevelView {
  require spare >= @ledger.spare

  LevelView { ..self, ledger: @ledger.with_spare(spare) }
}

// Returns the limits, each moved as far toward the target as it can go without making a merge due.
pub fn LevelView.limits_toward(self, target: Limit) -> LevelLimits {
  LevelLimits {
    first: @limits.first.toward(target, @count_runs(), is_exceeded: @is_over_limit()),
    second: @limits.second.toward(target, @count_loose(), is_exceeded: @needs_merge()),
  }
}

proof fn counts_free_in_span(level: Level, slots: [Slot], span: Span, end: Int) {
  require 0 <= end <= slots.size and span.end <= slots.size
  require every at in 0..slots.size { (span.start <= at < span.end) == level.holds(slots, at) }
  claim range_list(0, end).count(at => level.holds(slots, at) and slots[at].merge is none)
    == slots[min(span.start, end)..min(span.end, end)].count(slot => slot.is_free())

  if end > 0 { counts_free_in_span(level, slots, span, end - 1) }
}

// With ample space no run is stuck, so a level that's over its limit can merge any two free runs.
proof fn merges_any_pair(view: LevelView, spare: Size) {
  spec slots = view.slots()
  claim if view.ledger.is_ample(spare) and view.is_over_limit() and has_free_pair(slots) {
    view.with_spare(spare).due() is not none
  }

  if view.ledger.is_ample(spare) and view.is_over_limit() and has_free_pair(slots) {
    ample = view.with_spare(spare)
    prove space_needed(view.ledger.slots) >= 0
    prove every at in 0..slots.size { not is_stuck(slots, at, spare) }
    prove ample.census().stuck == 0
    prove ample.needs_merge()
    prove every at in 1..slots.size {
      if slots[at - 1].is_free() and slots[at].is_free() {
        ample.ledger.can_merge(Span {
          start: view.span.start + at - 1,
          end: view.span.start + at + 1,
        })
      }
    }
  }
}

// Without two adjacent free runs, no amount of space gives a level a merge.
proof fn needs_a_pair(view: LevelView, spare: Size) {
  claim if spare >= view.ledger.spare and not has_free_pair(view.slots()) {
    view.with_spare(spare).due() is none
  }

  if spare >= view.ledger.spare and view.with_spare(spare).due() is some(taken) {
    at = taken.start - view.span.start
    prove view.slots()[at].is_free() and view.slots()[at + 1].is_free()
  }
}

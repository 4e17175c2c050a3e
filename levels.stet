// Divides a store into levels by the sizes of its runs, and says which of a level's runs are stuck.
import ./runs { Slot, Span, largest_size }

// How many times larger each level's runs are than those of the level before it. Choosing a limit
// takes work that grows with this, which is why it's bounded.
pub type Fanout = Int where 2 <= it <= 64

pub type FlushBytes = Size where it >= 1

// A level is for runs of at least floor bytes, and fewer than ceiling.
pub data Level { floor: Size, ceiling: Int } where floor < ceiling

// Whether a run of any size belongs to one of these levels, and to no other.
pub spec fn covers_every_size(levels: [Level]) -> Bool {
  levels.size >= 1
    and levels[0].floor == 0
    and levels[levels.size - 1].ceiling > largest_size
    and every at in 1..levels.size { levels[at].floor == levels[at - 1].ceiling }
}

// The levels after this one, up to the end that's given, are all for larger runs.
pub proof fn rises_after(levels: [Level], at: Int, end: Int) {
  require covers_every_size(levels) and 0 <= at < end <= levels.size
  claim every higher in at + 1..end { levels[higher].floor >= levels[at].ceiling }

  if end > at + 1 { rises_after(levels, at, end - 1) }
}

// Whether level 0 ends at a fanout of flushes, and each other level at a fanout of its own floor.
pub spec fn divides_by(levels: [Level], flush_bytes: Int, fanout: Int) -> Bool {
  every at, level in levels {
    level.ceiling == fanout * if at == 0 { flush_bytes } else { level.floor }
  }
}

// Returns enough levels for a run of any size, smallest first.
pub fn ladder(flush_bytes: FlushBytes, fanout: Fanout) -> List<Level> {
  claim covers_every_size(result) and divides_by(result, flush_bytes, fanout)

  var levels: List<Level> = [Level { floor: 0, ceiling: flush_bytes * fanout }]
  var floor = flush_bytes * fanout
  while floor <= largest_size {
    invariant levels.size >= 1 and levels[levels.size - 1].ceiling == floor
    decreases largest_size - floor

    levels.push(Level { floor, ceiling: floor * fanout })
    floor *= fanout
  }

  levels
}

// Whether the run at this position is in this level. A run that's older than a larger one counts as
// being in the larger one's level. That keeps each level in one piece, so that a small run is never
// stranded between two that it can't be merged with.
pub spec fn Level.holds(self, slots: [Slot], at: Int) -> Bool {
  0 <= at
    and (any newer in at..slots.size { slots[newer].run.bytes >= @floor })
    and every newer in at..slots.size { slots[newer].run.bytes < @ceiling }
}

// Finds the runs that are in this level.
pub fn Level.span(self, slots: [Slot]) -> Span {
  claim result.end <= slots.size
  claim every at in 0..slots.size { (result.start <= at < result.end) == @holds(slots, at) }

  end = past_newest(slots, @floor)
  Span { start: past_newest(slots[..end], @ceiling), end }
}

// Returns the position after the newest run that has at least this many bytes, or 0 if none has.
fn past_newest(slots: [Slot], bytes: Int) -> Size {
  claim result <= slots.size

  if slots.find_last_where(slot => slot.run.bytes >= bytes) is some(at) { at + 1 } else { 0 }
}

// Whether the run at this position, among just its level's runs, has a neighbor and wouldn't fit in
// the whole spare space with any. A run that isn't stuck is called loose.
pub fn is_stuck(slots: [Slot], at: Int, spare: Size) -> Bool {
  require 0 <= at < slots.size
  spec neighbors = [at - 1, at + 1].filter(other => 0 <= other < slots.size)
  claim result
    == (not neighbors.is_empty()
      and every other in neighbors { slots[at].run.bytes + slots[other].run.bytes > spare })

  room = spare - slots[at].run.bytes
  slots.size > 1
    and (at == 0 or slots[at - 1].run.bytes > room)
    and (at == slots.size - 1 or slots[at + 1].run.bytes > room)
}

// How many of a level's runs are stuck, and how many of the others are in no merge.
pub data Census { stuck: Size, free_loose: Size }

pub fn census(slots: [Slot], spare: Size) -> Census {
  claim result.stuck == range_list(0, slots.size).count(at => is_stuck(slots, at, spare))
  claim result.free_loose
    == range_list(0, slots.size).count(at => slots[at].is_free() and not is_stuck(slots, at, spare))

  spec free = slots.count(slot => slot.is_free())
  claim free - result.stuck <= result.free_loose <= min(free, slots.size - result.stuck)

  var stuck = 0, free_loose = 0
  for at, slot in slots {
    invariant stuck == range_list(0, at).count(done => is_stuck(slots, done, spare))
    invariant free_loose
      == range_list(0, at).count(done => slots[done].is_free() and not is_stuck(slots, done, spare))

    invariant free_loose <= slots[..at].count(done => done.is_free()) <= free_loose + stuck <= at

    if is_stuck(slots, at, spare) { stuck += 1 } else if slot.is_free() { free_loose += 1 }
  }

  Census { stuck, free_loose }
}

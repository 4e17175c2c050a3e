// Divides a store into levels by the sizes of its runs, and chooses which runs of a level to merge.
import ./runs { Slot, Span, largest_size, total_bytes }

// How many times larger each level's runs are than those of the level before it. Choosing a limit
// takes work that grows with this, which is why it's bounded.
pub type Fanout = Int where 2 <= it <= 64

pub type FlushBytes = Size where it >= 1

// A merge takes few of a level's loose runs if there are more than this many times as many. At 2,
// middling limits would leave more stuck runs than high ones, though they're picked for more reads.
const few_runs_factor = 3

// A level is for runs of at least floor bytes, and fewer than ceiling.
pub data Level { floor: Size, ceiling: Int } where floor < ceiling

// Whether a run of any size belongs to one of these levels, and to no other.
pub spec fn covers_every_size(levels: [Level]) -> Bool {
  levels.size >= 1
    and levels[0].floor == 0
    and levels[levels.size - 1].ceiling > largest_size
    and every at in 1..levels.size { levels[at].floor == levels[at - 1].ceiling }
}

// The levels after this one, up to the end that's given, are all for larger runs.
pub proof fn rises_after(levels: [Level], at: Int, end: Int) {
  require covers_every_size(levels) and 0 <= at < end <= levels.size
  claim every higher in at + 1..end { levels[higher].floor >= levels[at].ceiling }

  if end > at + 1 { rises_after(levels, at, end - 1) }
}

// Whether level 0 ends at a fanout of flushes, and each other level at a fanout of its own floor.
pub spec fn divides_by(levels: [Level], flush_bytes: Int, fanout: Int) -> Bool {
  every at, level in levels {
    level.ceiling == fanout * if at == 0 { flush_bytes } else { level.floor }
  }
}

// Returns enough levels for a run of any size, smallest first.
pub fn ladder(flush_bytes: FlushBytes, fanout: Fanout) -> List<Level> {
  claim covers_every_size(result) and divides_by(result, flush_bytes, fanout)

  var levels: List<Level> = [Level { floor: 0, ceiling: flush_bytes * fanout }]
  var floor = flush_bytes * fanout
  while floor <= largest_size {
    invariant levels.size >= 1 and levels[levels.size - 1].ceiling == floor
    decreases largest_size - floor

    levels.push(Level { floor, ceiling: floor * fanout })
    floor *= fanout
  }

  levels
}

// Whether the run at this position is in this level. A run that's older than a larger one counts as
// being in the larger one's level. That keeps each level in one piece, so that a small run is never
// stranded between two that it can't be merged with.
pub spec fn Level.holds(self, slots: [Slot], at: Int) -> Bool {
  0 <= at
    and (any newer in at..slots.size { slots[newer].run.bytes >= @floor })
    and every newer in at..slots.size { slots[newer].run.bytes < @ceiling }
}

// Finds the runs that are in this level.
pub fn Level.span(self, slots: [Slot]) -> Span {
  claim result.end <= slots.size
  claim every at in 0..slots.size { (result.start <= at < result.end) == @holds(slots, at) }

  end = past_newest(slots, @floor)
  Span { start: past_newest(slots[..end], @ceiling), end }
}

// Returns the position after the newest run that has at least this many bytes, or 0 if none has.
fn past_newest(slots: [Slot], bytes: Int) -> Size {
  claim result <= slots.size

  if slots.find_last_where(slot => slot.run.bytes >= bytes) is some(at) { at + 1 } else { 0 }
}

// Whether the run at this position, among just its level's runs, has a neighbor and wouldn't fit in
// the whole spare space with any. A run that isn't stuck is called loose.
pub fn is_stuck(slots: [Slot], at: Int, spare: Size) -> Bool {
  require 0 <= at < slots.size
  spec neighbors = [at - 1, at + 1].filter(other => 0 <= other < slots.size)
  claim result
    == (not neighbors.is_empty()
      and every other in neighbors { slots[at].run.bytes + slots[other].run.bytes > spare })

  room = spare - slots[at].run.bytes
  slots.size > 1
    and (at == 0 or slots[at - 1].run.bytes > room)
    and (at == slots.size - 1 or slots[at + 1].run.bytes > room)
}

// How many of a level's runs are stuck, and how many of the others are in no merge.
pub data Census { stuck: Size, free_loose: Size }

pub fn census(slots: [Slot], spare: Size) -> Census {
  claim result.stuck == range_list(0, slots.size).count(at => is_stuck(slots, at, spare))
  claim result.free_loose
    == range_list(0, slots.size).count(at => slots[at].is_free() and not is_stuck(slots, at, spare))

  spec free = slots.count(slot => slot.is_free())
  claim free - result.stuck <= result.free_loose <= min(free, slots.size - result.stuck)

  var stuck = 0, free_loose = 0
  for at, slot in slots {
    invariant stuck == range_list(0, at).count(done => is_stuck(slots, done, spare))
    invariant free_loose
      == range_list(0, at).count(done => slots[done].is_free() and not is_stuck(slots, done, spare))

    invariant free_loose <= slots[..at].count(done => done.is_free()) <= free_loose + stuck <= at

    if is_stuck(slots, at, spare) { stuck += 1 } else if slot.is_free() { free_loose += 1 }
  }

  Census { stuck, free_loose }
}

// Chooses what to merge, given just this level's runs and the bytes that the merge may use.
//
// It starts from the two newest runs that fit, and takes older ones until it has as many as are
// wanted. After that, an older run is worth rewriting only if that at least doubles it, or if the
// level has enough data to make a run for the next one.
pub fn Level.choose(self, slots: [Slot], room: Size, wanted: Int = 2) -> Span? {
  claim if result is some(span) {
    span.start + 2 <= span.end <= slots.size
      and (every at in span.start..span.end { slots[at].is_free() })
      and slots[span.start..span.end].sum(slot => slot.run.bytes) <= room
  }

  claim if result is some(span) and span.size() < wanted and span.start > 0 {
    not slots[span.start - 1].is_free()
      or slots[span.start - 1..span.end].sum(slot => slot.run.bytes) > room
  }

  claim if result is none {
    every at in 1..slots.size { not pair_fits(slots, at, room) }
  }

  claim if slots.size >= 2 and pair_fits(slots, slots.size - 1, room) { result?.end == slots.size }

  newest = try newest_pair(slots, room)
  is_full = total_bytes(slots.filter(slot => slot.is_free())) >= @ceiling
  var start = newest - 1, taken = slots[newest - 1].run.bytes + slots[newest].run.bytes
  while start > 0 {
    invariant taken == slots[start..newest + 1].sum(slot => slot.run.bytes) and taken <= room
    decreases start

    older = slots[start - 1]
    if not older.is_free() or older.run.bytes > room - taken { break }
    if newest + 1 - start >= wanted and older.run.bytes > taken and not is_full { break }
    start -= 1
    taken += older.run.bytes
  }

  Span { start, end: newest + 1 }
}

// Chooses what to merge in a level that has stuck runs, and is otherwise like choose.
//
// A merge that ran out of room on its way back from the newest run would strand the older ones
// behind its output. So this starts from the two oldest runs that fit, and takes all that it can.
// Only if that reaches the newest run is there room to leave some for later.
pub fn Level.choose_among_stuck(
  self,
  slots: [Slot],
  spare: Size,
  room: Size,
  wanted: Int,
) -> Span? {
  claim if result is some(span) {
    span.start + 2 <= span.end <= slots.size
      and (every at in span.start..span.end { slots[at].is_free() })
      and slots[span.start..span.end].sum(slot => slot.run.bytes) <= room
  }

  claim if result is some(span) and span.size() < wanted and span.start > 0 {
    not slots[span.start - 1].is_free()
      or slots[span.start - 1..span.end].sum(slot => slot.run.bytes) > room
  }

  claim if result is some(span) and span.start > 0 and pair_fits(slots, span.start, room) {
    2 * slots[span.start - 1].run.bytes > spare
      or slots[span.start - 1..span.end].sum(slot => slot.run.bytes) <= room
  }

  claim if result is none {
    every at in 1..slots.size { not pair_fits(slots, at, room) }
  }

  span = try oldest_merge(slots, spare, room)
  if span.end < slots.size { return span }
  chosen = try @choose(slots[span.start..], room, wanted)
  Span { start: span.start + chosen.start, end: span.start + chosen.end }
}

// Returns the longest merge from the oldest run that can be merged, or else from the one after it.
fn oldest_merge(slots: [Slot], spare: Size, room: Size) -> Span? {
  claim if result is some(span) {
    span.start + 2 <= span.end <= slots.size
      and (every at in span.start..span.end { slots[at].is_free() })
      and slots[span.start..span.end].sum(slot => slot.run.bytes) <= room
  }

  claim if result is some(span) and span.start > 0 and pair_fits(slots, span.start, room) {
    2 * slots[span.start - 1].run.bytes > spare
      and slots[span.start - 1..span.end].sum(slot => slot.run.bytes) > room
  }

  claim if result is none {
    every at in 1..slots.size { not pair_fits(slots, at, room) }
  }

  oldest = try oldest_pair(slots, room)
  span = longest_merge(slots, oldest - 1, room)

  // Overwrites can keep a large run from ever becoming stuck, and it would be rewritten for every
  // flush or two. So it's left out if it only has room for a few of the runs that have collected.
  is_large = 2 * slots[span.start].run.bytes > spare
  if is_large and few_runs_factor * span.size() < census(slots, spare).free_loose {
    without_it = longest_merge(slots, oldest, room)
    if without_it.size() > span.size() { return without_it }
  }

  span
}

// Returns as many free runs as fit, from this one on toward the newest.
fn longest_merge(slots: [Slot], start: Size, room: Size) -> Span {
  require start <= slots.size
  claim result.start == start and result.end <= slots.size
  claim every at in start..result.end { slots[at].is_free() }
  claim slots[start..result.end].sum(slot => slot.run.bytes) <= room
  claim if result.end < slots.size and slots[result.end].is_free() {
    slots[start..result.end + 1].sum(slot => slot.run.bytes) > room
  }

  var end = start, taken = 0
  while end < slots.size and slots[end].is_free() and slots[end].run.bytes <= room - taken {
    decreases slots.size - end

    taken += slots[end].run.bytes
    end += 1
  }

  Span { start, end }
}

// Returns the position of the newest run that can be merged with the one before it.
fn newest_pair(slots: [Slot], room: Size) -> Size? {
  claim if result is some(at) { 1 <= at < slots.size and pair_fits(slots, at, room) }
  claim every at in (result else 0) + 1..slots.size { not pair_fits(slots, at, room) }

  for at in reverse 1..slots.size {
    if pair_fits(slots, at, room) { return at }
  }

  none
}

// Returns the position of the oldest run that can be merged with the one before it.
fn oldest_pair(slots: [Slot], room: Size) -> Size? {
  claim if result is some(at) { 1 <= at < slots.size and pair_fits(slots, at, room) }
  claim every at in 1..(result else slots.size) { not pair_fits(slots, at, room) }

  for at in 1..slots.size {
    if pair_fits(slots, at, room) { return at }
  }

  none
}

// Whether two of these runs could be merged, given the room.
pub fn has_free_pair(slots: [Slot]) -> Bool {
  claim result == any at in 1..slots.size { slots[at - 1].is_free() and slots[at].is_free() }

  for at in 1..slots.size {
    if slots[at - 1].is_free() and slots[at].is_free() { return true }
  }

  false
}

fn pair_fits(slots: [Slot], at: Int, room: Size) -> Bool {
  require 1 <= at < slots.size

  older = slots[at - 1]
  newer = slots[at]
  older.is_free() and newer.is_free() and older.run.bytes + newer.run.bytes <= room
}

// Chooses the ordinary merge: which of a level's runs to take, once it's over its limits. Each
// function is given just that level's runs, and the room, which is the bytes that the merge may
// use.
import ./levels { Level, census }
import ./runs { Slot, Span, total_bytes }

// Whether the runs from start up to but not including end are two or more free ones that fit.
pub spec fn can_merge(slots: [Slot], start: Int, end: Int, room: Int) -> Bool {
  0 <= start
    and start + 2 <= end <= slots.size
    and (every at in start..end { slots[at].merge is none })
    and slots[start..end].sum(slot => slot.run.bytes) <= room
}

// Whether the chosen runs can be merged. There can only be none if no pair can.
pub spec fn is_sound(chosen: Span?, slots: [Slot], room: Int) -> Bool {
  if chosen is some(span) {
    can_merge(slots, span.start, span.end, room)
  } else {
    every at in 1..slots.size { not can_merge(slots, at - 1, at + 1, room) }
  }
}

// Whether a choice has as many runs as are wanted, or else can't take the next older one.
pub spec fn takes_enough(chosen: Span?, slots: [Slot], room: Int, wanted: Int) -> Bool {
  span = chosen else return true
  span.size() >= wanted or not can_merge(slots, span.start - 1, span.end, room)
}

// Chooses what to merge in a level that has no stuck runs.
//
// It starts from the two newest runs that fit, and takes older ones until it has as many as are
// wanted. After that, an older run is worth rewriting only if that at least doubles it, or if the
// level has enough data to make a run for the next one.
pub fn choose(level: Level, slots: [Slot], room: Size, wanted: Int = 2) -> Span? {
  claim is_sound(result, slots, room) and takes_enough(result, slots, room, wanted)

  // If the two newest runs can be merged, it takes them.
  claim if can_merge(slots, slots.size - 2, slots.size, room) { result?.end == slots.size }

  newest = try newest_pair(slots, room)
  is_full = total_bytes(slots.filter(slot => slot.is_free())) >= level.ceiling
  var start = newest - 1, taken = slots[newest - 1].run.bytes + slots[newest].run.bytes
  while start > 0 {
    invariant taken == slots[start..newest + 1].sum(slot => slot.run.bytes) and taken <= room
    decreases start

    older = slots[start - 1]
    if not older.is_free() or older.run.bytes > room - taken { break }
    if newest + 1 - start >= wanted and older.run.bytes > taken and not is_full { break }
    start -= 1
    taken += older.run.bytes
  }

  Span { start, end: newest + 1 }
}

// Chooses what to merge in a level that has stuck runs, and is otherwise like choose.
//
// A merge that ran out of room on its way back from the newest run would strand the older ones
// behind its output. So this starts from the two oldest runs that fit, and takes all that it can.
// Only if that reaches the newest run is there room to leave some for later.
pub fn choose_among_stuck(
  level: Level,
  slots: [Slot],
  spare: Size,
  room: Size,
  wanted: Int,
) -> Span? {
  claim is_sound(result, slots, room) and takes_enough(result, slots, room, wanted)

  // It doesn't strand a small run that could have been merged with the oldest one that it takes.
  claim if result is some(span) and can_merge(slots, span.start - 1, span.start + 1, room) {
    2 * slots[span.start - 1].run.bytes > spare or can_merge(slots, span.start - 1, span.end, room)
  }

  span = try oldest_merge(slots, spare, room)
  if span.end < slots.size { return span }
  chosen = try choose(level, slots[span.start..], room, wanted)
  Span { start: span.start + chosen.start, end: span.start + chosen.end }
}

// A merge takes few of a level's loose runs if there are more than this many times as many. At 2,
// middling limits would leave more stuck runs than high ones, though they're picked for more reads.
const few_runs_factor = 3

// Returns the longest merge from the oldest run that can be merged, or else from the one after it.
fn oldest_merge(slots: [Slot], spare: Size, room: Size) -> Span? {
  claim is_sound(result, slots, room)

  // It only leaves out a run that it could have started from if that one is large, and doesn't fit.
  claim if result is some(span) and can_merge(slots, span.start - 1, span.start + 1, room) {
    2 * slots[span.start - 1].run.bytes > spare
      and not can_merge(slots, span.start - 1, span.end, room)
  }

  oldest = try oldest_pair(slots, room)
  span = longest_merge(slots, oldest - 1, room)

  // Overwrites can keep a large run from ever becoming stuck, and it would be rewritten for every
  // flush or two. So it's left out if it only has room for a few of the runs that have collected.
  is_large = 2 * slots[span.start].run.bytes > spare
  if is_large and few_runs_factor * span.size() < census(slots, spare).free_loose {
    without_it = longest_merge(slots, oldest, room)
    if without_it.size() > span.size() { return without_it }
  }

  span
}

// Returns as many free runs as fit, from this one on toward the newest.
fn longest_merge(slots: [Slot], start: Size, room: Size) -> Span {
  require start <= slots.size
  claim result.start == start and result.end <= slots.size
  claim every at in start..result.end { slots[at].is_free() }
  claim slots[start..result.end].sum(slot => slot.run.bytes) <= room
  claim if result.end < slots.size and slots[result.end].is_free() {
    slots[start..result.end + 1].sum(slot => slot.run.bytes) > room
  }

  var end = start, taken = 0
  while end < slots.size and slots[end].is_free() and slots[end].run.bytes <= room - taken {
    decreases slots.size - end

    taken += slots[end].run.bytes
    end += 1
  }

  Span { start, end }
}

// Returns the position of the newest run that can be merged with the one before it.
fn newest_pair(slots: [Slot], room: Size) -> Size? {
  claim if result is some(at) { 1 <= at < slots.size and pair_fits(slots, at, room) }
  claim every at in (result else 0) + 1..slots.size { not pair_fits(slots, at, room) }

  for at in reverse 1..slots.size {
    if pair_fits(slots, at, room) { return at }
  }

  none
}

// Returns the position of the oldest run that can be merged with the one before it.
fn oldest_pair(slots: [Slot], room: Size) -> Size? {
  claim if result is some(at) { 1 <= at < slots.size and pair_fits(slots, at, room) }
  claim every at in 1..(result else slots.size) { not pair_fits(slots, at, room) }

  for at in 1..slots.size {
    if pair_fits(slots, at, room) { return at }
  }

  none
}

// Whether two of these runs could be merged, if there were room.
pub fn has_free_pair(slots: [Slot]) -> Bool {
  claim result == any at in 1..slots.size { slots[at - 1].is_free() and slots[at].is_free() }

  for at in 1..slots.size {
    if slots[at - 1].is_free() and slots[at].is_free() { return true }
  }

  false
}

fn pair_fits(slots: [Slot], at: Int, room: Size) -> Bool {
  require 1 <= at < slots.size
  claim result == can_merge(slots, at - 1, at + 1, room)

  older = slots[at - 1]
  newer = slots[at]
  older.is_free() and newer.is_free() and older.run.bytes + newer.run.bytes <= room
}

// The record of a store's runs, its unfinished merges, and the space and offers that those have.
// The rules that keep a store safe are all here, and hold whichever merges are chosen.
import ./runs { MergeId, Run, Slot, Span, total_bytes }

// Why a report was refused. A refused report changes nothing.
pub type Refusal =
  | duplicate_run(Int)
  | unknown_run(Int)
  | run_is_merging(Int)
  | unknown_merge(MergeId)
  | spare_in_use(Int)
  | over_offer(MergeId)

Refusal is Shown {
  fn text(self) -> Text {
    match self {
      :duplicate_run(id) => "there's already a run with the id {id}"
      :unknown_run(id) => "there's no run with the id {id}"
      :run_is_merging(id) => "run {id} is in an unfinished merge"
      :unknown_merge(id) => "merge {Int(id)} isn't in progress"
      :spare_in_use(bytes) => "the merges in progress need {bytes} bytes of spare space"
      :over_offer(id) => "merge {Int(id)} would read more than was offered for it"
    }
  }
}

pub type Ledger {
  pub readonly slots: List<Slot>,
  pub readonly spare: Size,
  pub readonly merges_started: Int,
  // The most that each unfinished catch-up merge may read.
  pub readonly offers: Map<MergeId, Size>,
}
  // The merges in progress never need more than the spare space.
  claim space_needed(@slots) <= @spare

  // No merge's runs hold more than was offered for it.
  claim every id, offer in @offers { Int(id) < @merges_started and bytes_in(@slots, id) <= offer }
  claim every method except [start, finish, cancel] { identical(@offers, old @offers) }

  // No two runs have the same id.
  claim every i in 0..@slots.size {
    every j in 0..i { @slots[i].run.id != @slots[j].run.id }
  }

  // The runs of an unfinished merge stay adjacent.
  claim every i in 0..@slots.size {
    every j in 0..i {
      if @slots[j].merge is not none and @slots[j].merge == @slots[i].merge {
        @slots[j + 1].merge == @slots[j].merge
      }
    }
  }

  // The next merge's id is one that no run has.
  claim every slot in @slots {
    if slot.merge is some(id) { Int(id) < @merges_started }
  }

  // Merges are numbered in the order that they start, so no two in this ledger share an id. Every
  // ledger counts from 0, though, so a report for a merge from before `open` can end the wrong one.
  claim every method except [start] { @merges_started == old @merges_started }

// A merge needs as much space as its inputs hold, since it writes its output before they're freed.
pub spec fn space_needed(slots: [Slot]) -> Int {
  slots.sum(slot => if slot.merge is none { 0 } else { slot.run.bytes })
}

// The bytes that an unfinished merge reads.
pub spec fn bytes_in(slots: [Slot], id: MergeId) -> Int {
  slots.sum(slot => if slot.merge == id { slot.run.bytes } else { 0 })
}

fn input_bytes(slots: [Slot], id: MergeId) -> i128 {
  claim result == bytes_in(slots, id)

  total_bytes(slots.filter(slot => slot.merge == id))
}

// Whether every merge but this one has the offer that it had.
pub spec fn Ledger.keeps_offers_of(self, before: Ledger, skipped: MergeId) -> Bool {
  every id: MergeId { id == skipped or @offers.get(id) == before.offers.get(id) }
}

// Whether this much spare space has room for any two adjacent runs, beside the merges in progress.
pub spec fn Ledger.is_ample(self, spare: Size) -> Bool {
  spare >= @spare and every at in 1..@slots.size {
    space_needed(@slots) + @slots[at - 1].run.bytes + @slots[at].run.bytes <= spare
  }
}

pub spec fn Ledger.with_spare(self, spare: Size) -> Ledger {
  require spare >= @spare

  Ledger { ..self, spare }
}

// Whether these are two or more runs that no merge has taken, and that fit in the space that's
// left.
pub spec fn Ledger.can_merge(self, span: Span) -> Bool {
  span.start + 2 <= span.end <= @slots.size
    and (every at in span.start..span.end { @slots[at].merge is none })
    and space_needed(@slots) + @slots[span.start..span.end].sum(slot => slot.run.bytes) <= @spare
}

pub spec fn has_repeated_id(runs: [Run]) -> Bool {
  any i in 0..runs.size {
    any j in 0..i { runs[i].id == runs[j].id }
  }
}

pub fn Ledger.new(spare: Size) -> Ledger {
  claim result.slots.is_empty() and result.spare == spare

  Ledger { slots: [], spare, merges_started: 0, offers: Map() }
}

// Starts from the runs that a store already has.
pub fn Ledger.open(existing: [Run], spare: Size) -> Ledger fails Refusal {
  claim fails == has_repeated_id(existing)
  claim if succeeds {
    result.slots == existing.map(run => Slot { run }) and result.spare == spare
  }

  var ids = Set<Int>()
  for at, run in existing {
    invariant every id in ids {
      any i in 0..at { existing[i].id == id }
    }

    if ids.has(run.id) { fail :duplicate_run(run.id) }
    ids.add(run.id)
  }

  Ledger { ..Ledger.new(spare), slots: existing.map(run => Slot { run }) }
}

pub fn Ledger.reserved(self) -> Size {
  claim result == space_needed(@slots)

  var total = 0
  for at, slot in @slots {
    invariant total == space_needed(@slots[..at])

    if not slot.is_free() { total += slot.run.bytes }
  }

  total
}

// Adds a run that's newer than all the others.
pub fn Ledger.add(edit self, run: Run) fails Refusal {
  claim fails == (old @slots).any(slot => slot.run.id == run.id)
  claim if fails { identical(self, old self) } else { @slots == old @slots + [Slot { run }] }
  claim @spare == old @spare

  if @slots.any(slot => slot.run.id == run.id) { fail :duplicate_run(run.id) }
  @slots.push(Slot { run })
}

// Holds these runs and their space for a merge, until it's finished or canceled. They can't grow
// past an offer.
pub fn Ledger.start(edit self, span: Span, offer: Size? = none) -> MergeId {
  proved require @can_merge(span)
  proved require if offer is some(most) {
    @slots[span.start..span.end].sum(slot => slot.run.bytes) <= most
  }

  spec before = old @slots

  claim @spare == old @spare
  claim Int(result) == old @merges_started and @merges_started == old @merges_started + 1
  claim before.all(slot => slot.merge != result)
    and @slots
      == before[..span.start]
        + before[span.start..span.end].map(slot => Slot { run: slot.run, merge: result })
        + before[span.end..]

  claim space_needed(@slots)
    == space_needed(before) + before[span.start..span.end].sum(slot => slot.run.bytes)

  claim @offers.get(result) == offer and @keeps_offers_of(old self, result)
  claim if offer is none { identical(@offers, old @offers) }

  id = MergeId(@merges_started)
  taken = @slots[span.start..span.end].map(slot => Slot { run: slot.run, merge: id })
  @merges_started += 1

  // Only the merge's own runs need any more space.
  spec bytes = before[span.start..span.end].sum(slot => slot.run.bytes)
  spec others = space_needed(before[..span.start]) + space_needed(before[span.end..])
  prove space_needed(before[span.start..span.end]) == 0
  prove space_needed(before) == others
  prove space_needed(taken) == bytes
  spec inputs = taken
  @slots.replace_range(span.start, span.end, taken)

  // This merge reads just its own runs, and every other reads what it did.
  prove bytes_in(before[..span.start], id) == 0 and bytes_in(before[span.end..], id) == 0
  prove bytes_in(inputs, id) == bytes
  prove bytes_in(@slots, id) == bytes
  prove every other: MergeId {
    other == id or bytes_in(@slots, other) <= bytes_in(before, other)
  } by {
    prove other == id or bytes_in(inputs, other) == 0
  }

  if offer is some(most) { @offers[id] = most }
  id
}

// Finds the runs of an unfinished merge.
pub fn Ledger.span_of(self, id: MergeId) -> Span? {
  claim (result is none) == @slots.all(slot => slot.merge != id)
  claim if result is some(span) {
    span.start < span.end <= @slots.size
      and every at, slot in @slots { (slot.merge == id) == (span.start <= at < span.end) }
  }

  start = try @slots.find_where(slot => slot.merge == id)
  var end = start + 1
  while end < @slots.size and @slots[end].merge == id {
    decreases @slots.size - end

    end += 1
  }

  Span { start, end }
}

// Puts a merge's output, if anything was left, in place of its runs.
pub fn Ledger.finish(edit self, id: MergeId, output: Run?) fails Refusal {
  spec before = old @slots

  claim succeeds
    == (before.any(slot => slot.merge == id)
      and before.all(slot => slot.merge == id or slot.run.id != output?.id))

  claim if fails { identical(self, old self) }
  claim @spare == old @spare and @keeps_offers_of(old self, id)
  claim if succeeds and (old self).span_of(id) is some(span) {
    if output is some(run) {
      @slots == before[..span.start] + [Slot { run }] + before[span.end..]
    } else {
      @slots == before[..span.start] + before[span.end..]
    }
  }

  span = @span_of(id) else fail :unknown_merge(id)
  if output is some(run) {
    if @slots.any(slot => slot.run.id == run.id and slot.merge != id) {
      fail :duplicate_run(run.id)
    }

    @slots.replace_range(span.start, span.end, [Slot { run }])
  } else {
    @slots.remove_range(span.start, span.end)
  }

  _ = @offers.swap_remove(id)
}

// Gives back a merge's runs and its space.
pub fn Ledger.cancel(edit self, id: MergeId) fails Refusal {
  claim succeeds == (old @slots).any(slot => slot.merge == id)
  claim if fails { identical(self, old self) }
  claim @spare == old @spare and @slots.size == old @slots.size
  claim @keeps_offers_of(old self, id)
  claim every at, slot in old @slots {
    @slots[at] == if slot.merge == id { Slot { run: slot.run } } else { slot }
  }

  span = @span_of(id) else fail :unknown_merge(id)
  released = @slots[span.start..span.end].map(slot => Slot { run: slot.run })
  @slots.replace_range(span.start, span.end, released)
  _ = @offers.swap_remove(id)
}

// Forgets a run that the store has dropped without merging it, and returns where it was.
pub fn Ledger.remove(edit self, id: Int) -> ignorable Size fails Refusal {
  claim succeeds == (old @slots).any(slot => slot.run.id == id and slot.merge is none)
  claim if fails { identical(self, old self) }
  claim @spare == old @spare
  claim every at, slot in old @slots {
    if succeeds and slot.run.id == id { result == at and @slots == (old @slots).without(at) }
  }

  at = @slots.find_where(slot => slot.run.id == id) else fail :unknown_run(id)
  if not @slots[at].is_free() { fail :run_is_merging(id) }
  @slots.remove(at)
  at
}

// Whether the merges in progress would still fit in the spare space, and in their offers, if this
// run grew by this much.
pub spec fn Ledger.has_room_for(self, slot: Slot, growth: Int) -> Bool {
  merge = slot.merge else return true
  space_needed(@slots) + growth <= @spare
    and if @offers.get(merge) is some(offer) { bytes_in(@slots, merge) + growth <= offer }
}

// Gives a run a new size. If it's being merged, the merge still has to fit in the spare space, and
// in any offer that it was started for.
pub fn Ledger.resize(edit self, id: Int, bytes: Size) fails Refusal {
  claim succeeds == any slot in old @slots {
    slot.run.id == id and (old self).has_room_for(slot, bytes - slot.run.bytes)
  }

  claim if fails { identical(self, old self) }
  claim identical(self, Ledger { ..old self, slots: @slots })
  claim every at, slot in old @slots {
    if succeeds and slot.run.id == id {
      @slots == (old @slots).with_item_at(at, Slot { ..slot, run: Run { id, bytes } })
    }
  }

  at = @slots.find_where(slot => slot.run.id == id) else fail :unknown_run(id)
  if @slots[at].merge is some(merge) {
    growth = bytes - @slots[at].run.bytes
    if @offers.get(merge) is some(offer) and input_bytes(@slots, merge) + growth > offer {
      fail :over_offer(merge)
    }

    needed = @reserved() + growth
    if needed > @spare { fail :spare_in_use(needed) }
  }

  @slots[at].run.bytes = bytes
}

pub fn Ledger.set_spare(edit self, bytes: Size) fails Refusal {
  claim succeeds == (space_needed(old @slots) <= bytes)
  claim if fails { identical(self, old self) } else { @spare == bytes and @slots == old @slots }

  if @reserved() > bytes { fail :spare_in_use(@reserved()) }
  @spare = bytes
}

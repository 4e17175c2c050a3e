// Chooses the catch-up merge: of those that reads have earned, the one that gains the most.
import ./runs { Slot, Span }
import ./tolls { Attos }

// What the choice is made from: the runs and their tolls, the time that merging a byte takes, and
// the most bytes that the merge may read.
pub data Terms { slots: [Slot], tolls: [Attos], per_byte: Attos, room: Size }
  where tolls.size == slots.size

pub data Earned { span: Span, saving: Attos, price: Attos }

// These are about a merge of the runs from start up to but not including end.
pub spec fn Terms.bytes(self, start: Int, end: Int) -> Int {
  require 0 <= start <= end <= @slots.size

  @slots[start..end].sum(slot => slot.run.bytes)
}

pub spec fn Terms.saving(self, start: Int, end: Int) -> Int {
  require 0 <= start < end <= @slots.size

  @tolls[start + 1..end].sum()
}

pub spec fn Terms.fits(self, start: Int, end: Int) -> Bool {
  0 <= start
    and start + 2 <= end <= @slots.size
    and (every at in start..end { @slots[at].merge is none })
    and @bytes(start, end) <= @room
}

// Whether this merge fits and is earned, and has the saving and the price that it says.
pub spec fn Terms.allows(self, earned: Earned) -> Bool {
  @fits(earned.span.start, earned.span.end)
    and earned.saving == @saving(earned.span.start, earned.span.end)
    and earned.price == @per_byte * @bytes(earned.span.start, earned.span.end)
    and earned.saving > 0
    and earned.saving >= earned.price
}

// Whether a merge fits and is earned, and should have been chosen instead of this answer.
pub spec fn Terms.is_overlooked(self, start: Int, end: Int, answer: Earned?) -> Bool {
  if not @fits(start, end) { return false }
  gain = @saving(start, end) - @per_byte * @bytes(start, end)
  if @saving(start, end) <= 0 or gain < 0 { return false }
  Earned { span, saving, price } = answer else return true
  gain > saving - price
    or (gain == saving - price and (start < span.start or (start == span.start and end > span.end)))
}

pub spec fn Terms.is_best(self, answer: Earned?) -> Bool {
  (if answer is some(earned) { @allows(earned) }) and every end in 0..@slots.size + 1 {
    every start in 0..end { not @is_overlooked(start, end, answer) }
  }
}

// Takes time in proportion to the number of runs. For each end, it only tries the best start.
pub fn Terms.best_earned(self) -> Earned? {
  proved require @tolls.is_empty() or @tolls[1..].sum() <= i128.max_value()
  claim @is_best(result)

  if @slots.size < 2 { return none }
  var best: Earned? = none, starts = Starts { totals: Totals.new(self) }
  for end in 2..@slots.size + 1 {
    invariant starts.totals.is_of(self) and @are_starts_for(starts, end - 1)

    // The best so far fits, and is earned.
    invariant if best is some(earned) { @allows(earned) }

    // Every merge that ends before this one has been allowed for.
    invariant every done in 0..end {
      every start in 0..done { not @is_overlooked(start, done, best) }
    }

    @advance(edit starts, end)
    found = @best_ending_at(starts, end) else continue
    if best is some(other) and not found.beats(other) { continue }
    best = found
  }

  best
}

// Whether these are just the starts from which a merge up to this end fits.
spec fn Terms.are_starts_for(self, starts: Starts, end: Int) -> Bool {
  starts.next == end - 1
    and every start in 0..end - 1 { @fits(start, end) == (start >= starts.oldest) }
}

// Moves the end on by one run.
fn Terms.advance(self, edit starts: Starts, end: Size) {
  proved require 2 <= end <= @slots.size
  proved require starts.totals.is_of(self) and @are_starts_for(starts, end - 1)
  claim starts.totals == old starts.totals and @are_starts_for(starts, end)

  starts.add_next()
  is_free = @slots[end - 2].is_free() and @slots[end - 1].is_free()
  while starts.oldest < starts.next
      and (not is_free or starts.totals.bytes[end] - starts.totals.bytes[starts.oldest] > @room) {
    invariant starts.oldest >= old starts.oldest
    invariant every start in 0..starts.oldest { not @fits(start, end) }
    decreases starts.next - starts.oldest

    starts.drop_oldest()
  }
}

// Of the starts that tie, the oldest has the largest saving. So if that one saves nothing, none
// does.
fn Terms.best_ending_at(self, starts: Starts, end: Size) -> Earned? {
  proved require 2 <= end <= @slots.size
  proved require starts.totals.is_of(self) and @are_starts_for(starts, end)
  claim if result is some(earned) { @allows(earned) }
  claim every start in 0..end { not @is_overlooked(start, end, result) }

  start = try starts.best()
  saving = starts.totals.saving(start, end)
  price = try starts.totals.price(start, end)
  if saving > 0 and saving >= price {
    Earned { span: Span { start, end }, saving, price }
  } else {
    none
  }
}

// Ties go to the merge that starts at the older run, and then to the longer.
fn Earned.beats(self, other: Earned) -> Bool {
  (@saving - @price, other.span.start, @span.end)
    > (other.saving - other.price, @span.start, other.span.end)
}

// The running totals before each position. The first run's toll is in no saving, so it's left out.
type Totals { bytes: List<i128>, tolls: List<Attos>, per_byte: Attos }
  where bytes.size == tolls.size
  claim every end in 0..@bytes.size {
    every start in 0..end + 1 {
      0 <= @bytes[start] <= @bytes[end] and @tolls[start] <= @tolls[end]
    }
  }

spec fn Totals.is_of(self, terms: Terms) -> Bool {
  @per_byte == terms.per_byte
    and @bytes.size == terms.slots.size + 1
    and every end in 0..@bytes.size {
      every start in 0..end {
        @bytes[end] - @bytes[start] == terms.bytes(start, end)
          and @tolls[end] - @tolls[start + 1] == terms.saving(start, end)
      }
    }
}

fn Totals.new(terms: Terms) -> Totals {
  proved require terms.slots.size >= 1 and terms.tolls[1..].sum() <= i128.max_value()
  claim result.is_of(terms)

  var bytes: List<i128> = [0], tolls: List<Attos> = [0]
  for at, slot in terms.slots {
    invariant bytes.size == at + 1 and tolls.size == at + 1 and tolls[0] == 0
    invariant every end in 0..at + 1 { bytes[end] == terms.bytes(0, end) }
    invariant every end in 1..at + 1 { tolls[end] == terms.saving(0, end) }

    bytes.push(bytes[at] + slot.run.bytes)
    tolls.push(if at == 0 { 0 } else { tolls[at] + terms.tolls[at] })
  }

  Totals { bytes, tolls, per_byte: terms.per_byte }
}

fn Totals.saving(self, start: Size, end: Size) -> Attos {
  require start < end < @tolls.size

  @tolls[end] - @tolls[start + 1]
}

// Returns none for a price that's too large to count, and so is more than any saving.
fn Totals.price(self, start: Size, end: Size) -> Attos? {
  require start < end < @bytes.size

  @per_byte.checked_mul(@bytes[end] - @bytes[start])
}

// How much more a merge gains by starting here than at the first run. That doesn't depend on where
// it ends.
spec fn Totals.merit(self, start: Int) -> Int {
  require 0 <= start < @bytes.size - 1

  @per_byte * @bytes[start] - @tolls[start + 1]
}

fn Totals.is_better_start(self, newer: Size, older: Size) -> Bool {
  require older < newer < @bytes.size - 1
  claim result == (@merit(newer) > @merit(older))

  price = @price(older, newer) else return true
  price > @saving(older, newer + 1)
}

// The starts from oldest up to but not including next. The queue holds those that no newer one is
// better than, since only they can be the best once the older ones are dropped.
type Starts { totals: Totals, oldest: Size = 0, next: Size = 0, queue: Deque<Size> = Deque() }
  where oldest <= next < totals.bytes.size
  claim if @oldest < @next {
    @queue.size > 0 and @queue.items()[@queue.size - 1] == @next - 1
  }
  claim @totals.is_queue(@queue.items(), @oldest, @next)

// Returns where the starts that were left out just before this place in the queue begin.
spec fn gap_before(queue: [Size], at: Int, oldest: Int) -> Int {
  require 0 <= at <= queue.size

  if at == 0 { oldest } else { queue[at - 1] + 1 }
}

// Whether the queue is in order of age, and each start in it is at least as good as every newer
// one, and better than those that were left out just before it.
spec fn Totals.is_queue(self, queue: [Size], oldest: Int, next: Int) -> Bool {
  0 <= oldest
    and next < @bytes.size
    and (every queued in queue { oldest <= queued < next })
    and (every at, queued in queue {
      every before in 0..at { queue[before] < queued }
    })
    and (every queued in queue {
      every start in queued..next { @merit(start) <= @merit(queued) }
    })
    and every at, queued in queue {
      every start in gap_before(queue, at, oldest)..queued { @merit(start) < @merit(queued) }
    }
}

// Returns the start that gains the most, and the oldest of those that tie.
fn Starts.best(self) -> Size? {
  claim (result is none) == (@oldest == @next)
  claim if result is some(best) {
    @oldest <= best < @next
      and (every start in @oldest..best { @totals.merit(start) < @totals.merit(best) })
      and every start in best..@next { @totals.merit(start) <= @totals.merit(best) }
  }

  @queue.first()
}

fn Starts.add_next(edit self) {
  require @next + 1 < @totals.bytes.size
  claim @totals == old @totals and @oldest == old @oldest and @next == old @next + 1

  while @queue.last() is some(last) and @totals.is_better_start(@next, last) {
    invariant @totals.is_queue(@queue.items(), @oldest, @next)
    invariant every start in gap_before(@queue.items(), @queue.size, @oldest)..@next {
      @totals.merit(start) < @totals.merit(@next)
    }

    decreases @queue.size

    @queue.pop_back()
  }

  @queue.push_back(@next)
  @next += 1
}

fn Starts.drop_oldest(edit self) {
  require @oldest < @next
  claim @totals == old @totals and @oldest == old @oldest + 1 and @next == old @next

  if @queue.first() == @oldest { @queue.pop_front() }
  @oldest += 1
}

// Chooses the catch-up merge: of those that reads have earned, the one that gains the most.
import ./runs { Slot, Span }
import ./tolls { Attos }

// What the choice is made from: the runs and their tolls, the time that merging a byte takes, and
// the most bytes that the merge may read.
pub data Terms { slots: [Slot], tolls: [Attos], per_byte: Attos, room: Size }
  where tolls.size == slots.size

pub data Earned { span: Span, saving: Attos, price: Attos }

// Takes time in proportion to the number of runs.
//
// Whether one start gains more than another doesn't depend on where the merge ends. So as the end
// moves toward the newest run, this keeps a queue of the starts that may yet be the best.
pub fn Terms.best_earned(self) -> Earned? {
  totals = Totals.new(self)
  var best: Earned? = none, starts = Deque<Size>(), oldest = 0
  for end in 2..@slots.size + 1 {
    newest = end - 2
    while starts.last() is some(last) and totals.is_better_start(newest, last) { starts.pop_back() }
    starts.push_back(newest)

    if not @slots[newest].is_idle() or not @slots[end - 1].is_idle() { oldest = end - 1 }
    while totals.bytes[end] - totals.bytes[oldest] > @room { oldest += 1 }
    while starts.first() is some(first) and first < oldest { starts.pop_front() }

    start = starts.first() else continue
    found = totals.earned(Span { start, end }) else continue
    if best is some(other) and not found.beats(other) { continue }
    best = found
  }

  best
}

// Ties go to the merge that starts at the older run, and then to the longer.
fn Earned.beats(self, other: Earned) -> Bool {
  (@saving - @price, other.span.start, @span.end)
    > (other.saving - other.price, @span.start, other.span.end)
}

// The running totals before each position. The first run's toll is in no saving, so it's left out.
type Totals { bytes: List<i128>, tolls: List<Attos>, per_byte: Attos }

fn Totals.new(terms: Terms) -> Totals {
  var bytes: List<i128> = [0], tolls: List<Attos> = [0]
  for at, slot in terms.slots {
    bytes.push(bytes[at] + slot.run.bytes)
    tolls.push(if at == 0 { 0 } else { tolls[at] + terms.tolls[at] })
  }

  Totals { bytes, tolls, per_byte: terms.per_byte }
}

fn Totals.saving(self, start: Size, end: Size) -> Attos { @tolls[end] - @tolls[start + 1] }

// Returns none for a price that's too large to count, and so is more than any saving.
fn Totals.price(self, start: Size, end: Size) -> Attos? {
  @per_byte.checked_mul(@bytes[end] - @bytes[start])
}

// Says whether a merge gains by leaving out the runs from the older start up to the newer one.
fn Totals.is_better_start(self, newer: Size, older: Size) -> Bool {
  price = @price(older, newer) else return true
  price > @saving(older, newer + 1)
}

fn Totals.earned(self, span: Span) -> Earned? {
  saving = @saving(span.start, span.end)
  price = try @price(span.start, span.end)
  if saving > 0 and saving >= price { Earned { span, saving, price } } else { none }
}

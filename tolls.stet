// Keeps each run's toll, which is the time that reads have lost to it.
import ./runs { Span }

// Tolls and prices are whole numbers of attoseconds. In floats, a new run's toll would be lost in
// the rounding of an old store's total, and rounding would decide between merges that tie.
pub type Attos = i128 where it >= 0

const attos_per_micro = 1_000_000_000_000

// Rounds the time for one read or one byte. That's at most a reported time, which fits in an Int.
pub fn to_attos(micros: F64) -> Attos {
  whole = micros.to_int_clamped(0, Int.max_value())
  fraction = (micros - F64(whole)) * F64(attos_per_micro)
  i128(whole) * attos_per_micro + (fraction + 0.5).to_int_clamped(0, attos_per_micro)
}

pub fn to_micros(time: Attos) -> F64 {
  F64(time / attos_per_micro) + F64(time % attos_per_micro) / F64(attos_per_micro)
}

// A read adds the same to every run's toll, so it only moves one meter, however many runs there
// are.
pub type Tolls {
  meter: Attos = 0,
  // What the meter read when each run came to be, oldest first.
  marks: List<Attos> = [],
  // All that reads have lost to the runs beyond the first. It bounds every sum of their tolls.
  pub readonly lost: Attos = 0,
}
  claim every mark in @marks { mark <= @meter }

  // The runs beyond the first never have more toll than reads have lost to them.
  claim @spent() >= 0

  // What has been spent never comes back.
  claim every method { @spent() >= (old self).spent() }

// The time that reads have lost and that can't pay for a merge any more, since it was the toll of
// a run that's gone or has become the first.
pub spec fn Tolls.spent(self) -> Int {
  if @marks.is_empty() { @lost } else { @lost - @marks[1..].sum(mark => @meter - mark) }
}

// Starts this many runs at zero.
pub fn Tolls.new(runs: Size) -> Tolls {
  claim result.by_run().size == runs and result.by_run().all(toll => toll == 0) and result.lost == 0

  Tolls { marks: List.filled(runs, Attos(0)) }
}

// Returns each run's toll, oldest first.
pub fn Tolls.by_run(self) -> List<Attos> {
  claim result.is_empty() or result[1..].sum() == @lost - @spent()

  @marks.map(mark => @meter - mark)
}

// Adds some reads, each of which lost this many microseconds to every run. Reads that would
// overflow the totals, which hold trillions of years, are left out, so they pay for nothing.
pub fn Tolls.charge(edit self, reads: Size, per_run: F64) {
  spec before = (old self).by_run()
  spec added = reads * to_attos(per_run)
  spec newly_lost = added * max(before.size - 1, 0)
  claim if max(old @meter + added, old @lost + newly_lost) > i128.max_value() {
    identical(self, old self)
  } else {
    @lost == old @lost + newly_lost and every at, toll in before { @by_run()[at] == toll + added }
  }

  claim @by_run().size == before.size

  toll = to_attos(per_run).checked_mul(reads) else return
  beyond_first = toll.checked_mul(max(@marks.size - 1, 0)) else return
  if toll > i128.max_value() - @meter or beyond_first > i128.max_value() - @lost { return }
  @meter += toll
  @lost += beyond_first
}

// Starts a run that's newer than all the others at zero.
pub fn Tolls.add(edit self) {
  claim @by_run() == (old self).by_run() + [0] and @lost == old @lost

  @marks.push(@meter)
}

// Forgets some runs, and starts the one that takes their place, if there is one, at zero.
pub fn Tolls.replace(edit self, span: Span, has_output: Bool) {
  require span.start < span.end <= @marks.size
  spec before = (old self).by_run()
  claim @by_run() == before[..span.start] + (if has_output { [0] } else { [] }) + before[span.end..]
  claim @lost == old @lost
    and @spent() >= (old self).spent() + before[span.start + 1..span.end].sum()

  @marks.remove_range(span.start, span.end)
  if has_output { @marks.insert(span.start, @meter) }
}

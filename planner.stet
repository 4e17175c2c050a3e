// Predicts what each limit would cost at each level, and picks the cheapest.
//
// There's no formula for a level's cost. The planner replays the real choice of merges on imagined
// runs, so its predictions can't drift from what the schedule does.
import ./levels { Fanout, Level }
import ./limits { Limit }
import ./ordinary { choose }
import ./runs { Run, Slot, largest_size, total_bytes }

// A replay stops once it has taken enough steps to fill the level, and to pass its limit, this many
// times. If overwrites keep the level from filling up, its merges have settled into a cycle by
// then.
const replayed_fills = 8

// A fill is allowed this many steps, to bound the work. Smaller runs are replayed in batches, which
// add up to no more than this fraction of the ceiling.
const most_steps_per_fill = 256

// Nor is a batch more than this fraction of the run that it's merged into.
const fewest_batches_per_run = 4

// What the limits are chosen to minimize, in microseconds for the average operation.
pub data Prices {
  // The cost of merging everything that's written one more time.
  per_rewrite: F64,
  // The cost to reads of having one more run.
  per_run: F64,
}

// What's known of one level, and the limits that it may have.
pub data Choices { level: Level, fanout: Fanout, overlap: F64, lowest: Limit, highest: Limit }
  where lowest <= highest

// A target for each level, and the long-run averages that those limits lead to.
pub data Plan { targets: List<Limit> = [], rewrites: F64 = 0.0, runs: F64 = 0.0 }

// What one level does under one limit. The first two are for each byte that arrives in it.
data Outcome {
  limit: Limit,
  rewrites: F64,
  passed_on: F64,
  runs: F64,
  output_bytes: Size,
  progress: F64,
}

// Picks the targets from level 0 upward. Overwritten data never reaches the higher levels, so they
// have less to rewrite, and can afford lower limits.
pub fn plan(levels: [Choices], flush_bytes: Size, prices: Prices) -> Plan {
  claim result.targets.size == levels.size
  claim every at, choices in levels { choices.lowest <= result.targets[at] <= choices.highest }

  var best = Plan {}, arrival = flush_bytes, traffic = 1.0
  for choices in levels {
    outcome =
      cheapest(choices, arrival, Prices { ..prices, per_rewrite: prices.per_rewrite * traffic })
    best.targets.push(outcome.limit)
    best.rewrites += outcome.rewrites * traffic
    best.runs += outcome.runs
    traffic *= outcome.passed_on
    arrival = outcome.output_bytes
  }

  best
}

fn cheapest(choices: Choices, arrival: Size, prices: Prices) -> Outcome {
  claim choices.lowest <= result.limit <= choices.highest

  // The usual run may be too large for this level, but the smaller ones still stop here. Its limit
  // is picked for the largest run that would.
  stopping = min(arrival, choices.level.ceiling - 1)
  var best = replay(choices, choices.lowest, stopping)
  for limit in choices.lowest + 1..=choices.highest {
    outcome = replay(choices, limit, stopping)
    if outcome.cost(prices) < best.cost(prices) { best = outcome }
  }

  if stopping == arrival { best } else { replay(choices, best.limit, arrival) }
}

// Runs that arrive large can fill a level in twos or threes, which looks cheap, but leaves more
// merging to the levels above. So a cost is divided by the progress that it buys.
fn Outcome.cost(self, prices: Prices) -> F64 {
  (@rewrites * prices.per_rewrite + @runs * prices.per_run) / @progress
}

// Progress is how many runs a level combines into one for the next, on a log scale. It counts up to
// the fanout, or further if the limits allow, since a run that's large enough skips a level. Where
// overwrites keep a level from filling up, no limit makes more progress than another.
fn progress(choices: Choices, arrivals: F64, is_filled: Bool) -> F64 {
  most = F64(max(choices.fanout, choices.highest))
  (if is_filled { arrivals.clamp(2.0, most) } else { most }).ln()
}

// Feeds runs to an empty level until it makes one that's large enough for the next level.
fn replay(choices: Choices, limit: Limit, arrival: Size) -> Outcome {
  claim result.limit == limit

  level = choices.level
  bytes: Size = max(arrival, max(level.floor, 1))

  // An opened store's limit can be as high as its runs, which would leave the work unbounded.
  most_runs: Limit = min(limit, most_steps_per_fill)
  steps_per_fill = max(min(level.ceiling / bytes, most_steps_per_fill), most_runs + 1)
  var imagined_level = Replay { level, overlap: choices.overlap, limit: most_runs, arrival: bytes }
  for _ in 0..replayed_fills * steps_per_fill {
    imagined_level.add_batch()
    imagined_level.add_run()
    if imagined_level.is_filled() { break }
  }

  // A level that never filled up is counted as if it now passed on what it holds. Its overlap is
  // only an estimate, and the levels above mustn't come to think that rewriting is free.
  arrivals = imagined_level.arrivals
  arrived = arrivals * F64(bytes)
  output_bytes = merged_size(imagined_level.slots, choices.overlap)
  Outcome {
    limit,
    rewrites: imagined_level.rewritten_bytes(output_bytes) / arrived,
    passed_on: F64(output_bytes) / arrived,
    runs: imagined_level.runs_seen / arrivals,
    output_bytes,
    progress: progress(choices, arrivals, imagined_level.is_filled()),
  }
}

// An imagined level, whose runs all arrive at one size, and the totals of what it has done.
type Replay {
  level: Level,
  overlap: F64,
  limit: Limit,
  arrival: Size,
  slots: List<Slot> = [],
  arrivals: F64 = 0.0,
  runs_seen: F64 = 0.0,
  rewritten_singly: F64 = 0.0,
  rewritten_in_batches: F64 = 0.0,
}

fn Replay.is_filled(self) -> Bool { @slots.any(slot => slot.run.bytes >= @level.ceiling) }

fn Replay.add_run(edit self) {
  @runs_seen += F64(@slots.size)
  @arrivals += 1.0
  @slots.push(imagined(@arrival))
  if @slots.size > @limit and choose(@level, @slots, largest_size) is some(span) {
    inputs = @slots[span.start..span.end]
    @rewritten_singly += F64(total_bytes(inputs))
    output = imagined(merged_size(inputs, @overlap))
    @slots.replace_range(span.start, span.end, [output])
  }
}

// In a level that's at its limit, runs that are much smaller than its newest are merged into that
// one, one after another. This skips ahead over a batch of those, leaving the last for add_run.
fn Replay.add_batch(edit self) {
  if @slots.size < @limit { return }
  newest = @slots[@slots.size - 1].run.bytes
  batch = min(newest / fewest_batches_per_run, @level.ceiling / most_steps_per_fill)
  if batch <= @arrival { return }

  skipped = F64(batch - @arrival) / F64(@arrival)
  grown = merged_size([imagined(newest), imagined(batch - @arrival)], @overlap)
  @runs_seen += skipped * F64(@slots.size)
  @arrivals += skipped
  @rewritten_in_batches += skipped * (F64(newest) + F64(grown) + F64(@arrival)) / 2.0
  @slots[@slots.size - 1] = imagined(grown)
}

// If the steps ran out while the level was still growing, the runs that batches go into would have
// grown in proportion, and so would the cost of each byte in a batch.
fn Replay.rewritten_bytes(self, held_bytes: Size) -> F64 {
  final_bytes = min(F64(@level.ceiling), 1.0 / @overlap)
  @rewritten_singly + @rewritten_in_batches * max(final_bytes / F64(held_bytes), 1.0)
}

fn imagined(bytes: Size) -> Slot { Slot { run: Run { id: 0, bytes } } }

// Two runs of a and b bytes, whose keys are drawn at random from a set of n bytes, have about
// a * b / n bytes in common. A level's overlap is that 1 / n, which is 0 if no key is rewritten.
fn merged_size(slots: [Slot], overlap: F64) -> Size {
  var merged = 0.0
  for slot in slots {
    bytes = F64(slot.run.bytes)
    merged = max(merged + bytes - merged * bytes * overlap, max(merged, bytes))
  }

  merged.to_int_clamped(0, largest_size)
}

// The bytes that a merge dropped, and the sum of the products a * b that they're divided by to give
// its overlap.
pub data OverlapSample { dropped: F64, products: F64 }

pub fn overlap_sample(inputs: [Slot], output_bytes: Size) -> OverlapSample {
  var total = 0.0, products = 0.0
  for slot in inputs {
    // What has been merged so far can't be more than came out in the end.
    products += min(total, F64(output_bytes)) * F64(slot.run.bytes)
    total += F64(slot.run.bytes)
  }

  OverlapSample { dropped: max(total - F64(output_bytes), 0.0), products }
}

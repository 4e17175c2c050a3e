// Predicts what each limit would cost at each level, and picks the cheapest.
//
// There's no formula for a level's cost. The planner replays the real choice of merges on imagined
// runs, so its predictions can't drift from what the schedule does.
import ./levels { Fanout, Level }
import ./runs { Run, Slot, largest_size, total_bytes }
import ./schedule { Limit }

// A replay stops once enough runs have arrived to fill the level, and to pass its limit, this many
// times. That only happens if overwrites keep it from filling up, and by then its merges have
// settled into a cycle.
const replayed_fills = 8

// Smaller runs are replayed as if they were this fraction of the ceiling, to bound the work.
const most_arrivals_per_fill = 256

// What the limits are chosen to minimize, in microseconds for the average operation.
pub data Prices {
  // The cost of merging everything that's written one more time.
  per_rewrite: F64,
  // The cost to reads of having one more run.
  per_run: F64,
}

// What's known of one level, and the limits that it may have.
pub data Choices { level: Level, fanout: Fanout, overlap: F64, lowest: Limit, highest: Limit }
  where lowest <= highest

// A limit for each level, and the long-run averages that they lead to.
pub data Plan { limits: List<Limit> = [], rewrites: F64 = 0.0, runs: F64 = 0.0 }

// What one level does under one limit. The first two are for each byte that arrives in it.
data Outcome {
  limit: Limit,
  rewrites: F64,
  passed_on: F64,
  runs: F64,
  output_bytes: Size,
  progress: F64,
}

// Picks the limits from level 0 upward. Overwritten data never reaches the higher levels, so they
// have less to rewrite, and can afford lower limits.
pub fn plan(levels: [Choices], flush_bytes: Size, prices: Prices) -> Plan {
  claim result.limits.size == levels.size
  claim every at, choices in levels { choices.lowest <= result.limits[at] <= choices.highest }

  var best = Plan {}, arrival = flush_bytes, traffic = 1.0
  for choices in levels {
    outcome =
      cheapest(choices, arrival, Prices { ..prices, per_rewrite: prices.per_rewrite * traffic })
    best.limits.push(outcome.limit)
    best.rewrites += outcome.rewrites * traffic
    best.runs += outcome.runs
    traffic *= outcome.passed_on
    arrival = outcome.output_bytes
  }

  best
}

fn cheapest(choices: Choices, arrival: Size, prices: Prices) -> Outcome {
  claim choices.lowest <= result.limit <= choices.highest

  // The usual run may be too large for this level, but the smaller ones still stop here. Its limit
  // is picked for the largest run that would.
  stopping = min(arrival, choices.level.ceiling - 1)
  var best = replay(choices, choices.lowest, stopping)
  for limit in choices.lowest + 1..=choices.highest {
    outcome = replay(choices, limit, stopping)
    if outcome.cost(prices) < best.cost(prices) { best = outcome }
  }

  if stopping == arrival { best } else { replay(choices, best.limit, arrival) }
}

// Runs that arrive large can fill a level in twos or threes, which looks cheap, but leaves more
// merging to the levels above. So a cost is divided by the progress that it buys.
fn Outcome.cost(self, prices: Prices) -> F64 {
  (@rewrites * prices.per_rewrite + @runs * prices.per_run) / @progress
}

// Progress is how many runs a level combines into one for the next, on a log scale. It counts up to
// the fanout, or further if the limits allow, since a run that's large enough skips a level. Where
// overwrites keep a level from filling up, no limit makes more progress than another.
fn progress(choices: Choices, arrivals: Int, is_filled: Bool) -> F64 {
  most = max(choices.fanout, choices.highest)
  F64(if is_filled { arrivals.clamp(2, most) } else { most }).ln()
}

// Feeds runs to an empty level until it makes one that's large enough for the next level.
fn replay(choices: Choices, limit: Limit, arrival: Size) -> Outcome {
  claim result.limit == limit

  level = choices.level
  smallest = max(level.floor, level.ceiling.ceil_div(most_arrivals_per_fill))
  bytes: Size = max(arrival, smallest)

  // Any level is full with this many runs, so higher limits all rewrite each byte once.
  most_runs = min(limit, most_arrivals_per_fill)
  var slots = List<Slot>(), arrivals = 0, rewritten = 0.0, runs_seen = 0.0, is_filled = false
  for _ in 0..replayed_fills * max(level.ceiling / bytes, most_runs + 1) {
    runs_seen += F64(slots.size)
    arrivals += 1
    slots.push(imagined(bytes))
    if slots.size > most_runs and level.choose(slots, largest_size) is some(span) {
      inputs = slots[span.start..span.end]
      rewritten += F64(total_bytes(inputs))
      output = imagined(merged_size(inputs, choices.overlap))
      slots.replace_range(span.start, span.end, [output])
    }

    is_filled = slots.any(slot => slot.run.bytes >= level.ceiling)
    if is_filled { break }
  }

  // A level that never filled up is counted as if it now passed on what it holds. Its overlap is
  // only an estimate, and the levels above mustn't come to think that rewriting is free.
  arrived = F64(arrivals) * F64(bytes)
  output_bytes = merged_size(slots, choices.overlap)
  Outcome {
    limit,
    rewrites: rewritten / arrived,
    passed_on: F64(output_bytes) / arrived,
    runs: runs_seen / F64(arrivals),
    output_bytes,
    progress: progress(choices, arrivals, is_filled),
  }
}

fn imagined(bytes: Size) -> Slot { Slot { run: Run { id: 0, bytes } } }

// Two runs of a and b bytes, whose keys are drawn at random from a set of n bytes, have about
// a * b / n bytes in common. A level's overlap is that 1 / n, which is 0 if no key is rewritten.
fn merged_size(slots: [Slot], overlap: F64) -> Size {
  var merged = 0.0
  for slot in slots {
    bytes = F64(slot.run.bytes)
    merged = max(merged + bytes - merged * bytes * overlap, max(merged, bytes))
  }

  merged.to_int_clamped(0, largest_size)
}

// The bytes that a merge dropped, and the sum of the products a * b that they're divided by to give
// its overlap.
pub data OverlapSample { dropped: F64, products: F64 }

pub fn overlap_sample(inputs: [Slot], output_bytes: Size) -> OverlapSample {
  var total = 0.0, products = 0.0
  for slot in inputs {
    // What has been merged so far can't be more than came out in the end.
    products += min(total, F64(output_bytes)) * F64(slot.run.bytes)
    total += F64(slot.run.bytes)
  }

  OverlapSample { dropped: max(total - F64(output_bytes), 0.0), products }
}

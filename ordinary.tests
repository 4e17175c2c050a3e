import ./runs { MergeId, free_slots, largest_size }

const first_level = Level { floor: 0, ceiling: 80 }

fn chosen(sizes: [Size], room: Size) -> (Int, Int)? {
  choose(first_level, free_slots(sizes), room).map(span => (span.start, span.end))
}

test chosen {
  [], 99               => none
  [10], 99             => none
  [10, 10, 10, 10], 99 => (0, 4)
  [21, 10, 10], 99     => (1, 3)  // The oldest wouldn't be doubled.
  [20, 10, 10], 99     => (0, 3)
  [59, 10, 10], 99     => (1, 3)
  [60, 10, 10], 99     => (0, 3)  // The level is full.
  [10, 10, 10, 10], 30 => (1, 4)
  [10, 10, 50], 59     => (0, 2)
  [10, 10], 19         => none
  [0, 0], 0            => (0, 2)
}

test "a merge neither takes nor jumps over a run that's being merged" {
  var slots = free_slots([10, 10, 10, 10, 10])
  slots[2].merge = MergeId(0)
  expect choose(first_level, slots, 99) == Span { start: 3, end: 5 }
  expect choose(first_level, slots[..4], 99) == Span { start: 0, end: 2 }
  expect choose(first_level, slots[1..4], 99) is none
}

test "runs that are being merged don't make a level full" {
  var slots = free_slots([30, 30, 21, 10, 10])
  for edit slot in slots[..2] { slot.merge = MergeId(0) }
  expect choose(first_level, slots, 99) == Span { start: 3, end: 5 }
}

test "a level of the largest runs doesn't overflow" {
  expect chosen(List.filled(300, Size(largest_size)), largest_size) is none
  expect chosen(List.filled(300, Size(largest_size)) + [1, 1], largest_size) == (300, 302)
}

// The spare space is 70 bytes, and every case begins with a stuck run.
fn chosen_among_stuck(sizes: [Size], room: Size, wanted: Int) -> (Int, Int)? {
  choose_among_stuck(first_level, free_slots(sizes), 70, room, wanted)
    .map(span => (span.start, span.end))
}

test chosen_among_stuck {
  [70, 10], 70, 2                         => none
  [70, 20, 20, 20, 20], 70, 2             => (1, 4)
  [70, 20, 20, 20, 20], 59, 2             => (1, 3)
  [70, 10, 10, 70, 10, 10, 10], 70, 2     => (1, 3)
  [70, 21, 10, 10], 70, 2                 => (2, 4)  // Stuck runs don't make the level full.
  [70, 21, 10, 10], 70, 3                 => (1, 4)
  [70, 60, 10, 10, 10, 10, 10], 70, 2     => (1, 3)
  [70, 60, 10, 10, 10, 10, 10, 10], 70, 2 => (2, 8)  // The 60 only has room for a few.
  [70, 35, 35, 1, 1, 1, 1, 1], 70, 2      => (1, 3)  // A small run is never left out.
  [70, 60, 10, 60, 1, 1, 1, 1], 70, 2     => (1, 3)  // Leaving out the 60 would gain nothing.
}

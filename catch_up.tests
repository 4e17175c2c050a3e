import ./runs { MergeId, Run, largest_size }

// The numbers are small, so that there are many ties.
type Small = Size where it <= 3
data Held { bytes: Small, toll: Small, is_merging: Bool = false }

fn chosen(held: [Held], per_byte: Attos, room: Size) -> Earned? {
  slots = held.map(run => Slot {
    run: Run { id: 0, bytes: run.bytes },
    merge: if run.is_merging { MergeId(0) } else { none },
  })

  tolls = held.map(run => Attos(run.toll))
  Terms { slots, tolls, per_byte, room }.best_earned()
}

// Tries every merge, from the oldest start and the longest, and keeps the first of the best.
fn chosen_slowly(held: [Held], per_byte: Attos, room: Size) -> Earned? {
  var best: Earned? = none, best_gain = i128(-1)
  for start in 0..held.size {
    for end in reverse start + 2..held.size + 1 {
      taken = held[start..end]
      bytes = taken.sum(run => run.bytes)
      if bytes > room or taken.any(run => run.is_merging) { continue }
      saving = i128(taken[1..].sum(run => run.toll))
      price = per_byte * bytes
      if saving > 0 and saving - price > best_gain {
        best = Earned { span: Span { start, end }, saving, price }
        best_gain = saving - price
      }
    }
  }

  best
}

test "the choice is the same as trying every merge, in each store of up to five small runs" {
  (per_byte, room) = (each(0, 1), each(0, 2, 3, 100))
  kinds = [0, 1, 2].flat_map(bytes => [0, 1, 2].map(toll => Held { bytes, toll }))
    + [Held { bytes: 1, toll: 3, is_merging: true }]
  for size in 0..=5 {
    for digits in 0..10.pow(size) {
      held = List.filled_by(size, at => kinds[digits / 10.pow(at) % 10])
      expect chosen(held, per_byte, room) == chosen_slowly(held, per_byte, room)
    }
  }
}

type Store = List<Held> where it.size <= 60

test "the choice is the same as trying every merge, in longer stores" (
  store: Store,
  has_merges: Bool,
  per_byte: Small,
  room: u8,
) {
  held = store.map(run => Held { ..run, is_merging: run.is_merging and has_merges })
  expect chosen(held, per_byte, room) == chosen_slowly(held, per_byte, room)
}

test "ties go to the merge that starts at the older run, and then to the longer" {
  even = List.filled(5, Held { bytes: 1, toll: 1 })
  expect chosen(even, 0, 3)?.span == Span { start: 0, end: 3 }
  first = [Held { bytes: 0, toll: 0 }]
  expect chosen(first + even, 1, 100)?.span == Span { start: 0, end: 6 }
}

test "a merge that's free but saves nothing isn't earned, and doesn't hide one that is" {
  empty = Held { bytes: 0, toll: 0 }
  expect chosen([empty, empty], 1, 100) is none
  held = [empty, empty, Held { bytes: 3, toll: 0 }, empty, Held { bytes: 1, toll: 1 }]
  expect chosen(held, 1, 100)?.span == Span { start: 3, end: 5 }
}

test "a price that's too large to count is never earned, but smaller ones beside it are" {
  sizes: List<Size> = List.filled(300, Size(largest_size / 2)) + [1, 1]
  slots = sizes.map(bytes => Slot { run: Run { id: 0, bytes } })
  tolls = List.filled(sizes.size, Attos(i128(1) << 101))
  best = Terms { slots, tolls, per_byte: i128(1) << 100, room: largest_size }.best_earned()
  expect best?.span == Span { start: 300, end: 302 }
}

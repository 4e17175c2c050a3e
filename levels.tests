import ./runs { MergeId, free_slots }

test "each level's runs are a fanout larger than the last one's" {
  expect ladder(10, 8).first_items(3).map(level => level.ceiling) == [80, 640, 5120]
}

test "a small run that's older than a large one is in the large one's level" {
  slots = free_slots([700, 5, 80, 79, 10])
  spans = ladder(10, 8).first_items(4).map(level => level.span(slots))
  expect spans.map(span => (span.start, span.end)) == [(3, 5), (1, 3), (0, 1), (0, 0)]
}

test "the levels share out all the runs" (sizes: List<Size>, flush: FlushBytes, fanout: Fanout) {
  slots = free_slots(sizes)
  var end = slots.size
  for level in ladder(flush, fanout) {
    expect level.span(slots).end == end
    end = level.span(slots).start
  }

  expect end == 0
}

test "a run is stuck if it has neighbors, and fits with none of them" {
  expect census(free_slots([99]), 70) == Census { stuck: 0, free_loose: 1 }
  expect census(free_slots([35, 35, 36, 35]), 70) == Census { stuck: 2, free_loose: 2 }
  var slots = free_slots([10, 10, 10])
  for edit slot in slots[..2] { slot.merge = MergeId(0) }
  expect census(slots, 20) == Census { stuck: 0, free_loose: 1 }
}

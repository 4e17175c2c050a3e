// The runs of a store, as the tuner sees them. Every list of them is in order of age, oldest first.

pub const largest_size = 1 << 56

// A sorted run. The store chooses the id, such as a file's number.
pub data Run { id: Int, bytes: Size }

pub type MergeId = distinct Int

// A run, and the unfinished merge that has taken it, if there is one.
pub data Slot { run: Run, merge: MergeId? = none }

pub fn Slot.is_free(self) -> Bool { @merge is none }

// The runs from start up to but not including end, which are adjacent in age.
pub data Span { start: Size, end: Size } where start <= end

pub fn Span.size(self) -> Size { @end - @start }

// Two hundred of the largest runs would overflow an Int.
pub fn total_bytes(slots: [Slot]) -> i128 { slots.sum(slot => i128(slot.run.bytes)) }

// The limits of one level, and how they move toward a target.
import ./levels { Census }

// How many runs a level may hold without a merge coming due.
pub type Limit = Size where it >= 1

// The limit that's in force decides when a merge is due, and the goal is how few runs that merge
// should leave. Without a goal, a level whose newest run never grows would keep its older runs for
// ever.
pub data MovingLimit { in_force: Limit, goal: Limit }

// A limit can rise at once, but it only falls as merges leave it fewer runs to count. Those that
// are being merged count too, since they come back if their merge is canceled. A limit that's
// exceeded keeps its goal, so that a new target doesn't change a merge that's already due.
pub fn MovingLimit.toward(self, target: Limit, runs: Size, is_exceeded: Bool) -> MovingLimit {
  MovingLimit {
    in_force: max(target, min(@in_force, runs)),
    goal: if is_exceeded { @goal } else { target },
  }
}

// The first limit counts all of a level's runs. Stuck ones never leave, so they keep it from
// falling, and the level over it. That's why there's a second, which only counts the loose runs.
//
// The first is still needed for when the stuck runs come loose, since a limit that had fallen
// below their number could then start a rewrite of the whole store.
pub data LevelLimits { first: MovingLimit, second: MovingLimit }
  where second.in_force <= first.in_force

pub fn LevelLimits.new(in_force: Limit, goal: Limit) -> LevelLimits {
  limit = MovingLimit { in_force, goal }
  LevelLimits { first: limit, second: limit }
}

// Returns the limit that the merges of a level with these runs go by.
pub fn LevelLimits.governing(self, counted: Census) -> MovingLimit {
  if counted.stuck == 0 { @first } else { @second }
}

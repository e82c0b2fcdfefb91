// Where the owner's hand aims: at the average position of some prickles.
import ./leg { Level, Patch, Side, steps_round, to_the_right }

// Returns none if there are no prickles. `last_side` is where the hand last aimed, and only settles
// ties.
pub fn aim(prickles: [Patch], last_side: Side) -> Patch? {
  claim (result is none) == prickles.is_empty()
  claim if result is some(target) { is_average(target, prickles) }

  // The hand never aims above every prickle, or below every one.
  claim if result is some(target) {
    prickles.any(prickle => prickle.level >= target.level)
      and prickles.any(prickle => prickle.level <= target.level)
  }

  // Halfway between two levels rounds up.
  claim if result is some(target) {
    2 * prickles.sum(prickle => prickle.level) < (2 * target.level + 1) * prickles.size
  }

  // Of the sides that tie, it takes the first to the right of where it last aimed.
  claim if result is some(target) {
    every side: Side {
      if prickles.sum(prickle => steps_round(prickle.side, side))
          == prickles.sum(prickle => steps_round(prickle.side, target.side)) {
        sides_passed(last_side, target.side) <= sides_passed(last_side, side)
      }
    }
  }

  if prickles.is_empty() { return none }
  Patch { level: average_level(prickles), side: average_side(prickles, last_side) }
}

// The target is within half a level of the prickles' mean, and no side is nearer to them.
pub spec fn is_average(target: Patch, prickles: [Patch]) -> Bool {
  (2 * (target.level * prickles.size - prickles.sum(prickle => prickle.level))).abs()
      <= prickles.size
    and every side: Side {
      prickles.sum(prickle => steps_round(prickle.side, target.side))
        <= prickles.sum(prickle => steps_round(prickle.side, side))
    }
}

// How many sides lie between these two, going to the right. From a side back to itself, it's 3.
spec fn sides_passed(from: Side, to: Side) -> Int { (Int(to) - Int(from) + 3) % 4 }

// Halfway rounds up.
fn average_level(prickles: [Patch]) -> Level {
  require not prickles.is_empty()

  total: Int = prickles.sum(prickle => prickle.level)
  (2 * total + prickles.size) / (2 * prickles.size)
}

// The average of points round a tube lies inside it, and the nearest side to that is the one with
// the fewest steps to them all. Ties go round the leg in turn, so that no side is picked on.
fn average_side(prickles: [Patch], last_side: Side) -> Side {
  first = to_the_right(last_side)
  second = to_the_right(first)
  third = to_the_right(second)
  nearer(prickles, nearer(prickles, first, second), nearer(prickles, third, last_side))
}

fn nearer(prickles: [Patch], preferred: Side, other: Side) -> Side {
  if total_steps(prickles, other) < total_steps(prickles, preferred) { other } else { preferred }
}

fn total_steps(prickles: [Patch], side: Side) -> Int {
  prickles.sum(prickle => steps_round(prickle.side, side))
}

// Aiming at a rival, as `prickle NAME` does. It works out where to prickle to drag the hand toward
// them, since a beat is too short for sums.
import ./leg { Patch }
import ./race { Race }

// The patch within reach that brings the hand nearest to `goal`, going by the prickles of earlier
// beats, and any jab at `struck`. Other things being equal it's one that is awake already, so that
// it opens no path.
pub fn best_prickle(race: Race, from: Patch, goal: Patch, struck: Patch? = none) -> Patch {
  claim race.can_prickle(from, result)
  claim every patch: Patch {
    if race.can_prickle(from, patch) {
      miss(race, struck, result, goal) <= miss(race, struck, patch, goal)
    }
  }

  claim never panics

  // A level has one obstacle at most, so one of these two is clear.
  spec near = Patch { level: max(from.level, 1), side: from.side }
  spec beside = Patch { ..near, side: leg.to_the_right(from.side) }
  prove race.can_prickle(from, near) or race.can_prickle(from, beside)

  leg.all_patches()
      .filter(patch => race.can_prickle(from, patch))
      .min_by(
        patch => (miss(race, struck, patch, goal), patch.steps_to(goal), not race.awake.has(patch))
      )
    else panic("no occasion walls a tingle in")
}

// Whether this prickle would leave the hand further from `goal` than no prickle would. It can't
// if nothing else is pulling the hand.
pub fn pulls_away(race: Race, struck: Patch?, prickle: Patch, goal: Patch) -> Bool {
  race.forecast(struck, none) is some(hand)
    and miss(race, struck, prickle, goal) > hand.steps_to(goal)
}

fn miss(race: Race, struck: Patch?, prickle: Patch, goal: Patch) -> Int {
  hand = race.forecast(struck, :prickle(prickle)) else panic("one prickle is enough to aim at")
  hand.steps_to(goal)
}

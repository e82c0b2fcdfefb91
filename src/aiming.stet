// Aiming at a rival, as `prickle NAME` does. It works out where to prickle to drag the hand toward
// them, since a beat is too short for sums.
import ./leg { Patch }
import ./race { Race }

// The patch within reach that brings the hand nearest to `goal`, going by the prickles of earlier
// beats, and any jab whose victim stands on `victim_at`. Other things being equal it's one that is
// awake already, so that it opens no path.
pub fn best_prickle(race: Race, from: Patch, goal: Patch, victim_at: Patch? = none) -> Patch {
  claim race.can_prickle(from, result)
  claim every patch: Patch {
    if race.can_prickle(from, patch) {
      miss(race, victim_at, result, goal) <= miss(race, victim_at, patch, goal)
    }
  }

  claim never panics

  // A level has one obstacle at most, so one of these two is clear.
  spec near = Patch { level: max(from.level, 1), side: from.side }
  spec beside = Patch { ..near, side: leg.to_the_right(from.side) }
  prove race.can_prickle(from, near) or race.can_prickle(from, beside)

  leg.all_patches()
      .filter(patch => race.can_prickle(from, patch))
      .min_by(
        patch => (
          miss(race, victim_at, patch, goal),
          patch.steps_to(goal),
          not race.awake.has(patch),
        )
      )
    else panic("no occasion walls a tingle in")
}

// Whether this prickle would leave the hand further from `goal` than no prickle would. It can't
// if nothing else is pulling the hand.
pub fn pulls_away(race: Race, victim_at: Patch?, prickle: Patch, goal: Patch) -> Bool {
  race.forecast(victim_at, none) is some(hand)
    and miss(race, victim_at, prickle, goal) > hand.steps_to(goal)
}

fn miss(race: Race, victim_at: Patch?, prickle: Patch, goal: Patch) -> Int {
  hand = race.forecast(victim_at, :prickle(prickle)) else panic("one prickle is enough to aim at")
  hand.steps_to(goal)
}

fn at(level: Level, side: Side) -> Patch { Patch { level, side } }

expect aim([], :back) is none
expect aim([at(2, :back), at(7, :back), at(6, :front)], :back) == at(5, :back)
expect aim([at(4, :front), at(5, :front)], :back) == at(5, :front)

// The average goes round the back of the leg, and not across the map.
expect aim([at(3, :inside), at(3, :back), at(3, :outside)], :inside) == at(3, :back)

test "a lone prickle is hit exactly" (prickle: Patch, last_side: Side) {
  expect aim([prickle], last_side) == prickle
}

test "with a prickle on every side, the hand works its way round" {
  last_side = each(Side.all)
  expect aim(Side.all.map(side => at(3, side)), last_side) == at(3, to_the_right(last_side))
}

test "the order of the prickles makes no difference" (prickles: List<Patch>, last_side: Side) {
  expect aim(prickles.reversed(), last_side) == aim(prickles, last_side)
}

test "the hand is on the side that the prickles' center of mass is nearest to" (
  prickles: List<Patch>,
  last_side: Side,
) {
  target = aim(prickles, last_side) else return
  forward = prickles.count(p => p.side == :front) - prickles.count(p => p.side == :back)
  outward = prickles.count(p => p.side == :outside) - prickles.count(p => p.side == :inside)
  toward_target = match target.side {
    :front => forward
    :back => -forward
    :outside => outward
    :inside => -outward
  }

  expect toward_target == max(forward.abs(), outward.abs())
}

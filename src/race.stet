// The rules of one race. A Race holds only what every player may know, so the orders for the coming
// beat are kept outside it, and arrive all together in `play_beat`.
import ./leg { Patch, Side, Way, hip, toes }

pub const reach = 2  // How many steps away a tingle can prickle.

pub type Order = move(Way) | prickle(Patch)

pub data Tingle {
  name: Text,
  at: Patch,
  woken: Size = 0,  // How many patches it has woken, which settles a dead heat.
}

pub type Race {
  pub readonly tingles: List<Tingle> = [],
  pub readonly awake: Set<Patch>,
  pub readonly beats_played: Size = 0,
}

pub fn Race.new() -> Race {
  Race { awake: Set.of(Side.all.map(side => Patch { level: toes, side })) }
}

pub fn Race.tingle(self, name: Str) -> Tingle? { @tingles.first_where(each => each.name == name) }

// A newcomer starts in the least crowded toe.
pub fn Race.enter(edit self, name: Str) {
  claim @tingles.size == (old @tingles).size + 1
  claim @tingles[..@tingles.size - 1] == old @tingles
  claim @tingles[@tingles.size - 1].at.level == toes

  side = Side.all.min_by(side => @tingles.count(tingle => tingle.at.side == side))
    else panic("a leg has sides")
  @tingles.push(Tingle { name, at: Patch { level: toes, side } })
}

pub fn Race.withdraw(edit self, name: Str) { @tingles.retain(tingle => tingle.name != name) }

// Where a move that way would lead, or none if the flesh there isn't awake.
pub fn Race.step(self, from: Patch, way: Way) -> Patch? {
  next = try from.toward(way)
  if @awake.has(next) { next } else { none }
}

pub fn Race.can_prickle(self, from: Patch, target: Patch) -> Bool {
  target.level > toes and from.steps_to(target) <= reach
}

fn Race.prickled_by(self, tingle: Tingle, order: Order?) -> Patch? {
  :prickle(target) = try order else return none
  if @can_prickle(tingle.at, target) { target } else { none }
}

// What becomes of one tingle depends on its own order, and on the leg as it was before the beat.
fn Race.after_order(self, tingle: Tingle, order: Order?) -> Tingle {
  var after = tingle
  if order is some(:move(way)) and @step(tingle.at, way) is some(next) { after.at = next }
  if @prickled_by(tingle, order) is some(target) and not @awake.has(target) { after.woken += 1 }
  after
}

// Resolves everyone's orders together. A tingle with no order, or an impossible one, stays put.
pub fn Race.play_beat(edit self, orders: Map<Text, Order>) {
  claim @tingles.size == (old @tingles).size
  claim every i, before in old @tingles {
    @tingles[i].name == before.name
      and @tingles[i].at == destination(old @awake, before.at, orders.get(before.name))
  }

  prickled = @tingles.filter_map(tingle => @prickled_by(tingle, orders.get(tingle.name)))
  @tingles = @tingles.map(tingle => @after_order(tingle, orders.get(tingle.name)))
  @awake.extend(prickled)
  @beats_played += 1
}

// A tingle goes the way that it asked to if the flesh there is awake, and otherwise stays.
spec fn destination(awake: Set<Patch>, from: Patch, order: Order?) -> Patch {
  if order is some(:move(way)) and from.toward(way) is some(next) and awake.has(next) {
    next
  } else {
    from
  }
}

// Those at the hip who woke the most flesh. It's empty until the race is over.
pub fn Race.winners(self) -> List<Tingle> {
  claim result.is_empty() == @tingles.all(tingle => tingle.at.level < hip)
  claim every winner in result { @tingles.has(winner) and winner.at.level == hip }
  claim every tingle in @tingles {
    if tingle.at.level == hip {
      result.has(tingle)
        == @tingles.all(rival => rival.at.level < hip or rival.woken <= tingle.woken)
    }
  }

  arrivals = @tingles.filter(tingle => tingle.at.level == hip)
  best = arrivals.max_by(tingle => tingle.woken) else return []
  arrivals.filter(tingle => tingle.woken == best.woken)
}

import ./leg { Level }

fn at(level: Level, side: Side) -> Patch { Patch { level, side } }

// A race in which Mina and Bo stand on these patches, which are awake.
fn race_at(mina: Patch, bo: Patch) -> Race {
  var race = Race.new()
  race.tingles = [Tingle { name: "Mina", at: mina }, Tingle { name: "Bo", at: bo }]
  race.awake.extend([mina, bo])
  race
}

fn Race.play(edit self, mina: Order? = none, bo: Order? = none) {
  var orders = Map<Text, Order>()
  if mina is some(order) { orders["Mina"] = order }
  if bo is some(order) { orders["Bo"] = order }
  @play_beat(orders)
}

fn Race.places(self) -> List<Patch> { @tingles.map(tingle => tingle.at) }

test "the first four tingles get a toe each" {
  var race = Race.new()
  for name in ["a", "b", "c", "d"] { race.enter(name) }
  expect race.places() == Side.all.map(side => at(0, side))
}

test "a prickle opens a path for everyone, from the next beat" {
  var race = race_at(at(3, :back), at(3, :back))
  race.play(mina: :prickle(at(4, :back)), bo: :move(:up))
  expect race.places() == [at(3, :back), at(3, :back)]
  race.play(bo: :move(:up))
  expect race.places() == [at(3, :back), at(4, :back)]
}

test "a prickle reaches two steps, and not the toes" {
  target = each(leg.all_patches())
  var race = race_at(at(2, :back), at(2, :back))
  race.play(mina: :prickle(target))

  near = [
    "arch", "heel", "edge of foot", "inside of ankle", "front of ankle", "outside of ankle",
    "inside of shin", "outside of shin", "back of shin", "back of calf",
  ]
  is_woken = near.has(target.name())
  expect race.awake.size == 5 + if is_woken { 1 } else { 0 }
  expect race.tingles[0].woken == if is_woken { 1 } else { 0 }
}

test "the first to the hip wins, however little it woke" {
  var race = race_at(at(8, :back), at(8, :back))
  race.play(mina: :prickle(at(9, :back)))
  expect race.winners().is_empty()
  race.play(bo: :move(:up))
  expect race.winners().map(winner => winner.name) == ["Bo"]
}

test "a dead heat goes to whoever woke the most, or else is shared" {
  does_bo_help = each(false, true)
  var race = race_at(at(8, :back), at(8, :back))
  prickle = Order.prickle(at(9, :back))
  race.play(mina: prickle, bo: if does_bo_help { prickle } else { none })
  race.play(mina: :move(:up), bo: :move(:up))
  expect race.winners().map(winner => winner.name).join(" ")
    == if does_bo_help { "Mina Bo" } else { "Mina" }
}

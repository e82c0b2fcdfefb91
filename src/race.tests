import ./bulletin
import ./choice { choices_from }
import ./leg { Level }

fn at(level: Level, side: Side) -> Patch { Patch { level, side } }

// A race in which Mina and Bo stand on these patches, which are awake.
fn race_at(mina: Patch, bo: Patch) -> Race {
  var race = Race.new(4, :back)
  race.tingles = [Tingle { name: "Mina", at: mina }, Tingle { name: "Bo", at: bo }]
  race.awake.extend([mina, bo])
  race
}

// Each of `jabs` is a jabber and its victim.
fn Race.play(
  edit self,
  mina: Order? = none,
  bo: Order? = none,
  jabs: [(Text, Text)] = [],
) -> Slap? {
  var orders = List<(Text, Order)>()
  if mina is some(order) { orders.push(("Mina", order)) }
  if bo is some(order) { orders.push(("Bo", order)) }
  @play_beat(choices_from(orders, jabs))
}

fn Race.places(self) -> List<Patch> { @tingles.map(tingle => tingle.at) }

test "the first four tingles get a toe each" {
  var race = Race.new(4, :back)
  for name in ["a", "b", "c", "d"] { race.enter(name) }
  expect race.places() == Side.all.map(side => at(0, side))
}

test "a prickle opens a path for everyone, from the next beat" {
  var race = race_at(at(3, :back), at(3, :back))
  _ = race.play(mina: :prickle(at(4, :back)), bo: :move(:up))
  expect race.places() == [at(3, :back), at(3, :back)]
  _ = race.play(bo: :move(:up))
  expect race.places() == [at(3, :back), at(4, :back)]
}

test "a prickle reaches two steps, and not the toes" {
  target = each(leg.all_patches())
  var race = race_at(at(2, :back), at(2, :back))
  _ = race.play(mina: :prickle(target))

  near = [
    "arch", "heel", "edge of foot", "inside of ankle", "front of ankle", "outside of ankle",
    "inside of shin", "outside of shin", "back of shin", "back of calf",
  ]
  is_woken = near.has(target.name())
  expect race.awake.size == 5 + if is_woken { 1 } else { 0 }
  expect race.tingles[0].woken == if is_woken { 1 } else { 0 }
}

test "the first to the hip wins, however little it woke" {
  var race = race_at(at(8, :back), at(8, :back))
  _ = race.play(mina: :prickle(at(9, :back)))
  expect race.winners().is_empty()
  _ = race.play(bo: :move(:up))
  expect race.winners().map(winner => winner.name) == ["Bo"]
}

test "without hits, a dead heat goes to whoever woke the most, or else is shared" {
  does_bo_help = each(false, true)
  var race = race_at(at(8, :back), at(8, :back))
  prickle = Order.prickle(at(9, :back))
  _ = race.play(mina: prickle, bo: if does_bo_help { prickle } else { none })
  _ = race.play(mina: :move(:up), bo: :move(:up))
  expect race.winners().map(winner => winner.name).join(" ")
    == if does_bo_help { "Mina Bo" } else { "Mina" }
}

// Mina and Bo are at the back of the knee, and have just been warned that the hand is aimed there.
// The flesh above them is awake.
fn warned_race() -> Race {
  var race = race_at(at(5, :back), at(5, :back))
  expect race.play(mina: :prickle(at(6, :back))) is none
  expect race.play(bo: :prickle(at(4, :back))) is none
  expect race.drift() == at(5, :back) and race.warning is none
  expect race.play() is none
  expect race.warning == at(5, :back)
  race
}

test "a warning leaves time for one move, and whoever stays drops to the heel" {
  var race = warned_race()
  expect race.play(mina: :move(:up)) == Slap { at: at(5, :back), victims: ["Bo"] }
  expect race.places() == [at(6, :back), heel]
  expect not race.awake.has(at(5, :back))
  expect race.play() is none
}

test "a prickle after the warning counts toward the next slap, and saves nothing from this one" {
  var race = warned_race()
  slap = race.play(mina: :prickle(at(7, :back)), bo: :prickle(at(5, :back)))
  expect slap == Slap { at: at(5, :back), victims: ["Mina", "Bo"] }
  expect not race.awake.has(at(5, :back))
  expect race.drift() == at(6, :back)
}

test "a slap takes no credit away, and waking its patch again earns it afresh" {
  var race = race_at(at(3, :back), heel)
  _ = race.play(mina: :prickle(at(4, :back)))
  for _ in 0..3 { _ = race.play() }
  expect not race.awake.has(at(4, :back)) and race.entrant("Mina").woken == 1
  _ = race.play(mina: :prickle(at(4, :back)))
  expect race.entrant("Mina").woken == 2
}

test "stepping under the hand is as bad as staying there, even at the hip" {
  var race = race_at(at(8, :back), at(2, :front))
  _ = race.play()
  _ = race.play()
  _ = race.play(mina: :prickle(at(9, :back)))
  expect race.play(mina: :move(:up)) == Slap { at: at(9, :back), victims: ["Mina"] }
  expect race.winners().is_empty()
}

test "the owner leaves a quiet leg alone" {
  var race = race_at(heel, heel)
  for _ in 0..12 { expect race.play() is none and race.warning is none }
}

test "the flesh under an obstacle can't be prickled" {
  var race = race_at(at(4, :front), heel)
  race.obstacles = [Obstacle { at: at(5, :front), name: "the kneecap" }]
  _ = race.play(mina: :prickle(at(5, :front)))
  expect race.step(at(4, :front), :up) is none
  expect race.drift() is none
}

test "when the prickles are on opposite sides, the hand takes each side in turn" {
  var race = race_at(at(2, :front), at(2, :back)), sides = List<Side>()
  for _ in 0..5 {
    _ = race.play(mina: :prickle(at(4, :front)), bo: :prickle(at(4, :back)))
    drift = race.drift()
    while race.warning is none { _ = race.play() }
    expect race.warning == drift
    sides.push(race.warning?.side else panic("the hand is raised"))
    _ = race.play()
  }

  expect sides == [:inside, :front, :outside, :back, :inside]
}

test "every third patch that a tingle wakes earns a jab, up to two" {
  var race = race_at(at(3, :back), heel), held = List<Int>()
  race.tempo = 1000
  for target in [at(4, :back), at(5, :back), at(2, :back), at(3, :inside), at(3, :front)] {
    _ = race.play(mina: :prickle(target))
    held.push(race.entrant("Mina").jabs)
  }

  expect held == [1, 1, 2, 2, 2]
  _ = race.play(mina: :prickle(at(3, :outside)))
  expect race.entrant("Mina").woken == 6 and race.entrant("Mina").jabs == 2
}

test "a count that stays at a multiple of three earns nothing more" {
  var race = race_at(at(3, :back), heel)
  race.tingles[0].woken = each(0, 3)
  _ = race.play(mina: :prickle(at(3, :back)))
  expect race.entrant("Mina").jabs == 1
}

test "a slap earns its victims a jab, as well as any for a third patch on that beat" {
  var race = warned_race()
  race.tingles[0] = Tingle { name: "Mina", at: at(5, :back), woken: 2, jabs: 0 }
  race.tingles[1].jabs = 0
  _ = race.play(mina: :prickle(at(7, :back)))
  expect race.tingles.map(tingle => tingle.jabs) == [2, 1]
}

test "a jab strikes at any distance, where its victim's order takes them, and wakes nothing" {
  (order, struck): (Order?, Patch) =
    each((none, at(7, :front)), (:move(:up), at(8, :front)), (:move(:left), at(7, :front)))
  var race = race_at(at(0, :back), at(7, :front))
  race.awake.swap_remove(at(7, :front))
  race.awake.add(at(8, :front))
  awake = copy race.awake
  _ = race.play(bo: order, jabs: [("Mina", "Bo")])
  expect race.drift() == struck and race.awake == awake
  expect race.entrant("Mina") == Tingle { name: "Mina", at: at(0, :back), jabs: 0 }
}

test "a jab weighs as much as ten prickles" {
  var race = race_at(heel, at(2, :front))
  _ = race.play(jabs: [("Mina", "Bo")])
  expect race.drift(List.filled(9, at(2, :back))) == at(2, :front)
  expect race.drift(List.filled(11, at(2, :back))) == at(2, :back)
  expect race.drift(List.filled(10, at(8, :front))) == at(5, :front)
}

test "a jab that can't be made pulls nothing, and isn't spent" {
  (held, victim): (JabCount, Text) = each((0, "Bo"), (1, "Mina"), (1, "Cy"), (1, "Zed"))
  var race = race_at(heel, heel)
  race.enter("Cy")
  race.tingles[0].jabs = held
  _ = race.play(jabs: [("Mina", victim)])
  expect race.drift() is none and race.entrant("Mina").jabs == held
}

test "a jab after the warning strikes before the slap, and pulls the next one" {
  var race = warned_race()
  slap = race.play(mina: :move(:up), jabs: [("Mina", "Bo")])
  expect slap == Slap { at: at(5, :back), victims: ["Bo"] }
  expect race.drift() == at(5, :back)
}

test "a jab is spent before any are earned" {
  var race = race_at(at(3, :back), heel)
  race.tingles[0] = Tingle { name: "Mina", at: at(3, :back), woken: 5, jabs: 2 }
  _ = race.play(mina: :prickle(at(4, :back)), jabs: [("Mina", "Bo")])
  expect race.entrant("Mina").woken == 6 and race.entrant("Mina").jabs == 2
  expect race.drift() == heel
}

// Mina, Bo and Cy are at the back of the knee with two jabs each, and can step up.
fn crowded_race() -> Race {
  var race = race_at(at(5, :back), at(6, :back))
  race.tingles = ["Mina", "Bo", "Cy"].map(name => Tingle { name, at: at(5, :back), jabs: 2 })
  race
}

fn Race.hits(self) -> List<Int> { @tingles.map(tingle => Int(tingle.hits)) }

fn Race.play_to_slap(edit self) -> Slap {
  for _ in 0..@tempo {
    if @play() is some(slap) { return slap }
  }

  panic("no slap came")
}

test "two jabs at one rival score once, jabs at two score twice, and bystanders score nothing" {
  (second_victim, hits): (Text, Int) = each(("Bo", 1), ("Cy", 2))
  var race = crowded_race()
  _ = race.play(jabs: [("Mina", "Bo")])
  _ = race.play(jabs: [("Mina", second_victim)])
  expect race.play_to_slap()
    == Slap { at: at(5, :back), victims: ["Mina", "Bo", "Cy"], scorers: ["Mina"] }
  expect race.hits() == [hits, 0, 0]
}

test "a jab scores nothing if its victim dodges, whoever else is slapped, then or later" {
  var race = crowded_race()
  _ = race.play(jabs: [("Mina", "Bo"), ("Cy", "Mina")])
  while race.warning is none { _ = race.play() }
  expect race.play(bo: :move(:up))?.scorers == ["Cy"]
  _ = race.play(bo: :prickle(at(6, :back)))
  expect race.play_to_slap() == Slap { at: at(6, :back), victims: ["Bo"] }
  expect race.hits() == [0, 0, 1]
}

test "a jab after the warning scores with the next slap, and not with this one" {
  var race = race_at(at(3, :back), heel)
  _ = race.play(bo: :prickle(heel))
  while race.warning is none { _ = race.play() }
  expect race.play(jabs: [("Mina", "Bo")]) == Slap { at: heel, victims: ["Bo"] }
  expect race.play_to_slap() == Slap { at: heel, victims: ["Bo"], scorers: ["Mina"] }
}

test "if either tingle leaves after the beat, the jab pulls the hand, but no namesake scores" {
  var race = crowded_race()
  _ = race.play(jabs: [("Mina", "Bo"), ("Cy", "Mina"), ("Bo", "Cy")])
  for _ in 0..each(0, 2) { _ = race.play() }  // Bo leaves before the warning, or after it.
  race.withdraw("Bo")
  race.enter("Bo")
  race.tingles[2].at = at(5, :back)
  expect race.play_to_slap()
    == Slap { at: at(5, :back), victims: ["Mina", "Cy", "Bo"], scorers: ["Cy"] }
  expect race.hits() == [0, 1, 0]
}

test "a leaver's jab still draws a slap" {
  var race = crowded_race()
  _ = race.play(jabs: [("Mina", "Bo")])
  race.withdraw("Mina")
  expect race.play_to_slap() == Slap { at: at(5, :back), victims: ["Bo", "Cy"] }
}

test "a hit from the last beat's slap settles a dead heat" {
  var race = race_at(at(8, :back), at(8, :back))
  race.tingles.push(Tingle { name: "Cy", at: heel })
  race.tingles[1].woken = 7
  race.awake.add(at(9, :back))
  _ = race.play(jabs: [("Mina", "Cy")])
  while race.warning is none { _ = race.play() }
  _ = race.play(mina: :move(:up), bo: :move(:up))
  expect race.winners().map(winner => winner.name) == ["Mina"]
}

// Ann has 1 hit and 4 patches woken, and is at the hip unless she's late.
test "the first to the hip wins, and a dead heat goes to the most hits, and then patches" {
  (is_ann_late, hits, woken, line): (Bool, Size, Size, Str) = each(
    (false, 0, 7, "Ann WINS, with 1 hit and 4 patches woken."),
    (false, 1, 7, "Bo WINS, with 1 hit and 7 patches woken."),
    (false, 2, 1, "Bo WINS, with 2 hits and 1 patch woken."),
    (false, 1, 4, "Ann and Bo WIN, with 1 hit and 4 patches woken."),
    (true, 0, 7, "Bo reaches the hip and WINS!"),
  )
  var race = Race.new(4, :back)
  race.tingles = [
    Tingle { name: "Ann", at: at(if is_ann_late { 8 } else { hip }, :back), woken: 4, hits: 1 },
    Tingle { name: "Bo", at: at(hip, :back), woken, hits },
  ]
  expect bulletin.finish_line(race).lines().last() == line
}

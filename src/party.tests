import ./leg { Way }

fn racing_party(people: [Str], seed: Int = 1) -> Party {
  var party = Party.new(seed)
  for name in people { _ = party.join(name) }
  while party.phase is :gathering(_) { _ = party.end_beat() }
  party
}

fn Party.level_of(self, name: Str) -> Int { @current_race().entrant(name).at.level }

const up = Direction.along(Way.up)

test "a countdown starts when someone arrives" {
  var party = Party.new(1)
  for _ in 0..10 { expect party.end_beat().is_empty() }
  _ = party.join("Mina")
  expect party.go("Mina", up) fails Refusal { message: "Not yet! The race hasn't started." }
  for count in reverse 1..=5 { expect party.end_beat() == ["Race in {count}..."] }
  expect party.end_beat().join("\n").contains("GO!")
}

test "the last order of a beat counts, and is used once" {
  var party = racing_party(["Mina"])
  _ = party.prickle("Mina", [up])
  _ = party.end_beat()
  _ = party.go("Mina", up)
  _ = party.prickle("Mina", [up, up])
  _ = party.end_beat()
  expect party.level_of("Mina") == 0
  expect party.orders.is_empty()
}

test "a refused order leaves the one before it standing" {
  var party = racing_party(["Mina"])
  _ = party.prickle("Mina", [up])
  expect party.go("Mina", up) fails Refusal { .. }
  expect party.go("Mina", :down) fails Refusal { .. }
  expect party.prickle("Mina", [:down]) fails Refusal { .. }
  expect party.prickle("Mina", []) fails Refusal { .. }
  expect party.orders.has("Mina")
  _ = party.stay("Mina")
  expect party.orders.is_empty()
}

test "a latecomer starts in the toes, and doesn't inherit a namesake's order" {
  var party = racing_party(["Mina", "Bo"])
  _ = party.prickle("Bo", [up])
  _ = party.end_beat()
  _ = party.go("Bo", up)
  party.leave("Bo")
  _ = party.join("Bo")
  expect party.orders.is_empty()
  expect party.level_of("Bo") == 0
}

test "the race is dropped when the last person leaves" {
  var party = racing_party(["Mina"])
  party.leave("Mina")
  _ = party.join("Bo")
  expect party.end_beat() == ["Race in 5..."]
}

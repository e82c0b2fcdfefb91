import ./leg { Way }

fn racing_party(people: [Str], seed: Int = 1) -> Party {
  var party = Party.new(seed)
  for name in people { _ = party.join(name) }
  while party.phase is :gathering(_) { _ = party.end_beat() }
  party
}

fn Party.level_of(self, name: Str) -> Int { @current_race().entrant(name).at.level }

const up = Direction.along(Way.up)

test "a countdown starts when someone arrives" {
  var party = Party.new(1)
  for _ in 0..10 { expect party.end_beat().is_empty() }
  _ = party.join("Mina")
  expect party.go("Mina", up) fails Refusal { message: "Not yet! The race hasn't started." }
  for count in reverse 1..=5 { expect party.end_beat() == ["Race in {count}..."] }
  expect party.end_beat().join("\n").contains("GO!")
}

test "the last order of a beat counts, and is used once" {
  var party = racing_party(["Mina"])
  _ = party.prickle("Mina", [up])
  _ = party.end_beat()
  _ = party.go("Mina", up)
  _ = party.prickle("Mina", [up])
  _ = party.end_beat()
  expect party.level_of("Mina") == 0
  expect party.plans.is_empty()
}

test "a refused order leaves the one before it standing" {
  var party = racing_party(["Mina"])
  _ = party.prickle("Mina", [up])
  expect party.go("Mina", up) fails Refusal { .. }
  expect party.go("Mina", :down) fails Refusal { .. }
  expect party.prickle("Mina", [:down]) fails Refusal { .. }
  expect party.prickle("Mina", []) fails Refusal { .. }
  expect party.plans.has("Mina")
  _ = party.stay("Mina")
  expect party.plans.is_empty()
}

test "a latecomer starts in the toes, and doesn't inherit a namesake's order" {
  var party = racing_party(["Mina", "Bo"])
  _ = party.prickle("Bo", [up])
  _ = party.end_beat()
  _ = party.go("Bo", up)
  party.leave("Bo")
  _ = party.join("Bo")
  expect party.plans.is_empty()
  expect party.level_of("Bo") == 0
}

test "the race is dropped when the last person leaves" {
  var party = racing_party(["Mina"])
  party.leave("Mina")
  _ = party.join("Bo")
  expect party.end_beat() == ["Race in 5..."]
}

fn Party.place_of(self, name: Str) -> Patch { @current_race().entrant(name).at }

// Mina goes up if she can and left if she can't, and never steps under the hand. Returns the news.
fn Party.climb(edit self) -> Text {
  race = copy @current_race()
  at = race.entrant("Mina").at
  above = at.toward(:up) else panic("the race is over")
  way: Way = if race.obstacle_at(above) is none { :up } else { :left }
  if at.toward(way) == race.warning { return @end_beat().join("\n") }

  direction = Direction.along(way)
  _ = @go("Mina", direction) catch _ {
    @prickle("Mina", [direction]) catch _ { "" }
  }

  @end_beat().join("\n")
}

test "an obstacle is named when it gets in the way" {
  var party = racing_party(["Mina"])
  while party.place_of("Mina").side != :inside {
    _ = party.go("Mina", :along(:left))
    _ = party.end_beat()
  }

  blocked = Refusal { message: "The inside of ankle is blocked by a shoelace knot. Go round." }
  expect (party.prickle("Mina", [up, up]) catch refusal { refusal.message }) == blocked.message
}

test "a win ends the occasion, and the next one follows" {
  var party = racing_party(["Mina"]), news = ""
  for _ in 0..500 {
    if party.phase is :racing(_) { news = party.climb() }
  }

  expect news.contains("Mina reaches the hip and WINS!\nThe owner leaps up mid-toast")
  for _ in 0..gathering_beats { _ = party.end_beat() }
  expect party.end_beat().has("THE TEA CEREMONY")
}

test "a tug is kept secret until the beat ends, and then everyone hears of it" {
  var party = racing_party(["Mina", "Bo"])
  expect party.tug("Bo", "mi").ends_with(", to drag the hand toward Mina.")
  expect not party.outlook("Mina").join("").contains("aims")
  expect party.end_beat().has("Bo aims at Mina.")
}

test "a tug needs to pick out one rival" {
  var party = racing_party(["Mina", "Min", "Bo"])
  expect party.tug("Bo", "min").ends_with("toward Min.")
  expect party.tug("Bo", each("mi", "bo", "zed")) fails Refusal { .. }
}

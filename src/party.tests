// Who is in the party. src/typing.tests and src/beat.tests share the helpers here.
import ./leg { Patch }

// ---- Helpers ------------------------------------------------------------------------------------

fn racing_party(people: [Str], seed: Int = 1) -> Party {
  var party = Party.new(seed)
  for name in people { _ = party.join(name) }
  while party.phase is :gathering(_) { _ = party.end_beat() }
  party
}

// Bo, Ann, Cy and Di are at the wedding, and start in that order from the big toe to the little
// one.
fn wedding_party() -> Party {
  var party = racing_party(["Bo", "Ann", "Cy", "Di"])
  var race = Race.new(4, :back, occasion.for_race(0).obstacles)
  for name in party.people { race.enter(name) }
  party.phase = :racing(race)
  party
}

// Types a line as this player, and returns the reply.
fn Party.say(edit self, name: Str, line: Str) -> Text { @answer(name, command.parse(line)) }

// Each person types their line, in the order in which they joined. Returns the beat's bulletin.
fn Party.play_lines(edit self, lines: [Str]) -> Text {
  for i, name in copy @people { expect @say(name, lines[i]).starts_with("> ") }

  @end_beat().lines.join("\n")
}

// Plays until the race has been won, and returns the last bulletin.
fn Party.finish_race(edit self) -> Text {
  for _ in 0..200 {
    news = @end_beat().lines.join("\n")
    if @phase is :gathering(_) { return news }
  }

  panic("the race never ended")
}

fn Party.current_race(self) -> read Race {
  :racing(race) = @phase else panic("no race is on")
  race
}

fn Party.place_of(self, name: Str) -> Patch { @current_race().entrant(name).at }

fn Party.level_of(self, name: Str) -> Int { @current_race().entrant(name).at.level }

fn Party.own_line(self, name: Str) -> Text { @outlook(name)[1] }

// Nobody has an order or a jab for the coming beat.
fn Party.is_undecided(self) -> Bool { @people.all(name => @choice_of(name) == no_choice) }

const seeds: List<Int> = List.filled_by(40, seed => seed)

type Guest = ann | ben | cat | dan | eve | fay

// A direction, as a player types it.
type Heading = up | left | right | down

fn Party.come_or_go(edit self, guest: Guest) {
  if @people.has(guest.name) { @leave(guest.name) } else { _ = @join(guest.name) }
}

// Types one of these lines at random, and returns the reply. A line that's listed twice is twice as
// likely.
fn Party.say_any(edit self, name: Str, lines: [Text], edit rng: random.Rng) -> Text {
  @say(name, lines[rng.below(lines.size)])
}

// This player types that many lines at random.
fn Party.babble(edit self, name: Str, times: Int, lines: [Text], edit rng: random.Rng) {
  for _ in 0..times { _ = @say_any(name, lines, edit rng) }
}

// That many lines are typed at random, each by anyone.
fn Party.chatter(edit self, times: Int, lines: [Text], edit rng: random.Rng) {
  for _ in 0..times {
    _ = @say_any(@people[rng.below(@people.size)], lines, edit rng)
  }
}

// ---- Names --------------------------------------------------------------------------------------

test "nobody can take a computer tingle's name, or a direction's" {
  expect not Party.new(1).is_name_free(each("Pins", "FIZZ", "up", "L"))
}

// ---- Coming and going ---------------------------------------------------------------------------

test "joining first doesn't decide a player's toe" {
  toes = seeds.map(seed => racing_party(["Mina", "Bo"], seed).place_of("Mina").side)
  expect Set.of(toes).size == 4
}

test "a latecomer starts in the toes, and doesn't inherit a namesake's order" {
  var party = racing_party(["Mina", "Bo"])
  _ = party.say("Bo", "p u")
  _ = party.end_beat()
  _ = party.say("Bo", "u")
  party.leave("Bo")
  _ = party.join("Bo")
  expect party.is_undecided()
  expect party.level_of("Bo") == 0
}

test "comings and goings are summed up once a beat" {
  var party = racing_party(["Mina", "Bo"])
  for _ in 0..10 {
    _ = party.join("Pest")
    party.leave("Pest")
  }

  party.leave("Bo")
  _ = party.join("Cy")
  expect party.end_beat().lines[..4]
    == ["Cy joins in the toes.", "Bo fizzles out.", "Needles makes way.", ""]
}

test "the race is dropped when the last person leaves" {
  var party = racing_party(["Mina"])
  party.leave("Mina")
  _ = party.join("Bo")
  expect party.end_beat().lines == ["Bo joins in the toes.", "Race in 5..."]
}

type Event =
  | come_or_go(Guest)
  | go(Guest, Heading)
  | prickle(Guest, Heading, Heading?)
  | aim_at(Guest, Guest)
  | jab(Guest, Guest?)
  | beat

// Who types in this event, and what.
fn Event.typing(self) -> (Guest, Text)? {
  match self {
    :go(guest, heading) => (guest, "{heading.name}")
    :prickle(guest, first, second) => (guest, "prickle {first.name} {second?.name else ""}")
    :aim_at(guest, rival) => (guest, "prickle {rival.name}")
    :jab(guest, victim) => (guest, "jab {victim?.name else ""}")
    :come_or_go(_) | :beat => none
  }
}

test "whoever comes and goes, everyone is racing once, and computer tingles fill the rest" (
  seed: Int,
  events: List<Event>,
) {
  var party = racing_party(["ann", "ben", "cat"], seed)
  for event in events {
    if event is :come_or_go(guest) { party.come_or_go(guest) }
    if event is :beat { _ = party.end_beat() }
    if event.typing() is some((guest, line)) and party.people.has(guest.name) {
      _ = party.say(guest.name, line)
    }

    :racing(race) = party.phase else continue
    expect race.tingles.size == max(party.people.size, 4)
    expect bots_in(race).size == race.tingles.size - party.people.size
    for name in party.people { expect party.outlook(name).size == 2 }
  }
}

// ---- Making way ---------------------------------------------------------------------------------

test "the hindmost computer tingle makes way for a newcomer" (seed: Int) {
  var party = racing_party(["Mina"], seed)
  for _ in 0..10 { _ = party.end_beat() }
  before = bots_in(party.current_race()).map(bot => party.level_of(bot.title))
  _ = party.join("Bo")
  after = bots_in(party.current_race()).map(bot => party.level_of(bot.title))
  expect after.sorted() == before.sorted()[1..]
}

test "a computer tingle that made way starts afresh, and the others keep their counts" {
  var party = racing_party(["Mina"])
  for _ in 0..10 { _ = party.play_lines(["p u"]) }
  before = copy party.current_race().tingles
  expect before.all(tingle => tingle.woken > 0)
  _ = party.join("Bo")
  party.leave("Bo")
  changed = party.current_race().tingles.filter(tingle => not before.has(tingle))
  expect changed.size == 1 and changed[0].at.level == 0 and changed[0].woken == 0
}

test "nobody is said to have made way in a race that was dropped" {
  var party = racing_party(["Mina"])
  _ = party.join("Bo")
  for name in ["Mina", "Bo"] { party.leave(name) }
  _ = party.join("Cy")
  expect party.end_beat().lines == ["Cy joins in the toes.", "Race in 5..."]
}

// Plays two races or so, with up to five comings and goings in each beat. The computer tingles are
// counted at each bulletin, and looked for after every change. Returns how many were missed.
fn audit_making_way(seed: Int) -> Int {
  var party = Party.new(seed), rng = random.new(seed), counted = List<Text>(), total = 0
  _ = party.join("Host")
  _ = party.end_beat()
  for _ in 0..60 {
    before = copy party.people
    var missed = Set<Text>()
    for _ in 0..rng.below(6) {
      party.come_or_go(Guest.all[rng.below(4)])
      missed.extend(counted.filter(bot => not party.current_race().has_entrant(bot)))
    }

    names = counted.filter(bot => missed.has(bot))
    lines: List<Text> = match names {
      [] => []
      [one] => ["{one} makes way."]
      [one, other] => ["{one} and {other} make way."]
      else => ["Pins, Needles and Fizz make way."]
    }

    news = party.end_beat().lines
    expect news.filter(line => line.ends_with(" way.")) == lines
    opening = bulletin.comings_and_goings(before, party.people) + lines
    expect news[..opening.size] == opening

    counted = if party.phase is :racing(race) { bots_in(race).map(bot => bot.title) } else { [] }
    total += names.size
  }

  total
}

test "a bulletin names just the computer tingles that have left the race since the one before" {
  expect seeds.sum(seed => audit_making_way(seed)) >= 5 * seeds.size
}

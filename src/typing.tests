// What typed lines do. The shared helpers are in src/party.tests.
import ./leg { Patch }

// ---- Positions for the tests of jabs, forecasts, aims and secrecy -------------------------------

// Plays two beats at the wedding, after which Ann is on the instep, and can step up to the ankle.
fn party_before_the_warning() -> Party {
  var party = wedding_party()
  _ = party.play_lines(["p r u", "p u u", "p u", "s"])
  _ = party.play_lines(["s", "u", "s", "s"])
  party
}

// Ann has typed her step up to the ankle, and Bo a jab at her and a prickle.
fn party_with_a_jab() -> Party {
  var party = party_before_the_warning()
  for (name, line) in [("Ann", "u"), ("Bo", "j"), ("Bo", "p u")] { _ = party.say(name, line) }
  party
}

// It's beat 5. Ann is at front of ankle, where Bo has jabbed her, and Cy is at edge of foot. So a
// jab at Cy makes a tie, which one prickle can tip.
fn party_in_the_balance() -> Party {
  var party = wedding_party()
  _ = party.play_lines(["p r u", "p u u", "p u", "s"])
  _ = party.play_lines(["s", "u", "u", "s"])
  _ = party.play_lines(["s", "u", "s", "s"])
  _ = party.play_lines(["j", "s", "s", "s"])
  party
}

// ---- Orders -------------------------------------------------------------------------------------

test "the last order of a beat counts, and is used once" {
  var party = racing_party(["Mina"])
  _ = party.say("Mina", "p u")
  _ = party.end_beat()
  _ = party.say("Mina", "u")
  _ = party.say("Mina", "p u")
  _ = party.end_beat()
  expect party.level_of("Mina") == 0
  expect party.is_undecided()
}

test "a refused order leaves the one before it standing" {
  var party = racing_party(["Mina"])
  _ = party.say("Mina", "p u")
  expect party.say("Mina", "up") == "That way is numb. First: prickle up"
  expect party.say("Mina", "down") == "Tingles can't go down. That takes a slap."
  for line in ["p d", "p here"] {
    expect party.say("Mina", line) == "You can only prickle from the foot to the hip."
  }

  expect party.choice_of("Mina").order is some(:prickle(_))
  _ = party.say("Mina", "stay")
  expect party.is_undecided()
}

test "an obstacle is named when it gets in the way" {
  var party = racing_party(["Mina"])
  while party.place_of("Mina").side != :inside {
    _ = party.say("Mina", "l")
    _ = party.end_beat()
  }

  expect party.say("Mina", "p u u")
    == "The inside of ankle is blocked by a shoelace knot. Go round."
}

test "each player's map marks their own place" {
  var party = racing_party(["ann", "ben", "cat", "dan"])
  for name in copy party.people {
    marks = party.say(name, "map").lines()[10].words().list()
    expect marks[1 + Int(party.place_of(name).side)] == "@"
  }
}

// ---- Jabs and hits ------------------------------------------------------------------------------

test "nobody can jab between races" {
  var party = Party.new(1)
  _ = party.join("Mina")
  expect party.say("Mina", each("j", "jab Zed")) == "Not yet! The race hasn't started."
}

test "a jab needs one rival who is above the toes, and a refused one leaves the order standing" {
  var party = wedding_party()
  for (name, line) in [("Ann", "p u u"), ("Bo", "p r u"), ("Cy", "p u")] {
    _ = party.say(name, line)
  }

  expect party.say("Bo", "jab Ann") == "Ann is in the toes, out of reach."
  expect party.say("Bo", "jab") == "Ann is in the toes, out of reach."
  expect party.say("Bo", "jab Bo") == "Jab whom? Give one rival's name."
  expect party.say("Bo", "jab Zed") == "Jab whom? Give one rival's name."
  _ = party.end_beat()
  expect party.own_line("Bo") == "You (1) big toe. Open: left, right. Slap in 3. Jabs: 1."
}

test "a bare jab picks the rival whom the bulletin lists first" {
  var party = wedding_party()
  _ = party.play_lines(["s", "p u", "p u", "s"])
  _ = party.play_lines(["s", "u", "u", "s"])
  expect party.say("Bo", "j") == "> Jabbing Ann. That would pull the hand to instep."
  _ = party.play_lines(["s", "s", "p u", "s"])
  expect party.outlook("Bo")[0].starts_with("Cy ")
  expect party.say("Bo", "j") == "> Jabbing Cy. That would pull the hand to edge of foot."
  expect party.say("Cy", "j") == "> Jabbing Ann. That would pull the hand to instep."
}

test "a jab goes alongside an order, in secret, and strikes where its victim steps" {
  var party = party_before_the_warning()
  _ = party.say("Ann", "u")
  map = party.say("Ann", "map")
  jabbing = "> Jabbing Ann. That would pull the hand to instep."
  for line in each(["j", "p u"], ["p u", "j"]) {
    expect party.say("Bo", line) == if line == "j" { jabbing } else { "> Prickling arch." }
  }

  expect party.say("Ann", "map") == map
  expect party.end_beat().lines[2..]
    == ["Bo jabs Ann.", "HAND RAISED over front of ankle! Ann is at front of ankle."]
  expect party.own_line("Bo") == "You (2) big toe. Open: up, left, right. Slap now."
  expect party.say("Bo", each("j an", "j zed", "j di")) == "No jab left. Wake more flesh."
}

test "only the last accepted jab counts" {
  var party = wedding_party()
  _ = party.play_lines(["s", "p u", "p u", "s"])
  _ = party.play_lines(["s", "u", "u", "s"])
  for line in ["jab ANN", "j c", "j di", "j zed"] { _ = party.say("Bo", line) }
  expect party.end_beat().lines[2..]
    == ["Bo jabs Cy.", "HAND RAISED over edge of foot! Cy is at edge of foot."]
}

test "stay takes back a jab as well as the order" {
  var party = party_with_a_jab()
  _ = party.say("Bo", "stay")
  expect party.end_beat().lines[2..] == ["HAND RAISED over instep!"]
  expect party.own_line("Bo") == "You (1) big toe. Open: left, right. Slap now. Jabs: 1."
}

test "a jab is off, and isn't spent, if its victim leaves and someone takes their name" {
  var party = party_with_a_jab()
  party.leave("Ann")
  _ = party.join("Ann")
  expect party.end_beat().lines[2..] == ["HAND RAISED over instep!"]
  expect party.own_line("Bo") == "You (2) big toe. Open: up, left, right. Slap now. Jabs: 1."
  expect party.level_of("Ann") == 0 and party.own_line("Ann").ends_with(" Jabs: 1.")
}

test "a jab is off if the jabber leaves and someone takes their name" {
  var party = party_with_a_jab()
  party.leave("Bo")
  expect party.join("Bo").ends_with(" Jabs: 1.")
  expect party.end_beat().lines[2..] == ["HAND RAISED over instep!"]
  expect party.own_line("Bo").ends_with(" Jabs: 1.")
}

test "a jab at a computer tingle is off if it makes way" {
  var party = racing_party(["Mina", "Bo", "Cy"])
  bot = bots_in(party.current_race())[0].title
  while party.level_of(bot) == 0 { _ = party.end_beat() }
  place = party.place_of(bot).name()
  expect party.say("Mina", "j") == "> Jabbing {bot}. That would pull the hand to {place}."
  _ = party.join("Di")
  expect party.is_undecided()
  expect not party.end_beat().lines.join("\n").contains(" jabs ")
  expect party.own_line("Mina").ends_with(" Jabs: 1.")
}

test "a slap on a jab's victim scores a hit, and earns them a jab to strike back with" {
  var party = party_with_a_jab()
  _ = party.end_beat()
  expect party.say("Bo", "j an") == "No jab left. Wake more flesh."
  expect party.end_beat().lines[2..]
    == ["SLAP on front of ankle! It goes numb. Ann drops to the heel. Hit for Bo.", "Hand at rest."]
  expect party.own_line("Ann") == "You (1) heel. Open: left, right. Slap in 4. Jabs: 2."
  expect party.outlook("Ann")[0].starts_with("Bo (2, 1 hit) big toe.")

  _ = party.play_lines(["u", "s", "s", "s"])
  expect party.play_lines(["p r u", "jab Bo", "s", "s"])
    .ends_with("\nHand drifting toward arch. Bo is at arch.")
  expect party.own_line("Bo").starts_with("You (3, 1 hit) arch.")
  expect party.own_line("Bo").ends_with(" Jabs: 1.")
  expect party.play_lines(["s", "jab Bo", "s", "s"]).contains("\nHAND RAISED over arch!")

  (order, outcome, bo_jabs, ann): (Str, Str, Int, Str) =
    each(("s", "Bo drops to the heel. Hit for Ann.", 2, "(1, 1 hit)"), ("r", "Missed!", 1, "(1)"))
  expect party.play_lines([order, "s", "s", "s"])
    .contains("SLAP on arch! It goes numb. {outcome}\n")
  expect party.own_line("Bo").ends_with(" Jabs: {bo_jabs}.")
  expect party.own_line("Ann").starts_with("You {ann} heel.")
  expect not party.own_line("Ann").contains("Jabs")
}

test "the computer tingles' jabs are played, and told of" {
  var party = racing_party(["Mina"]), news = ""
  while party.phase is :racing(_) { news.add(party.end_beat().lines.join("\n")) }
  expect news.contains("Needles jabs ") and news.contains(" Hit for ")
}

// A slow account of jabs and hits. It numbers the tingles, and a leaver's number is never used
// again.
data Account { name: Text, jabs: Int = 1, hits: Int = 0, woken: Int = 0, is_racing: Bool = true }

// A jab that was spent on this beat.
data Entry { jabber: Int, victim: Int, beat: Int }

fn number_of(accounts: [Account], name: Str) -> Int {
  accounts.find_where(account => account.is_racing and account.name == name)
    else panic("it has left")
}

// Plays most of a race at the wedding, at random, and returns how many hits were scored.
fn audit_race(seed: Int) -> Int {
  var party = wedding_party(), rng = random.new(seed), entries = List<Entry>()
  var accounts = party.people.map(name => Account { name })
  names = copy party.people
  for beat in 1..=32 {
    var accepted = Map<Int, Int>()
    for _ in 0..12 {
      (name, rival) = (names[rng.below(4)], names[rng.below(4)])
      number = number_of(accounts, name)
      if rng.below(60) == 0 {
        party.leave(name)
        _ = party.join(name)
        accounts[number].is_racing = false
        accounts.push(Account { name })
        continue
      }

      lines: List<Text> = ["u", "u", "l", "r", "p u", "p u", "p l", "j {rival}", "j {rival}", "s"]
      reply = party.say_any(name, lines, edit rng)
      if reply.starts_with("> Jabbing") { accepted[number] = number_of(accounts, rival) }
      if reply == "> Staying put." { accepted.swap_remove(number) }
    }

    news = party.end_beat().lines.join("\n")
    if party.phase is not :racing(_) { break }
    for jabber, victim in accepted {
      if not (accounts[jabber].is_racing and accounts[victim].is_racing) { continue }
      accounts[jabber].jabs -= 1
      expect accounts[jabber].jabs >= 0
      entries.push(Entry { jabber, victim, beat })
    }

    // The wedding's slaps land on every fourth beat, and go by the four beats before that.
    dropped = news.cut_text("It goes numb. ").1?.cut_text(" to the heel").0 else ""
    slapped = names.filter(name => news.contains(" to the heel") and dropped.contains(name))
    for name in names {
      number = number_of(accounts, name)
      hits = slapped.count(victim => {
        entries.any(entry => {
          entry.jabber == number
            and entry.victim == number_of(accounts, victim)
            and beat - 4 <= entry.beat < beat
        })
      })

      tingle = party.current_race().entrant(name)
      edit account = accounts[number]
      if tingle.woken > account.woken and tingle.woken % 3 == 0 { account.jabs += 1 }
      if slapped.has(name) { account.jabs += 1 }
      account = Account {
        name,
        jabs: min(account.jabs, 2),
        hits: account.hits + hits,
        woken: tingle.woken,
      }

      expect tingle.jabs == account.jabs and tingle.hits == account.hits
    }
  }

  accounts.sum(account => account.hits)
}

test "over whole races, with comings and goings, jabs and hits match a slow account of them" {
  expect seeds.sum(seed => audit_race(seed)) >= seeds.size
}

// ---- Forecasts ----------------------------------------------------------------------------------

test "a forecast counts the player's own prickle, just while that's their order" {
  cases: List<(List<Text>, Text)> = [
    (["j an"], "outside of ankle"),
    (["p u"], "edge of foot"),
    (["p cy"], "edge of foot"),
    (["p u", "down"], "edge of foot"),
    (["p u", "p u u"], "outside of ankle"),
    (["p u", "left"], "outside of ankle"),
    (["p u", "stay"], "outside of ankle"),
  ]
  for (lines, place) in cases {
    var party = party_in_the_balance()
    for line in lines { _ = party.say("Di", line) }
    expect party.say("Di", "j cy") == "> Jabbing Cy. That would pull the hand to {place}."
  }
}

test "a forecast may name a blocked patch" {
  var party = party_in_the_balance()
  _ = party.play_lines(["p u", "p u", "s", "s"])
  _ = party.play_lines(["u", "p u l", "s", "s"])
  expect party.say("Di", "j bo") == "> Jabbing Bo. That would pull the hand to inside of ankle."
}

// Plays a race at random. Before each beat, each player tries a jab in a copy of the party, where
// no rival acts. Returns how many forecasts were checked.
fn audit_forecasts(seed: Int) -> Int {
  var party = wedding_party(), rng = random.new(seed), checked = 0
  names = copy party.people
  lines: List<Text> = ["u", "u", "l", "r", "p u", "p u", "p l u", "p ann", "j", "j cy", "s"]
  for _ in 0..24 {
    for name in names {
      var alone = copy party
      alone.babble(name, 3, lines, edit rng)
      var curious = copy alone
      jab = "j {names[rng.below(4)]}"
      place = alone.say(name, jab).cut_text("pull the hand to ").1?.cut('.').0 else continue

      for rival in names { _ = curious.say(name, "j {rival}") }
      _ = curious.say(name, jab)
      news = alone.end_beat().lines.join("\n")
      expect curious.end_beat().lines.join("\n") == news and curious.phase == alone.phase
      if alone.phase is not :racing(_) { continue }

      expect news.contains("HAND RAISED over {place}!")
        or news.contains("Hand drifting toward {place}.")
      checked += 1
    }

    party.chatter(8, lines, edit rng)
    _ = party.end_beat()
  }

  checked
}

test "a forecast comes true if no rival acts, and asking for more of them changes nothing" {
  expect seeds.sum(seed => audit_forecasts(seed)) >= 10 * seeds.size
}

// ---- Aiming at a rival --------------------------------------------------------------------------

test "a prickle at a rival needs to pick out one rival" {
  var party = racing_party(["Mina", "Min", "Bo"])
  expect party.say("Bo", "p min").ends_with("toward Min.")
  expect party.say("Bo", each("p mi", "p bo", "p zed"))
    == "Prickle where? Give a direction, or one rival's name."
}

test "a prickle at a rival goes for where they are" {
  var party = racing_party(["ann", "ben", "cat", "dan"])
  ann = party.place_of("ann")
  victim = party.people.first_where(name => party.place_of(name) == ann.toward(:left))
    else panic("each toe has a tingle")
  above = party.place_of(victim).toward(:up) else panic("the toes are below the hip")
  expect party.say("ann", "p {victim}").starts_with("> Prickling {above.name()}, ")
}

test "a prickle at a rival counts the jab that's standing, whoever it's at" {
  (lines, place): (List<Str>, Str) = each(
    ([], "edge of foot"),
    (["j cy"], "arch"),
    (["j ann", "j cy"], "arch"),
    (["j cy", "j ann"], "edge of foot"),
    (["j cy", "stay"], "edge of foot"),
  )
  var party = party_in_the_balance()
  for line in lines { _ = party.say("Di", line) }
  expect party.say("Di", "p ann") == "> Prickling {place}, to drag the hand toward Ann."
}

test "a prickle at a rival doesn't count a jab that was called off" {
  var party = party_in_the_balance()
  _ = party.say("Di", "j cy")
  party.leave("Cy")
  _ = party.join("Cy")
  expect party.say("Di", "p ann") == "> Prickling edge of foot, to drag the hand toward Ann."
}

test "a later jab doesn't change the patch that was picked" {
  var party = party_in_the_balance()
  _ = party.say("Di", "p ann")
  _ = party.say("Di", "j cy")
  expect party.end_beat().lines.has("Hand drifting toward edge of foot. Cy is at edge of foot.")
}

// Plays the beat in a copy of the party, and returns how many steps that leaves the hand from this
// patch. Returns none if the hand is at rest, or the race is over.
fn Party.miss_after_beat(self, patch: Patch) -> Int? {
  var party = copy self
  _ = party.end_beat()
  :racing(race) = party.phase else return none
  (try (race.warning else race.drift())).steps_to(patch)
}

// Between them, these prickle every patch within two steps.
const every_prickle: List<Text> = [
  "p here", "p u", "p d", "p l", "p r", "p u u", "p d d", "p l l", "p u l", "p u r", "p d l",
  "p d r",
]

// Plays a race at random. Before each beat, one player types a few lines in a copy of the party,
// where no rival acts, and ends by prickling at a rival. Returns how many of those were accepted,
// and how many refused.
fn audit_aims(seed: Int) -> (Int, Int) {
  var party = wedding_party(), rng = random.new(seed), accepted = 0, refused = 0
  names = copy party.people
  lines: List<Text> = ["u", "u", "l", "r", "p u", "p u", "p l u", "p ann", "j", "j cy", "j di", "s"]
  for _ in 0..24 {
    // Ann climbs away, and some races are quiet, so that one far prickle can move the hand.
    for line in ["p u", "u"] { _ = party.say("Ann", line) }
    party.chatter(seed % 8, lines, edit rng)
    _ = party.end_beat()
    if party.phase is not :racing(_) { break }

    [name, rival] = rng.sample(names, 2) else panic("four are racing")
    stood = party.place_of(rival)
    var skipped = copy party
    skipped.babble(name, 3, lines, edit rng)
    misses = every_prickle.filter_map(line => {
      var other = copy skipped
      if other.say(name, line).starts_with("> ") { other.miss_after_beat(stood) } else { none }
    })

    best = misses.min() else panic("there's always something to prickle")
    var aimed = copy skipped, unprickled = copy skipped
    unprickled.choices.set(name, Choice { jab_victim: skipped.choice_of(name).jab_victim })
    reply = aimed.say(name, "p {rival}")
    if unprickled.miss_after_beat(stood) is some(miss) and miss < best {
      expect reply == "Any prickle from here would pull the hand away from {rival}."
      expect names.all(player => aimed.choice_of(player) == skipped.choice_of(player))
      refused += 1
    } else {
      expect reply.ends_with(", to drag the hand toward {rival}.")
      expect aimed.miss_after_beat(stood) == best
      if skipped.miss_after_beat(stood) is some(miss) { expect best <= miss }
      accepted += 1
    }
  }

  (accepted, refused)
}

test "if no rival acts, nothing would have left the hand nearer than a prickle at a rival does" {
  audits = seeds.map(seed => audit_aims(seed))
  expect audits.sum(((accepted, _)) => accepted) >= 20 * seeds.size
  expect audits.sum(((_, refused)) => refused) >= 10
}

// ---- Secrecy ------------------------------------------------------------------------------------

test "the order in which people type makes no difference to any bulletin" (
  seed: Int,
  beats: List<(Heading, Heading, Guest)>,
) {
  var quick = racing_party(["ann", "ben", "cat"], seed), slow = copy quick
  for (move, prickle, rival) in beats {
    lines: List<(Text, Text)> = [
      ("ann", move.name),
      ("ben", "prickle {prickle.name}"),
      ("cat", "prickle {rival.name}"),
    ]
    for (name, line) in lines { _ = quick.say(name, line) }
    for (name, line) in lines.reversed() { _ = slow.say(name, line) }
    expect quick.end_beat() == slow.end_beat()
    for name in quick.people { expect quick.outlook(name) == slow.outlook(name) }
  }
}

test "an order changes nothing that anyone can see or that a computer tingle does" (
  seed: Int,
  heading: Heading,
) {
  var told = racing_party(["ann", "ben"], seed), untold = copy told
  _ = told.say("ann", "prickle {heading.name}")
  expect told.outlook("ben") == untold.outlook("ben")

  _ = told.end_beat()
  _ = untold.end_beat()
  for bot in bots_in(told.current_race()) {
    expect told.current_race().entrant(bot.title) == untold.current_race().entrant(bot.title)
  }
}

test "no reply during a beat depends on the others' orders" (seed: Int, secret: Command) {
  var told = racing_party(["ann", "ben", "cat"], seed), untold = copy told
  _ = told.say("ann", "prickle up")
  _ = told.answer("cat", secret)
  for line in [
    "map", "help", "eh", "up", "left", "down", "p", "p u u", "p ann", "p zed", "j", "stay",
  ] {
    expect told.say("ben", line) == untold.say("ben", line)
  }

  expect told.join("dan") == untold.join("dan")
}

test "the reply to a jab, or to a prickle at a rival, shows nothing of that rival's order or jab" {
  var told = party_before_the_warning()
  _ = told.play_lines(["s", "s", "u", "s"])
  var untold = copy told
  expect told.say("Ann", each("u", "r", "p", "j cy")).starts_with("> ")
  for line in ["p ann", "j", "p cy", "j ann", "j cy", "p ann", "map"] {
    expect told.say("Bo", line) == untold.say("Bo", line)
  }

  expect told.join("Ed") == untold.join("Ed")
}

test "a forecast shows nothing of the victim's move, or of a rival's prickle or jab" {
  var party = party_in_the_balance()
  (rival, line): (Str, Str) = each(("Cy", "l"), ("Bo", "p u"), ("Cy", "j an"))
  _ = party.play_lines(["s", "p d", "p u", "s"])  // This opens the instep, and keeps the tie.
  forecast = party.say("Di", "j cy")
  expect forecast.ends_with(" outside of ankle.")
  expect party.say(rival, line).starts_with("> ")
  expect party.say("Di", "j cy") == forecast
  expect not party.end_beat().lines.join("\n").contains("outside of ankle")
}

test "a prickle at a rival is kept secret until the beat ends, and then everyone hears of it" {
  var party = racing_party(["Mina", "Bo"])
  expect party.say("Bo", "p mi").ends_with(", to drag the hand toward Mina.")
  expect not party.outlook("Mina").join("").contains("aims")
  expect party.end_beat().lines.has("Bo aims at Mina.")
}

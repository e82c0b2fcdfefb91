import ./choice { Choice, Order, choices_from }
import ./leg { heel }
import ./race { Obstacle }

expect list_names(["Mina"]) == "Mina"
expect list_names(["Mina", "Bo"]) == "Mina and Bo"
expect list_names(["A", "B", "C", "D"]) == "A, B, C and D"
expect list_names(["A", "B", "C", "D", "E"]) == "A, B, C and 2 others"

expect slap_line(Slap { at: heel, victims: [] }) == "SLAP on heel! It goes numb. Missed!"

expect slap_line(Slap { at: Patch { level: 5, side: :back }, victims: ["Mina", "Bo"] })
  == "SLAP on back of knee! It goes numb. Mina and Bo drop to the heel."

const arch = Patch { level: 1, side: :inside }
const instep = Patch { level: 1, side: :front }

// Mina starts in the big toe, and Bo in the second.
fn race_after(beats: [(Order, Order)], tempo: Int = 4) -> Race {
  var race = Race.new(tempo, :back)
  race.enter("Mina")
  race.enter("Bo")
  for (mina, bo) in beats {
    _ = race.play_beat(choices_from([("Mina", mina), ("Bo", bo)]))
  }

  race
}

fn advice_for_mina(race: Race) -> Text { outlook(race, race.tingles[0])[1] }

test "a bulletin says where the hand is drifting, and who is there" {
  expect hand_line(race_after([])) == "Hand at rest."
  race = race_after([(:prickle(arch), :prickle(arch)), (:move(:up), :move(:up))])
  expect hand_line(race) == "Hand drifting toward arch. Mina is at arch."
  expect outlook(race, race.tingles[0])
    == ["Bo (1) second toe.", "You (1) arch. No way open. Slap in 2. Jabs: 1."]
}

test "a warning says whether there's a way out" {
  trapped = race_after([
    (:prickle(arch), :prickle(arch)),
    (:move(:up), :prickle(arch)),
    (:move(:up), :prickle(arch)),
  ])
  expect hand_line(trapped) == "HAND RAISED over arch! Mina is at arch."
  expect advice_for_mina(trapped) == "You (1) arch. NO WAY OUT. Brace yourself. Jabs: 1."

  free = race_after([
    (:prickle(arch), :prickle(arch)),
    (:move(:up), :prickle(arch)),
    (:move(:up), :prickle(instep)),
  ])
  expect advice_for_mina(free) == "You (1) arch. MOVE! Way out: right. Jabs: 1."
}

test "a way that leads under the hand isn't offered" {
  race = race_after([(:prickle(arch), :prickle(arch))], tempo: 2)
  expect advice_for_mina(race) == "You (1) big toe. Open: left, right. DON'T go up! Jabs: 1."
}

test "an obstacle overhead is named" {
  var race = Race.new(4, :back, [Obstacle { at: arch, name: "a pebble" }])
  race.enter("Mina")
  expect outlook(race, race.tingles[0])
    == ["You (0) big toe. Above: a pebble. Open: left, right. Slap in 4. Jabs: 1."]
}

expect score_line(Map.of_pairs([("Bo", 1), ("Mina", 2)])) == "Most wins: Mina 2, Bo 1."

test "a slap that's due somewhere else is announced" {
  race = race_after([(:move(:up), :prickle(instep))], tempo: 2)
  expect advice_for_mina(race) == "You (0) big toe. Open: left, right. Slap now. Jabs: 1."
}

// These tingles start in the big toe, the second, the middle, the little, and round again.
fn race_of(names: [Str]) -> Race {
  var race = Race.new(1000, :back)
  for name in names { race.enter(name) }
  race
}

// Each of the leaders prickles and climbs a level, and the followers climb with them.
fn climb(edit race: Race, leaders: [Str], followers: [Str] = []) {
  var prickles = Choices.new(), moves = Choices.new()
  for name in leaders {
    above = race.entrant(name).at.toward(:up) else panic("it's at the hip")
    prickles.set(name, Choice { order: :prickle(above) })
  }

  for name in leaders + followers { moves.set(name, Choice { order: :move(:up) }) }
  _ = race.play_beat(prickles)
  _ = race.play_beat(moves)
}

test "the outlook names three rivals, by height and then by flesh woken" {
  var race = race_of(["A", "B", "C", "D", "E"])
  climb(edit race, ["E", "D"], followers: ["A"])
  climb(edit race, ["D"])
  expect outlook(race, race.entrant("B"))[0] == "D (2) back of ankle. E (1) arch. A (0) arch."
}

test "the finish names the winners, and the others in a dead heat" {
  (leaders, followers, line): (List<Str>, List<Str>, Str) = each(
    (["C"], [], "C reaches the hip and WINS!"),
    (["E"], ["A"], "A and E reach the hip together!\nE WINS, with 9 patches woken."),
    (["B", "E"], ["A"], "A, B and E reach the hip together!\nB and E WIN, with 9 patches woken."),
  )
  var race = race_of(["A", "B", "C", "D", "E"])
  for _ in 0..hip { climb(edit race, leaders, followers) }
  expect finish_line(race) == line
}

test "a bulletin tells of three aims at most, and doesn't show who typed first" {
  var choices = Choices.new()
  for name in ["E", "D", "C", "B"] {
    choices.set(name, Choice { order: :prickle(arch), aims_at: "A" })
  }

  expect aim_news(race_of(["A", "B", "C", "D", "E"]), choices)
    == ["B aims at A. C aims at A. D aims at A."]
}

expect score_line(Map.of_pairs([("A", 1), ("B", 2), ("C", 3), ("D", 4), ("E", 5)]))
  == "Most wins: E 5, D 4, C 3, B 2."

test "a bulletin tells of three jabs at most, and doesn't show who typed first" {
  var race = race_of(["A", "B", "C", "D", "E"])
  climb(edit race, ["A"])
  expect jab_news(race, Choices.new()).is_empty()
  expect jab_news(race, choices_from(jabs: [("E", "A"), ("D", "A"), ("C", "A"), ("B", "A")]))
    == ["B jabs A. C jabs A. D jabs A."]
}

test "a slap that scores names the scorers, and shortens a crowd" {
  (scorers, ending): (List<Text>, Str) = each(
    (["Bo"], "Hit for Bo."),
    (["Bo", "Cy"], "Hit for Bo and Cy."),
    (["A", "B", "C", "D", "E"], "Hit for A, B, C and 2 others."),
  )
  expect slap_line(Slap { at: arch, victims: ["Ann"], scorers })
    == "SLAP on arch! It goes numb. Ann drops to the heel. {ending}"
}

expect position(Tingle { name: "Bo", at: heel, woken: 5, hits: 2 }) == "(5, 2 hits) heel"

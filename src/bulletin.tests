import ./leg { heel }
import ./race { Obstacle, Order }

expect list_names(["Mina"]) == "Mina"
expect list_names(["Mina", "Bo"]) == "Mina and Bo"
expect list_names(["A", "B", "C", "D"]) == "A, B, C and D"
expect list_names(["A", "B", "C", "D", "E"]) == "A, B, C and 2 others"

expect slap_line(Slap { at: heel, victims: [] }) == "SLAP on heel! It goes numb. Missed!"

expect slap_line(Slap { at: Patch { level: 5, side: :back }, victims: ["Mina", "Bo"] })
  == "SLAP on back of knee! It goes numb. Mina and Bo drop to the heel."

const arch = Patch { level: 1, side: :inside }
const instep = Patch { level: 1, side: :front }

// Mina starts in the big toe, and Bo in the second.
fn race_after(beats: [(Order, Order)], tempo: Int = 4) -> Race {
  var race = Race.new(tempo, :back)
  race.enter("Mina")
  race.enter("Bo")
  for (mina, bo) in beats {
    _ = race.play_beat(Map.of_pairs([("Mina", mina), ("Bo", bo)]))
  }

  race
}

fn advice_for_mina(race: Race) -> Text { outlook(race, race.tingles[0])[1] }

test "a bulletin says where the hand is drifting, and who is there" {
  expect hand_line(race_after([])) == "Hand at rest."
  race = race_after([(:prickle(arch), :prickle(arch)), (:move(:up), :move(:up))])
  expect hand_line(race) == "Hand drifting toward arch. Mina is at arch."
  expect outlook(race, race.tingles[0])
    == ["Bo (1) second toe.", "You (1) arch. No way open. Slap in 2."]
}

test "a warning says whether there's a way out" {
  trapped = race_after([
    (:prickle(arch), :prickle(arch)),
    (:move(:up), :prickle(arch)),
    (:move(:up), :prickle(arch)),
  ])
  expect hand_line(trapped) == "HAND RAISED over arch! Mina is at arch."
  expect advice_for_mina(trapped) == "You (1) arch. NO WAY OUT. Brace yourself."

  free = race_after([
    (:prickle(arch), :prickle(arch)),
    (:move(:up), :prickle(arch)),
    (:move(:up), :prickle(instep)),
  ])
  expect advice_for_mina(free) == "You (1) arch. MOVE! Way out: right."
}

test "a way that leads under the hand isn't offered" {
  race = race_after([(:prickle(arch), :prickle(arch))], tempo: 2)
  expect advice_for_mina(race) == "You (1) big toe. Open: left, right. DON'T go up!"
}

test "an obstacle overhead is named" {
  var race = Race.new(4, :back, [Obstacle { at: arch, name: "a pebble" }])
  race.enter("Mina")
  expect outlook(race, race.tingles[0])
    == ["You (0) big toe. Above: a pebble. Open: left, right. Slap in 4."]
}

expect score_line(Map.of_pairs([("Bo", 1), ("Mina", 2)])) == "Most wins: Mina 2, Bo 1."

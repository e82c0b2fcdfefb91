import ./choice { Order, choices_from }
import ./leg { Level, Side }
import ./occasion
import ./race { Obstacle }

fn at(level: Level, side: Side) -> Patch { Patch { level, side } }

test "the first prickle goes on the rival, or as near as it can reach" {
  race = Race.new(4, :back)
  expect best_prickle(race, at(4, :back), at(5, :inside)) == at(5, :inside)
  expect best_prickle(race, at(1, :back), at(8, :back)) == at(3, :back)
}

test "a later prickle overshoots, to pull the average onto the rival" {
  var race = Race.new(4, :back)
  race.enter("Mina")
  _ = race.play_beat(choices_from([("Mina", Order.prickle(at(1, :inside)))]))
  prickle = best_prickle(race, at(3, :inside), at(3, :inside))
  expect prickle == at(4, :inside)
  expect race.drift([prickle]) == at(3, :inside)
}

test "there's something to prickle from anywhere, at every occasion" {
  race = Race.new(4, :back, occasion.for_race(each(0..occasion.all.size)).obstacles)
  for from in leg.all_patches() {
    expect race.can_prickle(from, best_prickle(race, from, leg.heel))
  }
}

test "of two prickles that are as good, it takes the one that opens no path" {
  woken = each(at(1, :inside), at(1, :outside))
  var race = Race.new(2, :back, [Obstacle { at: at(1, :front), name: "a pebble" }])
  race.enter("Mina")
  race.enter("Bo")
  _ = race.play_beat(choices_from([("Bo", Order.prickle(woken))]))
  expect best_prickle(race, at(0, :front), at(0, :front)) == woken
}

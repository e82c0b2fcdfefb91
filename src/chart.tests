import ./choice { Order, choices_from }
import ./occasion

test "the map shows the tingles, the flesh, the obstacles and the hand" {
  var race = Race.new(3, :back, occasion.for_race(0).obstacles)
  race.enter("Mina")
  race.enter("Bo")
  instep = Order.prickle(Patch { level: 1, side: :front })
  _ = race.play_beat(choices_from([("Bo", instep)]))
  expect draw(race, race.entrant("Mina")).lines()[9] == "foot         .      (o)      .       ."

  _ = race.play_beat(choices_from([("Bo", Order.move(:up))]))
  expect draw(race, race.entrant("Mina")) == """
               inside  front   outside back
    hip          .       .       .       .
    high thigh   .       .       .       .
    mid thigh    .       .       .       #
    low thigh    .       .       .       .
    knee         .       #       .       .
    calf         .       .       #       .
    shin         .       .       .       .
    ankle        #       .       .       .
    foot         .      !*!      .       .     Bo
    toes         @       o       o       o
    {key}
    """
}

test "rivals on a level are named from left to right" {
  var race = Race.new(4, :back)
  for name in ["Mina", "Bo", "Cy", "Di", "Ed"] { race.enter(name) }
  expect draw(race, race.entrant("Cy")).lines()[10]
    == "toes         *       *       @       *     Mina, Ed, Bo and Di"
}

// What the game says to a typed line. It's given only the race and the typist's own choice, so it
// has nobody else's to give away. Each kind of line has its rule, as a spec function, below it.
import ./aiming
import ./bulletin
import ./chart
import ./choice { Choice, no_choice }
import ./command { Command, Direction }
import ./leg { Patch }
import ./race { Race, Tingle }

// With no new choice, the player's earlier one for this beat still stands.
pub data Answer { reply: Text, new_choice: Choice? = none }

fn refusal(take reason: Text) -> Answer { Answer { reply: reason } }

// Answers a line that's typed between races, or that needs no race. One that wasn't understood is
// none.
pub fn without_race(typed: Command?) -> Answer {
  claim is_right_without_race(result, typed)

  match typed {
    some(:go(_) | :prickle(_) | :aim_at(_) | :jab(_) | :map) =>
      refusal("Not yet! The race hasn't started.")
    some(:stay) => Answer { reply: "> Staying put.", new_choice: no_choice }
    some(:help) => Answer { reply: command.help }
    some(:quit) => Answer { reply: "You fizzle out. Goodbye." }
    none => refusal("Eh? Try: up, left, right, prickle up, map, help.")
  }
}

// `stay` takes back both the order and the jab, and no other line changes either.
pub spec fn is_right_without_race(answer: Answer, typed: Command?) -> Bool {
  if typed is some(:stay) { answer.new_choice == no_choice } else { answer.new_choice is none }
}

// `choice` is what the player has chosen so far in this beat.
pub fn in_race(race: Race, you: Tingle, choice: Choice, typed: Command?) -> Answer {
  claim is_right_in_race(result, race, you, choice, typed)

  match typed {
    some(:go(direction)) => go(race, you, choice, direction)
    some(:prickle(route)) => prickle(race, you, choice, route)
    some(:aim_at(whom)) => aim_at(race, you, choice, whom)
    some(:jab(whom)) => jab(race, you, choice, whom)
    some(:map) => Answer { reply: chart.draw(race, you) }
    some(:stay | :help | :quit) | none => without_race(typed)
  }
}

pub spec fn is_right_in_race(
  answer: Answer,
  race: Race,
  you: Tingle,
  choice: Choice,
  typed: Command?,
) -> Bool {
  match typed {
    some(:go(direction)) => is_right_for_move(answer, race, you, choice, direction)
    some(:prickle(route)) => is_right_for_prickle(answer, race, you, choice, route)
    some(:aim_at(whom)) => is_right_for_aim(answer, race, you, choice, whom)
    some(:jab(whom)) => is_right_for_jab(answer, race, you, choice, whom)
    else => is_right_without_race(answer, typed)
  }
}

fn go(race: Race, you: Tingle, choice: Choice, direction: Direction) -> Answer {
  claim is_right_for_move(result, race, you, choice, direction)

  :along(way) = direction else return refusal("Tingles can't go down. That takes a slap.")
  if you.at.toward(way) is some(patch) and refusal_if_blocked(race, patch) is some(blocked) {
    return blocked
  }

  next = race.step(you.at, way) else return refusal("That way is numb. First: prickle {way.name}")
  Answer { reply: "> Moving to {next.name()}.", new_choice: choice.with_order(:move(way)) }
}

// A move is taken just if it can be made, and the reply says where it leads.
spec fn is_right_for_move(
  answer: Answer,
  race: Race,
  you: Tingle,
  choice: Choice,
  direction: Direction,
) -> Bool {
  if direction is :along(way) and race.step(you.at, way) is some(next) {
    answer.new_choice == Choice { order: :move(way), jab_victim: choice.jab_victim }
      and answer.reply == "> Moving to {next.name()}."
  } else {
    answer.new_choice is none
  }
}

fn prickle(race: Race, you: Tingle, choice: Choice, route: [Direction]) -> Answer {
  claim is_right_for_prickle(result, race, you, choice, route)

  off_the_leg = "You can only prickle from the foot to the hip."
  target = command.follow(you.at, route) else return refusal(off_the_leg)
  if refusal_if_blocked(race, target) is some(blocked) { return blocked }
  if not race.can_prickle(you.at, target) { return refusal(off_the_leg) }
  Answer { reply: "> Prickling {target.name()}.", new_choice: choice.with_order(:prickle(target)) }
}

// A prickle is taken just if its route leads to a patch that can be prickled, which the reply
// names.
spec fn is_right_for_prickle(
  answer: Answer,
  race: Race,
  you: Tingle,
  choice: Choice,
  route: [Direction],
) -> Bool {
  if command.follow(you.at, route) is some(target) and race.can_prickle(you.at, target) {
    answer.new_choice == Choice { order: :prickle(target), jab_victim: choice.jab_victim }
      and answer.reply == "> Prickling {target.name()}."
  } else {
    answer.new_choice is none
  }
}

fn aim_at(race: Race, you: Tingle, choice: Choice, whom: Str) -> Answer {
  claim is_right_for_aim(result, race, you, choice, whom)

  rival = find_rival(race, you, whom)
    else return refusal("Prickle where? Give a direction, or one rival's name.")
  victim_at = race.victim_at(choice)
  target = aiming.best_prickle(race, you.at, rival.at, victim_at)
  if aiming.pulls_away(race, victim_at, target, rival.at) {
    return refusal("Any prickle from here would pull the hand away from {rival.name}.")
  }

  Answer {
    reply: "> Prickling {target.name()}, to drag the hand toward {rival.name}.",
    new_choice: choice.with_order(:prickle(target), aims_at: rival.name),
  }
}

// An aim at a rival is taken unless it could only pull the hand away. It becomes the best prickle,
// and the reply names its patch. This goes by the forecast, which `Party.play_beat` shows to come
// true if no rival acts.
spec fn is_right_for_aim(
  answer: Answer,
  race: Race,
  you: Tingle,
  choice: Choice,
  whom: Str,
) -> Bool {
  victim_at = race.victim_at(choice)
  if find_rival(race, you, whom) is some(rival)
      and not can_only_pull_away(race, you, victim_at, rival.at) {
    answer.new_choice?.order is some(:prickle(target))
      and answer.new_choice
        == Choice { order: :prickle(target), aims_at: rival.name, jab_victim: choice.jab_victim }
      and rival.name != you.name
      and race.can_prickle(you.at, target)
      and is_best_prickle(race, you, victim_at, target, rival.at)
      and answer.reply == "> Prickling {target.name()}, to drag the hand toward {rival.name}."
  } else {
    answer.new_choice is none
  }
}

// Every prickle within reach would leave the hand further from the goal than none would.
spec fn can_only_pull_away(race: Race, you: Tingle, victim_at: Patch?, goal: Patch) -> Bool {
  every patch: Patch {
    if race.can_prickle(you.at, patch) {
      is_nearer(race.forecast(victim_at, none), race.forecast(victim_at, :prickle(patch)), goal)
    }
  }
}

// Neither another prickle nor none at all would leave the hand nearer to the goal than this one.
spec fn is_best_prickle(
  race: Race,
  you: Tingle,
  victim_at: Patch?,
  target: Patch,
  goal: Patch,
) -> Bool {
  hand = race.forecast(victim_at, :prickle(target))
  not is_nearer(race.forecast(victim_at, none), hand, goal) and every patch: Patch {
    if race.can_prickle(you.at, patch) {
      not is_nearer(race.forecast(victim_at, :prickle(patch)), hand, goal)
    }
  }
}

// A hand that's at rest is neither nearer nor further than another.
spec fn is_nearer(hand: Patch?, other: Patch?, goal: Patch) -> Bool {
  hand is some(here) and other is some(there) and here.steps_to(goal) < there.steps_to(goal)
}

fn jab(race: Race, you: Tingle, choice: Choice, whom: Text?) -> Answer {
  claim is_right_for_jab(result, race, you, choice, whom)

  if you.jabs == 0 { return refusal("No jab left. Wake more flesh.") }
  victim = pick_victim(race, you, whom) else return refusal("Jab whom? Give one rival's name.")
  if not you.can_jab(victim) {
    return refusal("{victim.name} is in the toes, out of reach.")
  }

  // This goes by where the victim stands, since where the jab will strike would show their order.
  forecast = race.forecast(victim.at, choice.order) else panic("one jab is enough to aim at")
  Answer {
    reply: "> Jabbing {victim.name}. That would pull the hand to {forecast.name()}.",
    new_choice: choice.with_jab(victim.name),
  }
}

// A jab is taken just if the player has one in hand, and picks out a rival who is above the toes.
// It leaves their order as it was, and the reply has the forecast.
spec fn is_right_for_jab(
  answer: Answer,
  race: Race,
  you: Tingle,
  choice: Choice,
  whom: Text?,
) -> Bool {
  if pick_victim(race, you, whom) is some(victim) and you.jabs >= 1 and victim.at.level > 0 {
    answer.new_choice == Choice { ..choice, jab_victim: victim.name }
      and race.forecast(victim.at, choice.order) is some(patch)
      and answer.reply == "> Jabbing {victim.name}. That would pull the hand to {patch.name()}."
  } else {
    answer.new_choice is none
  }
}

fn pick_victim(race: Race, you: Tingle, whom: Text?) -> Tingle? {
  claim if result is some(victim) { race.tingles.has(victim) and victim.name != you.name }

  if whom is some(start) { return find_rival(race, you, start) }
  bulletin.standings(race, you.name).first()
}

// `whom` is a name, or the start of just one rival's, in lower case.
fn find_rival(race: Race, you: Tingle, whom: Str) -> Tingle? {
  rivals = race.tingles.filter(
    rival => rival.name != you.name and rival.name.lower_ascii().starts_with(whom)
  )
  rivals.first_where(rival => rivals.size == 1 or rival.name.size == whom.size)
}

fn refusal_if_blocked(race: Race, patch: Patch) -> Answer? {
  obstacle = try race.obstacle_at(patch)
  refusal("The {patch.name()} is blocked by {obstacle.name}. Go round.")
}

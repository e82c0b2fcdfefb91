import ./choice { Choices, Order }
import ./occasion

fn is_legal(race: Race, from: Patch, order: Order) -> Bool {
  match order {
    :move(way) => race.step(from, way) is some(next) and race.warning != next
    :prickle(target) => race.can_prickle(from, target)
  }
}

data Tally {
  beats: Int = 0,
  drops: Int = 0,
  dodges: Int = 0,
  winners: List<Text> = [],
  jabbers: List<Text> = [],
  scorers: List<Text> = [],
}

// Has the computer tingles race each other, and checks each of their orders and jabs.
fn Tally.add_race(edit self, races_run: Size, seed: Int) {
  setting = occasion.for_race(races_run)
  var race = Race.new(setting.tempo, :back, setting.obstacles), rng = random.new(seed)
  for bot in rng.sample(Bot.all, Bot.all.size) { race.enter(bot.title) }
  while race.winners().is_empty() {
    expect race.beats_played < 200
    var choices = Choices.new()
    for bot in Bot.all {
      choice = bot.choose(race, edit rng)
      choices.set(bot.title, choice)
      if choice.order is some(order) { expect is_legal(race, race.entrant(bot.title).at, order) }
      if choice.jab_victim is some(victim) {
        expect race.jabbed_by(race.entrant(bot.title), choices)?.name == victim
        @jabbers.push(bot.title)
      }
    }

    @dodges += race.tingles.count(
      tingle => race.warning == tingle.at and choices.order_of(tingle.name) is some(:move(_))
    )
    if race.play_beat(choices) is some(slap) {
      @drops += slap.victims.size
      @scorers.extend(slap.scorers)
    }
  }

  @beats += race.beats_played
  @winners.extend(race.winners().map(winner => winner.name))
}

test "computer tingles give only legal orders, and finish" (races_run: u8, seed: Int) {
  var tally = Tally {}
  tally.add_race(races_run, seed)
}

test "every occasion makes a short race with some drops and dodges, that any of them can win" {
  races_run = each(0..occasion.all.size)
  var tally = Tally {}
  for seed in 0..40 { tally.add_race(races_run, seed) }

  expect 18 <= tally.beats / 40 <= 30
  expect tally.drops >= 20 and tally.dodges >= 20
  expect Bot.all.all(bot => tally.winners.has(bot.title))
}

test "they all jab and score, and Needles jabs the most" {
  races_run = each(0..occasion.all.size)
  var tally = Tally {}
  for seed in 0..40 { tally.add_race(races_run, seed) }

  expect Bot.all.all(bot => tally.scorers.has(bot.title))
  jabs = Bot.all.map(bot => tally.jabbers.count(name => name == bot.title))
  expect jabs[Int(Bot.needles)] > max(jabs[Int(Bot.pins)], jabs[Int(Bot.fizz)])
}

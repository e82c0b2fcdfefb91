// One race after another, for whoever is connected. The party collects orders during a beat, and
// says what to tell everyone when the beat ends. It knows nothing of sockets or clocks.
import random
import ./bot { Bot }
import ./bulletin
import ./chart
import ./command { Direction }
import ./leg { Patch, Side }
import ./occasion
import ./race { Plan, Race }
import ./tug

const gathering_beats = 5
const places = 4  // Computer tingles bring a smaller field up to this.

type Phase = gathering(beats_left: Int) | racing(Race)

pub type Party {
  pub readonly people: List<Text> = [],
  phase: Phase = :gathering(gathering_beats),
  plans: Map<Text, Plan> = Map(),  // For the coming beat. They're secret until it ends.
  races_run: Size = 0,
  wins: Map<Text, Int> = Map(),
  announced: List<Text> = [],  // Who was here at the last beat.
  rng: random.Rng,
}

pub fn Party.new(seed: Int) -> Party { Party { rng: random.new(seed) } }

pub fn Party.is_name_free(self, name: Str) -> Bool {
  not command.is_reserved(name)
    and not Bot.all.any(bot => bot.title.equals_no_case_ascii(name))
    and not @people.any(other => other.equals_no_case_ascii(name))
}

// Returns what to tell the newcomer.
pub fn Party.join(edit self, name: Str) -> Text {
  require @is_name_free(name)

  @people.push(name)
  introduction = occasion.for_race(@races_run).introduction().join("\n")
  :racing(race) = edit @phase else return introduction
  race.enter(name)
  fill_places(edit race)
  "{introduction}\nThe race is on! Catch up along the others' paths."
}

pub fn Party.leave(edit self, name: Str) {
  @people.retain(other => other != name)
  @plans.swap_remove(name)
  @wins.swap_remove(name)
  if @people.is_empty() {
    self = Party { rng: @rng }  // The next person to arrive starts afresh, at the wedding.
  } else if edit @phase is :racing(race) {
    race.withdraw(name)
    fill_places(edit race)
  }
}

fn bots_in(race: Race) -> List<Bot> {
  Bot.all.filter(bot => race.tingles.any(tingle => tingle.name == bot.title))
}

// Adds computer tingles to empty places, or has the hindmost make way for a newcomer.
fn fill_places(edit race: Race) {
  for bot in Bot.all {
    if race.tingles.size < places and not bots_in(race).has(bot) { race.enter(bot.title) }
  }

  if race.tingles.size <= places { return }
  hindmost = bots_in(race).min_by(bot => race.entrant(bot.title).at.level) else return
  race.withdraw(hindmost.title)
}

// Why an order wasn't taken. The player's earlier order for this beat, if any, still stands.
pub data Refusal { message: Text }

fn Party.current_race(self) -> read Race {
  :racing(race) = @phase else fail Refusal { message: "Not yet! The race hasn't started." }
  race
}

// This and the other orders return what to tell the player.
pub fn Party.go(edit self, name: Str, direction: Direction) -> Text {
  race = @current_race()
  :along(way) = direction else fail Refusal { message: "Tingles can't go down. That takes a slap." }
  from = race.entrant(name).at
  if from.toward(way) is some(patch) { refuse_obstacle(race, patch) }
  next = race.step(from, way)
    else fail Refusal { message: "That way is numb. First: prickle {way.name}" }
  @plans[name] = Plan { order: :move(way) }
  "> Moving to {next.name()}."
}

pub fn Party.prickle(edit self, name: Str, route: [Direction]) -> Text {
  race = @current_race()
  from = race.entrant(name).at
  off_the_leg = Refusal { message: "You can only prickle from the foot to the hip." }
  target = command.follow(from, route) else fail off_the_leg
  refuse_obstacle(race, target)
  if not race.can_prickle(from, target) { fail off_the_leg }
  @plans[name] = Plan { order: :prickle(target) }
  "> Prickling {target.name()}."
}

// `typed` is a name, or the start of just one rival's.
pub fn Party.tug(edit self, name: Str, typed: Str) -> Text {
  race = @current_race()
  rivals =
    race.tingles.filter(rival => rival.name != name and rival.name.lower_ascii().starts_with(typed))
  victim = rivals.first_where(rival => rivals.size == 1 or rival.name.size == typed.size)
    else fail Refusal { message: "Prickle where? Give a direction, or one rival's name." }
  target = tug.best_prickle(race, race.entrant(name).at, victim.at)
  reply = "> Prickling {target.name()}, to drag the hand toward {victim.name}."
  @plans[name] = Plan { order: :prickle(target), victim: victim.name }
  reply
}

fn refuse_obstacle(race: Race, patch: Patch) {
  obstacle = race.obstacle_at(patch) else return
  fail Refusal { message: "The {patch.name()} is blocked by {obstacle.name}. Go round." }
}

pub fn Party.stay(edit self, name: Str) -> Text {
  @plans.swap_remove(name)
  "> Staying put."
}

pub fn Party.map(self, name: Str) -> Text {
  race = @current_race()
  chart.draw(race, race.entrant(name))
}

// Ends the beat, and returns the lines that everyone is to be told.
pub fn Party.end_beat(edit self) -> List<Text> {
  if @people.is_empty() { return [] }
  comings_and_goings = bulletin.comings_and_goings(replace(edit @announced, @people), @people)
  news = match @phase {
    :gathering(0) => @start_race()
    :gathering(beats_left) => @count_down(beats_left)
    :racing(_) => @play_beat()
  }

  comings_and_goings + news
}

// Players were told of their first occasion as they joined.
fn Party.count_down(edit self, beats_left: Int) -> List<Text> {
  @phase = :gathering(beats_left - 1)
  count = "Race in {beats_left}..."
  if beats_left < gathering_beats or @races_run == 0 { return [count] }
  occasion.for_race(@races_run).introduction() + [count]
}

fn Party.start_race(edit self) -> List<Text> {
  setting = occasion.for_race(@races_run)
  hand_side = Side.all[@rng.below(Side.all.size)]
  var race = Race.new(setting.tempo, hand_side, setting.obstacles), names = copy @people
  for bot in @rng.sample(Bot.all, max(places - names.size, 0)) { names.push(bot.title) }
  @rng.shuffle(edit names)
  for name in names { race.enter(name) }
  @phase = :racing(race)
  ["", "GO!"]
}

fn Party.play_beat(edit self) -> List<Text> {
  :racing(race) = edit @phase else panic("no race is on")
  var plans = replace(edit @plans, Map())
  for bot in bots_in(race) {
    if bot.plan(race, edit @rng) is some(plan) { plans[bot.title] = plan }
  }

  gossip = bulletin.gossip(race, plans)
  slap = race.play_beat(Map.of_pairs(plans.map((name, plan) => (name, plan.order))))

  var lines: List<Text> = ["", "-- beat {race.beats_played} --"]
  if slap is some(landed) { lines.push(bulletin.slap_line(landed)) }
  if race.winners().is_empty() { return lines + gossip + [bulletin.hand_line(race)] }

  lines.push(bulletin.finish_line(race))
  lines.push(occasion.for_race(@races_run).ending)
  for winner in race.winners() { @wins.increment(winner.name) }
  lines.push(bulletin.score_line(@wins))
  @races_run += 1
  @phase = :gathering(gathering_beats)
  lines
}

// The lines that end one person's bulletin.
pub fn Party.outlook(self, name: Str) -> List<Text> {
  :racing(race) = @phase else return []
  bulletin.outlook(race, race.entrant(name))
}

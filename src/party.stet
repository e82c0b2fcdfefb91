// One race after another, for whoever is connected. The party collects orders during a beat, and
// says what to tell everyone when the beat ends. It knows nothing of sockets or clocks.
import random
import ./bulletin
import ./command { Direction }
import ./leg { Side }
import ./race { Order, Race }

const gathering_beats = 5

type Phase = gathering(beats_left: Int) | racing(Race)

pub type Party {
  pub readonly people: List<Text> = [],
  phase: Phase = :gathering(gathering_beats),
  orders: Map<Text, Order> = Map(),  // For the coming beat. They're secret until it ends.
  rng: random.Rng,
}

pub fn Party.new(seed: Int) -> Party { Party { rng: random.new(seed) } }

pub fn Party.is_name_free(self, name: Str) -> Bool {
  not @people.any(other => other.equals_no_case_ascii(name))
}

// Returns what to tell the newcomer.
pub fn Party.join(edit self, name: Str) -> Text {
  require @is_name_free(name)

  @people.push(name)
  :racing(race) = edit @phase else return "The race starts in a moment."
  race.enter(name)
  "The race is on! Catch up along the others' paths."
}

pub fn Party.leave(edit self, name: Str) {
  @people.retain(other => other != name)
  @orders.swap_remove(name)
  if edit @phase is :racing(race) { race.withdraw(name) }
  if @people.is_empty() { @phase = :gathering(gathering_beats) }
}

// Why an order wasn't taken. The player's earlier order for this beat, if any, still stands.
pub data Refusal { message: Text }

fn Party.current_race(self) -> read Race {
  :racing(race) = @phase else fail Refusal { message: "Not yet! The race hasn't started." }
  race
}

// This and the other orders return what to tell the player.
pub fn Party.go(edit self, name: Str, direction: Direction) -> Text {
  race = @current_race()
  :along(way) = direction else fail Refusal { message: "Tingles can't go down. That takes a slap." }
  next = race.step(race.entrant(name).at, way)
    else fail Refusal { message: "That way is numb. First: prickle {way.name}" }
  @orders[name] = :move(way)
  "> Moving to {next.name()}."
}

pub fn Party.prickle(edit self, name: Str, route: [Direction]) -> Text {
  race = @current_race()
  from = race.entrant(name).at
  if command.follow(from, route) is some(target) and race.can_prickle(from, target) {
    @orders[name] = :prickle(target)
    return "> Prickling {target.name()}."
  }

  fail Refusal { message: "You can only prickle from the foot to the hip." }
}

pub fn Party.stay(edit self, name: Str) -> Text {
  @orders.swap_remove(name)
  "> Staying put."
}

// Ends the beat, and returns the lines that everyone is to be told.
pub fn Party.end_beat(edit self) -> List<Text> {
  if @people.is_empty() { return [] }
  match @phase {
    :gathering(0) => @start_race()
    :gathering(beats_left) => {
      @phase = :gathering(beats_left - 1)
      ["Race in {beats_left}..."]
    }
    :racing(_) => @play_beat()
  }
}

fn Party.start_race(edit self) -> List<Text> {
  var race = Race.new(4, Side.all[@rng.below(Side.all.size)]), names = copy @people
  @rng.shuffle(edit names)
  for name in names { race.enter(name) }
  @phase = :racing(race)
  ["", "GO!"]
}

fn Party.play_beat(edit self) -> List<Text> {
  :racing(race) = edit @phase else panic("no race is on")
  slap = race.play_beat(replace(edit @orders, Map()))

  var lines: List<Text> = ["", "-- beat {race.beats_played} --"]
  if slap is some(landed) { lines.push(bulletin.slap_line(landed)) }
  if race.winners().is_empty() { return lines + [bulletin.hand_line(race)] }

  lines.push(bulletin.finish_line(race))
  lines.push("The owner leaps up mid-toast!")
  @phase = :gathering(gathering_beats)
  lines
}

// The lines that end one person's bulletin.
pub fn Party.outlook(self, name: Str) -> List<Text> {
  :racing(race) = @phase else return []
  bulletin.outlook(race, race.entrant(name))
}

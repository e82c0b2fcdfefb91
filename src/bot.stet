// The computer tingles. They're given only the Race, so they know no more than the players do.
import random
import ./choice { Choice, Choices, no_choice }
import ./leg { Patch, Way, hip }
import ./race { Race }
import ./aiming

// Each number is a chance, in percent:
// - spite: of aiming at a rival, when one prickle could put the hand in their way
// - caution: of opening a way out before stepping into a dead end
// - daze: of losing a beat
// - fright: of freezing at a warning, when the hand is overhead
// - zeal: of jabbing, when the hand is about to take aim
pub table Bot | title: Str | spite: Int | caution: Int | daze: Int | fright: Int | zeal: Int {
  pins        | "Pins"     | 25         | 5            | 4         | 45          | 30
  needles     | "Needles"  | 95         | 20           | 2         | 25          | 90
  fizz        | "Fizz"     | 50         | 60           | 8         | 25          | 50
}

pub spec fn is_bot(name: Str) -> Bool { name == "Pins" or name == "Needles" or name == "Fizz" }

pub fn bots_in(race: Race) -> List<Bot> { Bot.all.filter(bot => race.has_entrant(bot.title)) }

// What the computer tingles will do in a beat, and the generator as their choices left it.
pub data BotsTurn { choices: Choices, rng: random.Rng }

pub fn turn_of_bots(race: Race, take rng: random.Rng) -> BotsTurn {
  claim every name: Text { is_bot(name) or result.choices.made_by(name) == no_choice }

  var choices = Choices.new()
  for bot in bots_in(race) { choices.set(bot.title, bot.choose(race, edit rng)) }
  BotsTurn { choices, rng }
}

fn Bot.choose(self, race: Race, edit rng: random.Rng) -> Choice {
  proved require race.has_entrant(@title)
  claim never panics
  claim terminates

  var choice = @pick_order(race, edit rng) else Choice {}
  choice.jab_victim = @pick_victim(race, edit rng)
  choice
}

// Returns a choice that has no jab yet, or none to stay put.
fn Bot.pick_order(self, race: Race, edit rng: random.Rng) -> Choice? {
  proved require race.has_entrant(@title)
  claim never panics
  claim terminates

  from = race.entrant(@title).at
  if rng.below(100) < if race.warning == from { @fright } else { @daze } { return none }

  routes = Routes.new(race)
  if race.warning == from and routes.best_exit(from) is some(way) {
    return Choice { order: :move(way) }
  }

  is_last_chance = race.beats_to_warning() == 1
  if is_last_chance and rng.below(100) < @spite and ambush(routes, from, edit rng) is some(choice) {
    return choice
  }

  way = try routes.best_way(from, edit rng)
  next = try from.toward(way)
  if race.warning == next { return prickle_beyond(routes, next, edit rng) }
  if not race.awake.has(next) { return Choice { order: :prickle(next) } }

  is_dead_end = next.level < hip and race.step(next, :up) is none
  if is_dead_end
      and rng.below(100) < @caution
      and prickle_beyond(routes, next, edit rng) is some(choice) {
    return choice
  }

  Choice { order: :move(way) }
}

// Names the highest rival, to be jabbed alongside the order, or returns none. It waits until the
// hand is about to take aim, when the victim has just one move left, and spares anyone on its own
// patch.
fn Bot.pick_victim(self, race: Race, edit rng: random.Rng) -> Text? {
  proved require race.has_entrant(@title)
  claim never panics
  claim terminates

  if race.beats_to_warning() != 1 or rng.below(100) >= @zeal { return none }
  jabber = race.entrant(@title)
  rivals = race.tingles.filter(rival => jabber.can_jab(rival) and rival.at != jabber.at)
  rivals.max_by(rival => rival.at.level)?.name
}

// A prickle that would put the hand where a rival who is level or ahead will want to be next. If
// they've stepped there by the warning they may be trapped, and if they haven't they have to wait.
fn ambush(routes: Routes, from: Patch, edit rng: random.Rng) -> Choice? {
  rivals = routes.race.tingles.filter(rival => rival.at != from and rival.at.level >= from.level)
  for rival in rivals.sorted_by(rival => -rival.at.level) {
    trap = routes.next_patch(rival.at, edit rng) else continue
    target = aiming.best_prickle(routes.race, from, trap)
    if trap != from and routes.race.drift([target]) == trap {
      return Choice { order: :prickle(target), aims_at: rival.name }
    }
  }

  none
}

// Wakes the patch after the next one, unless it's awake already.
fn prickle_beyond(routes: Routes, next: Patch, edit rng: random.Rng) -> Choice? {
  beyond = try routes.next_patch(next, edit rng)
  if routes.race.awake.has(beyond) { none } else { Choice { order: :prickle(beyond) } }
}

// How many beats it takes to get from each patch to the hip. Obstacles are left out.
type Routes { race: read Race, beats: Map<Patch, Int> }
  // This is far more than any route takes, and is only here to rule out an overflow. `Routes.new`
  // says where it comes from.
  claim every _, beats in @beats { 0 <= beats <= 4800 }

spec fn is_clear(race: Race, patch: Patch) -> Bool {
  every obstacle in race.obstacles { obstacle.at != patch }
}

// There's a route from everywhere that a tingle can be.
spec fn Routes.is_complete(self) -> Bool {
  every patch: Patch {
    if is_clear(@race, patch) { @beats.has(patch) }
  }
}

// After one pass over a level, a patch has a route if it can climb straight up, and after two, if
// it has to go round.
spec fn is_found_by(race: Race, patch: Patch, passes: Int) -> Bool {
  can_climb = if patch.toward(:up) is some(above) { is_clear(race, above) }
  is_clear(race, patch) and (passes >= 2 or (passes == 1 and can_climb))
}

// The levels above this one are done, and this one has had this many passes.
spec fn Routes.has_found(self, level: Int, passes: Int) -> Bool {
  every patch: Patch {
    if patch.level >= level
        and is_found_by(@race, patch, if patch.level > level { 2 } else { passes }) {
      @beats.has(patch)
    }
  }
}

spec fn Routes.is_within(self, limit: Int) -> Bool {
  every _, beats in @beats { 0 <= beats <= limit }
}

fn Routes.new(race: Race) -> Routes {
  claim identical(result.race, race) and result.is_complete()

  var routes = Routes { race, beats: Map() }
  patches = leg.all_patches().filter(patch => race.obstacle_at(patch) is none)

  // The limits below only rule out an overflow. Each patch that's visited can raise the longest
  // route by one step, which is 3 beats at most. All that the proof knows of a row is that it has
  // no more than the leg's 40 patches. So a pass adds at most 120, a level's four passes 480, and
  // the ten levels 4800.
  for level in reverse 0..=hip {
    invariant identical(routes.race, race)
    invariant routes.has_found(level, 0) and routes.is_within(480 * (9 - level))

    // A route goes at most three steps round a level before it climbs, and each pass finds one
    // more.
    for pass in 0..4 {
      invariant identical(routes.race, race)
      invariant routes.has_found(level, pass) and routes.is_within(480 * (9 - level) + 120 * pass)

      row = patches.filter(patch => patch.level == level)
      for done, patch in row {
        invariant identical(routes.race, race)
        invariant routes.has_found(level, pass)
          and routes.is_within(480 * (9 - level) + 120 * pass + 3 * done)
        invariant every i in 0..done {
          if is_found_by(race, row[i], pass + 1) { routes.beats.has(row[i]) }
        }

        best = if level == hip {
          0
        } else {
          Way.all.filter_map(way => routes.via(patch, way)).min()
        }

        if best is some(beats) { routes.beats[patch] = beats }
      }
    }
  }

  routes
}

// A step takes one beat, and another to prickle first. Under the hand, there's also a wait.
fn Routes.via(self, from: Patch, way: Way) -> Int? {
  next = try from.toward(way)
  beats = if @race.warning == next { 3 } else if @race.awake.has(next) { 1 } else { 2 }
  beats + try @beats.get(next)
}

fn Routes.best_way(self, from: Patch, edit rng: random.Rng) -> Way? {
  fewest = try Way.all.filter_map(way => @via(from, way)).min()
  rng.choice(Way.all.filter(way => @via(from, way) == fewest))
}

fn Routes.next_patch(self, from: Patch, edit rng: random.Rng) -> Patch? {
  from.toward(try @best_way(from, edit rng))
}

fn Routes.best_exit(self, from: Patch) -> Way? {
  proved require @is_complete()

  Way.all
    .filter(way => @race.step(from, way) is not none)
    .min_by(way => @via(from, way) else panic("no occasion walls a tingle in"))
}

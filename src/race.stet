// The rules of one race. A Race holds only what every player may know, so the choices for the
// coming beat are kept outside it, and arrive all together in `play_beat`.
import ./choice { Choice, Choices, Order }
import ./count
import ./hand
import ./leg { Patch, Side, Way, heel, hip, toes }

pub const reach = 2  // How many steps away a tingle can prickle.
const max_jabs = 2
const patches_per_jab = 3
const prickles_per_jab = 10

pub type JabCount = Int where 0 <= it <= max_jabs

pub data Tingle {
  name: Text,
  at: Patch,
  woken: Size = 0,     // How many patches it has woken.
  jabs: JabCount = 1,  // How many it has in hand.
  hits: Size = 0,
}

// A jab that the tingle has no room for is lost.
fn Tingle.earn_jab(edit self) { @jabs = min(@jabs + 1, max_jabs) }

// The toes are never slapped, so they're out of reach.
pub fn Tingle.can_jab(self, rival: Tingle) -> Bool {
  @jabs > 0 and rival.name != @name and rival.at.level > toes
}

// Something in the way. The flesh under it never wakes.
pub data Obstacle { at: Patch, name: Text }

pub data Jab { jabber: Text, victim: Text }

pub data Slap { at: Patch, victims: List<Text>, scorers: List<Text> = [] }

// The beats from one slap to the next. There has to be one for prickling and one for dodging.
pub type Tempo = Int where it >= 2

pub type Race {
  pub readonly tempo: Tempo,
  pub readonly obstacles: List<Obstacle>,
  pub readonly tingles: List<Tingle> = [],
  pub readonly awake: Set<Patch>,
  pub readonly beats_played: Size = 0,
  pub readonly prickles: List<Patch> = [],  // Since the hand last took aim. A jab adds ten.
  pub readonly warning: Patch? = none,  // Where the hand will land at the end of the coming beat.
  last_side: Side,

  // Who may score: the jabs among `prickles`, and those that the hand last took aim by.
  pub readonly jabs_since_aim: Set<Jab> = Set(),
  pub readonly jabs_behind_warning: Set<Jab> = Set(),
}
  // The toes are never slapped, so dropping to the heel is never a way up.
  claim every prickle in @prickles { prickle.level >= heel.level }
  claim if @warning is some(patch) { patch.level >= heel.level }

  // The flesh under an obstacle never wakes.
  claim leaves_a_way(@obstacles) and every obstacle in @obstacles { not @awake.has(obstacle.at) }

  // Orders are given by name, so no two tingles share one.
  claim @tingles.all_distinct(tingle => tingle.name)

  // No jab of a leaver's, or at one, is left to score for or against a namesake.
  claim every jab in @jabs_since_aim { is_among(@tingles, jab) }
  claim every jab in @jabs_behind_warning { is_among(@tingles, jab) }

spec fn is_among(tingles: [Tingle], jab: Jab) -> Bool {
  tingles.any(tingle => tingle.name == jab.jabber)
    and tingles.any(tingle => tingle.name == jab.victim)
}

// No obstacle is where a tingle starts or drops to, and no two are on one level. So a tingle can
// always go round one.
pub fn leaves_a_way(obstacles: [Obstacle]) -> Bool {
  (obstacles.all(obstacle => obstacle.at.level > toes and obstacle.at != heel))
    and obstacles.all(one => {
      obstacles.all(other => one.at.level != other.at.level or one.at == other.at)
    })
}

// The hand starts out resting on `hand_side`.
pub fn Race.new(tempo: Tempo, hand_side: Side, obstacles: [Obstacle] = []) -> Race {
  proved require leaves_a_way(obstacles)

  awake = Set.of(Side.all.map(side => Patch { level: toes, side }))
  Race { tempo, obstacles: copy obstacles, awake, last_side: hand_side }
}

pub fn Race.has_entrant(self, name: Str) -> Bool { @tingles.any(tingle => tingle.name == name) }

pub fn Race.entrant(self, name: Str) -> read Tingle {
  proved require @has_entrant(name)
  claim result.name == name and @tingles.has(result)

  @tingles.first_where(tingle => tingle.name == name) else panic("no such tingle is racing")
}

pub spec fn is_at_start(tingle: Tingle) -> Bool {
  tingle.at.level == toes and tingle.woken == 0 and tingle.jabs == 1 and tingle.hits == 0
}

// Only the toes are awake, and the hand is at rest.
pub spec fn Race.is_untouched(self) -> Bool {
  @beats_played == 0
    and @prickles.is_empty()
    and @warning is none
    and @jabs_since_aim.is_empty()
    and every patch: Patch { @awake.has(patch) == (patch.level == toes) }
}

// The flesh, the hand and all else are the same in both, but for the tingles and who may score.
pub spec fn Race.has_same_leg_as(self, other: Race) -> Bool {
  identical(self, Race {
    ..other,
    tingles: @tingles,
    jabs_since_aim: @jabs_since_aim,
    jabs_behind_warning: @jabs_behind_warning,
  })
}

// The jabs that could score in `earlier` still can, just if both of their tingles are still racing.
pub spec fn Race.has_kept_jabs_of(self, earlier: Race) -> Bool {
  every jab: Jab {
    @jabs_since_aim.has(jab) == (earlier.jabs_since_aim.has(jab) and is_among(@tingles, jab))
      and @jabs_behind_warning.has(jab)
        == (earlier.jabs_behind_warning.has(jab) and is_among(@tingles, jab))
  }
}

// The second change keeps the same jabs, if nobody leaves in it and no leaver comes back.
pub proof fn kept_twice(first: Race, second: Race, third: Race) {
  require second.has_kept_jabs_of(first) and third.has_kept_jabs_of(second)
  require every tingle in second.tingles { third.tingles.has(tingle) }
  require every tingle in third.tingles {
    second.tingles.has(tingle) or not first.has_entrant(tingle.name)
  }

  claim third.has_kept_jabs_of(first)
}

// A newcomer starts in the toe on the side of the leg that has the fewest tingles.
pub fn Race.enter(edit self, name: Str) {
  proved require not @has_entrant(name)
  claim @tingles.size == (old @tingles).size + 1
  claim @tingles[..@tingles.size - 1] == old @tingles
  claim @tingles.last() is some(newcomer) and newcomer.name == name and is_at_start(newcomer)
  claim identical(self, Race { ..old self, tingles: @tingles })

  side = Side.all.min_by(side => @tingles.count(tingle => tingle.at.side == side))
    else panic("a leg has sides")
  @tingles.push(Tingle { name, at: Patch { level: toes, side } })
}

// Jabs by the leaver, or at them, still pull the hand, but can't score, even for a namesake.
pub fn Race.withdraw(edit self, name: Str) {
  claim @tingles == (old @tingles).filter(tingle => tingle.name != name)
  claim every tingle in old @tingles { tingle.name == name or @tingles.has(tingle) }
  claim if (old self).has_entrant(name) { @tingles.size == (old @tingles).size - 1 }
  claim @has_same_leg_as(old self) and @has_kept_jabs_of(old self)

  @tingles.retain(tingle => tingle.name != name)
  @jabs_since_aim.retain(jab => jab.jabber != name and jab.victim != name)
  @jabs_behind_warning.retain(jab => jab.jabber != name and jab.victim != name)
}

// Where a move that way would lead, or none if the flesh there isn't awake.
pub fn Race.step(self, from: Patch, way: Way) -> Patch? {
  next = try from.toward(way)
  if @awake.has(next) { next } else { none }
}

pub fn Race.obstacle_at(self, patch: Patch) -> read Obstacle? {
  @obstacles.first_where(obstacle => obstacle.at == patch)
}

pub fn Race.can_prickle(self, from: Patch, target: Patch) -> Bool {
  target.level > toes and from.steps_to(target) <= reach and @obstacle_at(target) is none
}

fn Race.prickled_by(self, tingle: Tingle, order: Order?) -> Patch? {
  :prickle(target) = try order else return none
  if @can_prickle(tingle.at, target) { target } else { none }
}

// Flesh under the raised hand is slapped in the same beat, so a prickle leaves it numb.
fn Race.would_wake(self, patch: Patch) -> Bool { not @awake.has(patch) and @warning != patch }

// Returns none if this tingle has chosen no jab that it can make.
pub fn Race.jabbed_by(self, tingle: Tingle, choices: Choices) -> read Tingle? {
  claim result == victim_of(@tingles, tingle, choices)

  name = try choices.made_by(tingle.name).jab_victim
  @tingles.first_where(rival => rival.name == name and tingle.can_jab(rival))
}

// Where a tingle's order takes it, before any slap.
fn Race.place_after(self, tingle: Tingle, order: Order?) -> Patch {
  if order is some(:move(way)) and @step(tingle.at, way) is some(next) { next } else { tingle.at }
}

// What becomes of one tingle depends on its own order and jab, and on the race as it was before the
// beat.
fn Race.after_choice(self, tingle: Tingle, choices: Choices) -> Tingle {
  claim is_outcome(self, tingle, result, choices)

  order = choices.order_of(tingle.name)
  var after = tingle
  after.at = @place_after(tingle, order)
  if @jabbed_by(tingle, choices) is not none { after.jabs -= 1 }
  if @prickled_by(tingle, order) is some(target) and @would_wake(target) {
    after.woken = count.next(after.woken)
    if after.woken % patches_per_jab == 0 { after.earn_jab() }
  }

  after
}

// Where the hand would aim if these prickles were added to those so far.
pub fn Race.drift(self, extra: [Patch] = []) -> Patch? { hand.aim(@prickles + extra, @last_side) }

// Where the victim of this choice's jab stands now, or none if it has no jab.
pub fn Race.victim_at(self, choice: Choice) -> Patch? {
  @tingles.first_where(rival => choice.jab_victim == rival.name)?.at
}

// Where the hand would aim if one tingle's order and jab were all that happened in the coming beat.
// Returns none if nothing would be pulling it.
pub fn Race.forecast(self, victim_at: Patch?, order: Order?) -> Patch? {
  claim result == hand.aim(@prickles + prickles_for(victim_at) + prickles_in(order), @last_side)

  var pulls = if victim_at is some(patch) {
    List.filled(prickles_per_jab, patch)
  } else {
    List<Patch>()
  }

  if order is some(:prickle(target)) { pulls.push(target) }
  @drift(pulls)
}

// The hand is raised over the patch that was forecast in `earlier`, or is drifting toward it.
pub spec fn Race.is_as_forecast(self, earlier: Race, victim_at: Patch?, order: Order?) -> Bool {
  opaque  // The party's proofs only pass this on, and would get lost in the hand's arithmetic.
  (@warning else @drift()) == earlier.forecast(victim_at, order)
}

spec fn prickles_for(victim_at: Patch?) -> [Patch] {
  if victim_at is some(patch) { List.filled(10, patch) } else { [] }
}

spec fn prickles_in(order: Order?) -> [Patch] {
  if order is some(:prickle(target)) { [target] } else { [] }
}

// How many more beats end before the hand takes aim. It's 1 if the coming beat is the last.
pub fn Race.beats_to_warning(self) -> Int { @tempo - (@beats_played + 1) % @tempo }

// Resolves everyone's orders and jabs together, and then the hand acts. A tingle with no order, or
// an impossible one, stays put. An impossible jab isn't spent.
pub fn Race.play_beat(edit self, choices: Choices) -> Slap? {
  spec before = old self
  spec fresh = before.tingles.filter_map(
    tingle => prickle_of(before.obstacles, tingle.at, choices.order_of(tingle.name))
  )
  spec pulls = before.prickles + strikes_of(before, choices) + fresh

  // Each tingle goes where its own order takes it, unless that is where the warning said.
  claim @tingles.size == before.tingles.size
  claim every i, tingle in before.tingles {
    goal = destination(before.awake, tingle.at, choices.order_of(tingle.name))
    @tingles[i].name == tingle.name
      and @tingles[i].at == if before.warning == goal { heel } else { goal }
  }

  // Nobody climbs more than a level, and nobody loses height without a warning.
  claim every i, tingle in before.tingles {
    @tingles[i].at.level <= tingle.at.level + 1
      and (@tingles[i].at.level >= tingle.at.level or before.warning is not none)
  }

  // The slap lands where the warning said, and nothing else goes numb.
  claim result?.at == before.warning
  claim every patch: Patch {
    @awake.has(patch) == (before.warning != patch and (before.awake.has(patch) or fresh.has(patch)))
  }

  // The slap's victims are just those whose orders left them under it.
  claim if result is some(slap) {
    every name: Text {
      slap.victims.has(name) == any tingle in before.tingles {
        tingle.name == name
          and destination(before.awake, tingle.at, choices.order_of(name)) == slap.at
      }
    }
  }

  // A tingle is credited just if the patch that it prickled was numb before, and is awake now.
  claim every i, tingle in before.tingles {
    target = prickle_of(before.obstacles, tingle.at, choices.order_of(tingle.name))
    has_woken = target is some(patch) and not before.awake.has(patch) and @awake.has(patch)
    @tingles[i].woken == tingle.woken + if has_woken { 1 } else { 0 }
  }

  // A jab is spent just if it's one of those that pull the hand. Then the tingle earns one if its
  // count has reached a multiple of three, and one if it's slapped, and keeps two at most.
  claim every i, tingle in before.tingles {
    spent = if strike_of(before, tingle, choices) is none { 0 } else { 1 }
    is_third = @tingles[i].woken > tingle.woken and @tingles[i].woken % 3 == 0
    is_slapped =
      before.warning == destination(before.awake, tingle.at, choices.order_of(tingle.name))
    earned = (if is_third { 1 } else { 0 }) + (if is_slapped { 1 } else { 0 })
    spent <= tingle.jabs and @tingles[i].jabs == min(tingle.jabs - spent + earned, 2)
  }

  // Hits come only from the slap, and the jabs that it was aimed by. It names those who scored.
  claim every i, tingle in before.tingles {
    @tingles[i].hits == tingle.hits + hits_of(before.jabs_behind_warning, tingle.name, result)
  }

  claim if result is some(slap) {
    slap.victims.all_distinct(name => name)
      and slap.scorers.all_distinct(name => name)
      and every i, tingle in before.tingles {
        slap.scorers.has(tingle.name) == (@tingles[i].hits > tingle.hits)
      }
  }

  // A warning has behind it just the jabs that were made since the hand last took aim.
  claim every jab: Jab {
    is_pulling = before.jabs_since_aim.has(jab) or is_made(before.tingles, choices, jab)
    if (@beats_played + 1) % @tempo == 0 {
      @jabs_behind_warning.has(jab) == is_pulling and not @jabs_since_aim.has(jab)
    } else {
      @jabs_since_aim.has(jab) == is_pulling
    }
  }

  // Every prickle and jab counts toward one warning, which comes on the beat before a slap is due.
  claim @beats_played == before.beats_played + 1 and @tempo == before.tempo
  claim if (@beats_played + 1) % @tempo == 0 {
    @prickles.is_empty() and @warning == hand.aim(pulls, before.last_side) and match @warning {
      some(target) => hand.is_average(target, pulls)
      none => pulls.is_empty()
    }
  } else {
    @warning is none and @prickles == pulls
  }

  // The hand remembers the side that it last aimed at, so that ties go round the leg.
  claim @last_side == (@warning?.side else before.last_side)
  claim @obstacles == before.obstacles

  // If no tingle acts but one, the hand ends up where that one's forecast said.
  claim every actor in before.tingles {
    if before.acts_alone(actor, choices) {
      @is_as_forecast(before, before.jabbed_by(actor, choices)?.at, choices.order_of(actor.name))
    }
  }

  // For that, all that pulls the hand in such a beat is that one tingle's jab and prickle.
  prove every i, actor in before.tingles {
    if before.acts_alone(actor, choices) {
      strikes_of(before, choices) == prickles_for(before.jabbed_by(actor, choices)?.at)
        and fresh == prickles_in(choices.order_of(actor.name))
    }
  } by {
    pulls_alone(before, i, choices)
  }

  is_time_to_aim = @beats_to_warning() == 1
  @add_jab_pulls(choices)
  @carry_out(choices)
  @beats_played = count.next(@beats_played)

  slap = @land_slap()
  if is_time_to_aim { @take_aim() }
  slap
}

// No other tingle has an order or a jab, and any prickle of this one's can be made.
pub spec fn Race.acts_alone(self, tingle: Tingle, choices: Choices) -> Bool {
  (if choices.order_of(tingle.name) is some(:prickle(target)) { @can_prickle(tingle.at, target) })
    and every rival in @tingles {
      rival.name == tingle.name
        or (choices.order_of(rival.name) is none and @jabbed_by(rival, choices) is none)
    }
}

proof fn pulls_alone(race: Race, index: Int, choices: Choices) {
  require 0 <= index < race.tingles.size

  spec actor = race.tingles[index]
  claim if race.acts_alone(actor, choices) {
    strikes_of(race, choices) == prickles_for(race.jabbed_by(actor, choices)?.at)
      and race.tingles.filter_map(
        tingle => prickle_of(race.obstacles, tingle.at, choices.order_of(tingle.name))
      ) == prickles_in(choices.order_of(actor.name))
  }

  if race.acts_alone(actor, choices) {
    only_one_gives(race.tingles, index, tingle => strike_of(race, tingle, choices))
    only_one_gives(
      race.tingles,
      index,
      tingle => prickle_of(race.obstacles, tingle.at, choices.order_of(tingle.name)),
    )
  }
}

proof fn only_one_gives(tingles: [Tingle], index: Int, pull: fn(Tingle) -> Patch?) {
  require 0 <= index < tingles.size
  require every i, tingle in tingles { i == index or pull(tingle) is none }
  claim match pull(tingles[index]) {
    some(patch) => tingles.filter_map(pull) == [patch]
    none => tingles.filter_map(pull).is_empty()
  }
}

// Adds the beat's jabs to what pulls the hand. This goes by where the tingles were, so it has to
// come before they move.
fn Race.add_jab_pulls(edit self, choices: Choices) {
  spec before = old self
  claim identical(self, Race { ..before, prickles: @prickles, jabs_since_aim: @jabs_since_aim })
  claim @prickles == before.prickles + strikes_of(before, choices)
  claim every jab: Jab {
    @jabs_since_aim.has(jab)
      == (before.jabs_since_aim.has(jab) or is_made(before.tingles, choices, jab))
  }

  struck = @tingles.filter_map(tingle => @struck_by(tingle, choices))
  made = @tingles.filter_map(tingle => Jab {
    jabber: tingle.name,
    victim: (try @jabbed_by(tingle, choices)).name,
  })

  @prickles.extend(struck.flat_map(patch => List.filled(prickles_per_jab, patch)))
  @jabs_since_aim.extend(made)
}

// The patch that this tingle's jab strikes, which is where its victim's own order takes them.
fn Race.struck_by(self, tingle: Tingle, choices: Choices) -> Patch? {
  claim result == strike_of(self, tingle, choices)
  claim if result is some(patch) { patch.level > toes }

  victim = try @jabbed_by(tingle, choices)
  @place_after(victim, choices.order_of(victim.name))
}

// Moves the tingles, wakes what they prickle, and settles how many jabs that leaves them.
fn Race.carry_out(edit self, choices: Choices) {
  spec before = old self
  spec fresh = before.tingles.filter_map(
    tingle => prickle_of(before.obstacles, tingle.at, choices.order_of(tingle.name))
  )
  claim identical(self, Race { ..before, tingles: @tingles, awake: @awake, prickles: @prickles })
  claim @prickles == before.prickles + fresh
  claim every patch: Patch {
    @awake.has(patch) == (before.awake.has(patch) or fresh.has(patch))
  }

  claim @tingles.size == before.tingles.size
  claim every i, tingle in before.tingles { is_outcome(before, tingle, @tingles[i], choices) }

  prickled = @tingles.filter_map(tingle => @prickled_by(tingle, choices.order_of(tingle.name)))
  @tingles = @tingles.map(tingle => @after_choice(tingle, choices))
  prove prickled == fresh  // The code and the claims work out the same list, each in its own way.
  @awake.extend(prickled)
  @prickles.extend(prickled)
}

// `after` is what this tingle's own order and jab make of it, before any slap.
spec fn is_outcome(race: Race, tingle: Tingle, after: Tingle, choices: Choices) -> Bool {
  order = choices.order_of(tingle.name)
  has_woken = prickle_of(race.obstacles, tingle.at, order) is some(patch)
    and not race.awake.has(patch)
    and race.warning != patch
  spent = if victim_of(race.tingles, tingle, choices) is none { 0 } else { 1 }
  after.name == tingle.name
    and after.hits == tingle.hits
    and after.at == destination(race.awake, tingle.at, order)
    and after.woken == tingle.woken + (if has_woken { 1 } else { 0 })
    and after.jabs
      == min(tingle.jabs - spent + (if has_woken and after.woken % 3 == 0 { 1 } else { 0 }), 2)
}

fn Race.land_slap(edit self) -> Slap? {
  spec before = old self
  claim identical(self, Race { ..before, tingles: @tingles, awake: @awake, warning: none })
  claim result?.at == before.warning
  claim every patch: Patch {
    @awake.has(patch) == (before.awake.has(patch) and before.warning != patch)
  }

  claim @tingles.size == before.tingles.size
  claim every i, tingle in before.tingles {
    is_slapped = before.warning == tingle.at
    @tingles[i].name == tingle.name
      and @tingles[i].woken == tingle.woken
      and @tingles[i].at == (if is_slapped { heel } else { tingle.at })
      and @tingles[i].jabs == (if is_slapped { min(tingle.jabs + 1, 2) } else { tingle.jabs })
      and @tingles[i].hits == tingle.hits + hits_of(before.jabs_behind_warning, tingle.name, result)
  }

  // Those who are said to have been slapped are just those who were under the hand.
  claim if result is some(slap) {
    every name: Text {
      slap.victims.has(name)
        == (old @tingles).any(tingle => tingle.name == name and tingle.at == slap.at)
    }
  }

  claim if result is some(slap) {
    slap.victims.all_distinct(name => name)
      and slap.scorers.all_distinct(name => name)
      and every i, tingle in before.tingles {
        slap.scorers.has(tingle.name) == (@tingles[i].hits > tingle.hits)
      }
  }

  at = try @warning.take()
  victims = @tingles.filter(tingle => tingle.at == at).map(tingle => tingle.name)
  scorers = @tingles.filter(tingle => @hits_for(tingle, victims) > 0).map(tingle => tingle.name)
  @tingles = @tingles.map(tingle => @after_slap(tingle, at, victims))
  @awake.swap_remove(at)
  Slap { at, victims, scorers }
}

fn Race.hits_for(self, tingle: Tingle, victims: [Text]) -> Size {
  victims.count(victim => @jabs_behind_warning.has(Jab { jabber: tingle.name, victim }))
}

fn Race.after_slap(self, tingle: Tingle, at: Patch, victims: [Text]) -> Tingle {
  var after = tingle
  after.hits = count.add(after.hits, @hits_for(tingle, victims))
  if tingle.at == at {
    after.at = heel
    after.earn_jab()
  }

  after
}

fn Race.take_aim(edit self) {
  @jabs_behind_warning = replace(edit @jabs_since_aim, Set())
  target = hand.aim(@prickles, @last_side) else return
  @warning = target
  @last_side = target.side
  @prickles.clear()
}

// A tingle goes the way that it asked to if the flesh there is awake, and otherwise stays.
spec fn destination(awake: Set<Patch>, from: Patch, order: Order?) -> Patch {
  if order is some(:move(way)) and from.toward(way) is some(next) and awake.has(next) {
    next
  } else {
    from
  }
}

// A prickle counts if it's within two steps, above the toes, and not on an obstacle.
spec fn prickle_of(obstacles: [Obstacle], from: Patch, order: Order?) -> Patch? {
  if order is some(:prickle(target))
      and from.steps_to(target) <= 2
      and target.level > 0
      and obstacles.all(obstacle => obstacle.at != target) {
    target
  } else {
    none
  }
}

// A jab counts if the tingle has one in hand, and names a rival who is in the race, above the toes.
spec fn victim_of(tingles: [Tingle], jabber: Tingle, choices: Choices) -> Tingle? {
  tingles.first_where(
    rival => choices.made_by(jabber.name).jab_victim == rival.name
      and jabber.jabs >= 1
      and rival.name != jabber.name
      and rival.at.level > 0
  )
}

// A jab strikes where its victim's own order takes them.
spec fn strike_of(race: Race, jabber: Tingle, choices: Choices) -> Patch? {
  victim = try victim_of(race.tingles, jabber, choices)
  destination(race.awake, victim.at, choices.order_of(victim.name))
}

// The prickles that the jabs count as, which is ten for each.
spec fn strikes_of(race: Race, choices: Choices) -> [Patch] {
  race.tingles
    .filter_map(tingle => strike_of(race, tingle, choices))
    .flat_map(patch => List.filled(10, patch))
}

spec fn is_made(tingles: [Tingle], choices: Choices, jab: Jab) -> Bool {
  any tingle in tingles {
    tingle.name == jab.jabber and victim_of(tingles, tingle, choices)?.name == jab.victim
  }
}

// A slap scores a tingle one hit for each victim that it jabbed.
spec fn hits_of(jabs: Set<Jab>, jabber: Text, slap: Slap?) -> Int {
  if slap is some(landed) {
    landed.victims.count(victim => jabs.has(Jab { jabber, victim }))
  } else {
    0
  }
}

// Those at the hip with the most hits, and of those the ones who woke the most flesh. It's empty
// until the race is over.
pub fn Race.winners(self) -> List<Tingle> {
  claim result.is_empty() == @tingles.all(tingle => tingle.at.level < hip)
  claim result.all_distinct(winner => winner.name)
  claim every winner in result { @tingles.has(winner) and winner.at.level == hip }
  claim every tingle in @tingles {
    if tingle.at.level == hip {
      result.has(tingle)
        == @tingles.all(rival => rival.at.level < hip or not outdoes(rival, tingle))
    }
  }

  arrivals = @tingles.filter(tingle => tingle.at.level == hip)
  best = arrivals.max_by(tingle => (tingle.hits, tingle.woken)) else return []
  arrivals.filter(tingle => tingle.hits == best.hits and tingle.woken == best.woken)
}

spec fn outdoes(one: Tingle, other: Tingle) -> Bool {
  one.hits > other.hits or (one.hits == other.hits and one.woken > other.woken)
}

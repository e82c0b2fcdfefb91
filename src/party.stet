// One race after another, for whoever is connected. It knows nothing of sockets or clocks. This
// file has what must hold of a party, and how people join and leave it. Its parts note what they
// type during a beat, and end the beat.
part beat, typing

import random
import ./answer { Answer }
import ./bot { Bot, bots_in, is_bot, turn_of_bots }
import ./bulletin
import ./choice { Choice, Choices, Order, no_choice }
import ./command { Command }
import ./count
import ./field { is_field_of, is_full_field, is_hindmost_bot }
import ./leg { heel, hip }
import ./occasion
import ./race { Race, Tingle, is_at_start, kept_twice }
import ./roll_call { RollCall }
import ./scoreboard { Scoreboard, is_who_gained }

const gathering_beats = 5

type Phase = gathering(beats_left: Size) | racing(Race)

pub type Party {
  pub readonly people: List<Text> = [],
  phase: Phase = :gathering(gathering_beats),
  choices: Choices = Choices.new(),  // For the coming beat. They're secret until it ends.
  races_run: Size = 0,
  scoreboard: Scoreboard = Scoreboard.new(),
  roll_call: RollCall = RollCall.new([], []),
  rng: random.Rng,
}
  // A name stands for one tingle.
  claim @people.all_distinct(name => name) and every name in @people { not is_bot(name) }

  // Everyone who is here is in the race, and computer tingles bring it up to four, and no further.
  claim if @phase is :racing(race) {
    not @people.is_empty() and is_field_of(race, @people) and is_full_field(race)
  }

  // A race has the obstacles and the tempo of the occasion that's announced for it.
  claim if @phase is :racing(race) {
    race.obstacles == occasion.for_race(@races_run).obstacles
      and race.tempo == occasion.for_race(@races_run).tempo
  }

  // No race goes on once someone is at the hip.
  claim if @phase is :racing(race) { race.tingles.all(tingle => tingle.at.level < hip) }

  // A choice is only kept for someone who is racing, and only if it can be carried out.
  claim every name: Text {
    @choices.made_by(name) == no_choice
      or (@people.has(name)
        and @phase is :racing(race)
        and is_possible(race, name, @choices.made_by(name)))
  }

  // A leaver's wins are gone, so whoever takes their name starts from nothing.
  claim every name, _ in @scoreboard.wins { @people.has(name) or is_bot(name) }

spec fn is_possible(race: Race, name: Str, choice: Choice) -> Bool {
  (if choice.order is some(order) { can_carry_out(race, name, order) })
    and if choice.jab_victim is some(victim) { can_jab(race, name, victim) }
}

spec fn can_carry_out(race: Race, name: Str, order: Order) -> Bool {
  any tingle in race.tingles {
    tingle.name == name and match order {
      :move(way) => race.step(tingle.at, way) is not none
      :prickle(target) => race.can_prickle(tingle.at, target)
    }
  }
}

spec fn can_jab(race: Race, name: Str, victim: Str) -> Bool {
  name != victim
    and race.tingles.any(tingle => tingle.name == name and tingle.jabs >= 1)
    and race.tingles.any(tingle => tingle.name == victim and tingle.at.level > 0)
}

pub fn Party.choice_of(self, name: Str) -> read Choice { @choices.made_by(name) }

pub fn Party.new(seed: Int) -> Party { Party { rng: random.new(seed) } }

pub fn Party.is_name_free(self, name: Str) -> Bool {
  claim if result { not @people.has(name) and not is_bot(name) }

  not command.is_reserved(name)
    and not Bot.all.any(bot => bot.title.equals_no_case_ascii(name))
    and not @people.any(other => other.equals_no_case_ascii(name))
}

// Returns what to tell the newcomer.
pub fn Party.join(edit self, name: Str) -> Text {
  require @is_name_free(name)
  claim never panics
  claim @people == old @people + [name]
  claim not @scoreboard.wins.has(name)
    and identical(@scoreboard, old @scoreboard)
    and @races_run == old @races_run

  // The newcomer starts in the toes. Nobody else is disturbed but the hindmost computer tingle.
  claim if old @phase is :racing(before) {
    @phase is :racing(after)
      and after.has_same_leg_as(before)
      and after.tingles.all(tingle => before.tingles.has(tingle) or is_at_start(tingle))
      and before.tingles.all(tingle => after.tingles.has(tingle) or is_hindmost_bot(before, tingle))
  } else {
    identical(@phase, old @phase) and identical(@choices, old @choices)
  }

  // A tingle that makes way has left the race. All that stay keep their places and their counts.
  claim if old @phase is :racing(before) and @phase is :racing(after) {
    every tingle in before.tingles {
      after.tingles.has(tingle) or not after.has_entrant(tingle.name)
    }
  }

  // Orders stand. So do jabs, in this beat and from earlier ones, unless one of their tingles has
  // made way.
  claim if old @phase is :racing(before) and @phase is :racing(after) {
    after.has_kept_jabs_of(before) and every other: Text {
      earlier = (old self).choice_of(other)
      is_off = earlier.jab_victim is some(victim) and not after.has_entrant(victim)
      @choice_of(other) == if is_off { Choice { ..earlier, jab_victim: none } } else { earlier }
    }
  }

  // They've missed the last bulletin, and mustn't walk under the hand unwarned.
  claim if @phase is :racing(race) and race.warning is some(patch) {
    result.contains("HAND RAISED over {patch.name()}!")
  }

  @people.push(name)
  introduction = occasion.for_race(@races_run).introduction().join("\n")
  :racing(race) = edit @phase else return introduction
  spec earlier = race
  race.enter(name)

  // The steps from here on carry the party's claims across each change, which keeps the proof
  // quick.
  prove is_field_of(race, @people)
  field.fill_places(edit race)
  prove is_field_of(race, @people)
  @choices.call_off_jabs(victim => not race.has_entrant(victim))
  prove every other: Text { is_possible(race, other, @choices.made_by(other)) } by {
    stays_possible(earlier, race, other, @choices.made_by(other))
  }

  @roll_call.note_who_made_way(race)
  outlook = bulletin.outlook(race, race.entrant(name)).join("\n")
  "{introduction}\nThe race is on! Catch up along the others' paths.\n"
    + "{bulletin.hand_line(race)}\n{outlook}"
}

pub fn Party.leave(edit self, name: Str) {
  proved require @people.has(name)
  claim never panics
  claim @people == (old @people).filter(other => other != name)
  claim if @people.is_empty() {
    @phase == :gathering(5) and @races_run == 0 and @scoreboard.wins.is_empty()
  } else {
    @races_run == old @races_run and every other: Text {
      other == name or @scoreboard.wins.get(other) == (old @scoreboard).wins.get(other)
    }
  }

  // The race goes on for those who stay, and any tingle that fills the place starts in the toes.
  claim if old @phase is :racing(before) and not @people.is_empty() {
    @phase is :racing(after)
      and after.has_same_leg_as(before)
      and after.tingles.all(tingle => before.tingles.has(tingle) or is_at_start(tingle))
      and before.tingles.all(tingle => after.tingles.has(tingle) or tingle.name == name)
  }

  // The others' orders stand. So do jabs, in this beat and from earlier ones, unless they're the
  // leaver's or at the leaver.
  claim @choice_of(name) == no_choice and every other: Text {
    earlier = (old self).choice_of(other)
    other == name
      or @choice_of(other)
        == if earlier.jab_victim == name { Choice { ..earlier, jab_victim: none } } else { earlier }
  }

  claim if old @phase is :racing(before) and @phase is :racing(after) {
    after.has_kept_jabs_of(before)
  }

  @people.retain(other => other != name)
  @choices.forget(name)
  @choices.call_off_jabs(victim => victim == name)
  @scoreboard.forget(name)
  if @people.is_empty() {
    self = Party { rng: @rng }  // The next person to arrive starts afresh, at the wedding.
  } else if edit @phase is :racing(race) {
    spec earlier = race
    race.withdraw(name)
    spec between = race

    // As in `join`, these steps carry the claims across each change, which keeps the proof quick.
    prove is_field_of(race, @people)
    field.fill_places(edit race)
    prove is_field_of(race, @people)
    prove every tingle in earlier.tingles { tingle.name == name or race.tingles.has(tingle) }
    prove every other: Text { is_possible(race, other, @choices.made_by(other)) } by {
      stays_possible(earlier, race, other, @choices.made_by(other))
    }

    prove race.has_kept_jabs_of(earlier) by { kept_twice(earlier, between, race) }
  }
}

// Joining and leaving spoil no choice whose tingle, and whose jab's victim, have both stayed.
proof fn stays_possible(before: Race, after: Race, name: Str, choice: Choice) {
  require is_possible(before, name, choice) and after.has_same_leg_as(before)
  require choice == no_choice or every tingle in before.tingles {
    after.tingles.has(tingle) or (tingle.name != name and choice.jab_victim != tingle.name)
  }

  claim is_possible(after, name, choice)
}

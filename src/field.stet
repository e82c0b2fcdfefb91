// Who is in a race: all the people, and computer tingles in the empty places.
import random
import ./bot { Bot, bots_in, is_bot }
import ./leg { Side }
import ./occasion { Occasion }
import ./race { Race, Tingle, is_at_start, leaves_a_way }

const places = 4  // Computer tingles bring a smaller field up to this.

// The race holds all of these people, and nobody else but computer tingles.
pub spec fn is_field_of(race: Race, people: [Text]) -> Bool {
  (every name in people { race.has_entrant(name) })
    and every tingle in race.tingles { people.has(tingle.name) or is_bot(tingle.name) }
}

// Computer tingles bring the field up to four, and no further.
pub spec fn is_full_field(race: Race) -> Bool {
  race.tingles.size >= 4
    and (race.tingles.size == 4 or race.tingles.all(tingle => not is_bot(tingle.name)))
}

pub spec fn is_hindmost_bot(race: Race, tingle: Tingle) -> Bool {
  is_bot(tingle.name)
    and every other in race.tingles { not is_bot(other.name) or tingle.at.level <= other.at.level }
}

// Sets up a race. The computer tingles, everyone's toes and the hand's first side are random.
pub fn line_up(people: [Text], setting: Occasion, edit rng: random.Rng) -> Race {
  proved require not people.is_empty() and people.all_distinct(name => name)
  proved require every name in people { not is_bot(name) }
  proved require leaves_a_way(setting.obstacles)
  claim is_field_of(result, people) and is_full_field(result)
  claim result.is_untouched() and result.tingles.all(is_at_start)
  claim result.obstacles == setting.obstacles and result.tempo == setting.tempo

  hand_side = Side.all[rng.below(Side.all.size)]
  bots = rng.sample(Bot.all, max(places - people.size, 0))
  titles: List<Text> = bots.map(bot => bot.title)
  var names = people + titles

  // A name can only enter once. These all differ, and the steps show that they still do when
  // shuffled.
  spec unshuffled = names
  prove names.all_distinct(name => name)
  rng.shuffle(edit names)
  proof permutation_distinct(names, unshuffled, name => name)

  var race = Race.new(setting.tempo, hand_side, setting.obstacles)
  for entered, name in names {
    invariant race.tingles.size == entered
    invariant every i, tingle in race.tingles { tingle.name == names[i] and is_at_start(tingle) }

    race.enter(name)
  }

  race
}

// Adds computer tingles to empty places, or has the hindmost make way for a newcomer.
pub fn fill_places(edit race: Race) {
  spec before = old race
  proved require race.tingles.size >= 3 and race.tingles.any(tingle => not is_bot(tingle.name))
  claim race.has_same_leg_as(before) and race.has_kept_jabs_of(before)
  claim if before.tingles.size <= 4 {
    race.tingles.size == 4
  } else if before.tingles.any(tingle => is_bot(tingle.name)) {
    race.tingles.size == before.tingles.size - 1
  } else {
    race.tingles == before.tingles
  }

  claim every tingle in race.tingles {
    before.tingles.has(tingle)
      or (before.tingles.size < 4 and is_bot(tingle.name) and is_at_start(tingle))
  }

  claim every tingle in before.tingles {
    race.tingles.has(tingle) or (before.tingles.size > 4 and is_hindmost_bot(before, tingle))
  }

  for tried, bot in Bot.all {
    // Only one place can be empty. While it is, each computer tingle tried so far is already
    // racing.
    invariant race.has_same_leg_as(before)
    invariant identical(race.jabs_since_aim, before.jabs_since_aim)
    invariant identical(race.jabs_behind_warning, before.jabs_behind_warning)
    invariant if race.tingles.size == before.tingles.size {
      race.tingles == before.tingles
        and (race.tingles.size >= 4 or every i in 0..tried { race.has_entrant(Bot.all[i].title) })
    } else {
      before.tingles.size == 3
        and race.tingles.size == 4
        and race.tingles[..3] == before.tingles
        and is_bot(race.tingles[3].name)
        and is_at_start(race.tingles[3])
    }

    if race.tingles.size < places and not bots_in(race).has(bot) { race.enter(bot.title) }
  }

  if race.tingles.size <= places { return }
  hindmost = bots_in(race).min_by(bot => race.entrant(bot.title).at.level) else return

  // Stating this here keeps the proof quick.
  prove is_hindmost_bot(before, race.entrant(hindmost.title))
  race.withdraw(hindmost.title)
}

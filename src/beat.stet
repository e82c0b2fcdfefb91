// The end of each beat, when the party counts down, starts a race or plays a beat of one.
part of party

// What a beat has to tell. Everyone gets these lines, and then their own, from `Party.own_lines`.
pub data News { lines: List<Text>, winners: List<Text> = [] }

pub fn Party.end_beat(edit self) -> News {
  spec was = old self
  claim never panics except [count.is_full]
  claim terminates
  claim @people == was.people

  // While anyone is here, the countdown runs, and then a race starts with everyone in the toes.
  claim if was.phase is :gathering(beats_left) and not @people.is_empty() {
    identical(@scoreboard, was.scoreboard)
      and @races_run == was.races_run
      and if beats_left > 0 {
        @phase == :gathering(beats_left - 1)
      } else {
        @phase is :racing(race) and race.is_untouched() and race.tingles.all(is_at_start)
      }
  }

  // During a race, one beat of it is played.
  claim Race.play_beat.calls.size == if was.phase is :racing(_) { 1 } else { 0 }
  claim before Race.play_beat(race, _) {
    was.phase is :racing(current) and identical(race, current)
  }

  // It's played with what each person last had accepted, and no choice is used again.
  claim before Race.play_beat(_, choices) {
    every name in was.people { choices.made_by(name) == was.choice_of(name) }
  }

  claim every name: Text { @choice_of(name) == no_choice }

  // Nobody is told "Jabbing" in vain.
  claim before Race.play_beat(race, choices) {
    every tingle in race.tingles {
      is_bot(tingle.name)
        or race.jabbed_by(tingle, choices)?.name == was.choice_of(tingle.name).jab_victim
    }
  }

  // The computer tingles go by the race and the generator alone, which no choice has touched.
  claim before Race.play_beat(current, choices) {
    every bot: Bot {
      choices.made_by(bot.title) == turn_of_bots(current, was.rng).choices.made_by(bot.title)
    }
  }

  claim if was.phase is :racing(current) { @rng == turn_of_bots(current, was.rng).rng }

  // Everyone does as they were told they would, the race goes on or ends, and the bulletin says so.
  claim every Race.play_beat(played, _) returned slap {
    was.had_orders_followed_in(played)
      and @has_moved_on(was, played)
      and bulletin.tells_of(result.lines, played, slap)
  }

  // `own_lines` says "You win!" to just these.
  claim is_who_gained(result.winners, @scoreboard, was.scoreboard)

  if @people.is_empty() { return News { lines: [] } }
  News { lines, winners } = match @phase {
    :gathering(0) => News { lines: @start_race() }
    :gathering(beats_left) => News { lines: @count_down(beats_left) }
    :racing(_) => @play_beat()
  }

  comings_and_goings = @roll_call.news(@people)
  @roll_call = RollCall.new(@people, if @phase is :racing(race) { bots_in(race) } else { [] })
  News { lines: comings_and_goings + lines, winners }
}

// No other person has an order or a jab for the coming beat, and nor will any computer tingle.
spec fn Party.has_idle_rivals(self, race: Race, name: Str) -> Bool {
  every other: Text {
    turn_of_bots(race, @rng).choices.made_by(other) == no_choice
      and (other == name or @choice_of(other) == no_choice)
  }
}

// Nobody is told "Moving" or "Prickling" in vain, and nobody moves unasked, unless it's by a slap.
spec fn Party.had_orders_followed_in(self, played: Race) -> Bool {
  @phase is :racing(current) and every i, tingle in current.tingles {
    is_bot(tingle.name) or did_as_ordered(played, current, i, @choice_of(tingle.name).order)
  }
}

// If the beat brings anyone to the hip, the race ends, and each of its winners gains one win.
spec fn Party.has_moved_on(self, was: Party, played: Race) -> Bool {
  if played.tingles.all(tingle => tingle.at.level < hip) {
    @phase is :racing(race)
      and identical(race, played)
      and @races_run == was.races_run
      and identical(@scoreboard, was.scoreboard)
  } else {
    @phase == :gathering(5)
      and @races_run == was.races_run + 1
      and @scoreboard.has_credited(was.scoreboard, played.winners())
  }
}

// In the beat from `earlier` to `race`, the tingle at this index did as it was ordered.
spec fn did_as_ordered(race: Race, earlier: Race, index: Int, order: Order?) -> Bool {
  tingle = earlier.tingles.get(index) else return false
  goal = if order is some(:move(way)) { tingle.at.toward(way) } else { tingle.at }
  race.tingles.get(index)?.at == (if earlier.warning == goal { heel } else { goal })
    and if order is some(:prickle(target)) { race.awake.has(target) or earlier.warning == target }
}

// Players were told of their first occasion as they joined.
fn Party.count_down(edit self, beats_left: Size) -> List<Text> {
  require beats_left > 0
  proved require @phase is :gathering(_)

  @phase = :gathering(beats_left - 1)
  line = "Race in {beats_left}..."
  if beats_left < gathering_beats or @races_run == 0 { return [line] }
  occasion.for_race(@races_run).introduction() + [line]
}

fn Party.start_race(edit self) -> List<Text> {
  proved require @phase is :gathering(_) and not @people.is_empty()

  @phase = :racing(field.line_up(@people, occasion.for_race(@races_run), edit @rng))
  ["", "GO!"]
}

fn Party.play_beat(edit self) -> News {
  spec was = old self
  proved require @phase is :racing(_)
  claim every Race.play_beat(played, _) returned _ { was.had_orders_followed_in(played) }
  claim every Race.play_beat(played, _) returned _ { @has_moved_on(was, played) }
  claim every Race.play_beat(played, _) returned slap {
    bulletin.tells_of(result.lines, played, slap)
  }

  claim is_who_gained(result.winners, @scoreboard, was.scoreboard)

  // If no rival acts, the hand ends up where the forecast for a player's order and jab puts it.
  claim every Race.play_beat(played, _) returned _ {
    was.phase is :racing(current) and every actor in current.tingles {
      choice = was.choice_of(actor.name)
      if was.has_idle_rivals(current, actor.name) {
        played.is_as_forecast(current, current.victim_at(choice), choice.order)
      }
    }
  }

  :racing(race) = edit @phase else panic("no race is on")
  bots = turn_of_bots(race, @rng)
  @rng = bots.rng
  choices = with_bots(replace(edit @choices, Choices.new()), bots.choices)
  aims_and_jabs = bulletin.aim_news(race, choices) + bulletin.jab_news(race, choices)

  // Race.play_beat only vouches for the forecast of a tingle that acts alone. This shows that a
  // person whose rivals are idle does, with the order and the jab that their forecast went by.
  prove every actor in race.tingles {
    choice = was.choice_of(actor.name)
    if was.has_idle_rivals(race, actor.name) {
      race.acts_alone(actor, choices)
        and race.jabbed_by(actor, choices)?.at == race.victim_at(choice)
        and choices.order_of(actor.name) == choice.order
    }
  }

  slap = race.play_beat(choices)

  // These are stated here, where only the race has changed. By the end of the function, there's too
  // much else for the prover to search.
  prove was.had_orders_followed_in(race)
  prove is_field_of(race, @people)

  lines = bulletin.beat_lines(race, slap, aims_and_jabs)
  winners = race.winners()
  if winners.is_empty() { return News { lines } }
  @phase = :gathering(gathering_beats)
  @end_occasion(lines, winners)
}

// Credits the winners, adds the closing words to `lines`, and moves on to the next occasion.
fn Party.end_occasion(edit self, take lines: List<Text>, winners: [Tingle]) -> News {
  proved require @phase is :gathering(_) and winners.all_distinct(winner => winner.name)
  proved require every winner in winners { @people.has(winner.name) or is_bot(winner.name) }
  claim identical(self, Party { ..old self, scoreboard: @scoreboard, races_run: @races_run })
  claim @races_run == old @races_run + 1 and @scoreboard.has_credited(old @scoreboard, winners)
  claim is_who_gained(result.winners, @scoreboard, old @scoreboard)
  claim every line in old lines { result.lines.has(line) }

  names = @scoreboard.credit(winners)
  closing = [occasion.for_race(@races_run).ending, bulletin.score_line(@scoreboard.wins)]
  @races_run = count.next(@races_run)
  News { lines: lines + closing, winners: names }
}

// Adds the computer tingles' choices to the people's.
fn with_bots(take choices: Choices, bots: Choices) -> Choices {
  claim every name: Text {
    result.made_by(name)
      == if is_bot(name) { bots.made_by(name) } else { (old choices).made_by(name) }
  }

  for bot in Bot.all { choices.set(bot.title, bots.made_by(bot.title)) }
  choices
}

// The lines that end one person's bulletin.
pub fn Party.own_lines(self, name: Str, news: News) -> List<Text> {
  proved require @people.has(name)
  claim result.has("You win!") == news.winners.has(name)

  if news.winners.has(name) { ["You win!"] } else { @outlook(name) }
}

fn Party.outlook(self, name: Str) -> List<Text> {
  proved require @people.has(name)

  :racing(race) = @phase else return []
  bulletin.outlook(race, race.entrant(name))
}

// What a typed line does to the party during a beat. src/answer.stet decides what to say to it.
part of party

// What the party would say to this line, and make of it. A line that wasn't understood is none.
pub fn Party.answer_to(self, name: Str, typed: Command?) -> Answer {
  proved require @people.has(name)
  claim never panics
  claim terminates
  claim if @phase is :racing(race) {
    answer.is_right_in_race(result, race, race.entrant(name), @choice_of(name), typed)
  } else {
    answer.is_right_without_race(result, typed)
  }

  :racing(race) = @phase else return answer.without_race(typed)
  answer.in_race(race, race.entrant(name), @choice_of(name), typed)
}

// Carries out what a player typed, and returns the reply.
pub fn Party.answer(edit self, name: Str, typed: Command?) -> Text {
  spec was = old self
  proved require @people.has(name)
  claim never panics
  claim terminates
  claim result == was.answer_to(name, typed).reply

  // All that a line can change is its own player's choice, and a refusal changes nothing.
  claim match was.answer_to(name, typed).new_choice {
    some(choice) => @has_noted(was, name, choice)
    none => identical(self, was)
  }

  // No order replaces a jab.
  claim typed is some(:jab(_) | :stay)
    or @choice_of(name).jab_victim == was.choice_of(name).jab_victim

  Answer { reply, new_choice } = @answer_to(name, typed)
  if take new_choice is some(choice) { @choices.set(name, choice) }
  reply
}

// Nothing has changed since `was` but this player's choice, which is now this one.
spec fn Party.has_noted(self, was: Party, name: Str, choice: Choice) -> Bool {
  @differs_only_in_choices_from(was)
    and @choice_of(name) == choice
    and every other: Text { other == name or @choice_of(other) == was.choice_of(other) }
}

// The two are the same in all but the choices for the coming beat.
pub spec fn Party.differs_only_in_choices_from(self, other: Party) -> Bool {
  identical(self, Party { ..other, choices: @choices })
}

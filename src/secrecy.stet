// Proves that until a beat ends, nothing that a player is sent depends on anyone else's choice,
// which is their order and their jab. Nothing calls this code. There's a function for each way that
// a connection can reach the room, which src/main.stet lists. Each acts in two rooms that look
// alike, and finds that they still do.
part of room

// The rooms may differ in the other players' orders and jabs for the coming beat, and in what other
// players have been told.
spec fn look_alike(one: Room, other: Room, viewer: Str) -> Bool {
  one.party.differs_only_in_choices_from(other.party)
    and one.party.choice_of(viewer) == other.party.choice_of(viewer)
    and identical(one.outboxes.get(viewer), other.outboxes.get(viewer))
}

// The viewer types the same in both rooms, but a rival may type anything in each.
pub fn typing_shows_no_choice(
  edit one: Room,
  edit other: Room,
  edit tx: Tx,
  viewer: Str,
  typist: Str,
  line: Command?,
  other_line: Command?,
) -> ProofOnly<Bool> fails nothing {
  proved require look_alike(one, other, viewer)
    and (typist != viewer or identical(line, other_line))
  claim result

  // The viewer gets the same answer in both. A proof knows nothing of a call that may not return,
  // so this makes the two calls.
  if typist == viewer and one.party.people.has(typist) {
    answers = (one.party.answer_to(typist, line), other.party.answer_to(typist, line))
    prove answers.0 == answers.1
  }

  one.obey(edit tx, typist, line)
  other.obey(edit tx, typist, other_line)
  proof_only(look_alike(one, other, viewer))
}

pub fn joining_shows_no_choice(
  edit one: Room,
  edit other: Room,
  edit tx: Tx,
  viewer: Str,
  name: Str,
) -> ProofOnly<Bool> fails nothing {
  proved require look_alike(one, other, viewer)
  claim result

  has_joined_one = one.join(edit tx, name)
  has_joined_other = other.join(edit tx, name)
  proof_only(has_joined_one == has_joined_other and look_alike(one, other, viewer))
}

pub fn leaving_shows_no_choice(
  edit one: Room,
  edit other: Room,
  viewer: Str,
  name: Str,
) -> ProofOnly<Bool> fails nothing {
  proved require look_alike(one, other, viewer)
  claim result

  one.leave(name)
  other.leave(name)
  proof_only(look_alike(one, other, viewer))
}

pub fn reading_shows_no_choice(
  edit one: Room,
  edit other: Room,
  viewer: Str,
  reader: Str,
) -> ProofOnly<Bool> fails nothing {
  proved require look_alike(one, other, viewer)
  claim result

  has_output = (one.has_output(reader), other.has_output(reader))
  sent = (one.take_outbox(reader), other.take_outbox(reader))
  is_same =
    has_output.0 == has_output.1 and sent.0.text == sent.1.text and sent.0.is_last == sent.1.is_last
  proof_only((reader != viewer or is_same) and look_alike(one, other, viewer))
}

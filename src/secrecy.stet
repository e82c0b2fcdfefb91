// Proves that until a beat ends, nothing that a player is sent depends on anyone's order. Nothing
// calls this code. There's a function for each way that a connection can change the room, so a new
// way needs a new one. Each acts in two rooms that look alike, and finds that they still do.
part of room

// The rooms may differ in the orders for the coming beat, and in what other players have been told.
spec fn look_alike(one: Room, other: Room, viewer: Str) -> Bool {
  one.party.differs_only_in_orders_from(other.party)
    and identical(one.outboxes.get(viewer), other.outboxes.get(viewer))
}

// The viewer types the same in both rooms, but a rival may type anything in each.
pub fn typing_shows_no_order(
  edit one: Room,
  edit other: Room,
  edit tx: Tx,
  viewer: Str,
  typist: Str,
  line: Command?,
  other_line: Command?,
) -> ProofOnly<Bool> fails nothing {
  proved require look_alike(one, other, viewer)
    and (typist != viewer or identical(line, other_line))
  claim result

  one.obey(edit tx, typist, line)
  other.obey(edit tx, typist, other_line)
  prove one.party.differs_only_in_orders_from(other.party)
  prove one.outboxes.has(typist) and other.outboxes.has(typist)
  prove one.outboxes.get(viewer)?.is_last == other.outboxes.get(viewer)?.is_last
  prove one.outboxes.get(viewer)?.text == other.outboxes.get(viewer)?.text
  prove identical(one.outboxes.get(viewer), other.outboxes.get(viewer))
  proof_only(look_alike(one, other, viewer))
}

pub fn joining_shows_no_order(
  edit one: Room,
  edit other: Room,
  edit tx: Tx,
  viewer: Str,
  name: Str,
) -> ProofOnly<Bool> fails nothing {
  proved require look_alike(one, other, viewer)
  claim result

  has_joined_one = one.join(edit tx, name)
  has_joined_other = other.join(edit tx, name)
  proof_only(has_joined_one == has_joined_other and look_alike(one, other, viewer))
}

pub fn leaving_shows_no_order(
  edit one: Room,
  edit other: Room,
  viewer: Str,
  name: Str,
) -> ProofOnly<Bool> fails nothing {
  proved require look_alike(one, other, viewer)
  claim result

  one.leave(name)
  other.leave(name)
  proof_only(look_alike(one, other, viewer))
}

pub fn reading_shows_no_order(
  edit one: Room,
  edit other: Room,
  viewer: Str,
  reader: Str,
) -> ProofOnly<Bool> fails nothing {
  proved require look_alike(one, other, viewer)
  claim result

  has_output = (one.has_output(reader), other.has_output(reader))
  sent = (one.take_outbox(reader), other.take_outbox(reader))
  is_same =
    has_output.0 == has_output.1 and sent.0.text == sent.1.text and sent.0.is_last == sent.1.is_last
  proof_only((reader != viewer or is_same) and look_alike(one, other, viewer))
}

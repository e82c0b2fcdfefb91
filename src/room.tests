import ./command

test "everyone in a crowd is sent the whole bulletin, and then their own outlook" (seed: Int) {
  names = ["ann", "ben", "cat", "dan", "eve", "fay"]
  var room = Room { party: Party.new(seed) }, tx = Tx.for_test()
  for name in names { expect room.join(edit tx, name) }
  for _ in 0..20 {
    for name in names {
      room.obey(edit tx, name, command.parse("prickle up"))
      room.obey(edit tx, name, command.parse("up"))
      _ = room.take_outbox(name)
    }

    var party = copy room.party
    news = party.end_beat()
    room.end_beat(edit tx)
    for name in names {
      expect room.take_outbox(name).text == (news + party.outlook(name)).join("\n") + "\n"
    }
  }
}

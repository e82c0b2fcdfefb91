import ./command

test "everyone in a crowd is sent the whole bulletin, and then their own outlook" (seed: Int) {
  names = ["ann", "ben", "cat", "dan", "eve", "fay"]
  var room = Room { party: Party.new(seed) }, tx = Tx.for_test()
  for name in names { expect room.join(edit tx, name) }
  for _ in 0..20 {
    for name in names {
      room.obey(edit tx, name, command.parse("prickle up"))
      room.obey(edit tx, name, command.parse("up"))
      _ = room.take_outbox(name)
    }

    var party = copy room.party
    news = party.end_beat()
    room.end_beat(edit tx)
    for name in names {
      expect room.take_outbox(name).text
        == (news.lines + party.own_lines(name, news)).join("\n") + "\n"
    }
  }
}

type Guest = ann | ben | cat | dan | eve | fay

// Before each beat, one guest may come or go. The host prickles, so that there are always slaps.
test "whenever they came, everyone who hears a slap was warned of it since the beat before" (
  seed: Int,
  comings_and_goings: [Guest?; 30],
) {
  var room = Room { party: Party.new(seed) }, tx = Tx.for_test(), slaps = 0
  expect room.join(edit tx, "Host")
  for guest in comings_and_goings {
    if guest?.name is some(name) and not room.join(edit tx, name) { room.leave(name) }
    room.obey(edit tx, "Host", command.parse("prickle up"))

    names = copy room.party.people
    heard = names.map(name => room.take_outbox(name).text)
    room.end_beat(edit tx)
    for i, name in names {
      slap = room.outboxes.at(name).text.cut_text("SLAP on ").1 else continue
      expect heard[i].contains("HAND RAISED over {slap.cut('!').0}!")
      slaps += 1
    }
  }

  expect slaps >= 3
}

// What the connections share. Each player has an outbox here, and only that player's own task
// writes to their socket, so a slow reader delays nobody else.
part secrecy

import shared_state { SharedState, Table, Tx, Visitor }
import tasks
import ./command { Command }
import ./count
import ./outbox { Outbox }
import ./party { Party }

const output_added = tasks.Notify.new()

pub shared port Shared = SharedState<Room>

pub type Room { party: Party, outboxes: Table<Text, Outbox> = Table() }
  claim every name: Text { @outboxes.has(name) == @party.people.has(name) }

fn Room.visit_tables(edit self, edit visitor: Visitor) { @outboxes.visit(edit visitor) }

pub fn new(seed: Int) -> SharedState<Room> {
  shared_state.new(Room { party: Party.new(seed) }, Room.visit_tables)
}

// This is woken whenever the player's outbox grows.
pub fn output_for(name: Str) -> tasks.Notify { output_added.derive_from_text(name) }

fn Room.tell(edit self, edit tx: Tx, name: Str, text: Str) {
  proved require @outboxes.has(name)
  claim identical(@party, old @party)
  claim @outboxes.get(name) is some(after)
    and (old @outboxes).get(name) is some(earlier)
    and after.text == earlier.text_after(text)
    and after.is_last == earlier.is_last_after(text)
  claim every other: Text {
    other == name or identical(@outboxes.get(other), (old @outboxes).get(other))
  }

  @outboxes.at_to_edit(name).add_line(text)
  tx.wake_all(output_for(name))
}

// Returns false if the name is taken.
pub fn Room.join(edit self, edit tx: Tx, name: Str) -> Bool {
  claim result == (old @party).is_name_free(name) and (result or identical(self, old self))
  claim every other: Text {
    other == name or identical(@outboxes.get(other), (old @outboxes).get(other))
  }

  // The party takes the newcomer in, and they're sent what it says to them.
  claim Party.join.calls.size == if result { 1 } else { 0 }
  claim before Party.join(party, newcomer) { identical(party, old @party) and newcomer == name }
  claim every Party.join(party, _) returned news {
    identical(@party, party)
      and @outboxes.get(name) is some(outbox)
      and (outbox.is_last or outbox.text.contains(news))
  }

  if not @party.is_name_free(name) { return false }
  @outboxes.put(name, Outbox.new())
  news = @party.join(name)
  @tell(edit tx, name, "Welcome, {name}.\n{command.help}\n{news}")
  true
}

pub fn Room.leave(edit self, name: Str) {
  require @outboxes.has(name)
  claim Party.leave.calls.size == 1
  claim before Party.leave(party, leaver) { identical(party, old @party) and leaver == name }
  claim every Party.leave(party, _) returned _ { identical(@party, party) }

  @party.leave(name)
  @outboxes.remove(name)
}

// Only the player who typed a line hears of it.
pub fn Room.obey(edit self, edit tx: Tx, name: Str, typed: Command?) {
  spec answer = (old @party).answer_to(name, typed)
  require @outboxes.has(name)
  claim never panics
  claim @party.differs_only_in_choices_from((old self).party)
  claim @party.choice_of(name) == (answer.new_choice else (old @party).choice_of(name))
  claim every other: Text {
    other == name or @party.choice_of(other) == (old @party).choice_of(other)
  }

  claim every other: Text {
    other == name or identical(@outboxes.get(other), (old self).outboxes.get(other))
  }

  claim @outboxes.get(name) is some(after)
    and (old @outboxes).get(name) is some(earlier)
    and after.text == earlier.text_after(answer.reply)
    and after.is_last == (typed == :quit or earlier.is_last_after(answer.reply))

  // The party hears the line once, and what it makes of it is kept.
  claim Party.answer.calls.size == 1
  claim before Party.answer(party, typist, line) {
    identical(party, old @party) and typist == name and identical(line, typed)
  }

  claim every Party.answer(party, _, _) returned _ { identical(@party, party) }

  reply = @party.answer(name, typed)
  @tell(edit tx, name, reply)
  if typed == :quit { @outboxes.at_to_edit(name).close() }
}

// A panic here would end the server for everyone.
fn Room.end_beat(edit self, edit tx: Tx) {
  claim never panics except [count.is_full]

  // The party plays one beat, and everyone is sent its bulletin, unless they're being dropped.
  claim Party.end_beat.calls.size == 1
  claim before Party.end_beat(party) { identical(party, old @party) }
  claim every Party.end_beat(party) returned news {
    identical(@party, party)
      and every name in party.people { @has_told(old self, name, news.lines.join("\n")) }
  }

  news = @party.end_beat()
  text = news.lines.join("\n")
  spec played = @party
  for done, name in copy @party.people {
    invariant every i, other in played.people {
      if i < done {
        @has_told(old self, other, text)
      } else {
        identical(@outboxes.get(other), (old @outboxes).get(other))
      }
    }

    @send_bulletin(edit tx, name, text, @party.own_lines(name, news))
  }
}

// Sends the news that everyone gets, and then the player's own lines.
fn Room.send_bulletin(edit self, edit tx: Tx, name: Str, news: Str, own_lines: [Text]) {
  proved require @outboxes.has(name)
  claim identical(@party, old @party) and @has_told(old self, name, news)
  claim every other: Text {
    other == name or identical(@outboxes.get(other), (old @outboxes).get(other))
  }

  @tell(edit tx, name, news)
  for line in own_lines { @tell(edit tx, name, line) }
}

// This is the first thing that the player has been told since `was`.
spec fn Room.has_told(self, was: Room, name: Str, text: [u8]) -> Bool {
  @outboxes.get(name) is some(after)
    and was.outboxes.get(name) is some(earlier)
    and after.text.bytes.starts_with(earlier.text_after(text))
}

// Each beat starts after the last bulletin, and doesn't try to make up for lost time.
pub fn keep_the_beat(beat: Duration) {
  while wait_out(beat) {
    shared_state.change(Shared, (room, tx) => room.end_beat(edit tx))
  }
}

// While the server is held up, bulletins go unsent and orders unread. That could use up the whole
// of one long sleep, but only one of ten short ones. Returns false if the server is stopping.
fn wait_out(beat: Duration) -> Bool {
  for _ in 0..10 {
    if tasks.sleep(beat / 10) is not :woke { return false }
  }

  true
}

pub fn Room.has_output(self, name: Str) -> Bool { not @outboxes.at(name).text.is_empty() }

pub fn Room.take_outbox(edit self, name: Str) -> Outbox {
  replace(edit @outboxes.at_to_edit(name), Outbox.new())
}

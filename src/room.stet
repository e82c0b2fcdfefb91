// What the connections share. Each player has an outbox here, and only that player's own task
// writes to their socket, so a slow reader delays nobody else.
part secrecy

import shared_state { SharedState, Table, Tx, Visitor }
import tasks
import ./command { Command }
import ./count
import ./outbox { Outbox }
import ./party { Party }

const output_added = tasks.Notify.new()

pub shared port Shared = SharedState<Room>

pub type Room { party: Party, outboxes: Table<Text, Outbox> = Table() }
  claim every name: Text { @outboxes.has(name) == @party.people.has(name) }

fn Room.visit_tables(edit self, edit visitor: Visitor) { @outboxes.visit(edit visitor) }

pub fn new(seed: Int) -> SharedState<Room> {
  shared_state.new(Room { party: Party.new(seed) }, Room.visit_tables)
}

// This is woken whenever the player's outbox grows.
pub fn output_for(name: Str) -> tasks.Notify { output_added.derive_from_text(name) }

fn Room.tell(edit self, edit tx: Tx, name: Str, text: Str) {
  proved require @outboxes.has(name)
  claim identical(@party, old @party)
  claim @outboxes.get(name) is some(after)
    and (old @outboxes).get(name) is some(earlier)
    and after.text == earlier.text_after(text)
    and after.is_last == earlier.is_last_after(text)
  claim every other: Text {
    other == name or identical(@outboxes.get(other), (old @outboxes).get(other))
  }

  @outboxes.at_to_edit(name).add_line(text)
  tx.wake_all(output_for(name))
}

// Returns false if the name is taken.
pub fn Room.join(edit self, edit tx: Tx, name: Str) -> Bool {
  claim result == (old @party).is_name_free(name) and (result or identical(self, old self))
  claim every other: Text {
    other == name or identical(@outboxes.get(other), (old @outboxes).get(other))
  }

  if not @party.is_name_free(name) { return false }
  @outboxes.put(name, Outbox.new())
  news = @party.join(name)
  @tell(edit tx, name, "Welcome, {name}.\n{command.help}\n{news}")
  true
}

pub fn Room.leave(edit self, name: Str) {
  require @outboxes.has(name)

  @party.leave(name)
  @outboxes.remove(name)
}

// Only the player who typed a line hears of it.
pub fn Room.obey(edit self, edit tx: Tx, name: Str, typed: Command?) {
  require @outboxes.has(name)
  claim never panics
  claim @party.differs_only_in_orders_from((old self).party)
  claim every other: Text {
    other == name or identical(@outboxes.get(other), (old self).outboxes.get(other))
  }

  claim @outboxes.get(name) is some(after)
    and (old @outboxes).get(name) is some(earlier)
    and after.text == earlier.text_after(reply_of(old @party, name, typed))
    and after.is_last
      == (typed == :quit or earlier.is_last_after(reply_of(old @party, name, typed)))

  reply = @party.answer(name, typed)
  @tell(edit tx, name, reply)
  if typed == :quit { @outboxes.at_to_edit(name).close() }
}

// A panic here would end the server for everyone.
fn Room.end_beat(edit self, edit tx: Tx) {
  claim never panics except [count.is_full]

  news = @party.end_beat().join("\n")
  for name in copy @party.people {
    @tell(edit tx, name, news)
    for line in @party.outlook(name) { @tell(edit tx, name, line) }
  }
}

// Each beat starts after the last bulletin, and doesn't try to make up for lost time.
pub fn keep_the_beat(beat: Duration) {
  while wait_out(beat) {
    shared_state.change(Shared, (room, tx) => room.end_beat(edit tx))
  }
}

// While the server is held up, bulletins go unsent and orders unread. That could use up the whole
// of one long sleep, but only one of ten short ones. Returns false if the server is stopping.
fn wait_out(beat: Duration) -> Bool {
  for _ in 0..10 {
    if tasks.sleep(beat / 10) is not :woke { return false }
  }

  true
}

pub fn Room.has_output(self, name: Str) -> Bool { not @outboxes.at(name).text.is_empty() }

pub fn Room.take_outbox(edit self, name: Str) -> Outbox {
  replace(edit @outboxes.at_to_edit(name), Outbox.new())
}

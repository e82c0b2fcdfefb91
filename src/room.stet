// What the connections share. Each player has an outbox here, and only that player's own task
// writes to their socket, so a slow reader delays nobody else.
import shared_state { SharedState, Table, Tx, Visitor }
import tasks

const max_outbox_size = 64 << 10  // A player who falls further behind than this is disconnected.
const output_added = tasks.Notify.new()

// What a player has yet to be sent. If `is_last` is set, their connection ends after that.
pub data Outbox { text: Text = "", is_last: Bool = false }

pub shared port Shared = SharedState<Room>
pub type Room { outboxes: Table<Text, Outbox> = Table() }

fn Room.visit_tables(edit self, edit visitor: Visitor) { @outboxes.visit(edit visitor) }

pub fn new() -> SharedState<Room> { shared_state.new(Room {}, Room.visit_tables) }

// This is woken whenever the player's outbox grows.
pub fn output_for(name: Str) -> tasks.Notify { output_added.derive_from_text(name) }

fn Room.tell(edit self, edit tx: Tx, name: Str, text: Str) {
  edit outbox = @outboxes.at_to_edit(name)
  if outbox.is_last { return }
  outbox.is_last = outbox.text.size + text.size > max_outbox_size
  outbox.text.add(if outbox.is_last { "You fell too far behind. Goodbye." } else { text })
  outbox.text.add("\n")
  tx.wake_all(output_for(name))
}

// Returns false if the name is taken.
pub fn Room.join(edit self, edit tx: Tx, name: Str) -> Bool {
  if @outboxes.keys().any(other => other.equals_no_case_ascii(name)) { return false }
  @outboxes.put(name, Outbox {})
  @tell(edit tx, name, "Welcome, {name}.")
  true
}

pub fn Room.leave(edit self, name: Str) { @outboxes.remove(name) }

pub fn Room.has_output(self, name: Str) -> Bool { not @outboxes.at(name).text.is_empty() }

pub fn Room.take_outbox(edit self, name: Str) -> Outbox {
  replace(edit @outboxes.at_to_edit(name), Outbox {})
}

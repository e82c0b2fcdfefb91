// Handles one connection: it asks for a name, and then passes lines in and bulletins out.
import net
import shared_state
import tasks
import server/listener
import ./command { Command }
import ./outbox { Outbox }
import ./room { Shared }

const max_line_size = 256
const max_name_size = 12

pub const options: listener.Options = listener.Options {
  max_connections: 100,
  idle_timeout: 15m,
  shutdown_timeout: 4s,
  files_per_connection: 0,
  memory_per_connection: 256 << 10,
  limits: tasks.Limits { cpu: :per_slice(10s), memory: 4 << 20 },
}

const greeting = """
  RACE UP THE SLEEPING LEG
  Somebody has been sitting on their leg, and you are a tingle in its toes.
  """

const name_prompt = "What's your name?\n"

// However the connection ends, even in a panic, its Member is dropped, which frees the name.
unique type Member { name: Text } cleanup leave(name)

// These five are a connection's only ways to the room, as a claim in src/main.stet says.
fn join(name: Str) -> Bool {
  shared_state.change(Shared, (state, tx) => state.join(edit tx, name))
}

fn leave(name: Str) { shared_state.change(Shared, (state, _) => state.leave(name)) }

fn obey(name: Str, typed: Command?) {
  shared_state.change(Shared, (state, tx) => state.obey(edit tx, name, typed))
}

fn has_output(name: Str) -> Bool { shared_state.read(Shared, state => state.has_output(name)) }

fn take_outbox(name: Str) -> Outbox {
  shared_state.change(Shared, (state, _) => state.take_outbox(name))
}

spec fn is_name(word: [u8]) -> Bool {
  1 <= word.size <= 12
    and word.all(byte => byte.is_letter() or byte.is_digit())
    and not word.equals_no_case_ascii("help")
    and not word.equals_no_case_ascii("quit")
}

// Everyone sees a name, so it mustn't be able to pass for a bulletin or to steer a terminal.
fn parse_name(word: [u8]) -> Text? {
  name = try word.utf8()
  if not (1 <= name.size <= max_name_size) { return none }
  if name.bytes.all(byte => byte.is_letter() or byte.is_digit()) { name } else { none }
}

// Returns none if the newcomer quits instead of joining.
fn admit(edit connection: listener.Connection) -> Member? {
  // Dropping the Member takes a player out of the game, so it has to be this one.
  claim if succeeds and result is some(member) { join(member.name) returned true }

  connection.send("{greeting}\n{name_prompt}")
  loop {
    connection.mark_idle()
    line = connection.read_line(max_line_size)

    // A player's other commands are names here, and so is "h", so this isn't `command.parse`.
    word = line.trim()
    if word.equals_no_case_ascii("quit") {
      connection.send("Goodbye.\n")
      return none
    }

    if word.equals_no_case_ascii("help") or word == "?" {
      connection.send("{command.help}\n{name_prompt}")
      continue
    }

    name = parse_name(word) else {
      connection.send("A name is 1 to {max_name_size} letters (a to z) or digits. Try another.\n")
      continue
    }

    if join(name) { return Member { name } }
    connection.send("That name is taken. Try another.\n")
  }
}

pub fn handle_connection(edit connection: listener.Connection) {
  // Nobody joins unless the line that they've just typed is a name.
  claim before join(name) {
    last listener.Connection.read_line returned line and name == line.trim() and is_name(name)
  }

  // A connection only gives orders and reads an outbox under a name that it has had accepted.
  claim before obey(name, _) { join(name) returned true }
  claim before has_output(name) { join(name) returned true }
  claim before take_outbox(name) { join(name) returned true }

  member = admit(edit connection) else return
  loop {
    outbox = take_outbox(member.name)
    connection.send(outbox.text)
    if outbox.is_last { return }

    connection.mark_idle()
    line = connection.read_line_or(
      max_line_size,
      room.output_for(member.name),
      () => has_output(member.name),
    ) else continue
    if line.trim().is_empty() { continue }

    obey(member.name, command.parse(line))
  }
}

// The listener calls this whenever a connection ends, unless handle_connection returned normally.
pub fn send_goodbye(socket: net.Conn, reason: listener.EndReason) {
  goodbye = match reason {
    :full => "This leg can't hold another tingle. Try again soon.\n"
    :draining => "The owner is going home. Goodbye.\n"
    :idle => "You have faded away. Goodbye.\n"
    :too_long => "That line was far too long. Goodbye.\n"
    :stopped(_) | :closed | :aborted => return
  }

  _ = Net.write(socket, goodbye)
}

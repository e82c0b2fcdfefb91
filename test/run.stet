// Fills the built server with players on real sockets, and has them race to the hip.
import exec
import net
import settings
import streams
import tasks

const max_players = 100

// A refused order leaves the one before it standing, so this moves if it can, and else prickles.
// Now and then it dawdles, so that the crowd spreads out. Otherwise it jabs the leader if it can.
fn orders_for(outlook: Str) -> Text {
  if Random.below(5) == 0 { return "map\n" }
  if outlook.contains("Above:") { "j\np l\nl\n" } else { "j\np u\nu\n" }
}

// Plays until the race ends, and returns the line that names the winner.
fn play(client: net.Conn) -> Text {
  var lines = streams.LineReader.new_fail_fast(max_line_bytes: 200), warned = "", result = ""
  while client.next_line(edit lines) {
    line = lines.line().utf8_lossy()
    if line.strip_prefix("SLAP on ") is some(rest) and rest.cut('!').0 != warned {
      panic("a slap didn't land where its warning said")
    }

    if line.strip_prefix("HAND RAISED over ") is some(rest) { warned = rest.cut('!').0 }
    if line.starts_with("You (") { client.add(orders_for(line).bytes) }
    if line.contains(" WIN") { result = line }
    if line.starts_with("The owner leaps up") { return result }
  }

  panic("a player was disconnected")
}

fn main() {
  program = Env.get("PROGRAM") else panic("PROGRAM isn't set")
  port = settings.port("PORT") else panic("PORT isn't set")
  command = exec.any_program(program, ["--listen", "127.0.0.1:{port}", "--beat", "100ms"])
  :started(server) = exec.start(command, exec.Start { output: :pipe, error: :inherit })
    else panic("the server didn't start")
  if Exec.stream(server, :output)?.next() is none { panic("the server didn't start") }

  if exec.run(command, timeout: 10s).code() != 1 { panic("a port that's taken wasn't a failure") }

  var clients = List<net.Conn>()
  for _ in 0..max_players { clients.push(net.connect("127.0.0.1", port)) }
  for number, client in clients { client.add("Longname{number.zero_pad(4)}\n".bytes) }

  :whole(results) = tasks.within(3m, () => tasks.map(clients, client => play(client)))
    else panic("the race never ended")
  if results[0].is_empty() or results.any(result => result != results[0]) {
    panic("the players disagree about who won")
  }

  refusal = net.connect("127.0.0.1", port).next() else []
  if not refusal.starts_with("This leg can't hold") { panic("a player too many was let in") }
  if exec.stop(server, :term, 10s) is not :exited(0) { panic("the server didn't stop cleanly") }
}

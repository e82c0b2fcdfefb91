// sleeping-leg --listen HOST:PORT [--beat 2.5s]
//
// Race Up the Sleeping Leg: a game for anyone with a line-by-line TCP client.

import cli
import net
import tasks
import server/listener
import ./room { Shared }
import ./talk

type Beat = Duration where 10ms <= it <= 1m, "has to be from 10ms to 1m"

data Options is cli.Cli {
  listen: net.Address,  // where players connect
  beat: Beat = 2.5s,    // the time that players have for each order
}

// src/secrecy.stet proves that none of a connection's ways to the room shows anyone's order or jab.
// Give a new one a proof there before you list it here.
claim never uses Shared except [
  talk.join,
  talk.leave,
  talk.obey,
  talk.has_output,
  talk.take_outbox,
  room.keep_the_beat,
]

// The exit code is 2 for a bad option, and 1 for any other failure.
fn main() {
  Options { listen: address, beat } = cli.read<Options>("sleeping-leg")
  with Shared = room.new(Random.below(Int.max_value())) {
    has_listened = listener.serve(
      address.host,
      address.port,
      talk.options,
      port => Console.line("listening on {address.line_with_port(port)}"),
      connection => talk.handle_connection(edit connection),
      talk.send_goodbye,
      background: () => room.keep_the_beat(beat),
    )
    if not has_listened { tasks.quit(1) }
  }
}

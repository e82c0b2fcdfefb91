// These tests run the real main on a simulated network and clock.
import tasks
import server/scenarios { checkpoint, close, send_sigterm, wait, write_bytes }

with scenarios

fn with_server(scenario: fn()) {
  scenarios.run(main, settings: ["--listen", "127.0.0.1:8090"], scenario)
}

// Sends text on the named connection, which stays open, and returns what arrives straight away.
fn send(connection: Str, text: Str) -> Text {
  write_bytes(connection, text, 200ms).bytes().utf8_lossy()
}

fn receive(connection: Str) -> Text { send(connection, "") }

test "a player is asked for a name until they give a good one" {
  with_server(() => {
    expect receive("a").ends_with("What's your name?\n")
    for bad in ["", "Mina Jones", "Bartholomewww", "\x1b[2J", "Zoë"] {
      expect send("a", "{bad}\n").starts_with("A name is 1 to 12")
    }

    expect send("a", " Mina \r\n").starts_with("Welcome, Mina.")
  })
}

test "a name is taken, in any case, until its player leaves" {
  with_server(() => {
    expect send("a", "Mina\n").contains("Welcome, Mina.")
    expect send("b", "MINA\n").ends_with("That name is taken. Try another.\n")
    close("a")
    wait(100ms)
    expect send("b", "MINA\n").starts_with("Welcome, MINA.")
  })
}

test "only one of several who ask for a name at once gets it" {
  with_server(() => {
    replies = simulate(only: [], () => tasks.map_index(3, i => send("client-{i}", "Mina\n")))
    expect replies.count(reply => reply.contains("Welcome, Mina.")) == 1
    expect replies.count(reply => reply.contains("That name is taken.")) == 2
  })
}

test "an endless line ends the connection" {
  with_server(() => {
    _ = send("a", "Mina\n")
    reply = write_bytes("a", "u".repeat(300), 5s)
    expect reply.bytes() == "That line was far too long. Goodbye.\n"
    expect reply.is_closed()
  })
}

test "a shutdown says goodbye, and doesn't wait for anyone" {
  with_server(() => {
    _ = send("a", "Mina\n")
    since = checkpoint()
    send_sigterm()
    expect since.exit_codes() == [0]
    expect checkpoint().at - since.at < 1000
    expect receive("a").ends_with("The owner is going home. Goodbye.\n")
  })
}

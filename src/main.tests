// These tests run the real main on a simulated network and clock.
import tasks
import server/scenarios { checkpoint, close, send_sigterm, wait, write_bytes, write_bytes_until }

with scenarios

// ---- Helpers ------------------------------------------------------------------------------------

fn with_server(scenario: fn()) {
  scenarios.run(main, settings: ["--listen", "127.0.0.1:8090"], scenario)
}

// Sends text on the named connection, which stays open, and returns what arrives straight away.
fn send(connection: Str, text: Str) -> Text {
  write_bytes(connection, text, 200ms).bytes().utf8_lossy()
}

fn receive(connection: Str) -> Text { send(connection, "") }

// Sends text, and returns all that arrives until `ending` has.
fn send_until(connection: Str, text: Str, ending: Str) -> Text {
  reply = write_bytes_until(connection, text, 5m, so_far => so_far.bytes().contains(ending))
  expect reply.bytes().contains(ending)
  reply.bytes().utf8_lossy()
}

// Connects these players, each on a connection of their name, and waits for the race to start.
fn start_race(names: [Str]) {
  for name in names { _ = send(name, "{name}\n") }
  for name in names { _ = send_until(name, "", "You (0)") }
}

// Starts a race of four players, and returns their names from the big toe to the little one.
fn start_race_of_four() -> List<Text> {
  names: List<Text> = ["P1", "P2", "P3", "P4"]
  for name in names { _ = send(name, "{name}\n") }
  starts = names.map(name => send_until(name, "", "You (0)"))
  ["big", "second", "middle", "little"].map(toe => {
    names[starts.find_where(start => start.contains("You (0) {toe} toe")) else panic("it's empty")]
  })
}

// Each player types their line, which may be blank. Returns their replies and bulletins.
fn play_beat(names: [Text], lines: [Str]) -> List<Text> {
  replies = List.filled_by(names.size, i => send(names[i], "{lines[i]}\n"))
  List.filled_by(names.size, i => replies[i] + send_until(names[i], "", "You ("))
}

// Plays a beat in which nobody types anything more, and returns each player's bulletin.
fn next_bulletins(names: [Text]) -> List<Text> { names.map(name => send_until(name, "", "You (")) }

// The same, but returns just the first player's.
fn next_bulletin(names: [Text]) -> Text { next_bulletins(names)[0] }

// Plays two beats, after which Ann is on the instep. Returns the names from the big toe to the
// little one.
fn race_with_ann_on_the_instep() -> List<Text> {
  names = start_race_of_four()
  for line in ["p u", "u"] { _ = play_beat(names, ["", line, "", ""]) }
  names
}

fn place_after(bulletin: Str, words: Str) -> Text? { (try bulletin.cut_text(words).1).cut('!').0 }

// ---- Names --------------------------------------------------------------------------------------

test "a player is asked for a name until they give a good one" {
  with_server(() => {
    expect receive("a").ends_with("What's your name?\n")
    for bad in ["", "Mina Jones", "Bartholomewww", "\x1b[2J", "Zoë"] {
      expect send("a", "{bad}\n").starts_with("A name is 1 to 12")
    }

    expect send("a", " Mina \r\n").starts_with("Welcome, Mina.")
  })
}

test "a name may look like help or quit, or be another command" {
  name = each("Helper", "quit2", "H", "map", "stay", "p", "jab", "J")
  with_server(() => {
    _ = receive("a")
    expect send("a", "{name}\n").starts_with("Welcome, {name}.")
  })
}

test "a name may have 12 letters and digits, and a line 256 bytes" {
  with_server(() => {
    expect send("a", "Bartholomew2\n").contains("Welcome, Bartholomew2.")
    expect send("a", "help".pad_end(256) + "\n").starts_with("Type one order")
    expect send("a", "help".pad_end(257) + "\n") == "That line was far too long. Goodbye.\n"
  })
}

test "a name is taken, in any case, until its player leaves" {
  with_server(() => {
    expect send("a", "Mina\n").contains("Welcome, Mina.")
    expect send("b", "MINA\n").ends_with("That name is taken. Try another.\n")
    close("a")
    wait(100ms)
    expect send("b", "MINA\n").starts_with("Welcome, MINA.")
  })
}

test "only one of several who ask for a name at once gets it" {
  with_server(() => {
    replies = simulate(only: [], () => tasks.map_index(3, i => send("client-{i}", "Mina\n")))
    expect replies.count(reply => reply.contains("Welcome, Mina.")) == 1
    expect replies.count(reply => reply.contains("That name is taken.")) == 2
  })
}

fn has_all_computer_tingles(bulletin: Str) -> Bool {
  ["Pins", "Needles", "Fizz"].all(name => bulletin.contains("{name} ("))
}

test "a newcomer can ask for help before giving a name, and nobody hears of it" {
  with_server(() => {
    start_race(["Mina"])
    help = send("Mina", "help\n")
    _ = receive("new")
    for line in ["help", " HELP ", "?"] {
      expect send("new", "{line}\n") == "{help}What's your name?\n"
    }

    bulletin = send_until("Mina", "", "You (")
    expect bulletin.starts_with("\n-- beat 1 --") and has_all_computer_tingles(bulletin)
    expect send("new", "Bo\n").starts_with("Welcome, Bo.")
  })
}

test "a newcomer can quit, even after a refused name, and nobody hears of it" {
  with_server(() => {
    start_race(["Mina"])
    expect send("new", "mina\n").ends_with("That name is taken. Try another.\n")
    reply = write_bytes("new", "Quit\n", 1s)
    expect reply.bytes().utf8_lossy() == "Goodbye.\n"
    expect reply.is_closed()

    bulletin = send_until("Mina", "", "You (")
    expect bulletin.starts_with("\n-- beat 1 --") and has_all_computer_tingles(bulletin)
  })
}

test "a name that's sent straight after quit doesn't join" {
  with_server(() => {
    reply = write_bytes("new", "help\nquit\nBo\n", 1s)
    expect reply.bytes().ends_with("after each name.\nWhat's your name?\nGoodbye.\n")
    expect reply.is_closed()
  })
}

table Attempt   | word: Str  | reply_ending: Str {
  help          | "help"     | "after each name.\nWhat's your name?\n"
  question_mark | "?"        | "after each name.\nWhat's your name?\n"
  quit          | "quit"     | "Goodbye.\n"
  taken         | "mina"     | "That name is taken. Try another.\n"
  computer      | "pins"     | "That name is taken. Try another.\n"
  malformed     | "quit now" | "or digits. Try another.\n"
}

type Padding = Int where 0 <= it <= 20

data Spelling { capitals: [Bool; 8], spaces_before: Padding, spaces_after: Padding, is_crlf: Bool }

fn Spelling.line(self, word: Str) -> Text {
  var line = " ".repeat(@spaces_before)
  for i in 0..word.size {
    letter = word[i..i + 1]
    line.add(if @capitals[i] { letter.upper_ascii() } else { letter })
  }

  line + " ".repeat(@spaces_after) + if @is_crlf { "\r\n" } else { "\n" }
}

test "however a newcomer types, they're answered, and stay out of the game until they're welcomed" (
  attempts: [(Attempt, Spelling); 4],
) {
  with_server(() => {
    start_race(["Mina"])
    for (attempt, spelling) in attempts {
      reply = write_bytes("new", spelling.line(attempt.word), 200ms)
      expect reply.bytes().utf8_lossy().ends_with(attempt.reply_ending)
      expect reply.is_closed() == (attempt == :quit)
    }

    bulletin = send_until("Mina", "", "You (")
    expect bulletin.starts_with("\n-- beat 1 --") and has_all_computer_tingles(bulletin)
  })
}

// ---- Coming and going ---------------------------------------------------------------------------

test "a latecomer is told that the race is on, and all who come and go in a beat are named" {
  with_server(() => {
    start_race(["Bo", "Ann", "Cy", "Di"])
    expect send("Ed", "Ed\n")
      .contains("\nThe race is on! Catch up along the others' paths.\nHand at rest.\n")
    _ = send("Flo", "Flo\n")
    for name in ["Cy", "Di"] { _ = send(name, "quit\n") }
    expect send_until("Bo", "", "You (")
      .starts_with("Ed and Flo join in the toes.\nCy and Di fizzle out.\n")
  })
}

test "a typo costs nothing, and quit ends the connection" {
  with_server(() => {
    start_race(["Mina"])
    expect send("Mina", "jump\n").starts_with("Eh?")
    expect send("Mina", "help\n").starts_with("Type one order each beat.")
    reply = write_bytes("Mina", "quit\n", 1s)
    expect reply.bytes() == "You fizzle out. Goodbye.\n"
    expect reply.is_closed()
  })
}

// ---- Making way ---------------------------------------------------------------------------------

// Starts a race of Bo, Ann and Cy, and returns the name of the computer tingle that joins them.
fn start_race_of_three() -> Text {
  start_race(["Bo", "Ann", "Cy"])
  for name in ["Bo", "Ann"] { _ = send_until(name, "", "You (") }
  bulletin = send_until("Cy", "", "You (")
  bots: List<Text> = ["Pins", "Needles", "Fizz"]
  bots.first_where(bot => bulletin.contains("{bot} (")) else panic("a place is empty")
}

test "everyone hears, once, that a computer tingle has made way" {
  with_server(() => {
    bot = start_race_of_three()
    _ = send("Di", "Di\n")
    for bulletin in next_bulletins(["Bo", "Ann", "Cy", "Di"]) {
      expect bulletin.starts_with("Di joins in the toes.\n{bot} makes way.\n\n-- beat 2 --")
    }

    expect next_bulletin(["Bo", "Ann", "Cy", "Di"]).starts_with("\n-- beat 3 --")

    // The one that fills Di's place comes and goes between two bulletins.
    _ = send("Di", "quit\n")
    expect send("Di again", "Di\n").contains("Welcome, Di.")
    expect send_until("Bo", "", "You (").starts_with("\n-- beat 4 --")
  })
}

test "a computer tingle is said to have made way, even if the newcomer has already quit" {
  with_server(() => {
    bot = start_race_of_three()
    expect send("Di", "Di\nquit\n").ends_with("Goodbye.\n")
    bulletin = send_until("Bo", "", "You (")
    expect bulletin.starts_with("{bot} makes way.\n\n-- beat 2 --") and not bulletin.contains("Di")
  })
}

// ---- Orders -------------------------------------------------------------------------------------

test "a first race begins as README.md shows" {
  with_server(() => {
    expect receive("Mina") == """
      RACE UP THE SLEEPING LEG
      Somebody has been sitting on their leg, and you are a tingle in its toes.
      What's your name?

      """
    welcome = send_until("Mina", "Mina\n", "You (0)")
    expect welcome.starts_with("Welcome, Mina.\n") and welcome.contains("""
      THE WEDDING SPEECH (a slap every 4 beats)
      The best man has reached the groom's schooldays. There are nine more pages.
      Blocked: inside of ankle, outside of calf, front of knee, back of mid thigh.
      Mina joins in the toes.
      Race in 5...
      Race in 4...
      Race in 3...
      Race in 2...
      Race in 1...

      GO!
      """)
    expect welcome.ends_with(" toe. Open: left, right. Slap in 4. Jabs: 1.\n")

    prickled = send_until("Mina", "prickle up\n", "You (1)")
    patch = prickled.strip_prefix("> Prickling ")?.cut('.').0 else panic("it was refused")
    expect prickled.ends_with(" toe. Open: up, left, right. Slap in 3. Jabs: 1.\n")
    moved = send_until("Mina", "up\n", "You (1)")
    expect moved.starts_with("> Moving to {patch}.\n") and moved.contains("\nYou (1) {patch}. ")
  })
}

test "a player prickles a path and then climbs it, one order a beat" {
  with_server(() => {
    start_race(["Mina"])
    expect send("Mina", "\nprickle up\n").starts_with("> Prickling ")
    expect send("Mina", "up\n") == "That way is numb. First: prickle up\n"
    expect send_until("Mina", "", "You (1)").contains(" toe. Open: up, left, right. Slap in 3.")

    bulletin = send_until("Mina", "u\n".repeat(50), "You (1)")
    expect bulletin.contains("-- beat 2 --")
    place = bulletin.cut_text("You (1) ").1?.cut('.').0 else panic("no position")
    expect ["arch", "instep", "edge of foot", "heel"].has(place)
  })
}

test "stay takes an order back" {
  with_server(() => {
    start_race(["Mina"])
    expect send("Mina", "p\nstay\n").ends_with(".\n> Staying put.\n")
    expect send_until("Mina", "", "You (").contains("You (0)")
  })
}

test "a player can look at the map without losing their order" {
  with_server(() => {
    start_race(["Mina"])
    expect send("Mina", "p\nmap\n").contains("\nhigh thigh ")
    expect send_until("Mina", "", "You (").contains("You (1)")
  })
}

test "a move down, a prickle in the toes and an aim at nobody each say why they're refused" {
  with_server(() => {
    names = start_race_of_four()
    bo = names[0]
    _ = send(bo, "p u\n")
    expect send(bo, "down\n") == "Tingles can't go down. That takes a slap.\n"
    expect send(bo, "p here\n") == "You can only prickle from the foot to the hip.\n"
    expect send(bo, "p zed\n") == "Prickle where? Give a direction, or one rival's name.\n"
    expect next_bulletin(names)
      .ends_with("\nYou (1) big toe. Open: up, left, right. Slap in 3. Jabs: 1.\n")
  })
}

test "a prickle under the slap pulls the next one, but earns nothing until the patch wakes" {
  with_server(() => {
    names = start_race_of_four()
    (bo, ann, cy) = (0, 1, 2)
    _ = play_beat(names, ["r", "p u", "", ""])
    _ = play_beat(names, ["", "u", "", ""])
    warned = play_beat(names, ["", "p u u", "", ""])
    expect warned[ann].contains("-- beat 3 --\nHAND RAISED over front of ankle!")

    slapped = play_beat(names, ["p u u", "p u", "p u", ""])
    for player in [ann, bo] {
      expect slapped[player].starts_with("> Prickling front of ankle.\n")
    }

    expect slapped[cy].starts_with("> Prickling edge of foot.\n")
    expect slapped[ann].contains("\nHand drifting toward front of ankle.\n")
    expect slapped[ann].contains("You (2)")
    expect slapped[bo].contains("You (0)") and slapped[cy].contains("You (1)")

    woken = play_beat(names, ["p u u", "p u", "", ""])
    expect woken[ann].ends_with("\nYou (3) instep. Open: up, right. Slap in 3. Jabs: 2.\n")
    expect woken[bo].contains("You (1)")
  })
}

// ---- Jabs and hits ------------------------------------------------------------------------------

test "players who jab at once hear nothing of it until the beat ends, and each scores a hit" {
  with_server(() => {
    names = start_race_of_four()
    (bo, ann, cy) = (0, 1, 2)
    _ = play_beat(names, ["", "p u u", "", ""])
    _ = play_beat(names, ["", "p u", "", ""])
    _ = play_beat(names, ["", "u", "", ""])
    _ = play_beat(names, ["", "p u", "", ""])

    map = send(names[ann], "map\n")
    replies = simulate(only: [], () => tasks.map([bo, cy], player => send(names[player], "j\n")))
    jabbing = "> Jabbing {names[ann]}. That would pull the hand to instep.\n"
    expect replies.all(reply => reply == jabbing)
    expect send(names[ann], "map\n") == map
    jabbed = next_bulletins(names)[ann]
    for player in [bo, cy] { expect jabbed.contains("{names[player]} jabs {names[ann]}.") }

    for _ in 0..2 { _ = next_bulletin(names) }
    slapped = next_bulletins(names)
    expect slapped[ann].contains("{names[ann]} drops to the heel. Hit for ")
    for player in [bo, cy] { expect slapped[player].contains("You (0, 1 hit)") }
  })
}

test "a bulletin tells of aims, then jabs, and then the hand, whichever was typed first" {
  with_server(() => {
    names = race_with_ann_on_the_instep()
    [bo, ann, cy, _] = names else panic("four are racing")
    _ = send(bo, "j {ann}\n")
    _ = send(cy, "p {ann}\n")
    expect next_bulletin(names).lines()[1..5] == [
      "-- beat 3 --",
      "{cy} aims at {ann}.",
      "{bo} jabs {ann}.",
      "HAND RAISED over instep! {ann} is at instep.",
    ]
  })
}

// ---- Forecasts ----------------------------------------------------------------------------------

test "each accepted jab is answered with where it would pull the hand" {
  with_server(() => {
    names = start_race_of_four()
    [bo, ann, cy, di] = names else panic("four are racing")
    at_ann = "> Jabbing {ann}. That would pull the hand to front of ankle.\n"
    at_cy = "> Jabbing {cy}. That would pull the hand to"
    expect send(bo, "jab {ann}\n") == "{ann} is in the toes, out of reach.\n"
    _ = play_beat(names, ["p r u", "p u u", "p u", ""])
    _ = play_beat(names, ["", "u", "u", ""])
    expect play_beat(names, ["", "u", "", ""])[0].contains("\nHAND RAISED over instep!\n")

    // While the hand is raised, the forecast is for the next slap.
    expect send(bo, "j\n") == at_ann
    fourth = next_bulletin(names)
    expect fourth.contains("-- beat 4 --\nSLAP on instep!")
    expect fourth.contains("\nHand drifting toward front of ankle. {ann} is at front of ankle.\n")

    expect send(di, "j {ann}\n") == at_ann
    expect send(di, "j {cy}\n") == "{at_cy} outside of ankle.\n"
    expect send(di, "p u\nj {cy}\n") == "> Prickling heel.\n{at_cy} edge of foot.\n"
    stops_there = each(true, false)
    if stops_there {
      expect next_bulletin(names)
        .contains("\nHand drifting toward edge of foot. {cy} is at edge of foot.\n")
      return
    }

    expect send(di, "stay\nj {cy}\n") == "> Staying put.\n{at_cy} outside of ankle.\n"
    expect next_bulletin(names)
      .contains("-- beat 5 --\n{di} jabs {cy}.\nHand drifting toward outside of ankle.\n")

    expect send(bo, "j\n") == "No jab left. Wake more flesh.\n"
    _ = next_bulletin(names)

    expect send(cy, "j\n") == at_ann
    expect next_bulletin(names)
      .contains("\nHAND RAISED over front of ankle! {ann} is at front of ankle.\n")
  })
}

// ---- Aiming at a rival --------------------------------------------------------------------------

test "a prickle at a rival is carried out, and the rival hears of it after the beat" {
  with_server(() => {
    start_race(["Mina", "Bo"])
    expect send("Mina", "p BO\n").ends_with(", to drag the hand toward Bo.\n")
    expect receive("Bo") == ""
    bulletin = send_until("Bo", "", "You (")
    expect bulletin.contains("Mina aims at Bo.") and bulletin.contains("Mina (1)")
  })
}

test "a move replaces a prickle at a rival, so nobody hears of the aim, but the jab stands" {
  with_server(() => {
    names = race_with_ann_on_the_instep()
    [bo, ann, _, _] = names else panic("four are racing")
    _ = send(bo, "j {ann}\np {ann}\nl\n")
    bulletin = next_bulletin(names)
    expect bulletin.starts_with("\n-- beat 3 --\n{bo} jabs {ann}.\n")
    expect not bulletin.contains(" aims at ")
    expect bulletin.ends_with("\nYou (0) little toe. Open: left, right. Slap now.\n")
  })
}

test "if the rival quits, a prickle at them is still told of, but a jab at them is off" {
  with_server(() => {
    [bo, ann, _, _] = race_with_ann_on_the_instep() else panic("four are racing")
    _ = send(bo, "j {ann}\n")
    expect send(bo, "p {ann}\n") == "> Prickling instep, to drag the hand toward {ann}.\n"
    _ = send(ann, "quit\n")
    bulletin = send_until(bo, "", "You (")
    expect bulletin.starts_with("{ann} fizzles out.\n")
    expect bulletin.contains("\n{bo} aims at {ann}.\n") and not bulletin.contains(" jabs ")
    expect bulletin.ends_with(" Jabs: 1.\n")
  })
}

// Plays six beats, after which Ann has stepped up to front of ankle, and Di's jab is still pulling
// the hand toward the instep. Returns the names from the big toe to the little one.
fn race_with_ann_a_step_ahead_of_the_hand() -> List<Text> {
  names = start_race_of_four()
  _ = play_beat(names, ["p r u", "p u u", "", "p u"])
  _ = play_beat(names, ["", "u", "", "p u"])
  _ = play_beat(names, ["", "", "", "p u"])
  _ = next_bulletin(names)
  _ = play_beat(names, ["", "", "", "j {names[1]}"])
  _ = play_beat(names, ["", "u", "", ""])
  names
}

test "a prickle at a rival counts the player's own jab" {
  with_server(() => {
    names = race_with_ann_a_step_ahead_of_the_hand()
    [_, ann, cy, di] = names else panic("four are racing")
    expect send(cy, "j {ann}\n").ends_with(" That would pull the hand to front of ankle.\n")
    expect send(cy, "p {ann}\n") == "> Prickling outside of ankle, to drag the hand toward {ann}.\n"
    expect next_bulletin(names)
      .contains("\nHAND RAISED over front of ankle! {ann} is at front of ankle.\n")
    expect next_bulletin(names).contains(" {ann} drops to the heel. Hit for {cy} and {di}.\n")
  })
}

test "a prickle at a rival doesn't count a jab that was taken back" {
  with_server(() => {
    names = race_with_ann_a_step_ahead_of_the_hand()
    [_, ann, cy, _] = names else panic("four are racing")
    _ = send(cy, "j {ann}\nstay\n")
    expect send(cy, "p {ann}\n") == "> Prickling instep, to drag the hand toward {ann}.\n"
    expect next_bulletin(names).contains("\nHAND RAISED over instep!\n")
  })
}

// Plays six beats, after which the hand is drifting toward Ann, far above the others. Returns the
// names from the big toe to the little one.
fn race_with_the_hand_drifting_toward_ann() -> List<Text> {
  names = start_race_of_four()
  _ = play_beat(names, ["p r u", "p u u", "p u", ""])
  for line in ["u", "u", "p u", "u"] { _ = play_beat(names, ["", line, "", ""]) }
  expect next_bulletin(names)
    .contains("\nHand drifting toward front of shin. {names[1]} is at front of shin.\n")
  names
}

test "a prickle at a rival is refused if it would save them, and the order before it stands" {
  with_server(() => {
    names = race_with_the_hand_drifting_toward_ann()
    [_, ann, _, di] = names else panic("four are racing")
    expect send(di, "l\n") == "> Moving to middle toe.\n"
    expect send(di, "p {ann}\n") == "Any prickle from here would pull the hand away from {ann}.\n"

    bulletins = next_bulletins(names)
    for bulletin in bulletins {
      expect bulletin.starts_with("\n-- beat 7 --\nHAND RAISED over front of shin!")
    }

    expect bulletins[3].contains("\nYou (0) middle toe.")
    expect next_bulletin(names).contains(" {ann} drops to the heel.\n")
  })
}

test "a prickle at a rival is accepted if the player's jab keeps the hand just as near" {
  with_server(() => {
    names = race_with_the_hand_drifting_toward_ann()
    [_, ann, _, di] = names else panic("four are racing")
    _ = send(di, "j {ann}\n")
    expect send(di, "p {ann}\n") == "> Prickling edge of foot, to drag the hand toward {ann}.\n"
    expect next_bulletin(names).contains("\nHAND RAISED over front of shin!")
  })
}

// ---- Secrecy ------------------------------------------------------------------------------------

test "players who order at once are each obeyed, and hear nothing of each other's orders" {
  with_server(() => {
    names: [Str] = ["Mina", "Bo", "Cy", "Di"]
    start_race(names)
    replies = simulate(only: [], () => tasks.map(names, name => send(name, "p u\n")))
    expect replies.sorted()
      == ["arch", "edge of foot", "heel", "instep"].map(p => "> Prickling {p}.\n")
    for name in names { expect send_until(name, "", "You (").contains("You (1)") }
  })
}

// ---- The countdown and the occasions ------------------------------------------------------------

test "during the countdown, a player can stay put, but can't prickle or see the map" {
  with_server(() => {
    _ = send_until("Bo", "Bo\n", "Race in 5...")
    for line in ["map", "p u", "p pins"] {
      expect send("Bo", "{line}\n") == "Not yet! The race hasn't started.\n"
    }

    expect send("Bo", "stay\n") == "> Staying put.\n"
  })
}

// ---- Warnings and slaps -------------------------------------------------------------------------

test "a slap comes a whole beat after its warning" {
  with_server(() => {
    start_race(["Mina"])
    warning = send_until("Mina", "p\n", "HAND RAISED over ")
    warned_at = checkpoint().at
    place = place_after(warning, "HAND RAISED over ") else panic("no place")
    expect send_until("Mina", "", "SLAP").contains("SLAP on {place}!")
    expect 2500 <= checkpoint().at - warned_at <= 2510
  })
}

test "someone who joins while the hand is raised is warned too" {
  with_server(() => {
    start_race(["Mina"])
    warning = send_until("Mina", "p\n", "HAND RAISED over ")
    place = place_after(warning, "HAND RAISED over ") else panic("no place")
    welcome = send("Bo", "Bo\n")
    expect welcome.contains("HAND RAISED over {place}!") and welcome.contains("\nYou (0) ")
    expect send_until("Bo", "", "SLAP").contains("SLAP on {place}!")
  })
}

test "a player isn't warned off a blocked patch" {
  with_server(() => {
    names = start_race_of_four()
    for line in ["p u", "u"] { _ = play_beat(names, [line, "", "", ""]) }
    bulletin = play_beat(names, ["p u u", "", "", ""])[0]
    expect bulletin.contains("\nHAND RAISED over inside of ankle!\n")
    expect bulletin.ends_with(
      "\nYou (2) arch. Above: a shoelace knot. No way open. Slap now. Jabs: 1.\n"
    )
  })
}

test "a silent player sees a whole race, in which each slap follows its warning, and then the next" {
  with_server(() => {
    start_race(["Mina"])
    race = send_until("Mina", "", "THE TEA CEREMONY")
    expect race.contains("The owner leaps up mid-toast")

    var warned: Text? = none, slaps = 0
    for bulletin in race.split_text("-- beat ") {
      expect place_after(bulletin, "SLAP on ") == warned
      warned = place_after(bulletin, "HAND RAISED over ")
      if warned is not none { slaps += 1 }
    }

    expect slaps >= 3
  })
}

// ---- Winning ------------------------------------------------------------------------------------

// What a climber types on reading this bulletin. A refused order leaves the one before it standing,
// so this moves if it can, and else prickles. It goes round an obstacle, and never under the hand.
fn climbing_orders(bulletin: Str) -> Text {
  way = if bulletin.contains("Above: ") { "left" } else { "up" }
  if bulletin.contains("DON'T go {way}!") { "" } else { "p {way}\n{way}\n" }
}

// The first player climbs alone, until one more step up would bring them to the hip.
fn climb_to_the_last_step(names: [Text]) {
  var bulletin = ""
  for _ in 0..60 {
    if bulletin.contains(" of high thigh. Open: up") { return }
    _ = send(names[0], climbing_orders(bulletin))
    bulletin = next_bulletin(names)
  }

  panic("the climb never ended")
}

test "each of five who share a win is told so, and the sixth player isn't" {
  with_server(() => {
    names: List<Text> = ["Ann", "Bo", "Cy", "Di", "Ed", "Flo"]
    for name in names { _ = send(name, "{name}\n") }
    var bulletins = names.map(name => send_until(name, "", "You (0)"))
    for beat in 0..60 {
      for i, name in names[..5] {
        gathering = if bulletins[i].contains("You (0) little toe") { "" } else { "l\n" }
        _ = send(name, if beat < 3 { gathering } else { climbing_orders(bulletins[i]) })
      }

      bulletins = names.map(name => send_until(name, "", "-- beat "))
      if bulletins[0].contains(" WIN") { break }
    }

    for i, bulletin in bulletins {
      expect bulletin.contains(" and 2 others WIN, ")
      after_scores = bulletin.cut_text("\nMost wins: ").1?.cut('\n').1 else panic("no scores")
      expect after_scores == if i < 5 { "You win!\n" } else { "" }
    }

    for name in names {
      expect not send_until(name, "", "Race in 4...").contains("You win")
    }
  })
}

test "the bulletin that ends a race tells of no jab, and not of the hand" {
  with_server(() => {
    names = start_race_of_four()
    [bo, _, cy, _] = names else panic("four are racing")
    climb_to_the_last_step(names)
    expect send(cy, "j {bo}\n").starts_with("> Jabbing {bo}.")
    bulletin = send_until(bo, "u\n", "You win!")
    expect bulletin.contains("\n{bo} reaches the hip and WINS!\n")
    for words in [" jabs ", "Hand ", "HAND "] { expect not bulletin.contains(words) }
  })
}

test "someone who takes a winner's name before the next beat isn't told that they've won" {
  with_server(() => {
    names = start_race_of_four()
    [bo, _, cy, _] = names else panic("four are racing")
    climb_to_the_last_step(names)
    _ = send(cy, "j {bo}\n")
    _ = send_until(bo, "u\n", "You win!")
    _ = send(bo, "quit\n")
    heard = send_until("namesake", "{bo}\n", "You (0)")
    expect heard.contains("Welcome, {bo}.") and heard.contains("Race in 5...")
    expect not heard.contains("fizzles") and not heard.contains("You win")
  })
}

// ---- The server ---------------------------------------------------------------------------------

test "a beat that nobody could play to is refused" {
  scenarios.run(main, autostart: false, () => {
    expect scenarios.run_command("--listen 127.0.0.1:8090 --beat {each("0s", "2m")}").exit_code == 2
  })
}

test "an order that's typed in good time counts, even if the server is held up" {
  with_server(() => {
    start_race(["Mina"])
    scenarios.main_host().pause(3s)
    _ = send("Mina", "map\nstay\nprickle up\n")
    expect send_until("Mina", "", "You (").contains("You (1)")
  })
}

test "whenever the server is held up, and for however long, players get nine tenths of a beat" {
  delay = each(0s, 1s, 2.3s)
  hold_up = each(100ms, 1s, 2.4s, 1m)
  with_server(() => {
    start_race(["Mina"])
    _ = send_until("Mina", "", "-- beat 1 --")
    told_at = checkpoint().at
    wait(delay)
    scenarios.main_host().pause(hold_up)
    _ = send_until("Mina", "", "-- beat 2 --")
    expect 2250 <= checkpoint().at - told_at - hold_up.ms() <= 2510
  })
}

test "an endless line ends the connection" {
  with_server(() => {
    _ = send("a", "Mina\n")
    reply = write_bytes("a", "u".repeat(300), 5s)
    expect reply.bytes() == "That line was far too long. Goodbye.\n"
    expect reply.is_closed()
  })
}

test "a player who stops reading holds nobody up" {
  with_server(() => {
    start_race(["Mina", "Bo"])
    _ = write_bytes("Bo", "help\n".repeat(1000), 0s)
    started_at = checkpoint().at
    _ = send_until("Mina", "", "-- beat 10 --")
    expect checkpoint().at - started_at <= 25_100
  })
}

test "a player who falls too far behind is told so and dropped, and their name is freed" {
  scenarios.run(main, settings: ["--listen", "127.0.0.1:8090", "--beat", "10ms"], () => {
    _ = send("slow", "Bo\n")
    wait(20s)
    reply = write_bytes_until("slow", "", 10s, so_far => so_far.is_closed())
    expect reply.is_closed()
    expect reply.bytes().ends_with("\nYou fell too far behind. Goodbye.\n")

    // The simulated network holds 64 KB, and so does the outbox. The part of a bulletin that
    // doesn't fit is left out whole, so the outbox may fall short by that much.
    expect (128 << 10) - 256 <= reply.bytes().size <= 130 << 10
    expect send_until("next", "Bo\n", "Welcome").contains("Welcome, Bo.")
  })
}

test "a player who types nothing for a quarter of an hour gives up their place" {
  scenarios.run(main, settings: ["--listen", "127.0.0.1:8090", "--beat", "1m"], () => {
    _ = send("Mina", "Mina\n")
    wait(14m)
    expect not write_bytes("Mina", "", 1s).is_closed()
    wait(2m)
    expect receive("Mina").ends_with("You have faded away. Goodbye.\n")
  })
}

test "a shutdown says goodbye, and doesn't wait for anyone" {
  with_server(() => {
    _ = send("a", "Mina\n")
    since = checkpoint()
    send_sigterm()
    expect since.exit_codes() == [0]
    expect checkpoint().at - since.at < 1000
    expect receive("a").ends_with("The owner is going home. Goodbye.\n")
  })
}

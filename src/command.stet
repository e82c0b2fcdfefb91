// What a player can type.
import ./leg { Level, Patch, Way }

// A prickle can also point down, where a move can't go.
pub type Direction = along(Way) | down

pub type Command =
  | go(Direction)
  | prickle(List<Direction>)  // The route from the tingle to the patch.
  | aim_at(Text)  // Prickle whatever drags the hand toward the tingle of this name, in lower case.
  | jab(Text?)  // A name in lower case, or none for the leading rival.
  | stay
  | map
  | help
  | quit

pub const help = """
  Type one order each beat. The last one counts, and all resolve together.
    up, left, right (u l r)   move onto woken flesh. Left and right go round.
    prickle up (p u, pu, p)   wake a patch: up, down, left, right or here,
                              or two steps away, as in "p up left"
    prickle Mina (p mi)       prickle so as to drag the hand toward Mina
    jab Mina (j mi)           as well as your order, pull the hand onto Mina as
                              hard as ten prickles. "j" alone jabs the leader
    stay, map (m), help, quit
  Every few beats a hand slaps the AVERAGE of the prickles, after one beat's
  warning. Under it, you drop to the heel. You can't step down, so keep a way
  out. Jabs work best when your bulletin says "Slap in 2", and score a hit if
  the slap lands on that rival. You start with one, earn one for every third
  patch you wake and whenever you're slapped, and can hold two.
  The reply to your jab forecasts where it would pull the hand if no rival acts.
  First to the hip wins. A dead heat goes to the most hits, and then to whoever
  woke the most patches, which is the (number) after each name.
  """

fn parse_direction(word: Str) -> Direction? {
  match word {
    "u" | "up" => :along(:up)
    "l" | "left" => :along(:left)
    "r" | "right" => :along(:right)
    "d" | "down" => :down
    else => none
  }
}

fn parse_prickle(words: [Str]) -> Command? {
  match words {
    [] => :prickle([:along(:up)])
    ["here"] => :prickle([])
    [word] => if parse_direction(word) is some(direction) {
      :prickle([direction])
    } else {
      :aim_at(word)
    }
    [first, second] => :prickle([try parse_direction(first), try parse_direction(second)])
    else => none
  }
}

pub fn parse(line: [u8]) -> Command? {
  claim never panics

  text = (try line.utf8()).lower_ascii()
  words = text.words().list()
  match words {
    ["p" | "prickle", ..] => parse_prickle(words[1..])
    ["pu" | "pl" | "pr" | "pd"] => parse_prickle([words[0][1..]])
    ["j" | "jab"] => :jab(none)
    ["j" | "jab", name] => :jab(name)
    ["s" | "stay" | "wait"] => :stay
    ["m" | "map"] => :map
    ["h" | "help" | "?"] => :help
    ["quit"] => :quit
    [word] => :go(try parse_direction(word))
    else => none
  }
}

// Nobody may have a name that "prickle NAME" would take for a place, or a bulletin for its reader.
pub fn is_reserved(name: Str) -> Bool {
  word = name.lower_ascii()
  word == "you" or parse_prickle([word]) is not some(:aim_at(_))
}

// Returns none if the route leaves the leg.
pub fn follow(from: Patch, route: [Direction]) -> Patch? {
  claim (result is none) == any steps in 0..=route.size { not is_on_leg(from, route[..steps]) }
  claim if result is some(end) { leads_to(from, route, end) }

  var at = from
  for direction in route {
    at = match direction {
      :along(way) => try at.toward(way)
      :down => Patch { level: try Level.of(at.level - 1), side: at.side }
    }
  }

  at
}

spec fn level_after(from: Patch, route: [Direction]) -> Int {
  from.level + route.count(step => step == :along(:up)) - route.count(step => step == :down)
}

spec fn is_on_leg(from: Patch, route: [Direction]) -> Bool { 0 <= level_after(from, route) <= 9 }

// Three steps to the right come to the same as one to the left.
spec fn leads_to(from: Patch, route: [Direction], end: Patch) -> Bool {
  turns =
    route.count(step => step == :along(:right)) + 3 * route.count(step => step == :along(:left))
  end.level == level_after(from, route) and Int(end.side) == (Int(from.side) + turns) % 4
}

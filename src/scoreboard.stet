// How many races each tingle has won.
import ./race { Tingle }

pub type Scoreboard { pub readonly wins: Map<Text, Int> = Map() }
  claim every _, total in @wins { total >= 1 }

pub fn Scoreboard.new() -> Scoreboard { Scoreboard {} }

pub fn Scoreboard.forget(edit self, name: Str) { @wins.swap_remove(name) }

// Gives each winner one more win, and returns their names.
pub fn Scoreboard.credit(edit self, winners: [Tingle]) -> List<Text> {
  proved require winners.all_distinct(winner => winner.name)
  claim @has_credited(old self, winners) and is_who_gained(result, self, old self)
  claim every name, total in @wins {
    winners.any(winner => winner.name == name) or (old @wins).get(name) == total
  }

  for winner in winners { @wins.increment(winner.name) }
  winners.map(winner => winner.name)
}

// The winners have one more win than they had, and everyone else has as many.
pub spec fn Scoreboard.has_credited(self, earlier: Scoreboard, winners: [Tingle]) -> Bool {
  every name: Text {
    gain = if winners.any(winner => winner.name == name) { 1 } else { 0 }
    (@wins.get(name) else 0) == min((earlier.wins.get(name) else 0) + gain, Int.max_value())
  }
}

// These are just the names that have more wins than they had, among those with room for another.
pub spec fn is_who_gained(names: [Text], now: Scoreboard, earlier: Scoreboard) -> Bool {
  every name: Text {
    had = earlier.wins.get(name) else 0
    if had < Int.max_value() { names.has(name) == ((now.wins.get(name) else 0) > had) }
  }
}

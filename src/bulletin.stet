// The words of each beat's bulletin. They have to be read in a moment, so even with a crowd they
// name only a few tingles.
import ./choice { Choices }
import ./leg { Patch, Way, hip }
import ./race { Race, Slap, Tingle }

const max_names = 3

// Lists names as in "Mina, Bo and Fizz".
pub fn list_names(names: [Text]) -> Text {
  if names.size > max_names + 1 {
    return "{names[..max_names].join(", ")} and {names.size - max_names} others"
  }

  if names.size <= 1 { return names.join("") }
  "{names[..names.size - 1].join(", ")} and {names[names.size - 1]}"
}

// The names, and then whichever verb agrees with them.
pub fn subject(names: [Text], singular: Str, plural: Str) -> Text {
  "{list_names(names)} {if names.size == 1 { singular } else { plural }}"
}

fn who_is_at(race: Race, patch: Patch) -> Text {
  names = race.tingles.filter(tingle => tingle.at == patch).map(tingle => tingle.name)
  if names.is_empty() { "" } else { " {subject(names, "is", "are")} at {patch.name()}." }
}

// What everyone hears of the beat that has just been played.
pub fn beat_lines(race: Race, slap: Slap?, aims_and_jabs: [Text]) -> List<Text> {
  claim tells_of(result, race, slap)

  var lines: List<Text> = ["", "-- beat {race.beats_played} --"]
  if slap is some(landed) { lines.push(slap_line(landed)) }
  if race.tingles.any(tingle => tingle.at.level == hip) { return lines + [finish_line(race)] }
  lines + aims_and_jabs + [hand_line(race)]
}

// A bulletin tells of the slap, and of the finish or else the hand.
pub spec fn tells_of(lines: [Text], race: Race, slap: Slap?) -> Bool {
  (if slap is some(landed) { lines.has(slap_line(landed)) })
    and if race.tingles.any(tingle => tingle.at.level == hip) {
      lines.has(finish_line(race))
    } else {
      lines.has(hand_line(race))
    }
}

fn slap_line(slap: Slap) -> Text {
  claim result.starts_with("SLAP on {slap.at.name()}!")

  harm = if slap.victims.is_empty() {
    "Missed!"
  } else {
    "{subject(slap.victims, "drops", "drop")} to the heel."
  }

  hits = if slap.scorers.is_empty() { "" } else { " Hit for {list_names(slap.scorers)}." }
  "SLAP on {slap.at.name()}! It goes numb. {harm}{hits}"
}

// Says who aims at whom, in one line or none.
pub fn aim_news(race: Race, choices: Choices) -> List<Text> {
  who_does_what(race, "aims at", tingle => choices.made_by(tingle.name).aims_at)
}

// Says who jabs whom, in one line or none. `race` is as it was before the beat.
pub fn jab_news(race: Race, choices: Choices) -> List<Text> {
  who_does_what(race, "jabs", tingle => race.jabbed_by(tingle, choices)?.name)
}

// This goes by the order of the tingles, so that it doesn't show who typed first.
fn who_does_what(race: Race, verb: Str, rival_of: fn(Tingle) -> Text?) -> List<Text> {
  deeds = race.tingles.filter_map(tingle => "{tingle.name} {verb} {try rival_of(tingle)}.")
  if deeds.is_empty() { [] } else { [deeds.first_items(max_names).join(" ")] }
}

pub fn hand_line(race: Race) -> Text {
  claim if race.warning is some(patch) {
    result.starts_with("HAND RAISED over {patch.name()}!")
  } else if race.drift() is some(patch) {
    result.starts_with("Hand drifting toward {patch.name()}.")
  } else {
    result.starts_with("Hand ")
  }

  if race.warning is some(patch) {
    return "HAND RAISED over {patch.name()}!{who_is_at(race, patch)}"
  }

  patch = race.drift() else return "Hand at rest."
  "Hand drifting toward {patch.name()}.{who_is_at(race, patch)}"
}

fn position(tingle: Tingle) -> Text {
  hits = if tingle.hits > 0 { ", {tingle.hits.with_noun("hit", "hits")}" } else { "" }
  "({tingle.woken}{hits}) {tingle.at.name()}"
}

// This tingle's rivals, in the order that its bulletin lists them.
pub fn standings(race: Race, name: Str) -> List<Tingle> {
  race.tingles
    .filter(tingle => tingle.name != name)
    .sorted_by(tingle => (-tingle.at.level, -tingle.woken))
}

// Says where the leading rivals are, and then where this tingle is and what it can do.
pub fn outlook(race: Race, you: Tingle) -> List<Text> {
  claim not result.has("You win!")  // No name or place can make a line pass for that one.

  rivals = standings(race, you.name)
  leaders = rivals.first_items(max_names).map(rival => "{rival.name} {position(rival)}.")
  jabs = if you.jabs > 0 { " Jabs: {you.jabs}." } else { "" }
  own = "You {position(you)}. {advice(race, you.at)}{jabs}"
  if leaders.is_empty() { [own] } else { [leaders.join(" "), own] }
}

// Says which ways are open from this patch, and what to expect of the hand.
fn advice(race: Race, at: Patch) -> Text {
  open = Way.all.filter(way => race.step(at, way) is some(next) and next != race.warning)
  ways = open.map(way => "{way.name}").join(", ")
  if race.warning == at {
    return if open.is_empty() { "NO WAY OUT. Brace yourself." } else { "MOVE! Way out: {ways}." }
  }

  var paths = if open.is_empty() { "No way open." } else { "Open: {ways}." }
  if at.toward(:up) is some(above) and race.obstacle_at(above) is some(obstacle) {
    paths = "Above: {obstacle.name}. {paths}"
  }

  hand = race.warning else return "{paths} Slap in {race.beats_to_warning() + 1}."
  danger = Way.all.first_where(way => at.toward(way) == hand and race.obstacle_at(hand) is none)
    else return "{paths} Slap now."
  "{paths} DON'T go {danger.name}!"
}

// Says who won, and why if it was a dead heat.
pub fn finish_line(race: Race) -> Text {
  proved require race.tingles.any(tingle => tingle.at.level == hip)

  winners = race.winners()
  names = winners.map(winner => winner.name)
  arrivals = race.tingles.filter(tingle => tingle.at.level == hip).map(tingle => tingle.name)
  if arrivals.size == 1 { return "{list_names(names)} reaches the hip and WINS!" }

  best = winners[0]
  hits = if best.hits > 0 { "{best.hits.with_noun("hit", "hits")} and " } else { "" }
  "{list_names(arrivals)} reach the hip together!\n"
    + "{subject(names, "WINS", "WIN")}, with {hits}{best.woken.with_noun("patch", "patches")} woken."
}

pub fn score_line(wins: Map<Text, Int>) -> Text {
  proved require every _, total in wins { total >= 1 }

  leaders = wins.entry_list().sorted_by(entry => -entry.value)
  "Most wins: {leaders.first_items(max_names + 1).map(entry => "{entry.key} {entry.value}").join(", ")}."
}

// These are told once a beat, so that nobody can flood the others by coming and going.
pub fn comings_and_goings(before: [Text], now: [Text]) -> List<Text> {
  arrived = now.filter(name => not before.has(name))
  left = before.filter(name => not now.has(name))
  var lines = List<Text>()
  if not arrived.is_empty() {
    lines.push("{subject(arrived, "joins", "join")} in the toes.")
  }

  if not left.is_empty() { lines.push("{subject(left, "fizzles", "fizzle")} out.") }
  lines
}

// Says which computer tingles have given up their places, in one line or none.
pub fn making_way(names: [Text]) -> List<Text> {
  if names.is_empty() { [] } else { ["{subject(names, "makes", "make")} way."] }
}

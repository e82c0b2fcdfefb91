// Draws the leg, cut down one seam and unrolled.
import ./bulletin
import ./leg { Level, Patch, Side, hip, toes }
import ./race { Race, Tingle }

const label_width = 11
const cell_width = 8

const key = "@ you  * rival  o awake  . numb  # blocked  ( ) hand drifting  ! ! hand raised"

pub fn draw(race: Race, you: Tingle) -> Text {
  headings = Side.all.map(side => side.name.pad_end(cell_width)).join("")
  var lines: List<Text> = [" ".repeat(label_width) + headings.trim_end()]
  drift = race.drift()  // A crowd's jabs make this too slow to work out for each cell.
  for level in reverse toes..=hip { lines.push(row(race, you, level, drift)) }
  lines.push(key)
  lines.join("\n")
}

fn row(race: Race, you: Tingle, level: Level, drift: Patch?) -> Text {
  cells =
    Side.all.map(side => " {cell(race, you, Patch { level, side }, drift)}".pad_end(cell_width))

  // Rivals are named from left to right, as their marks are.
  rivals = race.tingles
    .filter(tingle => tingle.at.level == level and tingle.name != you.name)
    .sorted_by(tingle => Int(tingle.at.side))
  names = bulletin.list_names(rivals.map(rival => rival.name))
  "{leg.level_name(level).pad_end(label_width)}{cells.join("")}{names}".trim_end()
}

fn cell(race: Race, you: Tingle, patch: Patch, drift: Patch?) -> Text {
  mark = mark_for(race, you, patch)
  if race.warning == patch { return "!{mark}!" }
  if race.warning is none and drift == patch { "({mark})" } else { " {mark} " }
}

fn mark_for(race: Race, you: Tingle, patch: Patch) -> Text {
  if you.at == patch { return "@" }
  if race.tingles.any(tingle => tingle.at == patch) { return "*" }
  if race.obstacle_at(patch) is not none { return "#" }
  if race.awake.has(patch) { "o" } else { "." }
}

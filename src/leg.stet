// The leg's geography. It's a tube with four sides, so going left or right leads round it.

// How far up the leg a patch is.
pub type Level = Int where 0 <= it <= 9

pub const toes: Level = 0
pub const hip: Level = 9

const level_names: List<Text> = [
  "toes", "foot", "ankle", "shin", "calf", "knee", "low thigh", "mid thigh", "high thigh", "hip",
]

// The sides are in order from left to right, and the last is next to the first.
pub table Side | toe: Str     | foot: Str {
  inside       | "big toe"    | "arch"
  front        | "second toe" | "instep"
  outside      | "middle toe" | "edge of foot"
  back         | "little toe" | "heel"
}

pub data Patch { level: Level, side: Side }

pub const heel: Patch = Patch { level: 1, side: :back }

// The ways that a tingle can move. It takes a slap to go down.
pub type Way = up | left | right

pub table to_the_right(side: Side) -> Side {
  :inside  => :front
  :front   => :outside
  :outside => :back
  :back    => :inside
}

pub table to_the_left(side: Side) -> Side {
  :inside  => :back
  :front   => :inside
  :outside => :front
  :back    => :outside
}

// The steps from one side to another, by the shorter way round.
pub fn steps_round(from: Side, to: Side) -> Int {
  claim result == min((Int(from) - Int(to)).abs(), 4 - (Int(from) - Int(to)).abs())

  if from == to { 0 } else if to == to_the_left(from) or to == to_the_right(from) { 1 } else { 2 }
}

pub fn Patch.steps_to(self, other: Patch) -> Int {
  claim result
    == max(@level, other.level) - min(@level, other.level) + steps_round(@side, other.side)

  (@level - other.level).abs() + steps_round(@side, other.side)
}

// Returns none above the hip.
pub fn Patch.toward(self, way: Way) -> Patch? {
  claim (result is none) == (way == :up and @level == hip)
  claim if result is some(next) { @steps_to(next) == 1 and next.level >= @level }

  // Up keeps to its side. Left and right keep to their level, and follow the map's columns.
  claim if result is some(next) {
    match way {
      :up => next.level == @level + 1 and next.side == @side
      :left => next.level == @level and Int(next.side) == (Int(@side) + 3) % 4
      :right => next.level == @level and Int(next.side) == (Int(@side) + 1) % 4
    }
  }

  match way {
    :up => Patch { level: try Level.of(@level + 1), side: @side }
    :left => Patch { level: @level, side: to_the_left(@side) }
    :right => Patch { level: @level, side: to_the_right(@side) }
  }
}

pub fn level_name(level: Level) -> Text { level_names[level] }

pub fn Patch.name(self) -> Text {
  if @level == toes { return @side.toe }
  if @level == heel.level { return @side.foot }
  "{@side.name} of {level_name(@level)}"
}

pub fn all_patches() -> List<Patch> {
  claim result.size == 40 and every patch: Patch { result.has(patch) }

  var patches = List<Patch>()
  for level in toes..=hip {
    for side in Side.all { patches.push(Patch { level, side }) }
  }

  patches
}

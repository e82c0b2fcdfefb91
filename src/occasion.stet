// The solemn occasions, which come round in turn. Each has its own tempo of slaps, and its own
// things in the way: one on each side of the leg, so that nobody has a clear run from their toe.
import ./leg { Level, Patch, Side }
import ./race { Obstacle, Tempo, leaves_a_way }

pub data Occasion {
  title: Text,
  scene: Text,
  ending: Text,
  tempo: Tempo,
  obstacles: List<Obstacle>,
}

fn obstacle(level: Level, side: Side, name: Str) -> Obstacle {
  Obstacle { at: Patch { level, side }, name }
}

pub const all: List<Occasion> = [
  Occasion {
    title: "THE WEDDING SPEECH",
    scene: "The best man has reached the groom's schooldays. There are nine more pages.",
    ending: "The owner leaps up mid-toast, and is taken to be objecting.",
    tempo: 4,
    obstacles: [
      obstacle(2, :inside, "a shoelace knot"),
      obstacle(4, :outside, "a sock garter"),
      obstacle(5, :front, "the kneecap"),
      obstacle(7, :back, "the chair's edge"),
    ],
  },
  Occasion {
    title: "THE TEA CEREMONY",
    scene: "The host is turning the bowl. The host has been turning it for some time.",
    ending: "The owner leaps up, and a bowl that survived four centuries does not.",
    tempo: 5,
    obstacles: [
      obstacle(3, :front, "the tatami's hem"),
      obstacle(5, :inside, "the other knee"),
      obstacle(6, :back, "the other heel"),
      obstacle(8, :outside, "a folded fan"),
    ],
  },
  Occasion {
    title: "THE READING OF THE WILL",
    scene: "\"And now,\" says the solicitor, \"we come to the spoons.\"",
    ending: "The owner leaps up, whooping, just as the debts are shared out.",
    tempo: 4,
    obstacles: [
      obstacle(2, :back, "a handbag"),
      obstacle(4, :inside, "an umbrella"),
      obstacle(6, :outside, "a cousin's elbow"),
      obstacle(7, :front, "the late aunt's cat"),
    ],
  },
  Occasion {
    title: "THE SILENT RETREAT",
    scene: "It is day six. The owner is at one with everything except this leg.",
    ending: "The owner leaps up and says the week's first word. It is a short one.",
    tempo: 6,
    obstacles: [
      obstacle(2, :outside, "a lost prayer bead"),
      obstacle(4, :back, "a cushion seam"),
      obstacle(6, :front, "an upturned palm"),
      obstacle(8, :inside, "a smuggled biscuit"),
    ],
  },
  Occasion {
    title: "THE FINE ART AUCTION",
    scene: "\"Eleven million. Any movement at all will be taken as a bid.\"",
    ending: "The owner leaps up, and now owns a large painting of a turnip.",
    tempo: 5,
    obstacles: [
      obstacle(3, :back, "a chair rung"),
      obstacle(5, :front, "the catalogue"),
      obstacle(7, :outside, "a very thin wallet"),
      obstacle(8, :inside, "the bidding paddle"),
    ],
  },
]

pub fn for_race(races_run: Size) -> read Occasion {
  claim result == all[races_run % 5]
  claim leaves_a_way(result.obstacles)

  all[races_run % all.size]
}

pub fn Occasion.introduction(self) -> List<Text> {
  blocked = @obstacles.map(obstacle => obstacle.at.name()).join(", ")
  ["", "{@title} (a slap every {@tempo} beats)", @scene, "Blocked: {blocked}."]
}

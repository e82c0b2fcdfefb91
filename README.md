# Race Up the Sleeping Leg

Somebody has sat on their leg through an entire wedding speech, and you are a tingle in its toes.
Prickle a path to the hip, and drag the owner's slapping hand onto your friends on the way.

    stet build
    tmp/main --listen 127.0.0.1:9000

Each player connects with any line-by-line client, such as `nc 127.0.0.1 9000`, and types a name.
`help`, `?` and `quit` work at that prompt too.

To let other machines in, listen on `0.0.0.0:9000`. The game is for friends, and trusts whoever
connects: anyone who can reach the server can play many tingles or take up its places. There are no
passwords, and nothing is saved.

A beat lasts 2.5 seconds, and `--beat 4s` is kinder to beginners. Computer tingles (Pins, Needles
and Fizz) bring the field up to four, so you can play alone. A race takes about a minute.

## How to play
Type one order each beat. The last one counts, and everyone's resolve together.

| Type | Or | To |
|-|-|-|
| `up`, `left`, `right` | `u`, `l`, `r` | move one step onto woken flesh |
| `prickle up` | `p u`, `pu`, `p` | wake the patch above. There's also `left`, `right`, `down` and `here` |
| `prickle up left` | `p u l` | prickle two steps away |
| `prickle Needles` | `p ne` | prickle whatever drags the hand nearest to that rival |
| `jab Needles` | `j ne`, `j` | jab that rival, as well as your order. With no name, it's the first one in your bulletin |
| `stay` | `s` | take back your order and your jab |
| `map`, `help`, `quit` | `m`, `?` | see the leg, read the rules, or leave |

The leg has ten levels and four sides: inside, front, outside and back. Left and right lead round
it. Every few beats the hand takes aim at the average of the recent prickles, and one beat later it
lands. Anyone underneath drops to the heel, and the patch goes numb. Tingles can't step down, so
don't be caught in a dead end.

    -- beat 11 --
    Needles jabs Mina.
    HAND RAISED over inside of knee! Mina is at inside of knee.
    Needles (6, 1 hit) back of knee. Pins (5) inside of calf. Fizz (4) back of calf.
    You (5) inside of knee. MOVE! Way out: up, left. Jabs: 2.

A jab doesn't use your beat. It strikes a rival anywhere above the toes, on the patch where their
own order takes them, and pulls the hand as hard as ten prickles. Jabs work best when your bulletin
says "Slap in 2", since the hand takes aim as that beat ends. If the slap lands on the rival you
jabbed, you score a hit. You start with one jab, and can hold two. You earn another for every third
patch that you wake, and whenever you're slapped. The reply to your jab forecasts where it would pull
the hand if no rival acts, while you can still change your mind.

`prickle Needles` counts a jab that you've already typed in that beat, so jab first. It's refused if
any prickle from where you are would pull the hand away from them.

The first to the hip wins. The number after a name counts the patches that tingle has woken. A dead
heat goes to the most hits, and then to the most patches. So following a rival's path is quick, but
to get past them you need the hand.

After the wedding come a tea ceremony, the reading of a will, a silent retreat and an auction. Each
has its own tempo of slaps and its own obstacles. NOTES.md has the finer rules.

## What's proved
For one beat of any race, whatever the orders:
- A tingle moves one step if it asked to and that flesh was awake before the beat. Otherwise it stays
  put. If that leaves it on the patch that was warned of, it drops to the heel.
  So neither the others' orders nor the order of their arrival can change where it ends.
- Nobody climbs more than one level, and nobody loses height without a warning.
- The slap lands on the patch that the beat before warned of, and there's no slap otherwise. That
  patch goes numb, no other does, and only prickled flesh wakes. The flesh under an obstacle never
  does. Its victims are just those who were under it.
- The hand takes aim on the occasion's tempo, at the average of every prickle since it last did. A
  jab counts as ten, on the patch where its victim's own order takes them. The hand never aims above
  the highest prickle, below the lowest, or at the toes. A half level rounds up, and a tie between
  sides goes to the first to the right of where it last aimed.
- A tingle's count of patches goes up by one if the patch that it prickled was numb before the
  beat and is awake after it. Otherwise the count stays the same.
- A jab is spent exactly when it pulls the hand, and only by a tingle that has one. After that, a
  tingle earns one for every third patch that it wakes, and one if it's slapped. It keeps two at most.
- A tingle scores a hit when a slap that its jab pulled lands on the rival it jabbed, once for each
  such rival. Nothing else changes its hits.
- The winners are those at the hip with the most hits, and then the most flesh woken. There's one as
  soon as anyone is there.

Each player has an outbox, which holds the lines that are waiting to be sent to them. For any
players, whatever they type and however they come and go:
- **Orders.** A move, or a prickle in a direction, is accepted exactly when it can be carried out.
  The reply to any accepted move or prickle names its patch. A refusal changes nothing. Each player's
  last accepted order is carried out when the beat ends, and never again.
- **Jabs.** During a race, once the rival that a player means has been found, the jab is accepted
  exactly when the player has one and that rival is above the toes. The reply names the rival. A jab
  and an order never replace each other, and `stay` takes back both. Each player's last accepted jab
  is made once, when the beat ends, unless either tingle leaves first. If one leaves later, the jab
  still pulls the hand, but can't score, even if someone takes the leaver's name. Nobody else's jab
  is affected.
- **Forecasts.** The reply to an accepted jab names the hand's average of the earlier beats'
  prickles and jabs, the player's own prickle so far, and ten prickles where the victim stands now.
  The next bulletin has the hand on that patch if the player keeps that jab and order, the race goes
  on, and no rival acts or leaves, not even a computer tingle. Until the beat ends, jabbing changes
  nothing but whom that player will jab.
- **Prickling at a rival.** During a race, once the rival has been found, `prickle NAME` is refused
  exactly when every prickle within reach would leave the hand further from them than none would.
  Otherwise neither another prickle nor none at all would leave it nearer to where they stand. That
  goes by the forecast, with any jab that the player has standing. As above, the next bulletin has the
  hand there if the player keeps that jab and order, the race goes on, and no rival acts or leaves.
- **Secrecy.** Until a beat ends, nothing that's put in a player's outbox depends on anyone else's
  order or jab, whether it's a reply, a forecast, a refusal, a map or a welcome. Nor does what a
  computer tingle chooses. The proof is in src/secrecy.stet, and the compiler refuses any way to the
  game that isn't listed in src/main.stet. It says nothing about how long a reply takes.
- **The field.** Everyone who has joined is in the race once. Computer tingles bring it up to four,
  and no further. Each tingle starts in the toes, with one jab and no hits. Only a computer tingle
  that's lowest on the leg makes way. Otherwise, joining or leaving changes nothing about the
  others' places and counts, the flesh or the hand.
- **Races.** While anyone is there, a countdown leads to a race, with the obstacles and tempo of the
  occasion whose turn it is. Only the toes start awake, and no occasion walls a tingle in. The race
  ends on the beat that brings someone to the hip, and each winner gains one win. A leaver's wins go
  with them. After any beat, a player's own lines have "You win!" just if they gained a win in it.
- **Bulletins.** Each slap is in its beat's bulletin, with its place. So is each warning, unless
  the race ends on that beat. The bulletin goes in the outbox of everyone who isn't being dropped,
  and someone who joins while the hand is raised has the warning in their welcome.
- **Slow readers.** An outbox never holds more than 64 KB and a goodbye.
- **Crashes.** Working out a beat and putting its bulletin in the outboxes can't crash, unless a
  count of beats, patches, hits or races reaches 2^56. Nor can parsing or answering a line from a
  player who has joined.

For any connection:
- It joins only under a name that it has just typed: 1 to 12 letters or digits, and not `help` or
  `quit` in any case. It gives orders and reads an outbox only under a name that it has had accepted.

Otherwise, these proofs stop at the parsed command and the outbox. They trust Stet's libraries, and
assume that memory doesn't run out.

## What's only tested
- The connections: that each line is obeyed, that outboxes reach their sockets, and that a player
  who quits, hangs up, idles or falls behind is dropped, and nobody else is.
- Which words mean which order, which other names are refused, and that the rest are welcomed.
- The answers to `help`, `?` and `quit` at the name prompt.
- Finding the rival that a jab or `prickle NAME` means, and which of two equally good patches
  `prickle NAME` picks.
- What a player is told when an order or a jab is refused.
- That toes are handed out at random.
- That a bulletin tells of jabs, and how it shows hits and the jabs in hand.
- That a bulletin names the computer tingles that made way, and when it says "DON'T go".
- That a player's own lines follow the bulletin into their outbox, so that "You win!" comes straight
  after "Most wins".
- The rest of the bulletins' words, the names of patches, the announcement of each occasion and the
  map, and the lines that tell each player where they and their rivals are.
- The clock: a warning leaves a whole beat, or nine tenths of one if the server is held up. A silent
  or slow player holds nobody up.
- The computer tingles give legal orders and jabs, and finish their races. Needles jabs the most.
- A race of 100 players on real sockets.

That a connection's name belongs to someone who has joined is checked at run time. A bug there would
end only that connection.

## The code
- The rules are in src/leg.stet, src/hand.stet and src/race.stet, and the occasions in
  src/occasion.stet. src/count.stet adds to a count.
- src/party.stet runs one race after another. src/bot.stet and src/aiming.stet choose orders and jabs.
- src/command.stet reads what players type, and src/bulletin.stet and src/chart.stet write to them.
- src/room.stet keeps the beat and each player's outbox (src/outbox.stet), and src/talk.stet handles
  each connection.

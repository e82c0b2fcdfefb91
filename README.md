# Race Up the Sleeping Leg

Somebody has sat on their leg through an entire wedding speech, and you are a tingle in its toes.
Prickle a path to the hip, and drag the owner's slapping hand onto your friends on the way.

    stet build
    tmp/main --listen 127.0.0.1:9000

Each player connects with any line-by-line client, such as `nc 127.0.0.1 9000`, and types a name.
To let other machines in, listen on `0.0.0.0:9000`. There are no passwords, and nothing is saved.
A beat lasts 2.5 seconds, and `--beat 4s` is kinder to beginners. Computer tingles (Pins, Needles
and Fizz) bring the field up to four, so you can play alone. A race takes about a minute.

## How to play
Type one order each beat. The last one counts, and everyone's resolve together.

| Type | Or | To |
|-|-|-|
| `up`, `left`, `right` | `u`, `l`, `r` | move one step onto woken flesh |
| `prickle up` | `p u`, `pu`, `p` | wake the patch above. There's also `left`, `right`, `down` and `here` |
| `prickle up left` | `p u l` | prickle two steps away |
| `prickle Needles` | `p ne` | prickle whatever drags the hand nearest to that rival |
| `stay` | `s` | take back your order |
| `map`, `help`, `quit` | `m`, `?` | see the leg, read the rules, or leave |

The leg has ten levels and four sides: inside, front, outside and back. Left and right lead round
it. Every few beats the hand takes aim at the average of the recent prickles, and one beat later it
lands. Anyone underneath drops to the heel, and the patch goes numb. Tingles can't step down, so
don't be caught in a dead end.

    -- beat 11 --
    HAND RAISED over inside of knee! Mina is at inside of knee.
    Needles (6) back of knee. Pins (5) inside of calf. Fizz (4) back of calf.
    You (5) inside of knee. MOVE! Way out: up, left.

The first to the hip wins. The number after a name counts the patches that tingle has woken, and
settles a dead heat. So following a rival's path is quick, but to get past them you need the hand.

After the wedding come a tea ceremony, the reading of a will, a silent retreat and an auction. Each
has its own tempo of slaps and its own obstacles. NOTES.md has the finer rules.

## What's proved
For one beat of any race, whatever the orders:
- A tingle ends where its own order takes it, going by the flesh as it was before the beat: one step
  onto woken flesh, or nowhere. If that's the patch that was warned of, it ends at the heel instead.
  So neither the others' orders nor the order of their arrival can change where it ends.
- Nobody climbs more than one level, and nobody loses height without a warning.
- The slap lands on the patch that the beat before warned of, and there's no slap otherwise. That
  patch goes numb, no other does, and only prickled flesh wakes.
- The hand takes aim on the occasion's tempo, at the average of every prickle since it last did. It
  never aims above them all, below them all, or at the toes.
- The winners are those at the hip who woke the most flesh, and there's one as soon as anyone is
  there.

Between beats, a tingle that enters or leaves the race changes nothing about the others, the flesh
or the hand.

## What's only tested
- Turning typed words into orders, which way is left and which is right, and keeping orders secret.
- The words of the bulletins and the map, and that the server stops the race when someone has won.
- The clock: a warning leaves a whole beat, and a silent or slow player holds nobody up.
- The computer tingles: they fill the empty places, give legal orders and finish their races.
- Joining, leaving, and a race of 100 players on real sockets.

Indexes, sums and lookups by name are checked at run time. A bug there would end one connection,
or the server if it came during a beat.

## The code
- The rules are in src/leg.stet, src/hand.stet and src/race.stet, and the occasions in
  src/occasion.stet.
- src/party.stet runs one race after another. src/bot.stet and src/tug.stet choose orders.
- src/command.stet reads what players type, and src/bulletin.stet and src/chart.stet write to them.
- src/room.stet keeps the beat and the outboxes, and src/talk.stet handles each connection.

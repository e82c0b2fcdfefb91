# Race Up the Sleeping Leg

This is a quick text game for friends, played over a network. Somebody has sat on their leg through
an entire wedding speech, and each of you is a tingle in its toes. You race to the hip by prickling
the numb flesh awake, and on the way you try to drag the owner's slapping hand onto your rivals.

A race takes about a minute. Three computer tingles, called Pins, Needles and Fizz, bring the field
up to four, so you can also play alone.

## Starting the game
Build the server and start it:

    stet build
    tmp/main --listen 127.0.0.1:9000

The game moves in beats of 2.5 seconds. Adding `--beat 4s` is kinder to beginners.

To let other machines in, listen on `0.0.0.0:9000`. The game trusts whoever connects, so anyone who
can reach the server can play many tingles, or take up its places without even giving a name. There
are no passwords, and nothing is saved.

## Your first race
Connect from another terminal with any line-by-line client, such as `nc`. In this example you type
three lines: `Mina`, `prickle up` and `up`. Type each order when you see a line that begins "You".

    $ nc 127.0.0.1 9000
    RACE UP THE SLEEPING LEG
    Somebody has been sitting on their leg, and you are a tingle in its toes.
    What's your name?
    Mina
    Welcome, Mina.

The game prints its help here, and then it goes on:

    THE WEDDING SPEECH (a slap every 4 beats)
    The best man has reached the groom's schooldays. There are nine more pages.
    Blocked: inside of ankle, outside of calf, front of knee, back of mid thigh.
    Mina joins in the toes.
    Race in 5...
    Race in 4...
    Race in 3...
    Race in 2...
    Race in 1...

    GO!
    Pins (0) second toe. Needles (0) middle toe. Fizz (0) little toe.
    You (0) big toe. Open: left, right. Slap in 4. Jabs: 1.
    prickle up
    > Prickling arch.

    -- beat 1 --
    Hand drifting toward arch.
    Pins (1) second toe. Fizz (1) little toe. Needles (0) little toe.
    You (1) big toe. Open: up, left, right. Slap in 3. Jabs: 1.
    up
    > Moving to arch.

    -- beat 2 --
    Hand drifting toward heel.
    Pins (1) instep. Fizz (2) little toe. Needles (1) little toe.
    You (1) arch. Above: a shoelace knot. Open: left, right. Slap in 2. Jabs: 1.

Everything down to "GO!" is the same each time. The toes are handed out at random, so you may
prickle the instep, the edge of the foot or the heel instead of the arch, and only the arch has a
knot above it. The computer tingles' choices are partly random too, so their places, the hand's
drift and the ways that are open beside you will differ.

Each beat ends with a bulletin like those two. It says where the hand is heading, where your leading
rivals are, and where you are and can go. The number after a name counts the patches of flesh that
the tingle has woken. Keep prickling and climbing, and go left or right round whatever is in the
way.

## How to play
Type one order each beat. The last one counts, and everyone's orders are carried out together.

| Type | Or | To |
|-|-|-|
| `up`, `left`, `right` | `u`, `l`, `r` | move one step onto woken flesh |
| `prickle up` | `p u`, `pu`, `p` | wake the patch above. There's also `left`, `right`, `down` and `here` |
| `prickle up left` | `p u l` | prickle two steps away |
| `prickle Needles` | `p ne` | aim at that rival, by prickling whatever drags the hand nearest to them |
| `jab Needles` | `j ne`, `j` | jab that rival, as well as your order. With no name, it's the first one in your bulletin |
| `stay` | `s` | take back your order and your jab |
| `map`, `help`, `quit` | `m`, `?` | see the leg, read the rules, or leave |

**The hand.** The leg has ten levels and four sides, which are the inside, front, outside and back.
Left and right lead round it. Every few beats the hand takes aim at the average of the recent
prickles, and the bulletin says "HAND RAISED". One beat later it lands. Anyone underneath drops to
the heel, and the patch goes numb. Tingles can't step down, so don't be caught in a dead end.

**Jabs.** A jab doesn't use your beat. It strikes a rival anywhere above the toes, on the patch
where their own order takes them, and pulls the hand as hard as ten prickles. The reply forecasts
where it would pull the hand if no rival acts, while you can still change your mind. Jabs work best
when your bulletin says "Slap in 2", since the hand takes aim as that beat ends. If the slap lands
on the rival you jabbed, you score a hit. You start with one jab, and can hold two. You earn another
for every third patch that you wake, and whenever you're slapped.

**Aiming.** `prickle NAME` counts a jab that you've already typed in that beat, so jab first. It's
refused if any prickle from where you are would pull the hand away from that rival. Everyone hears
of it after the beat, as in "Bo aims at Ann.", and they hear of jabs in the same way.

**Winning.** The first to the hip wins. A dead heat goes to the most hits, and then to the most
patches woken. So following a rival's path is quick, but to get past them you need the hand.

After the wedding come a tea ceremony, the reading of a will, a silent retreat and an auction. Each
has its own tempo of slaps and its own obstacles. NOTES.md has the finer rules.

## What's proved
The compiler proves these for any players, whatever they order and however they come and go.
`stet prove --list-claims` prints the exact claims.

- **Orders are obeyed.** A move, or a prickle in a direction, is accepted exactly when it can be
  carried out. Your last accepted order and jab are carried out once, when the beat ends, though a
  jab is off if either tingle leaves first. A refusal changes nothing.
- **Orders are secret.** Until the beat ends, nothing that you're told, and nothing that a computer
  tingle chooses, depends on anyone else's order or jab. This doesn't cover how long a reply takes.
- **The hand is fair.** It aims at the average of the prickles and jabs, and lands only where it was
  raised a beat before. The bulletin or your welcome warns you of that. Just those who are under it
  drop to the heel.
- **The counts are right.** Patches woken, jabs, hits and wins change only as the rules say. The
  race ends when someone reaches the hip, the right tingles win, and "You win!" is written for just
  the people among them.
- **Forecasts come true** if you keep that jab and order, no rival acts or leaves, and the race goes
  on. By the same forecast, `prickle NAME` picks a best prickle, and is refused exactly when every
  prickle would do worse than none.
- **There's always a race.** Everyone who has joined is in it once, computer tingles bring it up to
  four, and no occasion walls a tingle in. Joining or leaving moves nobody else, except that the
  hindmost computer tingle makes way.
- **Connections are kept in bounds.** Each one plays only under a name that it has had accepted, and
  at most 64 KB and a goodbye can be waiting for it. Answering a player's line can't crash, and nor
  can ending a beat, unless a count reaches 2^56.

These proofs begin once a line has been read as a command and any rival that it names has been
found. They end where the text is queued for a player. They trust Stet's libraries, and assume that
memory doesn't run out.

## What's only tested
- The connections are only tested. That covers reading lines, sending what's queued, and dropping a
  player who quits, hangs up, idles or falls behind. One test races 100 players on real sockets.
- So is the clock, which gives a whole beat for each warning, and waits for nobody.
- So is understanding what's typed: which words mean which order, which rival is meant, which names
  are taken, and `help` and `quit` at the name prompt.
- So is most of the wording, including refusals, the map, the news of aims, jabs, comings and
  goings, and each player's own lines. That those lines follow the bulletin is only tested too.
- So are the random toes, the tie between two equally good prickles, and the computer tingles' play.

The limit on how many connections one Internet address may have is untried, since the tests only use
the loopback address. That a connection's name belongs to someone who has joined is checked at run
time, and a bug there would end only that connection.

## The code
`stet test` runs the tests, and `stet prove` proves the claims. These files are in src/.

| Files | What they do |
|-|-|
| leg.stet, occasion.stet | They describe the leg, and each occasion's tempo and obstacles. |
| choice.stet | It holds what a tingle has chosen for the coming beat. |
| race.stet, hand.stet, count.stet | They play a beat of one race, aim the hand, and add to a count. |
| party.stet, typing.stet, beat.stet | They run one race after another. They handle joining and leaving, typed lines, and the end of each beat, in that order. |
| field.stet, roll_call.stet, scoreboard.stet | They fill a race's places, track who has come and gone, and count the wins. |
| command.stet, answer.stet, aiming.stet | They read a typed line, decide what to say to it, and pick the patch for `prickle NAME`. |
| bot.stet | It chooses for the computer tingles. |
| bulletin.stet, chart.stet | They word the bulletins, and draw the map. |
| room.stet, outbox.stet, secrecy.stet | They keep the beat, queue each player's text, and prove that orders are secret. |
| main.stet, talk.stet | They start the server, and handle each connection. |

A file's tests are beside it, in a .tests file. main.tests plays through the whole server on a
simulated network, and party.tests, typing.tests and beat.tests play without one. Those four sort
their tests by rule, under the same headings. test/run.stet drives the built server, and
`stet test --scripts` runs it.

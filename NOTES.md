# Notes

## Open questions about the spec
None.

## What must always hold
1. I only ever move one step, onto woken flesh, and because I asked to. Only a slap moves me
   otherwise.
2. Typing sooner gains nobody anything. Everyone's orders resolve together, and nobody, not even a
   computer tingle, sees mine before then.
3. The hand aims at the average position of all the prickles since it last took aim. A jab counts
   as ten prickles, on the patch where its victim's own order takes them, before any slap.
4. No slap comes without a warning. It lands exactly where the warning said, one whole beat later.
   If I join in between, my welcome has the warning.
5. Whoever is under the slap drops to the heel, nobody else does, and that patch goes numb.
6. The first to the hip wins, and nobody wins from anywhere else.
7. There's always a race to be had: computer tingles fill the empty places, and nobody can hold up
   the beat by being silent, slow or gone.
8. An order that I'm told is accepted is carried out at the next beat, once, unless I replace it.
9. No occasion walls me in. It has at most one obstacle on a level, and none on the toes or the heel.
10. The first number after my name goes up by one just when my prickle leaves a numb patch awake:
    numb before the beat, and awake after it. Otherwise it stays the same throughout my race. That
    goes for computer tingles too.
11. Nobody is in the game, or changes it, until a name of theirs has been accepted.
12. A jab is spent just when it pulls the hand. Nobody spends one that they don't have, or holds
    more than two.
13. I score a hit just when a slap that my jab pulled lands on the rival I jabbed.
14. Until the beat ends, nobody can learn of my jab. No reply or refusal tells me anything of anyone
    else's order or jab.
15. If my jab is the last thing that I type in a beat, and no rival acts or leaves in that beat, its
    bulletin has the hand where my forecast said, unless the race ends.
16. A forecast changes nothing in the race, however many I ask for.
17. If my beat's last line is an accepted `prickle NAME`, and no rival acts or leaves, neither another
    prickle nor skipping it would have left the hand nearer where that rival stood.
18. I'm told "You win!" just when I gain a win.

## Other rules that a player would notice
- Tingles can't move down. A warning leaves time for a move, though not always a place to go.
- A player's line says "DON'T go" when the hand is raised over the patch above or beside them, awake
  or numb. If that patch is blocked, it says "Slap now." instead.
- Flesh that's awake may be prickled. That opens nothing, but it pulls the hand.
- A dead heat goes to the most hits, including any from that beat's slap, then to the most patches
  woken, and is shared if both are level.
- Each winner, sole or shared, gets the line "You win!" straight after "Most wins".
- The hand covers one patch. Its level is the prickles' mean, with a half rounded up. Its side is
  the one with the fewest steps round the leg to them all. A tie goes to the first such side to the
  right of where it last aimed.
- A prickle made after a warning counts toward the next slap. If there were no prickles, that slap
  is skipped.
- A patch that's prickled can be entered from the next beat. If the slap lands on it in the same
  beat, it stays numb. That prickle is accepted like any other and pulls the next slap, but earns no
  credit.
- The slap lands after the moves and before the finish, so it can knock a tingle off the hip.
- The toes can't be prickled or slapped. The heel can go numb, and tingles still drop onto it.
- Any number of tingles can share a patch.
- Everyone who wakes a patch in the same beat is credited. A later slap takes no credit away, and
  waking a slapped patch again earns it afresh.
- An order that can't be carried out is refused at once, and the one before it stands. A tingle with
  no order stays put.
- A jab isn't an order, and neither replaces the other. Only the beat's last accepted jab counts.
  It strikes at any distance and wakes nothing. One made after a warning pulls the next slap.
- A jab is refused between races, with none in hand, for a name that fits no single rival, and for a
  rival in the toes. The first of those that applies is the reason given, and nothing changes.
- The reply to an accepted jab has a forecast: the hand's usual average of the prickles and jabs of
  earlier beats since it last took aim, the player's own prickle if that's their order so far, and
  this jab's ten prickles, on the patch where its victim stands now. What was replaced or taken back
  doesn't count, and nor does anything that a rival has typed in this beat.
- While the hand is raised, a forecast is for the next slap. It may name a blocked patch, and isn't
  corrected afterwards. Jabbing again in the same beat gives a fresh one, and costs nothing more.
- `prickle NAME` picks the patch within reach whose forecast is fewest steps from where that rival
  stands. That counts the player's standing jab, whoever it's at, but not one that was replaced,
  taken back or called off. A tie goes to the patch nearest the rival, and then to one that's awake.
  The patch is picked as the order is typed, and a later jab doesn't change it. A computer tingle
  doesn't count its jab.
- `prickle NAME` is refused if every prickle within reach would leave the hand more steps from that
  rival than no prickle would. Both forecasts count the player's standing jab, and neither counts
  their earlier order. It's accepted if the hand stays just as near, or nothing is pulling it yet. A
  prickle in a direction is never refused for this, and nor is a computer tingle's.
- `jab` alone picks the rival whom a bulletin would list first just then: the highest, and of those
  the one who woke the most. Hits don't affect that order.
- Every tingle enters a race with one jab. It earns another whenever its count of woken patches
  reaches a multiple of three, and whenever it's slapped. A jab is spent as its beat ends, before
  any are earned, and any beyond two are lost.
- Two jabs at one rival score one hit. Jabs at two rivals score two, if the slap lands on both. A
  tingle scores even if it's slapped too, and its hits last for the race.
- If either tingle leaves the race before the beat ends, the jab is off and isn't spent, and nobody
  is told. If one leaves later, the jab still pulls the hand, but scores nothing. Someone who comes
  back, or takes that name, is a new tingle.
- A computer tingle jabs only at "Slap in 2", and picks the highest rival who isn't on its own patch.
- A bulletin tells of three jabs at most, just before the hand's line. The one that ends a race has
  neither.
- Someone who joins during a race starts in the toes, and is told where they and the hand are. The
  hindmost computer tingle makes way. One that replaces a leaver starts in the toes too.
- A computer tingle that makes way has left the race. If it's needed again, it starts in the toes,
  with one jab, no hits and no patches woken.
- A bulletin says "Fizz makes way." or "Pins and Fizz make way.", after any lines on people joining
  and leaving. It names each computer tingle that was racing at the last bulletin and has made way
  since, once, even if it's already back, in the order Pins, Needles, Fizz. One that came and went
  between two bulletins isn't named, and nor is one from a race that was dropped.
- If the server's machine is held up, the beat waits for it. Each hold-up costs the players a tenth
  of the beat at most.
- A name is 1 to 12 ASCII letters or digits, and unique in any case. Directions, "here", "you" and
  the computer tingles' names are taken.
- At the name prompt, `help` or `?` sends a player's help and then "What's your name?" again, and
  `quit` sends "Goodbye." and closes the connection. That holds in any case, with spaces round them,
  and after a refused name, and nobody else hears of it. Other commands, such as `h` and `map`, are
  just names there.
- A player's wins are forgotten when they leave. When the last one leaves, the race is dropped, and
  the occasions start again from the wedding.
- The game is for friends, and trusts whoever connects. One person can play many tingles, or take up
  the server's places, even without giving a name.
- The server holds 100 connections. It drops one that types nothing for 15 minutes, sends a line of
  over 256 bytes, or falls 64 KB behind in reading. When it's full, a newcomer may take the place of
  one that has yet to send a line. One address on the Internet can have 75 of the places at most.

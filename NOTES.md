# Notes

## Open questions about the spec
None.

## What must always hold
1. I only ever move one step, onto woken flesh, and because I asked to. Only a slap moves me
   otherwise.
2. Typing sooner gains nobody anything. Everyone's orders and jabs resolve together, and until then
   nobody can learn of mine: not from a reply or a refusal, and not even a computer tingle.
3. An order that I'm told is accepted is carried out at the next beat, once, unless I replace it.
4. The hand aims at the average position of all the prickles since it last took aim. A jab counts
   as ten prickles, on the patch where its victim's own order takes them, before any slap.
5. No slap comes without a warning. It lands exactly where the warning said, one whole beat later.
   If I join in between, my welcome has the warning.
6. Whoever is under the slap drops to the heel, nobody else does, and that patch goes numb.
7. The first number after a tingle's name goes up by one just when its prickle leaves a numb patch
   awake: numb before the beat, and awake after it. Otherwise it stays the same throughout its race.
8. A jab is spent just when it pulls the hand. Nobody spends one that they don't have, or holds
   more than two.
9. I score a hit just when a slap that my jab pulled lands on the rival I jabbed.
10. A forecast changes nothing in the race, however many I ask for. If my jab is the last thing that
    I type in a beat, and no rival acts or leaves in that beat, its bulletin has the hand where my
    forecast said, unless the race ends.
11. If my beat's last line is an accepted `prickle NAME`, and no rival acts or leaves, neither
    another prickle nor skipping it would have left the hand nearer where that rival stood.
12. The first to the hip wins, and nobody wins from anywhere else. I'm told "You win!" just when I
    gain a win.
13. There's always a race to be had: computer tingles fill the empty places, and nobody can hold up
    the beat by being silent, slow or gone.
14. No occasion walls me in. It has at most one obstacle on a level, and none on the toes or the
    heel.
15. Nobody is in the game, or changes it, until a name of theirs has been accepted.

## Other rules that a player would notice

### Moving and prickling
- An order that can't be carried out is refused at once, and the one before it stands. A tingle with
  no order stays put.
- Any number of tingles can share a patch.
- A patch that's prickled can be entered from the next beat, unless the slap lands on it in the same
  beat, which leaves it numb. Flesh that's awake may be prickled too. Every prickle pulls the hand,
  whether or not it wakes anything.
- The toes can't be prickled or slapped. The heel can go numb, and tingles still drop onto it.

### The hand
- The hand covers one patch. Its level is the prickles' mean, with a half rounded up. Its side is
  the one with the fewest steps round the leg to them all. A tie goes to the first such side to the
  right of where it last aimed. If there were no prickles, that slap is skipped.
- A prickle, a jab or a forecast that's made while the hand is raised is for the next slap.
- The slap lands after the moves and before the finish, so it can knock a tingle off the hip.
- A player's line says "DON'T go" when the hand is raised over the patch above or beside them, awake
  or numb. If that patch is blocked, it says "Slap now." instead.

### Jabs
- A jab wakes nothing, and only the beat's last accepted one counts. It's spent as its beat ends,
  before any are earned.
- A jab is refused between races, with none in hand, for a name that fits no single rival, and for a
  rival in the toes. The first of those that applies is the reason given, and nothing changes.
- A bulletin lists rivals by height, and then by patches woken. `jab` alone picks the one who would
  come first just then.
- Two jabs at one rival score one hit. Jabs at two rivals score two, if the slap lands on both. A
  tingle scores even if it's slapped too, and its hits last for the race.
- If either tingle leaves the race before the beat ends, the jab is off and isn't spent, and nobody
  is told. If one leaves later, the jab still pulls the hand, but scores nothing.
- A computer tingle jabs only at "Slap in 2", and picks the highest rival who isn't on its own
  patch.

### Forecasts and `prickle NAME`
- A forecast is the hand's usual average of the earlier beats' prickles and jabs since it last took
  aim, and of the player's own prickle and jab as they stand, with the jab where its victim is now.
  Nothing counts that was replaced, taken back or called off, or that a rival has typed in this
  beat. It may name a blocked patch, and isn't corrected afterwards, but jabbing again gives a fresh
  one.
- `prickle NAME` picks the patch within reach whose forecast is fewest steps from where that rival
  stands, whomever the player is jabbing. A tie goes to the patch nearest the rival, and then to one
  that's awake. It's refused just if the forecast with no prickle at all is nearer still. The patch
  is picked as the order is typed. A later jab doesn't change it, and nor does the rival's leaving.
- A bulletin tells of three aims and then three jabs at most, just before the hand's line. The one
  that ends a race has none of those.

### Winning
- Everyone who wakes a patch in the same beat is credited with it.
- A dead heat counts any hits from that beat's slap, and is shared if both hits and patches are
  level. Each winner gets "You win!" straight after "Most wins".

### Coming and going
- A name is 1 to 12 ASCII letters or digits, and unique in any case. Directions, "here", "you" and
  the computer tingles' names are taken.
- At the name prompt, `help` or `?` sends a player's help and then "What's your name?" again, and
  `quit` sends "Goodbye." and closes the connection. That holds in any case, with spaces round them,
  and after a refused name. Other commands, such as `h` and `map`, are just names there.
- Whoever enters a race that's under way is a new tingle, even if they or their name have been in it
  before. They start in the toes, with one jab, no hits and no patches woken, and a person is told
  where they and the hand are. That goes for a computer tingle that fills a leaver's place too.
- The hindmost computer tingle makes way for a newcomer, and so leaves the race. After any lines on
  people joining and leaving, the bulletin says "Fizz makes way." or "Pins and Fizz make way.", in
  the order Pins, Needles, Fizz. It names each one that was in this race at the last bulletin and
  has made way since, once, even if it's already back.
- A player's wins are forgotten when they leave. When the last one leaves, the race is dropped, and
  the occasions start again from the wedding.

### The server
- If the server's machine is held up, the beat waits for it. Each hold-up costs the players a tenth
  of the beat at most.
- The server holds 100 connections. It drops one that types nothing for 15 minutes, sends a line of
  over 256 bytes, or falls 64 KB behind in reading. When it's full, a newcomer may take the place of
  one that has yet to send a line. One address on the Internet can have 75 of the places at most.

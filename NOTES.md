# Notes

## Open questions about the spec
- **May a tingle move down?** Here it can't: it climbs, or goes round the leg. If it could step
  back, the patch it came from would always be a way out, and no slap would ever catch a player who
  was paying attention. So a warning always leaves time for a move, but not always a place to go.
- **May flesh that's already awake be prickled?** Here it may. That opens nothing, but it pulls the
  hand. Otherwise the only way to aim at a friend would be to open their path.
- **Who is first in a dead heat?** Moves resolve together and paths are shared, so these are common.
  Whoever woke the most flesh wins, and if that's level too, they share the win.

## What must always hold
1. I only ever move one step, onto woken flesh, and because I asked to. Only a slap moves me
   otherwise.
2. Typing sooner gains nobody anything. Everyone's orders resolve together, and nobody, not even a
   computer tingle, sees mine before then.
3. The hand aims at the average position of all the prickles since it last took aim.
4. No slap comes without a warning. It lands exactly where the warning said, one whole beat later.
5. Whoever is under the slap drops to the heel, nobody else does, and that patch goes numb.
6. The first to the hip wins, and nobody wins from anywhere else.
7. There's always a race to be had: computer tingles fill the empty places, and nobody can hold up
   the beat by being silent, slow or gone.

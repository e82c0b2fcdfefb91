# Reviews

## 2027-01-06, at 979e587
One small bug was found.

### Bug: after a jab, `prickle NAME` can drag the hand off that rival
**Input.** Four players race at the wedding speech. Bo starts in the big toe, Ann in the second, Cy
in the middle and Di in the little toe. Nobody types anything else.

| Beat | Typed |
|-|-|
| 1 | Bo `p r u`, Ann `p u u`, Di `p u` |
| 2 | Ann `u`, Di `p u` |
| 3 | Di `p u` |
| 5 | Di `j ann` |
| 6 | Ann `u`, to front of ankle |
| 7 | Cy `j ann`, whose forecast is front of ankle, and then `p ann` |

**The right answer.** README.md says that `prickle NAME` prickles "whatever drags the hand nearest
to that rival", so Cy's prickle should keep the hand on Ann. Outside of ankle does: if Cy types
`p u u` in place of `p ann`, or doesn't prickle at all, beat 8 says "Ann drops to the heel. Hit for
Cy and Di." No rival acts on beat 7, so nothing secret is needed to choose it.

**What it did.** Cy is told "> Prickling instep, to drag the hand toward Ann." That prickle takes
the hand off her. Beat 7 says "HAND RAISED over instep!", and beat 8 says "Missed!", so two jabs are
wasted. In random races, 19 of the 314 `prickle NAME`s that followed the player's own jab left the
hand further from that rival than another prickle would have. None did without a jab.

### For the owner to decide
NOTES.md allows both of these.
- **Reconnecting gives a fresh jab.** Bo quit and rejoined under the same name on each of beats 3 to
  7, and jabbed Ann every time without waking a patch. She was slapped twice. No bulletin said that
  he had left or joined, so she just saw "Bo jabs Ann." five times running. It costs Bo his place,
  counts and wins, which is little to someone who is losing. Should jabs be scarce for him too?
- **A forecast can be wrong if its victim has already ordered a move.** Ann, at the instep, typed
  `l`. Bo then jabbed her and was told "instep", and the hand was raised over the arch. This is the
  open question in NOTES.md. Naming the arch, as the ticket asks, would give her move away, so I'd
  keep it as it is.

### What else was tried
All of it was on the built server, over real sockets, and showed nothing wrong.
- 193 random races, of 4, 5, 8 and 100 players at all five occasions, against a separate model of
  the rules. It checked replies, 7,300 forecasts, the hand, slaps, counts, hits, ways out, standings,
  22 dead heats and wins. The names included `Al`, `Ali`, `Alice`, `map`, `j` and `7`.
- Odd names and lines: HTTP verbs, control bytes, bad UTF-8, CR LF, 256 and 257 bytes, a line split
  across beats, orders after `quit`, a half-closed socket, and 30 callers asking for one name at once.
- Up to ten clients flooding the server, one that never reads, and 3,000 that join and quit. The
  beat kept time under the floods and the stalled reader, and memory was under 6 MB after each.
- Fifteen minutes of silence at the name prompt, in a race and partway through a line. Each was
  dropped at 900 seconds, and players who typed stayed.
- Pausing the server for two seconds, and shutting it down during a race.

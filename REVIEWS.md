# Reviews

## 2027-01-06, at 979e587
One small bug was found.

### Bug: after a jab, `prickle NAME` can drag the hand off that rival
**Input.** Four players race at the wedding speech. Bo starts in the big toe, Ann in the second, Cy
in the middle and Di in the little toe. Nobody types anything else.

| Beat | Typed |
|-|-|
| 1 | Bo `p r u`, Ann `p u u`, Di `p u` |
| 2 | Ann `u`, Di `p u` |
| 3 | Di `p u` |
| 5 | Di `j ann` |
| 6 | Ann `u`, to front of ankle |
| 7 | Cy `j ann`, whose forecast is front of ankle, and then `p ann` |

**The right answer.** README.md says that `prickle NAME` prickles "whatever drags the hand nearest
to that rival", so Cy's prickle should keep the hand on Ann. Outside of ankle does: if Cy types
`p u u` in place of `p ann`, or doesn't prickle at all, beat 8 says "Ann drops to the heel. Hit for
Cy and Di." No rival acts on beat 7, so nothing secret is needed to choose it.

**What it did.** Cy is told "> Prickling instep, to drag the hand toward Ann." That prickle takes
the hand off her. Beat 7 says "HAND RAISED over instep!", and beat 8 says "Missed!", so two jabs are
wasted. In random races, 19 of the 314 `prickle NAME`s that followed the player's own jab left the
hand further from that rival than another prickle would have. None did without a jab.

### For the owner to decide
NOTES.md allows both of these.
- **Reconnecting gives a fresh jab.** Bo quit and rejoined under the same name on each of beats 3 to
  7, and jabbed Ann every time without waking a patch. She was slapped twice. No bulletin said that
  he had left or joined, so she just saw "Bo jabs Ann." five times running. It costs Bo his place,
  counts and wins, which is little to someone who is losing. Should jabs be scarce for him too?
- **A forecast can be wrong if its victim has already ordered a move.** Ann, at the instep, typed
  `l`. Bo then jabbed her and was told "instep", and the hand was raised over the arch. This is the
  open question in NOTES.md. Naming the arch, as the ticket asks, would give her move away, so I'd
  keep it as it is.

### What else was tried
All of it was on the built server, over real sockets, and showed nothing wrong.
- 193 random races, of 4, 5, 8 and 100 players at all five occasions, against a separate model of
  the rules. It checked replies, 7,300 forecasts, the hand, slaps, counts, hits, ways out, standings,
  22 dead heats and wins. The names included `Al`, `Ali`, `Alice`, `map`, `j` and `7`.
- Odd names and lines: HTTP verbs, control bytes, bad UTF-8, CR LF, 256 and 257 bytes, a line split
  across beats, orders after `quit`, a half-closed socket, and 30 callers asking for one name at once.
- Up to ten clients flooding the server, one that never reads, and 3,000 that join and quit. The
  beat kept time under the floods and the stalled reader, and memory was under 6 MB after each.
- Fifteen minutes of silence at the name prompt, in a race and partway through a line. Each was
  dropped at 900 seconds, and players who typed stayed.
- Pausing the server for two seconds, and shutting it down during a race.

## 2027-01-06, a second review, at 0462fe4
No new bug was found. The code hasn't changed since the review above, so its bug is still open.

### For the owner to decide
Nothing in SPEC.md, README.md or NOTES.md rules these out. The first matters most.
- **`prickle NAME` can save the rival that it's aimed at, even without a jab.** With the four players
  above, on beat 1 Bo types `p r u`, Ann `p u u` and Cy `p u`. On beats 2 to 5 Ann types `u`, `u`,
  `p u` and `u`. Beat 6 says "Hand drifting toward front of shin. Ann is at front of shin." On beat 7
  Di types `p ann`, and is told "> Prickling back of ankle, to drag the hand toward Ann." The hand is
  raised over outside of shin, and misses. Had Di typed `stay`, Ann would have dropped to the heel.
  Unlike in the bug above, no prickle within reach does better. But the reply says the opposite of
  what happens. Should it forecast the hand, as a jab's does?
- **Two tingles on the heel can trade hits without running out of jabs.** They jabbed each other at
  every "Slap in 2". Each slap scored for both, dropped neither, and gave both their jab back, so by
  beat 20 each had five hits. It costs them time, and hits only settle dead heats. Should a slap
  that drops nobody score?
- **A computer tingle makes way without a word, even if it's about to win.** Three people were
  racing Pins, which was one level from the hip, when a fourth joined. The bulletin said "Di joins in
  the toes." and "Bo aims at Pins.", but Pins was gone, and so was Bo's accepted jab at it. Should
  the bulletin say that it has left, as it does for a person?
- **A winner may never be told so.** Five players who shared a dead heat all read "Ed, Di, Ann and 2
  others WIN" and "Most wins: Ed 1, Di 1, Ann 1, Cy 1." Nothing named Bo, even in his own bulletin.

### What else was tried
This review looked mostly at computer tingles, and at coming and going during a race. All of it was
on the built server, over real sockets, and showed nothing wrong.
- 1,085 random races of one to six people, with computer tingles in the empty places, against a
  separate model of the rules. People joined and left about 5,900 times each in mid-race, under names
  such as `Pin`, `Ne` and `Fizzy`. The model checked the computer tingles' moves and 2,200 of their
  jabs, who made way, jabs that were called off, welcomes, forecasts, hits and 32,000 maps. It gave
  up on 46 more races, where it couldn't see whether the heel had woken, or had missed a beat.
- 2,890 races of one person, idle or playing, against three computer tingles, on just two
  connections. Each ended in 15 to 39 beats, "Most wins" always added up, and memory stayed at 3 MB.
  A lone computer tingle among three idle people finished all of 183 races, in 20 to 166 beats.
- A full server. Newcomers took the places only of those who had yet to send a line, and only after
  a few seconds. Fifty players whose connections were reset all got their names back.
- A restart on the same port after a kill, Ctrl-C during a one-minute beat, a limit of 256 open
  files, odd values of `--beat` and `--listen`, and near misses of commands, such as `go up`.

The limit on one Internet address is still untried, since only the loopback address could be used.

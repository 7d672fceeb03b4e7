# Notes

## Rules that must always hold
1. The waiting, swimming, landed and swept away always add up to the whole herd.
2. An animal enters the water only when enough of the neighbors that it can see have gone to meet
   its own threshold. So nobody goes before the old cow, and she goes only when I steer her in.
3. Shelter comes from where the swimmers actually are: the water is slower just downstream of a
   swimmer, and nowhere else. That's the current that carries every animal, and that the screen shows.
4. The result is true: whoever is counted as landed came out at the ramp, whoever is counted as
   swept away came out farther down, and neither changes afterward. It leaves nobody out, and isn't
   shown while anyone's fate could still change.
5. How I lead matters: a dense, slanting column gets calves across that a thin or broken one loses.
6. Once the old cow is out of the river for good, the crossing comes to an end.
7. During a crossing only the river's current changes: never the ramp, or how far an animal sees.
8. What the advice says of the herd is true, and she's only told to wait where that can help. In the
   water, she's told to hold for others exactly when she's seen in the shallows or is at a gap, and
   holding her place from that moment would bring one of them in, or back, within 10 seconds.
9. No part of a line ever moves or is wiped out once it has been laid. A swimmer never changes lines
   unless the old cow is swimming within its sight and is at least as far across as it is.
10. In a migration, every animal that set out or was born is counted exactly once: still with the
    herd, or dropped out at one river. Nobody but the old cow goes on without reaching the ramp.
11. A try that I abandon changes nothing but the count of tries.
12. For the same herd number and keys, the migration's first river gives every animal the same fate
    as practice at the Sand River does.
13. Skipping gives every animal the same fate as watching would have, and the rest of the migration
    goes the same way. It stops at the very moment that the result comes up, so it never takes me past
    a result, or on to another river.

## Other rules
### The herd and the river
- An animal sees everything within a fixed distance, which is shorter at the Grumeti. Exactly that
  distance counts, and bodies don't block its view.
- An animal counts only the neighbors that it can see now, and remembers none. So a rush can die out
  and leave some on the bank.
- Once its threshold is met, an animal watches a little longer before it goes, and the timid longest.
- The herd gathers by the old cow, and then where she last went in. It only ambles once she has left.
- Swimming is more tiring in fast water, or against it. Holding her place costs the old cow strength,
  and she still drifts in water that's faster than she can swim.
- Nobody drowns. A spent animal washes up below the ramp, and whoever reaches the downstream edge
  washes up at once, on the far bank.
- Only the old cow can return to the near bank.

### Lines and gaps
- A line starts where she goes in. If she turns back in the water and then passes its end, it grows
  from where she then is.
- An animal that goes in at the same moment as she does takes her new line. A swimmer never goes back
  to an older one. Calves keep just downstream of their line.
- A swimmer is cut off once a gap has parted it from her and from the ramp for three seconds. Any
  swimmer can close a gap, whichever line it keeps, and so can she, by swimming into it.
- A calf is always drawn as `o`, even while it hesitates.
- Her latest line is drawn, and so is each older one for as long as any swimmer keeps it.

### The advice
- She's seen in the shallows if she's swimming alone, less than 5m out, while the sight of her alone
  would be enough for one on the bank, and one there sees enough to dare. If holding wouldn't bring a
  follower in, she's told "Nobody is following. Swim back (↓) to the herd."
- She's at a gap if she's in the water and any swimmer behind her with strength left hesitates, even at
  the end of an older line, unless another has outrun its line and is level with her or ahead.
- Holding at a gap brings one back if it's hesitating behind her now, and stops while it's short of the
  last 4m. It must have strength left as it stops hesitating, and not just now.
- If holding would bring one back, the advice is "A gap! Those behind it hesitate (?) and drift. Hold
  (space) for them." Otherwise it's "Don't wait for those adrift (?). Make for the ramp (^)."
- On the bank, while others swim, she's told "It's up to the herd now." if each of them is in the last
  4m or keeps a line that goes that far, even if a gap has cut it off. Otherwise she's told to plunge.
- Only once she has landed or washed up, and others still swim, does it read "It's up to the herd now.
  Press f to skip to the result."

### The screen
- The result gives each calf's distance below the ramp where it washed up, wherever it's jostled later.
- Its rating counts calves at the ramp: three stars for all, two for three quarters, one for a third.
- The game runs on behind the result and the last card. It pauses while the window is smaller than 80
  by 24, and in a larger one it's drawn in the middle.
- The help can be opened over any card, and closing it brings that card back. `r` and `n` work while
  it's open, just where they would without it, and then close it.
- Both forms of the help mention `f`. They and the last card always fit 80 by 24.
- Nothing is saved.

### The migration
- The same herd number and keys give the same migration. How long I look at a card makes no difference.
- Mvua and Nuru are born on the way to the Grumeti, and Pendo and Radi on the way to the Mara. Their
  thresholds and strength are drawn as any calf's are. Nobody is born once the migration has ended.
- At each new river the adults are ranked by their last threshold, with ties in herd order. The first
  six get a threshold of 1, the next six 2, and so on. Every follower's place on the bank, and how
  long it watches, are drawn afresh.
- Each adult and calf arrives with the strength that it set out or was born with. What the old cow
  gets back is rounded down.
- After a result, the line under the river says that `n` goes on with so many adults and calves, not
  counting those to be born, or that it ends the migration.
- A try in which no time passed isn't counted, and time that's skipped counts as passed. Starting
  again from the last card counts the tries afresh.
- The bottom line gives the river's number, of three.
- The Grumeti and the Mara open with a card, which gives the counts of adults and calves, names the
  newborn and says what's hard there. `r`, `n` and steering do nothing until it's closed, and a retry
  doesn't show it again.
- The last card names each calf that was born once. Calves at an earlier ramp than the Mara's, where
  no adult landed, are named as at that ramp but earn no stars.
- After the largest herd number comes herd 0, in practice too.

### Practice
- `--river` refuses any name but the three, with exit code 2.
- After the Mara comes the Sand River with the next herd, still in practice.
- It shows nothing of the migration: no opening or last card, no river's number, and no word of it in
  the help.

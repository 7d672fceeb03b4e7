# Notes

## Rules that must always hold
1. The waiting, swimming, landed and swept away always add up to the whole herd.
2. An animal enters the water only when enough of the neighbors that it can see have gone to meet
   its own threshold. So nobody goes before the old cow, and she goes only when I steer her in.
3. Shelter comes from where the swimmers actually are: the water is slower just downstream of a
   swimmer, and nowhere else. That's the current that carries every animal, and that the screen shows.
4. The result is true: whoever is counted as landed came out at the ramp, whoever is counted as
   swept away came out farther down, and neither changes afterward. It leaves nobody out, and isn't
   shown while anyone's fate could still change.
5. How I lead matters: a dense, slanting column gets calves across that a thin or broken one loses.
6. Once the old cow is out of the river for good, the crossing comes to an end.
7. During a crossing only the river's current changes: never the ramp, or how far an animal sees.
8. What the advice says of the herd is true, and she's only told to wait where that can help. In the
   water, she's told to hold for others exactly when she's seen in the shallows or is at a gap, and
   holding her place from that moment would bring one of them in, or back, within 10 seconds.
9. No part of a line ever moves or is wiped out once it has been laid. A swimmer never changes lines
   unless the old cow is swimming within its sight and is at least as far across as it is.
10. In a migration, every animal that set out or was born is counted exactly once: still with the
    herd, or dropped out at one river. Nobody but the old cow goes on without reaching the ramp.
11. A try that I abandon changes nothing but the count of tries.
12. For the same herd number and keys, the migration's first river gives every animal the same fate
    as practice at the Sand River does.
13. Skipping gives every animal the same fate as watching would have, and the rest of the migration
    goes the same way. It stops at the very moment that the result comes up, so it never takes me past
    a result, or on to another river.

## Other rules
- An animal sees everything within a fixed distance, which is shorter at the Grumeti. Bodies don't
  block its view.
- An animal counts only the neighbors that it can see now, and remembers none. So a rush can die out
  and leave some on the bank.
- Once its threshold is met, an animal watches a little longer before it goes, and the timid longest.
- The herd gathers by the old cow, and then where she last went in. It only ambles once she has left.
- Each plunge starts a new line. An animal that goes in takes the latest, even if it goes in at the
  same moment as she does. A swimmer keeps the line that it had, just as she left it, through any
  number of plunges. Calves keep just downstream of their line.
- If she turns back in the water and then goes forward again, her line stays as it is until she passes
  its end, and then grows from where she is.
- A swimmer changes to her latest line when she's swimming, is within its sight (exactly that distance
  counts) and is at least as far across. It never goes back to an older one.
- A swimmer hesitates and drifts if it gets ahead of its own line, or if a gap has cut it off from her
  and from the ramp for three seconds. She can mend a gap by swimming into it. Nobody hesitates in the
  last 4m. An adult that hesitates is drawn as `?`, but a calf is always `o`.
- Her latest line is drawn as `:`, and so is each older one for as long as any swimmer keeps it.
- Swimmers shelter each other, and close each other's gaps, whichever lines they keep.
- Swimming is tiring, and more so in fast water or against it. A spent animal can't climb the ramp,
  and washes up below it. Nobody drowns: whoever reaches the downstream edge washes up at once, on
  the far bank.
- Holding her place costs the old cow strength, and she still drifts in water that's faster than
  she can swim.
- Only the old cow can return to the near bank. She gets no strength back there.
- The river rises slowly from the start of a crossing, up to a limit.
- A crossing is over when the old cow has landed or washed up, and nobody is swimming.
- The game runs on behind the result and the last card.
- The result gives each calf's distance below the ramp where it washed up, wherever it's jostled later.
- The rating counts calves at the ramp: three stars for all, two for three quarters, one for a third.
- `r` and `n` work while the help is open, just where they would without it, and then close it.
- Nothing is saved.
- The game pauses while the window is smaller than 80 by 24.

### The advice
- She's seen in the shallows if she's swimming alone, less than 5m out, while the sight of her alone
  would be enough for one on the bank, and one there sees enough to dare. If holding wouldn't bring a
  follower in, she's told "Nobody is following. Swim back (↓) to the herd."
- She's at a gap if she's in the water and any swimmer behind her with strength left hesitates, even at
  the end of an older line, unless another has outrun its line and is level with her or ahead.
- Holding at a gap brings one back if it's hesitating behind her now, and stops while it's short of the
  last 4m. It must have strength left as it stops hesitating, and not just now.
- If holding would bring one back, the advice is "A gap! Those behind it hesitate (?) and drift. Hold
  (space) for them." Otherwise it's "Don't wait for those adrift (?). Make for the ramp (^)."
- On the bank, while others swim, she's told "It's up to the herd now." if each of them is in the last
  4m or keeps a line that goes that far, even if a gap has cut it off. Otherwise she's told to plunge.
- Only once she has landed or washed up, and others still swim, does it read "It's up to the herd now.
  Press f to skip to the result."

### Skipping
- `f` plays the crossing out as if I'd pressed nothing more, and shows the result within a second, in
  practice too. The old cow needn't be out: she carries on as she's headed, or goes on holding her place.
- The time that's skipped counts as time passed in that try.
- `f` does nothing while the game is paused, while any card is showing, or if watching would never
  bring a result, because the old cow would be left standing on the near bank.
- Both forms of the help mention `f`, and fit 80 by 24.

### The migration
- The same herd number and keys give the same migration. How long I look at a card makes no difference.
- Those washed up or left on the bank drop out for good, but the old cow always goes on.
- Mvua and Nuru are born on the way to the Grumeti, and Pendo and Radi on the way to the Mara. Their
  thresholds and strength are drawn as any calf's are. Each calf keeps its name and threshold.
- At each new river the adults are ranked by their last threshold, with ties in herd order. The first
  six get a threshold of 1, the next six 2, and so on. Every follower's place on the bank, and how
  long it watches, are drawn afresh.
- Each adult and calf arrives with the strength that it set out or was born with. The old cow gets
  back half of what she lacks, rounded down.
- It ends after the Mara, or at an earlier river if no adult reached the ramp. The old cow doesn't
  count as an adult. Nobody is born after that.
- `n` does nothing until the crossing is over. The line under the river then says that it goes on with
  so many adults and calves, not counting those to be born, or that it ends the migration.
- `r` restarts the river with the herd exactly as it arrived, even after the result. A try in which
  no time passed isn't counted.
- The bottom line gives the river's number, of three.
- The Grumeti and the Mara open with a card, which only Enter or Space closes. It gives the counts of
  adults and calves, names the newborn and says what's hard there. `r`, `n` and steering do nothing
  until it's closed, and a retry doesn't show it again.
- The last card gives each river's fates and tries, and names each calf that was born once. It always
  fits 80 by 24. On it, `r` starts this herd again and `n` the next, with the tries counted afresh.
- Its stars go by the calves at the Mara's ramp: three for all 16, two for 12 and one for 6. Calves at
  an earlier ramp, where no adult landed, are named as at that ramp but earn no stars.
- The help can be opened over either card, and closing it brings that card back.

### Practice
- `--river` takes `sand`, `grumeti` or `mara`. Any other name is refused, with exit code 2.
- Each river has its own fresh herd, and can be skipped at any time. After the Mara comes the Sand
  River with the next herd, still in practice.
- It shows nothing of the migration: neither card, no river's number, and no word of it in the help.

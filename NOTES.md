# Notes

## Rules that must always hold
1. The waiting, swimming, landed and swept away always add up to the whole herd.
2. An animal enters the water only when enough of the neighbors that it can see have gone to meet
   its own threshold. So nobody goes before the old cow, and she goes only when I steer her in.
3. Shelter comes from where the swimmers actually are: the water is slower just downstream of a
   swimmer, and nowhere else. That's the current that carries every animal, and that the screen shows.
4. The result is true: whoever is counted as landed came out at the ramp, whoever is counted as
   swept away came out farther down, and neither changes afterward. It leaves nobody out, and isn't
   shown while anyone's fate could still change.
5. How I lead matters: a dense, slanting column gets calves across that a thin or broken one loses.
6. Once the old cow is out of the river for good, the crossing comes to an end.
7. During a crossing only the river's current changes: never the ramp, or how far an animal sees.
8. What the advice says of the herd is true, and she's only told to wait where that can help.
9. A swimmer never changes lines, or has its line wiped out, unless the old cow is swimming within
   its sight and is at least as far across as it is.

## Other rules
- An animal sees everything within a fixed distance, which is shorter at the Grumeti. Bodies don't
  block its view.
- An animal counts only the neighbors that it can see now, and remembers none. So a rush can die out
  and leave some on the bank.
- Once its threshold is met, an animal watches a little longer before it goes, and the timid longest.
- The herd gathers by the old cow, and then where she last went in. It only ambles once she has left.
- Each plunge starts a new line. An animal that goes in takes the latest, even if it goes in at the
  same moment as she does. A swimmer keeps the line that it had, just as she left it, through any
  number of plunges. Calves keep just downstream of their line.
- A swimmer changes to her latest line when she's swimming, is within its sight (exactly that distance
  counts) and is at least as far across. It never goes back to an older one.
- A swimmer hesitates and drifts if it gets ahead of its own line, or if a gap has cut it off from her
  and from the ramp for three seconds. She can mend a gap by swimming into it. Nobody hesitates in the
  last 4m. An adult that hesitates is drawn as `?`, but a calf is always `o`.
- Her latest line is drawn as `:`, and so is each older one for as long as any swimmer keeps it.
- Swimmers shelter each other, and close each other's gaps, whichever lines they keep.
- On the bank, while others swim, she's told "It's up to the herd now." if each of them is in the last
  4m or keeps a line that goes that far, even if a gap has cut it off. Otherwise she's told to plunge.
- In the water, she's told of a gap for any swimmer behind her that hesitates, including one that has
  come to the end of an older line, unless another has outrun its line and is level or ahead.
- Swimming is tiring, and more so in fast water or against it. A spent animal can't climb the ramp,
  and washes up below it. Nobody drowns: whoever reaches the downstream edge washes up at once, on
  the far bank.
- Holding her place costs the old cow strength, and she still drifts in water that's faster than
  she can swim.
- Only the old cow can return to the near bank. She gets no strength back there.
- The river rises slowly from the start of a crossing, up to a limit.
- A crossing is over when the old cow has landed or washed up, and nobody is swimming.
- The result gives each calf's distance below the ramp where it washed up, wherever it's jostled later.
- The rating counts calves at the ramp: three stars for all, two for three quarters, one for a third.
- Any river can be skipped. After the third, the first comes again with the next herd. Nothing is saved.
- The game pauses while the window is smaller than 80 by 24.

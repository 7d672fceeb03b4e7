# Reviews

## 2027-01-09, at f037770
Two bugs, both seen in the built program. Times are the game's own, from the start of the river.

### 1. The old cow wipes out a column's line from beyond its sight
- **Input.** `--river mara --seed 7`. Left for 5.7 s, Space for 10 s, Up for 1.5 s, Space for 3 s, Up
  for 9 s, and Down for 5 s. She's now in midstream, 12.5m from the nearest swimmer, where sight is
  9m. Press Up, and nothing more.
- **Right answer.** The column keeps its line, and 82 adults and 13 calves land, as they do if that
  last key is Space, or if she swims all the way back and plunges again. NOTES.md's rule 9 says that a
  swimmer never has its line wiped out unless she's swimming within its sight.
- **What it did.** She swims on, 12m or more from them all, and the `:` line from midstream onward
  moves about 20m downstream, to where she is. The column breaks off toward it, and only 61 adults
  and 10 calves land. On the Grumeti, with Left for 7.4 s, 73 adults and 13 calves become 54 and 9.
- **For the owner.** The claim `leaves_line_alone` allows this. The ticket on second plunges asked
  both for rule 9 and for crossings with one plunge to stay as they were. Here those two disagree,
  and NOTES.md keeps rule 9 with no exception.

### 2. She's told to hold for followers who won't go in
- **Input.** `--river mara --seed 7`. Left for 6 s, Space and Up for 1 s, Space and Right for 5 s, and
  then Space. She's in the shallows, 16m below where she went in.
- **Right answer.** Some other advice, such as to swim back. NOTES.md's rule 8 says that she's only
  told to wait where that can help, and nobody goes in however long she holds here.
- **What it did.** For 12.5 s it says "Hold (space) in the shallows until the boldest follow you."
  All 99 stay on the bank, and she spends a quarter of her strength. Only then does it say "Nobody is
  following." It's rare: holding drew nobody in for 27 of 3,054 times that random steering got this
  advice.

### For the owner to decide
- **`f` on the near bank** is NOTES.md's open question. If she swims back and leaves a column to
  cross, the line says "It's up to the herd now.", but `f` does nothing and doesn't say why.
- **`r` and `n` act while the help is open,** and close it. Over the last card, or with one `n` too
  many at the last result, the card is gone and can't be brought back.
- **"Swim back to where they can see you"** shows once she's 5m out, even if they can see her and are
  about to go in. On herd 7's Mara, Left for 5.7 s, Space for 3 s and Up shows it for 0.8 s.

### What else I tried, and found nothing wrong with
- On a terminal: the ticket's case 2 and a migration to its last card, `f` pressed again and again,
  20 s of keys as fast as I could send them, windows from 1 by 1 to 121 by 37, keys in a window that's
  too small, the largest herd number, and bad options.
- 4,000 randomly steered crossings, over all three rivers, each ended by Up and a skip. None panicked,
  and the longest skip was 92 s of game time. Holding when told to gather always led on to "Plunge",
  even in the corner of the bank.
- "It's up to the herd now." while a gap has cut swimmers off, which NOTES.md allows. In the 19 such
  cases that came up, plunging at once saved no more than holding did.
- The scripted leader on 60 herds. It never saved fewer than 11 calves at a river in practice, or
  brought fewer than 10 through a migration.

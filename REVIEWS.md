# Reviews

## 2027-01-09, at f037770
Two bugs, both seen in the built program. Times are the game's own, from the start of the river.

### 1. The old cow wipes out a column's line from beyond its sight
- **Input.** `--river mara --seed 7`. Left for 5.7 s, Space for 10 s, Up for 1.5 s, Space for 3 s, Up
  for 9 s, and Down for 5 s. She's now in midstream, 12.5m from the nearest swimmer, where sight is
  9m. Press Up, and nothing more.
- **Right answer.** The column keeps its line, and 82 adults and 13 calves land, as they do if that
  last key is Space, or if she swims all the way back and plunges again. NOTES.md's rule 9 says that a
  swimmer never has its line wiped out unless she's swimming within its sight.
- **What it did.** She swims on, 12m or more from them all, and the `:` line from midstream onward
  moves about 20m downstream, to where she is. The column breaks off toward it, and only 61 adults
  and 10 calves land. On the Grumeti, with Left for 7.4 s, 73 adults and 13 calves become 54 and 9.
- **For the owner.** The claim `leaves_line_alone` allows this. The ticket on second plunges asked
  both for rule 9 and for crossings with one plunge to stay as they were. Here those two disagree,
  and NOTES.md keeps rule 9 with no exception.

### 2. She's told to hold for followers who won't go in
- **Input.** `--river mara --seed 7`. Left for 6 s, Space and Up for 1 s, Space and Right for 5 s, and
  then Space. She's in the shallows, 16m below where she went in.
- **Right answer.** Some other advice, such as to swim back. NOTES.md's rule 8 says that she's only
  told to wait where that can help, and nobody goes in however long she holds here.
- **What it did.** For 12.5 s it says "Hold (space) in the shallows until the boldest follow you."
  All 99 stay on the bank, and she spends a quarter of her strength. Only then does it say "Nobody is
  following." It's rare: holding drew nobody in for 27 of 3,054 times that random steering got this
  advice.

### For the owner to decide
- **`f` on the near bank** is NOTES.md's open question. If she swims back and leaves a column to
  cross, the line says "It's up to the herd now.", but `f` does nothing and doesn't say why.
- **`r` and `n` act while the help is open,** and close it. Over the last card, or with one `n` too
  many at the last result, the card is gone and can't be brought back.
- **"Swim back to where they can see you"** shows once she's 5m out, even if they can see her and are
  about to go in. On herd 7's Mara, Left for 5.7 s, Space for 3 s and Up shows it for 0.8 s.

### What else I tried, and found nothing wrong with
- On a terminal: the ticket's case 2 and a migration to its last card, `f` pressed again and again,
  20 s of keys as fast as I could send them, windows from 1 by 1 to 121 by 37, keys in a window that's
  too small, the largest herd number, and bad options.
- 4,000 randomly steered crossings, over all three rivers, each ended by Up and a skip. None panicked,
  and the longest skip was 92 s of game time. Holding when told to gather always led on to "Plunge",
  even in the corner of the bank.
- "It's up to the herd now." while a gap has cut swimmers off, which NOTES.md allows. In the 19 such
  cases that came up, plunging at once saved no more than holding did.
- The scripted leader on 60 herds. It never saved fewer than 11 calves at a river in practice, or
  brought fewer than 10 through a migration.

## 2027-01-09, a second look, at d050277
One more bug, a small one, seen in the built program. The code hasn't changed, so bugs 1 and 2 stand.

### 3. She's told to wait for a swimmer that the river is carrying away from her
- **Input.** `--river mara --seed 7`. Left for 8 s, Space for 10 s, Up for 1.5 s, Space for 5 s, and Up
  for 8.5 s. She's at the head of a dense column. The one swimmer that hesitates behind her is 20m
  downstream, where sight is 9m, and is drifting farther off. Press Space, as the advice says, and Up
  when it changes, 5.9 s later.
- **Right answer.** Advice that doesn't tell her to wait. NOTES.md's rule 8 says that she's only told to
  wait where that can help, and this swimmer never comes any nearer. If she ignores it and swims on,
  78 adults and 10 calves land.
- **What it did.** It says "A gap! Those behind it hesitate (?) and drift. Wait for them, or swim back."
  until that swimmer has drifted level with her, by then 38m away. Nobody rejoins, and 78 adults and
  8 calves land.
- **How often.** Under random steering on herd 7, holding for as long as this advice showed brought
  nobody back in 583 of 1,688 cases. Most were brief, but 37 lasted 3 s or more, and the longest 11 s.
- **For the owner.** Bug 2 is about different advice. NOTES.md also says that she's told of a gap for
  any swimmer behind her that hesitates. She can be told of it without being told to wait, but if that
  rule means these very words, it disagrees with rule 8.

### For the owner to decide
- **"Or swim back" can lose every calf.** README.md says that advice isn't proved to help. On herd 7's
  Mara, Left for 5.7 s, Space for 10 s and Up for 7.6 s brings up the advice above, for a real gap.
  Space for 3 s and then Up lands 82 adults and 15 calves, and ignoring it lands 77 and 2. Down for 3 s
  and then Up lands 40 and none, though the advice shows for all of those 3 s. She drifts as she swims
  back, and her line then moves downstream with her, as in bug 1.
- **The advice can flip between opposites faster than it can be read.** With bug 3's keys it changes
  between "Swim on" and "Wait for them" seven times from 28.1 s to 33 s, four of them within 0.4 s of
  the last.
- **Capitals don't steer.** `A` and Shift-Left do nothing, so Caps Lock stops a player who uses w a s d.

### What else I tried, and found nothing wrong with
- A player who follows the advice, and holds at a gap, on 8 herds at each river. Reacting at once or
  every half second, it always finished, with at least 11 calves at the ramp.
- Migrations after a bad first river, on 400 herds: 618 later crossings, 80 of them with six adults or
  fewer. Following the advice ended each within 62 s. On a terminal, the cards for a herd of 7 adults
  agreed with each other, from the Grumeti's opening card to the last.
- Whether the calves need shelter even at the Sand River. Five sets of keys that land 10 to 12 calves,
  some on long slants, landed none in a copy of the game with no shelter.
- On a terminal: Ctrl-Z and `fg`, and SIGSTOP, in mid-crossing (no game time passes), pasted text with
  `q`, `r` and `n` in it (ignored), closing the terminal (it exits), and no terminal (exit code 1). It
  runs with 16 colors, 256, NO_COLOR and TERM=dumb.

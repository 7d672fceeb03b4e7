# The Living Breakwater

This is a game for the terminal, about getting wildebeest calves across a river. A herd stands on the
bank, and nobody wants to go first. You steer one old cow. When she plunges in, the boldest follow
her, and the sight of them brings in the rest.

The calves are too weak for the open current. But every swimmer slows the water just downstream of
it, so a dense, slanting column of adults makes slack water in which the calves can cross. Your job is
to lead that column to the ramp on the far bank. If a gap opens in it, those behind hesitate, and the
river sweeps them past the ramp. A crossing takes about a minute.

    ########################################^^^^^^^^^^^^       ^    the exit ramp
                ~~~~      ~~  ~~       @...                    @    you
     ~~                            ~M : ...                    :    the line that you swam
                               ~~ MMM..                        M m  adults, bold and timid
        ~~~~                  ~~MMM...    ~~                   o    calves
                  ~~          MMM.o.                           ...  slack water
    ~~                      MMMMoo..    ~~                     ?    an adult who hesitates
                    ~~  ~MMMMoo..
                       m mmmmmmm

You start at the bottom of the screen, and the river runs to the right. The top line counts the herd,
and shows which way the old cow is headed and how much strength she has left.

## Your first crossing
You need Stet, and a UTF-8 terminal of at least 80 by 24. The game is best in color, but it respects
NO_COLOR. Build it, and start it with herd number 7:

    stet release
    out/main --seed 7

The game opens with its help. Press Enter to close that, and then tap each of these keys once. The
old cow keeps going until the next key, so you needn't hold one down.

| Tap | Then wait | What happens |
|-|-|-|
| Left | 5 seconds | She walks upstream, since the current will carry everyone back to the right. |
| Space | 10 seconds | She stands still, and the herd bunches around her. |
| Up | 1 second | She plunges in. |
| Space | 3 seconds | She holds her place in the shallows, and the boldest follow her. |
| Up | | She swims for the far bank, with the column behind her. |
| f | | The game skips to the result. Leave this out if you'd like to watch. |

The result looks like this:

    ╭ ★★★ A living breakwater. Every calf is over. ────────────────────────────╮
    │           reached the ramp   washed up farther down   left on the bank   │
    │ Old cow                  1                        0                  0   │
    │ Adults                  87                        0                  0   │
    │ Calves                  12                        0                  0   │
    │ ──────────────────────────────────────────────────────────────────────── │
    │ At the ramp: Amani, Bahati, Chui, Dogo, Enzi, Furaha, Gumba, Hodari,     │
    │ Imara, Jua, Kito, Lulu                                                   │
    ╰──────────────────────────────────────────────────────────────────────────╯

The same herd and the same timing always give the same result. If yours is a little off, you may lose
an animal or two. Press `r` to try again, or `n` to go on to the next river. While you play, the
advice under the river says what to do next.

## The keys
| Key | What it does |
|-|-|
| Arrows, or w a s d | Swing the old cow toward that direction, an eighth of a turn at a time, or turn her around if it's right behind her. |
| Space | Hold her place, on land or in the water. |
| f | Skip to the result, as if you'd pressed nothing more. It does nothing while the help or a card is up, or if she'd be left standing on the near bank. |
| p or ? | Pause the game and show the help, or close it again. |
| Enter or Space | Close the help, or the card that opens a river. |
| r | Try this crossing again, with the herd just as it arrived. On the migration's last card, start this herd again. |
| n | After the result, go on. On the last card, start the next herd. In practice, move to the next river at any time. |
| q | Quit. |

A capital letter does just what its small letter does.

## Leading the herd
The path that the old cow swims is her *line*, and her followers try to keep to it. A follower
hesitates and drifts if it gets past the end of its line, or if a gap cuts it off from those ahead.
So don't leave them behind, and don't let them pass you. Don't wait too long either, since the river
slowly rises and swimming is tiring. An animal with no strength left can't climb the ramp.

If too few follow, you can swim back to the bank and plunge again, which starts a new line. Those
already in the water keep their old one. They change to the new one if you swim within their sight
while you're at least as far across as they are.

## The migration, and practice
A game is a migration, in which one herd crosses the Sand River, the Grumeti and the Mara. Without
`--seed`, you get a random herd. Only the old cow and those that reached the ramp go on. On the way to
each new river two calves are born, and other adults step up in place of the bold that were lost.
Everyone rests, though the old cow gets back only half of the strength that she lacks.

The migration ends after the Mara, or sooner if no adult but the old cow reaches a ramp. Its last card
shows how each river went, how many tries it took, and what became of each calf. You get three stars
for all 16 calves at the Mara's ramp, two for 12 and one for 6.

To practice, name the river to start at, which is `sand`, `grumeti` or `mara`. Each river then has its
own fresh herd, and nothing carries over.

    out/main --river mara

## What is proved
`stet prove` shows that these rules hold for every herd, whatever you press. They're about what
happens in the game, and not about how it's drawn.

**Everyone is counted.** The waiting, swimming, landed and swept away are counted truly, and always
add up to the whole herd. An animal counts as landed only if it came out at the ramp, and as swept
away only if it came out farther down. Neither changes afterward. One that gets to the ramp with
strength left always lands, and one with none never does. The result's counts leave nobody out, and
its rating goes by the share of calves at the ramp.

**Nobody goes in too soon.** Each animal has a threshold, which is how many others it must see go
before it dares. It never enters the water until it can see that many that have gone. Nobody goes
before the old cow, and she goes only if she's headed for the water.

**Shelter comes from the swimmers.** The water is slower just downstream of a swimmer, and nowhere
else, and one more swimmer never makes it faster. That same current carries and tires every swimmer,
and nobody gets strength back during a crossing. Open water is fastest in midstream. It speeds up as
the river rises, to a limit, and nothing else about the river changes.

**Lines stay where they were laid.** Each plunge starts a new line, which grows only when the old cow
passes its end. An animal takes her latest line as it goes in, and changes lines only as described
above. A follower hesitates exactly when it has passed the end of its line or is marked as cut off,
unless it's within 4 meters of the far bank.

**A crossing ends.** It's over exactly when the old cow has landed or washed up and nobody is
swimming. Once she's out, that moment always comes, and nobody's fate changes after it.

**The advice fits the moment.** It tells you to hold in the shallows, or at a gap, only if holding
would bring a follower into the water, or stop one hesitating, within 10 seconds. Each other piece of
advice also has a condition without which it can't appear. For example, you're told to swim on only if
someone at least as far across as you is hesitating. The advice is never out of date.

**Skipping changes nothing but the wait.** It leaves the crossing exactly as watching would have, at
the first moment that there's a result. It can't hang the game.

**A migration keeps one herd.** Every animal that set out or was born is counted exactly once, either
with the herd or as lost at one river. Only the old cow, the newborn and those that reached the ramp
come to the next river, where each calf has the name and threshold that it had. You can't go on until
a crossing is over, and a retry changes nothing but the count of tries. The migration ends, and earns
its stars, as described above.

**The game's own code can't crash** on a bad index or a number out of range, unless its count of time
or of tries overflows. This doesn't cover the libraries that it uses, such as those for the terminal.

## What is only tested
`stet test --scripts` checks the rest on chosen and generated examples, so it could miss a case.

- **Good leading pays.** Over three herds taken together, a scripted leader saves at least 80% of the
  calves at each river, and brings at least two thirds through the whole migration. At the Mara it
  loses far more if it goes straight across, goes before the herd has bunched, dashes ahead or stops.
- **The animals behave as described.** The tests check that they gather, that they do follow, that they
  steer by their lines, and that they drift when they hesitate. They also check who a gap cuts off,
  how much a swimmer slows the water, and that the old cow swims the way that you point her.
- **The advice helps.** A player who follows it gets most of the calves over the Sand River. For eight
  herds at the Mara, holding at a gap saves more calves than swimming on does. That the herd has
  bunched when you're told to plunge is only tested too.
- **The herd is ready for the next river.** The tests check which adults step up, where everyone
  stands, and how bold and strong the newborn are.
- **The screen and the keys work.** The tests press keys and read back the river, the counts, the
  advice, the cards and the calves' names. They cover pausing, practice, starting again, the
  command-line options and the first crossing above.
- **Nothing takes too long.** After random steering, a crossing ends within 150 seconds of sending the
  old cow over. A skip takes under a second, and so does a burst of 500 keys.

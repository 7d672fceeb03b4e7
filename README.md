# The Living Breakwater

A game for the terminal. You steer one old wildebeest cow, and the herd follows her into the river.
Swimmers slow the water just downstream of them, so a dense, slanting column lets the calves cross
in the slack. A gap sweeps them away. There are three rivers, and each takes about a minute.

    ########################################^^^^^^^^^^^^       ^    the exit ramp
                ~~~~      ~~  ~~       @...                    @    you
     ~~                            ~M : ...                    :    the line that you took
                               ~~ MMM..                        M m  adults, bold and timid
        ~~~~                  ~~MMM...    ~~                   o    calves
                  ~~          MMM.o.                           ...  slack water
    ~~                      MMMMoo..    ~~                     ?    a swimmer who hesitates
                    ~~  ~MMMMoo..
                       m mmmmmmm

## Running it
It needs a UTF-8 terminal of at least 80 by 24. It's best in color, but respects NO_COLOR.

    stet release        # builds out/main
    out/main            # a random herd
    out/main --seed 7   # the same herd every time

| Key | What it does |
|-|-|
| Arrows, or w a s d | Swing the cow toward that direction, an eighth of a turn at a time. She keeps going |
| Space | Hold her place, on land or in the water |
| p or ? | Pause, and show the help |
| r | Try this crossing again |
| n | Go on to the next river |
| q | Quit |

Walk well upstream of the ramp, let the herd bunch, and plunge. Wait in the shallows for the
boldest, and then lead them over without leaving them behind or letting them pass you. The line
under the river says what to do next.

## What's proved
- The waiting, swimming, landed and swept away always add up to the whole herd.
- An animal enters the water only when as many as its threshold, of those within its sight, have
  gone. While all are on the bank, only the old cow can go, and only if she's headed for the water.
- Running water is slower wherever there's a swimmer just upstream, and nowhere else. Adding a
  body never makes it faster.
- An animal is counted as landed only if it came out at the ramp, and as swept away only if it came
  out farther down. Neither changes afterward.

## What's only tested
- That the animals do follow, and that shelter spares the calves. A scripted leader saves at least
  80% of them on each river. On the hardest, it loses far more if it goes straight across, goes
  before the herd has bunched, dashes ahead or hesitates.
- That a crossing ends once the cow goes over, however she was steered.
- The keys, the advice, and that the screen and the result show the right counts and names.

Arithmetic and indexes that aren't proved safe are checked as the game runs.

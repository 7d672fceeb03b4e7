# The Living Breakwater

A game for the terminal. You steer one old wildebeest cow, and the herd follows her into the river.
Swimmers slow the water just downstream of them, so a dense, slanting column lets the calves cross
in the slack. A gap sweeps them away. You take one herd over three rivers, and each takes
about a minute.

    ########################################^^^^^^^^^^^^       ^    the exit ramp
                ~~~~      ~~  ~~       @...                    @    you
     ~~                            ~M : ...                    :    a line that you took
                               ~~ MMM..                        M m  adults, bold and timid
        ~~~~                  ~~MMM...    ~~                   o    calves
                  ~~          MMM.o.                           ...  slack water
    ~~                      MMMMoo..    ~~                     ?    an adult who hesitates
                    ~~  ~MMMMoo..
                       m mmmmmmm

## Running it
It needs a UTF-8 terminal of at least 80 by 24. It's best in color, but respects NO_COLOR.

    stet release            # builds out/main
    out/main                # a migration, with a random herd
    out/main --seed 7       # the same herd every time
    out/main --river mara   # practice, from sand, grumeti or mara

| Key | What it does |
|-|-|
| Arrows, or w a s d | Swing the cow toward that direction, an eighth of a turn at a time, or about-turn her if it's right behind her. She keeps going |
| Space | Hold her place, on land or in the water |
| f | Skip to the result, as if you'd pressed nothing more. It does nothing if that would leave her standing on the near bank |
| p or ? | Pause, and show the help |
| Enter or Space | Close the help, or a river's opening card |
| r | Try this crossing again, with the herd as it arrived. On the last card, start this herd again |
| n | After the result, go on. On the last card, start the next herd. In practice, skip this river |
| q | Quit |

A capital letter does just what its small letter does.

Walk well upstream of the ramp, let the herd bunch, and plunge. Wait in the shallows for the
boldest, and then lead them over without leaving them behind or letting them pass you. The line
under the river says what to do next.

A line stays where you laid it, even if you turn back and then swim on. You can swim all the way back
and plunge again, which starts a new line. Those already in the water keep the one that they had,
unless you take them over by swimming within their sight, level with them or ahead.

## The migration
The herd crosses the Sand River, the Grumeti and the Mara. Only the old cow and those that reached
the ramp go on. On the way to each new river two calves are born, other adults step up in place of
the bold that were lost, and everyone rests, though the old cow gets back only half of what she lacks.

It ends after the Mara, or sooner if no adult reaches a ramp. The last card shows each river's fates
and tries, and what became of each calf. You get three stars for all 16 calves at the Mara's ramp,
two for 12 and one for 6.

In practice, each river has its own fresh herd, and nothing carries over.

## What's proved
These rules hold for any herd, river and steering. The proofs cover what happens in the game. That
the keys and the clock drive it, and that the screen shows it in the right places and words, are only
tested.

### In a crossing
- **The count.** The waiting, swimming, landed and swept away are each counted truly, and always
  add up to the whole herd.
- **Going in.** Each animal has a threshold: how many others it must see go before it dares. It enters
  the water only when that many within its sight have gone, and it has finished watching them. It
  starts at the water's edge. While all are on the bank, only the old cow can go, and only if she's
  headed for the water. That the others then do follow, and how they walk on land, are only tested.
- **The river.** Open water runs fastest in midstream. It speeds up a step at a time, to a limit.
  Nothing else about the river, such as the ramp or how far an animal sees, changes during a crossing.
- **Shelter.** The water is slower just downstream of a swimmer, and nowhere else. One more swimmer
  never makes it faster, and changes it only just downstream of itself. The water's shade and dots
  come from that same current. How much a swimmer slows it is only tested.
- **Being carried.** That current carries and tires every swimmer, the old cow too, and nobody gets
  strength back during a crossing. In the water, an animal otherwise moves only by swimming, within
  its top speed along the river and across it, and by shoves from those close by. Which way it swims,
  and how it's shoved, are only tested. So is that the old cow swims the way that you point her.
- **Lines.** Each plunge starts a new line where she goes in, and the lines of earlier plunges stay
  just as she left them. No part of any line ever moves. Her latest grows just when she passes its
  end, and from where she then is. An animal takes the latest line as it goes in. After that it
  changes to the latest exactly when she's swimming within its sight, level with it or ahead. That
  line always goes as far as she does. The lines shown are her latest and those that swimmers keep.
  That swimmers steer by them is only tested.
- **Hesitating.** A follower hesitates exactly when it's more than 4m from the far bank, and has passed
  the end of its own line or been cut off by a gap. Just those adults are drawn as `?`. Working out who
  a gap has cut off, and that they then drift, are only tested.
- **Coming out.** An animal counts as landed only if it came out at the ramp, and as swept away only if
  it came out farther down. Neither changes afterward, and nor does the place where it washed up. One
  that gets to the ramp with strength left always lands, and one with none never does. Those that
  landed stay on the ramp until they're above the cliff.
- **The end.** A crossing is over exactly when the old cow has landed or washed up and nobody is
  swimming. Nobody's fate changes after that. Once she has landed or washed up, the end always comes.
  How soon is only tested.
- **The result.** Its counts for the cow, the adults and the calves are true, and leave nobody out. Each
  list of names is as long as its count of calves, and the rating goes by the share of calves at the
  ramp. The names, the distances and the stars for each rating are only tested.
- **The advice.** What's proved is when each piece of advice can appear, and not that it saves calves:
  - Gather or start the herd: no follower is swimming, and one on the bank needs no example but hers.
    That the herd is bunched when she's told to plunge is only tested.
  - Hold in the shallows: she's alone in the first 5m with strength left, someone on the bank needs no
    example but hers, and someone there sees enough to dare. She's then told to hold exactly when
    holding would bring a follower into the water within 10 seconds. Otherwise she's told to swim back.
  - Hold at a gap: she has strength left, and of the swimmers that have too, one behind her hesitates
    and none level or ahead hesitates past the end of its line. She's then told to hold exactly when,
    within 10 seconds of holding, one of those now hesitating behind her would stop, with strength
    left and short of the last 4m. Otherwise she's told not to wait.
  - Swim on: someone level with her or ahead hesitates.
  - Lead on: nobody with strength left hesitates.
  - On the bank while others swim, she's told that it's up to the herd if each is within 4m of the far
    bank, or keeps a line that goes that far. Otherwise she's told to plunge.
  - Press `f`: she has landed or washed up, and others still swim.

  The advice that's saved for the screen is always that for the herd as it is now.
- **Skipping.** A skip leaves the crossing exactly as watching with no more keys would have, at the
  first moment that there's a result, and changes nothing else. It does nothing while the help or a
  card is up, or if watching would never bring a result. It can't hang the game. That it takes under a
  second is only tested.

### In a migration
- **One herd.** Every animal that set out or was born is counted exactly once: with the herd, or
  dropped out at one river. Only the old cow, the newborn and those that reached the ramp come to the
  next river. Each calf keeps its name and threshold. Adults and calves arrive with the strength that
  they set out or were born with, and the old cow gets back half of what she lacks, rounded down. The
  adults' new thresholds, how long each animal watches, where it stands, and the boldness and strength
  of the newborn are only tested.
- **Going on.** It starts with the same herd as practice at the Sand River, and each river has its own
  current, ramp and sight. You can't go on until the crossing is over, and its fates are then recorded
  as they are. The migration ends after the Mara, or at a river where no adult landed, and nobody is
  born after that. Its stars go by the calves at the Mara's ramp. Starting again from the last card is
  only tested.
- **Trying again.** A retry brings back the river and the herd exactly as they were on arrival. All
  that's left of the abandoned try is one more in the count of tries, if any time passed in it.

### Crashes
The game's own code can't crash on a bad index or a number out of range, unless the count of ticks or
of tries overflows. The libraries that it uses, such as those for the terminal, aren't covered.

## What's only tested
- That the animals do follow, and that shelter spares the calves. Over three herds taken together,
  a scripted leader saves at least 80% of them on each river, though one herd may fare worse. On the
  hardest, it loses far more if it goes straight across, goes before the herd has bunched, dashes
  ahead or hesitates.
- That the same leader, with no retries, brings at least 32 of those three herds' 48 calves through
  the whole migration.
- That a crossing ends within 150 seconds of sending the cow over, after random steering.
- How the herd gathers, keeps to its lines and hesitates behind a gap.
- That a second plunge leaves a safe column to cross, and saves calves after a false start. Each
  animal's fate in three crossings with one plunge is compared with a recording.
- That holding for three seconds at a gap saves more calves than swimming on, for eight herds at the
  Mara. That, under random steering, no words tell her to hold in the water unless that would work.
- That keys are answered at once while the advice looks ahead.
- The screen. The water, the animals, the lines, who hesitates and the ramp are read back cell by cell,
  and the result card and the migration's last card word for word, for generated mixes of fates. The
  tallest last cards fit 80 by 24.
- The keys, small and capital, pausing, the rivers' opening cards, the status line, `--seed`, `--river` and practice.

# The Living Breakwater

A game for the terminal. You steer one old wildebeest cow, and the herd follows her into the river.
Swimmers slow the water just downstream of them, so a dense, slanting column lets the calves cross
in the slack. A gap sweeps them away. You take one herd over three rivers, and each takes
about a minute.

    ########################################^^^^^^^^^^^^       ^    the exit ramp
                ~~~~      ~~  ~~       @...                    @    you
     ~~                            ~M : ...                    :    a line that you took
                               ~~ MMM..                        M m  adults, bold and timid
        ~~~~                  ~~MMM...    ~~                   o    calves
                  ~~          MMM.o.                           ...  slack water
    ~~                      MMMMoo..    ~~                     ?    an adult who hesitates
                    ~~  ~MMMMoo..
                       m mmmmmmm

## Running it
It needs a UTF-8 terminal of at least 80 by 24. It's best in color, but respects NO_COLOR.

    stet release            # builds out/main
    out/main                # a migration, with a random herd
    out/main --seed 7       # the same herd every time
    out/main --river mara   # practice, from sand, grumeti or mara

| Key | What it does |
|-|-|
| Arrows, or w a s d | Swing the cow toward that direction, an eighth of a turn at a time, or about-turn her if it's right behind her. She keeps going |
| Space | Hold her place, on land or in the water |
| f | Skip to the result, as if you'd pressed nothing more. It does nothing if that would leave her standing on the near bank |
| p or ? | Pause, and show the help |
| Enter or Space | Close the help, or a river's opening card |
| r | Try this crossing again, with the herd as it arrived. On the last card, start this herd again |
| n | After the result, go on. On the last card, start the next herd. In practice, skip this river |
| q | Quit |

Walk well upstream of the ramp, let the herd bunch, and plunge. Wait in the shallows for the
boldest, and then lead them over without leaving them behind or letting them pass you. The line
under the river says what to do next.

You can swim back and plunge again, which starts a new line. Those already in the water keep the one
that they had, unless you take them over by swimming within their sight, level with them or ahead.

## The migration
The herd crosses the Sand River, the Grumeti and the Mara. Only the old cow and those that reached
the ramp go on. On the way to each new river two calves are born, other adults step up in place of
the bold that were lost, and everyone rests, though the old cow gets back only half of what she lacks.

It ends after the Mara, or sooner if no adult reaches a ramp. The last card shows each river's fates
and tries, and what became of each calf. You get three stars for all 16 calves at the Mara's ramp,
two for 12 and one for 6.

In practice, each river has its own fresh herd, and nothing carries over.

## What's proved
Each of these holds for any herd, river and steering, and says where its proof stops.

- **The count.** The waiting, swimming, landed and swept away are each counted truly, and always
  add up to the whole herd.
- **Going in.** An animal enters the water only when as many as its threshold, of those within its
  sight, have gone, and it has watched that for long enough. It starts at the water's edge. While
  all are on the bank, only the old cow can go, and only if she's headed for the water. That an
  animal then does go, and how it walks on land, are only tested.
- **Shelter.** Running water is slower wherever there's a swimmer just upstream, and nowhere else.
  Adding a body never makes it faster, and makes no difference outside that body's wake. The shade
  and the dots for a patch of water come from that same current. How much slower it is, and putting
  each patch on the screen, are only tested.
- **Being carried.** That current is the one that carries and tires every swimmer, the old cow too.
  Until it comes out, a swimmer otherwise moves only by a stroke that's no faster, along the river
  or across it, than it can swim, and by shoves when another animal is close. Nobody gets strength
  back. Which way the herd's swimmers stroke, and how hard and which way they shove, are only tested.
- **Lines.** Each plunge starts a new line where she goes in, and older ones stay just as she left
  them. An animal that goes in takes the latest. After that it changes to the latest just when she's
  swimming within its sight and is at least as far across, and that line always goes as far as she
  does. With only one plunge, every swimmer keeps that one line. The lines that are picked to be drawn
  are her latest and those that swimmers keep. Where a line runs after its start, steering by it and
  putting it on the screen are only tested.
- **Hesitating.** A follower counts as hesitating just when it's short of the last 4m, and is past the
  end of its own line or is cut off. `?` is the glyph for just those adults. Working out who a gap has
  cut off, and that they then drift, are only tested.
- **The river.** Open water runs fastest in midstream, and not at all on land. It rises a step at a
  time to its crest, and nothing else about it, such as the ramp or how far an animal sees, changes
  during a crossing.
- **Coming out.** An animal is counted as landed only if it came out at the ramp, and as swept away
  only if it came out farther down. Neither changes afterward, and nor does the place where it
  washed up. One that gets to the ramp with strength left always lands, and a spent one never does.
  Those that landed stay on the ramp until they're above the cliff.
- **The end.** A crossing is over just when the old cow is out and nobody is swimming, and nobody's
  fate changes after that. Once she's out, it always comes to that end. How soon is only tested.
- **The result.** Its counts for the cow, the adults and the calves are true and leave nobody out,
  each list of names is as long as its count of calves, and the rating follows the share of calves
  at the ramp. The names, the distances, the stars for each rating and drawing the card are only
  tested.
- **The advice.** She's told to gather or start the herd only while nobody else is in the river and
  someone would follow her, and to wait in the shallows only if that one can see her. She's told of a
  gap only if someone behind her hesitates, and to swim on only if someone level or ahead does. She's
  told just to lead only if nobody with strength left hesitates. On the bank while others swim,
  she's told that it's up to the herd if each is in the last 4m or keeps a line that goes that far, and
  otherwise to plunge. She's offered `f` only once she's out and others still swim. When the herd is
  bunched, and that the advice pays, are only tested.
- **One herd.** In a migration, every animal that set out or was born is counted exactly once: with
  the herd, or dropped out at one river. Only the old cow, the newborn and those that reached the ramp
  come to the next river. Each calf keeps its name and threshold. Each adult and calf that goes on has
  the strength that it set out or was born with, and the old cow gets back half of what she lacks,
  rounded down. The adults' new thresholds, how long each animal watches, where it stands and how the
  newborn are drawn are only tested.
- **Going on.** A migration starts with the Sand River's own herd, and the later rivers have their own
  currents, ramps and sight. Going on does nothing until the crossing is over, and then records its
  fates as they are. It ends just after the Mara, or where no adult landed, and nobody is born then.
  The number of stars follows the calves at the Mara's ramp. The cards, the line that says what `n`
  will do, and starting again from the last card are only tested.
- **Trying again.** In a migration, a retry brings back the river and the herd exactly as they were
  on arrival. All that's left of the abandoned try is one more in the count, if any time passed in it.
- **Skipping.** A skip leaves the crossing exactly as watching with no more keys would have, at the
  first moment that there's a result, and changes nothing else in the game. It changes nothing at all
  while the help or a card is up, or if watching would never bring a result. It always comes to an
  end. That this takes under a second, and that `f` is its key, are only tested.
- **No panics.** No index, sum or range in the game's own code can fail. The exceptions are the counts
  of ticks and tries, which are checked as the game runs. The terminal libraries aren't covered.

## What's only tested
- That the animals do follow, and that shelter spares the calves. Over three herds taken together,
  a scripted leader saves at least 80% of them on each river, though one herd may fare worse. On the
  hardest, it loses far more if it goes straight across, goes before the herd has bunched, dashes
  ahead or hesitates.
- That the same leader, with no retries, brings at least 32 of those three herds' 48 calves through
  the whole migration.
- That a crossing ends within 150 seconds of sending the cow over, after random steering.
- How the herd gathers, keeps to its lines and hesitates behind a gap.
- That a second plunge leaves a safe column to cross, and saves calves after a false start. Each
  animal's fate in three crossings with one plunge is compared with a recording.
- The screen. The water, the animals, the lines, who hesitates and the ramp are read back cell by cell,
  and the result card and the migration's last card word for word, for generated mixes of fates. The
  tallest last cards fit 80 by 24.
- The keys, pausing, the rivers' opening cards, the status line, `--seed`, `--river` and practice.

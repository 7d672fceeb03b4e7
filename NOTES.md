# Notes

## Open questions
- The spec doesn't say whether an animal remembers neighbors that have swum out of sight. Here it
  doesn't: only those that it can see now count. So a rush can die out and leave some on the bank.

## Rules that must always hold
1. The waiting, swimming, landed and swept away always add up to the whole herd.
2. An animal enters the water only when enough of the neighbors that it can see have gone to meet
   its own threshold. So nobody goes before the old cow, and she goes only when I steer her in.
3. Shelter comes from where the swimmers actually are: the water is slower just downstream of a
   swimmer, and nowhere else.
4. The result is true: whoever is counted as landed came out at the ramp, whoever is counted as
   swept away came out farther down, and neither changes afterward.
5. How I lead matters: a dense, slanting column gets calves across that a thin or broken one loses.
6. Once the old cow is out of the river for good, the crossing comes to an end.

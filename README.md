# The Living Breakwater

A game for the terminal, in which you lead a herd of wildebeest across a river. SPEC.md has the brief.

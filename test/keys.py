#!/usr/bin/env python3
# Checks that the built program, PROGRAM, answers a burst of keys at once while the advice is one
# that has to look ahead.
#
# It's in Python because it passes --river and --seed. A Stet script can't put an option after a
# program that the environment names, short of the opt-out exec.any_program.
import os
import pty
import select
import subprocess
import sys
import termios
import time

terminal, tty = pty.openpty()
termios.tcsetwinsize(tty, (24, 80))
game = subprocess.Popen(
    [os.environ["PROGRAM"], "--river", "mara", "--seed", "7"],
    stdin=tty,
    stdout=tty,
    start_new_session=True,
)


# Only the cells that change are sent, so `word` has to be one that's drawn whole.
def press(keys, word):
    os.write(terminal, keys)
    drawn = b""
    deadline = time.monotonic() + 20
    while word not in drawn:
        if time.monotonic() > deadline:
            sys.exit(f"it didn't show {word}")
        if select.select([terminal], [], [], 1)[0]:
            drawn += os.read(terminal, 65536)


try:
    press(b"", b"Breakwater")

    # The herd hasn't bunched, so the first to follow her is several seconds away.
    press(b"\rw", b"shallows")
    pressed_at = time.monotonic()
    press(b"w" * 500 + b"p", b"Breakwater")
    taken = time.monotonic() - pressed_at
    if taken > 1:
        sys.exit(f"500 keys took {taken:.1f} s")
finally:
    game.kill()
    game.wait()

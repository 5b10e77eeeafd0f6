#!/usr/bin/env python3
# Types at a real terminal, with the output of the built program, $PROGRAM, piped through tee.
import os
import pty
import select

ANSWERS = """\
#1 Water Tower 22.5° ±2.0°
No fix: it takes at least two bearings.

#2 North Car Park 132.5° ±3.0°
Fix: 432068 E, 5620496 N, from 2 of 2 bearings
Ellipse (1σ): ±153 m along 15°/195°, ±77 m across
Set aside: none

""".encode()

with open("places.csv", "w") as places:
    places.write("name,east,north\nWater Tower,431200,5618400\nNorth Car Park,430100,5622300\n")

# tee starts late, so that the program is already waiting for keys when the greeting is shown.
child, terminal = pty.fork()
if child == 0:
    os.environ["TERM"] = "xterm"
    os.execvp("sh", ["sh", "-c", '"$PROGRAM" places.csv | (sleep 0.5; tee copy)'])

screen = b""


def press(keys, expected):
    global screen
    os.write(terminal, keys)
    while expected not in screen:
        assert select.select([terminal], [], [], 30)[0], f"no {expected} in {screen}"
        screen += os.read(terminal, 4096)


press(b"", b"Ctrl-D ends.")
press(b"tower 22.5 2\r", b"at least two bearings.")
press(b"north 132:30 3\r", b"Set aside: none")
os.write(terminal, b"\x04")
assert os.waitpid(child, 0)[1] == 0

with open("copy", "rb") as file:
    copy = file.read()

assert copy.startswith(b"Fox Hunt Log") and copy.endswith(b"\n\n" + ANSWERS), copy
assert all(byte >= 32 for byte in copy.replace(b"\n", b"")), copy
for line in filter(None, copy.split(b"\n")):
    assert b"\r\n" + line in b"\r\n" + screen, f"{line} isn't at the left margin in {screen}"

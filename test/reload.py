#!/usr/bin/env python3
# Edits the landmarks on a real disk, while the built program, $PROGRAM, is in a hunt.
import math
import os
import signal
import subprocess

signal.alarm(120)  # A reload mustn't hang.

# 2,000 landmarks stand round a fox at (430000, 5620000), and 200 of them call in.
MASTS = [(f"Mast {number}", number * 137 % 360, 1000 + number) for number in range(1, 2001)]
REFUSED = "the landmarks weren't reloaded: "


def listing(masts, fox_east):
    rows = ["name,east,north\n"]
    for name, degrees, metres in masts:
        east = fox_east - metres * math.sin(math.radians(degrees))
        north = 5620000 - metres * math.cos(math.radians(degrees))
        rows.append(f"{name},{east:.3f},{north:.3f}\n")

    return "".join(rows)


def write(path, text):
    with open(path, "w") as file:
        file.write(text)


def save_as_editors_do(text):
    write("places.new", text)
    os.rename("places.new", "places.csv")


def start(*arguments):
    pipe = subprocess.PIPE
    command = [os.environ["PROGRAM"], *arguments]
    return subprocess.Popen(command, stdin=pipe, stdout=pipe, stderr=pipe, encoding="utf-8")


def send(run, line):
    run.stdin.write(f"{line}\n")
    run.stdin.flush()


def answer(run, line):
    send(run, line)
    lines = []
    while text := run.stdout.readline().rstrip("\n"):
        lines.append(text)

    return lines


def refusal(run, line):
    send(run, line)
    return run.stderr.readline().rstrip("\n")


write("places.csv", listing(MASTS, 430000))
with start("places.csv", "--log", "hunt.log") as run:
    for name, degrees, _ in MASTS[:200]:
        last = answer(run, f"{name} {degrees}.0 2")

    assert last[1] == "Fix: 430000 E, 5620000 N, from 200 of 200 bearings", last

    # Every landmark moves 500 m east, and to another place in the file.
    save_as_editors_do(listing(reversed(MASTS), 430500))
    moved = ["Reloaded 2,000 landmarks.", "Fix: 430500 E, 5620000 N, from 200 of 200 bearings"]
    assert answer(run, "reload")[:2] == moved

    os.remove("places.csv")
    assert refusal(run, "reload").endswith(REFUSED + '"places.csv": no such file or folder')
    write("places.csv", listing(MASTS[1:], 430000))
    assert refusal(run, "reload").endswith('no longer listed: "Mast 1"')
    listed = answer(run, "list")
    assert listed[200] == moved[1], listed[200:]

    save_as_editors_do(listing(MASTS[:200], 430500))
    assert answer(run, "reload")[:2] == ["Reloaded 200 landmarks.", moved[1]]

with start("places.csv", "--log", "hunt.log") as run:
    assert run.communicate()[0].splitlines() == ["Resumed:", *listed, ""]

# Nobody writes to the pipe a second time.
os.mkfifo("places.pipe")
with start("places.pipe") as run:
    write("places.pipe", listing(MASTS[:2], 430000))
    why = "places.pipe: it's a pipe or a device, so it can't be read again"
    assert refusal(run, "reload").endswith(REFUSED + why)
    assert answer(run, "mast 2 10 2")[0] == "#1 Mast 2 10.0° ±2.0°"

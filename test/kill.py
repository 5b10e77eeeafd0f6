#!/usr/bin/env python3
# Pipes 300 bearings into the built program, $PROGRAM, with --log, and kills it at various moments.
import math
import os
import random
import re
import subprocess
import time

COMMAND = [os.environ["PROGRAM"], "places.csv", "--log", "hunt.log"]
PLACES = {"Tower": (900, -2100), "Mill": (2500, 1000), "Church": (-3400, -900), "Mast": (1700, 2900)}

with open("places.csv", "w") as places:
    places.write("name,east,north\n")
    places.writelines(f"{name},{east},{north}\n" for name, (east, north) in PLACES.items())

# The fox is at (0, 0), and one bearing in five is wild.
rng = random.Random(1)
typed, echoes = "", []
for number in range(1, 301):
    name, (east, north) = rng.choice(list(PLACES.items()))
    error = rng.uniform(0, 360) if number % 5 == 0 else rng.gauss(0, 3)
    tenths = round((math.degrees(math.atan2(-east, -north)) + error) * 10) % 3600
    typed += f"{name} {tenths / 10} 3\n"
    echoes.append(f"#{number} {name} {tenths / 10}° ±3.0°")


def bearings_in(output):
    return re.findall(r"^#.*", output, re.MULTILINE)


def resume(lines=""):
    done = subprocess.run(COMMAND, input=lines, capture_output=True, encoding="utf-8", check=True)
    return bearings_in(done.stdout)


for kill_after in [0, 1, 7, 40, 120, 300]:
    if os.path.exists("hunt.log"):
        os.remove("hunt.log")

    # The input stays open, so the program runs until it's killed.
    pipe = subprocess.PIPE
    with subprocess.Popen(COMMAND, stdin=pipe, stdout=pipe, encoding="utf-8") as run:
        run.stdin.write(typed)
        run.stdin.flush()
        answered = []
        while len(answered) < kill_after:
            line = run.stdout.readline()
            assert line, "the program ended by itself"
            answered += bearings_in(line)

        if answered:
            assert subprocess.run(COMMAND, input=b"", capture_output=True).returncode == 2

        run.kill()
        answered += bearings_in(run.stdout.read())

    started = time.monotonic()
    kept = resume()
    seconds = time.monotonic() - started
    assert seconds < 1, f"resuming {len(kept)} bearings took {seconds} s"
    assert len(kept) >= len(answered) and kept == echoes[: len(kept)], (answered, kept)

    one_more = kept + [f"#{len(kept) + 1} Mill 10.0° ±2.0°"]
    assert resume("mill 10 2\n") == one_more
    assert resume() == one_more

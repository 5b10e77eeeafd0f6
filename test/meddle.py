#!/usr/bin/env python3
# Meddles with the hunt's file on a real disk, while the built program, $PROGRAM, is keeping it.
import os
import pathlib
import signal
import subprocess

signal.alarm(120)

COMMAND = [os.environ["PROGRAM"], os.path.abspath("places.csv"), "--log", "hunt.log"]
THE_TWO = "tower 22.5 2\nnorth 132:30 3\n"
CHANGED = 'foxlog: line 1: the change couldn\'t be saved: "hunt.log": it has changed since it was read\n'

pathlib.Path("places.csv").write_text(
    "name,east,north\nWater Tower,431200,5618400\nNorth Car Park,430100,5622300\n"
    "St Anne's Church,428700,5619600\n"
)


def files():
    return {path: path.read_bytes() for path in pathlib.Path().glob("**/*") if path.is_file()}


# Resumes the two, runs the shell's line, and enters a third bearing. Returns whether that was saved.
def is_saved_after(meddling, setup=":"):
    subprocess.run(f"rm -rf *.log away; {setup}", shell=True, check=True)
    subprocess.run(COMMAND, input=THE_TWO.encode(), stdout=subprocess.DEVNULL, check=True)
    pipe = subprocess.PIPE
    with subprocess.Popen(COMMAND, stdin=pipe, stdout=pipe, stderr=pipe, encoding="utf-8") as run:
        while run.stdout.readline().strip():
            pass

        subprocess.run(meddling, shell=True, check=True)
        before = files()
        answers, errors = run.communicate("church 74 3\n")

    if run.returncode == 0:
        assert errors == "" and "Fix: 432071 E, 5620522 N" in answers, (meddling, answers, errors)
        assert os.path.getsize("hunt.log") == 280, meddling
        return True

    assert (run.returncode, answers) == (1, "") and CHANGED in errors, (meddling, answers, errors)
    assert files() == before, meddling
    return False


assert is_saved_after("touch hunt.log")
assert is_saved_after("cp hunt.log copy.log; cp copy.log hunt.log")

# This edit keeps the file's size, and its time too.
assert not is_saved_after(
    "sed s/22.5/32.5/ hunt.log > other.log; touch -r hunt.log other.log; cp -p other.log hunt.log"
)
assert not is_saved_after("echo >> hunt.log")
assert not is_saved_after(": > hunt.log")
assert not is_saved_after("mv hunt.log moved.log")
assert not is_saved_after("cp hunt.log copy.log; mv copy.log hunt.log")

LINKED = "touch real.log; ln -s real.log hunt.log"
assert is_saved_after("ln -sf real.log hunt.log", LINKED)
assert not is_saved_after("cp real.log copy.log; ln -sf copy.log hunt.log", LINKED)
assert not is_saved_after("mkdir away; cp real.log away; ln -sf away/real.log hunt.log", LINKED)
assert not is_saved_after("ln -sf nowhere.log hunt.log", LINKED)

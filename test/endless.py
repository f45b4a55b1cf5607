#!/usr/bin/env python3
"""Gives $PROGRAM games that would take it far too long, to see that it gives up and calls none of them clear."""
import copy
import os
import shutil
import subprocess

shutil.copy(copy.__file__, "reflection.py")
REFLECTIVE = """\
import reflection
class Foe:
    def __init__(self): self.bag = [1, {"coins": [2]}]
WAVE = [Foe(), {"boss": Foe()}]
foes = reflection.deepcopy(WAVE)
def play(): foes.append(reflection.deepcopy(foes))
def restart(): pass
"""

# Each function doubles the number of paths.
BRANCHING = "n = 0\ndef play(): f0()\ndef restart(): f40()\ndef f0():\n    global n\n    n += 1\n" + "".join(
    f"def f{n + 1}():\n    if ask(): f{n}()\n    else: f{n}()\n" for n in range(40)
)

for source in REFLECTIVE, BRANCHING:
    with open("game.py", "w") as file:
        file.write(source)
    command = [os.environ["PROGRAM"], "game.py", "--play", "play", "--restart", "restart", "--time-limit", "1s"]
    run = subprocess.run(command, capture_output=True, text=True, timeout=30)

    # The runtime first says where the work was stopped.
    message = "reset-check: gave up after 1s of work; --time-limit allows more"
    assert (run.returncode, run.stdout, run.stderr.splitlines()[-1]) == (2, "", message), run

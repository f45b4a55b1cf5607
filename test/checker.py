"""Runs $PROGRAM on a game whose functions are named play and restart, for the scripts beside this."""
import os
import re
import subprocess
import types


def check(source, *options):
    """Returns each leftover's reason, the labels to reset by hand, the patched game, and all of that as text."""
    with open("game.py", "w") as file:
        file.write(source)
    command = [os.environ["PROGRAM"], "game.py", "--play", "play", "--restart", "restart", *options]
    run = subprocess.run(command, capture_output=True, text=True, timeout=60)
    context = f"\n{source}\n{run.stdout}{run.stderr}"
    report, _, patch = run.stdout.partition("\n--- a/")
    reasons = dict(re.findall(r"^(\S.*)\n(?:  .*\n)?  (.*)$", report, re.MULTILINE))
    assert run.returncode == (1 if reasons else 0), context
    if patch:
        subprocess.run(["patch", "-s", "-p1"], input=run.stdout, text=True, check=True)
    by_hand = re.search("reset by hand: (.*)", report)
    with open("game.py") as file:
        return types.SimpleNamespace(
            reasons=reasons, by_hand=by_hand.group(1).split(", ") if by_hand else [], patched=file.read(),
            context=context,
        )

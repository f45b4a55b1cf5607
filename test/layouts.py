#!/usr/bin/env python3
"""Patches a restart in each of many layouts, and has Python say that its own code still does what it did."""
import itertools
import re

from checker import check

# The first value takes a line to reset, and the second takes a loop.
STARTS = ["grid = [0]\n", "grid = []\nfor n in range(2):\n    grid.append(roll(n))\n"]
RESTARTS = [
    "def restart(): say(1)",
    "def restart():say(1)",
    "def restart():\tsay(1); say(2)  # and why",
    "def restart(): 'Begins again.'",
    "def restart(): global lives; lives = 3",
    "def restart(\n): say(1)",
    "def restart():\n    '''Begins\n    again.'''\n    # first\n    say('''é\n  ''')",
    "def restart():\n    global \\\n        lives\n    lives = 3;",
    "def restart():\n    say(1); \\\n    say(2)",
    "def restart():\n    @say\n    def inner(): return\n    say(2)",
    "def restart():\n    if flip(): return\n    say(1)",
    "def restart():\n    if flip():          return\n    say(1)",
    "def restart():\n    if flip(): say({1: 2}); return\n    say(1)",
    "def restart():\n    if flip(): say(1)\n    else: return\n    say(2)",
    "def restart():\n    if (flip() and\n            flip()): return\n    say(1)",
    "def restart():\n    if flip(): \\\n        return\n    say(1)",
    "def restart():\n    if flip(): say(1); \\\n    return\n    say(2)",
    "def restart():\n    for _ in range(2):\n        if flip(): return\n        say(1)",
    "def restart():\n    try: 1 / flip(); return\n    except ZeroDivisionError: say(1)\n    finally: say(2)",
    "def restart():\n    match flip():\n        case 1: return\n    say(1)",
]


def styles(source):
    yield source + "\n"
    yield "\ufeff" + source.replace("\n", "\r\n")
    yield source.replace("    ", "\t") + "\nlives += 0\n"


def played(source, flips):
    """Returns what the restart says, and whether it restores the grid."""
    said = []
    game = {"say": lambda thing: said.append(callable(thing) or thing), "flip": iter(flips).__next__, "roll": abs}
    exec(source.encode(), game)
    start = list(game["grid"])
    game["play"]()
    game["restart"]()
    return said, game["grid"] == start


for start, restart in itertools.product(STARTS, RESTARTS):
    for source in styles(f"lives = 3\n{start}def play(): grid.append(1)\n{restart}"):
        result = check(source)
        assert list(result.reasons) == ["grid"], result.context
        restored = []
        for flips in itertools.product([0, 1], repeat=2):
            said, is_restored = played(result.patched, flips)
            assert said == played(source, flips)[0], f"the restart's own code is disturbed, with {result.context}"
            restored.append(is_restored)
        assert all(restored) != bool(result.by_hand), result.context
        if "\r" in source:
            assert result.patched.count("\n") == result.patched.count("\r\n"), result.context
        # Python has no way to write a loop after a semicolon or a backslash.
        assert not result.by_hand or "for n" in start and re.search(r"[;\\]\s+return", restart), result.context

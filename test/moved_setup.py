#!/usr/bin/env python3
"""Makes up games, and moves the setup of their globals from the top of the script to just above the loop.

Usage: moved_setup.py [FIRST_SEED [COUNT]]
"""
import random
import re
import textwrap

from against_python import GLOBALS, PRELUDE, STARTS, body, change, reset
from checker import check
from playing import seeds

# More setup, to follow the lines that first assign the globals.
EXTRAS = [
    "xs.append(a)", "grow(ys)", "P.hit(1)", "Actor.count = 5", "note(0)", "a += 1", "D['hp'] = 9", "restart()",
    "for n in range(2):\n    xs.append(n)", "if flip():\n    b = 7", "while len(xs) < 4:\n    xs.append(0)",
    "for n in range(2):\n    line = [n]\n    T.append(line)", "for each in rows:\n    each.append(0)",
]


def make_games(rng):
    starts = {name: rng.choice(choices) for name, choices in STARTS.items()}
    setup = "".join(f"{name} = {value}\n" for name, value in starts.items())
    setup += "".join(f"{line}\n" for line in rng.sample(EXTRAS, rng.randint(0, 2)))
    counting = rng.choice(["pass", "pass", "Actor.count += 1", "Actor.seen.append(hp)"])
    functions = (
        PRELUDE.format(bag=rng.choice(["bag", "list(bag)"]), counting=counting)
        + "def update():\n" + body(rng, [change(rng) for _ in range(rng.randint(1, 5))])
        + "def restart():\n" + body(rng, [reset(rng, starts) for _ in range(rng.randint(0, 8))])
    )
    header = f"def play():\n    global {', '.join(GLOBALS)}\n"
    loop = "    while True:\n        update()\n        if flip(): restart()\nplay()\n"
    return functions + setup + header + loop, functions + header + textwrap.indent(setup, "    ") + loop


def verdict(result):
    """The leftovers, and the patched restart."""
    return list(result.reasons), result.by_hand, re.search(r"def restart.*\n(?: .*\n)+", result.patched).group()


games = seeds(60)
listed = 0
for seed in games:
    at_top, moved = map(check, make_games(random.Random(seed)))
    assert verdict(at_top) == verdict(moved), f"seed {seed} differs, with {at_top.context}\n{moved.context}"
    listed += bool(moved.reasons)

assert listed >= len(games) // 2

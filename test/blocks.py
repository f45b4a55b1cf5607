#!/usr/bin/env python3
"""Writes each made-up game three ways, and really plays each: with the script's loop and a function,
with the script's loop and a block, and with a block among a function's locals.

Usage: blocks.py [FIRST_SEED [COUNT]]
"""
import random
import re
import sys
import textwrap
import types

from against_python import GLOBALS, PRELUDE, STARTS, body, change, reset, snapshot, with_aliases
from checker import check, roots
from playing import seeds

# More setup, whose loops use names that the game has other jobs for.
EXTRAS = [
    "for a in range(2):\n    xs.append(a)\na = 4", "for row in rows:\n    row.append(0)",
    "for i in range(2):\n    c = i + 1\n    T.append([c])\nc = 6", "for key in range(2):\n    grow(ys)",
]


def make_games(rng):
    starts = {name: rng.choice(choices) for name, choices in STARTS.items()}
    setup = "".join(f"{name} = {value}\n" for name, value in starts.items())
    setup += "".join(f"{line}\n" for line in rng.sample(EXTRAS, rng.randint(0, 2)))
    prelude = PRELUDE.format(bag=rng.choice(["bag", "list(bag)"]), counting="pass")
    declaration, play = body(rng, [change(rng) for _ in range(rng.randint(1, 5))]).split("\n", 1)
    resets = body(rng, ["pass", *(reset(rng, starts) for _ in range(rng.randint(0, 8)))]).split("\n", 1)[1]
    resets = resets.replace("while flip():\n        if flip(): return", "if flip(): return")  # No block can do that.
    loop = f"while True:  # play\n    key = see({', '.join(GLOBALS)})\n{play}"
    block = "    if key:  # restart\n" + textwrap.indent(resets.replace("return", "continue"), "    ")
    inside = textwrap.indent(setup + loop.replace("  # play", "") + block, "    ")
    return (
        f"{prelude}def restart():\n{declaration}\n{resets}{setup}{loop}    if key: restart()\n",
        prelude + setup + loop + block,
        f"{prelude}def play():\n    global best\n{inside}play()\n",
    )


def really_differing(source):
    """Plays rounds of two turns. Returns the names that start some round differently from the first."""
    differing = set()
    for seed in range(20):
        dice, turns = random.Random(seed), []
        sys.modules["dice"] = types.SimpleNamespace(flip=lambda: dice.random() < 0.5)

        def see(*_):
            turns.append(snapshot(sys._getframe(1).f_globals | sys._getframe(1).f_locals, 0))
            if len(turns) == 7:
                raise SystemExit
            return len(turns) % 2 == 0

        try:
            exec(source, {"see": see})
        except SystemExit:
            differing |= {name for turn in turns[::2] for name in turn if turn[name] != turns[0][name]}
    return differing


def added_lines(source, result):
    old = {line.strip() for line in source.replace("return", "continue").splitlines()}
    lines = [line.strip() for line in result.patched.replace("return", "continue").splitlines()]
    return sorted(line for line in lines if line not in old and not line.startswith("global "))


reported = unpatched = 0
for seed in seeds(60):
    verdicts = []
    for source in make_games(random.Random(seed)):
        result = check(source)
        context, unindented = f"seed {seed}{result.context}", source.replace("\n    ", "\n")
        leftovers, by_restart, by_hand = map(roots, [result.reasons, result.by_restart, result.by_hand])
        assert not {"key", "row", "i", "local"} & (leftovers | by_restart), f"scratch is mentioned, with {context}"
        missed = really_differing(source) - with_aliases(leftovers | by_restart, unindented)
        assert not missed, f"{missed} isn't reported, with {context}"
        unfixed = really_differing(result.patched) - with_aliases(by_hand | by_restart, unindented)
        assert not unfixed, f"the patch spoils or doesn't fix {unfixed}, with {context}"
        verdicts.append((list(result.reasons), result.by_hand, added_lines(source, result), result.context))

    assert verdicts[0][:3] == verdicts[1][:3], f"seed {seed} differs as a block: {verdicts[0][3]}{verdicts[1][3]}"
    reported += sum(len(each[0]) for each in verdicts)
    unpatched += sum(len(each[1]) for each in verdicts)

print(f"{reported} leftovers, of which {unpatched} were left to fix by hand")
assert unpatched * 10 < reported

#!/usr/bin/env python3
"""Makes up restarts, takes every path through them in Python, and checks that each reason is true.

Usage: reasons.py [FIRST_SEED [COUNT]]
"""
import collections
import itertools
import random
import re
import sys
import textwrap

from checker import check
from playing import seeds

PRELUDE = """\
import json, math
def load():
    with open("level.json") as f:
        return json.load(f)
"""
NAMES = ["n", "xs", "ys", "level", "foes", "pos"]
NAME = re.compile(rf'(?<!")\b({"|".join(NAMES)})\b')
STARTS = {
    "n": ["0", "math.sqrt(2) * 3", "len(load())", 'load()["size"]', 'int("12", base=8)', "max([4, 5])", '"abc"[1:].count("b")'],
    "xs": ["[]", "[1, 2]", "sorted([2, 1])", '"a b".split()[:]', "[key for key in load()]"],
    "ys": ["xs", "list(xs)", "[3]"],
    "level": ["load()", '{"foes": [{"hp": 3}], 1: 2}'],
    "foes": ['level["foes"]', 'list(level["foes"])'],
    "pos": ["[0, 0]"],
}
CHANGES = ["n += 1", "xs.append(7)", "ys.append(8)", "pos[0] = pos[1] = 9", 'for foe in foes: foe["hp"] -= 1']
RESETS = [
    "n = 5", "n += 1", "xs.append(1)", "ys.append(1)", "xs = [5]", "ys = ys + [1]", "ys = xs", "ys = [4]",
    "pos[0] = 0", "pos[1] = 0", "pos[:] = [0, 0]", "pos.reverse()", 'foes = level["foes"]', "pos = [0, 1]", "pos = [0, 0, 0]",
]

# These may well restore a value, in a way that the check can't follow.
SLY_RESETS = [
    "n *= 0", "n = 10", "xs = [1, 2]", "del ys[1:]", "pos[:] = [0, 0]; pos.reverse()",
    "pos = [each * 0 for each in pos]", "pos[:] = [0, 0]\nif flip(): pos.sort()",
]
WRAPPERS = ["{0}"] * 3 + [
    "if flip():\n    {0}", "if flip():\n    {0}\nelse:\n    {1}", "if flip():\n    {0}\n    return",
    "if flip():\n    if flip():\n        {0}", "try:\n    1 / flip()\n    {0}\nexcept ZeroDivisionError: pass",
]

# How a name is written, the game around the three bodies, and how to start it, play a frame and restart it.
LOOP = "def play():\n    {}\n    while True:\n        {}\n        if over(): {}\n"
DECLARATION = f"    global {', '.join(NAMES)}\n"
HOMES = [
    (
        "{}", f"START\ndef play():\n{DECLARATION}    CHANGE\ndef restart():\n{DECLARATION}    RESET\n",
        "pass", "play()", "restart()",
    ),
    (
        "self.{}",
        "class Game:\n    def __init__(self):\n        START\n    def update(self):\n        CHANGE\n"
        "    def restart(self):\n        RESET\n",
        "self = Game()", "self.update()", "self.restart()",
    ),
    (
        'state["{}"]',
        "def new_state():\n    state = {}\n    START\n    return state\n"
        "def update(state):\n    CHANGE\ndef restart(state):\n    RESET\n",
        "state = new_state()", "update(state)", "restart(state)",
    ),
]


def fill(template, word, lines):
    """Puts the lines in place of the word, at its indentation."""
    return re.sub(rf"( *){re.escape(word)}", lambda found: textwrap.indent("\n".join(lines), found[1]), template)


def make_game(rng, resets):
    """Returns the source, and the lines that start it, play a frame and restart it."""
    starts = [f"{name} = {rng.choice(choices)}" for name, choices in STARTS.items()]
    resets = starts * 2 + resets
    body = [
        fill(fill(rng.choice(WRAPPERS), "{0}", [rng.choice(resets)]), "{1}", [rng.choice(resets)])
        for _ in range(rng.randint(1, 4))
    ]
    spelling, source, *calls = rng.choice(HOMES)
    for word, lines in {"START": starts, "CHANGE": CHANGES, "RESET": body}.items():
        source = fill(source, word, [NAME.sub(spelling.format(r"\1"), line) for line in lines])
    return PRELUDE + source + (LOOP.format(*calls) if "def play" not in source else ""), calls


def started(source, calls, **library):
    exec(source + calls[0], library)
    return library


def paths(source, calls):
    """Yields the state after one round and each path through the restart, with the path's last line."""
    for flips in itertools.product([False, True], repeat=source.count("flip()")):
        game, lines = started(source, calls, flip=iter(flips).__next__), []
        exec(calls[1], game)

        def trace(frame, event, _):
            if event == "return" and frame.f_code.co_name == "restart":
                lines.append(frame.f_lineno)
            return trace

        sys.settrace(trace)
        exec(calls[2], game)
        sys.settrace(None)
        yield game, lines[0]


def judge(label, reason, source, start, endings):
    """Returns what sort of reason it is, and whether it's true."""
    first = eval(label, start)
    left = [(eval(label, game), line) for game, line in endings]
    restoring = sum(value == first for value, _ in left)
    reason = reason.replace("Game.restart()", "restart()")

    def is_start(text):
        return text == "its starting value" or eval(text, start) == first

    def is_left(text):
        return all(value in [eval(each, start) for each in text.split(" or ")] for value, _ in left)

    if found := re.fullmatch(r"Only some paths through restart\(\) restore it to (.*)", reason):
        return "some", 0 < restoring < len(left) and is_start(found[1])
    if found := re.fullmatch(r"restart\(\) never restores it to (.*)", reason):
        return "never", not restoring and is_start(found[1])
    if found := re.fullmatch(r"restart\(\) can leave at line (\d+) without restoring it to (.*)", reason):
        return "leaves", any(line == int(found[1]) and value != first for value, line in left) and is_start(found[2])
    if found := re.fullmatch(r"restart\(\) changes it, but not back to (.*)", reason):
        return "changes", not restoring and is_start(found[1])
    if found := re.fullmatch(r"restart\(\) leaves it as (.*), and not (.*)", reason):
        return "wrong", not restoring and is_left(found[1]) and is_start(found[2])
    if found := re.fullmatch(r"restart\(\) leaves it as (.*), which may not be (.*)", reason):
        return "unsure", found[1] != found[2] and is_left(found[1]) and is_start(found[2])
    if found := re.fullmatch(r"restart\(\) changes it, and may not restore it to (.*)", reason):
        return "unsure", is_start(found[1])
    found = re.fullmatch(r"restart\(\) makes it from (\S+), which play has changed", reason)
    restart = source.partition("def restart")[2]
    return "from", found and f" {label} = " in restart and re.search(rf"= [^=\n]*{re.escape(found[1])}(?!\w)", restart)


with open("level.json", "w") as file:
    file.write('{"foes": [{"hp": 3}], "size": 8}')
sorts, restored, games = collections.Counter(), collections.Counter(), seeds(200)
for seed in games:
    is_sly = seed % 2 == 1
    source, calls = make_game(random.Random(seed), RESETS + SLY_RESETS * 2 * is_sly)
    result, start, endings = check(source), started(source, calls), list(paths(source, calls))
    for label, reason in result.reasons.items():
        try:
            sort, is_true = judge(label, reason, source, start, endings)
        except (SyntaxError, NameError, TypeError):
            sort, is_true = "garbled", False
        assert is_true, f"seed {seed}: the reason for {label} isn't true, with {result.context}"
        sorts[sort] += 1

        # The check errs on the side of listing, as after a reverse() or when one path refills what another replaces.
        if all(eval(label, game) == eval(label, start) for game, _ in endings):
            restored[is_sly] += 1

# Giving one vague reason for everything would pass the checks above.
print(dict(sorts), dict(restored))
assert all(sorts[sort] >= len(games) // 20 for sort in ["some", "never", "leaves", "changes", "wrong", "from"])
assert sorts["unsure"] * 5 < sorts.total() and restored[False] * 100 < sorts.total() and restored[True] > 0

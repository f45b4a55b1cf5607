#!/usr/bin/env python3
"""Makes up restarts, takes every path through them in Python, and checks that each reason is true.

Usage: reasons.py [FIRST_SEED [COUNT]]
"""
import collections
import itertools
import random
import re
import sys

from checker import check

PRELUDE = """\
import json, math
def load():
    with open("level.json") as f:
        return json.load(f)
"""
NAMES = ["n", "xs", "ys", "level", "foes", "pos"]
STARTS = {
    "n": ["0", "math.sqrt(2) * 3", "len(load())", 'load()["size"]', 'int("12", base=8)', "max([4, 5])", '"abc"[1:].count("b")'],
    "xs": ["[]", "[1, 2]", "sorted([2, 1])", '"a b".split()[:]', "[key for key in load()]"],
    "ys": ["xs", "list(xs)", "[3]"],
    "level": ["load()", '{"foes": [{"hp": 3}], 1: 2}'],
    "foes": ['level["foes"]', 'list(level["foes"])'],
    "pos": ["[0, 0]"],
}
PLAY = """\
def play():
    global n
    n += 1
    xs.append(7)
    ys.append(8)
    pos[0] = pos[1] = 9
    for foe in foes: foe["hp"] -= 1
"""
WRAPPERS = ["{0}"] * 3 + [
    "if flip(): {0}", "if flip(): {0}\nelse: {1}", "if flip(): {0}; return", "if flip():\n    if flip(): {0}",
    "try: 1 / flip(); {0}\nexcept ZeroDivisionError: pass",
]


def make_game(rng):
    starts = {name: rng.choice(choices) for name, choices in STARTS.items()}
    lines = [f"{name} = {value}" for name, value in starts.items()]
    resets = lines * 2 + [
        "n = 5", "n += 1", "xs.append(1)", "ys.append(1)", "xs = [5]", "ys = ys + [1]", "ys = xs", "ys = [4]",
        "pos[0] = 0", "pos[1] = 0", "pos[:] = [0, 0]", "pos.reverse()", 'foes = level["foes"]',
    ]
    body = [rng.choice(WRAPPERS).format(*rng.sample(resets, 2)) for _ in range(rng.randint(1, 4))]
    restart = "\n".join(["def restart():", f"global {', '.join(NAMES)}", *body]).replace("\n", "\n    ")
    return PRELUDE + "\n".join(lines) + "\n" + PLAY + restart + "\n"


def paths(source):
    """Yields the state after one round and each path through the restart, with the path's last line."""
    for flips in itertools.product([False, True], repeat=source.count("flip()")):
        game, lines = {"flip": iter(flips).__next__}, []
        exec(source, game)
        game["play"]()

        def trace(frame, event, _):
            if event == "return" and frame.f_code.co_name == "restart":
                lines.append(frame.f_lineno)
            return trace

        sys.settrace(trace)
        game["restart"]()
        sys.settrace(None)
        yield game, lines[0]


def judge(name, reason, source, start, endings):
    """Returns what sort of reason it is, and whether it's true."""
    restoring = [game for game, _ in endings if game[name] == start[name]]

    def is_start(text):
        return text == "its starting value" or eval(text, start) == start[name]

    if found := re.fullmatch(r"Only some paths through restart\(\) restore it to (.*)", reason):
        return "some", restoring and is_start(found[1])
    if found := re.fullmatch(r"restart\(\) never restores it to (.*)", reason):
        return "never", not restoring and is_start(found[1])
    if found := re.fullmatch(r"restart\(\) can leave at line (\d+) without restoring it to (.*)", reason):
        leaving = [game for game, line in endings if line == int(found[1]) and game[name] != start[name]]
        return "leaves", leaving and is_start(found[2])
    if found := re.fullmatch(r"restart\(\) changes it, but not back to (.*)", reason):
        return "changes", len(restoring) < len(endings) and is_start(found[1])
    if found := re.fullmatch(r"restart\(\) leaves it as (.*), and not (.*)", reason):
        left = [eval(text, start) for text in found[1].split(" or ")]
        return "wrong", found[1] != found[2] and is_start(found[2]) and all(game[name] in left for game, _ in endings)
    found = re.fullmatch(r"restart\(\) makes it from (\w+), which play has changed", reason)
    restart = source.partition("def restart")[2]
    return "from", found and re.search(rf"\b{name} = ", restart) and re.search(rf"= [^=\n]*\b{found[1]}\b", restart)


with open("level.json", "w") as file:
    file.write('{"foes": [{"hp": 3}], "size": 8}')
first, count = (list(map(int, sys.argv[1:])) + [0, 120][len(sys.argv) - 1:])
sorts = collections.Counter()
for seed in range(first, first + count):
    source = make_game(random.Random(seed))
    result, start, endings = check(source), {}, list(paths(source))
    exec(source, start)
    for name, reason in result.reasons.items():
        # The check errs on the side of listing, as after a reverse() or when one path refills what another
        # replaces. No reason is true of such a name, so they're only counted.
        if all(game[name] == start[name] for game, _ in endings):
            sorts["restored"] += 1
            continue
        try:
            sort, is_true = judge(name, reason, source, start, endings)
        except (SyntaxError, NameError, TypeError):
            sort, is_true = "garbled", False
        assert is_true, f"seed {seed}: the reason for {name} isn't true, with {result.context}"
        sorts[sort] += 1

# Giving one vague reason for everything would pass the checks above.
print(dict(sorts))
assert all(sorts[sort] >= count // 20 for sort in ["some", "never", "leaves", "changes", "wrong", "from"])
assert sorts["restored"] * 50 < sorts.total()

#!/usr/bin/env python3
"""Has play give a name new containers and the restart work in place, and Python say whether that restores it."""
import collections
import itertools
import re

from checker import check, indent

PRELUDE = """\
from collections import deque
def moved(items):
    return [item - 5 for item in items]
"""

# For each kind, its starting values, what play may give it, and what the restart may do in place.
LISTS = (
    ["[]", "[1, 2]"],
    [
        "it = [n - 5 for n in it if n > 0]", "it = it + [7]", "it = it[1:] + [7]", "it = sorted(it + [0])",
        "it = moved(it + [3])", "it = it.copy(); it.append(7)", "it.append(7); it = list(it)", "it = [7]; it += [8]",
        "fresh = [7]; it = fresh", "it = deque([7])", "it = {7}", "it = [7]; it = deque(it)",
    ],
    ["it.clear()", "it[:] = [1, 2]", "del it[:]", "it.clear(); it.extend([1, 2])", "it.append(1)", "empty(it)"],
)
DICTS = (
    ["{}", "{'hp': 3}"],
    ["it = {key: n - 1 for key, n in it.items()} | {'x': 1}", "it = {**it, 'x': 1}", "it = dict(it, x=1)", "it = [7]"],
    ["it.clear()", "it.clear(); it['hp'] = 3", "it.update(hp=3)"],
)
SETS = (
    ["set()", "{1}"],
    ["it = it | {7}", "it = it.union([7])", "it = {n + 1 for n in it} | {7}", "it = [7]"],
    ["it.clear()", "it.clear(); it.add(1)", "it.add(1)"],
)
DEQUES = (["deque(maxlen=3)"], ["it = deque([7], maxlen=3)", "it = deque([7], maxlen=4)", "it = deque([7])"], ["it.clear()"])
CASES = [case for kind in [LISTS, DICTS, SETS, DEQUES] for case in itertools.product(*kind)]
HELPER = "def empty(items): items.clear()\n"


def games(cases):
    """Yields a game with all of the cases, for each place that a name may be in."""
    def part(at, name="it"):
        return "".join(re.sub(r"\bit\b", f"{name}{n}", "it = " * (at == 0) + case[at]) + "\n" for n, case in enumerate(cases))

    def loop(name, restart):
        return "while True:\n" + indent(f"see({', '.join(f'{name}{n}' for n in range(len(cases)))})\n{part(1, name)}{restart}")

    declaration = f"    global {', '.join(f'it{n}' for n in range(len(cases)))}\n"
    block = loop("it", f"if over():  # restart\n{indent(part(2))}")
    yield f"{part(0)}def restart():\n{declaration}{indent(part(2))}def play():\n{declaration}{indent(loop('it', 'if over(): restart()'))}\nplay()\n"
    yield part(0) + block.replace("True:", "True:  # play")
    yield f"def play():\n{indent(part(0) + block)}play()\n"
    methods = f"def __init__(self):\n{indent(part(0, 'self.it'))}def restart(self):\n{indent(part(2, 'self.it'))}"
    methods += f"def play(self):\n{indent(loop('self.it', 'if over(): self.restart()'))}"
    yield f"class Game:\n{indent(methods)}\nGame().play()\n"


def really_differing(source):
    """The positions of the cases whose second round starts differently from their first."""
    rounds = []

    def see(*values):
        rounds.append(list(map(repr, values)))
        if len(rounds) == 2:
            raise SystemExit

    try:
        exec(source, {"see": see, "over": lambda: True})
    except SystemExit:
        return {n for n, (first, second) in enumerate(zip(*rounds)) if first != second}


def runs(case):
    try:
        really_differing(PRELUDE + HELPER + next(games([case])))
        return True
    except (AttributeError, TypeError):
        return False


cases, outcomes = list(filter(runs, CASES)), collections.Counter()
for first in range(0, len(cases), 30):
    batch = cases[first:first + 30]
    for source in games(batch):
        source = PRELUDE + HELPER + source
        result, differing = check(source), really_differing(source)
        listed = {int(re.search(r"it(\d+)", label)[1]) for label in result.reasons}
        # Where the restart only adds to what's there, play may have left anything.
        misjudged = [
            case for n, case in enumerate(batch)
            if (n in listed) != (n in differing or not re.search(r"clear|:\]|empty", case[2]))
        ]
        assert not misjudged, f"{misjudged} are misjudged, with {result.context}"
        assert not result.by_hand and not really_differing(result.patched), f"the patch doesn't fix it, with {result.context}"
        outcomes.update("listed" if n in listed else "clear" for n in range(len(batch)))

print(dict(outcomes))

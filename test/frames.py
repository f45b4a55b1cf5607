#!/usr/bin/env python3
"""Makes up games whose play is called again and again, and really plays them to find their starting values.

What later calls leave differently above the loop starts as it was before the first. All else there is setup.

Usage: frames.py [FIRST_SEED [COUNT]]
"""
import collections
import random

from checker import check, roots
from playing import run, seeds

PRELUDE = """\
from collections import defaultdict, deque
from dataclasses import dataclass, field
@dataclass
class Actor:
    hp: int = 3
    bag: list = field(default_factory=list)
    def hit(self):
        self.hp -= 1
def grow(items):
    items.append(len(items))
tick, depth, walls = 0, 0, [1, 2]
"""

# A value for NAME, and lines above the loop that count it up or add to it.
COUNTED = [
    ("0", ["NAME += 1", "NAME = NAME + 2", "was = NAME; NAME = was + 1", "if NAME < 2: NAME += 1", "if coin(): NAME += 1"]),
    ("[]", [
        "NAME.append(1)", "grow(NAME)", "NAME += [tick]", "NAME = NAME + [1]", "NAME.append(1); NAME = NAME[-2:]",
        "NAME.append(Actor())", "if len(NAME) < 2: NAME.append(1)", "NAME.insert(0, tick); del NAME[3:]",
    ]),
    ("[0, 0]", ["NAME[0] += 1", "NAME[tick % 2] += 1", "NAME[tick % 2] = 1"]),
    ("[[0], [0], [0]]", ["NAME[tick % 3][0] = 1", "for row in NAME: row[0] += 1"]),
    ("[Actor()]", ["for each in NAME: each.hit()", "NAME[0].bag.append(1)"]),
    ("Actor()", ["NAME.hit()", "grow(NAME.bag)"]),
    ("{'hp': 3}", ["NAME['hp'] -= 1", "NAME[tick] = 1"]),
    ("set()", ["NAME.add(tick)", "NAME |= {len(NAME)}"]),
    ("deque(maxlen=2)", ["NAME.append(tick)"]),
    ("defaultdict(list)", ["NAME['a'].append(1)"]),
]

# These are worked out from what a call leaves: `tick` above the loop, and `depth` in it.
WORKED_OUT = [
    ("7", [
        "NAME = tick - 5", "NAME = tick // 3", "NAME = depth * 2", "half = tick // 2; NAME = half",
        "NAME = 1 if tick < 3 else 2", "NAME = 1\nif depth > 1: NAME = 2", "NAME = 1\nfor _ in range(depth): NAME += 1",
    ]),
    ("[7]", ["NAME = [tick]", "NAME.clear(); NAME.append(depth)", "NAME = []\nfor n in range(tick): NAME.append(n)"]),
    ("None", ["NAME = (tick, 0)", "NAME = Actor(depth)"]),
]

# Every call leaves these the same, even if the loop then changes them with the last line.
SET_UP = [
    ("3", ["NAME = 5", "NAME = 4; NAME += 1", "NAME = len(walls)", "NAME = 0\nfor n in walls: NAME += n"], "NAME -= 1"),
    ("[7]", [
        "NAME = []; NAME.append(1)", "NAME = []; grow(NAME)", "NAME.clear(); NAME.append(1)", "NAME[:] = walls",
        "NAME = [Actor() for _ in walls]",
    ], "NAME.append(2)"),
    ("None", [
        "NAME = Actor()", "NAME = Actor(); NAME.hit(); NAME.bag.append(1)", "NAME = Actor(); grow(NAME.bag)",
    ], "NAME.hit()"),
    ("Actor()", ["NAME.hp = 5", "NAME.hp = len(NAME.bag) + 5"], "NAME.hit()"),
    ("{7}", ["NAME.clear(); NAME.add(1)"], "NAME.add(2)"),
]

# How play comes to be called again: its last line, and the script's.
CALLERS = [
    ("pass", "while True: play()"), ("pass", "for _ in range(500): play()"), ("pass", "book(play)"),
    ("book(play)", "play()"), ("if coin(): play()", "play()"),
    ("pass", "def main():\n    while True:\n        play()\nmain()"),
]
LOOPS = {"while": "i = 0\nwhile i < len(walls):\n    i += 1", "for": "for wall in walls:"}


def function(name, names, lines):
    return "\n".join([f"def {name}():", f"global {', '.join(names)}", *lines]).replace("\n", "\n    ") + "\n"


def make_games(rng):
    """Returns a game with each sort of loop, and the names that it counts up or adds to."""
    names, counted = ["tick", "depth"], {"tick"}
    starts, above, inside = [], ["tick += 1"], ["depth += 1"]
    resets = rng.sample(["tick = 0", "depth = 0"], rng.choice([0, 1, 2, 2]))
    for name in "abc":
        sort = rng.choice([COUNTED, COUNTED, WORKED_OUT, SET_UP])
        value, lines, *change = rng.choice(sort)
        start, line = f"{name} = {value}", rng.choice(lines).replace("NAME", name)
        names.append(name)
        starts.append(start)
        above.insert(rng.randint(0, len(above)), line)
        inside += [each.replace("NAME", name) for each in change]
        resets.append(rng.choice([start, "pass", f"{start}\n{line}" if sort is SET_UP else start]))
        if sort is COUNTED:
            counted.add(name)

    ending, script = rng.choice(CALLERS)
    body = "".join(f"\n    {line}" for line in [*inside, "if over(): restart(); restarted()"])
    games = {
        sort: PRELUDE + "\n".join(starts) + "\n" + function("restart", names, resets)
        + function("play", names, ["called()", *above, "reached()", loop + body, ending]) + script + "\n"
        for sort, loop in LOOPS.items()
    }
    return games, counted


def really_played(source):
    """Returns each global's values at each call of play, at its loop, and after a restart in its fifth call."""
    seen, booked = collections.defaultdict(lambda: collections.defaultdict(list)), []

    def note(moment):
        game = vars(__import__("__main__"))
        for name in "tick", "depth", *"abc":
            seen[moment][name].append(repr(game[name]))
        if moment == "restarted":
            raise SystemExit

    library = {moment: lambda moment=moment: note(moment) for moment in ["called", "reached", "restarted"]}
    try:
        run(
            source + "while True: booked[-1]()\n", **library, book=booked.append, booked=booked, coin=lambda: True,
            over=lambda: len(seen["called"]["tick"]) == 5,
        )
    except SystemExit:
        return seen


def unlike(starts, source):
    return {name for name, [value] in really_played(source)["restarted"].items() if value != starts[name]}


outcomes = collections.Counter()
for seed in seeds(100):
    games, counted = make_games(random.Random(seed))
    results = {sort: check(source) for sort, source in games.items()}
    result = results["while"]
    context = f"seed {seed}, with {result.context}"

    seen = really_played(games["while"])
    starts = {name: seen["called"][name][0] if len(set(at_loop)) > 1 else at_loop[0] for name, at_loop in seen["reached"].items()}
    assert roots(result.reasons) == unlike(starts, games["while"]), f"misjudged: {context}"
    assert not result.by_hand and not unlike(starts, result.patched), f"wrongly patched: {context}"

    other = results["for"]
    assert roots(other.reasons) & counted == roots(result.reasons) & counted, f"`for` lists others: {context}"
    assert not unlike(starts, other.patched) & counted, f"`for` is patched differently: {context}"
    outcomes.update("listed" if name in roots(result.reasons) else "clear" for name in "abc")

print(dict(outcomes))
assert min(outcomes["listed"], outcomes["clear"]) * 5 > outcomes.total()

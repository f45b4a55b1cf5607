#!/usr/bin/env python3
"""Makes up games that are set up above their loop, and really plays them to see how each round starts.

Usage: setups.py [FIRST_SEED [COUNT]]
"""
import collections
import random

from checker import check
from playing import seeds

PRELUDE = """\
from collections import deque
from dataclasses import dataclass, field
@dataclass
class Actor:
    hp: int = 3
    bag: list = field(default_factory=list)
    best: int = field(default=0, repr=False)
    best_runs: list = field(default_factory=list, repr=False)
"""

# Lines that make `it`, changes to it, lines that restore it in place, and lines that only seem to.
THINGS = [
    (
        "it = Actor()", ["it.hp -= 1", "it.bag.append(1)", "it.hp -= 1; it.bag.append(1)"],
        ["it.hp = 3; it.bag = []", "it.bag.clear(); it.hp = 3"], ["it.hp = 2; it.bag = []", "it.hp = 3", "it.bag = [1]"],
    ),
    ("it = Actor(); it.hp = 5", ["it.hp -= 1"], ["it.hp = 5"], ["it.hp = 3"]),
    (
        "it = Actor(bag=[Actor()])", ["for each in it.bag: each.hp -= 1", "it.bag.append(Actor(1))"],
        ["it.bag = [Actor()]"], ["it.bag = [Actor(2)]", "it.bag.clear()"],
    ),
    (
        "it = {'hp': 3, 'bag': []}", ["it['hp'] -= 1", "it['bag'].append(1)"],
        ["it['hp'] = 3; it['bag'] = []", "it.update(hp=3, bag=[])"], ["it.update(hp=2, bag=[1])"],
    ),
    ("it = {'hp': 3}", ["it['key'] = 1"], ["it.clear(); it['hp'] = 3"], ["it.clear()", "it['hp'] = 3"]),
    (
        "it = [(5, 5), (4, 5)]", ["it.insert(0, (6, 5))", "it[0] = (6, 5)"],
        ["it[:] = [(5, 5), (4, 5)]", "it.clear(); it.extend([(5, 5), (4, 5)])"],
        ["it.clear()", "it[:] = [(5, 5)]", "it[:] = [(5, 5), (4, 5)]; it.append((3, 5))"],
    ),
    ("it = []", ["it.append(1)", "it += [1]"], ["it.clear()", "del it[:]"], ["it.clear(); it.append(1)"]),
    (
        "it = []; it.append(Actor(1)); it.append(Actor(2))", ["for each in it: each.hp -= 1"],
        ["it[:] = [Actor(1), Actor(2)]"], ["it[:] = [Actor(), Actor()]", "it[0].hp = it[1].hp = 1"],
    ),
    ("it = deque([1], 9)", ["it.appendleft(2)"], ["it.clear(); it.append(1)"], ["it.clear()"]),
    ("it = {1}", ["it.add(2)"], ["it.clear(); it.add(1)"], ["it.clear()"]),
]

# The restart is given the object, or finds it in a global, or it's play's own and the loop resets it.
HOMES = ["given", "global", "own"]

# What comes after the setup. PLAY is the loop, and ARGUMENTS are what it needs.
LAYOUTS = [
    "PLAY", "if ready():\n    PLAY", "try:\n    PLAY\nfinally:\n    ready()", "run(ARGUMENTS)",
    "for level in 1, 2:\n    PLAY", "for level in levels():\n    run(ARGUMENTS)",
]

# Another loop that carries on after a restart, around the setup of a local or before it.
OTHER_LOOPS = ["while True:\n    SETUP", "while not ready():\n    restart()\nSETUP"]
SCRIPTS = ["play()", "while True: play()", "launch(play)"]
LOOP = "while True:\n    see(it)\n    {change}\n    {ending}"

# How a loop resets its own object with the line RESET. Some do it on only some paths.
ENDINGS = [
    "if over(): restart(); RESET", "if died(): RESET", "if died(): mend(it)", "start_again(it)",
    "if not over(): continue\nrestart()\nRESET", "again = died()\nif again: RESET",
    "if over():\n    restart()\n    if not ready(): return\n    RESET\nwhile not ready(): pass",
    "while over() and ready(): restart(); RESET", "if over():\n    restart()\n    if not ready(): RESET",
    "if over() and ready(): restart()\nelif not ready(): restart(); RESET",
]
HELPERS = """\
def died():
    if over():
        restart()
        return True
    return False
def mend(it):
    {reset}
def start_again(it):
    if over():
        restart()
        {reset}
"""


def indent_rest(code):
    """Indents every line but the first, which goes where a template has its margin already."""
    return code.replace("\n", "\n    ")


def make_game(rng):
    """Returns the source, the options to check it with, and the start of the labels that it should get."""
    making, changes, right, wrong = rng.choice(THINGS)
    home = rng.choice(HOMES)
    change, reset = rng.choice(changes), rng.choice(rng.choice([right, right, wrong, ["pass"]]))
    options = []
    if making.startswith("it = Actor") and rng.random() < 0.5:
        mark, options = rng.choice([("  # persist", []), ("", ["--persist", "best", "--persist", "best_runs"])])
        change += f"\n    it.best += 1{mark}\n    it.best_runs += [[]]{mark}\n    it.best_runs[0].append(it.hp)"

    parameters, arguments = "it" if home == "given" else "", "" if home == "global" else "it"
    ending = rng.choice(ENDINGS).replace("RESET", reset) if home == "own" else f"if over(): restart({parameters})"
    declaration = "global it" if home == "global" else "pass"
    loop = LOOP.format(change=change, ending=indent_rest(ending))
    layout = rng.choice(LAYOUTS).replace("ARGUMENTS", arguments)
    setup = making + "\n" + layout.replace("    PLAY", "    " + indent_rest(loop)).replace("PLAY", loop)
    if home != "global" and rng.random() < 0.3:
        other = rng.choice(OTHER_LOOPS if home == "own" else OTHER_LOOPS[:1])
        setup = other.replace("    SETUP", "    " + indent_rest(setup)).replace("SETUP", setup)

    source = PRELUDE + (HELPERS.format(reset=reset) if home == "own" else "") + f"""\
def restart({parameters}):
    {"pass" if home == "own" else reset}
def run({arguments}):
    {declaration}
    {indent_rest(loop) if "PLAY" not in layout else "pass"}
def play():
    {declaration}
    {indent_rest(setup)}
{rng.choice(SCRIPTS)}
"""
    return source, options, ("play.it", "run.it") if home == "own" else "it"


def is_spoiled(source):
    """Plays three rounds of two frames, and says whether any of them starts differently from the first."""
    frames, answers = [], []

    def see(thing):
        frames.append(repr(thing))
        if len(frames) == 6:
            raise SystemExit
        answers[:] = [len(frames) % 2 == 0]

    library = {"ready": lambda: True, "levels": lambda: [1, 2], "launch": lambda function: function()}
    try:
        exec(source, {"__name__": "__main__", "see": see, "over": lambda: answers and answers.pop(), **library})
    except (SystemExit, IndexError):  # A round that starts with no snake may crash.
        return len(set(frames[::2])) > 1


games = seeds(150)
outcomes = collections.Counter()
for seed in games:
    source, options, label = make_game(random.Random(seed))
    result = check(source, *options)
    context = f"seed {seed}, with {options} {result.context}"
    # What only the restart changes is mentioned, but isn't a leftover and isn't patched.
    is_mentioned = "Changed by restart(), but not by play" in result.context
    assert is_spoiled(source) == bool(result.reasons or is_mentioned), f"misjudged: {context}"
    assert all(each.startswith(label) and "best" not in each for each in result.reasons), f"misnamed: {context}"
    assert is_spoiled(result.patched) == bool(result.by_hand or is_mentioned), f"wrongly patched: {context}"
    # No line is drafted for actors that a constructor was given, even at the top of the script.
    assert not result.by_hand or "bag=[Actor()]" in source or label != "it", f"not patched: {context}"
    outcomes["listed" if result.reasons else "clear"] += 1

print(dict(outcomes))
assert len(outcomes) == 2 and min(outcomes.values()) >= len(games) // 4

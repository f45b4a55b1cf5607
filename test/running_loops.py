#!/usr/bin/env python3
"""Makes up games whose loop calls the restart, and really plays them to see how each round starts.

Usage: running_loops.py [FIRST_SEED [COUNT]]
"""
import collections
import random

from checker import check
from playing import seeds

PRELUDE = """\
import json
from collections import deque
from dataclasses import dataclass, field
@dataclass
class Actor:
    hp: int = 3
    bag: list = field(default_factory=list)
def load():
    with open("level.json") as f:
        return json.load(f)
def new_game():
    restart()
def died():
    if over():
        restart()
        return True
    return False
"""

# The value of `state`, the part of it that play uses, changes to that part, and a line that restores it in place.
THINGS = [
    ("[]", "state", ["it.append(1)", "it += [1]"], "state.clear()"),
    ("[{'hp': 3}]", "state", ["it.append({'hp': 1})", "for e in it: e['hp'] -= 1"], "state[:] = [{'hp': 3}]"),
    ("[{'hp': 3}]", "state[0]", ["it['hp'] -= 1"], "state[0]['hp'] = 3"),
    ("deque([1], 9)", "state", ["it.appendleft(2)"], "state.clear(); state.append(1)"),
    ("{'hp': 3}", "state", ["it['hp'] -= 1", "it['key'] = 1"], "state.clear(); state['hp'] = 3"),
    ("{'foes': []}", "state['foes']", ["it.append(1)"], "state['foes'].clear()"),
    ("Actor()", "state", ["it.hp -= 1", "it.bag.append(1)"], "state.hp = 3; state.bag = []"),
    ("Actor()", "state.bag", ["it.append(1)"], "state.bag.clear()"),
    ("load()", "state['foes']", ["it.append(1)", "it[0]['hp'] -= 1"], None),
]

# Play's parameters, its arguments, a line before its loop, and one at the start of each frame.
GRIPS = [
    ("it", "{0}", "pass", "pass"),
    ("", "", "it = {0}", "pass"),
    ("", "", "pass", "it = {0}"),
    ("it", "{0}", "pass", "it = {0}"),
    ("", "", "box = [{0}]", "it = box[0]"),
    ("box", "{{'it': {0}}}", "pass", "it = box['it']"),
    ("", "", "restart(); it = {0}", "pass"),
    ("it", "{0}", "restart()", "pass"),
    ("", "", "new_game(); it = {0}", "pass"),
    ("", "", "it = {1}", "pass"),
]
ENDINGS = [
    "if over(): restart()", "if over(): new_game()", "died()", "if died(): continue", "if died(): return",
    "if not died(): continue\nbreak", "running = not died()", "if over(): restart(); break",
    "if over(): return restart()", "if over(): restart(); running = False", "if over(): running = False; restart()",
    "if over(): restart(); raise StopIteration", "if over(): restart(); it = {0}",
    "for _ in range(1):\n    if over(): restart(); break", "for _ in range(1):\n    if over(): restart(); return",
    "while over(): restart()", "while over(): restart(); break",
    "try:\n    if over(): restart(); raise KeyError\nexcept KeyError: pass",
]


def make_game(rng):
    value, part, changes, in_place = rng.choice(THINGS)
    parameters, arguments, before, fetch = (
        each.format(part, part.replace("state", value)) for each in rng.choice(GRIPS)
    )
    reset = rng.choice(["pass", f"state = {value}", f"state = {value}", in_place or "pass"])
    ending = rng.choice(ENDINGS).format(part).replace("\n", "\n        ")
    return PRELUDE + f"""\
state = {value}
def restart():
    global state
    {reset}
def play({parameters}):
    {before}
    running = True
    while running:
        {fetch}
        see(it, state)
        {rng.choice(changes)}
        {ending}
while True:
    try: play({arguments})
    except StopIteration: pass
"""


def is_spoiled(source):
    """Plays four rounds of two frames, and says whether any of them starts differently from the first."""
    frames, answers = [], []

    def see(*things):
        frames.append(repr(things))
        if len(frames) == 8:
            raise SystemExit
        answers[:] = [len(frames) % 2 == 0]

    try:
        exec(source, {"__name__": "__main__", "see": see, "over": lambda: answers and answers.pop()})
    except SystemExit:
        return len(set(frames[::2])) > 1


with open("level.json", "w") as file:
    file.write('{"foes": [{"hp": 3}]}')
games = seeds(150)
outcomes = collections.Counter()
for seed in games:
    source = make_game(random.Random(seed))
    result = check(source)
    assert is_spoiled(source) == bool(result.reasons), f"seed {seed} is misjudged, with {result.context}"
    assert is_spoiled(result.patched) == bool(result.by_hand), f"seed {seed}'s patch, with {result.context}"
    if "replaces it" in result.reasons.get("state", ""):
        assert "    state = " in source and result.patched == source, f"seed {seed}, with {result.context}"
    outcomes["by hand" if result.by_hand else "patched" if result.reasons else "clear"] += 1

print(dict(outcomes))
assert len(outcomes) == 3 and min(outcomes.values()) >= len(games) // 10

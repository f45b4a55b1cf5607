#!/usr/bin/env python3
"""Makes up restarts that give equal values in several ways, and has Python say which make separate objects one.

Usage: separate.py [FIRST_SEED [COUNT]]
"""
import collections
import itertools
import random
import re
import textwrap

from checker import check, roots
from playing import run, seeds

PRELUDE = """\
import copy
class Foe:
    def __init__(self, bag=None): self.hp, self.bag = 3, [] if bag is None else bag
"""

# Some names, the ways to give them equal values, and the changes that play may make.
GROUPS = [
    (
        ["board"],
        ["board = [[0] * 2 for _ in range(2)]", "board = [[0] * 2] * 2", "board = copy.deepcopy([[0, 0]] * 2)"],
        ["board[0][1] = 1", "board[roll()][roll()] = 1", "board.append([])"],
    ),
    (
        ["rows"],
        ["rows = [[0] for _ in range(size())]", "rows = [row for row in [[0]] for _ in range(size())]"],
        ["rows[roll()].append(1)"],
    ),
    (
        ["shots", "sparks"],
        ["shots, sparks = [], []", "shots = sparks = []", "sparks = []; shots = sparks", "sparks, shots = [], []"],
        ["shots.append(1)", "sparks.append(2)", "shots = shots + [1]"],
    ),
    (
        ["foes"],
        ["foes = [Foe(), Foe()]", "foes = [Foe()] * 2", "foes = [Foe(bag) for bag in [[]] * 2]"],
        ["foes[0].hp -= 1", "foes[1].bag.append(1)", "foes.pop()"],
    ),
    (
        ["hero", "rival"],
        ["hero = Foe(); rival = Foe()", "hero = rival = Foe()", "hero = Foe(); rival = copy.copy(hero)"],
        ["hero.hp -= 1", "rival.bag.append(1)"],
    ),
    (
        ["bags"],
        ["bags = {'a': [], 'b': []}", "bags = dict.fromkeys('ab', [])"],
        ["bags['a'].append(1)"],
    ),
]
NAMES = [name for names, _, _ in GROUPS for name in names]


def make_game(rng):
    setup, changes, resets = [], ["pass"], []
    for _, ways, own_changes in GROUPS:
        setup.append(ways[0] if rng.random() < 0.8 else rng.choice(ways))
        changes += rng.sample(own_changes, rng.randint(0, 1))
        first, second = (rng.choice([setup[-1], rng.choice(ways)]) for _ in range(2))
        resets.append(rng.choice([first, f"if flip():\n    {first}\nelse:\n    {second}"]))
    functions = "".join(
        f"def {name}():\n" + textwrap.indent("\n".join([f"global {', '.join(NAMES)}", *lines]), "    ") + "\n"
        for name, lines in [("play", changes), ("restart", resets)]
    )
    return PRELUDE + "\n".join(setup) + "\n" + functions


def parts(thing, path):
    """Each object that something is or holds, by the way to it."""
    if isinstance(thing, int):
        return {}
    inside = getattr(thing, "__dict__", thing)
    pairs = inside.items() if isinstance(inside, dict) else enumerate(inside)
    return {path: thing} | {way: part for key, each in pairs for way, part in parts(each, (*path, key)).items()}


def own_state(thing):
    inside = getattr(thing, "__dict__", thing)
    return [each if isinstance(each, int) else id(each) for each in (inside.values() if isinstance(inside, dict) else inside)]


def really_merged(source):
    """The names in which a restart makes one of two separate objects, either of which play changes."""
    merged, changed, runs = set(), set(), []
    for seed in range(12):
        dice = random.Random(seed)
        game = run(source, flip=lambda: dice.random() < 0.5, roll=lambda: dice.randrange(2), size=lambda: 2)

        def all_parts():
            return {way: part for name in NAMES for way, part in parts(vars(game)[name], (name,)).items()}

        start = all_parts()
        states = {way: own_state(part) for way, part in start.items()}
        game.play()
        changed.update(way for way, part in start.items() if own_state(part) != states[way])
        game.restart()
        runs.append((start, all_parts()))
    for start, after in runs:
        for a, b in itertools.combinations(start, 2):
            if start[a] is not start[b] and after[a] is after[b] and changed & {a, b}:
                merged.add(frozenset([a[0], b[0]]))
    return merged


outcomes = collections.Counter()
for seed in seeds(120):
    source = make_game(random.Random(seed))
    result = check(source)
    context = f"seed {seed}{result.context}"
    merged = really_merged(source)
    assert all(names & roots(result.reasons) for names in merged), f"of {merged}, one isn't listed, with {context}"
    for label, reason in result.reasons.items():
        if found := re.search("holding one object twice|sharing an object with (.*)", reason):
            assert roots([label, found[1] or label]) in merged, f"{label} shares nothing, with {context}"
    still = [names for names in really_merged(result.patched) if not names & roots(result.by_hand)]
    assert not still, f"the patch leaves {still} as one, with {context}"
    outcomes["by hand" if result.by_hand else "parted" if merged else "other"] += 1

print(dict(outcomes))
assert outcomes["by hand"] * 10 < outcomes["parted"]

#!/usr/bin/env python3
"""Makes up games whose names share objects, and has Python say which still do after each restart.

Usage: links.py [FIRST_SEED [COUNT]]
"""
import collections
import itertools
import random
import re

from checker import check, indent
from playing import seeds

PRELUDE = """\
class Unit:
    def __init__(self):
        self.hp = 10
        self.bag = []
class Camera:
    def __init__(self, target):
        self.target = target
        self.x = 0
"""

# Each name's ways of being set up, and the changes that play may make through it.
THINGS = {
    "hero": (["Unit()"], ["hero.hp -= 1", "hero.bag.append(1)"]),
    "party": (
        ["[Unit(), Unit()]", "[Unit() for _ in range(2)]", "[hero, Unit()]"],
        ["party[0].hp -= 1", "for unit in party: unit.hp -= 1", "party[1].bag.append(2)"],
    ),
    "leader": (
        ["party[0]", "party[-1]", "hero", "Unit()", "party[0]; leader.hp = 20"],
        ["leader.hp -= 1", "leader.bag.append(3)", "leader = party[1]"],
    ),
    "camera": (["Camera(party[1])", "Camera(leader)", "Camera(Unit())"], ["camera.x += 1", "camera.target.hp -= 1"]),
    "team": (["party", "list(party)", "[leader]"], ["team[0].hp -= 1"]),
    "grid": (["[[0], [0]]"], ["grid[0][0] += 1", "grid[1].append(1)"]),
    "row": (["grid[0]", "grid[1][:]", "leader.bag"], ["row.append(4)"]),
}
NAME = re.compile(rf"\b({'|'.join(THINGS)})\b")
WRAPPERS = ["{0}"] * 4 + ["if flip():\n    {0}", "if flip():\n    {0}\nelse:\n    {0}"]
HOMES = ["function", "script", "locals", "method"]


def make_game(rng):
    starts = [f"{name} = {rng.choice(ways)}" for name, (ways, _) in THINGS.items()]
    changes = rng.sample([change for _, each in THINGS.values() for change in each], rng.randint(1, 4))
    share = rng.choice([0, 0.3, 0.7, 1])
    resets = [rng.choice(WRAPPERS).format(line) for line in starts if rng.random() < share]
    setup, play, resets = ("".join(f"{line}\n" for line in lines) for lines in [starts, changes, ["pass", *resets]])
    turn = f"key = see({', '.join(THINGS)})\n"
    loop = "while True:\n" + indent(f"{turn}{play}if key:  # restart\n{indent(resets)}")
    calling = "while True:\n" + indent(f"{turn}{play}if key: restart()\n")
    declaration = f"    global {', '.join(THINGS)}\n"
    methods = f"def __init__(self):\n{indent(setup)}def restart(self):\n{indent(resets)}def play(self):\n{indent(calling)}"
    return PRELUDE + {
        "function": f"{setup}def restart():\n{declaration}{indent(resets)}def play():\n{declaration}{indent(calling)}play()\n",
        "script": setup + loop.replace("True:", "True:  # play"),
        "locals": f"def play():\n{indent(setup + loop)}play()\n",
        "method": "class Game:\n" + indent(NAME.sub(r"self.\1", methods).replace(": restart", ": self.restart")) + "Game().play()\n",
    }[rng.choice(HOMES)]


def parts(thing):
    """The objects that something is or holds."""
    if isinstance(thing, int):
        return []
    return [thing] + [each for part in getattr(thing, "__dict__", None) and vars(thing).values() or thing for each in parts(part)]


def spell(thing):
    return repr([sorted(vars(each)) + [vars(each).get("hp"), vars(each).get("x")] if hasattr(each, "__dict__")
                 else [item for item in each if isinstance(item, int)] for each in parts(thing)])


def really_played(source):
    """Returns the pairs that share objects at the start, those that share fewer after some restart, the linked
    ones that share none, and the names that it leaves changed."""
    sharing, parted, linked, cut, differing = {}, set(), set(), set(), set()
    for seed in range(24):
        dice, turns, first, firsts = random.Random(seed), itertools.count(), {}, []

        def see(*things):
            turn, named = next(turns), dict(zip(THINGS, things))
            ids = {name: set(map(id, parts(thing))) for name, thing in named.items()}
            if turn == 0:
                first.update({name: (spell(thing), ids[name]) for name, thing in named.items()})
                firsts.extend((part, spell(part)) for thing in things for part in parts(thing))
            elif turn == 1:
                changed = {id(part) for part, text in firsts if spell(part) != text}
                for a, b in itertools.combinations(THINGS, 2):
                    if both := first[a][1] & first[b][1]:
                        sharing[a, b] = len(both)
                        linked.update([(a, b)] * bool(both & changed))
            elif turn % 2 == 0:
                parted.update((a, b) for (a, b), count in sharing.items() if len(ids[a] & ids[b]) < count)
                cut.update((a, b) for a, b in linked if not ids[a] & ids[b])
                differing.update(name for name, thing in named.items() if spell(thing) != first[name][0])
            if turn == 4:
                raise SystemExit
            return turn % 2 == 1

        try:
            exec(source, {"see": see, "flip": lambda: dice.random() < 0.5})
        except SystemExit:
            pass
    return sharing, parted, cut, differing


def things_in(labels):
    """Which of THINGS each label is about. That needn't be its first word, as it isn't in `self.party`."""
    return {NAME.search(label)[0] for label in labels}


def with_partners(names, sharing):
    """An object with several names is reported under just one."""
    return names | {name for pair in sharing if names & set(pair) for name in pair}


outcomes, unconfirmed = collections.Counter(), 0
for seed in seeds(150):
    source = make_game(random.Random(seed))
    result = check(source)
    context = f"seed {seed}{result.context}"
    sharing, parted, cut, differing = really_played(source)
    listed, by_hand = things_in(result.reasons), things_in(result.by_hand)
    assert all(listed & set(pair) for pair in cut), f"of {cut}, a link that's cut isn't reported, with {context}"
    for label, reason in result.reasons.items():
        pair = things_in([label, *re.findall("cut off from (.*)", reason)])
        assert len(pair) == 1 or pair in map(set, parted), f"{label} isn't cut off, with {context}"

    # Where several names share an object, resetting one by hand may be what links two others.
    _, _, still_cut, still_differing = really_played(result.patched)
    untold = [pair for pair in still_cut if not with_partners(by_hand, sharing) & set(pair)]
    assert not untold, f"the patch leaves {untold} cut, with {context}"
    assert cut or not still_cut, f"the patch cuts {still_cut}, with {context}"
    unfixed = still_differing - with_partners(by_hand | things_in(result.by_restart), sharing)
    assert not unfixed, f"the patch doesn't fix {unfixed}, with {context}"
    outcomes["by hand" if by_hand else "linked again" if cut else "patched" if listed else "clear"] += 1
    unconfirmed += bool(listed and not cut and not differing)

# Listing everything, or leaving it all to reset by hand, would pass the checks above.
print(dict(outcomes), unconfirmed)
assert outcomes["by hand"] * 6 < outcomes.total() and unconfirmed * 10 < outcomes.total()

#!/usr/bin/env python3
"""Tries all of some of Python's functions and methods, and has Python say which change the game's state or hand it back."""
import collections
import heapq
import itertools
import random

from cases import judge

PRELUDE = """\
import functools, heapq, itertools, json, random, re
from collections import Counter, deque
class Foe:
    def __init__(self, rank):
        self.rank, self.hp = rank, 3
    def __lt__(self, other):
        return self.rank < other.rank
def hurt(foe):
    foe.hp -= 1
def first(a, b=None):
    return a
random.seed(1)
rng = random.Random(1)
"""


def public(thing):
    return [name for name in dir(thing) if name[0] != "_" and callable(getattr(thing, name))]


ENDLESS = {"count", "cycle", "repeat"}
FUNCTIONS = "dict enumerate filter frozenset iter list map max min reversed set sorted sum tuple zip".split() + [
    f"{name}.{each}" for name, module in [("heapq", heapq), ("itertools", itertools), ("random", random), ("rng", random.Random)]
    for each in public(module) if each.islower() and each not in ENDLESS | {"seed", "setstate"}
] + ["functools.reduce", "itertools.chain.from_iterable", "deque"]
ARGUMENTS = ["XS", "XS, 1", "1, XS", "XS, XS", "[XS]", "[XS], []", "*XS", "*[XS for _ in XS]", "[], default=XS[0]", "first, XS"]
USES = ["hurt(CALL)", "for each in CALL: hurt(each)", "for row in CALL:\n    for each in row: hurt(each)"]

# A function changes a list, or gives back the foes in it.
cases = [
    ("it$ = [Foe(3), Foe(1), Foe(2), Foe(4)]", use.replace("CALL", f"{function}({arguments})").replace("XS", "it$"), "pass")
    for function in FUNCTIONS for arguments in ARGUMENTS for use in ["CALL", *USES]
]

# So does a method.
for start, kind in [("{Foe(1)}", set), ("{'a': Foe(1)}", dict), ("[Foe(1)]", list), ("deque([Foe(1)])", collections.deque)]:
    cases += [
        (f"it$ = {start}", use.replace("CALL", f"it$.copy().{method}({arguments})"), "pass")
        for method in public(kind) for arguments in ["", "'a'", "[]", "it$"] for use in [*USES, "hurt(CALL[1])"]
    ]

# A container that a library made can be changed like any other.
for start, kind in [
    ("'b a'.split()", list), ("'''b\na'''.splitlines()", list), (f"'{'b a ' * 50}'.split()", list), ("re.findall('.', 'ba')", list),
    ("json.loads('[2, 1]')", list), ("json.loads('{\"a\": 1}')", dict), ("Counter('aab')", collections.Counter),
    ("sum([[2], [1]], [])", list), ("{1}.union({2})", set), ("'b a'.split().copy()", list),
]:
    changes = [f"it$.{method}({arguments})" for method in public(kind) for arguments in ["", "'a'", "0, 'a'", "[1]"]]
    cases += [(f"it$ = {start}", change, "pass") for change in changes + ["same = it$; same += ['c']"]]

cases += [
    ("it$ = Foe(1)\nact$ = functools.partial(hurt, it$)", "act$()", "pass"),
    ("it$ = Foe(1)\nact$ = functools.partial(hurt, foe=it$)", "act$()", "pass"),
    ("it$ = Foe(1)\nact$ = functools.partial(hurt)", "act$(it$)", "pass"),
    ("it$ = Foe(1)", "delattr(it$, 'hp')", "pass"),
    ("it$ = Foe(1)", "assert not hurt(it$)", "pass"),
    ("it$ = Foe(1)", "try: raise KeyError(hurt(it$))\nexcept KeyError: pass", "pass"),
]

outcomes = judge(PRELUDE, cases)

# Reporting everything, or drafting nothing, would pass those checks.
assert len(outcomes["by hand"]) * 10 < len(outcomes["patched"]) and len(outcomes["unconfirmed"]) * 2 < len(outcomes["clear"])

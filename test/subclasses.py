#!/usr/bin/env python3
"""Changes and restores each kind of container, both as itself and as a class of the game's that's built on it."""
from cases import judge

PRELUDE = """\
import pygame
from collections import OrderedDict, defaultdict, deque
from pygame.sprite import Group, GroupSingle, Sprite
class Bat(Sprite):
    def __init__(self, *groups):
        super().__init__(*groups)
        self.hp = 3
    def update(self):
        self.hp -= 1
class Boss(Bat):
    pass
class Rat(Sprite):
    def __init__(self, group):
        pygame.sprite.Sprite.__init__(self, group)
"""
LIST = ["it$.append(3)", "it$.clear()", "it$[0] = 3", "it$ += [3]", "del it$[0]", "BASE.append(it$, 3)"]
DICT = ["it$['b'] = 3", "it$.clear()", "it$.update(a=3)", "it$['a'].append(3)", "BASE.update(it$, b=3)"]
GROUP = ["it$.add(Bat())", "Bat(it$)", "Rat(it$)", "it$.update()", "for bat in it$: Sprite.kill(bat)", "BASE.empty(it$)"]

# A base, what it's made from, changes to it, and a restart that undoes any of them in place.
KINDS = [
    ("list", "[1, 2]", LIST, "it$[:] = [1, 2]"),
    ("deque", "[1, 2]", LIST, "it$.clear(); it$.extend([1, 2])"),
    ("set", "[1]", ["it$.add(3)", "it$.discard(1)", "it$ |= {3}", "BASE.clear(it$)"], "it$.clear(); it$.add(1)"),
    ("dict", "a=[1]", DICT, "it$.clear(); it$['a'] = [1]"),
    ("OrderedDict", "a=[1]", DICT, "it$.clear(); it$['a'] = [1]"),
    ("defaultdict", "list, a=[1]", DICT + ["it$['b'].append(1)"], "it$.clear(); it$['a'] = [1]"),
    ("Group", "Boss()", GROUP, "it$.empty(); it$.add(Boss())"),
    ("GroupSingle", "Boss()", GROUP, "it$.empty(); it$.add(Boss())"),
]
CLASSES = [
    "Mine$ = BASE",
    "class Mine$(BASE): pass",
    "class Mine$(BASE):\n    def __init__(self, *a, **k):\n        super().__init__(*a, **k)\n        self.offset = 0",
    "class Mine$(BASE):\n    def __init__(self, *a, **k):\n        BASE.__init__(self, *a, **k)",
]

outcomes = judge(PRELUDE, [
    tuple(part.replace("BASE", base) for part in [f"{definition}\nit$ = Mine$({arguments})", change, restart])
    for base, arguments, changes, in_place in KINDS for definition in CLASSES for change in changes
    for restart in ["pass", in_place, f"it$ = Mine$({arguments})"]
])
assert not outcomes["unconfirmed"] and not outcomes["by hand"], outcomes["unconfirmed"] + outcomes["by hand"]

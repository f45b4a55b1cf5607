#!/usr/bin/env python3
"""Makes up games with pygame's rectangles, vectors and groups, and really plays them on a stand-in for it.

Usage: sprites.py [FIRST_SEED [COUNT]]
"""
import collections
import random
import re

import fake_pygame
from checker import check
from playing import run, seeds

PRELUDE = """\
import pygame
from pygame.math import Vector2
from pygame.sprite import Group, GroupSingle, groupcollide, spritecollide
IMAGE = pygame.Surface((8, 6))
class Bat(pygame.sprite.Sprite):
    def __init__(self, x, *groups):
        super().__init__(*groups)
        self.rect = pygame.Rect(x, 0, 8, 8)
    def update(self):
        self.rect.x += 1
"""

# Values for `FIRST`, values for `it`, changes to that, and lines for the restart, which may or may not restore it.
THINGS = [
    (
        ["pygame.Rect(10, 20, 8, 6)", "pygame.Rect((10, 20), (8, 6))", "IMAGE.get_rect(center=(14, 23))"],
        ["FIRST", "FIRST.copy()", "pygame.Rect(FIRST)", "FIRST.move(0, 0)", "pygame.Rect(10, 20, 8, 6)"],
        [
            "it.x += 1", "it.bottom = 99", "it.center = (50, 50)", "it.move_ip(1, 1)", "it = it.move(1, 1)", "it.w = 1",
            "it.size = (2, 2)", "it.inflate_ip(2, 2)", "it.update(0, 0, 1, 1)", "it[1] = 0", "it.width += 1",
        ],
        [
            "it.topleft = (10, 20)", "it.x = 10", "it.x, it.y = 10, 20", "it.center = (14, 23)", "it.center = (10, 20)",
            "it.midbottom = FIRST.midbottom", "it.update(10, 20, 8, 6)", "it.update(10, 20, 9, 9)", "it.size = (8, 6)",
            "it.update(FIRST)", "it.w, it.h = 8, 6", "it.move_ip(1, 0)", "it.size = (9, 9)",
        ],
    ),
    (
        ["Vector2(3, 4)", "pygame.Vector2((3, 4))", "Vector2()", "Vector2(3)"],
        ["FIRST", "FIRST.copy()", "Vector2(FIRST)", "FIRST * 1", "FIRST + (0, 0)", "Vector2(3, 4)"],
        [
            "it.x += 1", "it.y = 9", "it += Vector2(1, 1)", "it *= 2; it.x += 1", "it = it + (1, 1)", "it.xy = (9, 9)",
            "it.update(9, 9)", "it.x += 1; it.rotate_ip(90)", "it[0] = 9",
        ],
        ["it.update(3, 4)", "it.update(FIRST)", "it.update()", "it.update(3)", "it.xy = 3, 4", "it.x = 3", "it.x = it.y = 0"],
    ),
    (
        ["Group()", "Group(Bat(0), Bat(20))", "Group([Bat(x) for x in (0, 20)])", "GroupSingle(Bat(0))"],
        ["FIRST", "FIRST.copy()", "Group(FIRST)", "Group(FIRST.sprites())", "Group()", "Group(Bat(0), Bat(20))"],
        [
            "it.add(Bat(40))", "Bat(40, it)", "Bat(40).add(it)", "it.update()", "it.empty()", "it.remove(it.sprites()[:1])",
            "for bat in it: bat.rect.y += 1", "for bat in it: bat.kill()", "for bat in it: bat.remove(it)",
            "spritecollide(Bat(0), it, True)", "for bat in spritecollide(Bat(0), it, False): bat.update()",
            "groupcollide(Group(Bat(0)), it, False, True)", "groupcollide(it, Group(Bat(0)), True, False)",
        ],
        [
            "it.empty()", "for bat in it: bat.kill()", "it.empty(); it.add(Bat(0), Bat(20))", "it.add(Bat(0), Bat(20))",
            "it.empty(); Bat(0, it); Bat(20, it)", "it.empty(); it.add(FIRST)", "for bat in it: bat.rect.y = 0",
        ],
    ),
    (
        ["GroupSingle(Bat(0))", "GroupSingle(Bat(9))"],
        ["FIRST", "FIRST.copy()", "GroupSingle(FIRST.sprite)", "GroupSingle(Bat(0))"],
        ["it.sprite.rect.x += 1", "it.update()", "it.add(Bat(40))", "it.sprite = Bat(40)", "Bat(40, it)"],
        ["it.sprite.rect.x = 0", "it.add(Bat(0))", "it.sprite = Bat(0)", "it.empty(); it.add(Bat(0))", "Bat(1, it)"],
    ),
]


def make_game(rng):
    firsts, makings, changes, resets = rng.choice(THINGS)
    first, making = rng.choice(firsts), rng.choice(makings)
    resets = resets + [f"it = {each}" for each in [making] * 3 + makings] + [f"FIRST = {first}", "if flip(): return"]
    bodies = {"play": rng.sample(changes, rng.randint(1, 2)), "restart": rng.sample(resets, rng.randint(0, 2))}
    return PRELUDE + f"FIRST = {first}\nit = {making}\n" + "".join(
        "\n    ".join([f"def {name}():", "global it, FIRST", *lines]) + "\n" for name, lines in bodies.items()
    )


def really_differing(source, calls=("play", "restart")):
    differing = set()
    for answer in False, True:
        game = run(source, pygame=fake_pygame, flip=lambda: answer)
        start = {name: repr(vars(game)[name]) for name in ["it", "FIRST"]}
        for _ in range(3):
            for call in calls:
                vars(game)[call]()
            differing |= {name for name, value in start.items() if repr(vars(game)[name]) != value}
    return differing


outcomes = collections.Counter()
for seed in seeds(150):
    source = make_game(random.Random(seed))
    result = check(source)
    context = f"seed {seed}, with {result.context}"
    differing = really_differing(source)
    assert differing <= {*result.reasons, *result.by_restart}, f"a leftover is missed: {context}"
    assert really_differing(result.patched) <= {*result.by_hand, *result.by_restart}, f"it isn't fixed: {context}"

    # Play is taken to make any of its changes, or none, so a reason is judged if it's wrong either way.
    changed, spoiled = really_differing(source, ["play"]), really_differing(source, ["restart"])
    for name in set(result.reasons) & changed - differing - spoiled:
        assert not re.search("not back to|, and not ", result.reasons[name]), f"a false reason: {context}"
    outcomes.update("by hand" if name in result.by_hand else "patched" for name in differing & set(result.reasons))
    outcomes.update("unconfirmed" for name in set(result.reasons) - differing)
    outcomes["clear"] += not result.reasons

# Reporting everything, or drafting nothing, would pass the checks above.
print(dict(outcomes))
assert outcomes["by hand"] * 20 < outcomes["patched"] and outcomes["unconfirmed"] * 5 < outcomes["patched"]

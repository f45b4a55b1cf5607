#!/usr/bin/env python3
"""Returns each kind of state from the restart in each way, and has Python say that the patch doesn't change the answer."""
import itertools

from checker import check
from playing import run

GAME = """\
import contextlib, world
class Hero:
    count = 0
    def __init__(self): self.score, self.hp = 0, 3
score, lives = 0, 3
hero = Hero()
stats = {"hits": 0, "misses": 0}
WAVE = ["bat", "rat"]
foes = WAVE
shots = []
def play(last=None):
    global score, lives
    score += 10; lives -= 1
    hero.score += 5; hero.hp -= 1; Hero.count += 1
    stats["hits"] += 1; stats["misses"] += 2
    foes.pop(); shots.append(1); world.level += 1
def restart(me=hero):
    BODY
--- world.py
level = 1
"""

# What's returned, and the leftovers that it names.
RESULTS = [
    ("score", ["score"]), ("score + 1, lives", ["score", "lives"]), ("f'{score}'", ["score"]), ("'score'", []),
    ("hero.score", ["hero.score"]), ("me.score + 1", ["hero.score"]), ("getattr(hero, 'hp')", ["hero.hp"]), ("me is hero", []),
    ("sum(each.score for each in [hero])", ["hero.score"]), ("[score for score in [1]]", []), ("dict(score=1)", []),
    ("Hero.count", ["Hero.count"]), ("hero.count", ["Hero.count"]), ("world.level", ["world.level"]),
    ("stats['hits']", ['stats["hits"]']), ("stats.get('misses')", ['stats["misses"]']),
    ("len(shots)", ["shots"]), ("shots[:]", ["shots"]), ("len(foes)", ["foes"]),
]
BODIES = [
    "return IT",
    "if flip(): return IT\n    return None",
    "with contextlib.nullcontext(): return IT",
    "try: return IT\n    finally: str(lives)",
    "shots.append(0)\n    return IT",
]


def answer(source, flip):
    game = run(source, flip=lambda: flip)
    game.play()
    return game.restart()


for (returned, named), body in itertools.product(RESULTS, BODIES):
    source = GAME.replace("BODY", body.replace("IT", returned))
    result = check(source)
    assert len(result.reasons) == 11 and sorted(result.by_hand) == sorted(named), result.context
    assert all(answer(source, flip) == answer(result.patched, flip) for flip in [0, 1]), result.context

# These name no leftover, or call play.
for body in [
    "return me", "return stats", "last = score\n    return last", "def inner(): return score\n    inner()", "return play(score)",
]:
    result = check(GAME.replace("BODY", body))
    assert len(result.reasons) == 11 and not result.by_hand, result.context

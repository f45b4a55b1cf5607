#!/usr/bin/env python3
"""Stores each kind of state in something marked, in each way, and has Python say that the patch leaves that alone."""
import collections
import itertools
import textwrap

from cases import spell
from checker import check
from playing import run

GAME = """\
import copy
from collections import defaultdict
class Run:
    def __init__(self): self.score, self.bag = 0, []
class Record:
    def __init__(self, thing=None): self.thing = thing
    def keep(self, thing): self.thing = thing
class World:
    def __init__(self): self.run, self.level = Run(), 1
kept = {kept}  # persist
lives = 3
{startup}
def save():
    global kept
{saving}
def play():
    global lives
    lives -= 1
    {change}
    {in_play}
def restart():
    {in_restart}
"""

# The startup, play's change, what's stored, and whether a line can make that anew.
THINGS = [
    ("run = Run()", "run.score += 1; run.bag.append(1)", "run", True),
    ("run = Run()", "run.score += 1; run.bag.append(1)", "copy.copy(run)", True),
    ("run = Run(); run.score = 5", "run.score += 1", "Record(run)", True),
    ("stats = {'score': 0, 'hits': []}", "stats['score'] += 1; stats['hits'].append(1)", "stats", True),
    ("world = World()", "world.run.score += 1; world.level += 1", "world.run", True),
    ("world = World()", "world.run.score += 1; world.level += 1", "world", True),
    ("moves = []\nlog = moves", "moves.append(len(log))", "moves", True),
    ("run = Run()\ncurrent = run", "run.score += current.score + 1", "run", True),
    ("run = Run()\nrun.best = 0  # persist", "run.score += 1; run.best += 1", "run", False),
    ("def note(moves=[]): return moves", "note().append(1)", "note()", False),
]

# What's marked, and how something is stored there.
STORES = [
    ("[]", "kept.append(IT)"), ("[]", "kept = kept + [{'round': IT}]"), ("None", "kept = IT"),
    ("None", "if lives < 3: kept = (lives, IT)"), ("{}", "kept[lives] = IT"), ("Record()", "kept.keep(IT)"),
    ("defaultdict(list)", "kept['ann'].append(IT)"), ("[]", "kept.append(Record())\nkept[-1].keep(IT)"),
]


def really_played(source, stored):
    """Returns what persists after a round and a restart, and whether those left the rest as it began."""
    game = run(source)

    def state():
        return spell([game.lives, eval(stored, vars(game))])

    start = state()
    game.play()
    game.restart()
    return spell(game.kept), state() == start


outcomes = collections.Counter()
for (startup, change, stored, can_remake), (kept, store), saver in itertools.product(THINGS, STORES, ["play", "restart"]):
    source = GAME.format(
        kept=kept, startup=startup, change=change, saving=textwrap.indent(store.replace("IT", stored), "    "),
        in_play="save()" * (saver == "play"), in_restart="save()" if saver == "restart" else "pass",
    )
    result = check(source)
    (saved, _), (patched_saved, is_restored) = really_played(source, stored), really_played(result.patched, stored)
    assert patched_saved == saved, f"the patch turns {saved} into {patched_saved}: {result.context}"
    assert is_restored or result.by_hand, f"it isn't fixed: {result.context}"
    assert bool(result.by_hand) != can_remake and "lives" not in result.by_hand, result.context
    outcomes["by hand" if result.by_hand else "patched"] += 1

print(dict(outcomes))

#!/usr/bin/env python3
"""Marks one field of each kind of record in each way, and has Python say that just that field is left alone."""
import itertools

from checker import check
from playing import run

PRELUDE = """\
import copy
from collections import OrderedDict, defaultdict, deque
from dataclasses import dataclass
from types import SimpleNamespace
class Foe:
    def __init__(self): self.hp = 3
class Own:
    def __init__(self, score, foes, best): self.score, self.foes, self.best = score, foes, best
@dataclass
class Data:
    score: int
    foes: list
    best: int
def make(**fields): return SimpleNamespace(**fields)
"""

# What comes before the keywords and after them, and how a field of that is reached.
RECORDS = [
    *[(f"{maker}(", ")", 'state["IT"]') for maker in ["dict", "OrderedDict"]],
    *[(f"{maker}(", ")", "state.IT") for maker in ["SimpleNamespace", "Own", "Data", "make"]],
    ("copy.copy(SimpleNamespace(", "))", "state.IT"),
    ("SimpleNamespace(stats=SimpleNamespace(", "))", "state.stats.IT"),
    ("SimpleNamespace(stats=dict(", "))", 'state.stats["IT"]'),
    ("{'stats': SimpleNamespace(", ")}", 'state["stats"].IT'),
]

# The keywords, a later line of the startup's, and the options. BEST stands for the field.
MARKS = [
    ("\n  score=0,\n  foes=[Foe()],\n  best=0,  # persist\n", "", []),
    ("\n  score=0,\n  # persist\n  best=0,\n  foes=[Foe()],\n", "", []),
    ("score=0, foes=[Foe()],\n  best=0CLOSING  # persist", "", []),
    ("score=0, foes=[Foe()], best=0", "BEST = 0  # persist", []),
    ("score=0, foes=[Foe()], best=0", "", ["--persist", "BEST"]),
    ("score=0, foes=[Foe()], best=0", "", ["--persist", "best"]),
]


def after_round(source, *expressions):
    game = run(source)
    game.play()
    game.restart()
    return [eval(each, vars(game)) for each in expressions]


for (opening, closing, field), (keywords, later, options) in itertools.product(RECORDS, MARKS):
    score, foes, best = (field.replace("IT", name) for name in ["score", "foes", "best"])
    is_copy, is_named_briefly = opening.startswith("copy"), options[1:] == ["best"]
    if (is_copy and "persist" in keywords) or (is_named_briefly and not best.endswith(".best")):
        continue  # A copy has no marks, and an entry has no short name.
    made = opening + (keywords.replace("CLOSING", closing) if "CLOSING" in keywords else keywords + closing)
    source = (
        f"{PRELUDE}state = {made}\n{later.replace('BEST', best)}\n"
        f"def play():\n    {score} += 1\n    {foes}[0].hp -= 1\n    {best} += 5\ndef restart():\n    pass\n"
    )
    result = check(source, *[each.replace("BEST", best) for each in options])
    assert sorted(result.reasons) == sorted([score, foes]), result.context
    assert f"as marked to persist: {best}\n" in result.context, result.context
    assert after_round(result.patched, score, best) == [0, 5], result.context
    assert result.by_hand == [foes] * is_copy, result.context
    assert result.by_hand or after_round(result.patched, f"{foes}[0].hp") == [3], result.context

# These are on the whole of what's assigned, as no keyword that names a field has the line to itself.
for made in [
    "state = dict(score=0, best=0)  # persist", "# persist\nstate = dict(score=0,\n  best=0)",
    "state = dict(\n  score=0,\n  best=0,\n)  # persist", "state = deque([0],\n  maxlen=5)  # persist",
    "state = sorted([0],\n  reverse=True)  # persist",
]:
    result = check(f"{PRELUDE}{made}\ndef play():\n    state.clear()\ndef restart():\n    pass\n")
    assert not result.reasons and "as marked to persist: state\n" in result.context, result.context

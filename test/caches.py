#!/usr/bin/env python3
"""Caches each kind of result in each way, and has Python say whether the next round gets what play did to it."""
from cases import judge

PRELUDE = """\
import functools
from functools import cache, cached_property, lru_cache, lru_cache as remember
class Foe:
    def __init__(self): self.hp, self.bag = 3, []
def spawn(): return Foe()
def one(): return int("1")
"""

# A startup, how to fetch the result, and how to drop it.
METHOD = "class Level$:\n    DECORATORS\n    def load(self): return MADE\nlevel$ = Level$()"
CACHES = [
    ("@cache\ndef load$(): return MADE", "load$()", "load$.cache_clear()"),
    ("@functools.lru_cache\ndef load$(n): return MADE", "load$(1)", "load$.cache_clear()"),
    ("@lru_cache(maxsize=9)\ndef load$(n): return MADE", "load$(n=one())", "load$.cache_clear()"),
    ("@remember(None)\ndef load$(n): return MADE", "load$('a')", "load$.cache_clear()"),
    ("def make$(): return MADE\nload$ = cache(make$)", "load$()", "load$.cache_clear()"),
    ("def make$(): return MADE\nload$ = lru_cache(9)(make$)", "load$()", "load$.cache_clear()"),
    (
        "@cache\ndef make$(): return MADE\n@cache\ndef load$(): return (make$(),)",
        "load$()[0]", "load$.cache_clear(); make$.cache_clear()",
    ),
    (METHOD.replace("DECORATORS", "@cache"), "level$.load()", "Level$.load.cache_clear()"),
    (METHOD.replace("DECORATORS", "@classmethod\n    @cache"), "level$.load()", "level$.load.cache_clear()"),
    (METHOD.replace("DECORATORS", "@property\n    @cache"), "level$.load", "Level$.load.fget.cache_clear()"),
    (METHOD.replace("DECORATORS", "@cached_property"), "level$.load", "del level$.load"),
    (METHOD.replace("DECORATORS", "@cached_property"), "level$.load", "vars(level$).pop('load', None)"),
    (METHOD.replace("DECORATORS", "@cached_property"), "level$.load", "level$.__dict__.clear()"),
    (METHOD.replace("DECORATORS", "@functools.cached_property"), "level$.load", "level$ = Level$()"),
    (
        METHOD.replace("DECORATORS", "@cached_property").replace("Level$()", "[Level$()]"),
        "level$[0].load", "level$ = [Level$()]",
    ),
]

# A result, a change to it, and how to undo that.
RESULTS = [
    ("[1, 2]", "IT.pop()", "IT[:] = [1, 2]"),
    ("{'hp': 3}", "IT['hp'] -= 1", "IT['hp'] = 3"),
    ("[spawn()]", "IT[0].bag.append(1)", "IT[0].bag.clear()"),
    ("'a b'.split()", "IT.reverse()", None),
]

cases, altered = [], []
for startup, fetch, drop in CACHES:
    for made, change, undo in RESULTS:
        def case(first, play, restart):
            parts = [f"{startup}\ndef look$(): return IT\n{first}", play, restart]
            return tuple(part.replace("MADE", made).replace("IT", fetch) for part in parts)

        cases += [
            case(first, play, restart)
            for first in ["", "IT"] for play in [change, "spawn().bag.append(str(IT))"] for restart in ["pass", "IT", drop]
        ]

        # Dropping a result doesn't bring back what the startup did to it.
        altered += [case(change.replace("IT.pop()", "IT.append(3)"), change, restart) for restart in ["pass", drop]]

        # Unless the call has constants, there's no telling whether the restart gets the same result.
        if undo and "one()" not in fetch:
            cases += [case(first, change, undo) for first in ["", "IT"]]

outcomes = judge(PRELUDE, cases)
assert not outcomes["unconfirmed"] and not outcomes["by hand"], outcomes["unconfirmed"] + outcomes["by hand"]
judge(PRELUDE, altered)

#!/usr/bin/env python3
"""Reaches one list by each of Python's hooks, both to change it and to restore it, and has Python judge the answers."""
from cases import judge

PRELUDE = "import functools\n"

# A startup that makes the list, and how to reach it.
WAYS = [
    ("it$ = [1]\nclass Box$:\n    @property\n    def foes(self): return it$", "Box$().foes"),
    ("it$ = [1]\nclass Box$:\n    def get(self): return it$\n    foes = property(get)", "Box$().foes"),
    ("it$ = [1]\nclass Box$:\n    foes = property(fget=lambda self: it$)", "Box$().foes"),
    ("it$ = [1]\nclass Box$:\n    def __getattr__(self, name): return it$", "Box$().foes"),
    ("it$ = [1]\nclass Box$:\n    def __getitem__(self, name): return it$", "Box$()[0]"),
    ("it$ = [1]\nclass Box$:\n    def __call__(self): return it$", "Box$()()"),
    ("it$ = [1]\nclass Box$:\n    def __iter__(self): yield it$", "list(Box$())[0]"),
    ("it$ = [1]\nclass Box$:\n    def __new__(cls): return it$", "Box$()"),
    (
        "class Box$:\n    def __new__(cls, first=False):\n        return super().__new__(cls) if first else one$\n"
        "one$ = Box$(True)\nit$ = one$.foes = [1]",
        "Box$().foes",
    ),
    ("@functools.cache\ndef load$(): return [1]\nit$ = load$()", "load$()"),
    ("@functools.lru_cache(maxsize=9)\ndef load$(n): return [n]\nit$ = load$(1)", "load$(1)"),
]
cases = [
    (startup, f"{changing}.append(2)", restart)
    for startup, way in WAYS for changing in ["it$", way] for restart in ["pass", f"{way}[:] = [1]", f"it$ = {way}"]
]
outcomes = judge(PRELUDE, cases + [
    (WAYS[-1][0], "it$.append(2)", "load$.cache_clear(); it$ = load$(1)"),
    (
        "class Box$:\n    def put(self, n): self.n = n\n    hp = property(lambda self: self.n, put)\nit$ = Box$(); it$.hp = 3",
        "it$.hp -= 1", "it$.hp = 3",
    ),
])
assert not outcomes["unconfirmed"], outcomes["unconfirmed"]

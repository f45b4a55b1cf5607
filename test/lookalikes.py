#!/usr/bin/env python3
"""Starts a value in one way and restarts it in each similar way, and has Python say whether that restores it."""
import types

from cases import judge

PRELUDE = """\
from collections import deque
from contextlib import nullcontext, suppress
"""
LISTS = ["[1, 2, 3]", "[3, 2, 1]", "[1, 1, 2]", "[1, 2, 2]"]
FAMILIES = [
    [f"it$ = {items}; it$.{call}" for items in LISTS for call in ["sort()", "sort(reverse=True)", "sort(key=lambda n: -n)"]],
    [f"it$ = {items}; it$.reverse()" for items in LISTS],
    [f"it$ = deque({items}); it$.{call}" for items in LISTS[:2] for call in ["rotate(1)", "rotate(-1)", "extendleft([1])"]],
    [f"it$ = {items}[{bounds}]" for items in LISTS for bounds in ["::2", "::-1", "int('1'):"]],
    [f"it$ = {items}; it$[:1] = [{item}]" for items in LISTS[:2] for item in [1, 3]],
    [f"it$ = sorted([1, 2], {option})" for option in ["key=lambda n: n", "key=lambda n: -n", "reverse=True", "key=None"]],
    [f"it$ = Thing({arguments})" for arguments in ["x=1, y=2", "y=1, x=2", "x=1", "y=1"]],
    [f"it$ = f'{{\"a\"{form}}}'" for form in ["", "!r", "!s", ":3", "!r:3"]],
    ["it$ = 0", "with nullcontext(): it$ = 0"],
]
cases = [(start, "it$ = None", restart) for family in FAMILIES for start in family for restart in family]
cases.append(("it$ = 0", "it$ = None", "with suppress(ValueError): int('a'); it$ = 0"))
outcomes = judge(PRELUDE, cases, Thing=types.SimpleNamespace)

# The startup's own lines always count.
assert not [case for case in outcomes["unconfirmed"] if case[0] == case[2]], outcomes["unconfirmed"]
assert not outcomes["by hand"], outcomes["by hand"]

#!/usr/bin/env python3
"""Tries each method of each kind of queue, and has Python say which change it and which restarts refill it."""
import queue

from cases import judge

PRELUDE = """\
import queue
from queue import Queue as Line
class Spawns(queue.Queue): pass
def items(line):
    return [line.get_nowait() for _ in range(line.qsize())]
"""
KINDS = ["queue.Queue()", "queue.LifoQueue()", "queue.PriorityQueue()", "queue.SimpleQueue()", "Line(maxsize=9)", "Spawns()"]
FILLING = "it$.put('bat'); it$.put('rat')"
DRAINING = "while not it$.empty(): it$.get()"

# A join would wait for ever.
METHODS = [name for name in dir(queue.Queue) if name[0] != "_" and name != "join"]
USES = [f"it$.{name}({arguments})" for name in METHODS for arguments in ["", "'imp'"]] + [
    "take = it$.get; take()", "it$.get(timeout=1)", "it$.queue.clear()", "len(it$.queue)", DRAINING,
]

cases = []
for kind in KINDS:
    startup = f"it$ = {kind}\n{FILLING}\ndef look$(): return items(it$)"
    cases += [(startup, use, "pass") for use in USES]
    cases += [
        (startup, "it$.get()", f"{emptying}\n{filling}")
        for emptying in [f"it$ = {kind}", DRAINING, "it$.queue.clear()"]
        for filling in [FILLING, "it$.put('bat')", "it$.put('bat'); it$.put('imp')"]
    ]

    # There's nothing to take from a queue that nothing fills.
    cases += [(f"it$ = {kind}\ndef look$(): return items(it$)", "if not it$.empty(): it$.get()", "pass")]

outcomes = judge(PRELUDE, cases)
assert not outcomes["unconfirmed"] and not outcomes["by hand"], outcomes["unconfirmed"] + outcomes["by hand"]

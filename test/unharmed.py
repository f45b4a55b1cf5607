#!/usr/bin/env python3
"""Sees that a patched game still runs, and starts its second round as its first, where the obvious line wouldn't do."""
from cases import judge


class Pen:
    """A library's object, which keeps what its methods are told where the checker can't see it."""

    def __init__(self):
        self.look = self.visible = None

    def shape(self, look):
        self.look = look

    def show(self):
        self.visible = True


PRELUDE = """\
from dataclasses import dataclass, field
def dressed():
    pen = Pen()
    pen.shape("square")
    pen.dx = 2
    return pen
class Ball:
    def __init__(self):
        self.pen = dressed()
@dataclass(frozen=True)
class Level:
    size: int = 1
    coins: list = field(default_factory=list)
class Cave(Level):
    pass
"""

# A startup, and the pen in it.
PENS = [
    ("it$ = Pen()\nit$.dx = 2", "it$"),
    ("it$ = Pen()\nit$.shape('square')\nit$.dx = 2", "it$"),
    ("it$ = Pen()\nit$.dx = 2\nit$.show()", "it$"),
    ("it$ = dressed()", "it$"),
    ("it$ = dressed()\nit$.show()", "it$"),
    ("it$ = Ball()\nit$.pen.show()", "it$.pen"),
    ("it$ = [dressed(), dressed()]", "it$[0]"),
    ("it$ = [dressed(), dressed()]\nfor pen in it$: pen.show()", "it$[0]"),
    ("it$ = {'pen': dressed()}\nit$['pen'].show()", "it$['pen']"),
]
outcomes = judge(PRELUDE, [
    (startup, change.replace("PEN", pen), restart.replace("PEN", pen))
    for startup, pen in PENS for change in ["PEN.dx *= -1", "PEN.dy = PEN.dx = 1", "PEN = Pen()"]
    for restart in ["pass", "PEN.dx = 2", "PEN.dx = 3"]
], Pen=Pen)

# A pen that has a name can be reset in place, unless play has replaced it or given it a new attribute.
assert not [case for case in outcomes["by hand"] if "*=" in case[1] and "[0]" not in case[1]], outcomes["by hand"]

outcomes = judge(PRELUDE, [
    (f"it$ = {start}", change, restart)
    for start in ["Level()", "Level(2, [1])", "Cave()"] for change in ["it$.coins.append(1)", "it$ = Level(3)"]
    for restart in ["pass", "it$ = Level(4)", "it$.coins.append(2)"]
])
assert len(outcomes["by hand"]) < len(outcomes["patched"])

# The restart has a local for one of the names that the startup uses.
for name in ["list", "range", "sorted", "len", "Level", "globals", "n"]:
    starts = ["list(range(3))", "sorted([n for n in range(2)])", "[len('ab')]", "[Level().size]"]
    assert judge(PRELUDE, [(f"it$ = {start}", "it$.append(9)", f"{name} = Level = None") for start in starts])["patched"]

#!/usr/bin/env python3
"""Leaves a restart's work to each kind of lazy object, drops or uses that, and has Python say whether it's done."""
import warnings

from cases import judge

warnings.simplefilter("ignore")  # Python warns of each coroutine that's dropped.

PRELUDE = """\
import asyncio, functools
class Foe:
    def __init__(self): self.hp = 3
    def reset(self): self.hp = 3
    def fade(self):
        self.hp = 3
        yield
    async def heal(self): self.hp = 3
    async def __call__(self): self.hp = 3
    @staticmethod
    async def mend(foe): foe.hp = 3
def fade(foe): yield from foe.fade()
async def heal(foe): await foe.heal()
async def stream(foe): yield foe.reset()
async def drain(items): [each async for each in items]
def listed(foe):
    foe.reset()
    return []
"""

# What makes a lazy object, and what runs it.
LAZY = [
    *[(made, "list(IT)") for made in [
        "map(Foe.reset, [it$])", "map(lambda foe: foe.reset(), [it$])", "filter(Foe.reset, [it$])",
        "(foe.reset() for foe in [it$])", "it$.fade()", "fade(it$)", "Foe.fade(it$)", "functools.partial(fade, it$)()",
    ]],
    *[(made, "asyncio.run(IT)") for made in ["heal(it$)", "it$.heal()", "it$()", "Foe.mend(it$)", "[heal][0](it$)"]],
    ("stream(it$)", "asyncio.run(drain(IT))"),
]
PLACES = ["LINE", "for _ in [0]: LINE", "def inner$x(): LINE\ninner$x()"]
START, PLAY = "it$ = Foe()", "it$.hp -= 1"

cases = [
    (START, PLAY, place.replace("LINE", line))
    for made, running in LAZY for place in PLACES
    for line in [made, running.replace("IT", made), f"kept$x = {made}; {running.replace('IT', 'kept$x')}"]
]

# What it's made from is still worked out.
cases += [(START, PLAY, line) for line in ["map(str, listed(it$))", "(0 for _ in listed(it$))", "heal(listed(it$))"]]

# The startup's own are dropped too, or the patch would reset to a value that the game never had.
cases += [(f"{START}\nit$.hp = 9\n{made}", PLAY, restart) for made, _ in LAZY for restart in [made, "it$.hp = 9"]]

outcomes = judge(PRELUDE, cases)
assert len(outcomes["clear"] + outcomes["patched"]) == len(cases), outcomes

#!/usr/bin/env python3
"""Hands a list to a handler in each way, and has Python say whether the handler has changed it."""
import itertools

from cases import judge

PRELUDE = "import sys\nclass Miss(Exception): pass\n"

# The exception's class, how it's made, and where it has the list.
EXCEPTIONS = [
    ("class Hit$(Exception):\n    def __init__(self, foes): self.foes = foes", "Hit$(it$)", "CAUGHT.foes"),
    ("class Hit$(ValueError): pass", "Hit$(it$)", "CAUGHT.args[0]"),
    ("class Hit$(Exception):\n    def __init__(self): super().__init__('hit', it$)", "Hit$()", "CAUGHT.args[1]"),
    ("class Hit$(Exception):\n    def foes(self): return it$", "Hit$", "CAUGHT.foes()"),
    ("class Hit$(Exception): pass\nclass Crit$(Hit$):\n    foes = it$", "Crit$()", "CAUGHT.foes"),
    ("Hit$ = KeyError", "KeyError(it$)", "CAUGHT.args[0]"),
]
RAISINGS = [
    "raise MADE",
    "throw$()",
    "try: throw$()\n    except Miss: pass",
    "try: throw$()\n    except Hit$: raise",
    "try: throw$()\n    finally: pass",
]
HANDLERS = ["Hit$", "(Miss, Hit$)", "Exception"]

cases, restored = [], []
for (classes, made, held), raising, handler in itertools.product(EXCEPTIONS, RAISINGS, HANDLERS):
    startup = f"it$, other$ = [1], [1]\n{classes}\ndef throw$(): raise {made}\ndef look$(): return it$, other$"
    handling = f"try:\n    {raising}\nexcept {handler} as caught$x:\n    ".replace("MADE", made)
    held = held.replace("CAUGHT", "caught$x")
    cases += [(startup, f"{handling}{held}.append(2)", "pass"), (startup, "pass", f"{handling}{held}.append(2)")]

    # Another exception's list isn't this one's.
    if handler == "Hit$" and "KeyError" not in classes:
        restored += [(startup, f"try: raise Miss(other$)\nexcept Miss: pass\n{handling}{held}.append(2)", "it$[:] = [1]")]

# A handler may come by the exception in other ways.
startup = f"it$ = [1]\n{EXCEPTIONS[0][0]}\ndef look$(): return it$"
for raising, handler, caught in [
    ("raise Hit$(it$)", "except* Hit$ as group$x", "group$x.exceptions[0]"),
    ("raise ExceptionGroup('', [Hit$(it$)])", "except* Hit$ as group$x", "group$x.exceptions[0]"),
    ("raise Hit$(it$)", "except Hit$", "sys.exc_info()[1]"),
    ("raise Hit$(it$)", "except Hit$", "sys.exception()"),
    ("try: raise Hit$(it$)\n    except Hit$: raise Miss", "except Miss as miss$x", "miss$x.__context__"),
    ("raise Miss from Hit$(it$)", "except Miss as miss$x", "miss$x.__cause__"),
]:
    assert judge(PRELUDE, [(startup, f"try:\n    {raising}\n{handler}: {caught}.foes.pop()", "pass")])["patched"]

assert sum(map(len, judge(PRELUDE, cases).values())) == len(cases)
assert judge(PRELUDE, restored)["clear"] == restored

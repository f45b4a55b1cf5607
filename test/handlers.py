#!/usr/bin/env python3
"""Makes up games that bind some of their functions, and really plays them, pressing all that's bound.

Python says what's left over, and just that has to be listed. Each round of the patched game has to start
and end as the crew's first did, and naming the handlers has to change nothing.

Usage: handlers.py [FIRST_SEED [COUNT]]
"""
import collections
import random
import re
import sys
import textwrap
import types

from checker import check
from playing import run, seeds

# In all of these, $ is the number of a piece of state and of the function that changes it.
STATES = [
    ("s$ = 0", "def f$():\n    global s$\n    s$ += 1", "s$ = 0"),
    ("s$ = 'stop'", "def f$(to='up'):\n    global s$\n    s$ = to", "s$ = 'stop'"),
    ("s$ = []", "def f$():\n    s$.append(1)", "s$.clear()"),
    ("s$ = {'hp': 3}", "def f$():\n    s$['hp'] -= 1", "s$['hp'] = 3"),
    ("s$ = Ship()", "def f$():\n    s$.hit()", "s$.hp = 3"),
]
BINDINGS = [
    "ui.onkey(f$, 'a')", "ui.Button(command=f$)", "ui.bind('a', lambda event: f$())", "bind(f$)", "Panel(f$)",
    "ui.onkey(functools.partial(call, f$), 'a')", "for each in [f$]: ui.onkey(lambda f=each: f(), 'a')",
    "ui.hotkeys({'a': f$})", "ui.Button().on_click = f$", "if ui.has_keys(): ui.onkey(f$, 'a')",
    "ui.onkey(lambda: ui.onkey(f$, 'b'), 'a')",
]

# These reach the state other than by its global, and don't use the function.
HOLDERS = {
    "s$ = []": ["ui.after(9, add, s$)", "ui.onkey(functools.partial(add, s$), 'a')", "bind_list(s$)",
                "ui.onkey(lambda xs=s$: add(xs), 'a')", "ui.Thread(target=add, args=(s$,))"],
    "s$ = Ship()": ["ui.onkey(s$.hit, 'a')", "ui.after(9, Ship.hit, s$)"],
}
DECOYS = [
    "", "spare$ = [f$]", "sorted([], key=f$)", "spare$ = functools.partial(f$)", "if DEBUG: ui.onkey(f$, 'a')",
    "def unused$(): ui.onkey(f$, 'a')", "spare$ = random.choice([f$])", "callable(f$)",
]
PRELUDE = """\
import functools, random, ui
DEBUG = False
class Ship:
    def __init__(self): self.hp = 3
    def hit(self): self.hp -= 1
    def __repr__(self): return f"Ship({self.hp})"
class Panel:
    def __init__(self, action):
        self.action = action
        ui.Button(command=self.click)
    def click(self): self.action()
def call(f): f()
def add(xs): xs.append(1)
def bind(f): ui.onkey(f, "a")
def bind_list(xs): ui.onkey(lambda: xs.append(1), "a")
"""

# The library presses all that's bound in a round, and then asks for a restart.
HOMES = [
    "RESTART@while True:  # play\n    if ui.is_over(): restart()\n",
    "@while True:  # play\n    if ui.is_over():  # restart\n        BLOCK\n",
    "RESTARTdef play():\n    while True:\n        if ui.is_over(): restart()\n@play()\n",
    "RESTARTdef play():\n    if ui.is_over(): restart()\n@while True: play()\n",
    "RESTARTdef play():\n    if ui.is_over(): restart()\n@ui.mainloop(play)\n",
    "RESTARTdef play():\n    if ui.is_over(): restart()\n    ui.again(play)\nplay()\n@ui.mainloop()\n",
    "RESTARTdef play():\n    while ui.is_over(): restart()\n    ui.again(play)\nplay()\n@ui.mainloop()\n",
]


def make_game(rng):
    """Returns the game, and the names of the functions that it binds directly."""
    setup, bindings, resets, direct = [], [], ["pass"], []
    count = rng.randint(2, 5)
    for n in range(count):
        start, function, reset = rng.choice(STATES)
        binding = rng.choice(rng.choice([BINDINGS, HOLDERS.get(start, BINDINGS), DECOYS]))
        setup.append(f"{start}\n{function}\n".replace("$", str(n)))
        bindings.append(f"{binding}\n".replace("$", str(n)))
        resets += [reset.replace("$", str(n))] * (rng.random() < 0.3)
        direct += [f"f{n}"] * (binding in BINDINGS[:2])
    rng.shuffle(bindings)
    names = ", ".join(f"s{n}" for n in range(count))
    restart = "def restart():\n" + textwrap.indent("\n".join([f"global {names}", *resets]), "    ") + "\n"
    home = rng.choice(HOMES).replace("RESTART", restart).replace("BLOCK", "\n        ".join(resets))
    return PRELUDE + "".join(setup) + home.replace("@", "".join(bindings)), direct


def played(source):
    """Returns the state at the start and at the end of each of three rounds."""
    handlers, buttons, seen, frames, ticks = [], [], [], [0], []

    def look():
        script = vars(sys.modules["__main__"])
        seen.append({name: repr(value) for name, value in script.items() if re.fullmatch(r"s\d", name)})

    def onkey(f, key):
        handlers.append(f) if key == "a" else f()

    def button(command=lambda: None):
        buttons.append(types.SimpleNamespace(on_click=command))
        return buttons[-1]

    def is_over():
        frames[0] += 1
        if frames[0] % 2:
            return False
        look()
        for handler in handlers + [each.on_click for each in buttons]:
            handler()
        look()
        if len(seen) == 6:
            raise SystemExit
        return True

    def mainloop(play=None):
        while True:
            (play or ticks.pop())()

    ui = types.SimpleNamespace(
        onkey=onkey, Button=button, is_over=is_over, mainloop=mainloop, again=ticks.append, has_keys=lambda: True,
        bind=lambda key, f: handlers.append(lambda: f(key)), hotkeys=lambda keys: handlers.extend(keys.values()),
        after=lambda ms, f, *args: handlers.append(lambda: f(*args)),
        Thread=lambda target, args: handlers.append(lambda: target(*args)),
    )
    try:
        run(source, ui=ui)
    except SystemExit:
        return seen


outcomes = collections.Counter()
for seed in seeds(200):
    source, direct = make_game(random.Random(seed))
    result = check(source)
    context = f"seed {seed}{result.context}"
    start, end, second_start, *_ = played(source)
    left_over = {name for name in start if second_start[name] != start[name]}
    assert {label[:2] for label in result.reasons} == left_over and not result.by_hand, f"{left_over} at {context}"
    assert played(result.patched) == [start, end] * 3, f"the patched game's rounds differ, with {context}"
    if direct:
        named = check(source, *[word for name in direct for word in ["--play", name]])
        assert named.context == result.context, f"naming {direct} gives {named.context} and not {context}"
    outcomes[len(left_over)] += 1

print(dict(outcomes))

#!/usr/bin/env python3
"""Makes each kind of generator in each place, and has Python say that no leftover is hidden by it."""
import itertools
import re
import textwrap

from checker import check
from playing import run

GAME = """\
import itertools, sys
score, ticks = 0, 0
def forever():
    while True: yield 0
def frames():
    global score, ticks
{body}
class Ship:
    def __init__(self):
        self.walk = {in_ship}
        self.hp = 3
walk = {first}
def play():
    global score
    next(walk or ship.walk or frames())
    score += 1
    ship.hp -= 1
    foes.append(1)
def restart():
    global ship, walk
    {restart}
ship = Ship()
foes = []
"""

# Bodies that never come to their end.
QUIET = [
    "while True:\n    yield 'left'\n    yield 'right'", "while 1:\n    for n in range(2): yield n",
    "n = 0\nwhile True:\n    n += 1\n    yield n", "yield from forever()", "while True: yield from [1, 2]",
    "try:\n    while True: yield 1\nfinally:\n    pass", "done = False\nwhile True:\n    if done: return\n    yield 1",
    "yield 1\nyield 2\nsys.exit()", "yield 1\nyield 2\nraise ValueError", "for n in itertools.count(): yield n",
]
BUSY = [
    "while True:\n    ticks += 1\n    yield ticks", "score = 0\nwhile True: yield 1",
    "while True:\n    yield 1\n    score = 0", "while True:\n    foes.clear()\n    yield 1",
]

# What the script and a ship are given, and the restart.
PLACES = [
    ("frames()", "None", "pass"), ("frames()", "None", "walk = frames()"), ("None", "frames()", "pass"),
    ("None", "frames()", "ship = Ship()"), ("None", "None", "pass"), ("None", "None", "spare = [frames()]"),
    ("frames()", "None", "if flip(): walk = frames(); return\n    ship.hp = 3"),
]


def game_of(body, first, in_ship, restart):
    return GAME.format(body=textwrap.indent(body, "    "), first=first, in_ship=in_ship, restart=restart)


def really_left(source):
    left = set()
    for flip in False, True:
        game = run(source, flip=lambda: flip)
        start = {name: repr(eval(name, vars(game))) for name in ["score", "ticks", "ship.hp", "foes"]}
        game.play()
        game.restart()
        left.update(name for name, text in start.items() if repr(eval(name, vars(game))) != text)
    return left


def reasons(result):
    return {label: re.sub(r"line \d+", "a line", reason) for label, reason in result.reasons.items()}


for body, place in itertools.product(QUIET + BUSY, PLACES):
    source = game_of(body, *place)
    result = check(source)
    assert really_left(source) <= set(result.reasons), f"of {really_left(source)}, one is missed: {result.context}"
    assert not result.by_hand and not result.by_restart and not really_left(result.patched), result.context
    if body in QUIET:
        assert reasons(result) == reasons(check(game_of("yield 1\nyield 2", *place))), result.context

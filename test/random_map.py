#!/usr/bin/env python3
"""Checks games that may or may not put something on each tile of a map, with much less than the usual time."""
from checker import check

GAME = """\
import random

walls = []
for x in range(SIZE):
    for y in range(SIZE):
        if random.random() < 0.3:
            walls.append((x, y))

def restart():
    print("Again!")

def play():
    walls.pop()
"""
RESET = """\
    global walls
    print("Again!")
    walls = []
    for x in range(SIZE):
        for y in range(SIZE):
            if random.random() < 0.3:
                walls.append((x, y))
"""

for size, limit in [("40", "5s"), ("100", "10s"), ("200", "40s")]:
    result = check(GAME.replace("SIZE", size), "--time-limit", limit)
    assert result.reasons == {"walls": "restart() never restores it to its starting value"}, result.context
    assert result.patched == GAME.replace('    print("Again!")\n', RESET).replace("SIZE", size), result.context
    assert not result.by_hand, result.context

#!/usr/bin/env python3
"""Checks games that may or may not put something on each tile of a map, with much less than the usual time."""
from checker import check

GAME = """\
import random

walls = []
for x in range(SIZE):
    for y in range(SIZE):
        if random.random() < 0.3:
            walls.append((x, y))

def restart():
    print("Again!")

def play():
    walls.pop()
"""
RESET = """\
    global walls
    print("Again!")
    walls = []
    for x in range(SIZE):
        for y in range(SIZE):
            if random.random() < 0.3:
                walls.append((x, y))
"""

for size, limit in [("40", "5s"), ("100", "10s"), ("200", "40s")]:
    result = check(GAME.replace("SIZE", size), "--time-limit", limit)
    assert result.reasons == {"walls": "restart() never restores it to its starting value"}, result.context
    assert result.patched == GAME.replace('    print("Again!")\n', RESET).replace("SIZE", size), result.context
    assert not result.by_hand, result.context

# However the tiles are chosen and kept. Work that grew with the square of their number would take half a minute.
TILES = "for x in range(100):\n  for y in range(100):\n    "
for startup in [
    "walls = [[x, y] for x in range(100) for y in range(100) if flip()]",
    "walls = {(x, y) for x in range(100) for y in range(100) if flip()}",
    f"walls = {{}}\n{TILES}if flip(): walls[x, y] = [3]",
    f"walls = []\n{TILES}if flip(): continue\n    walls.append((x, y))",
    f"walls = [None]\n{TILES}if flip(): walls.append([x, y] if flip() else None)\n    elif flip(): walls.extend([(x, y)])",
    f"walls = []\n{TILES}if flip(): wall = {{'x': x}}; walls.append(wall)\n    elif flip(): wall = [y]; walls.append(wall)",
    f"class Wall: pass\ndef build():\n  if flip(): return\n  walls.append(Wall())\nwalls = []\n{TILES}build()",
    "walls = []\ntry:\n  [walls.append((x, y)) for x in range(100) for y in range(100) if flip()]\nfinally: pass",
]:
    result = check(f"{startup}\ndef play(): walls.clear()\ndef restart(): pass\n", "--time-limit", "12s")
    assert list(result.reasons) == ["walls"] and not result.by_hand, result.context

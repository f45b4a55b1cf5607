#!/usr/bin/env python3
"""Checks games whose map has 100 by 100 tiles, in each kind of container whose keys can't be known."""
from checker import check

MAPS = [
    "tiles = {(x, y): 0 for x in range(100) for y in range(100)}",
    "class Tile: pass\ntiles = {(x, y): Tile() for x in range(100) for y in range(100) if x != y}",
    "tiles = {(x, y) for x in range(100) for y in range(100)}",
]

for startup in MAPS:
    result = check(f"{startup}\ndef play(): tiles.clear()\ndef restart(): pass\n")
    assert list(result.reasons) == ["tiles"] and not result.by_hand, result.context

# Each tile's cached neighbours lead to all the others.
result = check("""\
import functools
class Tile:
    def __init__(self): self.lit, self.tiles = False, tiles
    @functools.cached_property
    def near(self): return [self.tiles[0], self]
tiles = []
for _ in range(2500): tiles.append(Tile())
def play():
    for tile in tiles: tile.lit = draw(tile.near)
def restart():
    for tile in tiles: tile.lit = False
""", "--time-limit", "8s")
assert not result.reasons, result.context

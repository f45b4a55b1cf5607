#!/usr/bin/env python3
"""Checks a game that may or may not put something on each of 100 by 100 tiles. It takes half a minute.

Run it in an empty folder, with $PROGRAM as the built program.
"""
import pathlib
import sys

sys.path.insert(0, str(pathlib.Path(__file__).parent.parent / "test"))
from checker import check

startup = "tiles = [[x, y] for x in range(100) for y in range(100) if flip()]"
result = check(f"{startup}\ndef play(): tiles.clear()\ndef restart(): pass\n", "--time-limit", "2m")
assert list(result.reasons) == ["tiles"] and not result.by_hand, result.context

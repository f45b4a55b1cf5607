#!/usr/bin/env python3
"""Starts from text that runs over several lines, in each layout, and sees that the patch repeats it byte for byte."""
import itertools

from checker import check
from playing import run

TEXTS = [
    '"""\n###\n# o\n"""',
    "'''\n    # #\n\n  \t\n\to #  \n        '''",
    'r"""return \\n\nrestart, import\n"""',
    'f"""{TOP}\n    é{TOP}\n"""',
    '"#o\\\n    #"',
    '(\n    """#\n  o"""\n    "#"\n)',
]

# Each has the grid, and a way to it.
STARTUPS = [
    ("grid = [list(row) for row in TEXT.split('#')]", "grid"),
    ("grid = []\nfor row in TEXT.split('#'):\n    grid.append(list(row))", "grid"),
    ("grid = same = [\n    list(row)\n    for row in TEXT.split('#')\n]", "same"),
    ("class Level:\n    def __init__(self):\n        self.grid = TEXT.split('#')\nlevel = Level()", "level.grid"),
    ("import world\n--- world.py\nTOP = '#'\ngrid = list(TEXT)", "world.grid"),
]
RESTARTS = ["def restart(): pass", "def restart():\n\tif flip():\n\t\treturn\n\tflip()"]

for text, (startup, grid), restart, newline in itertools.product(TEXTS, STARTUPS, RESTARTS, ["\n", "\r\n"]):
    script, *module = startup.replace("TEXT", text).split("--- world.py\n")
    files = [f"TOP = '#'\n{script}\ndef play(): {grid}.pop()\n{restart}\n", *(f"{each}\n" for each in module)]
    source = "--- world.py\n".join(each.replace("\n", newline) for each in files)
    result = check(source)
    assert result.reasons and not result.by_hand, result.context

    quoted = text.strip("()\n ").removesuffix('\n    "#"').replace("\n", newline)
    assert result.patched.count(quoted) == 1 + restart.count("return") + 1, result.context
    for flip in [0, 1]:
        game = run(result.patched, flip=lambda: flip)
        start = repr(eval(grid, vars(game)))
        game.play()
        game.restart()
        assert repr(eval(grid, vars(game))) == start, result.context

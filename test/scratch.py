#!/usr/bin/env python3
"""Makes up loops, and really plays them to see which variables a later turn reads from before a restart.

Usage: scratch.py [FIRST_SEED [COUNT]]
"""
import random
import re
import sys
import textwrap

from checker import check
from playing import seeds

NAMES = ["a", "b", "c", "d"]
HELPERS = """\
def peek(): return use("a", a)
def maybe():
    if flip(): peek()
class Hud:
    def draw(self): use("b", b)
    @property
    def text(self): return use("c", c)
hud = Hud()
"""
SIMPLE = [
    "{0} = new()", "{0} = new()", "{0} = new()", "{0}, {1} = new(), new()", "use('{0}', {0})", "use('{0}', {0})",
    "{0} = use('{1}', {1})", "flip() and ({0} := new())", "[use('{0}', {0}) for _ in some()]", "fail()",
    "peek()", "maybe()", "hud.draw()", "print(hud.text)", "if flip(): continue", "if flip(): break",
    "max(some(), key=lambda _: use('{0}', {0}).round, default=0)",
]
COMPOUND = [
    "if flip():\n@", "if flip():\n@\nelse:\n@", "if flip():\n@\nelif ({0} := new()) and flip():\n@",
    "for {0} in some():\n@", "for _ in some():\n@\nelse:\n@", "while turn() and flip():\n@",
    "while True:\n    turn()\n@\n    if flip(): break", "try:\n    fail()\n@\nexcept KeyError:\n@",
    "match some():\n    case [{0}] if flip():\n        pass\n    case _:\n        use('{1}', {1})",
]


def block(rng, depth, has_restart):
    count = rng.randint(1, 3)
    restart_at = rng.randrange(count) if has_restart else None
    lines = []
    for at in range(count):
        names = rng.sample(NAMES, 2)
        if depth and rng.random() < 0.5 and "@" in (form := rng.choice(COMPOUND).format(*names)):
            first, *parts = form.split("@")
            inner_at = rng.randrange(len(parts)) if at == restart_at else None
            lines.append(first + "".join(block(rng, depth - 1, n == inner_at) + part for n, part in enumerate(parts)))
        elif at == restart_at:
            lines.append("RESTART")
        else:
            lines.append(rng.choice(SIMPLE + COMPOUND[-1:]).format(*names))
    return textwrap.indent("\n".join(lines), "    ")


def make_games(rng):
    """The game with a function, with a block, and with a block in a function, whose helpers are closures."""
    # Each name is assigned first in some games, and last in all, so that it's the loop's own.
    first = "".join(f"    {name} = new()\n" for name in NAMES if rng.random() < 0.3)
    turn = textwrap.indent(block(rng, 3, True), "    ")
    loop = (
        f"{HELPERS}a = b = c = d = start\nhud.draw()\nwhile True:  # play\n    turn()\n{first}    try:\n{turn}\n"
        "    except KeyError: pass\n    if flip(): a, b, c, d = new(), new(), new(), new()\n"
    )
    as_block = re.sub("( +)RESTART", r"\1if flip():  # restart\n\1    again()", loop)
    inside = textwrap.indent(as_block.replace("  # play", ""), "    ")
    return "def restart(): again()\n" + loop.replace("RESTART", "if flip(): restart()"), as_block, f"def play():\n{inside}play()\n"


class Value:
    def __init__(self, round):
        self.round = round


def really_read(source):
    """Returns the names whose values from before a restart are read in a later turn of a loop that's around it."""
    found = set()
    lines = source.splitlines()
    restart_at = next(at for at, line in enumerate(lines) if line.endswith(("# restart", ": restart()")))

    def is_around(header, at):
        margin = len(lines[header]) - len(lines[header].lstrip()) + 1
        return header < at and all(each[:margin].isspace() for each in lines[header + 1:at + 1])

    def position():
        """The line that the loop's own code has got to."""
        frame = sys._getframe()
        while frame.f_code.co_name not in ("<module>", "play"):
            frame = frame.f_back
        return frame.f_lineno - 1

    for seed in range(40):
        dice, now = random.Random(seed), {"round": 0, "steps": 0}
        begun = {}  # The round in which each loop around the restart began its latest turn.

        def turn():
            now["steps"] += 1
            if now["steps"] > 60:
                raise SystemExit
            header = position() - ("while" not in lines[position()])
            if is_around(header, restart_at):
                begun[header] = now["round"]
            return True

        def use(name, value):
            if any(value.round < round and is_around(header, position()) for header, round in begun.items()):
                found.add(name)
            return Value(now["round"])

        def fail():
            if dice.random() < 0.5:
                raise KeyError

        library = {
            "flip": lambda: dice.random() < 0.5, "new": lambda: Value(now["round"]), "use": use, "turn": turn,
            "some": lambda: [Value(now["round"]) for _ in range(dice.randrange(3))], "fail": fail, "print": id,
            "start": Value(0), "again": lambda: now.update(round=now["round"] + 1),
        }
        try:
            exec(source, library)
        except SystemExit:
            pass
    return found


read = listed = scratch = 0
for seed in seeds(80):
    games = make_games(random.Random(seed))
    results = [check(source) for source in games]
    assert set(results[0].reasons) == set(results[1].reasons), f"seed {seed}{results[0].context}{results[1].context}"
    for source, result in zip(games, results):
        found = really_read(source)
        assert found <= set(result.reasons), f"seed {seed} passes over one of {found}, with {result.context}"
        read, listed = read + len(found), listed + len(result.reasons)
        scratch += len(set(NAMES) - set(result.reasons))

print(f"{listed} were listed, of which {read} were really read, and {scratch} were passed over")

# Listing everything would pass the checks above.
assert listed < read * 1.25 and scratch > listed

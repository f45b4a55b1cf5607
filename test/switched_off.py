#!/usr/bin/env python3
"""Makes up games whose restart stands under tests, and really plays them, before and after the patch.

Python says whether a game starts switched off. The patched game has to restart on just the frames that
the crew's own did, and each of its rounds has to start as the crew's first did.

Usage: switched_off.py [FIRST_SEED [COUNT]]
"""
import collections
import random
import re
import textwrap

from checker import check, indent
from playing import seeds

PRELUDE = """\
import enum
class Mode(enum.Enum):
    MENU = 1
    PLAY = 2
class Ship: pass
"""

# The values of `on` between rounds and in one, with tests that are true just between rounds.
SWITCHES = [
    ("False", "True", ["not on", "on == False", "on is not True"]),
    ("True", "False", ["on", "on is True"]),
    ("0", "3", ["on == 0", "on <= 0", "not on > 0", "not on"]),
    ('"menu"', '"play"', ['on == "menu"', 'on != "play"', 'on in ("menu", "over")', 'on not in ["play", "pause"]']),
    ("Mode.MENU", "Mode.PLAY", ["on == Mode.MENU", "on is not Mode.PLAY", "on != Mode.PLAY", "on in {Mode.MENU}"]),
    ("None", "Ship()", ["on is None", "not on"]),
    ("[]", "[1]", ["not on", "len(on) == 0"]),
]
GUARDS = [
    "if TEST:@", "if TEST and key == 'r':@", "if key == 'r' and TEST:@", "if TEST or key == 'r':@",
    "if TEST:\n    if key == 'r':@", "if key == 'r':\n    if TEST:@", "if not (TEST):\n    pass\nelif key == 'r':@",
    "if key == 'q':\n    pass\nelif TEST:@", "for each in [key]:\n    if TEST and each == 'r':@",
    "if not (not (TEST) or key != 'r'):@",
]

# Only a restart that's a function can be called in these ways.
CALLS = [
    "(TEST) and CALL", "CALL if TEST else None", "if not (TEST):\n    pass\nelse:\n    CALL",
    "if key == 'r':\n    CALL\nif TEST:\n    CALL", "while TEST:\n    CALL",
]
HOMES = ["script block", "script function", "function", "helper", "locals", "method", "method block", "frame"]
NAME = re.compile(r"\b(on|ammo|rocks)\b")
KEYS = "..r...x...r...x...r..."


def make_game(rng):
    off, running, tests = rng.choice(SWITCHES)
    home, is_off = rng.choice(HOMES), rng.random() < 0.7
    is_block = home in ("script block", "locals", "method block")
    setup = f"on = {off if is_off else running}\nammo = 0\nrocks = []\n"
    resets = f"on = {running}\nammo = 6\nbegan()\n"
    guard = rng.choice(GUARDS + CALLS * (not is_block)).replace("TEST", rng.choice(tests))
    if "@" in guard:
        margin = re.match(" *", guard.splitlines()[-1])[0] + "    "
        guard = guard.replace("@", "  # restart\n" * is_block + "\n" * (not is_block))
        guard += textwrap.indent(resets if is_block else "CALL", margin)
    guard = guard.rstrip().replace("CALL", "self.restart()" if home == "method" else "restart()") + "\n"
    play = f"see(ammo, rocks)\nif not ({tests[0]}):\n    ammo -= 1\n    rocks.append(1)\n    if key == 'x': on = {off}\n"
    turn = "key = input()\n" + ("check(key)\n" if home == "helper" else guard) + play
    declaration = "    global on, ammo, rocks\n"
    restart = f"def restart():\n{declaration}{indent(resets)}"
    loop = "while True:\n" + indent(turn)
    if home.startswith("script"):
        source = setup + restart * (not is_block) + loop.replace("True:", "True:  # play", 1)
    elif home == "locals":
        source = f"def play():\n{indent(setup + loop)}play()\n"
    elif home == "frame":
        source = f"{setup}{restart}def play():\n{declaration}{indent(turn)}while True: play()\n"
    elif home.startswith("method"):
        methods = f"def __init__(self):\n{indent(setup)}def play(self):\n{indent(loop)}"
        methods += f"def restart(self):\n{indent(resets)}" * (not is_block)
        source = "class Game:\n" + indent(NAME.sub(r"self.\1", methods)) + "Game().play()\n"
    else:
        helper = f"def check(key):\n{indent(guard)}" * (home == "helper")
        source = f"{setup}{restart}{helper}def play():\n{declaration}{indent(loop)}play()\n"
    return PRELUDE + source, is_off


def played(source):
    """Returns what each frame that restarts sees, by the frame's number. The first frame is number 0."""
    frames, restarts = [], []

    def press():
        if len(frames) == len(KEYS):
            raise SystemExit
        return KEYS[len(frames)]

    def began():
        restarts.append(len(frames))
        if len(restarts) > 100:
            frames.append("stuck")
            raise SystemExit

    try:
        exec(source, {"input": press, "began": began, "see": lambda *state: frames.append(repr(state))})
    except SystemExit:
        return {at: frames[at] for at in restarts}


outcomes = collections.Counter()
for seed in seeds(200):
    source, is_off = make_game(random.Random(seed))
    result = check(source)
    context = f"seed {seed}{result.context}"
    before, after = played(source), played(result.patched)
    assert len(before) > 1 and list(after) == list(before), f"the patch changes when it restarts, with {context}"

    # A game that's running from its first frame starts with its setup's values.
    first = before[min(before)] if is_off else "(0, [])"
    assert set(after.values()) == {first}, f"its rounds don't all start as {first}, with {context}"
    listed = {label.removeprefix("self.") for label in result.reasons}
    assert listed == ({"rocks"} if is_off else {"ammo", "rocks"}) and not result.by_hand, context
    outcomes[is_off] += 1

print(dict(outcomes))

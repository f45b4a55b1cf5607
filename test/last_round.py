#!/usr/bin/env python3
"""Has the restart use the last round's values in each way and place, and has Python say that the patch leaves that alone.

What persists, and what the restart tells the screen, have to be the same with the patch as without it.
"""
import collections
import itertools
import types

from checker import check, indent
from playing import run

GAME = """\
import screen
from collections import deque
class Till:
    def __enter__(self): pass
    def __exit__(self, *error): use()
bank = 0  # persist
coins = START
score = 0
def use():
    global bank, score
USE
def again():
    use()
    play()
def refill():
    ADD
def play():
    global score
    if not is_playing(): return
    score += 7
    for n in 3, 4, 5: GROW
def restart():
BODY
"""

# A collection, how an item n is added to it, and the loops that are sure to empty it.
LOOPS = [
    "while coins: bank += coins.pop()", "while len(coins) > 0: screen.delete(coins.pop())",
    "while len(coins):\n    coin = coins.pop()\n    screen.delete(coin)",
    "for coin in list(coins):\n    bank += coin\n    coins.remove(coin)",
    "for coin in coins.copy():\n    coins.remove(coin)\n    if coin > 3: screen.delete(coin)",
    "for _ in range(len(coins)): bank += coins.pop()",
]
KINDS = [
    ("[]", "coins.append(n)", LOOPS + [
        "while coins != []:\n    bank += coins[0]\n    del coins[0]",
        "for coin in coins[:]:\n    screen.delete(coin)\n    coins.remove(coin)",
    ]),
    ("deque()", "coins.append(n)", LOOPS[::3]),
    ("set()", "coins.add(n)", LOOPS[::3] + ["for coin in sorted(coins):\n    bank += coin\n    coins.discard(coin)"]),
    ("{}", "coins[n] = n", [
        "while coins: bank += coins.popitem()[1]", "for key in list(coins): bank += coins.pop(key)",
        "for key, coin in list(coins.items()):\n    screen.delete(coin)\n    del coins[key]",
    ]),
]

# These leave something of a list's, or of the score.
OTHERS = [
    "while len(coins) > 1: bank += coins.pop()", "while coins:\n    if coins.pop() == 4: break\n    bank += 1",
    "for coin in coins[:]:\n    if coin > 3:\n        screen.delete(coin)\n        coins.remove(coin)",
    "for coin in coins[:]:\n    if coin == 4: continue\n    bank += coin\n    coins.remove(coin)",
    "for coin in coins[:]:\n    coins.remove(coin)\n    if coin == 4: refill()\n    bank += coin",
    "for coin in coins[1:]:\n    coins.remove(coin)\n    bank += coin",
    "for coin in coins:\n    coins.remove(coin)\n    bank += coin",
    "bank += sum(coins)", "if len(coins) > 2: bank += 1", "screen.show(list(coins))", "if coins: bank += coins[-1]",
    "bank = max(bank, score)", "if score > 5: bank += 1", "screen.show(f'{score}')",
    "while score > 0:\n    score -= 1\n    bank += 1",
]

# Where the restart does that, and whether there's a place for a line after it.
BODIES = [
    ("USE", True), ("use()", True), ("use()\nrefill()", True), ("refill()\nUSE", True),
    ("try:\n    if flip(): return\nfinally:\n    use()", True),
    ("try: return\nfinally: use()", True),
    ("try:\n    if flip(): return\nfinally:\n    use()\nuse()", False),
    ("return use()", False), ("with Till(): return", False), ("again()", False),
]


def game_of(start, grow, use, body):
    body = ("global bank, score\n" if "USE" in body else "") + body.replace("USE", use)
    words = {"START": start, "GROW": grow, "ADD": grow.replace("(n)", "(1)").replace("[n] = n", "[1] = 1")}
    source = GAME.replace("USE", indent(use)).replace("BODY", indent(body))
    for word, text in words.items():
        source = source.replace(word, text)
    return source


def really_played(source, flip):
    """Returns what the restart saved and showed, and the names that it left changed."""
    shown, is_playing = [], [True]
    screen = types.SimpleNamespace(delete=shown.append, show=shown.append)
    game = run(source, screen=screen, flip=lambda: flip, is_playing=lambda: is_playing[0])
    start = {name: repr(vars(game)[name]) for name in ["coins", "score"]}
    game.play()
    is_playing[0] = False
    game.restart()
    return (game.bank, shown), {name for name, text in start.items() if repr(vars(game)[name]) != text}


def judge(source):
    result = check(source)
    for flip in False, True:
        effects, left = really_played(source, flip)
        patched_effects, still_left = really_played(result.patched, flip)
        assert patched_effects == effects, f"the patch turns {effects} into {patched_effects}: {result.context}"
        assert left <= set(result.reasons), f"of {left}, one is missed: {result.context}"
        assert still_left <= set(result.by_hand), f"of {still_left}, one isn't fixed: {result.context}"
    outcomes["by hand" if result.by_hand else "patched"] += 1
    return result


outcomes = collections.Counter()
for start, grow, loops in KINDS:
    for loop, (body, _) in itertools.product(loops, BODIES[:2]):
        result = judge(game_of(start, grow, loop, body))
        assert list(result.reasons) == ["score"] and not result.by_hand, result.context

for use, (body, has_place) in itertools.product(LOOPS[::3] + OTHERS, BODIES):
    result = judge(game_of("[]", "coins.append(n)", use, body))
    assert not (has_place and result.by_hand), result.context

# A missing `global` would let the restart's own line wipe the score before it's saved.
for use in ["bank = max(bank, score)", "if score > 5: bank += 1"]:
    assert not judge(game_of("[]", "coins.append(n)", use, "score = 0\nuse()")).by_hand

print(dict(outcomes))

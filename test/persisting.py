#!/usr/bin/env python3
"""Makes up games with a table of high scores that persists, and really plays them to see that it's left alone.

Usage: persisting.py [FIRST_SEED [COUNT]]
"""
import collections
import random

from checker import check
from playing import run, seeds

PRELUDE = """\
from collections import defaultdict, deque
from dataclasses import dataclass, field
@dataclass
class Record:
    rows: list = field(default_factory=list)
    top: int = 0
def add(rows, row):
    rows.append(row)
"""

# A table, an expression that reads it, and changes to it. Some give it a new object.
TABLES = [
    ("[]", "len(TABLE)", ["TABLE.append(roll())", "add(TABLE, roll())", "TABLE = sorted(TABLE + [roll()])[-3:]"]),
    ("[5, 1]", "max(TABLE)", ["TABLE.append(roll()); TABLE.sort()", "TABLE[0] += 1", "TABLE += [roll()]"]),
    ("[{'top': 1}]", "TABLE[0]['top']", ["TABLE[0]['top'] += 1", "TABLE.insert(0, {'top': roll()})"]),
    ("{'ann': [1]}", "sum(TABLE['ann'])", ["TABLE['ann'].append(roll())", "TABLE.setdefault('bo', []).append(roll())"]),
    ("{}", "len(TABLE)", ["TABLE[roll()] = 1", "TABLE = {**TABLE, roll(): 1}"]),
    ("defaultdict(int)", "len(TABLE)", ["TABLE[roll()] += 1"]),
    ("set()", "sorted(TABLE)", ["TABLE.add(roll())", "TABLE |= {roll()}"]),
    ("deque(maxlen=3)", "list(TABLE)", ["TABLE.append(roll())"]),
    ("Record()", "TABLE.top", ["TABLE.rows.append(roll())", "TABLE.top += 1", "TABLE = Record([], roll())"]),
]

# The startup, the table's name and its neighbour's, a line that makes both anew, and a change to what holds them.
HOMES = [
    ("scores = START  MARK\nfoes = [1]", "scores", "foes", "pass", "pass"),
    ("scores = START  MARK\nfoes = [1]", "world.scores", "world.foes", "pass", "pass"),
    ("class Board:\n    scores = START  MARK\n    foes = [1]", "Board.scores", "Board.foes", "pass", "Board.won = 1"),
    (
        "state = {\n    'scores': START,  MARK\n    'foes': [1],\n}", 'state["scores"]', 'state["foes"]',
        "state = {'scores': START, 'foes': [1]}", "state['key'] = 1",
    ),
    (
        "class Game:\n    def __init__(self):\n        self.scores = START  MARK\n        self.foes = [1]\nstate = Game()",
        "state.scores", "state.foes", "state = Game()", "state.__dict__.update(key=1)",
    ),
    (
        "@dataclass\nclass Player:\n    scores: list = field(default_factory=lambda: START, repr=False)  MARK\n"
        "foes = [Player()]\nhero = foes[0]",
        "hero.scores", "foes", "pass", "pass",
    ),
    (
        "def keep(*, scores=START):  MARK\n    return scores\nfoes = [1]", 'keep.__kwdefaults__["scores"]', "foes",
        "pass", "pass",
    ),
]


def function(name, lines):
    return "\n    ".join([f"def {name}():", "global scores, foes, lives, shots, shown", *lines]) + "\n"


def make_games(rng):
    """Returns a game with its options, the same with a table that never changes, and the two names to watch."""
    start, reading, changes = rng.choice(TABLES)
    startup, table, foes, anew, spoiling = rng.choice(HOMES)
    is_default = startup.startswith("def")
    changes = [each for each in changes if not (is_default and each.startswith("TABLE "))]
    marking = rng.choice(["start", "option"] + ["play", "restart"] * (not is_default))

    # A function that makes other state may also set the table up, or count in it.
    making = rng.choice(["pass", "pass", rng.choice(changes), "pass" if is_default else "TABLE = START"])
    play = ["CHANGE", "shots.append(1)", "lives -= 1", f"{foes}.append(roll())"]
    play += rng.sample(["shown = 99", spoiling], rng.randint(0, 2))
    restart = rng.sample([
        f"{foes} = [1]", f"{foes}.clear()", f"{foes}.append(1)", "lives = 3", "shots = no_shots()", "shots.append(0)",
        "shown = READING", "CHANGE", "if flip(): return",
    ], rng.randint(0, 5))
    if anew != "pass" and rng.random() < 0.3:
        restart = [anew, "shots.append(0)"]  # The first line does nothing, for want of a `global`.
        marking = marking.replace("restart", "play")

    def game(change, marking):
        mark = {marking: ["TABLE = TABLE  # persist"]}
        source = (
            PRELUDE + "import world\n" + startup * (not table.startswith("world")) + "\n"
            + function("no_shots", [making, "return []"])
            + function("play", mark.get("play", []) + play) + function("restart", mark.get("restart", []) + restart)
            + "lives = 3\nshots = no_shots()\nshots.append(0)\nshown = READING\n"
            + "--- world.py\n" + (PRELUDE + startup) * table.startswith("world") + "\n"
        )
        words = {
            "MARK": "# persist" * (marking == "start"), "CHANGE": change, "READING": reading, "START": start,
            "TABLE": "keep()" if is_default else table,
        }
        for word, text in words.items():
            source = source.replace(word, text)
        return source, *["--persist", "keep(scores=)" if is_default else table] * (marking == "option")

    return game(rng.choice(changes), marking), game("pass", "start"), table, foes


def rounds(source, *expressions):
    """Plays three rounds in each of several ways, and returns how each expression reads at first and after each."""
    seen = []
    for seed in range(4):
        dice = random.Random(seed)
        game = run(source, roll=lambda: dice.randrange(100), flip=lambda: dice.random() < 0.5)
        seen.append([repr(eval(each, vars(game))) for each in expressions])
        for _ in range(3):
            game.play()
            game.restart()
            seen.append([repr(eval(each, vars(game))) for each in expressions])
    return list(zip(*seen))


outcomes = collections.Counter()
for seed in seeds(100):
    (source, *options), unchanging, table, foes = make_games(random.Random(seed))
    result = check(source, *options)
    context = f"seed {seed}, with {options} {result.context}"
    said = [*result.reasons, *result.by_hand, *result.by_restart]
    said += [reason.partition("makes it from")[2] for reason in result.reasons.values()]
    assert not any("scores" in each for each in said), f"the table is listed: {context}"
    assert list(result.reasons) == list(check(*unchanging).reasons), f"the table is a reason: {context}"
    assert rounds(result.patched, table) == rounds(source, table), f"the patch changes the table: {context}"

    # Leaving everything alone would pass the checks above.
    for game, labels in [(source, result.reasons), (result.patched, result.by_hand)]:
        names = ["lives", "shots", foes]
        for name, values in zip(names, rounds(game, *names)):
            is_listed = any(name.startswith(label) for label in labels)
            assert is_listed or len(set(values)) == 1, f"{name} is missed: {context}"
    outcomes["by hand" if result.by_hand else "patched"] += 1

print(dict(outcomes))
assert outcomes["patched"] > outcomes["by hand"]

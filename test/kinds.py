#!/usr/bin/env python3
"""Restarts each kind of container as every other kind, and has Python say whether that restores it."""
from checker import check

PRELUDE = """\
import copy
from collections import Counter, OrderedDict, defaultdict, deque
ITEMS, ENTRIES = [1, 2], {1: 2}
"""
CHANGEABLE = [
    "[]", "list(ITEMS)", "list(deque(ITEMS))", "set(ITEMS)", "deque()", "deque(maxlen=5)", "deque(ITEMS)",
    "deque(ITEMS, None)", "deque(ITEMS, 2)", "deque([0] + ITEMS, maxlen=2)", "deque(iterable=ITEMS, maxlen=5)",
    "deque(ITEMS, 5).copy()", "copy.deepcopy(deque(ITEMS, 5))", "deque(ITEMS, 2) + deque(ITEMS)", "deque(ITEMS) * 1",
    "[deque(ITEMS)]", "[list(ITEMS)]", "{}", "dict(ENTRIES)", "dict(defaultdict(int, ENTRIES))", "defaultdict()",
    "defaultdict(int)", "defaultdict(list)", "defaultdict(int, ENTRIES)", "{} | defaultdict(int, ENTRIES)",
    "Counter()", "OrderedDict()", "OrderedDict(ENTRIES)",
]
FIXED = ["tuple(ITEMS)", "frozenset(ITEMS)", "frozenset(ITEMS) | {1}", "range(1, len(ITEMS) + 1)"]
ITERATORS = ["iter(ITEMS)", "(n for n in ITEMS)", "reversed(ITEMS)", "zip(ITEMS)", "map(int, ITEMS)"]
VALUES = CHANGEABLE + FIXED


def played(source, *calls):
    game = {}
    exec(source, game)
    for name in calls:
        game[name]()
    return game


def value_of(expression):
    """Python's repr has a container's kind, its maxlen and its factory."""
    return repr(eval(expression, played(PRELUDE)))


def game(starts, play, restart):
    """`starts` are the values of v0, v1 and so on. `play` is a line for each of them."""
    names = [f"v{n}" for n in range(len(starts))]
    declaration = f"    global {', '.join(names)}\n"
    return (
        PRELUDE + "".join(f"{name} = {value}\n" for name, value in zip(names, starts))
        + "def play():\n" + declaration + "".join(f"    {play.format(name)}\n" for name in names)
        + "def restart():\n" + declaration + "".join(f"    {line}\n" for line in restart)
    )


def check_patch(source, count):
    """Returns the result, once the patched game's second round has been seen to start as its first did."""
    result = check(source)
    start, second = played(source), played(result.patched, "play", "restart")
    for name in {f"v{n}" for n in range(count)} - set(result.by_hand):
        assert repr(second[name]) == repr(start[name]), f"the patch doesn't fix {name}, with {result.context}"
    return result


for start in VALUES:
    source = game([start] * len(VALUES), "{} = None", [f"v{n} = {value}" for n, value in enumerate(VALUES)])
    result = check_patch(source, len(VALUES))
    assert not result.by_hand, result.context
    for n, value in enumerate(VALUES):
        reason = result.reasons.get(f"v{n}")
        assert (reason is None) == (value_of(value) == value_of(start)), f"v{n} is misjudged, with {result.context}"
        if reason and "range" not in start + value:
            left, first = reason.removeprefix("restart() leaves it as ").split(", and not ")
            assert (value_of(left), value_of(first)) == (value_of(value), value_of(start)), reason + result.context

# The startup's own lines can't be repeated here, so the patch has to write each value out.
moving_on = ["ITEMS.append(3)", "ENTRIES[3] = 4"]
result = check_patch(game(VALUES + ITERATORS, "{} = None", moving_on), len(VALUES + ITERATORS))
assert len(result.by_hand) == len(ITERATORS) + 1, result.context

# A container with two names is refilled.
for restart in [[], moving_on]:
    source = game(CHANGEABLE, "{}.clear()", restart) + "".join(f"w{n} = v{n}\n" for n in range(len(CHANGEABLE)))
    assert not check_patch(source, len(CHANGEABLE)).by_hand

# Whichever of its methods changes a container, the change is seen.
calls = []
for start in ["[2, 1]", "deque([2, 1])", "{2, 1}", "{2: 1, 1: 2}", "OrderedDict({2: 1, 1: 2})", "defaultdict(int, {2: 1})"]:
    for method in [name for name in dir(eval(start, played(PRELUDE))) if not name.startswith("_")]:
        for arguments in ["", "2", "3", "0, 3", "{2: 3}", "{3: 3}"]:
            try:
                if repr(played(f"{PRELUDE}v = {start}\nv.{method}({arguments})")["v"]) != value_of(start):
                    calls.append((start, f"{method}({arguments})"))
            except (TypeError, ValueError, LookupError):
                pass
play = "".join(f"    v{n}.{call}\n" for n, (_, call) in enumerate(calls))
result = check(game([start for start, _ in calls], "pass", []).replace("def restart", play + "def restart"))
missed = [call for n, call in enumerate(calls) if f"v{n}" not in result.reasons]
assert len(calls) > 50 and not missed, missed

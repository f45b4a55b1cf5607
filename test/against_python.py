#!/usr/bin/env python3
"""Makes up small games, really plays them in Python, and compares that with $PROGRAM's answers.

Usage: against_python.py [FIRST_SEED [COUNT]]
"""
import random
import sys
import types

import checker
from playing import seeds

NUMBERS, LISTS, ROWS, DICTS, ACTORS = ["a", "b", "c"], ["xs", "ys"], ["T", "rows"], ["D", "d"], ["P", "p"]
GLOBALS = NUMBERS + LISTS + ROWS + DICTS + ACTORS
PRELUDE = """\
import copy
from dice import flip
class Actor:
    count = 0
    seen = []
    def __init__(self, hp, bag=[]):
        self.hp = hp
        self.bag = {bag}
        {counting}
    def hit(self, amount):
        self.hp -= amount
def note(item, log=[]):
    log.append(item)
def grow(items):
    items.append(7)
    return items
best = 0  # persist
"""
STARTS = {
    "a": ["0", "3"],
    "b": ["1", "a + 1", "a * 2"],
    "c": ["b - a", "5"],
    "xs": ["[]", "[1, 2]", "[a, b]", "[0] * 3"],
    "ys": ["xs", "xs[:]", "[c]", "[n + 1 for n in xs]"],
    "T": ["[[1], [2]]", "[[0] for _ in range(2)]", "[xs, [3]]"],
    "rows": ["T", "list(T)", "copy.deepcopy(T)", "[row[:] for row in T]"],
    "D": ['{"hp": 3, "bag": []}', '{"hp": b, "bag": ys}'],
    "d": ["D", "dict(D)", "copy.deepcopy(D)", "{**D}"],
    "P": ["Actor(3)", "Actor(c, [])"],
    "p": ["P", "copy.copy(P)", "Actor(2)"],
}


def change(rng):
    n, xs, rows, d, p = (rng.choice(names) for names in [NUMBERS, LISTS, ROWS, DICTS, ACTORS])
    return rng.choice([
        f"{n} += 1", f"{n} = {rng.choice(NUMBERS)} + 2", f"{xs}.append({n})", f"{xs} += [4]", f"grow({xs})",
        f"{xs} = {xs} + [5]", f"{xs}[:] = [9]", f"{xs}.reverse()", f"{xs} = {rng.choice(LISTS)}",
        f"{rows}[0].append(1)", f"for row in {rows}: row.append(6)", f"{rows}.append([8])", f"{rows}[-1] = {xs}",
        f"for i, row in enumerate({rows}[:]): grow(row)", f"local = {xs} if flip() else {rows}[1]; local.clear()",
        f'{d}["hp"] -= 1', f'{d}["bag"].append(2)', f'{d}.update(extra=1)', f'{d}.get("bag").append(3)',
        f"{p}.hit(1)", f"{p}.bag.append(1)", f"{p} = Actor(9)", f"{p}.count += 1", f"{p}.seen.append(1)",
        "Actor.count += 1", "note(1)", "note(1, [])", f"best = max(best, {n}) + 1",
    ])


def reset(rng, starts):
    name, xs, p = rng.choice(GLOBALS), rng.choice(LISTS), rng.choice(ACTORS)
    return rng.choice([f"{name} = {starts[name]}"] * 8 + [
        f"{name} = {rng.choice(STARTS[name])}", f"{xs}.clear()", f"{xs}[:] = {starts[xs]}", f"{p}.hp = 3",
        'd["hp"] = 3', "Actor.count = 0", "Actor.seen.clear()", f"{xs}.append(1)", "if flip(): return",
    ])


def body(rng, lines):
    wrappers = ["{}"] * 4 + ["if flip():\n        {}", "while flip():\n        {}"]
    wrappers.append("try:\n        1 / flip()\n        {}\n    except ZeroDivisionError:\n        pass")
    declaration = f"    global best, {', '.join(GLOBALS)}\n"
    return declaration + "".join(f"    {rng.choice(wrappers).format(line)}\n" for line in lines)


def make_game(rng):
    starts = {name: rng.choice(choices) for name, choices in STARTS.items()}
    counting = rng.choice(["pass", "pass", "Actor.count += 1", "Actor.seen.append(hp)"])
    return (
        PRELUDE.format(bag=rng.choice(["bag", "list(bag)"]), counting=counting)
        + "".join(f"{name} = {value}\n" for name, value in starts.items())
        + "def play():\n" + body(rng, [change(rng) for _ in range(rng.randint(1, 5))])
        + "def restart():\n" + body(rng, [reset(rng, starts) for _ in range(rng.randint(0, 8))])
    )


def snapshot(game, first_count):
    """The game's state, under the first word of the label that the report would use."""
    state = {name: game[name] for name in GLOBALS}
    for name in ACTORS:
        state[name] = {"count": first_count, **vars(game[name])}
    actor = game["Actor"]
    state["Actor"] = [actor.count, actor.seen, actor.__init__.__defaults__]
    state["note"] = game["note"].__defaults__
    return {name: repr(sorted(value.items()) if isinstance(value, dict) else value) for name, value in state.items()}


def really_differing(source):
    """Returns the names that some run leaves different from the start, and the best scores of first rounds."""
    differing, bests = set(), []
    for seed in range(30):
        dice = random.Random(seed)
        sys.modules["dice"] = types.SimpleNamespace(flip=lambda: dice.random() < 0.5)
        game = {}
        exec(source, game)
        first_count = game["Actor"].count
        start = snapshot(game, first_count)
        for round_number in range(4):
            game["play"]()
            game["restart"]()
            differing |= {name for name, value in snapshot(game, first_count).items() if value != start[name]}
            if round_number == 0:
                bests.append(game["best"])
    return differing, bests


def with_aliases(names, source):
    """An object with two names is reported under just one."""
    for older, newer in [("D", "d"), ("P", "p")]:
        if names & {older, newer} and f"\n{newer} = {older}\n" in source:
            names = names | {older, newer}
    return names


def check(seed):
    """Returns how many leftovers were reported, and how many of those the patch leaves."""
    source = make_game(random.Random(seed))
    result = checker.check(source)
    context = f"seed {seed}{result.context}"
    leftovers, by_restart, remaining = map(checker.roots, [result.reasons, result.by_restart, result.by_hand])

    differing, bests = really_differing(source)
    missed = differing - with_aliases(leftovers | by_restart, source)
    assert not missed, f"{missed} isn't reported, with {context}"

    still_differing, patched_bests = really_differing(result.patched)
    unfixed = still_differing - with_aliases(remaining | by_restart, source)
    assert not unfixed, f"the patch doesn't fix {unfixed}, with {context}"
    assert patched_bests == bests, f"the patch changes what persists, with {context}"
    return len(leftovers), len(remaining), len(leftovers - differing)


if __name__ == "__main__":
    reported, unpatched, unconfirmed = map(sum, zip(*map(check, seeds(120))))
    print(f"{reported} leftovers, of which {unpatched} were left to fix by hand and {unconfirmed} never showed in play")

    # Reporting everything, or drafting nothing, would pass the checks above.
    assert unpatched * 10 < reported and unconfirmed * 5 < reported

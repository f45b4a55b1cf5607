"""Judges many small cases at once by really playing them, for the scripts beside this."""
import collections
import re
import types

import fake_pygame
from checker import check
from playing import run


def game_of(prelude, cases):
    """A case is its startup, its play and its restart. Its globals end in $, which becomes its number.

    A name that ends in $x, as `gun$x` does, is a case's own too. But since it doesn't end in the number, it
    isn't declared global or compared with its starting value. So in play or the restart it's a local.
    """
    def part(at):
        return "".join(case[at].replace("$", f"_{n}") + "\n" for n, case in enumerate(cases))

    def function(name, body):
        names = sorted(set(re.findall(r"\b\w+_\d+\b", body)))
        lines = [f"global {', '.join(names)}"] * bool(names) + body.splitlines()
        return "\n    ".join([f"def {name}():", *lines]) + "\n"

    return prelude + part(0) + function("play", part(1)) + function("restart", part(2))


def spell(value):
    """Equal for two values that a player couldn't tell apart."""
    if isinstance(value, (type, types.FunctionType)):
        return value.__name__
    fields = {name: spell(each) for name, each in getattr(value, "__dict__", {}).items() if name[0] != "_"}
    if isinstance(value, dict):
        items = sorted(map(spell, value.items()))
    elif isinstance(value, (set, frozenset, fake_pygame.Group)):
        items = sorted(map(spell, value))
    elif isinstance(value, (list, tuple, collections.deque)):
        items = list(map(spell, value))
    else:
        items = None if hasattr(value, "__dict__") else repr(value)
    return f"{type(value).__name__}({items}, {sorted(fields.items())})"


def state_of(game):
    """The cases' globals. For state that no global shows, every case defines look$(), which is asked instead."""
    named = {name: value for name, value in vars(game).items() if re.fullmatch(r"\w+_\d+", name)}
    seen = {name: look() for name, look in named.items() if name.startswith("look_")}
    return {name: spell(value) for name, value in (seen or named).items()}


def really_differing(source, **library):
    game = run(source, pygame=fake_pygame, **library)
    start = state_of(game)
    if "def look_" in source:  # Looking may have filled a cache.
        game = run(source, pygame=fake_pygame, **library)
    game.play()
    game.restart()
    return {name for name, value in state_of(game).items() if value != start.get(name)}


def runs(prelude, case, **library):
    try:
        really_differing(game_of(prelude, [case]), **library)
        return True
    except Exception:
        return False


def judge(prelude, cases, **library):
    """Sees that each case with a leftover is listed, and that the patched game runs and has none but those to do by hand.

    Leaves out the cases that Python refuses. Returns the rest, by their outcomes.
    """
    cases = [case for case in cases if runs(prelude, case, **library)]
    outcomes = collections.defaultdict(list)
    for first in range(0, len(cases), 40):
        batch = cases[first:first + 40]

        def having(labels):
            return {batch[int(found[1])] for label in labels if (found := re.match(r"\w+_(\d+)\b", label))}

        source = game_of(prelude, batch)
        result = check(source)
        differing = having(really_differing(source, **library))
        listed = having([*result.reasons, *result.by_restart])
        by_hand = having(result.by_hand + result.by_restart)
        unfixed = having(really_differing(result.patched, **library)) - by_hand
        for case in batch:
            if case in differing:
                outcome = "missed" if case not in listed else "by hand" if case in by_hand else "patched"
            else:
                outcome = "unconfirmed" if case in listed else "clear"
            outcomes["unfixed" if case in unfixed and outcome != "missed" else outcome].append(case)

    print({outcome: len(each) for outcome, each in outcomes.items()})
    wrong = [f"{outcome}: {case}" for outcome in ["missed", "unfixed"] for case in outcomes[outcome]]
    assert not wrong, "\n".join(wrong)
    return outcomes

#!/usr/bin/env python3
"""Makes up games of three modules that import each other in every way, and really plays them.

Usage: modules.py [FIRST_SEED [COUNT]]
"""
import collections
import random
import sys

from checker import check
from playing import run, seeds

WORLD = """\
class Hero:
    made = 0
    def __init__(self):
        self.hp = 3
    def __repr__(self):
        return str(self.hp)
SPEED = 2
WAVE = [[1], [2]]
score = SPEED * 5
foes = {foes}
hero = Hero()
def new_wave():
    return [list(foe) for foe in WAVE]
def score_up():
    global score
    score += 1
def clear_score():
    global score
    score = SPEED * 5
"""
MODULES = ["game", "rules", "world"]
NAMES = ["SPEED", "WAVE", "score", "foes", "hero"]

# A line that imports world.py, and what then goes before its names. With nothing, a module has names of its own.
IMPORTS = [
    ("import world", "world."), ("import world as w", "w."), ("from world import *", ""),
    (f"from world import Hero, new_wave, score_up, clear_score, {', '.join(NAMES)}", ""),
]
CHANGES = [
    "@score += 1", "@score_up()", "@SPEED += 1", "@foes.append([3])", "@foes[0].append(4)", "@foes = @foes + [[5]]",
    "@hero.hp -= 1", "@hero = @Hero(); @hero.hp = 1", "@Hero.made += 1",
]
RESETS = [
    "@score = 10", "@score = @SPEED * 5", "@clear_score()", "@SPEED = 2", "@foes = @new_wave()", "@foes = @WAVE",
    "@foes[:] = @new_wave()", "@hero = @Hero()", "@hero.hp = 3", "@Hero.made = 0", "if flip(): return",
]


def make_game(rng):
    """Returns the source, the modules that play and the restart are in, and the names that the game can see."""
    homes = {name: rng.choice(MODULES) for name in ["play", "restart"]}
    bodies = {"play": rng.sample(CHANGES, rng.randint(1, 3)), "restart": rng.sample(RESETS, rng.randint(0, 4))}
    foes = rng.choice(["WAVE", "list(WAVE)", "[list(foe) for foe in WAVE]"])
    imports = {"world": (WORLD.format(foes=foes), ""), "rules": rng.choice(IMPORTS)}
    imports["game"] = rng.choice(IMPORTS + [("", "rules.")] * 2 * (imports["rules"][1] == ""))

    texts, seen = {}, {f"world.{name}" for name in NAMES}
    for module, (text, prefix) in imports.items():
        texts[module] = text + "\n"
        for function in [name for name in bodies if homes[name] == module]:
            lines = [f"def {function}():", f"global {', '.join(NAMES)}", *bodies[function]]
            if function == "play":
                lines.append(f"draw({', '.join(f'@{name}' for name in NAMES)})")
                holder = {"": module, "rules.": "rules"}.get(prefix, "world")
                seen |= {f"{holder}.{name}" for name in NAMES}
            texts[module] += "\n    ".join(lines).replace("@", prefix) + "\n"
    return "import rules\n{game}--- rules.py\n{rules}--- world.py\n{world}".format(**texts), homes, seen


def really_differing(source, homes, seen):
    differing = set()
    for answer in False, True:
        modules = {"game": run(source, flip=lambda: answer, draw=lambda *_: None)}
        modules.update({name: sys.modules[name] for name in ["rules", "world"]})

        def snapshot():
            return {label: repr(eval(label, modules)) for label in [*seen, "world.Hero.made"]}

        start = snapshot()
        for _ in range(3):
            for name in "play", "restart":
                vars(modules[homes[name]])[name]()
            differing |= {label for label, value in snapshot().items() if value != start[label]}
    return differing


def covered(labels):
    """The values that some labels account for. An object with two names has its fields reported under just one."""
    names = set()
    for label in labels:
        if label.endswith("hero.hp"):
            names |= {f"{module}.hero" for module in MODULES}
        elif label.endswith("Hero.made"):
            names.add("world.Hero.made")
        else:
            names.add(label if "." in label else f"game.{label}")
    return names


outcomes = collections.Counter()
for seed in seeds(120):
    source, homes, seen = make_game(random.Random(seed))
    result = check(source)
    context = f"seed {seed}, with {result.context}"
    differing = really_differing(source, homes, seen)
    missed = differing - covered([*result.reasons, *result.by_restart])
    assert not missed, f"{missed} isn't reported: {context}"
    unfixed = really_differing(result.patched, homes, seen) - covered(result.by_hand + result.by_restart)
    assert not unfixed, f"the patch doesn't fix {unfixed}: {context}"
    outcomes.update("by hand" if label in result.by_hand else "patched" for label in result.reasons)
    outcomes.update("unconfirmed" for label in result.reasons if not covered([label]) & differing)

# Reporting everything, or drafting nothing, would pass the checks above.
print(dict(outcomes))
assert outcomes["by hand"] * 20 < outcomes["patched"] and outcomes["unconfirmed"] * 5 < outcomes["patched"]

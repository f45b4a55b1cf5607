#!/usr/bin/env python3
"""Checks and patches a game that's far larger than a jam's, with and without a loop that calls the restart, as one frame, and by its lines."""
import textwrap

from checker import check

KINDS = 60
source = """\
import random
import pygame
class Tile:
    def __init__(self, x, y):
        self.rect = pygame.Rect(x * 8, y * 8, 8, 8)
        self.is_dug = False
tiles = [[Tile(x, y) for x in range(80)] for y in range(60)]
stars = [[random.random(), random.random()] for _ in range(1000)]
actors = []
"""
for n in range(KINDS):
    source += f"""\
kills_{n} = {f"kills_{n - 1} + 1" if n else 0}
class Actor{n}:
    spawned = 0
    def __init__(self, x):
        Actor{n}.spawned += 1
        self.rect = pygame.Rect(x, 0, 8, 8)
        self.target = None
        self.label = font.render(str(x))
    def update(self):
        global kills_{n}
        self.rect.x += random.choice([-1, 1])
        for other in actors:
            if other.rect.colliderect(self.rect):
                self.target = other
                kills_{n} += 1
        if random.random() < 0.1:
            actors.append(Actor{(n + 1) % KINDS}(self.rect.x))
        tiles[self.rect.y // 8][self.rect.x // 8].is_dug = True
"""
source += """\
def play():
    actors.append(Actor0(0))
    held = stars
    while True:
        for actor in actors:
            actor.update()
        for star in held:
            star[1] += 1
        ENDING
def restart():
    for row in tiles:
        for tile in row:
            tile.is_dug = False
"""

# With no restart in the loop, the first actor is play's change. With one, it's part of the start.
games = [source.replace("ENDING", ending) for ending in ["pass", "if over(): restart()"]]
games.append(source.replace("while True:", "if ready():").replace("ENDING", "while over(): restart()"))
for game in games:
    result = check(game, "--time-limit", "40s")
    labels = {"stars", "actors", *(f"kills_{n}" for n in range(KINDS)), *(f"Actor{n}.spawned" for n in range(KINDS))}
    assert set(result.reasons) == labels and not result.by_hand, result.context[len(source):][:4000]
    assert not check(result.patched, "--time-limit", "40s").reasons

# A later frame may have any of these hurt any other, and each of those a third.
crowd = "actors = []\nscore = 0\n" + "".join(f"""\
class Actor{n}:
    def hurt(self):
        global score
        score += 1
        for other in actors:
            if touch(self, other): other.hurt()
""" for n in range(30))
crowd += "def restart(): actors.clear()\ndef play():\n"
crowd += "".join(f"    if score == {n}: actors.append(Actor{n}())\n" for n in range(30))
crowd += "    for actor in actors: actor.hurt()\n    while over(): restart()\n"
result = check(crowd, "--time-limit", "20s")
assert list(result.reasons) == ["score"] and "    score = 0\n" in result.patched, result.context

# The same game with its loop and its restart named by their lines, and many scratch variables.
setup, _, rest = source.partition("def play():\n")
play, _, resets = rest.partition("def restart():\n")
scratch = "".join(f"key_{n} = ask({n})\n        print(key_{n})\n        " for n in range(200))
play = play.replace("ENDING\n", scratch + "if over():  # restart\n" + textwrap.indent(resets, "        "))
for game in [setup + textwrap.dedent(play).replace("while True:", "while True:  # play"), f"{setup}def play():\n{play}"]:
    result = check(game, "--time-limit", "40s")
    assert set(result.reasons) == labels | {"held"} and not result.by_hand, result.context[len(game):][:4000]
    assert not check(result.patched, "--time-limit", "40s").reasons

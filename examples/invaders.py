"""A jam game whose second round starts with the first round's enemies."""
import random

WIDTH = 640
FIRST_WAVE = [{"x": 100, "hp": 3}, {"x": 300, "hp": 3}]

enemies = list(FIRST_WAVE)
score = 0
high_score = 0  # persist
lives = 3
level = 1
spawn_delay = 120 // level


class Shot:
    fired = 0

    def __init__(self, trail=[]):
        Shot.fired += 1
        trail.append(Shot.fired)


def play():
    global score, high_score, lives, level, spawn_delay
    while lives > 0:
        Shot()
        for enemy in enemies:
            enemy["hp"] -= 1
        score += 10
        high_score = max(high_score, score)
        level += 1
        spawn_delay = 120 // level
        lives -= random.randint(0, 1)


def restart():
    global enemies, score, lives
    enemies = list(FIRST_WAVE)
    lives = 5
    if score < high_score:
        score = 0


if __name__ == "__main__":
    for _ in range(2):
        play()
        restart()

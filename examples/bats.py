enemies = []
score = 0
best = 0  # persist

def play():
    global score, best
    enemies.append("bat")
    score += 10
    best = max(best, score)

def restart():
    global score
    print("New game")
    score = 0

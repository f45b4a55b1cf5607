import /src/samples { added, findings_of, leftovers }

test "locals are listed and patched like globals, from the lines that set them up" {
  source = """
    import pygame
    class Player:
        def __init__(self): self.x, self.hp = 0, 3
    def play(speed):
        clock = pygame.time.Clock()
        level = 1
        delay = 120 // level
        name = "ace"
        player = Player()
        grid = []
        for n in range(2):
            row = [n]
            grid.append(row)
        running = True
        while running:
            for event in pygame.event.get():
                if event.type == pygame.QUIT: running = False
                elif event.key:  # restart
                    name = "ace"
            keys = pygame.key.get_pressed()
            if keys: delay, level, speed, name = keys
            player.x += speed + delay + level
            grid[1].append(name)
            clock.tick(60)
        level = player = None
    play(2)
    """
  expect leftovers(source) == ["speed", "level", "delay", "player.x", "grid"]
  expect added(source) == [
    "speed = 2",
    "level = 1",
    "delay = 120 // level",
    "player.x, player.hp = 0, 3",
    "grid = []",
    "for n in range(2):",
    "row = [n]",
    "grid.append(row)",
  ]
}

test "a local goes by its function's name too if a global has its own" {
  source = """
    lives = 9
    def hit():
        global lives
        lives -= 1
    def play():
        lives = 3
        while True:
            lives -= 1
            hit()
            if ask(): pass  # restart
    """
  expect leftovers(source) == ["lives", "play.lives"]
  expect added(source).last_items(2) == [`globals()["lives"] = 9`, "lives = 3"]
  expect findings_of(source, ["lives"]).labels() == ["play.lives"]
  expect findings_of(source, ["play.lives"]).labels() == ["lives"]
}

test "a local is marked to persist as a global is" {
  found = findings_of(
    """
      def play():
          best = 0  # persist
          runs = wins = 0
          while True:
              best += 1
              runs += 1  # persist
              wins += 1
              if ask(): pass  # restart
      """,
    ["wins"],
  )
  expect found.labels() == []
    and found.kept.map(place => copy place.label) == ["best", "runs", "wins"]
}

test "a local that still has a global's old list is given the new one" {
  expect added("""
    enemies = []
    def play():
        global enemies
        foes = enemies
        while True:
            foes.append(1)
            if ask():  # restart
                enemies = []
    """)
    == ["foes = enemies"]
}

test "a nested function may change a local, or reset it" {
  expect leftovers("""
    def play():
        score = lives = 0
        def hit():
            nonlocal score, lives
            score += 1
            lives -= 1
        def reset():
            nonlocal lives
            lives = 0
        screen.onkey(hit)
        while True:
            if ask():  # restart
                reset()
    """)
    == ["score"]
}

test "locals start as their loop first sees them, however play gets there" {
  way = each(
    "while True:  # play\n  wave += 1\n  level(3)",
    "def play():\n  while True:\n    if ask() == 'go': level(3)\nplay()",
    "def play():\n  for n in range(3): level(3)\nplay()",
    "def play(): level(3)\nwhile True: play()",
    "def go():\n  if wave: level(3)\nwhile True:  # play\n  go()\n  wave += 1",
  )
  source = """
    wave = 0  # persist
    def level(size):
        lives = 3
        shots = []
        while lives:
            lives -= 1
            shots.append(size)
            if ask():  # restart
                print()
    {way}
    """
  expect leftovers(source) == ["lives", "shots"]
  expect added(source) == ["lives = 3", "shots = []"]
}

test "if no way to the loop is found, its locals are still checked" {
  expect added("""
    ready = False
    def play():
        if not ready: return
        lives, score, shots = 3, 0, []
        while True:
            lives -= 1
            score += 1
            shots.append(1)
            if ask():  # restart
                score = 0
    """)
      .sorted()
    == ["still lives", "still shots"]
}

test "a local of an inner loop starts as that first sees it" {
  source = """
    def play():
        games = 0
        while True:
            games += 1
            lives = 3
            while lives:
                lives -= 1
                if ask():  # restart
                    games = 0
    """
  expect added(source) == ["lives = 3"]
  expect added("{source}\n                break") == []
}

test "locals aren't state in a for, or in a while that the block always leaves" {
  (header, ending) =
    each(("for _ in ask()", "pass"), ("while True", "return"), ("while True", "break"))
  expect leftovers("""
    def play():
        lives = 3
        {header}:
            lives -= 1
            if ask():  # restart
                {ending}
    """)
    == []
}

test "a local's fields start as the loop first sees them, though a later call gives them others" {
  expect leftovers("""
    best = 0
    class Banner:
        def __init__(self, text): self.text = text
    def play():
        global best
        banner = Banner(best)
        while ask():
            best += 1
            print(banner.text)
            if ask(): pass  # restart
    while True: play()
    """)
    == ["best"]
}

test "a line may use what the function imports for itself" {
  expect added("""
    def play():
        import random
        x = random.random()
        while True:
            x += 1
            if ask():  # restart
                print()
    """)
    == ["x = random.random()"]
}

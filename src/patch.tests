import ./samples { added, patch_for }

test "a line comes after the values that it depends on" {
  expect added("""
    delay = None
    level = 1
    speed = level * 2
    delay = 100 // speed
    lives = 3
    bonus = lives + 1
    def play():
        global delay, level, speed, lives, bonus
        delay = speed = level = lives = bonus = ask()
    def restart():
        global lives
        lives = 3
    """)
    == [
      "global lives, level, speed, delay, bonus",
      "level = 1",
      "speed = level * 2",
      "delay = 100 // speed",
      "bonus = lives + 1",
    ]
}

test "a value isn't made from something that has moved on since" {
  expect added("""
    level = 1
    speed = level * 2
    level = 5
    def play():
        global speed
        speed += 1
    def restart(): pass
    """)
    == ["def restart():", "global speed", "pass", "speed = 2"]
}

test "each way out of the restart gets the lines that it lacks" {
  expect patch_for("""
    score, lives = 0, 3
    ammo = 6
    def play():
        global ammo, lives
        ammo = lives = 0
    def restart():
        global ammo
        if ask():
            return
        ammo = 6
        play()
    """).text
    .ends_with("""
      def restart():
          global ammo, score, lives
          if ask():
              score, lives = 0, 3
              ammo = 6
              return
          ammo = 6
          score, lives = 0, 3
          play()

      """)
}

test "a template is restored before what's copied from it" {
  patch = patch_for("""
    WAVE = [\{"hp": 3}]
    enemies = list(WAVE)
    def play():
        for enemy in enemies: enemy["hp"] -= 1
    def restart():
        global enemies
        enemies = list(WAVE)
    """)
  expect patch.remaining.is_empty()
  expect patch.text.ends_with("    WAVE = [\{\"hp\": 3}]\n    enemies = list(WAVE)\n")
}

test "class attributes, defaults and fields" {
  expect added("""
    class Bat:
        count = 0
        def __init__(self, trail=[]):
            Bat.count += 1
            self.x = 8 * 10
            self.trail = trail
    bats = [Bat(), Bat()]
    boss = Bat()
    def play():
        bats.append(Bat())
        boss.x += 1
        boss.trail.append(1)
    def restart():
        pass
    """)
    == [
      "global bats",
      "Bat.__init__.__defaults__[0].clear()",
      "bats = [Bat(), Bat()]",
      "boss.x = 8 * 10",
      "Bat.count = 3",
    ]
}

test "what persists is never reset, even if that leaves work to do by hand" {
  expect added("""
    score = best = 0
    best = 0  # persist
    class Player:
        def __init__(self):
            self.hp = 3
            self.coins = 0  # persist
    team = [Player()]
    x, wins = 0, 0
    def play():
        global score, best, x, wins
        score = best = x = wins = team[0].hp = team[0].coins = ask()
    def restart():
        global wins
        wins += 1  # persist
    """)
    == ["global wins, score, x", "score = 0", "x = 0", "still team"]
}

test "the restart's own lines are made to work where they can be" {
  patch = patch_for("""
    class Bat:
        count = 0
        def __init__(self):
            Bat.count += 1
            self.number = Bat.count
    score = 0
    bats = []
    walls = ["edge"]
    def play():
        global score
        score += 1
        bats.append(Bat())
        walls.pop()
    def restart():
        score = 0
        for _ in range(3):
            bats.append(Bat())
    restart()
    """)
  expect patch.text.contains("""
    def restart():
        global score, bats, walls
        score = 0
        Bat.count = 0
        bats = []
        for _ in range(3):
            bats.append(Bat())
        walls = ["edge"]
    restart()
    """)
}

test "a dataclass has the constructor that Python would give it" {
  expect added("""
    from dataclasses import dataclass, field
    @dataclass
    class Actor:
        name: str
        hp: int = 3
    @dataclass(eq=False)
    class Hero(Actor):
        bag: list = field(default_factory=list)
        best: int = field(default=0)  # persist
    hero = Hero("Ann", hp=5)
    def play():
        hero.hp = hero.best = ask()
        hero.bag.append("key")
    def restart():
        pass
    """)
    == ["hero.hp = 5", "hero.bag = []"]
}

test "a sprite is reset in place, since its groups still hold it" {
  expect added("""
    import pygame
    class Ship(pygame.sprite.Sprite):
        def __init__(self):
            self.rect = pygame.Rect(0, 0, 8, 8)
            self.rect.centerx = 50
            self.rect.bottom = 90
    ship = Ship()
    sprites, rocks = pygame.sprite.Group(ship), None
    rocks = pygame.sprite.Group()
    def play():
        ship.rect.x += 1
        rocks.add(Ship())
    def restart():
        rocks.add(Ship())
    restart()
    """)
    == [
      "global rocks",
      "rocks = pygame.sprite.Group()",
      "ship.rect = pygame.Rect(0, 0, 8, 8)",
      "ship.rect.centerx = 50",
      "ship.rect.bottom = 90",
    ]
}

test "a file is opened again before it's read again" {
  expect added("""
    import json
    walls = []
    with open("walls.txt") as f:
        for line in f: walls.append(line)
    g = open("rooms.json")
    rooms = json.load(g)
    def play():
        walls.pop()
        rooms.pop()
    def restart():
        pass
    """)
    == [
      "global walls, f",
      "walls = []",
      `with open("walls.txt") as f:`,
      "for line in f: walls.append(line)",
      "still rooms",
    ]
}

test "a line doesn't use what the startup only defines after it has called the restart" {
  expect added("""
    def play():
        global speed, level, delay
        speed = level = delay = stats["hp"] = ask()
    def restart():
        pass
    restart()
    BASE = 2
    speed = BASE * 2
    level = 1
    delay = level + 1
    stats = \{"hp": 3}
    """)
    == [
      "global speed, level, delay",
      "speed = 4",
      "level = 1",
      "delay = level + 1",
      `still stats["hp"]`,
    ]
}

test "a value that's written out keeps its kind" {
  expect added("""
    from collections import deque
    START = [(5, 5), (4, 5)]
    snake = deque(START)
    def play(): snake.appendleft((6, 5))
    def restart():
        START.reverse()
    """)
    == ["global snake", "snake = deque([(5, 5), (4, 5)])"]
}

test "a container's class is named as the restart can name it" {
  game = """
    from collections import defaultdict as Bag
    START = \{"potion": 2}
    bag = Bag(int, START)
    def play(): bag["gold"] += 1
    """
  restart = "def restart():\n    START.clear()"
  expect added("{game}\n{restart}") == ["global bag", `bag = Bag(int, {"potion": 2})`]
  expect added("import world\nfrom world import START, play\n{restart}\n--- world.py\n{game}")
    == ["import collections", `world.bag = collections.defaultdict(int, {"potion": 2})`]
}

test "what the play loop holds is restored in place, or else by hand" {
  expect added("""
    import pygame
    from collections import deque
    trail, ball = deque(maxlen=5), pygame.Rect(0, 0, 8, 8)
    score, walls = 0, [1]
    rows = [[0], [0]]
    bats = []
    def play(trail, ball, top, ends, flock):
        global score
        while True:
            for each in trail, top, ends, flock: each.append(1)
            score = ball.x = ask()
            restart()
    def restart():
        bats = []
    play(trail, ball, rows[0], walls, bats)
    """)
    == [
      "global score",
      "trail.clear()",
      "score = 0",
      "walls[:] = [1]",
      `globals()["bats"].clear()`,
      "still ball",
      "still rows",
    ]
}

test "a list that the restart is given is refilled as the setup filled it" {
  expect added("""
    class Bat: pass
    def wave(): return [Bat()]
    def restart(bats, rats, trail): pass
    def play():
        size = 2
        flock = wave()
        rats = []
        for n in range(size): rats.append(Bat())
        trail, unused = [(0, 0)], []
        while True:
            for each in flock, rats, trail: each.pop()
            restart(flock, rats, trail)
    """)
    == [
      "def restart(bats, rats, trail):",
      "pass",
      "bats.clear()",
      "bats.extend(wave())",
      "rats.clear()",
      "for n in range(2): rats.append(Bat())",
      "trail[:] = [(0, 0)]",
    ]
}

test "an argument is reset before the restart gives its name to a new object" {
  expect patch_for("""
    def restart(snake, stats):
        print(snake)
        snake, stats = [5], \{"hp": 3}
    def play():
        snake, stats = None, \{"hp": 3}
        snake = [5]
        while True:
            stats["hp"] = snake.pop()
            restart(snake, stats)
    """).text
      .lines()[1..5]
      .map(line => line.trim())
    == ["print(snake)", `stats["hp"] = 3`, "snake[:] = [5]", `snake, stats = [5], {"hp": 3}`]
}

test "a missing `global` isn't added if the restart's own line would then reset what persists" {
  expect added("""
    state = \{
        "best": [],  # persist
        "lives": 3,
    }
    def play(): state["key"] = 1
    def restart():
        state = \{"best": [], "lives": 3}
    """)
    == ["still state"]
}

test "a list isn't emptied by a line that would also reset what persists" {
  expect added("""
    scores = []  # persist
    def no_shots():
        scores.clear()
        return []
    shots = no_shots()
    shots.append(0)
    def play(): shots.append(1)
    def restart():
        shots.append(0)
    """)
    == ["global shots", "shots = [0]"]
}

test "a dictionary isn't made anew if play adds an entry that persists" {
  expect added("""
    state = \{"lives": 3}
    def play():
        state["key"] = 1
        state["best"] = [1]  # persist
    def restart(): pass
    """)
    == ["still state"]
}

test "a list isn't made anew if that would drop an object with a field that persists" {
  source = """
    class Player:
        def __init__(self):
            self.scores = []  # persist
    FIRST
    def play(): players.append(1)
    def restart():
        pass
    """
  expect added(source.replace("FIRST", "players = [Player()]\nhero = players[0]"))
    == ["global players", "players = [hero]"]
  expect added(source.replace("FIRST", "hero = Player()\nplayers = [hero]"))
    == ["global players", "players = [hero]"]
}

test "a turtle is reset in place, since a new one would have lost its shape" {
  expect added("""
    head = turtle.Turtle()
    head.shape("square")
    head.direction = "stop"
    label = tkinter.Label(root, text="0")
    label.pack()
    def play():
        head.direction = "up"
        label["text"] = "1"
    def restart():
        head.goto(0, 0)
    """)
    == [`head.direction = "stop"`, "still label"]
}

test "a frozen dataclass's field isn't assigned" {
  expect added("""
    @dataclass(frozen=True)
    class Level:
        coins: list
    level = Level([1])
    def play(): level.coins.pop()
    def restart():
        pass
    """)
    == ["level.coins[:] = [1]"]
}

test "a line doesn't call a built-in function that the restart hides" {
  expect added("""
    deck = list(range(3))
    def play(): deck.pop()
    def restart():
        list = ask()
    """)
    == ["global deck", "deck = [0, 1, 2]"]
}

test "an object whose list a helper filled is made again with that helper" {
  expect added("""
    class Actor:
        def __init__(self): self.bag = []
    def grow(items): items.append(1)
    hero = Actor()
    grow(hero.bag)
    def play():
        global hero
        hero = Actor()
    def restart():
        pass
    """)
    == ["global hero", "hero = Actor()", "grow(hero.bag)"]
}

test "a property that's made by a call is followed" {
  expect added("""
    class Hero:
        def __init__(self): self._hp = 3
        def get_hp(self): return self._hp
        def set_hp(self, hp): self._hp = hp
        hp = property(get_hp, set_hp)
    hero = Hero()
    def play(): hero.hp -= 1
    def restart():
        pass
    """)
    == ["hero._hp = 3"]
}

fn game_loading(top: Str, play: Str) -> Text {
  """
    from functools import cache, cached_property
    {top}
    def load(n): return [n]
    class Level:
        @cached_property
        def coins(self): return [1, 2]
    level, foes = Level(), []
    def play():
        {play}
    def restart():
        pass
    """
}

test "a cached result is dropped, before what's made from it is made again" {
  expect added(game_loading("@cache", "level.coins.pop()")) == [`level.__dict__.pop("coins", None)`]
  expect added(game_loading("@cache", "load(ask()).pop()") + "\nfoes = load(1)")
    == ["global foes", "load.cache_clear()", "foes = load(1)"]
}

test "a cache isn't cleared where that wouldn't work" {
  expect added(game_loading("@timed\n@cache", "load(1).pop()")) == ["still load"]
  expect added(game_loading("@cache", "load(1).pop()") + "\nload(1).append(2)") == ["still load"]
}

test "a cached result that play's loop still holds isn't dropped" {
  loop_lines = "\n    while True:\n        held.pop()\n        if ask(): restart()"
  expect added(game_loading("@cache", "held = level.coins{loop_lines}"))
    == ["level.coins[:] = [1, 2]"]
  expect added(game_loading("@cache", "held = load(1){loop_lines}; load(1)")) == ["still load"]
}

test "a list is emptied after the code that goes through it, and before what adds to it" {
  expect patch_for("""
    bricks = []
    def play(): bricks.pop()
    def restart():
        global bricks
        for brick in list(bricks):
            if canvas.coords(brick): canvas.delete(brick); bricks.remove(brick)
        for n in range(3): bricks.append(canvas.create_oval(n))
    restart()
    """).text
    .contains("bricks.remove(brick)\n    bricks = []\n    for n in range(3)")
}

test "a list that's only added to, shuffled or topped up is still emptied first" {
  filling = each("deck.append(1)\n    random.shuffle(deck)", "while len(deck) < 3: deck.append(1)")
  top = "deck = []\ndef play(): deck.pop()\ndef restart():\n    global deck\n"
  rest = "    {filling}\n    print('Go')\nrestart()\n"
  expect patch_for(top + rest).text == "{top}    deck = []\n{rest}"
}

test "a missing `global` isn't added if a function would then save the new score" {
  game = """
    score = 0
    best = 0  # persist
    def play():
        global score
        score += 1
    def save():
        global best
        best = SAVED
    def restart():
        score = 0
        save()
    """
  expect added(game.replace("SAVED", "max(best, score)")) == [`globals()["score"] = 0`]
  expect added(game.replace("SAVED", "best + 1; print(score)")) == ["global score"]
}

test "the game that a saved round leads back to is still reset in place" {
  saving = each("self.run", "vars(self.run)")
  expect added("""
    class Run:
        def __init__(self, game): self.game, self.score = game, 0
    class Game:
        def __init__(self):
            self.history = []  # persist
            self.run = Run(self)
            self.lives = 3
        def restart(self):
            self.history.append({saving})
        def play(self):
            self.run.score += 1
            self.lives -= 1
    Game().play()
    """)
    == ["self.run = Run(self)", "self.lives = 3"]
}

test "a saved object isn't made anew if play's loop holds it, or the restart counts in it" {
  game = """
    stats = \{"score": 0, "rounds": 0}
    history = []  # persist
    def play(held):
        while True:
            CHANGED["score"] += 1
            restart()
    def restart():
        history.append(stats)
    """
  expect added(game.replace("CHANGED", "held") + "\nplay(stats)") == [`still stats["score"]`]
  expect added(game.replace("CHANGED", "stats") + "\n    stats['rounds'] = ask()")
    == [`still stats["score"]`]
}

test "a wrong value isn't mended before a `return` has saved it" {
  expect added("""
    lives = 3
    log = []  # persist
    def play():
        global lives
        lives -= 1
    def save(): log.append(lives)
    def restart():
        global lives
        lives = 5
        return save()
    """)
    == ["still lives"]
}

test "no line goes above a `return` whose helper or handler needs the last round's score" {
  (body, lines): (Str, List<Text>) = each(
    ("return summary()", ["still score"]),
    (
      "try:\n      return int(ask())\n    except ValueError: print(score)",
      ["score = 0", "still score"],
    ),
    ("try:\n      return\n    except ValueError: print(score)", ["score = 0", "score = 0"]),
  )
  expect added("""
    score = 0
    def play():
        global score
        score += 1
    def summary(): return score * 2
    def restart():
        global score
        {body}
    """)
    == lines
}

test "a generator is made anew without what the startup later did to its argument" {
  expect added("""
    foes = []
    def spawn(crowd): yield crowd.append(1)
    script = spawn(foes)
    foes.append(9)
    def play(): print(next(script), foes)
    def restart():
        foes[:] = [9]
    """)
    == ["global script", "script = spawn(foes)"]
}

test "a generator is made anew from what persists, unless only it has that" {
  (argument, lines) =
    each(("scores", "global banner; banner = scroll(scores)"), ("Stats()", "still banner"))
  expect added("""
    scores = []  # persist
    class Stats:
        def __init__(self): self.best = 0  # persist
    def scroll(table): yield 1
    banner = scroll({argument})
    def play(): scores.append(next(banner))
    def restart():
        pass
    """)
      .join("; ")
    == lines
}

import ./samples { findings_of, labels, reasons }

fn templates(source: Str) -> List<(Text, List<Text>)> {
  findings_of(source).leftovers
    .filter(leftover => leftover.is_template)
    .map(leftover => (copy leftover.place.label, copy leftover.aliases))
}

test "each leftover has its reason" {
  expect reasons("""
    enemies, score, lives, level, speed, ammo, coins, wave = [], 0, 3, 1, 2, 6, 0, []
    def play():
        global score, lives, level, speed, ammo, coins, last_hit
        enemies.append(1)
        wave.pop()
        score = lives = level = speed = ammo = coins = last_hit = ask()
    def restart():
        global lives, speed, ammo, coins
        score = 0
        lives = 5
        speed = level * 2
        wave.append(1)
        ammo = 6
        if ask(): return
        coins = 0
    """)
    == [
      ("enemies", :forgotten),
      ("score", :local_instead(9)),
      ("lives", :wrong_value("5")),
      ("level", :forgotten),
      ("speed", :built_from("level")),
      ("coins", :some_paths([14])),
      ("wave", :incomplete),
      ("last_hit", :no_start),
    ]
}

fn game_with_template(first: Str, again: Str, change: Str) -> Text {
  """
    import copy
    WAVE = [\{"hp": 3}]
    enemies = {first}
    def play():
        {change}
    def restart():
        global enemies
        enemies = {again}
    """
}

test "a template is spotted when play alters it through another name" {
  hurt = `for enemy in enemies: enemy["hp"] -= 1`
  altered: List<(Text, List<Text>)> = [("WAVE", ["enemies"])]
  expect templates(game_with_template("WAVE", "WAVE", "enemies.pop()")) == altered
  expect templates(game_with_template("WAVE[:]", "list(WAVE)", hurt)) == altered
  expect reasons(game_with_template("WAVE", "WAVE[:]", hurt))
    == [("WAVE", :forgotten), ("enemies", :built_from("WAVE"))]

  // Only the round after a restart alters this one.
  expect templates(game_with_template("copy.deepcopy(WAVE)", "WAVE", hurt)) == altered
}

test "a copy that's deep enough leaves nothing over" {
  hurt = `for enemy in enemies: enemy["hp"] -= 1`
  expect reasons(game_with_template("WAVE[:]", "list(WAVE)", "enemies.pop()")) == []
  expect reasons(game_with_template("copy.deepcopy(WAVE)", "[dict(e) for e in WAVE]", hurt)) == []
}

test "a template's field is spotted too" {
  expect templates("""
    START = \{"hp": 3}
    stats = START
    def play(): stats["hp"] -= 1
    def restart():
        global stats
        stats = START
    """)
    == [(`START["hp"]`, ["stats"])]
}

test "a name that was imported keeps the old list" {
  expect reasons("""
    import world
    from world import enemies
    def play(): enemies.append(1)
    def restart(): world.enemies = []
    --- world.py
    enemies = []
    """)
    == [("enemies", :forgotten)]
}

test "what only the restart changes isn't a leftover" {
  found =
    findings_of("rounds = 1\ndef play(): pass\ndef restart():\n  global rounds\n  rounds += 1")
  expect found.leftovers.is_empty()
    and found.changed_by_restart.map(place => copy place.label) == ["rounds"]
}

test "a rectangle's position is the same state, whichever name sets it" {
  expect labels(findings_of("""
    import pygame
    SPAWN = pygame.Vector2(5, 5)
    ball, paddle, position = pygame.Rect(90, 40, 20, 20), pygame.Rect((0, 0), (8, 8)), SPAWN
    ship = pygame.image.load("ship.png").get_rect(midbottom=(50, 99))
    def play():
        global position
        ball.move_ip(1, 1)
        paddle.right = paddle.top = ship.x = ask()
        position += (1, 0)
        screen.blit(image, ship)
    def restart():
        ball.center = 100, 50
        paddle.x = 0
        ship.midbottom = 50, 99
    """))
    == "SPAWN paddle position"
}

fn game_with_sprites(restart: Str) -> Text {
  """
    import pygame
    everything, bats = pygame.sprite.Group(), pygame.sprite.Group()
    kills = 0
    class Bat(pygame.sprite.Sprite):
        def __init__(self): super().__init__(everything, bats)
        def update(self):
            global kills
            kills += 1
            self.kill()
    def play():
        Bat()
        everything.update()
    def restart():
        {restart}
    """
}

test "sprites join and leave their groups" {
  expect labels(findings_of(game_with_sprites("pass"))) == "everything bats kills"
  expect labels(findings_of(game_with_sprites("bats.empty()"))) == "everything kills"
  expect labels(findings_of(game_with_sprites("for sprite in everything: sprite.kill()")))
    == "kills"
}

test "a loop that only removes items empties the list" {
  expect labels(findings_of("""
    a, b, c = [], [], []
    def play():
        for each in a, b, c: each.append(1)
    def restart():
        while a: a.pop()
        for item in b[:]: b.remove(item)
        for item in c: c.remove(item)  # This one skips every other item.
    """))
    == "c"
}

test "menus that all lead to each other are traced quickly" {
  var source: Text =
    "score = 0\ndef play():\n  global score\n  score += 1\ndef restart(): screen0()\n"
  for screen in 0..12 {
    source.add("def screen{screen}():\n  while True:\n    if back(): return\n")
    for other in 0..12 { source.add("    if button(): screen{other}()\n") }
  }

  expect labels(findings_of(source + "screen0()\nplay()")) == "score"
}

test "two lambdas with the same code are the same value" {
  expect labels(findings_of("""
    move = aim = lambda x: x + 1
    def play():
        global move, aim
        move = aim = None
    def restart():
        global move, aim
        move, aim = lambda x: x + 1, lambda x: x + 2
    """))
    == "aim"
}

test "a change deep inside a library's object is seen, however many parts it has" {
  expect labels(findings_of("""
    import json
    level, untouched = json.load(file), json.load(file)
    def play():
        level["rooms"][0].bats.pop()
        node, part = untouched, library
        while node:
            node = node.a or node.b or node.c or node.d or node.e or node.f or node.g or node.h
            part = part.a or part.b or part.c or part.d or part.e or part.f or part.g or part.h
    def restart(): pass
    """))
    == "level"
}

test "a template that only reaches play after several restarts is spotted" {
  expect labels(findings_of("""
    WAVE, next_wave, enemies = [1], [1], [1]
    def play(): enemies.pop()
    def restart():
        global enemies, next_wave
        enemies, next_wave = next_wave, WAVE
    """))
    == "WAVE next_wave enemies"
}

test "a field is compared even if play only replaces the object that has it" {
  expect reasons("""
    class Hero:
        def __init__(self, hp): self.hp = hp
    hero = Hero(2)
    def play():
        global hero
        hero = Hero(9)
    def restart():
        global hero
        hero = Hero(3)
    """)
    == [("hero.hp", :wrong_value("3"))]
}

test "a list that grows with every round doesn't keep the rounds going" {
  expect labels(findings_of("""
    xs = ys = [0, 1]
    def play():
        global xs
        ys[:] = [9]
        xs = xs + [5]
    def restart(): ys[:] = xs
    """))
    == "xs ys"
}

test "a template's list is spotted when a shallow copy has it under the same key" {
  expect templates("""
    START = \{"bag": []}
    hero = dict(START)
    def play(): hero["bag"].append(1)
    def restart(): pass
    """)
    == [(`START["bag"]`, [`hero["bag"]`])]
}

test "rounds go on while the restart keeps changing which names share a list" {
  expect labels(findings_of("""
    front = back = log = []
    def play(): log.append(3)
    def restart():
        global front, back
        back[:] = front
        back = front
        front.clear()
        front = []
    """))
    == "log"
}

test "a list doesn't pass for a group of sprites" {
  expect reasons(
    game_with_sprites("global bats, kills; everything.empty(); bats, kills = [], 0")
  )[0] == ("bats", :wrong_value("[]"))
}

test "a list isn't said to be made from another that it only shares" {
  expect reasons("""
    xs = ys = [1, 2]
    def play(): xs.append(7)
    def restart():
        global ys
        if ask(): xs.append(1)
        else: ys = {each("[4]", "ys + [1]")}
    """)
    == [("xs", :incomplete), ("ys", :incomplete)]
}

test "nor is it if the restart only may have replaced it" {
  expect reasons("""
    xs = ys = [1, 2]
    def play(): xs.append(7)
    def restart():
        global ys
        try: ys = load()
        except OSError: pass
        while ask(): ys = [4]
        xs.append(1)
    """)
    == [("xs", :incomplete), ("ys", :incomplete)]
}

test "what play is given isn't a template" {
  expect templates("foes = []\ndef play(it): it.append(1)\ndef restart(): pass\nplay(foes)") == []
}

test "extendleft changes a deque" {
  expect reasons("snake = deque([1])\ndef play(): snake.extendleft([2])\ndef restart(): pass")
    == [("snake", :forgotten)]
}

fn pygame_left(start: Str, change: Str, restart: Str) -> Text {
  labels(findings_of("""
    import pygame
    class Bat(pygame.sprite.Sprite): x = 0
    it = pygame.{start}
    def play(): {change}
    def restart(): {restart}
    """))
}

test "a rectangle's size is part of its value, whichever way it's set" {
  rect = "Rect(1, 2, 8, 6)"
  for change in ["it.inflate_ip(2, 2)", "it.update(0, 0, 1, 1)", "it.w = 1", "it[3] = 1"] {
    expect pygame_left(rect, change, "it.topleft = 1, 2") == "it"
    expect pygame_left(rect, change, "it.topleft = 1, 2; it.size = 8, 6") == ""
    expect pygame_left(rect, change, "it.update(1, 2, 8, 6)") == ""
  }
}

test "a vector's sum is a vector" {
  expect pygame_left("Vector2(1, 2) + (2, 2)", "it.x += 1", "it.y = 4") == "it"
  expect pygame_left("Vector2(1, 2) + (2, 2)", "it.x += 1", "it.update(3, 4)") == ""
}

test "a GroupSingle's sprite is checked" {
  group = "sprite.GroupSingle(Bat())"
  expect pygame_left(group, "it.sprite.x += 1", "pass") == "it"
  expect pygame_left(group, "it.sprite.x += 1", "it.sprite.x = 0") == ""
  expect pygame_left(group, "it.sprite.x += 1", "it.add(Bat())") == ""
}

test "a name that a module only passes on is checked, if play uses it from there" {
  expect labels(findings_of("""
    import settings
    def play(): settings.lives -= 1
    def restart(): pass
    --- settings.py
    from defaults import lives
    --- defaults.py
    lives = 3
    """))
    == "settings.lives"
}

fn is_certain(start: Str, change: Str, restart: Str) -> Bool {
  findings_of("""
    xs = {start}
    def play():
        global xs
        {change}
    def restart():
        global xs
        {restart.replace("\n", "\n    ")}
    """).leftovers[0].is_certain
}

test "adding to what play left can't restore it, but taking from it may" {
  expect is_certain("[1]", "xs.append(2)", "xs.append(1)")
  expect is_certain("[1]", "xs.append(2)", "for _ in wave(): xs.append(1)")
  expect not is_certain("[1]", "xs.append(2)", "del xs[1:]")
  expect not is_certain("[1]", "xs.pop()", "while len(xs) < 1: xs.append(1)")
  expect not is_certain("deque([1], 1)", "xs.append(2)", "xs.append(1)")
  expect not is_certain("box.move(1, 1)", "xs.x += 1", "xs.topleft = 1, 1")
  expect not is_certain("[]", "xs = load()", "xs.clear()")
  expect not is_certain("[]", "xs.append(2)", "if ask(): xs.clear()\nelse: xs = []")
}

test "a sprite joins its groups when it calls Sprite.__init__ by name" {
  expect reasons("""
    import pygame
    mobs = pygame.sprite.Group()
    class Mob(pygame.sprite.Sprite):
        def __init__(self): pygame.sprite.Sprite.__init__(self, mobs)
    def play(): Mob()
    def restart(): pass
    """)
    == [("mobs", :forgotten)]
}

test "a group of my own class is a group" {
  (restart, left) = each(("pass", "mobs"), ("mobs.empty()", ""))
  expect labels(findings_of("""
    import pygame
    class Camera(pygame.sprite.Group): pass
    class Mob(pygame.sprite.Sprite): pass
    mobs = Camera()
    def play(): {each("mobs.add(Mob())", "Mob(mobs)")}
    def restart(): {restart}
    """))
    == left
}

test "a template is spotted through a library's record" {
  making = each("SimpleNamespace(foes=WAVE)", "Level(WAVE)", "replace(FIRST)")
  expect labels(findings_of("""
    from collections import namedtuple
    from dataclasses import dataclass, replace
    from types import SimpleNamespace
    Level = namedtuple("Level", "foes")
    @dataclass
    class Stage:
        foes: list
    WAVE = [1]
    FIRST = Stage(WAVE)
    level = {making}
    def play(): level.foes.pop()
    def restart():
        global level
        level = {making}
    """))
    .starts_with("WAVE")
}

test "a NamedTuple with other numbers isn't the starting one" {
  expect labels(findings_of("""
    class Point(typing.NamedTuple):
        x: int
    head = Point(1)
    def play():
        global head
        head = Point(head.x + 1)
    def restart():
        global head
        head = Point(5)
    """))
    == "head"
}

test "a change is seen when it goes through Python's library" {
  (start, change) = each(
    (`"a b".split()`, "state.clear()"),
    ("json.load(file)", `state["coins"].clear()`),
    ("[1, 2]", "random.Random(1).shuffle(state)"),
    ("Foe()", "min(state, Foe(), key=distance).hp -= 1"),
    ("[]\nspawn = functools.partial(add, state)", "spawn()"),
    ("[1]", "assert state.pop()"),
    ("numpy.random.randint(0, 2, (9, 9))", "state[1, 1] = 1"),
  )

  expect labels(findings_of("""
    import functools, json, numpy, random
    class Foe: hp = 3
    def add(foes): foes.append(1)
    state = {start}
    def play(): {change}
    def restart(): pass
    """))
    .starts_with("state")
}

test "a value isn't restored by lines that only look like the startup's" {
  (start, restart) = each(
    ("[1, 2]; state.sort()", "state = [1, 2]; state.sort(reverse=True)"),
    ("[1, 2]; state.reverse()", "state = [2, 1]; state.reverse()"),
    ("[1, 2][::2]", "state = [2, 1][::2]"),
    ("Actor(x=1, y=2)", "state = Actor(y=1, x=2)"),
    ("0", "with suppress(OSError): save(); state = 0"),
  )

  expect labels(findings_of("""
    state = {start}
    def play():
        global state
        state = None
    def restart():
        global state
        {restart}
    """))
    == "state"
}

test "a sprite's own kill may leave it in its groups" {
  (body, left) = each(("self.dying = True", "mobs"), ("super().kill()", ""))
  expect labels(findings_of("""
    import pygame
    class Mob(pygame.sprite.Sprite):
        def kill(self): {body}
    mobs = pygame.sprite.Group()
    def play(): mobs.add(Mob())
    def restart():
        for mob in mobs: mob.kill()
    """))
    == left
}

test "a change is seen when Python reaches the state by a hook" {
  (start, change, left) = each(
    (
      "class One:\n  def __new__(cls): return state\nstate = object.__new__(One)\nstate.hp = 3",
      "One().hp -= 1",
      "state.hp",
    ),
    (
      "state = []\nclass Proxy:\n  def __getattr__(self, name): return state",
      "Proxy().foes.append(1)",
      "state",
    ),
    ("@functools.lru_cache\ndef load(): return [1]\nstate = load()", "load().pop()", "load state"),
  )

  expect labels(findings_of("{start}\ndef play(): {change}\ndef restart(): pass")) == left
}

test "a singleton isn't changed by calling its class" {
  expect labels(findings_of("""
    class Board:
        def __new__(cls, name): return board
    board = object.__new__(Board)
    def play(): Board("main")
    def restart(): pass
    """))
    == ""
}

test "what play does to an enum member's value is left over" {
  expect reasons("""
    class Gun(enum.Enum):
        PISTOL = \{"ammo": 6}
        RIFLE = \{"ammo": 30}
    def play(): Gun.PISTOL.value["ammo"] -= 1
    def restart(): pass
    """)
    == [(`Gun.PISTOL.value["ammo"]`, :forgotten)]
}

test "what play does through a caught exception is left over" {
  expect reasons("""
    class Hit(Exception):
        def __init__(self, foe): self.foe = foe
    boss = \{"hp": 3}
    def play():
        try: raise Hit(boss)
        except Hit as hit: hit.foe["hp"] -= 1
    def restart(): pass
    """)
    == [(`boss["hp"]`, :forgotten)]
}

test "a loop over a copy empties it if each item takes itself out" {
  (start, adding, taking) =
    each(("[]", "append", "foe.destroy()"), ("pygame.sprite.Group()", "add", "foe.kill()"))
  game = """
    class Foe(pygame.sprite.Sprite):
        def destroy(self): foes.remove(self)
    foes = {start}
    def play(): foes.{adding}(Foe())
    def restart():
        for foe in list(foes):
            print(foe)
            TAKING
    """
  expect labels(findings_of(game.replace("TAKING", taking))) == ""
  expect labels(findings_of(game.replace("TAKING", "if ask(): {taking}"))) == "foes"
  expect labels(findings_of(game.replace("TAKING", "{taking}; foes.{adding}(Foe())"))) == "foes"
}

test "a loop doesn't empty a dictionary by dropping keys that may not be there" {
  (source, left) = each(("list(d)", ""), ("list(d.values())", "d"), ("range(len(d))", "d"))
  game = "d = \{}\ndef play(): d[ask()] = ask()\ndef restart():\n  for k in {source}: d.pop(k, 0)"
  expect labels(findings_of(game)) == left
}

test "the larger of two things that can be gone through is still one of them" {
  expect labels(findings_of("""
    class Foe:
        def __init__(self): self.hp = 3
        def __iter__(self): yield self.hp
    bat, rat = Foe(), Foe()
    target = max(bat, rat, key=sum)
    def play(): target.hp -= 1
    def restart(): pass
    """))
    == "bat.hp rat.hp"
}

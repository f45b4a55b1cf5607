import /src/samples { added, leftovers }

// A game whose `fire` changes `shots`, with some lines of startup above its loop.
fn with_startup(lines: Str) -> Text {
  """
    import collections, curses, dataclasses, functools, heapq, queue, random, re, tkinter, types
    from turtle import *
    shots = []
    walls = []
    def fire(*args): shots.append(1)
    def restart(): pass
    wn = Screen()
    {lines}
    while True:  # play
        if input(): restart()
    """
}

test "a function is a handler wherever the startup gives it to a library" {
  binding = each(
    "onkey(fire, 'a')",
    "wn.canvas.master.bind('a', func=fire)",
    "tkinter.Button(**\{'command': fire})",
    "wn.on('a')(fire)",
    "for key, action in \{'a': fire}.items(): wn.onkey(action, key)",
    "if wn.has_keys(): wn.onkey(fire, 'a')",
    "def bind(f): wn.onkey(lambda: f(), 'a')\nbind(fire)",
    "def bound(f): wn.onkey(f, 'a')\n@bound\ndef shoot(): fire()",
    "wn.onkey(lambda: wn.onkey(fire, 'b'), 'a')",
    "class App(tkinter.Tk):\n  def __init__(self): self.bind('a', fire)\nApp()",
    "class B(tkinter.Button):\n  def __init__(self): super().__init__(command=fire)\nB()",
    "class Gun:\n  @classmethod\n  def shoot(cls): fire()\nwn.onkey(Gun.shoot, 'a')",
  )
  expect added(with_startup(binding)).has("shots = []")
}

test "a function that no library will call later isn't a handler" {
  use = each(
    "actions = [fire]; actions.append(fire); print(fire, len(actions), callable(fire))",
    "sorted([], key=fire); [].sort(key=fire); wn.shapes().sort(key=fire); max([1], key=fire)",
    "functools.reduce(fire, []); heapq.nlargest(1, [], key=fire); re.compile('a').sub(fire, '')",
    "later = functools.partial(fire, 1); functools.wraps(fire)(fire); random.choice([fire])",
    "types.SimpleNamespace(f=fire); collections.namedtuple('A', 'f')(fire); dict(f=fire)",
    "dataclasses.field(default_factory=fire); queue.Queue().put(fire); curses.wrapper(fire)",
    "class Hand(list): pass\nHand().append(fire)",
    "class Keep:\n  def __call__(self, f): pass\nKeep()(fire)",
    "def never_called(): wn.onkey(fire, 'a')",
    "DEBUG = False\nif DEBUG: wn.onkey(fire, 'a')",
    "@wn.event\ndef on_key(): fire()",
  )
  expect leftovers(with_startup(use)) == []
}

test "a handler that's bound after the script's loop isn't play" {
  expect leftovers(with_startup("") + "\nwn.onkey(fire, 'a')") == []
}

test "a module may bind a handler" {
  expect leftovers("""
    import keys
    def play(): pass
    def restart(): pass
    --- keys.py
    held = []
    window.bind("a", lambda event: held.append(event))
    """)
    == ["keys.held"]
}

test "a method only changes the object that it's bound to" {
  expect leftovers(with_startup("""
    class Ship:
        def __init__(self): self.x = 0
        def move(self): self.x += 1
    mine, theirs = Ship(), Ship()
    wn.onkey(mine.move, "a")
    """))
    == ["mine.x"]
}

test "binding the restart doesn't make play of what it does" {
  expect leftovers("""
    rounds = 0
    def play(): pass
    def restart():
        global rounds
        rounds += 1
    window.onkey({each("restart", "lambda: restart()")}, "r")
    """)
    == []
}

test "a handler may change what play's loop holds" {
  expect leftovers("""
    shots = []
    def play(held):
        while True:
            print(held)
            if input(): restart()
    def restart():
        global shots
        shots = []
    window.onkey(lambda: shots.append(1), "a")
    play(shots)
    """)
    == ["shots"]
}

test "a handler may be wrapped, be among some items, or be assigned" {
  binding = each(
    "def add(xs, n): xs.append(n)\nwn.onkey(functools.partial(add, shots, n=1), 'a')",
    "wn.onkey(functools.partial(functools.partial(fire), 1), 'a')",
    "class Gun:\n  def __call__(self): fire()\nwn.onkey(Gun(), 'a')",
    "wn.hotkeys(\{'a': fire})",
    "menu = [('Fire', fire)]\nmenu.append(menu)\nwn.menu(menu)",
    "tkinter.Button()['command'] = fire",
    "class B(tkinter.Button): pass\nB()['command'] = fire",
    "wn.button.on_click = fire",
  )
  expect leftovers(with_startup(binding)) == ["shots"]
}

test "a function that the game only keeps somewhere isn't a handler" {
  use = each(
    "head = Turtle()\nhead.bonus = fire",
    "hooks = \{}\nhooks['on_hit'] = fire",
    "hooks = types.SimpleNamespace()\nhooks.on_hit = fire",
    "class Ship: pass\nship = Ship()\nship.on_hit = fire\nwn.draw(ship)",
  )
  expect leftovers(with_startup(use)) == []
}

test "a handler gets the objects that the library is to pass on, each in its place" {
  binding = each(
    "wn.after(16, move, shots, walls)",
    "wn.schedule_interval(timed, 0.1, shots, walls)",
    "wn.schedule(timed, shots, walls)",
    "wn.every(1).do(move, ys=walls, xs=shots)",
    "wn.Thread(target=move, args=(shots, walls))",
    "wn.Thread(target=move, kwargs=\{'xs': shots, 'ys': walls})",
    "wn.Timer(1, move, [shots, walls])",
    "wn.after(16, lambda *args: move(*args), shots, walls)",
    "wn.add_button(callback=lambda sender, xs: move(xs, walls), user_data=shots)",
    "tkinter.Button(wn, walls, command=lambda xs=shots: move(xs, walls))",
  )
  expect leftovers(with_startup("""
    def move(xs, ys): xs.append(len(ys))
    def timed(dt, xs, ys): move(xs, ys)
    {binding}
    """))
    == ["shots"]
}

test "a library may pass something for a function's default, but a lambda's keeps its value" {
  expect leftovers(with_startup("""
    last = None
    stats = \{"hp": 1, "best": 1}
    def press(event=None):
        global last
        last = event
    def bump(name): stats[name] += 1
    wn.bind("a", press)
    for name in ["hp"]: tkinter.Button(command=lambda name=name: bump(name))
    """))
    == ["last", `stats["hp"]`]
}

test "a restart that's bound keeps its defaults" {
  expect leftovers("""
    lives = 3
    def play():
        global lives
        lives -= 1
    def restart(start=3):
        global lives
        lives = start
    window.onkey(restart, "r")
    """)
    == []
}

test "an object that only a binding gives to play goes on to the restart" {
  binding = each("root.after(16, play, world)", "root.after(16, lambda: play(world))")
  expect leftovers("""
    world = \{"score": 0, "lives": 3}
    def play(state):
        state["score"] += 1
        state["lives"] -= 1
        if input(): restart(state)
    def restart(state): state["score"] = 0
    {binding}
    """)
    == [`state["lives"]`]
}

test "what a lambda keeps in a default is listed under the game's own name for it" {
  expect leftovers(with_startup("""
    class Ship:
        def __init__(self): self.hp = 3
        def hit(self): self.hp -= 1
    ships = [Ship(), Ship()]
    for ship in ships: tkinter.Button(command=lambda it=ship: it.hit())
    """))
    == ["ships"]
}

test "a lambda's default is listed if the restart leaves it with the last round's object" {
  expect leftovers("""
    board = []
    def play(): pass
    def restart():
        global board
        board = []
    window.onkey(lambda old=board: old.append(len(old)), "a")
    """)
    == ["<lambda>(old=)"]
}

test "what a handler was bound with is restored in place, so that the handler still reaches it" {
  binding = each(
    "wn.onkey(functools.partial(add, shots), 'a')",
    "wn.after(16, add, shots)",
    "wn.onkey(lambda xs=shots: add(xs), 'a')",
    "def bind(xs, ys): wn.onkey(lambda: add(xs), 'a')\nbind(shots, walls)",
  )
  game = with_startup("def add(xs): xs.append(1)\n{binding}\nwn.onkey(lambda: add(walls), 'b')")
  expect added(game) == ["def restart():", "global walls", "pass", "shots.clear()", "walls = []"]
}

test "a list of objects whose methods are bound isn't made anew" {
  expect added(with_startup("""
    class Ship:
        def __init__(self): self.hp = 3
        def hit(self): self.hp -= 1
    ships = [Ship(), Ship()]
    wn.onkey(ships[1].hit, "a")
    """))
    == ["still ships"]
}

test "a handler is found on any path that the script may take" {
  startup = each(
    "while True:\n  if input(): bind(shots)\n  else: break",
    "while True:\n  if input(): break\n  elif input(): bind(shots)",
    "while True:\n  bind(shots)\n  if input(): play()",
    "while True:\n  if input(): play()\n  elif input(): bind(shots)",
    "if input():\n  bind(shots)\n  window.mainloop()\n  exit()",
    "try: bind(shots)\nexcept OSError: pass",
  )
  expect leftovers("""
    shots = []
    class Gun:
        def __init__(self, magazine): self.magazine = magazine
        def fire(self): self.magazine.append(1)
    def bind(xs):
        gun = Gun(xs)
        window.onkey({each("gun.fire", "lambda: gun.fire()", "lambda it=xs: it.append(1)")}, "a")
    def play(): pass
    def restart(): pass
    {startup}
    """)
    == ["shots"]
}

test "a module that the startup doesn't import binds nothing" {
  expect leftovers("""
    DEBUG = False
    if DEBUG: import cheats
    def play(): pass
    def restart(): pass
    --- cheats.py
    used = []
    window.bind("a", lambda event: used.append(event))
    """)
    == []
}

import /src/entries
import /src/samples { game_of }

fn started(source: Str) -> Tracer {
  game = game_of(source)
  var tracer = Tracer.new(game, entries.find(game, ["play"], "restart"))
  tracer.start_up()
  tracer
}

// The lines at which play changes something that was there at the start.
fn lines_changed(source: Str) -> List<Int> {
  var tracer = started("{source}\ndef restart(): pass")
  tracer.play()
  Set.of(tracer.changes.map(change => Int(change.span.line))).into_list().sorted()
}

// Describes `x` after play has changed it, and a restart with this body has run.
fn x_after_restart(body: Str, rest: Str = "") -> Text {
  var tracer = started("""
    x, hard, SIZE = 0, False, 5
    def play():
        global x
        x += 1
    def restart():
        global x
        {body.replace("\n", "\n    ")}
    {rest}
    """)
  tracer.play()
  _ = tracer.restart()
  tracer.describe(tracer.memory.get(attribute(0, "x")))
}

// Starts the game, and describes its global `x`.
fn x_after(source: Str) -> Text {
  tracer = started("def play(): pass\ndef restart(): pass\n{source}")
  tracer.describe(tracer.memory.get(attribute(0, "x")))
}

test "constants, calls and closures are followed" {
  expect x_after("n = 1\nx = f'Level \{n}'") == `"Level 1"`
  expect x_after("W = 800\nx = W // 2\nx += 1") == "401"
  expect x_after("def f(a, b=2, *, c=3): return a * b + c\nx = f(5, c=1)") == "11"
  expect x_after("x = 1\ndef f(): x = 2\nf()") == "1"
  expect x_after("x = 1\ndef f():\n  global x\n  x = 2\nf()") == "2"
  expect x_after("def add(n): return lambda m: n + m\nx = add(2)(3)") == "5"
  expect x_after("def f(n): return f(n + 1)\nx = f(0)") == "f(3)"
}

test "a branch that can't be decided is followed both ways" {
  expect x_after("x = 1\nif unknown: x = 2") == "1 or 2"
  expect x_after("x = 1\nif unknown: x = 2\nelse: x = 3") == "2 or 3"
  expect x_after("x = 1\nif __name__ == '__main__': x = 2") == "2"
  expect x_after("x = 1\nif unknown:\n  x = 2\n  raise Error") == "1"
  expect x_after("""
    def f():
        global x
        x = 1
        if unknown: return
        x = 2
    f()
    """)
    == "1 or 2"
}

test "imports share a module's globals" {
  expect x_after("import world\nworld.n += 1\nx = world.n\n--- world.py\nn = 1") == "2"
  expect x_after("from world import *\nx = n\n--- world.py\nn = 1") == "1"
  expect x_after("import a.b\nx = a.b.n\n--- a/b.py\nfrom . import c\nn = c.n\n--- a/c.py\nn = 4")
    == "4"
  expect x_after("from pygame import K_UP as x") == "pygame.K_UP"
}

test "lists and dictionaries are shared, and known item by item" {
  expect x_after("x = [1, 2]\ny = x\ny[-1] = 5") == "[1, 5]"
  expect x_after("x = \{'a': [1], 'b': 2}\nx['a'][0] += 1\ndel x['b']") == `{"a": [2]}`
  expect x_after("a, (b, c) = 1, [2, 3]\nx = (c, *[b, a])") == "(3, 2, 1)"
  expect x_after("x = [1, 2, 3]\ndel x[0]") == "[2, 3]"
  expect x_after("x = [1, 2]\nx[unknown] = 0") == "[0 or 1, 0 or 2]"
  expect x_after("x = [] or \{1, 1}") == "\{1}"
  expect x_after("x = []\nx = [x]\nx[0] = x") == "[[[...]]]"
}

test "methods and operators change a container, or make a new one" {
  expect x_after("x = [1]\nx.append(2)\nx.extend((3, 4))\nx.pop(0)\nx.remove(3)") == "[2, 4]"
  expect x_after("x = [1]\ny = x\ny += [2]\ny = y + [3]") == "[1, 2]"
  expect x_after("x = [1, 2]\ny = x[:]\nz = x.copy()\ny.clear()\nz.pop()") == "[1, 2]"
  expect x_after("x = [[0]] * 2\nx[0][0] = 1") == "[[1], [1]]"
  expect x_after("x = [1, 2, 3]\nx[:] = x[-2:]") == "[2, 3]"
  expect x_after("x = [1]\ndel x[:]") == "[]"
  expect x_after("x = \{**\{'a': 1}}\nx.update(b=x.get('c', 2))\nx.pop('a')") == `{"b": 2}`
  expect x_after("x = \{}\nx.setdefault('a', []).append(1)") == `{"a": [1]}`
  expect x_after("x = \{'a': 1}.items()") == `[("a", 1)]`
  expect x_after("x = [2, 1]\nx.sort()") == "[2, 1, ...]"
}

test "a loop over known items is followed turn by turn" {
  expect x_after("x = [n * 2 for n in (1, 2, 3) if n != 2]") == "[2, 6]"
  expect x_after("x = \{k: 0 for k in 'ab'}") == `{"a": 0, "b": 0}`
  expect x_after("x = 0\nwhile x < 5: x += 2") == "6"
  expect x_after("for x in 1, 2, 3:\n  if x == 1: continue\n  break\nelse: x = 9") == "2"
  expect x_after("for x in 1, 2:\n  if unknown: break\nelse: x = 9") == "1 or 2 or 9"
  expect x_after("def f():\n  yield 1\n  yield from [2]\nx = [*f()]") == "[1, 2]"
}

test "any other loop may take any number of turns" {
  expect x_after("x = 0\nfor line in lines: x = 1") == "loop(size(lines), 0, 1)"
  expect x_after("x = 0\nwhile unknown:\n  x = 1\n  break") == "0 or 1"
  expect x_after("x = 0\nwhile True:\n  x = 1\n  if unknown: break") == "1"
  expect x_after("x = [[1] for line in lines]\nfor row in x: row[0] = 2") == "[[2], ...]"
  expect x_after("x = 0\nwhile x >= 0: x += 1") == "loop(True, 1000, 1001)"
}

test "a handler may start anywhere in its try" {
  expect x_after("x = 0\ntry:\n  load()\n  x = 1\nexcept: pass") == "0 or 1"
  expect x_after("x = 0\ntry:\n  x = 1\n  load()\nexcept: pass") == "1"
  expect x_after("try: x = 1 + 1\nexcept OSError: x = 3\nfinally: y = 0") == "2 or 3"
  expect x_after("match key:\n  case 1: x = 1\n  case _: x = 2") == "1 or 2"
}

test "a default argument is shared between calls" {
  expect x_after("def f(n, seen=[]):\n  seen.append(n)\n  return seen\nf(1)\nx = f(2)") == "[1, 2]"
  expect x_after("def f(*, seen=[]): seen.append(1)\nf()\nx = f.__kwdefaults__") == `{"seen": [1]}`
  expect x_after("""
    def twice(f):
        def wrapper(*args, **named): return 2 * f(*args, **named)
        return wrapper
    @twice
    def add(a, b): return a + b
    x = add(1, b=2)
    """)
    == "6"
}

test "classes, their instances and what they inherit" {
  expect x_after("""
    class Actor:
        count = 0
        everyone = []
        def __init__(self, hp):
            Actor.count += 1
            self.everyone.append(hp)
            self.hp = hp
        @property
        def hp(self): return self.__hp
        @hp.setter
        def hp(self, value): self.__hp = value * 10
        @classmethod
        def total(cls): return cls.count
    class Bat(Actor):
        def __init__(self): super().__init__(2)
        def __add__(self, n): return n + 1
    bat = Bat()
    Actor(3)
    bat.count += 5
    x = bat.hp, bat.total(), bat.count, Bat.everyone, bat + 1
    """)
    == "(20, 2, 7, [2, 3], 2)"
  expect x_after("import enum\nclass S(enum.Enum):\n  A = enum.auto()\nx = S.A") == "S.A"
}

test "Python's built-in functions" {
  expect x_after("x = [(i, c) for i, c in enumerate('ab', 1)]") == `[(1, "a"), (2, "b")]`
  expect x_after("x = list(range(10, 0, -4)), len(range(3, 3)), max(1, 2)") == "([10, 6, 2], 0, 2)"
  expect x_after("x = dict(zip('ab', reversed([1, 2])), c=3)") == `{"a": 2, "b": 1, "c": 3}`
  expect x_after("x = len(range(10 ** 9))") == "range(1000000000)"
  expect x_after("x = 1\nglobals()['x'] = 2") == "2"
  expect x_after("class A: n = 1\nsetattr(A, 'n', 2)\nx = getattr(A(), 'n')") == "2"
  expect x_after("import sys\nx = 1\nif unknown:\n  x = 2\n  sys.exit()") == "1"
}

test "a shallow copy shares what a deep copy doesn't" {
  expect x_after("import copy\nx = [[1]]\ncopy.copy(x)[0].append(2)") == "[[1, 2]]"
  expect x_after("import copy\nx = [[1]]\ncopy.deepcopy(x)[0].append(2)") == "[[1]]"
  expect x_after("x = [[1]]\nlist(x)[0].append(2)") == "[[1, 2]]"
}

test "what a library returns is known by how it was made" {
  expect x_after("import random\nx = random.randint(1, 2 * 3)") == "random.randint(1, 6)"
  expect x_after("from pygame import Surface\nx = Surface((8, 8))") == "pygame.Surface((8, 8))"
  expect x_after("import collections as c\nx = c.defaultdict(list)\nx[1].append(2)")
    == "defaultdict(list, \{1: [2]})"
}

test "the start is the state that play first sees" {
  expect x_after("x = 1\ndef main():\n  global x\n  x = 2\n  play()\n  x = 3\nmain()") == "2"
  expect x_after("""
    x = None
    def restart():
        global x
        x = 1
    def play():
        global x
        restart()
        while True: x = 2
    play()
    """)
    == "1"
}

test "a main loop is taken to reach play with nothing pressed" {
  expect x_after("""
    import pygame
    x = [1]
    def poll():
        for event in pygame.event.get(): x.append(2)
    while True:
        x.append(3)
        poll()
        for key in keys(): x.append(4)
        if pressed(): x.append(5)
        play()
    """)
    == "[1, 3]"
  expect x_after("x = 'menu'\nwhile True:\n  if x == 'menu': menu()\n  elif x == 'game': play()")
    == `"game"`
}

test "play's changes are found through calls, aliases and later turns of a loop" {
  expect lines_changed("""
    a, b, c, rows = [0], [0], [0], [[0]]
    same = 1
    def grow(items):
        items.append(1)
    def play():
        global same
        same = 1
        target = a
        while True:
            target[0] = 2
            target = b
            grow(c)
            for row in list(rows): row.pop()
    """)
    == [4, 10, 13]
}

test "a local that now holds a copy doesn't stand for the original" {
  expect lines_changed("""
    TEMPLATE = [[1]]
    def shuffled(items):
        items = list(items)
        items.pop()
        return items
    def play():
        for row in TEMPLATE: print(row)
        for row in [[], shuffled(TEMPLATE)]: row.append(2)
    """)
    == []
}

test "callbacks, and methods of objects that were lost track of, are part of play" {
  expect lines_changed("""
    ticks = kills = 0
    class Bat:
        def die(self):
            global kills
            kills += 1
    def tick():
        global ticks
        ticks += 1
    def play(bats):
        window.after(16, tick)
        for bat in bats: bat.die()
    """)
    == [5, 8]
}

test "what play left survives unless every path overwrites it" {
  left = "0 or what play left"
  expect x_after_restart("x = 0") == "0"
  expect x_after_restart("if hard: x = 0\nelse: x = 0") == "0"
  expect x_after_restart("if hard: raise Error\nx = 0") == "0"
  expect x_after_restart("x = 0\nplay()\nx = 9") == "0"
  expect x_after_restart("x -= 1") == "what play left"
  expect x_after_restart("if not hard: x = 0") == left
  expect x_after_restart("if hard: return\nx = 0") == left
  expect x_after_restart("if ask(): play()\nx = 0") == left
  expect x_after_restart("try:\n  load()\n  x = 0\nexcept OSError: pass") == left
  expect x_after_restart("for _ in saves(): x = 0").contains("what play left")
  expect x_after_restart("raise SystemExit") fails NeverReturns { .. }
}

test "a helper's test is decided, unless a menu may have changed what it reads" {
  helper = "def clear():\n  global x\n  if SIZE > 1 and not hard: x = 0\n"
  expect x_after_restart("clear()", helper) == "0"
  expect x_after_restart("clear()", helper + "def menu():\n  global hard\n  hard = True")
    == "0 or what play left"
}

// The names of the locals that play holds across a restart, if it has this body.
fn locals_held(body: Str) -> Text {
  var tracer = started("""
    import sys
    enemies, on = [], True
    def restart(): pass
    def again(): restart()
    def died():
        if ask():
            restart()
            return True
        return False
    def run(things):
        while True: again()
    def play(foes):
        global on
        {body.replace("\n", "\n    ")}
    play(enemies)
    """)
  tracer.play()
  Set.of(tracer.holds().map(hold => copy hold.name)).into_list().join(" ")
}

fn looping(test: Str, body: Str) -> Text {
  locals_held("going = True\nwhile {test}:\n  {body.replace("\n", "\n  ")}")
}

test "play holds its parameters while a loop calls the restart and carries on" {
  for body in [
    "restart()",
    "if ask(): again()",
    "if died(): continue\nreturn",
    "if not died(): return",
    "restart()\nif ask(): break",
    "restart()\nask() and sys.exit()",
    "for event in events():\n  restart()\n  break",
    "while ask():\n  restart()\n  break",
    "try:\n  restart()\n  raise Over\nexcept Over: pass",
    "restart()\ngoing = False\nif ask(): going = True",
    "if ask(): restart()\nelse: going = False",
    "foes += [1]\nrestart()",
  ] {
    expect looping("going", body) == "foes"
  }

  expect looping("on", "on = False\nrestart()") == "foes"
  expect looping("died()", "pass") == "foes"
}

test "a loop that ends after the restart holds nothing" {
  for body in [
    "pass",
    "if ask(): return restart()",
    "if ask():\n  again()\n  break",
    "if died(): break",
    "restart()\nraise Over",
    "restart()\nsys.exit()",
    "with lock:\n  restart()\n  return",
    "for event in events():\n  if event:\n    restart()\n    going = False",
    "if ask():\n  going = False\n  restart()",
    "over = died()\nif over: return",
  ] {
    expect looping("going", body) == ""
  }

  expect looping("on", "restart()\non = False") == ""
  expect looping("not died()", "pass") == ""
  expect locals_held("restart()\nwhile ask(): pass\nrestart()") == ""
}

test "a local is held if it's assigned before the loop, and not in it" {
  expect locals_held("a = b = enemies\nn = 1\nwhile True:\n  restart()\n  b = enemies\nc = enemies")
    == "foes a"
  expect locals_held("add = enemies.append\nwhile True: add(restart())") == "add foes"
  expect locals_held("run(enemies)") == "things foes"
  expect locals_held(
    "def fetch():\n  nonlocal foes\n  foes = enemies\nwhile True: fetch(restart())"
  ) == "fetch"

  // An inner loop only holds what it uses.
  expect looping("True", "foes = enemies\nwhile events(): restart()") == ""
  expect looping("True", "foes = enemies\nwhile foes: restart()") == "foes"
}

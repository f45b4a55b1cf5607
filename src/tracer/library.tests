import /src/samples { findings_of, labels, reasons }

test "a change deep inside a library's object is seen, however many parts it has" {
  expect labels(findings_of("""
    import json
    level, untouched = json.load(file), json.load(file)
    def play():
        level["rooms"][0].bats.pop()
        node, part = untouched, library
        while node:
            node = node.a or node.b or node.c or node.d or node.e or node.f or node.g or node.h
            part = part.a or part.b or part.c or part.d or part.e or part.f or part.g or part.h
    def restart(): pass
    """))
    == "level"
}

test "extendleft changes a deque" {
  expect reasons("snake = deque([1])\ndef play(): snake.extendleft([2])\ndef restart(): pass")
    == [("snake", :forgotten)]
}

test "a change is seen when it goes through Python's library" {
  (start, change) = each(
    (`"a b".split()`, "state.clear()"),
    ("json.load(file)", `state["coins"].clear()`),
    ("[1, 2]", "random.Random(1).shuffle(state)"),
    ("Foe()", "min(state, Foe(), key=distance).hp -= 1"),
    ("[]\nspawn = functools.partial(add, state)", "spawn()"),
    ("[1]", "assert state.pop()"),
    ("numpy.random.randint(0, 2, (9, 9))", "state[1, 1] = 1"),
  )

  expect labels(findings_of("""
    import functools, json, numpy, random
    class Foe: hp = 3
    def add(foes): foes.append(1)
    state = {start}
    def play(): {change}
    def restart(): pass
    """))
    .starts_with("state")
}

test "a change is seen when Python reaches the state by a hook" {
  (start, change, left) = each(
    (
      "class One:\n  def __new__(cls): return state\nstate = object.__new__(One)\nstate.hp = 3",
      "One().hp -= 1",
      "state.hp",
    ),
    (
      "state = []\nclass Proxy:\n  def __getattr__(self, name): return state",
      "Proxy().foes.append(1)",
      "state",
    ),
    ("@functools.lru_cache\ndef load(): return [1]\nstate = load()", "load().pop()", "load state"),
  )

  expect labels(findings_of("{start}\ndef play(): {change}\ndef restart(): pass")) == left
}

test "a singleton isn't changed by calling its class" {
  expect labels(findings_of("""
    class Board:
        def __new__(cls, name): return board
    board = object.__new__(Board)
    def play(): Board("main")
    def restart(): pass
    """))
    == ""
}

test "what play does to an enum member's value is left over" {
  expect reasons("""
    class Gun(enum.Enum):
        PISTOL = \{"ammo": 6}
        RIFLE = \{"ammo": 30}
    def play(): Gun.PISTOL.value["ammo"] -= 1
    def restart(): pass
    """)
    == [(`Gun.PISTOL.value["ammo"]`, :forgotten)]
}

test "what play does through a caught exception is left over" {
  expect reasons("""
    class Hit(Exception):
        def __init__(self, foe): self.foe = foe
    boss = \{"hp": 3}
    def play():
        try: raise Hit(boss)
        except Hit as hit: hit.foe["hp"] -= 1
    def restart(): pass
    """)
    == [(`boss["hp"]`, :forgotten)]
}

test "the larger of two things that can be gone through is still one of them" {
  expect labels(findings_of("""
    class Foe:
        def __init__(self): self.hp = 3
        def __iter__(self): yield self.hp
    bat, rat = Foe(), Foe()
    target = max(bat, rat, key=sum)
    def play(): target.hp -= 1
    def restart(): pass
    """))
    == "bat.hp rat.hp"
}

import /src/samples { added, findings_of, leftovers }

// A script whose loop counts up `a` and `b`, and then has these lines.
fn in_loop(lines: Str) -> Text {
  "a = b = 0\nwhile True:  # play\n  a += 1\n  b += 1\n  {lines.replace("\n", "\n  ")}"
}

test "the block under each kind of line is the restart, and the other arms aren't" {
  lines = each(
    "if ask(): a = 0  # restart\nelse: b = 0",
    "if ask(): b = 0\nelif ask():  # restart\n  a = 0\nelse: b = 0",
    "if ask(): b = 0\n# else\nelse :  # restart\n  if True: a = 0",
    "if ask(): b = 0\nelse:\n  if ask():  # restart\n    a = 0",
    "match ask():\n  case 1: b = 0\n  case (  # restart\n    2\n  ) if ask():\n    a = 0",
    "while ask(): b = 0\nelse:  # restart\n  a = 0",
    "try: ask()\nexcept E: b = 0\nelse:  # restart\n  a = 0",
  )
  expect leftovers(in_loop(lines)) == ["b"]
  expect added(in_loop(lines)).last() == "b = 0"
}

test "a block's test is play, and what the block does isn't" {
  found = findings_of("""
    asked, rounds = [], []
    def count(): rounds.append(1)
    while True:  # play
        if asked.append(1):  # restart
            count()
    """)
  expect found.labels() == ["asked"] and found.differing() == ["asked", "rounds"]
}

test "a jump only ends a path if it leaves the block" {
  expect added(in_loop("""
    for _ in ask():
      if ask():  # restart
        for _ in range(2):
          if ask(): continue
          break
        a = 0
        if ask():
          break
    """))
    == ["b = 0", "b = 0"]
}

test "a finally around the block isn't part of it, though one inside it is" {
  expect leftovers(in_loop("""
    try:
      if ask():  # restart
        try: continue
        finally: a = 0
    finally: b = 0
    """))
    == ["b"]
}

test "a block in a function is given its parameters, and may use its locals" {
  expect added("""
    wave = 1
    class World:
        def __init__(self):
            self.foes, self.score, self.bag = [], 0, \{"coins": 0}
        def update(self, keys, *rest):
            global wave
            bag = self.bag
            wave += 1
            self.foes.append(1)
            self.score += 1
            bag["coins"] += 1
            if keys:  # restart
                bag["coins"] = 0
                return self.score
    world = World()
    while True:  # play
        world.update(ask())
    """)
    == ["wave = 1", "self.foes = []", "still self.score"]
}

test "a block only gets a global for a name that its function doesn't assign for itself" {
  source = """
    score = lives = 0
    def hit():
        global score, lives
        score += 1
        lives -= 1
    def play():
        "Plays a frame."
        lives = ask()
        hit()
        if ask():  # restart
            score = lives = 0
    """
  expect findings_of(source).leftovers.map(each => copy each.reason)
    == [:local_instead(11), :forgotten]
  expect added(source) == ["global score", `globals()["lives"] = 0`]
}

test "a block ends where it calls play" {
  expect added("""
    score = 0
    def play():
        global score
        while True:
            score += 1
            if ask():  # restart
                play()
    """)
    == ["score = 0"]
}

test "a global that's only declared below the block is still reset" {
  expect added("""
    score = 0
    def play():
        if ask():  # restart
            print()
        global score
        score += 1
    """)
    == [`globals()["score"] = 0`]
}

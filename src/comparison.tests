import ./entries
import ./samples { findings_of, game_of, labels }

// The places that differ from the start after one round and a restart.
fn differing(source: Str) -> Text {
  game = game_of(source)
  var after = Tracer.new(game, entries.find(game, ["play"], "restart"))
  after.start_up()
  start = copy after
  after.play()
  _ = after.restart()
  survey = places.survey(start, after)
  comparison = Comparison { start, after, survey }
  survey.places
    .filter(place => not comparison.is_restored(place))
    .map(place => copy place.label)
    .join(" ")
}

test "values are compared by what they hold, however they were written" {
  expect differing("""
    import random
    W = 800
    x, speed, lives, grid, roll = W // 2, 0.0, 3, [[0] * 2 for _ in range(2)], random.random()
    def play():
        global x, speed, lives, roll
        x = speed = lives = roll = ask()
        grid[ask()][ask()] = 1
    def restart():
        global x, speed, lives, roll
        x, speed, lives, roll = 400, 0, 5, random.random()
        for row in range(2):
            for column in range(2): grid[row][column] = 0
    """)
    == "lives"
}

test "objects, classes and defaults are checked field by field" {
  expect differing("""
    class Player:
        count = 0
        hp = 3
        def __init__(self): self.x, self.y, self.me = 0, 0, self
        def hit(self, log=[], *, seen=\{}):
            self.x = self.y = 1
            self.hp -= 1
            Player.count += 1
            log.append(1)
            seen[ask()] = 1
    player = Player()
    stats = \{"shots": 0, "hits": 0}
    def play():
        player.hit()
        stats["shots"] = stats["hits"] = 1
    def restart():
        player.x, player.hp = 0, 3
        stats["shots"] = 0
    """)
    == `Player.count Player.hit(log=) Player.hit(seen=) player.y stats["hits"]`
}

test "lists of unknown length match if they're made in the same way" {
  expect differing("""
    def load(): return [[line] for line in open("level.txt")]
    rebuilt, emptied = load(), load()
    for row in rebuilt: pass
    def play():
        rebuilt.pop().append(1)
        emptied.pop()
    def restart():
        rebuilt[:] = load()
        emptied.clear()
    """)
    == "emptied"
}

test "two lambdas with the same code are the same value" {
  expect labels(findings_of("""
    move = aim = lambda x: x + 1
    def play():
        global move, aim
        move = aim = None
    def restart():
        global move, aim
        move, aim = lambda x: x + 1, lambda x: x + 2
    """))
    == "aim"
}

test "a NamedTuple with other numbers isn't the starting one" {
  expect labels(findings_of("""
    class Point(typing.NamedTuple):
        x: int
    head = Point(1)
    def play():
        global head
        head = Point(head.x + 1)
    def restart():
        global head
        head = Point(5)
    """))
    == "head"
}

test "a value isn't restored by lines that only look like the startup's" {
  (start, restart) = each(
    ("[1, 2]; state.sort()", "state = [1, 2]; state.sort(reverse=True)"),
    ("[1, 2]; state.reverse()", "state = [2, 1]; state.reverse()"),
    ("[1, 2][::2]", "state = [2, 1][::2]"),
    ("Actor(x=1, y=2)", "state = Actor(y=1, x=2)"),
    ("0", "with suppress(OSError): save(); state = 0"),
  )

  expect labels(findings_of("""
    state = {start}
    def play():
        global state
        state = None
    def restart():
        global state
        {restart}
    """))
    == "state"
}

import ./entries
import ./samples { game_of }

// The places that differ from the start after one round and a restart.
fn differing(source: Str) -> Text {
  game = game_of(source)
  var after = Tracer.new(game, entries.find(game, ["play"], "restart"))
  after.start_up()
  start = copy after
  after.play()
  _ = after.restart()
  survey = places.survey(start, after)
  comparison = Comparison { start, after, survey }
  survey.places
    .filter(place => not comparison.is_restored(place))
    .map(place => copy place.label)
    .join(" ")
}

test "values are compared by what they hold, however they were written" {
  expect differing("""
    import random
    W = 800
    x, speed, lives, grid, roll = W // 2, 0.0, 3, [[0] * 2 for _ in range(2)], random.random()
    def play():
        global x, speed, lives, roll
        x = speed = lives = roll = ask()
        grid[ask()][ask()] = 1
    def restart():
        global x, speed, lives, roll
        x, speed, lives, roll = 400, 0, 5, random.random()
        for row in range(2):
            for column in range(2): grid[row][column] = 0
    """)
    == "lives"
}

test "objects, classes and defaults are checked field by field" {
  expect differing("""
    class Player:
        count = 0
        hp = 3
        def __init__(self): self.x, self.y, self.me = 0, 0, self
        def hit(self, log=[], *, seen=\{}):
            self.x = self.y = 1
            self.hp -= 1
            Player.count += 1
            log.append(1)
            seen[ask()] = 1
    player = Player()
    stats = \{"shots": 0, "hits": 0}
    def play():
        player.hit()
        stats["shots"] = stats["hits"] = 1
    def restart():
        player.x, player.hp = 0, 3
        stats["shots"] = 0
    """)
    == `Player.count Player.hit(log=) Player.hit(seen=) player.y stats["hits"]`
}

test "lists of unknown length match if they're made in the same way" {
  expect differing("""
    def load(): return [[line] for line in open("level.txt")]
    rebuilt, emptied = load(), load()
    for row in rebuilt: pass
    def play():
        rebuilt.pop().append(1)
        emptied.pop()
    def restart():
        rebuilt[:] = load()
        emptied.clear()
    """)
    == "emptied"
}

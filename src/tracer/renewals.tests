import /src/samples { added, findings_of, leftovers, reasons }

fn game_with(setup: Str, turn: Str, resets: Str) -> Text {
  """
    {setup}
    while True:  # play
        {turn.replace("\n", "\n    ")}
        if ask():  # restart
            {resets.replace("\n", "\n        ")}
    """
}

const moving = "pipes.append(400)\npipes = [p - 5 for p in pipes]"

test "a name that play may give something else is still listed" {
  other = each("None", "load()", "tuple(pipes)", "filter(None, pipes)", "coins", "maybe(pipes)")
  setup = "def maybe(xs):\n  if xs: return list(xs)\npipes, coins = [], []"
  source = game_with(setup, "{moving}\nif ask(): pipes = {other}", "pipes.clear()")
  expect leftovers(source).has("pipes")
}

test "two names that play gives one container are still listed" {
  source = game_with("a, b = [], []", "a.append(len(b))\na = b = [1]", "a.clear()\nb.clear()")
  expect leftovers(source) == ["a", "b"]
}

test "a list that play makes anew has to be restored on every path" {
  source = game_with("pipes = []", moving, "if ask(): pipes.clear()")
  expect reasons(source) == [("pipes", :some_paths([]))]
  expect added(source) == ["pipes = []"]
}

test "what's worked out from a renewed list once it's restored is restored too" {
  resets = "pipes.clear()\ncount = len(pipes)"
  expect leftovers(game_with("pipes, count = [], 0", "{moving}\ncount += 1", resets)) == []
}

test "a renewed list's items can be set one by one if its size never changes" {
  (setup, turn) = ("at = [0, 0]", "at = [at[0] + 1, at[1] + 1]")
  expect leftovers(game_with(setup, turn, "at[0] = at[1] = 0")) == []
  expect leftovers(game_with(setup, turn, "at[0] = 0")) == ["at"]
}

test "a renewed list can be emptied in each item's field" {
  setup = "class Ship:\n  def __init__(self): self.shots = []\nships = [Ship(), Ship()]"
  turn = "for ship in ships: ship.shots = ship.shots + [1]"
  expect leftovers(game_with(setup, turn, "for ship in ships: ship.shots.clear()")) == []
}

test "the template that a renewed list began as is only changed if the restart may change it" {
  (setup, turn) = ("FIRST = [1]\npipes = FIRST", "pipes = pipes + [2]")
  expect findings_of(game_with(setup, turn, "pipes[:] = FIRST")).differing() == []
  expect findings_of(game_with(setup, turn, "pipes.clear()\npipes.extend(FIRST)"))
    .labels()
    .has("pipes")
}

test "another name for a renewed list's first object is cut off" {
  source =
    game_with("pipes = []\nseen = pipes", "{moving}\nprint(seen)", "seen.clear()\npipes.clear()")
  expect reasons(source) == [("seen", :cut_off("pipes"))]
  expect added(source) == ["seen = pipes"]
}

test "the restart may be given a renewed list" {
  expect leftovers("""
    pipes = []
    def restart(items): items.clear()
    while True:  # play
        pipes = pipes + [1]
        if ask(): restart(pipes)
    """)
    == []
}

test "play's loop may still hold a renewed list's first object" {
  expect leftovers("""
    pipes = []
    def restart(): pipes.clear()
    def play():
        global pipes
        first = pipes
        while True:
            first.append(1)
            pipes = pipes + [1]
            if ask(): restart()
    """)
    == ["pipes"]
}

test "what holds a renewed list's first object isn't blamed on play for the restart's change to it" {
  source = game_with("pipes = []\nlanes = [pipes]", "pipes = pipes + [1]", "pipes.append(2)")
  expect leftovers(source) == ["pipes"]
  expect findings_of(source).differing() == ["pipes", "lanes"]
}

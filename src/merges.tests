import ./samples { added, findings_of, leftovers }

fn game_with(setup: Str, play: Str, restart: Str) -> Text {
  lines = restart.replace("\n", "\n    ")
  "{setup}\nwhile True:  # play\n  {play}\n  if ask():  # restart\n    {lines}"
}

test "paths that swap two lists don't make them one" {
  swapping = "p, q = [], []\nif ask(): a, b = p, q\nelse: a, b = q, SECOND"
  game = game_with("a, b = [], []", "a.append(1); b.append(1)", swapping)
  expect leftovers(game.replace("SECOND", "p")) == []
  expect leftovers(game.replace("SECOND", "q")) == ["b"]
}

test "sharing what play never changes is no leftover" {
  expect leftovers(game_with("a, b = [], []", "a = a + b", "a = b = []")) == []
}

test "a leftover keeps its other reason, and its line parts it too" {
  game = game_with("a = []\nb = [1]", "a.append(1); b.append(1)", "a = b = []")
  expect findings_of(game).leftovers.map(each => copy each.reason) == [:wrong_value("[]")]
  expect added(game) == ["b = [1]"]
}

test "two records are parted before a field of either is reset" {
  setup = "class P:\n  def __init__(self, x): self.x = x\na = P(1)\nb = P(5)"
  game = game_with(setup, "a.x += b.x; b.x += 1", "a = b = P(5)")
  expect leftovers(game) == ["a.x", "b"]
  expect added(game) == ["b = P(5)", "a.x = 1"]
}

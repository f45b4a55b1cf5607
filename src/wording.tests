import ./entries
import ./samples { game_of }

// Restates the last statement of the startup that writes to a cell with this name.
fn restated(source: Str, name: Str) -> Snippet? {
  game = game_of("def play(): pass\n{source}")
  var start = Tracer.new(game, entries.find(game, ["play"], "restart"))
  start.start_up()
  write = start.history.writes.last_where(each => each.cell.key == :attribute(name))
    else panic("nothing writes {name}")
  step = start.history.steps[write.step]
  var snippet = Snippet {}
  lines = try Wording.new(start, places.survey(start, start).places)
    .restate(step, step.span, edit snippet)
  Snippet { ..snippet, lines }
}

test "a global is declared, or reached through its module" {
  expect restated("W = 8\nx = [W,\n  W]\ndef restart(): pass", "x")
    == Snippet { lines: ["x = [W,", "  W]"], globals: ["x"] }
  expect restated("W = 8\nx = W\ndef restart(W): pass", "x")?.lines == [`x = globals()["W"]`]
  expect restated(
    "from world import W\ndef restart(): pass\n--- world.py\nW = H = 8\nx = max(W, H)",
    "x",
  ) == Snippet { lines: ["world.x = max(W, world.H)"], imports: ["import world"] }
  expect restated("import world\nx = 1\n--- world.py\ndef restart(): pass", "x")
    == Snippet { lines: ["__main__.x = 1"], imports: ["import __main__"] }
}

test "a local is replaced by what it held" {
  player = """
    def restart(): pass
    class Player:
        SIZE = 4
        reach = SIZE * 2
        def __init__(self, left, roll):
            self.x = (lambda left: left)(left + self.SIZE)
            self.luck = roll + 1
    hero = Player(10, dice())
    """
  expect restated(player, "x")?.lines == ["hero.x = (lambda left: left)(10 + hero.SIZE)"]
  expect restated(player, "reach")?.lines == ["Player.reach = Player.SIZE * 2"]
  expect restated(player, "luck") is none
}

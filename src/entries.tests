import ./samples { game_of }

const sample = """
  import world
  def play(): pass
  def main():
      def again(): pass
  class Game:
      def play(self): pass
      def reset(self): pass
  --- world.py
  def reset(): pass
  """

fn restart_named(name: Str) -> Code { find(game_of(sample), ["play"], name).restart }

test "a function is found by as much of its name as tells it apart" {
  expect restart_named("world.reset") == Code { source: 1, index: 0 }
  expect restart_named("Game.reset") == restart_named("game.Game.reset")
  expect restart_named("reset") fails :ambiguous("reset", ["game.Game.reset", "world.reset"])
  expect restart_named("set") fails :unknown("set")
  expect restart_named("Game") fails :unknown("Game")
  expect restart_named("again") fails :nested("again")
  expect restart_named("play") fails :both_roles("play")
}

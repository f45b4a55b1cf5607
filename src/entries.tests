import ./samples { game_of }

const sample = """
  import world
  def play(): pass
  def main():
      def again(): pass
  class Game:
      def play(self): pass
      def reset(self): pass
  --- world.py
  def reset(): pass
  """

fn restart_named(name: Str) -> Code { find(game_of(sample), ["play"], name).restart }

test "a function is found by as much of its name as tells it apart" {
  expect restart_named("world.reset") == Code { source: 1, index: 0 }
  expect restart_named("Game.reset") == restart_named("game.Game.reset")
  expect restart_named("reset") fails :ambiguous("reset", ["game.Game.reset", "world.reset"])
  expect restart_named("set") fails :unknown("set")
  expect restart_named("Game") fails :unknown("Game")
  expect restart_named("again") fails :nested("again")
  expect restart_named("play") fails :both_roles("play")
}

const loops = """
  def restart():
      while a: pass
  class Game:
      while a: pass
  for n in range(3):
      while a: pass
  if a:
      with a:
          try:
              while a:
                  while b: pass
          finally: pass
  """

fn by_lines(source: Str, plays: [Text], restart: Str) -> Entries {
  find(game_of(source, lines(plays, restart)), plays, restart)
}

test "a line for play is that of a while outside every function, class and other loop" {
  expect by_lines(loops, ["10"], "restart").script_loop is not none
  line = each("0", "2", "4", "5", "6", "7", "11", "99", "99999999999999999999")
  expect by_lines(loops, [line], "restart") fails :not_a_loop(line)
  expect by_lines(loops, ["10", line], "restart") fails :second_loop(line)
}

test "a block in a nested function is refused, as such a function's name is" {
  source = "def play():\n  def on_key():\n    if a: pass\n  on_key()"
  expect by_lines(source, ["play"], "3") fails :nested_block("3")
}

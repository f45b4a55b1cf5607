import /src/samples { findings_of, kept_labels, labels, reasons }

fn game_with_level(startup: Str, play: Str, restart: Str) -> Text {
  """
    from functools import cache, cached_property
    @cache
    def load_wave(number): return ["bat", "rat"]
    class Level:
        @cached_property
        def coins(self): return [1, 2]
    level = Level()
    {startup}
    def play(): {play}
    def restart(): {restart}
    """
}

test "what play does to a cached result is left over" {
  startup = each("", "load_wave(1)", "level.coins")
  expect reasons(game_with_level(startup, "load_wave(1).pop()", "pass"))
    == [("load_wave", :forgotten)]
  expect reasons(game_with_level(startup, "level.coins.pop()", "pass"))
    == [("level.coins", :forgotten)]
}

test "only reading a cached result isn't a change" {
  reading = "print(load_wave(1), load_wave(ask()), level.coins)"
  found = findings_of(game_with_level(each("", reading), reading, each("pass", reading)))
  expect found.differing() == []
}

test "a cache can be marked to persist, and then isn't the reason for a leftover" {
  argument = each("1", "ask()")
  (mark, names) = each<(Text, List<Text>)>(("  # persist", []), ("", ["load"]))
  found = findings_of(
    """
      @functools.cache
      def load(n):{mark}
          return [n]
      foes = [1]
      def play(): load({argument}).pop()
      def restart(): foes[:] = load(1)
      """,
    names,
  )
  expect (found.differing(), kept_labels(found)) == ([], "load")
}

test "only some paths may clear a cache" {
  play = each("load_wave(1).pop()", "load_wave(ask()).pop()")
  found = findings_of(game_with_level("", play, "ask() and load_wave.cache_clear()"))
  expect found.leftovers.map(each => (copy each.reason, each.is_certain))
    == [(:some_paths([]), true)]
}

test "a cached result that's made from what play has set up is still checked" {
  expect labels(findings_of("""
    class Level:
        size = 0
        @functools.cached_property
        def coins(self): return [\{"taken": False} for _ in range(self.size)]
    level = Level()
    def play():
        level.size = 5
        for coin in level.coins: coin["taken"] = True
    def restart(): level.size = 0
    """))
    == "level.coins"
}

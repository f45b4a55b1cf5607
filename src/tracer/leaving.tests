import /src/samples { added, findings_of, reasons }

// A function whose loop changes a global and three locals, and has these lines as its restart.
fn with_block(lines: Str) -> Text {
  """
    wave = 1
    def play():
        global wave
        lives = 3
        shots = []
        running = True
        ship = \{"x": 0\}
        while running:
            wave += 1
            lives -= 1
            shots.append(1)
            ship["x"] += 1
            if ask(): running = False
            if ask():  # restart
                {lines.replace("\n", "\n            ")}
    """
}

const resets = "lives = 3\nshots.clear()\nship['x'] = 0\nwave = 1"

test "a path that leaves the loop has to reset the globals, but not the locals" {
  leaving = each("return", "return lives", "break", "play()", "running = False\n  continue")
  source = with_block("if ask():\n  {leaving}\n{resets}")
  expect findings_of(source).differing() == ["wave"]
  expect added(source) == ["wave = 1"]
}

test "a path that sets the loop's flag leaves it, though it ends where the others do" {
  source = with_block("if ask(): running = False\nelse:\n  {resets.replace("\n", "\n  ")}\nprint()")
  expect findings_of(source).differing() == ["wave"]
}

test "a path that sets the loop's flag doesn't leave it if the rest of the turn may set it back" {
  source = with_block("if ask():\n  running = False\n  continue\n{resets}").replace(
    "if ask(): running = False\n        if ask():  #",
    "running = ask()\n        if ask():  #",
  )
  expect findings_of(source).labels().has("lives")
}

test "a path that leaves is never blamed for a local, and gets no line for it" {
  source = with_block(
    "wave = 1\nif ask():\n  lives = 3\n  return lives\nshots = [0]\nif ask(): ship['x'] = 0"
  )
  expect reasons(source)
    == [("lives", :some_paths([])), ("shots", :wrong_value("[0]")), (`ship["x"]`, :some_paths([]))]
  expect added(source) == ["lives = 3", "shots = []", `ship["x"] = 0`]
}

test "a break out of an inner loop goes on with the outer one" {
  inner = each("for _ in ask()", "while ask()")
  expect added("""
    def play():
        lives = 3
        while True:
            lives -= 1
            {inner}:
                if ask():  # restart
                    break
    """)
    == ["lives = 3"]
}

test "a parameter's object is checked on every path" {
  expect added("""
    class Game:
        def __init__(self): self.score = 0
    def play(game):
        mine = [game]
        while True:
            game.score += 1
            if ask():  # restart
                if ask():
                    return
                game.score = 0
    play(Game())
    """)
    == ["game.score = 0"]
}

import /src/samples { leftovers }

// The leftovers of a script that starts with `x` as some value, and whose play assigns it.
fn with_flag(start: Str, condition: Str, assignment: Str) -> List<Text> {
  leftovers("""
    import enum
    class Mode(enum.Enum):
        PLAY, PAUSE, QUIT = 1, 2, 3
    class Game: pass
    def stop():
        global x
        x = False
    QUIT = "quit"
    game = Game()
    game.x = x = {start}
    while {condition}:  # play
        if ask(): {assignment}
        if ask(): pass  # restart
    """)
}

test "a flag that play only sets to end the loop isn't mentioned" {
  (start, condition, assignment) = each(
    ("True", "x", "x = False"),
    ("True", "x", "x = 0; x = None"),
    ("True", "x", "stop()"),
    ("True", "game.x", "game.x = False"),
    ("False", "not x", "x = True"),
    ("True", "ask() and x", "x = False"),
    ("False", "not (ask() or x)", "x = True"),
    ("'play'", "x == 'play'", "x = 'over'"),
    ("'play'", "x != QUIT", "x = QUIT"),
    ("Mode.PLAY", "x is not Mode.QUIT", "x = Mode.QUIT"),
    ("Mode.PLAY", "x == Mode.PLAY", "x = Mode.QUIT"),
  )
  expect with_flag(start, condition, assignment) == []
}

test "a flag that the loop may go on with is state" {
  (start, condition, assignment) = each(
    ("True", "x or ask()", "x = False"),
    ("True", "x", "x = ask()"),
    ("3", "x > 0", "x -= 1"),
    ("3", "x", "x = 2; x = 0"),
    ("'play'", "x != QUIT", "x = 'pause' if ask() else QUIT"),
    ("Mode.PLAY", "x is not Mode.QUIT", "x = Mode.PAUSE"),
  )
  expect with_flag(start, condition, assignment) == ["x"]
}

test "the flag of an inner loop is state" {
  expect leftovers("""
    alive = True
    while True:  # play
        while alive:
            if ask(): alive = False
        if ask(): pass  # restart
    """)
    == ["alive"]
}

import /src/samples { findings_of, kept_labels, labels, reasons }

// The loop changes `body`, and gives it to a restart that calls it `snake`.
fn game_giving(top: Str, setup: Str, restart: Str = "pass") -> Text {
  """
    {top}
    def restart(snake):
        {restart}
    def play():
        {setup}
        while True:
            body.append(1)
            if ask(): restart(body)
    """
}

test "a list that the restart is given has the restart's name for it, wherever it was made" {
  (top, setup) = each(("body = []", "pass"), ("", "global body; body = []"), ("", "body = []"))
  expect reasons(game_giving(top, setup)) == [("snake", :forgotten)]
  expect reasons(game_giving(top, setup, "snake.clear()")) == []
  for found in [
    findings_of(game_giving(top, setup), ["snake"]),
    findings_of(game_giving(top, setup), ["body"]),
    findings_of(game_giving(top, setup).replace("[]", "[]  # persist")),
  ] {
    expect labels(found) == "" and found.kept.size == 1
  }

  expect kept_labels(findings_of(game_giving(top, setup), ["snake"])) == "snake"
}

test "a global that the restart is given may still be replaced, since the loop doesn't hold it" {
  expect reasons(game_giving("body = []", "pass", "global body; body = []")) == []
}

test "what the restart is given is still checked if the loop makes it again" {
  filtering = game_giving("", "body = [1]", "RESET").replace("body.append(1)", "body = [2] + body")
  expect reasons(filtering.replace("RESET", "pass")) == [("snake", :forgotten)]
  expect reasons(filtering.replace("RESET", "snake[:] = [1]")) == []
  expect reasons("""
    class Game:
        def __init__(self): self.lives, self.width = 3, 640
        def restart(self): self.lives = 2
    def play():
        game = Game()
        while True:
            game.lives -= 1
            if ask(): game = Game()
            if ask(): game.restart()
    """)
    == [("self.lives", :wrong_value("2"))]
}

test "a game that only the loop makes starts as it's made" {
  (lives, left) = each(("5", ""), ("3", "self.lives"))
  expect labels(findings_of("""
    class Game:
        def __init__(self, screen, lives=3): self.screen, self.lives = screen, lives
        def restart(self): self.lives = {lives}
    def play():
        screen, game = make_screen(), None
        while True:
            for event in events(): game = Game(screen, 5)
            game.lives -= 1
            if ask(): game.restart()
    play()
    """))
    == left
}

test "a restart's self is checked if it's a container that no global holds" {
  (change, left) = each(("self.append(2)", "self"), ("self.fed = 1", "self"), ("pass", ""))
  expect labels(findings_of("""
    class Snake(list):
        def __init__(self):
            super().__init__([1])
            self.fed = 0
        def play(self): {change}
        def restart(self): pass
    Snake().play()
    """))
    == left
}

test "a restart that play never calls is given the starting instance, and not one of play's" {
  expect labels(findings_of("""
    class Game:
        def __init__(self): self.lives, self.score = 3, 0
        def play(self):
            self.lives -= 1
            self.score += 1
            preview = Game()
        def restart(self): self.score = 0
    {each("Game().play()", "game = Game()", "")}
    """))
    == "self.lives"
}

fn game_making(extra: Str, startup: Str, restart: Str) -> Text {
  """
    class Game:
        def __init__(self): self.lives, self.foes = 3, []
        def play(self):
            self.lives -= 1
            self.foes.append(1)
            {extra}
        def draw(self): pass
        def restart(self): {restart}
    class Demo(Game): pass
    {startup}
    """
}

test "an instance that play makes and drops changes no answer" {
  extra = each(
    "Game()",
    "Demo()",
    "copy.copy(self)",
    "copy.deepcopy(self)",
    "input().draw()",
    "(a + b).draw()",
  )
  startup = each("", "Game().play()", "game = Game()", "game = Demo()", "games = [Game()]")
  restart = each("pass", "self.lives = 3", "self.__init__()", "self.foes = FOES")
  expect reasons(game_making(extra, startup, restart))
    == reasons(game_making("pass", startup, restart))
}

import /src/samples { findings_of, labels, reasons }

// Play changes `lives` in a loop that comes after the setup, and the restart sets it to 5.
fn game_with_setup(setup: Str, script: Str = "play()") -> Text {
  """
    lives, keys, stars = 3, [], []
    def restart():
        global lives
        lives = 5
    def press(): keys.append(1)
    def run():
        global lives
        while ask():
            lives -= 1
            if ask(): restart()
    def play():
        global lives, screen
        {setup.replace("\n", "\n    ")}
    {script}
    """
}

fn left_after(setup: Str, script: Str = "play()") -> Text {
  labels(findings_of(game_with_setup(setup, script)))
}

test "what play does before its loop is setup, whoever calls play" {
  script = each("play()", "curses.wrapper(play)", "while True: play()")
  expect left_after("lives, screen = 5, make_screen()\nrun()", script) == ""
  expect left_after("lives = 4\nrun()", script) == "lives"
}

test "what play does after its loop isn't setup, and nothing is if no loop restarts" {
  expect left_after("lives = 5\nstars.append(1)\nrun()\npress()") == "keys"
  expect left_after("lives = 5\nstars.append(1)\nwhile ask(): lives -= 1") == "lives stars"
}

test "a function that the setup gives to a library is still part of play" {
  expect left_after("lives = 5\nwindow.bind('a', press)\nrun()") == "keys"
  expect left_after("lives = 5\nsorted([1], key=lambda n: press())\nrun()") == ""
}

test "a setting that only the setup assigns decides a helper's test" {
  (menu, left) = each(("", ""), ("def menu():\n  global hard\n  hard = True", "lives"))
  expect labels(findings_of("""
    class Config: cheats = None
    def refill():
        global lives
        if not hard and not Config.cheats: lives = 3
    def restart(): refill()
    def play():
        global lives, hard
        lives, hard = 3, False
        Config.cheats = False
        while True:
            lives -= 1
            restart()
    {menu}
    """))
    == left
}

test "a setup that runs again is a change, where it builds on what the last round left" {
  setup = "lives, screen = 5, []\nscreen.append(1)\nstars.append(1)\nrun()"
  expect left_after(setup) == ""
  expect left_after(setup, each("while True: play()", "window.on_frame(play)")) == "stars"
  expect left_after("{setup}\nif ask(): play()") == "stars"
  expect labels(
    findings_of(game_with_setup(setup, "while True: play()").replace("while ask()", "while True"))
  ) == ""
}

test "the rest of an outer loop isn't setup, once the loop that restarts has been reached" {
  expect left_after("lives = 5\nstars.append(1)\nfor level in 1, 2:\n  press()\n  run()") == "keys"
  expect labels(findings_of("""
    first, second = [1], [1]
    def restart(): first[:] = [1]
    def play():
        for level in first, second:
            shots = [0]
            while ask():
                level.pop()
                shots.pop()
                if ask(): restart(); shots[:] = [0]
    """))
    == "second"
}

test "nothing is pressed on the way to the loop" {
  for menu in [
    "if input(): lives = 1",
    "keys_down = pygame.key.get_pressed()\nif keys_down[K_h]: lives = 1",
    "lives = 0\nif input() == 'hard': lives = 1\nelse: lives = 5",
    "lives = 0\nif input(): lives = 5\nelse: return",
    "for event in pygame.event.get(): lives = 1",
    "while input(): lives += 1",
    "lives = 0\nwhile True:\n  lives = 5\n  if input(): break",
    "waiting = True\nwhile waiting:\n  for event in pygame.event.get():\n    lives, waiting = 1, False",
    "def title():\n  while True:\n    for event in pygame.event.get():\n      press()\n      return\ntitle()",
  ] {
    source = game_with_setup("lives = 5\n{menu}\nrun()\nlives -= 1")
    expect labels(findings_of("import pygame\n{source}")) == ""
  }

  expect left_after("if input():\n  lives = 5\n  run()") == ""
  expect left_after("lives = 5\nif coin(): lives = 1\nrun()") == "lives"
}

test "what a press makes or sets on the way to the loop isn't overlooked" {
  menu = each("if input():\n    MENU", "while True:\n    if input():\n      MENU\n      break")
  expect labels(findings_of("""
    boss, hard, score = None, False, 0
    def clear():
      global score
      if not hard: score = 0
    def restart(): clear()
    def play():
      global boss, hard, score
      {menu.replace("MENU", "boss, hard = [3], True")}
      while True:
        score += boss.pop()
        restart()
    """))
    == "boss score"
}

test "menus on the way to the loop that all lead to each other are traced quickly" {
  (header, press) =
    each(("while True", "input()"), ("while True", "button()"), ("if ask()", "input()"))
  var menus: Text = ""
  for screen in 0..12 {
    menus.add("def screen{screen}():\n  {header}:\n    if {press}: return\n")
    for other in 0..12 { menus.add("    if {press}: screen{other}()\n") }
  }

  expect left_after("lives = 5\nscreen0()\nrun()", "{menus}play()") == ""
}

test "of several loops the first gives the start, and a later one that of what's made for it" {
  (lives, left) = each(("3", ""), ("2", "self.lives"))
  expect labels(findings_of("""
    import pygame
    score = 0
    class Game:
        def __init__(self): self.lives = 3
        def restart(self):
            global score
            score, self.lives = 0, {lives}
    def title():
        while True:
            for event in pygame.event.get(): return
    def play():
        global score
        while True:
            title()
            score += 1
            game = Game()
            while ask():
                game.lives -= 1
                if ask(): game.restart()
    play()
    """))
    == left
}

test "an object whose starting value isn't found never counts as reset" {
  expect reasons("""
    def restart(snake): snake.clear()
    def loop():
        snake = [1]
        while True: restart(snake.append(2) or snake)
    def play(): timer.start(loop)
    """)
    == [("loop.snake", :only_in_play)]
}

test "a menu's event may be the only way to the setup" {
  menu = "while True:\n  for event in pygame.event.get():\n    if event.key: START"
  expect left_after("lives = 5\nrun()", "import pygame\n{menu.replace("START", "play()")}") == ""
  expect left_after("import pygame\n{menu.replace("START", "lives = 5; return run()")}") == ""
  expect reasons("""
    import pygame
    def restart(snake): snake.clear()
    def run():
      snake = [1]
      while ask():
        snake.append(1)
        restart(snake)
    def play():
      {menu.replace("START", "run()").replace("\n", "\n  ")}
    """)
    == [("snake", :wrong_value("[]"))]
}

import ./samples { findings_of, kept_labels, labels, reasons }

fn game_holding(before: Str, change: Str, restart: Str) -> Text {
  """
    class Hero:
        def __init__(self): self.hp, self.bag = 3, []
    score, enemies, hero = 0, [\{"hp": 3}], Hero()
    def restart():
        global score, enemies, hero
        {restart}
    def play():
        {before}
        while True:
            {change}
            if ask(): restart()
    """
}

test "what play holds and changes isn't reset by a new object" {
  anew = `enemies, hero = [{"hp": 3}], Hero()`
  for (before, change, label) in [
    ("it = enemies", `for e in it: e["hp"] -= 1`, "enemies"),
    ("it = enemies", "enemies.pop()", "enemies"),
    ("it = enemies[0]", `it["hp"] -= 1`, "enemies"),
    ("it = enemies.pop", "it()", "enemies"),
    ("it = [enemies, 1]", "it[0].pop()", "enemies"),
    ("it = hero", "it.bag.append(1)", "hero"),
    ("it = hero.bag", "it.append(1)", "hero.bag"),
  ] {
    expect reasons(game_holding(before, change, anew)) == [(label, :replaced("it"))]
  }

  for restart in ["enemies.clear(); {anew}", "if ask(): {anew}"] {
    expect reasons(game_holding("it = enemies", "it.pop()", restart))
      == [("enemies", :replaced("it"))]
  }
}

test "what play holds is fine if it's restored in place, never changed, or passed to play afresh" {
  expect reasons(game_holding("it = enemies", "it.pop()", `enemies[:] = [{"hp": 3}]`)) == []
  expect reasons(game_holding("it = hero", "it.bag.append(1)", "hero.bag = []")) == []
  expect reasons(game_holding("it = hero", "enemies.pop()", `enemies, hero = [{"hp": 3}], Hero()`))
    == []
  expect reasons(game_holding("it = hero", "it.hp -= 1", "hero = Hero(); play()")) == []
  expect labels(findings_of(game_holding("it = hero", "it.hp -= 1", "hero = Hero()"), ["hp"])) == ""
}

test "an object that only play has is a leftover if its loop changes it" {
  for (before, change) in [
    ("it = []", "it.append(1)"),
    ("it = list(enemies)", "it.pop()"),
    ("it = Hero()", "it.bag.append(Hero())"),
  ] {
    expect reasons(game_holding(before, change, "pass")) == [("play.it", :only_in_play)]
    expect reasons(game_holding("{before}  # persist", change, "pass")) == []
    expect labels(findings_of(game_holding(before, change, "pass"), ["it"])) == ""
  }

  expect reasons(game_holding("it = Hero(); it.hp = 5", "print(it, Hero())", "pass")) == []
  expect reasons(game_holding("it = []", "it = [1]; it.pop()", "pass")) == []
  expect reasons(
    game_holding("it = []; enemies.append(it)", "enemies[-1].clear()", `enemies[:] = [{"hp": 3}]`)
  ) == []
  expect reasons(game_holding("it = []", "it.append(1)", "pass") + "; it.clear()") == []
  expect reasons(game_holding("it = Hero()", "it.hp -= 1", "pass") + "; it.hp = 3") == []
  expect reasons("""
    def restart(it): it.clear()
    def play(given):
        made = []
        while True:
            given.append(1)
            made.append(1)
            restart(made)
    play([])
    """)
    == [("play.given", :only_in_play)]
}

test "an object is still known by the name that it had before play's first restart" {
  expect reasons("""
    enemies = []
    def restart():
        global enemies
        enemies = []
    def play(foes):
        restart()
        while True: foes.append(restart())
    play(enemies)
    """)
    == [("enemies", :replaced("foes"))]
}

test "a number that's read from a loaded level isn't taken for a part of it" {
  (hurt, label) = each((`level["foes"]`, ""), ("foes", "level"))
  expect labels(findings_of("""
    level = json.load(file)
    def restart():
        global level
        level = json.load(file)
    def hurt(bats):
        for bat in bats: bat["hp"] -= 1
    def play():
        width, foes = level["width"], level["foes"]
        while True:
            draw(width + 1)
            hurt({hurt})
            restart()
    """))
    == label
}

test "what only play has may change once its loop is over" {
  expect reasons(game_holding("it = []", "print(it)", "pass") + "\n    it.append(1)") == []
}

test "a local that a loop in the setup has finished with holds nothing" {
  anew = `enemies = [{"hp": 3}]`
  expect reasons(game_holding("for it in enemies: pass", `enemies[0]["hp"] -= 1`, anew)) == []
}

// Whether a snake that only play has is listed, if each turn of the loop ends with these lines.
fn is_snake_listed(ending: Str) -> Bool {
  labels(findings_of("""
    def restart(): pass
    def play_round(snake):
        while ask(): snake.pop()
    def play():
        snake = [5, 4]
        while True:
            snake.insert(0, 6)
            {ending.replace("\n", "\n        ")}
    """))
    == "play.snake"
}

test "the loop only resets an object of its own by giving it its starting value, on every path" {
  for ending in [
    "if ask(): restart(); snake[:] = [5, 4]",
    "if ask():\n  restart()\n  snake.clear()\n  for n in 5, 4: snake.append(n)\nsnake.pop()",
    "if ask():\n  restart()\n  if ask(): snake[:] = [5, 4]\n  else: snake[:] = 5, 4",
    "if ask(): restart(); snake[:] = [5, 4]\nif ask(): restart(); snake[:] = [5, 4]",
    "if ask(): restart(); break\nif ask(): restart(); snake[:] = [5, 4]",
    "restart()\nsnake[:] = [5, 4]\nplay_round(snake)",
  ] {
    expect not is_snake_listed(ending)
  }

  for ending in [
    "if ask(): restart(); snake[:] = [5]",
    "if ask(): restart(); snake[:] = [5, 4]; snake.append(3)",
    "if ask():\n  restart()\n  snake[:] = [5, 4]\n  if ask(): snake.pop()",
    "if ask():\n  restart()\n  if ask(): continue\n  snake[:] = [5, 4]",
    "if ask(): restart(); snake[:] = [5, 4]\nif ask(): restart()",
    "if ask(): snake[:] = [5, 4]; restart()\nelse: snake[:] = [5, 4]; snake.pop(); restart()",
    "try:\n  restart()\n  save()\n  snake[:] = [5, 4]\nexcept OSError: pass",
  ] {
    expect is_snake_listed(ending)
  }
}

test "a field of an object that only play has can be marked to persist" {
  (change, field) = each(("it.hp -= 1", "hp"), ("it.bag.append(1)", "bag"))
  found = findings_of(game_holding("it = Hero()", change, "pass"), [field])
  expect labels(found) == "" and kept_labels(found) == "hero.{field} play.it.{field}"
  expect labels(findings_of(game_holding("it = Hero()", "it.hp = it.bag = 0", "pass"), [field]))
    == "play.it"
}

test "a function that the setup gives to a library may change what only play has" {
  expect reasons(game_holding("it = []; bind(lambda: it.append(1))", "print(it)", "pass"))
    == [("play.it", :only_in_play)]
}

import ./samples { findings_of }

// The reason that's given for `x`, which play replaces.
fn reason_for(start: Str, restart: Str) -> Text {
  found = findings_of("""
    import json, pygame, random
    x = {start}
    def play():
        global x
        x = ask()
    def restart():
        global x
        {restart.replace("\n", "\n    ")}
    """)
  text = leftovers(found)
  text.lines()[4].trim()
}

fn shown(start: Str) -> Text {
  reason_for(start, "pass").trim_prefix("restart() never restores it to ")
}

test "a value is only shown if it can be read" {
  for start in [
    "pygame.time.get_ticks()",
    "[random.randint(1, 6), pygame.K_UP]",
    "(random.random() * 5)",
    "pygame.display.Info().current_w",
    `json.load(open("level.json", encoding="utf8"))`,
  ] {
    expect shown(start) == start
  }

  expect shown("pygame.Rect(100, 100, 8, 8)") == "Rect at (100, 100)"
  expect shown("1 if ask() else 2") == "1 or 2"
  for start in [
    "random.choice([1, 2])",
    `json.load(file)["hp"]`,
    "pygame.image.load(file).get_rect(center=(5, 5))",
    "[1 if ask() else 2]",
    "len(sorted(names))",
    "lambda: 1",
  ] {
    expect shown(start) == "its starting value"
  }
}

test "a wrong value is only shown if it can be read, and told from the right one" {
  expect reason_for("pygame.Rect(1, 2, 8, 8)", "x = pygame.Rect(1, 2, 9, 9)")
    == "restart() changes it, but not back to Rect at (1, 2)"
  expect reason_for("0", "x = random.choice([1, 2])") == "restart() changes it, but not back to 0"
  expect reason_for("random.choice([1, 2])", "x = 0")
    == "restart() leaves it as 0, and not its starting value"
}

test "some paths are only said to restore it if one does" {
  for restart in [
    "if ask(): x = 0",
    "x = 0 if ask() else x",
    "if ask(): x = 5\nelif ask(): x = 6\nelif ask(): x = 0",
    "if ask(): x = 0\nif ask(): x += 1",
    "try: x = [0, load()][0]\nexcept OSError: pass",
    "for _ in saves(): x = 0",
  ] {
    expect reason_for("0", restart) == "Only some paths through restart() restore it to 0"
  }

  for restart in ["if ask(): x = 5", "if ask():\n  x = 0\n  x += 1"] {
    expect reason_for("0", restart) == "restart() changes it, but not back to 0"
  }

  expect reason_for("1 if ask() else 2", "if ask(): x = 1 if ask() else 2")
    == "Only some paths through restart() restore it to 1 or 2"
}

test "a value is only said not to be restored if that's certain" {
  for restart in ["x *= 0", "x = min(x, 0)", "x += 0 - x"] {
    expect reason_for("0", restart) == "restart() changes it, and may not restore it to 0"
  }

  expect reason_for("0", "x += 1") == "restart() changes it, but not back to 0"
  expect reason_for("[0, 0]", "x = [0, 0]\nx.reverse()")
    == "restart() changes it, and may not restore it to [0, 0]"
  expect reason_for("10", `x = int("12", base=8)`)
    == `restart() leaves it as int("12", base=8), which may not be 10`
  expect reason_for("pygame.K_UP", "x = pygame.K_DOWN")
    == "restart() leaves it as pygame.K_DOWN, and not pygame.K_UP"
}

import ./samples { added }

// The lines that are added to a script with this setup and play, whose restart is a block. The
// same game has to get the same lines for a function, and with its loop in a function.
fn lines_for(setup: Str, play: Str, restart: Str = "print()") -> List<Text> {
  top = "{setup}\nwhile running:  # play\n  {play.replace("\n", "\n  ")}\n  if ask():"
  as_block = added("running = True\n{top}  # restart\n    {restart}")
  as_function = added("def restart():\n  global x\n  {restart}\nrunning = True\n{top} restart()")
  expect as_function.filter(line => not line.starts_with("global ")) == as_block
  inside = "running = True\n{top.replace("  # play", "")}  # restart\n    {restart}"
  expect added("def play():\n  {inside.replace("\n", "\n  ")}\nplay()") == as_block
  as_block
}

const stars = "stars = []\nfor x in range(9):\n  stars.append(roll(x))"

test "a repeated loop gets a name of its own for a variable that the game uses" {
  renamed: List<Text> = ["stars = []", "for x_ in range(9):", "stars.append(roll(x_))"]
  expect lines_for("{stars}\nx = 100", "stars.pop()\nx += 1", "x = 100") == renamed
  expect lines_for("{stars}\nx = 100", "stars.pop()\nprint(x)") == renamed
  expect lines_for("{stars}\nx = 100", "stars.pop()\nx += 1") == renamed + ["x = 100"]
  expect lines_for(stars, "stars.pop()\nx = ask()\nprint(x)") == renamed
  expect lines_for(stars, "stars.pop()\nx = x_ = ask()")[1] == "for x__ in range(9):"
}

test "a repeated loop keeps a variable's name if only the setup uses it" {
  expect lines_for(stars.replace("x", "n"), "stars.pop()")[1] == "for n in range(9):"
}

test "a line never sets the loop's flag or a scratch variable" {
  expect lines_for("lives, running = 3, True", "lives -= 1\nif ask(): running = False")
    == ["lives = 3"]
  expect lines_for("lives = key = 3", "lives -= 1\nkey = ask()") == ["lives = 3"]
}

test "a variable that the loop builds on isn't renamed" {
  setup = "x = 0\nstars = []\nfor n in range(2):\n  x += 1\n  stars.append(1)\nx = 7"
  expect lines_for(setup, "stars.pop()\nprint(x)") == ["stars = [1, 1]"]
}

test "a line isn't used if it would add to a leftover that stays" {
  setup =
    "walls = []\ncoins = []\nfor n in range(2):\n  walls.append(roll())\n  coins.append(roll())"
  expect lines_for(setup, "walls.pop()\ncoins.pop()") == ["still walls", "still coins"]
}

import ./samples { added, leftovers }

// A game whose restart gives `lives` another value than its setup does. That's only listed if the
// game doesn't start switched off.
fn game_with(setup: Str, turn: Str, resets: Str = "on = True") -> Text {
  """
    lives = 0
    {setup}
    def restart():
        global on, lives
        lives = 3
        {resets.replace("\n", "\n    ")}
    def play():
        global on, lives, key, coins
        while True:
            {turn.replace("\n", "\n        ")}
            lives -= 1
            if ask(): on = False
    """
}

fn is_off(source: Str) -> Bool { not leftovers(source).has("lives") }

test "the tests of the calls on the way to the restart count for starting switched off" {
  helper = "on = False\ndef begin(): restart()"
  expect is_off(game_with(helper, "if ask(): begin()\nif not on: begin()"))
  expect not is_off(game_with(helper, "if ask(): begin()"))
}

test "a call that play can't get through to at the start doesn't count" {
  turn = each("if coins > 9 and not on: restart()", "if coins > 9:\n  if not on: restart()")
  expect not is_off(game_with("on = False\ncoins = 0", "{turn}\ncoins += 1"))
}

test "two variables may shut the way together" {
  expect is_off(game_with("on = False", "if not on or lives == 0: restart()"))
}

test "a game starts as it's set up if a value isn't known" {
  expect not is_off(game_with("on = load()", "if not on: restart()"))
  expect not is_off(game_with("on = False", "if not on: restart()", "on = load()"))
}

test "a game starts as it's set up if its restart doesn't shut the way" {
  expect not is_off(game_with("on = False", "if not on:\n  restart()\n  on = True", "pass"))
}

test "a press may be kept in a variable" {
  expect is_off(game_with("on = False\nkey = ''", "key = input()\nif key and not on: restart()"))
}

test "a test may be in a function that just returns it" {
  expect is_off(game_with("on = False\ndef is_over(): return not on", "if is_over(): restart()"))
}

test "a case is a test" {
  pattern = each("False", "False if ask()", "0 | 9", "True: pass\n  case _")
  expect is_off(game_with("on = False", "match on:\n  case {pattern}: restart()"))
}

test "a restart that only switches the game on by some paths isn't made to switch it off" {
  resets = "if {each("ask()", "input() == 'y'")}: on = True"
  expect added(game_with("on = False", "if not on: restart()", resets)) == []
}

test "a restart may go back to play itself" {
  expect is_off(game_with("on = False", "if not on: restart()", "on = True\nplay()"))
}

test "a call from the script's own loop or from a handler counts" {
  caller =
    each("while True:\n  if not on and ask(): restart()\n  play()", "bind(lambda: on or restart())")
  expect leftovers("""
    on, lives = False, 0
    def restart():
        global on, lives
        on, lives = True, 3
    def play():
        global on, lives
        lives -= 1
        on = lives > 0
    {caller}
    """)
    == []
}

test "another object's method of the same name isn't the restart" {
  expect leftovers("""
    class Timer:
        def restart(self): pass
    timer, on, lives = Timer(), False, 0
    def restart():
        global on, lives
        on, lives = True, 3
    def play():
        global lives
        lives -= 1
        if not on: timer.restart()
    """)
    == ["lives"]
}

test "what only some paths of a block set is patched as that first run leaves it" {
  expect added("""
    def play():
        on, lives, level = False, 0, 1
        while True:
            if not on and ask():  # restart
                on = True
                if level == 1: lives = 3
                continue
            lives -= 1
            level += 1
            on = ask()
    """)
    == ["lives = 3", "level = 1"]
}

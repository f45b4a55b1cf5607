import ./samples { findings_of, leftovers }

// Whether `x` is listed, in a script whose loop has these lines. RESTART stands for a call of the
// restart, and then for a block, which have to agree.
fn is_state(lines: Str, above: Str = "", handlers: [Text] = []) -> Bool {
  turn = if lines.contains("RESTART") { copy lines } else { "{lines}\nRESTART" }
  script = "x = 0\n{above}\nwhile True:  # play\n  {turn.replace("\n", "\n  ")}\nprint(x)"
  by_name =
    leftovers("def restart(): pass\n" + script.replace("RESTART", "if ask(): restart()"), handlers)
  expect leftovers(script.replace("RESTART", "if ask(): pass  # restart"), handlers) == by_name
  by_name.has("x")
}

test "a variable that's assigned before it's read, on every path, is scratch" {
  expect not is_state(
    each(
      "x = ask()\nprint(x)",
      "for x in ask(): print(x)",
      "for n, (y, *x) in ask(): print(x)",
      "if ask(): x = 1\nelse: x = 2\nprint(x)",
      "if ask(): x = 1\nelse: continue\nprint(x)",
      "if ask(): x = 1\nelse: exit()\nprint(x)",
      "if ask():\n  x = 1\n  print(x)",
      "if (x := ask()) == 1: pass\nelif x: pass",
      "try: x = ask()\nexcept E: continue\nprint(x)",
      "with ask() as f: x = f\nprint(x)",
      "match ask():\n  case [x] if x: print(x)",
      "match ask():\n  case 1: x = 1\n  case _: x = 2\nprint(x)",
      "while True:\n  x = ask()\n  if x: break\nprint(x)",
      "x = 0\nwhile x < 3: x += 1",
      "print([x for x in ask()])\nx = 1",
      "x = ask()\nprint(min(ask(), key=lambda y: y - x), any(x for _ in ask()))",
    )
  )
}

test "a variable that some path reads first is state" {
  expect is_state(
    each(
      "x += 1",
      "x = x + 1",
      "if ask(): x = 1\nprint(x)",
      "for x in ask(): pass\nprint(x)",
      "while ask(): x = 1\nprint(x)",
      "while True:\n  if ask(): break\n  x = 1\nprint(x)",
      "ask() and (x := 1)\nprint(x)",
      "0 < ask() < (x := 1)\nprint(x)",
      "try: x = ask()\nexcept E: pass\nprint(x)",
      "with suppress(E): x = ask()\nprint(x)",
      "try:\n  if ask(): continue\n  x = 1\nfinally: print(x)",
      "match ask():\n  case [x] if x: pass\n  case _: print(x)",
      "print(f'\{x}')\nx = 1",
      "x.y = 1\nx = ask()",
      "print(globals()['x'])\nx = 1",
      "print('\{x}'.format(**locals()))\nx = 1",
      "print(eval('x'))\nx = 1",
    )
  )
}

test "a read in a function counts from where it's called" {
  (above, call) = each(
    ("def f(): return x", "f()"),
    ("def g(): return x\ndef f(): return g() or f()", "f()"),
    ("class A:\n  def f(self): return x\na = A()", "a.f()"),
    ("class A:\n  @property\n  def f(self): return x\na = A()", "print(a.f)"),
    ("class A:\n  def __init__(self): self.y = x\nclass B(A): pass", "B()"),
    ("f = lambda: x", "f()"),
  )
  expect is_state("{call}\nx = ask()", above)
  expect not is_state("x = ask()\n{call}", above)
}

test "a function may assign a scratch variable first, if it's sure to be the one that's called" {
  above = "def f():\n  global x\n  x = ask()"
  expect not is_state("f()\nx = x.lower()", above)
  expect is_state("f()\nx = x.lower()", "{above}\nif ask(): f = print")
}

test "a read that may come at any time makes a variable state" {
  expect is_state("x = ask()", "def handler(): print(x)", handlers: ["handler"])
  expect is_state(
    "x = ask()",
    each(
      "def f(): print(x)\nscreen.onkey(f)",
      "def f(): print(x)\nscreen.onkey(lambda: f())",
      "class A:\n  def __str__(self): return x",
      "def f(): yield x\nsteps = f()",
      "later = (x for _ in ask())",
      "names = globals()",
    ),
  )
  expect leftovers("""
    import hud
    def restart(): pass
    while True:  # play
        hud.draw()
        x = ask()
        if ask(): restart()
    --- hud.py
    import __main__
    def draw(): print(__main__.x)
    """)
    == ["x"]
}

test "a variable has to be scratch in each inner while that carries on" {
  expect is_state("x = 3\nwhile x:\n  x -= 1\n  RESTART")
  expect is_state("x = 0\nwhile ask():\n  if ask(): x = 1\n  RESTART\nprint(x)")
  expect not is_state("x = 3\nwhile x:\n  x -= 1\n  if ask():\n    RESTART\n    break")
  expect not is_state("while ask():\n  x = ask()\n  RESTART\n  print(x)")
  expect not is_state("x = ask()\nwhile ask():\n  RESTART\nprint(x)")
}

test "a function's loop can make a variable state, and so can any if a library calls the restart" {
  expect leftovers("""
    def restart(): pass
    def level():
        while ask():
            print(x)
            if ask(): restart()
    while True:  # play
        x = y = ask()
        level()
    """)
    == ["x"]
  expect leftovers("""
    def restart(): pass
    screen.onkey(restart)
    while True:  # play
        x = y = 0
        while ask(): x += 1
    """)
    == ["x"]
}

test "a flag that the restart sets ends an inner loop, whether it's a block or a function" {
  turn = "while True:  # play\n  x = 3\n  on = True\n  while on:\n    x -= 1\n    if ask():"
  expect leftovers("{turn}  # restart\n      on = False") == []
  expect leftovers("def restart():\n  global on\n  on = False\n{turn} restart()") == []
  expect leftovers("def go():\n  global on\n  on = True\n{turn}  # restart\n      on = False; go()")
    .has("x")
}

test "only what the loop's own lines assign is scratch" {
  expect is_state("f()", "def f():\n  global x\n  x = ask()")
}

test "a scratch variable isn't mentioned, even if it's marked or the restart assigns it" {
  found = findings_of(
    """
      score = key = n = 0
      while True:  # play
          key = ask()  # persist
          score += 1
          if key:  # restart
              final = score
              for n in range(3): score = 0
      """,
    ["final"],
  )
  expect found.differing() == [] and found.kept == []
}

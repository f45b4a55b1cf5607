import ./samples { game_of }

// The names of the functions that may run at any time.
fn loose(source: Str) -> List<Text> {
  game = game_of(source)
  find(game).loose.map(code => copy function_of(game, code).name).sorted()
}

test "a function that's only ever called can't run at other times" {
  use = each(
    "f()",
    "pass",
    "xs.sort(key=f)",
    "for x in map(f, xs): pass",
    "print(sum(f() for x in xs))",
    "max(xs, key=lambda x: f())",
    "g = lambda: f()",
    "a, b = (f() for x in xs)",
    "globals()['f']()",
  )
  expect loose("def f(): pass\n{use}") == []
}

test "a function that's kept may run at other times" {
  use = each(
    "screen.onkey(f)",
    "keys = \{'r': f}",
    "keys = dict(r=f)",
    "button.on_click = f",
    "def g(then=f): pass",
    "def g(): return f",
    "later = map(f, xs)",
    "later = (f() for x in xs)",
    "g = f or h",
  )
  expect loose("def f(): pass\n{use}") == ["f"]
}

test "what a library or Python itself calls may run at other times" {
  expect loose("""
    @window.event
    def on_key(): pass
    def steps(): yield 1
    root.after(9, lambda: 1)
    class Foe(Thread):
        def __init__(self): super().__init__()
        def __str__(self): pass
        def run(self): pass
        def move(self): pass
        @property
        def hp(self): pass
    move = Foe().hp
    if isinstance(foe, Foe): foe.move(move)
    """)
    == ["<lambda>", "Foe.__str__", "Foe.run", "on_key", "steps"]
}

test "a class that's kept may be made at any time, and a method that's looked up be called" {
  class = "class Foe:\n  def __init__(self): pass\n  def move(self): self.move()\n"
  expect loose("{class}kinds = [Foe]") == ["Foe.__init__"]
  expect loose("@register\n{class}") == ["Foe.__init__"]
  expect loose("@dataclass(order=True)\n{class}") == []
  expect loose("{class}getattr(foe, 'move')") == ["Foe.move"]
  expect loose("{class}getattr(foe, name)") == ["Foe.__init__", "Foe.move"]
}

test "an import only lets go of a function if it renames it" {
  expect loose("from world import f, g as h\n--- world.py\ndef f(): pass\ndef g(): pass") == ["g"]
}

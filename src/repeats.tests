import ./entries
import ./findings
import ./samples { findings_of, game_of, reasons }

// Play has these lines above a loop that adds to `score`, and the script calls it over and over.
fn frame(top: Str, above: Str, restart: Str = "pass") -> Text {
  """
    import pygame
    class Hero:
        def __init__(self, hp=3): self.hp, self.bag = hp, []
    score = 0
    {top}
    def restart():
        global score, it, other
        score = 0
        {restart}
    def play():
        global score, it, other
        {above.replace("\n", "\n    ")}
        while ask():
            score += 1
            if ask(): restart()
    while True: play()
    """
}

// Each leftover, with its starting value if that can be shown.
fn starts(source: Str, persisting: [Text] = []) -> Text {
  findings_of(source, persisting).leftovers
    .map(each => "{each.place.label}={each.start_value else "?"}")
    .join(" ")
}

test "what a press or a later call may set above the loop starts as it was before" {
  for above in [
    "if keyboard.space: it = 1",
    "if input(): it = 1",
    "for event in pygame.event.get(): it = 1",
    "if score < 5: it = 1\nelse: it = 2",
    "if score > 5: it = 1",
    "it = it * 0.5\nif input(): it -= 1",
  ] {
    expect starts(frame("it = 0", above)) == "it=0"
    expect starts(frame("it = 0", above, "it = 0")) == ""
  }
}

test "what only the restart changes is also left by an earlier call" {
  expect starts(frame("it, other = 0, 1", "it = other * 2", "other += 1")) == "it=0"
  expect starts(frame("it, other = 0, 1", "it = other * 2", "other = 1")) == ""
  expect starts(frame("it = None", "if it is None: it = Hero()", "it = None")) == ""
}

test "what only the first call makes is setup, until something changes it" {
  expect starts(frame("it = None", "if it is None: it = pygame.font.Font(None, 9)")) == ""
  expect starts(frame("it = False", "if not it: it = True")) == ""
  expect starts(frame("it = None", "if it is None: it = Hero()\nif input(): it.hp -= 1"))
    == "it=None"
}

test "what may fail to load is setup" {
  expect starts(frame("it = 0", "try: it = int(read())\nexcept OSError: pass")) == ""
}

test "a set that's added to above the loop is play's change, unless it's emptied first" {
  expect starts(frame("it = set()", "it.add(1)")) == "it=set()"
  expect starts(frame("it = set()", "it.clear(); it.add(1)")) == ""
}

test "each field is set up or carried over for itself, even if the restart replaces its object" {
  above = "it.hp = 5; it.bag.append(1)"
  expect starts(frame("it = Hero()", above)) == "it.bag=[]"
  expect findings_of(frame("it = Hero()", above, "it = Hero(5)")).differing() == []
  expect findings_of(frame("it = Hero()", above, "it = Hero()")).differing() == ["it.hp"]
}

test "what persists doesn't keep what's made from it from being setup" {
  for (top, above) in [
    ("other = 0", "other += 1\nit = other"),
    ("other = 0", "it = other\nother += 1"),
    ("other = []", "other.append(1); other = other[-3:]\nit = len(other)"),
  ] {
    expect starts(frame("it = 9\n{top}  # persist", above)) == ""
    expect starts(frame("it = 9\n{top}", above), ["other"]) == ""
    expect starts(frame("it = 9\n{top}", above)).starts_with("it=9 other=")
  }
}

test "a module that's imported above the loop gives the starting values" {
  expect starts(
    frame("", "import world\nworld.n += 1; world.xs.append(1)") + "\n--- world.py\nn, xs = 0, []"
  ) == "world.n=0 world.xs=[]"
}

test "what has no value before the first call has no starting value" {
  expect reasons(frame("", "it = score - 5")) == [("it", :no_start)]
  expect reasons(frame("", "it = score - 5", "it = 9")) == []
}

test "play that runs once, or whose loop can't end, keeps all of its setup" {
  source = frame("it = 0", "it += 1", "it = 0").replace("score += 1", "it += 1")
  expect starts(source) == ""
  expect starts(source.replace("while True: play()", "play()")) == "it=1"
  expect starts(source.replace("while ask()", "while True")) == "it=1"
}

test "a local that's worked out from what a call left may have more in it next time" {
  expect starts("""
    class Bat:
        def bite(self): wounds.append(1)
    class Rat:
        def bite(self): pass
    foes, wounds, shown = [Rat()], [], 1
    def restart(): foes[:] = [Rat()]
    def play():
        global shown
        if len(foes) > 1: foes.append(Bat())
        todo, count, i = foes[:], len(foes), 0
        foes.append(Rat())
        while i < count:
            todo[i].bite()
            shown = count
            i += 1
            if ask(): restart()
    """)
    == "wounds=[] shown=1"
}

test "an object that's first made above the loop is setup, apart from the fields that vary" {
  expect reasons(frame("", "it = Hero(score)")) == [("it.hp", :no_start)]
  expect reasons(frame("", "it = Hero(score)", "it.hp = 0")) == []
  expect starts(
    frame("", "it = Hero(score)", "it.hp = 0").replace("score += 1", "score += it.bag.pop()")
  ) == "it.bag=[]"
  expect starts(frame("it = None", "it = Hero(score)")) == "it=None"
  expect reasons("""
    class Game:
        def __init__(self): self.lives, self.speed, self.foes = 3, level, [Foe(level)]
        def restart(self): self.foes = []
    class Foe:
        def __init__(self, hp): self.hp = hp
        def bite(self): wounds.append(1)
    level, wounds = 1, []
    def play():
        global level
        game = Game()
        while ask():
            level += 1
            game.lives -= 1
            for foe in game.foes: foe.bite()
            if ask(): game.restart()
    """)
    == [
      ("level", :forgotten),
      ("wounds", :forgotten),
      ("self.lives", :forgotten),
      ("self.speed", :no_start),
    ]
}

test "a class that's defined above the loop is the same in each call" {
  expect starts(frame("it = []", "class Bat: pass\nit = [Bat()]")) == ""
}

test "play is also left to a library if the script only starts it off" {
  source = frame("it = 0", "it += 1")
  for script in [
    "play()\nclock.schedule(play)",
    "def tick():\n  play()\n  root.after(16, tick)\ntick()",
    "def tick():\n  play()\n  ontimer(lambda: tick(), 16)\ntick()",
    "class App:\n  def tick(self):\n    play()\n    root.after(16, func=self.tick)\nApp().tick()",
  ] {
    expect starts(source.replace("while True: play()", script)) == "it=0"
  }

  for script in [
    "def timed(function): function()\ntimed(play)",
    "def draw(game): show(game)\ndef game(): play()\ngame()",
  ] {
    expect starts(source.replace("while True: play()", script)) == ""
  }
}

test "a setup may use a field that's the same in whatever replaces its object" {
  above = "it.bag = [it.hp]"
  replaced = frame("it = Hero()", above, "it = Hero(); {above}")
  expect starts(replaced.replace("score += 1", "it = Hero()")) == ""
  expect starts(replaced.replace("score += 1", "it = Hero(4)")) == "it.bag=[]"
  expect starts(frame("it = Hero()", above, "it = Hero()").replace("score += 1", "it.bag.pop()"))
    == "it.bag=[3]"

  rect = frame("it = pygame.Rect(0, 0, 4, 4)", "it.center = 9, 9", "it = pygame.Rect(7, 7, 4, 4)")
  expect starts(rect.replace("score += 1", "it = it.move(1, 1)")) == ""
}

test "what's carried over doesn't take along the setup of what it used to refer to" {
  source = frame("other = Hero()\nit = [other]", "other.hp = 5\nit = it + [1]")
  expect starts(source.replace("score += 1", "other.hp -= 1")) == "other.hp=5 it=[Hero(...)]"
}

test "calling an inner play function again doesn't make play run again" {
  game = game_of("""
    foes = []
    def restart(): pass
    def level():
        global foes
        foes = []
        foes.append(1)
        while ask(): restart()
    def play():
        level()
        level()
    play()
    """)
  expect findings.check(game, entries.find(game, ["play", "level"], "restart")).labels() == []
}

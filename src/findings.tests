import ./samples { findings_of, labels, reasons }

fn templates(source: Str) -> List<(Text, List<Text>)> {
  findings_of(source).leftovers
    .filter(leftover => leftover.is_template)
    .map(leftover => (copy leftover.place.label, copy leftover.aliases))
}

test "each leftover has its reason" {
  expect reasons("""
    enemies, score, lives, level, speed, ammo, coins, wave = [], 0, 3, 1, 2, 6, 0, []
    def play():
        global score, lives, level, speed, ammo, coins, last_hit
        enemies.append(1)
        wave.pop()
        score = lives = level = speed = ammo = coins = last_hit = ask()
    def restart():
        global lives, speed, ammo, coins
        score = 0
        lives = 5
        speed = level * 2
        wave.append(1)
        ammo = 6
        if ask(): return
        coins = 0
    """)
    == [
      ("enemies", :forgotten),
      ("score", :local_instead(9)),
      ("lives", :wrong_value("5")),
      ("level", :forgotten),
      ("speed", :built_from("level")),
      ("coins", :some_paths([14])),
      ("wave", :incomplete),
      ("last_hit", :no_start),
    ]
}

fn game_with_template(first: Str, again: Str, change: Str) -> Text {
  """
    import copy
    WAVE = [\{"hp": 3}]
    enemies = {first}
    def play():
        {change}
    def restart():
        global enemies
        enemies = {again}
    """
}

test "a template is spotted when play alters it through another name" {
  hurt = `for enemy in enemies: enemy["hp"] -= 1`
  altered: List<(Text, List<Text>)> = [("WAVE", ["enemies"])]
  expect templates(game_with_template("WAVE", "WAVE", "enemies.pop()")) == altered
  expect templates(game_with_template("WAVE[:]", "list(WAVE)", hurt)) == altered
  expect reasons(game_with_template("WAVE", "WAVE[:]", hurt))
    == [("WAVE", :forgotten), ("enemies", :built_from("WAVE"))]

  // Only the round after a restart alters this one.
  expect templates(game_with_template("copy.deepcopy(WAVE)", "WAVE", hurt)) == altered
}

test "a copy that's deep enough leaves nothing over" {
  hurt = `for enemy in enemies: enemy["hp"] -= 1`
  expect reasons(game_with_template("WAVE[:]", "list(WAVE)", "enemies.pop()")) == []
  expect reasons(game_with_template("copy.deepcopy(WAVE)", "[dict(e) for e in WAVE]", hurt)) == []
}

test "a template is spotted when play alters a field of it" {
  expect templates("""
    START = \{"hp": 3}
    stats = START
    def play(): stats["hp"] -= 1
    def restart():
        global stats
        stats = START
    """)
    == [(`START["hp"]`, ["stats"])]
}

test "a name that was imported keeps the old list" {
  expect reasons("""
    import world
    from world import enemies
    def play(): enemies.append(1)
    def restart(): world.enemies = []
    --- world.py
    enemies = []
    """)
    == [("enemies", :forgotten)]
}

test "what only the restart changes isn't a leftover" {
  found =
    findings_of("rounds = 1\ndef play(): pass\ndef restart():\n  global rounds\n  rounds += 1")
  expect found.leftovers.is_empty()
    and found.changed_by_restart.map(place => copy place.label) == ["rounds"]
}

test "menus that all lead to each other are traced quickly" {
  var source: Text =
    "score = 0\ndef play():\n  global score\n  score += 1\ndef restart(): screen0()\n"
  for screen in 0..12 {
    source.add("def screen{screen}():\n  while True:\n    if back(): return\n")
    for other in 0..12 { source.add("    if button(): screen{other}()\n") }
  }

  expect labels(findings_of(source + "screen0()\nplay()")) == "score"
}

test "a template that only reaches play after several restarts is spotted" {
  expect labels(findings_of("""
    WAVE, next_wave, enemies = [1], [1], [1]
    def play(): enemies.pop()
    def restart():
        global enemies, next_wave
        enemies, next_wave = next_wave, WAVE
    """))
    == "WAVE next_wave enemies"
}

test "a field is compared even if play only replaces the object that has it" {
  expect reasons("""
    class Hero:
        def __init__(self, hp): self.hp = hp
    hero = Hero(2)
    def play():
        global hero
        hero = Hero(9)
    def restart():
        global hero
        hero = Hero(3)
    """)
    == [("hero.hp", :wrong_value("3"))]
}

test "a list that grows with every round doesn't keep the rounds going" {
  expect labels(findings_of("""
    xs = ys = [0, 1]
    def play():
        global xs
        ys[:] = [9]
        xs = xs + [5]
    def restart(): ys[:] = xs
    """))
    == "xs ys"
}

test "a template's list is spotted when a shallow copy has it under the same key" {
  expect templates("""
    START = \{"bag": []}
    hero = dict(START)
    def play(): hero["bag"].append(1)
    def restart(): pass
    """)
    == [(`START["bag"]`, [`hero["bag"]`])]
}

test "rounds go on while the restart keeps changing which names share a list" {
  expect labels(findings_of("""
    front = back = log = []
    def play(): log.append(3)
    def restart():
        global front, back
        back[:] = front
        back = front
        front.clear()
        front = []
    """))
    == "log"
}

test "a list isn't said to be made from another that it only shares" {
  expect reasons("""
    xs = ys = [1, 2]
    def play(): xs.append(7)
    def restart():
        global ys
        if ask(): xs.append(1)
        else: ys = {each("[4]", "ys + [1]")}
    """)
    == [("xs", :incomplete), ("ys", :incomplete)]
}

test "a list isn't said to be made from another that the restart only may have replaced" {
  expect reasons("""
    xs = ys = [1, 2]
    def play(): xs.append(7)
    def restart():
        global ys
        try: ys = load()
        except OSError: pass
        while ask(): ys = [4]
        xs.append(1)
    """)
    == [("xs", :incomplete), ("ys", :incomplete)]
}

test "what play is given isn't a template" {
  expect templates("foes = []\ndef play(it): it.append(1)\ndef restart(): pass\nplay(foes)") == []
}

test "a name that a module only passes on is checked, if play uses it from there" {
  expect labels(findings_of("""
    import settings
    def play(): settings.lives -= 1
    def restart(): pass
    --- settings.py
    from defaults import lives
    --- defaults.py
    lives = 3
    """))
    == "settings.lives"
}

test "a template is spotted through a library's record" {
  making = each("SimpleNamespace(foes=WAVE)", "Level(WAVE)", "replace(FIRST)")
  expect labels(findings_of("""
    from collections import namedtuple
    from dataclasses import dataclass, replace
    from types import SimpleNamespace
    Level = namedtuple("Level", "foes")
    @dataclass
    class Stage:
        foes: list
    WAVE = [1]
    FIRST = Stage(WAVE)
    level = {making}
    def play(): level.foes.pop()
    def restart():
        global level
        level = {making}
    """))
    .starts_with("WAVE")
}

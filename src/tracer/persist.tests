import /src/keeping { UnknownState }
import /src/samples { findings_of, kept_labels, labels, reasons }

fn game_with_records(mark: Str) -> Text {
  """
    best = 0  {mark}
    {mark}
    scores = []
    stats = \{"wins": 0,  {mark}
             "shots": 0}
    class Player:
        record = 0  {mark}
        def __init__(self):
            self.coins = 0  {mark}
            self.hp = 3 + self.coins
    def sprite(name, cache=\{}):  {mark}
        cache[name] = 1
    player = Player()
    title = "# persist"
    def play():
        global best, title
        best = title = stats["wins"] = stats["shots"] = player.record = player.coins = player.hp = ask()
        scores.append(best)
        sprite(ask())
    def restart():
        global best
        best = max(best, stats["shots"])
        player.hp = 3 + player.coins
    """
}

test "what's marked to persist is left alone, and the rest isn't" {
  expect labels(findings_of(game_with_records("")))
    == `best scores stats["wins"] stats["shots"] sprite(cache=) player.coins player.hp title player.record`
  expect labels(findings_of(game_with_records("# persist"))) == `stats["shots"] title`
  names: List<Text> = ["best", "scores", `stats["wins"]`, "record", "player.coins", "sprite"]
  expect labels(findings_of(game_with_records(""), names)) == `stats["shots"] title`
  expect findings_of(game_with_records(""), ["bets"]) fails UnknownState { name: "bets" }
}

test "a mark doesn't spread to what the marked state only refers to" {
  expect labels(findings_of("""
    class Game:
        def __init__(self):
            self.score = 0
            self.stats = Stats(self)  # persist
    class Stats:
        def __init__(self, game): self.game, self.wins = game, 0
    game, enemies = Game(), []
    last_wave = None  # persist
    def play():
        global last_wave
        last_wave = enemies
        enemies.append(1)
        game.score = game.stats.wins = 1
    def restart(): pass
    """))
    == "game.score enemies"
}

test "a change to what persists doesn't make a leftover of what only the restart changes" {
  found = findings_of("""
    rounds = [\{"best": 0}]
    def play(): rounds[0]["best"] += 1  # persist
    def restart(): rounds.append(1)
    """)
  expect labels(found) == "" and found.differing() == ["rounds"]
}

// Play changes `shown`, and the restart works it out from `table` again.
fn game_showing(table: Str, change: Str, restart: Str) -> Text {
  """
    table = {table}
    shown = len(table)
    def play():
        global shown
        {change}
        shown = ask()
    def restart():
        global shown, table
        {restart}
        shown = len(table)
    """
}

test "what persists is no reason to list what's made from it" {
  expect reasons(game_showing("[]", "table.append(1)", "table = table[:3]  # persist")) == []
  expect reasons(game_showing("[]  # persist", "pass", "table.append(shown)")) == []
  expect reasons(game_showing("[]  # persist", "table.append(1)", "table = sorted(table)")) == []
  named = game_showing(`{"ann": 1}`, "table['ann'] += 1", "table = \{**table, 'bo': 0}")
  expect findings_of(named, ["table"]).labels() == []
}

test "other state that the restart stores in what persists is still checked" {
  expect reasons("""
    table = []  # persist
    bag = []
    def play():
        for each in table: each.append(1)
    def restart(): table.append(bag)
    """)
    == [("bag", :forgotten)]
}

test "--persist marks an entry itself, even in a dictionary that play adds keys to" {
  found = findings_of(
    """
      state = \{"best": \{"ann": 1}}
      def play(): state["key"] = 1
      def restart(): pass
      """,
    [`state["best"]`],
  )
  state = only_object(found.start.memory.get(attribute(0, "state"))) else panic("it's one object")
  expect found.after.persists(Cell { object: state, key: :item(:literal(:text("best"))) })
}

// Each line of a game, with all the state that a mark on it stands for.
const marking_lines: List<(Str, Str)> = [
  ("from dataclasses import dataclass", ""),
  ("START = (0, 0)", "START"),
  ("spot = START", "spot"),
  ("foes = [\{'hp': 3}]", "foes"),
  ("seen = foes", "seen"),
  ("count = len([foe for foe in foes])", "count"),
  ("is_on = foes and True", "is_on"),
  ("stats = \{'shots': 0,", `stats["shots"]`),
  ("         'wins': 0}", `stats["wins"]`),
  ("class Enemy:", "Enemy"),
  ("    speed = 2", "Enemy.speed"),
  ("    class Boss:", "Enemy.Boss"),
  ("        best = 0", "Enemy.Boss.best"),
  ("class Bat: wings = 2", "Bat.wings"),
  ("class Game:", "Game"),
  ("    def __init__(self):", "Game.__init__"),
  ("        self.lives = 3", "game.lives"),
  ("        self.top = 0", "game.top"),
  ("game = Game()", "game"),
  ("@dataclass", ""),
  ("class Hero:", "Hero"),
  ("    coins: int = 0", "Hero.coins hero.coins"),
  ("hero = Hero()", "hero"),
  ("def note(item, log=[], times=1):", "note(log=)"),
  ("    log.append(item)", ""),
  ("def hunt(item,", "hunt"),
  ("         prey=foes):", "hunt(prey=)"),
  ("    pass", ""),
  ("def each_foe():", "each_foe"),
  ("    yield from foes", ""),
  ("for foe in each_foe():", ""),
  ("    pass", ""),
  ("match foes:", ""),
  ("    case [_]:", ""),
  ("        mode = 1", "mode"),
  ("def save():", "save"),
  ("    global count", ""),
  ("    try:", ""),
  ("        return 1", ""),
  ("    finally:", ""),
  ("        count = 2", "count"),
  ("def restart(): pass", ""),
  ("def play():", "play"),
  ("    global spot, mode", ""),
  ("    note(save())", ""),
  ("    spot = (1, 1)", "spot"),
  ("    mode += 1", "mode"),
]

test "a mark stands for what its own line assigns, and for nothing else" {
  at = each(0..marking_lines.size)
  (line, marked) = marking_lines[at]
  var lines = marking_lines.map(each => copy each.0)
  lines[at] = each("{line}  # persist", "# persist\n{line}")
  found = findings_of(lines.join("\n"))
  expect (line, found.kept.map(place => copy place.label).sorted().join(" ")) == (line, marked)

  // Whatever else play changes is still listed.
  expect found.labels().has("spot") == (marked != "spot")
}

test "what's marked as a local persists under the first name that it gets" {
  found = findings_of("""
    def load():
        table = []  # persist
        return table
    scores = load()
    shown = scores
    def play(): shown.append(1)
    def restart(): pass
    """)
  expect labels(found) == "" and kept_labels(found) == "scores"
}

test "prose isn't a mark, and nor is a marked line that's commented out" {
  lines = each("sparks = []  # persistent sparks", "# best = 0  # persist\nsparks = []")
  expect labels(findings_of("{lines}\ndef play(): sparks.append(1)\ndef restart(): pass"))
    == "sparks"
}

type Word = persist | persists | persistent | persistence | sparks | hash

test "a comment is a mark just if it begins with the word" (words: List<Word>, is_above: Bool) {
  comment = "# {words.map(word => if word is :hash { "#" } else { word.name }).join(" ")}"
  lines = if is_above { "{comment}\nsparks = []" } else { "sparks = []  {comment}" }

  // After code, it may follow another comment, such as a linter's.
  comments = words.split_where(word => word is :hash).map(part => part.first() == Word.persist)
  is_mark = if is_above { comments.first() == true } else { comments.has(true) }
  found = findings_of("{lines}\ndef play(): sparks.append(1)\ndef restart(): pass")
  expect (kept_labels(found), labels(found))
    == if is_mark { ("sparks", "") } else { ("", "sparks") }
}

// Pieces of state whose labels overlap, each with its startup and play's change.
table Namesake | label: Str          | startup: Str                     | change: Str {
  global       | "score"             | "score = 0"                      | "global score; score += 1"
  field        | "player.score"      | "player.score = 0"               | "player.score += 1"
  inner_field  | "team.player.score" | "team.player.score = 0"          | "team.player.score += 1"
  in_module    | "world.score"       | "world.score = 0"                | "world.score += 1"
  like_module  | "player.spawned"    | "from player import spawn"       | "spawn()"
  of_class     | "Hero.score"        | "Hero.score = 0"                 | "Hero.score += 1"
  of_instance  | "rival.score"       | "rival = Hero(); Hero.score = 0" | "rival.score += 1"
}

fn game_with_namesakes(present: [Namesake]) -> Text {
  """
    import world
    class Hero: pass
    class Team: pass
    player, team = Team(), Team()
    team.player = Team()
    {present.map(each => copy each.startup).join("\n")}
    def play(): pass; {present.map(each => copy each.change).join("; ")}
    def restart(): pass
    --- world.py
    pass
    --- player.py
    spawned = 0
    def spawn():
        global spawned
        spawned += 1
    """
}

test "a whole label marks only its own state, and a shorter name all that it fits" (
  chosen: Set<Namesake>,
) {
  present = Namesake.all.filter(each => chosen.has(each))
  source = game_with_namesakes(present)
  all = Set.of(present.map(each => copy each.label))
  expect Set.of(findings_of(source).labels()) == all
  for label in all {
    expect Set.of(findings_of(source, [label]).labels()) == all.filter(each => each != label)
  }

  // An object's name covers its own fields.
  expect Set.of(findings_of(source, ["player"]).labels())
    == all.filter(each => each != "player.score")
  if not all.has("score") and all.any(label => label.ends_with(".score")) {
    expect Set.of(findings_of(source, ["score"]).labels())
      == all.filter(each => each == "player.spawned")
  }
}

test "a function's or an import's name isn't state, but one that only the restart assigns is" {
  (top, restart, left) = each(
    ("def time(): pass", "pass", ""),
    ("import time", "time.sleep(1)", ""),
    ("", "global time; time = game.time", "game.time"),
  )

  expect labels(
    findings_of(
      """
        {top}
        class Game: pass
        game = Game()
        game.time = 0
        def play(): game.time += 1
        def restart(): {restart}
        """,
      ["time"],
    )
  ) == left
}

test "a namespace is checked whole unless a field is marked, even one that play adds" {
  game = """
    from types import SimpleNamespace
    class Hero:
        def __init__(self): self.wins = 0  # persist
    hero = Hero()
    state = SimpleNamespace(score=0, owner=hero)
    def play(): state.score = state.best = ask()
    def restart(): pass
    """
  expect labels(findings_of(game)) == "state"
  expect labels(findings_of(game, ["state.best"])) == "state.score"
}

// Builds and checks games for the other modules' tests. Play and the restart are the lines that end
// in "# play" and "# restart", or else the functions of those names.
import ./entries
import ./explanations { Reason }
import ./findings { Findings }
import ./game { Game }
import ./patch { Patch }
import ./python { Lines }

// A line such as "--- world.py" begins another file. What comes before the first is game.py.
pub fn game_of(text: Str, lines: Lines = Lines {}) -> Game {
  var files = Map<Text, Text>(), current: Text = "game.py"
  for line in text.lines() {
    if line.strip_prefix("--- ") is some(file) {
      current = file
    } else {
      files.get_or_insert(current, "").add("{line}\n")
    }
  }

  game.load("game.py", files["game.py"], lines, file => files.get(file))
}

// What to give for "play" or "restart" on the command line.
fn entry(source: Str, word: Str) -> Text {
  at = source.lines().find_where(line => line.ends_with("# {word}")) else return word
  "{at + 1}"
}

// `loaded` is the game in `source`, or a patched version of it.
fn checked(source: Str, loaded: Game, persisting: [Text], handlers: [Text]) -> Findings {
  plays = [entry(source, "play")] + handlers
  findings.check(loaded, entries.find(loaded, plays, entry(source, "restart")), persisting)
}

// `persisting` is given to `--persist`, and each of `handlers` to a further `--play`.
pub fn findings_of(source: Str, persisting: [Text] = [], handlers: [Text] = []) -> Findings {
  lines = entries.lines([entry(source, "play")], entry(source, "restart"))
  checked(source, game_of(source, lines), persisting, handlers)
}

pub fn leftovers(source: Str, handlers: [Text] = []) -> List<Text> {
  findings_of(source, [], handlers).labels()
}

// The leftovers' labels, with spaces between them.
pub fn labels(found: Findings) -> Text { found.labels().join(" ") }

// Likewise for what's left alone, as marked to persist.
pub fn kept_labels(found: Findings) -> Text { found.kept.map(place => copy place.label).join(" ") }

pub fn reasons(source: Str) -> List<(Text, Reason)> {
  findings_of(source).leftovers.map(leftover => (copy leftover.place.label, copy leftover.reason))
}

pub fn patch_for(source: Str, handlers: [Text] = []) -> Patch {
  found = Frozen.of(findings_of(source, [], handlers))
  patch.propose(found, changed => checked(source, changed, [], handlers))
}

// The lines that the patch adds, without their indentation, and then what it leaves over.
pub fn added(source: Str, handlers: [Text] = []) -> List<Text> {
  proposal = patch_for(source, handlers)
  proposal.diff.lines()
      .filter(line => line.starts_with("+") and not line.starts_with("+++"))
      .map(line => copy line[1..].trim())
    + proposal.remaining.map(label => "still {label}")
}

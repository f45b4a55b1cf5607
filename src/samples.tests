// Builds games for the other modules' tests.
import ./game { Game }
import ./python { Lines }

// A line such as "--- world.py" begins another file. What comes before the first is game.py.
pub fn game_of(text: Str, lines: Lines = Lines {}) -> Game {
  var files = Map<Text, Text>(), current: Text = "game.py"
  for line in text.lines() {
    if line.strip_prefix("--- ") is some(file) {
      current = file
    } else {
      files.get_or_insert(current, "").add("{line}\n")
    }
  }

  game.load("game.py", files["game.py"], lines, file => files.get(file))
}

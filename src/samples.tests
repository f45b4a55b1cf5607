// Builds games for the other modules' tests.
import ./game { Game }

// A line such as "--- world.py" begins another file. What comes before the first is game.py.
pub fn game_of(text: Str) -> Game {
  var files = Map<Text, Text>(), current: Text = "game.py"
  for line in text.lines() {
    if line.strip_prefix("--- ") is some(file) {
      current = file
    } else {
      files.get_or_insert(current, "").add("{line}\n")
    }
  }

  game.load("game.py", files["game.py"], file => files.get(file))
}

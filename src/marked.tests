// Games whose loop or restart is named by its line. A comment marks each of those lines.
import ./entries
import ./findings { Findings }
import ./game { Game }
import ./patch
import ./samples { game_of }

// The number of the line that ends in the mark, or else the mark's word as a function's name.
fn named(source: Str, word: Str) -> Text {
  at = source.lines().find_where(line => line.ends_with("# {word}")) else return word
  "{at + 1}"
}

fn checked(source: Str, loaded: Game, persisting: [Text]) -> Findings {
  var plays: List<Text> = [named(source, "play")]
  if source.contains("def handler(") { plays.push("handler") }
  findings.check(loaded, entries.find(loaded, plays, named(source, "restart")), persisting)
}

pub fn findings_of(source: Str, persisting: [Text] = []) -> Findings {
  lines = entries.lines([named(source, "play")], named(source, "restart"))
  checked(source, game_of(source, lines), persisting)
}

pub fn leftovers(source: Str) -> List<Text> { findings_of(source).labels() }

// The lines that the patch adds, without their indentation, and then what it leaves over.
pub fn added(source: Str) -> List<Text> {
  proposal = patch.propose(Frozen.of(findings_of(source)), changed => checked(source, changed, []))
  proposal.diff.lines()
      .filter(line => line.starts_with("+") and not line.starts_with("+++"))
      .map(line => copy line[1..].trim())
    + proposal.remaining.map(label => "still {label}")
}

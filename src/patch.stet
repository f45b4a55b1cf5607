// Drafts a patch for the restart, and checks the patched game from scratch to see what it fixes.
import diff
import ./drafts { Draft }
import ./edits
import ./entries { Entries }
import ./findings { Findings }
import ./game { Game }

pub data Patch {
  text: Text,             // The restart's file as it would be.
  diff: Text,             // Empty if no line could be drafted.
  remaining: List<Text>,  // The labels of the leftovers that the patched game would still have.
}

// `check` finds the leftovers of a changed copy of the game.
pub fn propose<E>(found: Findings, check: fn(Game) -> Findings fails E) -> Patch {
  home = found.start.entries.restart.source
  original = found.start.game.sources[home]
  if found.leftovers.is_empty() {
    return Patch { text: original.text, diff: "", remaining: [] }
  }

  patched = check(apply(found, drafts.draft(found)))
  text = patched.start.game.sources[home].text
  Patch {
    text,
    diff: unified_diff(original.file, original.text, text),
    remaining: patched.labels(),
  }
}

fn apply(found: Findings, draft: Draft) -> Game {
  restart = found.start.entries.restart
  var result = copy found.start.game
  edit source = result.sources[restart.source]
  text = edits.add_lines(source, found.start.function(restart), draft.globals, draft.additions)
  source = game.parse(source.name, source.file, text)
  result
}

fn unified_diff(file: Str, before: Str, after: Str) -> Text {
  if before == after { return "" }
  hunks = diff.unified(before, after, 3).into_text() else panic("lines of UTF-8 make UTF-8")

  // The tab tells `patch` where a name with spaces ends.
  end = if file.has(' ') { "\t" } else { "" }
  "--- a/{file}{end}\n+++ b/{file}{end}\n{hunks}"
}

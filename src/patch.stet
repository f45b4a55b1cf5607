// Drafts a patch for the restart, and checks the patched game from scratch to see what it fixes.
import diff
import ./drafts { Draft }
import ./edits
import ./entries { Entries }
import ./findings { Findings }
import ./game { Game, NotPython }
import ./places { Place }

pub data Patch {
  text: Text,             // The restart's file as it would be.
  diff: Text,             // Empty if no line could be drafted.
  remaining: List<Text>,  // The labels of the leftovers that the patched game would still have.
}

// `check` finds the leftovers of a changed copy of the game.
pub fn propose<E>(found: Findings, check: fn(Game) -> Findings fails E) -> Patch {
  home = found.start.entries.restart.source
  original = found.start.game.sources[home]
  if found.leftovers.is_empty() {
    return Patch { text: original.text, diff: "", remaining: [] }
  }

  prepared = mend_own_lines(found, check)
  patched = apply(prepared, drafts.draft(prepared), check)
  text = patched.start.game.sources[home].text
  Patch {
    text,
    diff: unified_diff(original.file, original.text, text),
    remaining: unsettled(found, patched),
  }
}

// What differs from the start in a patched game, apart from what only the restart changed all
// along.
fn unsettled(before: Findings, patched: Findings) -> List<Text> {
  patched.labels() + patched.changed_by_restart
    .map(place => copy place.label)
    .filter(label => before.changed_by_restart.all(place => place.label != label))
}

// Some of the restart's own lines would do their job if only a line came before them: `score = 0`
// needs its `global`, and a loop that appends to a list needs the list to be emptied first.
fn mend_own_lines<E>(found: Findings, check: fn(Game) -> Findings fails E) -> Findings {
  globals = found.leftovers
    .filter(each => each.reason is :local_instead(_) and not found.is_held(each.place))
    .map(each => copy each.place.name)
  declared = apply(found, Draft { globals }, check)
  blanks = drafts.blanks(declared)
  if blanks.is_empty() { return declared }

  all_tried = apply(declared, drafts.combine(blanks), check)
  working = blanks.filter(blank => is_mended(blank.place, declared, all_tried))
  mended = if working.size == blanks.size {
    all_tried
  } else {
    apply(declared, drafts.combine(working), check)
  }

  if unsettled(declared, mended)
      .all(label => mended.labels().has(label) and declared.labels().has(label)) {
    mended
  } else {
    declared
  }
}

// The startup may call the restart too, so a new line there mustn't change the starting value.
fn is_mended(place: Place, before: Findings, after: Findings) -> Bool {
  not after.differing().has(place.label)
    and starting_text(place, before) == starting_text(place, after)
}

fn starting_text(place: Place, found: Findings) -> Text? {
  same = try places.survey(found.start, found.start).places
    .first_where(each => each.label == place.label)
  found.start.describe(found.start.memory.get(same.start_cell))
}

// If the file's layout is so odd that the new lines break it, they're left out.
fn apply<E>(found: Findings, draft: Draft, check: fn(Game) -> Findings fails E) -> Findings {
  restart = found.start.entries.restart
  var changed = copy found.start.game
  edit source = changed.sources[restart.source]
  text = edits.add_lines(source, found.start.function(restart), draft.globals, draft.additions)
  if text == source.text { return found }
  source = game.parse(source.name, source.file, text) catch NotPython(_) { return found }
  check(changed)
}

fn unified_diff(file: Str, before: Str, after: Str) -> Text {
  if before == after { return "" }
  hunks = diff.unified(before, after, 3).into_text() else panic("lines of UTF-8 make UTF-8")

  // The tab tells `patch` where a name with spaces ends.
  end = if file.has(' ') { "\t" } else { "" }
  "--- a/{file}{end}\n+++ b/{file}{end}\n{hunks}"
}

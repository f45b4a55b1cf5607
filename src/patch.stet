// Drafts a patch for the restart, and checks the patched game from scratch to see what it fixes.
import diff
import ./blanks
import ./declarations
import ./drafts { Draft }
import ./edits
import ./entries { Entries }
import ./findings { Findings }
import ./game { Game, NotPython, Source }
import ./insertions { only_adds }
import ./places { Place }

pub data Patch {
  text: Text,             // The restart's file as it would be.
  diff: Text,             // Empty if no line could be drafted.
  remaining: List<Text>,  // The labels of the leftovers that the patched game would still have.
}

// The restart's file with the lines that have been added so far, and what a check of that finds.
data Version { source: Source, found: Frozen<Findings> }

spec fn grows_into(before: Version, after: Version) -> Bool {
  only_adds(before.source.text.bytes, after.source.text.bytes)
}

proof fn grows_twice(first: Version, second: Version, third: Version) {
  require grows_into(first, second), grows_into(second, third)
  claim grows_into(first, third)

  insertions.adds_twice(first.source.text.bytes, second.source.text.bytes, third.source.text.bytes)
}

// `check` finds the leftovers of a changed copy of the game.
pub fn propose<E>(found: Frozen<Findings>, check: fn(Game) -> Findings fails E) -> Patch {
  // The patch only adds to the restart's file, and the diff is of just that change.
  claim if succeeds { only_adds(home(found).text.bytes, result.text.bytes) }
  claim if succeeds {
    result.diff == unified_diff(home(found).file, home(found).text, result.text)
  }

  original = home(found)
  patched = add_resets_keeping_links(Version { source: original, found }, check)
  Patch {
    text: patched.source.text,
    diff: unified_diff(original.file, original.text, patched.source.text),
    remaining: unsettled(found, patched.found),
  }
}

// A `global` or a blank makes a value anew, and isn't traced along with the lines that link it
// again. So if the patched game has lost a link, its names do without those.
fn add_resets_keeping_links<E>(original: Version, check: fn(Game) -> Findings fails E) -> Version {
  claim if succeeds { grows_into(original, result) }

  patched = add_resets(original, [], check)
  lost = original.found.intact_links().filter(link => {
    not patched.found.intact_links().any(each => each.labels() == link.labels())
  })

  skipped = original.found.leftovers
    .map(each => copy each.place)
    .filter(place => lost.any(link => link.first.is_within(place) or link.second.is_within(place)))
  if skipped.is_empty() {
    patched
  } else {
    add_resets(original, skipped.map(place => copy place.label), check)
  }
}

// The leftovers whose labels are `skipped` get no `global` and no blank.
fn add_resets<E>(
  original: Version,
  skipped: [Text],
  check: fn(Game) -> Findings fails E,
) -> Version {
  claim if succeeds { grows_into(original, result) }

  proof insertions.adds_nothing(original.source.text.bytes)
  if original.found.leftovers.is_empty() { return original }
  declared = apply(original, declarations.draft(original.found, skipped), check)
  prepared = add_blanks(declared, skipped, check)
  proof grows_twice(original, declared, prepared)
  closed = apply(prepared, drafts.after_finalizers(prepared.found), check)
  patched = apply(closed, drafts.before_exits(closed.found), check)

  // Each round of lines only adds, and so all four together do.
  proof grows_twice(original, closed, patched)
  patched
}

fn home(found: Findings) -> read Source {
  found.start.game.sources[found.start.entries.restart.source]
}

// What differs from the start in a patched game, apart from what only the restart changed all
// along.
fn unsettled(before: Findings, patched: Findings) -> List<Text> {
  patched.labels() + patched.changed_by_restart
    .map(place => copy place.label)
    .filter(label => before.changed_by_restart.all(place => place.label != label))
}

// A loop of the restart's that appends to a list would do its job if the list were emptied first.
fn add_blanks<E>(before: Version, skipped: [Text], check: fn(Game) -> Findings fails E) -> Version {
  claim if succeeds { grows_into(before, result) }

  proof insertions.adds_nothing(before.source.text.bytes)
  proposed = blanks.find(before.found).filter(blank => not skipped.has(blank.place.label))
  if proposed.is_empty() { return before }

  all_tried = apply(before, blanks.draft(proposed), check)
  working = proposed.filter(blank => is_mended(blank.place, before.found, all_tried.found))
  mended = if working.size == proposed.size {
    all_tried
  } else {
    apply(before, blanks.draft(working), check)
  }

  if is_no_worse(before.found, mended.found) { mended } else { before }
}

fn is_no_worse(before: Findings, after: Findings) -> Bool {
  unsettled(before, after).all(label => after.labels().has(label) and before.labels().has(label))
}

// The startup may call the restart too, so a new line there mustn't change the starting value.
fn is_mended(place: Place, before: Findings, after: Findings) -> Bool {
  not after.differing().has(place.label)
    and starting_text(place, before) == starting_text(place, after)
}

fn starting_text(place: Place, found: Findings) -> Text? {
  same = try places.survey(found.start, found.start).places
    .first_where(each => each.label == place.label)
  found.start.describe(found.start.memory.get(same.start_cell))
}

// If the file's layout is so odd that the new lines break it, they're left out.
fn apply<E>(before: Version, draft: Draft, check: fn(Game) -> Findings fails E) -> Version {
  claim if succeeds { grows_into(before, result) }

  proof insertions.adds_nothing(before.source.text.bytes)
  start = before.found.start
  Entries { restart, host, script_loop, .. } = start.entries
  target = edits.Target {
    body: start.function(restart).outline,
    scope: if script_loop == host { none } else { start.function(host).outline },
  }

  text = edits.add_lines(before.source, target, draft.globals, draft.additions)
  if text == before.source.text { return before }
  lines = before.source.lines.map(line => {
    edits.moved_line(line, before.source, target, draft.globals, draft.additions)
  })

  source = game.parse(before.source.name, before.source.file, text, lines) catch NotPython(_) {
    return before
  }

  var changed = copy start.game
  changed.sources[restart.source] = source
  Version { source, found: Frozen.of(check(changed)) }
}

fn unified_diff(file: Str, before: Str, after: Str) -> Text {
  if before == after { return "" }
  hunks = diff.unified(before, after, 3).into_text() else panic("lines of UTF-8 make UTF-8")

  // The tab tells `patch` where a name with spaces ends.
  end = if file.has(' ') { "\t" } else { "" }
  "--- a/{file}{end}\n+++ b/{file}{end}\n{hunks}"
}

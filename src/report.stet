// Words the findings for the crew.
import printf
import ./explanations { Leftover }
import ./findings { Findings }
import ./game { Game }
import ./patch { Patch }
import ./places { Place }
import ./tracer/tracer { Change }

// A longer value or line of code is cut short.
const widest_quote = 72

pub fn leftovers(found: Findings) -> Text {
  game = found.start.game
  function = found.start.function(found.start.entries.restart)
  is_block = found.start.entries.has_block()
  restart = if is_block { "the restart" } else { "{function.name}()" }
  subject = if is_block { "The restart" } else { copy restart }
  title = if is_block {
    "{restart} at {quote(game.sources[0].file)}:{function.span.line}"
  } else {
    copy restart
  }

  var text = if found.leftovers.is_empty() {
    "No leftovers: {title} restores all that play changes.\n"
  } else {
    "{found.leftovers.size.with_noun("leftover", "leftovers")} after {title}:\n"
  }

  for leftover in found.leftovers {
    text.add("\n{quote(leftover.place.label)}\n")
    if leftover.change is some(change) { text.add("  {change_line(game, leftover, change)}\n") }
    text.add("  {reason_line(leftover, restart, subject)}\n")
  }

  text
    + list_line("Changed by {restart}, but not by play", found.changed_by_restart)
    + list_line("Left alone, as marked to persist", found.kept)
}

pub fn patch(proposal: Patch) -> Text {
  remaining(proposal) + if proposal.diff.is_empty() { "" } else { "\n{proposal.diff}" }
}

pub fn remaining(proposal: Patch) -> Text {
  if proposal.remaining.is_empty() { return "" }
  "\nNot fixed by the patch, so reset by hand: {proposal.remaining.map(quote).join(", ")}\n"
}

fn list_line(heading: Str, places: [Place]) -> Text {
  if places.is_empty() { return "" }
  "\n{heading}: {places.map(place => quote(place.label)).join(", ")}\n"
}

fn change_line(game: Game, leftover: Leftover, change: Change) -> Text {
  source = game.sources[change.source]
  code = source.text[change.span.start..change.span.end].cut('\n').0.trim()
  through = if leftover.aliases.is_empty() {
    "another name"
  } else {
    quote(leftover.aliases.join(", "))
  }

  what = if leftover.is_template {
    "It's a template, and play alters it through {through}"
  } else if leftover.is_indirect {
    "Play changes it through another name"
  } else {
    "Play changes it"
  }

  "{what}, at {quote(source.file)}:{change.span.line}: {quote(code)}"
}

// `subject` is how the restart is named at the start of a sentence.
fn reason_line(leftover: Leftover, restart: Str, subject: Str) -> Text {
  start = match leftover.start_value {
    some(text) if text.size <= widest_quote and not text.contains("...") => quote(text)
    else => "its starting value"
  }

  match leftover.reason {
    :wrong_value(some(value)) if leftover.start_value != value and quote(value) != start => {
      verdict = if leftover.is_certain { "and not" } else { "which may not be" }
      "{subject} leaves it as {quote(value)}, {verdict} {start}"
    }
    _ if not leftover.is_certain => "{subject} changes it, and may not restore it to {start}"
    :forgotten => "{subject} never restores it to {start}"
    :some_paths([]) => "Only some paths through {restart} restore it to {start}"
    :some_paths([line, ..]) => "{subject} can leave at line {line} without restoring it to {start}"
    :local_instead(line) =>
      "{subject} assigns a local of that name at line {line}, for want of `global`"
    :built_from(label) => "{subject} makes it from {quote(label)}, which play has changed"
    :incomplete | :wrong_value(_) => "{subject} changes it, but not back to {start}"
    :replaced(local) => "{subject} replaces it, but play still holds the old one as {quote(local)}"
    :only_in_play => "Play holds it from before its loop, and {restart} can leave it changed"
    :cut_off(other) => "{subject} leaves it cut off from {quote(other)}"
    :holding_twice => "{subject} leaves it holding one object twice"
    :sharing_with(other) => "{subject} leaves it sharing an object with {quote(other)}"
    :no_start => "It doesn't exist at the start, and {restart} keeps what play put there"
  }
}

pub fn quote(text: Str) -> Text {
  safe = printf.replace_control_chars(text)
  if safe.size <= widest_quote { safe } else { "{safe.first_bytes(widest_quote - 3)}..." }
}

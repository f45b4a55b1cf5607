// Adds lines to the restart, in the file's own indentation and line endings.
import ./game { Source }
import ./insertions { Insertion, only_adds }
import ./python { Finalizer, Outline, Span }

// Lines to add before a statement, or with no span at the end of the function or of a `finally`. A
// line's own indentation is counted from the statement's. What follows a line feed in it is inside
// a string, and so isn't indented.
pub data Addition { before: Span?, lines: List<Text>, ending: Finalizer? = none }

// The restart's own statements, and those of the function that declares its globals. The script's
// top level has none.
pub data Target { body: Outline, scope: Outline? }

// Returns the file's new text. `globals` are names for the restart to declare.
pub fn add_lines(source: Source, restart: Target, globals: [Text], additions: [Addition]) -> Text {
  claim only_adds(source.text.bytes, result.bytes)

  insertions.insert_all(source.text, lay_out(source, restart, globals, additions))
}

// The number that a line of the file has once `add_lines` has added to it.
pub fn moved_line(
  line: Size,
  source: Source,
  restart: Target,
  globals: [Text],
  additions: [Addition],
) -> Size {
  start = start_of_line(source.text, line)
  line
    + lay_out(source, restart, globals, additions)
      .filter(insertion => insertion.at <= start)
      .sum(insertion => insertion.text.count("\n"))
}

// As in Python, a carriage return on its own ends a line too.
fn start_of_line(text: Str, line: Size) -> Size {
  var number = 1
  for at, byte in text.bytes {
    if number == line { return at }
    if byte == '\n' or (byte == '\r' and text.bytes.get(at + 1) != '\n') { number += 1 }
  }

  text.size
}

fn lay_out(
  source: Source,
  restart: Target,
  globals: [Text],
  additions: [Addition],
) -> List<Insertion> {
  layout = Layout {
    text: source.text,
    newline: if source.text.contains("\r\n") { "\r\n" } else { "\n" },
  }

  Target { body, scope } = restart
  undeclared = Set.of(globals)
    .filter(name => scope is some(outline) and not outline.globals.has(name))
    .into_list()
  if undeclared.is_empty() and additions.all(each => each.lines.is_empty()) { return [] }

  // The first statement always has an entry, so that a one-line body is split.
  var waiting = Map<Span?, List<Text>>(), edits = List<Insertion>()
  waiting[body.first] = []
  if scope?.first_code is some(span) and source.text[span.start..].starts_with("global ") {
    edits.push(Insertion { at: span.end, text: undeclared.map(name => ", {name}").join("") })
  } else if not undeclared.is_empty() {
    waiting[scope?.first_code] = ["global {undeclared.join(", ")}"]
  }

  for addition in additions {
    lines = addition.lines.map(line => line.replace("\n", layout.newline))
    if addition.ending is some(finalizer) and not lines.is_empty() {
      _ = waiting.get_or_insert(finalizer.first, [])
      edits.push(layout.after(finalizer.last, finalizer.first, lines))
    } else {
      waiting.get_or_insert(addition.before, []).extend(lines)
    }
  }

  for before, lines in waiting {
    edits.push(
      if before is some(span) {
        layout.before(span, lines)
      } else {
        layout.after(body.last, body.first, lines)
      }
    )
  }

  edits
}

data Layout { text: Str, newline: Str }

fn Layout.line_start(self, at: Size) -> Size {
  if @text[..at].find_last('\n') is some(newline) { newline + 1 } else { 0 }
}

// What comes before a statement on its line.
fn Layout.lead(self, span: Span) -> Str { @text[@line_start(span.start)..span.start] }

// The indentation that a statement has, or would have on a line of its own.
fn Layout.indent(self, span: Span) -> Text {
  lead = @lead(span)
  margin = lead[..lead.size - lead.trim_start().size]
  if lead.is_blank() { margin } else if margin.has('\t') { "{margin}\t" } else { "{margin}    " }
}

// Whether a backslash joins the line to one that ends in a colon or a semicolon.
fn Layout.is_continued(self, line_start: Size) -> Bool {
  above = @text[..line_start].trim_suffix(@newline).strip_suffix("\\") else return false
  code = above.trim_end()
  code.ends_with(":") or code.ends_with(";") or code.ends_with("\\")
}

fn Layout.block(self, indent: Str, lines: [Text]) -> Text {
  lines
    .map(line => if line.is_empty() { copy @newline } else { "{indent}{line}{@newline}" })
    .join("")
}

fn Layout.before(self, span: Span, lines: [Text]) -> Insertion {
  lead = @lead(span)
  indent = @indent(span)
  start = @line_start(span.start)
  if lead.is_blank() and not @is_continued(start) {
    return Insertion { at: start, text: @block(indent, lines) }
  }

  if lead.trim_end().ends_with(":") {
    // The gap after the colon becomes part of the statement's indentation, if it fits there.
    gap = lead[lead.trim_end().size..]
    text = "{@newline}{@block(indent, lines)}"
    if indent.strip_suffix(gap) is some(rest) {
      return Insertion { at: span.start - gap.size, text: text + rest }
    }

    return Insertion { at: span.start, text: text + indent }
  }

  Insertion { at: span.start, text: lines.map(line => "{line}; ").join("") }
}

// Adds lines after the body that runs from `first` to `last`.
fn Layout.after(self, last: Span, first: Span, lines: [Text]) -> Insertion {
  block = @block(@indent(first), lines)
  if @text[last.end..].find('\n') is some(offset) {
    return Insertion { at: last.end + offset + 1, text: block }
  }

  Insertion { at: @text.size, text: if lines.is_empty() { "" } else { "{@newline}{block}" } }
}

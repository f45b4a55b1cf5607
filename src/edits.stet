// Adds lines to the restart, in the file's own indentation and line endings.
import ./game { Source }
import ./python { Function, Span }

// Lines to add before a statement, or with no span at the end of the function. A line's own
// indentation is counted from the statement's.
pub data Addition { before: Span?, lines: List<Text> }

// An edit only ever replaces blank space.
data Edit { start: Size, end: Size, text: Text }

// Returns the file's new text. `globals` are names for the function to declare.
pub fn add_lines(
  source: Source,
  function: Function,
  globals: [Text],
  additions: [Addition],
) -> Text {
  layout = Layout {
    text: source.text,
    newline: if source.text.contains("\r\n") { "\r\n" } else { "\n" },
  }

  outline = function.outline
  undeclared = Set.of(globals).filter(name => not outline.globals.has(name)).into_list()
  if undeclared.is_empty() and additions.all(each => each.lines.is_empty()) { return source.text }

  // The first statement always has an entry, so that a one-line function is split.
  var waiting = Map<Span?, List<Text>>(), edits = List<Edit>()
  waiting[outline.first] = []
  if outline.first_code is some(span) and source.text[span.start..].starts_with("global ") {
    edits.push(Edit {
      start: span.end,
      end: span.end,
      text: undeclared.map(name => ", {name}").join(""),
    })
  } else if not undeclared.is_empty() {
    waiting[outline.first_code] = ["global {undeclared.join(", ")}"]
  }

  for addition in additions {
    waiting.get_or_insert(addition.before, []).extend(addition.lines)
  }

  for before, lines in waiting {
    edits.push(
      if before is some(span) {
        layout.before(span, lines)
      } else {
        layout.after(outline.last, outline.first, lines)
      }
    )
  }

  var text = "", copied = 0
  for change in edits.sorted_by(change => change.start) {
    text.add(source.text[copied..change.start])
    text.add(change.text)
    copied = change.end
  }

  text + source.text[copied..]
}

data Layout { text: Str, newline: Str }

fn Layout.line_start(self, at: Size) -> Size {
  if @text[..at].find_last('\n') is some(newline) { newline + 1 } else { 0 }
}

// What comes before a statement on its line.
fn Layout.lead(self, span: Span) -> Str { @text[@line_start(span.start)..span.start] }

// The indentation that a statement has, or would have on a line of its own.
fn Layout.indent(self, span: Span) -> Text {
  lead = @lead(span)
  margin = lead[..lead.size - lead.trim_start().size]
  if lead.is_blank() { margin } else if margin.has('\t') { "{margin}\t" } else { "{margin}    " }
}

// Whether a backslash joins the line to one that ends in a colon or a semicolon.
fn Layout.is_continued(self, line_start: Size) -> Bool {
  above = @text[..line_start].trim_suffix(@newline).strip_suffix("\\") else return false
  code = above.trim_end()
  code.ends_with(":") or code.ends_with(";") or code.ends_with("\\")
}

fn Layout.block(self, indent: Str, lines: [Text]) -> Text {
  lines
    .map(line => if line.is_empty() { copy @newline } else { "{indent}{line}{@newline}" })
    .join("")
}

fn Layout.before(self, span: Span, lines: [Text]) -> Edit {
  lead = @lead(span)
  indent = @indent(span)
  start = @line_start(span.start)
  if lead.is_blank() and not @is_continued(start) {
    return Edit { start, end: start, text: @block(indent, lines) }
  }

  if lead.trim_end().ends_with(":") {
    text = "{@newline}{@block(indent, lines)}{indent}"
    return Edit { start: start + lead.trim_end().size, end: span.start, text }
  }

  Edit { start: span.start, end: span.start, text: lines.map(line => "{line}; ").join("") }
}

// Adds lines after the body that runs from `first` to `last`.
fn Layout.after(self, last: Span, first: Span, lines: [Text]) -> Edit {
  block = @block(@indent(first), lines)
  if @text[last.end..].find('\n') is some(offset) {
    return Edit { start: last.end + offset + 1, end: last.end + offset + 1, text: block }
  }

  Edit {
    start: @text.size,
    end: @text.size,
    text: if lines.is_empty() { "" } else { "{@newline}{block}" },
  }
}

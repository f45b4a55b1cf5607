// A candidate is a snippet that has been parsed, so that it can be traced as if the restart had it.
import ./comparison { owned }
import ./findings { Findings }
import ./game { NotPython, Source }
import ./memory { attribute }
import ./places { Place }
import ./python { Span }
import ./spared { Spared }
import ./tracer/tracer { Tracer, Trial }
import ./values { Id, Value }
import ./wording { Snippet }

pub data Candidate {
  snippet: Snippet,
  code: Source,
  relinked: List<Place> = [],  // Other names that it's meant to assign.
}

// Returns none if the lines aren't valid Python, as when a name in an f-string has been reworded.
pub fn compile(found: Findings, snippet: Snippet) -> Candidate? {
  host = found.start.function(found.start.entries.host)
  parameters = if found.start.host_frame is none {
    found.start.function(found.start.entries.restart).parameters.map(each => copy each.name)
  } else {
    copy host.outline.locals
  }

  body = snippet.globals.map(name => "global {name}") + snippet.imports + snippet.lines
  text = "def trial({parameters.join(", ")}):\n{body.map(line => "    {line}\n").join("")}"
  code = game.parse("<trial>", "<trial>", text) catch NotPython(_) { return none }
  Candidate { snippet, code }
}

// Traces a candidate's lines. Returns none if they'd write to anything that persists or has been
// saved there, or to a scratch variable or a flag, which the rest of the turn may still need.
pub fn try_sparing(
  candidate: Candidate,
  arguments: Map<Text, Value>,
  saved: Set<Id>,
  edit state: Tracer,
) -> Trial? {
  claim if result is not none {
    last Tracer.try_out(_, code, _) returned trial
      and identical(code, candidate.code)
      and every cell in trial.writes {
        not state.is_marked(cell) and not saved.has(cell.object) and not state.passed_over.has(cell)
      }
  }

  trial = state.try_out(candidate.code, arguments)
  if trial.writes.any(
    cell => state.persists(cell) or saved.has(cell.object) or state.passed_over.has(cell)
  ) {
    none
  } else {
    trial
  }
}

// Whether some lines for a place only seem to work. Python would refuse them, or they'd change what
// the restart returns, or they've made a library's object anew without the commands that the
// startup gave the old one.
pub fn does_harm(
  found: Findings,
  returned: Spared,
  place: Place,
  trial: Trial,
  state: Tracer,
) -> Bool {
  if trial.writes.any(cell => state.is_read_only(cell) or returned.has(cell)) { return true }
  if trial.reads_unset and state.entries.has_line() { return true }
  cell = place.cell_in(state) else return false

  // A cached call gives its own commands again.
  if place.is_cache() or (state.is_cached(cell) and not state.memory.is_set(cell)) { return false }
  before = owned(found.start, found.start.memory.get(place.start_cell), Set())
  now = owned(state, state.memory.get(cell), Set())
  lost = found.start.commands_to(before.difference(now))
  not state.commands_to(now.difference(before)).has_all(lost)
}

// The statement after which the restart's parameter may no longer lead to the place.
pub fn rebinding(found: Findings, place: Place) -> Span? {
  name = match place.root {
    :parameter(parameter, _) => parameter
    :given(_) => place.name
    else => return none
  }

  given = found.start.memory.get(try found.start.given_cell(name))
  if found.after.memory.get(attribute(found.run.frame, name)) == given { return none }
  found.start.function(found.start.entries.restart).body
    .first_where(each => each.binds.has(name))?.span
}

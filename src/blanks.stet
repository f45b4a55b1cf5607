// Drafts the lines that go among the restart's own, and not at its ways out.
import ./candidates { compile, does_harm, rebinding, try_sparing }
import ./comparison { owned }
import ./drafts { Draft }
import ./edits { Addition }
import ./findings { Findings }
import ./memory { Cell }
import ./places { Place, Survey }
import ./python { Span }
import ./recipes { Recipes }
import ./spared { holds_kept_state, is_seen_from }
import ./wording { Snippet }

// A line that empties a place, to go before the first of the restart's statements that adds to it.
// Or it resets an argument before the restart gives that name to something else.
pub data Blank { place: Place, snippet: Snippet, before: Span }

pub fn find(found: Findings) -> List<Blank> {
  // Each has been traced, and was seen to leave alone what persists.
  claim every blank in result {
    any try_sparing(candidate, _, _, _) returned some(_) { candidate.snippet == blank.snippet }
  }

  unfinished = found.leftovers.filter(leftover => {
    leftover.reason is :incomplete or rebinding(found, leftover.place) is not none
  })

  if unfinished.is_empty() { return [] }
  survey = places.survey(found.start, found.after)
  recipes = Recipes.new(found, survey)
  opened = Set.of(survey.opened.keys())
  arguments = found.after.arguments_for(found.after.entries.restart)
  returned = spared.returned(found, survey)
  saved = spared.saved(found)
  var state = copy found.after, result = List<Blank>()
  for leftover in unfinished {
    place = leftover.place
    if holds_kept_state(found, place, opened) { continue }
    before = blank_spot(found, survey, place) else continue
    candidate = compile(found, recipes.blank(place) else continue) else continue
    mark = state.memory.mark()
    if try_sparing(candidate, arguments, saved, edit state) is some(trial)
        and not does_harm(found, returned, place, trial, state) {
      result.push(Blank { place, snippet: candidate.snippet, before })
    }

    state.undo(mark)
  }

  result
}

// The statement that a blank goes before, which comes after all that need the last round's value.
fn blank_spot(found: Findings, survey: Survey, place: Place) -> Span? {
  looks = found.run.looks
  needed = looks.needed()
  if rebinding(found, place) is some(span) {
    return if is_seen_from(found, survey, needed, span, place) { none } else { span }
  }

  first = try writers(found, survey, place, looks.writes)
    .first_where(span => not is_seen_from(found, survey, needed, span, place))

  // A restart that only goes through it, or takes from it, has no use for an empty one.
  is_added_to =
    writers(found, survey, place, looks.additions).any(span => span.start >= first.start)
  if is_added_to or not is_seen_from(found, survey, looks.seen(), first, place) {
    first
  } else {
    none
  }
}

// The statements that make any of these writes to the place, or into it, in order.
fn writers(found: Findings, survey: Survey, place: Place, writes: Set<(Span, Cell)>) -> List<Span> {
  cell = place.cell_in(found.after) else return []
  parts = owned(found.after, found.after.memory.get(cell), survey.replacements)
  own = writes.keys().filter(((_, each)) => each == cell or parts.has(each.object))
  Set.of(own.map(((span, _)) => span)).into_list().sorted_by(span => span.start)
}

pub fn draft(chosen: [Blank]) -> Draft {
  Draft {
    globals: chosen.flat_map(blank => copy blank.snippet.globals),
    additions: chosen.map(blank => Addition {
      before: blank.before,
      lines: blank.snippet.imports + blank.snippet.lines,
    }),
  }
}

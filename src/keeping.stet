// Finds the state that `--persist` names. Play's changes to what persists are taken back before the
// restart is followed, so that they aren't blamed for anything.
import ./holdings
import ./memory { Cell }
import ./places
import ./tracer/tracer { RestartRun, Tracer }

// A name that was given to persist, and that fits no place.
pub data UnknownState { name: Text }

// What the names that were given to persist stand for.
pub data Named {
  whole_labels: Set<Text> = Set(),  // Those of them that are the whole label of some state.
  exact_cells: List<Cell> = [],     // What those mark.
  cells: List<Cell> = [],           // What the others do.
}

pub fn state_named(names: [Text], start: Tracer, after: Tracer) -> Named {
  var named = Named {}
  if names.is_empty() { return named }
  survey = places.survey(start, after)
  at_start = places.survey(start, start)
  divided = [places.survey_of_namespaces(start, after), places.survey_of_namespaces(start, start)]
  all = survey.places
    + survey.kept
    + survey.passed_over
    + survey.records
    + survey.renamed
    + at_start.places
    + at_start.records
    + divided.flat_map(each => each.places + each.kept + each.records)
    + after.holds()
      .map(holdings.place_of)
      .flat_map(local => [copy local] + places.inside(start, local))
    + places.assigned_globals(start.game).filter(place => names.has(place.label))
  for name in names {
    is_whole = all.any(place => place.label == name and not place.is_definition(start, after))
    if is_whole { named.whole_labels.add(name) }
    fitting = all.filter(place => place.answers_to(name, named.whole_labels))
    if fitting.is_empty() { fail UnknownState { name } }
    edit cells = if is_whole { named.exact_cells } else { named.cells }
    cells.extend(fitting.map(place => place.start_cell))
  }

  named
}

pub fn keep(named: Named, start: Tracer, edit state: Tracer) {
  state.mark_exactly(named.exact_cells.filter(cell => not named.cells.has(cell)))
  state.keep(named.cells, start)
}

// Follows the restart once play's changes to what persists have been taken back. Also returns the
// state before it, if play holds anything.
pub fn restart_keeping(named: Named, start: Tracer, edit state: Tracer) -> (Tracer?, RestartRun) {
  loop {
    keep(named, start, edit state)
    played: Tracer? = if state.holds().is_empty() { none } else { copy state }
    marked = state.marked_count(start)
    run = state.restart()

    // A mark in the restart is only found by following it.
    if state.marked_count(start) == marked { return (played, run) }
    state.undo(run.mark)
  }
}

// When play may be called again, finds the state that a second call could leave differently above
// its loop. That's carried over from call to call, and isn't set up there.
import ./comparison { Comparison, owned }
import ./memory { Cell }
import ./places { Survey }
import ./tracer/tracer { RestartRun, Tracer }
import ./values { Id, just, only_object }

// `state` is the one after a probing round of play, and then the restart's `run`. Returns none if a
// second call wouldn't get to the loop.
pub fn carried_over(start: Tracer, take state: Tracer, run: RestartRun) -> Set<Cell>? {
  survey = older_objects(start)
  undo_restart(start, survey, edit state, run)
  state.merge_replacements(start)
  earlier = start.before_setup()
  if not state.call_again(earlier) { return none }

  comparison = Comparison { start, after: state, survey }
  written = Set.of(start.overwritten_cells())
  differing = written.union(Set.of(state.overwritten_cells())).filter(cell => {
    not start.is_made_by_setup(cell.object)
      and (not comparison.is_same(cell, cell) or adds_to_set(start, cell, written))
  })

  wholes = wholes_around(differing, earlier)
  var carried = Set<Cell>(), seen = Set<Id>()
  for cell in written.filter(each => differing.has(each) or wholes.has(each.object)) {
    is_new = earlier.memory.get(cell) == just(:absent) and not wholes.has(cell.object)
    if not (is_new and add_fields(comparison, cell, cell, edit seen, edit carried)) {
      carried.add(cell)
    }
  }

  later_locals = state.setup_locals()
  for name, cell in start.setup_locals() {
    if later_locals.get(name) is some(later) and not comparison.is_same(cell, later) {
      carried.add(cell)
      _ = add_fields(comparison, cell, later, edit seen, edit carried)
    }
  }

  carried
}

// Where there was nothing before, and each call makes an object, only the fields that differ are
// carried over. Returns false unless the two cells hold such objects.
fn add_fields(
  comparison: Comparison,
  first: Cell,
  second: Cell,
  edit seen: Set<Id>,
  edit carried: Set<Cell>,
) -> Bool {
  Comparison { start, after, .. } = comparison
  made = only_object(start.memory.get(first)) else return false
  remade = only_object(after.memory.get(second)) else return false
  if not start.is_made_by_setup(made)
      or remade == made
      or start.memory.kind(made) is not :instance(_)
      or not comparison.is_same_kind(made, remade) {
    return false
  }

  if not seen.add(made) { return true }
  for key in start.memory.keys(made) {
    (field, later) = (Cell { object: made, key }, Cell { object: remade, key })
    if key is :attribute(_)
        and not after.persists(field)
        and not comparison.is_same(field, later)
        and not add_fields(comparison, field, later, edit seen, edit carried) {
      carried.add(field)
    }
  }

  true
}

// With this, an object that's older than the setup matches itself, whatever has been done to it.
fn older_objects(start: Tracer) -> Survey {
  ids = List.filled_by(start.memory.object_count(), id => Id(id))
  Survey { opened: Map.of(ids.filter(id => not start.is_made_by_setup(id)), id => (id, id)) }
}

// A call may or may not have restarted, so what the restart changes is as unknown as what play
// does.
fn undo_restart(start: Tracer, survey: Survey, edit state: Tracer, run: RestartRun) {
  comparison = Comparison { start, after: state, survey }
  changed = run.touched.filter((cell, _) => {
    cell.object < start.memory.object_count()
      and not state.persists(cell)
      and not comparison.is_same(cell, cell)
  })

  state.undo(run.mark)
  for cell, span in changed { state.leave_restart_change(cell, span) }
}

// Adding the same thing again changes no set, but it still builds on one that wasn't emptied.
fn adds_to_set(start: Tracer, cell: Cell, written: Set<Cell>) -> Bool {
  start.memory.kind(cell.object) is :container(:set, _)
    and not written.has(Cell { object: cell.object, key: :shape })
}

// What's checked as a whole is carried over as a whole, if any part of it is. Returns the objects.
fn wholes_around(differing: Set<Cell>, earlier: Tracer) -> Set<Id> {
  if differing.is_empty() { return Set() }
  survey = places.survey(earlier, earlier)
  opened = Set.of(survey.opened.keys())
  altered = Set.of(differing.map(cell => cell.object)).difference(opened)
  var wholes = altered.filter(id => earlier.memory.kind(id).is_data())
  for place in survey.places + survey.records {
    value = earlier.memory.get(place.start_cell)

    // A later call may no longer reach what the first one changed, and then let go of.
    if differing.has(place.start_cell) { wholes.add_all(owned(earlier, value, Set())) }
    parts = owned(earlier, value, opened)
    if parts.has_any(altered) { wholes.add_all(parts) }
  }

  wholes
}

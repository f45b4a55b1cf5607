// When play may be called again, finds the state that a second call could leave differently above
// its loop. That's carried over from call to call, and isn't set up there.
import ./comparison { Comparison, owned }
import ./memory { Cell }
import ./places { Survey }
import ./python { Span }
import ./tracer/tracer { RestartRun, Tracer }
import ./values { Id, just, only_object }

// `state` is the one after a probing round of play, and then the restart's `run`. Returns none if a
// second call wouldn't get to the loop.
pub fn carried_over(start: Tracer, take state: Tracer, run: RestartRun) -> Set<Cell>? {
  survey = older_objects(start)
  undo_restart(start, survey, edit state, run)
  state.merge_replacements(start)
  earlier = start.before_setup()
  if not state.call_again(earlier) { return none }

  comparison = Comparison { start, after: state, survey }
  written = Set.of(start.overwritten_cells())
  rewritten = Set.of(state.overwritten_cells())
  differing = written.union(rewritten).filter(cell => {
    not start.is_made_by_setup(cell.object)
      and (not comparison.is_same(cell, cell) or adds_to_set(start, cell, written))
  })

  wholes = wholes_around(differing, Set.of(rewritten.map(cell => cell.object)), earlier)
  var carried = Set<Cell>(), seen = Set<Id>()
  for cell in written.filter(each => differing.has(each) or wholes.has(each.object)) {
    // Where there was nothing before, an object that's made there is setup, field by field.
    if earlier.memory.get(cell) == just(:absent) and not wholes.has(cell.object) {
      carried.extend(
        differences(comparison, cell, cell, edit seen, id => is_new_instance(start, id))
      )
    } else {
      carried.add(cell)
    }
  }

  later_locals = state.setup_locals()
  for name, cell in start.setup_locals() {
    later = later_locals.get(name) else continue
    if comparison.is_same(cell, later) { continue }
    carried.add(cell)

    // A local that's state starts as the loop first sees it, with all of its fields.
    if start.host_frame == cell.object and start.state_locals().has(name.1) { continue }
    carried.extend(
      differences(comparison, cell, later, edit seen, id => is_new_instance(start, id))
    )
  }

  carried
}

// The start's cells that differ from a later one's. Where that has a new record in place of one
// that `is_opened`, these are the fields that differ.
fn differences(
  comparison: Comparison,
  first: Cell,
  second: Cell,
  edit seen: Set<Id>,
  is_opened: fn(Id) -> Bool,
) -> List<Cell> {
  Comparison { start, after, .. } = comparison
  if comparison.is_same(first, second) { return [] }
  before = only_object(start.memory.get(first)) else return [first]
  now = only_object(after.memory.get(second)) else return [first]
  if now < start.memory.object_count()
      or not is_opened(before)
      or not comparison.is_same_kind(before, now) {
    return [first]
  }

  if not seen.add(before) { return [] }
  var cells = List<Cell>()
  for key in start.memory.keys(before) {
    field = Cell { object: before, key }
    if after.persists(field) { continue }
    cells.append(differences(comparison, field, Cell { object: now, key }, edit seen, is_opened))
  }

  cells
}

fn is_new_instance(start: Tracer, id: Id) -> Bool {
  start.is_made_by_setup(id) and start.memory.kind(id) is :instance(_)
}

// With this, an object that's older than the setup matches itself, whatever has been done to it.
fn older_objects(start: Tracer) -> Survey {
  ids = List.filled_by(start.memory.object_count(), id => Id(id))
  Survey { opened: Map.of(ids.filter(id => not start.is_made_by_setup(id)), id => (id, id)) }
}

// A call may or may not have restarted, so what the restart changes is as unknown as what play
// does.
fn undo_restart(start: Tracer, survey: Survey, edit state: Tracer, run: RestartRun) {
  comparison = Comparison { start, after: state, survey }
  var changed = Map<Cell, Span>(), seen = Set<Id>()
  for cell, span in run.touched {
    if cell.object >= start.memory.object_count() or state.persists(cell) { continue }
    parts = differences(comparison, cell, cell, edit seen, id => {
      start.memory.kind(id) is :instance(_) or start.has_position(id)
    })

    for part in parts { changed[part] = span }
  }

  state.undo(run.mark)
  for cell, span in changed { state.leave_restart_change(cell, span) }
}

// Adding the same thing again changes no set, but it still builds on one that wasn't emptied.
fn adds_to_set(start: Tracer, cell: Cell, written: Set<Cell>) -> Bool {
  start.memory.kind(cell.object) is :container(:set, _)
    and not written.has(Cell { object: cell.object, key: :shape })
}

// What's checked as a whole is carried over as a whole, if any part of it is. Returns the objects.
// `revisited` has those that the second call wrote to.
fn wholes_around(differing: Set<Cell>, revisited: Set<Id>, earlier: Tracer) -> Set<Id> {
  if differing.is_empty() { return Set() }
  survey = places.survey(earlier, earlier)
  opened = Set.of(survey.opened.keys())
  altered = Set.of(differing.map(cell => cell.object)).difference(opened)
  var wholes = altered.filter(id => earlier.memory.kind(id).is_data())
  for place in survey.places + survey.records {
    value = earlier.memory.get(place.start_cell)

    // A later call may no longer reach what the first one changed, and then let go of.
    if differing.has(place.start_cell) {
      wholes.add_all(owned(earlier, value, Set()).difference(revisited))
    }

    parts = owned(earlier, value, opened)
    if parts.has_any(altered) { wholes.add_all(parts) }
  }

  wholes
}

// What a reset line has to leave alone. `try_sparing` refuses any line that writes to these, and is
// proved to:
// - What's marked to persist, which the tracer knows.
// - `saved`: the objects that may have been stored in that, as `run` is by `history.append(run)`.
//   A name that holds one may still be given a new object.
// - `Tracer.passed_over`: the scratch variables and the loop's flags. They aren't state, but the
//   rest of the turn may need them.
//
// These are leftovers whose old values the restart's own code still needs:
// - `returned`: those that any `return` names. They're the same wherever a line goes, and
//   `does_harm` tests them.
// - `seen`: those that code after one spot goes on to save or show. So they depend on where the
//   line goes, and each Stop has its own.
//
// A line can also lose what persists without writing to it, by dropping the object that has it:
// - `holds_kept_state` finds the places that get no line for that reason.
// - A place may hold such an object that has another name too. Those are `Job.persisting_parts`,
//   and its line has to leave it holding them.
import graph
import ./comparison { owned }
import ./findings { Findings }
import ./memory { Cell, Writes, attribute }
import ./places { Place, Survey }
import ./python { Span }
import ./tracer/tracer { Look, Sight, Tracer }
import ./values { Id, Value }

// The cells that lead to some leftovers, and the objects that belong to them.
pub data Spared { cells: Set<Cell> = Set(), objects: Set<Id> = Set() }

pub fn Spared.has(self, cell: Cell) -> Bool { @cells.has(cell) or @objects.has(cell.object) }

fn of_places(found: Findings, survey: Survey, leftovers: [Place]) -> Spared {
  var result = Spared {}
  for place in leftovers {
    cell = place.cell_in(found.after) else continue
    result.cells.extend(place.holding_cells(found.after) + [cell])
    result.objects.add_all(owned(found.after, found.after.memory.get(cell), survey.replacements))
  }

  result
}

// For leftovers that are yet to be seen. A global that the restart never reads is only another name
// for what's seen, and so can be given something else.
pub fn of_seen(found: Findings, survey: Survey, leftovers: [Place]) -> Spared {
  var result = of_places(found, survey, leftovers)
  result.cells.retain(cell => {
    found.run.reads.has(cell) or found.after.memory.kind(cell.object) is not :module(_)
  })

  result
}

fn left_over(found: Findings) -> List<Place> {
  found.leftovers.map(leftover => copy leftover.place) + found.covered
}

// Reset lines go before the restart's returns, so these are the leftovers that those name.
pub fn returned(found: Findings, survey: Survey) -> Spared {
  Findings { after, run, .. } = found
  read = run.returned_cells()
  given = after.function(after.entries.restart).parameters
    .map(parameter => attribute(run.frame, parameter.name))
    .filter(cell => read.has(cell))
    .flat_map(cell => values.objects(after.memory.get(cell)))
  of_places(found, survey, left_over(found).filter(place => {
    is_given =
      place.object_in(after) is some(id) and given.has(id) and not survey.replacements.has(id)
    is_given or (place.cell_in(after) is some(cell) and read.has(cell))
  }))
}

// A field that leads back to an older instance, such as the game, isn't a part.
fn with_parts(state: Tracer, objects: [Id]) -> Set<Id> {
  graph.reachable(objects, id => state.memory.parts(id).filter(part => {
    is_way_back = part < id and [id, part].all(each => state.memory.kind(each) is :instance(_))
    state.memory.kind(part).is_data() and not is_way_back
  }))
}

// The leftovers that any of the sights is of.
pub fn seen(found: Findings, survey: Survey, sights: [Sight]) -> List<Place> {
  if sights.is_empty() { return [] }
  var cells = Set<Cell>(), objects = Set<Id>(), roots = Set<Id>()
  for sight in sights {
    match sight {
      :cell(cell) => {
        cells.add(cell)
        objects.add(cell.object)
      }
      :items(id) => objects.add(id)
      :whole(id) => roots.add(id)
    }
  }

  wholes = with_parts(found.after, roots.keys())
  left_over(found).filter(place => {
    cell = place.cell_in(found.after) else return false
    parts = owned(found.after, found.after.memory.get(cell), survey.replacements)
    cells.has(cell) or wholes.has(cell.object) or parts.has_any(objects) or parts.has_any(wholes)
  })
}

// Whether a statement, or one that comes after it, has any of these looks at a leftover.
pub fn is_seen_from(
  found: Findings,
  survey: Survey,
  looks: [Look],
  first: Span,
  place: Place,
) -> Bool {
  sights = looks.filter(look => look.statement.start >= first.start).map(look => copy look.sight)
  seen(found, survey, sights).has(place)
}

// The objects that play or the restart may have stored in something that's marked to persist.
pub fn saved(found: Findings) -> Set<Id> {
  if found.after.stored_references().is_empty() { return Set() }
  var again = copy found.after
  again.restart_keeping_all()

  // What the restart makes has other ids the second time.
  stored_in(found, found.after)
    .union(stored_in(found, again).filter(id => id < found.run.mark.object_count))
}

// What's stored may lead back to the game that has the mark, and doesn't make that part of it.
fn stored_in(found: Findings, state: Tracer) -> Set<Id> {
  var stored = state.stored_references(), result = Set<Id>()
  for place in found.kept {
    if place.start_cell.object >= found.start.memory.object_count() { continue }
    parts = values.objects(found.start.memory.get(place.start_cell))
      .flat_map(id => found.start.parts_of(id).keys())
    own = stored.filter((cell, _) => cell == place.start_cell or parts.has(cell.object))
    stored.retain((cell, _) => not own.has(cell))
    holders = (place.holding_cells(found.start) + [place.start_cell]).map(cell => cell.object)
    result.add_all(held_by(state, own, holders))
  }

  result.union(held_by(state, stored, []))
}

fn held_by(state: Tracer, stored: Writes, apart_from: [Id]) -> Set<Id> {
  graph.reachable(stored.values().flat_map(value => data_or_its_vars(state, value)), id => {
    state.memory.keys(id)
      .flat_map(key => data_or_its_vars(state, state.memory.at(id, key)))
      .filter(part => not apart_from.has(part))
  })
}

// What `vars(run)` gives changes along with the object.
fn data_or_its_vars(state: Tracer, value: Value) -> List<Id> {
  value.filter_map(atom => {
    (:object(id) | :member(id, "__dict__")) = atom else return none
    if state.memory.kind(id).is_data() { id } else { none }
  })
}

// Making such a value anew would lose the part of it that's meant to persist. But what a marked
// name holds isn't lost along with a generator that was given it.
pub fn holds_kept_state(found: Findings, place: Place, opened: Set<Id>) -> Bool {
  Findings { start, after, .. } = found
  value = start.memory.get(place.start_cell)
  kept = owned(start, value, opened).filter(id => after.has_persisting_part(id))
  if kept.is_empty() { return false }
  kept.any(id => not after.persists(Cell { object: id, key: :shape }))
    or kept.has_any(owned(start, value, opened.union(start.generator_settings())))
}

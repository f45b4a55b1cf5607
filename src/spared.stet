// What a reset line has to leave alone, because the restart's own code still needs it.
import graph
import ./comparison { owned }
import ./findings { Findings }
import ./memory { Cell, attribute }
import ./places { Place, Survey }
import ./tracer/tracer { Sight, Tracer }
import ./values { Id }

// The cells that lead to some leftovers, and the objects that belong to them.
pub data Spared { cells: Set<Cell> = Set(), objects: Set<Id> = Set() }

pub fn Spared.has(self, cell: Cell) -> Bool { @cells.has(cell) or @objects.has(cell.object) }

pub fn of_places(found: Findings, survey: Survey, leftovers: [Place]) -> Spared {
  var result = Spared {}
  for place in leftovers {
    cell = place.cell_in(found.after) else continue
    result.cells.extend(place.holding_cells(found.after) + [cell])
    result.objects.add_all(owned(found.after, found.after.memory.get(cell), survey.replacements))
  }

  result
}

fn left_over(found: Findings) -> List<Place> {
  found.leftovers.map(leftover => copy leftover.place) + found.covered
}

// Reset lines go before the restart's returns, so these are the leftovers that those name.
pub fn returned(found: Findings, survey: Survey) -> Spared {
  Findings { after, run, .. } = found
  read = run.returned_cells()
  given = after.function(after.entries.restart).parameters
    .map(parameter => attribute(run.frame, parameter.name))
    .filter(cell => read.has(cell))
    .flat_map(cell => values.objects(after.memory.get(cell)))
  of_places(found, survey, left_over(found).filter(place => {
    is_given =
      place.object_in(after) is some(id) and given.has(id) and not survey.replacements.has(id)
    is_given or (place.cell_in(after) is some(cell) and read.has(cell))
  }))
}

// A field that leads back to an older instance, such as the game, isn't a part.
fn with_parts(state: Tracer, objects: [Id]) -> Set<Id> {
  graph.reachable(objects, id => state.memory.parts(id).filter(part => {
    is_way_back = part < id and [id, part].all(each => state.memory.kind(each) is :instance(_))
    state.memory.kind(part).is_data() and not is_way_back
  }))
}

// The leftovers that any of the sights is of.
pub fn seen(found: Findings, survey: Survey, sights: [Sight]) -> List<Place> {
  if sights.is_empty() { return [] }
  var cells = Set<Cell>(), objects = Set<Id>(), roots = Set<Id>()
  for sight in sights {
    match sight {
      :cell(cell) => {
        cells.add(cell)
        objects.add(cell.object)
      }
      :items(id) => objects.add(id)
      :whole(id) => roots.add(id)
    }
  }

  wholes = with_parts(found.after, roots.keys())
  left_over(found).filter(place => {
    cell = place.cell_in(found.after) else return false
    parts = owned(found.after, found.after.memory.get(cell), survey.replacements)
    cells.has(cell) or wholes.has(cell.object) or parts.has_any(objects) or parts.has_any(wholes)
  })
}

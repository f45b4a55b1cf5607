// Reset lines go before the restart's returns, so they have to leave alone the leftovers that
// those name.
import ./comparison { owned }
import ./findings { Findings }
import ./memory { Cell, attribute }
import ./places { Survey }
import ./values { Id }

// The cells that lead to those leftovers, and the objects that belong to them.
pub data Returned { cells: Set<Cell> = Set(), objects: Set<Id> = Set() }

pub fn Returned.has(self, cell: Cell) -> Bool { @cells.has(cell) or @objects.has(cell.object) }

pub fn find(found: Findings, survey: Survey) -> Returned {
  Findings { after, run, .. } = found
  read = run.returned_cells()
  given = after.function(after.entries.restart).parameters
    .map(parameter => attribute(run.frame, parameter.name))
    .filter(cell => read.has(cell))
    .flat_map(cell => values.objects(after.memory.get(cell)))
  var result = Returned {}
  for place in found.leftovers.map(leftover => copy leftover.place) + found.covered {
    cell = place.cell_in(after) else continue
    is_given =
      place.object_in(after) is some(id) and given.has(id) and not survey.replacements.has(id)
    if not read.has(cell) and not is_given { continue }
    result.cells.extend(place.holding_cells(after) + [cell])
    result.objects.add_all(owned(after, after.memory.get(cell), survey.replacements))
  }

  result
}

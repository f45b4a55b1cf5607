import ./comparison { owned }
import ./memory { Cell }
import ./tracer/tracer { Tracer }
import ./values { Id }

// Which places each cell belongs to, by their positions in the survey, oldest name first.
pub data Owners { of_cell: Map<Cell, Size> = Map(), of_object: Map<Id, List<Size>> = Map() }

pub fn Owners.add(edit self, state: Tracer, opened: Set<Id>, place: Size, cell: Cell) {
  _ = @of_cell.get_or_insert(cell, place)
  for id in owned(state, state.memory.get(cell), opened) {
    @of_object.get_or_insert(id, []).push_unique(place)
  }
}

pub fn Owners.of(self, cell: Cell) -> List<Size> {
  if @of_cell.get(cell) is some(place) { [place] } else { @of_object.get(cell.object) else [] }
}

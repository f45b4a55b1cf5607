// Finds play's first change to an object, which is what makes it matter who shares that object.
import ./tracer/tracer { Tracer }
import ./values { Id }

// Each change is a position in the `changes` of the state after play.
pub type FirstChanges { by_object: Map<Id, Size> }

// Changes to what persists don't count.
pub fn FirstChanges.new(after: Tracer) -> FirstChanges {
  var by_object = Map<Id, Size>()
  for at, change in after.changes {
    if not after.persists(change.cell) { _ = by_object.get_or_insert(change.cell.object, at) }
  }

  FirstChanges { by_object }
}

// For an object of the start's. One that's checked field by field changes along with its parts.
pub fn FirstChanges.to(self, id: Id, start: Tracer, is_opened: Bool) -> Size? {
  if not is_opened { return @by_object.get(id) }
  start.parts_of(id).filter_map(part => copy @by_object.get(part)).min()
}

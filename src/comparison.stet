// Compares what a place holds after the restart with what it held at the start.
import graph
import ./literals
import ./memory { Cell, Key }
import ./places { Place, Survey, keys_in_either }
import ./tracer/tracer { Tracer }
import ./values { Atom, Id, Value, first_stale, only_object, present }

pub data Comparison { start: read Tracer, after: read Tracer, survey: read Survey }

// What reading the cell gives. An attribute that an object lacks comes from its class.
pub fn visible(state: Tracer, cell: Cell) -> Value {
  own = state.memory.get(cell)
  :attribute(name) = cell.key else return own
  if not own.has(:absent) or state.is_cached(cell) { return own }
  inherited = match state.memory.kind(cell.object) {
    :instance(class) => state.inherited(state.lineage(class), name)
    :class(_) => state.inherited(state.lineage(cell.object), name)
    else => Value()
  }

  if inherited.is_empty() { own } else { present(own).union(inherited) }
}

pub fn Comparison.is_restored(self, place: Place) -> Bool {
  place.is_left_behind(@after) or @has_start_value(place)
}

pub fn Comparison.has_start_value(self, place: Place) -> Bool {
  cell = place.cell_in(@after) else return false
  var assumed = Set<(Id, Id)>()
  @cells_match(place.start_cell, cell, edit assumed)
}

// Whether an object of the start's is as it was, apart from some others that it leads to.
pub fn Comparison.is_intact(self, id: Id, apart_from: Set<Id>) -> Bool {
  var assumed = Set.of(apart_from.map(each => (each, each)))
  id < @start.memory.object_count() and @objects_match(id, id, edit assumed)
}

// Whether two cells hold equal values, even if they persist or have none.
pub fn Comparison.is_same(self, before: Cell, now: Cell) -> Bool {
  var assumed = Set<(Id, Id)>()
  @values_match(@start.memory.get(before), @after.memory.get(now), edit assumed)
}

// `assumed` has the pairs of objects that match, or are being compared further up.
fn Comparison.cells_match(self, before: Cell, now: Cell, edit assumed: Set<(Id, Id)>) -> Bool {
  if @after.persists(before) { return true }
  if @start.is_cached(before) { return @results_match(before, now, edit assumed) }
  start_value = visible(@start, before)

  // A name with no starting value only has to be rid of what play left in it.
  if before.key is :attribute(_)
      and present(start_value).is_empty()
      and not @has_unknown_fields(before.object) {
    return @first_leftover(now) is none
  }

  if before.key is :attribute(_) {
    return @values_match(present(start_value), present(visible(@after, now)), edit assumed)
  }

  @values_match(start_value, visible(@after, now), edit assumed)
}

// A library's object may have attributes that the tracer doesn't know of.
pub fn Comparison.has_unknown_fields(self, id: Id) -> Bool {
  @start.memory.kind(id) is :foreign and not @survey.opened.has(id)
}

// A result that isn't cached will be made when it's needed, which is as good as one that's new.
fn Comparison.results_match(self, before: Cell, now: Cell, edit assumed: Set<(Id, Id)>) -> Bool {
  first = present(@start.memory.get(before))
  if first.is_empty() { return @is_clean(@after.memory.get(now), edit assumed) }
  if not @after.memory.is_set(now) and not @start.is_as_cached(before) { return false }
  latest = present(@after.memory.get(now))
  latest.is_empty() or @values_match(first, latest, edit assumed)
}

// Whether nothing of play's is in the value, or in the objects that belong to it. Every tile of a
// map may lead to all the rest, so each clean object is noted, by pairing it with the script's
// module.
fn Comparison.is_clean(self, value: Value, edit assumed: Set<(Id, Id)>) -> Bool {
  if first_stale(value) is not none { return false }
  var waiting = unopened_data(@after, value, @survey.replacements)
  while waiting.pop() is some(id) {
    if not assumed.add((0, id)) { continue }
    for key in @after.memory.keys(id) {
      part = @after.memory.at(id, key)
      if first_stale(part) is not none { return false }
      waiting.append(unopened_data(@after, part, @survey.replacements))
    }
  }

  true
}

// Two values match if each thing that one may be is something that the other may be.
fn Comparison.values_match(self, before: Value, now: Value, edit assumed: Set<(Id, Id)>) -> Bool {
  if first_stale(now) is not none { return false }
  var is_matched = List.filled(before.size, false)
  for at in 0..now.size {
    // The two are usually in the same order, so the search begins at the same position.
    found = @find_match(before, at, now.key_at(at), edit assumed) else return false
    is_matched[found] = true
  }

  for at in 0..before.size {
    if not is_matched[at]
        and not now.any(atom => @atoms_match(before.key_at(at), atom, edit assumed)) {
      return false
    }
  }

  true
}

fn Comparison.find_match(
  self,
  before: Value,
  first: Size,
  atom: Atom,
  edit assumed: Set<(Id, Id)>,
) -> Size? {
  for offset in 0..before.size {
    at = (first + offset) % before.size
    if @atoms_match(before.key_at(at), atom, edit assumed) { return at }
  }

  none
}

fn Comparison.atoms_match(self, before: Atom, now: Atom, edit assumed: Set<(Id, Id)>) -> Bool {
  match (before, now) {
    (:literal(a), :literal(b)) => literals.are_equal(a, b)
    (:object(a), :object(b)) => @objects_match(a, b, edit assumed)
    (:method(f, a), :method(g, b)) =>
      @objects_match(f, g, edit assumed) and @objects_match(a, b, edit assumed)
    (:member(a, x), :member(b, y)) => x == y and @objects_match(a, b, edit assumed)
    else => before == now
  }
}

// A class that wasn't opened may have been defined again, by a later call of play.
pub fn Comparison.is_same_kind(self, before: Id, now: Id) -> Bool {
  match (@start.memory.kind(before), @after.memory.kind(now)) {
    (:instance(a), :instance(b)) if a != b and not @survey.opened.has(a) =>
      @start.memory.kind(a) == @after.memory.kind(b)
    (a, b) => a == b
  }
}

fn Comparison.objects_match(self, before: Id, now: Id, edit assumed: Set<(Id, Id)>) -> Bool {
  kind = @start.memory.kind(before)
  if kind is :function(a) and @after.memory.kind(now) is :function(b) {
    return @start.source_of(a) == @after.source_of(b)
  }

  if not @is_same_kind(before, now) { return false }

  // An opened object's fields are places of their own.
  if not kind.is_data() or @survey.opened.get(before) == now { return true }
  assumed_before = assumed.size
  if not assumed.add((before, now)) { return true }
  is_match = if kind is :container(:list | :tuple, _) {
    @sequences_match(before, now, edit assumed)
  } else {
    keys_in_either(@start, before, @after, now).all(key => {
      @cells_match(Cell { object: before, key }, Cell { object: now, key }, edit assumed)
    })
  }

  // Whatever was found to match since then may have relied on this pair.
  while not is_match and assumed.size > assumed_before {
    assumed.swap_remove(copy assumed.key_at(assumed.size - 1))
  }

  is_match
}

fn Comparison.sequences_match(self, before: Id, now: Id, edit assumed: Set<(Id, Id)>) -> Bool {
  a = @start.contents(before)
  b = @after.contents(now)
  if a.shape != b.shape { return false }
  if not @values_match(@start.setting(before), @after.setting(now), edit assumed) { return false }
  if a.shape is not none { return @values_match(a.any(), b.any(), edit assumed) }
  if a.each.size != b.each.size { return false }
  for at, item in a.each {
    if not @values_match(item, b.each[at], edit assumed) { return false }
  }

  true
}

// The objects that belong to a value: those that it leads to, short of any that were opened.
pub fn owned(state: Tracer, value: Value, opened: Set<Id>) -> Set<Id> {
  graph.reachable(unopened_data(state, value, opened), id => {
    state.memory.parts(id)
      .filter(part => state.memory.kind(part).is_data() and not opened.has(part))
  })
}

fn unopened_data(state: Tracer, value: Value, opened: Set<Id>) -> List<Id> {
  value.filter_map(atom => {
    (:object(id) | :member(id, _)) = atom else return none
    if state.memory.kind(id).is_data() and not opened.has(id) { id } else { none }
  })
}

// Something that play left, and the cell that holds it after the restart.
pub data Remnant { cell: Cell, change: Size }

// Searches a cell of the later state, and the objects that belong to it.
pub fn Comparison.first_leftover(self, cell: Cell) -> Remnant? {
  value = visible(@after, cell)
  if first_stale(value) is some(change) { return Remnant { cell, change } }
  for object in owned(@after, value, @survey.replacements) {
    for key in @after.memory.keys(object) {
      if first_stale(@after.memory.at(object, key)) is some(change) {
        return Remnant { cell: Cell { object, key }, change }
      }
    }
  }

  none
}

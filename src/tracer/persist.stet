// State that's marked to persist. Whatever it holds is right, so it's never stale, and nor is
// anything that the restart works out from it.
part of tracer

pub type Persisted {
  cells: Set<Cell> = Set(),
  exact: Set<Cell> = Set(),  // Those of them whose marks cover no other.
  objects: Set<Id> = Set(),
  taken_lines: Set<(Size, Size)> = Set(),  // Those whose marks are a keyword's, by source.
  stored: Writes = Map(),  // All that play and the restart have put there, even if it's taken back.
  keeps_all: Bool = false,  // Nothing is.
}

// Whether the cell has a mark of its own, or is in an object that a marked cell held at the start.
pub spec fn Tracer.is_marked(self, cell: Cell) -> Bool {
  @persisted.cells.has(cell) or @persisted.objects.has(cell.object)
}

pub spec fn Tracer.has_no_marks(self) -> Bool {
  @persisted.cells.is_empty() and @persisted.objects.is_empty()
}

pub fn Tracer.persists(self, cell: Cell) -> Bool {
  claim if @is_marked(cell) { result }
  claim if @has_no_marks() { not result }

  if @persisted.cells.has(cell) or @persisted.objects.has(cell.object) { return true }
  if @persisted.cells.is_empty() { return false }

  // A mark on a class's attribute covers the instances and subclasses that assign their own.
  class = match @memory.kind(cell.object) {
    :instance(class) => class
    :class(_) => cell.object
    else => return false
  }

  @lineage(class)
    .map(object => Cell { object, key: cell.key })
    .any(above => @persisted.cells.has(above) and not @persisted.exact.has(above))
}

// Marks the cells, but not the instances and subclasses that have their own. Call `keep` next.
pub fn Tracer.mark_exactly(edit self, cells: [Cell]) {
  for cell in cells {
    if @persisted.cells.add(cell) { @persisted.exact.add(cell) }
  }
}

pub fn Tracer.has_persisting_part(self, id: Id) -> Bool {
  @memory.keys_ever(id).any(key => @persists(Cell { object: id, key }))
}

// Marks the cells, and what all the marked cells held at the start. Call this after play, whose
// changes to them it takes back.
pub fn Tracer.keep(edit self, cells: [Cell], start: Tracer) {
  claim every cell in cells { @is_marked(cell) }
  claim every cell: Cell {
    if (old self).is_marked(cell) { @is_marked(cell) }
  }

  @persisted.cells.extend(cells)
  @persisted.cells.extend(@marked_caches(start))
  for cell in copy @persisted.cells {
    if cell.object >= start.memory.object_count() { continue }
    for held in values.objects(start.memory.get(cell)) {
      @persisted.objects.add_all(start.parts_of(held))
    }
  }

  for change in copy @changes {
    if not @persists(change.cell) { continue }
    is_original = change.cell.object < start.memory.object_count()
    played = @memory.get(change.cell)
    value = if is_original { start.memory.get(change.cell) } else { copy played }
    @note_stored(change.cell, if is_original { played.difference(value) } else { copy played })
    @memory.set(change.cell, value.filter(atom => atom is not :stale(_)))
  }
}

fn Tracer.note_stored(edit self, cell: Cell, value: Value) {
  claim @persisted.cells == (old self).persisted.cells
  claim @persisted.objects == (old self).persisted.objects

  @persisted.stored.get_or_insert(cell, Value()).add_all(value)
}

// The references that play or the restart may have put in each cell that persists.
pub fn Tracer.stored_references(self) -> Writes {
  @persisted.stored.filter((_, value) => value.any(values.is_reference))
}

// Follows the latest restart again, with nothing taken back. Otherwise there's no seeing that
// `games[name].append(run)` stores anything, if that list wasn't there at the start.
pub fn Tracer.restart_keeping_all(edit self) {
  @memory.undo(@restart_run.mark)
  for cell, value in copy @persisted.stored {
    @memory.set(cell, values.either([@memory.get(cell), value]))
  }

  @persisted.keeps_all = true
  _ = @restart() catch _ { return }
}

// A cache goes by its function's name, and so has that name's mark.
fn Tracer.marked_caches(self, start: Tracer) -> List<Cell> {
  if @caches.played.is_empty() { return [] }
  @persisted.cells.keys()
    .filter(cell => cell.object < start.memory.object_count())
    .flat_map(cell => values.objects(start.memory.get(cell)))
    .filter(id => @has_played_cache(id))
    .map(cache_of)
}

// How many of the start's cells are marked.
pub fn Tracer.marked_count(self, start: Tracer) -> Int {
  @persisted.cells.count(cell => cell.object < start.memory.object_count())
}

// Takes back a write of the restart's to what persists, as `keep` does play's, and returns whether
// it did. One that stores other state there has to stay, since play may reach that state by it.
fn Tracer.takes_back(edit self, cell: Cell, value: Value) -> Bool {
  if not @persists(cell) { return false }
  @note_stored(cell, value)
  if @persisted.keeps_all { return false }
  if first_stale(value) is not none { return true }
  first_new = @restart_run.mark.object_count
  is_first = cell.key is :attribute(_) and @memory.get(cell).has(:absent)
  if is_first or cell.object >= first_new { return false }
  holds_other_state = @reachable(value.filter_map(values.referent)).any(id => {
    id < first_new and @memory.kind(id).is_data() and not @persisted.objects.has(id)
  })

  if holds_other_state and @exact_size(cell.object) is not none {
    @memory.set(shape_of(cell.object), unknown())
  }

  not holds_other_state
}

// An object's parts don't include older instances, such as the game that it belongs to, nor
// a generator's its arguments.
pub fn Tracer.parts_of(self, whole: Id) -> Set<Id> {
  if not @memory.kind(whole).is_data() { return Set() }
  graph.reachable([whole], id => {
    keys = @memory.keys(id).filter(key => key != given_key)
    keys.flat_map(key => values.objects(@memory.at(id, key))).filter(part => {
      @memory.kind(part).is_data() and (part > whole or @memory.kind(part) is not :instance(_))
    })
  })
}

// Marks what an assignment's target names.
fn Tracer.mark_target(edit self, target: Expression) {
  match target {
    :variable(name) => for holder in @holders(name) {
      @persisted.cells.add(attribute(holder, name.id))
    }
    :attribute(owner, name) => for id in values.objects(@evaluate(owner)) {
      @persisted.cells.add(attribute(id, name))
    }
    :item(_, owner, index) => {
      owners = values.objects(@evaluate(owner))
      key = @evaluate(index)
      @persisted.cells.extend(owners.filter_map(id => @exact_cell(id, key)))
    }
    :display(_, _, targets) => for each in targets { @mark_target(each) }
    else => {}
  }
}

// Only a default that's an object can change. `at` is its position among the function's defaults.
fn Tracer.mark_default(edit self, function: Id, parameter: Parameter, at: Size, value: Value) {
  if values.objects(value).is_empty() { return }
  (holder, key) = if parameter.passing is :positional {
    (attribute(function, "__defaults__"), index_key(at))
  } else {
    (attribute(function, "__kwdefaults__"), Key.item(:literal(:text(parameter.name))))
  }

  for object in values.objects(@memory.get(holder)) { @persisted.cells.add(Cell { object, key }) }
  for held in values.objects(value) { @persisted.objects.add_all(@parts_of(held)) }
}

fn Tracer.is_own_mark(self, marking: Marking) -> Bool {
  match marking {
    :unmarked => false
    :marked => true
    :unless_taken(line) => not @persisted.taken_lines.has((@here().source, line))
  }
}

// Marks the entries or fields that a call's marked keywords name, in what it has made.
fn Tracer.mark_keywords(edit self, arguments: [Argument], made: Value) {
  for argument in arguments {
    keyword = argument.keyword else continue
    if not @is_own_mark(keyword.marking) { continue }
    for cell in values.objects(made).filter_map(id => @field_named(id, argument.label)) {
      @persisted.cells.add(cell)
      if keyword.marking is :marked { @persisted.taken_lines.add((@here().source, keyword.line)) }
    }
  }
}

// The objects that have a mark on some of their fields, and not on the whole.
pub fn Tracer.partly_marked(self) -> Set<Id> {
  Set.of(@persisted.cells.map(cell => cell.object)).difference(@persisted.objects)
}

fn Tracer.mark_statement(edit self, action: Action) {
  match action {
    :assign(targets, _, _) => for target in targets { @mark_target(target) }
    :update(_, target, _, _) => @mark_target(target)
    else => {}
  }
}

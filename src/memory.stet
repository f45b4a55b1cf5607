// The game's objects, as the tracer knows them. Modules, classes and the frames of calls are
// objects too, so every piece of state is a cell of some object. Writes can be undone, which lets
// the tracer follow each arm of a branch from the same state and then merge what they did.
import ./python { Container, Literal }
import ./values { Atom, Id, Value, just }

// A function or a class body: the position of its source in the game, and its own in that source.
pub data Code { source: Size, index: Size }

// What a container really is. Its Container only says which of the plain ones it acts like.
// `setting` is the attribute that's given when it's made.
pub table Variety | class: Str    | setting: Str? {
  plain           | ""            | none
  deque           | "deque"       | "maxlen"
  default_dict    | "defaultdict" | "default_factory"
  counter         | "Counter"     | "default_factory"
  ordered_dict    | "OrderedDict" | none
  frozen_set      | "frozenset"   | none
  group           | "Group"       | none
  single_group    | "GroupSingle" | none
  range           | ""            | none
  iterator        | ""            | none
  generator       | ""            | "<given>"
  view            | ""            | none
  cache           | ""            | none
}

pub fn Variety.is_group(self) -> Bool { self is :group | :single_group }

pub type Kind =
  | module(Size)
  | class(Code)
  | function(Code)
  | frame
  | instance(Id)
  | super_proxy(Id, Id)  // What super() returns: the class to look above, and the receiver.
  | container(Container, Variety)
  | foreign  // Made by a library.

pub fn Kind.is_data(self) -> Bool { self is :instance(_) | :container(_, _) | :foreign }

pub type Key =
  | attribute(Text)
  | item(Atom)
  | others  // The items whose index or key isn't known.
  | other_keys
  | shape   // A sequence's size if its order is known, and otherwise how the object came to be.
  | parent  // The scope around a function, a class or a frame.
  | bases

pub data Cell { object: Id, key: Key }

type Object { kind: Kind, cells: Map<Key, Value> }

// What a cell held before a write. A container's unknown items are added one at a time, and keeping
// a copy for each would take the square of their number, so only that number is kept.
type Replaced = nothing | value(Value) | first_atoms(Size)

pub type Memory {
  objects: List<Object> = [],
  trail: List<(Cell, Replaced)> = [],  // Each write, with what it replaced.
}

// A moment that can be gone back to.
pub data Mark { write_count: Size, object_count: Size }

pub type Writes = Map<Cell, Value>

// What one path through some code did, since a Mark. Where it only added to what a cell may hold,
// it has just the additions, so that a branch costs no more as a container grows.
pub data Path { writes: Writes = Map(), additions: Writes = Map() }

pub fn Path.has(self, cell: Cell) -> Bool { @writes.has(cell) or @additions.has(cell) }

pub fn attribute(object: Id, name: Str) -> Cell { Cell { object, key: :attribute(name) } }

pub fn Memory.new() -> Memory { Memory {} }

// Every object has a shape, so a path created just the objects whose shapes it wrote.
pub fn Memory.allocate(edit self, kind: Kind, take shape: Value) -> Id {
  id = @objects.size
  @objects.push(Object { kind, cells: Map() })
  @set(Cell { object: id, key: :shape }, shape)
  id
}

// Copies in the objects that a later state has, and this one doesn't yet.
pub fn Memory.add_objects_of(edit self, later: Memory) {
  @objects.extend(later.objects[@objects.size..])
}

pub fn Memory.kind(self, id: Id) -> Kind { @objects[id].kind }

pub fn Memory.object_count(self) -> Size { @objects.size }

pub fn Memory.get(self, cell: Cell) -> Value {
  @objects[cell.object].cells.get(cell.key) else just(:absent)
}

// Whether a cell already has a stale atom, and every object that the value refers to.
pub fn Memory.covers(self, cell: Cell, value: Value) -> Bool {
  held = @objects[cell.object].cells.get(cell.key) else return false
  value.all(atom => not values.is_reference(atom) or held.has(atom))
    and values.first_stale(held) is not none
}

// Whether a cell already has all of the value's atoms.
pub fn Memory.has_all(self, cell: Cell, value: Value) -> Bool {
  @objects[cell.object].cells.get(cell.key) is some(held) and held.has_all(value)
}

// Whether the cell may hold something.
pub fn Memory.may_be_set(self, cell: Cell) -> Bool {
  @objects[cell.object].cells.get(cell.key) is some(held) and held.any(atom => atom is not :absent)
}

// Whether the cell is sure to hold something.
pub fn Memory.is_set(self, cell: Cell) -> Bool {
  @objects[cell.object].cells.get(cell.key) is some(held) and not held.has(:absent)
}

pub fn Memory.only_literal(self, cell: Cell) -> Literal? {
  values.only_literal(try @objects[cell.object].cells.get(cell.key))
}

pub fn Memory.at(self, object: Id, key: Key) -> Value { @get(Cell { object, key }) }

// The keys that an object may have, oldest first.
pub fn Memory.keys(self, id: Id) -> List<Key> {
  @objects[id].cells.filter_map((key, value) => {
    if value.size == 1 and value.has(:absent) { none } else { copy key }
  })
}

// The objects that an object's cells hold, or hold a part of.
pub fn Memory.parts(self, id: Id) -> List<Id> {
  var parts = List<Id>()
  for _, value in @objects[id].cells {
    for atom in value {
      if atom is :object(part) | :member(part, _) { parts.push(part) }
    }
  }

  parts
}

// As `keys`, with those that the object has lost.
pub fn Memory.keys_ever(self, id: Id) -> List<Key> { @objects[id].cells.keys() }

pub fn Memory.set(edit self, cell: Cell, take value: Value) {
  edit cells = @objects[cell.object].cells
  replaced = if cell.key is :others | :other_keys
      and cells.get(cell.key) is some(held)
      and starts_with(value, held) {
    size = held.size
    cells[cell.key] = value
    Replaced.first_atoms(size)
  } else if cells.put(cell.key, value) is some(held) {
    :value(held)
  } else {
    :nothing
  }

  @trail.push((cell, replaced))
}

// Whether `add` would give the same as `values.either`, which limits how many atoms are plain.
pub fn Memory.can_add(self, cell: Cell, more: Value) -> Bool {
  @objects[cell.object].cells.get(cell.key) is some(held)
    and more.all(atom => not values.is_plain(atom) or held.has(atom))
}

spec fn Memory.has(self, cell: Cell, atom: Atom) -> Bool {
  @objects.get(cell.object) is some(object)
    and object.cells.get(cell.key) is some(held)
    and held.has(atom)
}

// Adds to what a cell holds, without copying that.
pub fn Memory.add(edit self, cell: Cell, more: Value) {
  // Nothing of play's is lost this way, and nothing is made up.
  claim every atom: Atom {
    @has(cell, atom) == ((old self).has(cell, atom) or more.has(atom))
  }

  edit held = @objects[cell.object].cells.get(cell.key) else panic("the cell has been set")
  size = held.size
  held.add_all(more)
  @trail.push((cell, :first_atoms(size)))
}

fn starts_with(value: Value, first: Value) -> Bool {
  if first.size > value.size { return false }
  for at in 0..first.size {
    if value.key_at(at) != first.key_at(at) { return false }
  }

  true
}

// A write that can't be undone, and so takes no room to remember.
pub fn Memory.overwrite(edit self, cell: Cell, take value: Value) {
  @objects[cell.object].cells[cell.key] = value
}

pub fn Memory.mark(self) -> Mark {
  Mark { write_count: @trail.size, object_count: @objects.size }
}

pub fn Memory.writes_since(self, mark: Mark) -> Writes {
  var writes = Writes()
  for (cell, _) in @trail[mark.write_count..] {
    if not writes.has(cell) { writes[cell] = @get(cell) }
  }

  writes
}

pub fn Memory.path_since(self, mark: Mark) -> Path {
  // How many atoms each cell had, if it has only been added to.
  var sizes = Map<Cell, Size?>()
  for (cell, replaced) in @trail[mark.write_count..] {
    if replaced is :first_atoms(size) {
      _ = sizes.get_or_insert(cell, size)
    } else {
      sizes[cell] = none
    }
  }

  var path = Path {}
  for cell, size in sizes {
    if size is some(first) and @references_from(cell, first) is some(added) {
      path.additions[cell] = added
    } else {
      path.writes[cell] = @get(cell)
    }
  }

  path
}

// A cell's atoms from some position on, if they're all references.
fn Memory.references_from(self, cell: Cell, first: Size) -> Value? {
  held = try @objects[cell.object].cells.get(cell.key)
  var added = Value()
  for at in first..held.size { added.put(held.key_at(at)) }
  if added.all(values.is_reference) { added } else { none }
}

// Objects that were made since the mark keep their ids, since a Path may refer to them.
pub fn Memory.undo(edit self, mark: Mark) {
  while @trail.size > mark.write_count and @trail.pop() is some(write) {
    (cell, replaced) = take write
    edit cells = @objects[cell.object].cells
    match take replaced {
      :nothing => cells.swap_remove(cell.key)
      :value(value) => cells[cell.key] = value
      :first_atoms(size) => {
        edit held = cells.get(cell.key) else panic("the write is still there")
        while held.size > size { held.swap_remove(copy held.key_at(held.size - 1)) }
      }
    }
  }
}

// Goes back to the mark, and makes the state that of having taken any one of the paths.
pub fn Memory.merge(edit self, mark: Mark, paths: [Path]) {
  @undo(mark)
  path_count = paths.size
  var outcomes = Map<Cell, List<Value>>(), makers = Map<Id, Int>()
  for path in paths {
    for cell, value in path.writes {
      if cell.key is :shape and cell.object >= mark.object_count { makers.increment(cell.object) }
      outcomes.get_or_insert(cell, []).push(value)
    }
  }

  for cell, written in outcomes {
    // An object that one path made doesn't exist on the others, so they have no say in its cells.
    voters = makers.get(cell.object) else path_count
    if voters == 1 {
      @set(cell, written[0])
    } else if written.size < voters and written.all(value => @can_add(cell, value)) {
      for value in written { @add(cell, value) }
    } else {
      @set(cell, merged(@get(cell), written, voters))
    }
  }

  // These paths have kept what the cell had, so they weren't counted as writing it.
  for path in paths {
    for cell, added in path.additions { @add(cell, added) }
  }
}

// Returns a cell's value after `path_count` paths, of which some wrote it and the rest left it
// alone.
fn merged(before: Value, written: [Value], path_count: Int) -> Value {
  // What play left in a cell is only gone if every path has written the cell.
  claim every atom in before {
    if atom is :stale(_) and written.size < path_count { result.has(atom) }
  }

  // Nor is it gone if some path wrote it back, or wrote something that was made from it.
  claim every value in written {
    every atom in value {
      if atom is :stale(_) { result.has(atom) }
    }
  }

  // But if every path has written the cell, only what they wrote can be stale.
  claim every atom in result {
    if atom is :stale(_) and written.size >= path_count {
      any value in written { value.has(atom) }
    }
  }

  if written.size < path_count { values.either([before] + written) } else { values.either(written) }
}

// For each cell, how many writes came before its first.
pub fn Memory.first_writes(self) -> Map<Cell, Int> {
  var firsts = Map<Cell, Int>()
  for at, (cell, _) in @trail { _ = firsts.get_or_insert(cell, at) }
  firsts
}

// For each cell, how many writes came before its last.
pub fn Memory.last_writes(self) -> Map<Cell, Int> {
  var lasts = Map<Cell, Int>()
  for at, (cell, _) in @trail { lasts[cell] = at }
  lasts
}

// The cells with known keys that have had the atom, and have been written since.
pub fn Memory.former_holders(self, atom: Atom) -> Set<Cell> {
  Set.of(@trail.filter_map(((cell, replaced)) => if replaced is :value(value) and value.has(atom) {
    copy cell
  } else {
    none
  }))
}

// Play may keep giving a name new containers, as `pipes = [p for p in pipes if p > 0]` does. A
// write through that name seems to miss each of them, though it never misses the one that's there.
// So for a restart that makes such a write, one container stands for them all.
part of tracer

// What a round has found of such names.
type Renewals {
  cells: Map<Cell, Bool> = Map(),            // Whether each cell has only been given containers.
  spills: Map<Cell, (Value, Span)> = Map(),  // What the restart may do to those that were merged.
}

// Call this before play writes to a cell that's older than the round.
fn Tracer.note_renewal(edit self, cell: Cell, value: Value) {
  if cell.key is not :attribute(_) | :item(_) { return }
  is_renewal = value.all(atom => {
    @is_container(atom) or (atom is :stale(change) and @changes[change].cell == cell)
  })

  if not @round.renewals.cells.has(cell) {
    @round.renewals.cells[cell] = is_renewal and first_stale(@memory.get(cell)) is none
  } else if not is_renewal and @is_renewed(cell) {
    @round.renewals.cells[cell] = false
    @round.pass.has_grown = true
  }
}

fn Tracer.is_container(self, atom: Atom) -> Bool {
  atom is :object(id) and @memory.kind(id) is :container(_, _)
}

// Whether the cell's stale atom only stands for the containers that it lists.
fn Tracer.is_renewed(self, cell: Cell) -> Bool { @round.renewals.cells.get(cell) == true }

// Play follows all of a function, and so comes to its end even if each path returns a container.
fn Tracer.only_returns_containers(self, result: Value, body: [Statement]) -> Bool {
  @is_playing() and result.all(atom => @is_container(atom)) and always_returns(body)
}

fn always_returns(body: [Statement]) -> Bool {
  match (body.last() else return false).action {
    :give_back(_) | :throw => true
    :branch(arms, otherwise) =>
      arms.all(arm => always_returns(arm.body)) and always_returns(otherwise)
    else => false
  }
}

// If the latest restart wrote into any name's new containers, this takes it back, gives each such
// name one container, and returns true.
pub fn Tracer.merge_renewals(edit self, start: Tracer) -> Bool {
  // The restart has come by such a name if it wrote to what play made, or to what it was given.
  given = @arguments_for(@entries.restart).values().flat_map(values.objects)
  written = Set.of(@restart_run.touched.keys().map(cell => cell.object)).filter(id => {
    (@round.first_new <= id < @restart_run.mark.object_count or given.has(id))
      and @is_container(:object(id))
  })

  if written.is_empty() { return false }
  run = copy @restart_run
  outcome = @memory.writes_since(run.mark)
  @memory.undo(run.mark)
  shared = @shared_renewals(run)
  cells = @round.renewals.cells.keys().filter(cell => {
    containers = @renewed_containers(cell, start) else return false
    containers.any(id => written.has(id)) and not containers.any(id => shared.has(id))
  })

  if cells.is_empty() {
    @overlay(outcome)
    return false
  }

  older = Set.of(cells.flat_map(cell => values.objects(@memory.get(cell))))
    .filter(id => id < @round.first_new)
  for cell in cells { @merge_containers(cell) }
  for cell, value in outcome {
    if cell.object >= run.mark.object_count {
      @memory.set(cell, value)
    } else if older.has(cell.object) and value.size > 1 and run.touched.get(cell) is some(span) {
      @round.renewals.spills[cell] = (value, span)
    }
  }

  true
}

// The cell's containers, if play has only given it new ones of its own kind.
fn Tracer.renewed_containers(self, cell: Cell, start: Tracer) -> List<Id>? {
  if not @is_renewed(cell) { return none }
  first_new = start.memory.object_count()
  own = if cell.object < first_new { start.memory.get(cell) } else { Value() }
  value = @memory.get(cell)
  containers = values.objects(value)
  model = try containers.first()
  is_alike = containers.all(id => {
    @memory.kind(id) == @memory.kind(model)
      and @setting(id) == @setting(model)
      and (id >= first_new or own.has(:object(id)))
  })

  is_whole = first_stale(value) is not none and value.size == containers.size + 1
  if is_alike and is_whole and not @passed_over.has(cell) and not has_made_up_name(cell) {
    containers
  } else {
    none
  }
}

fn has_made_up_name(cell: Cell) -> Bool { cell.key is :attribute(name) and is_made_up(name) }

// The containers that play's loop holds, and those that it may have given to two names which both
// keep them, as `foes = shots = []` does.
fn Tracer.shared_renewals(self, run: RestartRun) -> Set<Id> {
  var shared = Set.of(@round.holding.holds.flat_map(hold => values.objects(hold.value)))
  var names = Map<Id, Key>()
  for cell, _ in @round.renewals.cells {
    if cell.key is not :attribute(_) or has_made_up_name(cell) { continue }
    if @passed_over.has(cell) or run.touched.has(cell) { continue }
    for id in values.objects(@memory.get(cell)) {
      if id >= @round.first_new and names.get_or_insert(id, cell.key) != cell.key { shared.add(id) }
    }
  }

  shared
}

// Gives the cell a container that may have whatever any of its own do. Only its size can be known,
// since play doesn't keep track of which items one that it has made may lack.
fn Tracer.merge_containers(edit self, cell: Cell) {
  value = @memory.get(cell)
  containers = values.objects(value)
  change = first_stale(value) else panic("play has changed the cell")
  id = @memory.allocate(@memory.kind(containers[0]), whole(0))
  if @variety(id).is_group() { @groups.add(id) }
  for key in Set.of(containers.flat_map(each => @memory.keys(each))) {
    part = Cell { object: id, key }
    options = containers.map(each => @memory.at(each, key))
    var all = values.either(options).filter(atom => atom is not :stale(_))
    if key is :attribute(_) | :shape and all.size == 1 and options.all(each => each == all) {
      @memory.set(part, all)
    } else if key is :shape {
      @memory.set(part, all)
      @leave_change(Change { ..@changes[change], cell: part })
    } else {
      if key is :item(_) and @is_keyed(id) { all.put(:absent) }
      @memory.set(part, all.union(just(:stale(change))))
    }
  }

  merged = just(:object(id))
  @memory.set(cell, merged)
  if edit @seen_arguments.get(@entries.restart) is some(arguments) {
    for _, edit argument in arguments {
      given = values.objects(argument)
      if not given.is_empty() and given.all(each => containers.has(each)) { argument = merged }
    }
  }
}

// Something else may hold one of the older containers, and so see what's done to its stand-in.
// Call this as the restart begins.
fn Tracer.spill_into_older(edit self) {
  for cell, (value, span) in copy @round.renewals.spills {
    @outermost = span
    @store(cell, value)
  }
}

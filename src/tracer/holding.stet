// When a `while` loop calls the restart and carries on, play still holds what its parameters and
// locals held before the loop, unless the loop assigns them again.
part of tracer

// What a round has found of its `while` loops.
type Holding {
  open_whiles: Int = 0,
  // Those that carry on after a restart, by frame and spot, each with a play that leads to it.
  lasting_loops: Map<(Id, Spot), Code> = Map(),
  watches: List<Watch> = [],  // One for each of those that is open.
  holds: List<Hold> = [],
  probes: Set<Id> = Set(),  // The stand-ins that `add_probe` has made.
  loop_changes: Map<Cell, Change> = Map(),
  let_go: Map<Cell, Change> = Map(),  // The locals that were held until such a loop assigned them.
}

// `cell` is the parameter or the local, and `label` names it along with its function.
pub data Hold {
  cell: Cell,
  name: Text,
  label: Text,
  value: Value,
  is_setup_loop_variable: Bool,
  is_used: Bool = false,
  is_restored: Bool = false,  // By the loop itself, after each restart.
}

// What the latest play may take past a restart.
pub fn Tracer.holds(self) -> [Hold] { @round.holding.holds }

// The loops that carry on after a restart, in the latest play.
pub fn Tracer.lasting_loops(self) -> Set<Spot> {
  Set.of(@round.holding.lasting_loops.keys().map(each => each.1))
}

// The first change to a cell that such a loop makes, or a handler while it runs.
pub fn Tracer.loop_change(self, cell: Cell) -> Change? { @round.holding.loop_changes.get(cell) }

// What's noted while such a loop is followed.
type Watch {
  holds: List<Hold>,  // Every local that play had before it.
  probes: List<Id?>,  // One for each of those.
  assigned: Map<Cell, Change> = Map(),
  used: Set<Cell> = Set(),
  made: Set<Id> = Set(),
  changes: Map<Cell, Change> = Map(),  // To the objects that were there before the loop.
}

fn Tracer.begin_watch(edit self) {
  holds = @stack.reversed().flat_map(each => @locals_of(each))
  var probes = List<Id?>()
  for at, hold in holds { probes.push(@add_probe(hold, at)) }
  @round.holding.watches.push(Watch { holds, probes })
}

// Notes what the loop has changed, and what it still holds. It takes another turn in `aftermath`.
fn Tracer.end_watch(edit self, aftermath: Aftermath) {
  var watch = @round.holding.watches.pop() else panic("the watch was pushed")
  for cell, change in watch.changes {
    if not watch.made.has(cell.object) {
      _ = @round.holding.loop_changes.get_or_insert(cell, change)
    }
  }

  var holds = take watch.holds
  for at, edit hold in holds {
    is_changed = watch.changes.any((cell, _) => watch.probes[at] == cell.object)
    hold.value.retain(atom => not @is_probe(atom) and (is_changed or not @is_library_part(atom)))
  }

  for hold in holds.sorted_by(each => not watch.used.has(each.cell)) {
    if watch.assigned.get(hold.cell) is some(change) {
      @round.holding.let_go[hold.cell] = change
      continue
    }

    // A loop around this one may fetch again what this one doesn't use, so that's left to it.
    is_used = watch.used.has(hold.cell)
    if @round.holding.open_whiles > 0 and not is_used { continue }

    // A loop in the setup may leave a local behind, such as the last `row` that it added to a grid.
    if not is_used and hold.is_setup_loop_variable { continue }

    // A frame has every value that a local has had, even one that only this loop makes.
    value = hold.value.filter(atom => values.referent(atom) is some(id) and not watch.made.has(id))
    is_restored = aftermath is some(known) and known.restored.has(hold.cell)
    if not value.is_empty() {
      @round.holding.holds.push(Hold { ..hold, value, is_used, is_restored })
    }
  }
}

// The script's top level is at the bottom of the stack.
fn Tracer.current_play(self) -> Code { @stack[1].code else panic("play is a function") }

// A part of a library's object, such as `level["width"]`, may be a mere number. So such a local is
// also given a part of a stand-in, and is only held if the loop changes that.
fn Tracer.add_probe(edit self, hold: Hold, position: Size) -> Id? {
  if not hold.value.any(atom => @is_library_part(atom)) { return none }
  place = Birthplace {
    frame: @here().frame,
    source: @here().source,
    site: position,
    kind: :foreign,
    code: @here().code,
  }

  probe = @made_at(place, unknown())
  @round.holding.probes.add(probe)
  @write(hold.cell, just(:member(probe, "[]")))
  for edit activation in @stack {
    if activation.frame == hold.cell.object
        and edit activation.recent.get(hold.name) is some(value) {
      value.put(:member(probe, "[]"))
    }
  }

  probe
}

fn Tracer.is_probe(self, atom: Atom) -> Bool {
  atom is :member(id, _) and @round.holding.probes.has(id)
}

fn Tracer.is_library_part(self, atom: Atom) -> Bool {
  atom is :member(id, name) and @memory.kind(id) is :foreign and is_inert(last_part(name))
}

fn Tracer.locals_of(self, activation: Activation) -> List<Hold> {
  if @host_frame == activation.frame { return [] }
  function = @function(activation.code else return [])
  names = Set.of(function.parameters.map(each => copy each.name)).union(activation.assigned)
  names.filter(name => not is_made_up(name)).map(name => {
    cell = attribute(activation.frame, name)
    Hold {
      cell,
      name,
      label: "{function.name}.{name}",
      value: activation.recent.get(name) else @memory.get(cell),
      is_setup_loop_variable: activation.setup_loop_variables.has(name),
    }
  })
}

// `foes += more` doesn't count, since it leaves a list where it was.
fn Tracer.note_assignment(edit self, name: Name) {
  if not @is_playing() or name.scope is :module { return }
  if name.scope == :local(0) { @here().assigned.add(name.id) }
  if @round.holding.watches.is_empty() { return }
  cells = @holders(name).map(holder => attribute(holder, name.id))
  for change in cells.map(cell => @change_here(cell)) {
    for edit watch in @round.holding.watches {
      _ = watch.assigned.get_or_insert(change.cell, change)
    }
  }
}

fn Tracer.note_use(edit self, name: Name) {
  if @round.holding.watches.is_empty() or name.scope is :module { return }
  cells = @holders(name).map(holder => attribute(holder, name.id))
  for edit watch in @round.holding.watches { watch.used.extend(cells) }
}

fn Tracer.note_loop_change(edit self, cell: Cell) {
  if @round.holding.lasting_loops.is_empty() or not @memory.kind(cell.object).is_data() { return }
  change = @change_here(cell)
  if cell.object < @round.first_new and not @has_setup(@current_play()) {
    _ = @round.holding.loop_changes.get_or_insert(cell, change)
  }

  for edit watch in @round.holding.watches {
    if not watch.made.has(cell.object) { _ = watch.changes.get_or_insert(cell, change) }
  }
}

// What play made before such a loop outlasts the round, so the loop's changes to it are stale too.
// The passes have to be over, since they take stale atoms out of what play has made.
fn Tracer.leave_loop_changes(edit self) {
  for change in @round.holding.loop_changes.values() {
    if change.cell.object >= @round.first_new { @leave_change(change) }
  }
}

fn Tracer.leave_change(edit self, change: Change) {
  before = @memory.get(change.cell)
  if first_stale(before) is not none { return }
  @memory.overwrite(change.cell, before.union(just(:stale(@changes.size))))
  @changes.push(change)
}

// Play may be called again, and what's above its loop may then build on what the last call left.
// Following a second call shows which of the first call's writes are like that, and so aren't
// setup.
part of tracer

// What a round finds out about play's being called again.
type LaterCall {
  is_probing: Bool = false,  // It isn't yet known what such a call sets up.
  is_found: Bool = false,    // Play's setup has been followed for one.
}

// How many more times than the first a second call of play follows a function from one statement.
const most_extra_calls = 8

// How often each function is called from each statement of play's, which is known by its start.
type CallCounts = Map<(Size, Code), Int>

// A cell that the setup wrote, with what it had before and the first statement to write it.
data Overwritten {
  value: Value,
  change: Change,
  is_afresh: Bool,  // That statement always runs, and has nothing of the cell's to build on.
}

// Whether an object was made above the loop. A module that's imported there only runs once.
pub fn Tracer.is_made_by_setup(self, id: Id) -> Bool {
  id >= @setup.first_new and not @setup.imported.has(id)
}

fn Tracer.is_in_setups_own_code(self) -> Bool {
  @setup.is_running
    and @stack[(@setup.depth else panic("the setup has begun"))..].all(
      call => @memory.kind(call.frame) is not :module(_)
    )
}

fn Tracer.note_overwritten(edit self, cell: Cell, is_afresh: Bool) {
  if @setup.overwritten.has(cell)
      or @memory.kind(cell.object) is :frame
      or not @is_in_setups_own_code() {
    return
  }

  overwritten = Overwritten { value: @memory.get(cell), change: @change_here(cell), is_afresh }
  @setup.overwritten[cell] = overwritten
}

// Counts a call that the setup makes in a loop or a fork, and returns whether to skip it. A second
// call of play may meet all that the game can make, and following every encounter would take ages.
fn Tracer.is_called_too_often(edit self, code: Code) -> Bool {
  if not @setup.is_running { return false }
  calls = @stack[(@setup.depth else panic("the setup has begun"))..]
  if @open_forks == @setup.open_forks and calls.all(call => call.loops.is_empty()) { return false }
  key = (calls[0].span.start, code)
  @setup.call_counts.increment(key)
  first_counts = @setup.first_counts else return false
  @setup.call_counts[key] > (first_counts.get(key) else 0) + most_extra_calls
}

// Whether play is at the statement that first gave the cell a value afresh.
fn Tracer.is_assigning_afresh(self, cell: Cell) -> Bool {
  first = @setup.overwritten.get(cell) else return false
  first.is_afresh and first.change == @change_here(cell)
}

// The cells that the setup wrote, of the objects that were there before it.
pub fn Tracer.overwritten_cells(self) -> List<Cell> {
  @setup.overwritten.keys().filter(cell => not @is_made_by_setup(cell.object))
}

// The cell of each local that the first loop sees, by its function and its name.
pub fn Tracer.setup_locals(self) -> Map<(Code, Text), Cell> {
  var cells = Map<(Code, Text), Cell>()
  for code, caller in @setup.reached.value_at(0) {
    for name, _ in caller.locals { cells[(code, name)] = attribute(caller.frame, name) }
  }

  cells
}

// The start, with what the setup overwrote as it was before play's first call.
pub fn Tracer.before_setup(self) -> Tracer {
  var earlier = copy self
  for cell, first in @setup.overwritten {
    if not @is_made_by_setup(cell.object) { earlier.memory.set(cell, first.value) }
  }

  earlier
}

// The function that the setup began in. Call this once it has reached a loop.
fn Tracer.setups_play(self) -> Code { @setup.reached.value_at(0).key_at(0) }

// Whether a probing round has found a later call of play.
pub fn Tracer.may_play_again(self) -> Bool {
  @round.later_call.is_probing and @round.later_call.is_found
}

// Takes the cell to be changed by the restart, which has been followed and undone.
pub fn Tracer.leave_restart_change(edit self, cell: Cell, span: Span) {
  @leave_change(Change { cell, source: @entries.restart.source, span })
}

// A write through a name that may hold several objects seems to miss each of them, though it never
// misses the one that's there. So where the setup writes into an object that play may replace, that
// object stands for any of them, and is stale wherever they may differ from it.
pub fn Tracer.merge_replacements(edit self, start: Tracer) {
  written = Set.of(start.overwritten_cells().map(cell => cell.object))
  if written.is_empty() { return }
  var merged = Set<Id>()
  for at, change in copy @changes {
    if change.cell.object >= start.memory.object_count() { continue }

    // Each cell comes with what the replacements have in its place.
    var waiting: List<(Cell, Value)> = [(change.cell, @memory.get(change.cell))]
    while waiting.pop() is some((cell, others)) {
      original = start.memory.get(cell)
      if original.has_all(others) or @persists(cell) { continue }
      if only_object(original) is some(id)
          and not @setup.overwritten.has(cell)
          and start.parts_of(id).has_any(written) {
        @memory.set(cell, original)
        if not merged.add(id) { continue }
        for key in @memory.keys(id) {
          part = Cell { object: id, key }
          waiting.push((part, @counterpart(part, values.objects(others.difference(original)))))
        }
      } else if first_stale(@memory.get(cell)) is none {
        @memory.set(cell, @memory.get(cell).union(just(:stale(at))))
      }
    }
  }
}

// What some other objects have for a cell's key. A rectangle that's been moved has kept its size.
fn Tracer.counterpart(self, cell: Cell, objects: [Id]) -> Value {
  if objects.is_empty() or @memory.kind(cell.object) is :container(_, _) { return unknown() }
  value = values.either(objects.map(id => @memory.at(id, cell.key)))
  if @is_rect(cell.object) and cell.key is :attribute("width" | "height") {
    present(value)
  } else {
    value
  }
}

// Follows another call of play from this state, as far as its loop. Returns whether it gets there.
// `earlier` is the state before the first call.
pub fn Tracer.call_again(edit self, earlier: Tracer) -> Bool {
  @keep([], earlier)
  for cell in @overwritten_cells() {
    first = copy @setup.overwritten[cell]
    if @persists(cell) {
      @memory.set(cell, first.value)  // So that it makes no difference.
    } else if not first.is_afresh and @memory.get(cell).size > 1 {
      @leave_change(first.change)  // The first call may or may not have changed it.
    }
  }

  code = @setups_play()
  id = @function_object(code) else panic("play has been called once")
  @settle()
  @phase = :startup
  @presses = Presses {}
  @turn_budget = @setup.turn_budget
  @setup = Setup { loops: @setup.loops, plays: @setup.plays, first_counts: @setup.call_counts }
  _ = @call_function(id, code, Arguments { keywords: @arguments_for(code) }) catch Started(_) {
    Value()
  }

  not @setup.reached.is_empty()
}

// Makes play's changes of the setup's writes to some cells, which get back the values that they had
// before. All of its other writes are setup, however often it runs.
pub fn Tracer.carry_over(edit self, cells: Set<Cell>) {
  for cell, first in copy @setup.overwritten {
    if not cells.has(cell) {
      @setup.assigned.add(cell)
      if cell.key is :shape { @setup.refilled.add(cell.object) }
      continue
    }

    if @is_made_by_setup(cell.object) {
      @setup.varying_fields.push((first.change, @memory.get(cell).filter(values.is_reference)))
    }

    @memory.set(cell, first.value)
    @setup.assigned.swap_remove(cell)
    if cell.key is :attribute(name) { @reassigned.add(name) }
  }

  @history.drop_setup_writes(cells)
  @setup.varying_locals = cells.filter(cell => @is_setup_frame(cell.object))
}

// Play only changes its own copy of an object that the setup makes. So it has to be told of the
// fields that a later call gives other values.
fn Tracer.change_varying_fields(edit self) {
  for (change, objects) in copy @setup.varying_fields {
    @memory.overwrite(change.cell, @memory.get(change.cell).union(objects))
    @leave_change(change)
  }
}

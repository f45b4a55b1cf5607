// Follows every path through the restart, from the state that play may have left.
part of tracer

// A way out of the restart: a jump, a call of play, or with no span the end of its body.
pub data Exit {
  span: Span?,
  paths: List<Path> = [],
  going_on: List<Size> = [],  // The positions of those that may go on with the host's loop.
}

pub data RestartRun {
  mark: Mark,
  frame: Id = 0,
  exits: List<Exit> = [],
  comes_back: Bool = false,  // Some path ends other than by calling play.
  has_looped: Bool = false,  // Some path has come to a `while` loop.

  // The cells that some path writes, each with the first of the restart's own statements to do so.
  touched: Map<Cell, Span> = Map(),
  written: Writes = Map(),  // All that any path writes to each cell, other than plain values.
  // The cells that some path works out from what play left, other than by only adding to it.
  recomputed: Set<Cell> = Set(),
  is_adding: Bool = false,
  reads: Set<Cell> = Set(),
  reads_unset: Bool = false,         // Only noted in a trial.
  crossings: Set<Crossing> = Set(),  // Only noted along a route.

  // What each of the restart's own returns reads, other than in the functions that it calls.
  returned: Map<Span, Set<Cell>> = Map(),
  is_returning: Bool = false,
  play_calls: Set<Span> = Set(),  // The statements that call play.
  looks: Looks = Looks {},
}

// The cells that the restart's returns name, apart from those that call play.
pub fn RestartRun.returned_cells(self) -> Set<Cell> {
  var all = Set<Cell>()
  for span, cells in @returned {
    if not @play_calls.has(span) { all.add_all(cells) }
  }

  all
}

// Every path through the restart raises an error or ends the program.
pub data NeverReturns { name: Text }

// Leaves the state as that of having taken any one of the paths.
pub fn Tracer.restart(edit self) -> RestartRun {
  code = @entries.restart
  @settle()
  @phase = :restart
  @restart_run = RestartRun { mark: @memory.mark() }
  @restart_run.frame = @host_frame else @new_restart_frame()
  @stack = [@activation(code, @restart_run.frame)]
  @spill_into_older()
  for statement in with_own_tails(@function(code).body, [], @host_flags()) {
    @outermost = statement.span
    @run_all([statement]) catch Started(_) { only_in_startup() }
  }

  @leave_restart(none)
  if @restart_run.exits.is_empty() { fail NeverReturns { name: @restart_name() } }
  @go_out(@restart_run.mark, @restart_run.exits)
  @settle()
  @restart_run
}

fn Tracer.new_restart_frame(edit self) -> Id {
  Entries { restart, host, .. } = copy @entries
  id = @function_object(host) else fail NeverDefined { name: @function(host).name }
  frame = @new_frame(id, restart, Arguments {
    keywords: @arguments_for(restart),
  }) catch Started(_) {
    only_in_startup()
  }

  @give_host_locals(frame)
  frame
}

fn Tracer.restart_name(self) -> Text {
  function = @function(@entries.restart)
  if @entries.has_block() { "the restart at line {function.span.line}" } else { function.name }
}

// These are about the latest restart.
pub fn Tracer.has_written(self, cell: Cell) -> Bool { @restart_run.touched.has(cell) }

pub fn Tracer.has_written_to(self, id: Id) -> Bool {
  @memory.keys_ever(id).any(key => @has_written(Cell { object: id, key }))
}

pub fn Tracer.written_to(self, cell: Cell) -> Value { @restart_run.written.get(cell) else Value() }

pub fn Tracer.has_recomputed(self, cell: Cell) -> Bool { @restart_run.recomputed.has(cell) }

fn Tracer.note_recomputing(edit self, cell: Cell, value: Value) {
  if first_stale(value) is none or @restart_run.is_adding { return }

  // What's worked out from a stale value is a single atom, so this is the likes of `x = x`.
  is_put_back = value.size > 1 and value == @memory.get(cell) and @route?.is_single() == true
  if not is_put_back { @restart_run.recomputed.add(cell) }
}

// Follows a write that adds `amount` to a number or to a list's size. Unless the amount depends on
// play, that can't make up for whatever play did.
fn Tracer.add_to<E>(edit self, amount: Value, write: fn(edit Tracer) fails E) {
  @restart_run.is_adding = first_stale(amount) is none
  write(edit self)
  @restart_run.is_adding = false
}

// Whether the code being followed is the restart's own, and not that of a function that it calls.
fn Tracer.is_in_restart(self) -> Bool { @phase is :restart and @stack.size == 1 }

fn Tracer.evaluate_returned(edit self, expression: Expression) -> Value {
  if not @is_in_restart() { return @evaluate(expression) }
  @restart_run.is_returning = true
  value = @evaluate(expression)
  @restart_run.is_returning = false
  value
}

fn Tracer.note_returned(edit self, cell: Cell) {
  if not @restart_run.is_returning or not @is_in_restart() { return }
  span = @here().span
  @restart_run.returned.get_or_insert(span, Set()).add(cell)
}

fn Tracer.leave_restart(edit self, span: Span?, calls_play: Bool = false, goes_on: Bool = false) {
  if not @is_live { return }
  if not calls_play { @restart_run.comes_back = true }
  if calls_play and span is some(statement) { @restart_run.play_calls.add(statement) }
  if span is some(statement) { @restart_run.looks.leave(statement) }
  path = @memory.path_since(@restart_run.mark)
  if @restart_run.exits.all(exit => exit.span != span) { @restart_run.exits.push(Exit { span }) }
  edit exit = @restart_run.exits.first_where(each => each.span == span) else panic("it was added")
  if goes_on { exit.going_on.push(exit.paths.size) }
  exit.paths.push(path)
  @is_live = false
}

// Each `if` in the restart's own body is a choice of paths, whatever its test is known to be. The
// exceptions are those in loops, which build things, and `if x is None`, which fills in a default.
fn Tracer.is_choice_of_paths(self, test: Expression) -> Bool {
  @is_in_restart()
    and @here().loops.is_empty()
    and test is not :literal(_) | :operation(_, "is" | "is not", _)
}

// A menu may have set a global since the start, so a test can't rely on one that any function sets.
fn Tracer.is_unsettled(self, cell: Cell) -> Bool {
  if @phase is not :restart { return false }
  if @persists(cell) { return true }
  :attribute(name) = cell.key else return false
  @reassigned.has(name)
    and not @restart_run.touched.has(cell)
    and @memory.kind(cell.object) is :module(_) | :class(_)
}

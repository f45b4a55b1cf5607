// The loop may reset an object of play's own, as with `restart(); snake[:] = START`. Play doesn't
// work out values, so it notes the lines that follow a restart. They're then traced as the restart
// is, and play is followed again to see whether every path has some that restore the object.
part of tracer

// The sequels of one round.
type Sequels {
  found: Map<SequelId, Sequel> = Map(),
  restored_by: Map<SequelId, Set<Cell>> = Map(),  // Empty until they've been tried.
}

// Statements that run one after another once the restart has been called.
data Sequel { code: Code, recent: Map<Text, Value>, statements: List<Statement> }

// A sequel's frame, its first statement and its length.
data SequelId { frame: Id, first: Span, size: Size }

// Notes the statements up to the first that may jump, if a path to them has restarted. Returns how
// many that is.
fn Tracer.note_sequel(edit self, statements: [Statement]) -> Size {
  if @here().aftermath is none or @here().is_in_expression or @round.holding.watches.is_empty() {
    return 0
  }

  if @round.stage is :restart { return 0 }
  code = @here().code else return 0
  size = statements.find_where(statement => may_jump([copy statement])) else statements.size
  if size == 0 { return 0 }

  id = SequelId { frame: @here().frame, first: statements[0].span, size }
  sequel = Sequel { code, recent: @here().recent, statements: statements[..size] }
  @round.sequels.found[id] = sequel
  restored = copy @round.sequels.restored_by.get(id) else return size
  if edit @here().aftermath is some(known) { known.restored.add_all(restored) }
  size
}

// Returns the cells of the locals that the loop restores on every path that carries on. `self` is
// the state before the restart, and `restored_in` finds those that are restored in some state.
pub fn Tracer.restored_by_loop(
  self,
  after: Tracer,
  restored_in: fn(Tracer) -> Set<Cell>,
) -> Set<Cell> {
  var state = copy after, restored_by = Map<SequelId, Set<Cell>>()
  for id, sequel in @round.sequels.found {
    mark = state.memory.mark()
    restored = state.try_sequel(id.frame, sequel, restored_in)
    state.undo(mark)
    if not restored.is_empty() { restored_by[id] = restored }
  }

  if restored_by.is_empty() { return Set() }
  state = copy self
  state.round.sequels.restored_by = restored_by
  state.round.restarts.endings.clear()
  state.follow_plays()
  Set.of(@holds().map(hold => hold.cell)).filter(cell => {
    state.holds().all(hold => hold.cell != cell or not hold.is_used or hold.is_restored)
  })
}

// What counts is the state at the sequel's end, or before a `while` loop, which may be the next
// round.
fn Tracer.try_sequel(
  edit self,
  frame: Id,
  sequel: Sequel,
  restored_in: fn(Tracer) -> Set<Cell>,
) -> Set<Cell> {
  @settle()
  @restart_run = RestartRun { mark: @memory.mark() }
  for name, value in @locals_in(frame) {
    @memory.set(attribute(frame, name), @originals(sequel.recent.get(name) else value))
  }

  @stack.push(@activation(sequel.code, frame))
  var restored = Set<Cell>(), latest = Set<Cell>()
  for statement in sequel.statements {
    @restart_run.has_looped = false
    @run_all([statement]) catch Started(_) { only_in_startup() }
    if @restart_run.has_looped { restored.add_all(latest) }
    if not @is_live { return restored }
    latest = restored_in(self)
  }

  restored.union(latest)
}

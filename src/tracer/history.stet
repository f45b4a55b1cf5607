// Records which statements built the starting state, so that a patch can repeat them.
part of tracer

// One run of one statement.
pub data Step {
  source: Size,
  frame: Id,
  span: Span,
  value: Span?,               // What it assigns, if it's a plain assignment.
  parent: Size?,              // The step that it's part of, or that called its function.
  is_finished: Bool = false,  // False for those that are still running when play begins.
}

pub data Write { cell: Cell, step: Size, replaced: Literal?, is_setups: Bool }

pub data History {
  steps: List<Step> = [],
  writes: List<Write> = [],
  // The step and the source of the keyword that gave each field its first value.
  keywords: Map<Cell, (Size, Span)> = Map(),
  current: Size? = none,
  // How many writes there had been when the startup first finished a restart.
  first_restart: Size? = none,
}

fn Tracer.begin_step(edit self, statement: Statement) {
  if @phase is not :startup { return }
  step = Step {
    source: @here().source,
    frame: @here().frame,
    span: statement.span,
    value: if statement.action is :assign(_, _, value) { value } else { none },
    parent: @history.current,
  }

  @history.current = @history.steps.size
  @history.steps.push(step)
}

fn Tracer.end_step(edit self) {
  current = @history.current else return
  @history.steps[current].is_finished = true
  @history.current = @history.steps[current].parent
}

fn Tracer.record_write(edit self, cell: Cell) {
  step = @history.current else return
  is_passing = @memory.kind(cell.object) is :frame and not @is_host_local(cell)
  if is_passing and not @setup.is_running { return }
  replaced = if cell.key is :others | :other_keys { none } else { @memory.only_literal(cell) }
  @history.writes.push(Write { cell, step, replaced, is_setups: @is_in_setups_own_code() })
}

fn Tracer.record_keywords(edit self, arguments: [Argument], made: Value) {
  step = @history.current else return
  id = only_object(made) else return
  for argument in arguments {
    keyword = argument.keyword else continue
    if @field_named(id, argument.label) is some(cell) {
      @history.keywords[cell] = (step, keyword.span)
    }
  }
}

fn Tracer.note_first_restart(edit self) {
  if @phase is :startup and @history.first_restart is none {
    @history.first_restart = @history.writes.size
  }
}

fn History.drop_setup_writes(edit self, cells: Set<Cell>) {
  if edit @first_restart is some(count) {
    count -= @writes[..count].count(write => write.is_setups and cells.has(write.cell))
  }

  @writes.retain(write => not (write.is_setups and cells.has(write.cell)))
}

// The cells that don't exist yet when the startup itself calls the restart.
pub fn History.late_cells(self) -> Set<Cell> {
  count = @first_restart else return Set()
  cells = @writes.map(write => write.cell)
  Set.of(cells[count..]).difference(Set.of(cells[..count]))
}

// The script's own loop, when it's named by its line. Its variables are globals, but play follows
// their latest values as it does a function's locals. Otherwise a name such as `each`, which goes
// through several lists, would seem to change them all.
part of tracer

// The globals that a round has found to be assigned outside that loop.
type ScriptNames {
  shared: Set<Text> = Set(),  // By the rest of play.
  of_restart: Set<Text> = Set(),
}

fn Tracer.is_in_script_loop(self) -> Bool {
  @entries.script_loop is some(own) and @here().code == own
}

// It's always taken to carry on, so that the starting state is the one that it first sees.
fn Tracer.is_at_script_loop(self) -> Bool {
  @entries.script_loop is some(own)
    and @spot() == Spot { source: own.source, start: @function(own).span.start }
}

// Whether the name is among those whose latest value the current call may know.
fn Tracer.is_own(self, name: Name) -> Bool {
  name.scope == :local(0)
    or (name.scope is :module
      and @is_in_script_loop()
      and not @round.script_names.shared.has(name.id))
}

// The cell of a name that the current call knows the latest value of.
fn Tracer.own_cell(self, name: Str) -> Cell {
  is_global = @is_in_script_loop() and not is_made_up(name)
  attribute(if is_global { @here().module } else { @here().frame }, name)
}

// The loop can't know the latest value of a global that other code assigns.
fn Tracer.note_global_write(edit self, cell: Cell) {
  if @entries.script_loop is none or cell.object != 0 { return }
  :attribute(name) = cell.key else return
  if @is_in_script_loop() { return @forget([copy name]) }
  edit names = if @round.stage is :restart {
    @round.script_names.of_restart
  } else {
    @round.script_names.shared
  }

  if names.add(name) { @round.pass.has_grown = true }
}

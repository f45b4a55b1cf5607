// Follows where play goes once it has called the restart, to tell a loop that carries on into the
// next round from one that's left by a return, a break or a flag.
part of tracer

// What a round has found of play's calls of the restart.
type Restarts {
  calls: Int = 0,                         // Direct or not.
  endings: Map<Id, Knowledge> = Map(),    // The aftermath in which each frame may return.
  generator_frames: Map<Id, Id> = Map(),  // For the generators that play makes.
}

// What's known on every path that has called the restart, or none if no path has.
type Aftermath = Knowledge?

data Knowledge {
  // A call's result is kept like a local that's named after its site.
  constants: Map<Cell, Literal> = Map(),
  restored: Set<Cell> = Set(),  // The locals whose objects a sequel has restored.
}

fn without_constants(aftermath: Aftermath) -> Aftermath {
  Knowledge { restored: (try aftermath).restored }
}

// The paths that have called the restart, and then left a turn of a loop early.
type Jumps { breaks: Aftermath = none, continues: Aftermath = none }

fn either_aftermath(a: Aftermath, b: Aftermath) -> Aftermath {
  first = a else return b
  second = b else return a
  Knowledge {
    constants: first.constants.filter((cell, literal) => second.constants.get(cell) == literal),
    restored: first.restored.intersection(second.restored),
  }
}

// Adds the current path to those that have gone somewhere else.
fn Tracer.jump(edit self, earlier: Aftermath) -> Aftermath {
  either_aftermath(earlier, @here().aftermath.take())
}

fn Tracer.rejoin(edit self, other: Aftermath) {
  merged = @jump(other)
  @here().aftermath = merged
}

// Follows code that may raise an error anywhere. Returns the aftermath that a handler would have.
fn Tracer.run_attempted(edit self, body: [Statement]) -> Aftermath {
  before = without_constants(@here().aftermath)
  calls_before = @round.restarts.calls
  @run_apart(body)
  if @round.restarts.calls > calls_before { Knowledge {} } else { before }
}

// A call may have called the restart. `ending` is how it comes back if it has.
fn Tracer.come_back(edit self, frame: Id, site: Site, ending: Aftermath) {
  var known = copy ending else return
  here = @here().frame
  if known.constants.swap_remove(result_of(frame)) is some(result) {
    known.constants[call_cell(here, site)] = result
  }

  if @is_in_script_loop() { @forget(@round.script_names.of_restart.keys()) }
  for name, value in @here().recent {
    if only_literal(value) is some(literal) { known.constants[@own_cell(name)] = literal }
  }

  @round.restarts.calls += 1
  @rejoin(known)
}

fn result_of(frame: Id) -> Cell { Cell { object: frame, key: :others } }

fn call_cell(frame: Id, site: Site) -> Cell { attribute(frame, "<{site}>") }

// Leaves the function that's being followed. A raise is taken as a return of nothing known.
fn Tracer.return_in_play(edit self, result: Literal?) {
  if @here().aftermath is none { return }
  frame = @here().frame
  @learn(result_of(frame), result)
  ending = @jump(copy @round.restarts.endings.get(frame)) else panic("this path has restarted")
  if @round.restarts.endings.put(frame, ending) != ending { @round.pass.has_grown = true }
}

fn Tracer.learn(edit self, cell: Cell, literal: Literal?) {
  for edit activation in @stack {
    if edit activation.aftermath is some(known) { known.constants.swap_remove(cell) }
  }

  if literal is some(value) and edit @here().aftermath is some(known) {
    known.constants[cell] = value
  }
}

// The cells that a variable such as `running`, or a field such as `self.running`, may be.
fn Tracer.flag_cells(edit self, expression: Expression) -> List<Cell> {
  match expression {
    :variable(name) => @holders(name).map(holder => attribute(holder, name.id))
    :attribute(owner, name) if owner is :variable(_) =>
      values.objects(@evaluate(owner)).map(id => attribute(id, name))
    else => []
  }
}

// Notes that the target has been given a constant, or with none something else.
fn Tracer.note_flag(edit self, target: Expression, literal: Literal?) {
  if @stack.all(activation => activation.aftermath is none) { return }
  cells = @flag_cells(target)
  for cell in cells {
    @learn(cell, if cells.size == 1 { copy literal } else { none })
  }
}

// The constant that an expression is on the paths that have called the restart.
fn Tracer.known(edit self, expression: Expression) -> Literal? {
  if @here().aftermath is none { return none }
  cell = match expression {
    :literal(literal) => return literal
    :returned(inner) => return @known(inner)
    :operation(_, operator, operands) => {
      var constants = List<Literal>()
      for operand in operands { constants.push(try @known(operand)) }
      return literals.fold(operator, constants)
    }
    :call(site, _, _) => call_cell(@here().frame, site)
    else => {
      [only] = @flag_cells(expression) else return none
      copy only
    }
  }

  copy (try @here().aftermath).constants.get(cell)
}

// Goes on as if a test that was just worked out is true. Returns the aftermath if it's false.
fn Tracer.pass_test(edit self, test: Expression) -> Aftermath {
  match if @known(test) is some(literal) { literals.truth(literal) } else { none } {
    some(true) => none
    some(false) => @jump(none)
    none => copy @here().aftermath
  }
}

// Follows a turn of a loop, and returns the aftermath of its breaks.
fn Tracer.run_turn_in_play(edit self, body: [Statement]) -> Aftermath {
  outer = replace(edit @here().jumps, Jumps {})
  @run_apart(body)
  jumps = replace(edit @here().jumps, outer)
  @rejoin(jumps.continues)
  jumps.breaks
}

// Follows a `while` loop. Returns the aftermath in which it takes another turn.
fn Tracer.run_while_for_aftermath(edit self, test: Expression, the_loop: Loop) -> Aftermath {
  var leaving = without_constants(@jump(none))
  _ = @evaluate(test)
  leaving = either_aftermath(leaving, @pass_test(test))
  breaks = @run_turn_in_play(the_loop.body)
  leaving = either_aftermath(leaving, @pass_test(test))
  carrying_on = @jump(none)

  // A later turn may leave in any way, with no constant known.
  if carrying_on is not none {
    leaving = without_constants(either_aftermath(leaving, carrying_on))
  }

  @here().aftermath = leaving
  @run_apart(the_loop.otherwise)
  @rejoin(breaks)
  carrying_on
}

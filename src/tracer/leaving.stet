// A function's locals only have to be reset on the paths through the block that go on with its
// loop.
part of tracer

// Whether one of the host's loops may take another turn, once a jump has left the innermost few.
fn Tracer.may_go_on(edit self, loops_left: Size) -> Bool {
  if @host_frame is none { return false }
  block = copy @syntax(0).block else panic("only a block has a host's frame")
  for own in block.loops[..block.loops.size - loops_left] {
    // The rest of the turn may set a flag again.
    var given = List<(Expression, Value)>()
    for flag in flags_in(own.test) {
      var value = @evaluate(flag)
      for cell in @flag_cells(flag) { value.add_all(@round.flags.writes.get(cell) else continue) }
      given.push((flag, value))
    }

    if @outcome(own.test, given) != false { return true }
  }

  false
}

fn Tracer.host_flags(self) -> List<Expression> {
  if @host_frame is not none and @syntax(0).block is some(block) {
    block.loops.flat_map(own => flags_in(own.test))
  } else {
    []
  }
}

// Gives each arm that sets one of the flags a copy of all that follows it in the block, so that its
// paths aren't merged with the others before they end. `rest` is what follows the statements.
fn with_own_tails(
  statements: [Statement],
  rest: [Statement],
  flags: [Expression],
) -> List<Statement> {
  var result: List<Statement> = statements
  if flags.is_empty() { return result }
  for at, edit statement in result {
    :branch(arms, otherwise) = copy statement.action else continue
    tail = statements[at + 1..] + rest
    statement.action = :branch(
      arms.map(arm => Arm { test: arm.test, body: arm_with_tail(arm.body, tail, flags) }),
      arm_with_tail(otherwise, tail, flags),
    )
  }

  result
}

fn arm_with_tail(body: [Statement], tail: [Statement], flags: [Expression]) -> List<Statement> {
  sets_flag = body.any(each => {
    each.action is :assign(targets, _, _) and targets.any(target => flags.has(target))
  })

  own = with_own_tails(body, tail, flags)
  if sets_flag { own + tail } else { own }
}

// Makes the state that of having taken any one of the paths to some exits. Those that leave the
// host's loop have no say in its locals, or in what only they lead to.
pub fn Tracer.go_out(edit self, mark: Mark, exits: [Exit]) {
  paths = exits.flat_map(exit => copy exit.paths)
  going_on = exits.flat_map(exit => exit.going_on.map(at => copy exit.paths[at]))
  @has_left_loop = @host_frame is not none and going_on.is_empty()
  frame = @host_frame else return @memory.merge(mark, paths)
  if going_on.is_empty() or going_on.size == paths.size { return @memory.merge(mark, paths) }

  @memory.merge(mark, going_on)
  own = @reachable(@data_parts(frame)).union(Set.of([frame]))
  written = paths.flat_map(path => path.writes.keys() + path.additions.keys())
  outcomes =
    Map.of(written.filter(cell => own.has(cell.object)), cell => (copy cell, @memory.get(cell)))
  @memory.merge(mark, paths)
  shared = @outlasting_objects()
  for cell, value in outcomes {
    if not shared.has(cell.object) { @memory.set(cell, value) }
  }
}

// What the globals, the classes, the defaults and the host's parameters lead to.
fn Tracer.outlasting_objects(self) -> Set<Id> {
  var starts = @arguments_for(@entries.restart).values().flat_map(values.objects)
  for id in 0..@memory.object_count() {
    if @memory.kind(id) is :module(_) | :class(_) | :function(_) { starts.append(@data_parts(id)) }
  }

  @reachable(starts)
}

fn Tracer.data_parts(self, id: Id) -> List<Id> {
  @memory.parts(id).filter(part => @memory.kind(part).is_data())
}

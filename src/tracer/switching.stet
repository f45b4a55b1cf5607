// What it takes to tell that a game starts switched off, and to switch it on. All of this is done
// to the starting state, as if the startup had gone on to do it.
part of tracer

type Switching =
  | not_now
  | weighing
  | restarting(Bool)  // True if it takes presses.

// A test that's weighed may go either way on a press. The restart is first tried with nothing
// pressed, as if the setup had called it, and then with presses, since it may only switch the game
// on by one.
fn Switching.allows_presses(self) -> Bool { self is :weighing | :restarting(true) }

// Makes the start what one run of the restart leaves. `played` is the state after a round from it.
pub fn Tracer.switch_on(edit self, played: Tracer, takes_presses: Bool) {
  _ = @restart_once(played, takes_presses)
  @note_first_restart()
  if @setup.given is not none { @setup.given = @memory.allocate(:frame, whole(0)) }
  frame = @host_frame else return
  locals = @locals_in(frame)
  for _, edit callers in @setup.reached {
    for _, edit caller in callers {
      if caller.frame == frame { caller.locals = locals }
    }
  }
}

// Returns whether any path gets to an end. Nothing is taken back, since the memory and the history
// may be wanted as the new start.
pub fn Tracer.restart_once(edit self, played: Tracer, takes_presses: Bool) -> Bool {
  Entries { restart, host, .. } = copy @entries
  id = @function_object(host) else return false
  @settle()
  @switching = :restarting(takes_presses)
  var keywords = played.arguments_for(restart)
  for _, edit value in keywords { value = @known_at_start(value) }
  {
    frame = @host_frame else @new_frame(id, restart, Arguments { keywords })
    if @host_frame is none and played.round.host.block_frame is some(block_frame) {
      for name, value in played.locals_in(block_frame) {
        if not keywords.has(name) { @memory.set(attribute(frame, name), @known_at_start(value)) }
      }
    }

    // A block may end with a `continue` or a `break`.
    @stack.push(@activation(restart, frame))
    @open_loop()
    @turn(@syntax(restart.source).functions[restart.index].body, 1)
    @close_loop([])
    @join(copy @here().returns)
  } catch Started(_) {
    panic("a call of play only ends a path here")
  }

  has_ended = @is_live
  @switching = :not_now
  @settle()
  has_ended
}

// A value that play has, if it can only be one thing and the start has that too.
fn Tracer.known_at_start(self, value: Value) -> Value {
  atom = only_atom(@originals(value)) else return unknown()
  is_new = values.referent(atom) is some(id) and (id >= @memory.object_count() or not @exists(id))
  if is_new or atom is :stale(_) { unknown() } else { just(atom) }
}

// A path through the restart ends where it calls play.
fn Tracer.end_switching(edit self) {
  if not @is_live { return }
  path = @memory.path_since(@stack[1].returns.mark)
  @stack[1].returns.paths.push(path)
  @is_live = false
}

pub fn Tracer.overlay(edit self, writes: Writes) {
  for cell, value in writes { @memory.set(cell, value) }
}

// Forgets the values of some cells.
pub fn Tracer.blur(edit self, cells: [Cell]) {
  for cell in cells { @memory.set(cell, unknown()) }
}

// Calls are matched by name, and this rules out those that the start shows to be of something else.
pub fn Tracer.may_call(edit self, callee: Expression, way: Approach) -> Bool {
  @weigh_at(way, (edit tracer) => tracer.evaluate(callee).all(atom => match atom {
    :object(id) | :method(id, _) => tracer.memory.kind(id) is :function(code) and code != way.target
    :member(_, _) | :library(_) => true
    else => false
  })) != true
}

// What a test is sure to give in this state, where it stands.
pub fn Tracer.answer(edit self, test: Expression, subject: Statement?, way: Approach) -> Bool? {
  @weigh_at(way, (edit tracer) => {
    if subject is some(statement) { tracer.run(statement) }
    tracer.truth(tracer.evaluate(test))
  })
}

// Of the caller's locals, this knows those that are state, and the objects that it has at the
// start. It only undoes the memory, so it's for a spare copy of the start, whose history isn't
// used.
fn Tracer.weigh_at(edit self, way: Approach, ask: fn(edit Tracer) -> Bool? fails Started) -> Bool? {
  @settle()
  mark = @memory.mark()
  @switching = :weighing
  frame = if way.caller is some(code) { @frame_at_start(code) } else { way.source }
  @stack.push(Activation { source: way.source, module: way.source, frame, returns: @exits() })
  answer = ask(edit self) catch Started(_) { panic("play isn't followed from a test") }
  @switching = :not_now
  @memory.undo(mark)
  answer
}

fn Tracer.frame_at_start(edit self, code: Code) -> Id {
  if code == @entries.host and @host_frame is some(frame) { return frame }
  frame = @memory.allocate(:frame, whole(0))
  if @function_object(code) is some(id) {
    @memory.set(Cell { object: frame, key: :parent }, @memory.at(id, :parent))
  }

  var locals = @arguments_for(code)
  for callers in @setup.reached.values().reversed() {
    for name, value in (callers.get(code) else continue).locals { locals[name] = value }
  }

  for name in @function(code).outline.locals + locals.keys() {
    value = locals.get(name) else unknown()
    @memory.set(attribute(frame, name), if only_object(value) is none { unknown() } else { value })
  }

  frame
}

// A test may call all of a frame, so a function is only followed if it just returns something.
fn Tracer.is_too_long_to_weigh(self, code: Code) -> Bool {
  @switching is :weighing
    and (@begins_round(code)
      or not @function(code).body
        .all(each => each.action is :give_back(_) | :evaluate(:literal(_))))
}

// A switch is often an enum's member, or is looked for among some constants.
fn Tracer.weigh_comparison(edit self, operator: Str, operands: [Value]) -> Bool? {
  [left, right] = operands else return none
  if operator is "==" | "is" | "!=" | "is not" {
    return (try @are_equal(left, right)) == (operator is "==" | "is")
  }

  if operator is not "in" | "not in" or @first_container(right) is none { return none }
  items = @items_of(right)
  answers = items.each.map(item => @are_equal(left, item))
  if items.shape is not none or (answers.has(none) and not answers.has(true)) { return none }
  answers.has(true) == (operator == "in")
}

fn Tracer.are_equal(self, left: Value, right: Value) -> Bool? {
  (a, b) = (try only_atom(left), try only_atom(right))
  match (a, b) {
    (:literal(x), :literal(y)) => literals.truth(try literals.fold("==", [x, y]))
    (_, :literal(:nothing)) if @is_member(a) => false
    (:object(id), :literal(:nothing)) if @has_position(id) => false
    (:object(x), :object(y))
      if @memory.kind(x) == @memory.kind(y) and @size_of(y) == 0 and @first_container(left) == x =>
        (try @size_of(x)) == 0
    _ if @is_member(a) and @is_member(b) => a == b
    else => none
  }
}

// A generator's body is followed where it's made, to find its items. But making one returns at
// once, whether or not that body ever ends. An endless one changes nothing until it's first used.
part of tracer

type Generators {
  calls: Map<Id, Handler> = Map(),  // Those that made the generators from outside play.
  first_new: Id? = none,            // While an endless one is made, it only writes from here on.
  held_back: Int = 0,               // How many writes and calls that has stopped.
}

// It's set in a generator that has had something held back.
fn unstarted(generator: Id) -> Cell { attribute(generator, "<unstarted>") }

fn is_generator(function: Function) -> Bool {
  function.body.first()?.action is some(:assign(_, :operation(_, "generator", _), _))
}

fn blocks_of(statement: Statement) -> List<List<Statement>> {
  match statement.action {
    :branch(arms, otherwise) => arms.map(arm => copy arm.body) + [otherwise]
    :repeat(_, inner) | :for_each(_, _, inner) => [inner.body, inner.otherwise]
    :attempt(body, handlers, otherwise) => handlers + [body, otherwise]
    else => []
  }
}

fn may_leave_loop(statements: [Statement], is_in_own_loop: Bool = false) -> Bool {
  statements.any(statement => match statement.action {
    :give_back(_) => true
    :leave_loop => not is_in_own_loop
    :repeat(_, inner) | :for_each(_, _, inner) =>
      may_leave_loop(inner.body, true) or may_leave_loop(inner.otherwise, is_in_own_loop)
    else => blocks_of(statement).any(block => may_leave_loop(block, is_in_own_loop))
  })
}

fn never_ends(test: Expression, the_loop: Loop) -> Bool {
  is_always_true(test) and not may_leave_loop(the_loop.body)
}

fn has_endless_loop(statements: [Statement]) -> Bool {
  statements.any(statement => {
    (statement.action is :repeat(test, the_loop) and never_ends(test, the_loop))
      or blocks_of(statement).any(has_endless_loop)
  })
}

// Such a loop takes as many turns as the generator is asked for.
fn Tracer.is_generating(self, test: Expression, the_loop: Loop) -> Bool {
  @here().code is some(code) and is_generator(@function(code)) and never_ends(test, the_loop)
}

// Whether something that bears on this object has to wait until the generator is used.
fn Tracer.holds_back(edit self, id: Id) -> Bool {
  is_held = @generators.first_new is some(first) and id < first
  if is_held { @generators.held_back += 1 }
  is_held
}

fn Tracer.make_generator(edit self, call: Handler) -> Value {
  (outer, held_back) = (copy @generators.first_new, copy @generators.held_back)
  if has_endless_loop(@function(call.code).body) { @generators.first_new = @memory.object_count() }
  made = @run_generator(call)
  @generators.first_new = outer
  for id in values.objects(made) {
    @generators.calls[id] = call
    if @generators.held_back > held_back { @memory.set(unstarted(id), truth_value(true)) }
  }

  made
}

// If every path raises an error or exits, nothing is known of how far it gets.
fn Tracer.run_generator(edit self, call: Handler) -> Value {
  mark = @memory.mark()
  frame = @new_frame(call.function, call.code, call.arguments)
  syntax = @syntax(call.code.source)
  made = @run_body(@activation(call.code, frame), syntax.functions[call.code.index].body)
  if @is_live { return made }
  @memory.undo(mark)
  @is_live = true
  term = @derive_call(@function(call.code).name, call.arguments.with_labels())
  @new_iterator(Items { each: [copy term], shape: term })
}

// Follows what using a generator does, if it's one, and returns its items.
fn Tracer.advance(edit self, id: Id) -> Items {
  call = copy @generators.calls.get(id) else return @contents(id)
  if @is_playing() {
    later = @items_of(@call_in_play(call.function, call.code, call.arguments))
    return Items { each: @contents(id).each + later.each, shape: unknown() }
  }

  // There's no telling how far play has taken one that's older than the restart.
  if @phase is :startup or id >= @restart_run.mark.object_count {
    _ = @for_atoms(@memory.get(unstarted(id)), (edit tracer, atom) => {
      if atom is :absent { return Value() }
      tracer.memory.set(unstarted(id), just(:absent))
      made = tracer.run_generator(call)
      tracer.refill(id, tracer.items_of(made))
      Value()
    })
  }

  @contents(id)
}

// Calling a generator function only works out its arguments, and the generator keeps those as its
// setting. Its whole body is followed when it's first used. Play follows it at the call too.
part of tracer

// These go through a generator that they're given, though their answers may not be worked out.
const consuming_functions = words("""
  all any bytearray bytes map max min sorted sum
  array.array collections.Counter heapq.nlargest heapq.nsmallest math.fsum math.prod numpy.fromiter
  itertools.combinations itertools.combinations_with_replacement itertools.permutations
  itertools.product
  """)
const consuming_methods = words("""
  join writelines extend extendleft isdisjoint issubset issuperset difference_update
  intersection_update symmetric_difference_update _make enter_context
  """)

// The shape of a generator whose body has yet to be followed.
const unstarted = Atom.term("<unstarted>")

fn is_generator(function: Function) -> Bool {
  function.body.first()?.action is some(:assign(_, :operation(_, "generator", _), _))
}

fn blocks_of(statement: Statement) -> List<List<Statement>> {
  match statement.action {
    :branch(arms, otherwise) => arms.map(arm => copy arm.body) + [otherwise]
    :repeat(_, inner) | :for_each(_, _, inner) => [inner.body, inner.otherwise]
    :attempt(body, handlers, otherwise) => handlers + [body, otherwise]
    else => []
  }
}

fn may_leave_loop(statements: [Statement], is_in_own_loop: Bool = false) -> Bool {
  statements.any(statement => match statement.action {
    :give_back(_) => true
    :leave_loop => not is_in_own_loop
    :repeat(_, inner) | :for_each(_, _, inner) =>
      may_leave_loop(inner.body, true) or may_leave_loop(inner.otherwise, is_in_own_loop)
    else => blocks_of(statement).any(block => may_leave_loop(block, is_in_own_loop))
  })
}

// An endless loop in a generator takes as many turns as that's asked for.
fn Tracer.is_generating(self, test: Expression, the_loop: Loop) -> Bool {
  @here().code is some(code)
    and is_generator(@function(code))
    and is_always_true(test)
    and not may_leave_loop(the_loop.body)
}

fn Tracer.call_or_defer(edit self, id: Id, code: Code, arguments: Arguments) -> Value {
  if @is_playing() or not is_generator(@function(code)) {
    return @call_function(id, code, arguments)
  }

  frame = @new_frame(id, code, arguments)
  if @phase is :startup and @entries.begins_play(code) { @note_arguments(code, frame) }
  given = @function(code).parameters.map(each => @memory.get(attribute(frame, each.name)))
  setting = @new_tuple([just(:object(id))] + given)
  made = @new_container(:list, Items { each: [], shape: just(unstarted) }, :generator, setting)
  for each in values.objects(made) {
    @generators[each] = Handler { function: id, code, arguments }
  }

  made
}

// Follows what using a container does, if it's a generator, and returns its items.
fn Tracer.advance(edit self, id: Id) -> Items {
  call = copy @generators.get(id) else return @contents(id)
  if @is_playing() {
    if @is_play_itself(id) { return Items { each: [unknown()], shape: unknown() } }
    @reshape(id, "advance", [])
    later = @items_of(@call_in_play(call.function, call.code, call.arguments))
    return Items { each: @contents(id).each + later.each, shape: unknown() }
  }

  shape = @memory.get(shape_of(id))
  if not shape.has(unstarted) { return @contents(id) }
  if shape.size == 1 and not (@phase is :restart and @is_last_rounds(id)) {
    items = @items_of(@run_generator(call))
    @refill(id, items)
    return items
  }

  // Another path may have used it up, or else play or an earlier restart may have.
  made = @fork(2, (edit tracer, arm) => if arm == 0 { tracer.run_generator(call) } else { Value() })
  @write_maybe(Cell { object: id, key: :others }, @items_of(made).any())
  @reshape(id, "advance", [])
  @contents(id)
}

// If play is a generator, how far it has got isn't state.
fn Tracer.is_play_itself(self, id: Id) -> Bool {
  @generators.get(id) is some(call) and @begins_round(call.code)
}

// If every path raises an error or exits, nothing is known of how far it gets.
fn Tracer.run_generator(edit self, call: Handler) -> Value {
  (mark, was_live) = (@memory.mark(), copy @is_live)
  made = @call_function(call.function, call.code, call.arguments)
  if @is_live or not was_live or @begins_round(call.code) { return made }
  @memory.undo(mark)
  @is_live = true
  term = @derive_call(@function(call.code).name, call.arguments.with_labels())
  @new_iterator(Items { each: [copy term], shape: term })
}

fn Tracer.has_generator(self, value: Value) -> Bool {
  not @generators.is_empty() and values.objects(value).any(id => @generators.has(id))
}

fn goes_through(callee: Atom) -> Bool {
  match callee {
    :library(path) => consuming_functions.has(path)
      or path.starts_with("statistics.")
      or path is "str.join" | "bytes.join"
    :member(_, name) | :term(name) => consuming_methods.has(last_part(name))
    else => false
  }
}

// Goes through a value if it's a generator, and returns what then stands for its items.
fn Tracer.gone_through(edit self, value: Value) -> Value {
  if not @has_generator(value) { return value }
  items = @items_of(value)
  if @is_playing() { value } else { @new_iterator(items) }
}

fn Tracer.all_gone_through(edit self, arguments: Arguments) -> Arguments {
  var result = copy arguments
  for edit value in result.positional { value = @gone_through(value) }
  result
}

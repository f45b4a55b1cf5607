// Calling a generator function only works out its arguments, and the generator keeps those as its
// setting. Its whole body is followed when it's first used. Play follows it at the call too.
part of tracer

// These go through a generator that they're given, though their answers may not be worked out.
const consuming_functions = words("""
  all any bytearray bytes map max min sorted sum
  array.array collections.Counter heapq.nlargest heapq.nsmallest math.fsum math.prod numpy.fromiter
  itertools.combinations itertools.combinations_with_replacement itertools.permutations
  itertools.product
  """)
const consuming_methods = words("""
  join writelines extend extendleft isdisjoint issubset issuperset difference_update
  intersection_update symmetric_difference_update _make enter_context
  """)

// Given a generator, these only make another, which goes through it when it's used itself.
const wrapping_functions = words("""
  iter enumerate zip accumulate batched chain chain.from_iterable compress cycle dropwhile
  filterfalse groupby islice pairwise starmap takewhile zip_longest
  """)

// The call that's followed when a generator is used.
type Deferred = body(PendingCall) | wrapper(Text, Arguments)

const given_key = Key.attribute(Variety.generator.setting else panic("a generator has a setting"))

// The generators that a library's object was made from.
fn generators_of(id: Id) -> Cell { attribute(id, "<generators>") }

// The shape of a generator whose body has yet to be followed.
const unstarted = Atom.term("<unstarted>")

fn is_generator(function: Function) -> Bool {
  function.body.first()?.action is some(:assign(_, :operation(_, "generator", _), _))
}

// An endless loop in a generator takes as many turns as that's asked for.
fn Tracer.is_generating(self, test: Expression, the_loop: Loop) -> Bool {
  @here().code is some(code)
    and is_generator(@function(code))
    and is_always_true(test)
    and not may_leave_loop(the_loop.body)
}

// A loop there hands control back on each turn, and so isn't play's own.
fn Tracer.is_in_plain_generator(self) -> Bool {
  @here().code is some(code) and is_generator(@function(code)) and not @begins_round(code)
}

fn Tracer.call_or_defer(edit self, id: Id, code: Code, arguments: Arguments) -> Value {
  if @is_playing() or not is_generator(@function(code)) {
    return @call_function(id, code, arguments)
  }

  frame = @new_frame(id, code, arguments)
  if @phase is :startup and @entries.begins_play(code) { @note_arguments(code, frame) }
  given = @function(code).parameters.map(each => @memory.get(attribute(frame, each.name)))
    + @enclosed_values(id, code)
  @new_generator(:body(PendingCall { function: id, code, arguments }), [just(:object(id))] + given)
}

// What a nested function has from those around it counts as its arguments, since the restart has no
// other way to reset that. But a block can reset its own function's variables.
fn Tracer.enclosed_values(self, function: Id, code: Code) -> List<Value> {
  frames = @scopes_of(function).keys().filter(id => @memory.kind(id) is :frame)
  if frames.is_empty() { return [] }
  (own, host) = (@function(code).span, @function(@entries.host).span)
  if @entries.has_block() and code.source == 0 and host.start < own.start < host.end { return [] }
  @outer_names(code)
    .keys()
    .flat_map(name => frames.map(id => @memory.get(attribute(id, name))))
    .filter(value => value != just(:absent))
}

// Returns none unless the call only wraps a generator, as `enumerate(steps())` does.
fn Tracer.defer_wrapping(edit self, path: Str, arguments: Arguments) -> Value? {
  if @is_playing() or not wrapping_functions.has(path.trim_prefix("itertools.")) { return none }
  first = arguments.at(0)
  if path == "iter" and only_object(first) is some(id) and @generators.has(id) { return first }
  var sources = copy arguments.positional
  if last_part(path) == "from_iterable" and @first_container(first) is some(id) {
    sources.append(@contents(id).each)
  }

  if not sources.any(value => @has_generator(value) or @iterates_lazily(value)) { return none }
  @new_generator(:wrapper(path, arguments), [just(:library(path))] + arguments.with_labels())
}

fn Tracer.new_generator(edit self, call: Deferred, take given: List<Value>) -> Value {
  setting = @new_tuple(given)
  made = @new_container(:list, Items { each: [], shape: just(unstarted) }, :generator, setting)
  for id in values.objects(made) { @generators[id] = call }
  made
}

// A generator's function, and all of its arguments.
fn Tracer.given_to(self, generator: Id) -> Value {
  values.either(values.objects(@setting(generator)).map(id => @contents(id).any()))
}

// The tuples that hold those. What's in them is only lent, and so isn't a part of its generator.
pub fn Tracer.generator_settings(self) -> Set<Id> {
  Set.of(@generators.keys().flat_map(id => values.objects(@setting(id))))
}

// Follows what using a container does, if it's a generator, and returns its items.
fn Tracer.advance(edit self, id: Id) -> Items {
  // The body of one that play made has been followed already, but it's here that it may restart.
  if @is_playing() and copy @round.restarts.generator_frames.get(id) is some(frame) {
    @come_back(frame, @site, without_constants(copy @round.restarts.endings.get(frame)))
  }

  call = copy @generators.get(id) else return @contents(id)

  // Python refuses to advance one that's running.
  if not @advancing.add(id) { return @contents(id) }
  items = if @is_playing() { @advance_in_play(id, call) } else { @advance_once(id, call) }
  @advancing.swap_remove(id)
  items
}

fn Tracer.advance_in_play(edit self, id: Id, call: Deferred) -> Items {
  if not @is_play_itself(id) { @reshape(id, "advance", []) }
  later = match call {
    // Play is followed in any case, and going on with it isn't calling it again.
    :body(body) if @entries.begins_play(body.code) => Items { each: [unknown()] }
    :body(body) => @items_of(@call_in_play(body.function, body.code, body.arguments))
    :wrapper(path, arguments) if last_part(path) == "from_iterable" =>
      @flattened(arguments.at(0), unknown())
    :wrapper(path, arguments) =>
      @items_of(@call_builtin(path, arguments) else values.either(arguments.all()))
  }

  Items { each: @contents(id).each + later.each, shape: unknown() }
}

fn Tracer.advance_once(edit self, id: Id, call: Deferred) -> Items {
  shape = @memory.get(shape_of(id))
  if not shape.has(unstarted) { return @contents(id) }
  if shape.size == 1 and not (@phase is :restart and @is_last_rounds(id)) {
    items = @items_of(@run_generator(call))
    @refill(id, items)
    return items
  }

  // Another path may have used it up, or else play or an earlier restart may have.
  made = @choose(none, :expression, (edit tracer, is_run) => {
    if is_run { tracer.run_generator(call) } else { Value() }
  })

  @write_maybe(Cell { object: id, key: :others }, @items_of(made).any())
  @reshape(id, "advance", [])
  @contents(id)
}

// If play's own loop is in a generator, how far that has got isn't state.
fn Tracer.is_play_itself(self, id: Id) -> Bool {
  @generators.get(id) is some(:body(call)) and @begins_round(call.code)
}

fn Tracer.run_generator(edit self, deferred: Deferred) -> Value {
  match deferred {
    :body(call) => @run_generator_body(call)
    :wrapper(path, arguments) => @call_library(path, @all_gone_through(arguments))
  }
}

// If every path raises an error or exits, nothing is known of how far it gets.
fn Tracer.run_generator_body(edit self, call: PendingCall) -> Value {
  (mark, was_live) = (@memory.mark(), copy @is_live)
  made = @call_function(call.function, call.code, call.arguments)
  if @is_live or not was_live or @begins_round(call.code) { return made }
  @memory.undo(mark)
  @is_live = true
  term = @derive_call(@function(call.code).name, call.arguments.with_labels())
  @new_iterator(Items { each: [copy term], shape: term })
}

fn Tracer.has_generator(self, value: Value) -> Bool {
  not @generators.is_empty() and values.objects(value).any(id => @generators.has(id))
}

// Whether a value may be an instance whose `__iter__` is a generator function.
fn Tracer.iterates_lazily(self, value: Value) -> Bool {
  values.objects(value).any(id => {
    :instance(class) = @memory.kind(id) else return false
    values.objects(@inherited(@lineage(class), "__iter__"))
      .any(method => @memory.kind(method) is :function(code) and is_generator(@function(code)))
  })
}

// A library that isn't known may advance a generator at once, or when its own object is used. Only
// play is taken to do either.
fn Tracer.lend_generators(edit self, borrower: Id, given: Value) {
  if @generators.is_empty() { return }
  lent = given.filter(atom => {
    atom is :object(id) and (@generators.has(id) or @memory.may_be_set(generators_of(id)))
  })

  if lent.is_empty() { return }
  @write(generators_of(borrower), lent)
  _ = @lent_items(:object(borrower))
}

fn Tracer.lent_items(edit self, borrower: Atom) -> Value {
  if not @is_playing() or @generators.is_empty() { return Value() }
  first = values.referent(borrower) else return Value()
  var items = Value()
  for id in graph.reachable([first], each => values.objects(@memory.get(generators_of(each)))) {
    if @generators.has(id) { items.add_all(@advance(id).any()) }
  }

  items
}

fn goes_through(callee: Atom) -> Bool {
  match callee {
    :library(path) => consuming_functions.has(path)
      or path.starts_with("statistics.")
      or path is "str.join" | "bytes.join"
    :member(_, name) | :term(name) => consuming_methods.has(last_part(name))
    else => false
  }
}

// Goes through a value if it's a generator, and returns what then stands for its items.
fn Tracer.gone_through(edit self, value: Value) -> Value {
  if not @has_generator(value) { return value }
  items = @items_of(value)
  if @is_playing() { value } else { @new_iterator(items) }
}

fn Tracer.all_gone_through(edit self, arguments: Arguments) -> Arguments {
  var result = copy arguments
  for edit value in result.positional { value = @gone_through(value) }
  result
}

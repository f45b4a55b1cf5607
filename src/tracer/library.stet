// What's known about Python's library. Any other call is taken to leave its arguments alone, and to
// return a new object that may hold their items.
part of tracer

// These return numbers, strings and other values that can't be changed.
const scalar_functions = words("""
  abs all any bool chr divmod float format hasattr hash id input int isinstance len ord pow print
  repr round str sum randint randrange random uniform gauss time monotonic perf_counter get_ticks
  """)

// These return some of the items of their last positional argument, or of their first.
const selecting_functions = words("sorted filter")
const sampling_functions = words("sample choices")

// These change their first argument, and may add their second to it.
const changing_functions =
  words("shuffle heappush heappop heapify heapreplace insort insort_left insort_right")

// Methods with these names change an object, whichever library made it.
const changing_methods = words("""
  append appendleft extend extendleft insert pop popleft popitem remove sort reverse add discard
  setdefault put put_nowait get_nowait
  """)

fn words(text: Str) -> Set<Text> { Set.of(text.words().map(word => copy word)) }

fn last_part(dotted: Str) -> Str { dotted.cut_last('.').1 else dotted }

fn Tracer.call_library(edit self, path: Str, arguments: Arguments) -> Value {
  if @call_builtin(path, arguments) is some(result) { return result }
  if @call_unbound(path, arguments) is some(result) { return result }
  if @call_for_record(path, arguments) is some(result) { return result }
  if @call_pygame(path, arguments) is some(result) { return result }

  // Nobody has pressed anything before the game starts.
  @note_poll(path)
  if path.ends_with("event.get") and @has_no_events() {
    return @new_container(:list, Items { each: [] })
  }

  name = last_part(path)
  first = arguments.at(0)
  if @fold(path, arguments.all()) is some(folded) { return folded }
  if (scalar_functions.has(name) and not path.starts_with("numpy.")) or path.starts_with("math.") {
    return @derive_outside_call(:library(path), arguments)
  }

  if is_caching_function(path) and @with_cache(first) is some(result) { return result }
  if path == "filter" { @run_filter(first, arguments.at(1)) }
  if selecting_functions.has(path) {
    return @selection(path, if path == "filter" { arguments.at(1) } else { first }, arguments)
  }

  if sampling_functions.has(name) { return @selection(path, first, arguments) }
  if changing_functions.has(name) { return @change(first, name, arguments.at(1)) }
  match name {
    "deepcopy" => {
      var copies = Map<Id, Id>()
      @deep_copy(first, edit copies)
    }
    "copy" => @for_atoms(first, (edit tracer, atom) => {
      if atom is :object(id) and tracer.memory.kind(id).is_data() {
        tracer.shallow_copy(id)
      } else {
        just(atom)
      }
    })
    "choice" => @picked(@items_of(first), @derive_call(path, [first]))
    "from_iterable" => @new_iterator(@flattened(first, @derive_call(path, [first])))
    "reduce" => @one_of(path, arguments, @items_of(arguments.at(1)).any().union(arguments.at(2)))
    "partial" => @new_partial(path, arguments)
    "__new__" => @blank_instance(first)
    "deque" => @new_deque(arguments)
    "OrderedDict" => @new_dict(arguments, :ordered_dict)
    "defaultdict" => {
      positional = arguments.positional.last_items(max(arguments.positional.size - 1, 0))
      @new_dict(Arguments { ..arguments, positional }, :default_dict, first)
    }
    "Counter" if first.is_empty() => @new_dict(arguments, :counter, just(:library("int")))
    "exit" | "_exit" | "execv" | "execl" => @exit()
    _ if is_exception_name(name) => @new_library_exception(path, arguments)
    else => {
      made = @new_foreign(@derive_outside_call(:library(path), arguments), arguments)
      for id in values.objects(made) { @note_queue(id, path) }
      made
    }
  }
}

// Returns none if the function isn't one of Python's built-in ones that need special care.
fn Tracer.call_builtin(edit self, name: Str, arguments: Arguments) -> Value? {
  first = arguments.at(0)
  second = arguments.at(1)
  match name {
    "list" => @new_container(:list, @items_of_first(arguments))
    "iter" => @new_iterator(@items_of_first(arguments))
    "tuple" => @new_container(:tuple, @items_of_first(arguments))
    "set" => @new_container(:set, @items_of_first(arguments))
    "frozenset" => @new_container(:set, @items_of_first(arguments), :frozen_set)
    "dict" => @new_dict(arguments)
    "dict.fromkeys" => {
      id = @allocate(:container(:dict, :plain), whole(0))
      keys = @items_of(first)
      for key in keys.each {
        @set_entry(id, key, if second.is_empty() { none_value() } else { copy second })
      }

      if keys.shape is some(shape) { @reshape(id, name, [shape]) }
      just(:object(id))
    }
    "range" => @new_container(:list, @range(arguments.positional), :range)
    "reversed" => {
      items = @items_of(first)
      @new_iterator(Items { each: items.each.reversed(), shape: items.shape })
    }
    "enumerate" => {
      items = @items_of(first)
      start = arguments.keywords.get("start") else arguments.positional.get(1) else whole(0)
      end = @operate("+", [start, items.shape else whole(items.each.size)])
      @new_iterator(@zip([@range([start, end]), items]))
    }
    "zip" if not arguments.spread.is_empty() => {
      items = Items {
        each: [@items_of(values.either(arguments.all())).any()],
        shape: @derive_call(name, arguments.with_labels()),
      }

      @new_iterator(Items { each: [@new_container(:tuple, items)], shape: items.shape })
    }
    "zip" => {
      var columns = List<Items>()
      for column in arguments.positional { columns.push(@items_of(column)) }
      @new_iterator(@zip(columns))
    }
    "map" => {
      items = @items_of(second)
      var each = List<Value>()
      for item in items.each { each.push(@call(first, Arguments { positional: [item] })) }
      @new_iterator(Items { each, shape: items.shape })
    }
    "len" if @first_container(first) is not none => {
      items = @items_of(first)
      items.shape else whole(items.each.size)
    }
    "min" | "max" if arguments.positional.size == 1 => {
      fallback = arguments.keywords.get("default") else Value()
      @picked(@items_of(first), @derive_call(name, [first])).union(fallback)
    }
    "min" | "max" => @fold(name, arguments.all())
      else @one_of(name, arguments, values.either(arguments.positional + [arguments.spread]))
    "sum" if @first_container(second) is some(model) => {
      items = @flattened(first, @derive_call(name, [first, second]))
      @new_like(model, Items { ..items, each: @items_of(second).each + items.each })
    }
    "next" => @change(first, name, Value()).union(second)
    "anext" if @has_generator(first) => @change(first, "next", Value()).union(second)
    "int" if first.is_empty() => whole(0)
    "super" => @super_of(first, second)
    "type" if only_object(first) is some(id) and @memory.kind(id) is :instance(class) =>
      just(:object(class))
    "type" => @get_attribute(first, "__class__")
    "getattr" => @get_named(first, second).union(arguments.at(2))
    "setattr" | "delattr" => {
      value = if name == "setattr" { arguments.at(2) } else { just(:absent) }
      @set_named(first, second, value)
      none_value()
    }
    "vars" if not first.is_empty() => @get_attribute(first, "__dict__")
    "sys.exception" if not @raised.is_empty() => @raised
    "sys.exc_info" if not @raised.is_empty() => @new_tuple([unknown(), copy @raised, unknown()])
    "globals" => just(:member(@here().module, "__dict__"))
    "quit" => @exit()
    else => none
  }
}

// The result of a call that returns one of some candidates. What a library made may be a number.
fn Tracer.one_of(edit self, path: Str, arguments: Arguments, candidates: Value) -> Value {
  @derive_outside_call(:library(path), arguments).union(candidates.filter(atom => {
    @is_member(atom)
      or (atom is :object(id) and (@memory.kind(id) is not :foreign or @has_position(id)))
  }))
}

// The items of each of a collection's items.
fn Tracer.flattened(edit self, rows: Value, take shape: Value) -> Items {
  var each = List<Value>()
  for row in @items_of(rows).each { each.append(@items_of(row).each) }
  Items { each, shape }
}

fn Tracer.exit(edit self) -> Value {
  if @is_playing() { return exiting() }
  @is_live = false
  Value()
}

// What an exit gives in play, where the code after it is still followed.
fn exiting() -> Value { just(:term("<exit>")) }

fn Tracer.items_of_first(edit self, arguments: Arguments) -> Items {
  if arguments.positional.is_empty() { Items { each: [] } } else { @items_of(arguments.at(0)) }
}

fn Tracer.range(self, bounds: [Value]) -> Items {
  unknown = Items {
    each: [@derive_call("item of range", bounds)],
    shape: @derive_call("range", bounds),
  }

  (start, end, step) = match bounds.map(only_whole) {
    [some(end)] => (0, end, 1)
    [some(start), some(end)] => (start, end, 1)
    [some(start), some(end), some(step)] if step != 0 => (start, end, step)
    else => return unknown
  }

  distance = i128(end) - i128(start)
  count = (distance + i128(step) - i128(step.sign())) / i128(step)
  if count > longest_exact_list { return unknown }
  Items {
    each: List.filled_by(Int(max(count, 0)), at => whole(Int(i128(start) + i128(at) * i128(step)))),
  }
}

// Play follows any function that a library is given.
fn Tracer.run_filter(edit self, test: Value, source: Value) {
  if @is_playing() or not test.any(values.is_reference) { return }
  for item in @items_of(source).each { _ = @call(test, Arguments { positional: [item] }) }
}

fn Tracer.selection(edit self, name: Str, source: Value, arguments: Arguments) -> Value {
  each = @items_of(source).each
  items = Items { each, shape: @derive_call(name, arguments.with_labels()) }
  @new_container(:list, items, if name == "filter" { :iterator } else { :plain })
}

// Changes the objects in some way that's only known by its name. Returns one of their items.
fn Tracer.change(edit self, target: Value, how: Str, added: Value) -> Value {
  taken = @picked(@unseen_items_of(target), text_value(how))
  _ = @for_atoms(target, (edit tracer, atom) => {
    (:object(id) | :member(id, _)) = atom else return Value()
    if not tracer.memory.kind(id).is_data() or tracer.is_play_itself(id) { return Value() }
    if not added.is_empty() { tracer.write_maybe(Cell { object: id, key: :others }, added) }
    tracer.reshape(id, how, [])
    Value()
  })

  taken
}

fn Tracer.new_foreign(edit self, shape: Value, arguments: Arguments) -> Value {
  id = @allocate(:foreign, shape)
  given = values.either(arguments.all())
  @lend_generators(id, given)
  for source in values.objects(given) {
    if @acts_as(source) is not :container(_, _) and not @enums.classes.has(source) { continue }
    held = @contents(source).any().filter(atom => atom is :object(_) or @is_member(atom))
    if not held.is_empty() { @write_maybe(Cell { object: id, key: :others }, held) }
  }

  just(:object(id))
}

// Whether a library's method is taken neither to change its receiver nor to give out its parts.
fn is_inert(method: Str) -> Bool {
  not changing_methods.has(method)
    and not method.ends_with("_ip")
    and method is not "update" | "scale_to_length" | "copy" | "get" | "values" | "items"
      | "__enter__" | "_replace"
}

// A call such as `pen.shape("square")` must do something, though what it does can't be followed.
fn Tracer.note_command(edit self, callee: Value, arguments: Arguments) {
  for atom in callee {
    :member(id, name) = atom else continue
    if not @is_library_part(atom) or @has_position(id) { continue }
    command = @describe(@derive_call(name, arguments.with_labels()))
    @commands.get_or_insert(id, Set()).add(command)
  }
}

pub fn Tracer.commands_to(self, objects: Set<Id>) -> Set<Text> {
  var all = Set<Text>()
  for id in objects { all.add_all(@commands.get(id) else continue) }
  all
}

// Gives a defaultdict an entry for the key, unless it's sure to have one.
fn Tracer.supply_default(edit self, id: Id, key: Value) {
  factory = usable(@memory.get(attribute(id, "default_factory")))
  if factory.is_empty() { return }
  _ = @keyed_method(id, "setdefault", Arguments { positional: [key, @call(factory, Arguments {})] })
}

// `copies` has the copy of each object that has been reached so far.
fn Tracer.deep_copy(edit self, value: Value, edit copies: Map<Id, Id>) -> Value {
  var result = Value()
  for atom in value {
    :object(id) = atom else {
      result.add_all(
        if atom is :member(_, _) { @derive_call("copy", [just(atom)]) } else { just(atom) }
      )
      continue
    }

    if @memory.kind(id).is_data() and not copies.has(id) {
      twin = @allocate(@memory.kind(id), @memory.get(shape_of(id)))
      copies[id] = twin
      @note_copy(id, twin)
      for key in @memory.keys(id) {
        @write(Cell { object: twin, key }, @deep_copy(@memory.at(id, key), edit copies))
      }
    }

    result.put(:object(copies.get(id) else id))
  }

  result
}

// The attributes that a computed name may stand for.
fn Tracer.named(self, owner: Value, name: Value) -> List<Text> {
  known = name.filter_map(atom => if atom is :literal(:text(text)) { copy text } else { none })
  if known.size == name.size { return known }
  var holders = values.objects(owner)
  for id in copy holders {
    if @memory.kind(id) is :instance(class) { holders.append(@lineage(class)) }
  }

  all = holders
    .flat_map(id => @memory.keys(id))
    .filter_map(key => if key is :attribute(text) and not text.starts_with("__") {
      copy text
    } else {
      none
    })

  Set.of(known + all).into_list()
}

fn Tracer.get_named(edit self, owner: Value, name: Value) -> Value {
  names = @named(owner, name)
  @fork(names.size, (edit tracer, at) => tracer.get_attribute(owner, names[at]))
}

fn Tracer.set_named(edit self, owner: Value, name: Value, value: Value) {
  names = @named(owner, name)
  _ = @fork(names.size, (edit tracer, at) => {
    tracer.set_attribute(owner, names[at], value)
    Value()
  })
}

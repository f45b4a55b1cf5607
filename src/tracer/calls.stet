part of tracer

// How many calls of one function are followed inside each other.
const deepest_recursion = 3

data Arguments {
  positional: List<Value> = [],
  keywords: Map<Text, Value> = Map(),
  spread: Value = Value(),  // What a * or a ** passes to parameters that can't be told.
}

fn Arguments.all(self) -> List<Value> {
  var all = @positional + @keywords.values()
  if not @spread.is_empty() { all.push(@spread) }
  all
}

// As `all`, with what tells `f(x=1)` from `f(y=1)`.
fn Arguments.with_labels(self) -> List<Value> {
  if @keywords.is_empty() { @all() } else { @all() + [text_value(@keywords.keys().join(" "))] }
}

fn Arguments.after(self, receiver: Value) -> Arguments {
  Arguments { ..self, positional: [receiver] + @positional }
}

// A call that's to be followed later: of play, of a handler, or of a generator's body.
data PendingCall { function: Id, code: Code, arguments: Arguments }

fn PendingCall.objects(self) -> List<Id> { [@function] + @arguments.all().flat_map(objects_in) }

fn objects_in(value: Value) -> List<Id> {
  value.filter_map(values.referent)
    + value.filter_map(atom => if atom is :method(id, _) { id } else { none })
}

fn Tracer.evaluate_arguments(edit self, arguments: [Argument]) -> Arguments {
  var result = Arguments {}
  for argument in arguments {
    if argument.value is :starred(inner) {
      items = @items_of(@evaluate(inner))
      if items.shape is none {
        result.positional.append(items.each)
      } else {
        result.spread.add_all(items.any())
      }

      continue
    }

    value = @evaluate(argument.value)
    match argument.label {
      "" => result.positional.push(value)
      "**" => @spread_keywords(value, edit result)
      else => result.keywords[argument.label] = value
    }
  }

  result
}

fn Tracer.spread_keywords(edit self, dictionary: Value, edit arguments: Arguments) {
  for atom in dictionary {
    :object(id) = atom else {
      arguments.spread.add_all(@part_of(atom))
      continue
    }

    for key in @memory.keys(id) {
      value = present(@memory.at(id, key))
      match key {
        :item(:literal(:text(label))) =>
          arguments.keywords.get_or_insert(label, Value()).add_all(value)
        :others => arguments.spread.add_all(value)
        else => {}
      }
    }
  }
}

// As in Python, a function keeps its defaults, so every call that leaves one out shares it.
fn Tracer.define(edit self, code: Code, operands: [Expression]) -> Value {
  evaluated = @evaluate_all(operands)
  if @function(code).role is :class_body { return @define_class(code, evaluated) }

  id = @allocate(:function(code), whole(0))
  @write(Cell { object: id, key: :parent }, just(:object(@here().frame)))
  defaulted = @function(code).parameters.filter(parameter => parameter.default_span is not none)
  var positional = List<Value>(), keywords = Map<Text, Value>()
  for at, parameter in defaulted {
    if parameter.passing is :positional {
      positional.push(evaluated[at])
    } else {
      keywords[parameter.name] = evaluated[at]
    }
  }

  if not positional.is_empty() {
    @write(attribute(id, "__defaults__"), @new_tuple(positional))
  }

  if not keywords.is_empty() {
    @write(attribute(id, "__kwdefaults__"), @new_dict(Arguments { keywords }))
  }

  for at, parameter in defaulted {
    if parameter.persists { @mark_default(id, parameter, at, evaluated[at]) }
  }

  just(:object(id))
}

// A library's decorator is taken to leave the function as it is, unless it's to give it a cache.
// But it may hide the `cache_clear` of one that has a cache already.
fn Tracer.decorate(edit self, decorator: Value, decorated: Value) -> Value {
  if decorator.any(atom => @is_game_code(atom)) {
    return @call(decorator, Arguments { positional: [decorated] })
  }

  for id in values.objects(decorated) {
    if decorator.any(atom => atom is :library(path) and is_caching_function(path)) {
      @empty_cache(id)
    } else if @memory.is_set(cache_of(id)) {
      @caches.wrapped.add(id)
    }
  }

  decorated
}

fn Tracer.is_game_code(self, atom: Atom) -> Bool {
  atom is :method(_, _) or (atom is :object(id) and @memory.kind(id) is :function(_) | :class(_))
}

// Whether calling it only makes something that has yet to be run.
fn Tracer.is_lazy(self, callee: Atom) -> Bool {
  (:object(id) | :method(id, _)) = callee else return callee is :library("map" | "filter")
  inner = match @memory.kind(id) {
    :function(code) => return @function(code).is_lazy
    :instance(class) => @inherited(@lineage(class), "__call__")
    else => @memory.get(attribute(id, "<function>"))
  }

  // What it calls is older, which keeps this from going in circles.
  inner.any(atom => (values.referent(atom) else 0) < id and @is_lazy(atom))
}

fn Tracer.call(edit self, callee: Value, arguments: Arguments) -> Value {
  if @is_playing() { return @call_all(callee, arguments) }
  if @setup.is_running { @note_callbacks(callee, arguments) }
  @note_handlers(callee, arguments)
  @look_at_call(callee, arguments)
  @for_atoms(callee, (edit tracer, atom) => tracer.call_atom(atom, arguments))
}

fn Tracer.call_atom(edit self, callee: Atom, arguments: Arguments) -> Value {
  if arguments.positional.any(value => @has_generator(value)) and goes_through(callee) {
    return @dispatch(callee, @all_gone_through(arguments))
  }

  @dispatch(callee, arguments)
}

fn Tracer.dispatch(edit self, callee: Atom, arguments: Arguments) -> Value {
  match callee {
    :method(function, receiver) =>
      return @call_atom(:object(function), arguments.after(just(@as_seen(receiver))))
    :object(id) => match @memory.kind(id) {
      :function(code) => return @call_cached(id, code, arguments)
      :class(_) => return @construct(id, arguments)
      :instance(_) => return @call(@object_attribute(id, "__call__"), arguments)
      :foreign => if (@construct_named_tuple(id, arguments) else @call_partial(id, arguments))
          is some(result) {
        return result
      }
      else => {}
    }
    :member(id, name) => return @take_from(
      @drained_by(id, name, arguments),
      (edit tracer) => tracer.call_member(id, name, arguments),
    )
    :library(path) => return @defer_wrapping(path, arguments) else @call_library(path, arguments)
    :stale(_) => {
      @take_as_instances_did(callee)
      return just(callee)
    }
    else => {}
  }

  @new_foreign(@derive_outside_call(callee, arguments), arguments)
}

fn Tracer.call_function(edit self, id: Id, code: Code, arguments: Arguments) -> Value {
  if @is_playing() { return @call_in_play(id, code, arguments) }
  is_play = @entries.begins_play(code)
  if @phase is :restart and @begins_round(code) {
    @leave_restart(@stack[0].span, calls_play: true)
    return Value()
  }

  if @switching is :restarting(_) and @begins_round(code) {
    @end_switching()
    return Value()
  }

  if is_play and @handlers.is_listening { return @pass_play(id, code, arguments) }
  if @is_too_long_to_weigh(code) { return unknown() }
  if @is_too_recursive(code) or @is_called_too_often(code) {
    return @derive_call(@function(code).name, arguments.all())
  }

  frame = @new_frame(id, code, arguments)
  syntax = @syntax(code.source)
  body = syntax.functions[code.index].body
  if @phase is :startup and (is_play or code == @entries.restart) { @note_arguments(code, frame) }
  if @is_setup_due(code) { @run_setup(@activation(code, frame), body) }
  if is_play and not @setup.is_running { @reach_play(@activation(code, frame), body) }
  result = @run_body(@activation(code, frame), body)
  if code == @entries.restart { @note_first_restart() }
  result
}

// Menus often call each other, and following each way that a player might wander would never end.
// So once a call that may or may not happen has led back to a function, none of the functions on
// the way is followed again.
fn Tracer.is_too_recursive(edit self, code: Code) -> Bool {
  head = @stack.find_where(call => {
    (call.code == code or call.cycle.has(code))
      and (call.open_forks < @open_forks or call.is_main_loop)
  })

  at = head else return @stack.count(call => call.code == code) >= deepest_recursion
  callers = @stack[at..].filter_map(call => call.code)
  @stack[at].cycle.extend(callers)
  true
}

fn Tracer.new_frame(edit self, id: Id, code: Code, arguments: Arguments) -> Id {
  frame = @memory.allocate(:frame, whole(0))
  @bind_parameters(id, code, frame, arguments)
  frame
}

fn Tracer.bind_parameters(edit self, id: Id, code: Code, frame: Id, arguments: Arguments) {
  @write(Cell { object: frame, key: :parent }, @memory.at(id, :parent))
  syntax = @syntax(code.source)
  function = syntax.functions[code.index]
  var default_count = 0
  for at, parameter in function.parameters {
    var value = arguments.keywords.get(parameter.name) else arguments.spread
    has_default = parameter.default_span is not none
    is_named = arguments.keywords.has(parameter.name)
    match parameter.passing {
      :positional => {
        if at < arguments.positional.size {
          value = arguments.positional[at]
        } else if has_default and not is_named {
          value.add_all(@get_item(@read(attribute(id, "__defaults__")), whole(default_count)))
        }

        if has_default { default_count += 1 }
      }
      :keyword_only => if has_default and not is_named {
        value.add_all(@get_item(@read(attribute(id, "__kwdefaults__")), text_value(parameter.name)))
      }
      :extra_positional => {
        var items = Items { each: arguments.positional[min(at, arguments.positional.size)..] }
        if not arguments.spread.is_empty() {
          items = Items { each: items.each + [arguments.spread], shape: @derive_call("spread", []) }
        }

        value = @new_container(:tuple, items)
      }
      :extra_keywords => {
        named = function.parameters.filter(each => each.passing is :positional | :keyword_only)
        keywords = arguments.keywords.filter((label, _) => named.all(each => each.name != label))
        value = @new_dict(Arguments { keywords })
      }
    }

    @write(
      attribute(frame, parameter.name),
      if value.is_empty() { @derive_call(parameter.name, []) } else { value },
    )
  }
}

fn Tracer.run_body(edit self, take activation: Activation, body: [Statement]) -> Value {
  @stack.push(activation)
  @run_all(body)
  @return_in_play(Literal.nothing)
  var finished = @stack.pop() else panic("the call was just pushed")
  if @is_live and not @only_returns_containers(finished.result, body) {
    finished.result.add_all(none_value())
  }

  @join(finished.returns)
  finished.result
}

part of tracer

// How many calls of one function are followed inside each other.
const deepest_recursion = 3

data Arguments { positional: List<Value> = [], keywords: Map<Text, Value> = Map() }

fn Arguments.all(self) -> List<Value> { @positional + @keywords.values() }

fn Tracer.evaluate_arguments(edit self, arguments: [Argument]) -> Arguments {
  var result = Arguments {}
  for argument in arguments {
    value = @evaluate(argument.value)
    if argument.label.is_empty() {
      result.positional.push(value)
    } else {
      result.keywords[argument.label] = value
    }
  }

  result
}

// As in Python, a function keeps its defaults, so every call that leaves one out shares it.
fn Tracer.define(edit self, code: Code, operands: [Expression]) -> Value {
  defaults = @evaluate_all(operands)
  id = @allocate(:function(code), whole(0))
  @write(Cell { object: id, key: :parent }, just(:object(@here().frame)))
  for at, default in defaults {
    @write(Cell { object: id, key: :item(:literal(:whole(at))) }, default)
  }

  just(:object(id))
}

// A library's decorator is taken to leave the function as it is.
fn Tracer.decorate(edit self, decorator: Value, decorated: Value) -> Value {
  if not decorator.any(atom => @is_game_code(atom)) { return decorated }
  @call(decorator, Arguments { positional: [decorated] })
}

fn Tracer.is_game_code(self, atom: Atom) -> Bool {
  atom is :method(_, _) or (atom is :object(id) and @memory.kind(id) is :function(_) | :class(_))
}

fn Tracer.call(edit self, callee: Value, arguments: Arguments) -> Value {
  @for_atoms(callee, (edit tracer, atom) => tracer.call_atom(atom, arguments))
}

fn Tracer.call_atom(edit self, callee: Atom, arguments: Arguments) -> Value {
  if callee is :object(id) and @memory.kind(id) is :function(code) {
    return @call_function(id, code, arguments)
  }

  if callee is :member(id, name) and @memory.kind(id) is :container(_) {
    if @container_method(id, name, arguments) is some(result) { return result }
  }

  @derive_call(@describe_atom(callee), arguments.all())
}

fn Tracer.call_function(edit self, id: Id, code: Code, arguments: Arguments) -> Value {
  if @stack.count(activation => activation.code == code) >= deepest_recursion {
    return @derive_call(@function(code).name, arguments.all())
  }

  frame = @allocate(:frame, whole(0))
  @write(Cell { object: frame, key: :parent }, @memory.at(id, :parent))
  syntax = @syntax(code.source)
  function = syntax.functions[code.index]
  @bind_parameters(id, function, frame, arguments)
  @run_body(
    Activation { source: code.source, module: code.source, frame, code, returns: @exits() },
    function.body,
  )
}

fn Tracer.bind_parameters(edit self, id: Id, function: Function, frame: Id, arguments: Arguments) {
  var default_count = 0
  for at, parameter in function.parameters {
    var value = copy arguments.keywords.get(parameter.name)
    if parameter.passing is :positional and at < arguments.positional.size {
      value = arguments.positional[at]
    }

    if parameter.default_span is not none {
      if value is none {
        value = @read(Cell { object: id, key: :item(:literal(:whole(default_count))) })
      }

      default_count += 1
    }

    @write(attribute(frame, parameter.name), value else just(:term(parameter.name)))
  }
}

fn Tracer.run_body(edit self, take activation: Activation, body: [Statement]) -> Value {
  @stack.push(activation)
  @run_all(body)
  var finished = @stack.pop() else panic("the call was just pushed")
  if @is_live { finished.result.add_all(none_value()) }
  @join(finished.returns)
  finished.result
}

part of tracer

// Keeps a loop such as `node = node.parent` from making new names without end.
const longest_dotted_name = 5

fn Tracer.evaluate(edit self, expression: Expression) -> Value {
  match expression {
    :literal(literal) => just(:literal(literal))
    :variable(name) => @read_variable(name)
    :attribute(owner, name) => @get_attribute(@evaluate(owner), name)
    :item(site, owner, index) => @evaluate_item(site, @evaluate(owner), index)
    :slice(bounds) => @derive_call("slice", @evaluate_all(bounds))
    :display(site, container, elements) => {
      items = @evaluate_items(elements)
      @site = site
      @new_container(container, items)
    }
    :starred(inner) => @items_of(@evaluate(inner)).any()
    :returned(inner) => @evaluate_returned(inner)
    :call(site, callee, arguments) => @evaluate_call(site, callee, arguments)
    :operation(site, operator, operands) => {
      evaluated = @evaluate_all(operands)
      @site = site
      @operate(operator, evaluated)
    }
    :choice(test, if_true, if_false) => @choose(
      @decide(test),
      :expression,
      (edit tracer, is_true) => {
        if is_true { tracer.evaluate(if_true) } else { tracer.evaluate(if_false) }
      },
    )
    :block(statements, result) => {
      was_in_expression = replace(edit @here().is_in_expression, true)
      @run_all(statements)
      @here().is_in_expression = was_in_expression
      @evaluate(result)
    }
    :definition(index, operands) => @define(Code { source: @here().source, index }, operands)
    :imported(name) => @import_module(name)
    :enclosing(depth) => Set.of(@frames_at(depth).map(id => Atom.object(id)))
  }
}

fn Tracer.evaluate_item(edit self, site: Site, owner: Value, index: Expression) -> Value {
  :slice(bounds) = index else {
    key = @evaluate(index)
    @site = site
    return @get_item(owner, key)
  }

  evaluated = @evaluate_all(bounds)
  @site = site
  @get_slice(owner, evaluated)
}

// A command is a call whose result isn't used. One that's dropped isn't even awaited.
type CallUse = value | command | dropped

fn Tracer.evaluate_call(
  edit self,
  site: Site,
  callee: Expression,
  arguments: [Argument],
  use: CallUse = :value,
) -> Value {
  function = @evaluate_callee(callee)
  evaluated = @evaluate_arguments(arguments)
  @site = site
  if use is not :value { @note_command(function, evaluated) }
  if use is :dropped and function.any(atom => @is_lazy(atom)) {
    return @for_atoms(function, (edit tracer, atom) => {
      if tracer.is_lazy(atom) { Value() } else { tracer.call(just(atom), evaluated) }
    })
  }

  result = @call(function, evaluated)
  if not function.any(atom => @is_game_code(atom)) { @note_loaded(callee, result) }
  @mark_keywords(arguments, result)
  @record_keywords(arguments, result)
  result
}

fn Tracer.evaluate_callee(edit self, callee: Expression) -> Value {
  :attribute(receiver, name) = callee else return @evaluate(callee)
  owner = @evaluate(receiver)
  @get_attribute(owner, name).union(@guess_methods(owner, name))
}

fn Tracer.evaluate_all(edit self, expressions: [Expression]) -> List<Value> {
  var results = List<Value>()
  for expression in expressions { results.push(@evaluate(expression)) }
  results
}

// Returns none if the test may go either way.
fn Tracer.decide(edit self, test: Expression) -> Bool? { @weigh(test).1 }

// Returns the test's value too.
fn Tracer.weigh(edit self, test: Expression) -> (Value, Bool?) {
  unsettled_before = @unsettled_reads
  condition = @evaluate(test)
  @steer_by(condition)
  is_open = @is_playing() or @unsettled_reads > unsettled_before
  answer = if is_open { none } else { @truth(condition) }
  (condition, answer)
}

fn Tracer.choose<E>(
  edit self,
  answer: Bool?,
  sort: CrossingSort,
  follow: fn(edit Tracer, Bool) -> Value fails E,
) -> Value {
  if answer is some(is_true) { return follow(edit self, is_true) }
  way = @way(sort)
  @fork(2, (edit tracer, arm) => {
    if (way, arm) is (:first, 1) | (:second, 0) {
      tracer.is_live = false
      return Value()
    }

    follow(edit tracer, arm == 0)
  })
}

fn Tracer.truth(self, value: Value) -> Bool? {
  answers = value.map(atom => @truth_of(atom))
  first = try answers.first()
  if answers.all(answer => answer == first) { first } else { none }
}

fn Tracer.truth_of(self, atom: Atom) -> Bool? {
  match atom {
    :literal(literal) => literals.truth(literal)
    :method(_, _) => true
    :object(id) => match @acts_as(id) {
      :foreign => none
      :container(_, :generator) => true
      :container(_, _) => (try @size_of(id)) > 0
      :instance(class)
        if ["__bool__", "__len__"].any(name => not @inherited(@lineage(class), name).is_empty()) =>
          none
      else => true
    }
    else => none
  }
}

fn Tracer.operate(edit self, operator: Str, operands: [Value]) -> Value {
  if @fold(operator, operands) is some(folded) { return folded }
  @look_at_operands(operator, operands)
  if operator is "str" | "format" { @note_browsed(operands[0]) }
  if @switching is :weighing and @weigh_comparison(operator, operands) is some(is_true) {
    return truth_value(is_true)
  }

  match operands {
    [] if operator == "generator" => return @new_iterator(Items { each: [] })
    [decorator, decorated] if operator == "decorate" => return @decorate(decorator, decorated)
    [thrown] if operator == "raise" => {
      @raise(thrown)
      return thrown
    }
    [wanted] if operator == "catch" => return @caught(wanted)
    [_] if operator == "catch group" => return @caught_group()
    [only] if operator == "not" => if @truth(only) is some(is_true) {
      return truth_value(not is_true)
    }
    [left, right] if operator is "is" | "is not" | "==" | "!=" => {
      if @are_identical(left, right) is some(is_same) {
        return truth_value(is_same == (operator is "is" | "=="))
      }
    }
    [item, source] if operator is "in" | "not in" and @has_generator(source) => {
      operands_used = [copy item, @gone_through(source)]
      return @derive_code(operands_used, texts => "({texts.join(" {operator} ")})")
    }
    [left, right] => {
      if @vector_arithmetic(operator, operands) is some(made) { return made }
      if @combine(operator, left, right) is some(made) { return made }
      if left.any(atom => @has_operator(atom, operator)) {
        return @for_atoms(left, (edit tracer, atom) => {
          tracer.call_operator(atom, "", operator, right)
            else tracer.derive_call(operator, [just(atom), right])
        })
      }
    }
    else => {}
  }

  if operator is "-" | "+" | "~" | "not" | "str" and operands.size == 1 {
    return @derive_code(operands, texts => "{operator}({texts[0]})")
  }

  if operands.size != 2 { return @derive_call(operator, operands) }
  result = @derive_code(operands, texts => "({texts.join(" {operator} ")})")

  // Arithmetic on a library's objects, such as vectors, makes another that play could change.
  is_foreign =
    operands.any(operand => values.objects(operand).any(id => @memory.kind(id) is :foreign))
  if is_foreign { @new_foreign(result, Arguments {}) } else { result }
}

fn Tracer.fold(self, operator: Str, operands: [Value]) -> Value? {
  constants = operands.filter_map(only_literal)
  if constants.size < operands.size { return none }
  just(:literal(try literals.fold(operator, constants)))
}

fn truth_value(is_true: Bool) -> Value { just(:literal(:truth(is_true))) }

// Answers only where `is` and `==` are sure to agree.
fn Tracer.are_identical(self, left: Value, right: Value) -> Bool? {
  match (try only_atom(left), try only_atom(right)) {
    (:object(id), :literal(:nothing)) => if @memory.kind(id) is :foreign { none } else { false }
    (:library(a), :library(b)) if a == b => true
    (:object(a), :object(b)) if a == b => true
    else => none
  }
}

// The scopes that are this many levels out from the current one.
fn Tracer.frames_at(self, depth: Size) -> List<Id> {
  var frames: List<Id> = [@here().frame]
  for _ in 0..depth {
    frames = frames.flat_map(frame => values.objects(@memory.at(frame, :parent)))
  }

  frames
}

fn Tracer.holders(self, name: Name) -> List<Id> {
  match name.scope {
    :module => [@here().module]
    :local(depth) => @frames_at(depth)
  }
}

fn Tracer.read_variable(edit self, name: Name) -> Value {
  @note_use(name)
  if @is_own(name) and @here().recent.get(name.id) is some(latest) { return latest }
  var value = Value()
  holders = @holders(name)
  for holder in holders {
    cell = attribute(holder, name.id)
    value.add_all(present(@read(cell)))
    if @here().source >= @module_count and name.scope is :local(_) and not @memory.is_set(cell) {
      @restart_run.reads_unset = true
    }

    if @host_frame == holder { value.add_all(@spare_value(cell)) }
  }

  if not value.is_empty() { return value }
  if name.scope is :module { return just(:library(name.id)) }

  // A class's body sees the global until it has assigned a name of its own.
  is_in_class = holders.any(holder => @memory.kind(holder) is :class(_))
  if is_in_class { @read_variable(Name { id: name.id, scope: :module }) } else { value }
}

fn Tracer.write_variable(edit self, name: Name, value: Value) {
  for holder in @holders(name) { @write(attribute(holder, name.id), value) }
  if not @is_playing() { return }
  match name.scope {
    _ if @is_own(name) => if not @here().is_in_expression {
      @here().recent[name.id] = present(value)
    } else {
      @forget([name.id])
    }
    :local(_) => for edit activation in @stack { activation.recent.swap_remove(name.id) }
    :module => {}
  }
}

fn Tracer.get_attribute(edit self, owner: Value, name: Str) -> Value {
  @for_atoms(usable(owner), (edit tracer, atom) => tracer.attribute_of(atom, name))
}

fn Tracer.attribute_of(edit self, owner: Atom, name: Str) -> Value {
  if @attribute_of_member(owner, name) is some(value) { return value }
  match owner {
    :object(id) => @object_attribute(id, name)
    :method(function, _) => @object_attribute(function, name)
    :member(id, part) if part.has('.') or part == "[]" => just(:member(id, "[].{name}"))
    :member(id, part) => @object_attribute(id, "{part}.{name}")
    :library(path) if path.count(".") >= longest_dotted_name => just(owner)
    :library(path) => just(:library("{path}.{name}"))
    else => @derive_code([just(owner)], texts => "{texts[0]}.{name}")
  }
}

fn Tracer.set_attribute(edit self, owner: Value, name: Str, value: Value) {
  _ = @for_atoms(usable(owner), (edit tracer, atom) => {
    holder = if tracer.member_named(atom) is some(id) { Atom.object(id) } else { copy atom }
    tracer.set_attribute_of(holder, name, value)
    Value()
  })
}

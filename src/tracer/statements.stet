part of tracer

fn Tracer.run_all(edit self, statements: [Statement]) {
  var sequel_end = 0
  for at, statement in statements {
    if not @is_live { return }
    if @is_playing() and at >= sequel_end { sequel_end = at + @note_sequel(statements[at..]) }
    restart_calls = @round.restarts.calls
    outer = @here().span
    if not @here().is_in_expression { @here().span = statement.span }
    is_restarts = @is_in_restart() and not @here().is_in_expression
    if is_restarts { @restart_run.looks.open.push(statement.span) }
    @begin_step(statement)
    if not (@is_playing() and @run_in_play(statement)) { @run(statement) }
    @end_step()
    if is_restarts { _ = @restart_run.looks.open.pop() }
    if @is_own_mark(statement.marking) { @mark_statement(statement.action) }
    @here().span = outer
    if @round.restarts.calls > restart_calls { sequel_end = 0 }
  }
}

fn Tracer.run(edit self, statement: Statement) {
  match statement.action {
    :evaluate(:call(site, callee, arguments)) =>
      _ = @evaluate_call(site, callee, arguments, :command)
    :drop(:call(site, callee, arguments), _) =>
      _ = @evaluate_call(site, callee, arguments, :dropped)
    :evaluate(expression) => _ = @evaluate(expression)
    :drop(generator, source) => _ = @evaluate(source else generator)
    :assign(targets, expression, _) => {
      value = @evaluate(expression)
      for target in targets { @assign(target, value) }
    }
    :update(site, target, operator, operand) => @update(site, target, operator, operand)
    :delete(target) => @assign(target, just(:absent))
    :branch(arms, otherwise) => @run_branch(arms, otherwise)
    :give_back(expression) => @give_back(@evaluate(expression))
    :throw => @is_live = false
    :import_all(name) => @import_all(name)
    :repeat(test, the_loop) => @run_while(test, the_loop)
    :for_each(target, source, the_loop) => @run_for(target, source, the_loop)
    :leave_loop => @leave_loop()
    :next_turn => @next_turn()
    :attempt(body, handlers, otherwise) => @run_try(body, handlers, otherwise)
    :restart(body) => @run_block(body)
    :end_restart(ending) => @end_block(ending)
  }
}

fn Tracer.assign(edit self, target: Expression, value: Value) {
  if @is_playing() { @note_flag(target, none) }
  match target {
    :variable(name) => {
      @note_assignment(name)
      @write_variable(name, value)
    }
    :attribute(owner, name) => @set_attribute(@evaluate(owner), name, value)
    :item(_, owner, index) => {
      container = @evaluate(owner)
      if index is :slice(bounds) {
        @set_slice(container, @evaluate_all(bounds), value)
      } else {
        @set_item(container, @evaluate(index), value)
      }
    }
    :display(_, _, targets) => if value.has(:absent) {
      for each in targets { @assign(each, value) }
    } else {
      @unpack(targets, value)
    }
    else => {}
  }
}

// Follows `target += operand` and its like.
fn Tracer.update(edit self, site: Site, target: Expression, operator: Str, operand: Expression) {
  before = @evaluate(target)
  amount = @evaluate(operand)
  @site = site
  after = @updated(before, operator, amount)

  if target is :variable(name) and @is_playing() {
    @note_flag(target, none)
    return @write_variable(name, after)
  }

  if operator is "+" | "-" {
    @add_to(amount, (edit tracer) => tracer.put_back(target, after))
  } else {
    @put_back(target, after)
  }
}

fn Tracer.put_back(edit self, target: Expression, after: Value) {
  :item(_, owner, index) = target else return @assign(target, after)

  // The key was just read, so this can't add one.
  container = @evaluate(owner)
  key = @evaluate(index)
  if only_object(container) is some(id) and @is_keyed(id) and @exact_cell(id, key) is none {
    @write_any_item(id, key, after)
  } else {
    @set_item(container, key, after)
  }
}

fn Tracer.updated(edit self, before: Value, operator: Str, amount: Value) -> Value {
  @update_loaded(before, operator, amount)
  if values.objects(before).is_empty() { return @operate(operator, [before, amount]) }
  @for_atoms(before, (edit tracer, atom) => {
    if tracer.update_in_place(atom, operator, amount) { return just(atom) }
    tracer.call_operator(atom, "i", operator, amount)
      else tracer.operate(operator, [just(atom), amount])
  })
}

fn Tracer.run_branch(edit self, arms: [Arm], otherwise: [Statement]) {
  [arm, ..] = arms else return @run_all(otherwise)
  if @here().is_main_loop { return @seek_in_branch(arms, otherwise) }
  (condition, answer) = @weigh(arm.test)
  if @is_press(condition) { return @run_unpressed(arms, otherwise) }
  _ = @choose(
    if @is_choice_of_paths(arm.test) { none } else { answer },
    :arm(arms.size),
    (edit tracer, is_true) => {
      if is_true { tracer.run_all(arm.body) } else { tracer.run_branch(arms[1..], otherwise) }
      Value()
    },
  )
}

fn Tracer.give_back(edit self, value: Value) {
  if @is_in_restart() {
    if only_literal(value) is none { @note_showing([value]) }
    return @leave_restart(@here().span)
  }

  if not @is_live { return }
  path = @memory.path_since(@here().returns.mark)
  @here().returns.paths.push(path)
  @here().result.add_all(value)
  @is_live = false
}

fn Tracer.run_module(edit self, source: Size) {
  name = if source == 0 { "__main__" } else { copy @game.sources[source].name }
  @memory.set(attribute(source, "__name__"), just(:literal(:text(name))))
  syntax = @syntax(source)
  _ = @run_body(
    Activation { source, module: source, frame: source, returns: @exits() },
    syntax.body,
  )
}

fn Tracer.import_module(edit self, name: Str) -> Value {
  if name == "__main__" { return just(:object(0)) }
  source = @game.position(name) else return just(:library(name))
  (package, last) = name.cut_last('.')
  if last is some(own_name) {
    @set_attribute(@import_module(package), own_name, just(:object(source)))
  }

  if present(@memory.get(attribute(source, "__name__"))).is_empty() {
    first_new = @memory.object_count()
    @run_module(source)
    if @setup.depth is not none {
      for id in first_new..@memory.object_count() { @setup.imported.add(id) }
    }
  }

  just(:object(source))
}

fn Tracer.import_all(edit self, name: Str) {
  module = only_object(@import_module(name)) else return
  for key in @memory.keys(module) {
    :attribute(id) = key else continue
    if id.starts_with("_") or is_made_up(id) { continue }
    @write(attribute(@here().module, id), @read(attribute(module, id)))
  }
}

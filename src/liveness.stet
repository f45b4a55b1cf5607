// Finds out whether a later turn of a loop may read the value that a variable had before the
// restart. The code is gone through with one fact: whether the variable may still have that value.
// That's false on a path that has assigned it, and where no path leads.
import ./callees { Callees, Handle, function_of, handle_of, spelled_global }
import ./game { Game }
import ./memory { Code }
import ./python { Argument, Arm, Expression, Loop, Name, Statement }
import ./tracer/tracer { Spot, is_always_true }

// How play goes on after a restart.
pub data Turns {
  game: read Game,
  callees: read Callees,
  host: Code,                    // A local is this function's.
  roots: List<Code>,             // These may be called before anything has been assigned.
  loops: Set<Spot>,              // These may begin a turn then.
  has_every_loop: Bool = false,  // So may all the others.
  outermost: Spot?,              // The host's loop. What follows it isn't a turn.
}

type Search {
  turns: read Turns,
  variable: read Name,
  entered: Map<Code, Bool> = Map(),  // Whether each may return with the old value still there.
  turn_count: Int = 0,               // How often one of the loops has been come to.
  is_read: Bool = false,
}

// One function's code, and whether the old value may get to where each kind of jump leads.
type Walk { code: Code, breaks: Bool = false, continues: Bool = false, returns: Bool = false }

// The variable is a global of the script's, or a local of the host's.
pub fn Turns.may_read_old(self, variable: Name) -> Bool {
  if @callees.is_reflective or @callees.loose_reads.has(variable.id) { return true }
  var search = Search { turns: self, variable }
  for code in @roots { _ = search.enter(code) }
  for source, file in @game.sources {
    for index, function in file.syntax.functions {
      span = function.span
      if @has_every_loop
          or @loops.any(spot => spot.source == source and span.start <= spot.start < span.end) {
        var walk = Walk { code: Code { source, index } }
        _ = search.statements(edit walk, function.body, false)
      }
    }
  }

  search.is_read
}

// Whether any of some functions may be or call the one that's wanted.
pub fn Turns.leads_to(self, wanted: Code, callers: [Code]) -> Bool {
  nothing = Name { id: "", scope: :module }
  var search = Search { turns: self, variable: nothing }
  for code in callers { _ = search.enter(code) }
  search.entered.has(wanted)
}

fn Search.enter(edit self, code: Code) -> Bool {
  if @entered.get(code) is some(known) { return known }
  @entered[code] = true

  // Each call of the host has locals of its own.
  if code == @turns.host and @variable.scope is not :module { return true }
  var walk = Walk { code }
  is_old = @statements(edit walk, function_of(@turns.game, code).body, true) or walk.returns
  @entered[code] = is_old
  is_old
}

// A name from further out may be the host's, if the function is inside that.
fn Search.may_be(self, code: Code, name: Name) -> Bool {
  if name.id != @variable.id or code.source != 0 { return false }
  host = function_of(@turns.game, @turns.host).span
  match (@variable.scope, name.scope) {
    (:module, scope) => scope is :module or function_of(@turns.game, code).role is :class_body
    (_, :module) => false
    (_, :local(0)) => code == @turns.host
    else => host.start <= function_of(@turns.game, code).span.start < host.end
  }
}

fn Search.statements(edit self, edit walk: Walk, statements: [Statement], before: Bool) -> Bool {
  var is_old = before
  for statement in statements { is_old = @statement(edit walk, statement, is_old) }
  is_old
}

fn Search.statement(edit self, edit walk: Walk, statement: Statement, before: Bool) -> Bool {
  match statement.action {
    :evaluate(value) | :drop(value, _) =>
      @expression(edit walk, value, before) and not @is_exit(value)
    :assign(targets, value, _) => {
      var is_old = @expression(edit walk, value, before)
      for target in targets { is_old = @assign(edit walk, target, is_old) }
      is_old
    }
    :update(_, target, _, value) => @expressions(edit walk, [target, value], before)
    :delete(target) => @assign(edit walk, target, before)
    :branch(arms, otherwise) => @branch(edit walk, statement, arms, otherwise, before)
    :repeat(test, the_loop) => @while_loop(edit walk, statement, test, the_loop, before)
    :for_each(target, source, the_loop) => {
      first = @expression(edit walk, source, before)
      var (again, breaks) = @turn(edit walk, the_loop, @assign(edit walk, target, first))
      if again and not first {
        (again, breaks) = @turn(edit walk, the_loop, @assign(edit walk, target, true))
      }

      @statements(edit walk, the_loop.otherwise, first or again) or breaks
    }
    :attempt(body, handlers, otherwise) => {
      turn_count = @turn_count
      finished = @statements(edit walk, body, before)
      raised = before or @turn_count > turn_count

      // With no handler, an error goes on to the `finally`, which comes next.
      var is_old = @statements(edit walk, otherwise, finished) or (raised and handlers.is_empty())
      for handler in handlers { is_old = @statements(edit walk, handler, raised) or is_old }
      is_old
    }
    :restart(body) => @statements(edit walk, body, before)
    :give_back(value) => {
      is_old = @expression(edit walk, value, before)
      if is_old { walk.returns = true }
      false
    }
    :leave_loop => {
      if before { walk.breaks = true }
      false
    }
    :next_turn => {
      if before { walk.continues = true }
      false
    }
    :throw => false
    :import_all(_) | :end_restart(_) => before
  }
}

fn Search.is_exit(self, value: Expression) -> Bool {
  match value {
    :call(_, :variable(name), _) =>
      name.id is "exit" | "quit" and not @turns.callees.named.has(:global(name.id))
    :call(_, :attribute(:variable(name), "exit"), _) => name.id == "sys"
    else => false
  }
}

fn Search.branch(
  edit self,
  edit walk: Walk,
  statement: Statement,
  arms: [Arm],
  otherwise: [Statement],
  before: Bool,
) -> Bool {
  var rest = before, is_old = false
  for arm in arms {
    tested = @expression(edit walk, arm.test, rest)
    is_old = @statements(edit walk, arm.body, tested) or is_old
    if is_always_true(arm.test) { return is_old }

    // A `case` with a guard only assigns its pattern's names if that fits.
    is_guard = arm.test is :block([first, ..], _) and first.span == statement.span
    if not is_guard { rest = tested }
  }

  @statements(edit walk, otherwise, rest) or is_old
}

// Returns whether the old value may get to the next turn, and to a break.
fn Search.turn(edit self, edit walk: Walk, the_loop: Loop, before: Bool) -> (Bool, Bool) {
  var inner = Walk { code: walk.code }
  is_old = @statements(edit inner, the_loop.body, before)
  if inner.returns { walk.returns = true }
  (is_old or inner.continues, inner.breaks)
}

fn Search.while_loop(
  edit self,
  edit walk: Walk,
  statement: Statement,
  test: Expression,
  the_loop: Loop,
  before: Bool,
) -> Bool {
  spot = Spot { source: walk.code.source, start: statement.span.start }
  is_lasting = @turns.has_every_loop or @turns.loops.has(spot)
  if is_lasting { @turn_count += 1 }
  first = @expression(edit walk, test, before)
  var (again, breaks) =
    @turn(edit walk, the_loop, @expression(edit walk, test, before or is_lasting))
  if again and not before and not is_lasting {
    (again, breaks) = @turn(edit walk, the_loop, @expression(edit walk, test, true))
  }

  ends = (@expression(edit walk, test, again) or first) and not is_always_true(test)
  is_old = @statements(edit walk, the_loop.otherwise, ends) or breaks

  // What follows is the rest of the turn that restarts, unless this loop's turns have a say in it.
  is_old and (before or (statement.binds.has(@variable.id) and @turns.outermost != spot))
}

fn Search.assign(edit self, edit walk: Walk, target: Expression, before: Bool) -> Bool {
  if spelled_global(target) is some(name) { return @assign(edit walk, :variable(name), before) }
  match target {
    // A generator may be left for a while between assigning and reading.
    :variable(name) => before
      and not (name == @variable
        and @may_be(walk.code, name)
        and (walk.code == @turns.host or not function_of(@turns.game, walk.code).is_lazy))
    :display(_, _, targets) => {
      var is_old = before
      for each in targets { is_old = @assign(edit walk, each, is_old) }
      is_old
    }
    :starred(inner) => @assign(edit walk, inner, before)
    else => @expression(edit walk, target, before)
  }
}

fn Search.expressions(edit self, edit walk: Walk, expressions: [Expression], before: Bool) -> Bool {
  var is_old = before
  for each in expressions { is_old = @expression(edit walk, each, is_old) }
  is_old
}

// An expression has no `while` of its own, so there's nothing to find once the old value is gone.
fn Search.expression(edit self, edit walk: Walk, expression: Expression, is_old: Bool) -> Bool {
  if not is_old { return false }
  if spelled_global(expression) is some(name) {
    return @expression(edit walk, :variable(name), true)
  }

  for code in @callees_of(walk, expression) { _ = @enter(code) }
  match expression {
    :variable(name) => {
      if @may_be(walk.code, name) { @is_read = true }
      true
    }
    :attribute(owner, name) => {
      if name == @variable.id and @turns.callees.sees_script and @variable.scope is :module {
        @is_read = true
      }

      // Reading a class's attribute doesn't make an instance.
      :variable(holder) = owner else return @expression(edit walk, owner, true)
      if @may_be(walk.code, holder) { @is_read = true }
      true
    }
    :item(_, owner, index) => @expressions(edit walk, [owner, index], true)
    :slice(parts) | :display(_, _, parts) => @expressions(edit walk, parts, true)

    // A comparison such as `a < b < c` may stop early.
    :operation(_, _, parts) if parts.size > 2 =>
      @expression(edit walk, parts[0], true) and (@expressions(edit walk, parts[1..], true) or true)
    :operation(_, _, parts) => @expressions(edit walk, parts, true)
    :starred(inner) | :returned(inner) => @expression(edit walk, inner, true)
    :choice(test, if_true, if_false) => {
      tested = @expression(edit walk, test, true)
      first = @expression(edit walk, if_true, tested)
      @expression(edit walk, if_false, tested) or first
    }
    :block(statements, result) =>
      @expression(edit walk, result, @statements(edit walk, statements, true))
    :call(_, callee, arguments) => @call(edit walk, callee, arguments)
    :definition(index, operands) => {
      _ = @enter(Code { source: walk.code.source, index })
      @expressions(edit walk, operands, true)
    }
    :literal(_) | :enclosing(_) | :imported(_) => true
  }
}

fn Search.handle(self, walk: Walk, expression: Expression) -> Handle? {
  handle_of(expression, function_of(@turns.game, walk.code).role is :class_body)
}

fn Search.callees_of(self, walk: Walk, expression: Expression) -> List<Code> {
  copy @turns.callees.named.get(@handle(walk, expression) else return []) else []
}

fn Search.call(edit self, edit walk: Walk, callee: Expression, arguments: [Argument]) -> Bool {
  var is_old = @expression(edit walk, callee, true)
  for argument in arguments { is_old = @expression(edit walk, argument.value, is_old) }
  some(:global(name)) = @handle(walk, callee) else return is_old
  is_reflective = name is "eval" | "exec" or (name is "locals" | "vars" and arguments.is_empty())
  if is_reflective and is_old { @is_read = true }

  // What a function assigns only counts if it's sure to be the one that runs.
  [only] = @callees_of(walk, callee) else return is_old
  is_sure = function_of(@turns.game, only).name == name
    and not @turns.callees.loose.has(only)
    and not @turns.callees.rebound.has(:global(name))
  is_old and (@enter(only) or not is_sure)
}

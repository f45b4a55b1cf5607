// The ways that a game's code comes to its restart, and the tests that each stands under.
import ./callees { Callees }
import ./entries { Entries }
import ./game { Game }
import ./memory { Code }
import ./python { Expression, Statement }
import ./tracer/tracer { as_and_or }

pub data Guard {
  test: Expression,
  wanted: Bool,
  is_loop: Bool = false,
  subject: Statement? = none,  // What a `match` works out before its tests.
}

// A call that may be of the target, or else the named block.
pub data Approach {
  target: Code,
  source: Size,
  caller: Code?,  // None at the top of a module.
  callee: Expression?,
  guards: List<Guard>,
}

// Those to the restart, and to each function on the way to it from play or from a module's top.
pub fn find(game: Game, entries: Entries, found: Callees) -> List<Approach> {
  var approaches = List<Approach>(), targets = Set.of([entries.restart]), next = 0
  while next < targets.size {
    var scan = Scan { game, callees: found, target: targets.key_at(next), entries }
    next += 1
    for source, file in game.sources {
      scan.search(source, none, file.syntax.body)
      for index, function in file.syntax.functions {
        code = Code { source, index }
        if code != entries.restart { scan.search(source, code, function.body) }
      }
    }

    targets.extend(
      scan.found.filter_map(each => each.caller).filter(code => not entries.plays.has(code))
    )
    approaches.extend(scan.found)
  }

  approaches
}

type Scan {
  game: read Game,
  callees: read Callees,
  entries: read Entries,
  target: Code,
  source: Size = 0,
  caller: Code? = none,
  guards: List<Guard> = [],
  found: List<Approach> = [],
}

fn Scan.search(edit self, source: Size, caller: Code?, body: [Statement]) {
  @source = source
  @caller = caller
  @statements(body)
}

fn Scan.note(edit self, take callee: Expression?) {
  @found.push(Approach {
    target: @target,
    source: @source,
    caller: @caller,
    callee,
    guards: @guards,
  })
}

fn Scan.statements(edit self, statements: [Statement]) {
  for at, statement in statements {
    depth = @guards.size
    match statement.action {
      :evaluate(value)
        | :drop(value, _)
        | :give_back(value)
        | :assign(_, value, _)
        | :update(_, _, _, value) => @expression(value)
      :branch(arms, otherwise) => {
        subject =
          copy statements[..at].last_items(1).first_where(above => above.span == statement.span)
        for arm in arms {
          @expression(arm.test)
          @guards.push(Guard { test: arm.test, wanted: true, subject })
          @statements(arm.body)
          @turn_last_guard()
        }

        @statements(otherwise)
      }
      :repeat(test, the_loop) => {
        @expression(test)
        @statements(the_loop.otherwise)

        // A restart that ends the script's own loop doesn't switch the game on.
        is_scripts = @entries.script_loop is some(own)
          and own.source == @source
          and callees.function_of(@game, own).span.start == statement.span.start
        if not is_scripts { @guards.push(Guard { test, wanted: true, is_loop: true }) }
        @statements(the_loop.body)
      }
      :for_each(_, source, the_loop) => {
        @expression(source)
        @statements(the_loop.body)
        @statements(the_loop.otherwise)
      }
      :attempt(body, handlers, otherwise) => {
        @statements(body)
        for handler in handlers { @statements(handler) }
        @statements(otherwise)
      }
      :restart(_) => if @target == @entries.restart { @note(none) }
      :delete(_) | :leave_loop | :next_turn | :throw | :import_all(_) | :end_restart(_) => {}
    }

    @guards.truncate(depth)
  }
}

// What follows is under the `else` of the innermost test.
fn Scan.turn_last_guard(edit self) {
  edit guard = @guards.last() else panic("a guard was just pushed")
  guard.wanted = not guard.wanted
}

fn Scan.expression(edit self, expression: Expression) {
  if as_and_or(expression) is some((is_or, left, right)) {
    return @choice(left, not is_or, right, :literal(:nothing))
  }

  match expression {
    :choice(test, if_true, if_false) => @choice(test, true, if_true, if_false)
    :call(_, callee, arguments) => {
      if callees.handle_of(callee, false) is some(handle)
          and @callees.named.get(handle) is some(codes)
          and codes.has(@target) {
        @note(callee)
      }

      for argument in arguments { @expression(argument.value) }
    }
    :operation(_, _, parts) | :display(_, _, parts) => for part in parts { @expression(part) }
    :returned(inner) => @expression(inner)
    :block(statements, _) => @statements(statements)
    else => {}
  }
}

fn Scan.choice(edit self, test: Expression, wanted: Bool, first: Expression, second: Expression) {
  @expression(test)
  @guards.push(Guard { test, wanted })
  @expression(first)
  @turn_last_guard()
  @expression(second)
  _ = @guards.pop()
}

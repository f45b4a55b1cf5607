// Tells from their form alone whether some statements may be left before their end.
part of tracer

// A return always counts, and so does a break of a loop around the statements.
table Sought | counts_raise: Bool | counts_continue: Bool | looks_in_restart_block: Bool {
  any_jump   | true               | true                  | true
  way_out    | false              | false                 | false
}

// Whether what follows them may be skipped.
fn may_jump(statements: [Statement]) -> Bool { has_jump(statements, :any_jump, false) }

// Whether a generator's loop with this body has an end of its own.
fn may_leave_loop(body: [Statement]) -> Bool { has_jump(body, :way_out, false) }

fn has_jump(statements: [Statement], sought: Sought, is_in_own_loop: Bool) -> Bool {
  statements.any(statement => match statement.action {
    :give_back(_) => true
    :throw => sought.counts_raise
    :leave_loop => not is_in_own_loop
    :next_turn => sought.counts_continue and not is_in_own_loop
    :restart(body) => sought.looks_in_restart_block and has_jump(body, sought, is_in_own_loop)
    :branch(arms, otherwise) => arms.any(arm => has_jump(arm.body, sought, is_in_own_loop))
      or has_jump(otherwise, sought, is_in_own_loop)
    :repeat(_, inner) | :for_each(_, _, inner) =>
      has_jump(inner.body, sought, true) or has_jump(inner.otherwise, sought, is_in_own_loop)
    :attempt(body, handlers, otherwise) => has_jump(body, sought, is_in_own_loop)
      or handlers.any(handler => has_jump(handler, sought, is_in_own_loop))
      or has_jump(otherwise, sought, is_in_own_loop)
    else => false
  })
}

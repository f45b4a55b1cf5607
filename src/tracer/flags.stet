// A flag is a variable or a field that a loop's test reads, as `running` and `self.done` are.
part of tracer

// What a round has found of the flags of play's own loops.
type Flags {
  writes: Map<Cell, Value> = Map(),  // All that play gives each.
  ending: Set<Cell> = Set(),
}

// The flags that the latest play only sets to end the outermost of its own loops.
pub fn Tracer.ending_flags(self) -> Set<Cell> { @round.flags.ending }

fn flags_in(test: Expression) -> List<Expression> {
  if as_and_or(test) is some((_, left, right)) { return flags_in(left) + flags_in(right) }
  match test {
    :variable(_) | :attribute(:variable(_), _) => [test]
    :operation(_, _, operands) => operands.flat_map(flags_in)
    else => []
  }
}

// Takes apart what `a and b` or `a or b` was rewritten as. The first part is true for `or`.
pub fn as_and_or(test: Expression) -> (Bool, Expression, Expression)? {
  :block([step], :choice(first, if_true, if_false)) = test else return none
  :assign(_, left, _) = step.action else return none
  if if_true == first { (true, left, if_false) } else { (false, left, if_true) }
}

// Call this at each `while` in play. The passes go on until all that's written to a flag is known.
fn Tracer.watch_flags(edit self, test: Expression) {
  if @entries.script_loop is none and @host_loop() is none { return }
  at = @own_loops().find_where(((_, own)) => @spot() == Spot { source: 0, start: own.span.start })
    else return
  for flag in flags_in(test) {
    for cell in @flag_cells(flag) {
      written = copy @round.flags.writes.get(cell) else {
        @round.flags.writes[cell] = Value()
        @round.pass.has_grown = true
        continue
      }

      var is_ending = at == 0 and not written.is_empty()
      for atom in written {
        if @outcome(test, [(flag, just(atom))]) != false { is_ending = false }
      }

      if is_ending { @round.flags.ending.add(cell) } else { @round.flags.ending.swap_remove(cell) }
    }
  }
}

fn Tracer.note_flag_write(edit self, cell: Cell, value: Value) {
  edit written = @round.flags.writes.get(cell) else return
  if written.has_all(value) { return }
  written.add_all(value)
  @round.pass.has_grown = true
}

// What a test is sure to give if some of its flags have these values. This runs none of its calls.
fn Tracer.outcome(edit self, test: Expression, given: [(Expression, Value)]) -> Bool? {
  if as_and_or(test) is some((is_or, left, right)) {
    first = @outcome(left, given)
    second = @outcome(right, given)
    return if first == is_or or second == is_or {
      is_or
    } else if first == second {
      first
    } else {
      none
    }
  }

  if test is :operation(_, "not", [inner]) { return not (try @outcome(inner, given)) }
  @truth(@value_given(test, given))
}

fn Tracer.value_given(edit self, expression: Expression, given: [(Expression, Value)]) -> Value {
  if given.first_where(each => each.0 == expression) is some((_, value)) { return value }
  match expression {
    :literal(_) | :variable(_) | :attribute(:variable(_), _) => @evaluate(expression)
    :operation(_, operator, operands) => {
      var evaluated = List<Value>()
      for operand in operands { evaluated.push(@value_given(operand, given)) }
      members = evaluated.filter_map(value => @member_named(try only_atom(value)))
      if members is [left, right] and operator is "==" | "is" { return truth_value(left == right) }
      @operate(operator, evaluated)
    }
    else => unknown()
  }
}

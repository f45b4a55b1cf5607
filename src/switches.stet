// A game starts switched off if its starting values let play through to the restart, presses aside,
// and those that the restart gives don't. It then starts as one run of the restart leaves it.
import graph
import ./approaches { Approach, Guard }
import ./callees { Callees }
import ./entries { Entries }
import ./literals
import ./memory { Cell, Code }
import ./python { Expression }
import ./scratch
import ./tracer/tracer { Tracer, as_and_or }

// Returns whether the game started switched off. `played` is the state after a round from `start`.
pub fn turn_on(edit start: Tracer, played: Tracer) -> Bool {
  found = callees.find(start.game)
  var ways = approaches.find(start.game, start.entries, found)
  if ways.all(way => way.guards.is_empty()) { return false }
  var state = copy start
  ways = ways.filter(way => state.may_call(way.callee else return true, way))
  if answers(ways, edit state, _ => true).is_empty() { return false }

  // Nothing is pressed before the loop, unless the restart needs that to switch the game on.
  for takes_presses in [false, true] {
    if is_switched_off(ways, found, start, played, takes_presses, edit state) {
      start.switch_on(played, takes_presses)
      return true
    }
  }

  false
}

// Leaves the state's values as they were.
fn is_switched_off(
  ways: [Approach],
  found: Callees,
  start: Tracer,
  played: Tracer,
  takes_presses: Bool,
  edit state: Tracer,
) -> Bool {
  mark = state.memory.mark()
  has_ended = state.restart_once(played, takes_presses)
  given = state.memory.writes_since(mark)
  state.undo(mark)
  if not has_ended { return false }

  unknowns =
    scratch.find(played).keys() + idle_inputs(start, played).filter(cell => not given.has(cell))
  state.blur(unknowns.filter(cell => cell.object < start.memory.object_count()))
  before = answers(ways, edit state, _ => true)

  // What only some paths give a variable still counts, unless it's their way to leave a loop.
  others = given.filter((cell, _) => not unknowns.has(cell))
  surely = Map.of_pairs(others.map((cell, value) => {
    rest = value.difference(state.memory.get(cell))
    (copy cell, if rest.is_empty() { copy value } else { rest })
  }))

  state.overlay(others)
  var after = answers(ways, edit state, guard => guard.is_loop)
  state.overlay(surely)
  for part, answer in answers(ways, edit state, guard => not guard.is_loop) { after[part] = answer }
  state.undo(mark)
  is_shut(ways, Answers { before, after }, found, played)
}

// What starts as one of these, and only play sets, may well be where it keeps a press.
fn idle_inputs(start: Tracer, played: Tracer) -> List<Cell> {
  played.changes.map(change => change.cell).filter(cell => {
    cell.object < start.memory.object_count()
      and start.memory.only_literal(cell) is some(:nothing | :truth(false) | :text(""))
  })
}

// A part of a test, such as `lives == 0`, with the position of its approach.
type Part = (Size, Expression)

// These leave out the parts that can't be worked out.
data Answers { before: Map<Part, Bool>, after: Map<Part, Bool> }

fn answers(ways: [Approach], edit state: Tracer, is_asked: fn(Guard) -> Bool) -> Map<Part, Bool> {
  var known = Map<Part, Bool>()
  for at, way in ways {
    for guard in way.guards.filter(is_asked) {
      for part in parts(guard.test) {
        known[(at, part)] = state.answer(part, guard.subject, way) else continue
      }
    }
  }

  known
}

// Puts `and`, `or` and `not` as Python's conditional expression, with its test first.
fn as_choice(test: Expression) -> (Expression, Expression, Expression)? {
  (yes, no) = (Expression.literal(:truth(true)), Expression.literal(:truth(false)))
  if as_and_or(test) is some((is_or, left, right)) {
    return if is_or { (left, yes, right) } else { (left, right, no) }
  }

  match test {
    :operation(_, "not", [inner]) => (inner, no, yes)
    :choice(first, if_true, if_false) | :block(_, :choice(first, if_true, if_false)) =>
      (first, if_true, if_false)
    else => none
  }
}

fn parts(test: Expression) -> List<Expression> {
  if as_choice(test) is some((first, if_true, if_false)) {
    return parts(first) + parts(if_true) + parts(if_false)
  }

  if test is :literal(_) { [] } else { [test] }
}

// What a test may give before the restart and after it, with the same things pressed.
fn Answers.outcomes(self, way: Size, test: Expression) -> Set<(Bool?, Bool?)> {
  if test is :literal(value) {
    return Set.of([(literals.truth(value), literals.truth(value))])
  }

  (first, if_true, if_false) = as_choice(test) else {
    part = (way, copy test)
    known = (copy @before.get(part), copy @after.get(part))
    is_press = known is (none, none)
    return Set.of(if is_press { [(true, true), (false, false)] } else { [known] })
  }

  var result = Set<(Bool?, Bool?)>()
  (yeses, noes) = (@outcomes(way, if_true), @outcomes(way, if_false))
  for answer in @outcomes(way, first) {
    for yes in yeses {
      for no in noes {
        result.add((chosen(answer.0, yes.0, no.0), chosen(answer.1, yes.1, no.1)))
      }
    }
  }

  result
}

fn chosen(answer: Bool?, if_true: Bool?, if_false: Bool?) -> Bool? {
  is_true = answer else return if if_true == if_false { if_true } else { none }
  if is_true { if_true } else { if_false }
}

// Whether some chain of calls leads to the restart at the start, and has a test that it then shuts.
fn is_shut(ways: [Approach], known: Answers, found: Callees, played: Tracer) -> Bool {
  Entries { plays, restart, .. } = played.entries
  first: (Code?, Bool) = (restart, false)
  reached = graph.reachable([first], ((target, was_shut)) => {
    var callers = List<(Code?, Bool)>()
    for at, way in ways {
      if way.target != target { continue }
      afterwards = way.guards.map(guard => {
        known.outcomes(at, guard.test)
          .filter(outcome => outcome.0 == guard.wanted)
          .map(outcome => outcome.1 == (not guard.wanted))
      })

      if afterwards.any(each => each.is_empty()) { continue }
      callers.push((way.caller, was_shut or afterwards.any(each => each.has(true))))
    }

    callers
  })

  reached.any(((caller, is_shut)) => {
    code = caller else return is_shut
    is_shut and (plays.has(code) or found.loose.has(code) or ways.all(way => way.target != code))
  })
}

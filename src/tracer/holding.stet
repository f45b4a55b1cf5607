// When a `while` loop calls the restart and carries on, play still holds what its parameters and
// locals held before the loop, unless the loop assigns them again.
part of tracer

// `cell` is the parameter or the local, and `label` names it along with its function.
pub data Hold { cell: Cell, name: Text, label: Text, value: Value }

// What the latest play may take past a restart.
pub fn Tracer.holds(self) -> [Hold] { @round.holds }

// What's noted while such a loop is followed.
type Watch { assigned: Set<Cell> = Set(), made: Set<Id> = Set() }

// A loop is only watched in the passes after the one that finds it to carry on.
fn Tracer.watch_while(edit self, statement: Statement, test: Expression, the_loop: Loop) {
  spot = (@here().frame, statement.span.start)
  is_watched = @round.lasting_loops.has(spot)
  holds = if is_watched { @locals_before(statement.span) } else { List<Hold>() }
  if is_watched { @round.watches.push(Watch {}) }
  @forget(statement.binds)
  @round.open_whiles += 1
  if @run_while_in_play(test, the_loop) and @round.lasting_loops.add(spot) {
    @round.has_grown = true
  }

  @round.open_whiles -= 1
  if not is_watched { return }

  watch = @round.watches.pop() else panic("the watch was pushed")
  for hold in holds {
    // A frame has every value that a local has had, even one that only this loop makes.
    value = hold.value.filter(atom => values.referent(atom) is some(id) and not watch.made.has(id))
    if not value.is_empty() and not watch.assigned.has(hold.cell) {
      @round.holds.push(Hold { ..hold, value })
    }
  }
}

// The locals that a loop uses come first. If it's inside another, that one may fetch the rest
// again, so they're left to it.
fn Tracer.locals_before(self, the_loop: Span) -> List<Hold> {
  used = Set.of(
    @game.sources[@here().source].syntax.mentions
      .filter(each => each.owner is not none and the_loop.start <= each.start < the_loop.end)
      .map(each => copy each.id)
  )
  own = @locals_of(@here())
  first = own.filter(hold => used.has(hold.name))
  if @round.open_whiles > 0 { return first }
  first
    + own.filter(hold => not used.has(hold.name))
    + @stack[..@stack.size - 1].reversed().flat_map(caller => @locals_of(caller))
}

fn Tracer.locals_of(self, activation: Activation) -> List<Hold> {
  function = @function(activation.code else return [])
  names = Set.of(function.parameters.map(each => copy each.name)).union(activation.assigned)
  names.filter(name => not name.starts_with("<")).map(name => {
    cell = attribute(activation.frame, name)
    Hold {
      cell,
      name,
      label: "{function.name}.{name}",
      value: activation.recent.get(name) else @memory.get(cell),
    }
  })
}

// `foes += more` doesn't count, since it leaves a list where it was.
fn Tracer.note_assignment(edit self, name: Name) {
  if not @is_playing() or name.scope is :module { return }
  if name.scope == :local(0) { @here().assigned.add(name.id) }
  if @round.watches.is_empty() { return }
  cells = @holders(name).map(holder => attribute(holder, name.id))
  for edit watch in @round.watches { watch.assigned.extend(cells) }
}

// A loop over known items is followed turn by turn. Any other is followed for one turn, and what
// that changes is then only known by how it was made.
part of tracer

// How many turns are followed one by one. Loops that are inside each other share this.
const most_turns = 40_000
const most_while_turns = 1000

// After this many turns that may have been the last, the rest are followed as one.
const most_early_exits = 32

type OpenLoop { spot: Spot, breaks: Exits, continues: Exits }

fn Tracer.open_loop(edit self) {
  open = OpenLoop { spot: @spot(), breaks: @exits(), continues: @exits() }
  @here().loops.push(open)
}

fn Tracer.innermost_loop(self) -> edit OpenLoop {
  @here().loops.last() else panic("Python only accepts a break or a continue in a loop")
}

fn Tracer.close_loop(edit self, otherwise: [Statement]) {
  finished = @here().loops.pop() else panic("the loop was opened")
  @run_all(otherwise)
  @join(finished.breaks)
}

fn Tracer.leave_loop(edit self) {
  path = @memory.path_since(@innermost_loop().breaks.mark)
  @innermost_loop().breaks.paths.push(path)
  @is_live = false
}

fn Tracer.next_turn(edit self) {
  path = @memory.path_since(@innermost_loop().continues.mark)
  @innermost_loop().continues.paths.push(path)
  @is_live = false
}

// One call of play is enough for the rest of a loop's turns to be followed as one.
fn Tracer.early_exit_count(self) -> Int {
  @innermost_loop().breaks.paths.size
    + @late.play_calls * most_early_exits
    + @here().returns.paths.size
    + @restart_run.exits.sum(exit => exit.paths.size)
}

// Follows one of a loop's `turn_count` turns.
fn Tracer.turn(edit self, body: [Statement], turn_count: Int) {
  fresh = @exits()
  @innermost_loop().continues = fresh
  budget = @turn_budget
  @turn_budget = budget / max(turn_count, 1)
  @run_all(body)
  @turn_budget = budget
  continues = replace(edit @innermost_loop().continues, @exits())
  @join(continues)
}

fn Tracer.run_for(edit self, target: Expression, source: Expression, the_loop: Loop) {
  collection = @evaluate(source)
  @steer_by(collection)
  items = @items_of(collection)
  if @here().is_main_loop and items.shape is not none {
    @assign(target, items.any())
    return @seek_play(the_loop.body)
  }

  drained = @begin_drain(source)
  @open_loop()
  count = items.each.size
  var done = 0
  if items.shape is none and count <= @turn_budget {
    most_exits = @early_exit_count() + most_early_exits
    while done < count and @is_live and @early_exit_count() < most_exits {
      @turn_with(target, items.each[done], the_loop.body, count, drained)
      done += 1
    }
  }

  if @is_live and done < count {
    shape = items.shape else @derive_call("turns", [whole(count - done)])
    @run_uncounted(target, Items { each: items.each[done..], shape }, the_loop.body, drained)
  }

  if drained is some(id) { @end_drain(id) }
  @close_loop(the_loop.otherwise)
}

// Each object that the loop may see gets a turn of its own. So `for e in enemies: e.hp = 3` is
// known to reach every enemy, even if their number isn't known, unless play has changed the list.
fn Tracer.run_uncounted(
  edit self,
  target: Expression,
  items: Items,
  body: [Statement],
  drained: Id?,
) {
  mark = @memory.mark()
  any_item = items.any()
  var visited = values.objects(any_item)
  if visited.size > @turn_budget { visited.clear() }
  var turns = visited.map(id => just(:object(id)))
  rest = if visited.is_empty() {
    copy any_item
  } else {
    any_item.filter(atom => atom is not :object(_))
  }

  if not rest.is_empty() { turns.push(rest) }

  for item in turns {
    @turn_with(target, item, body, turns.size, drained)
    if not @is_live { break }
  }

  if first_stale(any_item) is not none { visited.clear() }

  // Widening writes to the collection too.
  _ = @take_from(drained, (edit tracer) => {
    tracer.widen(mark, items.shape else Value(), tracer.reachable(visited))
    Value()
  })
}

pub fn is_always_true(test: Expression) -> Bool {
  test is :literal(literal) and literals.truth(literal) == true
}

fn Tracer.run_while(edit self, test: Expression, the_loop: Loop) {
  if @reach_loop(test, the_loop) { return }
  @restart_run.has_looped = true
  if @wait_for_press(test, the_loop) { return }
  if @phase is :startup and (@here().is_main_loop or not @is_seeking) { @seek_play(the_loop.body) }
  if not @here().is_main_loop {
    @run_turns(test, the_loop, min(@turn_budget, most_while_turns))
  }
}

// Follows a `while` loop turn by turn for up to `most` turns, and the rest as one.
fn Tracer.run_turns(edit self, test: Expression, the_loop: Loop, most: Int) {
  @open_loop()
  is_endless = is_always_true(test) and not @is_generating(test, the_loop)
  most_exits = @early_exit_count() + most_early_exits
  var turns_left = if is_always_true(test) { 0 } else { most }
  while @is_live {
    condition = @evaluate(test)
    @steer_by(condition)
    answer = @truth(condition)
    if answer == false { break }
    if answer is none or turns_left == 0 or @early_exit_count() >= most_exits {
      mark = @memory.mark()
      @turn(the_loop.body, 1)
      is_repeating = @is_live
      @widen(mark, condition, Set())
      if is_endless and is_repeating { @turn(the_loop.body, 1) }
      if is_endless { @is_live = false } else { @empty_tested(test, mark) }
      break
    }

    @turn(the_loop.body, most_early_exits)
    turns_left -= 1
  }

  @close_loop(the_loop.otherwise)
}

// Turns the effect of one turn into that of any number of turns, which may be none.
fn Tracer.widen(edit self, mark: Mark, count: Value, spared: Set<Id>) {
  for id in mark.object_count..@memory.object_count() { @repeated.add(id) }
  if @way(:turns) is :first { return }
  writes = if @is_live { @memory.writes_since(mark) } else { Writes() }
  @memory.undo(mark)
  @is_live = true
  for cell, after in writes {
    is_new = cell.object >= mark.object_count
    before = @memory.get(cell)
    if is_new or spared.has(cell.object) or before == after {
      @write(cell, after)
      continue
    }

    var value = before.union(after).filter(atom => not values.is_plain(atom))
    if cell.key is :others | :other_keys { value = present(value) }
    plain = [before.filter(values.is_plain), after.filter(values.is_plain)]
    if plain.any(part => not part.is_empty()) or first_stale(count) is not none {
      value.add_all(@derive_call("loop", [copy count, plain[0], plain[1]]))
    }

    if first_stale(count) is none { @store(cell, value) } else { @write(cell, value) }
  }
}

// The given objects and the data that they hold, at any depth. Code and modules aren't data.
pub fn Tracer.reachable(self, starts: [Id]) -> Set<Id> {
  graph.reachable(starts, id => {
    if not @memory.kind(id).is_data() { return [] }
    @memory.keys(id).flat_map(key => values.objects(@memory.at(id, key)))
  })
}

// A handler may start after any of the body's writes, or before them all.
fn Tracer.run_try(
  edit self,
  body: [Statement],
  handlers: [List<Statement>],
  otherwise: [Statement],
) {
  way = if handlers.is_empty() { Way.first } else { @way(:handlers) }
  mark = @memory.mark()
  earlier_returns = @restart_run.returned.size
  @attempts.push(Writes())
  @run_all(body)
  returns = copy @restart_run.returned.keys()[earlier_returns..]
  attempted = @attempts.pop() else panic("the attempt was just pushed")
  if way is :second { @is_live = false }
  @run_all(otherwise)
  if way is :first { return }

  var exits = Exits { mark }
  first_look = @restart_run.looks.all.size
  for handler in handlers {
    if @is_live { exits.paths.push(@memory.path_since(mark)) }
    @memory.undo(mark)
    @is_live = true
    for cell, value in attempted {
      if cell.object >= mark.object_count {
        @write(cell, value)
      } else {
        @store(cell, values.either([@memory.get(cell), value]))
      }
    }

    @run_all(handler)
  }

  for span in returns { @restart_run.looks.handle(span, first_look) }
  @join(exits)
}

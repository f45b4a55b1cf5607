// The script may call play before it binds its handlers, as in `tick(); root.bind("a", fire)`. So
// the startup goes on past that call to look for them, and then comes back to what play first saw.
part of tracer

// The rest of a loop that calls play may draw a whole map, which needn't be followed tile by tile.
const most_turns_beside_play = 32

type Late {
  at_play: Box<Tracer>? = none,
  play_calls: Int = 0,  // Those that have been passed.
}

// Follows the script's own call of play. Only the first is entered.
fn Tracer.pass_play(edit self, id: Id, code: Code, arguments: Arguments) -> Value {
  @late.play_calls += 1
  @handlers.plays_called.add(code)
  if @late.at_play is not none { return unknown() }
  @handlers.is_listening = false
  if not @may_bind_after(code) { return @call_function(id, code, arguments) }

  position = @position()
  _ = @call_function(id, code, arguments) catch Started(_) { Value() }
  @late.at_play = Box.of(copy self)

  // What the call did stays for now. `return_to_play` sorts that out at the script's end.
  @return_to(position)
  if @stack.any(call => not call.loops.is_empty()) {
    @turn_budget = min(@turn_budget, most_turns_beside_play)
  }

  @handlers.is_listening = true
  unknown()
}

// What follows the script's own loop isn't startup, and nothing follows a play that never ends.
fn Tracer.may_bind_after(self, play: Code) -> Bool {
  is_endless = @function(play).body.any(statement => {
    statement.action is :repeat(test, the_loop)
      and is_always_true(test)
      and not may_jump(the_loop.body)
  })

  @entries.script_loop is none
    and not is_endless
    and callees.find(@game).loose.any(code => @entries.plays != [code])
}

// Ends the script's startup. If it bound a handler after calling play, the start gains what it made
// after that call, and the names that it gave to those things. Nothing else of that is kept.
fn Tracer.return_to_play(edit self) {
  at_play = replace(edit @late, Late {}).at_play else return @settle()
  var start = take at_play.value
  start.late = Late {}
  if start.handlers.found.size == @handlers.found.size {
    start.handlers.plays_called = @handlers.plays_called
    self = start
    return @settle()
  }

  added = @added_since(start)
  first_new = start.memory.object_count()
  first_step = start.history.steps.size
  later = replace(edit @memory, take start.memory)
  later_history = replace(edit @history, take start.history)
  @seen_arguments = take start.seen_arguments
  @setup = take start.setup
  @presses = take start.presses
  @open_forks = start.open_forks
  @settle()

  for id in first_new..later.object_count() {
    _ = @memory.allocate(later.kind(id), just(:absent))
    @setup.imported.add(id)
  }

  ages = later.first_writes()
  for cell in added.keys().sorted_by(cell => ages.get(cell) else Int.max_value()) {
    @memory.set(cell, added[cell])
  }

  @history.steps.extend(later_history.steps[@history.steps.size..])
  @history.writes.extend(
    later_history.writes.filter(write => write.step >= first_step and added.has(write.cell))
  )
}

// The cells of the objects that an earlier state doesn't have, and the names that it has no value
// for. None is no value if one of the game's objects has taken its place.
fn Tracer.added_since(self, earlier: Tracer) -> Writes {
  var added = Writes()
  for id in 0..@memory.object_count() {
    is_new = id >= earlier.memory.object_count() or not earlier.exists(id)
    for key in @memory.keys(id) {
      cell = Cell { object: id, key }
      if is_new {
        added[cell] = @memory.get(cell)
      } else if key is :attribute(_) {
        before = earlier.memory.get(cell)
        value = present(@memory.get(cell))
        is_filled = before == none_value()
          and only_object(value) is some(made)
          and @memory.kind(made) is :instance(_) | :container(_, _)
        if before == just(:absent) or is_filled { added[cell] = value }
      }
    }
  }

  added
}

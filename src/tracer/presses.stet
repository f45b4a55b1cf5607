// Nothing is pressed on the way to play's loop. But a title screen only ends with a press, and may
// be what makes the player. So a press gives values to locals and to what has none, and no more.
part of tracer

// What these return depends on what the player presses.
const polling_functions: List<Text> = [
  "input", "event.get", "event.poll", "event.wait", "get_pressed",
]

// What the player is taken to be doing.
type Pressing =
  | nothing
  // In a loop that waits for a press, with the first object that it makes. `accept_press` says
  // which of its writes are kept.
  | awaited(Id)
  // There are events, and all that they lead to is kept. That's only to look for play's loop.
  | anything

type Presses {
  polls: Int = 0,  // How many calls of those there have been.
  pressing: Pressing = :nothing,
  filled: Set<Cell> = Set(),  // The cells that had no value until a press was awaited.
  names: Set<Text> = Set(),   // Of the globals and attributes that a press would have assigned.
}

// Whether the startup is heading for a loop that carries on, and so takes nothing to be pressed.
fn Tracer.is_on_way_to_loop(self) -> Bool {
  @phase is :startup and not @setup.loops.is_empty() and not @switching.allows_presses()
}

fn Tracer.has_no_events(self) -> Bool {
  (@is_seeking or @is_on_way_to_loop()) and @presses.pressing is :nothing
}

fn Tracer.note_poll(edit self, path: Str) {
  if not @is_on_way_to_loop() { return }
  if polling_functions.any(name => path == name or path.ends_with(".{name}")) {
    @presses.polls += 1
  }
}

// Whether a press may write to a cell. `first_new` is the first object that it made.
fn Tracer.accept_press(edit self, cell: Cell, first_new: Id) -> Bool {
  if cell.object >= first_new or @memory.kind(cell.object) is :frame { return true }
  :attribute(name) = cell.key else return false
  @presses.names.add(name)
  if usable(@memory.get(cell)).is_empty() { @presses.filled.add(cell) }
  @presses.filled.has(cell)
}

// Follows a loop that polls, and returns false for any other.
fn Tracer.wait_for_press(edit self, test: Expression, the_loop: Loop) -> Bool {
  if not @has_no_events() or not @is_on_way_to_loop() or @here().is_main_loop { return false }
  polls = @presses.polls
  mark = @memory.mark()
  is_entered = @decide(test) == true
  @memory.undo(mark)
  @seek_play(the_loop.body)
  if @presses.polls == polls { return false }

  @seek_with_events(the_loop.body)
  if is_entered { @seek_play(the_loop.body, keeps_turn: true) }
  @presses.filled.clear()
  @presses.pressing = :awaited(@memory.object_count())
  @run_turns(test, the_loop, 0)
  @presses.pressing = :nothing
  true
}

// A menu may only lead to play's loop when there's an event. What's done on that way is all kept.
fn Tracer.seek_with_events(edit self, body: [Statement]) {
  before = replace(edit @presses.pressing, :anything)
  @seek_play(body)
  @presses.pressing = before
}

fn Tracer.is_press(self, condition: Value) -> Bool {
  if not @is_on_way_to_loop() or not @has_no_events() or @truth(condition) is not none {
    return false
  }

  text = @describe(condition)
  polling_functions.any(
    name => text.starts_with("{name}(") or text.contains("({name}(") or text.contains(".{name}(")
  )
}

// Follows a branch whose first arm takes a press. That arm is only kept if the rest lead nowhere.
fn Tracer.run_unpressed(edit self, arms: [Arm], otherwise: [Statement]) {
  checkpoint = @checkpoint()
  mark = checkpoint.mark
  @open_forks += 1
  @run_all(arms[0].body)
  @open_forks -= 1
  pressed: Writes? = if @is_live { @memory.writes_since(mark) } else { none }
  @take_back(checkpoint)
  @run_branch(arms[1..], otherwise)

  writes = pressed else return
  if not @is_live { return @join(Exits { mark, paths: [Path { writes }] }) }
  @presses.filled.clear()
  for cell, value in writes {
    if cell.object >= mark.object_count {
      @memory.set(cell, value)
    } else if @accept_press(cell, mark.object_count) {
      @memory.set(cell, values.either([@memory.get(cell), value]))
    }
  }
}

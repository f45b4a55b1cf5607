// The tracer often follows some code only to see where it leads, or stops partway through. There
// are two things that it may then put back, and each has one way to do it:
// - Where it is in the code, which is a Position. Code that runs to its end leaves that as it was,
//   but `Started` doesn't. `return_to` goes on from an earlier one, and `settle` from the top
//   level.
// - What the code did, which is in the memory and the history. `take_back` undoes both, and
//   `memory.undo` is enough where no history is kept, or it's meant to stay.
part of tracer

// The defaults are for the script's top level.
data Position {
  depth: Size = 1,  // Of the stack.
  attempt_count: Size = 0,
  open_forks: Int,
  turn_budget: Int = most_turns,
  is_seeking: Bool = false,
  step: Size? = none,
  pressing: Pressing = :nothing,
}

fn Tracer.position(self) -> Position {
  Position {
    depth: @stack.size,
    attempt_count: @attempts.size,
    open_forks: @open_forks,
    turn_budget: @turn_budget,
    is_seeking: @is_seeking,
    step: @history.current,
    pressing: @presses.pressing,
  }
}

// Forgets the calls that have begun since. A position is never inside play, so that ends its setup.
fn Tracer.return_to(edit self, position: Position) {
  @stack.truncate(position.depth)
  @attempts.truncate(position.attempt_count)
  @open_forks = position.open_forks
  @turn_budget = position.turn_budget
  @is_seeking = position.is_seeking
  @history.current = position.step
  @presses.pressing = position.pressing
  @setup.is_running = false
  @is_live = true
}

// Goes back to the script's top level. Since none of its code goes on from there, this also drops
// what only that would need, which `return_to` keeps.
fn Tracer.settle(edit self) {
  @return_to_sightings()
  @stack = [Activation { source: 0, module: 0, frame: 0, returns: @exits() }]

  // The count of forks is only ever compared with an earlier one, so it needn't go back to 0.
  @return_to(Position { open_forks: @open_forks })
  @handlers.is_listening = false
  @drains.clear()
  @advancing.clear()
  @raised.clear()
}

// How far the memory and the history had come.
data Checkpoint { mark: Mark, write_count: Size, first_restart: Size? }

fn Tracer.checkpoint(self) -> Checkpoint {
  Checkpoint {
    mark: @memory.mark(),
    write_count: @history.writes.size,
    first_restart: @history.first_restart,
  }
}

// Goes on as if the code since the checkpoint had never run, even if that returned or exited.
fn Tracer.take_back(edit self, checkpoint: Checkpoint) {
  @memory.undo(checkpoint.mark)
  @history.writes.truncate(checkpoint.write_count)
  @history.first_restart = checkpoint.first_restart
  @is_live = true
}

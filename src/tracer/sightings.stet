// Play may make an object after one loop that carries on, for another, as a title screen's loop
// does for the game's. So the setup can look further, and each object starts as the first loop to
// see it does.
part of tracer

// The starting state so far.
type Sightings { memory: Memory, history: History, arguments: Map<Code, Map<Text, Value>> }

// Adds what has been made since the last loop that the setup came to.
fn Tracer.note_sighting(edit self, callers: Map<Code, Caller>) {
  edit seen = @setup.sightings else {
    @setup.sightings = Sightings { memory: @memory, history: @history, arguments: @seen_arguments }
    return
  }

  first_new = seen.memory.object_count()
  first_step = seen.history.steps.size
  seen.memory.add_objects_of(@memory)
  for _, caller in callers {
    for name, value in caller.locals {
      cell = attribute(caller.frame, name)
      if usable(seen.memory.get(cell)).is_empty() { seen.memory.set(cell, value) }
    }
  }

  seen.history.steps.extend(@history.steps[first_step..])
  seen.history.writes.extend(@history.writes.filter(write => {
    write.step >= first_step
      and (write.cell.object >= first_new or @memory.kind(write.cell.object) is :frame)
  }))
}

// Goes back to what the loops have seen. No other object exists any more, but each keeps its id.
fn Tracer.return_to_sightings(edit self) {
  Sightings { memory, history, arguments } = @setup.sightings.take() else return
  latest = replace(edit @memory, memory)
  for id in @memory.object_count()..latest.object_count() {
    _ = @memory.allocate(latest.kind(id), just(:absent))
  }

  @history = history
  @seen_arguments = arguments
}

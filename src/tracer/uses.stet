// Play uses a field if it reads it, or if it goes through the whole object, as `print(stats)` and
// `teams.values()` do.
part of tracer

const incurious_functions = words("super isinstance type id len getattr setattr hasattr")

fn Tracer.note_browsed(edit self, value: Value) {
  if @is_playing() and @round.stage is :rounds { @round.browsed.extend(values.objects(value)) }
}

fn Tracer.note_browsing_call(edit self, callee: Atom, arguments: Arguments) {
  match callee {
    :object(_) => {}
    :library(path) if incurious_functions.has(path) => {}
    :member(id, name) if @memory.kind(id) is :container(_, _) => if name is "values" | "items"
        | "copy" {
      @note_browsed(just(:object(id)))
    }
    else => for value in arguments.positional { @note_browsed(value) }
  }
}

// The start's objects whose every field the latest play may use.
pub fn Tracer.browsed(self, start: Tracer) -> Set<Id> {
  var all = Set<Id>()
  for id in @round.browsed {
    if id < start.memory.object_count() and not all.has(id) { all.add_all(start.parts_of(id)) }
  }

  all
}

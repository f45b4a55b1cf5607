// The objects of the start's that play's loop gives to the restart.
part of tracer

// Only a round of play shows what the restart is given. This gives each such object a cell.
pub fn Tracer.note_given(edit self, arguments: Map<Text, Value>) {
  frame = @setup.given else return
  @seen_arguments[@entries.restart] = arguments
  for name, value in arguments {
    if only_object(value) is some(id) and id < frame and @memory.kind(id).is_data() {
      @memory.set(attribute(frame, name), value)
    }
  }
}

// The cell that holds an object of the start's, which the restart is given under this name.
pub fn Tracer.given_cell(self, name: Str) -> Cell? {
  cell = attribute(try @setup.given, name)
  if @memory.get(cell).has(:absent) { none } else { cell }
}

// Play may make an object again that the setup made. The setup's stands for both, since only that
// has a starting value.
pub fn Tracer.originals(self, value: Value) -> Value {
  last = @setup.given else return value
  if not value.any(atom => values.referent(atom) is some(id) and id < last) { return value }
  value.filter(atom => values.referent(atom).map(id => id < last) else true)
}

// The loop may give a local a new object, and then give that to the restart. If it's a list or a
// set, that's how the loop changes it.
fn Tracer.settle_restart_arguments(edit self) {
  for name, given in copy @seen_arguments.get(@entries.restart) else return {
    var value = @as_bound(@originals(given))
    for cell, change in copy @round.holding.let_go {
      local = @memory.get(cell)
      original = only_object(@originals(local)) else continue
      if local.size == 1 or not local.has_all(given) { continue }
      value = just(:object(original))
      if @memory.kind(original) is :container(:list | :set, _) {
        @leave_change(Change { ..change, cell: shape_of(original) })
      }
    }

    @seen_arguments[@entries.restart][name] = value
  }
}

// If only the loop makes the restart's `self`, the startup makes one to stand for it, from the
// constants that play gives its class.
fn Tracer.with_stand_in(edit self, made: Id, class: Id, arguments: Arguments) -> Value {
  @round.constructions[@memory.kind(class)] = Arguments {
    positional: arguments.positional.map(constant_or_unknown),
    keywords: Map.of_pairs(
      arguments.keywords.map((label, value) => (copy label, constant_or_unknown(value)))
    ),
  }

  var value = just(:object(made))
  if @setup.stand_in is some(id) and @memory.kind(id) == :instance(class) { value.put(:object(id)) }
  value
}

fn constant_or_unknown(value: Value) -> Value {
  if only_literal(value) is none { unknown() } else { value }
}

// A library may make a list or a dictionary whose items can't be known, such as a level from a
// file. More of its methods change it than do a turtle's or a window's, whose `clear` only draws.
part of tracer

const loading_functions = words("""
  split rsplit splitlines readlines findall listdir load loads safe_load Counter bytearray array
  """)

// Call this with the result of a library's function, which the source calls by `callee`.
fn Tracer.note_loaded(edit self, callee: Expression, result: Value) {
  (:attribute(_, name) | :variable(Name { id: name, .. })) = callee else return
  if not loading_functions.has(name) { return }
  @loaded.extend(values.objects(result).filter(id => @memory.kind(id) is :foreign))
}

fn Tracer.is_loaded(self, atom: Atom) -> Bool {
  values.referent(atom) is some(id) and @loaded.has(id)
}

fn Tracer.changes_loaded(self, id: Id, method: Str) -> Bool {
  method is "clear" | "subtract" and @loaded.has(id)
}

// Follows what `+=` and its like do to such a container. A part of one may be a mere number, so the
// operand has to be a container too.
fn Tracer.update_loaded(edit self, target: Value, operator: Str, operand: Value) {
  changed = target.filter(atom => @is_loaded(atom))
  if changed.is_empty() { return }
  if @first_container(operand) is none and not values.objects(operand).any(id => @loaded.has(id)) {
    return
  }

  _ = @change(changed, operator, @items_of(operand).any())
}

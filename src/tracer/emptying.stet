// A loop may be sure to empty a collection, however many turns it takes and whatever else it does.
// This file sees that by following the loop, so its body may be anything. But the collection has to
// be a container or a queue that a plain path such as `self.foes` leads to.
//
// It can't follow `while foes(): foes().pop()`, the same on a class of the game's own, or
// `for foe in foes: foe.kill()` where that's no group. Those are only known by their form, which is
// a body of one call. So `calls_after` in python.py follows such a loop with a call of `clear`, or
// of the made-up `<drain>` or `<kill all>`. Such a call does no harm if this file has already
// emptied the collection.
part of tracer

// A `for` that takes a turn for each item of a collection. If every turn takes an item out, and
// none does anything else to it, the collection ends up empty.
type Drain {
  marker: Cell,           // It's true on the paths of this turn that have taken an item out.
  item: Value = Value(),  // This turn's.
  gives_members: Bool,    // Its items are the collection's own, or its keys.
  has_taken_instance: Bool = false,
}

// Whether an expression only names something, so that it can be worked out again.
fn is_path(expression: Expression) -> Bool {
  match expression {
    :variable(_) | :literal(_) => true
    :attribute(owner, _) => is_path(owner)
    :item(_, owner, index) => is_path(owner) and is_path(index)
    else => false
  }
}

// The x in `name(x)`.
fn argument_of(call: Expression, name: Str) -> Expression? {
  :call(_, :variable(callee), [argument]) = call else return none
  if callee.id == name { argument.value } else { none }
}

// What has to be empty for a test to be false, if it's a collection.
fn tested_collection(test: Expression) -> Expression? {
  match test {
    :operation(_, ">" | "!=", [size, :literal(:whole(0))])
      | :operation(_, ">=", [size, :literal(:whole(1))])
      | :operation(_, "<", [:literal(:whole(0)), size]) => argument_of(size, "len")
    :operation(_, "!=", [collection, :display(_, _, [])])
      | :operation(_, "not", [:call(_, :attribute(collection, "empty"), [])]) => collection
    else => argument_of(test, "len") else test
  }
}

// Call this where a `while` loop's test has become false. `mark` is from before its last turn.
fn Tracer.empty_tested(edit self, test: Expression, mark: Mark) {
  collection = tested_collection(test) else return
  if not is_path(collection) { return }
  changed = Set.of(@memory.writes_since(mark).keys().map(cell => cell.object))
  _ = @for_atoms(@evaluate(collection), (edit tracer, atom) => {
    if atom is :object(id) and changed.has(id) {
      if tracer.acts_as(id) is :container(_, _) { tracer.clear(id) }
      _ = tracer.queue_method(id, "<drain>", Arguments {})
    }

    Value()
  })
}

// The collection that a `for` takes a turn for each item of, and whether it has copied that first.
fn counted_collection(source: Expression) -> (Expression, Bool)? {
  if argument_of(source, "range") is some(size) {
    return ((try counted_collection(try argument_of(size, "len"))).0, true)
  }

  (inner, is_copy) = match source {
    :item(_, owner, :slice(bounds)) if bounds.all(each => each is :literal(:nothing)) =>
      (copy owner, true)
    :call(_, :attribute(owner, "copy" | "sprites"), []) => (copy owner, true)
    :call(_, :attribute(owner, "keys" | "values" | "items"), []) => (copy owner, false)
    :call(_, :variable(callee), [argument]) if callee.id is "list" | "tuple" | "sorted" =>
      (copy argument.value, true)
    :call(_, :variable(callee), [argument]) if callee.id is "reversed" | "enumerate" =>
      (copy argument.value, false)
    else => return if is_path(source) { (source, false) } else { none }
  }

  (collection, is_copied) = try counted_collection(inner)
  (collection, is_copy or is_copied)
}

fn gives_members(source: Expression) -> Bool {
  match source {
    :call(_, :variable(callee), [argument]) =>
      callee.id != "range" and gives_members(argument.value)
    :call(_, :attribute(owner, name), _) => name != "values" and gives_members(owner)
    :item(_, owner, _) => gives_members(owner)
    else => true
  }
}

// Returns the collection that a `for` may empty. A group of sprites is copied for any loop over it.
fn Tracer.begin_drain(edit self, source: Expression) -> Id? {
  (collection, is_copied) = try counted_collection(source)
  if not is_copied and @groups.is_empty() { return none }
  id = try only_object(@evaluate(collection))
  if @acts_as(id) is not :container(_, _) or not (is_copied or @variety(id).is_group()) {
    return none
  }

  @drains[id] = Drain {
    marker: attribute(@here().frame, "<taken from {id}>"),
    gives_members: gives_members(source),
  }

  id
}

// Follows a turn of a `for`, and gives up on its drain unless every path has taken an item out.
fn Tracer.turn_with(
  edit self,
  target: Expression,
  item: Value,
  body: [Statement],
  turn_count: Int,
  drained: Id?,
) {
  if drained is some(id) and edit @drains.get(id) is some(drain) {
    drain.item = item
    @memory.set(drain.marker, just(:absent))
  }

  @assign(target, item)
  @turn(body, turn_count)
  id = drained else return
  edit drain = @drains.get(id) else return
  if only_object(item) is some(taken) and @memory.kind(taken) is :instance(_) {
    drain.has_taken_instance = true
  }

  if not @is_live or @memory.get(drain.marker) != truth_value(true) { @drains.swap_remove(id) }
}

// Call this once a `for` has run out of items.
fn Tracer.end_drain(edit self, id: Id) {
  drain = @drains.swap_remove(id) else return
  if drain.item.is_empty() { return }
  if @variety(id).is_group() { _ = @call_pygame_method(id, "<kill all>", Arguments {}) }
  @clear(id)
}

// The collection with a drain that a method is sure to take an item from, or else to raise an
// error.
fn Tracer.drained_by(self, id: Id, name: Str, arguments: Arguments) -> Id? {
  for collection, drain in @drains {
    is_own_item = drain.gives_members and arguments.at(0) == drain.item
    is_sure = if @variety(collection).is_group() {
      name == "kill" and drain.item == just(:object(id))
    } else {
      id == collection and match name {
        "remove" | "popleft" | "popitem" => true
        "pop" => arguments.positional.size < 2 or is_own_item
        "discard" => is_own_item
        else => false
      }
    }

    if is_sure { return collection }
  }

  none
}

// Follows code that takes an item out of a collection. Any other write to that ends its drain.
fn Tracer.take_from<E>(edit self, id: Id?, follow: fn(edit Tracer) -> Value fails E) -> Value {
  collection = id else return follow(edit self)
  drain = @drains.swap_remove(collection) else return follow(edit self)
  result = follow(edit self)
  @memory.set(drain.marker, truth_value(true))
  @drains[collection] = drain
  result
}

// A method of what play left is one of the instances' that have had turns of their own, as in
// `for brick in bricks[:]: brick.destroy()`.
fn Tracer.take_as_instances_did(edit self, callee: Atom) {
  for _, drain in @drains {
    if drain.has_taken_instance and drain.item.has(callee) {
      @memory.set(drain.marker, truth_value(true))
    }
  }
}

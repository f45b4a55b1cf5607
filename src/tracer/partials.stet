// What `functools.partial` makes: a function, and some of its arguments.
part of tracer

fn Tracer.new_partial(edit self, path: Str, arguments: Arguments) -> Value {
  id = @allocate(:foreign, @derive_outside_call(:library(path), arguments))
  bound = arguments.positional.last_items(max(arguments.positional.size - 1, 0))
  @write(attribute(id, "<function>"), arguments.at(0))
  @write(attribute(id, "args"), @new_tuple(bound))
  @write(attribute(id, "keywords"), @new_dict(Arguments { keywords: arguments.keywords }))
  just(:object(id))
}

// Returns none if the object isn't a partial.
fn Tracer.call_partial(edit self, id: Id, more: Arguments) -> Value? {
  (function, arguments) = try @open_partial(id, more)
  @call(function, arguments)
}

// What a call of the object comes to, if it's a partial.
fn Tracer.open_partial(edit self, id: Id, more: Arguments) -> (Value, Arguments)? {
  var function = present(@memory.get(attribute(id, "<function>")))
  if function.is_empty() { return none }

  // Play merges the partials that one line makes, so one may seem to wrap itself.
  function.retain(
    atom => not (atom is :object(inner) and inner >= id and @memory.kind(inner) is :foreign)
  )
  var arguments = Arguments {
    positional: @items_of(@memory.get(attribute(id, "args"))).each + more.positional,
    spread: more.spread,
  }

  @spread_keywords(@memory.get(attribute(id, "keywords")), edit arguments)
  for label, value in more.keywords { arguments.keywords[label] = value }
  (function, arguments)
}

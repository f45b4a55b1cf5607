// What a library may call a handler with: things of its own, such as an event, and then any of the
// game's objects that came with the handler, as in `root.after(16, spawn, foes)`.
part of tracer

// These take the handler's arguments in one sequence, as in `Timer(1, spawn, [foes])`.
const sequence_takers = words("Timer enter enterabs start_new_thread")

// What a call gives a library to pass on. `later` has the arguments that follow the handler.
fn Tracer.handed_on(
  edit self,
  callee: Value,
  later: [Value],
  keywords: Map<Text, Value>,
) -> Arguments {
  takes_sequence = callee.any(atom => {
    atom is :library(name) | :member(_, name) and sequence_takers.has(last_part(name))
  })

  var handed = Arguments { positional: later, keywords }
  if takes_sequence and later is [first, ..] { handed.positional = @items_of(first).each }
  for label, value in keywords {
    match label {
      "args" | "argument" | "extraArgs" => handed.positional = @items_of(value).each
      "user_data" => handed.positional = [value]
      "kwargs" => @spread_keywords(value, edit handed)
      else => {}
    }
  }

  // Constants are more likely to be the library's own, as the key in `onkey(fire, "a")` is.
  if not handed.positional.any(value => @has_data(value)) { handed.positional.clear() }
  handed.keywords.retain((_, value) => @has_data(value))
  handed
}

fn Tracer.has_data(self, value: Value) -> Bool {
  values.objects(value).any(id => @memory.kind(id).is_data())
}

// The calls that a library may make of a handler.
fn Tracer.calls_of(self, handler: PendingCall, handed: Arguments) -> List<PendingCall> {
  function = @function(handler.code)
  var call = copy handler
  for parameter in function.parameters {
    value = handed.keywords.get(parameter.name) else continue
    _ = call.arguments.keywords.get_or_insert(parameter.name, value)
  }

  needed = function.parameters.count(each => {
    each.passing is :positional
      and each.default_span is none
      and not call.arguments.keywords.has(each.name)
  })

  room = max(needed - call.arguments.positional.size, 0)
  call.arguments.positional.append(List.filled(max(room - handed.positional.size, 0), unknown()))
  var fullest = copy call
  fullest.arguments.positional.extend(handed.positional)
  if function.parameters.all(each => each.default_span is none) { return [fullest] }

  // What would take a default's place may not be meant for the handler.
  call.arguments.positional.extend(handed.positional.first_items(room))
  if call == fullest { [call] } else { [call, fullest] }
}

// A library may pass something in place of a default. But a lambda's is there to keep a value, as
// in `lambda i=i: pick(i)`, and those of play and the restart are taken at their word.
fn Tracer.with_any_event(self, take handler: PendingCall) -> PendingCall {
  function = @function(handler.code)
  is_entry = handler.code == @entries.restart or @entries.plays.has(handler.code)
  has_room = handler.arguments.positional.size
    <= function.parameters.count(each => each.passing is :positional)
  if has_room and not is_entry and not function.name.ends_with("<lambda>") {
    handler.arguments.spread.add_all(unknown())
  }

  handler
}

// Play is also followed as it's named, where a parameter that only a binding fills isn't known. So
// the object that a binding gives is the one that goes on to the restart.
fn Tracer.as_bound(self, value: Value) -> Value {
  known = value.difference(unknown())
  if not @handlers.found.is_empty() and only_object(known) is not none { known } else { value }
}

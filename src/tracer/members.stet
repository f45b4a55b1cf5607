// Follows a call of a method whose code isn't the game's. Each kind of receiver that's known has a
// function, which returns none for a call that isn't its business. They're tried in this order.
part of tracer

fn Tracer.call_member(edit self, id: Id, name: Str, arguments: Arguments) -> Value {
  if @base_method(id, name, arguments) is some(result) { return result }
  if @generator_method(id, name) is some(result) { return result }
  if @call_pygame_method(id, name, arguments) is some(result) { return result }
  if @acts_as(id) is :container(_, _) and @container_method(id, name, arguments) is some(result) {
    return result
  }

  if @queue_method(id, name, arguments) is some(result) { return result }
  if @object_method(id, name, arguments) is some(result) { return result }
  @unknown_method(id, name, arguments)
}

// The constructor of a library's class that one of the game's is built on. A sprite's is pygame's.
fn Tracer.base_method(edit self, id: Id, name: Str, arguments: Arguments) -> Value? {
  if name != "__init__" { return none }
  :instance(class) = @memory.kind(id) else return none
  if @is_sprite(id) { return none }
  @initialize_base(id, class, arguments)
  none_value()
}

// This may advance the generator and still return none, to leave the result to another.
fn Tracer.generator_method(edit self, id: Id, name: Str) -> Value? {
  if not @generators.has(id) { return none }
  if name is "send" | "asend" | "__next__" | "__anext__" {
    return @change(just(:object(id)), "next", Value())
  }

  if name == "__enter__" or @is_playing() { _ = @advance(id) }
  none
}

// These make an object, or change its attributes through its `__dict__`.
fn Tracer.object_method(edit self, id: Id, name: Str, arguments: Arguments) -> Value? {
  match name {
    "__new__" => @blank_instance(arguments.at(0))
    "_replace" => @changed_copy(just(:object(id)), arguments)
    "__dict__.update" => {
      entries = only_object(@new_dict(arguments)) else panic("a new dictionary is one object")
      for key in @memory.keys(entries) {
        if key is :item(label) {
          @set_named(just(:object(id)), just(label), @memory.at(entries, key))
        }
      }

      none_value()
    }
    "__dict__.pop" if only_literal(arguments.at(0)) is some(:text(field)) =>
      @take_attribute(id, field).union(arguments.at(1))
    "__dict__.clear" => {
      for key in @memory.keys(id) {
        if key is :attribute(field) { _ = @take_attribute(id, field) }
      }

      none_value()
    }
    else => none
  }
}

// Removes an object's own attribute, and returns what it held.
fn Tracer.take_attribute(edit self, id: Id, name: Str) -> Value {
  taken = present(@memory.get(attribute(id, name)))
  @write(attribute(id, name), just(:absent))
  taken
}

// Any other method is judged by the last part of its name.
fn Tracer.unknown_method(edit self, id: Id, name: Str, arguments: Arguments) -> Value {
  method = last_part(name)
  owner = just(:object(id))
  if method == "cache_clear" and @memory.is_set(cache_of(id)) { @empty_cache(id) }
  if @is_changing_method(id, method, arguments) {
    return @change(owner, method, values.either(arguments.all()))
  }

  match method {
    "copy" if @memory.kind(id) is :foreign => @shallow_copy(id)
    "shuffle" | "choice" | "choices" | "sample" if @memory.kind(id) is :foreign =>
      @call_library("random.{method}", arguments)
    "get" | "values" | "items" | "__enter__" => @part_of(:object(id))
    else => @new_foreign(@derive_call(name, [owner] + arguments.with_labels()), arguments)
  }
}

fn Tracer.is_changing_method(self, id: Id, method: Str, arguments: Arguments) -> Bool {
  changing_methods.has(method)
    or method.ends_with("_ip")
    or @changes_loaded(id, method)
    or (method == "update" and not arguments.all().is_empty() and @memory.kind(id) is :foreign)
}

// A function with `functools.cache` gives out the same object again, with whatever play did to it.
part of tracer

fn cache_of(function: Id) -> Cell { attribute(function, "<cache>") }

fn Tracer.empty_cache(edit self, function: Id) {
  if not @is_playing() { @write(cache_of(function), @new_dict(Arguments {})) }
}

// Play's arguments aren't worked out, so it may get any earlier result. Its own aren't kept.
fn Tracer.call_cached(edit self, id: Id, code: Code, arguments: Arguments) -> Value {
  cache = only_object(@memory.get(cache_of(id))) else return @call_function(id, code, arguments)
  if @is_playing() {
    return @call_function(id, code, arguments).union(@contents(cache).any())
  }

  parts = arguments.with_labels().map(value => "{@describe(value)} {values.objects(value)}")
  cell = Cell { object: cache, key: :item(:literal(:text(parts.join(", ")))) }
  earlier = @memory.get(cell)
  if not earlier.has(:absent) { return earlier }
  result = @call_function(id, code, arguments).union(present(earlier))
  @write(cell, result)
  result
}

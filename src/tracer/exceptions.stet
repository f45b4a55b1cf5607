// An exception carries the game's objects to a handler, which may be given any that's been raised
// and is of its class.
part of tracer

fn is_exception_name(path: Str) -> Bool {
  ["Error", "Exception", "Warning", "StopIteration"].any(ending => path.ends_with(ending))
}

fn Tracer.is_exception_class(self, class: Id) -> Bool {
  @library_bases(class).any(is_exception_name)
}

fn Tracer.set_args(edit self, exception: Id, arguments: Arguments) {
  @write(attribute(exception, "args"), @new_tuple(arguments.all()))
}

fn Tracer.new_library_exception(edit self, path: Str, arguments: Arguments) -> Value {
  made = @new_foreign(@derive_outside_call(:library(path), arguments), arguments)
  for id in values.objects(made) { @set_args(id, arguments) }
  made
}

// Raising a class raises a new instance of it.
fn Tracer.raise(edit self, thrown: Value) {
  for id in values.objects(thrown) {
    made = if @memory.kind(id) is :class(_) {
      @construct(id, Arguments {})
    } else {
      just(:object(id))
    }

    if not @raised.has_all(made) and @is_playing() { @round.pass.has_grown = true }
    @raised.add_all(made)
  }
}

// `wanted` is a class or a tuple of them. There's no telling what one of a library's may catch.
fn Tracer.caught(self, wanted: Value) -> Value {
  classes = if @first_container(wanted) is some(id) { @contents(id).any() } else { copy wanted }
  if not classes.all(atom => @is_game_code(atom)) { return @raised }
  @raised.filter(atom => {
    atom is :object(id)
      and @memory.kind(id) is :instance(class)
      and @lineage(class).any(each => classes.has(:object(each)))
  })
}

// What `except*` gives: a group that was raised, or a new one around what was.
fn Tracer.caught_group(edit self) -> Value {
  raised = copy @raised
  raised.union(@new_foreign(unknown(), Arguments { positional: [@new_tuple([copy raised])] }))
}

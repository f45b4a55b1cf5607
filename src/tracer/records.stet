// The records that Python's library makes: namespaces, named tuples and changed copies.
part of tracer

// Returns none if the function doesn't make one, or a class of them.
fn Tracer.call_for_record(edit self, path: Str, arguments: Arguments) -> Value? {
  match path {
    "types.SimpleNamespace" => {
      made = @new_record(:library(path), [], arguments)
      @namespaces.extend(values.objects(made))
      made
    }
    "dataclasses.replace" => @changed_copy(arguments.at(0), arguments)
    "collections.namedtuple" => {
      class = @allocate(:foreign, @derive_outside_call(:library(path), arguments))
      names = @spelled_names(arguments.at(1)).join(" ")
      @write(attribute(class, "<fields>"), text_value(names))
      just(:object(class))
    }
    else => none
  }
}

// The object's entry or field of that name, if it has one.
fn Tracer.field_named(self, id: Id, name: Str) -> Cell? {
  entry = Cell { object: id, key: :item(:literal(:text(name))) }
  if @memory.may_be_set(entry) { return entry }
  field = attribute(id, name)
  if @memory.kind(id) is :instance(_) | :foreign and @memory.may_be_set(field) {
    field
  } else {
    none
  }
}

// A named tuple's fields are given in one string, or in a list of them.
fn Tracer.spelled_names(edit self, names: Value) -> List<Text> {
  parts = if only_literal(names) is none { @items_of(names).each } else { [copy names] }
  parts.flat_map(part => {
    some(:text(text)) = only_literal(part) else return List<Text>()
    text.replace(",", " ").words().map(word => copy word)
  })
}

// Returns none if the object isn't a class that `namedtuple` made.
fn Tracer.construct_named_tuple(edit self, class: Id, arguments: Arguments) -> Value? {
  some(:text(names)) =
    only_literal(present(@memory.get(attribute(class, "<fields>")))) else return none
  @new_record(:object(class), names.words().map(word => copy word), arguments)
}

// The fields that are named in `positions` are its items too.
fn Tracer.new_record(edit self, class: Atom, positions: [Text], arguments: Arguments) -> Value {
  id = @allocate(:foreign, @derive_outside_call(class, arguments))
  for at, name in positions {
    value = arguments.positional.get(at) else arguments.keywords.get(name) else arguments.spread
    if value.is_empty() { continue }
    @write(attribute(id, name), value)
    @write(Cell { object: id, key: index_key(at) }, value)
  }

  for name, value in arguments.keywords { @write(attribute(id, name), value) }
  just(:object(id))
}

// Follows `replace(record, name=value)`, or a named tuple's `_replace`.
fn Tracer.changed_copy(edit self, record: Value, changes: Arguments) -> Value {
  @for_atoms(record, (edit tracer, atom) => {
    :object(id) = atom else return tracer.derive_call("replace", [just(atom)] + changes.all())
    twin = only_object(tracer.shallow_copy(id)) else panic("a copy is one object")
    fields = tracer.memory.keys(id).filter(key => key is :attribute(_))
    for name, value in changes.keywords {
      tracer.write(attribute(twin, name), value)
      item = Cell { object: twin, key: index_key(fields.find(:attribute(name)) else continue) }
      if not tracer.memory.get(item).has(:absent) { tracer.write(item, value) }
    }

    if tracer.memory.kind(id) is :foreign {
      tracer.reshape(twin, "replace", Arguments { keywords: changes.keywords }.with_labels())
    }

    just(:object(twin))
  })
}

part of tracer

table operator_method(operator: Str) -> Str? {
  "+"  => "add"
  "-"  => "sub"
  "*"  => "mul"
  "/"  => "truediv"
  "//" => "floordiv"
  else => none
}

fn Tracer.define_class(edit self, code: Code, bases: [Value]) -> Value {
  id = @allocate(:class(code), whole(0))
  @write(Cell { object: id, key: :parent }, just(:object(@here().frame)))
  @write(Cell { object: id, key: :bases }, values.either(bases))
  @note_base(id)
  syntax = @syntax(code.source)
  body = Activation { source: code.source, module: @here().module, frame: id, returns: @exits() }
  _ = @run_body(body, syntax.functions[code.index].body)
  @note_cached_properties(id)
  @make_members(id, syntax.functions[code.index].name)
  just(:object(id))
}

// The class and those above it, in the order that Python searches them in all but rare cases.
pub fn Tracer.lineage(self, class: Id) -> List<Id> {
  var classes: List<Id> = [class]

  // A base is older than its class, which also keeps this from going in circles.
  for base in values.objects(@memory.at(class, :bases)) {
    if base >= class or @memory.kind(base) is not :class(_) { continue }
    above = @lineage(base)
    classes.retain(each => not above.has(each))
    classes.append(above)
  }

  classes
}

fn Tracer.library_bases(self, class: Id) -> List<Text> {
  @lineage(class).flat_map(each => @memory.at(each, :bases).filter_map(base => {
    if base is :library(path) and path != "object" { copy path } else { none }
  }))
}

// Whether Python refuses to assign the object's attributes, as it does a frozen dataclass's.
pub fn Tracer.is_frozen(self, id: Id) -> Bool {
  @memory.kind(id) is :instance(class) and not @inherited(@lineage(class), "<frozen>").is_empty()
}

// Looks in each class until one is sure to have the attribute.
pub fn Tracer.inherited(self, classes: [Id], name: Str) -> Value {
  var found = Value()
  for class in classes {
    value = @memory.get(attribute(class, name))
    found.add_all(present(value))
    if not value.has(:absent) { break }
  }

  found
}

fn Tracer.look_up(edit self, classes: [Id], name: Str, receiver: Id) -> Value {
  for class in classes { _ = @read(attribute(class, name)) }
  @for_atoms(@inherited(classes, name), (edit tracer, atom) => tracer.bind(atom, receiver))
}

// Returns what a class's attribute is when it's reached through an instance, or through a class.
fn Tracer.bind(edit self, found: Atom, receiver: Id) -> Value {
  :object(function) = found else return just(found)
  :function(code) = @memory.kind(function) else return just(@as_seen(function))
  match (@function(code).role, @memory.kind(receiver)) {
    (:class_method, :instance(class)) => just(:method(function, class))
    (:class_method, _) | (:plain, :instance(_)) => just(:method(function, receiver))
    (:getter | :cached_getter, :instance(_)) =>
      @call(just(:method(function, receiver)), Arguments {})
    else => just(found)
  }
}

fn Tracer.object_attribute(edit self, id: Id, name: Str) -> Value {
  if @get_computed(id, name) is some(coordinates) { return coordinates }
  if @read_cached(id, name) is some(result) { return result }
  own = @read(attribute(id, name))
  kind = @memory.kind(id)
  if not own.has(:absent) and kind is not :class(_) { return own }
  var receiver = id
  found = match kind {
    :class(_) if name == "__members__" and @members_of(id) is some(members) =>
      @members_by_name(members)
    :class(_) => @look_up(@lineage(id), name, id)
    :instance(class) if name == "__class__" => just(:object(class))
    :instance(class) => present(own).union(@look_up(@lineage(class), name, id))
    :super_proxy(class, instance) => {
      receiver = instance
      classes =
        @lineage(if @memory.kind(instance) is :instance(own_class) { own_class } else { instance })
      at = classes.find(class) else return Value()
      @look_up(classes[at + 1..], name, instance)
    }
    else => present(own)
  }

  if not found.is_empty() { return found }
  if name is "__cause__" | "__context__" and not @raised.is_empty() { return @raised }
  if not name.starts_with("__")
      and @call_special(:object(id), "__getattr__", [text_value(name)]) is some(supplied) {
    return supplied
  }

  // A module may have got the name from a library, by `import *`.
  if kind is :module(_) and name != "__dict__" {
    just(:library(name))
  } else {
    just(:member(receiver, name))
  }
}

fn Tracer.set_attribute_of(edit self, owner: Atom, name: Str, value: Value) {
  @note_assigned_handler(owner, name, value)
  match owner {
    :object(id) => if not @set_computed(id, name, value)
        and @call_special(owner, "<setter>{name}", [value]) is none {
      @write(attribute(id, name), value)
    }
    :member(id, part) if part.starts_with("[]") => @reshape(id, "set", [value])
    :member(id, part) => @write(attribute(id, "{part}.{name}"), value)
    else => {}
  }
}

// Calls a method such as __getitem__, if the receiver is an instance whose class has it.
fn Tracer.call_special(edit self, receiver: Atom, name: Str, take operands: List<Value>) -> Value? {
  :object(id) = receiver else return none
  :instance(class) = @memory.kind(id) else return none
  method = @look_up(@lineage(class), name, id)
  if method.is_empty() { none } else { @call(method, Arguments { positional: operands }) }
}

// Calls __add__, or with the prefix "i" __iadd__, or the like for another operator.
fn Tracer.call_operator(edit self, left: Atom, prefix: Str, operator: Str, right: Value) -> Value? {
  @call_special(left, "__{prefix}{try operator_method(operator)}__", [right])
}

fn Tracer.construct(edit self, class: Id, arguments: Arguments) -> Value {
  if @members_of(class) is some(members) { return @picked(members, arguments.at(0)) }
  maker = @inherited(@lineage(class), "__new__")
  if not maker.is_empty() {
    made = @call(maker, arguments.after(just(:object(class))))
    instances = made.filter(atom => atom is :object(each) and @memory.kind(each) is :instance(_))
    if not instances.is_empty() { _ = @call(@get_attribute(instances, "__init__"), arguments) }
    return made
  }

  id = @allocate(:instance(class), whole(0))
  if @is_exception_class(class) { @set_args(id, arguments) }
  _ = @call(@object_attribute(id, "__init__"), arguments)
  if @is_playing() { @with_stand_in(id, class, arguments) } else { just(:object(id)) }
}

// Follows `object.__new__(class)`.
fn Tracer.blank_instance(edit self, classes: Value) -> Value {
  var made = Value()
  for class in values.objects(classes) {
    if @memory.kind(class) is :class(_) { made.put(:object(@allocate(:instance(class), whole(0)))) }
  }

  made
}

// Follows `super(class, receiver)`.
fn Tracer.super_of(edit self, classes: Value, receivers: Value) -> Value {
  var proxies = Value()
  for class in values.objects(classes) {
    for receiver in values.objects(receivers) {
      proxies.put(:object(@allocate(:super_proxy(class, receiver), whole(0))))
    }
  }

  proxies
}

fn Tracer.has_operator(self, left: Atom, operator: Str) -> Bool {
  left is :object(id)
    and @memory.kind(id) is :instance(class)
    and operator_method(operator) is some(name)
    and not @inherited(@lineage(class), "__{name}__").is_empty()
}

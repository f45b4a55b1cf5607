// The game's code sees an enum's member as a constant, which is known by its name. But its value
// and its fields are state, so its class holds an instance that has those, with that name for a
// shape.
part of tracer

type Enums { classes: Set<Id> = Set(), members: Map<Text, Id> = Map() }

// Call this when the body of a class has run. The members are its items too.
fn Tracer.make_members(edit self, class: Id, class_name: Str) {
  if not @library_bases(class).any(base => base.ends_with("Enum") or base.ends_with("Flag")) {
    return
  }

  var count = 0
  for key in @memory.keys(class) {
    :attribute(name) = key else continue
    value = @memory.at(class, key)
    if is_made_up(name) or value.any(atom => @is_game_code(atom)) { continue }
    path = "{class_name}.{name}"
    if @is_playing() or (name.starts_with("_") and name.ends_with("_")) {
      @write(attribute(class, name), just(:library(path)))
      continue
    }

    // This stays out of the history, where the line that gave the value is wanted.
    member = @allocate(:instance(class), just(:library(path)))
    @memory.set(attribute(class, name), just(:object(member)))
    @write(Cell { object: class, key: index_key(count) }, just(:library(path)))
    count += 1
    @enums.classes.add(class)
    @enums.members[path] = member
    @set_up_member(member, class, value)
  }
}

fn Tracer.set_up_member(edit self, member: Id, class: Id, value: Value) {
  if @can_change(value) { @write(attribute(member, "value"), value) }
  if @inherited(@lineage(class), "__init__").is_empty() { return }
  is_tuple = only_object(value) is some(id) and @memory.kind(id) is :container(:tuple, _)
  _ = @call_special(
    :object(member),
    "__init__",
    if is_tuple { @items_of(value).each } else { [value] },
  )
}

fn Tracer.can_change(self, value: Value) -> Bool {
  @reachable(values.objects(value)).any(id => match @memory.kind(id) {
    :container(:tuple, _) | :container(_, :frozen_set | :range) => false
    :foreign => not @describe_atom(:object(id)).ends_with("auto()")
    else => @memory.kind(id).is_data()
  })
}

fn Tracer.member_named(self, atom: Atom) -> Id? {
  :library(path) = atom else return none
  copy @enums.members.get(path)
}

fn Tracer.is_member(self, atom: Atom) -> Bool { @member_named(atom) is not none }

// An object as the game's code sees it.
fn Tracer.as_seen(self, id: Id) -> Atom {
  if @memory.kind(id) is :instance(class)
      and @enums.classes.has(class)
      and only_atom(@memory.get(shape_of(id))) is some(:library(path)) {
    :library(path)
  } else {
    :object(id)
  }
}

// Returns none unless the owner is a member, and the attribute is state or the game's own code.
fn Tracer.attribute_of_member(edit self, owner: Atom, spelled: Str) -> Value? {
  id = try @member_named(owner)
  :instance(class) = @memory.kind(id) else panic("a member is an instance")
  name = if spelled == "_value_" { "value" } else { spelled }
  found = present(@memory.get(attribute(id, name))).union(@inherited(@lineage(class), name))
  if found.is_empty() { none } else { @object_attribute(id, name) }
}

// Returns none unless the class is an enum.
fn Tracer.members_of(self, class: Id) -> Items? {
  if @enums.classes.has(class) { Items { each: @contents(class).each } } else { none }
}

fn Tracer.members_by_name(edit self, members: Items) -> Value {
  keywords = Map.of(members.each, member => (copy last_part(@describe(member)), copy member))
  @new_dict(Arguments { keywords })
}

pub fn Tracer.is_members_value(self, cell: Cell) -> Bool {
  cell.key is :attribute("value") and @as_seen(cell.object) is :library(_)
}

// Whether Python refuses to assign the cell.
pub fn Tracer.is_read_only(self, cell: Cell) -> Bool {
  @is_frozen(cell.object)
    or @is_members_value(cell)
    or (cell.key is :attribute(name)
      and @memory.kind(cell.object) is :class(code)
      and @enums.members.has("{@function(code).name}.{name}"))
}

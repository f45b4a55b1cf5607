part of tracer

// A longer list is only known by how it's made.
const longest_exact_list = 40_000

// What a loop over something would see.
pub data Items {
  each: List<Value>,

  // None if those are just the items, in order. Otherwise they're what the items may be, and this
  // says what their number and order depend on.
  shape: Value? = none,
}

pub fn Items.any(self) -> Value {
  var value = values.either(@each)
  if @shape is some(shape) and first_stale(shape) is some(change) { value.put(:stale(change)) }
  value
}

fn index_key(at: Int) -> Key { :item(:literal(:whole(at))) }

fn shape_of(id: Id) -> Cell { Cell { object: id, key: :shape } }

// The key that an atom stands for in a dictionary, if it's always the same one.
fn constant_key(atom: Atom) -> Key? {
  if atom is :literal(_) | :library(_) { :item(atom) } else { none }
}

// A set is kept as a dictionary whose values are its keys.
pub fn Tracer.is_keyed(self, id: Id) -> Bool { @acts_as(id) is :container(:dict | :set, _) }

fn Tracer.exact_size(self, id: Id) -> Int? {
  if @acts_as(id) is :container(:list | :tuple, _) {
    only_whole(@memory.get(shape_of(id)))
  } else {
    none
  }
}

fn Tracer.new_container(
  edit self,
  container: Container,
  items: Items,
  variety: Variety = :plain,
  setting: Value = Value(),
) -> Value {
  size = if container is :list | :tuple {
    items.shape else whole(items.each.size)
  } else {
    whole(0)
  }

  id = @allocate(:container(container, variety), size)
  @set_up(id, setting)
  @fill(id, items)
  @drop_overflow(id)
  just(:object(id))
}

fn Tracer.new_tuple(edit self, take each: List<Value>) -> Value {
  @new_container(:tuple, Items { each })
}

// Puts the items in an empty container.
fn Tracer.fill(edit self, id: Id, items: Items) {
  if @is_keyed(id) {
    for item in items.each { @set_entry(id, item, item) }
    if items.shape is some(shape) { @reshape(id, "fill", [shape]) }
    return
  }

  // In play, a list may be made from its own items again and again, and mustn't grow each time.
  if @is_playing() and items.shape is not none {
    @write(Cell { object: id, key: :others }, items.any())
  } else {
    for at, item in items.each { @write(Cell { object: id, key: index_key(at) }, item) }
  }

  @write(shape_of(id), items.shape else whole(items.each.size))
}

fn Tracer.clear(edit self, id: Id) {
  for key in @memory.keys(id) {
    if key is :item(_) | :others | :other_keys { @write(Cell { object: id, key }, just(:absent)) }
  }

  @write(shape_of(id), whole(0))
}

fn Tracer.refill(edit self, id: Id, items: Items) {
  @clear(id)
  @fill(id, items)
}

// Records a change whose effect on the number or the order of an object's items isn't known.
fn Tracer.reshape(edit self, id: Id, how: Str, operands: [Value]) {
  before = if @exact_size(id) is none {
    @memory.get(shape_of(id))
  } else {
    @order_of(@contents(id))
  }

  @write(shape_of(id), @derive_call(how, [before] + operands))
}

// What the number and the order of some items depend on. Once they're in an unknown order, only
// this tells [1, 2] from [2, 1].
fn Tracer.order_of(self, items: Items) -> Value {
  if items.shape is some(shape) { return shape }
  if @is_playing() { return unknown() }
  just(values.term(items.each.map(item => @describe(item)).join(", ")))
}

// A write that may or may not reach this cell.
fn Tracer.write_maybe(edit self, cell: Cell, value: Value) {
  is_added = cell.key is :others | :other_keys
    and not @is_playing()
    and @memory.may_be_set(cell)
    and @memory.can_add(cell, value)
    and not value.has(:absent)
  if is_added { return @write(cell, value, is_added) }
  before = if cell.key is :item(_) { @memory.get(cell) } else { present(@memory.get(cell)) }
  @write(cell, values.either([before, value]))
}

// A sequence's items, or a dictionary's values.
pub fn Tracer.contents(self, id: Id) -> Items {
  if @exact_size(id) is some(size) {
    return Items { each: List.filled_by(size, at => @memory.at(id, index_key(at))) }
  }

  var each = List<Value>(), shape = @memory.get(shape_of(id))
  var is_exact = @is_keyed(id) and shape == whole(0)
  for key in @memory.keys(id) {
    if key is not :item(_) | :others { continue }
    value = @memory.at(id, key)
    if value.has(:absent) {
      is_exact = false
      if first_stale(value) is some(change) { shape.put(:stale(change)) }
    }

    each.push(present(value))
  }

  if is_exact { return Items { each } }
  Items {
    each,
    shape: if only_atom(shape) is some(:term(_)) { shape } else { @derive_call("size", [shape]) },
  }
}

// A dictionary's keys, in the order of its `contents`.
pub fn Tracer.keys_of(self, id: Id) -> Items {
  each = @memory.keys(id).filter_map(key => match key {
    :item(atom) => just(atom)
    :others => present(@memory.at(id, :other_keys))
    else => none
  })

  Items { each, shape: @contents(id).shape }
}

fn Tracer.items_of(edit self, value: Value) -> Items {
  if only_atom(value) is some(atom) { return @items_of_atom(atom) }
  var each = List<Value>(), shapes = List<Value>()
  for atom in value {
    items = @items_of_atom(atom)
    shapes.push(items.shape else whole(items.each.size))
    each.append(items.each)
  }

  Items { each, shape: @derive_call("either", shapes) }
}

fn Tracer.items_of_atom(edit self, atom: Atom) -> Items {
  if atom is :object(_) { @look_at(just(atom)) }
  match atom {
    :literal(:text(text)) => Items { each: text.char_list().map(char => text_value("{char}")) }
    :object(id) if @is_keyed(id) => @keys_of(id)
    :object(id) if @acts_as(id) is :container(_, _) => @advance(id)
    :object(id) if @members_of(id) is some(members) => members
    else => {
      if @call_special(atom, "__iter__", []) is some(iterator)
          and @first_container(iterator) is not none {
        return @items_of(
          iterator.filter(each => each is :object(id) and @memory.kind(id) is :container(_, _))
        )
      }

      item = @lent_items(atom).union(@part_of(atom))
      Items { each: [item], shape: @derive_call("size", [just(atom)]) }
    }
  }
}

fn text_value(text: Str) -> Value { just(:literal(:text(text))) }

// Any item of something that isn't one of the game's own containers.
fn Tracer.part_of(self, atom: Atom) -> Value {
  match atom {
    :object(id) => @contents(id).any().union(just(:member(id, "[]")))
    :member(id, _) => @part_of(:object(id))
    :literal(:nothing) | :absent => Value()
    else => @derive_call("item", [just(atom)])
  }
}

fn Tracer.concatenate(self, parts: [Items]) -> Items {
  each = parts.flat_map(part => copy part.each)
  if parts.all(part => part.shape is none) { return Items { each } }
  shapes = parts
    .filter(part => part.shape is not none or not part.each.is_empty())
    .map(part => part.shape else whole(part.each.size))
  Items { each, shape: if shapes.size == 1 { copy shapes[0] } else { @derive_call("sum", shapes) } }
}

fn Tracer.evaluate_items(edit self, elements: [Expression]) -> Items {
  var parts = List<Items>()
  for element in elements {
    if element is :starred(inner) {
      parts.push(@items_of(@evaluate(inner)))
    } else {
      parts.push(Items { each: [@evaluate(element)] })
    }
  }

  @concatenate(parts)
}

// The cell that an index is sure to name.
fn Tracer.exact_cell(self, id: Id, index: Value) -> Cell? {
  if @is_keyed(id) {
    return Cell { object: id, key: try constant_key(try only_atom(index)) }
  }

  size = try @exact_size(id)
  at = try only_whole(index)
  if -size <= at < size { Cell { object: id, key: index_key(at.floor_mod(size)) } } else { none }
}

fn Tracer.get_item(edit self, owner: Value, index: Value) -> Value {
  item = @for_atoms(usable(owner), (edit tracer, atom) => tracer.item_of(atom, index))
  @look_at_item(owner, index, item)
  item
}

fn Tracer.item_of(edit self, owner: Atom, index: Value) -> Value {
  @call_special(owner, "__getitem__", [index]) else @own_item_of(owner, index)
}

fn Tracer.own_item_of(edit self, owner: Atom, index: Value) -> Value {
  if owner is :member(id, "__dict__") { return @get_named(just(:object(id)), index) }
  :object(id) = owner else {
    items = @items_of_atom(owner)
    if items.shape is none and only_whole(index) is some(at) and items.each.get(at) is some(char) {
      return char
    }

    return @picked(items, index)
  }

  if @enums.classes.has(id) and only_literal(index) is some(:text(name)) {
    return @object_attribute(id, name)
  }

  if @acts_as(id) is not :container(_, _) { return @picked(@items_of_atom(owner), index) }
  @supply_default(id, index)
  @entry(id, index)
}

fn Tracer.entry(edit self, id: Id, index: Value) -> Value {
  cell = @exact_cell(id, index) else {
    if @is_keyed(id) { @note_browsed(just(:object(id))) }
    return @picked(@contents(id), index)
  }

  present(@read(cell).union(@memory.at(id, :others)))
}

// One of the items. The term keeps a write to it from counting as a write to all of them.
fn Tracer.picked(self, items: Items, how: Value) -> Value {
  items.any().union(@derive_call("pick", [how]))
}

fn Tracer.set_item(edit self, owner: Value, index: Value, value: Value) {
  if value.has(:absent) { @look_at(owner) } else { @note_addition(owner) }
  _ = @for_atoms(usable(owner), (edit tracer, atom) => {
    tracer.set_item_of(atom, index, value)
    Value()
  })
}

fn Tracer.set_item_of(edit self, owner: Atom, index: Value, value: Value) {
  if @call_special(owner, "__setitem__", [index, value]) is none {
    if values.referent(owner) is some(id) and only_literal(index) is some(:text(name)) {
      @note_assigned_handler(:member(id, "__setitem__"), name, value)
    }

    drained: Id? = if owner is :object(id) and value.has(:absent) { id } else { none }
    _ = @take_from(drained, (edit tracer) => {
      tracer.set_own_item_of(owner, index, value)
      Value()
    })
  }
}

fn Tracer.set_own_item_of(edit self, owner: Atom, index: Value, value: Value) {
  if owner is :member(id, "__dict__") { return @set_named(just(:object(id)), index, value) }
  (:object(id) | :member(id, _)) = owner else return
  if @is_keyed(id) { return @set_entry(id, index, value) }
  if @has_position(id) { return @set_number(id, index, value) }
  if value.has(:absent) { return @remove_at(id, index) }
  if @exact_cell(id, index) is some(cell) { return @write(cell, value) }
  @write_any_item(id, index, value)
  if @exact_size(id) is none { @write_maybe(Cell { object: id, key: :others }, value) }
  if @acts_as(id) is not :container(_, _) { @reshape(id, "set", [index]) }
}

fn Tracer.write_any_item(edit self, id: Id, index: Value, value: Value) {
  written = if first_stale(index) is some(change) {
    copy value.union(just(:stale(change)))
  } else {
    copy value
  }

  for key in @memory.keys(id) {
    if key is :item(_) | :others { @write_maybe(Cell { object: id, key }, written) }
  }
}

fn Tracer.set_entry(edit self, id: Id, key: Value, value: Value) {
  if @exact_cell(id, key) is some(cell) { return @write(cell, value) }
  constants = key.filter_map(constant_key)
  for constant in constants { @write_maybe(Cell { object: id, key: constant }, value) }
  if constants.size == key.size and not key.is_empty() { return }

  if key.any(atom => atom is not :object(_)) { @write_any_item(id, key, value) }
  @reshape(id, "set", [key])
  if value.has(:absent) { return }
  @write_maybe(Cell { object: id, key: :others }, value)
  @write_maybe(Cell { object: id, key: :other_keys }, key)
}

fn Tracer.remove_at(edit self, id: Id, index: Value) {
  some(Cell { key: :item(:literal(:whole(at))), .. }) =
    @exact_cell(id, index) else return @reshape(id, "remove", [index])

  var items = @contents(id)
  items.each.remove(at)
  @refill(id, items)
}

// Leaves out what would make Python raise an error, such as the None in `None or Player`.
fn usable(owner: Value) -> Value {
  owner.filter(atom => atom is not :literal(:nothing) | :absent)
}

// Follows `a, b = value`.
fn Tracer.unpack(edit self, targets: [Expression], value: Value) {
  var parts = List.filled(targets.size, Value())
  has_star = targets.any(target => target is :starred(_))
  for atom in value {
    items = @items_of_atom(atom)
    is_lined_up = not has_star and items.shape is none and items.each.size == targets.size
    for at, edit part in parts {
      part.add_all(if is_lined_up { copy items.each[at] } else { @picked(items, whole(at)) })
    }
  }

  for at, target in targets {
    if target is :starred(rest) {
      @assign(rest, @new_container(:list, Items {
        each: [parts[at]],
        shape: @derive_call("rest", [copy value]),
      }))
    } else {
      @assign(target, parts[at])
    }
  }
}

fn Tracer.size_of(self, id: Id) -> Int? {
  if not @is_keyed(id) { return @exact_size(id) }
  items = @contents(id)
  if items.shape is none { items.each.size } else { none }
}

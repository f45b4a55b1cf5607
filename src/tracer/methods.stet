// The methods, slices and operators of Python's containers.
part of tracer

fn Arguments.at(self, position: Size) -> Value { @positional.get(position) else Value() }

// Returns none if the container has no such method.
fn Tracer.container_method(edit self, id: Id, name: Str, arguments: Arguments) -> Value? {
  first = arguments.at(0)
  match name {
    "clear" => @clear(id)
    "copy" => return @shallow_copy(id)
    "__getitem__" => return @own_item_of(:object(id), first)
    "__setitem__" => @set_own_item_of(:object(id), first, arguments.at(1))
    else => {
      return if @is_keyed(id) {
        @keyed_method(id, name, arguments)
      } else {
        @list_method(id, name, arguments)
      }
    }
  }

  none_value()
}

fn Tracer.list_method(edit self, id: Id, name: Str, arguments: Arguments) -> Value? {
  first = arguments.at(0)
  match name {
    "append" => @extend(id, Items { each: [first] })
    "extend" => @extend(id, @items_of(first))
    "appendleft" => @insert(id, whole(0), first)
    "insert" => @insert(id, first, arguments.at(1))
    "pop" | "popleft" => {
      index = if first.is_empty() {
        whole(if name == "pop" { -1 } else { 0 })
      } else {
        copy first
      }

      taken = @own_item_of(:object(id), index)
      @remove_at(id, index)
      return taken
    }
    "remove" => @remove_at(id, @index_of(id, first))
    "sort" | "reverse" | "rotate" => @reshape(id, name, arguments.with_labels())
    else => return none
  }

  @drop_overflow(id, keeps_first: name == "appendleft")
  none_value()
}

fn Tracer.keyed_method(edit self, id: Id, name: Str, arguments: Arguments) -> Value? {
  first = arguments.at(0)
  match name {
    "add" => @set_entry(id, first, first)
    "discard" | "remove" => @set_entry(id, first, just(:absent))
    "update" => @update_entries(id, arguments)
    "keys" => return @new_container(:list, @keys_of(id), :view)
    "values" => return @new_container(:list, @contents(id), :view)
    "items" => return @new_container(:list, @zip([@keys_of(id), @contents(id)]), :view)
    "get" | "pop" | "setdefault" => {
      fallback = arguments.positional.get(1) else none_value()
      found = @entry(id, first)
      is_there = @exact_cell(id, first) is some(cell) and not @memory.get(cell).has(:absent)
      result = if is_there { found } else { found.union(fallback) }
      if name == "pop" { @set_entry(id, first, just(:absent)) }
      if name == "setdefault" and not is_there { @set_entry(id, first, result) }
      return result
    }
    "popitem" => {
      pair = [@keys_of(id), @contents(id)].map(items => @picked(items, text_value(name)))
      @reshape(id, name, arguments.all())
      return @new_tuple(pair)
    }
    "union" | "intersection" | "difference" | "symmetric_difference" => {
      sets = [just(:object(id))] + arguments.all()
      var each = List<Value>()
      for set in sets { each.append(@items_of(set).each) }
      return @new_like(id, Items { each, shape: @derive_call(name, sets) })
    }
    "subtract" | "move_to_end" => @reshape(id, name, arguments.all())
    else => if name.ends_with("_update") {
      @reshape(id, name, arguments.all())
    } else {
      return none
    }
  }

  none_value()
}

fn Tracer.extend(edit self, id: Id, items: Items) {
  if @exact_size(id) is some(size) and size + items.each.size <= longest_exact_list {
    if size == 0 { return @fill(id, items) }
    if items.shape is none {
      for at, item in items.each { @write(Cell { object: id, key: index_key(size + at) }, item) }
      return @write(shape_of(id), whole(size + items.each.size))
    }
  }

  @write_maybe(Cell { object: id, key: :others }, items.any())
  @lengthen(id, "extend", items.shape else whole(items.each.size))
}

// Where the size has a limit, the new items may push out what play left.
fn Tracer.lengthen(edit self, id: Id, how: Str, operand: Value) {
  if @setting(id) != none_value() or @variety(id) is :single_group {
    return @reshape(id, how, [operand])
  }

  @add_to(operand, (edit tracer) => tracer.reshape(id, how, [operand]))
}

fn Tracer.insert(edit self, id: Id, index: Value, item: Value) {
  if @exact_size(id) is some(size) and only_whole(index) is some(at) and 0 <= at <= size {
    var items = @contents(id)
    items.each.insert(at, item)
    return @refill(id, items)
  }

  @write_maybe(Cell { object: id, key: :others }, item)
  @lengthen(id, "insert", index)
}

fn Tracer.index_of(self, id: Id, item: Value) -> Value {
  items = @contents(id)
  is_known = items.shape is none and item.size == 1 and items.each.all(each => each.size == 1)
  if is_known and items.each.find(item) is some(at) {
    whole(at)
  } else {
    @derive_call("index", [item])
  }
}

fn Tracer.update_entries(edit self, id: Id, arguments: Arguments) {
  for source in arguments.positional {
    if @acts_as(id) is :container(:set, _) {
      @fill(id, @items_of(source))
    } else {
      _ = @for_atoms(source, (edit tracer, atom) => {
        tracer.copy_entries(id, atom)
        Value()
      })
    }
  }

  for label, value in arguments.keywords { @set_entry(id, text_value(label), value) }
}

fn Tracer.copy_entries(edit self, id: Id, source: Atom) {
  if source is :object(from) and @is_keyed(from) {
    for key in @memory.keys(from) {
      value = @memory.at(from, key)
      if key is :shape {
        if value != whole(0) { @write(shape_of(id), value) }
      } else if key is :item(_) and not value.has(:absent) {
        @write(Cell { object: id, key }, value)
      } else if key is not :attribute(_) {
        @write_maybe(Cell { object: id, key }, value)
      }
    }

    return
  }

  pairs = @items_of_atom(source)
  for pair in pairs.each {
    @set_entry(id, @get_item(pair, whole(0)), @get_item(pair, whole(1)))
  }

  if pairs.shape is some(shape) { @reshape(id, "update", [shape]) }
}

fn Tracer.shallow_copy(edit self, id: Id) -> Value {
  twin = @allocate(@memory.kind(id), @memory.get(shape_of(id)))
  @copy_cells(id, twin)
  @note_copy(id, twin)
  just(:object(twin))
}

fn Tracer.note_copy(edit self, id: Id, twin: Id) {
  if @loaded.has(id) { @loaded.add(twin) }
  if @namespaces.has(id) { @namespaces.add(twin) }
  if @repeated.has(id) { @repeated.add(twin) }
}

fn Tracer.copy_cells(edit self, from: Id, to: Id) {
  for key in @memory.keys(from) { @write(Cell { object: to, key }, @memory.at(from, key)) }
}

// Returns a tuple for each position that all the columns have.
fn Tracer.zip(edit self, columns: [Items]) -> Items {
  if columns.any(column => column.shape is not none) {
    shape = @derive_call("zip", columns.map(column => column.shape else whole(column.each.size)))
    return Items { each: [@new_tuple(columns.map(column => column.any()))], shape }
  }

  var rows = List<Value>()
  for at in 0..(columns.map(column => column.each.size).min() else 0) {
    rows.push(@new_tuple(columns.map(column => copy column.each[at])))
  }

  Items { each: rows }
}

fn is_whole_slice(bounds: [Value]) -> Bool { bounds.all(bound => bound == none_value()) }

// Where a slice's bound falls in a sequence. Like Python, this moves one that's outside to the end.
fn slice_bound(bound: Value, size: Size, if_none: Int) -> Int? {
  if bound == none_value() { return if_none }
  at = try only_whole(bound)
  (if at < 0 { at + size } else { at }).clamp(0, size)
}

fn Tracer.get_slice(edit self, owner: Value, bounds: [Value]) -> Value {
  if owner.all(values.is_plain) { return @derive_call("slice", [owner] + bounds) }
  var items = @items_of(owner)
  size = items.each.size
  if items.shape is none
      and bounds[2] == none_value()
      and slice_bound(bounds[0], size, 0) is some(start)
      and slice_bound(bounds[1], size, size) is some(end) {
    items.each = copy items.each[start..max(start, end)]
  } else if not is_whole_slice(bounds) {
    items.shape = @derive_call("slice", [@order_of(items)] + bounds)
  }

  if @first_container(owner) is some(model) and not @is_keyed(model) {
    @new_like(model, items)
  } else {
    @new_container(:list, items)
  }
}

fn Tracer.set_slice(edit self, owner: Value, bounds: [Value], value: Value) {
  items = if value.has(:absent) { Items { each: [] } } else { @items_of(value) }
  _ = @for_atoms(usable(owner), (edit tracer, atom) => {
    (:object(id) | :member(id, _)) = atom else return Value()
    if is_whole_slice(bounds) and tracer.acts_as(id) is :container(_, _) {
      tracer.refill(id, items)
    } else {
      tracer.write_maybe(Cell { object: id, key: :others }, items.any())
      tracer.reshape(id, "splice", bounds + [tracer.order_of(items)])
    }

    Value()
  })
}

fn Tracer.first_container(self, value: Value) -> Id? {
  for id in values.objects(value) {
    if @acts_as(id) is :container(_, _) { return id }
  }

  none
}

// Returns none unless the operator makes a new container.
fn Tracer.combine(edit self, operator: Str, left: Value, right: Value) -> Value? {
  model = try (@first_container(left) else @first_container(right))
  :container(container, _) = @acts_as(model) else panic("the model is a container")
  match (operator, container) {
    ("+", :list | :tuple) | ("|", :set) => {
      @new_like(model, @concatenate([@items_of(left), @items_of(right)]))
    }
    ("*", :list | :tuple) => {
      (sequence, count) = if @first_container(left) is none { (right, left) } else { (left, right) }
      @new_like(model, @repetition(@items_of(sequence), count))
    }
    ("|", :dict) => {
      // A subclass of dict has its way, on whichever side it is.
      lead = if @variety(model) is :plain { @first_container(right) else model } else { model }
      @new_dict(Arguments { positional: [left, right] }, @variety(lead), @setting(lead))
    }
    ("-" | "&" | "^", :set) => {
      each = @items_of(left).each + @items_of(right).each
      @new_like(model, Items { each, shape: @derive_call(operator, [left, right]) })
    }
    else => none
  }
}

fn Tracer.new_dict(
  edit self,
  arguments: Arguments,
  variety: Variety = :plain,
  setting: Value = Value(),
) -> Value {
  id = @allocate(:container(:dict, variety), whole(0))
  @set_up(id, setting)
  @update_entries(id, arguments)
  just(:object(id))
}

fn Tracer.repetition(self, items: Items, count: Value) -> Items {
  if items.shape is none
      and only_whole(count) is some(n)
      and 0 <= n <= longest_exact_list
      and n * items.each.size <= longest_exact_list {
    return @concatenate(List.filled(n, items))
  }

  Items {
    each: items.each,
    shape: @derive_call("repeat", [items.shape else whole(items.each.size), count]),
  }
}

// Follows `+=` and its like, where they change an object and don't make a new one.
fn Tracer.update_in_place(edit self, target: Atom, operator: Str, operand: Value) -> Bool {
  :object(id) = target else return false
  match (@acts_as(id), operator) {
    (:container(:tuple, _) | :container(_, :frozen_set), _) => return false
    (:container(:list, _), "+") => @extend(id, @items_of(operand))
    (:container(:dict | :set, _), "|") => @update_entries(id, Arguments { positional: [operand] })
    (:container(_, _), _) => @reshape(id, operator, [operand])
    _ if @has_position(id) => @move(id, operator, [operand])
    else => return false
  }

  @drop_overflow(id)
  true
}

// What's known about pygame, where most jam games keep their state: rectangles, vectors and groups.
part of tracer

// A rectangle's position is kept as its x and y, whichever name it's set by.
type Anchor = near | middle | far

table anchors(name: Str) -> (Anchor?, Anchor?) {
  "left"            => (:near, none)
  "centerx"         => (:middle, none)
  "right"           => (:far, none)
  "top"             => (none, :near)
  "centery"         => (none, :middle)
  "bottom"          => (none, :far)
  "topleft" or "xy" => (:near, :near)
  "midtop"          => (:middle, :near)
  "topright"        => (:far, :near)
  "midleft"         => (:near, :middle)
  "center"          => (:middle, :middle)
  "midright"        => (:far, :middle)
  "bottomleft"      => (:near, :far)
  "midbottom"       => (:middle, :far)
  "bottomright"     => (:far, :far)
  else              => (none, none)
}

const rect_fields: List<Text> = ["x", "y", "width", "height"]

// These change a rectangle's size, as well as its position.
const resizing_methods = words("inflate_ip scale_by_ip union_ip unionall_ip")

fn size_fields(name: Str) -> [Text] {
  match name {
    "w" => rect_fields[2..3]
    "h" => rect_fields[3..]
    else => rect_fields[2..]
  }
}

data Axis { position: Str, size: Str, anchor: Anchor }

fn axes(name: Str) -> List<Axis> {
  (across, down) = anchors(name)
  var result = List<Axis>()
  if across is some(anchor) { result.push(Axis { position: "x", size: "width", anchor }) }
  if down is some(anchor) { result.push(Axis { position: "y", size: "height", anchor }) }
  result
}

pub fn Tracer.has_position(self, id: Id) -> Bool {
  @memory.kind(id) is :foreign and not @memory.get(attribute(id, "<positioned>")).has(:absent)
}

fn Tracer.is_rect(self, id: Id) -> Bool {
  @has_position(id) and @memory.get(shape_of(id)).has(:term("Rect"))
}

fn Tracer.is_vector(self, id: Id) -> Bool { @has_position(id) and not @is_rect(id) }

// The numbers that a rectangle or a vector is made of.
fn Tracer.number_fields(self, id: Id) -> [Text] {
  if @is_rect(id) { rect_fields } else { rect_fields[..2] }
}

fn Tracer.set_numbers(edit self, id: Id, fields: [Text], arguments: [Value]) {
  for at, number in @numbers(arguments, fields.size) { @write(attribute(id, fields[at]), number) }
}

// Follows `position[index] = value`.
fn Tracer.set_number(edit self, id: Id, index: Value, value: Value) {
  fields = copy @number_fields(id)
  if only_whole(index) is some(at) and fields.get(at) is some(field) {
    return @write(attribute(id, field), value)
  }

  for field in fields { @write_maybe(attribute(id, field), value) }
}

fn Tracer.new_positioned(edit self, path: Str, fields: [(Str, Value)]) -> Id {
  id = @allocate(:foreign, just(:term(last_part(path))))
  @write(attribute(id, "<positioned>"), none_value())
  for (name, value) in fields { @write(attribute(id, name), value) }
  id
}

// Moves a coordinate between an edge and an anchor, where `operator` is + or -.
fn Tracer.shift(edit self, id: Id, axis: Axis, coordinate: Value, operator: Str) -> Value {
  size = @object_attribute(id, axis.size)
  match axis.anchor {
    :near => coordinate
    :middle => @operate(operator, [coordinate, @operate("//", [size, whole(2)])])
    :far => @operate(operator, [coordinate, size])
  }
}

// Follows the reading of an attribute that pygame works out from others.
fn Tracer.get_computed(edit self, id: Id, name: Str) -> Value? {
  if name == "sprite" and @variety(id) is :single_group {
    return @contents(id).any().union(if @size_of(id) == 1 { Value() } else { none_value() })
  }

  if not @has_position(id) { return none }
  if name is "w" | "h" | "size" and @is_rect(id) {
    var sides = List<Value>()
    for field in size_fields(name) { sides.push(@read(attribute(id, field))) }
    return if sides.size == 1 { copy sides[0] } else { @new_tuple(sides) }
  }

  if axes(name).is_empty() { return none }
  var coordinates = List<Value>()
  for axis in axes(name) {
    coordinates.push(@shift(id, axis, @read(attribute(id, axis.position)), "+"))
  }

  if coordinates.size == 1 { copy coordinates[0] } else { @new_tuple(coordinates) }
}

// Returns false if the attribute is an ordinary one.
fn Tracer.set_computed(edit self, id: Id, name: Str, value: Value) -> Bool {
  if name == "sprite" and @variety(id) is :single_group {
    if usable(value).is_empty() { @clear(id) } else { @add_sprites(id, Items { each: [value] }) }
    return true
  }

  if not @has_position(id) { return false }
  if name is "w" | "h" | "size" and @is_rect(id) {
    @set_numbers(id, size_fields(name), [value])
    return true
  }

  all = axes(name)
  if all.is_empty() { return false }
  coordinates = if all.size == 1 { [value] } else { @numbers([value], 2) }
  for at, axis in all {
    @write(attribute(id, axis.position), @shift(id, axis, coordinates[at], "-"))
  }

  true
}

// pygame takes its numbers one by one, in pairs, or as another rectangle or vector.
fn Tracer.numbers(edit self, arguments: [Value], count: Size) -> List<Value> {
  if arguments.size == count { return arguments }
  if arguments.is_empty() { return List.filled(count, whole(0)) }
  if arguments is [only] and only_literal(only) is not none { return List.filled(count, only) }
  share = count / arguments.size
  if share * arguments.size != count {
    return List.filled(count, @derive_call("number", arguments))
  }

  var numbers = List<Value>()
  for argument in arguments {
    source = only_object(argument)
    for at, name in rect_fields[..share] {
      is_positioned = source is some(id) and @has_position(id)
      numbers.push(
        if is_positioned { @get_attribute(argument, name) } else { @get_item(argument, whole(at)) }
      )
    }
  }

  numbers
}

// Returns none if the function isn't one of pygame's that need special care.
fn Tracer.call_pygame(edit self, path: Str, arguments: Arguments) -> Value? {
  if container_class(last_part(path)) is some((_, variety)) and variety.is_group() {
    return @new_container(:list, @sprites_in(arguments), variety)
  }

  match last_part(path) {
    "Rect" | "FRect" => {
      n = @numbers(arguments.positional, 4)
      just(:object(@new_positioned("Rect", [
        ("x", n[0]),
        ("y", n[1]),
        ("width", n[2]),
        ("height", n[3]),
      ])))
    }
    "Vector2" => {
      n = @numbers(arguments.positional, 2)
      just(:object(@new_positioned("Vector2", [("x", n[0]), ("y", n[1])])))
    }
    "spritecollideany" => @picked(@items_of(arguments.at(1)), unknown())
    "spritecollide" =>
      @collisions(arguments.at(1), arguments.keywords.get("dokill") else arguments.at(2))
    "groupcollide" => {
      hit = @items_of(@collisions(arguments.at(0), arguments.at(2))).any()
      by = @collisions(arguments.at(1), arguments.at(3))
      hits = @new_dict(Arguments {})
      @set_item(hits, hit.union(unknown()), by)
      hits
    }
    else => none
  }
}

// A group's methods take sprites, or collections of them.
fn Tracer.sprites_in(edit self, arguments: Arguments) -> Items {
  var parts = List<Items>()
  for argument in arguments.positional {
    parts.push(
      if @first_container(argument) is none {
        Items { each: [argument] }
      } else {
        @items_of(argument)
      }
    )
  }

  if not arguments.spread.is_empty() {
    parts.push(Items { each: [arguments.spread], shape: unknown() })
  }

  @concatenate(parts)
}

fn Tracer.collisions(edit self, group: Value, should_kill: Value) -> Value {
  items = @items_of(group)
  if @truth(should_kill) != false {
    for id in @groups_with(items.any()) { @reshape(id, "kill", []) }
  }

  @new_container(:list, Items { each: items.each, shape: unknown() })
}

fn Tracer.groups_with(self, sprites: Value) -> List<Id> {
  objects = sprites.filter(atom => atom is :object(_))
  @groups
    .filter(id => @exists(id) and @contents(id).each.any(item => item.has_any(objects)))
    .into_list()
}

// Returns none if the method isn't one of pygame's that need special care.
fn Tracer.call_pygame_method(edit self, id: Id, name: Str, arguments: Arguments) -> Value? {
  itself = just(:object(id))
  if name is "get_rect" | "get_frect" and @memory.kind(id) is :foreign {
    return @rect_of(itself, arguments)
  }

  if name == "<kill all>" {
    doomed = @contents(id).any().filter(atom => not @outlives_kill(atom))
    for group in @groups_with(doomed) {
      if values.objects(@contents(group).any()).all(sprite => doomed.has(:object(sprite))) {
        @clear(group)
      }
    }
  } else if @variety(id).is_group() {
    match name {
      "add" => @add_sprites(id, @sprites_in(arguments))
      "empty" => @clear(id)
      "sprites" => return @new_container(:list, @contents(id))
      "copy" => return @shallow_copy(id)
      "update" => _ = @call(@get_attribute(@contents(id).any(), name), arguments)
      "clear" => {}  // This one only draws.
      else => return none
    }
  } else if @acts_as(id) is :instance(_) and name == "kill" {
    for group in @groups_with(itself) { @remove_at(group, @index_of(group, itself)) }
  } else if @acts_as(id) is :instance(_) and name is "__init__" | "add" {
    for argument in arguments.all() {
      targets =
        values.objects(argument).flat_map(each => [each] + values.objects(@contents(each).any()))
      for group in targets.filter(each => @variety(each).is_group()) {
        @add_sprites(group, Items { each: [copy itself] })
      }
    }
  } else if @acts_as(id) is :instance(_) and name == "remove" and @is_sprite(id) {
    for group in values.objects(values.either(arguments.all())) {
      if @variety(group).is_group() { @remove_at(group, @index_of(group, itself)) }
    }
  } else if @has_position(id) and name == "update" {
    @set_numbers(id, copy @number_fields(id), arguments.positional)
  } else if @has_position(id) and (name.ends_with("_ip") or name == "scale_to_length") {
    @move(id, name, arguments.all())
  } else {
    return none
  }

  none_value()
}

// A class's own `kill` may only begin an animation, and not call the library's.
fn Tracer.outlives_kill(self, sprite: Atom) -> Bool {
  :object(id) = sprite else return false
  :instance(class) = @memory.kind(id) else return false
  values.objects(@inherited(@lineage(class), "kill")).any(method => {
    @memory.kind(method) is :function(code) and not @source_of(code).contains(".kill(")
  })
}

fn Tracer.is_sprite(self, id: Id) -> Bool {
  @memory.kind(id) is :instance(class)
    and @library_bases(class).any(base => base.ends_with("Sprite"))
}

// A GroupSingle only keeps the last.
fn Tracer.add_sprites(edit self, group: Id, sprites: Items) {
  if @variety(group) is not :single_group or sprites.shape is not none {
    return @extend(group, sprites)
  }

  last = sprites.each.last() else return
  if @exact_size(group) == 1 {
    @write(Cell { object: group, key: index_key(0) }, last)
  } else {
    @refill(group, Items { each: [copy last] })
  }
}

// Returns none unless the operator makes a new vector. Two of them multiply to a number.
fn Tracer.vector_arithmetic(edit self, operator: Str, operands: [Value]) -> Value? {
  if operator is not "+" | "-" | "*" | "/" { return none }
  objects = operands.flat_map(values.objects)
  if objects.is_empty() or objects.any(id => @memory.kind(id) is :instance(_)) { return none }
  vectors = operands.count(each => {
    values.objects(each).any(id => @is_vector(id)) and @first_container(each) is none
  })

  // What a library returns is taken for a vector if it's added to a tuple.
  is_offset = operator == "+"
    and objects.any(id => @memory.kind(id) is :foreign)
    and objects.any(id => @memory.kind(id) is :container(:tuple, _))
  if vectors == 0 and is_offset {
    sum = @derive_code(operands, texts => "({texts.join(" + ")})")
    return @new_foreign(sum, Arguments { positional: operands })
  }

  if vectors == 0 or (vectors == 2 and operator == "*") { return none }
  var fields = List<(Str, Value)>()
  for at, name in rect_fields[..2] {
    parts = [@coordinate(operands[0], at), @coordinate(operands[1], at)]
    fields.push(
      (
        name,
        @fold(operator, parts) else @derive_code(parts, texts => "({texts.join(" {operator} ")})"),
      )
    )
  }

  just(:object(@new_positioned("Vector2", fields)))
}

// A number stands for both of a vector's coordinates.
fn Tracer.coordinate(edit self, value: Value, at: Size) -> Value {
  @for_atoms(value, (edit tracer, atom) => match atom {
    :object(id) if tracer.has_position(id) => tracer.read(attribute(id, rect_fields[at]))
    :object(_) => tracer.item_of(atom, whole(at))
    else => just(atom)
  })
}

fn Tracer.rect_of(edit self, surface: Value, arguments: Arguments) -> Value {
  size = [@derive_call("width", [surface]), @derive_call("height", [surface])]
  id = @new_positioned("Rect", [
    ("x", whole(0)),
    ("y", whole(0)),
    ("width", size[0]),
    ("height", size[1]),
  ])
  for name, value in arguments.keywords { @set_attribute_of(:object(id), name, value) }
  just(:object(id))
}

fn Tracer.move(edit self, id: Id, how: Str, operands: [Value]) {
  for name in if resizing_methods.has(how) { rect_fields[..] } else { rect_fields[..2] } {
    @write(attribute(id, name), @derive_call(how, [@memory.get(attribute(id, name))] + operands))
  }
}

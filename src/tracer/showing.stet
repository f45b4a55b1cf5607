// Words values for the crew. `describe` tells values apart in a notation of its own, so nothing is
// shown unless it's known to read as Python does.
part of tracer

// Returns none if the value could only be shown in the tracer's own notation.
pub fn Tracer.show(self, value: Value) -> Text? {
  var texts = Set<Text>()
  for atom in value { texts.add(try @show_atom(atom, deepest_description)) }
  texts.into_list().sorted().join(" or ")
}

// Inside Python's own syntax, an "or" would mean something else.
fn Tracer.show_each(self, parts: [Value], depth: Int) -> List<Text>? {
  var texts = List<Text>()
  for value in parts { texts.push(try @show_atom(try only_atom(value), depth)) }
  texts
}

fn Tracer.show_atom(self, atom: Atom, depth: Int) -> Text? {
  match atom {
    :term(text) => copy @spellings.get(text)
    :stale(_) => none
    :member(owner, name) if name.contains("[]") or @has_position(owner) => none
    :member(owner, name) => "{try @show_atom(:object(owner), depth)}.{name}"
    :object(id) if @memory.kind(id) is :container(_, _) | :foreign => @show_data(id, depth)
    :object(id) if @memory.kind(id) is :super_proxy(_, _) => none
    :object(id) | :method(id, _) if @describe_atom(:object(id)).has('<') => none
    else => @describe_atom(atom)
  }
}

fn Tracer.show_data(self, id: Id, depth: Int) -> Text? {
  :container(container, variety) = @memory.kind(id) else {
    shape = try only_atom(@memory.get(shape_of(id)))
    if not @has_position(id) { return @show_atom(shape, depth) }
    if depth == 0 or shape is not :term("Rect" | "Vector2") { return none }
    position = try @show_each(["x", "y"].map(name => @memory.get(attribute(id, name))), depth - 1)
    return "{@describe_atom(shape)} at ({position.join(", ")})"
  }

  items = @contents(id)
  if depth == 0
      or items.shape is not none
      or variety is :range | :iterator | :generator | :view | :cache {
    return none
  }

  var texts = try @show_each(items.each, depth - 1)
  if container is :dict {
    for at, key in try @show_each(@keys_of(id).each, depth - 1) { texts[at] = "{key}: {texts[at]}" }
  }

  enclose(container, variety, texts, variety.class, (try @show_each([@setting(id)], depth - 1))[0])
}

// Notes how Python would spell a term that was made from the operands, if they can all be shown.
fn Tracer.note_spelling(edit self, made: Value, operands: [Value], spell: fn([Text]) -> Text) {
  if @is_playing() { return }
  some(:term(text)) = only_atom(made) else return
  if @spellings.has(text) { return }
  spelling = spell(@show_each(operands, deepest_description) else return)
  if spelling.size <= values.longest_term { @spellings[text] = spelling }
}

// As `derive`, where `spell` gives Python's own syntax.
fn Tracer.derive_code(edit self, operands: [Value], spell: fn([Text]) -> Text) -> Value {
  made = @derive(operands, spell)
  @note_spelling(made, operands, spell)
  made
}

// Returns the term for a call that the game's source makes, of code that isn't the game's.
fn Tracer.derive_outside_call(edit self, callee: Atom, arguments: Arguments) -> Value {
  made = @derive_call(@describe_atom(callee), arguments.with_labels())
  if @is_playing() or not arguments.spread.is_empty() { return made }
  @note_spelling(made, [just(callee)] + arguments.all(), texts => {
    var parts = copy texts[1..=arguments.positional.size]
    for label, _ in arguments.keywords { parts.push("{label}={texts[parts.size + 1]}") }
    "{texts[0]}({parts.join(", ")})"
  })

  made
}

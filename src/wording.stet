// Rewrites code from elsewhere in the game so that it means the same inside the restart.
import ./entries { Entries }
import ./literals
import ./memory { Cell, Key, attribute }
import ./places { Place, Root, spell_keys }
import ./python { Function, Mention, Span, identifiers }
import ./tracer/tracer { Step, Tracer, enclose }
import ./values { Atom, Id, Value, just, only_atom, only_object, present }

// Lines for the restart, with what they need there. A line only has a line feed inside a string.
pub data Snippet {
  lines: List<Text> = [],
  globals: List<Text> = [],  // The restart has to declare these.
  imports: List<Text> = [],
}

pub fn Snippet.append(edit self, more: Snippet) {
  @lines.extend(more.lines)
  for name in more.globals { @globals.push_unique(name) }
  for line in more.imports { @imports.push_unique(line) }
}

pub type Wording {
  start: read Tracer,
  restart: read Function,
  home: Id,                           // The restart's module.
  taken: Set<Text>,                   // The names that a line can't use for its own ends.
  file_words: Set<Text>,              // Every word in the restart's file, if a line was named.
  paths: Map<Id, (Root, List<Key>)>,  // How to reach each object that has a name.
}

pub fn Wording.new(start: read Tracer, take places: List<Place>) -> Wording {
  home = start.entries.restart.source
  restart = start.function(start.entries.restart)
  var paths = Map<Id, (Root, List<Key>)>()
  for place in places {
    if place.root is :unnamed(_) { continue }
    for size in 0..=place.keys.size {
      path = Place { ..place, keys: place.keys[..size] }
      if path.object_in(start) is some(id) { _ = paths.get_or_insert(id, (place.root, path.keys)) }
    }
  }

  text = start.game.sources[home].text
  file_words = if start.entries.has_line() { Set.of(identifiers(text)) } else { Set<Text>() }
  Wording { start, restart, home, taken: taken_names(start), file_words, paths }
}

// Reaches these objects by their paths, if they have no name that's outside the `avoided` places.
pub fn Wording.prefer(edit self, paths: Map<Id, Place>, avoided: [Place]) {
  for id, path in paths {
    if @paths.get(id) is some((root, keys)) {
      known = Place { ..path, root, keys }
      if not avoided.any(place => known.is_within(place)) { continue }
    }

    @paths[id] = (path.root, path.keys)
  }
}

// A block shares its variables with the code around it, and with every function if they're globals.
// Those that only the setup's loops have used are free.
fn taken_names(start: Tracer) -> Set<Text> {
  Entries { host, script_loop, .. } = start.entries
  source = start.game.sources[host.source]
  span = start.function(host).span
  if not start.entries.has_line() { return Set.of(identifiers(start.source_of(host))) }
  first = if start.host_frame is none {
    span.start
  } else {
    start.host_loop()?.span.start else span.start
  }

  end = if script_loop == host { source.text.size } else { span.end }
  Set.of(
    identifiers(source.text[first..end])
      + source.syntax.state_names
      + start.state_locals()
      + start.function(host).parameters.map(each => copy each.name)
  )
}

// Returns source for what the keys lead to, or none if the restart can't reach it.
pub fn Wording.path(
  self,
  root: Root,
  keys: [Key],
  is_assigned: Bool,
  edit snippet: Snippet,
) -> Text? {
  match (root, keys) {
    (:module(module), [:attribute(name), ..]) => {
      first = try @global(module, name, is_assigned and keys.size == 1, edit snippet)
      first + spell_keys(keys[1..])
    }
    (:locals(_), [:attribute(name), ..]) => name + spell_keys(keys[1..])
    (:given(_), [:attribute(name)]) if not is_assigned => name
    (:parameter(name, _), _) => name + spell_keys(keys)
    else => none
  }
}

fn Wording.global(self, module: Id, name: Str, is_assigned: Bool, edit snippet: Snippet) -> Text? {
  is_hidden = @restart.outline.locals.has(name)
  if module == @home {
    if is_hidden and not @can_see_built_in("globals") { return none }
    if is_hidden { return "globals()[{literals.spell(:text(name))}]" }
    if is_assigned { snippet.globals.push_unique(name) }
    return name
  }

  if not is_assigned and not is_hidden and @is_same_constant(module, name) { return name }
  "{@module_name(module, edit snippet)}.{name}"
}

// Whether the restart's module has the name too, for something that never changes.
fn Wording.is_same_constant(self, module: Id, name: Str) -> Bool {
  value = @start.memory.get(attribute(module, name))
  value == @start.memory.get(attribute(@home, name))
    and not value.has(:absent)
    and @is_constant(module, name)
}

pub fn Wording.is_constant(self, module: Id, name: Str) -> Bool {
  values.objects(@start.memory.get(attribute(module, name)))
      .all(id => not @start.memory.kind(id).is_data())
    and not @start.reassigned.has(name)
}

fn Wording.module_name(self, module: Id, edit snippet: Snippet) -> Text {
  // Importing the main script by its own name would run it a second time.
  if module == 0 { return @imported("__main__", edit snippet) }
  @name_for(:object(module)) else @imported(@start.game.sources[module].name, edit snippet)
}

// A global of the restart's module that holds the atom, and that the restart can see.
fn Wording.name_for(self, atom: Atom) -> Text? {
  for key in @start.memory.keys(@home) {
    :attribute(name) = key else continue
    if @start.memory.at(@home, key) == just(atom) and not @restart.outline.locals.has(name) {
      return name
    }
  }

  none
}

fn Wording.imported(self, dotted: Str, edit snippet: Snippet) -> Text {
  alias = "{dotted.replace(".", "_")}_module"
  is_free = not dotted.has('.')
    and not @taken.has(dotted)
    and @start.memory.get(attribute(@home, dotted)).has(:absent)
  snippet.imports.push_unique(
    if is_free { "import {dotted}" } else { "import {dotted} as {alias}" }
  )
  if is_free { dotted } else { alias }
}

// Returns source for a value that's made of literals and named objects, such as `[(1, 2), Bat]`.
pub fn Wording.value(self, value: Value, edit snippet: Snippet, inside: [Id] = []) -> Text? {
  atom = try only_atom(value)
  if atom is :literal(literal) { return literals.spell(literal) }
  :object(id) = atom else return none
  :container(container, variety) = @start.memory.kind(id) else return @object(id, edit snippet)
  items = @start.contents(id)
  if items.shape is not none
      or inside.has(id)
      or @start.memory.keys(id).any(key => key is :attribute(name) and variety.setting != name) {
    return none
  }

  var texts = List<Text>()
  keys = @start.keys_of(id).each
  for at, item in items.each {
    text = try @value(item, edit snippet, inside + [id])
    texts.push(
      if container is :dict { "{try @value(keys[at], edit snippet)}: {text}" } else { text }
    )
  }

  class = match variety {
    :plain => ""
    :frozen_set => try @library(variety.class, edit snippet)
    :deque | :default_dict | :counter | :ordered_dict =>
      try @library("collections.{variety.class}", edit snippet)
    :group | :single_group | :range | :iterator | :generator | :view | :cache => return none
  }

  setting = match only_atom(@start.setting(id)) {
    some(:library(path)) => try @library(path, edit snippet)
    else => try @value(@start.setting(id), edit snippet, inside + [id])
  }

  enclose(container, variety, texts, class, setting)
}

// Returns source for one of Python's own classes, or for what the restart's module has imported.
fn Wording.library(self, path: Str, edit snippet: Snippet) -> Text? {
  if @name_for(:library(path)) is some(name) { return name }
  match path.cut_last('.') {
    ("collections", some(class)) => {
      module = @name_for(:library("collections")) else @imported("collections", edit snippet)
      "{module}.{class}"
    }
    ("bool" | "dict" | "float" | "frozenset" | "int" | "list" | "set" | "str" | "tuple", none)
      if @can_see_built_in(path) => path
    else => none
  }
}

fn Wording.can_see_built_in(self, name: Str) -> Bool {
  @start.memory.get(attribute(@home, name)).has(:absent) and not @restart.outline.locals.has(name)
}

fn Wording.object(self, id: Id, edit snippet: Snippet) -> Text? {
  (root, keys) = try @paths.get(id)
  @path(root, keys, false, edit snippet)
}

// Returns the lines of some source in a step's scope, or none if they use what the restart can't.
pub fn Wording.restate(self, step: Step, span: Span, edit snippet: Snippet) -> List<Text>? {
  source = @start.game.sources[step.source]
  if @words(step, span)
      .any(word => word is "return" | "yield" | "await" | "global" | "nonlocal" | "super") {
    return none
  }

  all = source.syntax.mentions
  mentions = all[
    all.partition_point(each => each.start < span.start)..all.partition_point(
      each => each.start < span.end
    )
  ]
  assigned = Set.of(mentions.filter(each => each.is_assigned).map(each => copy each.id))
  var text = "", copied = span.start
  for mention in mentions {
    text.add(source.text[copied..mention.start])
    text.add(try @name(step, mention, assigned.has(mention.id), edit snippet))
    copied = mention.end
  }

  text.add(source.text[copied..span.end])
  line = source.text[..span.start].cut_last('\n').1 else source.text[..span.start]
  margin = line[..line.size - line.trim_start().size]

  // Rewording has left the line feeds as they were.
  var lines = List<Text>(), start = span.start
  originals = source.text[span.start..span.end].split('\n').list()
  for at, each in text.lines() {
    if at > 0 and source.syntax.long_strings.any(string => string.start < start <= string.end) {
      lines[lines.size - 1].add("\n{each}")
    } else {
      lines.push(each.trim_prefix(margin))
    }

    start += originals[at].size + 1
  }

  lines
}

// The words in some source, apart from those in a string that runs over several lines.
pub fn Wording.words(self, step: Step, span: Span) -> List<Text> {
  source = @start.game.sources[step.source]
  var words = List<Text>(), start = span.start
  for string in source.syntax.long_strings {
    if string.start < span.start or string.end > span.end { continue }
    words.append(identifiers(source.text[start..string.start]))
    start = string.end
  }

  words + identifiers(source.text[start..span.end])
}

fn Wording.name(
  self,
  step: Step,
  mention: Mention,
  is_assigned: Bool,
  edit snippet: Snippet,
) -> Text? {
  name = mention.id
  var free_name = if @taken.has(name) { "{name}_" } else { copy name }
  while free_name != name and @file_words.has(free_name) { free_name.add("_") }
  holder = if mention.owner is none { step.source } else { step.frame }
  is_borrowed = is_assigned and @only_borrows(step, attribute(holder, name))

  // A file that the startup has read can't be read again without opening it again.
  if not is_assigned
      and @start.describe(@start.memory.get(attribute(holder, name)), 0).starts_with("open(") {
    return none
  }

  if mention.owner is none {
    is_state = @start.game.sources[step.source].syntax.state_names.has(name)
    if is_borrowed or (is_assigned and not is_state) { return free_name }
    if mention.is_built_in and @start.memory.get(attribute(step.source, name)).has(:absent) {
      return if @can_see_built_in(name) { name } else { none }
    }

    return @global(step.source, name, is_assigned, edit snippet)
  }

  // It's a parameter of a lambda, or the like, inside the lines themselves.
  if mention.owner is some(owner) and owner >= step.span.start { return name }
  if @start.memory.kind(step.frame) is :class(_) {
    return "{try @object(step.frame, edit snippet)}.{name}"
  }

  // A block sees its own function's locals, though a scratch one has lost the setup's value.
  is_visible = if is_assigned {
    @start.state_locals().has(name) and not is_borrowed
  } else {
    not @start.passed_over.has(attribute(step.frame, name))
  }

  if @start.host_frame == step.frame and is_visible { return name }
  if is_assigned { return free_name }

  // A local stands for the value that it was left with.
  value = present(@start.memory.get(attribute(step.frame, name)))
  if only_object(value) is some(id) and @start.memory.kind(id) is not :container(:tuple, _) {
    return @object(id, edit snippet)
  }

  @value(value, edit snippet)
}

// Whether a loop or the like in the setup assigns a variable that has another job in the game, as
// `for x in range(9)` does the player's `x`. Its starting value then comes from somewhere else.
fn Wording.only_borrows(self, step: Step, cell: Cell) -> Bool {
  if not @start.entries.has_line() { return false }
  words = @words(step, step.span)
  if words.first() is not some("for" | "while" | "with" | "if" | "try") { return false }
  if @start.passed_over.has(cell) { return true }
  write = @start.history.writes.last_where(each => each.cell == cell) else return true
  last = @start.history.steps[write.step]
  last.source != step.source or not (step.span.start <= last.span.start < step.span.end)
}

// Divides a game's state into the places that are checked one by one: globals, class attributes,
// default arguments, caches, and the fields of the objects that those hold.
import graph
import ./game { Game, Source }
import ./literals
import ./memory { Cell, Key, attribute }
import ./python { Span, is_made_up }
import ./tracer/tracer { Tracer, cache_key }
import ./values { Id, Value, just, only_object }

pub type Root =
  | module(Id)
  | locals(Id)  // The frame of the function whose loop has the restart as a block.
  | parameter(Text, Id)  // An object that the restart is given, such as self.
  | given(Id)  // A frame with the restart's arguments, for those that are checked whole.
  | unnamed(Id)  // A function or a class that no global leads to, such as one that's been wrapped.

pub fn Root.object(self) -> Id {
  match self {
    :module(id) | :locals(id) | :parameter(_, id) | :given(id) | :unnamed(id) => id
  }
}

pub data Place {
  root: Root,
  keys: List<Key>,
  label: Text,  // What the report calls it.
  name: Text,   // The last name in its label.
  start_cell: Cell,
  default_span: Span? = none,  // The source of its starting value, if it's a default argument.
}

pub fn Place.is_cache(self) -> Bool { @start_cell.key == cache_key }

// Whether it's among the locals of a loop that the restart has left, and so doesn't matter.
pub fn Place.is_left_behind(self, state: Tracer) -> Bool {
  @root is :locals(_) and state.has_left_loop
}

// The cell that the place is in some state, unless an object on the way is no longer known.
pub fn Place.cell_in(self, state: Tracer) -> Cell? {
  var holder = @root.object()
  for key in @keys[..@keys.size - 1] { holder = try only_object(state.memory.at(holder, key)) }
  Cell { object: holder, key: @start_cell.key }
}

// The cells on the way to the place.
pub fn Place.holding_cells(self, state: Tracer) -> List<Cell> {
  List.filled_by(@keys.size - 1, size => size).filter_map(size => {
    Cell {
      object: try Place { ..self, keys: copy @keys[..size] }.object_in(state),
      key: @keys[size],
    }
  })
}

// The one object that the place holds in some state.
pub fn Place.object_in(self, state: Tracer) -> Id? {
  var object = @root.object()
  for key in @keys { object = try only_object(state.memory.at(object, key)) }
  object
}

// An attribute of the object that a place holds, where that's otherwise checked whole.
pub fn Place.field(self, name: Str, start_cell: Cell) -> Place {
  Place { root: @root, keys: @keys + [start_cell.key], label: "{@label}.{name}", name, start_cell }
}

// Whether the place is the other one, or is among its fields at any depth.
pub fn Place.is_within(self, other: Place) -> Bool {
  if other.root is :given(_) and @root is :parameter(name, _) { return name == other.name }
  @root == other.root and @keys.first_items(other.keys.size) == other.keys
}

// Python source for the keys, such as `.stats["hp"]`.
pub fn spell_keys(keys: [Key]) -> Text {
  keys
    .map(key => match key {
      :attribute(name) => ".{name}"
      :item(:literal(literal)) => "[{literals.spell(literal)}]"
      else => panic("a place's keys are attributes and literal items")
    })
    .join("")
}

pub data Survey {
  places: List<Place> = [],  // Of two names for the same thing, the older comes first.

  kept: List<Place> = [],  // These are marked to persist.
  passed_over: List<Place> = [],  // These are scratch variables or flags.
  records: List<Place> = [],  // These hold the objects that were opened.
  renamed: List<Place> = [],  // These hold what the restart is given, and its name is used instead.

  // The objects that are checked field by field: each at the start, and what has taken its place.
  opened: Map<Id, Id> = Map(),
  replacements: Set<Id> = Set(),  // The values of `opened`.
  marked: Set<Id> = Set(),  // A namespace is only opened if it's one of these, or leads to one.
}

pub fn survey(start: Tracer, after: Tracer) -> Survey {
  survey_with(start, after, after.partly_marked())
}

// As if every namespace had a mark on one of its fields.
pub fn survey_of_namespaces(start: Tracer, after: Tracer) -> Survey {
  if start.namespaces.is_empty() { Survey {} } else { survey_with(start, after, start.namespaces) }
}

fn survey_with(start: Tracer, after: Tracer, marked: Set<Id>) -> Survey {
  var result = Survey { marked }, waiting = Deque<Place>()
  given = result.open_given(start, after, after.arguments_for(after.entries.restart))
  for place in given + globals(start, after) + locals(start, after) { waiting.push_back(place) }
  result.open_all(start, after, edit waiting)
  handlers = start.handler_functions().filter(id => not result.opened.has(id))
  named = if handlers.is_empty() { Set<Id>() } else { result.objects_in(after) }
  for id in 0..start.memory.object_count() {
    (:function(code) | :class(code)) = start.memory.kind(id) else continue
    if result.opened.has(id) { continue }
    result.opened[id] = id
    for place in fields(start, after, :unnamed(id), [], start.function(code).name, id, id) {
      // The default in `lambda p=p: p.hit()` isn't state of its own while the game has that object.
      is_shared = handlers.has(id) and place.object_in(after) is some(held) and named.has(held)
      if not is_shared { waiting.push_back(place) }
    }

    result.open_all(start, after, edit waiting)
  }

  for name in after.arguments_for(after.entries.restart).keys() {
    result.add_given(start, after, name)
  }

  result.drop_other_names(start, after)
  result.places = oldest_first(result.places, start)
  result.replacements = Set.of(result.opened.values())
  result
}

// The objects that the places so far lead to.
fn Survey.objects_in(self, state: Tracer) -> Set<Id> {
  cells = (@places + @kept + @records).filter_map(place => place.cell_in(state))
  held = cells.flat_map(cell => values.objects(state.memory.get(cell)))
  state.reachable(held + @opened.values())
}

// Returns the fields of the records among the restart's arguments.
fn Survey.open_given(
  edit self,
  start: Tracer,
  after: Tracer,
  arguments: Map<Text, Value>,
) -> List<Place> {
  var found = List<Place>()
  for name, value in arguments {
    id = only_object(value) else continue
    if id >= start.memory.object_count() or not @can_open(start, id, after, id) { continue }
    @opened[id] = id
    found.append(
      fields(start, after, :parameter(name, id), [], local_label(start, name, value), id, id)
    )
  }

  found
}

// The start's places that a round of play uses, along with all those on the way to them. Call this
// before the restart is followed.
pub fn used(start: Tracer, played: Tracer) -> Survey {
  browsed = played.browsed(start)
  arguments = played.arguments_for(played.entries.restart)
  var result = Survey { marked: played.partly_marked() }, waiting = Deque<Place>()
  given = result.open_given(start, start, arguments)
  for place in given + globals(start, played) + locals(start, played) { waiting.push_back(place) }
  while waiting.pop_front() is some(place) {
    value = start.memory.get(place.start_cell)
    is_class = only_object(value) is some(id) and start.memory.kind(id) is :class(_)
    if is_class or played.reads.has(place.start_cell) or browsed.has(place.start_cell.object) {
      result.open(start, start, place, edit waiting)
    }
  }

  // What the restart is given may have no other name.
  named = (result.places + result.records).map(each => start.memory.get(each.start_cell))
  for name, value in arguments {
    cell = start.given_cell(name) else continue
    if not named.has(value) { result.places.push(given_place(start, name, cell)) }
  }

  result
}

fn given_place(start: Tracer, name: Str, cell: Cell) -> Place {
  label = local_label(start, name, start.memory.get(cell))
  Place { root: :given(cell.object), keys: [cell.key], label, name, start_cell: cell }
}

// The places inside one that no survey comes to, as they are at the start.
pub fn inside(start: Tracer, place: Place) -> List<Place> {
  if place.start_cell.object >= start.memory.object_count() { return [] }
  var result = Survey { marked: start.namespaces }, waiting = Deque<Place>()
  waiting.push_back(place)
  result.open_all(start, start, edit waiting)
  namespaces =
    result.records.filter(each => each.object_in(start) is some(id) and start.namespaces.has(id))
  (result.places + result.kept + namespaces).filter(each => each != place)
}

// Adds a place for an argument of the restart's that wasn't opened, such as a list.
fn Survey.add_given(edit self, start: Tracer, after: Tracer, name: Str) {
  cell = start.given_cell(name) else @stray_receiver(start, after, name) else return
  value = start.memory.get(cell)
  if values.objects(value).any(id => @opened.has(id)) { return }

  // It keeps another name if that's a default or persists, or if the next round has a new object
  // there.
  others = (@places + @kept).filter(place => start.memory.get(place.start_cell) == value)
  if others.any(place => {
    place.default_span is not none
      or after.persists(place.start_cell)
      or place.object_in(after) != only_object(value)
  }) {
    return
  }

  @places.retain(place => not others.has(place))
  @kept.retain(place => not others.has(place))
  @renamed.append(others)
  place = given_place(start, name, cell)
  if is_kept(start, after, place) { @kept.push(place) } else { @places.push(place) }
}

// An instance that has items is checked whole. If nothing else leads to it, this finds a call of
// the startup's that had it under the restart's name for it.
fn Survey.stray_receiver(self, start: Tracer, after: Tracer, name: Str) -> Cell? {
  value = try after.arguments_for(after.entries.restart).get(name)
  id = try only_object(value)
  if @opened.has(id)
      or after.memory.kind(id) is not :instance(_)
      or (@places + @kept).any(place => start.memory.get(place.start_cell) == value) {
    return none
  }

  for frame in 0..start.memory.object_count() {
    cell = attribute(frame, name)
    if start.memory.kind(frame) is :frame and start.memory.get(cell) == value { return cell }
  }

  none
}

// An object that persists is kept under the name that has the mark, or else its oldest. Any other
// name for it is checked, since play may give that something else.
fn Survey.drop_other_names(edit self, start: Tracer, after: Tracer) {
  unmarked = @kept.filter(place => not after.persists(place.start_cell))
  if unmarked.is_empty() { return }
  var named = Set<Id>()
  for place in @kept.filter(each => not unmarked.has(each)) + oldest_first(unmarked, start) {
    held = values.objects(start.memory.get(place.start_cell))
    if unmarked.has(place) and held.all(id => named.has(id)) {
      @kept.retain(each => each != place)
      @places.push(place)
    }

    for id in held { named.add_all(start.parts_of(id)) }
  }
}

fn globals(start: Tracer, after: Tracer) -> List<Place> {
  var places = List<Place>()
  for module, source in start.game.sources {
    state_names = Set.of(source.syntax.state_names)
    for key in keys_in_either(start, module, after, module) {
      :attribute(name) = key else continue
      cell = Cell { object: module, key }

      // A name that a module only imports is state if another reads it from there.
      is_state =
        state_names.has(name) or after.reads.has(cell) or start.memory.get(cell) == just(:absent)
      if is_made_up(name) or not is_state { continue }
      places.push(global(module, source, name))
    }
  }

  oldest_first(places, start)
}

fn global(module: Id, source: Source, name: Str) -> Place {
  start_cell = attribute(module, name)
  label = if module == 0 { "{name}" } else { "{source.name}.{name}" }
  Place { root: :module(module), keys: [start_cell.key], label, name, start_cell }
}

fn locals(start: Tracer, after: Tracer) -> List<Place> {
  frame = start.host_frame else return []
  names = start.state_locals()
  found = keys_in_either(start, frame, after, frame).filter_map(key => {
    :attribute(name) = key else return none
    if not names.has(name) { return none }
    label = local_label(start, name)
    Place { root: :locals(frame), keys: [key], label, name, start_cell: attribute(frame, name) }
  })

  oldest_first(found, start)
}

// A variable of a block's function is named with that if a global has its name too. A parameter
// isn't if it's `given` that very global.
fn local_label(start: Tracer, name: Str, given: Value? = none) -> Text {
  value = start.memory.get(attribute(0, name))
  is_shared = start.entries.has_block()
    and given != value
    and (value != just(:absent) or start.game.sources[0].syntax.mentions.any(each => {
      each.id == name and each.is_assigned and each.owner is none
    }))

  if is_shared { "{start.function(start.entries.host).name}.{name}" } else { name }
}

pub fn oldest_first(places: [Place], start: Tracer) -> List<Place> {
  if places.size < 2 { return places }
  ages = start.memory.first_writes()
  places.sorted_by(place => ages.get(place.start_cell) else Int.max_value())
}

fn Survey.open_all(edit self, start: Tracer, after: Tracer, edit waiting: Deque<Place>) {
  while waiting.pop_front() is some(place) { @open(start, after, place, edit waiting) }
}

// Sorts out a place. If it holds a record, its fields join those that are waiting.
fn Survey.open(
  edit self,
  start: Tracer,
  after: Tracer,
  take place: Place,
  edit waiting: Deque<Place>,
) {
  if start.passed_over.has(place.start_cell) { return @passed_over.push(place) }
  if is_kept(start, after, place) { return @kept.push(place) }
  cell = place.cell_in(after) else panic("a place's holders were opened")
  if only_object(start.memory.get(place.start_cell)) is some(before)
      and only_object(after.memory.get(cell)) is some(now)
      and not @opened.has(before)
      and @can_open(start, before, after, now) {
    @opened[before] = now
    @records.push(place)
    for field in fields(start, after, place.root, place.keys, place.label, before, now) {
      waiting.push_back(field)
    }
  } else {
    @places.push(place)
  }
}

fn is_kept(start: Tracer, after: Tracer, place: Place) -> Bool {
  after.persists(place.start_cell)
    or (only_object(start.memory.get(place.start_cell)) is some(object)
      and after.persists(Cell { object, key: :shape }))
}

// Whether a name that the crew gave is the place's label, or that of something that it's part of.
// Unless it's among the whole labels, it may leave out what comes before a dot, such as the module.
pub fn Place.answers_to(self, name: Str, whole_labels: Set<Text>) -> Bool {
  claim if name == @label { result }
  claim if result and whole_labels.has(name) { @label.starts_with(name) }

  if name == @label { return true }
  if whole_labels.has(name) {
    // A module may be named like the object, as player.py is, but its globals aren't the object's.
    is_modules =
      @root is :module(module) and module != 0 and not name.contains(spell_keys(@keys[..1]))
    return @label.starts_with(name) and @label[name.size] is '.' | '[' | '(' and not is_modules
  }

  label = ".{@label}."
  [".", "[", "("].any(next => label.contains(".{name}{next}"))
}

// Whether the place is only the name of a function, a class or an import, which play leaves alone.
pub fn Place.is_definition(self, start: Tracer, after: Tracer) -> Bool {
  if @start_cell.object >= start.memory.object_count() { return false }
  value = start.memory.get(@start_cell)
  values.only_atom(value) is some(atom)
    and (atom is :library(_) or (atom is :object(id) and not start.memory.kind(id).is_data()))
    and start.describe(value).split('.').last() == @name
    and after.memory.get(@start_cell) == value
}

// The globals that the game's code assigns, even those that no survey has seen yet.
pub fn assigned_globals(game: Game) -> List<Place> {
  var places = List<Place>()
  for module, source in game.sources {
    state_names = Set.of(source.syntax.state_names)
    assigned = source.syntax.mentions.filter(each => each.is_assigned and each.owner is none)
    for name in Set.of(assigned.map(each => copy each.id)).intersection(state_names) {
      places.push(global(module, source, name))
    }
  }

  places
}

// An object is opened if it's a record of fields, and is still the same sort of record.
fn Survey.can_open(self, start: Tracer, before: Id, after: Tracer, now: Id) -> Bool {
  if start.namespaces.has(before) { return @can_open_namespace(start, before, after, now) }
  kind = start.memory.kind(before)
  if kind != after.memory.kind(now)
      or start.memory.at(before, :shape) != after.memory.at(now, :shape) {
    return false
  }

  keys = keys_in_either(start, before, after, now)
  match kind {
    :class(_) | :function(_) => before == now
    :instance(_) => keys.all(key => key is :shape | :attribute(_))
    :container(_, :cache) => false
    :container(:dict, _) => keys.size > 1 and keys.all(key => {
      key is :shape
        or (key is :item(:literal(:text(_)))
          and not start.memory.at(before, key).has(:absent)
          and not after.memory.at(now, key).has(:absent))
    })
    else => false
  }
}

// A new namespace's shape only says what its fields were made from.
fn Survey.can_open_namespace(self, start: Tracer, before: Id, after: Tracer, now: Id) -> Bool {
  after.namespaces.has(now)
    and (before != now or start.memory.at(before, :shape) == after.memory.at(now, :shape))
    and keys_in_either(start, before, after, now).all(key => key is :shape | :attribute(_))
    and @leads_to_mark(start, before)
}

// A record that has been opened already has a name of its own, and so isn't part of this one.
fn Survey.leads_to_mark(self, start: Tracer, record: Id) -> Bool {
  not @marked.is_empty()
    and graph.first_reachable(
      [record],
      id => @marked.has(id),
      id => {
        start.memory.keys(id)
          .filter(key => key is :attribute(_) | :item(:literal(:text(_))))
          .filter_map(key => only_object(start.memory.at(id, key)))
          .filter(part => start.memory.kind(part).is_data() and not @opened.has(part))
      },
    ) is not none
}

pub fn keys_in_either(start: Tracer, before: Id, after: Tracer, now: Id) -> List<Key> {
  Set.of(start.memory.keys(before) + after.memory.keys(now)).into_list()
}

fn fields(
  start: Tracer,
  after: Tracer,
  root: Root,
  path: [Key],
  label: Str,
  before: Id,
  now: Id,
) -> List<Place> {
  var places = List<Place>()
  for key in keys_in_either(start, before, after, now) {
    (:attribute(name) | :item(:literal(:text(name)))) = key else continue
    start_cell = Cell { object: before, key }

    // A cache goes by its function's name. If that's marked, it has been kept already.
    if key == cache_key and after.has_played_cache(now) and not after.persists(start_cell) {
      own_name = label.cut_last('.').1 else label
      places.push(Place { root, keys: path + [key], label, name: own_name, start_cell })
    }

    if key is :attribute(_) and is_made_up(name) { continue }
    if key is :attribute("__defaults__" | "__kwdefaults__")
        and after.memory.at(now, key) == start.memory.at(before, key) {
      places.append(defaults(start, root, path + [key], label, before))
      continue
    }

    places.push(Place {
      root,
      keys: path + [key],
      label: label + spell_keys([key]),
      name,
      start_cell,
    })
  }

  places
}

// `path` ends with the function's __defaults__ or __kwdefaults__.
fn defaults(start: Tracer, root: Root, path: [Key], label: Str, function: Id) -> List<Place> {
  :function(code) = start.memory.kind(function) else return []
  holder_key = path[path.size - 1]
  holder = only_object(start.memory.at(function, holder_key)) else return []
  is_positional = holder_key is :attribute("__defaults__")
  parameters = start.function(code).parameters.filter(parameter => {
    parameter.default_span is not none and (parameter.passing is :positional) == is_positional
  })

  List.filled_by(parameters.size, at => {
    name = parameters[at].name
    key = Key.item(:literal(if is_positional { :whole(at) } else { :text(name) }))
    Place {
      root,
      keys: path + [key],
      label: "{label}({name}=)",
      name,
      start_cell: Cell { object: holder, key },
      default_span: parameters[at].default_span,
    }
  })
}

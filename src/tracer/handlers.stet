// A handler is a function that the script's startup hands to a library, to be called later. Play
// follows each of them, after the functions that were named.
part of tracer

type Handlers {
  is_listening: Bool = false,  // The code being followed is the script's, and not play's.
  found: List<PendingCall> = [],
  plays_called: Set<Code> = Set(),  // By the script.
  object_count: Size = 0,           // When the latest was bound.
  // The cells of what was made on paths that bound some, and were undone.
  taken_back: Writes = Map(),
}

// Python's own functions and modules that only call a function at once, or store it, or look at it.
// A name such as `reduce` is here for `from functools import *`.
const never_binding = words("""
  all any callable classmethod dict dir enumerate filter format frozenset getattr hasattr hash help
  id isinstance iter len list map max min next print property repr reversed set setattr sorted
  staticmethod str sum super tuple type vars zip
  bisect collections contextlib copy curses dataclasses dis enum functools heapq inspect itertools
  json numpy operator pickle pprint random re statistics timeit types typing
  cmp_to_key cycle deque defaultdict groupby lru_cache partial reduce wraps
  """)

// These are the same, whichever module or object they belong to.
const never_binding_names = words("""
  sort sub subn choice choices sample shuffle spritecollide spritecollideany groupcollide
  """)

// Whether it's a library's, and may keep a function that it's given and call it later.
fn Tracer.may_bind(self, callee: Atom) -> Bool {
  match callee {
    :library(path) =>
      not never_binding.has(path.cut('.').0) and not never_binding_names.has(last_part(path))
    :member(id, name) => @acts_as(id) is :foreign | :instance(_) | :class(_)
      and not @empty_queues.has(id)
      and not never_binding_names.has(last_part(name))
    :object(id) => @memory.kind(id) is :foreign and not @is_made_by_python(id)
    :term(_) => true
    else => false
  }
}

// As a partial, a namespace and a named tuple's class are.
fn Tracer.is_made_by_python(self, id: Id) -> Bool {
  only_atom(@memory.get(shape_of(id))) is some(:term(call))
    and call.cut('.').0 is "collections" | "functools" | "types"
}

fn Tracer.note_handlers(edit self, callee: Value, arguments: Arguments) {
  if not @handlers.is_listening or not @is_live or not callee.any(atom => @may_bind(atom)) {
    return
  }

  for at, value in arguments.all() {
    handlers = @handlers_in(value)
    if handlers.is_empty() { continue }
    later = arguments.positional[min(at + 1, arguments.positional.size)..]
    @add_handlers(handlers, @handed_on(callee, later, arguments.keywords))
  }
}

fn Tracer.add_handlers(edit self, handlers: [PendingCall], handed: Arguments) {
  for handler in handlers { @handlers.found.append(@calls_of(handler, handed)) }
  if not handlers.is_empty() { @handlers.object_count = @memory.object_count() }
}

// Call this before undoing a path that the script may really take, as a menu's other choices are.
fn Tracer.save_bindings(edit self, mark: Mark) {
  if not @handlers.is_listening or @handlers.object_count <= mark.object_count { return }
  for cell, value in @memory.writes_since(mark) {
    if cell.object >= mark.object_count { @handlers.taken_back[cell] = value }
  }
}

// Brings back what a handler needs if it was only bound on such paths.
fn Tracer.revive_handlers(edit self) {
  kept = Set.of(@handlers.found.filter(each => @is_whole(each)).map(each => each.code))
  @handlers.found = @handlers.found.filter(each => @is_whole(each) or not kept.has(each.code))
  var cells = Map<Id, List<(Cell, Value)>>()
  for cell, value in replace(edit @handlers.taken_back, Map()) {
    cells.get_or_insert(cell.object, []).push((cell, value))
  }

  var waiting = @handlers.found.flat_map(each => each.objects())
  while waiting.pop() is some(id) {
    if @exists(id) { continue }
    for (cell, value) in cells.swap_remove(id) else continue {
      @memory.set(cell, value)
      waiting.extend(objects_in(value))
    }
  }
}

fn Tracer.is_whole(self, handler: PendingCall) -> Bool { handler.objects().all(id => @exists(id)) }

// Follows `button.on_click = fire` and `button["command"] = fire`. The name is all that tells those
// from a function that the game keeps on a library's object for itself.
fn Tracer.note_assigned_handler(edit self, owner: Atom, name: Str, value: Value) {
  if not @handlers.is_listening or not @is_live { return }
  is_hook = ["on", "when_"].any(start => name.starts_with(start))
    or ["command", "callback", "handler"].any(end => name.ends_with(end))
  if is_hook and @may_bind(owner) { @add_handlers(@handlers_in(value), Arguments {}) }
}

// The functions that a value is, or wraps, or has among its items.
fn Tracer.handlers_in(edit self, value: Value) -> List<PendingCall> {
  var found = List<PendingCall>()
  for atom in graph.reachable(value.keys(), each => {
    :object(id) = each else return []
    if @memory.kind(id) is not :container(_, _) { return [] }
    @contents(id).each.flat_map(item => item.filter(values.is_reference).into_list())
  }) {
    found.append(@as_handlers(atom, Arguments {}))
  }

  found
}

fn Tracer.as_handlers(edit self, callee: Atom, arguments: Arguments) -> List<PendingCall> {
  if callee is :method(function, receiver) {
    return @as_handlers(:object(function), arguments.after(just(@as_seen(receiver))))
  }

  :object(id) = callee else return []
  (inner, bound) = match @memory.kind(id) {
    :function(code) => return [PendingCall { function: id, code, arguments }]
    :instance(class) => (
      @inherited(@lineage(class), "__call__").filter(atom => @is_callback(atom)),
      arguments.after(just(callee)),
    )
    else => @open_partial(id, arguments) else return []
  }

  var found = List<PendingCall>()
  for atom in inner { found.append(@as_handlers(atom, bound)) }
  found
}

pub fn Tracer.handler_functions(self) -> Set<Id> {
  Set.of(@handlers.found.map(handler => handler.function))
}

// The data that the handlers have other than by a global: as their arguments, as their defaults, or
// from a function around them. Each object comes with the name of a handler that has it.
pub fn Tracer.bound_objects(self) -> Map<Id, Text> {
  var bound = Map<Id, Text>(), outer_names = Map<Code, Set<Text>>()
  for handler in @handlers.found {
    function = @function(handler.code)
    var held = handler.arguments.all()
    for name in ["__defaults__", "__kwdefaults__"] {
      for id in values.objects(@memory.get(attribute(handler.function, name))) {
        held.append(@contents(id).each)
      }
    }

    names = outer_names.get_or_insert_by(handler.code, () => @outer_names(handler.code))
    for scope in @scopes_of(handler.function) {
      if @memory.kind(scope) is not :frame { continue }
      for name in names { held.push(@memory.get(attribute(scope, name))) }
    }

    for id in held.flat_map(value => value.filter_map(values.referent)) {
      if @memory.kind(id).is_data() { _ = bound.get_or_insert(id, function.name) }
    }
  }

  bound
}

fn Tracer.scopes_of(self, function: Id) -> Set<Id> {
  graph.reachable([function], id => values.objects(@memory.at(id, :parent)))
}

// The variables that a function uses from those around it.
fn Tracer.outer_names(self, code: Code) -> Set<Text> {
  span = @function(code).span
  Set.of(@syntax(code.source).mentions.filter_map(each => {
    is_outer = each.owner is some(owner) and owner < span.start
    if is_outer and span.start <= each.start < span.end { copy each.id } else { none }
  }))
}

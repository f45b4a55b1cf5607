// A function with `functools.cache` gives out the same object again, with whatever play did to it.
// So does a `cached_property`. Each result is kept in a cell: an entry of the function's cache, or
// the instance's own attribute.
part of tracer

type Caches {
  properties: Set<Text> = Set(),           // The name of each cached property.
  played: Set<Id> = Set(),                 // The cached functions that play calls.
  wrapped: Set<Id> = Set(),                // Those that a library's decorator has been given.
  originals: Map<Cell, Original> = Map(),  // For the results that the startup cached.
}

// In a round, what a cached call makes is kept apart from all else, so that changing it later can
// be seen.
type Caching {
  maker: Cell? = none,                   // The cache whose call is being followed.
  makers: Map<Id, Cell> = Map(),         // For the objects that such calls have made.
  alterations: Map<Id, Change> = Map(),  // The first later change to each of those.
  calls: Map<Cell, CachedCall> = Map(),
}

// A result as it was when it was cached, with the objects that its call made.
data Original { first_new: Id, cells: Writes }

// One of play's calls that may be the first, and so fill its cell.
data CachedCall { function: Id, arguments: Arguments, result: Value = Value() }

pub const cache_key = Key.attribute("<cache>")

fn cache_of(function: Id) -> Cell { Cell { object: function, key: cache_key } }

fn is_caching_function(path: Str) -> Bool {
  path is "cache" | "functools.cache" or last_part(path) == "lru_cache"
}

fn Tracer.empty_cache(edit self, function: Id) {
  if not @is_playing() { @write(cache_of(function), @new_dict(Arguments {}, :cache)) }
}

// Follows `cache(function)` or `lru_cache(size)`. Returns none if it's given anything else.
fn Tracer.with_cache(edit self, given: Value) -> Value? {
  if given.all(values.is_plain) { return just(:library("functools.cache")) }
  atom = try only_atom(given)
  if not @is_callback(atom) { return none }
  (:object(function) | :method(function, _)) = atom else return none
  twin = only_object(@shallow_copy(function)) else panic("a copy is one object")
  @empty_cache(twin)
  just(if atom is :method(_, receiver) { :method(twin, receiver) } else { :object(twin) })
}

// A cache is only state if play can get its results again.
pub fn Tracer.has_played_cache(self, function: Id) -> Bool { @caches.played.has(function) }

// Returns the call that empties a function's cache, to follow its name.
pub fn Tracer.spell_clearing(self, function: Id) -> Text? {
  :function(code) = @memory.kind(function) else return none
  if @caches.wrapped.has(function) { return none }
  if @function(code).role is :getter { ".fget.cache_clear()" } else { ".cache_clear()" }
}

fn Tracer.as_cached_getter(self, value: Value) -> Id? {
  id = try only_object(value)
  if @memory.kind(id) is :function(code) and @function(code).role is :cached_getter {
    id
  } else {
    none
  }
}

fn Tracer.note_cached_properties(edit self, class: Id) {
  for key in @memory.keys(class) {
    if key is :attribute(name) and @as_cached_getter(@memory.at(class, key)) is not none {
      @caches.properties.add(name)
    }
  }
}

fn Tracer.cached_getter(self, id: Id, name: Str) -> Id? {
  if not @caches.properties.has(name) { return none }
  :instance(class) = @memory.kind(id) else return none
  @as_cached_getter(@inherited(@lineage(class), name))
}

// Whether the cell is one that a call fills, if it's empty.
pub fn Tracer.is_cached(self, cell: Cell) -> Bool {
  :attribute(name) = cell.key else return @memory.kind(cell.object) is :container(_, :cache)
  @cached_getter(cell.object, name) is not none
}

// Whether the cell holds what its call gave, so that emptying it would lose nothing.
pub fn Tracer.is_as_cached(self, cell: Cell) -> Bool {
  @caches.originals.get(cell) is some(original) and original == @original(cell, original.first_new)
}

fn Tracer.original(self, cell: Cell, first_new: Id) -> Original {
  var cells = Writes()
  cells[cell] = present(@memory.get(cell))
  for object in @made_since(@memory.get(cell), first_new) {
    for key in @memory.keys(object) { cells[Cell { object, key }] = @memory.at(object, key) }
  }

  Original { first_new, cells }
}

// The data that a value leads to, short of any older object. One of those may lead to all the game.
fn Tracer.made_since(self, value: Value, first_new: Id) -> Set<Id> {
  starts = value.filter_map(values.referent)
  graph.reachable(starts.filter(id => id >= first_new and @memory.kind(id).is_data()), id => {
    @memory.parts(id).filter(part => part >= first_new and @memory.kind(part).is_data())
  })
}

fn Tracer.holds_stale(self, value: Value, first_new: Id = 0) -> Bool {
  first_stale(value) is not none or @made_since(value, first_new).any(id => {
    @memory.keys(id).any(key => first_stale(@memory.at(id, key)) is not none)
  })
}

fn Tracer.call_cached(edit self, id: Id, code: Code, arguments: Arguments) -> Value {
  if not @memory.is_set(cache_of(id)) { return @call_or_defer(id, code, arguments) }
  if @is_playing() and @round.stage is not :setup | :restart { @caches.played.add(id) }
  key = @entry_key(arguments)
  caches = values.objects(@read(cache_of(id)))
  @fork(caches.size, (edit tracer, at) => {
    cell = Cell { object: caches[at], key }
    is_hit = tracer.memory.is_set(cell)
    result = tracer.recall(cell, cache_of(id), CachedCall { function: id, arguments })
    if is_hit or not tracer.has_played_cache(id) {
      result
    } else {
      result.union(tracer.likes(cell))
    }
  })
}

// The key is a literal if the arguments are sure to be the same each time, and no others'.
fn Tracer.entry_key(self, arguments: Arguments) -> Key {
  all = arguments.with_labels()
  is_exact = arguments.spread.is_empty() and all.all(value => match only_atom(value) {
    some(:literal(_) | :library(_)) => true
    some(:object(id)) => @acts_as(id) is :instance(_) | :class(_) and not @is_frozen(id)
    else => false
  })

  if not is_exact and @is_playing() { return :others }
  text = all.map(value => "{@describe(value)} {values.objects(value)}").join(", ")
  :item(if is_exact { :literal(:text(text)) } else { :term(text) })
}

// The results of the entries that may be the same one. For the restart, only those that play has
// changed can be told from a new one.
fn Tracer.likes(self, entry: Cell) -> Value {
  var results = Value()
  for key in @memory.keys(entry.object) {
    if key is :shape or (key is :item(:literal(_)) and entry.key is :item(:literal(_))) { continue }
    result = present(@memory.at(entry.object, key))
    if @is_playing() or @holds_stale(result) { results.add_all(result) }
  }

  results
}

// Returns none if the attribute isn't a cached property.
fn Tracer.read_cached(edit self, id: Id, name: Str) -> Value? {
  function = try @cached_getter(id, name)
  cell = attribute(id, name)
  _ = @read(cell)

  // Play keeps each older instance's results apart.
  maker = if id < @round.first_new { copy cell } else { cache_of(function) }
  @recall(cell, maker, CachedCall {
    function,
    arguments: Arguments { positional: [just(:object(id))] },
  })
}

// Returns what the cell has, or else what the call gives. Play may have emptied the cell, so there
// the call is always followed.
fn Tracer.recall(edit self, cell: Cell, maker: Cell, call: CachedCall) -> Value {
  :function(code) = @memory.kind(call.function) else panic("only a function is cached")
  earlier = @memory.get(cell)
  if @is_playing() {
    outer = replace(edit @round.caching.maker, maker)
    made = @call_function(call.function, code, call.arguments)
    @round.caching.maker = outer
    if not earlier.has(:absent) { return earlier }
    if @round.stage is not :setup | :restart {
      @round.caching.calls.get_or_insert(cell, call).result
        .add_all(made.filter(values.is_reference))
    }

    return made.union(present(earlier))
  }

  if not earlier.has(:absent) { return earlier }
  first_new = @memory.object_count()
  result = @call_or_defer(call.function, code, call.arguments).union(present(earlier))

  // Only reading isn't a change, even if the result is worked out from what play left.
  if @phase is :restart and @holds_stale(result, first_new) { return result }
  @write(cell, result)
  if @phase is :startup { @caches.originals[cell] = @original(cell, first_new) }
  result
}

// Call this for each of play's writes. It alters a cached result if that call isn't running.
fn Tracer.note_alteration(edit self, cell: Cell, value: Value) {
  maker = @round.caching.makers.get(cell.object) else return
  if maker == @round.caching.maker or not @memory.kind(cell.object).is_data() { return }
  if value.size == 1 and value != unknown() and value == @memory.get(cell) { return }
  change = @change_here(cell)
  _ = @round.caching.alterations.get_or_insert(cell.object, change)
}

// Puts the results that play has changed in their cells, once its passes are over, and those that
// hold older state. The rest are as good as new. One result may be a part of another.
fn Tracer.leave_cached_results(edit self) {
  var waiting = copy @round.caching.calls
  loop {
    count = waiting.size
    for cell, call in copy waiting {
      parts = @made_since(call.result, @round.first_new)
      alteration = parts.filter_map(id => copy @round.caching.alterations.get(id)).first()
      held =
        call.result.filter_map(values.referent) + parts.keys().flat_map(id => @memory.parts(id))
      if alteration is none
          and not held.any(id => id < @round.first_new and @memory.kind(id).is_data())
          and not @holds_stale(call.result, @round.first_new) {
        continue
      }

      @memory.overwrite(cell, @memory.get(cell).union(call.result))
      if alteration is some(change) { @leave_change(Change { ..change, cell }) }
      waiting.swap_remove(cell)
    }

    if waiting.size == count { return }
  }
}

pub fn Tracer.has_cached_calls(self) -> Bool { not @round.caching.calls.is_empty() }

// Call this on the start. It caches the results that play made and then changed, so that they have
// starting values for a restart to give back. Returns their cells.
pub fn Tracer.cache_ahead(edit self, played: Tracer) -> List<Cell> {
  count = @memory.object_count()
  write_count = @history.writes.size
  var cells = List<Cell>()
  for cell, call in played.round.caching.calls {
    objects = call.arguments.all().flat_map(values.objects) + [cell.object, call.function]
    if cell.key is :others
        or first_stale(played.memory.get(cell)) is none
        or objects.any(id => id >= count) {
      continue
    }

    // Unlike `take_back`, this leaves `history.first_restart` as the call left it. That's a known
    // bug: if the call restarts, the count is past the history's end, and `late_cells` panics.
    mark = @memory.mark()
    _ = @recall(cell, cell, call) catch Started(_) { Value() }
    writes = @memory.writes_since(mark)
    @memory.undo(mark)
    @settle()
    if not writes.has(cell) { continue }

    // All else that the call does is left for play to do.
    for each, value in writes {
      if each.object >= mark.object_count or @is_cached(each) { @memory.set(each, value) }
    }

    cells.push(cell)
  }

  // No line of the startup's made those writes, so a patch has none to repeat.
  @history.writes.truncate(write_count)
  cells
}

// Whether play has changed what each of the cells holds.
pub fn Tracer.has_changed_all(self, cells: [Cell]) -> Bool {
  cells.all(cell => @holds_stale(@memory.get(cell)))
}

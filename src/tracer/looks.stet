// Notes what the restart's own code sees of the last round, so that no reset line goes above that.
// Seeing something only matters if the restart goes on to save or to show what may depend on it.
part of tracer

pub type Sight =
  | cell(Cell)  // What play left there.
  | items(Id)
  | whole(Id)  // With all its parts.

// There's one of these for each of the restart's own statements that's in progress.
pub data Look { statement: Span, sight: Sight }

pub type Looks {
  all: Set<Look> = Set(),
  open: List<Span> = [],

  // How many of the first looks a test may depend on, or a call of a library's, or what persists.
  steering: Size = 0,
  showing: Size = 0,
  saving: Size = 0,
  steered_in: Span? = none,  // The outermost statement of the latest such test.

  // The looks at what the restart itself has written, and how many came before it saved something.
  rereads: Set<Look> = Set(),
  saved_rereads: Size = 0,

  // What each way out needs to see. A `return` includes any `finally` that it passes through.
  leaving: Map<Span, Set<Sight>> = Map(),
  pub readonly writes: Set<(Span, Cell)> = Set(),     // By the outermost statement.
  pub readonly additions: Set<(Span, Cell)> = Set(),  // Those of them that only add.
}

// These have no need to see what's there already.
const adding_methods = words("""
  append appendleft extend extendleft insert add update put put_nowait __init__
  heappush insort shuffle sort reverse
  """)

// Python's own modules that only work something out.
const quiet_modules = words("bisect collections copy dataclasses heapq itertools math random types")

pub fn Looks.seen(self) -> List<Look> { @all.keys() }

pub fn Looks.needed(self) -> List<Look> { copy @all.keys()[..max(@showing, @saving)] }

pub fn Looks.saved(self) -> List<Look> { copy @all.keys()[..@saving] }

pub fn Looks.needed_to_leave(self, exit: Span) -> List<Sight> { @leaving.get(exit)?.keys() else [] }

fn Looks.leave(edit self, exit: Span) {
  sights = (@needed() + @rereads.keys()[..@saved_rereads])
    .filter(look => look.statement == exit)
    .map(look => copy look.sight)
  @leaving.get_or_insert(exit, Set()).extend(sights)
}

// A `return` that works something out may raise an error, and so lead to its handlers' looks.
fn Looks.handle(edit self, exit: Span, first_look: Size) {
  needed = @needed()
  sights = needed[min(first_look, needed.size)..].map(look => copy look.sight)
  @leaving.get_or_insert(exit, Set()).extend(sights)
}

fn Tracer.is_looking(self) -> Bool {
  @phase is :restart and not @restart_run.looks.open.is_empty()
}

fn Tracer.is_last_rounds(self, id: Id) -> Bool {
  id < @restart_run.mark.object_count and @memory.kind(id).is_data()
}

fn Tracer.note_sight(edit self, sight: Sight) {
  edit looks = @restart_run.looks
  for statement in looks.open { looks.all.add(Look { statement, sight }) }
}

// An object that's read by its name is only seen by what's then done with it.
fn Tracer.look_in_cell(edit self, cell: Cell) {
  if not @is_looking() or cell.object >= @restart_run.mark.object_count { return }
  if @has_written(cell) {
    edit looks = @restart_run.looks
    for statement in looks.open { looks.rereads.add(Look { statement, sight: :cell(cell) }) }
  }

  value = @memory.get(cell)
  if first_stale(value) is not none and not value.any(atom => @is_container(atom)) {
    @note_sight(:cell(cell))
  }
}

fn Tracer.look_at(edit self, value: Value, is_whole: Bool = false) {
  if not @is_looking() { return }
  for id in value.filter_map(values.referent) {
    if is_whole and (@is_last_rounds(id) or @is_container(:object(id))) {
      @note_sight(:whole(id))
    } else if @is_last_rounds(id) {
      @note_sight(:items(id))
    }
  }
}

// Reaching into one of its own containers, as `lanes[0].append(car)` does, isn't seeing an object.
fn Tracer.look_at_item(edit self, owner: Value, index: Value, item: Value) {
  if not @is_looking() { return }
  is_entry = only_object(owner) is some(id) and @is_keyed(id) and @exact_cell(id, index) is not none
  is_way_in = item.any(atom => @is_container(atom)) and first_stale(item) is none
  if not is_entry and not is_way_in { @look_at(owner) }
}

fn Tracer.look_at_operands(edit self, operator: Str, operands: [Value]) {
  if not @is_looking() { return }
  for operand in operands {
    @look_at(operand, operator is "str" | "format" or @first_container(operand) is not none)
  }
}

fn Tracer.may_come_from_play(self, value: Value) -> Bool {
  @stale_in(value) is not none or values.objects(value).any(id => {
    @memory.kind(id) is :instance(_) or (@is_last_rounds(id) and @is_container(:object(id)))
  })
}

// Call this with the value of a test, or with what a loop goes through.
fn Tracer.steer_by(edit self, value: Value) {
  if not @is_looking() { return }
  @look_at(value)
  if not @may_come_from_play(value) { return }
  @restart_run.looks.steering = @restart_run.looks.all.size
  @restart_run.looks.steered_in = @outermost
}

// A test in an earlier statement only bears on what's shown if it may have chosen that.
fn Tracer.note_showing(edit self, operands: [Value]) {
  if not @is_looking() or @restart_run.looks.showing == @restart_run.looks.all.size { return }
  is_plays = operands.any(each => @may_come_from_play(each))
  edit looks = @restart_run.looks
  if is_plays {
    looks.showing = looks.all.size
  } else if looks.steered_in == @outermost or operands.any(each => each.size > 1) {
    looks.showing = max(looks.showing, looks.steering)
  }
}

fn Tracer.note_saving(edit self, operands: [Value]) {
  for operand in operands { @look_at(operand, is_whole: true) }
  is_plays = operands.any(each => @may_come_from_play(each))
  edit looks = @restart_run.looks
  looks.saving = if is_plays { looks.all.size } else { max(looks.saving, looks.steering) }
  looks.saved_rereads = looks.rereads.size
}

// For a call that has had its look already, or like `shuffle` needs none.
fn Tracer.unseen_items_of(edit self, value: Value) -> Items {
  open = replace(edit @restart_run.looks.open, [])
  items = @items_of(value)
  @restart_run.looks.open = open
  items
}

fn Tracer.look_at_write(edit self, cell: Cell, value: Value) {
  if not @is_looking() { return }
  if @persists(cell) { return @note_saving([value]) }
  if @memory.kind(cell.object) is :frame and not @is_host_local(cell) { return }
  @restart_run.looks.writes.add((@outermost, cell))
  if @restart_run.is_adding { @restart_run.looks.additions.add((@outermost, cell)) }
}

fn Tracer.note_addition(edit self, target: Value) {
  if not @is_looking() { return }
  for id in target.filter_map(values.referent) {
    @restart_run.looks.additions.add((@outermost, shape_of(id)))
  }
}

// The game's own functions are followed, and so look for themselves.
fn Tracer.look_at_call(edit self, callee: Value, arguments: Arguments) {
  if not @is_looking() or callee.any(atom => @is_game_code(atom)) { return }
  operands = arguments.all()

  // What the restart has put in something that persists is lost track of, and may be the receiver.
  if callee.all(atom => atom is :term(_)) { return @note_saving(operands) }
  for atom in callee {
    match atom {
      :library(path) if incurious_functions.has(path) and path != "len" => {}
      :library(path) if adding_methods.has(last_part(path)) => @note_addition(arguments.at(0))
      :member(id, name) if adding_methods.has(name) and @acts_as(id) is not :foreign =>
        @note_addition(if @is_sprite(id) { values.either(operands) } else { just(atom) })
      else => {
        @look_at(just(atom), is_whole: atom is :member(_, name) and name != "get")
        for operand in operands { @look_at(operand, is_whole: true) }
        if @reaches_outside(atom) { @note_showing(operands) }
      }
    }
  }
}

fn Tracer.reaches_outside(self, callee: Atom) -> Bool {
  match callee {
    :library(path) => match path.cut('.') {
      (module, some(_)) => not quiet_modules.has(module)
      (name, none) => name == "print" or not (never_binding.has(name) or is_working_out(name))
    }
    :member(id, _) => @acts_as(id) is not :container(_, _)
    else => true
  }
}

fn is_working_out(name: Str) -> Bool {
  name == "range" or (scalar_functions.has(name) and name != "input")
}

// When a `while` loop in play calls the restart and carries on, what play does before that loop is
// setup. The startup runs it, and play takes its locals from there.
part of tracer

// Where a statement is.
data Spot { source: Size, start: Size }

// A call that's in progress when the setup gets to the loop.
data Caller { frame: Id, locals: Map<Text, Value> }

type Setup {
  loops: Set<Spot> = Set(),  // Those that carry on after a restart.
  plays: Set<Code> = Set(),  // The play functions that lead to them.
  depth: Size? = none,       // Of play in the stack, once the setup has begun.
  is_running: Bool = false,
  callers: Map<Code, Caller> = Map(),  // Empty unless it has got to a loop.
  callbacks: List<Arguments> = [],  // Of the calls that gave a library one of the game's functions.
  outer_loop: Spot? = none,  // A loop of play's around that one. Its later turns aren't setup.
  is_repeated: Bool = false,  // Play may be called again once its loop is over.
  first_new: Id = 0,  // The first object that the setup made.
  open_forks: Int = 0,  // When it began.
  reads: Set<Cell> = Set(),
  assigned: Set<Cell> = Set(),  // Those that it always assigns, before it reads them.
  given: Id? = none,  // A frame for the restart's arguments. It's the start's last object.
}

// Play is followed from its top, to find its way to the loop. Until then it changes nothing.
// If play is called again, though, its setup may change what the last round left.
type Stage = setup | setup_again | rounds

// These have finished with a function by the time that they return.
const prompt_callers = words("map filter sorted min max defaultdict")

// Call this after play. Returns the state that its loop first sees, if it has such a loop.
pub fn Tracer.start_at_loop(self) -> Tracer? {
  if @round.lasting_loops.is_empty() { return none }

  // A restart that always calls play itself begins the next round afresh.
  var restarted = copy self
  if not restarted.restart().comes_back { return none }

  var start = Tracer.new(@game, @entries)
  start.setup = Setup {
    loops: Set.of(@round.lasting_loops.keys().map(each => each.1)),
    plays: Set.of(@round.lasting_loops.values()),
  }

  start.start_up()
  if start.setup.callers.is_empty() { return none }
  start.reassigned.add_all(start.presses.names)
  start.setup.given = start.memory.allocate(:frame, whole(0))
  start
}

// Only a round of play shows what the restart is given. This gives each such object a cell.
pub fn Tracer.note_given(edit self, arguments: Map<Text, Value>) {
  frame = @setup.given else return
  @seen_arguments[@entries.restart] = arguments
  for name, value in arguments {
    if only_object(value) is some(id) and id < frame and @memory.kind(id).is_data() {
      @memory.set(attribute(frame, name), value)
    }
  }
}

// The cell that holds an object of the start's, which the restart is given under this name.
pub fn Tracer.given_cell(self, name: Str) -> Cell? {
  cell = attribute(try @setup.given, name)
  if @memory.get(cell).has(:absent) { none } else { cell }
}

fn Tracer.spot(self) -> Spot { Spot { source: @here().source, start: @here().span.start } }

fn Tracer.is_setup_due(self, play: Code) -> Bool { @setup.depth is none and @setup.plays.has(play) }

fn Tracer.run_setup(edit self, take activation: Activation, body: [Statement]) {
  @setup.depth = @stack.size
  @setup.is_running = true
  @setup.first_new = @memory.object_count()
  @setup.open_forks = @open_forks
  if @stack.any(call => not call.loops.is_empty()) { @setup.is_repeated = true }
  _ = @run_body(activation, body)
  fail Started {}
}

// Ends the startup, if the `while` loop that it has come to is one that carries on.
fn Tracer.reach_loop(edit self, test: Expression, the_loop: Loop) {
  if not @setup.is_running or not @setup.loops.has(@spot()) { return }
  if is_always_true(test) and not may_jump(the_loop.body) { @setup.is_repeated = false }
  for call in @stack[(@setup.depth else panic("the setup has begun"))..] {
    if @setup.outer_loop is none { @setup.outer_loop = call.loops.first()?.spot }
    code = call.code else continue
    @setup.callers[code] = Caller { frame: call.frame, locals: @locals_in(call.frame) }
  }

  // What the setup assigns is as settled as it would be at the top of the script.
  own_steps = @history.steps.filter(step => @is_setup_frame(step.frame))
  @reassigned = reassigned_names(@game, Set.of(own_steps.map(step => Spot {
    source: step.source,
    start: step.span.start,
  })))

  fail Started {}
}

fn Tracer.note_setup_write(edit self, cell: Cell) {
  if cell.key is :attribute(_) | :item(_)
      and @open_forks == @setup.open_forks
      and not @setup.reads.has(cell) {
    @setup.assigned.add(cell)
  }
}

// Whether a write in play is only the setup's way of giving a cell its starting value.
fn Tracer.is_setting_up(self, cell: Cell) -> Bool {
  cell.object < @round.first_new and match @round.stage {
    :setup => true
    :setup_again => cell.object >= @setup.first_new or @setup.assigned.has(cell)
    :rounds => false
  }
}

fn Tracer.locals_in(self, frame: Id) -> Map<Text, Value> {
  Map.of_pairs(@memory.keys(frame).filter_map(key => {
    :attribute(name) = key else return none
    (copy name, present(@memory.at(frame, key)))
  }))
}

// A function that the setup gives to a library, such as a key's handler, may be called in any
// round.
fn Tracer.note_callbacks(edit self, callee: Value, arguments: Arguments) {
  may_keep_it = callee.any(atom => match atom {
    :library(path) => not prompt_callers.has(last_part(path))
    :member(id, _) => @memory.kind(id) is not :container(_, _)
    else => not @is_game_code(atom)
  })

  if may_keep_it and arguments.all().any(value => value.any(atom => @is_callback(atom))) {
    @setup.callbacks.push(arguments)
  }
}

fn Tracer.call_setup_callbacks(edit self) {
  for arguments in copy @setup.callbacks {
    // Some were only given on a path that the setup tried and took back.
    if values.objects(values.either(arguments.all())).all(id => @exists(id)) {
      @call_back(arguments)
    }
  }
}

pub fn Tracer.is_setup_frame(self, id: Id) -> Bool {
  @setup.callers.any((_, caller) => caller.frame == id)
}

fn Tracer.has_setup(self, code: Code) -> Bool {
  @setup.callers.has(code) and @entries.plays.has(code)
}

fn Tracer.stage_of_call(self, code: Code) -> Stage {
  if @round.stage is not :rounds or not @has_setup(code) { return @round.stage }
  if @stack.size == 1 and not @setup.is_repeated { :setup } else { :setup_again }
}

// At a loop that ends the setup, play's calls take over its frames, and so the objects that it
// made.
fn Tracer.take_over_setup(edit self) {
  spot = @spot()
  if not @setup.loops.has(spot) and @setup.outer_loop != spot { return }
  stage = replace(edit @round.stage, :rounds)
  if stage is :rounds { return @add_originals() }
  for edit call in @stack {
    caller = @setup.callers.get(call.code else continue) else continue
    if call.frame == caller.frame { continue }
    for name, original in caller.locals {
      var value = copy original

      // A later call of play may fetch other objects.
      if stage is :setup_again {
        current = call.recent.get(name) else @memory.get(attribute(call.frame, name))
        value.add_all(current.filter(atom => atom is :object(id) and id < @round.first_new))
      }

      call.recent[name] = value
    }

    @round.taken_over[call.frame] = caller.frame
    call.frame = caller.frame
  }
}

// An outer loop may have made a local's object again.
fn Tracer.add_originals(edit self) {
  for at in 0..@stack.size {
    caller = copy @setup.callers.get(@stack[at].code else continue) else continue
    for name, original in caller.locals {
      cell = attribute(@stack[at].frame, name)
      if values.objects(@memory.get(cell)).all(id => id < @round.first_new) { continue }
      @write(cell, original)
      if edit @stack[at].recent.get(name) is some(value) { value.add_all(original) }
    }
  }
}

// Play may make an object again that the setup made. The setup's stands for both, since only that
// has a starting value.
pub fn Tracer.originals(self, value: Value) -> Value {
  last = @setup.given else return value
  if not value.any(atom => values.referent(atom) is some(id) and id < last) { return value }
  value.filter(atom => values.referent(atom).map(id => id < last) else true)
}

// The loop may give a local a new object, and then give that to the restart. If it's a list or a
// set, that's how the loop changes it.
fn Tracer.settle_restart_arguments(edit self) {
  for name, given in copy @seen_arguments.get(@entries.restart) else return {
    var value = @originals(given)
    for cell, change in copy @round.let_go {
      local = @memory.get(cell)
      original = only_object(@originals(local)) else continue
      if local.size == 1 or not local.has_all(given) { continue }
      value = just(:object(original))
      if @memory.kind(original) is :container(:list | :set, _) {
        @leave_change(Change { ..change, cell: shape_of(original) })
      }
    }

    @seen_arguments[@entries.restart][name] = value
  }
}

// When a `while` loop in play calls the restart and carries on, what play does before that loop is
// setup. The startup runs it, and play takes its locals from there.
part of tracer

// Where a statement is.
data Spot { source: Size, start: Size }

// A call that's in progress when the setup gets to the loop.
data Caller { frame: Id, locals: Map<Text, Value> }

type Setup {
  loops: Set<Spot> = Set(),  // Those that carry on after a restart.
  plays: Set<Code> = Set(),  // The play functions that lead to them.
  depth: Size? = none,       // Of play in the stack, once the setup has begun.
  is_running: Bool = false,
  callers: Map<Code, Caller> = Map(),  // Empty unless it has got to a loop.
  callbacks: List<Arguments> = [],  // Of the calls that gave a library one of the game's functions.
  given: Id? = none,  // A frame for the restart's arguments. It's the start's last object.
}

// Play is followed from its top, to find its way to the loop. Until then it changes nothing.
type Stage = setup | rounds

// These have finished with a function by the time that they return.
const prompt_callers = words("map filter sorted min max defaultdict")

// Call this after play. Returns the state that its loop first sees, if it has such a loop.
pub fn Tracer.start_at_loop(self) -> Tracer? {
  if @round.lasting_loops.is_empty() { return none }

  // A restart that always calls play itself begins the next round afresh.
  var restarted = copy self
  if not restarted.restart().comes_back { return none }

  var start = Tracer.new(@game, @entries)
  start.setup = Setup {
    loops: Set.of(@round.lasting_loops.keys().map(each => each.1)),
    plays: Set.of(@round.lasting_loops.values()),
  }

  start.start_up()
  if start.setup.callers.is_empty() { return none }
  start.setup.given = start.memory.allocate(:frame, whole(0))
  start
}

// Only a round of play shows what the restart is given. This gives each such object a cell.
pub fn Tracer.note_given(edit self, arguments: Map<Text, Value>) {
  frame = @setup.given else return
  @seen_arguments[@entries.restart] = arguments
  for name, value in arguments {
    if only_object(value) is some(id) and id < frame and @memory.kind(id).is_data() {
      @memory.set(attribute(frame, name), value)
    }
  }
}

// The cell that holds an object of the start's, which the restart is given under this name.
pub fn Tracer.given_cell(self, name: Str) -> Cell? {
  cell = attribute(try @setup.given, name)
  if @memory.get(cell).has(:absent) { none } else { cell }
}

fn Tracer.spot(self) -> Spot { Spot { source: @here().source, start: @here().span.start } }

fn Tracer.is_setup_due(self, play: Code) -> Bool { @setup.depth is none and @setup.plays.has(play) }

fn Tracer.run_setup(edit self, take activation: Activation, body: [Statement]) {
  @setup.depth = @stack.size
  @setup.is_running = true
  _ = @run_body(activation, body)
  fail Started {}
}

// Ends the startup, if the `while` loop that it has come to is one that carries on.
fn Tracer.reach_loop(edit self) {
  if not @setup.is_running or not @setup.loops.has(@spot()) { return }
  for call in @stack[(@setup.depth else panic("the setup has begun"))..] {
    code = call.code else continue
    @setup.callers[code] = Caller { frame: call.frame, locals: @locals_in(call.frame) }
  }

  // What the setup assigns is as settled as it would be at the top of the script.
  own_steps = @history.steps.filter(step => @is_setup_frame(step.frame))
  @reassigned = reassigned_names(@game, Set.of(own_steps.map(step => Spot {
    source: step.source,
    start: step.span.start,
  })))

  fail Started {}
}

fn Tracer.locals_in(self, frame: Id) -> Map<Text, Value> {
  Map.of_pairs(@memory.keys(frame).filter_map(key => {
    :attribute(name) = key else return none
    (copy name, present(@memory.at(frame, key)))
  }))
}

// A function that the setup gives to a library, such as a key's handler, may be called in any
// round.
fn Tracer.note_callbacks(edit self, callee: Value, arguments: Arguments) {
  may_keep_it = callee.any(atom => match atom {
    :library(path) => not prompt_callers.has(last_part(path))
    :member(id, _) => @memory.kind(id) is not :container(_, _)
    else => not @is_game_code(atom)
  })

  if may_keep_it and arguments.all().any(value => value.any(atom => @is_callback(atom))) {
    @setup.callbacks.push(arguments)
  }
}

fn Tracer.call_setup_callbacks(edit self) {
  for arguments in copy @setup.callbacks {
    // Some were only given on a path that the setup tried and took back.
    if values.objects(values.either(arguments.all())).all(id => @exists(id)) {
      @call_back(arguments)
    }
  }
}

pub fn Tracer.is_setup_frame(self, id: Id) -> Bool {
  @setup.callers.any((_, caller) => caller.frame == id)
}

fn Tracer.has_setup(self, code: Code) -> Bool {
  @setup.callers.has(code) and @entries.plays.has(code)
}

// At the loop, play's calls take over the setup's frames, and so the objects that it made.
fn Tracer.take_over_setup(edit self) {
  if @round.stage is :rounds or not @setup.loops.has(@spot()) { return }
  @round.stage = :rounds
  for edit call in @stack {
    caller = @setup.callers.get(call.code else continue) else continue
    @round.taken_over[call.frame] = caller.frame
    call.frame = caller.frame
    for name, value in caller.locals { call.recent[name] = value }
  }
}

// Play may make an object again that the setup made. The setup's stands for both, since only that
// has a starting value.
pub fn Tracer.originals(self, value: Value) -> Value {
  last = @setup.given else return value
  if not value.any(atom => values.referent(atom) is some(id) and id < last) { return value }
  value.filter(atom => values.referent(atom).map(id => id < last) else true)
}

// The loop may give a local a new object, and then give that to the restart. If it's a list or a
// set, that's how the loop changes it.
fn Tracer.settle_restart_arguments(edit self) {
  for name, given in copy @seen_arguments.get(@entries.restart) else return {
    var value = @originals(given)
    for cell, change in copy @round.let_go {
      local = @memory.get(cell)
      original = only_object(@originals(local)) else continue
      if local.size == 1 or not local.has_all(given) { continue }
      value = just(:object(original))
      if @memory.kind(original) is :container(:list | :set, _) {
        @leave_change(Change { ..change, cell: shape_of(original) })
      }
    }

    @seen_arguments[@entries.restart][name] = value
  }
}

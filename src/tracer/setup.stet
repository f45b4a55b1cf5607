// When a `while` loop in play calls the restart and carries on, what play does before that loop is
// setup. The startup runs it, and play takes its locals from there.
part of tracer

// Where a statement is.
data Spot { source: Size, start: Size }

// A call that's in progress when the setup gets to the loop.
data Caller { frame: Id, locals: Map<Text, Value> }

type Setup {
  loops: Set<Spot> = Set(),  // Those that carry on after a restart.
  plays: Set<Code> = Set(),  // The play functions that lead to them.
  depth: Size? = none,       // Of play in the stack, once the setup has begun.
  is_running: Bool = false,
  callers: Map<Code, Caller> = Map(),  // Empty unless it has got to a loop.
  callbacks: List<Arguments> = [],  // Of the calls that gave a library one of the game's functions.
  outer_loop: Spot? = none,  // A loop of play's around that one. Its later turns aren't setup.
  is_repeated: Bool = false,  // Play may be called again once its loop is over.
  first_new: Id = 0,  // The first object that the setup made.
  open_forks: Int = 0,  // When it began.
  reads: Set<Cell> = Set(),
  assigned: Set<Cell> = Set(),  // Those that it always assigns, before it reads them.
  given: Id? = none,  // A frame for the restart's arguments. It's the start's last object.
}

// These have finished with a function by the time that they return.
const prompt_callers = words("map filter sorted min max defaultdict")

// Call this after play. Returns the state that its loop first sees, if it has such a loop.
pub fn Tracer.start_at_loop(self) -> Tracer? {
  if @round.lasting_loops.is_empty() { return none }

  // A restart that always calls play itself begins the next round afresh.
  var restarted = copy self
  if not restarted.restart().comes_back { return none }

  var start = Tracer.new(@game, @entries)
  start.setup = Setup {
    loops: Set.of(@round.lasting_loops.keys().map(each => each.1)),
    plays: Set.of(@round.lasting_loops.values()),
  }

  start.start_up()
  if start.setup.callers.is_empty() { return none }
  start.reassigned.add_all(start.presses.names)
  start.setup.given = start.memory.allocate(:frame, whole(0))
  start
}

fn Tracer.spot(self) -> Spot { Spot { source: @here().source, start: @here().span.start } }

fn Tracer.is_setup_due(self, play: Code) -> Bool { @setup.depth is none and @setup.plays.has(play) }

fn Tracer.run_setup(edit self, take activation: Activation, body: [Statement]) {
  @setup.depth = @stack.size
  @setup.is_running = true
  @setup.first_new = @memory.object_count()
  @setup.open_forks = @open_forks
  if @stack.any(call => not call.loops.is_empty()) { @setup.is_repeated = true }
  _ = @run_body(activation, body)
  fail Started {}
}

// Ends the startup, if the `while` loop that it has come to is one that carries on.
fn Tracer.reach_loop(edit self, test: Expression, the_loop: Loop) {
  if not @setup.is_running or not @setup.loops.has(@spot()) { return }
  if is_always_true(test) and not may_jump(the_loop.body) { @setup.is_repeated = false }
  for call in @stack[(@setup.depth else panic("the setup has begun"))..] {
    if @setup.outer_loop is none { @setup.outer_loop = call.loops.first()?.spot }
    code = call.code else continue
    @setup.callers[code] = Caller { frame: call.frame, locals: @locals_in(call.frame) }
  }

  // What the setup assigns is as settled as it would be at the top of the script.
  own_steps = @history.steps.filter(step => @is_setup_frame(step.frame))
  @reassigned = reassigned_names(@game, Set.of(own_steps.map(step => Spot {
    source: step.source,
    start: step.span.start,
  })))

  fail Started {}
}

fn Tracer.note_setup_write(edit self, cell: Cell) {
  if cell.key is :attribute(_) | :item(_)
      and @open_forks == @setup.open_forks
      and not @setup.reads.has(cell) {
    @setup.assigned.add(cell)
  }
}

fn Tracer.locals_in(self, frame: Id) -> Map<Text, Value> {
  Map.of_pairs(@memory.keys(frame).filter_map(key => {
    :attribute(name) = key else return none
    (copy name, present(@memory.at(frame, key)))
  }))
}

// A function that the setup gives to a library, such as a key's handler, may be called in any
// round.
fn Tracer.note_callbacks(edit self, callee: Value, arguments: Arguments) {
  may_keep_it = callee.any(atom => match atom {
    :library(path) => not prompt_callers.has(last_part(path))
    :member(id, _) => @memory.kind(id) is not :container(_, _)
    else => not @is_game_code(atom)
  })

  if may_keep_it and arguments.all().any(value => value.any(atom => @is_callback(atom))) {
    @setup.callbacks.push(arguments)
  }
}

pub fn Tracer.is_setup_frame(self, id: Id) -> Bool {
  @setup.callers.any((_, caller) => caller.frame == id)
}

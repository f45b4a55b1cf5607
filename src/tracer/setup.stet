// When a `while` loop in play calls the restart and carries on, what play does before that loop is
// setup. The startup runs it, and play takes its locals from there.
part of tracer

// Where a statement is.
pub data Spot { source: Size, start: Size }

// A call that's in progress when the setup gets to the loop.
data Caller { frame: Id, locals: Map<Text, Value> }

type Setup {
  // These are known beforehand, from a round of play.
  loops: Set<Spot> = Set(),     // Those that carry on after a restart.
  plays: Set<Code> = Set(),     // The play functions that lead to them.
  looks_further: Bool = false,  // There are several, and they change objects that play makes.
  constructions: Map<Kind, Arguments> = Map(),
  first_counts: CallCounts? = none,  // Those of the first setup, if this is a second.

  // These are of the moment when it began.
  depth: Size? = none,  // Of play in the stack.
  first_new: Id = 0,
  open_forks: Int = 0,
  turn_budget: Int = 0,

  is_running: Bool = false,
  reads: Set<Cell> = Set(),
  call_counts: CallCounts = Map(),
  overwritten: Map<Cell, Overwritten> = Map(),
  imported: Set<Id> = Set(),        // The objects that modules and the script have made since.
  callbacks: List<Arguments> = [],  // Of the calls that gave a library one of the game's functions.
  sightings: Sightings? = none,

  reached: Map<Spot, Map<Code, Caller>> = Map(),  // The loops that it has come to, in order.
  frames: Set<Id> = Set(),  // Those of their callers.
  outer_loop: Spot? = none,  // A loop of play's around the first. Its later turns aren't setup.
  can_end: Bool = false,  // The first loop can.
  is_repeated: Bool = false,  // The script or a library may call play again once that loop is over.
  stand_in: Id? = none,  // For the restart's `self`, if the setup made none.
  given: Id? = none,  // A frame for the restart's arguments. It's the start's last object.

  // It sets these up each time that it runs.
  assigned: Set<Cell> = Set(),
  refilled: Set<Id> = Set(),

  // A later call may give these other values. Each field comes with the objects that it first had.
  varying_locals: Set<Cell> = Set(),
  varying_fields: List<(Change, Value)> = [],
}

// These have finished with a function by the time that they return.
const prompt_callers = words("map filter sorted min max defaultdict")

// Call this after play. Returns the state that its loop first sees, if it has such a loop.
pub fn Tracer.start_at_loop(self) -> Tracer? {
  if @round.holding.lasting_loops.is_empty() { return none }

  // A restart that always calls play itself begins the next round afresh.
  if @entries.script_loop is none {
    var restarted = copy self
    if not restarted.restart().comes_back { return none }
  }

  var start = Tracer.new(@game, @entries)
  loops = @lasting_loops()
  has_state_locals = loops.any(spot => @is_host_loop(spot))
  start.setup = Setup {
    looks_further: loops.size > 1
      and (has_state_locals
        or @round.holding.loop_changes.any((cell, _) => cell.object >= @round.first_new)),
    loops,
    constructions: @round.constructions,
    plays: Set.of(@round.holding.lasting_loops.values()).filter(code => @entries.begins_play(code)),
  }

  start.start_up()
  if has_state_locals { start.find_host_frame() }
  if start.setup.frames.is_empty() { return none }
  start.drop_made_up_locals()
  start.reassigned.add_all(start.presses.names)
  start.setup.given = start.memory.allocate(:frame, whole(0))
  start
}

// A line such as `it = {"hp": 3}` fills a made-up local. If it ran again, it would seem to fill
// the old one.
fn Tracer.drop_made_up_locals(edit self) {
  for frame in copy @setup.frames {
    for key in @memory.keys(frame) {
      if key is :attribute(name) and is_made_up(name) {
        @memory.set(Cell { object: frame, key }, just(:absent))
      }
    }
  }
}

fn Tracer.spot(self) -> Spot { Spot { source: @here().source, start: @here().span.start } }

fn Tracer.is_setup_due(self, play: Code) -> Bool { @setup.depth is none and @setup.plays.has(play) }

// The script may only make the first call, and leave the rest to a library.
fn Tracer.is_called_back(self, call: Activation) -> Bool {
  call.code is some(code) and @syntax(code.source).callbacks.has(@function(code).name)
}

fn Tracer.run_setup(edit self, take activation: Activation, body: [Statement]) {
  @setup.depth = @stack.size
  @setup.is_running = true
  @presses.pressing = :nothing
  @setup.first_new = @memory.object_count()
  @setup.open_forks = @open_forks
  @setup.turn_budget = @turn_budget
  if @stack.any(call => not call.loops.is_empty() or @is_called_back(call))
      or @is_called_back(activation) {
    @setup.is_repeated = true
  }

  _ = @run_body(activation, body)
  fail Started {}
}

// Returns whether the `while` loop that the startup has come to is one that carries on.
fn Tracer.reach_loop(edit self, test: Expression, the_loop: Loop) -> Bool {
  spot = @spot()
  if not @setup.is_running or not @setup.loops.has(spot) { return false }
  if @setup.reached.has(spot) { return true }
  calls = @stack[(@setup.depth else panic("the setup has begun"))..]
  callers = Map.of_pairs(calls.filter_map(call => {
    (try call.code, Caller { frame: call.frame, locals: @locals_in(call.frame) })
  }))

  outer_loop = calls.filter_map(call => call.loops.first()?.spot).first()
  @setup.frames.extend(callers.values().map(caller => caller.frame))
  if @setup.reached.is_empty() {
    @setup.outer_loop = outer_loop
    @setup.can_end = not is_always_true(test) or may_jump(the_loop.body)
    if not @setup.can_end { @setup.is_repeated = false }
    @settle_names()
  }

  @setup.reached[spot] = callers
  if not @setup.looks_further { fail Started {} }
  @note_sighting(callers)
  if @setup.reached.size == @setup.loops.size { fail Started {} }
  @seek_play(the_loop.body)
  @seek_with_events(the_loop.body)
  true
}

// What the setup assigns is as settled as it would be at the top of the script.
fn Tracer.settle_names(edit self) {
  own_steps = @history.steps.filter(step => @is_setup_frame(step.frame))
  spots = own_steps.map(step => Spot { source: step.source, start: step.span.start })
  @reassigned = reassigned_names(@game, Set.of(spots))
}

fn Tracer.note_setup_write(edit self, cell: Cell) {
  if not @setup.reached.is_empty() { return }
  is_sure = cell.key is :attribute(_) | :item(_) and @open_forks == @setup.open_forks
  is_unread = not @setup.reads.has(cell)
  if is_sure and is_unread { @setup.assigned.add(cell) }
  @note_overwritten(cell, is_sure and (is_unread or usable(@memory.get(cell)).is_empty()))
}

fn Tracer.locals_in(self, frame: Id) -> Map<Text, Value> {
  Map.of_pairs(@memory.keys(frame).filter_map(key => {
    :attribute(name) = key else return none
    if is_made_up(name) { return none }
    (copy name, present(@memory.at(frame, key)))
  }))
}

// A function that the setup gives to a library, such as a key's handler, may be called in any
// round.
fn Tracer.note_callbacks(edit self, callee: Value, arguments: Arguments) {
  may_keep_it = callee.any(atom => match atom {
    :library(path) => not prompt_callers.has(last_part(path))
    :member(id, _) => @memory.kind(id) is not :container(_, _)
    else => not @is_game_code(atom)
  })

  if may_keep_it and arguments.all().any(value => value.any(atom => @is_callback(atom))) {
    @setup.callbacks.push(arguments)
  }
}

pub fn Tracer.is_setup_frame(self, id: Id) -> Bool { @setup.frames.has(id) }

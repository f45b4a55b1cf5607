// Follows a game's code without running it. Constants are worked out exactly, what a library
// returns is known by how it was made, and a branch that can't be decided is followed both ways.
part aftermath
part again
part block
part caches
part calls
part classes
part containers
part emptying
part enums
part exceptions
part expressions
part flags
part generators
part given
part handed
part handlers
part history
part holding
part jumps
part late
part leaving
part library
part loaded
part locals
part looks
part loops
part members
part methods
part naming
part partials
part persist
part play
part presses
part pygame
part queues
part records
part renewals
part restart
part resuming
part routes
part script
part sequels
part setup
part showing
part sightings
part startup
part statements
part subclasses
part switching
part takeover
part trials
part uses
part varieties

import graph
import /src/approaches { Approach }
import /src/callees
import /src/entries { Entries }
import /src/game { Game, Source }
import /src/literals
import /src/memory { Cell, Code, Key, Kind, Mark, Memory, Path, Variety, Writes, attribute }
import /src/python {
  Action, Argument, Arm, Container, Ending, Expression, Function, Literal, Loop, Marking, Module,
  Name, OwnLoop, Parameter, Site, Span, Statement, is_made_up,
}
import /src/values {
  Atom, Id, Value, first_stale, just, none_value, only_atom, only_literal, only_object, only_whole,
  present, whole,
}

// How many levels of containers a term takes account of.
const deepest_description = 3

pub type Tracer {
  pub readonly game: Game,
  pub readonly entries: Entries,
  pub readonly memory: Memory,  // Each module's id is its source's position in the game.
  pub readonly changes: List<Change> = [],  // A stale atom holds a position in this list.
  // The cells that have been read since the startup, or in a trial.
  pub readonly reads: Set<Cell> = Set(),
  pub readonly history: History = History {},
  // The scratch variables and the flags, which are neither checked nor mentioned.
  pub passed_over: Set<Cell> = Set(),
  // The frame whose locals are state, if the restart is a block in a `while` that carries on.
  pub readonly host_frame: Id? = none,
  // No path that the state stands for goes on with that loop.
  pub readonly has_left_loop: Bool = false,
  persisted: Persisted = Persisted {},
  caches: Caches = Caches {},
  enums: Enums = Enums {},
  generators: Map<Id, Deferred> = Map(),  // Those that were made outside play.
  advancing: Set<Id> = Set(),             // Those of them that are being followed.
  module_count: Size,
  start_count: Size? = none,     // How many objects there were when play began.
  groups: Set<Id> = Set(),       // The lists that stand for groups of sprites.
  bases: Map<Id, Base> = Map(),  // For the classes that are built on containers.
  // The calls that were made on each of a library's objects just for their effects.
  commands: Map<Id, Set<Text>> = Map(),
  loaded: Set<Id> = Set(),  // The containers that a library made.
  pub readonly namespaces: Set<Id> = Set(),
  // Those that a loop makes on each of its turns, where one has been followed for them all.
  pub readonly repeated: Set<Id> = Set(),
  empty_queues: Map<Id, Value> = Map(),  // The shape that each queue has when it's empty.
  spellings: Map<Text, Text> = Map(),    // Python source, for the terms that have any.
  phase: Phase = :startup,
  setup: Setup = Setup {},
  handlers: Handlers = Handlers {},
  late: Late = Late {},
  presses: Presses = Presses {},
  switching: Switching = :not_now,
  round: Round = Round {},
  restart_run: RestartRun,
  route: Route? = none,
  // The restart's statement that is in progress.
  outermost: Span = Span { start: 0, end: 0, line: 1 },
  // The names of globals and attributes that any function assigns, other than in play's setup.
  pub readonly reassigned: Set<Text>,
  unsettled_reads: Int = 0,
  open_forks: Int = 0,
  site: Site = 0,        // Of the expression that is being worked out.
  is_live: Bool = true,  // False on a path that has returned, raised or exited.
  stack: List<Activation> = [],
  turn_budget: Int = most_turns,
  is_seeking: Bool = false,  // True while a loop is searched for the call of play.
  seen_arguments: Map<Code, Map<Text, Value>> = Map(),  // Of play and of the restart.
  attempts: List<Writes> = [],  // For each open `try`, all that its body has written.
  drains: Map<Id, Drain> = Map(),  // For the collections that an open `for` may yet empty.
  raised: Value = Value(),  // The exceptions of the startup, the round or the restart so far.
}

type Phase = startup | play | restart

// The startup never defines a function that was named as play or as the restart.
pub data NeverDefined { name: Text }

// A call in progress, or a module's or a class's body.
type Activation {
  source: Size,
  module: Id,
  frame: Id,
  code: Code? = none,
  returns: Exits,
  result: Value = Value(),
  loops: List<OpenLoop> = [],
  is_main_loop: Bool = false,
  open_forks: Int = 0,  // When it was called.
  cycle: Set<Code> = Set(),  // The functions that it has called, and that led back to it.
  span: Span = Span { start: 0, end: 0, line: 1 },  // Of the statement that is being followed.
  is_in_expression: Bool = false,

  // In play, the locals whose latest value is known. The frame has every value that they've had.
  recent: Map<Text, Value> = Map(),
  assigned: Set<Text> = Set(),              // In play, the locals that have been assigned so far.
  setup_loop_variables: Set<Text> = Set(),  // Those of them that a loop in the setup assigns.
  aftermath: Aftermath = none,
  jumps: Jumps = Jumps {},  // In play, those of the innermost loop.
}

// The paths that have jumped to one spot, such as the end of a call.
type Exits { mark: Mark, paths: List<Path> = [] }

pub fn Tracer.new(take game: Game, take entries: Entries) -> Tracer {
  var memory = Memory.new()
  for source in 0..game.sources.size { _ = memory.allocate(:module(source), whole(0)) }
  reassigned = reassigned_names(game, Set())
  module_count = game.sources.size
  Tracer {
    game,
    entries,
    module_count,
    restart_run: RestartRun { mark: memory.mark() },
    memory,
    reassigned,
  }
}

fn reassigned_names(game: Game, apart_from: Set<Spot>) -> Set<Text> {
  var names = Set<Text>()
  for source, file in game.sources {
    for each in file.syntax.reassigned {
      if not apart_from.has(Spot { source, start: each.start }) { names.add(each.name) }
    }
  }

  names
}

fn Tracer.here(self) -> edit Activation { @stack.last() else panic("code only runs in a call") }

fn Tracer.syntax(self, source: Size) -> Frozen<Module> { @game.sources[source].syntax }

pub fn Tracer.function(self, code: Code) -> read Function {
  @game.sources[code.source].syntax.functions[code.index]
}

pub fn Tracer.source_of(self, code: Code) -> Str {
  span = @function(code).span
  @game.sources[code.source].text[span.start..span.end]
}

fn Tracer.exits(self) -> Exits { Exits { mark: @memory.mark() } }

fn Tracer.allocate(edit self, kind: Kind, take shape: Value) -> Id {
  id = if @is_playing() {
    @made_at(Birthplace { frame: @here().frame, source: @here().source, site: @site, kind }, shape)
  } else {
    @memory.allocate(kind, shape)
  }

  if @variety(id).is_group() { @groups.add(id) }
  id
}

fn Tracer.read(edit self, cell: Cell) -> Value {
  if @phase is not :startup
      and @round.stage is :rounds
      and (@memory.kind(cell.object) is not :frame or @is_host_local(cell)) {
    @reads.add(cell)
    if @phase is :restart { @restart_run.reads.add(cell) }
  }

  @note_returned(cell)
  @look_in_cell(cell)
  if @setup.is_running { @setup.reads.add(cell) }
  if @is_unsettled(cell) { @unsettled_reads += 1 }
  if @is_playing() and @is_renewed(cell) {
    return @memory.get(cell).filter(atom => atom is not :stale(_))
  }

  @memory.get(cell)
}

fn Tracer.activation(self, code: Code, frame: Id) -> Activation {
  Activation {
    source: code.source,
    module: @module_of(code.source),
    frame,
    code,
    returns: @exits(),
    open_forks: @open_forks,
  }
}

// With `is_added`, the cell also keeps what it had.
fn Tracer.write(edit self, cell: Cell, take value: Value, is_added: Bool = false) {
  if @phase is :restart and @is_live and not value.all(values.is_plain) {
    @restart_run.written.get_or_insert(cell, Value()).add_all(value)
    @note_recomputing(cell, value)
  }

  @store(cell, value, is_added)
}

// Unlike a write, this may only be putting back what the cell had, in case some code didn't run.
fn Tracer.store(edit self, cell: Cell, take value: Value, is_added: Bool = false) {
  if @is_playing() { return @accumulate(cell, value) }
  if not @is_live { return }
  if @presses.pressing is :awaited(first_new) and not @accept_press(cell, first_new) { return }
  if @phase is :restart {
    _ = @restart_run.touched.get_or_insert(cell, @outermost)
    @look_at_write(cell, value)
    if @takes_back(cell, value) { return }
  }

  @drains.swap_remove(cell.object)
  for edit attempted in @attempts {
    edit so_far = attempted.get_or_insert(cell, Value())
    if not value.any(values.is_plain) {
      so_far.add_all(value)
    } else {
      so_far = values.either([so_far, copy value])
    }
  }

  if @setup.is_running { @note_setup_write(cell) }
  @record_write(cell)
  if is_added { @memory.add(cell, value) } else { @memory.set(cell, value) }
}

// Follows each of several alternatives from the current state, and merges what they do and return.
fn Tracer.fork<E>(edit self, count: Int, follow: fn(edit Tracer, Int) -> Value fails E) -> Value {
  if count == 0 or not @is_live { return Value() }
  if count == 1 { return follow(edit self, 0) }
  if @is_playing() {
    var result = Value()
    for alternative in 0..count { result.add_all(follow(edit self, alternative)) }
    return result
  }

  var exits = @exits(), results = List<Value>()
  @open_forks += 1
  for alternative in 0..count {
    @memory.undo(exits.mark)
    @is_live = true
    result = follow(edit self, alternative)
    if @is_live {
      exits.paths.push(@memory.path_since(exits.mark))
      results.push(result)
    } else {
      @save_bindings(exits.mark)
    }
  }

  @open_forks -= 1
  @is_live = false
  @join(exits)
  values.either(results)
}

// Does something to each thing that a value may be.
fn Tracer.for_atoms<E>(
  edit self,
  value: Value,
  follow: fn(edit Tracer, Atom) -> Value fails E,
) -> Value {
  @fork(value.size, (edit tracer, at) => follow(edit tracer, value.key_at(at)))
}

// Goes on from the paths that jumped here, and from the current one if it's still live.
fn Tracer.join(edit self, take exits: Exits) {
  if exits.paths.is_empty() { return }
  if @is_live { exits.paths.push(@memory.path_since(exits.mark)) }
  @memory.merge(exits.mark, exits.paths)
  @is_live = true
}

// Returns a value that's only known by how it's made. One that's made from what play left is stale.
fn Tracer.derive(self, operands: [Value], spell: fn([Text]) -> Text) -> Value {
  if @is_playing() { return unknown() }
  for operand in operands {
    if @stale_in(operand) is some(change) { return just(:stale(change)) }
  }

  just(values.term(spell(operands.map(operand => @describe(operand)))))
}

fn Tracer.derive_call(self, name: Str, operands: [Value]) -> Value {
  @derive(operands, texts => "{name}({texts.join(", ")})")
}

// Finds something that play left, in the value or in the containers that it holds.
fn Tracer.stale_in(self, value: Value) -> Size? {
  if first_stale(value) is some(change) { return change }
  var seen = Set.of(values.objects(value)), next = 0
  while next < seen.size {
    id = seen.key_at(next)
    next += 1
    if @acts_as(id) is not :container(_, _) | :foreign { continue }
    for key in @memory.keys(id) {
      is_given = key == given_key
      held = if is_given { @given_to(id) } else { @memory.at(id, key) }
      if first_stale(held) is some(change) { return change }

      // A generator only looks inside its arguments once it's used.
      if not is_given { seen.extend(values.objects(held)) }
    }
  }

  none
}

// Returns a short text for a value. Values that were made in the same way get the same text.
pub fn Tracer.describe(self, value: Value, depth: Int = deepest_description) -> Text {
  // Something that may be any of several containers would take too long to spell out in full.
  inner_depth = if value.size > 2 { min(depth, 1) } else { depth }
  value.map(atom => @describe_atom(atom, inner_depth)).sorted().join(" or ")
}

fn Tracer.describe_atom(self, atom: Atom, depth: Int = deepest_description) -> Text {
  match atom {
    :absent => "unset"
    :literal(literal) => literals.spell(literal)
    :term(text) | :library(text) => text
    :stale(_) => "what play left"
    :method(function, _) => @describe_atom(:object(function))
    :member(owner, name) => "{@describe_atom(:object(owner), depth)}.{name}"
    :object(id) => match @memory.kind(id) {
      :module(source) => @game.sources[source].name
      :function(code) if @function(code).name.ends_with("<lambda>") => "<{@source_of(code)}>"
      :class(code) | :function(code) => @function(code).name
      :instance(class) => "{@describe_atom(:object(class))}(...)"
      :container(container, _) => @describe_container(id, container, depth)
      _ if @has_position(id) and depth > 0 => {
        position = ["x", "y"].map(name => @describe(@memory.get(attribute(id, name)), depth - 1))
        "{@describe(@memory.at(id, :shape))} at ({position.join(", ")})"
      }
      else => @describe(@memory.at(id, :shape))
    }
  }
}

fn Tracer.describe_container(self, id: Id, container: Container, depth: Int) -> Text {
  if depth == 0 or @is_playing() { return "..." }
  items = @contents(id)
  var texts = items.each.map(item => @describe(item, depth - 1))
  if container is :dict {
    for at, key in @keys_of(id).each { texts[at] = "{@describe(key, depth - 1)}: {texts[at]}" }
  }

  if items.shape is not none { texts.push("...") }
  variety = @variety(id)
  setting = @describe(@setting(id), if variety is :generator { 1 } else { depth - 1 })
  enclose(container, variety, texts, variety.class, setting)
}

// Finds the starting state, which is the one that play first sees, or its loop if it has a setup.
part of tracer

// Unwinds the startup when it gets to play.
type Started {}

fn only_in_startup() -> never { panic("only the startup stops when it gets to play") }

// If the script never calls play itself, as when a library does, play comes at the script's end.
pub fn Tracer.start_up(edit self) {
  @handlers.is_listening = true
  @run_module(0) catch Started(_) {}
  @return_to_play()
  for source in 1..@game.sources.size {
    _ = @import_module(@game.sources[source].name) catch Started(_) { Value() }
    @settle()
  }

  @revive_handlers()
  for code in copy @entries.plays { @provide_receiver(code) }
  for code in copy @entries.plays {
    if not @is_setup_due(code) { continue }
    id = @function_object(code) else continue
    @setup.is_repeated = true
    _ = @call_function(id, code, Arguments { keywords: @arguments_for(code) }) catch Started(_) {
      Value()
    }

    @settle()
  }

  @provide_receiver(@entries.host)
}

fn Tracer.provide_receiver(edit self, method: Code) {
  class = @class_of(method) else return
  if @function(method).role is not :plain or @receiver_for(class) is not none { return }
  arguments = copy @setup.constructions.get(@memory.kind(class)) else Arguments {}
  receiver = @construct(class, arguments) catch Started(_) { Value() }
  if method == @entries.host and not @setup.reached.is_empty() {
    @setup.stand_in = only_object(receiver)
  }

  @settle()
}

// A play function that calls the restart before its loop starts from what that call leaves.
fn Tracer.reach_play(edit self, take activation: Activation, body: [Statement]) {
  restart_name = last_part(@function(@entries.restart).name)
  first_loop = body.find_where(statement => statement.action is :repeat(_, _) | :for_each(_, _, _))
  opening = body[..first_loop else 0]
  if opening.find_where(statement => is_call_of(statement, restart_name)) is some(at) {
    _ = @run_body(activation, opening[..at + 1])
  }

  fail Started {}
}

fn is_call_of(statement: Statement, name: Str) -> Bool {
  (:evaluate(:call(_, callee, _)) | :drop(:call(_, callee, _), _)) =
    statement.action else return false
  match callee {
    :variable(variable) => variable.id == name
    :attribute(_, method) => method == name
    else => false
  }
}

// Looks through a main loop for the call of play, as if the player had pressed nothing on the way.
// If there's none, it leaves the state as it was, or with `keeps_turn` as a whole turn leaves it.
fn Tracer.seek_play(edit self, body: [Statement], keeps_turn: Bool = false) {
  checkpoint = @checkpoint()
  before = copy @here()
  was_seeking = replace(edit @is_seeking, true)
  @here().is_main_loop = true
  @open_loop()
  @run_all(body)
  @is_seeking = was_seeking
  @here() = before
  if keeps_turn and @is_live { return }
  @save_bindings(checkpoint.mark)
  @take_back(checkpoint)
}

// In a main loop, either arm may lead to play. If neither does, only the likelier one is kept.
fn Tracer.seek_in_branch(edit self, arms: [Arm], otherwise: [Statement]) {
  test = arms[0].test
  is_likely = @decide(test) else false
  var exits = @exits()
  for is_true in [is_likely, not is_likely] {
    @memory.undo(exits.mark)
    @is_live = true
    if is_true and not is_likely { @assume(test) }
    if is_true { @run_all(arms[0].body) } else { @run_branch(arms[1..], otherwise) }
    @save_bindings(exits.mark)
    if @is_live and exits.paths.is_empty() { exits.paths.push(@memory.path_since(exits.mark)) }
  }

  @is_live = false
  @join(exits)
}

// If play is under `if state == "playing"`, that's what state starts as.
fn Tracer.assume(edit self, test: Expression) {
  if test is :operation(_, "==" | "is", operands)
      and operands[0] is :variable(_) | :attribute(_, _) {
    @assign(operands[0], @evaluate(operands[1]))
  }
}

fn Tracer.exists(self, id: Id) -> Bool { not @memory.get(shape_of(id)).has(:absent) }

fn Tracer.newest(self, count: Size, is_wanted: fn(Kind) -> Bool) -> Id? {
  for id in reverse 0..count {
    if is_wanted(@memory.kind(id)) and @exists(id) { return id }
  }

  none
}

pub fn Tracer.function_object(self, code: Code) -> Id? {
  @newest(@memory.object_count(), kind => kind == :function(code))
}

fn Tracer.class_of(self, code: Code) -> Id? {
  scope = try only_object(@memory.at(try @function_object(code), :parent))
  if @memory.kind(scope) is :class(_) { scope } else { none }
}

// The instance that play was called on if it fits, and otherwise the class's newest at the start.
fn Tracer.receiver_for(self, class: Id) -> Id? {
  for _, arguments in @seen_arguments {
    for id in arguments.values().flat_map(values.objects) {
      if @memory.kind(id) is :instance(own) and @lineage(own).has(class) { return id }
    }
  }

  @newest(
    @start_count else @memory.object_count(),
    kind => kind is :instance(own) and @lineage(own).has(class),
  )
}

fn Tracer.note_arguments(edit self, code: Code, frame: Id) {
  names = @function(code).parameters.filter(each => each.passing is :positional | :keyword_only)
  @seen_arguments[code] =
    Map.of(names, each => (copy each.name, @memory.get(attribute(frame, each.name))))
}

// What to call play or the restart with. If no call of it has been seen, a parameter gets the
// object of the same name among the other's arguments or the globals.
pub fn Tracer.arguments_for(self, code: Code) -> Map<Text, Value> {
  if @seen_arguments.get(code) is some(seen) { return seen }
  if code == @entries.restart and @entries.has_block() {
    own = @function(code).parameters
    return @arguments_for(@entries.host).filter((name, _) => own.any(each => each.name == name))
  }

  function = @function(code)
  var guessed = Map<Text, Value>()
  for at, parameter in function.parameters {
    if at == 0 and function.role is not :static_method and @class_of(code) is some(class) {
      receiver = if function.role is :class_method {
        class
      } else {
        @receiver_for(class) else continue
      }

      guessed[parameter.name] = just(:object(receiver))
    } else if parameter.default_span is none {
      namesakes = @seen_arguments.filter_map((_, seen) => copy seen.get(parameter.name))
        + [code.source, 0].map(module => @memory.get(attribute(module, parameter.name)))
      if namesakes.first_where(value => only_object(value) is not none) is some(value) {
        guessed[parameter.name] = value
      }
    }
  }

  guessed
}

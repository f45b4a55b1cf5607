// Play may take any path, any number of times. So here a write only adds to what a cell may hold,
// and the code is followed again until nothing more is added. A cell that existed before play gets
// a stale atom if play may change it. The objects that play makes are merged by where they're made.
part of tracer

// A cell that play may change, and the first statement that was found to change it.
pub data Change { cell: Cell, source: Size, span: Span }

// Where an object is made: in which frame if that matters, in which source, and at which site.
data Birthplace { frame: Id?, source: Size, site: Site, kind: Kind, code: Code? = none }

// What's noted in one round of play. Each part is defined in the file that keeps it.
type Round {
  calls: List<PendingCall> = [],  // Of the play functions, and then of the script's handlers.
  stage: Stage = :rounds,
  pass: Pass = Pass {},

  // The objects that play makes, and its frames.
  first_new: Id = 0,
  made: Map<(Stage, Cell?, Birthplace), Id> = Map(),
  restart_objects: Set<Id> = Set(),  // Those that were made while the restart was followed.
  taken_over: Map<Id, Id> = Map(),  // The setup's frame in which each of these went on.
  constructions: Map<Kind, Arguments> = Map(),  // The constants that each class was last given.

  browsed: Set<Id> = Set(),                    // The objects that play goes through whole.
  later_call: LaterCall = LaterCall {},        // again.stet
  restarts: Restarts = Restarts {},            // aftermath.stet
  host: Host = Host {},                        // block.stet
  caching: Caching = Caching {},               // caches.stet
  flags: Flags = Flags {},                     // flags.stet
  holding: Holding = Holding {},               // holding.stet
  renewals: Renewals = Renewals {},            // renewals.stet
  script_names: ScriptNames = ScriptNames {},  // script.stet
  sequels: Sequels = Sequels {},               // sequels.stet
}

// One time through all of play's code.
type Pass {
  followed: Set<Id> = Set(),  // The frames whose code has been followed.
  has_grown: Bool = false,    // It has found something new, so there has to be another.
  // A method of a receiver that's been lost track of may be any of its name.
  is_guessing: Bool = false,
}

fn unknown() -> Value { just(:term("?")) }

fn Tracer.is_playing(self) -> Bool { @phase is :play }

// A probing round comes before it's known what a later call of play sets up. So it takes all that
// such a call does above the loop as a change, unless that's to assign something afresh.
pub fn Tracer.play(edit self, is_probing: Bool = false) {
  @settle()
  @phase = :play
  if @start_count is none { @start_count = @memory.object_count() }
  calls = @entries.plays.map(code => {
    function = @function_object(code) else fail NeverDefined { name: @function(code).name }
    PendingCall { function, code, arguments: Arguments { keywords: @arguments_for(code) } }
  })

  @round = Round {
    calls: calls + @handlers.found.map(handler => @with_any_event(handler)),
    first_new: @memory.object_count(),
    later_call: LaterCall { is_probing: is_probing and @setup.can_end },
  }

  @change_varying_fields()
  for is_guessing in [false, true] {
    @round.pass.is_guessing = is_guessing
    @follow_plays()
  }

  @leave_loop_changes()
  @leave_cached_results()
  @settle_restart_arguments()
}

fn Tracer.follow_plays(edit self) {
  loop {
    @round.pass.has_grown = false
    @round.pass.followed.clear()
    @round.holding.holds.clear()
    for call in copy @round.calls {
      _ = @call_function(call.function, call.code, call.arguments) catch Started(_) {
        only_in_startup()
      }
    }

    if not @round.pass.has_grown { return }
  }
}

fn Tracer.made_at(edit self, place: Birthplace, take shape: Value) -> Id {
  key = (@round.stage, copy @round.caching.maker, place)
  earlier = copy @round.made.get(key)
  id = earlier else @memory.allocate(place.kind, shape)
  for edit watch in @round.holding.watches { watch.made.add(id) }
  if earlier is none {
    @round.made[key] = id
    if @round.stage is :restart { @round.restart_objects.add(id) }
    if copy @round.caching.maker is some(maker) { @round.caching.makers[id] = maker }
  } else {
    @accumulate(shape_of(id), shape)
  }

  id
}

fn Tracer.change_here(self, cell: Cell) -> Change {
  Change { cell, source: @here().source, span: @here().span }
}

// All of play's writes come here. Each only adds to what its cell may hold, and calls for another
// pass if that's news. A write isn't play's if it's the setup's, or the restart's to something
// older.
fn Tracer.accumulate(edit self, cell: Cell, value: Value) {
  if @is_setting_up(cell) { return }
  @note_global_write(cell)
  if @round.stage is :restart and not @round.restart_objects.has(cell.object) { return }
  is_state = @is_host_local(cell)
  if is_state and @round.host.open_loops == 0 { return @accumulate(@spare_cell(cell), value) }
  @note_flag_write(cell, value)
  @note_loop_change(cell)
  @note_alteration(cell, value)

  // The setup's frames are older than the round, but most of their locals aren't state.
  if cell.object >= @round.first_new or (@is_setup_frame(cell.object) and not is_state) {
    @add_to_own(cell, value)
  } else {
    @note_renewal(cell, value)
    @add_to_older(cell, value)
  }
}

// A cell of play's own keeps the values themselves, until there are too many to list. An enum's
// members are always kept, since they lead to state.
fn Tracer.add_to_own(edit self, cell: Cell, value: Value) {
  if @memory.has_all(cell, value) { return }
  before = @memory.get(cell)
  var after = copy before
  after.add_all(value)
  if after.count(atom => atom is :library(_) and not @is_member(atom)) > values.most_plain_atoms {
    after.retain(atom => atom is not :library(_) or before.has(atom) or @is_member(atom))
    after.add_all(unknown())
  }

  after = present(after)
  if after.count(values.is_plain) > values.most_plain_atoms or after.has(:term("?")) {
    after = after.filter(atom => not values.is_plain(atom)).union(unknown())
  }

  // A stale atom here would only be replaced on its way to an older cell.
  if first_stale(after) is not none {
    after = after.filter(atom => atom is not :stale(_)).union(unknown())
  }

  if not after.is_empty() and after != before { @grow(cell, after) }
}

// A cell that's older than the round gets a stale atom, which stands for any plain value. So only
// what leads to other state is added beside that.
fn Tracer.add_to_older(edit self, cell: Cell, value: Value) {
  if @memory.covers(cell, value) and not value.any(atom => @is_member(atom)) { return }
  before = @memory.get(cell)
  if not value.is_empty() and before.has_all(value) and not value.has(:term("?")) { return }
  var after = copy before
  after.add_all(value.filter(atom => values.is_reference(atom) or @is_member(atom)))
  if first_stale(before) is none {
    after.put(:stale(@changes.size))
    @changes.push(@change_here(cell))
  }

  if after != before { @grow(cell, after) }
}

fn Tracer.grow(edit self, cell: Cell, take value: Value) {
  @memory.overwrite(cell, value)
  @round.pass.has_grown = true
}

fn Tracer.call_in_play(edit self, id: Id, code: Code, arguments: Arguments) -> Value {
  if @round.stage is :restart and @begins_round(code) {
    @here().aftermath = none
    return unknown()
  }

  was_in_rounds = @round.stage is :rounds
  @round.stage = @stage_of_call(code)
  if @round.stage is :setup_again and code == @setups_play() { @round.later_call.is_found = true }
  result = @follow_call(id, code, arguments)
  if was_in_rounds { @round.stage = :rounds }
  result
}

// A function has one frame for each place that calls it, and is followed once in each pass.
fn Tracer.follow_call(edit self, id: Id, code: Code, arguments: Arguments) -> Value {
  call_site = @site
  is_restart = code == @entries.restart
  (source, site) = if is_restart { (code.source, Site(0)) } else { (@here().source, call_site) }
  frame = @made_at(Birthplace { frame: none, source, site, kind: :frame, code }, whole(0))
  @bind_parameters(id, code, frame, arguments)

  // What the restart does isn't play's doing.
  if is_restart {
    if @round.stage is :rounds { @note_arguments(code, frame) }
    @come_back(frame, call_site, @ending_of_restart(frame))
    return unknown()
  }

  result = result_of(frame)
  if @round.pass.followed.add(frame) {
    syntax = @syntax(code.source)
    @write(result, @run_body(@activation(code, frame), syntax.functions[code.index].body))
    @site = call_site
  }

  last_frame = @round.taken_over.get(frame) else frame
  @come_back(last_frame, call_site, copy @round.restarts.endings.get(last_frame))
  made = present(@memory.get(result))
  if is_generator(@function(code)) {
    for generator in values.objects(made) {
      @round.restarts.generator_frames[generator] = last_frame
    }
  }

  made
}

// Calls each function once, with all of the receivers that it's bound to.
fn Tracer.call_all(edit self, callee: Value, arguments: Arguments) -> Value {
  var result = Value()
  var receivers = Map<Id, Value>()
  var inert_methods = Set<Text>()
  var reaches_library = false
  for atom in callee {
    match atom {
      :method(function, receiver) => {
        receivers.get_or_insert(function, Value()).put(@as_seen(receiver))
        continue
      }
      :member(id, name) => {
        if @memory.kind(id) is not :container(_, _) { reaches_library = true }

        // Such a call gives the same answer for every receiver, and there may be thousands.
        if @memory.kind(id) is :foreign
            and not @changes_loaded(id, last_part(name))
            and not @empty_queues.has(id)
            and is_inert(last_part(name))
            and not inert_methods.add(name) {
          continue
        }
      }
      :object(_) => {}
      else => reaches_library = true
    }

    @note_browsing_call(atom, arguments)
    result.add_all(@call_atom(atom, arguments))
  }

  if reaches_library { @call_back(arguments) }
  for function, bound in receivers {
    result.add_all(@call_atom(:object(function), arguments.after(bound)))
  }

  result
}

// A library may call a function that it's given, as a timer or a sort does.
fn Tracer.call_back(edit self, arguments: Arguments) {
  passed = values.either(arguments.all())
  callbacks = passed.filter(atom => @is_callback(atom))
  if callbacks.is_empty() { return }
  others = passed.difference(callbacks)
  spread = others.union(@items_of(others).any()).union(unknown())
  _ = @call_all(callbacks, Arguments { spread })
}

fn Tracer.is_callback(self, atom: Atom) -> Bool {
  atom is :method(_, _) or (atom is :object(id) and @memory.kind(id) is :function(_))
}

// If the receiver has been lost track of, a call may be of any of the game's methods of that name.
fn Tracer.guess_methods(edit self, owner: Value, name: Str) -> Value {
  if not @is_playing() or not @round.pass.is_guessing { return Value() }
  if not owner.all(atom => atom is :term(_) | :stale(_) | :literal(:nothing)) { return Value() }
  var methods = Value()
  for id in 0..@memory.object_count() {
    if @memory.kind(id) is not :class(_) { continue }
    for function in values.objects(@memory.get(attribute(id, name))) {
      if @memory.kind(function) is not :function(_) { continue }
      stand_in =
        @made_at(Birthplace { frame: none, source: 0, site: 0, kind: :instance(id) }, whole(0))
      methods.add_all(@bind(:object(function), stand_in))
    }
  }

  methods
}

// Follows every part of a compound statement once. A local that was assigned before it is only
// known to still have that value if the statement doesn't assign it.
fn Tracer.run_in_play(edit self, statement: Statement) -> Bool {
  match statement.action {
    :branch(arms, otherwise) => {
      var taken: Aftermath = none
      for arm in arms {
        _ = @evaluate(arm.test)
        rest = @pass_test(arm.test)
        @run_apart(arm.body)
        taken = @jump(taken)
        @rejoin(rest)
      }

      @run_apart(otherwise)
      @rejoin(taken)
    }
    :repeat(test, the_loop) => @run_while_in_play(statement, test, the_loop)
    :for_each(target, source, the_loop) => {
      @take_over_setup()
      item = @items_of(@evaluate(source)).any()
      @forget(statement.binds)
      skipping = copy @here().aftermath
      @assign(target, item)
      breaks = @run_turn_in_play(the_loop.body)
      @rejoin(skipping)
      @run_apart(the_loop.otherwise)
      @rejoin(breaks)
    }
    :attempt(body, handlers, otherwise) => {
      raised = @run_attempted(body)
      finished = @jump(none)
      @forget(statement.binds)
      var handled: Aftermath = none
      for handler in handlers {
        @rejoin(raised)
        @run_apart(handler)
        handled = @jump(handled)
      }

      @rejoin(finished)
      @run_apart(otherwise)
      @rejoin(handled)
    }
    :give_back(expression) => {
      result = @evaluate(expression)
      @here().result.add_all(result)
      @return_in_play(@known(expression))
    }
    :restart(body) => @pass_block(body)
    :throw => @return_in_play(none)
    :leave_loop => {
      breaks = @jump(copy @here().jumps.breaks)
      @here().jumps.breaks = breaks
    }
    :next_turn => {
      continues = @jump(copy @here().jumps.continues)
      @here().jumps.continues = continues
    }
    :evaluate(expression) | :drop(expression, _) => {
      if @evaluate(expression) == exiting() { @here().aftermath = none }
      return true
    }
    :assign(targets, expression, _) => {
      value = @evaluate(expression)
      constant = @known(expression)
      for target in targets {
        @assign(target, value)
        @note_flag(target, constant)
      }

      return true
    }
    else => return false
  }

  @forget(statement.binds)
  if @round.stage is not :rounds and statement.action is :repeat(_, _) | :for_each(_, _, _) {
    @here().setup_loop_variables.extend(statement.binds)
  }

  true
}

// Every `while` of play's is followed here. One that carries on after a restart is also watched for
// what it holds, though only in the passes after the one that finds it to carry on.
fn Tracer.run_while_in_play(edit self, statement: Statement, test: Expression, the_loop: Loop) {
  @take_over_setup()
  is_hosts = @enter_host_loop()
  spot = (@here().frame, @spot())
  is_watched = @round.holding.lasting_loops.has(spot)
  if is_watched { @begin_watch() }
  @forget(statement.binds)
  if @round.stage is :rounds { @watch_flags(test) }
  if @setup.loops.has(spot.1) { @call_setup_callbacks() }

  @round.holding.open_whiles += 1
  aftermath = @run_while_for_aftermath(test, the_loop)
  @round.holding.open_whiles -= 1

  if is_watched {
    @end_watch(aftermath)
  } else if (aftermath is not none or @is_at_script_loop()) and not @is_in_plain_generator() {
    @round.holding.lasting_loops[spot] = @current_play()
    @round.pass.has_grown = true
  }

  if is_hosts { @round.host.open_loops -= 1 }
}

fn Tracer.run_apart(edit self, statements: [Statement]) {
  before = copy @here().recent
  @run_all(statements)
  @here().recent.retain((name, value) => before.get(name) == value)
}

fn Tracer.forget(edit self, names: [Text]) {
  for name in names { @here().recent.swap_remove(name) }
}

// A restart that's a block. Play passes it as it does a call of a restart, which is given all the
// variables of the function that the block is in.
part of tracer

// What a round has found of the function that the block is in.
type Host {
  block_frame: Id? = none,  // It has all that the host's variables may hold at the block.
  open_loops: Int = 0,      // How many calls of the host are in its outermost loop.
  spare_frame: Id? = none,  // It has what its locals may hold outside that loop.
}

// Whether the latest play came to the block.
pub fn Tracer.has_met_block(self) -> Bool { @round.host.block_frame is not none }

// The outermost `while` around the block in its function.
pub fn Tracer.host_loop(self) -> read OwnLoop? { (try @game.sources[0].syntax.block).loops.first() }

// The script's loop and then the host's, each with the function that it's in.
pub fn Tracer.own_loops(self) -> List<(Code, OwnLoop)> {
  var loops = List<(Code, OwnLoop)>()
  if @syntax(0).named_loop is some(named) {
    loops.push((Code { source: 0, index: named.function }, named.own))
  }

  if @host_loop() is some(own) { loops.push((@entries.host, own)) }
  loops
}

// Whether a restart that calls the function has gone back to play, as it has by a block's own loop.
fn Tracer.begins_round(self, code: Code) -> Bool {
  @entries.begins_play(code) or (code == @entries.host and @host_loop() is not none)
}

fn Tracer.pass_block(edit self, body: [Statement]) {
  code = @entries.restart
  frame = @made_at(Birthplace { frame: none, source: 0, site: 0, kind: :frame, code }, whole(0))
  if @round.stage is :rounds {
    for name, value in @latest_locals() { @write(attribute(frame, name), value) }
    @round.host.block_frame = frame
    @note_arguments(code, frame)
  }

  @come_back(frame, 0, Knowledge {})
  stage = replace(edit @round.stage, :restart)
  @run_all(body)
  @round.stage = stage
}

// What each of the current call's locals may hold at this point in play.
fn Tracer.latest_locals(self) -> Map<Text, Value> {
  var locals = @locals_in(@here().frame)
  if @is_in_script_loop() { return locals }
  for name, value in @here().recent {
    if not is_made_up(name) { locals[name] = value }
  }

  locals
}

// How play comes back from a restart that's a function. In the script's loop it's followed as a
// block is, so that a flag that it sets counts in the same way.
fn Tracer.ending_of_restart(edit self, frame: Id) -> Aftermath {
  if @entries.script_loop is none { return Knowledge {} }
  if @round.pass.followed.add(frame) {
    code = @entries.restart
    syntax = @syntax(code.source)
    stage = replace(edit @round.stage, :restart)
    activation = Activation { ..@activation(code, frame), aftermath: Knowledge {} }
    _ = @run_body(activation, syntax.functions[code.index].body)
    @round.stage = stage
  }

  @round.restarts.endings.get(frame)
}

// A block may use any local of its host's, though only the parameters are checked.
fn Tracer.give_host_locals(edit self, frame: Id) {
  for name, value in @locals_in(@round.host.block_frame else return) {
    cell = attribute(frame, name)
    if not @memory.is_set(cell) { @memory.set(cell, value) }
  }
}

// Follows the block where it stands, as the startup does.
fn Tracer.run_block(edit self, body: [Statement]) {
  @run_all(body)
  @note_first_restart()
}

fn Tracer.end_block(edit self, ending: Ending) {
  if @switching is :restarting(_) and ending is :quit { @is_live = false }
  if not @is_in_restart() { return }
  match ending {
    :last_line => @leave_restart(none, goes_on: @may_go_on(0))
    :jump(loops_left) => @leave_restart(@here().span, goes_on: @may_go_on(loops_left))
    :quit => @is_live = false
  }
}

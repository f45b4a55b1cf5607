// When the restart is a block in a function's `while`, that function's locals are state. The frame
// in which the setup came to the loop stands for every call of it, and play's changes leave its
// cells stale, as they do globals.
part of tracer

fn Tracer.is_host_local(self, cell: Cell) -> Bool {
  @host_frame == cell.object and cell.key is :attribute(name) and not is_made_up(name)
}

// The names of those locals.
pub fn Tracer.state_locals(self) -> List<Text> {
  if @host_frame is not none and @syntax(0).block is some(block) { block.state_names } else { [] }
}

fn Tracer.is_host_loop(self, spot: Spot) -> Bool {
  @game.sources[0].syntax.block is some(block)
    and block.loops.any(own => spot == Spot { source: 0, start: own.span.start })
}

// Call this after the startup. If that found no way to the host's loop, the host is called for it.
fn Tracer.find_host_frame(edit self) {
  host = @entries.host
  id = @function_object(host)
  if @reached_host() is none and id is some(function) {
    @note_sighting(Map())
    @setup.looks_further = true
    @setup.depth = @stack.size
    @setup.is_running = true
    arguments = Arguments { keywords: @arguments_for(host) }
    _ = @call_function(function, host, arguments) catch Started(_) { Value() }
    @settle()
  }

  // With no way there at all, its locals have no starting values.
  frame = @reached_host() else @memory.allocate(:frame, whole(0))
  if id is some(function) {
    @memory.set(Cell { object: frame, key: :parent }, @memory.at(function, :parent))
  }

  @setup.frames.add(frame)
  @host_frame = frame
}

fn Tracer.reached_host(self) -> Id? {
  @setup.reached.filter_map((_, callers) => callers.get(@entries.host)?.frame).first()
}

// At the host's outermost loop, the current call goes on in the host's frame. Returns whether this
// is that loop.
fn Tracer.enter_host_loop(edit self) -> Bool {
  frame = @host_frame else return false
  if @round.stage is not :rounds or @host_loop()?.span != @here().span or @here().source != 0 {
    return false
  }

  for name, value in @latest_locals() {
    cell = attribute(frame, name)
    @accumulate(@spare_cell(cell), value)

    // An object with no starting value is only checked for what the loop leaves in it.
    if @reached_host() is none and @memory.get(cell) == just(:absent) {
      @memory.overwrite(cell, value.filter(values.is_reference).union(just(:absent)))
    }
  }

  own = replace(edit @here().frame, frame)
  if own != frame { @round.taken_over[own] = frame }
  @here().recent.clear()
  @round.host.open_loops += 1
  true
}

// What a local may hold apart from its state: what another call gave it above the loop, or what
// it's given after the loop.
fn Tracer.spare_cell(edit self, cell: Cell) -> Cell {
  place = Birthplace { frame: cell.object, source: 0, site: 0, kind: :frame }
  frame = @round.host.spare_frame else @made_at(place, whole(0))
  @round.host.spare_frame = frame
  Cell { object: frame, key: cell.key }
}

fn Tracer.spare_value(self, cell: Cell) -> Value {
  if not @is_playing() or not @is_host_local(cell) { return Value() }
  present(@memory.at(@round.host.spare_frame else return Value(), cell.key))
}

// How play goes on from its setup, which the startup has already run.
part of tracer

// Play is followed from its top, to find its way to the loop. Until then it changes nothing.
// If play is called again, though, its setup may change what the last round left.
// A restart changes nothing either, and is only followed to see where play goes next.
type Stage = setup | setup_again | rounds | restart

// Whether a write in play is only the setup's way of giving a cell its starting value.
fn Tracer.is_setting_up(self, cell: Cell) -> Bool {
  cell.object < @round.first_new and match @round.stage {
    :setup => true
    :setup_again if @may_play_again() => @is_assigning_afresh(cell)
    :setup_again => @is_made_by_setup(cell.object)
      or @setup.assigned.has(cell)
      or @setup.refilled.has(cell.object)
    :rounds | :restart => false
  }
}

fn Tracer.has_setup(self, code: Code) -> Bool {
  not @setup.reached.is_empty()
    and @setup.reached.value_at(0).has(code)
    and @entries.plays.has(code)
}

fn Tracer.stage_of_call(self, code: Code) -> Stage {
  if @round.stage is not :rounds or not @has_setup(code) { return @round.stage }
  if @stack.size == 1 and not @setup.is_repeated { :setup } else { :setup_again }
}

// At a loop that ends the setup, play's calls take over its frames, and so the objects that it
// made.
fn Tracer.take_over_setup(edit self) {
  spot = @spot()
  if not @setup.loops.has(spot) and @setup.outer_loop != spot { return }
  if @round.stage is :restart { return }
  stage = replace(edit @round.stage, :rounds)
  if stage is not :rounds { @take_over_frames(stage) }
  if copy @setup.reached.get(spot) is some(callers) { @add_originals(callers) }
}

fn Tracer.take_over_frames(edit self, stage: Stage) {
  callers = @setup.reached.value_at(0)
  for edit call in @stack {
    caller = callers.get(call.code else continue) else continue
    if call.frame == caller.frame { continue }
    for name, original in caller.locals {
      var value = copy original

      // A later call of play may fetch other objects, or work out other values.
      if stage is :setup_again {
        current = call.recent.get(name) else @memory.get(attribute(call.frame, name))
        is_varying = @setup.varying_locals.has(attribute(caller.frame, name))
        value.add_all(current.filter(atom => {
          if is_varying {
            atom is not :absent
          } else {
            atom is :object(id) and id < @round.first_new
          }
        }))
      }

      call.recent[name] = value
    }

    @round.taken_over[call.frame] = caller.frame
    call.frame = caller.frame
  }
}

// Play has made its own copy of each object that it makes after the setup, or again in an outer
// loop.
fn Tracer.add_originals(edit self, callers: Map<Code, Caller>) {
  for at in 0..@stack.size {
    caller = callers.get(@stack[at].code else continue) else continue
    if @host_frame == @stack[at].frame { continue }
    for name, original in caller.locals {
      cell = attribute(@stack[at].frame, name)
      current = @stack[at].recent.get(name) else @memory.get(cell)
      if values.objects(current).all(id => id < @round.first_new) { continue }
      @write(cell, original)
      if edit @stack[at].recent.get(name) is some(value) { value.add_all(original) }
    }
  }
}

fn Tracer.call_setup_callbacks(edit self) {
  for arguments in copy @setup.callbacks {
    // Some were only given on a path that the setup tried and took back.
    if values.either(arguments.all()).filter_map(values.referent).all(id => @exists(id)) {
      @call_back(arguments)
    }
  }
}

// Tries proposed lines on a state, as if the restart had them.
part of tracer

// The cells that some lines used, among those that existed before them.
pub data Trial {
  reads: Set<Cell>,
  writes: Set<Cell>,
  reads_unset: Bool,  // They may read a local that has no value.
}

pub fn Tracer.undo(edit self, mark: Mark) { @memory.undo(mark) }

// Makes the state that of having taken any one of some paths from a mark.
pub fn Tracer.go_to(edit self, mark: Mark, paths: [Path]) { @memory.merge(mark, paths) }

// Follows the last function in `lines`, which is given the same arguments as the restart.
pub fn Tracer.try_out(edit self, take lines: Source, arguments: Map<Text, Value>) -> Trial {
  code = Code { source: @game.sources.size, index: lines.syntax.functions.size - 1 }
  syntax = copy lines.syntax
  @game.sources.push(lines)
  @settle()
  @phase = :restart
  mark = @memory.mark()
  @restart_run = RestartRun { mark }
  @reads.clear()
  frame = @host_frame else @memory.allocate(:frame, whole(0))
  if @host_frame is none {
    for name, value in arguments { @memory.set(attribute(frame, name), value) }
  }

  _ = @run_body(@activation(code, frame), syntax.functions[code.index].body) catch Started(_) {
    only_in_startup()
  }

  Trial {
    reads_unset: @restart_run.reads_unset,
    reads: @reads.filter(cell => cell.object < mark.object_count),
    writes: Set.of(@restart_run.touched.keys()).filter(cell => {
      cell.object < mark.object_count
        and (@memory.kind(cell.object) is not :frame or @is_host_local(cell))
    }),
  }
}

// The module whose globals a source uses. Lines that are being tried belong to the restart's.
fn Tracer.module_of(self, source: Size) -> Id {
  if source < @module_count { source } else { @entries.restart.source }
}

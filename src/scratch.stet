// What's never mentioned, in a loop that's named by its line or is around a block: its scratch
// variables, and the flags that only end it.
import ./callees
import ./entries { Entries }
import ./liveness { Turns }
import ./memory { Cell, Code, attribute }
import ./python { Name, is_made_up }
import ./tracer/tracer { Spot, Tracer }

// `played` is the state after a round of play.
pub fn find(played: Tracer) -> Set<Cell> {
  loops = played.own_loops()
  if loops.is_empty() { return Set() }
  Entries { plays, restart, host, script_loop } = played.entries
  found = callees.find(played.game)
  var turns = Turns {
    game: played.game,
    callees: found,
    host,
    roots: plays + found.loose.keys(),
    loops: played.lasting_loops(),
    outermost: played.host_loop().map(own => Spot { source: 0, start: own.span.start }),
  }

  // If a handler or a library may call the restart, any loop may carry on after it.
  if script_loop is some(own) {
    others = turns.roots.filter(code => code != own)
    turns.has_every_loop = turns.leads_to(host, others) or not turns.leads_to(host, [own])
    if turns.has_every_loop { turns.roots.push(host) }
  }

  var cells = Set<Cell>(), state = Set<Cell>()
  for (code, own) in loops {
    var own_turns = copy turns
    own_turns.loops.add(Spot { source: 0, start: own.span.start })
    for cell, name in variables(played, code, own.binds) {
      if own_turns.may_read_old(name) { state.add(cell) } else { cells.add(cell) }
    }
  }

  // The restart's lines only count as the loop's for what play never changes. That keeps a block
  // and a function alike.
  changed = Set.of(played.changes.map(change => change.cell))
  assigned = played.function(restart).body.flat_map(statement => copy statement.binds)
  for cell, name in variables(played, host, assigned) {
    if not changed.has(cell) and not turns.may_read_old(name) { cells.add(cell) }
  }

  cells.difference(state).union(played.ending_flags())
}

// The script's globals and the locals that are state, among some names in a function.
fn variables(played: Tracer, code: Code, names: [Text]) -> Map<Cell, Name> {
  var found = Map<Cell, Name>()
  for id in names {
    if code.source != 0 or is_made_up(id) { continue }
    if not played.function(code).outline.locals.has(id) {
      found[attribute(0, id)] = Name { id, scope: :module }
    } else if played.host_frame is some(frame) {
      found[attribute(frame, id)] = Name { id, scope: :local(0) }
    }
  }

  found
}

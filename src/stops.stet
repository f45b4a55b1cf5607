// Finds where a restart's reset lines go.
import ./findings { Findings }
import ./places { Place, Survey }
import ./python { Finalizer, Span }
import ./spared
import ./tracer/tracer { Exit }

// Somewhere to put lines, the ways out that pass it, and the leftovers that are seen after it.
pub data Stop { before: Span?, ending: Finalizer? = none, exits: List<Exit>, seen: List<Place> }

pub fn before_exit(found: Findings, survey: Survey, exit: Exit) -> Stop {
  Stop { before: exit.span, exits: [copy exit], seen: seen_leaving(found, survey, exit) }
}

pub fn finalizers(found: Findings) -> List<Finalizer> {
  restart = found.start.entries.restart
  span = found.start.function(restart).span
  found.start.game.sources[restart.source].syntax.finalizers.filter(
    each => span.start <= each.start < span.end
  )
}

// Returns none if lines can go before the jumps that pass through it.
pub fn at_end_of(found: Findings, survey: Survey, finalizer: Finalizer) -> Stop? {
  exits = found.run.exits.filter(exit => {
    exit.span is some(span)
      and finalizer.start <= span.start < finalizer.first.start
      and not found.run.play_calls.has(span)
  })

  if exits.all(exit => seen_leaving(found, survey, exit).is_empty()) { return none }
  later = found.run.looks.needed().filter(look => look.statement.start >= finalizer.last.end)
  seen = spared.seen(found, survey, later.map(look => copy look.sight))
  Stop { before: none, ending: finalizer, exits, seen }
}

// The leftovers that the restart still has to see once it has begun to leave.
fn seen_leaving(found: Findings, survey: Survey, exit: Exit) -> List<Place> {
  spared.seen(found, survey, found.run.looks.needed_to_leave(exit.span else return []))
}

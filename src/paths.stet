// Finds out which paths through the restart restore a place, so that a reason says only what's
// true.
import ./comparison { Comparison }
import ./memory { Cell }
import ./places { Place }
import ./tracer/tracer { RestartRun, Route, Tracer, Way }

// The number of routes doubles with each `if`, so the search for one has to stop somewhere.
const most_routes = 200

pub type Paths { comparison: Comparison, run: read RestartRun, state: Tracer }

pub fn Paths.new(comparison: Comparison, run: read RestartRun) -> Paths {
  Paths { comparison, run, state: copy comparison.after }
}

fn Paths.is_restored(self, place: Place) -> Bool {
  Comparison { ..@comparison, after: @state }.is_restored(place)
}

// The lines at which the restart can leave without having written the cell or restored the place.
pub fn Paths.exits_without(edit self, cell: Cell, place: Place) -> List<Size> {
  var lines = List<Size>()
  for exit in @run.exits {
    span = exit.span else continue
    if exit.paths.any(writes => writes.has(cell)) { continue }
    @state.go_to(@run.mark, exit.paths)
    if not @is_restored(place) { lines.push(span.line) }
  }

  lines
}

// Returns the labels of the places that some route is seen to restore. Routes with fewer detours
// are tried first.
pub fn Paths.ever_restored(edit self, wanted: [Place]) -> Set<Text> {
  var restored = Set<Text>(), routes = Way.all.map(usual => Route { usual }), next = 0
  while next < routes.size and restored.size < wanted.size {
    route = copy routes[next]
    next += 1
    @state.undo(@run.mark)
    (crossings, has_ended) = @state.restart_along(route)
    for place in wanted {
      if has_ended and not restored.has(place.label) and @is_restored(place) {
        restored.add(place.label)
      }
    }

    for way in Way.all.filter(way => way != route.usual) {
      for crossing in crossings {
        if routes.size == most_routes or route.detours.has(crossing) { continue }
        var other = copy route
        other.detours[crossing] = way
        routes.push_unique(other)
      }
    }
  }

  restored
}

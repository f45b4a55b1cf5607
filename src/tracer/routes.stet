// Follows the restart along one route at a time. Once its paths are merged, a value shows that some
// path doesn't restore it, but not whether any path does.
part of tracer

// A spot in a statement where the restart may go two ways.
pub data Crossing { source: Size, start: Size, sort: CrossingSort }

pub type CrossingSort =
  | arm(Size)  // An `if` or an `elif`, by how many arms are left.
  | expression
  | handlers  // The first way is for nothing to be raised.
  | turns     // The first way is for a loop to take just one.

pub type Way = first | second | both

// A route goes the same way each time that it comes to a crossing.
pub data Route { usual: Way, detours: Map<Crossing, Way> = Map() }

pub fn Route.way_at(self, crossing: Crossing) -> Way { @detours.get(crossing) else @usual }

// Whether it never goes both ways, so that no values are merged at a crossing.
pub fn Route.is_single(self) -> Bool {
  @usual is not :both and @detours.all((_, way) => way is not :both)
}

// Like `restart`. Returns the crossings that it came to, and whether it got to an end.
pub fn Tracer.restart_along(edit self, take route: Route) -> (Set<Crossing>, Bool) {
  @route = route
  has_ended = {
    _ = @restart()
    true
  } catch _ {
    false
  }

  @route = none
  (copy @restart_run.crossings, has_ended)
}

fn Tracer.way(edit self, sort: CrossingSort) -> Way {
  route = @route else return :both
  crossing = Crossing { source: @here().source, start: @here().span.start, sort }
  @restart_run.crossings.add(crossing)
  route.way_at(crossing)
}

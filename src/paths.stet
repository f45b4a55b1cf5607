// Finds out which paths through the restart restore a place, so that a reason says only what's
// true.
import ./certainty { surely_differs }
import ./comparison { Comparison }
import ./links { Links, Standing, View }
import ./memory { Cell }
import ./merges { Merge }
import ./places { Place }
import ./tracer/tracer { Crossing, RestartRun, Route, Tracer, Way }
import ./values

// The number of routes doubles with each `if`, so the search for one has to stop somewhere.
const most_routes = 200

pub type Paths { comparison: Comparison, run: read RestartRun, state: Tracer }

pub fn Paths.new(comparison: Comparison, run: read RestartRun) -> Paths {
  Paths { comparison, run, state: copy comparison.after }
}

// What the routes through the restart were seen to do to a place.
pub data Tally {
  is_ever_restored: Bool = false,
  is_ever_left: Bool = false,
  has_doubt: Bool = false,  // Some route may do either, or wasn't tried.
}

fn Tally.is_mixed(self) -> Bool { @is_ever_restored and @is_ever_left }

// Whether it's certain that only some paths restore the place, or else that none does.
pub fn Tally.is_certain(self) -> Bool { @is_ever_left and (@is_ever_restored or not @has_doubt) }

fn Paths.now(self) -> Comparison { Comparison { ..@comparison, after: @state } }

// The lines at which the restart is sure to be able to leave without having written the cell or
// restored the place.
pub fn Paths.exits_without(edit self, cell: Cell, place: Place) -> List<Size> {
  var lines = List<Size>()
  for exit in @run.exits {
    span = exit.span else continue
    if exit.paths.any(path => path.has(cell)) { continue }
    @state.go_out(@run.mark, [copy exit])
    if not place.is_left_behind(@state) and surely_differs(@now(), place) { lines.push(span.line) }
  }

  lines
}

// Returns a tally for each place. Routes with fewer detours are tried first.
pub fn Paths.tally(edit self, wanted: [Place]) -> List<Tally> {
  var tallies = wanted.map(place => Tally { is_ever_left: surely_differs(@comparison, place) })
  var routes = Way.all.map(usual => Route { usual }), next = 0
  while next < routes.size and not tallies.all(tally => tally.is_mixed()) {
    route = copy routes[next]
    next += 1
    @state.undo(@run.mark)
    (crossings, has_ended) = @state.restart_along(route)

    // A loop may never really take just one turn, so such a route can't show that a place is left.
    is_real = crossings.all(each => each.sort is not :turns or route.way_at(each) is not :first)
    for at, edit tally in tallies {
      if not has_ended or tally.is_mixed() { continue }
      if @now().has_start_value(wanted[at]) {
        tally.is_ever_restored = true
      } else if wanted[at].is_left_behind(@state) {
        continue
      } else if is_real and surely_differs(@now(), wanted[at]) {
        tally.is_ever_left = true
      } else if is_real and route.is_single() {
        tally.has_doubt = true
      }
    }

    for way in Way.all.filter(way => way != route.usual) {
      for crossing in crossings {
        if routes.size == most_routes or route.detours.has(crossing) { continue }
        var other = copy route
        other.detours[crossing] = way
        routes.push_unique(other)
      }
    }
  }

  tallies.map(tally => Tally { ..tally, has_doubt: tally.has_doubt or routes.size == most_routes })
}

// The positions of the links that some path through the restart cuts, apart from those `known`.
pub fn cut_links(
  comparison: Comparison,
  run: RestartRun,
  links: Links,
  known: Set<Size>,
) -> List<Size> {
  if links.all.is_empty() { return [] }
  var view = View.new(links, comparison.start, comparison.after)
  var cut = List<Size>(), unsure = List<Size>()
  for at, link in links.all {
    if known.has(at) { continue }
    standing = view.standing(link)
    if standing.is_broken and standing.choices == 0 {
      cut.push(at)
    } else if not standing.is_sure {
      unsure.push(at)
    }
  }

  if unsure.is_empty() { return cut }
  var traced = Paths.new(comparison, run)
  for at in unsure {
    var splits_left = most_routes
    is_cut = traced.may_break(Route { usual: :both }, edit splits_left, now => {
      var own = View.new(links, now.start, now.after)
      own.standing(links.all[at])
    })

    if is_cut { cut.push(at) }
  }

  cut
}

// The merges that some path through the restart makes, apart from those `known`.
pub fn new_merges(comparison: Comparison, run: RestartRun, known: [Merge]) -> List<Merge> {
  if not run.written.any((_, value) => value.any(values.is_reference)) { return [] }
  found = merges.find(comparison)
    .filter(merge => known.all(each => each.place != merge.place or each.other != merge.other))
  if found.all(merge => merge.choices == 0) { return found }
  var traced = Paths.new(comparison, run), real = List<Merge>()
  for merge in found {
    var splits_left = most_routes
    is_real = merge.choices == 0
      or traced.may_break(Route { usual: :both }, edit splits_left, now => {
        again = merge.in_state(now) else return Standing { is_sure: true }
        Standing { is_broken: true, choices: again.choices }
      })

    if is_real { real.push(merge) }
  }

  real
}

// Only splits a route at a crossing that makes a difference to how something stands.
fn Paths.may_break(
  edit self,
  route: Route,
  edit splits_left: Int,
  judge: fn(Comparison) -> Standing,
) -> Bool {
  (standing, crossings) = @standing_along(route, judge)
  if standing.is_sure { return false }
  if splits_left == 0 or (standing.is_broken and standing.choices == 0) { return true }
  for crossing in crossings.filter(each => not route.detours.has(each)) {
    var first = copy route, second = copy route
    first.detours[crossing] = :first
    second.detours[crossing] = :second
    if @standing_along(first, judge).0 != standing or @standing_along(second, judge).0 != standing {
      splits_left -= 1
      return @may_break(first, edit splits_left, judge)
        or @may_break(second, edit splits_left, judge)
    }
  }

  standing.is_broken
}

fn Paths.standing_along(
  edit self,
  route: Route,
  judge: fn(Comparison) -> Standing,
) -> (Standing, Set<Crossing>) {
  @state.undo(@run.mark)
  (crossings, has_ended) = @state.restart_along(route)
  (if has_ended { judge(@now()) } else { Standing { is_sure: true } }, crossings)
}

// Works out which places may need a reset line, the candidates for each, and what order they go in.
import graph
import ./candidates { Candidate, compile, rebinding }
import ./comparison { owned }
import ./findings { Findings }
import ./memory { Cell }
import ./order
import ./places { Place, Survey }
import ./recipes { Recipes }
import ./relinking { Duty }
import ./spared { holds_kept_state }
import ./tracer/tracer { Tracer, Trial }
import ./values { Id, Value }
import ./wording { Snippet }

// A leftover or a linked name, and the ways that it might be reset.
pub data Job {
  place: Place,
  candidates: List<Candidate>,
  // The objects with persisting fields that the place has to go on leading to.
  persisting_parts: List<Id>,
  links: List<Size> = [],  // These are as in its Duty.
  renewing: List<Size> = [],
  is_only_link: Bool = false,  // It only needs a line while one of those is cut.
}

pub type Jobs {
  pub readonly all: List<Job>,
  pub readonly minds_links: Bool,
  by_cell: Map<Cell, Size>,  // Has each job's cell both at the start and after the restart.
}

fn Jobs.new(found: Findings, take all: List<Job>, minds_links: Bool) -> Jobs {
  var by_cell = Map<Cell, Size>()
  for at, job in all {
    by_cell[job.place.start_cell] = at
    if job.place.cell_in(found.after) is some(cell) { by_cell[cell] = at }
  }

  Jobs { all, minds_links, by_cell }
}

// A job for each leftover, which only restores its value. `saved` is from `spared.saved`.
pub fn for_values(found: Findings, survey: Survey, saved: Set<Id>) -> Jobs {
  planner = Planner.new(found, survey, saved)
  all = planner.counters_last(planner.unrestored_places()).map(place => planner.value_job(place))
  Jobs.new(found, all, minds_links: false)
}

// Those jobs with their links too, and one for each other name that may have to be linked again.
pub fn for_values_and_links(found: Findings, survey: Survey, saved: Set<Id>) -> Jobs {
  planner = Planner.new(found, survey, saved)
  link_recipes = planner.recipes.for_links()
  duties = relinking.find(found, survey)
  var wanted = planner.unrestored_places()
  for cell, duty in duties {
    if wanted.all(each => each.start_cell != cell) { wanted.push(duty.place) }
  }

  all = planner.counters_last(places.oldest_first(wanted, found.start)).map(place => {
    planner.linking_job(place, duties.get(place.start_cell) else Duty { place }, link_recipes)
  })

  Jobs.new(found, all, minds_links: true)
}

type Planner {
  found: read Findings,
  survey: read Survey,
  saved: read Set<Id>,
  recipes: Recipes,
  opened: Set<Id>,
  unrestored: Set<Text>,  // The labels of the places whose values need a line.
  replaced: List<Text>,   // Those whose old objects play still holds.
}

fn Planner.new(found: read Findings, survey: read Survey, saved: read Set<Id>) -> Planner {
  Planner {
    found,
    survey,
    saved,
    recipes: Recipes.new(found, survey),
    opened: Set.of(survey.opened.keys()),
    unrestored: Set.of(found.unrestored().map(place => copy place.label)),
    replaced: found.leftovers
      .filter(each => each.reason is :replaced(_))
      .map(each => copy each.place.label),
  }
}

// A record is usually reset field by field. But one that has become another has to be made anew.
fn Planner.unrestored_places(self) -> List<Place> {
  differing = @survey.places.filter(each => @unrestored.has(each.label))
  merged = @survey.records.filter(each => @found.merges.any(merge => merge.place == each))
  if merged.is_empty() { return differing }
  places.oldest_first(differing + merged.filter(each => @unrestored.has(each.label)), @found.start)
}

fn Planner.counters_last(self, wanted: [Place]) -> List<Place> {
  wanted.sorted_by(each => @recipes.is_counter(each))
}

// If it mayn't, its job has no candidates.
fn Planner.may_have_line(self, place: Place) -> Bool {
  not @replaced.has(place.label)
    and rebinding(@found, place) is none
    and not holds_kept_state(@found, place, @opened)
}

fn Planner.value_job(self, place: Place) -> Job {
  Job {
    place,
    candidates: if @may_have_line(place) { @value_candidates(place) } else { [] },
    persisting_parts: @persisting_parts(place),
  }
}

fn Planner.linking_job(self, place: Place, duty: Duty, link_recipes: Recipes) -> Job {
  is_only_link = not @unrestored.has(place.label)
  var proposed = List<Candidate>()
  if @may_have_line(place) {
    if not is_only_link { proposed = @value_candidates(place) }
    proposed.append(link_candidates(@found, link_recipes, duty))
  }

  Job {
    place,
    candidates: proposed,
    persisting_parts: @persisting_parts(place),
    links: duty.links,
    renewing: duty.renewing,
    is_only_link,
  }
}

fn Planner.value_candidates(self, place: Place) -> List<Candidate> {
  if place.cell_in(@found.after) is some(cell) and @saved.has(cell.object) {
    @remaking_candidates(place)
  } else {
    @recipes.for_place(place).filter_map(snippet => compile(@found, snippet))
  }
}

// A field of an object that's been saved is reset by making that anew, or else what holds it. That
// mustn't lose a field that the patch has no business with.
fn Planner.remaking_candidates(self, field: Place) -> List<Candidate> {
  others = @found.changed_by_restart + @survey.kept + @survey.passed_over
  @survey.records
    .filter(record => field.is_within(record) and not others.any(each => each.is_within(record)))
    .reversed()
    .flat_map(record => {
      inner = @survey.records.filter(each => each.is_within(record))
      @recipes.for_place(record)
        .filter_map(snippet => Candidate { ..try compile(@found, snippet), relinked: copy inner })
    })
}

fn link_candidates(found: Findings, recipes: Recipes, duty: Duty) -> List<Candidate> {
  place = duty.place
  var snippets = List<Snippet>()
  if not duty.links.is_empty() or not duty.renewing.is_empty() {
    firsts = duty.links.map(at => copy found.links.all[at].first)
    for snippet in recipes.relinking(place, firsts) { snippets.push_unique(snippet) }
  }

  var candidates = snippets.filter_map(snippet => compile(found, snippet))
  if holds_kept_state(found, place, Set()) { return candidates }

  // The names that are its parts come first, and then those that only hold some of them too.
  own = found.links.all.filter(link => link.first.start_cell == place.start_cell)
  parts = own.filter(link => link.second.object_in(found.start) is some(id) and link.shared.has(id))
  for at, links in [parts, own] {
    if links.is_empty() or (at > 0 and parts.size == own.size) { continue }
    others = links.map(link => copy link.second)
    for snippet in recipes.with_other_names(place, others) {
      candidate = compile(found, snippet) else continue
      candidates.push(Candidate { ..candidate, relinked: copy others })
    }
  }

  candidates
}

fn Planner.persisting_parts(self, place: Place) -> List<Id> {
  Findings { start, after, .. } = @found
  if after.marked_count(start) == 0 { return [] }
  owned(start, start.memory.get(place.start_cell), Set())
    .filter(id => after.has_persisting_part(id))
    .filter_map(id => copy @survey.opened.get(id))
}

pub fn Job.has_persisting_parts(self, state: Tracer) -> Bool {
  if @persisting_parts.is_empty() { return true }
  cell = @place.cell_in(state) else return false
  parts = owned(state, state.memory.get(cell), Set())
  @persisting_parts.all(id => parts.has(id))
}

// Returns the jobs' positions, each after those that it depends on. `arguments` are the restart's.
pub fn Jobs.in_order(self, found: Findings, arguments: Map<Text, Value>) -> List<Int> {
  var needs = @read_by_best(found, arguments)
  if @minds_links { needs = @with_link_needs(found, needs) }
  order.dependencies_first(@with_merge_needs(found, needs))
}

// What each job's best candidate depends on.
fn Jobs.read_by_best(self, found: Findings, arguments: Map<Text, Value>) -> List<List<Int>> {
  var state = copy found.start, needs = List<List<Int>>()
  for at, job in @all {
    mark = state.memory.mark()
    best = job.candidates.first() else {
      needs.push([])
      continue
    }

    needs.push(@read_by(at, state.try_out(best.code, arguments)))
    state.undo(mark)
  }

  needs
}

// Until two records are separate again, a line for a field of one would change both.
fn Jobs.with_merge_needs(self, found: Findings, take needs: List<List<Int>>) -> List<List<Int>> {
  for merge in found.merges {
    later = Int(@by_cell.get(merge.place.start_cell) else continue)
    for at, job in @all {
      is_field = merge.names().any(name => job.place != name and job.place.is_within(name))
      if is_field and not graph.reachable([later], each => copy needs[each]).has(at) {
        needs[at].push(later)
      }
    }
  }

  needs
}

// A second name's line also comes after the first's, and a field's after its object's. None of the
// needs that links bring is kept if it would close a circle, and so lose a leftover its line.
fn Jobs.with_link_needs(self, found: Findings, take needs: List<List<Int>>) -> List<List<Int>> {
  var wishes = List<(Size, Int)>(), reads = List<(Size, Int)>()
  for at, job in @all {
    followed = job.links.map(link => copy found.links.all[link].first) + [copy job.place]
    for other, each in @all {
      if followed.any(place => place.is_within(each.place)) { wishes.push((at, other)) }
    }

    for other in copy needs[at] {
      if not job.is_only_link and not @all[other].is_only_link { continue }
      needs[at].retain(each => each != other)
      reads.push((at, other))
    }
  }

  for (at, other) in wishes + reads {
    if not graph.reachable([other], each => copy needs[each]).has(at) { needs[at].push(other) }
  }

  needs
}

// The other jobs whose places some lines read, and don't set for themselves.
pub fn Jobs.read_by(self, job: Size, trial: Trial) -> List<Int> {
  trial.reads.filter_map(cell => {
    other = try @by_cell.get(cell)
    if other == job or trial.writes.has(cell) { none } else { Int(other) }
  })
}

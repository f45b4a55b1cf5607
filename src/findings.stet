// Plays round after round until nothing new turns up, and gathers what the restart leaves over.
// Later rounds show what goes wrong only after a restart, as when the restart hands play a
// template and not a copy of it.
import ./comparison { Comparison }
import ./entries { Entries }
import ./explanations { Leftover, Review, held_leftovers }
import ./first_round
import ./game { Game }
import ./holdings { Held, Holdings }
import ./keeping { keep, restart_keeping, state_named }
import ./links { Link, Links }
import ./memory { Cell }
import ./merges { Merge }
import ./owners { Owners }
import ./paths
import ./places { Place }
import ./scratch
import ./tracer/tracer { RestartRun, Tracer }
import ./values { Id }

// The states that a check went through. `after` and `run` are those of the last restart.
pub data Findings {
  leftovers: List<Leftover>,
  changed_by_restart: List<Place>,  // These differ from the start too, but play has no part in it.
  kept: List<Place>,                // These are marked to persist.
  whole_labels: Set<Text>,          // Among the names that were given to persist.
  held: List<Held>,                 // These have to stay in their places.
  links: Links,
  cut: Set<Size>,             // The positions of the links that the restart may cut.
  covered: List<Place> = [],  // These are left over too, but are fields of what's cut off.
  merges: List<Merge>,        // Their places may be listed for other reasons.
  start: Tracer,
  after: Tracer,
  run: RestartRun,
}

pub fn Findings.labels(self) -> List<Text> { @leftovers.map(leftover => copy leftover.place.label) }

pub fn Findings.is_held(self, place: Place) -> Bool { @held.any(each => each.place == place) }

pub fn Findings.intact_links(self) -> List<Link> {
  List
    .filled_by(@links.all.size, at => Size(at))
    .filter(at => not @cut.has(at))
    .map(at => copy @links.all[at])
}

// The leftovers whose values differ from the start, or whose objects have become one.
pub fn Findings.unrestored(self) -> List<Place> {
  @leftovers.filter(each => each.reason is not :cut_off(_)).map(each => copy each.place) + @covered
}

// Every place that differs from the start.
pub fn Findings.differing(self) -> List<Text> {
  @labels() + @changed_by_restart.map(place => copy place.label)
}

pub fn check(game: Game, entries: Entries, persisting: [Text] = []) -> Findings {
  // Nothing that's marked to persist, or that `--persist` names, is listed.
  claim if succeeds {
    every leftover in result.leftovers { is_unmarked(leftover.place, result.after, persisting) }
  }

  claim if succeeds {
    every place in result.changed_by_restart { is_unmarked(place, result.after, persisting) }
  }

  // But a game with no marks is told of all that was found.
  claim if succeeds and persisting.is_empty() and result.after.has_no_marks() {
    last play_rounds returned all and all.leftovers.size == result.leftovers.size
  }

  var found = play_rounds(game, entries, persisting)

  // A later round may find a mark on something that an earlier one listed.
  found.leftovers.retain(
    leftover => not is_left_alone(leftover.place, found.after, persisting, found.whole_labels)
  )
  found.changed_by_restart.retain(
    place => not is_left_alone(place, found.after, persisting, found.whole_labels)
  )
  found
}

spec fn is_unmarked(place: Place, state: Tracer, persisting: [Text]) -> Bool {
  not state.is_marked(place.start_cell) and every name in persisting { name != place.label }
}

fn is_left_alone(place: Place, state: Tracer, persisting: [Text], whole_labels: Set<Text>) -> Bool {
  state.persists(place.start_cell) or persisting.any(name => place.answers_to(name, whole_labels))
}

fn play_rounds(game: Game, entries: Entries, persisting: [Text]) -> Findings {
  var (start, after) = first_round.play(game, entries, persisting)
  start.passed_over = scratch.find(after)
  after.passed_over = start.passed_over
  named = state_named(persisting, start, after)
  keep(named, start, edit after)
  used = places.used(start, after)
  var progress = Progress {}
  loop {
    var (played, run) = restart_keeping(named, start, edit after)
    if after.merge_renewals(start) { (played, run) = restart_keeping(named, start, edit after) }
    survey = places.survey(start, after)
    comparison = Comparison { start, after, survey }
    holding = if played is some(state) {
      holdings.find(comparison, state, run, persisting, named.whole_labels)
    } else {
      Holdings {}
    }

    if progress.is_first_round() { progress.links = links.find(start, used, after) }
    progress.add_identities(comparison, run)
    progress.add_values(comparison, run, holding)
    has_found_more = progress.end_round(comparison)
    if not has_found_more {
      progress.changed_by_restart.retain((label, _) => not progress.leftovers.has(label))
      return with_merged(with_cut_off(Findings {
        leftovers: progress.leftovers.values(),
        changed_by_restart: progress.changed_by_restart.values(),
        kept: survey.kept + holding.kept,
        whole_labels: named.whole_labels,
        held: holding.held + holdings.of_handlers(comparison, run),
        links: progress.links,
        cut: progress.cut,
        merges: progress.merges,
        start,
        after,
        run,
      }))
    }

    after.play()
  }
}

// What the rounds so far have found. The maps are by label.
type Progress {
  leftovers: Map<Text, Leftover> = Map(),
  changed_by_restart: Map<Text, Place> = Map(),
  links: Links = Links {},
  cut: Set<Size> = Set(),
  merges: List<Merge> = [],

  // These show whether a round has found anything new.
  discoveries: Int = 0,
  sharings: List<Sharing> = [],  // One for each round that has ended.
}

fn Progress.is_first_round(self) -> Bool { @sharings.is_empty() }

// Adds the links that this round's restart cuts, and the objects that it makes one.
fn Progress.add_identities(edit self, comparison: Comparison, run: RestartRun) {
  @cut.extend(paths.cut_links(comparison, run, @links, @cut))
  @merges.append(paths.new_merges(comparison, run, @merges))
}

// Adds the places that this round leaves differing from the start, and those that play still holds.
fn Progress.add_values(edit self, comparison: Comparison, run: RestartRun, holding: Holdings) {
  Comparison { start, survey, .. } = comparison
  differing = List.filled_by(survey.places.size, at => Size(at)).filter(at => {
    not @leftovers.has(survey.places[at].label) and not comparison.is_restored(survey.places[at])
  })

  var review = Review.new(comparison, run), fresh = Map<Text, Leftover>()
  review.trace_paths(differing)
  for at in differing {
    place = survey.places[at]
    if review.leftover(at) is some(leftover) {
      fresh[place.label] = leftover
    } else {
      @changed_by_restart[place.label] = place
    }
  }

  for leftover in held_leftovers(holding, @leftovers, start) {
    fresh[leftover.place.label] = leftover
  }

  for place in places.oldest_first(fresh.values().map(leftover => copy leftover.place), start) {
    @leftovers[place.label] = fresh.get(place.label) else panic("the place came from there")
  }
}

// Returns whether the round found anything new. In the end one won't, since the counts only grow,
// and the game has only so many objects, names and places.
fn Progress.end_round(edit self, comparison: Comparison) -> Bool {
  count =
    altered_count(comparison.start, comparison.after) + @leftovers.size + @changed_by_restart.size
  latest = sharing(comparison)
  is_new = count > @discoveries or not @sharings.has(latest)
  @discoveries = count
  @sharings.push(latest)
  is_new
}

// Lists the second name of each link that's cut, in place of its fields.
fn with_cut_off(take found: Findings) -> Findings {
  added = unlisted(found, found.cut.keys().sorted().map(at => {
    link = found.links.all[at]
    Leftover { place: link.second, reason: :cut_off(link.first.label), change: link.change }
  }))

  found.covered =
    found.leftovers.map(each => copy each.place).filter(place => is_within_any(place, added))
  found.leftovers.retain(each => not found.covered.has(each.place))
  with_more(found, added)
}

// Lists the later name of each merge. Its fields stay listed too.
fn with_merged(take found: Findings) -> Findings {
  added = unlisted(found, found.merges.map(merge => Leftover {
    place: merge.place,
    reason: if merge.other is some(other) { :sharing_with(other.label) } else { :holding_twice },
    change: merge.change,
  }))

  with_more(found, added)
}

// Leaves out each whose place is listed already, or is a field of one that is or will be. Of two
// for one place, it keeps the first.
fn unlisted(found: Findings, proposed: [Leftover]) -> List<Leftover> {
  var kept = List<Leftover>()
  for leftover in proposed {
    if is_within_any(leftover.place, found.leftovers) or is_within_any(leftover.place, kept) {
      continue
    }

    kept.retain(each => not each.place.is_within(leftover.place))
    kept.push(leftover)
  }

  kept
}

fn is_within_any(place: Place, leftovers: [Leftover]) -> Bool {
  leftovers.any(each => place.is_within(each.place))
}

fn with_more(take found: Findings, added: [Leftover]) -> Findings {
  if added.is_empty() { return found }
  found.changed_by_restart.retain(place => not is_within_any(place, added))
  all = Map.of(found.leftovers + added, each => (copy each.place.label, copy each))
  found.leftovers = places.oldest_first(all.values().map(each => copy each.place), found.start)
    .map(place => copy all[place.label])
  found
}

// Which places hold the same object after a restart, and which object that is if it's a starting
// one. Until this repeats, a later round may reach something by a new name.
type Sharing = Set<(Id?, List<Text>)>

fn sharing(comparison: Comparison) -> Sharing {
  Comparison { start, after, survey } = comparison
  var owners = Owners {}
  for at, place in survey.places {
    if place.cell_in(after) is some(cell) { owners.add(after, survey.replacements, at, cell) }
  }

  Set.of(owners.of_object.map((id, holders) => {
    original: Id? = if id < start.memory.object_count() { id } else { none }
    (original, holders.map(at => copy survey.places[at].label))
  }))
}

// How many of the starting objects and their attributes play has changed so far.
fn altered_count(start: Tracer, after: Tracer) -> Int {
  cells = after.changes
    .map(change => change.cell)
    .filter(cell => cell.object < start.memory.object_count())
  Set.of(cells.map(cell => if cell.key is :attribute(_) {
    copy cell
  } else {
    Cell { object: cell.object, key: :shape }
  })).size
}

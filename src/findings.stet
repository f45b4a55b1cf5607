// Plays round after round until nothing new turns up, and works out what the restart leaves over
// and why. Later rounds show what goes wrong only after a restart, as when the restart hands play a
// template and not a copy of it.
import ./comparison { Comparison }
import ./entries { Entries }
import ./explanations { Leftover, Reason, Review, held_leftovers }
import ./first_round
import ./game { Game }
import ./holdings { Held, Holdings }
import ./keeping { keep, restart_keeping, state_named }
import ./links { Link, Links }
import ./memory { Cell }
import ./merges { Merge }
import ./owners { Owners }
import ./paths
import ./places { Place }
import ./scratch
import ./tracer/tracer { Change, RestartRun, Tracer }
import ./values { Id }

// The states that a check went through. `after` and `run` are those of the last restart.
pub data Findings {
  leftovers: List<Leftover>,
  changed_by_restart: List<Place>,  // These differ from the start too, but play has no part in it.
  kept: List<Place>,                // These are marked to persist.
  whole_labels: Set<Text>,          // Among the names that were given to persist.
  held: List<Held>,                 // These have to stay in their places.
  links: Links,
  cut: Set<Size>,             // The positions of the links that the restart may cut.
  covered: List<Place> = [],  // These are left over too, but are fields of what's cut off.
  merges: List<Merge>,        // Their places may be listed for other reasons.
  start: Tracer,
  after: Tracer,
  run: RestartRun,
}

pub fn Findings.labels(self) -> List<Text> { @leftovers.map(leftover => copy leftover.place.label) }

pub fn Findings.is_held(self, place: Place) -> Bool { @held.any(each => each.place == place) }

pub fn Findings.intact_links(self) -> List<Link> {
  List
    .filled_by(@links.all.size, at => Size(at))
    .filter(at => not @cut.has(at))
    .map(at => copy @links.all[at])
}

// The leftovers whose values differ from the start, or whose objects have become one.
pub fn Findings.unrestored(self) -> List<Place> {
  @leftovers.filter(each => each.reason is not :cut_off(_)).map(each => copy each.place) + @covered
}

// Every place that differs from the start.
pub fn Findings.differing(self) -> List<Text> {
  @labels() + @changed_by_restart.map(place => copy place.label)
}

pub fn check(game: Game, entries: Entries, persisting: [Text] = []) -> Findings {
  // Nothing that's marked to persist, or that `--persist` names, is listed.
  claim if succeeds {
    every leftover in result.leftovers { is_unmarked(leftover.place, result.after, persisting) }
  }

  claim if succeeds {
    every place in result.changed_by_restart { is_unmarked(place, result.after, persisting) }
  }

  // But a game with no marks is told of all that was found.
  claim if succeeds and persisting.is_empty() and result.after.has_no_marks() {
    last play_rounds returned all and all.leftovers.size == result.leftovers.size
  }

  var found = play_rounds(game, entries, persisting)

  // A later round may find a mark on something that an earlier one listed.
  found.leftovers.retain(
    leftover => not is_left_alone(leftover.place, found.after, persisting, found.whole_labels)
  )
  found.changed_by_restart.retain(
    place => not is_left_alone(place, found.after, persisting, found.whole_labels)
  )
  found
}

spec fn is_unmarked(place: Place, state: Tracer, persisting: [Text]) -> Bool {
  not state.is_marked(place.start_cell) and every name in persisting { name != place.label }
}

fn is_left_alone(place: Place, state: Tracer, persisting: [Text], whole_labels: Set<Text>) -> Bool {
  state.persists(place.start_cell) or persisting.any(name => place.answers_to(name, whole_labels))
}

fn play_rounds(game: Game, entries: Entries, persisting: [Text]) -> Findings {
  var (start, after) = first_round.play(game, entries, persisting)
  start.passed_over = scratch.find(after)
  after.passed_over = start.passed_over
  named = state_named(persisting, start, after)
  var leftovers = Map<Text, Leftover>()
  var changed_by_restart = Map<Text, Place>()
  var round = 0, discoveries = 0, sharings = List<Sharing>()
  keep(named, start, edit after)
  used = places.used(start, after)
  var linked = Links {}, cut = Set<Size>(), merged = List<Merge>()
  loop {
    if round > 0 { after.play() }
    var (played, run) = restart_keeping(named, start, edit after)
    if after.merge_renewals(start) { (played, run) = restart_keeping(named, start, edit after) }
    survey = places.survey(start, after)
    var review = Review.new(Comparison { start, after, survey }, run)
    if round == 0 { linked = links.find(start, used, after) }
    cut.extend(paths.cut_links(review.comparison, run, linked, cut))
    merged.append(paths.new_merges(review.comparison, run, merged))
    differing = List.filled_by(survey.places.size, at => Size(at)).filter(at => {
      not leftovers.has(survey.places[at].label)
        and not review.comparison.is_restored(survey.places[at])
    })

    review.trace_paths(differing)
    var fresh = Map<Text, Leftover>()
    for at in differing {
      place = survey.places[at]
      if review.leftover(at) is some(leftover) {
        fresh[place.label] = leftover
      } else {
        changed_by_restart[place.label] = place
      }
    }

    holding = if played is some(state) {
      holdings.find(review.comparison, state, run, persisting, named.whole_labels)
    } else {
      Holdings {}
    }

    for leftover in held_leftovers(holding, leftovers, start) {
      fresh[leftover.place.label] = leftover
    }

    for place in places.oldest_first(fresh.values().map(leftover => copy leftover.place), start) {
      leftovers[place.label] = fresh.get(place.label) else panic("the place came from there")
    }

    // These counts only grow, and the game has only so many objects, names and places.
    discoveries_before = discoveries
    discoveries = altered_count(start, after) + leftovers.size + changed_by_restart.size
    round += 1
    latest = sharing(review.comparison)
    is_sharing_new = not sharings.has(latest)
    sharings.push(latest)
    if is_sharing_new or discoveries > discoveries_before { continue }

    changed_by_restart.retain((label, _) => not leftovers.has(label))
    return with_merged(with_cut_off(Findings {
      leftovers: leftovers.values(),
      changed_by_restart: changed_by_restart.values(),
      kept: survey.kept + holding.kept,
      whole_labels: named.whole_labels,
      held: holding.held + holdings.of_handlers(review.comparison, run),
      links: linked,
      cut,
      merges: merged,
      start,
      after,
      run,
    }))
  }
}

// Lists the second name of each link that's cut in place of its fields, unless it's listed already.
fn with_cut_off(take found: Findings) -> Findings {
  var added = List<Leftover>()
  for link in found.cut.keys().sorted().map(at => copy found.links.all[at]) {
    if found.leftovers.any(each => link.second.is_within(each.place))
        or added.any(each => link.second.is_within(each.place)) {
      continue
    }

    added.retain(each => not each.place.is_within(link.second))
    added.push(for_identity(link.second, :cut_off(link.first.label), link.change))
  }

  if added.is_empty() { return found }
  found.covered = found.leftovers
    .map(each => copy each.place)
    .filter(place => added.any(each => place.is_within(each.place)))
  found.changed_by_restart.retain(place => not added.any(each => place.is_within(each.place)))
  found.leftovers.retain(each => not found.covered.has(each.place))
  with_more(found, added)
}

// Lists the later name of each merge, unless it's listed already or is a field of what is.
fn with_merged(take found: Findings) -> Findings {
  var added = List<Leftover>()
  for merge in found.merges {
    is_field =
      found.merges.any(each => each.place != merge.place and merge.place.is_within(each.place))
    if is_field
        or found.leftovers.any(each => merge.place.is_within(each.place))
        or added.any(each => each.place == merge.place) {
      continue
    }

    reason: Reason = if merge.other is some(other) {
      :sharing_with(other.label)
    } else {
      :holding_twice
    }

    added.push(for_identity(merge.place, reason, merge.change))
  }

  if added.is_empty() { return found }
  found.changed_by_restart.retain(place => not added.any(each => place.is_within(each.place)))
  with_more(found, added)
}

fn with_more(take found: Findings, added: [Leftover]) -> Findings {
  all = Map.of(found.leftovers + added, each => (copy each.place.label, copy each))
  found.leftovers = places.oldest_first(all.values().map(each => copy each.place), found.start)
    .map(place => copy all[place.label])
  found
}

// A leftover for which objects a place has, and not for their values.
fn for_identity(place: Place, reason: Reason, change: Change) -> Leftover {
  Leftover {
    place,
    reason,
    start_value: none,
    change,
    is_indirect: false,
    aliases: [],
    is_template: false,
  }
}

// Which places hold the same object after a restart, and which object that is if it's a starting
// one. Until this repeats, a later round may reach something by a new name.
type Sharing = Set<(Id?, List<Text>)>

fn sharing(comparison: Comparison) -> Sharing {
  Comparison { start, after, survey } = comparison
  var owners = Owners {}
  for at, place in survey.places {
    if place.cell_in(after) is some(cell) { owners.add(after, survey.replacements, at, cell) }
  }

  Set.of(owners.of_object.map((id, holders) => {
    original: Id? = if id < start.memory.object_count() { id } else { none }
    (original, holders.map(at => copy survey.places[at].label))
  }))
}

// How many of the starting objects and their attributes play has changed so far.
fn altered_count(start: Tracer, after: Tracer) -> Int {
  cells = after.changes
    .map(change => change.cell)
    .filter(cell => cell.object < start.memory.object_count())
  Set.of(cells.map(cell => if cell.key is :attribute(_) {
    copy cell
  } else {
    Cell { object: cell.object, key: :shape }
  })).size
}

// Plays round after round until nothing new turns up, and works out what the restart leaves over
// and why. Later rounds show what goes wrong only after a restart, as when the restart hands play a
// template and not a copy of it.
import ./certainty { surely_differs }
import ./comparison { Comparison, Remnant, owned, visible }
import ./entries { Entries }
import ./first_round
import ./game { Game }
import ./holdings { Held, Holdings }
import ./keeping { keep, restart_keeping, state_named }
import ./links { Link, Links }
import ./memory { Cell, attribute }
import ./merges { Merge }
import ./paths { Paths }
import ./places { Place, Survey }
import ./python { identifiers }
import ./scratch
import ./tracer/tracer { Change, RestartRun, Tracer }
import ./values { Id, Value, first_stale, just, only_object, present }

pub type Reason =
  | forgotten
  | some_paths(List<Size>)  // The lines where the restart leaves without it, if they're known.
  | local_instead(Size)     // The line where the restart assigns a local of the same name.
  | built_from(Text)        // Another place, whose leftover the restart puts in this one.
  | incomplete              // The restart changes it, but something of play's stays.
  | wrong_value(Text?)
  | no_start
  | replaced(Text)  // The local in which play still holds the old object.
  | only_in_play    // The place is one of play's own locals.
  | cut_off(Text)   // The place that it was linked to at the start.
  | holding_twice
  | sharing_with(Text)  // An older place, whose object was separate at the start.

pub data Leftover {
  place: Place,
  reason: Reason,
  is_certain: Bool = true,  // False if the restart may restore it, in a way that can't be followed.
  start_value: Text?,       // None if it can't be shown, as for a wrong value.
  change: Change?,          // One of play's changes to it.
  is_indirect: Bool,        // That change doesn't use its name.
  aliases: List<Text>,      // Other places that hold what was changed.
  is_template: Bool,
}

// The states that a check went through. `after` and `run` are those of the last restart.
pub data Findings {
  leftovers: List<Leftover>,
  changed_by_restart: List<Place>,  // These differ from the start too, but play has no part in it.
  kept: List<Place>,                // These are marked to persist.
  whole_labels: Set<Text>,          // Among the names that were given to persist.
  held: List<Held>,                 // These have to stay in their places.
  links: Links,
  cut: Set<Size>,             // The positions of the links that the restart may cut.
  covered: List<Place> = [],  // These are left over too, but are fields of what's cut off.
  merges: List<Merge>,        // Their places may be listed for other reasons.
  start: Tracer,
  after: Tracer,
  run: RestartRun,
}

pub fn Findings.labels(self) -> List<Text> { @leftovers.map(leftover => copy leftover.place.label) }

pub fn Findings.is_held(self, place: Place) -> Bool { @held.any(each => each.place == place) }

pub fn Findings.intact_links(self) -> List<Link> {
  List
    .filled_by(@links.all.size, at => Size(at))
    .filter(at => not @cut.has(at))
    .map(at => copy @links.all[at])
}

// The leftovers whose values differ from the start, or whose objects have become one.
pub fn Findings.unrestored(self) -> List<Place> {
  @leftovers.filter(each => each.reason is not :cut_off(_)).map(each => copy each.place) + @covered
}

// Every place that differs from the start.
pub fn Findings.differing(self) -> List<Text> {
  @labels() + @changed_by_restart.map(place => copy place.label)
}

pub fn check(game: Game, entries: Entries, persisting: [Text] = []) -> Findings {
  // Nothing that's marked to persist, or that `--persist` names, is listed.
  claim if succeeds {
    every leftover in result.leftovers { is_unmarked(leftover.place, result.after, persisting) }
  }

  claim if succeeds {
    every place in result.changed_by_restart { is_unmarked(place, result.after, persisting) }
  }

  // But a game with no marks is told of all that was found.
  claim if succeeds and persisting.is_empty() and result.after.has_no_marks() {
    last play_rounds returned all and all.leftovers.size == result.leftovers.size
  }

  var found = play_rounds(game, entries, persisting)

  // A later round may find a mark on something that an earlier one listed.
  found.leftovers.retain(
    leftover => not is_left_alone(leftover.place, found.after, persisting, found.whole_labels)
  )
  found.changed_by_restart.retain(
    place => not is_left_alone(place, found.after, persisting, found.whole_labels)
  )
  found
}

spec fn is_unmarked(place: Place, state: Tracer, persisting: [Text]) -> Bool {
  not state.is_marked(place.start_cell) and every name in persisting { name != place.label }
}

fn is_left_alone(place: Place, state: Tracer, persisting: [Text], whole_labels: Set<Text>) -> Bool {
  state.persists(place.start_cell) or persisting.any(name => place.answers_to(name, whole_labels))
}

fn play_rounds(game: Game, entries: Entries, persisting: [Text]) -> Findings {
  var (start, after) = first_round.play(game, entries, persisting)
  start.passed_over = scratch.find(after)
  after.passed_over = start.passed_over
  named = state_named(persisting, start, after)
  var leftovers = Map<Text, Leftover>()
  var changed_by_restart = Map<Text, Place>()
  var round = 0, discoveries = 0, sharings = List<Sharing>()
  keep(named, start, edit after)
  used = places.used(start, after)
  var linked = Links {}, cut = Set<Size>(), merged = List<Merge>()
  loop {
    if round > 0 { after.play() }
    var (played, run) = restart_keeping(named, start, edit after)
    if after.merge_renewals(start) { (played, run) = restart_keeping(named, start, edit after) }
    survey = places.survey(start, after)
    var review = Review.new(Comparison { start, after, survey }, run)
    if round == 0 { linked = links.find(start, used, after) }
    cut.extend(paths.cut_links(review.comparison, run, linked, cut))
    merged.append(paths.new_merges(review.comparison, run, merged))
    differing = List.filled_by(survey.places.size, at => Size(at)).filter(at => {
      not leftovers.has(survey.places[at].label)
        and not review.comparison.is_restored(survey.places[at])
    })

    review.trace_paths(differing)
    var fresh = Map<Text, Leftover>()
    for at in differing {
      place = survey.places[at]
      if review.leftover(at) is some(leftover) {
        fresh[place.label] = leftover
      } else {
        changed_by_restart[place.label] = place
      }
    }

    holding = if played is some(state) {
      holdings.find(review.comparison, state, run, persisting, named.whole_labels)
    } else {
      Holdings {}
    }

    for leftover in held_leftovers(holding, leftovers, start) {
      fresh[leftover.place.label] = leftover
    }

    for place in places.oldest_first(fresh.values().map(leftover => copy leftover.place), start) {
      leftovers[place.label] = fresh.get(place.label) else panic("the place came from there")
    }

    // These counts only grow, and the game has only so many objects, names and places.
    discoveries_before = discoveries
    discoveries = altered_count(start, after) + leftovers.size + changed_by_restart.size
    round += 1
    latest = sharing(review.comparison)
    is_sharing_new = not sharings.has(latest)
    sharings.push(latest)
    if is_sharing_new or discoveries > discoveries_before { continue }

    changed_by_restart.retain((label, _) => not leftovers.has(label))
    return with_merged(with_cut_off(Findings {
      leftovers: leftovers.values(),
      changed_by_restart: changed_by_restart.values(),
      kept: survey.kept + holding.kept,
      whole_labels: named.whole_labels,
      held: holding.held + holdings.of_handlers(review.comparison, run),
      links: linked,
      cut,
      merges: merged,
      start,
      after,
      run,
    }))
  }
}

// Lists the second name of each link that's cut in place of its fields, unless it's listed already.
fn with_cut_off(take found: Findings) -> Findings {
  var added = List<Leftover>()
  for link in found.cut.keys().sorted().map(at => copy found.links.all[at]) {
    if found.leftovers.any(each => link.second.is_within(each.place))
        or added.any(each => link.second.is_within(each.place)) {
      continue
    }

    added.retain(each => not each.place.is_within(link.second))
    added.push(for_identity(link.second, :cut_off(link.first.label), link.change))
  }

  if added.is_empty() { return found }
  found.covered = found.leftovers
    .map(each => copy each.place)
    .filter(place => added.any(each => place.is_within(each.place)))
  found.changed_by_restart.retain(place => not added.any(each => place.is_within(each.place)))
  found.leftovers.retain(each => not found.covered.has(each.place))
  with_more(found, added)
}

// Lists the later name of each merge, unless it's listed already or is a field of what is.
fn with_merged(take found: Findings) -> Findings {
  var added = List<Leftover>()
  for merge in found.merges {
    is_field =
      found.merges.any(each => each.place != merge.place and merge.place.is_within(each.place))
    if is_field
        or found.leftovers.any(each => merge.place.is_within(each.place))
        or added.any(each => each.place == merge.place) {
      continue
    }

    reason: Reason = if merge.other is some(other) {
      :sharing_with(other.label)
    } else {
      :holding_twice
    }

    added.push(for_identity(merge.place, reason, merge.change))
  }

  if added.is_empty() { return found }
  found.changed_by_restart.retain(place => not added.any(each => place.is_within(each.place)))
  with_more(found, added)
}

fn with_more(take found: Findings, added: [Leftover]) -> Findings {
  all = Map.of(found.leftovers + added, each => (copy each.place.label, copy each))
  found.leftovers = places.oldest_first(all.values().map(each => copy each.place), found.start)
    .map(place => copy all[place.label])
  found
}

// A leftover for which objects a place has, and not for their values.
fn for_identity(place: Place, reason: Reason, change: Change) -> Leftover {
  Leftover {
    place,
    reason,
    start_value: none,
    change,
    is_indirect: false,
    aliases: [],
    is_template: false,
  }
}

// Of two for one place, the better comes last. `known` has the leftovers of earlier rounds.
fn held_leftovers(holding: Holdings, known: Map<Text, Leftover>, start: Tracer) -> List<Leftover> {
  // A local that's already been blamed isn't listed again for the new object that it has next
  // round.
  strays = holding.strays.filter(
    stray => known.all((_, each) => each.reason != :replaced(stray.place.name))
  )
  holding.replaced.reversed()
      .map(each => held_leftover(each.place, :replaced(each.local), each.change, start))
    + strays.map(stray => held_leftover(stray.place, :only_in_play, stray.change, start))
}

fn held_leftover(place: Place, reason: Reason, change: Change, start: Tracer) -> Leftover {
  Leftover {
    place,
    reason,
    start_value: none,
    change,
    is_indirect: not words_of(change, start).has(own_name(place)),
    aliases: [],
    is_template: false,
  }
}

fn words_of(change: Change, state: Tracer) -> Set<Text> {
  Set.of(identifiers(state.game.sources[change.source].text[change.span.start..change.span.end]))
}

// Which places hold the same object after a restart, and which object that is if it's a starting
// one. Until this repeats, a later round may reach something by a new name.
type Sharing = Set<(Id?, List<Text>)>

fn sharing(comparison: Comparison) -> Sharing {
  Comparison { start, after, survey } = comparison
  var owners = Owners {}
  for at, place in survey.places {
    if place.cell_in(after) is some(cell) { owners.add(after, survey.replacements, at, cell) }
  }

  Set.of(owners.of_object.map((id, holders) => {
    original: Id? = if id < start.memory.object_count() { id } else { none }
    (original, holders.map(at => copy survey.places[at].label))
  }))
}

// How many of the starting objects and their attributes play has changed so far.
fn altered_count(start: Tracer, after: Tracer) -> Int {
  cells = after.changes
    .map(change => change.cell)
    .filter(cell => cell.object < start.memory.object_count())
  Set.of(cells.map(cell => if cell.key is :attribute(_) {
    copy cell
  } else {
    Cell { object: cell.object, key: :shape }
  })).size
}

// Which places each cell belongs to, by their positions in the survey, oldest name first.
type Owners { of_cell: Map<Cell, Size> = Map(), of_object: Map<Id, List<Size>> = Map() }

fn Owners.add(edit self, state: Tracer, opened: Set<Id>, place: Size, cell: Cell) {
  _ = @of_cell.get_or_insert(cell, place)
  for id in owned(state, state.memory.get(cell), opened) {
    @of_object.get_or_insert(id, []).push_unique(place)
  }
}

fn Owners.of(self, cell: Cell) -> List<Size> {
  if @of_cell.get(cell) is some(place) { [place] } else { @of_object.get(cell.object) else [] }
}

type Review {
  comparison: Comparison,
  run: read RestartRun,
  owners: Owners,
  first_changes: Map<Size, Change>,  // For each place that play changes.
  touched: Set<Size>,                // The places that the restart writes to, or into.
  // The places whose reason is :some_paths, with its lines.
  partial: Map<Size, List<Size>> = Map(),
  certain: Map<Size, Bool> = Map(),  // For the places whose paths were looked into.
}

fn Review.new(comparison: Comparison, run: read RestartRun) -> Review {
  var owners = Owners {}
  opened = Set.of(comparison.survey.opened.keys())
  for at, place in comparison.survey.places {
    owners.add(comparison.start, opened, at, place.start_cell)
  }

  var first_changes = Map<Size, Change>()
  for change in comparison.after.changes {
    if comparison.after.persists(change.cell) { continue }
    for place in owners.of(change.cell) { _ = first_changes.get_or_insert(place, change) }
  }

  // Play may also change a field by replacing the object that has it.
  replaced = Map.of(comparison.after.changes.reversed(), change => (change.cell, change))
  for at, place in comparison.survey.places {
    for cell in place.holding_cells(comparison.start) {
      if replaced.get(cell) is some(change) { _ = first_changes.get_or_insert(at, change) }
    }
  }

  for at, place in comparison.survey.places {
    if place.cell_in(comparison.after) is some(cell) {
      owners.add(comparison.after, comparison.survey.replacements, at, cell)
    }
  }

  touched = Set.of(run.touched.keys().flat_map(cell => owners.of(cell)))
  Review { comparison, run, owners, first_changes, touched }
}

fn Review.place(self, at: Size) -> read Place { @comparison.survey.places[at] }

// Looks into the places where the restart may or may not have overwritten what play left.
fn Review.trace_paths(edit self, differing: [Size]) {
  after = @comparison.after
  unsure = differing.filter_map(at => {
    cell = try @place(at).cell_in(after)
    remnant = try @comparison.first_leftover(cell)
    written = try [cell, remnant.cell].first_where(
      each => @run.touched.has(each) and after.memory.get(each).size > 1
    )
    (at, copy written)
  })

  if unsure.is_empty() { return }
  var traced = Paths.new(@comparison, @run), wanted = List<Size>()
  for (at, written) in unsure {
    lines = traced.exits_without(written, @place(at))
    if lines.is_empty() {
      wanted.push(at)
    } else {
      @partial[at] = lines
      @certain[at] = true
    }
  }

  for position, tally in traced.tally(wanted.map(at => copy @place(at))) {
    if tally.is_ever_restored { @partial[wanted[position]] = [] }
    @certain[wanted[position]] = tally.is_certain()
  }
}

// Explains a place that differs from the start. Returns none if play has no part in that.
fn Review.leftover(self, at: Size) -> Leftover? {
  Comparison { start, after, .. } = @comparison
  place = @place(at)
  cell = place.cell_in(after) else panic("the survey is of this state")
  remnant = @comparison.first_leftover(cell)
  if remnant is none and not @first_changes.has(at) { return none }

  // What's left may be of a change to some other place, which the restart then copied.
  var change = copy @first_changes.get(at)
  if remnant is some(found) and after.changes[found.change].cell == found.cell {
    change = after.changes[found.change]
  }

  reason = @reason(at, cell, remnant)
  var leftover = Leftover {
    place,
    is_certain: reason is not :some_paths(_) | :incomplete | :wrong_value(_)
      or (@certain.get(at) else surely_differs(@comparison, place)),
    reason,
    start_value: start.show(visible(start, place.start_cell)),
    change,
    is_indirect: false,
    aliases: [],
    is_template: false,
  }

  if change is some(made) { @find_aliases(at, made, edit leftover) }
  leftover
}

fn Review.reason(self, at: Size, cell: Cell, remnant: Remnant?) -> Reason {
  Comparison { start, after, .. } = @comparison
  place = @place(at)
  is_global = place.root == :module(after.entries.restart.source) and place.keys.size == 1
  if is_global
      and not has_own_local(after, place.name)
      and @run.touched.get(attribute(@run.frame, place.name)) is some(span) {
    return :local_instead(span.line)
  }

  if present(visible(start, place.start_cell)).is_empty() { return :no_start }
  found = remnant else return :wrong_value(after.show(visible(after, cell)))
  if not @touched.has(at) { return :forgotten }
  if @partial.get(at) is some(lines) { return :some_paths(lines) }
  sources = @owners.of(after.changes[found.change].cell)
  if sources.first() == at { return :incomplete }
  source = sources.first_where(each => @is_made_from(at, each, found)) else return :incomplete
  :built_from(@place(source).label)
}

// Whether the restart's local of this name is meant to be one. A `global` would spoil a variable
// that the function around a block assigns for itself.
fn has_own_local(state: Tracer, name: Str) -> Bool {
  Entries { restart, host, .. } = state.entries
  own = state.function(restart).span
  function = state.function(host)
  function.parameters.any(parameter => parameter.name == name)
    or state.game.sources[host.source].syntax.mentions.any(each => {
      each.id == name
        and each.is_assigned
        and each.owner == function.span.start
        and not (own.start <= each.start < own.end)
    })
}

// Sharing what play changed isn't enough. The restart has to read the source, and to put the
// remnant somewhere that's the place's own.
fn Review.is_made_from(self, at: Size, source: Size, remnant: Remnant) -> Bool {
  Comparison { start, after, survey } = @comparison
  own = @place(at).start_cell

  // If they're two names for one object, the restart may as well have made it from itself.
  if @run.reads.has(own)
      and only_object(start.memory.get(own)) is some(id)
      and @place(source).object_in(start) == id {
    return false
  }

  shared = @place(at).holding_cells(after)
  var ways_in = @place(source).holding_cells(after).filter(cell => not shared.has(cell))
  if @place(source).cell_in(after) is some(cell) { ways_in.push(cell) }
  ways_in.any(cell => @run.reads.has(cell)) and @run.written.any((cell, value) => {
    @owners.of(cell).has(at)
      and not @owners.of(cell).has(source)
      and (value.has(:stale(remnant.change))
        or owned(after, value, survey.replacements).has(remnant.cell.object))
  })
}

fn Review.find_aliases(self, at: Size, change: Change, edit leftover: Leftover) {
  Comparison { start, after, survey } = @comparison
  place = @place(at)
  words = words_of(change, start)
  var holder_name = own_name(place), holders = @owners.of(change.cell)
  is_field = @owners.of_cell.has(change.cell)
  if is_field {
    // A field has an alias if the change goes through another name for the object that has it.
    if place.keys.size < 2 { return }
    :attribute(name) = place.keys[place.keys.size - 2] else return
    holder_name = name
    for other, each in survey.places {
      if words.has(each.name)
          and each.cell_in(after) is some(cell)
          and after.memory.get(cell).has(:object(change.cell.object)) {
        holders.push(other)
      }
    }
  }

  leftover.aliases = holders.filter(other => other != at).map(other => copy @place(other).label)
  leftover.is_indirect =
    not words.has(holder_name) and not (is_field and leftover.aliases.is_empty())

  // What play is simply given as an argument is no template, though play never reads its name.
  is_unused = place.root is not :given(_)
    and not after.reads.has(place.start_cell)
    and not leftover.aliases.is_empty()
  is_constant = holder_name == holder_name.upper_ascii() or is_unused
  leftover.is_template = leftover.is_indirect and is_constant and holders.first() == at
}

// The name that a direct change would use: a constant's if the place is in one, and else its last.
fn own_name(place: Place) -> Text {
  if place.default_span is not none or place.is_cache() { return place.name }
  names = place.keys.filter_map(key => if key is :attribute(name) { copy name } else { none })
  names.first_where(name => name == name.upper_ascii()) else names.last() else place.name
}

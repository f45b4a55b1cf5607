// Explains each leftover: which of play's changes it comes from, and why the restart leaves it.
import ./certainty { surely_differs }
import ./comparison { Comparison, Remnant, owned, visible }
import ./entries { Entries }
import ./holdings { Holdings }
import ./memory { Cell, attribute }
import ./owners { Owners }
import ./paths { Paths }
import ./places { Place }
import ./python { identifiers }
import ./tracer/tracer { Change, RestartRun, Tracer }
import ./values { only_object, present }

pub type Reason =
  | forgotten
  | some_paths(List<Size>)  // The lines where the restart leaves without it, if they're known.
  | local_instead(Size)     // The line where the restart assigns a local of the same name.
  | built_from(Text)        // Another place, whose leftover the restart puts in this one.
  | incomplete              // The restart changes it, but something of play's stays.
  | wrong_value(Text?)
  | no_start
  | replaced(Text)  // The local in which play still holds the old object.
  | only_in_play    // The place is one of play's own locals.
  | cut_off(Text)   // The place that it was linked to at the start.
  | holding_twice
  | sharing_with(Text)  // An older place, whose object was separate at the start.

pub data Leftover {
  place: Place,
  reason: Reason,
  is_certain: Bool = true,  // False if the restart may restore it, in a way that can't be followed.
  start_value: Text? = none,  // None if it can't be shown, or the reason isn't about the value.
  change: Change?,  // One of play's changes to it.
  is_indirect: Bool = false,  // That change doesn't use its name.
  aliases: List<Text> = [],  // Other places that hold what was changed.
  is_template: Bool = false,
}

pub type Review {
  comparison: Comparison,
  run: read RestartRun,
  owners: Owners,
  first_changes: Map<Size, Change>,  // For each place that play changes.
  touched: Set<Size>,                // The places that the restart writes to, or into.
  // The places whose reason is :some_paths, with its lines.
  partial: Map<Size, List<Size>> = Map(),
  certain: Map<Size, Bool> = Map(),  // For the places whose paths were looked into.
}

pub fn Review.new(comparison: Comparison, run: read RestartRun) -> Review {
  var owners = Owners {}
  opened = Set.of(comparison.survey.opened.keys())
  for at, place in comparison.survey.places {
    owners.add(comparison.start, opened, at, place.start_cell)
  }

  var first_changes = Map<Size, Change>()
  for change in comparison.after.changes {
    if comparison.after.persists(change.cell) { continue }
    for place in owners.of(change.cell) { _ = first_changes.get_or_insert(place, change) }
  }

  // Play may also change a field by replacing the object that has it.
  replaced = Map.of(comparison.after.changes.reversed(), change => (change.cell, change))
  for at, place in comparison.survey.places {
    for cell in place.holding_cells(comparison.start) {
      if replaced.get(cell) is some(change) { _ = first_changes.get_or_insert(at, change) }
    }
  }

  for at, place in comparison.survey.places {
    if place.cell_in(comparison.after) is some(cell) {
      owners.add(comparison.after, comparison.survey.replacements, at, cell)
    }
  }

  touched = Set.of(run.touched.keys().flat_map(cell => owners.of(cell)))
  Review { comparison, run, owners, first_changes, touched }
}

fn Review.place(self, at: Size) -> read Place { @comparison.survey.places[at] }

// Looks into the places where the restart may or may not have overwritten what play left.
pub fn Review.trace_paths(edit self, differing: [Size]) {
  after = @comparison.after
  unsure = differing.filter_map(at => {
    cell = try @place(at).cell_in(after)
    remnant = try @comparison.first_leftover(cell)
    written = try [cell, remnant.cell].first_where(
      each => @run.touched.has(each) and after.memory.get(each).size > 1
    )
    (at, copy written)
  })

  if unsure.is_empty() { return }
  var traced = Paths.new(@comparison, @run), wanted = List<Size>()
  for (at, written) in unsure {
    lines = traced.exits_without(written, @place(at))
    if lines.is_empty() {
      wanted.push(at)
    } else {
      @partial[at] = lines
      @certain[at] = true
    }
  }

  for position, tally in traced.tally(wanted.map(at => copy @place(at))) {
    if tally.is_ever_restored { @partial[wanted[position]] = [] }
    @certain[wanted[position]] = tally.is_certain()
  }
}

// Explains a place that differs from the start. Returns none if play has no part in that.
pub fn Review.leftover(self, at: Size) -> Leftover? {
  Comparison { start, after, .. } = @comparison
  place = @place(at)
  cell = place.cell_in(after) else panic("the survey is of this state")
  remnant = @comparison.first_leftover(cell)
  if remnant is none and not @first_changes.has(at) { return none }

  // What's left may be of a change to some other place, which the restart then copied.
  var change = copy @first_changes.get(at)
  if remnant is some(found) and after.changes[found.change].cell == found.cell {
    change = after.changes[found.change]
  }

  reason = @reason(at, cell, remnant)
  var leftover = Leftover {
    place,
    is_certain: reason is not :some_paths(_) | :incomplete | :wrong_value(_)
      or (@certain.get(at) else surely_differs(@comparison, place)),
    reason,
    start_value: start.show(visible(start, place.start_cell)),
    change,
  }

  if change is some(made) { @find_aliases(at, made, edit leftover) }
  leftover
}

fn Review.reason(self, at: Size, cell: Cell, remnant: Remnant?) -> Reason {
  Comparison { start, after, .. } = @comparison
  place = @place(at)
  is_global = place.root == :module(after.entries.restart.source) and place.keys.size == 1
  if is_global
      and not has_own_local(after, place.name)
      and @run.touched.get(attribute(@run.frame, place.name)) is some(span) {
    return :local_instead(span.line)
  }

  if present(visible(start, place.start_cell)).is_empty() { return :no_start }
  found = remnant else return :wrong_value(after.show(visible(after, cell)))
  if not @touched.has(at) { return :forgotten }
  if @partial.get(at) is some(lines) { return :some_paths(lines) }
  sources = @owners.of(after.changes[found.change].cell)
  if sources.first() == at { return :incomplete }
  source = sources.first_where(each => @is_made_from(at, each, found)) else return :incomplete
  :built_from(@place(source).label)
}

// Whether the restart's local of this name is meant to be one. A `global` would spoil a variable
// that the function around a block assigns for itself.
fn has_own_local(state: Tracer, name: Str) -> Bool {
  Entries { restart, host, .. } = state.entries
  own = state.function(restart).span
  function = state.function(host)
  function.parameters.any(parameter => parameter.name == name)
    or state.game.sources[host.source].syntax.mentions.any(each => {
      each.id == name
        and each.is_assigned
        and each.owner == function.span.start
        and not (own.start <= each.start < own.end)
    })
}

// Sharing what play changed isn't enough. The restart has to read the source, and to put the
// remnant somewhere that's the place's own.
fn Review.is_made_from(self, at: Size, source: Size, remnant: Remnant) -> Bool {
  Comparison { start, after, survey } = @comparison
  own = @place(at).start_cell

  // If they're two names for one object, the restart may as well have made it from itself.
  if @run.reads.has(own)
      and only_object(start.memory.get(own)) is some(id)
      and @place(source).object_in(start) == id {
    return false
  }

  shared = @place(at).holding_cells(after)
  var ways_in = @place(source).holding_cells(after).filter(cell => not shared.has(cell))
  if @place(source).cell_in(after) is some(cell) { ways_in.push(cell) }
  ways_in.any(cell => @run.reads.has(cell)) and @run.written.any((cell, value) => {
    @owners.of(cell).has(at)
      and not @owners.of(cell).has(source)
      and (value.has(:stale(remnant.change))
        or owned(after, value, survey.replacements).has(remnant.cell.object))
  })
}

fn Review.find_aliases(self, at: Size, change: Change, edit leftover: Leftover) {
  Comparison { start, after, survey } = @comparison
  place = @place(at)
  words = words_of(change, start)
  var holder_name = own_name(place), holders = @owners.of(change.cell)
  is_field = @owners.of_cell.has(change.cell)
  if is_field {
    // A field has an alias if the change goes through another name for the object that has it.
    if place.keys.size < 2 { return }
    :attribute(name) = place.keys[place.keys.size - 2] else return
    holder_name = name
    for other, each in survey.places {
      if words.has(each.name)
          and each.cell_in(after) is some(cell)
          and after.memory.get(cell).has(:object(change.cell.object)) {
        holders.push(other)
      }
    }
  }

  leftover.aliases = holders.filter(other => other != at).map(other => copy @place(other).label)
  leftover.is_indirect =
    not words.has(holder_name) and not (is_field and leftover.aliases.is_empty())

  // What play is simply given as an argument is no template, though play never reads its name.
  is_unused = place.root is not :given(_)
    and not after.reads.has(place.start_cell)
    and not leftover.aliases.is_empty()
  is_constant = holder_name == holder_name.upper_ascii() or is_unused
  leftover.is_template = leftover.is_indirect and is_constant and holders.first() == at
}

// Of two for one place, the better comes last. `known` has the leftovers of earlier rounds.
pub fn held_leftovers(
  holding: Holdings,
  known: Map<Text, Leftover>,
  start: Tracer,
) -> List<Leftover> {
  // A local that's already been blamed isn't listed again for the new object that it has next
  // round.
  strays = holding.strays.filter(
    stray => known.all((_, each) => each.reason != :replaced(stray.place.name))
  )
  holding.replaced.reversed()
      .map(each => held_leftover(each.place, :replaced(each.local), each.change, start))
    + strays.map(stray => held_leftover(stray.place, :only_in_play, stray.change, start))
}

fn held_leftover(place: Place, reason: Reason, change: Change, start: Tracer) -> Leftover {
  Leftover { place, reason, change, is_indirect: not words_of(change, start).has(own_name(place)) }
}

fn words_of(change: Change, state: Tracer) -> Set<Text> {
  Set.of(identifiers(state.game.sources[change.source].text[change.span.start..change.span.end]))
}

// The name that a direct change would use: a constant's if the place is in one, and else its last.
fn own_name(place: Place) -> Text {
  if place.default_span is not none or place.is_cache() { return place.name }
  names = place.keys.filter_map(key => if key is :attribute(name) { copy name } else { none })
  names.first_where(name => name == name.upper_ascii()) else names.last() else place.name
}

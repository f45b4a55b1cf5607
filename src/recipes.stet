// Proposes ways to give a place its starting value, best first. These are guesses from how the
// startup built it, and drafts.stet only uses one that it has seen to work.
import ./comparison { owned, visible }
import ./findings { Findings }
import ./literals
import ./memory { Cell, Key, Kind }
import ./places { Place }
import ./tracer/tracer { Items, Step, Tracer, Write }
import ./values { Id, Value, only_object, present }
import ./wording { Snippet, Wording }

// A library's objects may refer to each other in a circle.
const deepest_attribute = 4

pub type Recipes {
  found: read Findings,
  start: read Tracer,
  after: read Tracer,
  places: [Place],
  records: [Place],
  opened: Set<Id>,
  not_parts: Set<Id>,  // Those, and what leads from a generator to its arguments.
  wording: Wording,
  writes_to: Map<Id, List<Size>>,  // For each object, positions in the history's writes.
  holders: Map<Id, List<Size>>,    // For each object, the places that hold it at the start.
  counters: List<Int> = [],        // Positions in `places`.
}

pub fn Recipes.new(found: read Findings, survey: read places.Survey) -> Recipes {
  Findings { start, after, .. } = found
  var writes_to = Map<Id, List<Size>>(), holders = Map<Id, List<Size>>()
  for at, write in start.history.writes { writes_to.get_or_insert(write.cell.object, []).push(at) }
  for at, place in survey.places {
    if only_object(start.memory.get(place.start_cell)) is some(id)
        and start.memory.kind(id).is_data() {
      holders.get_or_insert(id, []).push(at)
    }
  }

  wording = Wording.new(start, survey.places + survey.kept)
  var recipes = Recipes {
    found,
    start,
    after,
    places: survey.places,
    records: survey.records,
    opened: Set.of(survey.opened.keys()),
    not_parts: Set.of(survey.opened.keys()).union(start.generator_settings()),
    wording,
    writes_to,
    holders,
  }

  recipes.counters =
    List.filled_by(survey.places.size, at => at).filter(at => recipes.is_counter(survey.places[at]))
  recipes
}

pub fn Recipes.for_place(self, place: Place) -> List<Snippet> {
  value = visible(@start, place.start_cell)
  var recipes: List<Snippet?> = [@from_emptying(place)]
  if place.is_cache() or present(value).is_empty() { return recipes.filter_map(each => copy each) }
  recipes.push(@from_other_name(place))
  for is_literal in [false, true] { recipes.push(@from_attributes(place, is_literal)) }
  recipes.append(@from_setup(place))
  var snippet = Snippet {}
  if @wording.value(value, edit snippet) is some(text) {
    recipes.push(@assignment(place, [text], snippet))
  }

  recipes.push(@from_keyword(place))
  var distinct = List<Snippet>()
  for recipe in recipes.filter_map(each => copy each) { distinct.push_unique(recipe) }
  distinct
}

fn Recipes.from_setup(self, place: Place) -> List<Snippet?> {
  at = @binding(@first_cell(place)) else return []
  binding = @start.history.writes[at].step
  var recipes = List<Snippet?>()
  for builders in @ways_of_building(place, at) {
    for rewinds in [false, true] {
      recipes.push(@from_value(place, binding, builders, rewinds))
      if place.default_span is none {
        recipes.push(@from_steps(place, [@lift(binding, false)] + builders, rewinds))
      }
    }
  }

  recipes
}

// These word a shared object by the first name that it has, as it's the second that has lost it.
pub fn Recipes.for_links(self) -> Recipes {
  var recipes = copy self
  recipes.wording.prefer(@found.links.paths(@start), @found.links.all.map(link => copy link.second))
  recipes
}

// Ways to give a place what it shared with some others, starting with the setup's own.
pub fn Recipes.relinking(self, place: Place, firsts: [Place]) -> List<Snippet> {
  id = place.object_in(@start)
  aliases = firsts.filter(first => id is not none and first.object_in(@start) == id)

  // What the setup did to the value later, it may have done through one of the others.
  bare = @binding(place.start_cell).map(at => @lift(@start.history.writes[at].step, false))
  (
    @from_setup(place) + [if bare is some(step) { @from_steps(place, [step], false) } else { none }]
  ).filter_map(each => copy each)
    + aliases.filter_map(first => @from_name(place, first))
    + @with_other_names(place, [])
}

// The setup may have gone on to build a value through other names for its parts, as with
// `leader = party[0]` and then `leader.hp = 20`. These repeat all of that.
pub fn Recipes.with_other_names(self, place: Place, others: [Place]) -> List<Snippet> {
  bound_at = @binding(place.start_cell) else return []
  var parts = owned(@start, @start.memory.get(place.start_cell), @opened)
  for name in [place] + others {
    if name.object_in(@start) is some(id) { parts.add_all(@start.parts_of(id)) }
  }

  writes = (
    others.filter_map(other => @binding(other.start_cell))
      + parts.keys().flat_map(id => copy @writes_to.get(id) else [])
  ).filter(at => at > bound_at)
  [false, true].filter_map(is_far => {
    steps = [@lift(@start.history.writes[bound_at].step, false)] + @steps_of(writes, is_far)
    if steps[1..].any(step => step != steps[0] and @is_within(steps[0], step)) { return none }
    @from_steps(place, steps, false)
  })
}

// The line that first gave the place a value, if that reads no other state, as `enemies = []`
// doesn't.
pub fn Recipes.blank(self, place: Place) -> Snippet? {
  writes = @writes_of(@first_cell(place)).map(at => @step(@start.history.writes[at].step))
  step = try writes.last_where(each => each.value is not none)
  span = try step.value
  mentions = @start.game.sources[step.source].syntax.mentions.filter(
    each => span.start <= each.start < span.end
  )
  if not mentions.all(each => each.owner is none and @wording.is_constant(step.source, each.id)) {
    return none
  }

  var snippet = Snippet {}
  lines = try @wording.restate(step, span, edit snippet)
  @assignment(place, lines, snippet)
}

fn Recipes.step(self, at: Size) -> read Step { @start.history.steps[at] }

fn Recipes.writes_of(self, cell: Cell) -> List<Size> {
  (@writes_to.get(cell.object) else return []).filter(at => @start.history.writes[at].cell == cell)
}

// Where the startup put the place's value. What the restart is given was made under another name,
// and an enum member's value under the member's.
fn Recipes.first_cell(self, place: Place) -> Cell {
  if @start.is_members_value(place.start_cell)
      and place.holding_cells(@start).last() is some(cell) {
    return cell
  }

  if place.root is not :given(_) { return place.start_cell }
  value = @start.memory.get(place.start_cell)
  write = @start.history.writes.first_where(each => {
    @start.memory.get(each.cell) == value
      and (@start.memory.kind(each.cell.object) is not :frame
        or @start.is_setup_frame(each.cell.object))
  })

  copy write?.cell else place.start_cell
}

// The startup's last write to the cell.
fn Recipes.binding(self, cell: Cell) -> Size? { @writes_of(cell).last() }

// A counter's value is a side effect of what was counted, so its line is best left for last.
pub fn Recipes.is_counter(self, place: Place) -> Bool {
  at = @binding(place.start_cell) else return false
  write = @start.history.writes[at]
  @step(write.step).value is none and write.replaced is not none
}

// What's cached is dropped, to be made anew. `del` would fail on a property that hasn't been read.
fn Recipes.from_emptying(self, place: Place) -> Snippet? {
  emptying = if place.is_cache() {
    try @start.spell_clearing(place.start_cell.object)
  } else if @start.is_cached(place.start_cell) {
    ".__dict__.pop({literals.spell(:text(place.name))}, None)"
  } else {
    return none
  }

  var snippet = Snippet {}
  holder = try @wording.path(place.root, place.keys[..place.keys.size - 1], false, edit snippet)
  Snippet { ..snippet, lines: [holder + emptying] }
}

fn Recipes.from_other_name(self, place: Place) -> Snippet? {
  first = @places[(try @holders.get(try only_object(@start.memory.get(place.start_cell))))[0]]
  if first.start_cell == place.start_cell or place.default_span is not none { return none }

  // A record is its object's first name.
  if @records.has(place) { return none }
  @from_name(place, first)
}

fn Recipes.from_name(self, place: Place, first: Place) -> Snippet? {
  var snippet = Snippet {}
  target = try @wording.path(place.root, place.keys, true, edit snippet)
  line = "{target} = {try @wording.path(first.root, first.keys, false, edit snippet)}"
  Snippet { ..snippet, lines: [line] }
}

// A library's object that has been given commands has a life of its own, as a turtle does on the
// screen. So it's kept, and the attributes that the game gave it are set again.
fn Recipes.from_attributes(self, place: Place, is_literal: Bool) -> Snippet? {
  id = try only_object(@start.memory.get(place.start_cell))
  if @start.commands_to(Set.of([id])).is_empty() or place.keys.size > deepest_attribute {
    return none
  }

  var snippet = Snippet {}
  for key in @start.memory.keys(id) {
    :attribute(name) = key else continue
    cell = Cell { object: id, key }
    if @after.memory.get(cell) == @start.memory.get(cell) { continue }
    ways = @for_place(place.field(name, cell))
    snippet.append(try ways.get(if is_literal { ways.size - 1 } else { 0 }))
  }

  if snippet.lines.is_empty() { none } else { snippet }
}

// A container that has other names is refilled, so that they all see it reset. So is a default,
// one that can't be assigned, and one that the play loop holds or gives to the restart.
fn Recipes.refilled_as(self, place: Place) -> Kind? {
  value = @start.memory.get(place.start_cell)
  id = try only_object(value)
  is_shared = place.default_span is not none
    or place.root is :given(_)
    or @found.is_held(place)
    or @start.is_read_only(place.start_cell)
    or (try @holders.get(id)).size > 1
  if not is_shared or @after.memory.get(try place.cell_in(@after)) != value { return none }
  match @start.acts_as(id) {
    :container(:tuple, _) | :container(_, :frozen_set | :range | :iterator | :generator | :view) =>
      none
    :container(container, variety) => :container(container, variety)
    else => none
  }
}

fn Recipes.assignment(self, place: Place, value: [Text], take snippet: Snippet) -> Snippet? {
  refill = @refilled_as(place)
  if refill is none and place.default_span is not none { return none }
  target = try @wording.path(place.root, place.keys, refill is none, edit snippet)
  text = value.join("\n")
  if text == target { return none }
  is_empty = text is "[]" | "\{}" | "set()"
    or (only_object(@start.memory.get(place.start_cell)) is some(id)
      and @start.variety(id) is not :plain
      and @start.contents(id) == Items { each: [] })
  clearing = "{target}.clear()"
  snippet.lines.append(match refill {
    none => surround("{target} = ", value, "")
    some(:container(_, :group | :single_group)) if text.ends_with("()") => ["{target}.empty()"]
    some(:container(_, :group | :single_group)) =>
      ["{target}.empty()"] + surround("{target}.add(", value, ")")
    some(_) if is_empty => [clearing]
    some(:container(:list, :plain)) if text.starts_with("[") =>
      surround("{target}[:] = ", value, "")
    some(:container(:list, _)) => [clearing] + surround("{target}.extend(", value, ")")
    some(_) => [clearing] + surround("{target}.update(", value, ")")
  })

  snippet
}

fn surround(before: Str, take lines: List<Text>, after: Str) -> List<Text> {
  lines[0].insert(0, before)
  lines[lines.size - 1].add(after)
  lines
}

// Repeats the value that a step assigned, and then the steps that built on it.
fn Recipes.from_value(
  self,
  place: Place,
  binding: Size,
  builders: [Size],
  rewinds: Bool,
) -> Snippet? {
  var snippet = if rewinds { try @rewind(place, [binding] + builders) } else { Snippet {} }
  step = @step(binding)
  lines = try @wording.restate(step, try (place.default_span else step.value), edit snippet)
  @add_steps(try @assignment(place, lines, snippet), builders)
}

// A record with a field that persists can't be made anew, so this repeats one keyword of its call.
fn Recipes.from_keyword(self, place: Place) -> Snippet? {
  (step, span) = try @start.history.keywords.get(place.start_cell)
  if not @after.has_persisting_part(place.start_cell.object) { return none }
  var snippet = Snippet {}
  lines = try @wording.restate(@step(step), span, edit snippet)
  @assignment(place, lines, snippet)
}

fn Recipes.from_steps(self, place: Place, steps: [Size], rewinds: Bool) -> Snippet? {
  distinct = Set.of(steps).into_list()
  @add_steps(if rewinds { try @rewind(place, distinct) } else { Snippet {} }, distinct)
}

fn Recipes.add_steps(self, take snippet: Snippet, steps: [Size]) -> Snippet? {
  restart_name = @start.function(@start.entries.restart).name.split('.').last()
  for at in steps {
    lines = try @wording.restate(@step(at), @step(at).span, edit snippet)

    // Definitions and imports would make locals, and the restart mustn't call itself.
    if @wording.words(@step(at), @step(at).span)
        .any(word => word is "def" | "class" | "import" or word == restart_name) {
      return none
    }

    snippet.lines.append(lines)
  }

  snippet
}

// Sets the counters that some steps advance back to where they were before those steps.
fn Recipes.rewind(self, place: Place, steps: [Size]) -> Snippet? {
  var snippet = Snippet {}
  for at in @counters {
    other = @places[at]
    if other.start_cell == place.start_cell { continue }
    writes = @writes_of(other.start_cell).map(each => @start.history.writes[each])
    first =
      writes.first_where(write => steps.any(step => @is_within(write.step, step))) else continue
    snippet = try @assignment(other, [literals.spell(try first.replaced)], snippet)
  }

  if snippet.lines.is_empty() { none } else { snippet }
}

fn Recipes.is_within(self, inner: Size, outer: Size) -> Bool {
  var at = inner
  while at > outer { at = @step(at).parent else return false }
  at == outer
}

// Returns the largest finished statement around a step, in its own function or, with `is_far`,
// among the calls that led to it from the top of a module.
fn Recipes.lift(self, start: Size, is_far: Bool) -> Size {
  var at = start
  while @step(at).parent is some(parent) and @step(parent).is_finished {
    is_call = @step(parent).frame != @step(at).frame
    if is_call and (not is_far or @start.memory.kind(@step(at).frame) is not :frame) { break }
    at = parent
  }

  at
}

// A record that's made anew takes in its fields, though they're places of their own.
fn Recipes.parts_of(self, place: Place, value: Value) -> Set<Id> {
  if not values.objects(value).any(id => @opened.has(id)) {
    return owned(@start, value, @not_parts)
  }

  inner = @records.filter(each => each.is_within(place)).filter_map(each => each.object_in(@start))
  owned(@start, value, @not_parts.difference(Set.of(inner)))
}

// The steps that changed a value after the write that bound it. They're given both as the
// statements that made the changes and as those that led to them, with the shorter list first.
// Those where a helper changed a part of the value are only added in a last list.
fn Recipes.ways_of_building(self, place: Place, bound_at: Size) -> List<List<Size>> {
  value = visible(@start, place.start_cell)
  binding_at = @start.history.writes[bound_at].step
  binding = @step(binding_at)
  var later = List<Size>(), all_later = List<Size>()
  for id in @parts_of(place, value) {
    for at in @writes_to.get(id) else continue {
      frame = @step(@start.history.writes[at].step).frame
      is_own = value.has(:object(id))
        or frame == binding.frame
        or @start.memory.kind(frame) is :module(_)
        or @start.is_setup_frame(frame)
      if at <= bound_at { continue }
      all_later.push(at)
      if is_own { later.push(at) }
    }
  }

  var ways: List<List<Size>> = [@steps_of(later, false)]
  far = @steps_of(later, true)
  if not far.any(step => @is_within(binding_at, step)) { ways.push(far) }
  ways.sort_by(way => way.size)
  with_helpers = @steps_of(all_later, true)
  if not with_helpers.any(step => @is_within(binding_at, step)) { ways.push_unique(with_helpers) }
  ways
}

// The statements around some writes, in order.
fn Recipes.steps_of(self, writes: [Size], is_far: Bool) -> List<Size> {
  Set.of(writes.sorted().map(at => @lift(@start.history.writes[at].step, is_far))).into_list()
}

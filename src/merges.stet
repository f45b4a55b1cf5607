// Equal values aren't enough if objects that were separate at the start have become one, and play
// changes it. So this goes through each name then and now, and pairs up what's in the same
// position.
import ./comparison { Comparison, visible }
import ./first_changes { FirstChanges }
import ./memory { Cell, Key }
import ./places { Place }
import ./tracer/tracer { Change, Tracer }
import ./values { Id, Value }

pub data Merge {
  place: Place,
  other: Place?,  // The older name that it shares an object with, or none if it holds one twice.
  change: Change,
  choices: Int,  // How many values on the way may be other things too. With none, it's certain.
}

pub fn Merge.names(self) -> List<Place> {
  if @other is some(first) { [first, copy @place] } else { [copy @place] }
}

// Looks for the same merge in another state.
pub fn Merge.in_state(self, comparison: Comparison) -> Merge? {
  copy among(comparison, @names())
    .first_where(each => each.place == @place and each.other == @other)
}

// A spot in a name's value, with the objects that it may have had and those that it may have now.
data Position {
  name: Size,
  before: Set<Id> = Set(),
  now: List<Id> = [],
  choices: Int = 0,
  is_many: Bool = false,  // It stands for each item of a list whose length isn't known.
}

type Search {
  comparison: Comparison,
  names: [Place],
  firsts: FirstChanges,
  holdings: Set<(Size, Id)> = Set(),          // The objects that each name had at the start.
  positions: List<Position> = [],             // In the order of their names.
  changes: Map<Size, Size?> = Map(),          // For those of them that have been asked about.
  found: Map<(Size, Size), Pairing> = Map(),  // By the later name and the earlier.
}

data Pairing { choices: Int, is_others_change: Bool, change: Size }

pub fn find(comparison: Comparison) -> List<Merge> {
  Comparison { start, survey, .. } = comparison
  names = (survey.places + survey.records).filter(place => {
    not data_objects(start, visible(start, place.start_cell)).is_empty()
  })

  among(comparison, places.oldest_first(names, start))
}

// The names are given oldest first.
fn among(comparison: Comparison, names: [Place]) -> List<Merge> {
  after = comparison.after
  var search = Search { comparison, names, firsts: FirstChanges.new(after) }
  for name in 0..names.size { search.go_through(name) }
  var sharers = Map<Id, List<Size>>()
  for at, position in search.positions {
    for id in position.now { sharers.get_or_insert(id, []).push(at) }
  }

  groups = Set.of(sharers.map((id, each) => (copy each, not after.repeated.has(id))))
  for (group, is_single) in groups { search.compare(group, is_single) }

  // A name that holds one object twice is told that first.
  search.found.keys()
    .sorted_by(((later, earlier)) => (later, later != earlier, earlier))
    .map(((later, earlier)) => Merge {
      place: names[later],
      other: if earlier == later { none } else { copy names[earlier] },
      change: after.changes[search.found[(later, earlier)].change],
      choices: search.found[(later, earlier)].choices,
    })
}

fn data_objects(state: Tracer, value: Value) -> List<Id> {
  values.objects(value).filter(id => state.memory.kind(id).is_data())
}

// What a cell holds after the restart. None stands for whatever play may have put there.
fn Search.left_in(self, cell: Cell) -> Value {
  value = visible(@comparison.after, cell)
  if values.first_stale(value) is none { return value }
  value.intersection(@comparison.after.written_to(cell)).union(values.none_value())
}

fn Search.go_through(edit self, name: Size) {
  Comparison { start, after, survey } = @comparison
  place = @names[name]
  own = place.cell_in(after) else return
  if place.is_left_behind(after) { return }
  var waiting: List<Position> = [@pair(Position { name }, [place.start_cell], [own]) else return]
  var seen = Set<(Id, Id?)>()
  while waiting.pop() is some(next) {
    only: Id? = if next.before.size == 1 { next.before.key_at(0) } else { none }
    unseen = next.now.filter(id => not seen.has((id, only)))
    if unseen.is_empty() and only is not none { continue }
    seen.extend(unseen.map(id => (id, only)))
    @holdings.extend(next.before.map(id => (name, id)))
    @positions.push(next)

    // An opened object's fields are names of their own.
    if unseen.is_empty() or next.before.any(id => survey.opened.has(id)) { continue }
    before = cells_by_key(start, next.before.keys())
    for key, cells in cells_by_key(after, unseen) {
      first = before.get(key) else continue
      if @pair(next, first, cells) is some(position) { waiting.push(position) }
    }
  }
}

fn cells_by_key(state: Tracer, objects: [Id]) -> Map<Key, List<Cell>> {
  var cells = Map<Key, List<Cell>>()
  for object in objects {
    for key in state.memory.keys(object) {
      if key is :attribute(_) | :item(_) | :others {
        cells.get_or_insert(key, []).push(Cell { object, key })
      }
    }
  }

  cells
}

// A position in a holder, given its cells at the start and now. What persists is left out.
fn Search.pair(self, holder: Position, firsts: [Cell], cells: [Cell]) -> Position? {
  Comparison { start, after, .. } = @comparison
  var value = Value()
  for cell in cells { value.add_all(@left_in(cell)) }
  now = data_objects(after, value)
  if now.is_empty() { return none }
  before = firsts
    .filter(each => not after.persists(each))
    .flat_map(each => data_objects(start, visible(start, each)))
    .filter(id => not after.persists(Cell { object: id, key: :shape }))
  if before.is_empty() { return none }
  shape = start.memory.at(firsts[0].object, :shape)
  is_among_many = holder.is_many
    or (values.only_whole(shape) is none and shape == after.memory.at(cells[0].object, :shape))
  Position {
    name: holder.name,
    before: Set.of(before),
    now,
    choices: holder.choices + min(value.size - 1, 1),
    is_many: is_among_many and before.all(id => start.repeated.has(id)),
  }
}

// Play's first change to what was in a position.
fn Search.change_to(edit self, at: Size) -> Size? {
  if @changes.get(at) is some(known) { return known }
  Comparison { start, survey, .. } = @comparison
  change = @positions[at].before.keys()
    .filter_map(id => @firsts.to(id, start, survey.opened.has(id)))
    .min()
  @changes[at] = change
  change
}

// These positions may all have one object now. It isn't single if it stands for many.
fn Search.compare(edit self, group: [Size], is_single: Bool) {
  for at in group {
    if is_single and @positions[at].is_many { @note(at, at) }
  }

  if group[1..].all(at => @positions[at].before == @positions[group[0]].before) { return }

  // A whole map may have become one tile, so each name only stands in by its first position and by
  // its first that's changed.
  var samples = List<(Size, Bool)>()
  for at in group {
    for (other, _) in samples {
      if @were_separate(@positions[at], @positions[other]) { @note(at, other) }
    }

    is_changed = @change_to(at) is not none
    is_like_sample = samples.any(((other, was_changed)) => {
      @positions[other].name == @positions[at].name and (was_changed or not is_changed)
    })

    if not is_like_sample { samples.push((at, is_changed)) }
  }
}

// A name may have another of its partner's objects, as `party[1]` for `party[0]`.
fn Search.were_separate(self, a: Position, b: Position) -> Bool {
  if a.before.size > b.before.size { return @were_separate(b, a) }
  if a.name == b.name { return not a.before.any(id => b.before.has(id)) }
  not a.before.any(id => @holdings.has((b.name, id)))
    and not b.before.any(id => @holdings.has((a.name, id)))
}

// Notes that two positions have become one, if play changes either. The later's change is the
// better.
fn Search.note(edit self, later: Size, earlier: Size) {
  (own, others) = (@change_to(later), @change_to(earlier))
  names = (@positions[later].name, @positions[earlier].name)
  choices = @positions[later].choices + @positions[earlier].choices
  for (change, is_others_change) in [(own, false), (others, names.0 != names.1)] {
    first = change else continue
    edit best = @found.get_or_insert(names, Pairing { choices, is_others_change, change: first })
    best.choices = min(best.choices, choices)
    if (is_others_change, first) < (best.is_others_change, best.change) {
      best = Pairing { choices: best.choices, is_others_change, change: first }
    }
  }
}

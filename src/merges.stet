// Equal values aren't enough if objects that were separate at the start have become one, and play
// changes it. So this goes through each name then and now, and pairs up what's in the same
// position.
import ./comparison { Comparison, visible }
import ./memory { Cell }
import ./places { Place, keys_in_either }
import ./tracer/tracer { Change, Tracer }
import ./values { Id, Value }

pub data Merge {
  place: Place,
  other: Place?,  // The older name that it shares an object with, or none if it holds one twice.
  change: Change,
  choices: Int,  // How many values on the way may be other things too. With none, it's certain.
}

pub fn Merge.names(self) -> List<Place> {
  if @other is some(first) { [first, copy @place] } else { [copy @place] }
}

// Looks for the same merge in another state.
pub fn Merge.in_state(self, comparison: Comparison) -> Merge? {
  copy among(comparison, @names())
    .first_where(each => each.place == @place and each.other == @other)
}

// A spot in a name's value, with an object that it may have now and those that it may have had.
data Position {
  name: Size,
  now: Id,
  before: List<Id>,
  choices: Int,
  is_many: Bool,  // It stands for each item of a list whose length isn't known.
}

type Search {
  comparison: Comparison,
  names: [Place],
  first_changes: Map<Id, Size>,
  holdings: Set<(Size, Id)> = Set(),  // The objects that each name had at the start.
  positions: Map<Id, List<Position>> = Map(),
  found: Map<(Size, Size), Pairing> = Map(),  // By the later name and the earlier.
}

data Pairing { choices: Int, is_others_change: Bool, change: Size }

pub fn find(comparison: Comparison) -> List<Merge> {
  Comparison { start, survey, .. } = comparison
  names = (survey.places + survey.records).filter(place => {
    not data_in(start, visible(start, place.start_cell)).is_empty()
  })

  among(comparison, places.oldest_first(names, start))
}

// The names are given oldest first.
fn among(comparison: Comparison, names: [Place]) -> List<Merge> {
  after = comparison.after
  var search = Search { comparison, names, first_changes: Map() }
  for at, change in after.changes {
    if not after.persists(change.cell) {
      _ = search.first_changes.get_or_insert(change.cell.object, at)
    }
  }

  for name in 0..names.size { search.go_through(name) }
  positions = replace(edit search.positions, Map())
  for _, each in positions { search.compare(each) }

  // A name that holds one object twice is told that first.
  search.found.keys()
    .sorted_by(((later, earlier)) => (later, later != earlier, earlier))
    .map(((later, earlier)) => Merge {
      place: names[later],
      other: if earlier == later { none } else { copy names[earlier] },
      change: after.changes[search.found[(later, earlier)].change],
      choices: search.found[(later, earlier)].choices,
    })
}

fn data_in(state: Tracer, value: Value) -> List<Id> {
  values.objects(value).filter(id => state.memory.kind(id).is_data())
}

// What a cell holds after the restart. None stands for whatever play may have put there.
fn Search.left_in(self, cell: Cell) -> Value {
  value = visible(@comparison.after, cell)
  if values.first_stale(value) is none { return value }
  value.intersection(@comparison.after.written_to(cell)).union(values.none_value())
}

fn Search.go_through(edit self, name: Size) {
  Comparison { start, after, survey } = @comparison
  place = @names[name]
  own = place.cell_in(after) else return
  if place.is_left_behind(after) or after.persists(place.start_cell) { return }
  var waiting = @pair(
    Position { name, now: 0, before: [], choices: 0, is_many: false },
    [place.start_cell],
    own,
  )
  var seen = Set<(Id, List<Id>)>()
  while waiting.pop() is some(position) {
    if not seen.add((position.now, copy position.before)) { continue }
    @holdings.extend(position.before.map(id => (name, id)))
    @positions.get_or_insert(position.now, []).push(position)

    // An opened object's fields are names of their own.
    if position.before.any(id => survey.opened.has(id)) { continue }
    for key in keys_in_either(start, position.before[0], after, position.now) {
      if key is :other_keys { continue }
      cells = position.before.map(object => Cell { object, key })
      waiting.append(@pair(position, cells, Cell { object: position.now, key }))
    }
  }
}

// The positions in one cell of a holder, given the cells that it had there at the start.
fn Search.pair(self, holder: Position, cells: [Cell], cell: Cell) -> List<Position> {
  Comparison { start, after, .. } = @comparison
  value = @left_in(cell)
  objects = data_in(after, value)
  if objects.is_empty() { return [] }
  before = cells
    .filter(each => not after.persists(each))
    .flat_map(each => data_in(start, visible(start, each)))
    .filter(id => not after.persists(Cell { object: id, key: :shape }))
  if before.is_empty() { return [] }
  shape = start.memory.at(cells[0].object, :shape)
  is_among_many = holder.is_many
    or (values.only_whole(shape) is none and shape == after.memory.at(cell.object, :shape))
  is_many = is_among_many and before.all(id => start.repeated.has(id))
  distinct = Set.of(before).into_list()
  choices = holder.choices + min(value.size - 1, 1)
  objects.map(now => Position { name: holder.name, now, before: copy distinct, choices, is_many })
}

// Play's first change to what was there. A record counts as changed along with its parts.
fn Search.change_to(self, position: Position) -> Size? {
  Comparison { start, survey, .. } = @comparison
  position.before
    .flat_map(id => if survey.opened.has(id) { start.parts_of(id).keys() } else { [id] })
    .filter_map(id => copy @first_changes.get(id))
    .min()
}

// The positions all have one object now, and are in the order of their names.
fn Search.compare(edit self, positions: [Position]) {
  is_single = not @comparison.after.repeated.has(positions[0].now)
  if positions.all(
    each => each.before == positions[0].before and not (is_single and each.is_many)
  ) {
    return
  }

  changes = positions.map(position => @change_to(position))
  if changes.all(change => change is none) { return }

  // A whole map may have become one tile, so each name only stands in by its first and its first
  // that's changed.
  var samples = List<Size>()
  for at, position in positions {
    if is_single and position.is_many { @note(position, position, changes[at], none) }
    for other in copy samples {
      if @were_separate(position, positions[other]) {
        @note(position, positions[other], changes[at], changes[other])
      }
    }

    own = samples.filter(other => positions[other].name == position.name)
    if own.is_empty() or (changes[at] is not none and own.all(other => changes[other] is none)) {
      samples.push(at)
    }
  }
}

// A name may have another of its partner's objects, as `party[1]` for `party[0]`.
fn Search.were_separate(self, a: Position, b: Position) -> Bool {
  if a.name == b.name { return not a.before.any(id => b.before.has(id)) }
  not a.before.any(id => @holdings.has((b.name, id)))
    and not b.before.any(id => @holdings.has((a.name, id)))
}

fn Search.note(edit self, later: Position, earlier: Position, own: Size?, others: Size?) {
  is_own = later.name == earlier.name
  change = (if is_own { [own, others].filter_map(each => each).min() } else { own else others })
    else return
  new = Pairing {
    choices: later.choices + earlier.choices,
    is_others_change: not is_own and own is none,
    change,
  }

  edit best = @found.get_or_insert((later.name, earlier.name), new)
  best.choices = min(best.choices, new.choices)
  if (new.is_others_change, new.change) < (best.is_others_change, best.change) {
    best = Pairing { ..new, choices: best.choices }
  }
}

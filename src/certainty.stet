// A comparison takes any doubt as a difference, so that no leftover is missed. This takes any doubt
// the other way, so that the report only says that a value isn't restored if it's sure.
import ./comparison { Comparison, owned, visible }
import ./literals
import ./memory { Cell, Key }
import ./places { Place, keys_in_either }
import ./values { Atom, Id, Value }

// Whether the restart is sure to leave something of play's in the place on some path, or a value
// that isn't the starting one on every path.
pub fn surely_differs(comparison: Comparison, place: Place) -> Bool {
  cell = place.cell_in(comparison.after) else return false
  var search = Search { comparison }
  search.cells_differ(place.start_cell, cell)
}

type Search {
  comparison: Comparison,
  answers: Map<(Id, Id, Bool), Bool> = Map(),  // False for the pairs being compared further up.

  // How many values on the way here may be any of several objects. A write through such a value
  // seems to miss each of them on some path, though it never misses the one that's really there.
  open_choices: Int = 0,
}

fn Search.cells_differ(edit self, before: Cell, now: Cell) -> Bool {
  Comparison { start, after, .. } = @comparison
  if after.persists(before) { return false }
  if @is_as_play_left(now) { return true }

  // A cache fills itself.
  start_value = visible(start, before)
  value = visible(after, now)
  if (@comparison.has_unknown_fields(before.object) or start.is_cached(before))
      and (start_value.has(:absent) or value.has(:absent)) {
    return false
  }

  @values_differ(start_value, value)
}

// If play replaced an object, the restart may yet have restored the new one in place.
fn Search.is_as_play_left(self, cell: Cell) -> Bool {
  Comparison { after, survey, .. } = @comparison
  value = after.memory.get(cell)
  value.any(atom => atom is :stale(change) and after.changes[change].cell == cell)
    and not after.has_recomputed(cell)
    and not (@open_choices > 0 and after.has_written(cell))
    and not owned(after, value, survey.replacements).any(id => after.has_written_to(id))
}

fn Search.values_differ(edit self, before: Value, now: Value) -> Bool {
  firsts = possibilities(before)
  seconds = possibilities(now)
  choices = if values.objects(now).size > 1 { 1 } else { 0 }
  @open_choices += choices
  differ = not firsts.is_empty()
    and not seconds.is_empty()
    and firsts.all(a => seconds.all(b => @atoms_differ(a, b)))
  @open_choices -= choices
  differ
}

// One of a list's items comes with a term that only says how it was picked.
fn possibilities(value: Value) -> Value {
  value.filter(atom => not (atom is :term(text) and text.starts_with("pick(")))
}

fn Search.atoms_differ(edit self, before: Atom, now: Atom) -> Bool {
  Comparison { start, after, .. } = @comparison
  match (before, now) {
    (:stale(_), _) | (_, :stale(_)) => false
    (:absent, _) | (_, :absent) => before != now
    (:literal(:other(_)), _) | (_, :literal(:other(_))) => false
    (:literal(a), :literal(b)) => not literals.are_equal(a, b)
    (:library(a), :library(b)) => a.split('.').last() != b.split('.').last()
    (:library(_), :literal(:nothing)) | (:literal(:nothing), :library(_)) => true
    (:object(a), :literal(_)) => start.memory.kind(a) is not :foreign
    (:literal(_), :object(b)) => after.memory.kind(b) is not :foreign
    (:object(a), :object(b)) => {
      pair = (a, b, @open_choices > 0)
      if @answers.get(pair) is some(answer) { return answer }
      @answers[pair] = false
      answer = @objects_differ(a, b)
      @answers[pair] = answer
      answer
    }
    else => false
  }
}

fn Search.objects_differ(edit self, before: Id, now: Id) -> Bool {
  Comparison { start, after, survey } = @comparison
  kind = start.memory.kind(before)
  match (kind, after.memory.kind(now)) {
    (:function(a), :function(b)) => return start.source_of(a) != after.source_of(b)
    // Setting one attribute of a library's object may set others.
    (:foreign, :foreign) => if after.has_written_to(now) and not after.has_position(now) {
      return false
    }
    (:foreign, _) | (_, :foreign) => return false
    (_, other) => if other != kind { return true }
  }

  if not kind.is_data() or survey.opened.get(before) == now { return false }
  is_lined_up = @are_lined_up(before, now)
  for key in keys_in_either(start, before, after, now) {
    is_comparable = is_lined_up or key is :shape or (key is :attribute(_) and kind is not :foreign)
    if is_comparable and @cells_differ(Cell { object: before, key }, Cell { object: now, key }) {
      return true
    }
  }

  false
}

// Whether the same key means the same part of both, as it doesn't once a list has been sorted.
fn Search.are_lined_up(self, before: Id, now: Id) -> Bool {
  Comparison { start, after, .. } = @comparison
  shape = after.memory.at(now, :shape)
  if shape != start.memory.at(before, :shape) { return false }
  if before == now and not after.has_written(Cell { object: now, key: :shape }) { return true }
  if after.memory.kind(now) is :foreign { return after.has_position(now) }
  values.only_whole(shape) is not none and after.variety(now) is not :group
}

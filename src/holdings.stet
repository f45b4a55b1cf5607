// Matches what a running play loop holds with the places that have it. If play changes such an
// object, only restoring it in place resets it.
import ./comparison { Comparison, owned }
import ./memory { Cell }
import ./places { Place, Survey }
import ./tracer/tracer { Change, Hold, RestartRun, Tracer }
import ./values { Atom, Id, Value, just }

// An object of a place's that play holds and changes.
pub data Held {
  place: Place,
  atom: Atom,
  is_whole: Bool,  // False if it's only a part of the place's value.
  local: Text,
  change: Change,
}

// Whether some writes may have taken the object out of its place. `state` is the one after them.
pub fn Held.is_replaced(self, state: Tracer, survey: Survey, writes: Set<Cell>) -> Bool {
  cell = @place.cell_in(state) else return true
  value = state.memory.get(cell)
  if not @is_whole {
    return not owned(state, value, survey.replacements).has(object_of(@atom))
  }

  is_same = value.has(@atom) and value.all(atom => atom == @atom or atom is :term(_) | :stale(_))
  not is_same and (@place.holding_cells(state) + [cell]).any(each => writes.has(each))
}

fn object_of(atom: Atom) -> Id { values.referent(atom) else panic("only references are held") }

// A local that the loop uses and whose object no place has, with a change of play's to it that
// outlasts the restart.
pub data Stray { place: Place, value: Value, change: Change }

pub data Holdings {
  held: List<Held> = [],
  replaced: List<Held> = [],  // Those of them that the restart takes out of their places.
  strays: List<Stray> = [],
  // These locals or their fields would make strays, but are marked to persist.
  kept: List<Place> = [],
}

// The place's cell is in one of play's frames, so it isn't there at the start.
pub fn place_of(hold: Hold) -> Place {
  Place {
    root: :unnamed(hold.cell.object),
    keys: [hold.cell.key],
    label: hold.label,
    name: hold.name,
    start_cell: hold.cell,
  }
}

type Search {
  comparison: Comparison,
  played: read Tracer,
  writes: Set<Cell>,  // The restart's.
  persisting: [Text],
  whole_labels: read Set<Text>,
  places: List<Place>,
  part_of: Map<Id, List<Size>> = Map(),  // The places that own each object at the start.
  seen: Set<Atom> = Set(),
  placed: Set<Id> = Set(),  // Those of them that a place has.
  held: List<Held> = [],
  strays: List<Stray> = [],
  kept: List<Place> = [],
}

fn Search.new(
  comparison: Comparison,
  played: read Tracer,
  run: RestartRun,
  persisting: [Text],
  whole_labels: read Set<Text>,
) -> Search {
  Comparison { start, survey, .. } = comparison
  var search = Search {
    comparison,
    played,
    writes: Set.of(run.touched.keys()),
    persisting,
    whole_labels,
    places: survey.places + survey.records + survey.kept,
  }

  opened = Set.of(survey.opened.keys())
  for at, place in copy search.places {
    for id in owned(start, start.memory.get(place.start_cell), opened) {
      search.part_of.get_or_insert(id, []).push(at)
    }
  }

  search
}

// `played` is the state before the restart.
pub fn find(
  comparison: Comparison,
  played: Tracer,
  run: RestartRun,
  persisting: [Text],
  whole_labels: Set<Text>,
) -> Holdings {
  // A restart that always calls play itself begins the next round afresh.
  if not run.comes_back { return Holdings {} }
  Comparison { after, survey, .. } = comparison
  var search = Search.new(comparison, played, run, persisting, whole_labels)
  for hold in played.holds() { search.follow(hold) }
  search.drop_restored()
  held = search.held.filter(each => not survey.kept.has(each.place))
  Holdings {
    replaced: held.filter(each => each.is_replaced(after, survey, search.writes)),
    strays: search.strays,
    held,
    kept: search.kept,
  }
}

// A handler keeps what it was bound with, so a line that made that anew would cut the handler off.
// What the restart itself replaces is left out, since the restart may bind it again.
pub fn of_handlers(found: Comparison, run: RestartRun) -> List<Held> {
  bound = found.start.bound_objects()
  if bound.is_empty() { return [] }
  no_labels = Set<Text>()
  var search = Search.new(found, found.after, run, [], no_labels), held_places = Set<Size>()
  for id, name in bound {
    // One part is enough to keep a place, which may have thousands.
    owners = copy search.part_of.get(id) else []
    if not owners.is_empty() and owners.all(at => held_places.has(at)) { continue }
    count = search.held.size
    _ = search.place(:object(id), name)
    if search.held.size > count { held_places.extend(owners) }
  }

  search.held.filter(each => not each.is_replaced(found.after, found.survey, search.writes))
}

// Goes through the objects that only play has, such as a list of its own, to the game's state.
fn Search.follow(edit self, hold: Hold) {
  Comparison { after, survey, .. } = @comparison
  var waiting = copy hold.value, next = 0, own_cells = List<Cell>()
  while next < waiting.size {
    reference = copy waiting.key_at(next)
    next += 1
    id = values.referent(reference) else continue
    kind = after.memory.kind(id)
    atom = if reference is :member(_, _) and kind is :foreign { reference } else { :object(id) }
    if not kind.is_data() or not @seen.add(atom) { continue }
    if @place(atom, hold.name) or survey.opened.has(id) {
      @placed.add(id)
      continue
    }

    for key in @played.memory.keys(id) {
      cell = Cell { object: id, key }
      own_cells.push(cell)
      value = after.memory.get(cell)
      if values.first_stale(value) is none and not after.persists(cell) { waiting.add_all(value) }
    }
  }

  if hold.is_used and not own_cells.is_empty() { @judge(hold, own_cells) }
}

// Sorts out a local that leads to objects which only play has.
fn Search.judge(edit self, hold: Hold, own_cells: [Cell]) {
  Comparison { start, after, .. } = @comparison
  place = place_of(hold)
  if after.persists(place.start_cell)
      or @persisting.any(name => place.answers_to(name, @whole_labels)) {
    @kept.push_unique(place)
    return
  }

  for field in places.inside(start, place) {
    if after.persists(field.start_cell) and own_cells.has(field.start_cell) {
      @kept.push_unique(field)
    }
  }

  changed =
    own_cells.filter(cell => not after.persists(cell)).filter_map(cell => @played.loop_change(cell))
  change = changed.first() else return
  stray = Stray { place, value: after.originals(hold.value), change }
  if @strays.all(each => each.place.label != hold.label) and not @is_intact(stray, after) {
    @strays.push(stray)
  }
}

fn Search.is_intact(self, stray: Stray, state: Tracer) -> Bool {
  comparison = Comparison { ..@comparison, after: state }
  stray.value.all(atom => comparison.is_intact(object_of(atom), @placed))
}

// Leaves out the strays that the loop gives their starting values after each restart.
fn Search.drop_restored(edit self) {
  if @strays.is_empty() { return }
  restored = @played.restored_by_loop(@comparison.after, state => {
    Set.of(@strays.filter(stray => @is_intact(stray, state)).map(stray => stray.place.start_cell))
  })

  @strays.retain(stray => not restored.has(stray.place.start_cell))
}

// Returns whether any place has the atom. If play changes it, that's noted for each of them.
fn Search.place(edit self, atom: Atom, local: Str) -> Bool {
  start = @comparison.start
  id = object_of(atom)
  var whole = @places.filter(place => start.memory.get(place.start_cell).has(atom))
  owners = if whole.is_empty() {
    (@part_of.get(id) else []).map(at => copy @places[at])
  } else {
    List<Place>()
  }

  // Play, or an earlier restart, may have made it.
  if whole.is_empty() and owners.is_empty() {
    whole = @places.filter(
      place => place.cell_in(@played) is some(cell) and @played.memory.get(cell).has(atom)
    )
  }

  // Or the startup may have called the restart since it gave the object to play.
  if whole.is_empty() and owners.is_empty() {
    former = start.memory.former_holders(atom).intersection(@writes)
    whole = @places.filter(place => former.has(place.start_cell))
  }

  if whole.is_empty() and owners.is_empty() { return false }
  change = @change_to(id) else return true
  for place in whole + owners {
    @held.push(Held { place, atom, is_whole: owners.is_empty(), local, change })
  }

  true
}

// One of play's changes to an object or its parts. The parts that the restart keeps, and whose
// fields are checked for themselves, are left out. So is what persists.
fn Search.change_to(self, id: Id) -> Change? {
  survey = @comparison.survey
  kept = survey.kept.filter_map(place => place.cell_in(@played))
  staying = survey.opened.filter((before, now) => before == now).keys()
    + kept.flat_map(cell => values.objects(@played.memory.get(cell)))
  parts = owned(@played, just(:object(id)), Set.of(staying.filter(each => each != id)))
  copy @played.changes.first_where(change => {
    parts.has(change.cell.object)
      and not @played.persists(change.cell)
      and not kept.has(change.cell)
  })
}

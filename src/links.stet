// Two names are linked if, at the start, both are or hold an object that play changes, and play
// uses both. Equal values don't make up for losing that, so links are checked apart from values.
import graph
import ./first_changes { FirstChanges }
import ./memory { Cell, Key }
import ./places { Place, Survey }
import ./tracer/tracer { Change, Tracer }
import ./values { Id }

// The setup gave the shared objects to `first` before `second`.
pub data Link {
  first: Place,
  second: Place,
  shared: Set<Id>,
  change: Change,
  // The ways to see that it's still there. What one name has where it had those, the other holds.
  checks: List<(Place, Place)> = [],
}

// These tell it in another version of the game, whose setup may give the objects in another order.
pub fn Link.labels(self) -> Set<Text> { Set.of([copy @first.label, copy @second.label]) }

// A record's fields are names of their own, so a name only holds things as far as a record.
// Otherwise one `self.game` would link everything to everything.
pub data Links { all: List<Link> = [], records: List<Place> = [], opened: Set<Id> = Set() }

// `used` is what play uses of the start. `after` has play's changes, and knows what persists.
pub fn find(start: Tracer, used: Survey, after: Tracer) -> Links {
  var links = Links { records: used.records, opened: Set.of(used.opened.keys()) }
  names = (used.places + used.records).filter(place => {
    place.default_span is none
      and not after.persists(place.start_cell)
      and not leads_back(place, start)
  })

  var holders = Map<Id, List<Size>>()
  for at, name in names {
    var objects = objects_held(start, objects_at(name, start), links.opened, false)

    // The generator in `self.script = self.level()` only leads back to its holder.
    if objects.any(id => start.variety(id) is :generator) {
      for cell in name.holding_cells(start) + [name.start_cell] { objects.swap_remove(cell.object) }
    }

    for id in objects { holders.get_or_insert(id, []).push(at) }
  }

  holders.retain((_, each) => each.size > 1)
  changes = changed_objects(start, holders.keys(), links.opened, after)
  if changes.is_empty() { return links }

  ages = start.memory.last_writes()
  var arrivals = Map<Size, Map<Id, Int>>(), pairs = Map<(Size, Size), Link>()
  for id, change in changes {
    for at in holders[id] {
      _ = arrivals.get_or_insert_by(at, () => arrivals_at(names[at], start, links.opened, ages))
    }

    in_order = holders[id].sorted_by(at => arrivals[at][id])
    for position, at in in_order {
      other =
        in_order[..position].first_where(each => are_apart(names[each], names[at])) else continue
      pairs
        .get_or_insert_by((other, at), () => Link {
          first: names[other],
          second: names[at],
          shared: Set(),
          change,
        }).shared
        .add(id)
    }
  }

  var view = View.new(links, start, start)
  all = pairs.values().map(link => Link { ..link, checks: view.checks_for(link) })
  Links { ..links, all: all.filter(link => not link.checks.is_empty()) }
}

// Such a field, as `self.leader.game` is, comes and goes with its object.
fn leads_back(place: Place, start: Tracer) -> Bool {
  id = place.object_in(start) else return false
  place.holding_cells(start).any(cell => cell.object == id)
}

fn are_apart(a: Place, b: Place) -> Bool { not a.is_within(b) and not b.is_within(a) }

// Those of the objects that play changes, each with its first change, in the order of those.
fn changed_objects(
  start: Tracer,
  objects: [Id],
  opened: Set<Id>,
  after: Tracer,
) -> Map<Id, Change> {
  firsts = FirstChanges.new(after)
  found = objects.filter_map(id => (try firsts.to(id, start, opened.has(id)), id))
  Map.of(found.sorted(), ((at, id)) => (id, copy after.changes[at]))
}

// When the setup gave a name each object that it holds.
fn arrivals_at(name: Place, start: Tracer, opened: Set<Id>, ages: Map<Cell, Int>) -> Map<Id, Int> {
  // What the restart is given was first one of play's locals.
  cells = [copy name.start_cell]
    + if name.root is :given(_) {
      start.setup_locals()
        .values()
        .filter(cell => start.memory.get(cell) == start.memory.get(name.start_cell))
    } else {
      List<Cell>()
    }

  named_at = cells.filter_map(cell => copy ages.get(cell)).min() else panic("the name was assigned")
  var arrivals = Map.of(objects_at(name, start).keys(), id => (id, named_at)), next = 0
  while next < arrivals.size {
    (id, age) = (arrivals.key_at(next), arrivals.value_at(next))
    next += 1
    if opened.has(id) { continue }
    for key in start.memory.keys(id) {
      written_at = ages.get(Cell { object: id, key }) else age
      for part in parts_at(start, id, key) {
        _ = arrivals.get_or_insert(part, max(age, written_at))
      }
    }
  }

  arrivals
}

fn parts_at(state: Tracer, id: Id, key: Key) -> List<Id> {
  state.memory.at(id, key)
    .filter_map(values.referent)
    .filter(part => state.memory.kind(part).is_data())
}

// Every object that a name may be.
fn objects_at(name: Place, state: Tracer) -> Set<Id> {
  var holders: List<Id> = [name.root.object()]
  for key in name.keys[..name.keys.size - 1] {
    holders = Set.of(holders.flat_map(id => values.objects(state.memory.at(id, key)))).into_list()
  }

  Set.of(holders.flat_map(id => parts_at(state, id, name.start_cell.key)))
}

// The objects that a value may be or hold, or with `is_sure` those that it does on every path.
fn objects_held(state: Tracer, objects: Set<Id>, records: Set<Id>, is_sure: Bool) -> Set<Id> {
  if is_sure and objects.size > 1 { return Set() }
  graph.reachable(objects.keys(), id => {
    if records.has(id) { return [] }
    state.memory.keys(id).flat_map(key => {
      parts = parts_at(state, id, key)
      if is_sure and parts.size > 1 and key is not :others | :other_keys { [] } else { parts }
    })
  })
}

// How a link stands in a state that has merged several paths. If it's neither sure nor broken,
// only following those one at a time can tell.
pub data Standing {
  is_sure: Bool = false,
  is_broken: Bool = false,
  choices: Int = 0,  // How many more objects the two names may be than one each.
}

// Looks at the links in one state.
pub type View {
  start: read Tracer,
  state: read Tracer,
  opened: Set<Id>,
  records: Set<Id>,
  holdings: Map<(Cell, Bool), Set<Id>> = Map(),
}

pub fn View.new(links: Links, start: read Tracer, state: read Tracer) -> View {
  var records = copy links.opened
  for record in links.records { records.add_all(objects_at(record, state)) }
  View { start, state, opened: links.opened, records }
}

// A name that is the shared object says all there is to know of it.
fn View.checks_for(edit self, link: Link) -> List<(Place, Place)> {
  both: List<(Place, Place)> = [(link.first, link.second), (link.second, link.first)]
  direct = both.filter(((name, _)) => link.shared.has_all(objects_at(name, @start)))
  var checks = List<(Place, Place)>()
  for check in if direct.is_empty() { both } else { direct } {
    if not @standing_by([check], link.shared).is_broken { checks.push(check) }
  }

  checks
}

pub fn View.standing(edit self, link: Link) -> Standing {
  is_moot = link.first.is_left_behind(@state) or link.second.is_left_behind(@state)
  if is_moot { Standing { is_sure: true } } else { @standing_by(link.checks, link.shared) }
}

fn View.standing_by(edit self, checks: [(Place, Place)], shared: Set<Id>) -> Standing {
  var result = Standing {}
  for (name, other) in checks {
    found = @counterparts(name, shared) else {
      result.is_broken = true
      continue
    }

    if @holds(other, found, true) { return Standing { is_sure: true } }
    if not @holds(other, found, false) { result.is_broken = true }
    result.choices += found.size - 1 + max(objects_at(other, @state).size - 1, 0)
  }

  result
}

pub fn View.may_hold(edit self, name: Place, objects: Set<Id>) -> Bool {
  @holds(name, objects, false)
}

fn View.holds(edit self, name: Place, objects: Set<Id>, is_sure: Bool) -> Bool {
  key = (copy name.start_cell, is_sure)
  if not @holdings.has(key) {
    @holdings[key] = objects_held(@state, objects_at(name, @state), @records, is_sure)
  }

  @holdings[key].has_all(objects)
}

// What a name now has where it had the shared objects, or none if it has nothing there.
fn View.counterparts(self, name: Place, shared: Set<Id>) -> Set<Id>? {
  var found = Set<Id>(), seen = Set<Id>()
  var waiting: List<(Set<Id>, Set<Id>)> = [(objects_at(name, @start), objects_at(name, @state))]
  while waiting.pop() is some((before, now)) {
    if before.has_any(shared) {
      if now.is_empty() { return none }
      found.add_all(now)
      continue
    }

    holders = before.keys().filter(id => not @opened.has(id) and not seen.has(id))
    seen.extend(holders)
    for key in Set.of(holders.flat_map(id => @start.memory.keys(id))) {
      parts = Set.of(holders.flat_map(id => parts_at(@start, id, key)))
      if parts.is_empty() { continue }
      waiting.push((parts, Set.of(now.keys().flat_map(id => parts_at(@state, id, key)))))
    }
  }

  if found.is_empty() { none } else { found }
}

// The positions of the links that are cut in a state. `doubted` count unless they're sure.
pub fn Links.cut_in(self, start: Tracer, state: Tracer, doubted: Set<Size>) -> Set<Size> {
  var cut = Set<Size>()
  if @all.is_empty() { return cut }
  var view = View.new(self, start, state)
  for at, link in @all {
    standing = view.standing(link)
    if standing.is_broken or (doubted.has(at) and not standing.is_sure) { cut.add(at) }
  }

  cut
}

// Keys that lead from each link's first name to the objects that it shares, where Python has any.
pub fn Links.paths(self, start: Tracer) -> Map<Id, Place> {
  var paths = Map<Id, Place>(), next = 0
  for link in @all {
    if link.first.object_in(start) is some(id) { _ = paths.get_or_insert(id, link.first) }
  }

  while next < paths.size {
    (id, path) = (paths.key_at(next), copy paths.value_at(next))
    next += 1
    if @opened.has(id) or start.variety(id).is_group() or start.memory.kind(id) is :foreign {
      continue
    }

    is_ordered =
      start.is_keyed(id) or start.memory.only_literal(Cell { object: id, key: :shape }) is not none
    for key in start.memory.keys(id) {
      if not is_ordered or key is not :attribute(_) | :item(:literal(_)) { continue }
      part = values.only_object(start.memory.at(id, key)) else continue
      if not start.memory.kind(part).is_data() { continue }
      _ = paths.get_or_insert(part, Place { ..path, keys: path.keys + [key] })
    }
  }

  shared = Set.of(@all.flat_map(link => link.shared.keys()))
  paths.filter((id, _) => shared.has(id))
}

import ./values { whole }

type Slot = a | b | c
type Small = Int where 0 <= it <= 3
type Paths = List<List<(Slot, Small)>> where 1 <= it.size <= 5

test "a merge holds exactly what some path would leave" (paths: Paths) {
  var memory = Memory.new()
  module = memory.allocate(:module(0), whole(0))
  for slot in Slot.all { memory.set(attribute(module, slot.name), just(:stale(0))) }

  mark = memory.mark()
  var outcomes = List<Path>()
  for path in paths {
    for (slot, n) in path { memory.set(attribute(module, slot.name), whole(n)) }
    outcomes.push(memory.path_since(mark))
    memory.undo(mark)
  }

  memory.merge(mark, outcomes)
  for slot in Slot.all {
    expected = paths.map(path => {
      (_, n) = path.last_where(write => write.0 == slot) else return Atom.stale(0)
      Atom.literal(:whole(n))
    })

    expect memory.get(attribute(module, slot.name)) == Set.of(expected)
  }
}

test "an object that only one path makes keeps its exact contents" {
  var memory = Memory.new()
  mark = memory.mark()
  made = memory.allocate(:foreign, whole(0))
  memory.set(attribute(made, "x"), whole(5))
  memory.merge(mark, [memory.path_since(mark), Path {}])
  expect memory.get(attribute(made, "x")) == whole(5)
}

test "many constants become one term, but what play left is kept" {
  var outcomes = List.filled_by(40, n => whole(n))
  outcomes.push(just(:stale(7)))
  value = values.either(outcomes)
  expect value.size == 2 and value.has(:stale(7))
}

test "undoing gives back each earlier value of a cell" (
  writes: List<List<Small>>,
  is_adding: Bool,
) {
  var memory = Memory.new(), earlier = List<(Mark, Value)>()
  cell = Cell { object: memory.allocate(:foreign, whole(0)), key: :others }
  for numbers in writes {
    before = memory.get(cell)
    earlier.push((memory.mark(), before))
    value = values.either(numbers.map(n => whole(n)))
    if is_adding and memory.is_set(cell) {
      memory.add(cell, value)
    } else {
      memory.set(cell, value)
    }

    expect memory.get(cell).has_all(value)
  }

  for (mark, value) in earlier.reversed() {
    memory.undo(mark)
    expect memory.get(cell).into_list() == value.into_list()
  }
}

type Step = add(Small) | replace(Small)
type Routes = List<List<Step>> where 1 <= it.size <= 5

test "a merge of paths that add to a container's items holds just what some path would" (
  routes: Routes,
) {
  var memory = Memory.new()
  cell = Cell { object: memory.allocate(:foreign, whole(0)), key: :others }
  first = Set.of([Atom.stale(0), Atom.object(0)])
  memory.set(cell, first)
  mark = memory.mark()
  var paths = List<Path>(), expected = Value()
  for route in routes {
    for step in route {
      match step {
        :add(n) => memory.add(cell, just(:object(n)))
        :replace(n) => memory.set(cell, just(:object(n)))
      }
    }

    expected.add_all(memory.get(cell))
    paths.push(memory.path_since(mark))
    memory.undo(mark)
  }

  memory.merge(mark, paths)
  expect memory.get(cell) == expected
  memory.undo(mark)
  expect memory.get(cell) == first
}

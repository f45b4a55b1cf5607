// Puts the reset lines in an order that works.

// Item i depends on the items in needs[i]. Returns the items in an order where each comes after all
// that it depends on, and otherwise as early as it was given. An item is only left out if something
// that it depends on is left out too, as in a cycle.
pub fn dependencies_first(needs: [List<Int>]) -> List<Int> {
  claim every item in result { 0 <= item < needs.size }
  claim every at, item in result {
    every need in needs[item] { result[..at].has(need) }
  }

  claim every at, item in result { not result[..at].has(item) }
  claim every item in 0..needs.size {
    result.has(item) or any need in needs[item] { not result.has(need) }
  }

  var order = List<Int>(), placed = Set<Int>()
  loop {
    invariant every item: Int { placed.has(item) == order.has(item) }

    next = first_ready(needs, placed) else return order
    order.push(next)
    placed.add(next)
  }
}

fn first_ready(needs: [List<Int>], placed: Set<Int>) -> Int? {
  claim if result is some(item) {
    0 <= item < needs.size
      and not placed.has(item)
      and every need in needs[item] { placed.has(need) }
  } else {
    every item in 0..needs.size {
      placed.has(item) or any need in needs[item] { not placed.has(need) }
    }
  }

  for item, own_needs in needs {
    if not placed.has(item) and own_needs.all(need => placed.has(need)) { return item }
  }

  none
}

test dependencies_first {
  []                  => []
  [[], [], []]        => [0, 1, 2]
  [[2], [], [1]]      => [1, 2, 0]
  [[1], [0], [], [0]] => [2]
  [[0], [7]]          => []
}

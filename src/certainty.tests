import ./samples { findings_of }

fn is_certain(start: Str, change: Str, restart: Str) -> Bool {
  findings_of("""
    xs = {start}
    def play():
        global xs
        {change}
    def restart():
        global xs
        {restart.replace("\n", "\n    ")}
    """).leftovers[0].is_certain
}

test "adding to what play left can't restore it, but taking from it may" {
  expect is_certain("[1]", "xs.append(2)", "xs.append(1)")
  expect is_certain("[1]", "xs.append(2)", "for _ in wave(): xs.append(1)")
  expect not is_certain("[1]", "xs.append(2)", "del xs[1:]")
  expect not is_certain("[1]", "xs.pop()", "while len(xs) < 1: xs.append(1)")
  expect not is_certain("deque([1], 1)", "xs.append(2)", "xs.append(1)")
  expect not is_certain("box.move(1, 1)", "xs.x += 1", "xs.topleft = 1, 1")
  expect not is_certain("[]", "xs = load()", "xs.clear()")
  expect not is_certain("[]", "xs.append(2)", "if ask(): xs.clear()\nelse: xs = []")
}

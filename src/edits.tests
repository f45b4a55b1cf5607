import ./python { Statement }

fn first_return(statements: [Statement]) -> Span? {
  statements
    .filter_map(statement => match statement.action {
      :give_back(_) => statement.span
      :branch(arms, _) => first_return(arms[0].body)
      else => none
    })
    .first()
}

// Adds `x = 0` to the only function: before its first return, or else at its end.
fn with_reset(text: Str) -> Text {
  source = game.parse("game", "game.py", text)
  function = source.syntax.functions[0]
  add_lines(
    source,
    Target { body: function.outline, scope: function.outline },
    ["x"],
    [Addition { before: first_return(function.body), lines: ["x = 0"] }],
  )
}

test "lines fit in with the file's layout" {
  expect with_reset("def f():\n  'Doc.'\n  g()  # last\ng()\n")
    == "def f():\n  'Doc.'\n  global x\n  g()  # last\n  x = 0\ng()\n"
  expect with_reset("def f():\r\n\tglobal x\r\n\tg()")
    == "def f():\r\n\tglobal x\r\n\tg()\r\n\tx = 0\r\n"
  expect with_reset("def f():\n  'Doc.'\n") == "def f():\n  'Doc.'\n  global x\n  x = 0\n"
  expect with_reset("def f():\n  if a:\n    return\n")
    == "def f():\n  global x\n  if a:\n    x = 0\n    return\n"
}

test "a statement that shares its line is moved to one of its own" {
  expect with_reset("def f(): pass\n") == "def f():\n    global x\n    pass\n    x = 0\n"
  expect with_reset("def f():\n  global x\n  if a: return\n")
    == "def f():\n  global x\n  if a:\n      x = 0\n      return\n"
  expect with_reset("def f():\n  global x\n  if a: g(); return\n")
    == "def f():\n  global x\n  if a: g(); x = 0; return\n"
}

test "a statement that's joined on by a backslash stays in its block" {
  expect with_reset("def f():\n  global x\n  if a: g(); \\\n  return\n")
    == "def f():\n  global x\n  if a: g(); \\\n  x = 0; return\n"
}

test "a gap that can't be part of the indentation is left after the colon" {
  expect with_reset("def f():\n\tglobal x\n\tif a: return\n")
    == "def f():\n\tglobal x\n\tif a: \n\t\tx = 0\n\t\treturn\n"
}

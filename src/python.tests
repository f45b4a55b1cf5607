fn parse(source: Str) -> Module { Python.parse(source, "") }

// The names that a function's statements assign directly.
fn assigned(function: Function) -> List<Name> {
  function.body.filter_map(statement => {
    :assign(targets, _, _) = statement.action else return none
    :variable(name) = targets[0] else return none
    name
  })
}

test "a name is local unless it's declared otherwise" {
  module = parse("""
    def outer():
        count = 0
        def inner():
            global score
            nonlocal count
            score = 1
            count = 2
            lives = 3
    """)
  expect module.functions[0].name == "outer.inner"
  expect assigned(module.functions[0]) == [
    Name { id: "score", scope: :module },
    Name { id: "count", scope: :local(1) },
    Name { id: "lives", scope: :local(0) },
  ]
}

test "spans count bytes, after a byte-order mark and CR LF" {
  source = "\u{feff}a = 'é'\r\nb = 'é'; c = [1]\r\n"
  texts = parse(source).body.map(statement => copy source[statement.span.start..statement.span.end])
  expect texts == ["a = 'é'", "b = 'é'", "c = [1]"]
}

test "relative imports start from the package" {
  module = Python.parse("from ..world import map\nimport os.path", "game.actors")
  expect module.imports == ["game.world", "game.world.map", "os.path", "os"]
}

test "source that Python rejects is refused, with its line" {
  expect parse("a = 1\ndef f(:\n") fails BadSyntax { line: 2, .. }
  expect parse("def f(x):\n    global x\n") fails BadSyntax { line: 2, .. }
  expect parse("a = 1\u{0}") fails BadSyntax { .. }
  expect parse("a = " + "1 + ".repeat(5000) + "1") fails BadSyntax { .. }
}

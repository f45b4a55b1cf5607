fn parse(source: Str) -> Module { Python.parse(source, "", Lines {}) }

// The names that a function's statements assign directly.
fn assigned(function: Function) -> List<Name> {
  function.body.filter_map(statement => {
    :assign(targets, _, _) = statement.action else return none
    :variable(name) = targets[0] else return none
    name
  })
}

test "a name is local unless it's declared otherwise" {
  module = parse("""
    def outer():
        count = 0
        def inner():
            global score
            nonlocal count
            score = 1
            count = 2
            lives = 3
    """)
  expect module.functions[0].name == "outer.inner"
  expect assigned(module.functions[0]) == [
    Name { id: "score", scope: :module },
    Name { id: "count", scope: :local(1) },
    Name { id: "lives", scope: :local(0) },
  ]
}

test "spans count bytes, after a byte-order mark and CR LF" {
  source = "\u{feff}a = 'é'\r\nb = 'é'; c = [1]\r\n"
  texts = parse(source).body.map(statement => copy source[statement.span.start..statement.span.end])
  expect texts == ["a = 'é'", "b = 'é'", "c = [1]"]
}

test "relative imports start from the package" {
  module = Python.parse("from ..world import map\nimport os.path", "game.actors", Lines {})
  expect module.imports == ["game.world", "game.world.map", "os.path", "os"]
}

test "source that Python rejects is refused, with its line" {
  expect parse("a = 1\ndef f(:\n") fails BadSyntax { line: 2, .. }
  expect parse("def f(x):\n    global x\n") fails BadSyntax { line: 2, .. }
  expect parse("\na = a" + ".b".repeat(260)) fails BadSyntax { line: 2, .. }
  expect parse("break") fails BadSyntax { line: 1, .. }
  expect parse("a = 1\u{0}") fails BadSyntax { .. }
  expect parse("a = " + "1 + ".repeat(5000) + "1") fails BadSyntax { .. }
}

test "a comprehension's variable doesn't touch the global of the same name" {
  module = parse("row = [x for x in x]")
  expect not module.body[0].binds.has("x") and module.body[0].binds.has("row")
}

test "a return runs the finally block that it leaves" {
  module = parse("""
    def restart():
        try:
            return load()
        finally:
            del cache
    """)
  :attempt(body, _, _) = module.functions[0].body[0].action else panic("the body is one try")
  expect body.size == 3 and body[1].action is :delete(_) and body[2].action is :give_back(_)
}

test "every form of statement and expression is read" {
  module = parse("""
    async def run(a, /, b=1, *rest, c, d=2, **more):
        async with a as x, b:
            async for y in x:
                await y
        match a:
            case 1 | 2 as n if n: pass
            case [first, *others]: pass
            case \{"k": v, **left}: pass
            case Point(0, y=height): pass
            case _: pass
        try:
            assert (n := a or b and not c), f"\{a!r:>\{b}}"
        except* OSError as error:
            raise
        yield \{k: v for k, v in more.items() if v}, \{*rest}, \{**more, 1: ...}, b"x"[::2]
        await (lambda q=1: [z for z in q] if 0 < q < 2 ** 70 else -1j)()
    """)
  expect module.functions.map(function => copy function.name) == ["run.<lambda>", "run"]
}

test "a long chain of elifs is read" {
  expect parse("if a: pass\n" + "elif a: pass\n".repeat(400)).body.size == 1
}

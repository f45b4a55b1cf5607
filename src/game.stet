// A game's source files: its main script, and the modules of its own that it imports.
import ./python { Lines, Module, Python }

pub data Source {
  name: Text,  // The dotted name that imports it.
  file: Text,  // Its path from the main script's folder.
  text: Text,
  lines: Lines,
  syntax: Frozen<Module>,
}

// The main script comes first.
pub data Game { sources: List<Source> }

pub data NotPython { file: Text, line: Int, message: Text }

pub fn parse(name: Str, file: Str, text: Str, lines: Lines = Lines {}) -> Source {
  (above, last) = name.cut_last('.')
  package = if file.ends_with("/__init__.py") { name } else if last is none { "" } else { above }
  syntax = Python.parse(text, package, lines) catch e {
    fail NotPython { file, line: e.line, message: e.message }
  }

  Source { name, file, text, lines, syntax: Frozen.of(syntax) }
}

// `read_file` returns the text of a file in the script's folder, or none if there's no such file.
// An import that has no file there is a library's.
pub fn load<E>(file: Str, text: Str, lines: Lines, read_file: fn(Str) -> Text? fails E) -> Game {
  var game = Game { sources: [parse(file.trim_suffix(".py"), file, text, lines)] }
  var tried = Set<Text>(), next = 0
  while next < game.sources.size {
    for name in copy game.sources[next].syntax.imports {
      if name.is_empty() or not tried.add(name) { continue }
      source = find_module(name, read_file) else continue
      for package in packages_above(name) {
        if game.position(package) is not none { continue }

        // A folder with no __init__.py is an empty package.
        game.sources.push(find_module(package, read_file) else parse(package, package, ""))
      }

      if game.position(name) is none { game.sources.push(source) }
    }

    next += 1
  }

  game
}

fn find_module<E>(name: Str, read_file: fn(Str) -> Text? fails E) -> Source? {
  path = name.replace(".", "/")
  for file in ["{path}/__init__.py", "{path}.py"] {
    if read_file(file) is some(text) { return parse(name, file, text) }
  }

  none
}

// For a.b.c, these are a and a.b.
pub fn packages_above(name: Str) -> List<Text> {
  var packages = List<Text>()
  for at, byte in name.bytes {
    if byte == '.' { packages.push(name[..at]) }
  }

  packages
}

pub fn Game.position(self, name: Str) -> Size? {
  @sources.find_where(source => source.name == name)
}

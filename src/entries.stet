// What the crew has named as its play loop and its restart, by a function's name or by a line.
import ./game { Game }
import ./memory { Code }
import ./python { Lines }

pub data Entries {
  plays: List<Code>,
  restart: Code,
  host: Code,  // The function that the restart's lines are in, which is itself unless it's a block.
  script_loop: Code?,  // The play that was named by its line. The others are then its handlers.
}

pub type EntryError =
  | unknown(Text)
  | ambiguous(Text, List<Text>)
  | nested(Text)
  | both_roles(Text)
  | not_a_loop(Text)  // These hold the line.
  | second_loop(Text)
  | not_a_block(Text)
  | nested_block(Text)

fn is_line(name: Str) -> Bool {
  not name.is_empty() and name.bytes.all(byte => byte.is_digit())
}

// No file has a line whose number is too large for this.
fn line_in(name: Str) -> Size? {
  if is_line(name) { Size.of(try name.to_int()) } else { none }
}

// The lines that the script has to be read with.
pub fn lines(plays: [Text], restart: Str) -> Lines {
  loops = plays.filter(name => is_line(name))
  if loops.size > 1 { fail EntryError.second_loop(loops[1]) }
  Lines { play: if loops is [only] { line_in(only) } else { none }, restart: line_in(restart) }
}

pub fn find(game: Game, plays: [Text], restart: Str) -> Entries {
  script = game.sources[0].syntax
  script_loop = script.named_loop.map(named => Code { source: 0, index: named.function })
  found = plays.map(name => if is_line(name) {
    script_loop else fail EntryError.not_a_loop(name)
  } else {
    find_function(game, name)
  })

  if is_line(restart) {
    block = script.block else fail EntryError.not_a_block(restart)
    host = Code { source: 0, index: block.host }
    if is_nested(game, host) { fail EntryError.nested_block(restart) }
    return Entries {
      plays: found,
      restart: Code { ..host, index: block.function },
      host,
      script_loop,
    }
  }

  function = find_function(game, restart)
  if found.has(function) { fail EntryError.both_roles(restart) }
  Entries { plays: found, restart: function, host: function, script_loop }
}

pub fn Entries.has_block(self) -> Bool { @restart != @host }

pub fn Entries.has_line(self) -> Bool { @has_block() or @script_loop is not none }

// Whether calling it begins play. The script's loop can't be begun by one of its handlers.
pub fn Entries.begins_play(self, code: Code) -> Bool {
  if @script_loop is some(own) { code == own } else { @plays.has(code) }
}

// A name may leave out the module and the class, as long as only one function fits.
fn find_function(game: Game, name: Str) -> Code {
  var found = Map<Text, Code>()
  for source, file in game.sources {
    for index, function in file.syntax.functions {
      full_name = "{file.name}.{function.name}"
      is_match = full_name == name or full_name.ends_with(".{name}")

      // As in Python, a later definition replaces an earlier one.
      if is_match and function.role is not :class_body { found[full_name] = Code { source, index } }
    }
  }

  if found.is_empty() { fail EntryError.unknown(name) }
  in_script = found.get("{game.sources[0].name}.{name}")
  if in_script is none and found.size > 1 { fail EntryError.ambiguous(name, found.keys()) }
  code = in_script else found.value_at(0)
  if is_nested(game, code) { fail EntryError.nested(name) }
  code
}

// The variables around a nested function aren't checked, so a clean report would mislead.
fn is_nested(game: Game, code: Code) -> Bool {
  functions = game.sources[code.source].syntax.functions
  own_name = functions[code.index].name
  functions.any(outer => outer.role is not :class_body and own_name.starts_with("{outer.name}."))
}

// The functions that the crew has named as its play loop and its restart.
import ./game { Game }
import ./memory { Code }

pub data Entries { plays: List<Code>, restart: Code }

pub type EntryError = unknown(Text) | ambiguous(Text, List<Text>) | nested(Text) | both_roles(Text)

pub fn find(game: Game, plays: [Text], restart: Str) -> Entries {
  entries = Entries {
    plays: plays.map(name => find_function(game, name)),
    restart: find_function(game, restart),
  }

  if entries.plays.has(entries.restart) { fail EntryError.both_roles(restart) }
  entries
}

// A name may leave out the module and the class, as long as only one function fits.
fn find_function(game: Game, name: Str) -> Code {
  var found = Map<Text, Code>()
  for source, file in game.sources {
    for index, function in file.syntax.functions {
      full_name = "{file.name}.{function.name}"
      is_match = full_name == name or full_name.ends_with(".{name}")

      // As in Python, a later definition replaces an earlier one.
      if is_match and function.role is not :class_body { found[full_name] = Code { source, index } }
    }
  }

  if found.is_empty() { fail EntryError.unknown(name) }
  in_script = found.get("{game.sources[0].name}.{name}")
  if in_script is none and found.size > 1 { fail EntryError.ambiguous(name, found.keys()) }
  code = in_script else found.value_at(0)

  // The variables around a nested function aren't checked, so a clean report would mislead.
  functions = game.sources[code.source].syntax.functions
  own_name = functions[code.index].name
  if functions.any(
    outer => outer.role is not :class_body and own_name.starts_with("{outer.name}.")
  ) {
    fail EntryError.nested(name)
  }

  code
}

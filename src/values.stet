// What the tracer knows about a value: the set of things that it may be.
import fnv
import ./literals
import ./python { Literal }

// An object's position in its Memory.
pub type Id = Size

pub type Atom =
  | absent  // The name or the key isn't there.
  | literal(Literal)
  | object(Id)
  | method(Id, Id)  // A function of the game's, and its receiver.
  // A method or a part of an object, whose code isn't the game's. In its name, [] stands for any
  // part at any depth.
  | member(Id, Text)
  | library(Text)  // A dotted name from outside the game, such as pygame.K_UP or len.
  | term(Text)     // A value that's only known by how it's made, such as random.randint(1, 6).
  | stale(Size)    // Whatever play left behind. The number says which change of play's that was.

pub type Value = Set<Atom>

// A longer term is shortened, so that a loop can't grow one without limit.
pub const longest_term = 160

// A value that may be more plain atoms than this becomes one term.
pub const most_plain_atoms = 16

pub fn just(take atom: Atom) -> Value {
  var value = Value()
  value.put(atom)
  value
}

pub fn whole(n: Int) -> Value { just(:literal(:whole(n))) }

pub fn none_value() -> Value { just(:literal(:nothing)) }

pub fn term(text: Str) -> Atom {
  if text.size <= longest_term { return :term(text) }
  :term("{text.first_bytes(longest_term / 2)}...#{fnv.hash_64(text)}")
}

// A plain atom holds nothing that play could change, and nothing that it has changed.
pub fn is_plain(atom: Atom) -> Bool { atom is :literal(_) | :term(_) }

pub fn is_reference(atom: Atom) -> Bool { atom is :object(_) | :method(_, _) | :member(_, _) }

// The object that a reference keeps hold of.
pub fn referent(atom: Atom) -> Id? {
  if atom is :object(id) | :method(_, id) | :member(id, _) { id } else { none }
}

pub fn only_atom(value: Value) -> Atom? {
  if value.size == 1 { value.key_at(0) } else { none }
}

pub fn only_literal(value: Value) -> Literal? {
  if only_atom(value) is some(:literal(literal)) { literal } else { none }
}

pub fn only_whole(value: Value) -> Int? {
  if only_literal(value) is some(:whole(n)) { n } else { none }
}

pub fn only_object(value: Value) -> Id? {
  if only_atom(value) is some(:object(id)) { id } else { none }
}

pub fn objects(value: Value) -> List<Id> {
  value.filter_map(atom => if atom is :object(id) { id } else { none })
}

pub fn first_stale(value: Value) -> Size? {
  for atom in value {
    if atom is :stale(change) { return change }
  }

  none
}

pub fn present(take value: Value) -> Value {
  value.swap_remove(:absent)
  value
}

// Returns what something may hold after one of several paths, given what it holds after each.
pub fn either(outcomes: [Value]) -> Value {
  // What play left on any one path is still there afterwards, and so is every object.
  claim every outcome in outcomes {
    every atom in outcome { is_plain(atom) or result.has(atom) }
  }

  // Nothing is stale afterwards unless it was on some path.
  claim every atom in result {
    if atom is :stale(_) {
      any outcome in outcomes { outcome.has(atom) }
    }
  }

  // A constant is only kept along with all else that any path gives, so it's never taken as certain
  // when it isn't.
  claim every atom in result {
    if atom is :literal(_) {
      every outcome in outcomes {
        every other in outcome { result.has(other) }
      }
    }
  }

  var value = Value()
  for outcome in outcomes { value.add_all(outcome) }
  if value.count(is_plain) <= most_plain_atoms { return value }

  spellings = value.filter_map(spell_plain).sorted()
  value.retain(atom => not is_plain(atom))
  value.put(term(spellings.join(" or ")))
  value
}

pub fn spell_plain(atom: Atom) -> Text? {
  match atom {
    :literal(literal) => literals.spell(literal)
    :term(text) => text
    else => none
  }
}

// A handler is a function that the script's startup hands to a library, to be called later. Play
// follows each of them, after the functions that were named.
part of tracer

// `arguments` are those that it's bound with, such as a method's `self`.
data Handler { function: Id, code: Code, arguments: Arguments }

type Handlers {
  is_listening: Bool = false,  // The code being followed is the script's, and not play's.
  found: List<Handler> = [],
}

// Python's own functions and modules that only call a function at once, or store it, or look at it.
// A name such as `reduce` is here for `from functools import *`.
const never_binding = words("""
  all any callable classmethod dict dir enumerate filter format frozenset getattr hasattr hash help
  id isinstance iter len list map max min next print property repr reversed set setattr sorted
  staticmethod str sum super tuple type vars zip
  bisect collections contextlib copy curses dataclasses dis enum functools heapq inspect itertools
  json numpy operator pickle pprint random re statistics timeit types typing
  cmp_to_key cycle deque defaultdict groupby lru_cache partial reduce wraps
  """)

// These are the same, whichever module or object they belong to.
const never_binding_names = words("""
  sort sub subn choice choices sample shuffle spritecollide spritecollideany groupcollide
  """)

// Whether it's a library's, and may keep a function that it's given and call it later.
fn Tracer.may_bind(self, callee: Atom) -> Bool {
  match callee {
    :library(path) =>
      not never_binding.has(path.cut('.').0) and not never_binding_names.has(last_part(path))
    :member(id, name) => @acts_as(id) is :foreign | :instance(_) | :class(_)
      and not @empty_queues.has(id)
      and not never_binding_names.has(last_part(name))
    :object(id) => @memory.kind(id) is :foreign and not @is_made_by_python(id)
    :term(_) => true
    else => false
  }
}

// As a partial, a namespace and a named tuple's class are.
fn Tracer.is_made_by_python(self, id: Id) -> Bool {
  only_atom(@memory.get(shape_of(id))) is some(:term(call))
    and call.cut('.').0 is "collections" | "functools" | "types"
}

fn Tracer.note_handlers(edit self, callee: Value, arguments: Arguments) {
  if not @handlers.is_listening or not @is_live or not callee.any(atom => @may_bind(atom)) {
    return
  }

  for value in arguments.all() {
    for atom in value {
      (:object(function) | :method(function, _)) = atom else continue
      :function(code) = @memory.kind(function) else continue
      positional: List<Value> = if atom is :method(_, receiver) {
        [just(@as_seen(receiver))]
      } else {
        []
      }

      @handlers.found.push(Handler { function, code, arguments: Arguments { positional } })
    }
  }
}

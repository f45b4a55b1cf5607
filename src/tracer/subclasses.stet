// A class of the game's may be built on a container, as a camera is on a group of sprites. Its
// instances keep their items in their own cells, beside their fields.
part of tracer

table container_class(name: Str) -> (Container, Variety)? {
  "list"        => (:list, :plain)
  "NamedTuple"  => (:tuple, :plain)
  "deque"       => (:list, :deque)
  "set"         => (:set, :plain)
  "dict"        => (:dict, :plain)
  "OrderedDict" => (:dict, :ordered_dict)
  "defaultdict" => (:dict, :default_dict)
  "Counter"     => (:dict, :counter)
  "GroupSingle" => (:list, :single_group)
  "Group" or "RenderPlain" or "RenderUpdates" or "LayeredUpdates" or "OrderedUpdates" => (:list, :group)
  else          => none
}

// The library's container that a class is built on.
data Base { path: Text, kind: Kind }

fn Tracer.note_base(edit self, class: Id) {
  for path in @library_bases(class) {
    (container, variety) = container_class(last_part(path)) else continue
    @bases[class] = Base { path, kind: :container(container, variety) }
    return
  }
}

// An object's kind, or that of the container that its class is built on.
pub fn Tracer.acts_as(self, id: Id) -> Kind {
  kind = @memory.kind(id)
  if kind is :instance(class) and @bases.get(class) is some(base) { base.kind } else { kind }
}

// Follows the __init__ of a library's class. Unless that's a container, all that's known of it is
// what it was given, and play doesn't work that out.
fn Tracer.initialize_base(edit self, id: Id, class: Id, arguments: Arguments) {
  base = copy @bases.get(class) else {
    if @is_exception_class(class) { @set_args(id, arguments) }
    if not arguments.all().is_empty() and not @is_playing() {
      @write(shape_of(id), @derive_call("init", arguments.with_labels()))
    }

    for path in @library_bases(class) { @note_queue(id, path) }
    return
  }

  if base.kind is not :container(:dict, _) { @clear(id) }
  for made in values.objects(@call_library(base.path, arguments)) { @copy_cells(made, id) }
}

// Follows a method that's called by its class's name, as in `Sprite.__init__(self, groups)`.
fn Tracer.call_unbound(edit self, path: Str, arguments: Arguments) -> Value? {
  (class, some(method)) = path.cut_last('.') else return none
  is_known = class.ends_with("Sprite") or container_class(last_part(class)) is not none
  receivers = arguments.at(0).filter(atom => atom is :object(_))
  if not is_known or method == "fromkeys" or receivers.is_empty() { return none }
  rest = Arguments { ..arguments, positional: arguments.positional[1..] }
  @for_atoms(receivers, (edit tracer, atom) => {
    tracer.call_member(values.referent(atom) else panic("it's an object"), method, rest)
  })
}

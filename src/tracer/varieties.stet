// The containers that act like one of the four plain ones, but can't stand in for it.
part of tracer

pub fn Tracer.variety(self, id: Id) -> Variety {
  if @acts_as(id) is :container(_, variety) { variety } else { :plain }
}

// A deque's maxlen, a defaultdict's factory, or a tuple of a generator's function and arguments.
// It's None for any other container.
pub fn Tracer.setting(self, id: Id) -> Value {
  @memory.get(attribute(id, @variety(id).setting else return none_value()))
}

fn Tracer.set_up(edit self, id: Id, setting: Value) {
  name = @variety(id).setting else return
  @write(attribute(id, name), if setting.is_empty() { none_value() } else { copy setting })
}

fn Tracer.new_iterator(edit self, items: Items) -> Value { @new_container(:list, items, :iterator) }

fn Tracer.new_deque(edit self, arguments: Arguments) -> Value {
  source = arguments.keywords.get("iterable") else arguments.at(0)
  items = if source.is_empty() { Items { each: [] } } else { @items_of(source) }
  @new_container(:list, items, :deque, arguments.keywords.get("maxlen") else arguments.at(1))
}

// Makes a container of the same kind as another.
fn Tracer.new_like(edit self, model: Id, items: Items) -> Value {
  :container(container, variety) = @acts_as(model) else panic("the model is a container")
  @new_container(container, items, variety, @setting(model))
}

// A full deque loses items from the end that wasn't added to, and a GroupSingle holds one sprite.
// In play, their sizes are never known.
fn Tracer.drop_overflow(edit self, id: Id, keeps_first: Bool = false) {
  if @variety(id) is not :deque | :single_group or @is_playing() { return }
  most = if @variety(id) is :single_group { 1 } else { only_whole(@setting(id)) else return }
  size = @exact_size(id) else return
  if most < 0 or size <= most { return }
  each = @contents(id).each
  @refill(id, Items { each: if keeps_first { each[..most] } else { each[size - most..] } })
}

// Returns Python source for a container, given that of its items, its class and its setting.
pub fn enclose(
  container: Container,
  variety: Variety,
  items: [Text],
  class: Str,
  setting: Str,
) -> Text {
  inside = items.join(", ")
  plain = match container {
    :list => "[{inside}]"
    :tuple => if items.size == 1 { "({inside},)" } else { "({inside})" }
    :set if items.is_empty() => "set()"
    :set | :dict => "\{{inside}}"
  }

  match variety {
    :plain | :range | :iterator | :view | :cache => plain
    :generator => "generator{setting}{plain}"
    :deque if setting == "None" => "{class}({plain})"
    :deque => "{class}({plain}, maxlen={setting})"
    :default_dict if items.is_empty() => "{class}({setting})"
    :default_dict => "{class}({setting}, {plain})"
    _ if items.is_empty() => "{class}()"
    else => "{class}({plain})"
  }
}

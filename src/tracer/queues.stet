// A queue is one of a library's objects, so its items are only known by how they got there. But
// `get` changes it, and emptying it makes it as it was when new.
part of tracer

// Call this with a new object, and a library's class that it's an instance of.
fn Tracer.note_queue(edit self, id: Id, class: Str) {
  if last_part(class) is "Queue" | "LifoQueue" | "PriorityQueue" | "SimpleQueue" | "JoinableQueue" {
    @empty_queues[id] = @memory.get(shape_of(id))
  }
}

// Returns none unless the object is a queue, and the method may change it.
fn Tracer.queue_method(edit self, id: Id, name: Str, arguments: Arguments) -> Value? {
  empty = copy @empty_queues.get(id) else return none
  items = Cell { object: id, key: :others }
  is_empty = not @memory.may_be_set(items)
  match name {
    "put" | "put_nowait" => {
      item = arguments.keywords.get("item") else arguments.at(0)
      @write_maybe(items, item)
      @reshape(id, "put", [item])
    }
    "get" | "get_nowait" => {
      return if is_empty {
        @part_of(:object(id))
      } else {
        @change(just(:object(id)), "get", Value())
      }
    }
    "queue.clear" | "<drain>" => if not is_empty {
      @write(items, just(:absent))
      @write(shape_of(id), empty)
    }
    else => return none
  }

  none_value()
}

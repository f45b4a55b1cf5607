// Naming a handler that would have been found has to change nothing. But calling a function that's
// named begins play, and it's followed before the handlers are. So such a name is dropped.
part of tracer

// Runs the startup, with only those of the plays that it needs to be told of.
pub fn run_startup(game: Game, entries: Entries) -> Tracer {
  var named = started_without(game, entries, [])
  if entries.plays.size == 1 { return named }
  own = named.main_play()
  called = copy named.handlers.plays_called
  loose = callees.find(game).loose

  // One that the script calls may bind itself, as a timer's function does.
  spare = entries.plays.filter(code => {
    code != own
      and (named.is_bound(code) or (called.has(code) and called.has(own) and loose.has(code)))
  })

  if not spare.any(code => called.has(code)) {
    named.entries.plays.retain(code => not spare.has(code))
    return named
  }

  unnamed = started_without(game, entries, spare)
  found = spare.filter(code => unnamed.is_bound(code))
  if found == spare {
    unnamed
  } else if found.is_empty() {
    named
  } else {
    started_without(game, entries, found)
  }
}

fn started_without(game: Game, entries: Entries, dropped: [Code]) -> Tracer {
  plays = entries.plays.filter(code => not dropped.has(code))
  var start = Tracer.new(game, Entries { ..entries, plays })
  start.start_up()
  start
}

fn Tracer.is_bound(self, code: Code) -> Bool { @handlers.found.any(each => each.code == code) }

// The one that's likeliest to be the play loop, which may be bound too. It always stays named.
fn Tracer.main_play(self) -> Code {
  plays = @entries.plays
  unbound = plays.filter(code => not @is_bound(code))
  @entries.script_loop
    else unbound.first_where(code => @handlers.plays_called.has(code))
    else plays.first_where(code => @keeps_going(code))
    else unbound.first()
    else plays[0]
}

// Whether a function has a loop of its own, or passes itself on, as in `root.after(16, tick)`.
fn Tracer.keeps_going(self, code: Code) -> Bool {
  function = @function(code)
  name = last_part(function.name)
  function.body.any(statement => statement.action is :repeat(_, _))
    or [")", ","].any(next => @source_of(code).contains("{name}{next}"))
}

# Notes

## Rules that must always hold
README.md's limits say where the program is known to fall short of these.

1. If play can leave something changed for the next round, I'm told, however it reached it. That's so when:
   - play holds it in a local while its loop goes on into the next round
   - a handler that my script binds changes it, and I haven't named that handler
   - it looks like scratch, but a later turn can read a value that it had before the restart
   - things that play changes start separate, and my restart can make them one
   - I call a generator function without using the generator, which never changes a starting value either
2. Nothing counts as reset unless every path through my restart gives it its starting value,
   wherever it was made.
3. What I marked to persist is never listed as a leftover, nor the reason that something is. The patch never
   resets it, and after a round and a restart it's the same with the patch as without it.
4. The report only says that something is marked to persist if I marked it. A `--persist` name that's the
   whole label of some state marks nothing else.
5. Each proposed line comes after the values it depends on.
6. The patch only adds to my code, it applies, and what it calls fixed is fixed in the running game. It never:
   - swaps my container for another kind
   - changes the text inside my quotes
   - spoils another variable, where I name a line
   - makes a game that starts switched off stay off, or restart on every frame
   - cuts a link between names that are linked at the start, or leaves one cut, unless I'm told to reset one
     of them by hand
7. Each reason in the report is true of my code.
8. My game is never run, and my files are never changed.
9. These ways of writing the same game get the same leftovers:
   - The setup of my globals is at the top of the script, or just above play's loop. The patch resets the
     same things too.
   - In my script's own loop, the restart is a block or a function. The patch resets the same things too.
   - A play that's one frame goes through a list with `while` or with `for`. This is about the globals that it
     counts up or adds to, and the patch resets them to the same values too. Rule 1 outranks this for a list
     that the `while` holds.
   - A generator that only play advances can end, or can't.

## Other rules

### The game's files and names
- Source has to be UTF-8. An import is the game's own if its name leads to a file from the script's folder.
- A `--persist` name that fits nothing is an error. So is naming a function that's nested in another.
- A name that a module only imports isn't state, unless a function reads it from that module.

### The starting state
- If play has no setup, the starting state is the one that it first sees, with nothing pressed on the
  way. If it calls the restart before its loop, it's what that call leaves. If the script never calls
  play, play is taken to begin at the script's end.
- On the way to a loop that carries on, a test of `input()` or of the keys is false, and there are no
  events. A screen that waits for a press is passed, and only gives values to what had none or None.
- A function that the setup gives to a library, such as a key's handler, is part of play. So is what
  comes after the loop, and all of a loop that's around it, from its second turn.
- If play never calls a restart that's a method, its `self` is play's, or else the class's newest instance
  at the start.
- A `self` that only the loop makes starts as a new object of its class, made from the constants that
  play passes.

### A play that runs again
- Play is also left to a library if its own file passes it, or a function that's calling it, to one,
  as in `root.after(16, tick)`. A call of itself from a loop that can't end doesn't make it run again,
  but adding to an older list above that loop is still play's change.
- A second call of play can build on what play or the restart changes, but not on what persists or
  on what only the script changes. Nothing is pressed in it, as in the first.
- Above the loop of a play that may run again, a value that's only sometimes assigned is play's change,
  and so is adding to a list or a set that wasn't emptied first. What only the first call assigns, as
  in `if font is None`, is setup unless play or the restart changes it.
- A list or another value that's checked whole is play's change there if any part of it is. Fields and
  a dictionary's named entries are judged one by one. That includes the fields of an object that's made
  there, for a local or a name that didn't exist, where a field that varies has no starting value.

### Starting switched off
- The tests that count are those of an `if`, a `case`, a `while` other than the script's
  named loop, and an `and`, an `or` or a conditional around the call. Those around each call that leads
  there count too, from play, a handler or the script, and all of them have to let play through. A call
  doesn't stand under a test that leaves early above it.
- A part of such a test counts as a press if it can't be worked out either before the restart or after
  it. So does a variable that starts as None, False or "", and that play sets and the restart doesn't.
- A value that only some paths of the restart give a switch counts, except in a `while` test.

### Paths
- When play calls the restart, what that does isn't play's change.
- Every `if` in the restart's own body may go either way, except in a loop or with an `is` test.
  Elsewhere a test is worked out from constants, unless it reads what persists, or a global or a
  class attribute that some function assigns, other than play in its setup.
- A guard such as `if not game_over: return` is a path, so the patch resets the state there too. A
  crew that calls its restart on every frame should move the guard to the caller.
- A path through the restart ends at a return, at its end, or where it calls play. One that raises an
  error or exits doesn't count, and an `except` may start anywhere in its `try`. A `with suppress(...)`
  may end anywhere too.
- An `except` may be given any exception of its class that the round raises, even outside its `try`. If
  its class is a library's, it may be given any at all.

### When a value is restored
- A value is restored if it's equal to the starting one, or made in the same way from things that
  play hasn't changed. So a new `random.randint(1, 6)` counts.
- A value other than the starting one is reported even if the restart sets it on purpose, such as
  `state = "playing"` in a game that starts in its menu, unless the game starts switched off. Mark it
  to persist if it's meant.
- A container's kind is part of its value, and so are a deque's `maxlen` and a defaultdict's factory.
  A frozenset isn't a set, a GroupSingle isn't a Group, and a range, an iterator or a group of sprites
  isn't a list.
- Restoring a name in place doesn't count if play may give it None, what a library makes, another name's
  container, or one that it gives to another name too. Nor does it if play's loop holds the first one.
- An instance of a class that's built on a container, such as a camera on a Group, is checked whole, with
  its fields, unless it's empty both at the start and after the restart.
- A `while` that tests for a collection's being empty, as `while coins:` and `while len(coins) > 0:` do,
  has emptied it unless it breaks. So has a `for` over a whole copy, if every turn takes an item out
  and does nothing else to it.
- A queue is restored if it's made anew, or emptied by `while not q.empty(): q.get()` or
  `q.queue.clear()`, and then given the same items in the same order. Taking from one that the game's
  own code never fills isn't a change.
- A function's cache is only listed if play calls the function, other than once in its setup. A result
  starts as its call would give it at the start, and it's reset by dropping it or by restoring it in
  place. Dropping it doesn't count if the startup changed it too. No line clears a cache that's under
  another decorator. To mark a cache to persist, mark its `def` line or give its name.
- An enum member's value and fields are state, as `Gun.PISTOL.value["ammo"]`. Python refuses to assign a
  `value`, so that's restored in place, or else listed to reset by hand.
- What only the restart changes, such as a count of rounds, is mentioned but isn't a leftover.
- Something that play creates, and that has no starting value, is a leftover unless the restart
  overwrites it. No line is drafted for it.

### Generators and coroutines
- A coroutine or the like that's dropped does nothing in the restart's helpers and in the startup too.
  In play it's taken to run.
- A generator is restored if it's made anew by the same function from equal arguments, and is taken as
  far. Play changes it by advancing it in any way, unless it's play itself. An `async def` with a `yield`
  is a generator function too.
- Where the restart uses a generator that's older than itself, the body may or may not run, since an
  earlier round may have used it up. So that only resets things on some paths.
- A generator holds its arguments, and can be linked by them, but a mark on it doesn't cover them. What a
  nested one has from the function around it counts as an argument, unless the restart is a block there.
- A `while` in a generator isn't a loop that carries on, unless that generator is play or the restart is a
  block in that loop. A play that's a generator begins when it's first used.

### What play holds
- A loop carries on after the restart unless every path from that call returns, breaks, raises, exits
  or has set the loop's flag to a constant that ends it. A restart that always calls play itself
  begins the next round afresh.
- Any assignment in the loop lets go of a local, even on only some paths. `foes += more` doesn't, since
  it leaves the list where it was.
- Where the restart replaces what play holds and changes, or drops it from a list, no line is drafted.
- An object that only play has is a leftover if the loop uses and changes it, unless the restart gives
  it its starting value, or the lines that follow each restart in that turn do. Those are judged up to
  the end of their block, or a jump, or a `while`. No line is drafted for it. It and its fields can be
  marked to persist like other state.
- Such an object is always listed if its starting value can't be found, as when a library calls the
  function with the loop. So are several that the restart is given in turn under one name.
- A local that only a loop in the setup uses, such as `row`, holds nothing.
- A list that the restart is given keeps its own name if it's a default argument, or a global that the
  restart replaces.

### Shared objects
- An object with two names has its fields reported under just one of them.
- A name that's cut off keeps its other reason if it has one. Where several names share an object, each
  is said to be cut off from the one that had it first.
- A link is still there if the name has another of the other's objects, as `party[1]` for `party[0]`. A
  list that play may have taken the object out of is a leftover itself, and doesn't cut the name off.
- Two objects that have become one are a leftover if play changes either. Two fields or named entries count
  as two names, and the later is the one that first got a value later. A name that both holds one object
  twice and shares one is told the first. What persists is left out, and so is a name that has only taken
  another object of one that it already shared with.
- Play uses a field if it reads it, goes through its dictionary, or gives its object to a library. A
  default argument isn't linked, nor is what persists, nor a field that leads back to its own holder.
- Where the setup's line linked a field to a parameter or a local, the patch names that by the other, as
  in `camera.target = party[0]`. A name that only some paths make anew is made anew before it's linked.

### What persists
- A `# persist` comment has to begin with that whole word, in either case, so `# persistent sparks` isn't a
  mark. After code it may follow another comment, as in `# noqa  # persist`.
- The name of a function, a class or an import isn't the whole label of any state, so `--persist time`
  marks `game.time` despite `import time`. A mark on a class's attribute covers the instances that assign
  their own, unless it's given by its whole label.
- A mark on a `def` or a `class` line is on that name alone, and not on what's inside. If the line has
  a default argument or the body too, the mark is on those instead.
- A keyword has its own line if that's below the one where its call opens. If it names no entry or field of
  what the call makes, as `maxlen=5` doesn't, a mark on the assignment's last line is on the assignment.
- A `SimpleNamespace` is checked whole, unless it has a marked field, or holds a record with one that has
  no other name. Then it's checked field by field.
- Another name for what a marked name holds isn't itself marked, so it's listed if play gives it something
  else. What's marked as a local is reported under its first other name.
- What's worked out from something that persists is judged as if that had its starting value, whether
  play or the restart has changed it. The exception is when the restart stores other state in it.

### The report
- "Only some paths" is said once one path has been found that restores the value, and one that surely
  doesn't. "But not back to" and "and not" are said if no path can. Otherwise, or if 200 routes don't
  settle it, the reason is "changes it, and may not restore it to", or "leaves it as X, which may not
  be Y". A value that a library makes, such as `get_ticks()`, is never sure to differ from another.
- The report only shows a value that reads as Python, or as a position such as `Rect at (100, 100)`.
  Otherwise it says "its starting value". If the value that's left can't be shown, or would read the
  same as the starting one, it says "changes it, but not back to" that.

### The patch
- Reset lines go just before each way out of the restart, so that its own code can still read the
  last round's score. The exceptions are a missing `global`, a line that empties what the restart
  then adds to, and one that resets an argument before the restart assigns its name. A line that
  sets a wrong value is kept, and the right one follows it.
- No line goes above code that needs the last round's value: code that reads it, and then changes what
  persists, calls a library or returns an answer in a way that may depend on it. A list is emptied after
  such code, if the restart adds to it later, and otherwise reset at the end.
- If a `finally` needs it, the lines for the jumps that pass through go at the end of that `finally`.
  It's listed to reset by hand if that's in a loop or a `with`, or if later code needs it too. So it is
  if it's needed by an `__exit__`, by a function that a `return` calls, by the `except` of a `return`
  that may raise an error, or on the way to calling play.
- A missing `global` isn't added if a function would then save the new value in what persists. The line
  is `globals()["score"] = 0` instead.
- A `return` names what it reads, by any name, but a part of it that can never run names nothing. No
  line for another leftover may change what it names either.
- No line changes an object that play or the restart may have stored in something marked, or one that it
  holds, other than the game that has the mark. The setup's line makes it anew instead, unless that would
  lose a field that persists or that only the restart changes.
- No line is drafted, not even a `global`, that would make anew what holds something that persists.
- A library's object that the startup set up by calling its methods, as in `head.shape("square")`, has
  its attributes set again in place. It's only made anew by lines that repeat all of those calls.
- What's in an f-string's braces is code, so a name there is reworded like any other that the restart
  can't see. A string's line endings follow those of the restart's file.

### Handlers
- Where both play and a handler change something, the report gives play's line, and otherwise that of
  the handler that was bound first.
- A handler that the startup or the restart calls is just a function there, and doesn't begin play.
- If the play loop is bound too, it's told from the handlers as the first named that the script calls and
  doesn't bind, or else the first with a `while` or that passes itself on, or else the first that isn't bound,
  or else the first.
- A handler that's only bound once a whole game has returned counts too. One that's bound after the script's
  own named loop doesn't.
- A handler counts if any path of the startup may bind it, and even if it's unbound later.
- A handler is given the game's objects that follow it in the binding, or are in `args`, `kwargs`, `user_data` or
  a keyword that names its parameter. Its other parameters may be anything, but a default is kept if it's
  a lambda's, play's or the restart's.
- A bound lambda's default is only listed if the game has no other name for its object after the restart.

### A loop or a restart that's named by its line
- The `else` of a loop or a `try` can be the restart too. The named loop's own `else` follows it.
- A function that's given to a library has its reads count against scratch, even if it isn't found to be
  a handler. With the script's loop, a named function that the startup or the restart calls doesn't
  begin play.
- A `finally` around a block isn't part of it. A call of a block's own function ends a path, as a call
  of play does, if the block is in a `while` there.
- A path doesn't go on with a function's loop if it returns, breaks out of it, calls play, or sets a
  flag that ends it and that play never sets back. What comes after the block only counts if it ends the
  loop on every path. In the script's loop, a path that only sets the flag still counts.
- A local that only an inner `while` sees starts as that first sees it, but a global has no starting
  value then. If no way to a function's loop is found, its locals have none.
- A parameter that the loop assigns is a local like any other. A local that only the setup's loops use
  isn't state.
- A block only gets a `global` for a name that the rest of its function doesn't assign. Otherwise the
  line is `globals()["lives"] = 3`.
- A variable that's never read is scratch. One that an inner `while` only sometimes assigns is state if
  it's read after that loop, within the outer one.
- The restart's own lines count as the loop's for scratch, whether it's a block or a function, but
  only for a variable that play doesn't change.
- If a handler or a library may call the restart, every inner `while` is taken to carry on after it.
- A flag may be a field, as `self.running` is, and a called function or a handler may set it. Each value
  that play gives it has to be a constant that ends the loop.
- No line is drafted that writes to another leftover that the patch doesn't then fix.

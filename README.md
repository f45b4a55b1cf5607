# New Game Reset Check

In many a Python game, the second round starts with the first round's enemies, because the restart forgot
to reset something. This command finds the state that play changes and the restart doesn't restore, which
it calls *leftovers*, and drafts the missing lines as a patch. It reads your script and the modules beside
it, and never runs or changes them.

## Running it

This game is in examples/bats.py. Its restart resets the score and forgets the enemies. The best score is
meant to last, so it has a `# persist` comment.

    enemies = []
    score = 0
    best = 0  # persist

    def play():
        global score, best
        enemies.append("bat")
        score += 10
        best = max(best, score)

    def restart():
        global score
        print("New game")
        score = 0

From the top of this project, build the command. Then give it the script, and name the function that plays
and the one that restarts:

    stet build -o tmp/reset-check
    tmp/reset-check examples/bats.py --play play --restart restart

It prints each leftover with its reason, and then the patch:

    1 leftover after restart():

    enemies
      Play changes it, at bats.py:7: enemies.append("bat")
      restart() never restores it to []

    Left alone, as marked to persist: best

    --- a/bats.py
    +++ b/bats.py
    @@ -9,6 +9,7 @@
         best = max(best, score)
     
     def restart():
    -    global score
    +    global score, enemies
         print("New game")
         score = 0
    +    enemies = []

With `--patch` it prints only the patch. Read that before you apply it. These commands apply it to a copy of
the example:

    cp examples/bats.py tmp/
    tmp/reset-check tmp/bats.py --play play --restart restart --patch | patch -p1 -d tmp

The command exits with 0 if nothing is left over, 1 if something is, and 2 if the game couldn't be checked.
You can run it in the same way on examples/invaders.py, which has eight leftovers of several kinds.

A function's name may be written as `update`, `Game.run` or `world.reset`. If your loop and restart aren't
functions, [name them by their lines](#a-game-whose-loop-and-restart-arent-functions).

## What's proved, and what's only tested

It isn't proved that every leftover is found, that each one listed is real, or that the patched game plays as
it did. The check can get those wrong, and the ways that are known are under [Limits](#limits).

**These single steps of the check are proved:**

- **The patch only adds to your file.** Every byte of the file is still there, in order, and the diff is
  made from just that change. What the new text means, that it goes only into the restart or its
  function's `global`, and printing the diff are only tested.
- **What you marked to persist isn't listed,** as a leftover or as changed by the restart. That's proved
  for a `--persist` name that's spelled just as the report spells it, and for each mark that the check
  has found. If nothing is marked, this step drops no leftover. Finding the marks, matching shorter
  names, marking no more than you meant, and never blaming a leftover on what persists are only tested.
- **A reset line is only used if a trial of it wrote to nothing that has to be left alone.** That's
  whatever was found to be marked or stored in something marked, a scratch variable or the loop's flag.
  The trial traces the line and doesn't run it. Finding those things, passing them to this step, the tracing,
  and not spoiling other variables are only tested.
- **Reset lines are sorted so that each comes after those that it depends on.** None is repeated, and the
  sorting only leaves one out along with something that it depends on. Working out what a line depends
  on, and that the patch keeps that order, are only tested.
- **Where branches of your code meet, play's change is kept unless every branch overwrote it.** That's
  proved for combining the values of one variable. Finding and counting the branches and their writes,
  and passing those to this step, are only tested.

**These are checked on every run:**

- The patched game is checked from scratch, and whatever still differs is listed to reset by hand.
- The runtime lets the program read files and nothing more, and enforces the limits on time and memory.

**Everything else is only tested.** That includes finding play's changes, comparing values and the report's
reasons. [The tests](#the-tests) make up thousands of games, and have real Python judge the answers.

It's also only tested that what persists is the same with the patch as without it. That covers putting each
line after the code that saves the old value, and not losing what persists by making anew what holds it or
by adding a `global`. Checking the patched game wouldn't catch a slip there.

## The finer rules

### What's checked

- It checks globals, class attributes, default arguments, the objects that those hold, and an object
  that the restart is given, such as `self`. That's listed under the restart's name for it, as
  `self.enemies`, `state["lives"]` or `snake`, and is restored in place.
- It checks what a `@cache` or `@lru_cache` function and a `cached_property` give out, if play changes
  that. A cache is listed under its function's name and gets `load_wave.cache_clear()`, and a property
  gets `level.__dict__.pop("coins", None)`.
- Where play only gives a name new containers of its own kind, as `pipes = [p for p in pipes if p > 0]`
  does, restoring it in place counts. It's still listed if play may give it another kind.

### Marking what persists

- To leave something alone, put `# persist` on a line that assigns it, or just above one, or pass
  `--persist high_score`. That works for fields, dictionary entries and default arguments too. A name
  that's the whole label of some state marks only that, with its parts. Any other marks all that it
  fits, so `score` is `player.score` and `rival.score` if there's no global `score`.
- A mark on a keyword's own line, as on `best=0,` inside `dict(...)`, `SimpleNamespace(...)` or a call of
  your own class, is on just the entry or field of that name.

### Which handlers are found

A *handler* is a function, a method or a lambda of yours that the script's startup hands to a library to
be called later, as for a key, a click, a button or a timer. What it changes is play's change. You still
give `--play` for the loop, and naming a handler that's found changes nothing.

**These are found,** whether the script's own lines bind them or anything that those call or import:

- one that's passed by position or by keyword, as in `wn.onkeypress(go_up, "w")` and
  `Button(command=self.pause)`
- one in a `partial`, or in a list or a dictionary that's passed, and a passed object's `__call__`
- one that's assigned, as in `button["command"] = fire`, if that name begins with `on` or `when_`, or ends
  with `command`, `callback` or `handler`
- one that's bound after the script's first call of play, as in `tick(); root.bind("a", fire)`

Repeat `--play` for each handler [that isn't found](#handlers-that-arent-found). A function that's never bound,
called or named isn't play. Giving it to `sorted`, `random.choice`, `functools` and the like doesn't bind it,
but any library that the check doesn't know is taken to call it later.

Where the script binds a handler after calling play, the start also has the names that it only then gives
values to.

### A game whose loop and restart aren't functions

Name them by their lines in the script. Here's part of examples/flappy.py:

    11  running = True
    12  while running:
    13      for event in pygame.event.get():
    14          if event.type == pygame.QUIT:
    15              running = False
    16          elif event.type == pygame.KEYDOWN and event.key == pygame.K_r:
    17              score = 0

The `while` on line 12 is play, and the block under line 16 is the restart:

    tmp/reset-check examples/flappy.py --play 12 --restart 16

That prints:

    2 leftovers after the restart at flappy.py:16:

    pipes
      Play changes it, at flappy.py:22: pipes.append({"x": 400})
      The restart never restores it to []

    speed
      Play changes it, at flappy.py:23: speed += 1
      The restart never restores it to 3

    Left alone, as marked to persist: best

    --- a/flappy.py
    +++ b/flappy.py
    @@ -15,6 +15,8 @@
                 running = False
             elif event.type == pygame.KEYDOWN and event.key == pygame.K_r:
                 score = 0
    +            pipes = []
    +            speed = 3
         for pipe in pipes:
             pipe["x"] -= speed
         score += 1

- **`--play LINE`** names a `while` that's outside every function, class and other loop. It may be
  under an `if`, a `try` or a `with`. The starting state is the one that it first sees, and what follows
  it isn't play. Add any handlers that aren't found by name, with more `--play` options.
- **`--restart LINE`** names an `if`, `elif`, `else` or `case`, in that loop, in a handler, or in a
  function that play is or calls. The block under it is the restart, and its test isn't. Either option
  works with a name for the other. Any other line is refused, and so is one in a nested function.
- **A path** through a block ends at its end, or at a `continue`, `break` or `return` out of it, and
  reset lines go before each. One that breaks out of the script's loop doesn't count.
- **Locals.** A block in a function is given `self` and the other parameters. If it's also in a `while`
  there, the function's locals are state on each path that goes on with the loop. They start as the
  loop first sees them, and are listed, marked and patched like globals: as `lives` or `player.x`, or as
  `main.lives` if a global has that name too. A `global` that's needed goes at the top of the function.
- **Scratch variables,** such as `event`, `pipe` and `i`, are never mentioned. One is scratch if the
  loop's own lines assign it, and no turn can read it before assigning it. That has to be so for each
  inner `while` that carries on after the restart too. A change through one is still a change to what
  it holds. Nor is a flag mentioned that play only sets to end the loop, as in `running = False`.
- Where a line repeats a loop of the setup's, its variables get new names if the game uses them, as in
  `for x_ in range(9)`.

Where it can't tell, a variable is state. Calls are matched to functions by name, and it's state if
it's read by a handler, or by other code that may run at any time. That's a generator, a special method
such as `__str__`, a method that the game never calls, or a function that's stored, decorated or passed
on. Nothing is scratch in a game that uses `globals()`, other than as `globals()["name"]`.

### A game that's set up above its loop

When a `while` loop in play calls the restart, directly or not, and carries on afterwards, what play
does before it first reaches that loop is setup, as `game = Game()` is. The starting state is the one
that the loop first sees, with nothing pressed on the way.

**If several loops fit, it's the first that play reaches,** and so the outer of two. An object that
play only makes after that starts as the next such loop first sees it.

### A game that starts switched off

A game may begin with `active = False` and wait for its restart, or with `game_over = True` so that its
first frame calls it. It *starts switched off* if a variable's known starting value lets play through to
the restart, presses aside, and the value that the restart gives it doesn't. That goes by the tests that
the block, or any one call of the restart, stands under, including the block's own.

**Its starting state is then what the restart leaves** when it's run once from the setup's values, just
as when it's called before the loop. Any other game starts as it's set up, so `lives = 5` under
`if lives == 0:` is listed if you began with 3.

### Names that share an object

After `leader = party[0]`, a restart that makes `party` anew has to give `leader` its new first member.
Two names or fields are *linked* if, at the start, one is or holds an object that the other is or holds,
play changes that object, and play uses both. A template that only the setup and the restart read isn't.

A link has to be there after every path through the restart, even if the values are equal. If it isn't,
the one that the setup gave the object to second is listed, in place of its fields:

    leader
      Play changes it, at game.py:10: party[0].hp -= 1
      restart() leaves it cut off from party

The patch repeats the setup's line that linked them, after any line that makes the other anew. Where it
can't, it doesn't cut the link, and what's left is listed to reset by hand.

**The other way round, objects that start separate have to stay so,** if play changes them. After
`board = [[" "] * 3] * 3` you're told that the restart "leaves it holding one object twice". After
`shots = foes = []`, the one that's set up later is listed, as "sharing an object with shots". A leftover
that has another reason keeps that.

### When play runs again

The code can't always show whether play is one frame or a whole game, so there's a rule:

- Play may run again if its loop can end, and it calls itself, the script calls it in a loop, or it's
  left to a library.
- Then state that a second call could leave differently above the loop, because it builds on what an
  earlier call left, isn't set up there. That covers `score += 1`, `foes.append(score)`, and
  `top = y - 5` if play changes `y`. Those are play's changes, and the starting value is the one from
  before play's first call.
- All else above the loop is still setup, such as `lives = 5`, or a list that's made anew and then
  filled. So a `main()` that a menu calls again keeps its setup, and one that runs only once keeps all
  of it.

### Generators

In the startup and the restart, calling a generator function of yours only works out its arguments. Its
body changes nothing and reads nothing until the generator is used, whether or not it can end.

- What it changes when play advances it is play's change, and starts with the value that you set up. In
  play, a generator function is also taken to run where it's called.
- The restart may make it before resetting what its body reads. But it's a leftover if it's made from an
  argument that play has changed, such as an old `speed`, or a list that the restart then replaces.
- One that's only stored, or given to a library that the check doesn't know, resets nothing. Wrapping it
  in `iter`, `enumerate`, `zip` or the likes of `itertools.cycle` doesn't use it either.
- One that's gone through, as by `for`, `list`, `sum`, `join` or `in`, does its work there.

### What play holds in its locals

This is about a restart that's a function, and the locals of whatever calls a block's function.

In a loop that restarts and carries on, play still holds whatever its parameters and locals held before it,
unless the loop assigns them again. If play changes such an object, only restoring it in place
resets it:

- If the restart forgets it, the patch restores it in place, as with `enemies.clear()`, or else lists
  it to reset by hand.
- If the restart gives its name a new object, you're told that "play still holds the old one". Restore
  it in place yourself, or fetch the local again in the loop.
- If only play has it, as with `bullets = []` above the loop, it's listed as `play.bullets`, unless
  the loop gives it its starting value after every restart.

That goes for a `while` in a single frame too. If it adds to a list that the frame has as a parameter or
a local, and the restart gives that list's global a new one, it's listed, though with `for` it isn't.

A local that's fetched on each frame is fine, and so is a loop that ends before play is called afresh.

### What the patch does

It repeats the startup's own lines where it can. Text in triple quotes is repeated as you wrote it, and so
isn't indented.

**A leftover that a `return` in the restart names gets no line,** as with `return score` or
`return self.score + 1`, since that would change what the restart returns. It's listed to reset by hand,
and the others are still patched. `return self` names no field, and a `return` that calls play names
nothing. A leftover is listed in the same way if a helper or a property works out the answer from it.

**A line goes after any code of the restart's that saves or shows the last round's value,** such as a loop
that banks your coins or takes your shapes off the screen, or a `finally` that records the high score.
Where there's no such place, as with `return save()`, the leftover is listed to reset by hand.

**An object that you've saved isn't changed.** After `history.append(run)` or `best = stats`, where that
name is marked to persist, the patch repeats the setup's `run = Run()`, or else lists it to reset by hand.

**The patch restores in place what a handler was bound with,** such as the list in `partial(add, shots)`
or `root.after(16, spawn, foes)`, or else lists it to reset by hand.

## Limits

"No leftovers" means that none was found. You aren't warned when one of these limits may have hidden something.

### State that isn't seen

It doesn't see closures' variables, `exec`, or what a library keeps inside itself, such as a turtle's position
or the random seed. It does know Python's containers, including their kinds and a deque's `maxlen`, its queues,
and pygame's rectangles, vectors and groups. It can also miss a leftover in these ways:

- A library hands your own object back, as with `event.widget`, a field of an event that play posted,
  typing's `cast` or a `weakref.ref`.
- Play changes something by `globals().update(...)`, through `sys.modules[__name__]`, by a `setattr` of a new
  field whose name is worked out, or in a function that it finds by `globals().get(...)`.
- Play changes an object that `case Hit(who):` took from a dataclass, or the restart gets the same singleton
  back from a metaclass's `__call__`.
- Play uses `heapq.heappushpop`, a `for` on a stored `iter([...])`, `set` on a `threading.Event`, `kill` on a
  plain `pygame.sprite.Sprite()`, `+=` on a `pygame.Vector3` template, or `fill` or a row's `+=` on a NumPy array.
- The restart's value passes for the starting one, as `4.0` does for `4`, a dictionary does in another order,
  and a file that play has rewritten does when it's read again.
- Play only reads a cached result, but that was worked out from something that play had changed.
- `cached_property` is imported under another name, or an enum's own `__new__` makes the state.
- With a loop that's named by its line, the rest of the turn that restarts may still see an old scratch value.
  If the turn has worked out `damage` before the restart and subtracts it afterwards, the new round starts
  with that damage. End the block with `continue` to avoid that.

### Code that isn't followed

- **An override of play or the restart is ignored.** With `--play Game.play`, a subclass's `Hard.play` isn't
  followed, even if the game only makes a `Hard`. Name the override.
- **A decorator of your own on play or the restart is ignored.** So a wrapper's `frames += 1` is missed, and so
  is a wrapper that only sometimes calls the restart. One on a function that they call is followed.
- If the script's own loop calls play, its other lines aren't play, as in `while True: update(); frames += 1`.
  Name that loop by its line.
- A module is taken for a library if it's only reached by `sys.path` or `importlib`, or if the script is inside
  a package and imports it as `from . import cfg` or `from mygame import cfg`.
- A module may import the script by its own name, as in `import game`. That's taken to be the running script,
  though Python makes a second copy if the script is the one that you start.

### Marks that surprise

- **A `# persist` comment that marks nothing gives no warning,** and the patch may reset what you meant to keep.
  That happens on `table.append(score)`, on `best: int` with no value, on a list's item, and further above than
  one line.
- A mark covers all that its name holds at the start. After `settings = {"owner": player}  # persist`, `player`
  is left alone too, and is reported as marked.

### Handlers that aren't found

You have to name these with `--play`:

- one that the library finds by its name, such as Pygame Zero's `on_key_down` or a method that overrides
  the library's, even if you assign it, as in `ship.update = steer`
- one that's bound by a library's decorator, such as `@window.event`
- the `__init__` of a class that's bound, as in `wn.onkey(Bullet, "space")`
- a coroutine that the startup hands to asyncio, as in `asyncio.gather(spawn(), play())` or `create_task`
- one that only the restart binds, or only a module's top level, if the startup doesn't run that code

Python's own methods aren't handlers, and nor is `partial(setattr, ...)`. Write `lambda: shots.clear()` to
have one checked.

If your own restart makes anew an object that a handler was bound with, as `ship = Ship()` does after
`wn.onkey(ship.jump, "w")`, it has to bind the key again, and you aren't told if it doesn't.

### Generators that are misjudged

Each of these can give a wrong starting value or hide a leftover:

- Where the startup or the restart takes only some of a generator's items, as with `next`, its whole body is
  taken to run. An endless loop in it takes any number of turns.
- A generator expression, a coroutine, a `map` or a `filter` is taken to run where it's made, along with
  any generator that it goes through, even if it's only stored. Only one that's dropped as a statement of
  its own, as `clear_score()` is without its `await`, is known to do nothing. An endless coroutine is taken
  never to return, even if it's only given to `create_task`.
- The restart may leave its work to one of those, or to the rest of a generator that it has begun, and never
  run that.
- A generator that the startup only goes through by way of an unknown library, as in `for tile in tqdm(load())`,
  is taken not to run. The patch may then wrongly empty a list that it filled. Writing `tqdm(list(load()))`
  avoids that.
- A library that the check doesn't know may run a generator that the startup or the restart gave it, as in
  `engine.start(intro())`. That's only seen if play itself gives it the generator, or takes items from
  what the library made of it.

### Locals that aren't followed

Of [what play holds](#what-play-holds-in-its-locals) in a loop that restarts and carries on, these aren't followed:

- a local that the loop assigns anywhere, even from its old value, so no number or text is. But if
  the setup made its object and the restart is given that, it's still checked
- a list or a dictionary that's first made inside the innermost such loop, even if the restart is
  given it
- the locals of whatever calls play, and a loop that's a `for` or is in a generator other than play
- a restart that's only called by a library, as a key binding that's made before the loop is
- a part of a library's object, such as `level["enemies"]` from a JSON file, unless the loop changes
  it through that local

### Starting values that may be wrong

**Two players are patched to one start** if play and the restart are methods of their class, as with
`--play Player.update --restart Player.reset`. Only one instance is checked, so the patch gives both that one's
`self.x = 100`. Name functions that play and restart both of them instead.

**`from cfg import *` ignores `__all__`,** so a name that it leaves out still overwrites the script's own.

**After the script has called play,** the values that it gives to new names may count, but its other changes
aren't seen, such as a later `speed = 5` or adding to a list that was already there.

**A game that starts switched off** is taken to start as it's set up where the check can't tell, and its patch
may then switch it off again. Call the restart once before your loop, or mark the switch to persist, if:

- its starting value, or the one that the restart gives it, is only known at run time
- the restart's caller flips the switch, and not the restart
- the test isn't above the call, but leaves early, as `if active: continue` does
- the test goes through a local that the loop works out, or a function that does more than `return`

The other way round, a game that does start switched off isn't told that its restart's values differ
from its setup's.

**The rule for a play that runs again** can be wrong either way:

- A frame's plain `speed = 2` above its loop is taken for setup, so the restart has to set 2, whatever
  the script began with. So is all that a frame does there, if it's called again in some other way.
- A whole game's `stars.append(star)` on an older list, or its `foes = make_wave(level)` before it has
  reset `level`, is taken for play's change. The patch then resets it to what it was before the first
  call, such as `[]`. To keep it as setup, empty the list or set `level` first.

A second call of play follows a function at most 8 more times per statement than the first did. So
`threat = 0` above the loop passes for setup if only the 12th foe of a list that was empty raises it.

### What may be listed wrongly

When it isn't sure, it lists the value. So it may list one that every path does restore, as when one
path refills a list and another replaces it. The reason then says "may not restore it" or "which may
not be". A link is taken to be cut if 200 of the restart's branches that bear on it don't settle that.

Play is taken to make any of its changes, in any order and any number of times. So a value that play
can't really change, or always changes in just the way that the restart undoes, may be listed with a
reason that sounds certain.

### What a patch may spoil

- The startup's lines are repeated with all else that they do, such as asking for a name or making turtles.
  The patch doesn't take the old turtles off the screen.
- Only the restart's own code is looked at for what it saves. So if play saves the score just after calling
  the restart, it then saves the new one.

### A known crash

The check can panic, with exit code 101, if a cached function calls the restart and play changes its result.

### Time and memory

The check gives up, with exit code 2, after a minute of processor time or 4 GiB of memory. `--time-limit 5m`
allows more time. Those limits don't cover Python's parsing of the source.

A game takes from a tenth of a second to some seconds, but very reflective code, like Python's own `copy`
module, can run into the time limit. A map of 100 by 100 tiles that's filled at random takes about two
seconds, and one of 200 by 200 about ten, with 2 or 3 GiB. It takes far longer if each tile searches the list
so far, as `(x, y) not in walls` does, or if the list gets a `random.choice` of things that differ from tile
to tile.

A dictionary that's written out with 600 entries, any of which play may change, takes half a minute, though a
comprehension that makes them is quick. A loop of 10,000 turns in the restart can use up the memory.

## For its programmers

NOTES.md has the rules that must always hold, and those that are too fine for this page. A change has to pass
`stet prove --thorough`, and then `stet test --thorough --scripts`.

### How it works

1. **Reading.** src/python.py turns the source into a small tree, with `ast` and `symtable`. A named loop and a
   named block are read as functions.
2. **Tracing.** src/tracer/ follows that tree through the startup, play and the restart. Each of its files
   has one subject, such as handlers, generators or a function's locals.
3. **Finding the start.** src/first_round.stet plays a first round. If that finds a loop that carries on,
   src/tracer/setup.stet starts again and runs up to it. If play may run again, src/repeats.stet compares that
   with a second call, to see what isn't setup. src/switches.stet tells whether the game starts switched off,
   by the tests that src/approaches.stet finds.
4. **Leaving things out.** src/keeping.stet finds what `--persist` names. src/scratch.stet finds what's passed
   over, by asking src/liveness.stet what a later turn may read.
5. **Comparing.** src/findings.stet plays round after round, and compares each with the start.
   src/holdings.stet adds what the play loop holds, src/links.stet the names that share an object, and
   src/merges.stet the separate objects that the restart makes one.
6. **Explaining.** src/explanations.stet gives each leftover its reason. src/paths.stet finds the paths that
   restore a value, and src/certainty.stet decides whether a reason can be given as certain.
7. **Patching.** src/patch.stet adds the missing globals from src/declarations.stet, then the lines that go
   first from src/blanks.stet, and then the rest. For those, src/stops.stet finds where they go, src/jobs.stet
   gathers what src/recipes.stet proposes, and src/drafts.stet keeps the lines that work. src/spared.stet says
   what a line has to leave alone.

### The tests

A module's tests are in the .tests file beside it, and src/samples.tests has the helpers that they share.

The scripts in test/ have real Python judge the answers. Each also sees that the game's files are left alone,
that the patch applies, and that the syntax tree only grows inside the restart, apart from a `global` for a
block.

| Script | Its games | What it checks |
|-|-|-|
| against_python.py | Globals, templates, classes and defaults | No leftover is missed, and the patch fixes what it says |
| running_loops.py | Loops that restart and carry on | The same |
| setups.py | A setup above such a loop | The same |
| blocks.py | A restart as a function, as a block, and as a block among locals | The same, nothing is spoiled, and the script's block and function agree |
| scratch.py | Loops that assign and read in many orders | Nothing that a later turn reads is passed over, and little else is listed |
| handlers.py | Functions that are bound in many ways, or not at all | Just the right names are listed, naming them changes nothing, and the patched game's keys still work |
| switched_off.py | A restart under tests of a switch | The patched game restarts on the same frames, and each round starts as the first did |
| links.py | Names that share objects | Each cut link is listed, none is made up, and the patch cuts none |
| in_place.py | New containers, and a restore in place | Just the right names are listed, and the patch fixes them |
| frames.py | A play that's called again | Just the right globals are listed and patched, and `for` agrees with `while` |
| kinds.py | Each kind of container | The same, and no kind is swapped |
| modules.py | Three modules | The same |
| sprites.py | Rectangles, vectors and groups | The same, on a stand-in that's not pygame itself |
| persisting.py | A table of high scores | It's never listed, a reason or reset |
| reasons.py | Globals, `self.xs` and `state["xs"]` | Each reason is true, over every path |
| layouts.py | One-line ifs, tabs and the like | The restart's own code does what it did |
| library.py | Python's own functions and methods | No leftover is missed, and the patched game runs and is fixed |
| lookalikes.py | A restart that resembles the startup | The same |
| unharmed.py | A library's objects, frozen classes and hidden names | The same |
| subclasses.py | Classes that are built on containers | The same, and nothing else is listed |
| records.py | Namespaces, named tuples and `replace` | The same |
| hooks.py | Properties, `__new__`, caches and the like | The same |
| caches.py | Cached functions and properties | The same |
| enums.py | Enums whose members hold state | The same |
| raised.py | Exceptions that carry a list | The same |
| queues.py | Each kind of queue | The same |
| dropped.py | Coroutines, generators, `map` and `filter` | The same |
| returns.py | A restart that returns state | The patch leaves its answer as it was |
| last_round.py | A restart that saves or shows the last round | It does just the same once patched, and a loop that empties a list isn't listed |
| saving.py | State that's stored in what persists | What persists is the same once patched, and the game is fixed |
| marks.py | A mark on one field of each kind of record | Just that field is left alone, and the others are patched |
| generators.py | Generators that never end | No leftover is missed, the patch fixes the game, and the answer is that of one that ends |
| unused_generators.py | Generators that are stored, wrapped, advanced or gone through | Just the games with a leftover are told of one, whether or not it can end, and the patch fixes them |
| separate.py | Equal values that share objects, or don't | Each name whose objects become one is listed, none is made up, and the patch parts them |
| quotes.py | Text that runs over several lines | The patch repeats it unchanged, and fixes the game |

test/moved_setup.py checks that moving a setup changes no answer, test/large_game.py has a large game
with and without a loop that restarts, as one frame and by its lines, and test/endless.py runs into the
time limit. test/large_map.py and test/random_map.py have maps of up to 200 by 200 tiles. No test
reaches the limit on memory.

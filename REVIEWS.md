# Reviews

## 2027-01-09, at 012cecb

I tried about 130 small games by hand: handlers bound in many ways (tkinter, turtle, Qt, threads, timers,
asyncio), restarts that use the old round's state, shared objects, imports, generated maps, and most of
the limits that README.md names. I also gave it 473 pairs of functions from Python's own turtledemo,
tkinter and idlelib as play and restart, and saw no panic. The results of real play under 1, 2 and 4
come from running the game in Python. No game was run with a window or with pygame.

Each game below is game.py, checked with `--play play --restart restart`.

### Bugs, worst first

**1. The patch empties a list before the restart has gone through it, and so breaks a correct game.**

    coins = []
    bank = 0  # persist
    def restart():
        global bank
        while coins:
            bank += coins.pop()
    def play():
        coins.append(5)

- Right: no leftovers, or at worst a "may not restore" with a harmless patch. NOTES.md puts reset lines
  last, "so that its own code can still read the last round's score". Its exception is for what the
  restart adds to, and this one only takes away.
- It did: listed `coins`, and put `coins = []` above the `while`. After two plays and a restart, `bank`
  is 10 in the original and **0 in the patched game**, which then gets "No leftovers".
- The same line goes above `for c in coins[:]: bank += c; coins.remove(c)`, a loop that pops a
  dictionary, and a call of a helper with such a loop. It also goes above
  `while len(segments) > 0: segments.pop().hideturtle()` and
  `for b in list(bricks): canvas.delete(b); bricks.remove(b)`, which then never clear the screen.

**2. The patch resets the score before a `finally` has saved it.**

    score = 0
    best = 0  # persist
    def restart():
        global best
        try:
            name = input("Name? ")
            if not name:
                return
            print("Bye", name)
        finally:
            best = max(best, score)
    def play():
        global score
        score += 1

- Right: a patch that lets the `finally` read the last round's score, by the same rule, or else `score`
  listed to reset by hand.
- It did: put `score = 0` above the `return`, with no warning. After two plays and a restart with an
  empty name, `best` is 2 in the original and **0 in the patched game**.

**3. What a handler changes through `event.widget` is missed.**

    import tkinter as tk
    root = tk.Tk()
    class Cell(tk.Label):
        flagged = False
    cell = Cell(root)
    def flag(event):
        event.widget.flagged = True
    def restart():
        pass
    def play():
        root.after(16, play)
    cell.bind("<Button-3>", flag)
    play()
    root.mainloop()

- Right: `cell.flagged` is left over (rules 1 and 18). It's the game's own field on a global, and not
  something that the library keeps inside itself. This is a usual way to write a board in tkinter.
- It did: "No leftovers", and exit 0. So it does for `event.widget.flag()`, and for a field on a plain
  `tk.Label` even with `--play flag`. It also misses `e.target.hp -= 1` on a pygame event that play
  posted with `target=boss`.

**4. A module below the script's folder is silently left out if it's reached by `sys.path`.** Here
src/world.py is `foes = []`.

    import sys
    sys.path.insert(0, "src")
    import world
    def restart():
        pass
    def play():
        world.foes.append(1)

- Right: `world.foes` is left over. NOTES.md says "An import is the game's own if its file is in or below
  the script's folder".
- It did: "No leftovers", and exit 0, though in Python the list keeps its item. So it does with
  `os.path.join(os.path.dirname(__file__), "src")`, and with `world = importlib.import_module("world")`
  for a world.py beside the script.

**5. A task that the startup hands to asyncio isn't play.**

    import asyncio
    foes = []
    async def spawn():
        while True:
            foes.append(1)
            await asyncio.sleep(1)
    def restart():
        pass
    async def play():
        while True:
            await asyncio.sleep(1)
            if len(foes) > 9:
                restart()
    async def main():
        await asyncio.gather(spawn(), play())
    asyncio.run(main())

- Right: `foes` is left over. The startup hands `spawn` to a library to run later (rule 18), and it isn't
  among those that README.md says have to be named. The same spawner is found as a thread's `target`, and
  as a task that play itself makes above its loop.
- It did: "No leftovers", and exit 0. So it does with `asyncio.create_task(spawn())` before `await play()`.

### For the owner to decide

README.md or NOTES.md allows each of these, but each could hurt a crew.

- **Equal values that newly share an object count as restored.** A grid starts as
  `[[0]*3 for _ in range(3)]`, and the restart says `grid = [[0]*3]*3`. That gets "No leftovers", but in
  the second round one move fills a column. So do `shots = foes = []` and `foes = [Foe()] * 3`.
- **`return save()`** gets `score = 0` above it. If `save` records the high score, that's lost, as in bug 2.
- **After `tick()`, the script's `speed = 5` isn't seen.** If `speed` was 0 and a key raises it, the patch
  says `speed = 0`, though the player began with 5. And after a late `ships.append(Ship())`, a handler
  that moves each ship gets "No leftovers".
- **A restart that says `ship = Ship()` after `root.bind("w", ship.jump)`** gets "No leftovers", and the
  key is dead in the second round.
- **A game that waits under `if active: ...; continue`** gets `active = False` at the end of its restart,
  and so never starts.
- **These get "No leftovers", with no hint that anything went unchecked:**
  - a handler under `@window.event`, a `Thread`'s own `run`, `keyboard.on_press(pressed.add)` and
    `partial(setattr, snake, "heading", "up")`
  - a `nonlocal` counter, and a NumPy array that's changed by `board.fill(2)` or `row = board[0]; row += 1`
  - a cached `speed()` that was worked out from play's `level`
  - a coroutine that the restart stores and never awaits
  - a scratch `damage` that the restarting turn goes on to subtract
- **A long loop in the restart can use up the 4 GiB.** An 18-line game whose restart moves three planets
  10,000 times gave up after 6 s, and printed the runtime's stack trace above its own message.

## 2027-01-09, at 810bc69

The code is as it was for the review above, so I looked elsewhere and didn't try those five again. I gave
it about 220 small games: generators, subclasses, decorators, special methods, library calls that hand an
object back, ways of writing a mark, what a restart saves, imports, odd line endings and file names, and
large tables. I ran most of them in Python too, before and after the patch. I saw no panic, and every patch
applied. pygame isn't installed here, so for its games I only saw the tool's answer.

Each game below is game.py, checked with `--play play --restart restart` unless it says otherwise.

### Bugs, worst first

**1. The patch wipes what's marked to persist, if the restart has just saved the round there.**

    class Run:
        def __init__(self):
            self.score = 0
    run = Run()
    history = []  # persist
    def restart():
        history.append(run)
    def play():
        run.score += 1

- Right: `run = Run()`, which keeps the history and checks clean, or else `run.score` listed to reset by
  hand. Rule 3 says that the patch never resets what persists.
- It did: say "Left alone, as marked to persist: history", and add `run.score = 0`. After two plays and a
  restart, `history[0].score` is 2 in the original and **0 in the patched game**, which gets "No leftovers".
- A high score goes the same way with `if stats["score"] > best["score"]: best = stats`, in the restart or
  in play. Unlike the earlier bugs 1 and 2, the new line does come after all of the restart's own code.

**2. Making an endless generator hides leftovers, or stops the check with an untrue message.**

    def blink():
        while True:
            yield True
    def restart():
        pass
    def play():
        foes.append(next(light))
    light = blink()
    foes = []

- Right: `foes` is left over (rule 1). `blink()` returns at once.
- It did: "No leftovers", and exit 0, though in Python `foes` is `[True, True]` after two plays and a
  restart. So it does for `ship.hp -= 1` if `Ship.__init__` makes the generator, and for a loop that's named
  by its line.
- With `light = blink()` above the other functions, it exits with 2 and "the script starts play before it
  has defined play". With it in the restart, it's "every path through restart raises an error or exits".
  With it on just one path there, that path's leftovers are missed.

**3. A subclass's override of play or of the restart is ignored.** Use `--play Game.play --restart Game.restart`.

    class Game:
        def __init__(self):
            self.score = 0
        def restart(self):
            self.score = 0
        def play(self):
            self.score += 1
    class Hard(Game):
        bombs = 3
        def play(self):
            super().play()
            self.bombs -= 1
    g = Hard()
    g.play()
    g.restart()

- Right: `self.bombs` is left over, or a word that the game's only object doesn't use the named method as
  it stands. `--play Hard.play` finds it, and an overridden helper of `Game.play` is followed.
- It did: "No leftovers", and exit 0, though `g.bombs` ends at 2. So it does where `Game.play` calls
  `self.restart()`, and `Hard.restart` replaces that and forgets the score.

**4. With two players, the patch gives both the same one's starting value.** Use
`--play Player.update --restart Player.reset`.

    class Player:
        def __init__(self, x):
            self.x = x
        def update(self):
            self.x += 1
        def reset(self):
            pass
    a = Player(100)
    b = Player(500)
    for p in a, b:
        p.update()
        p.reset()

- Right: `b.x` is left over too, and has to go back to 500 (rules 1 and 5). It's a global's field, and a
  play function that moves both players gets that answer.
- It did: list only `self.x`, and add `self.x = 100`. In the patched game **both players end at 100**, and
  that gets "No leftovers". So does the same mistake if the crew wrote it.

**5. These changes to the game's own state get "No leftovers", and exit 0** (rule 1). README.md names none
of them as a limit. Python showed each leftover but the last. The restart is `pass` unless it's given.

- A decorator of the game's own on play, whose wrapper does `frames += 1`. It's found on a helper of play's.
  Nor is the restart's wrapper seen when it only sometimes calls the restart.
- A singleton by a metaclass's `__call__`. Play does `state.score += 1`, and the restart's
  `state = State()` gets the same object back.
- `cast(Foe, foes[0]).hp -= 1`, with typing's `cast`, and `self.game().score += 1` through a `weakref.ref`.
- `this.score += 1` after `this = sys.modules[__name__]`, and `globals().update(score=3)`.
- `for k in ["shield", "boots"]: setattr(player, f"has_{k}", True)`, where those fields are new.
- `heapq.heappushpop(top, 9)`, and `for x in levels: break` where `levels = iter([1, 2, 3])`.
- `match Hit(foe):` with `case Hit(who): who.hp -= 1`, on a dataclass.
- `globals().get("do_" + word)()`, though `globals()["do_" + word]()` is followed.
- `coin.kill()` on a plain `pygame.sprite.Sprite()` in a global Group. It's found for a subclass.

**6. A mark on a keyword argument's line is dropped without a word, and the patch resets the high score.**

    state = dict(
        score=0,
        best=0,  # persist
    )
    def restart():
        pass
    def play():
        state["score"] += 1
        state["best"] += 1

- Right: only `state["score"]` is listed. README.md says that a mark works for fields and dictionary
  entries, and it does if this is written with braces.
- It did: list both, and add `state["best"] = 0`. With `SimpleNamespace` in place of `dict`, the patch makes
  the whole of it anew, `# persist` and all, and `--persist state.best` is refused as "no state named" so.

**7. A dictionary of some hundreds of entries takes a minute if it's written out.** The game is
`rooms = {"r0": {"seen": False}, "r1": ...}` with an entry to a line, an empty restart, and a play that does
`rooms[input()]["seen"] = True`.

- Right: an answer in about a second, which is what 1,000 rooms take if a comprehension makes them.
- It did: take 9 s for 300 rooms and 42 s for 600. For 1,000 it gave up after 60 s, with exit 2.

**8. `from cfg import *` ignores `__all__`, and the patch then sets a wrong value.** The script says
`score = 0` and then that import, play raises `score`, and cfg.py has `__all__ = ["W"]`, `W` and `score = 5`.

- Right: `score` starts at 0 (rules 5 and 6).
- It did: say "never restores it to 5", and add `score = 5`.

### For the owner to decide

README.md or NOTES.md allows each of these, or an owner could have wanted it, but each could hurt a crew.

- **A mark covers all that the name holds.** After `settings = {"owner": player}  # persist`, play's
  `player.hp -= 1` gets "No leftovers". The report also says that `player` is "marked to persist", which
  sits badly with rule 10.
- **Other marks that do nothing get no warning either,** and the patch resets what they meant to keep: on
  `best: int` with no value, on `table.append(score)`, on a list's item, or a line further above.
- **These get "No leftovers":**
  - `coins = int(open("save.txt").read())` at the start and in the restart, where play rewrites that file
  - a restart's `pos = 8 / 2` for a `pos = 4` that's used as an index, which Python refuses as a float
  - a dictionary that's restored in another order, as when it gives the order of turns
  - the script's own `while True: update(); frames += 1`, with `--play update`
  - a `threading.Event` that play sets, and a `pygame.Vector3` template that's altered by `pos += step`
  - `from . import cfg`, or `from mygame import cfg`, in a script that's inside the package `mygame`

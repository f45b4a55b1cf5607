# Reviews

## 2027-01-09, at 012cecb

I tried about 130 small games by hand: handlers bound in many ways (tkinter, turtle, Qt, threads, timers,
asyncio), restarts that use the old round's state, shared objects, imports, generated maps, and most of
the limits that README.md names. I also gave it 473 pairs of functions from Python's own turtledemo,
tkinter and idlelib as play and restart, and saw no panic. The results of real play under 1, 2 and 4
come from running the game in Python. No game was run with a window or with pygame.

Each game below is game.py, checked with `--play play --restart restart`.

### Bugs, worst first

**1. The patch empties a list before the restart has gone through it, and so breaks a correct game.**

    coins = []
    bank = 0  # persist
    def restart():
        global bank
        while coins:
            bank += coins.pop()
    def play():
        coins.append(5)

- Right: no leftovers, or at worst a "may not restore" with a harmless patch. NOTES.md puts reset lines
  last, "so that its own code can still read the last round's score". Its exception is for what the
  restart adds to, and this one only takes away.
- It did: listed `coins`, and put `coins = []` above the `while`. After two plays and a restart, `bank`
  is 10 in the original and **0 in the patched game**, which then gets "No leftovers".
- The same line goes above `for c in coins[:]: bank += c; coins.remove(c)`, a loop that pops a
  dictionary, and a call of a helper with such a loop. It also goes above
  `while len(segments) > 0: segments.pop().hideturtle()` and
  `for b in list(bricks): canvas.delete(b); bricks.remove(b)`, which then never clear the screen.

**2. The patch resets the score before a `finally` has saved it.**

    score = 0
    best = 0  # persist
    def restart():
        global best
        try:
            name = input("Name? ")
            if not name:
                return
            print("Bye", name)
        finally:
            best = max(best, score)
    def play():
        global score
        score += 1

- Right: a patch that lets the `finally` read the last round's score, by the same rule, or else `score`
  listed to reset by hand.
- It did: put `score = 0` above the `return`, with no warning. After two plays and a restart with an
  empty name, `best` is 2 in the original and **0 in the patched game**.

**3. What a handler changes through `event.widget` is missed.**

    import tkinter as tk
    root = tk.Tk()
    class Cell(tk.Label):
        flagged = False
    cell = Cell(root)
    def flag(event):
        event.widget.flagged = True
    def restart():
        pass
    def play():
        root.after(16, play)
    cell.bind("<Button-3>", flag)
    play()
    root.mainloop()

- Right: `cell.flagged` is left over (rules 1 and 18). It's the game's own field on a global, and not
  something that the library keeps inside itself. This is a usual way to write a board in tkinter.
- It did: "No leftovers", and exit 0. So it does for `event.widget.flag()`, and for a field on a plain
  `tk.Label` even with `--play flag`. It also misses `e.target.hp -= 1` on a pygame event that play
  posted with `target=boss`.

**4. A module below the script's folder is silently left out if it's reached by `sys.path`.** Here
src/world.py is `foes = []`.

    import sys
    sys.path.insert(0, "src")
    import world
    def restart():
        pass
    def play():
        world.foes.append(1)

- Right: `world.foes` is left over. NOTES.md says "An import is the game's own if its file is in or below
  the script's folder".
- It did: "No leftovers", and exit 0, though in Python the list keeps its item. So it does with
  `os.path.join(os.path.dirname(__file__), "src")`, and with `world = importlib.import_module("world")`
  for a world.py beside the script.

**5. A task that the startup hands to asyncio isn't play.**

    import asyncio
    foes = []
    async def spawn():
        while True:
            foes.append(1)
            await asyncio.sleep(1)
    def restart():
        pass
    async def play():
        while True:
            await asyncio.sleep(1)
            if len(foes) > 9:
                restart()
    async def main():
        await asyncio.gather(spawn(), play())
    asyncio.run(main())

- Right: `foes` is left over. The startup hands `spawn` to a library to run later (rule 18), and it isn't
  among those that README.md says have to be named. The same spawner is found as a thread's `target`, and
  as a task that play itself makes above its loop.
- It did: "No leftovers", and exit 0. So it does with `asyncio.create_task(spawn())` before `await play()`.

### For the owner to decide

README.md or NOTES.md allows each of these, but each could hurt a crew.

- **Equal values that newly share an object count as restored.** A grid starts as
  `[[0]*3 for _ in range(3)]`, and the restart says `grid = [[0]*3]*3`. That gets "No leftovers", but in
  the second round one move fills a column. So do `shots = foes = []` and `foes = [Foe()] * 3`.
- **`return save()`** gets `score = 0` above it. If `save` records the high score, that's lost, as in bug 2.
- **After `tick()`, the script's `speed = 5` isn't seen.** If `speed` was 0 and a key raises it, the patch
  says `speed = 0`, though the player began with 5. And after a late `ships.append(Ship())`, a handler
  that moves each ship gets "No leftovers".
- **A restart that says `ship = Ship()` after `root.bind("w", ship.jump)`** gets "No leftovers", and the
  key is dead in the second round.
- **A game that waits under `if active: ...; continue`** gets `active = False` at the end of its restart,
  and so never starts.
- **These get "No leftovers", with no hint that anything went unchecked:**
  - a handler under `@window.event`, a `Thread`'s own `run`, `keyboard.on_press(pressed.add)` and
    `partial(setattr, snake, "heading", "up")`
  - a `nonlocal` counter, and a NumPy array that's changed by `board.fill(2)` or `row = board[0]; row += 1`
  - a cached `speed()` that was worked out from play's `level`
  - a coroutine that the restart stores and never awaits
  - a scratch `damage` that the restarting turn goes on to subtract
- **A long loop in the restart can use up the 4 GiB.** An 18-line game whose restart moves three planets
  10,000 times gave up after 6 s, and printed the runtime's stack trace above its own message.

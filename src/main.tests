// These tests run the real main on a simulated machine.
import server/scenarios { CommandResult, run_command }

const script = """
  import world
  score = 0
  def play():
      global score
      score += 1
      world.enemies.pop()
  def restart():
      global score
      score = 0
      world.enemies = world.WAVE
  def idle(): pass
  def give_up(): exit()

  """

const world = "WAVE = ['bat', 'rat']\nenemies = WAVE\n"

const patch_text = """
  --- a/game.py
  +++ b/game.py
  @@ -8,5 +8,6 @@
       global score
       score = 0
       world.enemies = world.WAVE
  +    world.WAVE[:] = ['bat', 'rat']
   def idle(): pass
   def give_up(): exit()

  """

fn with_game(scene: fn()) {
  files = [("jam/game.py", script), ("jam/world.py", world), ("jam/broken.py", "x = = 1")]
  scenarios.run(main, autostart: false, files: files.map(x => (x.0, x.1.bytes)), scene)
}

test "leftovers are listed, and the exit code says whether there are any" with scenarios {
  with_game(() => {
    expect run_command("jam/game.py --play play --restart restart") == CommandResult {
      exit_code: 1,
      stdout: """
        2 leftovers after restart():

        world.WAVE
          It's a template, and play alters it through world.enemies, at game.py:6: world.enemies.pop()
          restart() never restores it to ["bat", "rat"]

        world.enemies
          Play changes it, at game.py:6: world.enemies.pop()
          restart() makes it from world.WAVE, which play has changed

        {patch_text}
        """,
    }

    expect run_command("jam/game.py --play play --restart restart --patch")
      == CommandResult { exit_code: 1, stdout: patch_text }
    expect run_command("jam/game.py --play play --restart restart --persist WAVE --patch")
      == CommandResult {}
    expect run_command("jam/game.py --play idle --restart restart")
      == CommandResult { stdout: "No leftovers: restart() restores all that play changes.\n" }
  })
}

fn refusal(message: Str) -> CommandResult {
  CommandResult { exit_code: 2, stderr: "reset-check: {message}\n" }
}

test "a game that can't be checked is refused" with scenarios {
  with_game(() => {
    expect run_command("no.py --play a --restart b") == refusal("no.py: no such file or folder")
    expect run_command("jam/broken.py --play a --restart b")
      == refusal("broken.py:1: invalid syntax")
    expect run_command("jam/game.py --play play --restart reset")
      == refusal("there's no function named reset in the script or its imports")
    expect run_command("jam/game.py --play play --restart give_up")
      == refusal("every path through give_up raises an error or exits")
    expect run_command("jam/game.py --restart restart").exit_code == 2
  })
}

// Runs the command on a game of one file.
fn expect_answer(source: Str, options: Str, expected: CommandResult) {
  scenarios.run(main, autostart: false, files: [("game.py", source.bytes)], () => {
    expect run_command("game.py {options}") == expected
  })
}

test "a list doesn't pass for a deque" with scenarios {
  source = """
    from collections import deque
    snake = deque([(5, 5), (4, 5)])

    def play():
        snake.appendleft((6, 5))

    def restart():
        global snake
        snake = [(5, 5), (4, 5)]

    """
  expect_answer(source, "--play play --restart restart", CommandResult {
    exit_code: 1,
    stdout: """
      1 leftover after restart():

      snake
        Play changes it, at game.py:5: snake.appendleft((6, 5))
        restart() leaves it as [(5, 5), (4, 5)], and not deque([(5, 5), (4, 5)])

      --- a/game.py
      +++ b/game.py
      @@ -7,3 +7,4 @@
       def restart():
           global snake
           snake = [(5, 5), (4, 5)]
      +    snake = deque([(5, 5), (4, 5)])

      """,
  })
}

test "a deque's maxlen and a defaultdict's factory are compared and shown" with scenarios {
  source = """
    from collections import defaultdict, deque
    trail = deque(maxlen=5)
    bag = defaultdict(int)

    def play():
        trail.append(1)
        bag["gold"] += 1

    def restart():
        global trail, bag
        trail = deque()
        bag = \{}

    """
  expect_answer(source, "--play play --restart restart", CommandResult {
    exit_code: 1,
    stdout: """
      2 leftovers after restart():

      trail
        Play changes it, at game.py:6: trail.append(1)
        restart() leaves it as deque([]), and not deque([], maxlen=5)

      bag
        Play changes it, at game.py:7: bag["gold"] += 1
        restart() leaves it as \{}, and not defaultdict(int)

      --- a/game.py
      +++ b/game.py
      @@ -10,3 +10,5 @@
           global trail, bag
           trail = deque()
           bag = \{}
      +    trail = deque(maxlen=5)
      +    bag = defaultdict(int)

      """,
  })
}

test "a level that's loaded from a file gets a true and readable reason" with scenarios {
  source = """
    import json

    def load():
        with open("level.json") as f:
            return json.load(f)

    level = load()
    enemies = level["enemies"]

    def play():
        for e in enemies:
            e["hp"] -= 1

    def restart():
        global enemies, level
        enemies = level["enemies"]

    """
  expect_answer(source, "--play play --restart restart", CommandResult {
    exit_code: 1,
    stdout: """
      2 leftovers after restart():

      level
        Play changes it through another name, at game.py:12: e["hp"] -= 1
        restart() never restores it to its starting value

      enemies
        Play changes it through another name, at game.py:12: e["hp"] -= 1
        restart() makes it from level, which play has changed

      --- a/game.py
      +++ b/game.py
      @@ -14,3 +14,5 @@
       def restart():
           global enemies, level
           enemies = level["enemies"]
      +    level = load()
      +    enemies = level["enemies"]

      """,
  })
}

test "a list that the play loop holds is restored in place" with scenarios {
  source = """
    enemies = []

    def restart():
        print("New game")

    def play(foes):
        while True:
            foes.append("bat")
            if input():
                restart()

    play(enemies)

    """
  patch = """
    --- a/game.py
    +++ b/game.py
    @@ -2,6 +2,7 @@
    {" "}
     def restart():
         print("New game")
    +    enemies.clear()
    {" "}
     def play(foes):
         while True:

    """
  expect_answer(source, "--play play --restart restart --patch", CommandResult {
    exit_code: 1,
    stdout: patch,
  })
}

test "replacing a list that the play loop holds doesn't reset it" with scenarios {
  source = """
    enemies = []

    def restart():
        global enemies
        enemies = []

    def play():
        foes = enemies
        while True:
            foes.append("bat")
            if input():
                restart()

    play()

    """
  expect_answer(source, "--play play --restart restart", CommandResult {
    exit_code: 1,
    stdout: """
      1 leftover after restart():

      enemies
        Play changes it through another name, at game.py:10: foes.append("bat")
        restart() replaces it, but play still holds the old one as foes

      Not fixed by the patch, so reset by hand: enemies

      """,
  })
}

test "replacing a player that the play loop holds doesn't reset it" with scenarios {
  source = """
    class Player:
        def __init__(self):
            self.hp = 3

    player = Player()

    def restart():
        global player
        player = Player()

    def play(hero):
        while True:
            hero.hp -= 1
            if hero.hp <= 0:
                restart()

    play(player)

    """
  stderr = "Not fixed by the patch, so reset by hand: player\n"
  expect_answer(source, "--play play --restart restart --patch", CommandResult {
    exit_code: 1,
    stderr,
  })
}

const all_clear = "No leftovers: restart() restores all that play changes.\n"

test "a local that's fetched on each frame is fine" with scenarios {
  source = """
    enemies = [\{"hp": 3}]

    def restart():
        global enemies
        enemies = [\{"hp": 3}]

    def play():
        while True:
            foes = enemies
            for foe in foes:
                foe["hp"] -= 1
            if input():
                restart()

    play()

    """
  expect_answer(source, "--play play --restart restart", CommandResult { stdout: all_clear })
}

test "a play loop that ends before the restart is fine" with scenarios {
  source = """
    enemies = []

    def restart():
        global enemies
        enemies = []

    def play(foes):
        while input():
            foes.append("bat")

    while True:
        play(enemies)
        restart()

    """
  expect_answer(source, "--play play --restart restart", CommandResult { stdout: all_clear })
}

test "a game that's made above the loop has a starting value" with scenarios {
  source = """
    class Game:
        def __init__(self):
            self.lives = 3
        def reset(self):
            self.lives = 2

    def main():
        game = Game()
        while True:
            game.lives -= 1
            if game.lives == 0:
                game.reset()

    main()

    """
  report = """
    1 leftover after Game.reset():

    self.lives
      Play changes it, at game.py:10: game.lives -= 1
      Game.reset() leaves it as 2, and not 3

    --- a/game.py
    +++ b/game.py
    @@ -3,6 +3,7 @@
             self.lives = 3
         def reset(self):
             self.lives = 2
    +        self.lives = 3
    {" "}
     def main():
         game = Game()

    """
  expect_answer(source, "--play main --restart Game.reset", CommandResult {
    exit_code: 1,
    stdout: report,
  })
}

test "the restart may give a new player to a game that's made above the loop" with scenarios {
  source = """
    class Player:
        def __init__(self):
            self.hp = 3

    class Game:
        def __init__(self):
            self.reset()
        def reset(self):
            self.player = Player()
            self.enemies = []
        def update(self):
            self.player.hp -= 1
            self.enemies.append(\{"y": 0})
            self.enemies = [e for e in self.enemies if e["y"] < 600]
            for e in self.enemies:
                e["y"] += 1

    def main():
        game = Game()
        while True:
            game.update()
            if game.player.hp == 0:
                game.reset()

    main()

    """
  report = """
    No leftovers: Game.reset() restores all that play changes.

    """
  expect_answer(source, "--play main --restart Game.reset", CommandResult { stdout: report })
}

test "the fields of a game that's made above the loop can be marked to persist" with scenarios {
  source = """
    class Game:
        def __init__(self):
            self.score = 0
            self.best = 0
        def reset(self):
            self.score = 0
        def update(self):
            self.score += 1
            self.best = max(self.best, self.score)

    def main():
        game = Game()
        while True:
            game.update()
            if input():
                game.reset()

    main()

    """
  report = """
    No leftovers: Game.reset() restores all that play changes.

    Left alone, as marked to persist: self.best

    """
  expect_answer(source, "--play main --restart Game.reset --persist best", CommandResult {
    stdout: report,
  })
}

test "globals that are set above the loop aren't play's changes" with scenarios {
  source = """
    import pygame
    lives = 3

    def reset():
        global lives
        lives = 5

    def main():
        global SCREEN, CLOCK, lives
        pygame.init()
        SCREEN = pygame.display.set_mode((400, 600))
        CLOCK = pygame.time.Clock()
        lives = 5
        while True:
            lives -= 1
            if lives == 0:
                reset()
            SCREEN.fill((0, 0, 0))
            CLOCK.tick(60)

    main()

    """
  report = """
    No leftovers: reset() restores all that play changes.

    """
  expect_answer(source, "--play main --restart reset", CommandResult { stdout: report })
}

test "each field that the restart forgets is named and patched" with scenarios {
  source = """
    class Game:
        def __init__(self):
            self.enemies = []
            self.wave = 1
            self.lives = 3
        def reset(self):
            self.lives = 3
        def update(self):
            self.enemies.append("bat")
            self.wave += 1
            self.lives -= 1

    def main():
        game = Game()
        while True:
            game.update()
            if game.lives == 0:
                game.reset()

    main()

    """
  report = """
    2 leftovers after Game.reset():

    self.enemies
      Play changes it, at game.py:9: self.enemies.append("bat")
      Game.reset() never restores it to []

    self.wave
      Play changes it, at game.py:10: self.wave += 1
      Game.reset() never restores it to 1

    --- a/game.py
    +++ b/game.py
    @@ -5,6 +5,8 @@
             self.lives = 3
         def reset(self):
             self.lives = 3
    +        self.enemies = []
    +        self.wave = 1
         def update(self):
             self.enemies.append("bat")
             self.wave += 1

    """
  expect_answer(source, "--play main --restart Game.reset", CommandResult {
    exit_code: 1,
    stdout: report,
  })
}

test "each forgotten entry of a dictionary that the restart is given is named and patched"
    with scenarios {
  source = """
    def reset(state):
        state["score"] = 0

    def main():
        state = \{"score": 0, "lives": 3}
        while True:
            state["score"] += 1
            state["lives"] -= 1
            if input():
                reset(state)

    main()

    """
  report = """
    1 leftover after reset():

    state["lives"]
      Play changes it, at game.py:8: state["lives"] -= 1
      reset() never restores it to 3

    --- a/game.py
    +++ b/game.py
    @@ -1,5 +1,6 @@
     def reset(state):
         state["score"] = 0
    +    state["lives"] = 3
    {" "}
     def main():
         state = \{"score": 0, "lives": 3}

    """
  expect_answer(source, "--play main --restart reset", CommandResult {
    exit_code: 1,
    stdout: report,
  })
}

test "a list that the restart is given has to get its items back" with scenarios {
  source = """
    def reset(snake):
        snake.clear()

    def main():
        snake = [(5, 5), (4, 5)]
        while True:
            snake.insert(0, (6, 5))
            if input():
                reset(snake)

    main()

    """
  report = """
    1 leftover after reset():

    snake
      Play changes it, at game.py:7: snake.insert(0, (6, 5))
      reset() leaves it as [], and not [(5, 5), (4, 5)]

    --- a/game.py
    +++ b/game.py
    @@ -1,5 +1,6 @@
     def reset(snake):
         snake.clear()
    +    snake[:] = [(5, 5), (4, 5)]
    {" "}
     def main():
         snake = [(5, 5), (4, 5)]

    """
  expect_answer(source, "--play main --restart reset", CommandResult {
    exit_code: 1,
    stdout: report,
  })
}

test "a list isn't reset just because the loop clears it after restarting" with scenarios {
  source = """
    def reset():
        print("New game")

    def main():
        snake = [(5, 5), (4, 5)]
        while True:
            snake.insert(0, (6, 5))
            if input():
                reset()
                snake.clear()

    main()

    """
  report = """
    1 leftover after reset():

    main.snake
      Play changes it, at game.py:7: snake.insert(0, (6, 5))
      Play holds it from before its loop, and reset() can leave it changed

    Not fixed by the patch, so reset by hand: main.snake

    """
  expect_answer(source, "--play main --restart reset", CommandResult {
    exit_code: 1,
    stdout: report,
  })
}

test "a check has a time limit, even if none is given" with scenarios {
  with_game(() => {
    expect run_command("--help").stdout.contains("processor time (60s by default)")
    expect run_command("jam/game.py --play play --restart restart --time-limit 0s")
      == refusal("--time-limit: has to be at least 100ms (see --help)")
  })
}

test "a frame's changes above its inner loop aren't the start" with scenarios {
  source = """
    score = 0
    foes = []
    def restart():
        global score
        score = 0
        foes.clear()
    def update():
        global score
        score += 1
        foes.append(score)
        i = 0
        while i < len(foes):
            if foes[i] > 100:
                restart()
            i += 1
    while True:
        update()

    """
  report = "No leftovers: restart() restores all that play changes.\n"
  expect_answer(source, "--play update --restart restart", CommandResult { stdout: report })
}

test "a frame's changes above its inner loop aren't the start if a library calls it"
    with scenarios {
  source = """
    import pgzrun
    score = 0
    speed = 1
    foes = []
    def restart():
        global score
        score = 0
        foes.clear()
    def update():
        global score, speed
        score += 1
        speed += 0.01
        foes.append(1)
        i = 0
        while i < len(foes):
            if foes[i] > 3:
                restart()
            i += 1
    pgzrun.go()

    """
  report = """
    1 leftover after restart():

    speed
      Play changes it, at game.py:12: speed += 0.01
      restart() never restores it to 1

    --- a/game.py
    +++ b/game.py
    @@ -3,9 +3,10 @@
     speed = 1
     foes = []
     def restart():
    -    global score
    +    global score, speed
         score = 0
         foes.clear()
    +    speed = 1
     def update():
         global score, speed
         score += 1

    """
  expect_answer(source, "--play update --restart restart", CommandResult {
    exit_code: 1,
    stdout: report,
  })
}

test "a frame's changes above its inner loop aren't the start if it books the next" with scenarios {
  source = """
    import tkinter as tk
    root = tk.Tk()
    score = 0
    foes = []
    def restart():
        global score
        score = 0
    def tick():
        global score
        score += 1
        foes.append(score)
        i = 0
        while i < len(foes):
            if foes[i] > 100:
                restart()
            i += 1
        root.after(16, tick)
    tick()
    root.mainloop()

    """
  report = """
    1 leftover after restart():

    foes
      Play changes it, at game.py:11: foes.append(score)
      restart() never restores it to []

    --- a/game.py
    +++ b/game.py
    @@ -3,8 +3,9 @@
     score = 0
     foes = []
     def restart():
    -    global score
    +    global score, foes
         score = 0
    +    foes = []
     def tick():
         global score
         score += 1

    """
  expect_answer(source, "--play tick --restart restart", CommandResult {
    exit_code: 1,
    stdout: report,
  })
}

test "what a frame works out from its changes is a change too" with scenarios {
  source = """
    y = 100
    top = 95
    foes = [40, 80]
    def restart():
        global y
        y = 100
    def update():
        global y, top
        y += 2
        top = y - 5
        i = 0
        while i < len(foes):
            if foes[i] + 100 < top:
                restart()
            i += 1
    while True:
        update()

    """
  report = """
    1 leftover after restart():

    top
      Play changes it, at game.py:10: top = y - 5
      restart() never restores it to 95

    --- a/game.py
    +++ b/game.py
    @@ -2,8 +2,9 @@
     top = 95
     foes = [40, 80]
     def restart():
    -    global y
    +    global y, top
         y = 100
    +    top = 95
     def update():
         global y, top
         y += 2

    """
  expect_answer(source, "--play update --restart restart", CommandResult {
    exit_code: 1,
    stdout: report,
  })
}

test "a game that a menu calls again keeps its setup" with scenarios {
  source = """
    lives = 3
    foes = []
    def restart():
        global lives, foes
        lives = 5
        foes = ["boss"]
    def main():
        global lives, foes
        lives = 5
        foes = []
        foes.append("boss")
        while True:
            key = input()
            if key == "q":
                break
            lives -= 1
            foes.append(key)
            if key == "r":
                restart()
    while True:
        input("Press Enter to play")
        main()

    """
  report = "No leftovers: restart() restores all that play changes.\n"
  expect_answer(source, "--play main --restart restart", CommandResult { stdout: report })
}

test "a mark that ends a constructor isn't the constructor's" with scenarios {
  source = """
    class Game:
        def __init__(self):
            self.score = 0
            self.foes = []
            self.best = 0  # persist
        def update(self):
            self.score += 1
            self.foes.append(1)
            self.best = max(self.best, self.score)
        def reset(self):
            self.score = 0
    g = Game()

    """
  report = """
    1 leftover after Game.reset():

    self.foes
      Play changes it, at game.py:8: self.foes.append(1)
      Game.reset() never restores it to []

    Left alone, as marked to persist: self.best

    --- a/game.py
    +++ b/game.py
    @@ -9,4 +9,5 @@
             self.best = max(self.best, self.score)
         def reset(self):
             self.score = 0
    +        self.foes = []
     g = Game()

    """
  expect_answer(source, "--play Game.update --restart Game.reset", CommandResult {
    exit_code: 1,
    stdout: report,
  })
}

test "a mark that ends a class isn't the class's" with scenarios {
  source = """
    class Enemy:
        speed = 2
        best = 0  # persist
    def play():
        Enemy.speed += 1
        Enemy.best += 1
    def restart():
        Enemy.speed = 2

    """
  report = """
    No leftovers: restart() restores all that play changes.

    Left alone, as marked to persist: Enemy.best

    """
  expect_answer(source, "--play play --restart restart", CommandResult { stdout: report })
}

test "a mark that ends play isn't play's" with scenarios {
  source = """
    score = 0
    best = 0
    def play():
        global score, best
        score += 1
        best = max(best, score)  # persist
    def restart():
        global score
        score = 0

    """
  report = """
    No leftovers: restart() restores all that play changes.

    Left alone, as marked to persist: best

    """
  expect_answer(source, "--play play --restart restart", CommandResult { stdout: report })
}

test "a cache is cleared if play changes what it gave out" with scenarios {
  source = """
    from functools import cache, lru_cache

    @cache
    def load_wave(number):
        return ["bat", "rat"]

    @lru_cache(maxsize=None)
    def load_picture(name):
        return [name, name]

    def restart():
        print("Again!")

    def play():
        foes = load_wave(1)
        print(load_picture(foes.pop()))

    """

  stdout = """
    --- a/game.py
    +++ b/game.py
    @@ -10,6 +10,7 @@
    {" "}
     def restart():
         print("Again!")
    +    load_wave.cache_clear()
    {" "}
     def play():
         foes = load_wave(1)

    """

  expect_answer(source, "--play play --restart restart --patch", CommandResult {
    exit_code: 1,
    stdout,
  })
}

test "a queue that play takes from is left over, and so is what an exception hands it"
    with scenarios {
  source = """
    import queue

    class Hit(Exception):
        def __init__(self, foe):
            self.foe = foe

    spawns = queue.Queue()
    spawns.put("bat")
    boss = \{"hp": 3}

    def restart():
        print("Again!")

    def play():
        print(spawns.get())
        try:
            raise Hit(boss)
        except Hit as hit:
            hit.foe["hp"] -= 1

    """

  stdout = """
    2 leftovers after restart():

    spawns
      Play changes it, at game.py:15: print(spawns.get())
      restart() never restores it to its starting value

    boss["hp"]
      Play changes it, at game.py:19: hit.foe["hp"] -= 1
      restart() never restores it to 3

    --- a/game.py
    +++ b/game.py
    @@ -9,7 +9,11 @@
     boss = \{"hp": 3}
    {" "}
     def restart():
    +    global spawns
         print("Again!")
    +    spawns = queue.Queue()
    +    spawns.put("bat")
    +    boss["hp"] = 3
    {" "}
     def play():
         print(spawns.get())

    """

  expect_answer(source, "--play play --restart restart", CommandResult { exit_code: 1, stdout })
}

test "a coroutine that the restart doesn't await does nothing" with scenarios {
  source = """
    import asyncio

    score = 0
    lives = 3

    async def clear_score():
        global score
        score = 0

    async def clear_lives():
        global lives
        lives = 3

    async def restart():
        clear_score()
        await clear_lives()

    async def play():
        global score, lives
        score += 10
        lives -= 1
        await asyncio.sleep(0)

    """

  stdout = """
    1 leftover after restart():

    score
      Play changes it, at game.py:20: score += 10
      restart() never restores it to 0

    --- a/game.py
    +++ b/game.py
    @@ -12,8 +12,10 @@
         lives = 3
    {" "}
     async def restart():
    +    global score
         clear_score()
         await clear_lives()
    +    score = 0
    {" "}
     async def play():
         global score, lives

    """

  expect_answer(source, "--play play --restart restart", CommandResult { exit_code: 1, stdout })
}

test "a map that the restart drops does nothing" with scenarios {
  source = """
    class Foe:
        def __init__(self):
            self.hp = 3

        def reset(self):
            self.hp = 3

    bats = [Foe(), Foe()]
    rats = [Foe(), Foe()]

    def restart():
        map(Foe.reset, bats)
        list(map(Foe.reset, rats))

    def play():
        bats[0].hp -= 1
        rats[0].hp -= 1

    """

  stdout = """
    --- a/game.py
    +++ b/game.py
    @@ -9,8 +9,10 @@
     rats = [Foe(), Foe()]
    {" "}
     def restart():
    +    global bats
         map(Foe.reset, bats)
         list(map(Foe.reset, rats))
    +    bats = [Foe(), Foe()]
    {" "}
     def play():
         bats[0].hp -= 1

    """

  expect_answer(source, "--play play --restart restart --patch", CommandResult {
    exit_code: 1,
    stdout,
  })
}

test "a global's name marks only that global to persist" with scenarios {
  source = """
    class Player:
        def __init__(self):
            self.score = 0

    score = 0
    player = Player()

    def restart():
        print("Again!")

    def play():
        global score
        player.score += 10
        score = max(score, player.score)

    """

  stdout = """
    1 leftover after restart():

    player.score
      Play changes it, at game.py:13: player.score += 10
      restart() never restores it to 0

    Left alone, as marked to persist: score

    --- a/game.py
    +++ b/game.py
    @@ -7,6 +7,7 @@
    {" "}
     def restart():
         print("Again!")
    +    player.score = 0
    {" "}
     def play():
         global score

    """

  expect_answer(source, "--play play --restart restart --persist score", CommandResult {
    exit_code: 1,
    stdout,
  })
}

test "a leftover that the restart returns is left to reset by hand" with scenarios {
  source = """
    score = 0
    lives = 3

    def restart():
        print("Again!")
        return score

    def play():
        global score, lives
        score += 10
        lives -= 1

    for turn in range(2):
        play()
        print("You scored", restart())

    """

  stdout = """
    2 leftovers after restart():

    score
      Play changes it, at game.py:10: score += 10
      restart() never restores it to 0

    lives
      Play changes it, at game.py:11: lives -= 1
      restart() never restores it to 3

    Not fixed by the patch, so reset by hand: score

    --- a/game.py
    +++ b/game.py
    @@ -2,7 +2,9 @@
     lives = 3
    {" "}
     def restart():
    +    global lives
         print("Again!")
    +    lives = 3
         return score
    {" "}
     def play():

    """

  expect_answer(source, "--play play --restart restart", CommandResult { exit_code: 1, stdout })
}

test "a map in triple quotes is repeated as it was written" with scenarios {
  source = """
    grid = [list(row) for row in \"""
    #####
    # o #
    #####
    \""".strip().splitlines()]

    def restart():
        print("Again!")

    def play():
        grid[1][2] = " "

    """

  stdout = """
    --- a/game.py
    +++ b/game.py
    @@ -5,7 +5,13 @@
     \""".strip().splitlines()]
    {" "}
     def restart():
    +    global grid
         print("Again!")
    +    grid = [list(row) for row in \"""
    +#####
    +# o #
    +#####
    +\""".strip().splitlines()]
    {" "}
     def play():
         grid[1][2] = " "

    """

  expect_answer(source, "--play play --restart restart --patch", CommandResult {
    exit_code: 1,
    stdout,
  })
}

test "a line that can't be play is refused, with what was expected there" with scenarios {
  source = """
    score = 0
    while True:
        while score < 9:
            score += 1
            if input() == "r":
                score = 0

    """
  expect_answer(
    source,
    "--play 3 --restart 5",
    refusal(
      "game.py:3: --play expects a `while` on line 3, outside every function, class and other loop"
    ),
  )
  expect_answer(
    source,
    "--play 2 --play 3 --restart 5",
    refusal(
      "game.py:3: --play can only name one `while` by its line, so it expects a function's name in "
        + "place of line 3"
    ),
  )
}

test "a block's paths end at its jumps, and one that breaks out of the script's loop doesn't count"
    with scenarios {
  source = """
    score = 0
    lives = 3
    while True:
        score += 1
        lives -= 1
        if lives <= 0:
            answer = input()
            if answer == "no":
                break
            score = 0
            if answer == "quick":
                continue
            lives = 3
    print(score)

    """
  expect_answer(source, "--play 3 --restart 6", CommandResult {
    exit_code: 1,
    stdout: """
      1 leftover after the restart at game.py:6:

      lives
        Play changes it, at game.py:5: lives -= 1
        The restart can leave at line 12 without restoring it to 3

      --- a/game.py
      +++ b/game.py
      @@ -9,6 +9,7 @@
                   break
               score = 0
               if answer == "quick":
      +            lives = 3
                   continue
               lives = 3
       print(score)

      """,
  })
}

test "a line that can't be the restart is refused, with what was expected there" with scenarios {
  source = """
    def unused():
        if input(): pass
    if input(): pass
    while True:
        x = (1 if input()
            else 2)
        if x: break
    else:
        pass

    """
  line = each(0, 1, 2, 3, 4, 5, 6, 8, 10)
  expect_answer(
    source,
    "--play 4 --restart {line}",
    refusal(
      "game.py:{line}: --restart expects an `if`, `elif`, `else` or `case` on line {line}, "
        + "in the loop that --play names or in a function that play is or calls"
    ),
  )
  expect_answer(
    source,
    "--play 4 --restart 7",
    refusal("every path through the restart at line 7 raises an error or exits"),
  )
}

test "what a later turn may read is state, even in a function, and the rest is scratch"
    with scenarios {
  source = """
    stars = []
    for i in range(3):
        stars.append(i * 10)
    last = None
    streak = 0
    def repeated():
        return key == last
    while True:
        for i in range(3):
            print(stars[i])
        key = input()
        if repeated():
            streak += 1
        last = key
        if key == "aim":
            target = input()
        if key == "fire":
            print(target)
        if key == "r":
            streak = 0

    """
  expect_answer(source, "--play 8 --restart 19", CommandResult {
    exit_code: 1,
    stdout: """
      2 leftovers after the restart at game.py:19:

      last
        Play changes it, at game.py:14: last = key
        The restart never restores it to None

      target
        Play changes it, at game.py:16: target = input()
        It doesn't exist at the start, and the restart keeps what play put there

      Not fixed by the patch, so reset by hand: target

      --- a/game.py
      +++ b/game.py
      @@ -18,3 +18,4 @@
               print(target)
           if key == "r":
               streak = 0
      +        last = None

      """,
  })
}

test "a case is a restart, and a change through a scratch variable counts" with scenarios {
  source = """
    FIRST_WAVE = [\{"hp": 3}]
    foes = list(FIRST_WAVE)
    if __name__ == "__main__":
        while True:
            match input():
                case "r":
                    foes = list(FIRST_WAVE)
                case _:
                    for foe in foes:
                        foe["hp"] -= 1

    """
  expect_answer(source, "--play 4 --restart 6 --patch", CommandResult {
    exit_code: 1,
    stdout: """
      --- a/game.py
      +++ b/game.py
      @@ -5,6 +5,8 @@
               match input():
                   case "r":
                       foes = list(FIRST_WAVE)
      +                FIRST_WAVE = [\{"hp": 3}]
      +                foes = list(FIRST_WAVE)
                   case _:
                       for foe in foes:
                           foe["hp"] -= 1

      """,
  })
}

test "the script's loop is named by its line, and its scratch and its flag aren't mentioned"
    with scenarios {
  source = """
    import pygame
    score = 0
    enemies = []
    def restart():
        global score
        score = 0
    running = True
    while running:
        for event in pygame.event.get():
            if event.type == pygame.QUIT:
                running = False
            elif event.type == pygame.KEYDOWN:
                restart()
        keys = pygame.key.get_pressed()
        if keys[pygame.K_SPACE]:
            enemies.append(score)
        score += 1

    """
  expect_answer(source, "--play 8 --restart restart", CommandResult {
    exit_code: 1,
    stdout: """
      1 leftover after restart():

      enemies
        Play changes it, at game.py:16: enemies.append(score)
        restart() never restores it to []

      --- a/game.py
      +++ b/game.py
      @@ -2,8 +2,9 @@
       score = 0
       enemies = []
       def restart():
      -    global score
      +    global score, enemies
           score = 0
      +    enemies = []
       running = True
       while running:
           for event in pygame.event.get():

      """,
  })
}

test "the restart is a block in the script's loop" with scenarios {
  source = """
    import pygame
    pipes = []
    speed = 3
    score = 0
    best = 0  # persist
    running = True
    while running:
        for event in pygame.event.get():
            if event.type == pygame.QUIT:
                running = False
            elif event.type == pygame.KEYDOWN and event.key == pygame.K_r:
                score = 0
        pipes.append(400)
        score += 1
        if score % 10 == 0:
            speed += 1
        best = max(best, score)
    pygame.quit()

    """
  expect_answer(source, "--play 7 --restart 11", CommandResult {
    exit_code: 1,
    stdout: """
      2 leftovers after the restart at game.py:11:

      pipes
        Play changes it, at game.py:13: pipes.append(400)
        The restart never restores it to []

      speed
        Play changes it, at game.py:16: speed += 1
        The restart never restores it to 3

      Left alone, as marked to persist: best

      --- a/game.py
      +++ b/game.py
      @@ -10,6 +10,8 @@
                   running = False
               elif event.type == pygame.KEYDOWN and event.key == pygame.K_r:
                   score = 0
      +            pipes = []
      +            speed = 3
           pipes.append(400)
           score += 1
           if score % 10 == 0:

      """,
  })
}

test "the locals of a function are state if its while has the restart as a block" with scenarios {
  source = """
    wave = 1
    def next_wave():
        global wave
        wave += 1
    def main():
        lives = 3
        score = 0
        while True:
            print(wave, lives, score)
            key = input()
            if key == "r":
                score = 0
            elif key == "hit":
                lives -= 1
            else:
                score += 10
                next_wave()
    main()

    """
  expect_answer(source, "--play main --restart 11", CommandResult {
    exit_code: 1,
    stdout: """
      2 leftovers after the restart at game.py:11:

      wave
        Play changes it, at game.py:4: wave += 1
        The restart never restores it to 1

      lives
        Play changes it, at game.py:14: lives -= 1
        The restart never restores it to 3

      --- a/game.py
      +++ b/game.py
      @@ -3,6 +3,7 @@
           global wave
           wave += 1
       def main():
      +    global wave
           lives = 3
           score = 0
           while True:
      @@ -10,6 +11,8 @@
               key = input()
               if key == "r":
                   score = 0
      +            wave = 1
      +            lives = 3
               elif key == "hit":
                   lives -= 1
               else:

      """,
  })
}

test "a block in a method is given self" with scenarios {
  source = """
    class Game:
        def __init__(self):
            self.score = 0
            self.rounds = 0
        def run(self):
            shots = []
            while True:
                key = input()
                if key != "r":
                    self.score += 1
                    shots = shots + [key]
                else:
                    self.score = 0
                    self.rounds += 1
                    shots = []
    Game().run()

    """
  expect_answer(source, "--play Game.run --restart 12", CommandResult {
    stdout: """
      No leftovers: the restart at game.py:12 restores all that play changes.

      Changed by the restart, but not by play: self.rounds

      """,
  })
}

test "a game that waits on its title screen starts as its restart leaves it" with scenarios {
  source = """
    import pygame
    active = False
    lives = 0
    rocks = []
    while True:
        for event in pygame.event.get():
            if not active and event.type == pygame.KEYDOWN:
                active = True
                lives = 3
        if active:
            rocks.append(400)
            lives -= 1
            if lives == 0:
                active = False

    """
  expect_answer(source, "--play 5 --restart 7", CommandResult {
    exit_code: 1,
    stdout: """
      1 leftover after the restart at game.py:7:

      rocks
        Play changes it, at game.py:11: rocks.append(400)
        The restart never restores it to []

      --- a/game.py
      +++ b/game.py
      @@ -7,6 +7,7 @@
               if not active and event.type == pygame.KEYDOWN:
                   active = True
                   lives = 3
      +            rocks = []
           if active:
               rocks.append(400)
               lives -= 1

      """,
  })
}

test "a game whose first frame restarts starts as its restart leaves it" with scenarios {
  source = """
    level = 1
    score = 0
    game_over = True
    def new_game():
        global game_over, score
        game_over = False
        score = 0
    def main():
        global level, score, game_over
        while True:
            if game_over:
                new_game()
            score += 10
            level += 1
            if input() == "die":
                game_over = True
    main()

    """
  expect_answer(source, "--play main --restart new_game", CommandResult {
    exit_code: 1,
    stdout: """
      1 leftover after new_game():

      level
        Play changes it, at game.py:14: level += 1
        new_game() never restores it to 1

      --- a/game.py
      +++ b/game.py
      @@ -2,9 +2,10 @@
       score = 0
       game_over = True
       def new_game():
      -    global game_over, score
      +    global game_over, score, level
           game_over = False
           score = 0
      +    level = 1
       def main():
           global level, score, game_over
           while True:

      """,
  })
}

test "a game that has to be played before it can restart starts as it's set up" with scenarios {
  source = """
    lives = 3
    while True:
        if input() == "hit":
            lives -= 1
        if lives == 0:
            lives = 5

    """
  expect_answer(source, "--play 2 --restart 5", CommandResult {
    exit_code: 1,
    stdout: """
      1 leftover after the restart at game.py:5:

      lives
        Play changes it, at game.py:4: lives -= 1
        The restart leaves it as 5, and not 3

      --- a/game.py
      +++ b/game.py
      @@ -4,3 +4,4 @@
               lives -= 1
           if lives == 0:
               lives = 5
      +        lives = 3

      """,
  })
}

test "a name that the restart links is linked again after the patch's line" with scenarios {
  source = """
    class Player:
        def __init__(self, name):
            self.name = name
            self.score = 0
    players = [Player("red"), Player("blue")]
    current = players[0]
    while True:
        word = input()
        if word == "r":
            current = players[0]
            continue
        current.score += len(word)
        current = players[1] if current is players[0] else players[0]
        print([player.score for player in players])

    """
  expect_answer(source, "--play 7 --restart 9 --patch", CommandResult {
    exit_code: 1,
    stdout: """
      --- a/game.py
      +++ b/game.py
      @@ -8,6 +8,8 @@
           word = input()
           if word == "r":
               current = players[0]
      +        players = [Player("red"), Player("blue")]
      +        current = players[0]
               continue
           current.score += len(word)
           current = players[1] if current is players[0] else players[0]

      """,
  })
}

test "a name that the restart leaves cut off is listed in place of its fields" with scenarios {
  source = """
    class Fighter:
        def __init__(self):
            self.hp = 10
    party = [Fighter(), Fighter()]
    leader = party[0]
    def restart():
        global party
        party = [Fighter(), Fighter()]
    def play():
        party[0].hp -= 1
        print(leader.hp)

    """
  expect_answer(source, "--play play --restart restart", CommandResult {
    exit_code: 1,
    stdout: """
      1 leftover after restart():

      leader
        Play changes it, at game.py:10: party[0].hp -= 1
        restart() leaves it cut off from party

      --- a/game.py
      +++ b/game.py
      @@ -4,8 +4,9 @@
       party = [Fighter(), Fighter()]
       leader = party[0]
       def restart():
      -    global party
      +    global party, leader
           party = [Fighter(), Fighter()]
      +    leader = party[0]
       def play():
           party[0].hp -= 1
           print(leader.hp)

      """,
  })
}

test "a link between locals is kept" with scenarios {
  source = """
    class Fighter:
        def __init__(self):
            self.hp = 10
    def main():
        party = [Fighter(), Fighter()]
        leader = party[0]
        while True:
            for fighter in party:
                fighter.hp -= 1
            if leader.hp == 0:
                print("Again!")
    main()

    """
  expect_answer(source, "--play main --restart 10 --patch", CommandResult {
    exit_code: 1,
    stdout: """
      --- a/game.py
      +++ b/game.py
      @@ -9,4 +9,6 @@
                   fighter.hp -= 1
               if leader.hp == 0:
                   print("Again!")
      +            party = [Fighter(), Fighter()]
      +            leader = party[0]
       main()

      """,
  })
}

test "a template that play doesn't read isn't linked" with scenarios {
  source = """
    import copy
    WAVE = [\{"hp": 3}]
    foes = list(WAVE)
    def restart():
        global foes, WAVE
        WAVE = [\{"hp": 3}]
        foes = copy.deepcopy(WAVE)
    def play():
        for foe in foes:
            foe["hp"] -= 1

    """
  expect_answer(source, "--play play --restart restart", CommandResult {
    stdout: """
      No leftovers: restart() restores all that play changes.

      """,
  })
}

test "a list that play makes anew is restored by emptying it" with scenarios {
  source = """
    pipes = []
    timers = \{}
    while True:
        if input() == "r":
            pipes.clear()
            timers.clear()
            continue
        pipes.append(400)
        pipes = [p - 5 for p in pipes if p > 0]
        timers["shield"] = 5
        timers = \{name: left - 1 for name, left in timers.items() if left > 0}

    """
  expect_answer(source, "--play 3 --restart 4", CommandResult {
    stdout: """
      No leftovers: the restart at game.py:4 restores all that play changes.

      """,
  })
}

test "a key's handler is found without being named" with scenarios {
  source = """
    import turtle
    wn = turtle.Screen()
    heading = "stop"
    y = 0
    def go_up():
        global heading
        heading = "up"
    wn.listen()
    wn.onkeypress(go_up, "w")
    while True:
        wn.update()
        if heading == "up":
            y += 20
        if y > 290:
            y = 0

    """
  expect_answer(source, "--play 10 --restart 14", CommandResult {
    exit_code: 1,
    stdout: """
      1 leftover after the restart at game.py:14:

      heading
        Play changes it, at game.py:7: heading = "up"
        The restart never restores it to "stop"

      --- a/game.py
      +++ b/game.py
      @@ -13,3 +13,4 @@
               y += 20
           if y > 290:
               y = 0
      +        heading = "stop"

      """,
  })
}

test "a handler is found when play is a function" with scenarios {
  source = """
    import tkinter as tk
    root = tk.Tk()
    score = 0
    shots = []
    def fire(event):
        shots.append(event.x)
    def restart():
        global score
        score = 0
    def tick():
        global score
        score += len(shots)
        if score > 99:
            restart()
        root.after(16, tick)
    root.bind("<Button-1>", fire)
    tick()
    root.mainloop()

    """
  expect_answer(source, "--play tick --restart restart", CommandResult {
    exit_code: 1,
    stdout: """
      1 leftover after restart():

      shots
        Play changes it, at game.py:6: shots.append(event.x)
        restart() never restores it to []

      --- a/game.py
      +++ b/game.py
      @@ -5,8 +5,9 @@
       def fire(event):
           shots.append(event.x)
       def restart():
      -    global score
      +    global score, shots
           score = 0
      +    shots = []
       def tick():
           global score
           score += len(shots)

      """,
  })
}

test "a method that a constructor binds by keyword is a handler" with scenarios {
  source = """
    import tkinter as tk
    class Game:
        def __init__(self, root):
            self.root = root
            self.score = 0
            self.paused = False
            tk.Button(root, text="Pause", command=self.pause).pack()
        def pause(self):
            self.paused = not self.paused
        def reset(self):
            self.score = 0
        def tick(self):
            if not self.paused:
                self.score += 1
            if self.score > 99:
                self.reset()
            self.root.after(16, self.tick)
    root = tk.Tk()
    game = Game(root)
    game.tick()
    root.mainloop()

    """
  expect_answer(source, "--play Game.tick --restart Game.reset", CommandResult {
    exit_code: 1,
    stdout: """
      1 leftover after Game.reset():

      self.paused
        Play changes it, at game.py:9: self.paused = not self.paused
        Game.reset() never restores it to False

      --- a/game.py
      +++ b/game.py
      @@ -9,6 +9,7 @@
               self.paused = not self.paused
           def reset(self):
               self.score = 0
      +        self.paused = False
           def tick(self):
               if not self.paused:
                   self.score += 1

      """,
  })
}

test "a lambda that a helper binds is a handler" with scenarios {
  source = """
    import turtle
    wn = turtle.Screen()
    x = 0
    step = 1
    def turn(to):
        global step
        step = to
    def bind_keys():
        wn.onkey(lambda: turn(-1), "a")
    def restart():
        global x
        x = 0
    bind_keys()
    while True:
        wn.update()
        x += step
        if abs(x) > 290:
            restart()

    """
  expect_answer(source, "--play 14 --restart restart --patch", CommandResult {
    exit_code: 1,
    stdout: """
      --- a/game.py
      +++ b/game.py
      @@ -8,8 +8,9 @@
       def bind_keys():
           wn.onkey(lambda: turn(-1), "a")
       def restart():
      -    global x
      +    global x, step
           x = 0
      +    step = 1
       bind_keys()
       while True:
           wn.update()

      """,
  })
}

test "a function that's never bound isn't play" with scenarios {
  source = """
    import turtle
    wn = turtle.Screen()
    y = 0
    lives = 3
    muted = False  # persist
    def jump():
        global y
        y += 20
    def mute():
        global muted
        muted = not muted
    def cheat():
        global lives
        lives = 99
    wn.onkey(jump, "space")
    wn.onkey(mute, "m")
    while True:
        wn.update()
        if y > 290:
            y = 0

    """
  expect_answer(source, "--play 17 --restart 19", CommandResult {
    stdout: """
      No leftovers: the restart at game.py:19 restores all that play changes.

      Left alone, as marked to persist: muted

      """,
  })
}

test "the restart may be a block in a handler" with scenarios {
  source = """
    import tkinter as tk
    root = tk.Tk()
    score = 0
    speed = 1
    def on_key(event):
        global score, speed
        if event.char == "r":
            score = 0
        elif event.char == "f":
            speed += 1
    root.bind("<Key>", on_key)
    while True:
        root.update()
        score += speed

    """
  expect_answer(source, "--play 12 --restart 7", CommandResult {
    exit_code: 1,
    stdout: """
      1 leftover after the restart at game.py:7:

      speed
        Play changes it, at game.py:10: speed += 1
        The restart never restores it to 1

      --- a/game.py
      +++ b/game.py
      @@ -6,6 +6,7 @@
           global score, speed
           if event.char == "r":
               score = 0
      +        speed = 1
           elif event.char == "f":
               speed += 1
       root.bind("<Key>", on_key)

      """,
  })
}

test "a handler that's named too is listed once" with scenarios {
  source = """
    import tkinter as tk
    root = tk.Tk()
    score = 0
    shots = []
    def fire(event):
        shots.append(event.x)
    def restart():
        global score
        score = 0
    def tick():
        global score
        score += len(shots)
        if score > 99:
            restart()
        root.after(16, tick)
    root.bind("<Button-1>", fire)
    tick()
    root.mainloop()

    """
  expect_answer(source, "--play tick --play fire --restart restart", CommandResult {
    exit_code: 1,
    stdout: """
      1 leftover after restart():

      shots
        Play changes it, at game.py:6: shots.append(event.x)
        restart() never restores it to []

      --- a/game.py
      +++ b/game.py
      @@ -5,8 +5,9 @@
       def fire(event):
           shots.append(event.x)
       def restart():
      -    global score
      +    global score, shots
           score = 0
      +    shots = []
       def tick():
           global score
           score += len(shots)

      """,
  })
}

test "a loop that empties a list as it counts it has restored that" with scenarios {
  source = """
    coins = []
    bank = 0  # persist
    def restart():
        global bank
        while coins:
            bank += coins.pop()
    def play():
        coins.append(5)

    """
  expect_answer(source, "--play play --restart restart", CommandResult {
    stdout: """
      No leftovers: restart() restores all that play changes.

      Left alone, as marked to persist: bank

      """,
  })
}

test "a list isn't emptied above a loop that goes through it" with scenarios {
  source = """
    import tkinter as tk
    canvas = tk.Canvas()
    shots = []
    def restart():
        for shot in list(shots):
            if canvas.coords(shot)[1] > 0:
                canvas.delete(shot)
                shots.remove(shot)
    def play():
        shots.append(canvas.create_oval(0, 0, 4, 4))

    """
  expect_answer(source, "--play play --restart restart --patch", CommandResult {
    exit_code: 1,
    stdout: """
      --- a/game.py
      +++ b/game.py
      @@ -2,9 +2,11 @@
       canvas = tk.Canvas()
       shots = []
       def restart():
      +    global shots
           for shot in list(shots):
               if canvas.coords(shot)[1] > 0:
                   canvas.delete(shot)
                   shots.remove(shot)
      +    shots = []
       def play():
           shots.append(canvas.create_oval(0, 0, 4, 4))

      """,
  })
}

test "a round that's been saved is replaced, and not wiped" with scenarios {
  source = """
    class Run:
        def __init__(self):
            self.score = 0
    run = Run()
    history = []  # persist
    def restart():
        history.append(run)
    def play():
        run.score += 1

    """
  expect_answer(source, "--play play --restart restart", CommandResult {
    exit_code: 1,
    stdout: """
      1 leftover after restart():

      run.score
        Play changes it, at game.py:9: run.score += 1
        restart() never restores it to 0

      Left alone, as marked to persist: history

      --- a/game.py
      +++ b/game.py
      @@ -4,6 +4,8 @@
       run = Run()
       history = []  # persist
       def restart():
      +    global run
           history.append(run)
      +    run = Run()
       def play():
           run.score += 1

      """,
  })
}

test "a mark on a keyword's line is on that entry" with scenarios {
  source = """
    state = dict(
        score=0,
        best=0,  # persist
    )
    def restart():
        print("Again!")
    def play():
        state["score"] += 1
        state["best"] = max(state["best"], state["score"])

    """
  expect_answer(source, "--play play --restart restart", CommandResult {
    exit_code: 1,
    stdout: """
      1 leftover after restart():

      state["score"]
        Play changes it, at game.py:8: state["score"] += 1
        restart() never restores it to 0

      Left alone, as marked to persist: state["best"]

      --- a/game.py
      +++ b/game.py
      @@ -4,6 +4,7 @@
       )
       def restart():
           print("Again!")
      +    state["score"] = 0
       def play():
           state["score"] += 1
           state["best"] = max(state["best"], state["score"])

      """,
  })
}

test "a namespace's field can be named to persist" with scenarios {
  source = """
    from types import SimpleNamespace
    state = SimpleNamespace(score=0, best=0)
    def restart():
        print("Again!")
    def play():
        state.score += 1
        state.best = max(state.best, state.score)

    """
  expect_answer(source, "--play play --restart restart --persist state.best", CommandResult {
    exit_code: 1,
    stdout: """
      1 leftover after restart():

      state.score
        Play changes it, at game.py:6: state.score += 1
        restart() never restores it to 0

      Left alone, as marked to persist: state.best

      --- a/game.py
      +++ b/game.py
      @@ -2,6 +2,7 @@
       state = SimpleNamespace(score=0, best=0)
       def restart():
           print("Again!")
      +    state.score = 0
       def play():
           state.score += 1
           state.best = max(state.best, state.score)

      """,
  })
}

test "making an endless generator returns at once" with scenarios {
  source = """
    def frames():
        while True:
            yield "left.png"
            yield "right.png"
    class Ship:
        def __init__(self):
            self.walk = frames()
            self.hp = 3
    ship = Ship()
    foes = []
    while True:
        if input() == "r":
            ship = Ship()
        print(next(ship.walk))
        ship.hp -= 1
        foes.append(ship.hp)

    """
  expect_answer(source, "--play 11 --restart 12", CommandResult {
    exit_code: 1,
    stdout: """
      1 leftover after the restart at game.py:12:

      foes
        Play changes it, at game.py:16: foes.append(ship.hp)
        The restart never restores it to []

      --- a/game.py
      +++ b/game.py
      @@ -11,6 +11,7 @@
       while True:
           if input() == "r":
               ship = Ship()
      +        foes = []
           print(next(ship.walk))
           ship.hp -= 1
           foes.append(ship.hp)

      """,
  })
}

test "a restart that makes a board's rows one is told so" with scenarios {
  source = """
    board = [[" "] * 3 for _ in range(3)]
    def restart():
        global board
        board = [[" "] * 3] * 3
    def play():
        board[int(input())][int(input())] = "X"

    """
  expect_answer(source, "--play play --restart restart", CommandResult {
    exit_code: 1,
    stdout: """
      1 leftover after restart():

      board
        Play changes it, at game.py:6: board[int(input())][int(input())] = "X"
        restart() leaves it holding one object twice

      --- a/game.py
      +++ b/game.py
      @@ -2,5 +2,6 @@
       def restart():
           global board
           board = [[" "] * 3] * 3
      +    board = [[" "] * 3 for _ in range(3)]
       def play():
           board[int(input())][int(input())] = "X"

      """,
  })
}

test "a restart that makes two lists one is told so" with scenarios {
  source = """
    shots = []
    foes = []
    def restart():
        global shots, foes
        shots = foes = []
    def play():
        foes.append("bat")
        shots.append("arrow")

    """
  expect_answer(source, "--play play --restart restart", CommandResult {
    exit_code: 1,
    stdout: """
      1 leftover after restart():

      foes
        Play changes it, at game.py:7: foes.append("bat")
        restart() leaves it sharing an object with shots

      --- a/game.py
      +++ b/game.py
      @@ -3,6 +3,7 @@
       def restart():
           global shots, foes
           shots = foes = []
      +    foes = []
       def play():
           foes.append("bat")
           shots.append("arrow")

      """,
  })
}

test "a restart may set what its new generator would set at its end" with scenarios {
  source = """
    frozen = True
    def countdown():
        global frozen
        for n in (3, 2, 1):
            yield n
        frozen = False
    timer = countdown()
    def restart():
        global timer, frozen
        timer = countdown()
        frozen = True
    def play():
        next(timer, None)

    """
  expect_answer(source, "--play play --restart restart", CommandResult {
    exit_code: 0,
    stdout: "No leftovers: restart() restores all that play changes.\n",
  })
}

test "what a generator sets at its end is left over if the restart forgets it" with scenarios {
  source = """
    frozen = True
    def countdown():
        global frozen
        for n in (3, 2, 1):
            yield n
        frozen = False
    timer = countdown()
    def restart():
        global timer
        timer = countdown()
    def play():
        next(timer, None)

    """
  expect_answer(source, "--play play --restart restart", CommandResult {
    exit_code: 1,
    stdout: """
      1 leftover after restart():

      frozen
        Play changes it, at game.py:6: frozen = False
        restart() never restores it to True

      --- a/game.py
      +++ b/game.py
      @@ -6,7 +6,8 @@
           frozen = False
       timer = countdown()
       def restart():
      -    global timer
      +    global timer, frozen
           timer = countdown()
      +    frozen = True
       def play():
           next(timer, None)

      """,
  })
}

test "what a level script changes starts with the value that was set up" with scenarios {
  source = """
    class Game:
        def __init__(self):
            self.wave = 0
            self.foes = []
            self.script = self.level()
        def level(self):
            for n in range(1, 4):
                self.wave += 1
                self.foes.append(self.wave)
                yield
        def restart(self):
            self.script = self.level()
            self.wave = 0
        def play(self):
            next(self.script, None)
    game = Game()

    """
  expect_answer(source, "--play Game.play --restart Game.restart", CommandResult {
    exit_code: 1,
    stdout: """
      1 leftover after Game.restart():

      self.foes
        Play changes it, at game.py:9: self.foes.append(self.wave)
        Game.restart() never restores it to []

      --- a/game.py
      +++ b/game.py
      @@ -11,6 +11,7 @@
           def restart(self):
               self.script = self.level()
               self.wave = 0
      +        self.foes = []
           def play(self):
               next(self.script, None)
       game = Game()

      """,
  })
}

test "a restart may make a generator before it resets what the body reads" with scenarios {
  source = """
    made = 0
    def numbers():
        global made
        while True:
            made += 1
            yield made
    source = numbers()
    def restart():
        global source, made
        source = numbers()
        made = 0
    def play():
        print(next(source))

    """
  expect_answer(source, "--play play --restart restart", CommandResult {
    exit_code: 0,
    stdout: "No leftovers: restart() restores all that play changes.\n",
  })
}

test "a generator that's only stored resets nothing" with scenarios {
  source = """
    score = 0
    effect = None
    def fade():
        global score
        for _ in range(3):
            yield
            score = 0
    def restart():
        global effect
        effect = fade()
    def play():
        global score
        score += 1

    """
  expect_answer(source, "--play play --restart restart", CommandResult {
    exit_code: 1,
    stdout: """
      1 leftover after restart():

      score
        Play changes it, at game.py:13: score += 1
        restart() never restores it to 0

      Changed by restart(), but not by play: effect

      --- a/game.py
      +++ b/game.py
      @@ -6,8 +6,9 @@
               yield
               score = 0
       def restart():
      -    global effect
      +    global effect, score
           effect = fade()
      +    score = 0
       def play():
           global score
           score += 1

      """,
  })
}

test "a generator that's gone through does its work there" with scenarios {
  source = """
    foes = []
    def fill():
        foes.clear()
        for n in range(3):
            foes.append(n)
            yield n
    list(fill())
    def restart():
        steps = fill()
        for n in steps:
            print(n)
    def play():
        foes.pop()

    """
  expect_answer(source, "--play play --restart restart", CommandResult {
    exit_code: 0,
    stdout: "No leftovers: restart() restores all that play changes.\n",
  })
}

test "a generator's argument that play has changed makes it a leftover" with scenarios {
  source = """
    speed = 1
    def steps(size):
        for n in range(3):
            yield n * size
    path = steps(speed)
    def restart():
        global path, speed
        path = steps(speed)
        speed = 1
    def play():
        global speed
        speed += 1
        print(next(path, None))

    """
  expect_answer(source, "--play play --restart restart", CommandResult {
    exit_code: 1,
    stdout: """
      1 leftover after restart():

      path
        Play changes it, at game.py:13: print(next(path, None))
        restart() makes it from speed, which play has changed

      --- a/game.py
      +++ b/game.py
      @@ -7,6 +7,7 @@
           global path, speed
           path = steps(speed)
           speed = 1
      +    path = steps(speed)
       def play():
           global speed
           speed += 1

      """,
  })
}

test "a template is restored before the list that's copied from it is made again" with scenarios {
  source = """
    WAVE = [\{"hp": 3}]
    foes = list(WAVE)
    def restart():
        global foes
        foes = list(WAVE)
    def play():
        for foe in foes:
            foe["hp"] -= 1

    """
  expect_answer(source, "--play play --restart restart", CommandResult {
    exit_code: 1,
    stdout: """
      2 leftovers after restart():

      WAVE
        It's a template, and play alters it through foes, at game.py:8: foe["hp"] -= 1
        restart() never restores it to [\{"hp": 3}]

      foes
        Play changes it through another name, at game.py:8: foe["hp"] -= 1
        restart() makes it from WAVE, which play has changed

      --- a/game.py
      +++ b/game.py
      @@ -1,7 +1,9 @@
       WAVE = [\{"hp": 3}]
       foes = list(WAVE)
       def restart():
      -    global foes
      +    global foes, WAVE
      +    foes = list(WAVE)
      +    WAVE = [\{"hp": 3}]
           foes = list(WAVE)
       def play():
           for foe in foes:

      """,
  })
}

test "an early return gets a line of its own, and a missing global is added" with scenarios {
  source = """
    score = 0
    lives = 3
    def restart():
        global score
        lives = 3
        if input() == "quick":
            return
        score = 0
    def play():
        global score, lives
        score += 1
        lives -= 1

    """
  expect_answer(source, "--play play --restart restart", CommandResult {
    exit_code: 1,
    stdout: """
      2 leftovers after restart():

      score
        Play changes it, at game.py:11: score += 1
        restart() can leave at line 7 without restoring it to 0

      lives
        Play changes it, at game.py:12: lives -= 1
        restart() assigns a local of that name at line 5, for want of `global`

      --- a/game.py
      +++ b/game.py
      @@ -1,9 +1,10 @@
       score = 0
       lives = 3
       def restart():
      -    global score
      +    global score, lives
           lives = 3
           if input() == "quick":
      +        score = 0
               return
           score = 0
       def play():

      """,
  })
}

test "a class attribute in a second module is reset through that module" with scenarios {
  source = """
    import world
    def restart():
        world.foes.clear()
    def play():
        world.foes.append(world.Foe())

    """
  module = """
    foes = []
    class Foe:
        count = 0
        def __init__(self):
            Foe.count += 1

    """
  files = [("game.py", source.bytes), ("world.py", module.bytes)]
  scenarios.run(main, autostart: false, files: files, () => {
    expect run_command("game.py --play play --restart restart") == CommandResult {
      exit_code: 1,
      stdout: """
        1 leftover after restart():

        world.Foe.count
          Play changes it, at world.py:5: Foe.count += 1
          restart() never restores it to 0

        --- a/game.py
        +++ b/game.py
        @@ -1,5 +1,6 @@
         import world
         def restart():
             world.foes.clear()
        +    world.Foe.count = 0
         def play():
             world.foes.append(world.Foe())

        """,
    }
  })
}

test "a line goes at the end of a finally that saves the last round's score" with scenarios {
  source = """
    score = 0
    best = 0  # persist
    def restart():
        global best
        try:
            if not input():
                return
            print("Bye")
        finally:
            best = max(best, score)
    def play():
        global score
        score += 1

    """
  expect_answer(source, "--play play --restart restart", CommandResult {
    exit_code: 1,
    stdout: """
      1 leftover after restart():

      score
        Play changes it, at game.py:13: score += 1
        restart() never restores it to 0

      Left alone, as marked to persist: best

      --- a/game.py
      +++ b/game.py
      @@ -1,13 +1,14 @@
       score = 0
       best = 0  # persist
       def restart():
      -    global best
      +    global best, score
           try:
               if not input():
                   return
               print("Bye")
           finally:
               best = max(best, score)
      +        score = 0
       def play():
           global score
           score += 1

      """,
  })
}

test "a patch is indented with tabs if the restart is" with scenarios {
  source = """
    shots = []
    def restart():
    \tprint("Again")
    def play():
    \tshots.append(1)

    """
  expect_answer(source, "--play play --restart restart", CommandResult {
    exit_code: 1,
    stdout: """
      1 leftover after restart():

      shots
        Play changes it, at game.py:5: shots.append(1)
        restart() never restores it to []

      --- a/game.py
      +++ b/game.py
      @@ -1,5 +1,7 @@
       shots = []
       def restart():
      +\tglobal shots
       \tprint("Again")
      +\tshots = []
       def play():
       \tshots.append(1)

      """,
  })
}

test "what a wrapped generator changes in play is left over" with scenarios {
  source = """
    wave = 0
    def level():
        global wave
        for n in range(3):
            wave += 1
            yield n
    script = enumerate(level())
    def restart():
        global script
        script = enumerate(level())
    def play():
        next(script, None)

    """
  expect_answer(source, "--play play --restart restart", CommandResult {
    exit_code: 1,
    stdout: """
      1 leftover after restart():

      wave
        Play changes it, at game.py:5: wave += 1
        restart() never restores it to 0

      --- a/game.py
      +++ b/game.py
      @@ -6,7 +6,8 @@
               yield n
       script = enumerate(level())
       def restart():
      -    global script
      +    global script, wave
           script = enumerate(level())
      +    wave = 0
       def play():
           next(script, None)

      """,
  })
}

test "a name to persist that fits no state is refused" with scenarios {
  source = """
    best = 0
    def restart():
        pass
    def play():
        global best
        best += 1

    """
  expect_answer(
    source,
    "--play play --restart restart --persist hiscore",
    refusal("there's no state named hiscore to persist"),
  )
}

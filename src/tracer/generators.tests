import /src/samples { findings_of, labels, reasons }

test "an endless generator only begins play once it's used" {
  expect findings_of("""
    def rounds():
        while True:
            play()
            yield
    def play(): foes.append(1)
    def restart(): foes.clear()
    game = rounds()
    foes = [2]
    for _ in game: pass
    """).leftovers
      .map(each => copy each.start_value)
    == ["[2]"]
}

test "a mark on a generator doesn't spread to what it was given" {
  expect labels(findings_of("""
    foes = []
    def music(crowd):
        while True: yield len(crowd)
    tune = music(foes)  # persist
    def play(): foes.append(next(tune))
    def restart(): pass
    """))
    == "foes"
}

test "what a nested generator has from the function around it counts as its argument" {
  expect reasons("""
    speed = 1
    def make(size):
        def steps(): yield size
        return steps()
    path = make(speed)
    def play():
        global speed
        speed += next(path)
    def restart():
        global path, speed
        path = make(speed)
        speed = 1
    """)
    == [("path", :built_from("speed"))]
}

test "a game isn't linked to a generator that its own method made" {
  expect labels(findings_of("""
    class Game:
        def __init__(self): self.script = self.level()
        def level(self): yield
        def play(self): next(game.script)
        def restart(self): self.script = None
    game = Game()
    """))
    == "self.script"
}

test "a generator that an earlier round may have used up only sometimes resets anything" {
  expect reasons("""
    score = 0
    def fade():
        global score
        score = 0
        yield
    effect = fade()
    def play():
        global score
        score += 1
    def restart(): list(effect)
    """)
    == [("score", :some_paths([]))]
}

test "a generator's loop isn't play's own, though it calls the restart" {
  head = each("while True:", "while lives < 9:", "for _ in range(9):")
  expect labels(findings_of("""
    score, lives = 0, 3
    def level():
        global lives
        {head}
            lives -= 1
            if lives == 0: restart()
            yield
    script = level()
    def play():
        global score
        score += 1
        next(script)
    def restart():
        global lives
        lives = 3
    while True: play()
    """))
    == "score script"
}

test "a play that's a generator begins when it's used, and isn't left over itself" {
  expect reasons("""
    def play():
        while True:
            foes.append(1)
            if ask(): restart()
            yield
    def restart(): pass
    def tick():
        next(frames)
        root.after(16, tick)
    frames = play()
    foes = [2]
    tick()
    """)
    == [("foes", :forgotten)]
}

test "a chain of generators may lead back to itself" {
  expect labels(findings_of("""
    import itertools
    def steps(): yield 1
    plans = [steps()]
    route = itertools.chain.from_iterable(plans)
    plans.append(route)
    def play(): engine.follow(route)
    def restart(): next(route)
    """))
    == "plans route"
}

test "play's loop carries on after a generator from its setup has called the restart" {
  head = each("while True:", "for _ in range(9):")
  expect findings_of("""
    def level():
        global lives
        {head}
            lives -= 1
            if lives == 0: restart()
            yield
    def play():
        global score, lives, script
        script = level()
        score, lives, foes[:] = 0, 3, [1]
        while True:
            score += 1
            next(script)
    def restart():
        global lives, script
        script = level()
        lives = 3
    foes = []
    play()
    """).leftovers
      .map(leftover => (copy leftover.place.label, copy leftover.start_value))
    == [("score", "0")]
}

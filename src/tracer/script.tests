import /src/samples { added, leftovers }

test "the script's loop starts from what it first sees, and what follows it isn't play" {
  expect added(
    """
      import pygame
      score = lives = speed = 0
      def restart():
          print("again")
      def handler():
          global speed
          speed += 1
      while not input():
          lives = 7
      handler()
      if __name__ == "__main__":
          lives = 3
          while lives > 0:  # play
              lives -= 1
              if input(): restart()
          else:
              score += 1
      score += 1
      """,
    handlers: ["handler"],
  ) == ["global lives, speed", "lives = 3", "speed = 1"]
}

test "a name that goes through several lists only changes the one that it's in" {
  expect leftovers("""
    walls, shots = [[0]], [[0]]
    def restart(): pass
    for it in walls: print(it)
    while True:  # play
        for it in walls: print(it)
        for it in shots: it[0] += 1
        if input(): restart()
    """)
    == ["shots"]
}

test "a global that other code assigns may be either object" {
  other = each(
    "def swap():\n    global it\n    it = walls\ndef restart(): pass",
    "def swap(): globals()['it'] = walls\ndef restart(): pass",
    "def swap(): restart()\ndef restart():\n    global it\n    it = walls",
  )
  expect leftovers("""
    walls, shots = [], []
    {other}
    while True:  # play
        it = shots
        if input(): swap()
        it.append(1)
    """)
      .sorted()
    == ["shots", "walls"]
}

test "the script's loop is the start, even if only a loop that it calls restarts" {
  expect added("""
    wave = 1
    def restart(): pass
    def level():
        while True:
            if input(): restart()
    while True:  # play
        wave += 1
        level()
    """)
    == ["def restart():", "global wave", "pass", "wave = 1"]
}

test "a restart on the way doesn't hide which list a name is in" {
  expect leftovers("""
    walls, shots = [[0]], [[0]]
    def restart(): pass
    while True:  # play
        for it in walls: print(it)
        for it in shots:
            if input(): restart()
            it[0] += 1
    """)
    == ["shots"]
}

import /src/samples { added, leftovers }

const frame = """
  shots = []
  def fire(): shots.append(1)
  def restart(): pass
  def play():
      if input(): restart()
      root.after(16, play)
  """

test "a handler may be bound after the script has called play" {
  rest = each(
    "play()\nroot.bind('a', fire)",
    "play()\nroot.bind('a', lambda event: fire())\nexit(root.mainloop())",
    "def main():\n  try: play()\n  finally: root.bind('a', lambda: fire())\nmain()",
    "while input():\n  play()\n  root.bind('a', lambda: fire())",
    "for turn in range(30000): play()\nroot.bind('a', fire)",
    "while True:\n  if input(): root.bind('a', lambda: fire())\n  else: play()",
    "play()\nimport keys\nkeys.bind(fire)\n--- keys.py\ndef bind(f): root.bind('a', lambda: f())",
  )
  game = frame.replace("if input()", each("if input()", "while input()"))
  expect added("{game}\n{rest}") == ["def restart():", "global shots", "pass", "shots = []"]
}

test "a late handler may use a name that the script only gives after calling play" {
  expect added("""
    class Game:
        def __init__(self):
            self.score = 0
            self.tick()
            self.keys = [0] * 2
        def restart(self): self.score = 0
        def tick(self): self.play()
        def play(self):
            self.score += 1
            {each("if", "while")} input(): self.restart()
    {each("", "game = None")}
    game = Game()
    paused = False
    def press(event):
        global paused
        paused = True
        game.keys[event.n] = 1
    root.bind("a", press)
    """)
    == [
      "def restart(self):",
      "global paused",
      "self.score = 0",
      "self.keys = [0] * 2",
      "paused = False",
    ]
}

test "what the script changes after calling play isn't the start" {
  expect added("""
    {frame}
    play()
    shots.append(5)
    shots = [6]
    root.bind("a", fire)
    """)
    == ["def restart():", "global shots", "pass", "shots = []"]
}

test "nothing that follows play is kept if it binds no handler" {
  expect added("""
    def play():
        global winner
        winner = input()
    def restart(): pass
    actions = [lambda: 1]
    play()
    winner = "nobody"
    """)
    == ["still winner"]
}

test "nothing is bound after a play that never ends" {
  expect leftovers("""
    shots = []
    def restart(): pass
    def play():
        while True: print(shots)
    play()
    root.bind("a", lambda: shots.append(1))
    """)
    == []
}

test "a name that's None until after play's call starts as the list that it's then given" {
  game = frame.replace("shots = []", "shots = None")
  expect added("{game}\nplay()\nshots = []\nroot.bind('a', fire)")
    == ["def restart():", "global shots", "pass", "shots = []"]
}

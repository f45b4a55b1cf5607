import /src/samples { findings_of, labels }

test "a loop that only removes items empties the list" {
  expect labels(findings_of("""
    a, b, c = [], [], []
    def play():
        for each in a, b, c: each.append(1)
    def restart():
        while a: a.pop()
        for item in b[:]: b.remove(item)
        for item in c: c.remove(item)  # This one skips every other item.
    """))
    == "c"
}

test "a loop over a copy empties it if each item takes itself out" {
  (start, adding, taking) =
    each(("[]", "append", "foe.destroy()"), ("pygame.sprite.Group()", "add", "foe.kill()"))
  game = """
    class Foe(pygame.sprite.Sprite):
        def destroy(self): foes.remove(self)
    foes = {start}
    def play(): foes.{adding}(Foe())
    def restart():
        for foe in list(foes):
            print(foe)
            TAKING
    """
  expect labels(findings_of(game.replace("TAKING", taking))) == ""
  expect labels(findings_of(game.replace("TAKING", "if ask(): {taking}"))) == "foes"
  expect labels(findings_of(game.replace("TAKING", "{taking}; foes.{adding}(Foe())"))) == "foes"
}

test "a loop doesn't empty a dictionary by dropping keys that may not be there" {
  (source, left) = each(("list(d)", ""), ("list(d.values())", "d"), ("range(len(d))", "d"))
  game = "d = \{}\ndef play(): d[ask()] = ask()\ndef restart():\n  for k in {source}: d.pop(k, 0)"
  expect labels(findings_of(game)) == left
}

test "a loop of one call is known by its form, where the collection can't be followed" {
  (start, play, restart) = each(
    ("xs = []", "xs.append(1)", "while get(): get().pop()"),
    ("xs = []", "xs.append(1)", "for x in list(get()): get().remove(x)"),
    ("xs = queue.Queue()", "xs.put(1)", "while not get().empty(): get().get()"),
    ("xs = Stack()", "xs.items.append(1)", "while xs: xs.pop()"),
    ("xs, ys = Group(), Group()", "xs.add(Foe()); ys.add(Foe())", "for x in [*xs, *ys]: x.kill()"),
  )
  game = """
    import queue
    from pygame.sprite import Group, Sprite
    class Foe(Sprite): pass
    class Stack:
        def __init__(self): self.items = []
        def __len__(self): return len(self.items)
        def pop(self): return self.items.pop()
        def clear(self): self.items = []
    def get(): return xs
    {start}
    def play(): {play}
    def restart():
        RESTART
    """
  expect labels(findings_of(game.replace("RESTART", restart))) == ""
  expect labels(findings_of(game.replace("RESTART", "pass"))) != ""
}

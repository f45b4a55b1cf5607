import ./samples { added, findings_of, reasons }

const party = "party = [Unit(), Unit()]"
const linked = "{party}\nleader = party[0]"
const fight = "for unit in party: unit.hp -= 1\nprint(leader.hp)"

fn game_with(setup: Str, turn: Str, resets: Str) -> Text {
  """
    class Unit:
        def __init__(self): self.hp = 10
    def restart():
        global party, leader
        {resets.replace("\n", "\n    ")}
    def play():
        {turn.replace("\n", "\n    ")}
    {setup}
    """
}

test "equal values don't make up for a link" {
  source = game_with(linked, fight, "{party}\nleader = Unit()")
  expect reasons(source) == [("leader", :cut_off("party"))]
  expect added(source) == ["leader = party[0]"]
}

test "a name is still linked if it has any of the other's objects" {
  expect reasons(game_with(linked, fight, "{party}\nleader = party[1]")) == []
}

test "the name that got the object second is listed, even if it's the older" {
  source = game_with(
    "party = []\nleader = Unit()\nparty.append(leader)",
    fight,
    "leader = Unit()\nparty = [Unit()]",
  )
  expect reasons(source) == [("party", :cut_off("leader"))]
  expect added(source) == ["party = []", "party.append(leader)"]
}

test "a name that's listed anyway keeps its reason" {
  source = game_with("party = []\nleader = party", "party.append(len(leader))", "party = []")
  expect reasons(source) == [("leader", :forgotten)]
}

test "names aren't linked unless play changes the object and uses both" {
  turn = each("print(party, leader)", "party[0].hp -= 1")
  expect reasons(game_with(linked, turn, "{party}\nleader = Unit()")) == []
}

test "a link has to be there on every path" {
  cutting = each(
    "{party}\nleader = party[0] if ask() else Unit()",
    "{party}\nleader = party[0]\nif ask(): {party}",
    "{party}\nleader = Unit()\nif ask(): {party}\nif ask(): leader = party[0]",
  )
  source = game_with(linked, fight, cutting)
  expect reasons(source) == [("leader", :cut_off("party"))]
  expect added(source) == ["leader = party[0]"]
}

test "each path may make a link in its own way, however many other paths there are" {
  others = "if ask(): print()\n".repeat(12)
  resets = "{others}if ask(): {party}\nelse: {party}\nleader = party[0]\n{others}"
  expect reasons(game_with(linked, fight, resets)) == []
}

test "what only some paths make anew is made anew before it's linked again" {
  source = game_with(linked, "party[0].hp -= 1\nprint(leader.hp)", "if ask(): {party}")
  expect added(source) == [party, "leader = party[0]"]
}

test "a field is linked again in place" {
  setup =
    "class Camera:\n  def __init__(self, unit): self.unit = unit\n{party}\nview = Camera(party[1])"
  source = game_with(setup, "party[1].hp -= 1\nprint(view.unit.hp)", party)
  expect reasons(source) == [("view.unit", :cut_off("party"))]
  expect added(source) == ["view.unit = party[1]"]
}

test "an entry is used if play goes through its dictionary" {
  turn = each("print(party)", "print(*party.values())", "print(party[ask()])")
  source = game_with(
    "party = \{'bag': [], 'hp': 1}\nleader = party['bag']",
    "leader.append(1)\n{turn}",
    "party['bag'] = []\nleader = []",
  )
  expect reasons(source) == [("leader", :cut_off("party[\"bag\"]"))]
}

test "what the setup did through the second name is done again" {
  expect added(game_with("{linked}\nleader.hp = 20", fight, party))
    == [party, "leader = party[0]", "leader.hp = 20"]
}

test "a link that can't be made again isn't cut" {
  source = game_with("{party}\nat = 0\nleader = party[at]\ndel at", fight, "pass")
  expect added(source) == ["leader.hp = 10", "still party"]
}

test "a link to an object with a field that persists isn't cut" {
  source = game_with("{linked}\nleader.best = 0  # persist", "{fight}\nleader.best += 1", "pass")
  expect added(source) == ["leader.hp = 10", "still party"]
}

test "a link isn't cut by a line that empties a list, or by a global" {
  resets = each("party.extend([Unit(), Unit()])", party)
  source = game_with(
    "party = []\nat = 0\nparty += [Unit(), Unit()]\nleader = party[at]\ndel at",
    "{fight}\nparty.append(1)",
    resets,
  ).replace("global party, leader", "pass")
  expect added(source) == ["leader.hp = 10", "still party"]
}

test "a link between the locals that the restart is given isn't cut" {
  expect added("""
    class Unit:
        def __init__(self): self.hp = 10
    def restart(party, leader):
        pass
    def play():
        party = [Unit(), Unit()]
        leader = party[0]
        while True:
            for unit in party: unit.hp -= 1
            if leader.hp == 0: restart(party, leader)
    """)
    == ["leader.hp = 10", "still party"]
}

test "a reference back to the game doesn't stand in for a link" {
  source = """
    class Unit:
        def __init__(self, game): self.game, self.hp = game, 10
    class Game:
        def __init__(self):
            self.party = [Unit(self), Unit(self)]
            self.leader = self.party[0]
        def restart(self):
            self.party = [Unit(self), Unit(self)]
        def play(self):
            for unit in self.party: unit.hp -= unit.game.leader.hp
    Game().play()
    """
  expect reasons(source) == [("self.leader", :cut_off("self.party"))]
  expect added(source) == ["self.leader = self.party[0]"]
}

test "a sprite that adds itself to a group is put back in it" {
  source = """
    import pygame
    class Ship(pygame.sprite.Sprite):
        def __init__(self, group):
            super().__init__(group)
            self.hp = 3
    sprites = pygame.sprite.Group()
    ship = Ship(sprites)
    def restart():
        global sprites
        sprites = pygame.sprite.Group()
    def play():
        ship.hp -= 1
        sprites.draw(screen)
    """
  expect findings_of(source).labels() == ["ship"]
  expect added(source) == ["global sprites, ship", "ship = Ship(sprites)"]
}

test "a linking line is repeated alone if the setup went on to build through the other name" {
  setup = "party = [1]\nleader = [party]\nparty.append(2)"
  expect added(game_with(setup, "party.append(len(leader))", "pass"))
    == ["party = [1]", "party.append(2)", "leader = [party]"]
}

test "a linking line is repeated in its turn if the other name has grown since" {
  setup = "party = [[1]]\nleader = list(party)\nparty.append([2])"
  expect added(game_with(setup, "party[0].append(len(leader))", "pass"))
    == ["party = [[1]]", "leader = list(party)", "party.append([2])"]
}

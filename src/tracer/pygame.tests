import /src/samples { findings_of, labels, reasons }

test "a rectangle's position is the same state, whichever name sets it" {
  expect labels(findings_of("""
    import pygame
    SPAWN = pygame.Vector2(5, 5)
    ball, paddle, position = pygame.Rect(90, 40, 20, 20), pygame.Rect((0, 0), (8, 8)), SPAWN
    ship = pygame.image.load("ship.png").get_rect(midbottom=(50, 99))
    def play():
        global position
        ball.move_ip(1, 1)
        paddle.right = paddle.top = ship.x = ask()
        position += (1, 0)
        screen.blit(image, ship)
    def restart():
        ball.center = 100, 50
        paddle.x = 0
        ship.midbottom = 50, 99
    """))
    == "SPAWN paddle position"
}

fn game_with_sprites(restart: Str) -> Text {
  """
    import pygame
    everything, bats = pygame.sprite.Group(), pygame.sprite.Group()
    kills = 0
    class Bat(pygame.sprite.Sprite):
        def __init__(self): super().__init__(everything, bats)
        def update(self):
            global kills
            kills += 1
            self.kill()
    def play():
        Bat()
        everything.update()
    def restart():
        {restart}
    """
}

test "sprites join and leave their groups" {
  expect labels(findings_of(game_with_sprites("pass"))) == "everything bats kills"
  expect labels(findings_of(game_with_sprites("bats.empty()"))) == "everything kills"
  expect labels(findings_of(game_with_sprites("for sprite in everything: sprite.kill()")))
    == "kills"
}

test "a list doesn't pass for a group of sprites" {
  expect reasons(
    game_with_sprites("global bats, kills; everything.empty(); bats, kills = [], 0")
  )[0] == ("bats", :wrong_value("[]"))
}

fn pygame_left(start: Str, change: Str, restart: Str) -> Text {
  labels(findings_of("""
    import pygame
    class Bat(pygame.sprite.Sprite): x = 0
    it = pygame.{start}
    def play(): {change}
    def restart(): {restart}
    """))
}

test "a rectangle's size is part of its value, whichever way it's set" {
  rect = "Rect(1, 2, 8, 6)"
  for change in ["it.inflate_ip(2, 2)", "it.update(0, 0, 1, 1)", "it.w = 1", "it[3] = 1"] {
    expect pygame_left(rect, change, "it.topleft = 1, 2") == "it"
    expect pygame_left(rect, change, "it.topleft = 1, 2; it.size = 8, 6") == ""
    expect pygame_left(rect, change, "it.update(1, 2, 8, 6)") == ""
  }
}

test "a vector's sum is a vector" {
  expect pygame_left("Vector2(1, 2) + (2, 2)", "it.x += 1", "it.y = 4") == "it"
  expect pygame_left("Vector2(1, 2) + (2, 2)", "it.x += 1", "it.update(3, 4)") == ""
}

test "a GroupSingle's sprite is checked" {
  group = "sprite.GroupSingle(Bat())"
  expect pygame_left(group, "it.sprite.x += 1", "pass") == "it"
  expect pygame_left(group, "it.sprite.x += 1", "it.sprite.x = 0") == ""
  expect pygame_left(group, "it.sprite.x += 1", "it.add(Bat())") == ""
}

test "a sprite joins its groups when it calls Sprite.__init__ by name" {
  expect reasons("""
    import pygame
    mobs = pygame.sprite.Group()
    class Mob(pygame.sprite.Sprite):
        def __init__(self): pygame.sprite.Sprite.__init__(self, mobs)
    def play(): Mob()
    def restart(): pass
    """)
    == [("mobs", :forgotten)]
}

test "a group of my own class is a group" {
  (restart, left) = each(("pass", "mobs"), ("mobs.empty()", ""))
  expect labels(findings_of("""
    import pygame
    class Camera(pygame.sprite.Group): pass
    class Mob(pygame.sprite.Sprite): pass
    mobs = Camera()
    def play(): {each("mobs.add(Mob())", "Mob(mobs)")}
    def restart(): {restart}
    """))
    == left
}

test "a sprite's own kill may leave it in its groups" {
  (body, left) = each(("self.dying = True", "mobs"), ("super().kill()", ""))
  expect labels(findings_of("""
    import pygame
    class Mob(pygame.sprite.Sprite):
        def kill(self): {body}
    mobs = pygame.sprite.Group()
    def play(): mobs.add(Mob())
    def restart():
        for mob in mobs: mob.kill()
    """))
    == left
}

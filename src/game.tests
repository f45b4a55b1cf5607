import ./samples { game_of }

test "the game's own imports are followed, once each" {
  loaded = game_of("""
    import pygame, world
    from actors.enemy import Bat
    --- world.py
    import game
    from actors import boss
    --- actors/enemy.py
    from . import boss
    --- actors/boss.py
    import world
    --- unused.py
    not python
    """)
  expect loaded.sources.map(source => copy source.name)
    == ["game", "world", "actors", "actors.enemy", "actors.boss"]
}

test "a syntax error names its file" {
  expect game_of("import world\n--- world.py\n\nx = = 1") fails NotPython {
    file: "world.py",
    line: 2,
    ..,
  }
}

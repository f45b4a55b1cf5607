import ./entries
import ./samples { game_of }

// The recipes for `x`, each on one line.
fn recipes_for_x(source: Str) -> List<Text> {
  game = game_of("{source}\ndef play(): pass\ndef restart(): pass")
  found = findings.check(game, entries.find(game, ["play"], "restart"))
  survey = places.survey(found.start, found.after)
  place = survey.places.first_where(each => each.name == "x") else panic("there's no x")
  Recipes.new(found, survey).for_place(place).map(recipe => recipe.lines.join(" / "))
}

test "the startup's own words come first, and the plain value last" {
  expect recipes_for_x("W = 8\nx: int = W // 2")[0] == "x = W // 2"
  expect recipes_for_x("W = 8\nx, y = W, 1") == ["x, y = W, 1", "x = 8"]
  expect recipes_for_x("x = []\nfor i in range(2):\n  x.append(i)")
    == ["x = [] / for i in range(2): /   x.append(i)", "x = [0, 1]"]
  expect recipes_for_x("x = []\ndef add(n): x.append(n)\nfor i in range(2): add(i)")
    == ["x = [] / for i in range(2): add(i)", "x = [] / x.append(0) / x.append(1)", "x = [0, 1]"]
}

test "a container with other names is refilled" {
  expect recipes_for_x("x = [1]\ny = x")[0] == "x[:] = [1]"
  expect recipes_for_x("y = [1]\nx = y")[0] == "x = y"
  expect recipes_for_x("def f(n=0, x=[]): pass") == ["f.__defaults__[1].clear()"]
  expect recipes_for_x("def f(*, x=\{1: 2}): pass")
    == [`f.__kwdefaults__["x"].clear() / f.__kwdefaults__["x"].update({1: 2})`]
}

test "a counter that the value advances can be set back first" {
  expect recipes_for_x("class Bat:\n  count = 0\n  def __init__(self): Bat.count += 1\nx = [Bat()]")
    == ["x = [Bat()]", "Bat.count = 0 / x = [Bat()]"]
}

import /src/entries
import /src/findings
import /src/patch
import /src/report
import /src/samples { game_of }

fn answer(source: Str, plays: [Text]) -> Text {
  game = game_of(source)
  found = Frozen.of(findings.check(game, entries.find(game, plays, "restart")))
  proposal = patch.propose(
    found,
    changed => findings.check(changed, entries.find(changed, plays, "restart")),
  )
  report.leftovers(found) + report.patch(proposal)
}

const functions = """
  score = 0
  shots = []
  def fire():
      global score
      score -= 1
      shots.append(1)
  def spray():
      shots.extend([1, 2])
  def drip():
      shots.insert(0, 1)
      root.after(99, drip)
  def tick():
      global score
      score += 1
      if input(): restart()
      root.after(16, tick)
  """

test "naming a handler that's found changes nothing, whoever else calls it" {
  restart = each("pass", "fire()", "shots.clear()\n  spray()\n  tick()")
  before = each("", "fire()", "spray()")
  bindings = "root.bind('a', fire)\nroot.bind('b', spray)"
  startup = each("{bindings}\ntick()", "tick()\n{bindings}", "{bindings}\nroot.after(0, tick)")
  source = "{functions}\ndef restart():\n  {restart}\n{before}\n{startup}"
  plays: List<Text> = each(["tick", "spray"], ["fire", "tick"], ["spray", "tick", "fire"])
  expect answer(source, plays) == answer(source, ["tick"])
}

test "naming a timer's function that the script sets going changes nothing" {
  source = "{functions}\ndef restart(): pass\n{each("drip()\ntick()", "tick()\ndrip()")}"
  expect answer(source, ["tick", "drip"]) == answer(source, ["tick"])
  expect answer(source, ["tick"]).contains("shots.insert(0, 1)")
}

test "the play loop stays play when it's bound, and so does a handler that isn't found" {
  source = """
    {functions}
    def restart():
        global score
        score = 0
        tick()
    {each("tick()", "root.after(0, tick)")}
    """
  expect answer(source, each(["spray", "tick"], ["tick", "spray"]))
    .starts_with("1 leftover after restart():\n\nshots")
}

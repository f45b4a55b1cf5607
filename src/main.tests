// These tests run the real main on a simulated machine.
import server/scenarios { CommandResult, run_command }

const script = """
  import world
  score = 0
  def play():
      global score
      score += 1
      world.enemies.pop()
  def restart():
      global score
      score = 0
      world.enemies = world.WAVE
  def idle(): pass
  def give_up(): exit()

  """

const world = "WAVE = ['bat', 'rat']\nenemies = WAVE\n"

const patch_text = """
  --- a/game.py
  +++ b/game.py
  @@ -8,5 +8,6 @@
       global score
       score = 0
       world.enemies = world.WAVE
  +    world.WAVE[:] = ['bat', 'rat']
   def idle(): pass
   def give_up(): exit()

  """

fn with_game(scene: fn()) {
  files = [("jam/game.py", script), ("jam/world.py", world), ("jam/broken.py", "x = = 1")]
  scenarios.run(main, autostart: false, files: files.map(x => (x.0, x.1.bytes)), scene)
}

test "leftovers are listed, and the exit code says whether there are any" with scenarios {
  with_game(() => {
    expect run_command("jam/game.py --play play --restart restart") == CommandResult {
      exit_code: 1,
      stdout: """
        2 leftovers after restart():

        world.WAVE
          It's a template, and play alters it through world.enemies, at game.py:6: world.enemies.pop()
          restart() never restores it to ["bat", "rat"]

        world.enemies
          Play changes it, at game.py:6: world.enemies.pop()
          restart() makes it from world.WAVE, which play has changed

        {patch_text}
        """,
    }

    expect run_command("jam/game.py --play play --restart restart --patch")
      == CommandResult { exit_code: 1, stdout: patch_text }
    expect run_command("jam/game.py --play play --restart restart --persist WAVE --patch")
      == CommandResult {}
    expect run_command("jam/game.py --play idle --restart restart")
      == CommandResult { stdout: "No leftovers: restart() restores all that play changes.\n" }
  })
}

fn refusal(message: Str) -> CommandResult {
  CommandResult { exit_code: 2, stderr: "reset-check: {message}\n" }
}

test "a game that can't be checked is refused" with scenarios {
  with_game(() => {
    expect run_command("no.py --play a --restart b") == refusal("no.py: no such file or folder")
    expect run_command("jam/broken.py --play a --restart b")
      == refusal("broken.py:1: invalid syntax")
    expect run_command("jam/game.py --play play --restart reset")
      == refusal("there's no function named reset in the script or its imports")
    expect run_command("jam/game.py --play play --restart give_up")
      == refusal("every path through give_up raises an error or exits")
    expect run_command("jam/game.py --restart restart").exit_code == 2
  })
}

// reset-check GAME.py --play NAME|LINE --restart NAME|LINE
//
// Exits with 0 if nothing is left over, 1 if something is, and 2 if the game couldn't be checked.
import cli
import io
import system
import tasks
import ./entries { EntryError }
import ./findings { Findings }
import ./game { Game, NotPython }
import ./keeping { UnknownState }
import ./patch
import ./python { Lines }
import ./report
import ./tracer/tracer { NeverDefined, NeverReturns }

// Finds the state that play changes and a restart forgets to restore, and drafts the missing lines.
data Options {
  script: cli.File,
  // the play loop, such as Game.run or the line of a while, and handlers that aren't found
  plays: Names,
  restart: Text,  // the function that begins a new game, or the line of its if, elif, else or case
  persisting: List<Text> = [],  // state to leave alone, as a "# persist" comment does
  is_patch_only: Bool,  // print only the patch, to apply with "patch -p1" in the script's folder
  time_limit: TimeLimit = 60s,  // give up after this much processor time
}

type TimeLimit = Duration where it >= 100ms, "has to be at least 100ms"
type Names = List<Text> where it.size > 0, "has to be given"

Options is cli.Cli {
  script as "GAME.py",
  plays as "--play NAME",
  restart as "--restart NAME",
  persisting as "--persist NAME",
  is_patch_only as "--patch",
  time_limit as "--time-limit TIME"
}

// The largest game in the tests takes a small part of this.
const memory_limit = 4 << 30

fn file_name(script: cli.File) -> Text { script.text().cut_last('/').1 else script.text() }

fn read_game(script: cli.File, lines: Lines) -> Game {
  folder: Path = "{script.setting().parent_folder()}"
  game.load(file_name(script), io.read_text(script.path()), lines, file => {
    path = try folder.inside(file)
    io.read_text(path) catch io.Error { reason: :missing | :not_folder, .. } { return none }
  })
}

fn check(loaded: Game, options: Options) -> Findings {
  findings.check(loaded, entries.find(loaded, options.plays, options.restart), options.persisting)
}

data Answer { output: Text, warning: Text = "", has_leftovers: Bool }

fn answer(loaded: Game, options: Options) -> Answer {
  found = Frozen.of(check(loaded, options))
  proposal = patch.propose(found, changed => check(changed, options))
  has_leftovers = not found.leftovers.is_empty()
  if options.is_patch_only {
    Answer { output: proposal.diff, warning: report.remaining(proposal).trim(), has_leftovers }
  } else {
    Answer { output: report.leftovers(found) + report.patch(proposal), has_leftovers }
  }
}

fn run(options: Options) -> u8 {
  loaded = read_game(options.script, entries.lines(options.plays, options.restart))

  // The work can grow exponentially, as with very reflective code or calls that branch deeply.
  limits = tasks.Limits { cpu: :total(options.time_limit), memory: memory_limit }
  given = tasks.isolated(limits, () => answer(loaded, options))
  io.write_stdout(given.output)
  if not given.warning.is_empty() { io.print_error(given.warning) }
  if given.has_leftovers { 1 } else { 0 }
}

fn stop_message(stop: tasks.StopReport, options: Options) -> Text {
  match stop.reason {
    :cpu => "gave up after {options.time_limit} of work; --time-limit allows more"
    :memory => "gave up, as the game takes too much memory to follow"
    :canceled | :shutdown => "the check was stopped"
    :panic => panic("the check has a bug, which the runtime has logged")
  }
}

fn entry_message(problem: EntryError, file: Str) -> Text {
  match problem {
    :unknown(name) => "there's no function named {name} in the script or its imports"
    :ambiguous(name, choices) => "{name} could be {choices.join(" or ")}; name one of those"
    :nested(name) => "{name} is inside another function, whose variables can't be checked"
    :both_roles(name) => "{name} can't be both the play loop and the restart"
    :not_a_loop(line) => "{file}:{line}: --play expects a `while` on line {line}, "
      + "outside every function, class and other loop"
    :second_loop(line) => "{file}:{line}: --play can only name one `while` by its line, "
      + "so it expects a function's name in place of line {line}"
    :not_a_block(line) => "{file}:{line}: --restart expects an `if`, `elif`, `else` or `case` on "
      + "line {line}, in the loop that --play names or in a function that play is or calls"
    :nested_block(line) => "{file}:{line}: --restart expects a block that isn't in a nested "
      + "function, as line {line} is, since the variables around that can't be checked"
  }
}

fn main() -> u8 {
  options = cli.read<Options>("reset-check") catch e { return cli.report(e) }
  run(options) catch e {
    message = match e {
      io.Error(problem) => "{problem.unquoted()}"
      NotPython(problem) => "{problem.file}:{problem.line}: {problem.message}"
      EntryError(problem) => entry_message(problem, file_name(options.script))
      UnknownState(state) => "there's no state named {state.name} to persist"
      NeverDefined(function) => "the script starts play before it has defined {function.name}"
      NeverReturns(function) => "every path through {function.name} raises an error or exits"
      tasks.StopReport(stop) => stop_message(stop, options)
    }

    io.report(2, "reset-check: {system.unquoted_line(message)}")
  }
}

// Chooses the reset lines for each stop. A candidate is only used if, when it's traced from there,
// it restores its place and disturbs nothing else.
import ./candidates { Candidate, does_harm, try_sparing }
import ./comparison { Comparison, owned }
import ./edits { Addition }
import ./findings { Findings }
import ./jobs { Job, Jobs }
import ./memory { Cell, Mark }
import ./places { Place, Survey }
import ./spared { Spared }
import ./stops { Stop }
import ./tracer/tracer { Exit, Tracer, Trial }
import ./values { Id, Value }
import ./wording { Snippet }

pub data Draft { globals: List<Text> = [], additions: List<Addition> = [] }

type Drafter {
  found: read Findings,
  survey: read Survey,
  arguments: Map<Text, Value>,
  returned: Spared,  // spared.stet says what these two are.
  saved: Set<Id>,
  jobs: Jobs,
}

fn Drafter.new(
  found: read Findings,
  survey: read Survey,
  saved: Set<Id>,
  take plan: Jobs,
) -> Drafter {
  arguments = found.after.arguments_for(found.after.entries.restart)
  Drafter { found, survey, arguments, returned: spared.returned(found, survey), saved, jobs: plan }
}

// Drafts the lines that go just before each way out.
pub fn before_exits(found: Findings) -> Draft {
  // Each line has been traced, and was seen to leave alone what persists.
  claim every addition in result.additions {
    every line in addition.lines {
      any try_sparing(candidate, _, _, _) returned some(_) {
        candidate.snippet.lines.has(line) or candidate.snippet.imports.has(line)
      }
    }
  }

  survey = places.survey(found.start, found.after)
  draft_at(found, survey, found.run.exits.map(exit => stops.before_exit(found, survey, exit)))
}

// Drafts the lines that go at the end of each `finally` that has to see a leftover.
pub fn after_finalizers(found: Findings) -> Draft {
  // Each line has been traced, and was seen to leave alone what persists.
  claim every addition in result.additions {
    every line in addition.lines {
      any try_sparing(candidate, _, _, _) returned some(_) {
        candidate.snippet.lines.has(line) or candidate.snippet.imports.has(line)
      }
    }
  }

  finalizers = stops.finalizers(found)
  if finalizers.is_empty() { return Draft {} }
  survey = places.survey(found.start, found.after)
  draft_at(found, survey, finalizers.filter_map(each => stops.at_end_of(found, survey, each)))
}

fn draft_at(found: Findings, survey: Survey, wanted: [Stop]) -> Draft {
  claim every addition in result.additions {
    every line in addition.lines {
      any try_sparing(candidate, _, _, _) returned some(_) {
        candidate.snippet.lines.has(line) or candidate.snippet.imports.has(line)
      }
    }
  }

  // Restoring the values usually keeps the links, and then needs no lines for them.
  saved = spared.saved(found)
  (plain, cuts_link) =
    Drafter.new(found, survey, saved, jobs.for_values(found, survey, saved)).draft(wanted)
  if not cuts_link { return plain }
  Drafter.new(found, survey, saved, jobs.for_values_and_links(found, survey, saved)).draft(wanted).0
}

// Also returns whether some link is still cut.
fn Drafter.draft(self, wanted: [Stop]) -> (Draft, Bool) {
  claim every addition in result.0.additions {
    every line in addition.lines {
      any try_sparing(candidate, _, _, _) returned some(_) {
        candidate.snippet.lines.has(line) or candidate.snippet.imports.has(line)
      }
    }
  }

  sequence = @jobs.in_order(@found, @arguments)
  var result = Draft {}, state = copy @found.after, cuts_link = false
  for stop in wanted {
    seen = spared.of_seen(@found, @survey, stop.seen)
    chosen = @choose_for(stop.exits, seen, sequence, edit state)
    if not @cut_in(state, @found.cut).is_empty() { cuts_link = true }
    imports = Set.of(chosen.flat_map(snippet => copy snippet.imports)).into_list()
    result.globals.append(chosen.flat_map(snippet => copy snippet.globals))
    result.additions.push(Addition {
      before: stop.before,
      ending: stop.ending,
      lines: imports + chosen.flat_map(snippet => copy snippet.lines),
    })
  }

  (result, cuts_link)
}

fn Drafter.cut_in(self, state: Tracer, doubted: Set<Size>) -> Set<Size> {
  @found.links.cut_in(@found.start, state, doubted)
}

// No line is drafted for a field of what's cut off, since that object is to be dropped.
fn Drafter.needs_line(self, job: Job, cut: Set<Size>, state: Tracer) -> Bool {
  if (job.links + job.renewing).any(link => cut.has(link)) { return true }
  not job.is_only_link
    and not cut.any(link => job.place.is_within(@found.links.all[link].second))
    and not @is_restored(job.place, state)
}

fn Drafter.is_restored(self, place: Place, state: Tracer) -> Bool {
  now = Comparison { start: @found.start, after: state, survey: @survey }
  now.is_restored(place)
    and not @found.merges.any(merge => merge.place == place and merge.in_state(now) is not none)
}

// What a chosen snippet wrote, the job that it was for, and the links that are cut after it.
data Effect { snippet: Snippet, job: Size, writes: Set<Cell>, cut: Set<Size> }

fn Drafter.choose_for(
  self,
  exits: [Exit],
  seen: Spared,
  sequence: [Int],
  edit state: Tracer,
) -> List<Snippet> {
  claim every snippet in result {
    any try_sparing(candidate, _, _, _) returned some(_) { candidate.snippet == snippet }
  }

  var banned = List<Snippet>()
  loop {
    state.go_out(@found.run.mark, exits)
    var effects = List<Effect>()
    cut = if @jobs.minds_links { @cut_in(state, @found.cut) } else { Set<Size>() }
    chosen = @choose_all(seen, sequence, banned, cut, edit effects, edit state)
    banned.push(first_cutter(effects, cut) else @first_spoiler(effects, state) else return chosen)
  }
}

// A line may cut a link, since that's usually made again later. This finds one that has done so
// where it isn't. `cut` has those that were cut before any line.
fn first_cutter(effects: [Effect], cut: Set<Size>) -> Snippet? {
  lost = (try effects.last()).cut.difference(cut)
  copy effects.first_where(effect => effect.cut.has_any(lost))?.snippet
}

// A line may write to another leftover, since that's usually reset later. This finds one that has
// done so where it isn't.
fn Drafter.first_spoiler(self, effects: [Effect], state: Tracer) -> Snippet? {
  if not state.entries.has_line() { return none }
  left = @jobs.all.filter_map(job => if @is_restored(job.place, state) {
    none
  } else {
    job.place.cell_in(state)
  })

  parts =
    owned(state, values.either(left.map(cell => state.memory.get(cell))), @survey.replacements)
  for effect in effects {
    others = effect.writes.filter(cell => left.has(cell) or parts.has(cell.object))
    if others.is_empty() { continue }
    own = @jobs.all[effect.job].place.cell_in(state) else return effect.snippet
    own_parts = owned(state, state.memory.get(own), @survey.replacements)
    if others.any(cell => cell != own and not own_parts.has(cell.object)) { return effect.snippet }
  }

  none
}

fn Drafter.choose_all(
  self,
  seen: Spared,
  sequence: [Int],
  banned: [Snippet],
  take cut: Set<Size>,
  edit effects: List<Effect>,
  edit state: Tracer,
) -> List<Snippet> {
  claim every snippet in result {
    any try_sparing(candidate, _, _, _) returned some(_) { candidate.snippet == snippet }
  }

  var chosen = List<Snippet>(), undefined = @found.start.history.late_cells()
  for job in sequence {
    if not @needs_line(@jobs.all[job], cut, state) { continue }
    for candidate in @jobs.all[job].candidates {
      if banned.has(candidate.snippet) { continue }
      writes = @attempt(job, candidate, seen, edit state, edit undefined, edit cut) else continue
      chosen.push(candidate.snippet)
      effects.push(Effect { snippet: candidate.snippet, job, writes, cut })
      break
    }
  }

  chosen
}

// Replacing such an object would lose its kept fields, and whatever else refers to it would keep
// the old one.
fn Drafter.holds_opened_object(self, cell: Cell, state: Tracer) -> Bool {
  values.objects(state.memory.get(cell)).any(id => @survey.replacements.has(id))
}

// Leaves the candidate's effects in the state if it works, and returns the cells that it wrote.
// Otherwise it takes them back.
// `undefined` has the cells that the restart can't read when the startup calls it.
fn Drafter.attempt(
  self,
  job: Size,
  candidate: Candidate,
  seen: Spared,
  edit state: Tracer,
  edit undefined: Set<Cell>,
  edit cut: Set<Size>,
) -> Set<Cell>? {
  mark = state.memory.mark()
  in_place = @found.held.filter(held => not held.is_replaced(state, @survey, Set()))
  trial = try_sparing(candidate, @arguments, @saved, edit state) else {
    state.undo(mark)
    return none
  }

  // A local's line never comes before a return, which leaves its loop.
  returned = if @jobs.all[job].place.root is :locals(_) { Spared {} } else { copy @returned }
  is_sound = @is_restored(@jobs.all[job].place, state)
    and not does_harm(@found, returned, @jobs.all[job].place, trial, state)
    and not trial.writes.any(cell => seen.has(cell))
    and @jobs.all[job].has_persisting_parts(state)
    and not in_place.any(held => held.is_replaced(state, @survey, trial.writes))
    and not trial.reads.any(cell => undefined.has(cell) and not trial.writes.has(cell))
    and @disturbs_nothing(job, candidate, trial, mark, edit state)
    and @mends_own_links(@jobs.all[job], trial, state, edit cut)
  if is_sound { undefined.remove_all(trial.writes) } else { state.undo(mark) }
  if is_sound { trial.writes } else { none }
}

// If a trial leaves none of its job's links cut, this brings `cut` up to date.
fn Drafter.mends_own_links(
  self,
  job: Job,
  trial: Trial,
  state: Tracer,
  edit cut: Set<Size>,
) -> Bool {
  if not @jobs.minds_links { return true }
  moves_nothing = trial.writes.all(cell => {
    cell.key is :attribute(_)
      and cell.object < @found.start.memory.object_count()
      and not @found.start.memory.get(cell).union(state.memory.get(cell)).any(values.is_reference)
  })

  now = if moves_nothing { copy cut } else { @cut_in(state, cut.difference(Set.of(job.links))) }
  if job.links.any(link => now.has(link)) { return false }
  cut = now
  true
}

// Compares the state after a trial with the one at `mark`, before it.
fn Drafter.disturbs_nothing(
  self,
  job: Size,
  candidate: Candidate,
  trial: Trial,
  mark: Mark,
  edit state: Tracer,
) -> Bool {
  if not candidate.relinked.all(place => @is_restored(place, state)) { return false }
  relinked = candidate.relinked.filter_map(place => place.cell_in(state))
  own_cell = @jobs.all[job].place.cell_in(state)
  side_effects = trial.writes.filter(cell => cell != own_cell)
  needs = @jobs.read_by(job, trial)
  if side_effects.is_empty() and needs.is_empty() { return true }

  differing = if side_effects.is_empty() {
    List<Place>()
  } else {
    @survey.places.filter(each => not @is_restored(each, state))
  }

  path = state.memory.path_since(mark)
  state.undo(mark)
  is_harmless = needs.all(other => @is_restored(@jobs.all[other].place, state))
    and differing.all(each => not @is_restored(each, state))
    and not side_effects.any(cell => @holds_opened_object(cell, state) and not relinked.has(cell))
    and not @found.changed_by_restart.any(
      each => each.cell_in(state) is some(cell) and side_effects.has(cell)
    )
  state.go_to(mark, [path])
  is_harmless
}

// Finds the starting state. That takes some rounds of play, since only those show whether play has
// a setup, whether it runs again, and whether the game starts switched off.
import ./entries { Entries, EntryError }
import ./game { Game }
import ./keeping { restart_keeping, state_named }
import ./memory { Cell }
import ./repeats
import ./switches
import ./tracer/tracer { Tracer }

// Returns the starting state, and the one that the first round leaves.
pub fn play(game: Game, entries: Entries, persisting: [Text]) -> (Tracer, Tracer) {
  var (start, after) = round_from_setup(game, entries, persisting)
  if switches.turn_on(edit start, after) {
    after = after_play(start)
    note_given(edit start, edit after)
  }

  with_cached_results(start, after)
}

fn after_play(take state: Tracer, is_probing: Bool = false) -> Tracer {
  state.play(is_probing)
  state
}

// It takes a round to find out whether play has a setup.
fn round_from_setup(game: Game, entries: Entries, persisting: [Text]) -> (Tracer, Tracer) {
  at_call = tracer.run_startup(game, entries)
  played = after_play(at_call)
  if entries.has_block() and not played.has_met_block() {
    fail EntryError.not_a_block("{played.function(entries.restart).span.line}")
  }

  var start = played.start_at_loop() else return (at_call, played)
  var after = after_play(start, is_probing: true)
  if after.may_play_again() {
    if carried_over(start, after, persisting) is some(cells) { start.carry_over(cells) }
    after = after_play(start)
  }

  note_given(edit start, edit after)
  (start, after)
}

// A cached result that play changes starts as its call would give it at the start. If play then
// seems to leave it alone, the call depends on what play does first, and it has no starting value.
fn with_cached_results(take start: Tracer, take played: Tracer) -> (Tracer, Tracer) {
  if not played.has_cached_calls() { return (start, played) }
  var filled = copy start
  cells = filled.cache_ahead(played)
  if cells.is_empty() { return (start, played) }
  var replayed = after_play(filled)
  if not replayed.has_changed_all(cells) { return (start, played) }
  note_given(edit filled, edit replayed)
  (filled, replayed)
}

fn note_given(edit start: Tracer, edit after: Tracer) {
  arguments = after.arguments_for(after.entries.restart)
  start.note_given(arguments)
  after.note_given(arguments)
}

fn carried_over(take start: Tracer, take probed: Tracer, persisting: [Text]) -> Set<Cell>? {
  note_given(edit start, edit probed)
  (_, run) = restart_keeping(state_named(persisting, start, probed), start, edit probed)
  repeats.carried_over(start, probed, run)
}
